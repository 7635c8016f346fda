import ./samples { road_json, road_json_with }

fn complaint(piece: Str, replacement: Str) -> Text {
  _ = read(road_json_with(piece, replacement)) catch e { return "{e.path}: {e.reason}" }
  "accepted"
}

test "the example is read exactly" {
  road = read(road_json)
  expect road.tolerance == 0.05 and road.seat_tube.angle == 73.5
  expect road.tubes().map(tube => road.tubing(tube).diameter) == [40, 36, 28.6, 31.8, 28.6]
}

test complaint {
  `560`, `-560`             => "stack: must be more than 0 and at most 10000"
  `"stack"`, `"stak"`       => "stak: line 4: stak isn't allowed here. Did you mean stack?"
  `0.05`, `0`               => "tolerance: must be 0.005 to 10000"
  `73.5`, `180`             => "seat_tube.angle: must be between 0 and 180 degrees"
  `73.5`, `"NaN"`           => "seat_tube.angle: must be between 0 and 180 degrees"
  `"wall": 3`, `"wall": 20` => "shell.tubing: the wall must be less than half the diameter"
  `31.8`, `31.7501`         => "down_tube.tubing.diameter: must have at most 3 digits after the point"
}
