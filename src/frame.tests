import ./samples { road_json, road_json_with }

fn complaint(piece: Str, replacement: Str) -> Text {
  _ = read(road_json_with(piece, replacement)) catch e {
    return match e {
      json.Error(error) => "{error.path}: {error.reason}"
      NoSuchEnd(error) => error.text()
    }
  }

  "accepted"
}

test "the example is read exactly" {
  road = read(road_json)
  expect road.tolerance == 0.05 and road.seat_tube.angle == 73.5
  expect road.tubes().map(tube => road.tubing(tube).diameter)
    == [40, 36, 28.6, 31.8, 28.6, 22.2, 22.2, 16, 16]
}

test complaint {
  `560`, `-560`                                   => "stack: must be more than 0 and at most 10000"
  `"stack"`, `"stak"`                             => "stak: line 8: stak isn't allowed here. Did you mean stack?"
  `0.05`, `0`                                     => "tolerance: must be 0.005 to 10000"
  `73.5`, `180`                                   => "seat_tube.angle: must be between 0 and 180 degrees"
  `73.5`, `"NaN"`                                 => "seat_tube.angle: must be between 0 and 180 degrees"
  `"wall": 3`, `"wall": 20`                       => "shell.tubing: the wall must be less than half the diameter"
  `31.8`, `31.7501`                               => "down_tube.tubing.diameter: must have at most 3 digits after the point"
  `"drop": 70`, `"drop": 415`                     => "rear: the drop must be less than the axle's distance"
  `"bottom"`, `"front"`                           => "seat_tube has a butt at front, but its ends are bottom and top"
  `"front", "length": 90`, `"rear", "length": 90` => "top_tube.tubing.stock: each end may have only one butt"
  `"length": 130`, `"length": 510.001`            => "top_tube.tubing.stock: the butts overlap"
  `"length": 120`, `"length": 636`                => "seat_tube.tubing.stock: a butt is longer than the stock"
  `0.9`, `0.6`                                    => "seat_tube.tubing: a butt's wall must be thicker than the tube's, and less than half the diameter"
}
