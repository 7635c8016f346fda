import ./samples { road_json, road_json_with }

fn complaint(piece: Str, replacement: Str) -> Text {
  _ = read(road_json_with(piece, replacement)) catch e {
    return match e {
      json.Error(error) => "{error.path}: {error.reason}"
      NoSuchEnd(error) => error.text()
      BadOval(error) => error.text()
    }
  }

  "accepted"
}

test "the example is read exactly" {
  road = read(road_json)
  expect road.tolerance == 0.05 and road.paper == 0 and road.seat_tube.angle == 73.5
  expect road.tubes().map(tube => road.tubing(tube).diameter)
    == [40, 36, 28.6, 31.8, 28.6, 22.2, 22.2, 16, 16]
}

test complaint {
  `560`, `-560`                                   => "stack: must be more than 0 and at most 10000"
  `"stack"`, `"stak"`                             => "stak: line 8: stak isn't allowed here. Did you mean stack?"
  `0.05`, `0`                                     => "tolerance: must be 0.005 to 10000"
  `73.5`, `180`                                   => "seat_tube.angle: must be between 0 and 180 degrees"
  `73.5`, `"NaN"`                                 => "seat_tube.angle: must be between 0 and 180 degrees"
  `"wall": 3`, `"wall": 20`                       => "shell.tubing: the wall must be less than half the diameter"
  `31.8`, `31.7501`                               => "down_tube.tubing.diameter: must have at most 3 digits after the point"
  `"drop": 70`, `"drop": 415`                     => "rear: the drop must be less than the axle's distance"
  `"bottom"`, `"front"`                           => "seat_tube has a butt at front, but its ends are bottom and top"
  `"front", "length": 90`, `"rear", "length": 90` => "top_tube.tubing.stock: each end may have only one butt"
  `"length": 130`, `"length": 510.001`            => "top_tube.tubing.stock: the butts overlap"
  `"length": 120`, `"length": 636`                => "seat_tube.tubing.stock: a butt is longer than the stock"
  `0.9`, `0.6`                                    => "seat_tube.tubing: a butt's wall must be thicker than the tube's, and less than half the diameter"
}

fn paper_complaint(paper: Str) -> Text { complaint(`"stack"`, "\"paper\": {paper}, \"stack\"") }

test paper_complaint {
  `0`      => "accepted"
  `0.001`  => "accepted"
  `2`      => "accepted"
  `2.001`  => "paper: must be 0 to 2"
  `-0.001` => "paper: must be 0 to 2"
  `0.0005` => "paper: must have at most 3 digits after the point"
  `"card"` => "paper: must be a number"
  `null`   => "paper: is null"
}

// The complaint about the example, if the tube of this diameter is given these ovals.
fn oval_complaint(diameter: Str, ovals: [(Side, Mm, Mm)]) -> Text {
  listed = ovals.map(((at, tall, wide)) => {
    "\{\"at\": \"{at.name}\", \"tall\": {tall}, \"wide\": {wide}\}"
  })

  field = "\"diameter\": {diameter},"
  complaint(field, "{field} \"ovals\": [{listed.join(", ")}],")
}

test oval_complaint {
  `22.2`, []                                  => "accepted"
  `22.2`, [(:front, 30, 17)]                  => "accepted"
  `22.2`, [(:front, 500, 500)]                => "accepted"
  `31.8`, [(:front, 36, 27), (:rear, 27, 36)] => "accepted"
  `22.2`, [(:front, 500.001, 17)]             => "rear.chainstays.tubing.ovals[0].tall: must be 1 to 500"
  `22.2`, [(:front, 30, 0.999)]               => "rear.chainstays.tubing.ovals[0].wide: must be 1 to 500"
  `31.8`, [(:rear, 36, 27), (:rear, 36, 27)]  => "down_tube.tubing: each end may have only one oval"
  `31.8`, [(:rear, 36, 27), (:front, 36, 27), (:rear, 30, 30)] => "down_tube.tubing: each end may have only one oval"
  `31.8`, [(:top, 36, 27)]                    => "down_tube has an oval at top, but its ends are rear and front"
  `22.2`, [(:rear, 30, 17)]                   => "left_chainstay has an oval at rear, but that end is square"
  `16`, [(:bottom, 16, 16)]                   => "left_seatstay has an oval at bottom, but that end is square"
  `36`, [(:top, 40, 30)]                      => "head_tube has an oval at top, but that end is square"
  `40`, [(:left, 40, 10)]                     => "shell has an oval at left, but that end is square"
}

test "a wall has to be thinner than its oval's tightest radius, and a butt's wall is what counts" {
  // The chainstays' wall is 0.8, and so is the down tube's at its butts. That's 8² / (2 * 40).
  (diameter, tube) = each(("22.2", "left_chainstay"), ("31.8", "down_tube"))
  (tall, wide) = each((Mm(40), Mm(8)), (Mm(8), Mm(40)))
  expect oval_complaint(diameter, [(:front, tall, wide)])
    == "{tube}'s front wall is 0.800, but must be thinner than its oval's tightest radius, 0.800"

  // Its radius is then 0.80002.
  expect oval_complaint(diameter, [(:front, min(tall, 39.999), min(wide, 39.999))]) == "accepted"
}
