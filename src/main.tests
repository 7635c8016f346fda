// These tests run the real main, and the real C code, on a simulated machine.
import json
import server/scenarios { CommandResult, run_command }
import ./frame { Butt, Frame, Oval, Stock, Tubing }
import ./mm { Mm }
import ./parts { Tube }
import ./samples { oval_chainstays_json, rear_of, road_json, road_json_with }

fn with_tool(scene: fn()) {
  scenarios.run(main, autostart: false, files: [("road.json", road_json)], scene)
}

fn refusal(exit_code: u8, message: Str) -> CommandResult {
  CommandResult { exit_code, stderr: "miter: {message}\n" }
}

test "a frame is read from a file or from standard input" with scenarios {
  with_tool(() => {
    printed = run_command("road.json")
    expect printed.exit_code == 0 and printed.stderr == ""
    expect printed.stdout.count("TEMPLATE") == 9
    expect run_command("", input: road_json) == printed
  })
}

test "--html draws every template" with scenarios {
  with_tool(() => {
    printed = run_command("--html road.json")
    expect printed.exit_code == 0 and printed.stdout.count("<svg") == 9
  })
}

test "input that can't be read exits with 2" with scenarios {
  with_tool(() => {
    expect run_command("gravel.json") == refusal(2, `"gravel.json": no such file or folder`)
    expect run_command("", input: "\{}") == refusal(2, `"tolerance": is needed`)
  })
}

test "paper that's out of range exits with 2" with scenarios {
  input = road_json_with(`"stack"`, "\"paper\": {each("2.001", "-0.1")}, \"stack\"")
  with_tool(() => {
    expect run_command("", input: input) == refusal(2, `"paper": must be 0 to 2`)
  })
}

test "a frame that can't be made exits with 1, and gets no templates" with scenarios {
  with_tool(() => {
    expect run_command("", input: road_json_with(`31.8`, `38`))
      == refusal(1, "down_tube sticks out past the sides of head_tube")

    // This is the last cut to be traced, so all the others had been by then.
    expect run_command("", input: road_json_with(`head_tube_top": 25`, `head_tube_top": 5`))
      == refusal(1, "top_tube runs off the end of head_tube")
  })
}

test "a tube that its stock can't give is refused" with scenarios {
  with_tool(() => {
    expect run_command("", input: road_json_with(`"length": 120`, `"length": 45`))
      == refusal(1, "the cut would leave 39.847 of seat_tube's bottom butt, and min_butt is 40.000")
    expect run_command("", input: road_json_with(`635`, `500`))
      == refusal(1, "seat_tube needs stock that's at least 525.153 long")
  })
}

// The seat tube's cut is 5.153 deep.
test "a cut that goes beyond a butt says how far, whatever min_butt is" with scenarios {
  (butt, min_butt, fault) = each(
    ("3", "0.000", "go 2.153 past"),
    ("3", "40.000", "go 2.153 past"),
    ("5.152", "0.000", "go 0.001 past"),
    ("5.153", "0.001", "leave 0.000 of"),
    ("5.154", "40.000", "leave 0.001 of"),
  )

  input = road_json_with(`"length": 120`, "\"length\": {butt}")
    .replace(`"min_butt": 40`, "\"min_butt\": {min_butt}")
  with_tool(() => {
    expect run_command("", input: input)
      == refusal(1, "the cut would {fault} seat_tube's bottom butt, and min_butt is {min_butt}")
  })
}

test "min_butt is 40 if it's left out" with scenarios {
  unstated = road_json_with(`"min_butt": 40,`, "").replace(`"length": 120`, `"length": 45`)
  with_tool(() => {
    expect run_command("", input: unstated)
      == refusal(1, "the cut would leave 39.847 of seat_tube's bottom butt, and min_butt is 40.000")
  })
}

test "without a rear, just the main triangle is made, and the order may have no stays"
    with scenarios {
  (front, _) = road_json.cut_text(",\n  \"rear\"")
  stays = ",\n    " + `"left_chainstay", "right_chainstay", "left_seatstay", "right_seatstay"`
  with_tool(() => {
    printed = run_command("", input: front.replace(stays, "") + "\}")
    expect printed.exit_code == 0 and printed.stdout.count("TEMPLATE") == 5
    expect run_command("", input: front + "\}")
      == refusal(2, "the order has left_chainstay, but the frame doesn't")
  })
}

test "a refusal for the order, the layout or a butt names the tube and its fault" with scenarios {
  (piece, replacement, message) = each(
    (
      `"head_tube", "seat_tube", "down_tube"`,
      `"seat_tube", "down_tube", "head_tube"`,
      "down_tube ends on head_tube, so it has to come later in the order",
    ),
    (`head_tube_top": 25`, `head_tube_top": 111`, "top_tube meets head_tube below down_tube"),
    (
      `seat_tube_top": 35`,
      `seat_tube_top": 520`,
      "shell runs into top_tube away from any joint of theirs",
    ),
    (
      "20,\n      \"dropout\": 30",
      `20, "dropout": 500`,
      "the dimensions leave left_chainstay no length",
    ),
    (
      `"length": 100`,
      `"length": 10`,
      "the cut would go 10.443 past down_tube's front butt, and min_butt is 40.000",
    ),
    (
      "130, \"wall\": 0.8 \},\n          \{ \"at\": \"front\", \"length\": 90",
      "600",
      "top_tube's rear butt would run into the cut at its thin end",
    ),
  )

  with_tool(() => {
    expect run_command("", input: road_json_with(piece, replacement)) == refusal(1, message)
  })
}

test "the example with oval chainstays is made" with scenarios {
  with_tool(() => {
    printed = run_command("", input: oval_chainstays_json)
    expect printed.exit_code == 0 and printed.stdout.count("TEMPLATE") == 9
    expect printed.stdout.count("  oval, front             30 tall, 17 wide\n") == 2
  })
}

test "chainstays that were bought oval are sawn only at the rear" with scenarios {
  stock = each(`{ "length": 430 }`, `{ "length": 430, "butts": [] }`)
  input = oval_chainstays_json.replace(`"ovals"`, "\"stock\": {stock}, \"ovals\"")
  with_tool(() => {
    printed = run_command("", input: input)
    expect printed.exit_code == 0
    expect printed.stdout.count("  saw off stock, rear     56.385\n") == 2
    expect printed.stdout.count("  saw off stock, front    0.000\n") == 2
  })
}

fn expect_refusal(design: Frame, exit_code: u8, message: Str) {
  with_tool(() => {
    expect run_command("", input: json.encode(design)) == refusal(exit_code, message)
  })
}

test "if both butts are too short the rear one is named, even if the cut goes past the other"
    with scenarios {
  var design = samples.main_triangle()
  butts: List<Butt> = [
    Butt { at: :rear, length: 90, wall: 0.8 },
    Butt { at: :front, length: 10, wall: 0.8 },
  ]
  design.down_tube.tubing.stock = Stock { length: 650, butts }

  // All 55.763 of the spare length comes off the rear, where the cut is 13.107 deep.
  expect_refusal(
    design,
    1,
    "the cut would leave 21.130 of down_tube's rear butt, and min_butt is 40.000",
  )
}

test "an order that repeats a tube or leaves one out exits with 2" with scenarios {
  (piece, replacement, message) = each(
    (`"shell", `, `"shell", "shell", `, "the order has shell more than once"),
    (`"right_seatstay"`, `"right_seatstay", "top_tube"`, "the order has top_tube more than once"),
    (`"shell", `, "", "the order leaves out shell"),
    (`, "right_seatstay"`, "", "the order leaves out right_seatstay"),
  )

  with_tool(() => {
    expect run_command("", input: road_json_with(piece, replacement)) == refusal(2, message)
  })
}

test "a tube before its host exits with 1, unless the order is mistyped too" with scenarios {
  var design = samples.main_triangle()
  design.order = [:seat_tube, :shell, :head_tube, :down_tube, :top_tube]
  (extra, exit_code, message): (Tube?, u8, Str) = each(
    (none, 1, "seat_tube ends on shell, so it has to come later in the order"),
    (:left_chainstay, 2, "the order has left_chainstay, but the frame doesn't"),
    (:top_tube, 2, "the order has top_tube more than once"),
  )

  if extra is some(tube) { design.order.push(tube) }
  expect_refusal(design, exit_code, message)
}

test "an oval that's wider than its host exits with 1" with scenarios {
  var design = samples.main_triangle()
  design.top_tube.tubing = Tubing {
    diameter: 31.8,
    wall: 0.6,
    ovals: [Oval { at: :rear, tall: 35, wide: 28.601 }],
  }

  expect_refusal(design, 1, "top_tube sticks out past the sides of seat_tube")
}

test "an oval cut that would leave too little butt exits with 1" with scenarios {
  var design = samples.road()
  edit chainstays = rear_of(edit design).chainstays
  chainstays.offset = 19
  chainstays.tubing = Tubing {
    diameter: 12.5,
    wall: 0.8,
    stock: Stock { length: 420, butts: [Butt { at: :front, length: 46, wall: 1 }] },
    ovals: [Oval { at: :front, tall: 30, wide: 17 }],
  }

  expect_refusal(
    design,
    1,
    "the cut would leave 39.213 of left_chainstay's front butt, and min_butt is 40.000",
  )
}

test "a tube that would touch the seat tube's oval half exits with 1" with scenarios {
  var design = samples.main_triangle()
  design.seat_tube.tubing.ovals = [Oval { at: :bottom, tall: 24, wide: 33 }]
  design.top_tube.below_seat_tube_top = 265
  design.top_tube.tubing = Tubing { diameter: 25.4, wall: 0.6 }
  expect_refusal(design, 1, "top_tube would touch the oval half of seat_tube")
}

test "an oval at a square end exits with 2" with scenarios {
  var design = samples.road()
  rear_of(edit design).chainstays.tubing = Tubing {
    diameter: 12.5,
    wall: 0.8,
    ovals: [Oval { at: :rear, tall: 30, wide: 17 }],
  }

  expect_refusal(design, 2, "left_chainstay has an oval at rear, but that end is square")
}

test "a wall that's as thick as its oval's tightest radius exits with 2" with scenarios {
  var design = samples.road()
  rear_of(edit design).chainstays.tubing = Tubing {
    diameter: 12.5,
    wall: 2.4,
    ovals: [Oval { at: :front, tall: 30, wide: 12 }],
  }

  expect_refusal(
    design,
    2,
    "left_chainstay's front wall is 2.400, but must be thinner than its oval's tightest radius, 2.400",
  )
}

test "a template that's too wide for A4 is drawn whole, and only the page warns of it"
    with scenarios {
  var design = samples.main_triangle()
  design.paper = 0.3
  design.shell.width = 100
  design.shell.tubing.diameter = 56
  design.down_tube.tubing.ovals = [Oval { at: :rear, tall: 50, wide: 70 }]
  with_tool(() => {
    page = run_command("--html", input: json.encode(design))
    expect page.exit_code == 0 and page.stderr == ""
    expect page.stdout.contains(`<svg width="194.749mm"`)
    expect page.stdout.contains(
      "down_tube, rear end is 190.749 mm wide, which is too wide for upright A4. "
        + "Print it sideways or on a larger sheet, at full size."
    )

    printed = run_command("", input: json.encode(design))
    expect printed.exit_code == 0 and printed.stderr == ""
    expect printed.stdout.contains("   190.749 ") and not printed.stdout.contains("A4")
  })
}

const down_tube_first_report: Str = embed "golden/down_tube_first.txt"
const wide_oval_page: Str = embed "golden/wide_oval.html"

test "a whole report, with the down tube first and stock for the square-ended tubes"
    with scenarios {
  var design = samples.without_stays(samples.owners_road())
  design.order = [:head_tube, :shell, :down_tube, :seat_tube, :top_tube]
  design.shell.tubing = Tubing { diameter: 38.1, wall: 3, stock: Stock { length: 75 } }
  design.head_tube.tubing.stock = Stock { length: 150 }
  design.down_tube.above_head_tube_bottom = 41
  with_tool(() => {
    scenarios.write_file("frame.json", json.encode(design))
    expect run_command("frame.json")
      == CommandResult { exit_code: 0, stdout: down_tube_first_report }
  })
}

test "a whole page, with an oval, paper and a template that's too wide" with scenarios {
  var design = samples.without_stays(samples.owners_road())
  design.paper = 0.3
  design.shell.width = 100
  design.shell.tubing.diameter = 57
  design.down_tube.above_head_tube_bottom = 41
  design.down_tube.tubing = Tubing {
    diameter: 31.8,
    wall: 0.8,
    ovals: [Oval { at: :rear, tall: 50, wide: 70 }],
  }

  with_tool(() => {
    expect run_command("--html", input: json.encode(design))
      == CommandResult { exit_code: 0, stdout: wide_oval_page }
  })
}

test "stock that's a thousandth too short exits with 1" with scenarios {
  var design = samples.main_triangle()
  butts: List<Butt> = [Butt { at: :bottom, length: 120, wall: 0.9 }]
  design.seat_tube.tubing.stock = Stock { length: 525.152, butts }
  expect_refusal(design, 1, "seat_tube needs stock that's at least 525.153 long")
}

test "a butt that's as long as its stock exits with 1" with scenarios {
  var design = samples.main_triangle()
  butts: List<Butt> = [Butt { at: :rear, length: 600, wall: 0.8 }]
  design.top_tube.tubing.stock = Stock { length: 600, butts }
  expect_refusal(design, 1, "top_tube's rear butt would run into the cut at its thin end")
}

test "stays that meet at their dropouts exit with 1" with scenarios {
  expect_refusal(
    samples.road_with_dropouts(10),
    1,
    "left_chainstay runs into left_seatstay away from any joint of theirs",
  )
}

test "a top tube that's too high or too low on the head tube exits with 1" with scenarios {
  (below_top, message) = each(
    (Mm(5), "top_tube runs off the end of head_tube"),
    (110.001, "top_tube meets head_tube below down_tube"),
  )

  var design = samples.main_triangle()
  design.top_tube.below_head_tube_top = below_top
  expect_refusal(design, 1, message)
}

test "a misspelled field exits with 2, even if the right one could be left out" with scenarios {
  input = json.encode(Frame { ..samples.main_triangle(), paper: 0.1 }).replace(`"paper"`, `"papr"`)
  with_tool(() => {
    expect run_command("", input: input)
      == refusal(2, "line 1: papr isn't allowed here. Did you mean paper?")
  })
}
