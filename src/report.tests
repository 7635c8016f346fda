import ./frame { Oval }
import ./samples
import ./template { Point }

// The setbacks at the marks are worked out by hand in joint.tests.
test "a tube's lengths and coordinates are printed as they were worked out" {
  var frame = samples.square()
  frame.tolerance = 20
  expect text(plan.pieces(frame)[3..4], frame.paper) == """
    CUT LIST, in millimeters

    down_tube, 31.8 diameter
      length, tip to tip      477.920
      between base lines      435.775
      between cuts, top       459.250
      between cuts, left      468.352
      between cuts, bottom    452.814
      between cuts, right     468.352
      rear end                mitered to shell and seat_tube
      front end               mitered to head_tube

    TEMPLATE for down_tube, rear end
        around    height  mark
         0.000     0.000  top
        24.976     9.800  left
        49.951    17.039  bottom
        74.927     9.800  right
        99.903     0.000  top

    TEMPLATE for down_tube, front end
        around    height  mark
         0.000    23.475  top
        24.976    22.777  right
        49.951     0.000  bottom
        74.927    22.777  left
        99.903    23.475  top

    """
}

test "a butted tube's instructions say where to saw the stock" {
  // Its miter is 20 - sqrt(20² - 13.4²) deep, and it's 540 - 20 between its base lines.
  rows = instructions(plan.pieces(samples.road())[2])
  expect rows.last_items(3) == [
    ("saw off stock, bottom", "0.000"),
    ("butt remaining, bottom", "114.847"),
    ("saw off stock, top", "109.847"),
  ]
}

test "ovals are listed after the two ends, in the same order" {
  var frame = samples.road()
  frame.down_tube.tubing.ovals = [
    Oval { at: :front, tall: 36.5, wide: 27 },
    Oval { at: :rear, tall: 30, wide: 36.125 },
  ]
  rows = instructions(plan.pieces(frame)[3])
  expect rows[7].0 == "front end" and rows[10].0 == "saw off stock, rear"
  expect rows[8..10]
    == [("oval, rear", "30 tall, 36.125 wide"), ("oval, front", "36.5 tall, 27 wide")]
}

test "each template's heading gives its paper, with no trailing zeros" {
  var frame = samples.road()
  (paper, written) = each((Mm(0.001), "0.001"), (0.25, "0.25"), (2, "2"))
  frame.paper = paper
  headings = text(plan.pieces(frame), paper).lines().filter(line => line.starts_with("TEMPLATE"))
  expect headings.size == 9 and headings.all(line => line.ends_with(" end, on {written} paper"))
}

fn read_point(line: Str) -> Point {
  [around, height, ..] = line.words().list() else panic("a row has two numbers")
  Point {
    around: Mm.read(around) else panic("it's a number"),
    height: Mm.read(height) else panic("it's a number"),
    mark: Side.from_name(line.words().get(2) else ""),
  }
}

test "every tube and every template reads back from the report, under its own name" {
  pieces = plan.pieces(samples.road())
  blocks = text(pieces, paper: 0).split_text("\n\n").list()
  var templates = 0
  for at, piece in pieces {
    lines = blocks[1 + at].lines()
    expect lines[0].starts_with("{piece.tube.name}, ")
    expect lines[1..].map(line => (copy line[..26].trim(), copy line[26..])) == instructions(piece)

    for (side, end) in [
      (piece.tube.start, piece.miter.start),
      (piece.tube.finish, piece.miter.finish),
    ] {
      some(miter) = end else continue
      rows = blocks[1 + pieces.size + templates].lines()
      expect rows[0] == "TEMPLATE for {piece.tube.name}, {side.name} end"
      expect rows[2..].map(row => read_point(row)) == miter.template.points
      templates += 1
    }
  }

  expect templates == 9 and blocks.size == 1 + 9 + 9
}
