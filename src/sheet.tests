import ./frame { Frame, Oval, Tubing }
import ./paper { Paper }
import ./parts { Side }
import ./printouts { page_of }
import ./samples { rear_of }

// These are the points that report.tests prints.
test "a template is drawn at full size, with the tube's end at the top" {
  var frame = samples.square()
  frame.tolerance = 20
  drawn = page(plan.pieces(frame)[3..4], frame.paper).into_text()
  expect drawn.contains("""
    <svg width="103.903mm" height="41.039mm" viewBox="-2.000 -19.039 103.903 41.039">
    <polygon points="0,20.000 0.000,0.000 24.976,-9.800 49.951,-17.039 74.927,-9.800 99.903,0.000 99.903,20.000"/>
    <line class="base" x1="0" y1="0" x2="99.903" y2="0"/>
    """)
  expect drawn.contains("""
    <line x1="24.976" y1="-9.800" x2="24.976" y2="12"/>
    <text x="25.976" y="6">left</text>
    """)
  expect drawn.contains("<tr><td>between cuts, top</td><td>459.250</td></tr>")
}

test "the bar for checking the printer is as long as the page says, borders and all" {
  drawn = page([], paper: 0).into_text()
  expect drawn.contains("the bar below is 100 mm long") and drawn.contains(`<div class="scale">`)
  expect drawn.contains(".scale \{ box-sizing: border-box; width: 100mm;")
}

test "each tube's section has its whole cut list, and its own templates with every mark" {
  var road = samples.road()
  road.paper = each(Mm(0), 0.3)
  pieces = plan.pieces(road)
  drawn = page(pieces, road.paper).into_text()
  sections = drawn.split_text("<section>").list()
  expect sections.size == 1 + 9
  for at, piece in pieces {
    blocks = sections[1 + at].split_text("<svg").list()
    expect blocks[0].contains("<h2>{piece.tube.name}, ")
    for (label, value) in report.instructions(piece) {
      expect blocks[0].contains("<td>{label}</td><td>{value}</td>")
    }

    var drawings = 0
    for (side, end) in [
      (piece.tube.start, piece.miter.start),
      (piece.tube.finish, piece.miter.finish),
    ] {
      some(miter) = end else continue
      drawings += 1
      svg = blocks[drawings]
      points = miter.template.points
      expect svg.contains(">{piece.tube.name}, {side.name} end<")
      expect svg.contains(points.map(point => " {point.around},{-point.height}").join(""))
      for point in points[..points.size - 1] {
        some(marked) = point.mark else continue
        expect svg.contains("<text x=\"{point.around + 1}\" y=\"6\">{marked.name}<")
      }
    }

    expect blocks.size == 1 + drawings
  }
}

test "the page lists each oval, and says how to set its marks" {
  drawn = page_of(frame.read(samples.oval_chainstays_json))
  expect drawn.count("<tr><td>oval, front</td><td>30 tall, 17 wide</td></tr>") == 2
  expect drawn.count(`<line class="base" x1="0" y1="0" x2="75.246"`) == 2
  expect drawn.contains("millimeters. On an oval end, set the marks on the oval's axes")
  expect not page_of(samples.road()).contains("oval")
}

test "the page is drawn for the paper, and its opening paragraph says how thick that is" {
  var design = frame.read(samples.oval_chainstays_json)
  expect not page_of(design).contains("paper")

  design.paper = 0.25
  drawn = page_of(design)
  (opening, _) = drawn.cut_text("</p>")
  expect opening.ends_with("height. These templates are drawn for paper that is 0.25 mm thick.")
  expect drawn.count(`<line class="base" x1="0" y1="0" x2="76.032"`) == 2
}

// Its hosts are large enough for tubes whose templates are wider than a sheet.
fn large_frame() -> Frame {
  var design = samples.road()
  design.tolerance = 50
  design.stack = 1120
  design.reach = 770
  design.shell.width = 180
  design.shell.tubing.diameter = 80
  design.head_tube.length = 300
  design.head_tube.tubing.diameter = 80
  design.seat_tube.length = 1080
  design.seat_tube.tubing = Tubing { diameter: 40, wall: 1 }
  design.down_tube.above_head_tube_bottom = 90
  design.down_tube.tubing.stock = none
  design.top_tube.below_head_tube_top = 60
  design.top_tube.below_seat_tube_top = 70
  design.top_tube.tubing.stock = none
  edit rear = rear_of(edit design)
  rear.axle_distance = 830
  rear.spacing = 300
  rear.chainstays.offset = 45
  rear.chainstays.dropout = 120
  rear.seatstays.below_seat_tube_top = 120
  rear.seatstays.offset = 0
  rear.seatstays.dropout = 120
  design
}

// An oval of these sizes is about as often wider than 182, once it's unrolled, as it's narrower.
type NearLimit = Int where 50 <= it <= 66
data Sizes { tall: NearLimit, wide: NearLimit }

fn tubing(diameter: Mm, ends: [(Side, Sizes?)]) -> Tubing {
  ovals = ends.filter_map(((at, sizes)) => {
    sizes.map(its => Oval { at, tall: Mm(its.tall), wide: Mm(its.wide) })
  })

  Tubing { diameter, wall: 1, ovals }
}

// Goes by the last `around` of each template in the text report.
fn warnings_due(printed: Str) -> List<Text> {
  var due = List<Text>()
  for block in printed.split_text("\nTEMPLATE for ").list()[1..] {
    rows = block.lines()
    (name, _) = rows[0].cut_text(", on ")
    around = rows[rows.size - 1].words().first() else panic("a row begins with its around")
    if (around.to_float() else panic("it's a number")) <= 182.0 { continue }
    due.push(
      "{name} is {around} mm wide, which is too wide for upright A4. "
        + "Print it sideways or on a larger sheet, at full size."
    )
  }

  due
}

// Each stretch of text between two tags that mentions A4.
fn warnings_in(html: Str) -> List<Text> {
  html.split('<')
    .filter_map(part => part.cut('>').1)
    .filter(text => text.contains("A4"))
    .map(text => "{text}")
}

test "the page warns of just the templates over 182 wide, in order, before the first tube" (
  ends: [Sizes?; 7],
  down_tube_diameter: NearLimit,
  paper: Paper,
  is_down_tube_last: Bool,
) {
  set_time_limit(300s)
  var design = large_frame()
  design.paper = paper
  design.seat_tube.tubing = tubing(70, [(:bottom, ends[0])])
  design.down_tube.tubing = tubing(Mm(down_tube_diameter), [(:rear, ends[1]), (:front, ends[2])])
  design.top_tube.tubing = tubing(40, [(:rear, ends[3]), (:front, ends[4])])
  edit rear = rear_of(edit design)
  rear.chainstays.tubing = tubing(30, [(:front, ends[5])])
  rear.seatstays.tubing = tubing(30, [(:top, ends[6])])
  if is_down_tube_last { design.order.sort_by(tube => tube == :down_tube) }

  pieces = plan.pieces(design)
  drawn = page(pieces, paper).into_text()
  due = warnings_due(report.text(pieces, paper))
  expect warnings_in(drawn) == due
  expect warnings_in(drawn.cut_text("<section>").0) == due
}

test "a template that's exactly 182 wide gets no warning, and one that's a thousandth wider does" {
  (tall, wide, around, warnings) = each((Mm(53), Mm(62.663), Mm(182), 0), (50, 65.354, 182.001, 1))
  var design = large_frame()
  design.down_tube.tubing.ovals = [Oval { at: each(Side.rear, :front), tall, wide }]
  drawn = page_of(design)
  expect drawn.contains("<line class=\"base\" x1=\"0\" y1=\"0\" x2=\"{around}\"")
  expect warnings_in(drawn).size == warnings
}
