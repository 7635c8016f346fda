import ./frame
import ./samples

// These are the points that report.tests prints.
test "a template is drawn at full size, with the tube's end at the top" {
  var frame = samples.square()
  frame.tolerance = 20
  drawn = page(plan.pieces(frame)[3..4]).into_text()
  expect drawn.contains("""
    <svg width="103.903mm" height="41.039mm" viewBox="-2.000 -19.039 103.903 41.039">
    <polygon points="0,20.000 0.000,0.000 24.976,-9.800 49.951,-17.039 74.927,-9.800 99.903,0.000 99.903,20.000"/>
    <line class="base" x1="0" y1="0" x2="99.903" y2="0"/>
    """)
  expect drawn.contains("""
    <line x1="24.976" y1="-9.800" x2="24.976" y2="12"/>
    <text x="25.976" y="6">left</text>
    """)
  expect drawn.contains("<tr><td>between cuts, top</td><td>459.250</td></tr>")
}

test "the bar for checking the printer is as long as the page says, borders and all" {
  drawn = page([]).into_text()
  expect drawn.contains("the bar below is 100 mm long") and drawn.contains(`<div class="scale">`)
  expect drawn.contains(".scale \{ box-sizing: border-box; width: 100mm;")
}

test "each tube's section has its whole cut list, and its own templates with every mark" {
  var road = samples.road()
  road.paper = each(Mm(0), 0.3)
  pieces = plan.pieces(road)
  drawn = page(pieces).into_text()
  sections = drawn.split_text("<section>").list()
  expect sections.size == 1 + 9
  for at, piece in pieces {
    blocks = sections[1 + at].split_text("<svg").list()
    expect blocks[0].contains("<h2>{piece.tube.name}, ")
    for (label, value) in report.instructions(piece) {
      expect blocks[0].contains("<td>{label}</td><td>{value}</td>")
    }

    var drawings = 0
    for (side, end) in [(piece.tube.start, piece.start), (piece.tube.finish, piece.finish)] {
      some(miter) = end else continue
      drawings += 1
      svg = blocks[drawings]
      points = miter.template.points
      expect svg.contains(">{piece.tube.name}, {side.name} end<")
      expect svg.contains(points.map(point => " {point.around},{-point.height}").join(""))
      for point in points[..points.size - 1] {
        some(marked) = point.mark else continue
        expect svg.contains("<text x=\"{point.around + 1}\" y=\"6\">{marked.name}<")
      }
    }

    expect blocks.size == 1 + drawings
  }
}

test "the page lists each oval, and says how to set its marks" {
  drawn = page(plan.pieces(frame.read(samples.oval_chainstays_json))).into_text()
  expect drawn.count("<tr><td>oval, front</td><td>30 tall, 17 wide</td></tr>") == 2
  expect drawn.count(`<line class="base" x1="0" y1="0" x2="75.246"`) == 2
  expect drawn.contains("millimeters. On an oval end, set the marks on the oval's axes")
  expect not page(plan.pieces(samples.road())).into_text().contains("oval")
}

test "the page is drawn for the paper, and its opening paragraph says how thick that is" {
  var design = frame.read(samples.oval_chainstays_json)
  expect not page(plan.pieces(design)).into_text().contains("paper")

  design.paper = 0.25
  drawn = page(plan.pieces(design)).into_text()
  (opening, _) = drawn.cut_text("</p>")
  expect opening.ends_with("height. These templates are drawn for paper that is 0.25 mm thick.")
  expect drawn.count(`<line class="base" x1="0" y1="0" x2="76.032"`) == 2
}
