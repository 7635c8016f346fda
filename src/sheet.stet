// The plan as a page to print: the cut list, and each template at full size.
import markup
import ./mm { Mm }
import ./paper { Paper }
import ./parts { End }
import ./plan { Piece }
import ./report
import ./template { Point, Template }

const style: Html = embed "sheet_style.html"

// The paper below the base line, which holds the template square on the tube and carries its
// labels.
const skirt: Mm = 20

// Room around a drawing, so that its outermost lines aren't clipped.
const margin: Mm = 2

// Upright A4 has 186 between the page's margins, and that has to hold the drawing's margins too.
const widest_for_a4: Mm = 182

pub fn page(pieces: [Piece], paper: Paper) -> Html {
  warnings = pieces.flat_map(piece => End.all.filter_map(end => width_warning(piece, end)))
  sections = pieces.map(piece => section(piece))
  """
    <!doctype html>
    <meta charset="utf-8">
    <title>Tube cutting templates</title>
    {style}
    <h1>Tube cutting templates</h1>
    <p>Print at 100%, and check that the bar below is 100 mm long. Cut each template out, and wrap it
    printed side out with the curve toward the end of the tube. Keep a tube's two seams in line, and
    file straight through the wall. Lengths are in millimeters.{remarks(pieces, paper)}</p>
    <div class="scale"></div>
    {warnings}{sections}
    """
}

const about_ovals: Html = """
  On an oval end, set the marks on the oval's axes: the left and right marks across
  its width, and the other two across its height.
  """

// The sentences that only some plans add to the opening paragraph. Each has a space before it, to
// part it from the one that it follows.
fn remarks(pieces: [Piece], paper: Paper) -> List<Html> {
  var sentences = List<Html>()
  if pieces.any(piece => not piece.tubing.ovals.is_empty()) { sentences.push(" {about_ovals}") }
  if paper > 0 {
    sentences.push(" These templates are drawn for paper that is {report.size(paper)} mm thick.")
  }

  sentences
}

fn width_warning(piece: Piece, end: End) -> Html? {
  // This is README.md's number, so that a slip in widest_for_a4 doesn't change the claim too.
  claim (result is not none)
    == (piece.miter.at(end) is some(cut)
      and cut.template.points.last() is some(edge)
      and edge.around > 182)

  width = try piece.miter.at(end)?.template.width
  if width <= widest_for_a4 { return none }

  fault = "{report.end_name(piece, end)} is {width} mm wide, which is too wide for upright A4."
  "<p><strong>{fault} Print it sideways or on a larger sheet, at full size.</strong></p>\n"
}

fn section(piece: Piece) -> Html {
  var rows = List<Html>(), drawings = List<Html>()
  for (label, value) in report.instructions(piece) {
    rows.push("<tr><td>{label}</td><td>{value}</td></tr>\n")
  }

  for end in End.all {
    some(miter) = piece.miter.at(end) else continue
    drawings.push(drawing(report.end_name(piece, end), miter.template, miter.depth))
  }

  "<section>\n<h2>{report.heading(piece)}</h2>\n<table>\n{rows}</table>\n{drawings}</section>\n"
}

// A unit is a millimeter, and the base line is at y = 0. SVG's y runs down the page, so each height
// is negated.
fn drawing(title: Str, template: Template, depth: Mm) -> Html {
  right = template.width
  (width, height) = (right + margin * 2, depth + skirt + margin * 2)
  curve = template.points.map(point => "{point.around},{-point.height}").join(" ")
  marks = template.points.filter_map(point => mark(point, right))
  """
    <svg width="{width}mm" height="{height}mm" viewBox="{-margin} {-depth - margin} {width} {height}">
    <polygon points="0,{skirt} {curve} {right},{skirt}"/>
    <line class="base" x1="0" y1="0" x2="{right}" y2="0"/>
    {marks}<text x="1" y="{skirt - 2}">{title}</text>
    </svg>

    """
}

// A line from the cut down into the skirt. The seam's second mark is the paper's edge, and has no
// room for a label.
fn mark(point: Point, right: Mm) -> Html? {
  side = try point.mark
  if point.around == right { return none }
  """
    <line x1="{point.around}" y1="{-point.height}" x2="{point.around}" y2="12"/>
    <text x="{point.around + 1}" y="6">{side.name}</text>

    """
}
