// The plan as plain text: a cut list, and then each template's coordinates.
import ./mm { Mm }
import ./paper { Paper }
import ./parts { End, Side, opposite }
import ./plan { Piece }
import ./template { Template }

pub fn text(pieces: [Piece], paper: Paper) -> Text {
  var report = "CUT LIST, in millimeters\n"
  for piece in pieces {
    report.add("\n{heading(piece)}\n")
    for (label, value) in instructions(piece) { report.add("  {label.pad_end(24)}{value}\n") }
  }

  on_paper = if paper > 0 { ", on {size(paper)} paper" } else { "" }
  for piece in pieces {
    for end in End.all {
      some(miter) = piece.miter.at(end) else continue
      report.add("\nTEMPLATE for {end_name(piece, end)}{on_paper}\n{coordinates(miter.template)}")
    }
  }

  report
}

pub fn heading(piece: Piece) -> Text { "{piece.tube.name}, {size(piece.tubing.diameter)} diameter" }

pub fn size(across: Mm) -> Text { across.text().without_trailing_zeros() }

pub fn end_name(piece: Piece, end: End) -> Text {
  "{piece.tube.name}, {piece.tube.side_of(end).name} end"
}

spec fn states_trim(rows: [(Text, Text)], end: Side, sawn_off: Mm, butt_left: Mm?) -> Bool {
  rows.has(("saw off stock, {end.name}", "{sawn_off}"))
    and (if butt_left is some(left) { rows.has(("butt remaining, {end.name}", "{left}")) })
}

// What the builder needs to make one tube, apart from its templates, as labels and values.
pub fn instructions(piece: Piece) -> List<(Text, Text)> {
  claim if piece.trim is some(trim) {
    every end: End {
      states_trim(result, piece.tube.side_of(end), trim.sawn_off.at(end), trim.butt_left.at(end))
    }
  }

  var rows: List<(Text, Text)> = [("length, tip to tip", "{piece.tip_to_tip()}")]
  if piece.is_mitered() {
    rows.push(("between base lines", "{piece.between_base_lines}"))
    for side in [piece.tube.seam, :left, opposite(piece.tube.seam), :right] {
      rows.push(("between cuts, {side.name}", "{piece.between_cuts(side)}"))
    }
  }

  for end in End.all {
    rows.push(("{piece.tube.side_of(end).name} end", cut(piece, end)))
  }

  for end in End.all {
    side = piece.tube.side_of(end)
    some(oval) = piece.tubing.oval_at(side) else continue
    rows.push(("oval, {side.name}", "{size(oval.tall)} tall, {size(oval.wide)} wide"))
  }

  if piece.trim is some(trim) {
    for end in End.all {
      rows.append(trimming(piece.tube.side_of(end), trim.sawn_off.at(end), trim.butt_left.at(end)))
    }
  }

  rows
}

fn trimming(end: Side, sawn_off: Mm, butt_left: Mm?) -> List<(Text, Text)> {
  var rows: List<(Text, Text)> = [("saw off stock, {end.name}", "{sawn_off}")]
  if butt_left is some(left) { rows.push(("butt remaining, {end.name}", "{left}")) }
  rows
}

fn cut(piece: Piece, end: End) -> Text {
  some(miter) = piece.miter.at(end) else return "square"
  "mitered to {miter.touches.map(tube => tube.name).join(" and ")}"
}

fn coordinates(template: Template) -> Text {
  var rows = "    around    height  mark\n"
  for point in template.points {
    rows.add("{point.around.text().pad_start(10)}{point.height.text().pad_start(10)}")
    if point.mark is some(side) { rows.add("  {side.name}") }
    rows.add("\n")
  }

  rows
}
