import ./samples

// These are the points that report.tests prints.
test "a template is drawn at full size, with the tube's end at the top" {
  var frame = samples.square()
  frame.tolerance = 20
  drawn = page(plan.pieces(frame)[3..4]).into_text()
  expect drawn.contains("""
    <svg width="103.903mm" height="41.039mm" viewBox="-2.000 -19.039 103.903 41.039">
    <polygon points="0,20.000 0.000,0.000 24.976,-9.800 49.951,-17.039 74.927,-9.800 99.903,0.000 99.903,20.000"/>
    """)
  expect drawn.contains("""
    <line x1="24.976" y1="-9.800" x2="24.976" y2="12"/>
    <text x="25.976" y="6">left</text>
    """)
  expect drawn.contains("<tr><td>between cuts, top</td><td>459.250</td></tr>")
}
