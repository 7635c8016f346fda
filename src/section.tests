type Millimeters = Int where 1 <= it <= 500
type Degrees = Int where 0 <= it < 360

fn oval(tall: Int, wide: Int) -> Section {
  Section { half_tall: F64(tall) / 2.0, half_wide: F64(wide) / 2.0 }
}

test "the perimeter is the one in the tables, whichever size is the greater" {
  (long, short, perimeter) =
    each((2, 2, 6.283185307), (4, 2, 9.688448221), (10, 6, 25.526998863), (200, 2, 400.109832972))

  expect (oval(long, short).perimeter() - perimeter).abs() < 1e-8
  expect (oval(short, long).perimeter() - perimeter).abs() < 1e-8
}

test "the axes divide the outline into quarters" (tall: Millimeters, wide: Millimeters) {
  section = oval(tall, wide)
  axes = [vec2(1.0, 0.0), vec2(0.0, 1.0), vec2(-1.0, 0.0), vec2(0.0, -1.0)]
  for quarters, around in section.distances_around(axes) {
    expect (around - section.perimeter() * F64(quarters) / 4.0).abs() < 1e-9
  }
}

test "a bearing's place, reach and distance around are those that a walk along the outline finds" (
  tall: Millimeters,
  wide: Millimeters,
  degrees: Degrees,
) {
  section = oval(tall, wide)
  var here = vec2(section.half_tall, 0.0), walked = 0.0
  for step in 1..=20_000 {
    angle = F64(degrees).to_radians() * F64(step) / 20_000.0
    next = vec2(section.half_tall * angle.cos(), section.half_wide * angle.sin())
    walked += (next - here).length()
    here = next
  }

  bearing = vec2(here.x / F64(tall * tall), here.y / F64(wide * wide)).normalize_or_zero()
  expect (section.place(bearing) - here).length() < 1e-9
  expect (section.reach(bearing) - here.dot(bearing)).abs() < 1e-9
  expect (section.distances_around([bearing])[0] - walked).abs() < 0.00002
}
