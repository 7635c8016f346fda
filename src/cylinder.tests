import ./model { Rod }

// Whole numbers, so that tubes are often parallel, square to each other or in one plane.
type Coordinate = Int where -5 <= it <= 5
type Radius = Int where 1 <= it <= 4
data Corner { x: Coordinate, y: Coordinate, z: Coordinate }
data Shape { from: Corner, to: Corner, radius: Radius, oval_half_wide: Radius? }

fn Corner.vector(self) -> Vector { vec3(F64(@x), F64(@y), F64(@z)) }

fn Shape.cylinder(self) -> Cylinder? {
  section = Section { half_tall: F64(@radius), half_wide: F64(@oval_half_wide else @radius) }
  Cylinder { line: try Line.between(@from.vector(), @to.vector()), section }
}

fn Cylinder.moved(self, by: Vector) -> Cylinder {
  Cylinder { ..self, line: Line { ..@line, start: @line.start + by } }
}

fn Cylinder.turned(self, axis: Vector) -> Cylinder {
  Cylinder { ..self, line: Line { ..@line, axis } }
}

fn Cylinder.rod(self) -> Rod {
  Rod {
    from: @line.start,
    to: @line.at(@line.length),
    radii: vec2(@section.half_tall, @section.half_wide),
  }
}

fn gap(a: Cylinder, b: Cylinder) -> F64 { a.rod().gap_to(b.rod()) }

// The model's search can be out by this much.
const doubt = 0.0005

test "tubes collide when their solids overlap" (first: Shape, second: Shape) {
  a = first.cylinder() else return
  b = second.cylinder() else return
  expect if a.collides_with(b) { gap(a, b) < doubt } else { gap(a, b) > -doubt }
}

test "tubes that are drawn apart stop colliding just as their solids part" (
  first: Shape,
  second: Shape,
  away: Corner,
) {
  a = first.cylinder() else return
  b = second.cylinder() else return
  var near = a.line.at(a.line.length / 2.0) - b.line.at(b.line.length / 2.0)
  var far = near + (away.vector().normalize() else a.line.axis) * 30.0
  for _ in 0..30 {
    middle = (near + far) / 2.0
    if a.collides_with(b.moved(middle)) { near = middle } else { far = middle }
  }

  expect gap(a, b.moved(near)).abs() < doubt
}

test "tubes that only just touch collide, side to side or end to end" {
  a = Cylinder {
    line: Line { start: vec3(0.1, 0.2, 0.3), axis: vec3(0.6, 0.0, 0.8), length: 10.0 },
    section: Section.round(1.1),
  }

  space = each(0.0, 0.001)
  b = each(
    a.moved(leftward * (2.2 + space)),
    a.moved(a.line.axis * (10.0 + space)),
    a.moved(a.line.axis * 5.0 + leftward * (2.2 + space)).turned(vec3(0.8, 0.0, -0.6)),
    a.moved(a.line.axis * 5.0 + leftward * (1.1 + space)).turned(leftward),
  )

  expect a.collides_with(b) == (space == 0.0) and b.collides_with(a) == (space == 0.0)
}

test "an oval reaches half its height toward a tube above it, and half its width toward one beside it" {
  section = Section { half_tall: 15.0, half_wide: 8.5 }
  oval = Cylinder {
    line: Line { start: vec3(0.1, 0.2, 0.3), axis: vec3(0.6, 0.0, 0.8), length: 10.0 },
    section,
  }

  space = each(0.0, 0.001)
  apart = each(vec3(-0.8, 0.0, 0.6) * (17.0 + space), leftward * (10.5 + space))
  round = Cylinder { ..oval.moved(apart), section: Section.round(2.0) }
  expect oval.collides_with(round) == (space == 0.0) and round.collides_with(oval) == (space == 0.0)
}

test "a tall oval at a slant runs on to its tip, and any other stops at the middle of the joint" {
  host = Host {
    line: Line { start: vec3(0.0, 0.0, -99.0), axis: vec3(0.0, 0.0, 1.0), length: 198.0 },
    radius: 15.0,
  }

  // The sine is 0.6 and the cosine 0.8, so the tip is (half_tall * 0.8 - 15) / 0.6 past the middle.
  (half_tall, extra) = each((10.0, 0.0), (18.75, 0.0), (30.0, 15.0))
  section = Section { half_tall, half_wide: 12.0 }
  tube = Cylinder {
    line: Line { start: vec3(0.0, 0.0, 0.0), axis: vec3(0.6, 0.0, each(0.8, -0.8)), length: 50.0 },
    section,
  }

  longer = tube.run_on_to_tip(host)
  expect (longer.line.start - tube.line.at(-extra)).length() < 1e-9
    and (longer.line.length - 50.0 - extra).abs() < 1e-9
}
