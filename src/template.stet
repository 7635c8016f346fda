// A wraparound template: a closed outline that stays close to a surveyed cut, with far fewer
// points.
part proofs/template

import ./mm { Mm }
import ./parts { Side }

pub type Coordinate = Mm where 0 <= it <= 100_000

// `around` is measured along the paper from the seam, and `height` from the base line toward the
// end of the tube.
pub data Point { around: Coordinate, height: Coordinate, mark: Side? = none }

// Its width is the flat sheet's, from the seam all the way round to the seam.
pub type Template { pub readonly width: Coordinate, pub readonly points: List<Point> }
  claim @points.size >= 2
  // It goes once round the tube, and never turns back.
  claim @points[0].around == 0 and @points[@points.size - 1].around == @width
  claim is_left_to_right(@points)
  // It closes exactly on its starting height.
  claim @points[@points.size - 1].height == @points[0].height

pub spec fn is_left_to_right(points: [Point]) -> Bool {
  every i in 0..points.size {
    every j in i..points.size { points[i].around <= points[j].around }
  }
}

// The survey starts at the seam, and goes round without coming back to it.
pub fn Template.through(survey: [Point], width: Coordinate, slack: Coordinate) -> Template {
  require survey.size > 0, survey[0].around == 0
  require every i in 1..survey.size { survey[i - 1].around <= survey[i].around }
  require survey[survey.size - 1].around <= width
  claim result.width == width
  claim result.follows(survey, slack)
  claim every point in result.points {
    any surveyed in survey { surveyed.height == point.height }
  }

  claim every point in survey {
    if point.mark is not none { result.points.has(point) }
  }

  // The seam's height isn't worked out a second time, so rounding can't leave a step there.
  closed = survey + [Point { ..survey[0], around: width }]
  Template { width, points: outline(closed, slack) }
}

// Whether neither the outline nor the survey is ever more than `slack` from the other.
pub spec fn Template.follows(self, survey: [Point], slack: Coordinate) -> Bool {
  opaque
  survey.size > 0
    and (every point in survey { passes_near(@points, point, slack) })
    and stays_near(@points, survey + [Point { ..survey[0], around: @width }], slack)
}

spec fn passes_near(outline: [Point], point: Point, slack: Coordinate) -> Bool {
  outline.has(point)
    or any i in 1..outline.size { is_near(point, outline[i - 1], outline[i], slack) }
}

// Whether every place on the outline is within `slack` of the path through the survey's points.
spec fn stays_near(outline: [Point], survey: [Point], slack: Coordinate) -> Bool {
  every i in 1..outline.size { line_stays_near(outline[i - 1], outline[i], survey, slack) }
}

spec fn line_stays_near(from: Point, to: Point, survey: [Point], slack: Coordinate) -> Bool {
  opaque
  every place: Place {
    if place.is_between(from, to) { is_near_path(place, survey, slack) }
  }
}

spec fn is_near_path(place: Place, path: [Point], slack: Coordinate) -> Bool {
  any i in 1..path.size {
    any other: Place {
      other.is_between(path[i - 1], path[i]) and are_close(place, other, slack)
    }
  }
}

// The place that's `part / whole` of the way along a straight line.
spec data Place { from: Point, to: Point, part: Int, whole: Int }

spec fn Place.is_between(self, from: Point, to: Point) -> Bool {
  @from == from and @to == to and 0 <= @part <= @whole and @whole > 0
}

// Its coordinates in thousandths, multiplied by `whole`.
spec fn Place.x(self) -> Int {
  @from.around.units * (@whole - @part) + @to.around.units * @part
}

spec fn Place.y(self) -> Int {
  @from.height.units * (@whole - @part) + @to.height.units * @part
}

spec fn are_close(a: Place, b: Place, slack: Coordinate) -> Bool {
  opaque
  x = a.x() * b.whole - b.x() * a.whole
  y = a.y() * b.whole - b.y() * a.whole
  scale = a.whole * b.whole
  x * x + y * y <= slack.units * slack.units * scale * scale
}

// Starts with a straight line from the first point to the last, and adds points until it's close
// enough to all the others.
fn outline(survey: [Point], slack: Coordinate) -> List<Point> {
  proved require survey.size >= 2, is_left_to_right(survey)
  claim result.size >= 2 and is_left_to_right(result)
  claim result[0] == survey[0] and result[result.size - 1] == survey[survey.size - 1]
  claim every point in survey { passes_near(result, point, slack) }
  claim stays_near(result, survey, slack)
  claim every point in result { survey.has(point) }
  claim every point in survey {
    if point.mark is not none { result.has(point) }
  }

  at = point_to_add(survey, slack) else {
    proof straight_line_stays_near(survey, slack)
    return [survey[0], survey[survey.size - 1]]
  }

  left = outline(survey[..at + 1], slack)
  right = outline(survey[at..], slack)
  proof halves_stay_near(left, right, survey, at, slack)
  left + right[1..]
}

// Returns a point that a straight line from the first to the last would leave out and shouldn't: a
// mark, or else the farthest of those that are too far from it.
fn point_to_add(survey: [Point], slack: Coordinate) -> Size? {
  proved require survey.size >= 2
  claim if result is some(at) { 0 < at < survey.size - 1 }
  claim if result is none {
    every at in 1..survey.size - 1 {
      survey[at].mark is none and is_near(survey[at], survey[0], survey[survey.size - 1], slack)
    }
  }

  first = survey[0]
  last = survey[survey.size - 1]
  var farthest: Size? = none, widest = 0
  for at in 1..survey.size - 1 {
    if survey[at].mark is not none { return at }
    if is_near(survey[at], first, last, slack) { continue }

    width = step(first, last).cross(step(first, survey[at])).abs()
    if farthest is none or width > widest {
      farthest = at
      widest = width
    }
  }

  farthest
}

// In thousandths of a millimeter, so that the distances below are exact.
type Thousandths = Int where -100_000_000 <= it <= 100_000_000
data Step { x: Thousandths, y: Thousandths }

fn step(from: Point, to: Point) -> Step {
  Step { x: to.around.units - from.around.units, y: to.height.units - from.height.units }
}

fn Step.dot(self, other: Step) -> Int { @x * other.x + @y * other.y }
fn Step.cross(self, other: Step) -> Int { @x * other.y - @y * other.x }

// Whether the point is within `slack` of the place that's `part / whole` of the way along the line.
// It's Pythagoras, with both sides multiplied by `whole`.
spec fn is_within(
  point: Point,
  from: Point,
  to: Point,
  part: Int,
  whole: Int,
  slack: Coordinate,
) -> Bool {
  x = step(from, point).x * whole - step(from, to).x * part
  y = step(from, point).y * whole - step(from, to).y * part
  0 <= part <= whole and whole > 0 and x * x + y * y <= slack.units * slack.units * whole * whole
}

// Whether the point is within `slack` of the straight line that joins `from` and `to`.
fn is_near(point: Point, from: Point, to: Point, slack: Coordinate) -> Bool {
  spec projection = step(from, to).dot(step(from, point))
  spec length_squared = step(from, to).dot(step(from, to))
  claim if result {
    is_within(point, from, to, 0, 1, slack)
      or is_within(point, from, to, 1, 1, slack)
      or is_within(point, from, to, projection, length_squared, slack)
  }

  line = step(from, to)
  from_start = step(from, point)
  from_end = step(to, point)
  limit = slack.units * slack.units
  if line.dot(from_start) <= 0 { return from_start.dot(from_start) <= limit }
  if line.dot(from_end) >= 0 { return from_end.dot(from_end) <= limit }

  proof distance_to_foot(from_start.x, from_start.y, line.x, line.y, limit)
  area = i128(line.cross(from_start))
  area * area <= i128(limit) * i128(line.dot(line))
}

// The distance from (x, y) to the nearest place on the line through (dx, dy) is their cross product
// over the line's length.
proof fn distance_to_foot(x: Int, y: Int, dx: Int, dy: Int, limit: Int) {
  spec whole = dx * dx + dy * dy
  spec part = dx * x + dy * y
  spec area = dx * y - dy * x
  spec miss_x = x * whole - dx * part
  spec miss_y = y * whole - dy * part
  claim if area * area <= limit * whole {
    miss_x * miss_x + miss_y * miss_y <= limit * whole * whole
  }

  // The miss is (-dy, dx) times the area.
  prove miss_x * miss_x + miss_y * miss_y == area * area * whole
}
