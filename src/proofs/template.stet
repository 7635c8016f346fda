// Why an outline that passes near every surveyed point can't stray from the survey in between.
//
// The survey runs from one end of a line to the other, so it comes level with each place on the
// line. It does that between two points that are both beside the line, so it's beside it there too.
part of template

proof fn halves_stay_near(
  left: [Point],
  right: [Point],
  survey: [Point],
  at: Int,
  slack: Coordinate,
) {
  require 0 < at < survey.size - 1, left.size >= 2, right.size >= 2
  require left[left.size - 1] == right[0]
  require stays_near(left, survey[..at + 1], slack), stays_near(right, survey[at..], slack)
  claim stays_near(left + right[1..], survey, slack)
}

// How far along the line a point is, and how far to one side, both multiplied by the line's length.
spec fn along(point: Point, from: Point, to: Point) -> Int {
  (to.around.units - from.around.units) * (point.around.units - from.around.units)
    + (to.height.units - from.height.units) * (point.height.units - from.height.units)
}

spec fn aside(point: Point, from: Point, to: Point) -> Int {
  (to.around.units - from.around.units) * (point.height.units - from.height.units)
    - (to.height.units - from.height.units) * (point.around.units - from.around.units)
}

spec fn is_beside(point: Point, from: Point, to: Point, slack: Coordinate) -> Bool {
  aside(point, from, to) * aside(point, from, to) <= slack.units * slack.units * along(to, from, to)
}

proof fn straight_line_stays_near(survey: [Point], slack: Coordinate) {
  require survey.size >= 2
  require every at in 1..survey.size - 1 {
    is_near(survey[at], survey[0], survey[survey.size - 1], slack)
  }

  spec from = survey[0]
  spec to = survey[survey.size - 1]
  claim line_stays_near(from, to, survey, slack)

  prove every at in 1..survey.size - 1 { is_beside(survey[at], from, to, slack) } by {
    near_is_beside(survey[at], from, to, slack)
  }

  prove every place: Place {
    if place.is_between(from, to) { is_near_path(place, survey, slack) }
  } by {
    place_is_near(place, survey, slack)
  }
}

proof fn place_is_near(place: Place, survey: [Point], slack: Coordinate) {
  require survey.size >= 2, place.is_between(survey[0], survey[survey.size - 1])
  require every point in survey { is_beside(point, place.from, place.to, slack) }
  claim is_near_path(place, survey, slack)

  if place.part == 0 or along(place.to, place.from, place.to) == 0 {
    spec start = Place { from: survey[0], to: survey[1], part: 0, whole: 1 }
    prove start.is_between(survey[0], survey[1]) and are_close(place, start, slack)
  } else {
    // The survey starts short of the place, and doesn't end short of it.
    prove beyond(place.from, place) < 0 and beyond(place.to, place) >= 0
    comes_level(place, survey, 1, slack)
  }
}

proof fn near_is_beside(point: Point, from: Point, to: Point, slack: Coordinate) {
  require is_near(point, from, to, slack)
  claim is_beside(point, from, to, slack)

  spec line = step(from, to)
  spec limit = slack.units * slack.units
  no_farther_aside(step(from, point).x, step(from, point).y, line.x, line.y, limit)
  no_farther_aside(step(to, point).x, step(to, point).y, line.x, line.y, limit)
}

proof fn no_farther_aside(x: Int, y: Int, dx: Int, dy: Int, limit: Int) {
  spec area = dx * y - dy * x
  spec ahead = dx * x + dy * y
  claim if x * x + y * y <= limit { area * area <= limit * (dx * dx + dy * dy) }

  // This is Pythagoras, with both sides multiplied by the line's length squared.
  prove area * area + ahead * ahead == (x * x + y * y) * (dx * dx + dy * dy)
  square_is_not_negative(ahead)
}

proof fn square_is_not_negative(n: Int) { claim n * n >= 0 }

// How far a point is beyond the place, in the line's direction. Only the scale is arbitrary.
spec fn beyond(point: Point, place: Place) -> Int {
  along(point, place.from, place.to) * place.whole
    - along(place.to, place.from, place.to) * place.part
}

// Goes along the survey from `at`, until it has come level with the place.
proof fn comes_level(place: Place, survey: [Point], at: Int, slack: Coordinate) {
  require 1 <= at < survey.size, place.whole > 0, along(place.to, place.from, place.to) > 0
  require every point in survey { is_beside(point, place.from, place.to, slack) }
  require beyond(survey[at - 1], place) < 0, beyond(survey[survey.size - 1], place) >= 0
  claim is_near_path(place, survey, slack)
  decreases survey.size - at

  if beyond(survey[at], place) < 0 {
    comes_level(place, survey, at + 1, slack)
  } else {
    level_is_close(place, survey[at - 1], survey[at], slack)
  }
}

spec fn level_with(place: Place, from: Point, to: Point) -> Place {
  Place { from, to, part: -beyond(from, place), whole: beyond(to, place) - beyond(from, place) }
}

proof fn level_is_close(place: Place, from: Point, to: Point, slack: Coordinate) {
  require place.whole > 0, along(place.to, place.from, place.to) > 0
  require beyond(from, place) < 0, beyond(to, place) >= 0
  require is_beside(from, place.from, place.to, slack), is_beside(to, place.from, place.to, slack)
  claim are_close(place, level_with(place, from, to), slack)

  spec level = level_with(place, from, to)
  spec dx = place.to.around.units - place.from.around.units
  spec dy = place.to.height.units - place.from.height.units
  spec x = place.x() * level.whole - level.x() * place.whole
  spec y = place.y() * level.whole - level.y() * place.whole
  spec a = aside(from, place.from, place.to)
  spec b = aside(to, place.from, place.to)
  spec mix = a * (level.whole - level.part) + b * level.part

  // The two places are level, and what's between them is a mix of the two points' distances aside.
  prove dx * x + dy * y == 0
  prove dy * x - dx * y == mix * place.whole
  mix_is_no_larger(
    a,
    b,
    level.whole - level.part,
    level.part,
    slack.units * slack.units * (dx * dx + dy * dy),
  )
  square_to_the_line(x, y, dx, dy, mix, place.whole, level.whole, slack.units * slack.units)
}

proof fn mix_is_no_larger(a: Int, b: Int, p: Int, q: Int, limit: Int) {
  require p >= 0, q >= 0, a * a <= limit, b * b <= limit
  claim (a * p + b * q) * (a * p + b * q) <= limit * (p + q) * (p + q)
}

proof fn square_to_the_line(
  x: Int,
  y: Int,
  dx: Int,
  dy: Int,
  mix: Int,
  v: Int,
  w: Int,
  limit: Int,
) {
  spec length = dx * dx + dy * dy

  require dx * dx + dy * dy > 0, dx * x + dy * y == 0, dy * x - dx * y == mix * v
  require mix * mix <= limit * (dx * dx + dy * dy) * w * w

  claim x * x + y * y <= limit * (v * w) * (v * w)

  prove mix * mix * (v * v) <= limit * length * w * w * (v * v)
}
