// A slow, plain model of a frame, for checking plans against. It calls none of the program's
// geometry, and knows nothing of joints: a tube simply grows out from its middle until it runs into
// any earlier tube.
import math { tau }
import vectors { Vec2, Vec3, vec2, vec3 }
import ./frame { Frame }
import ./parts { End, Side, Tube }
import ./plan { Piece }
import ./template { Point }

type Vector = Vec3<F64>

data Rod { from: Vector, to: Vector, radius: F64 }

fn Rod.direction(self) -> Vector { (@to - @from) / (@to - @from).length() }

fn leaning_back(degrees: F64) -> Vector {
  vec3((180.0 - degrees).to_radians().cos(), 0.0, degrees.to_radians().sin())
}

fn rod(frame: Frame, tube: Tube) -> Rod {
  head = leaning_back(frame.head_tube.angle)
  head_top = vec3(F64(frame.reach), 0.0, F64(frame.stack))
  head_bottom = head_top - head * F64(frame.head_tube.length)
  seat = leaning_back(frame.seat_tube.angle)
  seat_top = seat * F64(frame.seat_tube.length)
  half_shell = F64(frame.shell.width) / 2.0
  (from, to) = match tube {
    :shell => (vec3(0.0, -half_shell, 0.0), vec3(0.0, half_shell, 0.0))
    :head_tube => (head_bottom, head_top)
    :seat_tube => (seat * 0.0, seat_top)
    :down_tube => (seat * 0.0, head_bottom + head * F64(frame.down_tube.above_head_tube_bottom))
    :top_tube => (
      seat_top - seat * F64(frame.top_tube.below_seat_tube_top),
      head_top - head * F64(frame.top_tube.below_head_tube_top),
    )
    else => stay(frame, tube, seat_top, seat)
  }

  Rod { from, to, radius: F64(frame.tubing(tube).diameter) / 2.0 }
}

fn stay(frame: Frame, tube: Tube, seat_top: Vector, seat: Vector) -> (Vector, Vector) {
  rear = frame.rear else panic("the frame has stays")
  out = vec3(0.0, if tube is :left_chainstay | :left_seatstay { 1.0 } else { -1.0 }, 0.0)
  slope = (F64(rear.drop) / F64(rear.axle_distance)).asin()
  axle =
    vec3(-slope.cos(), 0.0, slope.sin()) * F64(rear.axle_distance) + out * F64(rear.spacing) / 2.0
  (to, dropout) = if tube is :left_chainstay | :right_chainstay {
    (out * F64(rear.chainstays.offset), rear.chainstays.dropout)
  } else {
    stays = rear.seatstays
    (seat_top - seat * F64(stays.below_seat_tube_top) + out * F64(stays.offset), stays.dropout)
  }

  (axle.mix(to, F64(dropout) / (to - axle).length()), to)
}

// How far a point can move in a straight line before it's inside the rod.
fn Rod.distance_from(self, point: Vector, heading: Vector) -> F64 {
  axis = @direction()
  place = (point - @from).cross(axis)
  drift = heading.cross(axis)
  (a, b, c) = (drift.dot(drift), place.dot(drift), place.dot(place) - @radius * @radius)
  if a < 1e-18 or b * b < a * c { return F64.infinity() }

  root = (b * b - a * c).sqrt()
  ends = [(@from - point).dot(axis), (@to - point).dot(axis)].map(gap => gap / heading.dot(axis))
  enters = max(max((-b - root) / a, min(ends[0], ends[1])), 0.0)
  leaves = min((-b + root) / a, max(ends[0], ends[1]))
  if enters <= leaves { enters } else { F64.infinity() }
}

// Half of a tube, with a template wrapped round it.
data Half {
  middle: Vector,
  heading: Vector,
  seam: Vector,
  body: Rod,
  wall: F64,
  earlier: List<Rod>,
}

fn half(frame: Frame, tube: Tube, end: End) -> Half {
  body = rod(frame, tube)
  along = body.direction()
  square_to_it = vec3(-along.z, 0.0, along.x) / along.x.hypot(along.z)
  Half {
    middle: (body.from + body.to) / 2.0,
    heading: if end == :start { -along } else { along },
    seam: if square_to_it.dot(facing(tube.seam)) < 0.0 { -square_to_it } else { square_to_it },
    body,
    wall: F64(frame.tubing(tube).wall_at(tube.side_of(end))),
    earlier: frame.order[..frame.order.find(tube) else 0].map(other => rod(frame, other)),
  }
}

// The paper's printed side is outward, and its top edge is toward the end.
fn Half.outward(self, around: F64) -> Vector {
  angle = around / @body.radius
  @seam * angle.cos() + @heading.cross(@seam) * angle.sin()
}

// Finds the bottom of a dip that's within `stride` of `start`, by ever shorter steps. Returns where
// it is, and its height.
fn bottom_near(start: F64, stride: F64, height: fn(F64) -> F64) -> (F64, F64) {
  var best = (start, height(start)), step = stride
  while step > 0.00002 {
    for place in [best.0 - step, best.0 + step] {
      found = height(place)
      if found < best.1 { best = (place, found) }
    }

    if best.1 == F64.infinity() { break }
    step /= 2.0
  }

  best
}

// Returns the place in the wall, level with the tube's middle, that's first to run into the rod,
// and how far it gets.
fn Half.first_touch(self, other: Rod, around: F64) -> (Vector, F64) {
  outward = @outward(around)
  (depth, distance) = bottom_near(@wall / 2.0, @wall / 2.0, depth => {
    other.distance_from(@in_wall(outward, depth), @heading)
  })

  (@in_wall(outward, depth), distance)
}

fn Half.in_wall(self, outward: Vector, depth: F64) -> Vector {
  @middle + outward * (@body.radius - depth.clamp(0.0, @wall))
}

// How far the wall gets from the tube's middle.
fn Half.reach(self, around: F64) -> F64 {
  var least = F64.infinity()
  for other in @earlier { least = min(least, @first_touch(other, around).1) }
  least
}

// Whether the cut comes within `radius` of a place on the paper, whose y is from the tube's middle.
// It does if that circle has both metal and air in it, which allows for a sheer step.
fn Half.cut_passes_near(self, place: Vec2<F64>, radius: F64) -> Bool {
  var has_metal = false, has_air = false
  for at in 0..1024 {
    // This starts at the center, and scatters evenly across the circle.
    aside = radius * (F64((at * 633 + 512) % 1024) / 512.0 - 1.0)
    half_chord = (radius * radius - aside * aside).sqrt()
    reach = @reach(place.x + aside)
    if place.y - half_chord <= reach { has_metal = true }
    if place.y + half_chord >= reach { has_air = true }
    if has_metal and has_air { return true }
  }

  false
}

fn facing(side: Side) -> Vector {
  match side {
    :front => vec3(1.0, 0.0, 0.0)
    :rear => vec3(-1.0, 0.0, 0.0)
    :left => vec3(0.0, 1.0, 0.0)
    :right => vec3(0.0, -1.0, 0.0)
    :top => vec3(0.0, 0.0, 1.0)
    :bottom => vec3(0.0, 0.0, -1.0)
  }
}

fn on_paper(point: Point) -> Vec2<F64> { vec2(F64(point.around), F64(point.height)) }

fn distance_to_outline(place: Vec2<F64>, outline: [Point]) -> F64 {
  var least = F64.infinity()
  for at in 1..outline.size {
    from = on_paper(outline[at - 1])
    line = on_paper(outline[at]) - from
    part = ((place - from).dot(line) / max(line.dot(line), 1e-12)).clamp(0.0, 1.0)
    least = min(least, (from + line * part - place).length())
  }

  least
}

// Compares one end with the model, and returns how far its base line is from the tube's middle.
fn expect_end_fits(frame: Frame, piece: Piece, end: End) -> F64 {
  model = half(frame, piece.tube, end)
  circumference = tau * model.body.radius
  half_length = (model.body.to - model.middle).length()
  some(miter) = piece.miter(end) else {
    // A square end touches nothing on its way.
    if not piece.is_mitered() { return half_length }
    for at in 0..16 {
      expect model.reach(circumference * F64(at) / 16.0) >= half_length
    }

    return half_length
  }

  base = half_length - miter.setback
  outline = miter.template.points
  expect (F64(miter.template.circumference) - circumference).abs() <= 0.001
  for at in 0..211 {
    around = circumference * F64(at) / 211.0
    height = model.reach(around) - base
    expect distance_to_outline(vec2(around, height), outline) <= F64(frame.tolerance)
    expect -0.002 <= height <= F64(miter.depth) + 0.1
  }

  // The other way round, the outline has no spike that strays from the cut.
  for at in 1..outline.size {
    for part in [0.0, 0.25, 0.5, 0.75] {
      place = on_paper(outline[at - 1]).mix(on_paper(outline[at]), part)
      expect model.cut_passes_near(place + vec2(0.0, base), F64(frame.tolerance))
    }
  }

  expect outline.count(point => point.mark is not none) == 5
  for point in outline {
    some(side) = point.mark else continue
    outward = model.outward(F64(point.around))
    if side is :left | :right {
      expect outward.dot(facing(side)) > 0.3
    } else {
      // The top of a tube that's nearly vertical only just faces up.
      expect outward.y.abs() < 0.001 and outward.dot(facing(side)) > -0.001
    }
  }

  base
}

pub fn expect_frame_fits(frame: Frame, pieces: [Piece]) {
  expect pieces.map(piece => piece.tube) == frame.order
  for piece in pieces {
    between = expect_end_fits(frame, piece, :start) + expect_end_fits(frame, piece, :finish)
    expect (F64(piece.between_base_lines) - between).abs() <= 0.001
  }
}
