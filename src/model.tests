// A slow, plain model of a frame, for checking plans against. It calls none of the program's
// geometry, and knows nothing of joints: a tube simply grows out from its middle until it runs into
// any earlier tube.
import math { tau }
import vectors { Vec2, Vec3, vec2, vec3 }
import ./frame { Butt, Frame, Oval, Tubing }
import ./parts { End, Side, Tube }
import ./plan { Piece }
import ./report
import ./template { Point }
import ./tracing { Miter }

pub type Vector = Vec3<F64>

// Its radii are half of how tall it is and half of how wide. If it has a slant, the end at `from`
// is sawn square to that direction, and not to the rod.
pub data Rod { from: Vector, to: Vector, radii: Vec2<F64>, slant: Vector? = none }

pub fn Rod.direction(self) -> Vector { (@to - @from) / (@to - @from).length() }
pub fn Rod.greater_radius(self) -> F64 { max(@radii.x, @radii.y) }

// The directions along the rod, across its height and across its width.
data Axes { along: Vector, tall: Vector, wide: Vector }

fn Rod.axes(self) -> Axes {
  along = @direction()
  tall = vec3(-along.z, 0.0, along.x).normalize() else vec3(0.0, 0.0, 1.0)
  Axes { along, tall, wide: along.cross(tall) }
}

// Half of the rod's breadth, in a direction that's square to it.
pub fn Rod.half_breadth(self, across: Vector) -> F64 {
  (@radii.x * across.dot(@axes().tall)).hypot(@radii.y * across.dot(@axes().wide))
}

// An arrow as it's seen from the rod's end, on a scale that puts the rod's outside at 1.
fn Rod.seen_end_on(self, arrow: Vector, axes: Axes) -> Vec2<F64> {
  vec2(arrow.dot(axes.tall) / @radii.x, arrow.dot(axes.wide) / @radii.y)
}

fn leaning_back(degrees: F64) -> Vector {
  vec3((180.0 - degrees).to_radians().cos(), 0.0, degrees.to_radians().sin())
}

fn tubing(frame: Frame, tube: Tube) -> Tubing {
  stays = if tube is :left_chainstay | :right_chainstay {
    frame.rear?.chainstays.tubing
  } else {
    frame.rear?.seatstays.tubing
  }

  match tube {
    :shell => frame.shell.tubing
    :head_tube => frame.head_tube.tubing
    :seat_tube => frame.seat_tube.tubing
    :down_tube => frame.down_tube.tubing
    :top_tube => frame.top_tube.tubing
    else => stays else panic("the frame has stays")
  }
}

// Each rod runs upward, forward or leftward.
table rod_end(side: Side) -> End {
  :bottom or :rear or :right => :start
  :top or :front or :left    => :finish
}

// The tubes that its start and its finish stand on. The shape of a cut doesn't depend on this.
pub table lands_on(tube: Tube) -> [Tube?; 2] {
  :shell or :head_tube                => [none, none]
  :seat_tube                          => [Tube.shell, none]
  :down_tube                          => [Tube.shell, Tube.head_tube]
  :top_tube                           => [Tube.seat_tube, Tube.head_tube]
  :left_chainstay or :right_chainstay => [none, Tube.shell]
  :left_seatstay or :right_seatstay   => [none, Tube.seat_tube]
}

fn butt(frame: Frame, tube: Tube, end: End) -> Butt? {
  some(stock) = tubing(frame, tube).stock else return none
  stock.butts.first_where(each => rod_end(each.at) == end)
}

pub fn rod(frame: Frame, tube: Tube) -> Rod {
  head = leaning_back(frame.head_tube.angle)
  head_top = vec3(F64(frame.reach), 0.0, F64(frame.stack))
  head_bottom = head_top - head * F64(frame.head_tube.length)
  seat = leaning_back(frame.seat_tube.angle)
  seat_top = seat * F64(frame.seat_tube.length)
  half_shell = F64(frame.shell.width) / 2.0
  (from, to) = match tube {
    :shell => (vec3(0.0, -half_shell, 0.0), vec3(0.0, half_shell, 0.0))
    :head_tube => (head_bottom, head_top)
    :seat_tube => (seat * 0.0, seat_top)
    :down_tube => (seat * 0.0, head_bottom + head * F64(frame.down_tube.above_head_tube_bottom))
    :top_tube => (
      seat_top - seat * F64(frame.top_tube.below_seat_tube_top),
      head_top - head * F64(frame.top_tube.below_head_tube_top),
    )
    else => stay(frame, tube, seat_top, seat)
  }

  radius = F64(tubing(frame, tube).diameter) / 2.0
  Rod { from, to, radii: vec2(radius, radius) }
}

pub fn oval(frame: Frame, tube: Tube, end: End) -> Oval? {
  tubing(frame, tube).ovals.first_where(each => rod_end(each.at) == end)
}

// The half of a tube that's nearer one end, in its own shape. It runs from that end to the middle.
pub fn half_rod(frame: Frame, tube: Tube, end: End) -> Rod {
  whole = rod(frame, tube)
  Rod {
    from: if end == :start { whole.from } else { whole.to },
    to: (whole.from + whole.to) / 2.0,
    radii: oval(frame, tube, end).map(its => vec2(F64(its.tall), F64(its.wide)) / 2.0)
      else whole.radii,
  }
}

// A tube as a later one finds it. An oval half goes into its host all the way round, and no farther
// than the host's middle.
fn unfiled(frame: Frame, tube: Tube) -> List<Rod> {
  if tubing(frame, tube).ovals.is_empty() { return [rod(frame, tube)] }

  End.all.map(end => {
    part = half_rod(frame, tube, end)
    some(host) = lands_on(tube)[Int(end)] else return part
    (along, host_rod) = (part.direction(), rod(frame, host))
    slant = along - host_rod.direction() * along.dot(host_rod.direction())
    to_middle = (host_rod.from - part.from).dot(slant) / along.dot(slant)
    Rod { ..part, from: part.from + along * to_middle, slant }
  })
}

fn stay(frame: Frame, tube: Tube, seat_top: Vector, seat: Vector) -> (Vector, Vector) {
  rear = frame.rear else panic("the frame has stays")
  out = vec3(0.0, if tube is :left_chainstay | :left_seatstay { 1.0 } else { -1.0 }, 0.0)
  slope = (F64(rear.drop) / F64(rear.axle_distance)).asin()
  axle =
    vec3(-slope.cos(), 0.0, slope.sin()) * F64(rear.axle_distance) + out * F64(rear.spacing) / 2.0
  (to, dropout) = if tube is :left_chainstay | :right_chainstay {
    (out * F64(rear.chainstays.offset), rear.chainstays.dropout)
  } else {
    stays = rear.seatstays
    (seat_top - seat * F64(stays.below_seat_tube_top) + out * F64(stays.offset), stays.dropout)
  }

  (axle.mix(to, F64(dropout) / (to - axle).length()), to)
}

// How far a point can move in a straight line before it's inside the rod.
fn Rod.distance_from(self, point: Vector, heading: Vector, axes: Axes) -> F64 {
  axis = axes.along
  place = @seen_end_on(point - @from, axes)
  drift = @seen_end_on(heading, axes)
  (a, b, c) = (drift.dot(drift), place.dot(drift), place.dot(place) - 1.0)
  if heading.cross(axis).length_squared() < 1e-18 or b * b < a * c { return F64.infinity() }

  root = (b * b - a * c).sqrt()
  var enters = max((-b - root) / a, 0.0), leaves = (-b + root) / a
  for (end, inward) in [(@from, @slant else axis), (@to, -axis)] {
    (inside_by, gain) = ((point - end).dot(inward), heading.dot(inward))
    if gain > 0.0 { enters = max(enters, -inside_by / gain) }
    if gain < 0.0 { leaves = min(leaves, -inside_by / gain) }
    if gain == 0.0 and inside_by < 0.0 { return F64.infinity() }
  }

  if enters <= leaves { enters } else { F64.infinity() }
}

// Half of a tube, with a template wrapped round it.
pub data Half {
  middle: Vector,
  heading: Vector,
  seam: Vector,
  body: Rod,
  tape: List<F64>,
  wall: F64,
  earlier: List<Rod>,
}

pub fn half(frame: Frame, tube: Tube, end: End) -> Half {
  body = half_rod(frame, tube, end)
  square_to_it = body.axes().tall
  Half {
    middle: body.to,
    heading: -body.direction(),
    seam: if square_to_it.dot(facing(tube.seam)) < 0.0 { -square_to_it } else { square_to_it },
    body,
    tape: tape(body.radii, F64(frame.paper)),
    wall: F64(butt(frame, tube, end)?.wall else tubing(frame, tube).wall),
    earlier: frame.order[..frame.order.find(tube) else 0].flat_map(other => unfiled(frame, other)),
  }
}

const tape_steps = 16_384

// Lays a tape round an oval, and reads it at equal steps of the angle that draws the oval. The tape
// is as thick as the paper, and it's the middle of its thickness that keeps its length.
fn tape(radii: Vec2<F64>, thickness: F64) -> List<F64> {
  var readings: List<F64> = [0.0], here = vec2(radii.x + thickness / 2.0, 0.0)
  for at in 0..tape_steps {
    angle = F64(at + 1) * tau / F64(tape_steps)
    (cosine, sine) = (angle.cos(), angle.sin())
    outward = vec2(radii.y * cosine, radii.x * sine).normalize_or_zero()
    next = vec2(radii.x * cosine, radii.y * sine) + outward * (thickness / 2.0)
    readings.push(readings[at] + (next - here).length())
    here = next
  }

  readings
}

fn Half.angle_at(self, around: F64) -> F64 {
  if @body.radii.x == @body.radii.y { return tau * around / @circumference() }

  reading = around.floor_mod(@circumference())
  at = min(@tape.partition_point(each => each <= reading), tape_steps) - 1
  (F64(at) + (reading - @tape[at]) / (@tape[at + 1] - @tape[at])) * tau / F64(tape_steps)
}

// Returns the place under the paper, level with the tube's middle, and the way that it faces. The
// paper's printed side is outward, and its top edge is toward the end.
pub fn Half.surface(self, around: F64) -> (Vector, Vector) {
  angle = @angle_at(around)
  (tall, wide) = (@seam * @body.radii.x, @heading.cross(@seam) * @body.radii.y)
  rightward = wide * angle.cos() - tall * angle.sin()
  (
    @middle + tall * angle.cos() + wide * angle.sin(),
    rightward.cross(@heading) / rightward.length(),
  )
}

// Finds the bottom of a dip that's within `stride` of `start`, by ever shorter steps. Returns where
// it is, and its height.
pub fn bottom_near(start: F64, stride: F64, height: fn(F64) -> F64) -> (F64, F64) {
  var best = (start, height(start)), step = stride
  while step > 0.00002 {
    for place in [best.0 - step, best.0 + step] {
      found = height(place)
      if found < best.1 { best = (place, found) }
    }

    if best.1 == F64.infinity() { break }
    step /= 2.0
  }

  best
}

// How far a point is beyond the rod's side or its flat ends. It's negative inside. Beside an
// oval's narrow side it's overstated, by up to the ratio of the oval's sizes.
fn Rod.outside_by(self, point: Vector, axes: Axes) -> F64 {
  past_ends = max((@from - point).dot(axes.along), (point - @to).dot(axes.along))
  max(past_ends, (@seen_end_on(point - @from, axes).length() - 1.0) * @greater_radius())
}

// Searches space for the point that comes nearest to being inside both rods. Returns how far
// outside one of them it still is, which is negative if they overlap.
pub fn Rod.gap_to(self, other: Rod) -> F64 {
  (axes, other_axes) = (@axes(), other.axes())
  axis = axes.along
  across = axis.cross(vec3(1.0, 2.0.sqrt(), tau)).normalize() else panic("no rod points that way")
  half_length = (@to - @from).length() / 2.0
  bottom_near(half_length, half_length, along => {
    bottom_near(0.0, @greater_radius(), x => {
      bottom_near(0.0, @greater_radius(), y => {
        point = @from + axis * along + across * x + axis.cross(across) * y
        max(@outside_by(point, axes), other.outside_by(point, other_axes))
      }).1
    }).1
  }).1
}

// Returns the place in the wall, level with the tube's middle, that's first to run into the rod,
// and how far it gets.
pub fn Half.first_touch(self, other: Rod, around: F64) -> (Vector, F64) {
  (surface, outward) = @surface(around)
  axes = other.axes()
  (depth, distance) = bottom_near(@wall / 2.0, @wall / 2.0, depth => {
    other.distance_from(@in_wall(surface, outward, depth), @heading, axes)
  })

  // Where a joint is square, the whole wall touches at once, and that includes its outside.
  if other.distance_from(surface, @heading, axes) <= distance + 1e-10 { return (surface, distance) }
  (@in_wall(surface, outward, depth), distance)
}

fn Half.in_wall(self, surface: Vector, outward: Vector, depth: F64) -> Vector {
  surface - outward * depth.clamp(0.0, @wall)
}

// How far the wall gets from the tube's middle.
fn Half.reach(self, around: F64) -> F64 {
  var least = F64.infinity()
  for other in @earlier { least = min(least, @first_touch(other, around).1) }
  least
}

// Whether the cut comes within `radius` of a place on the paper, whose y is from the tube's middle.
// It does if that circle has both metal and air in it, which allows for a sheer step.
fn Half.cut_passes_near(self, place: Vec2<F64>, radius: F64) -> Bool {
  var has_metal = false, has_air = false
  for at in 0..1024 {
    // This starts at the center, and scatters evenly across the circle.
    aside = radius * (F64((at * 633 + 512) % 1024) / 512.0 - 1.0)
    half_chord = (radius * radius - aside * aside).sqrt()
    reach = @reach(place.x + aside)
    if place.y - half_chord <= reach { has_metal = true }
    if place.y + half_chord >= reach { has_air = true }
    if has_metal and has_air { return true }
  }

  false
}

fn facing(side: Side) -> Vector {
  match side {
    :front => vec3(1.0, 0.0, 0.0)
    :rear => vec3(-1.0, 0.0, 0.0)
    :left => vec3(0.0, 1.0, 0.0)
    :right => vec3(0.0, -1.0, 0.0)
    :top => vec3(0.0, 0.0, 1.0)
    :bottom => vec3(0.0, 0.0, -1.0)
  }
}

fn on_paper(point: Point) -> Vec2<F64> { vec2(F64(point.around), F64(point.height)) }

fn distance_to_outline(place: Vec2<F64>, outline: [Point]) -> F64 {
  var least = F64.infinity()
  for at in 1..outline.size {
    from = on_paper(outline[at - 1])
    line = on_paper(outline[at]) - from
    part = ((place - from).dot(line) / max(line.dot(line), 1e-12)).clamp(0.0, 1.0)
    least = min(least, (from + line * part - place).length())
  }

  least
}

fn Half.length(self) -> F64 { (@body.from - @middle).length() }
fn Half.circumference(self) -> F64 { @tape[tape_steps] }

pub fn Half.quarters(self) -> List<F64> {
  List.filled_by(4, at => @circumference() * F64(at) / 4.0)
}

fn Half.evenly_round(self) -> List<F64> {
  List.filled_by(211, at => @circumference() * F64(at) / 211.0)
}

// The least that a measure comes to, anywhere round the tube. `hints` are more places to start
// looking, in case a dip is very narrow.
pub fn Half.lowest(self, hints: [F64], measure: fn(F64) -> F64) -> F64 {
  places = (@evenly_round() + hints).sorted_by(around => around)
  values = places.map(measure)
  var least = F64.infinity()
  for at, around in places {
    if [at + places.size - 1, at + 1].all(next => values[at] <= values[next % places.size]) {
      least = min(least, bottom_near(around, @circumference() / 211.0, measure).1)
    }
  }

  least
}

// How far the cut's deepest point and its tip are from the tube's middle.
data Extent { base: F64, tip: F64 }

fn Half.extent(self, hints: [F64]) -> Extent {
  Extent {
    base: @lowest(hints, around => @reach(around)),
    tip: -@lowest(hints, around => -@reach(around)),
  }
}

// Whether the wall faces this way at that place on the paper, which is a quarter mark.
fn Half.faces(self, around: F64, side: Side) -> Bool {
  (_, outward) = @surface(around)
  if side is :left | :right { return outward.dot(facing(side)) > 0.3 }

  // The top of a tube that's nearly vertical only just faces up.
  outward.y.abs() < 0.001 and outward.dot(facing(side)) > -0.001
}

// The outline and the cut are each within the tolerance of the other, everywhere.
fn Half.expect_outline_fits(self, outline: [Point], base: F64, tolerance: F64) {
  for around in @evenly_round() {
    expect distance_to_outline(vec2(around, @reach(around) - base), outline) <= tolerance
  }

  for at in 1..outline.size {
    for part in [0.0, 0.25, 0.5, 0.75] {
      place = on_paper(outline[at - 1]).mix(on_paper(outline[at]), part)
      expect @cut_passes_near(place + vec2(0.0, base), tolerance)
    }
  }
}

// A tip may come out this much blunter than the model's, however loose the tolerance is.
fn bluntness(frame: Frame) -> F64 { min(F64(frame.tolerance), 0.1) }

// One end by the model's measure. Each distance is from the tube's middle.
data Measured { extent: Extent, marks: Map<Side, F64> }

fn Half.expect_miter_fits(self, frame: Frame, miter: Miter) -> Measured {
  outline = miter.template.points
  base = @length() - miter.setback
  expect (F64(miter.template.width) - @circumference()).abs() <= 0.001
  @expect_outline_fits(outline, base, F64(frame.tolerance))

  extent = @extent(outline.map(point => F64(point.around)))
  expect (extent.base - base).abs() <= 0.002
  expect -0.002 <= extent.tip - base - F64(miter.depth) <= bluntness(frame)

  var marks = Map<Side, F64>()
  marked = outline.filter(point => point.mark is not none)
  expect marked.size == 5
  for quarters, point in marked {
    side = point.mark else panic("it's marked")
    around = @circumference() * F64(quarters) / 4.0
    expect (F64(point.around) - around).abs() <= 0.001 and @faces(around, side)
    marks[side] = @reach(around)
  }

  Measured { extent, marks }
}

fn expect_end_fits(frame: Frame, piece: Piece, end: End) -> Measured {
  model = half(frame, piece.tube, end)
  expect (piece.miter.at(end) is none) == (lands_on(piece.tube)[Int(end)] is none)
  if piece.miter.at(end) is some(miter) { return model.expect_miter_fits(frame, miter) }

  // A square end touches nothing on its way.
  if piece.is_mitered() {
    for at in 0..16 {
      expect model.reach(model.circumference() * F64(at) / 16.0) >= model.length()
    }
  }

  Measured {
    extent: Extent { base: model.length(), tip: model.length() },
    marks: Map.of(Side.all, side => (side, model.length())),
  }
}

// A figure in the cut list, as the builder reads it.
fn listed(piece: Piece, label: Str) -> F64 {
  row = report.instructions(piece).first_where(each => each.0 == label) else panic("it's listed")
  row.1.to_float() else panic("it's a number")
}

fn expect_lengths_agree(frame: Frame, piece: Piece, start: Measured, finish: Measured) {
  shortfall = start.extent.tip + finish.extent.tip - listed(piece, "length, tip to tip")
  expect -0.003 <= shortfall <= 2.0 * bluntness(frame)
  if not piece.is_mitered() {
    expect shortfall.abs() <= 0.001
    return
  }

  expect (start.extent.base + finish.extent.base - listed(piece, "between base lines")).abs()
    <= 0.003
  sides = start.marks.keys().filter(side => finish.marks.has(side))
  expect sides.size == 4
  for side in sides {
    between = [start, finish].sum(end => end.marks.get(side) else panic("both ends have it"))
    expect (between - listed(piece, "between cuts, {side.name}")).abs() <= 0.002
  }
}

// Saws the stock as the cut list says, and measures what's left of each butt.
fn expect_stock_is_used_well(frame: Frame, piece: Piece, start: Extent, finish: Extent) {
  some(stock) = tubing(frame, piece.tube).stock else return
  var length = F64(stock.length)
  for side in Side.all {
    if side != piece.tube.start and side != piece.tube.finish { continue }
    sawn_off = listed(piece, "saw off stock, {side.name}")
    expect sawn_off >= 0.0
    length -= sawn_off

    some(thick) = butt(frame, piece.tube, rod_end(side)) else continue
    cut = if rod_end(side) == :start { start } else { finish }
    left = listed(piece, "butt remaining, {side.name}")
    expect -0.004
      <= left - (F64(thick.length) - sawn_off - (cut.tip - cut.base))
      <= bluntness(frame)
    expect F64(frame.min_butt) <= left <= start.base + finish.base + 0.003
  }

  expect (length - listed(piece, "length, tip to tip")).abs() < 0.0005
}

fn extent(frame: Frame, tube: Tube, end: End) -> Extent {
  model = half(frame, tube, end)
  is_square = lands_on(tube)[Int(end)] is none
  if is_square { Extent { base: model.length(), tip: model.length() } } else { model.extent([]) }
}

// Slides the tube along its stock, and returns the most that it can have to spare on every count:
// at each tip, of each butt, and between each butt and the far cut. It's negative if it won't go.
pub fn stock_to_spare(frame: Frame, tube: Tube) -> F64 {
  length = F64(tubing(frame, tube).stock?.length else panic("the tube has stock"))
  (start, finish) = (extent(frame, tube, :start), extent(frame, tube, :finish))
  (_, shortage) = bottom_near(length / 2.0, length / 2.0, middle => {
    var least = F64.infinity()
    for (end, cut, far_cut, to_end) in [
      (End.start, start, finish, middle),
      (End.finish, finish, start, length - middle),
    ] {
      least = min(least, to_end - cut.tip)
      some(thick) = butt(frame, tube, end) else continue
      left = F64(thick.length) - (to_end - cut.base)
      least = min(least, min(left - F64(frame.min_butt), cut.base + far_cut.base - left))
    }

    -least
  })

  -shortage
}

pub fn expect_frame_fits(frame: Frame, pieces: [Piece]) {
  expect pieces.map(piece => piece.tube) == frame.order
  for piece in pieces {
    start = expect_end_fits(frame, piece, :start)
    finish = expect_end_fits(frame, piece, :finish)
    expect_lengths_agree(frame, piece, start, finish)
    expect_stock_is_used_well(frame, piece, start.extent, finish.extent)

    setbacks = (piece.miter.start?.setback else 0.0) + (piece.miter.finish?.setback else 0.0)
    body = rod(frame, piece.tube)
    expect (F64(piece.between_base_lines) + setbacks - (body.to - body.from).length()).abs()
      <= 0.001
  }
}
