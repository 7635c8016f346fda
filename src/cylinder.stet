// A tube's place in the frame. The origin is the middle of the shell, and x is forward, y is to the
// rider's left and z is up.
import vectors { Vec3, vec2, vec3 }
import ./libm
import ./parts { End }
import ./section { Bearing, Section }

pub type Vector = Vec3<F64>

pub const leftward: Vector = vec3(0.0, 1.0, 0.0)

// An allowance for the floats' rounding, so that it doesn't decide an exact tie.
pub const rounding = 1e-9

pub fn length_of(arrow: Vector) -> F64 { libm.sqrt(arrow.length_squared()) }

// A tube's center line, from the middle of one joint to the middle of the other, or a part of that.
pub data Line { start: Vector, axis: Vector, length: F64 }

// Returns none if the two ends are too close together to give a direction.
pub fn Line.between(start: Vector, finish: Vector) -> Line? {
  length = length_of(finish - start)
  if length < 0.0005 { return none }
  Line { start, axis: (finish - start) / length, length }
}

pub fn Line.at(self, distance: F64) -> Vector { @start + @axis * distance }

// The same line, starting from the given end.
pub fn Line.seen_from(self, end: End) -> Line {
  match end {
    :start => self
    :finish => Line { ..self, start: @at(@length), axis: -@axis }
  }
}

pub fn Line.first_half(self) -> Line { Line { ..self, length: @length / 2.0 } }

// The line from this far along it. A negative distance lengthens it.
pub fn Line.starting_at(self, distance: F64) -> Line {
  Line { ..self, start: @at(distance), length: @length - distance }
}

fn Line.middle(self) -> Vector { @at(@length / 2.0) }

// A stretch of tube that has one shape all along, before it's mitered.
pub data Cylinder { line: Line, section: Section }

// A whole tube, as it is to the tubes that end on it. They may meet it only where it's round.
pub data Host { line: Line, radius: F64 }

pub fn Host.cylinder(self) -> Cylinder { Cylinder { line: @line, section: Section.round(@radius) } }

// An oval's tall axis is square to the tube, and faces neither left nor right.
fn Cylinder.tall_axis(self) -> Vector { square_to_both(@line.axis, leftward) }
fn Cylinder.wide_axis(self) -> Vector { @tall_axis().cross(@line.axis) }

// The direction has to be square to the tube.
fn Cylinder.bearing(self, direction: Vector) -> Bearing {
  vec2(direction.dot(@tall_axis()), direction.dot(@wide_axis()))
}

// The arrow as it would be if space were squashed or stretched along the tube's tall axis, until
// the tube was only as tall as it's wide.
pub fn Cylinder.as_if_round(self, arrow: Vector) -> Vector {
  tall_axis = @tall_axis()
  arrow + tall_axis * (arrow.dot(tall_axis) * (@section.half_wide / @section.half_tall - 1.0))
}

// The radius that the tube would then have.
pub fn Cylinder.radius_as_if_round(self) -> F64 { @section.half_wide }

// How far across its host the tube reaches, from the host's center line. If it starts off that
// line, the whole offset counts.
pub fn Cylinder.reach_across(self, host: Host) -> F64 {
  @off_center(host) + @section.reach(@bearing(square_to_both(@line.axis, host.line.axis)))
}

fn Cylinder.off_center(self, host: Host) -> F64 {
  length_of((@line.start - host.line.start).cross(host.line.axis))
}

// If a tall oval meets its host at a slant, its flat end would stand out from the host on one side.
// The tube's tip is then beyond the middle of the joint, and this lengthens it to there.
pub fn Cylinder.run_on_to_tip(self, host: Host) -> Cylinder {
  along_host = @line.axis.cross(square_to_both(@line.axis, host.line.axis))
  lean = @section.reach(@bearing(along_host)) * @line.axis.dot(host.line.axis).abs()
  stands_out = @off_center(host) + lean - host.radius
  if stands_out <= 0.0 { return self }

  // A tube that's nearly parallel to its host runs off the end of that before it has a tip.
  extra = min(stands_out / @line.axis.cross(host.line.axis).length(), host.line.length)
  Cylinder { ..self, line: @line.starting_at(-extra) }
}

// Whether the two solids touch or overlap. Their ends are flat.
//
// A plane that's parallel to both center lines cuts each tube in a rectangle. As the plane moves
// through them, the rectangles' overlap rises to a single peak, so a search by thirds finds it.
pub fn Cylinder.collides_with(self, other: Cylinder) -> Bool {
  normal = square_to_both(@line.axis, other.line.axis)
  (ours, theirs) = (@sliced(normal), other.sliced(normal))
  var low = max(ours.level - ours.reach, theirs.level - theirs.reach)
  var high = min(ours.level + ours.reach, theirs.level + theirs.reach)
  if low > high + rounding { return false }

  while high - low > rounding {
    third = (high - low) / 3.0
    if ours.overlap_at(theirs, low + third) < ours.overlap_at(theirs, high - third) {
      low += third
    } else {
      high -= third
    }
  }

  ours.overlap_at(theirs, low) >= -rounding
}

// If the two are parallel, any direction across them will do.
fn square_to_both(a: Vector, b: Vector) -> Vector {
  across = [b, leftward, vec3(1.0, 0.0, 0.0)]
      .map(other => a.cross(other))
      .first_where(normal => normal.length() > rounding)
    else panic("a tube can't be parallel to both axes")
  across / across.length()
}

data Rectangle { middle: Vector, along: Vector, across: Vector, half_length: F64, half_width: F64 }

// A tube, as it's cut by parallel planes. Each plane's level is its distance from the origin.
data Sliced {
  widest: Rectangle,  // It's in the plane through the center line.
  level: F64,         // That plane's.
  reach: F64,         // How far from there a plane only grazes the tube.
  to_edge: Vector,    // From the center line to where it grazes. For an oval, that can be aslant.
}

fn Cylinder.sliced(self, normal: Vector) -> Sliced {
  bearing = @bearing(normal)
  reach = @section.reach(bearing)
  edge = @section.place(bearing)
  Sliced {
    widest: Rectangle {
      middle: @line.middle(),
      along: @line.axis,
      across: @line.axis.cross(normal),
      half_length: @line.length / 2.0,
      half_width: @section.half_tall * @section.half_wide / reach,
    },
    level: @line.middle().dot(normal),
    reach,
    to_edge: @tall_axis() * edge.x + @wide_axis() * edge.y,
  }
}

fn Sliced.at(self, level: F64) -> Rectangle {
  part = (level - @level) / @reach
  Rectangle {
    ..@widest,
    middle: @widest.middle + @to_edge * part,
    // A plane that only grazes the tube may be a rounding outside it.
    half_width: @widest.half_width * max(1.0 - part.powi(2), 0.0).sqrt(),
  }
}

// How far the tubes' rectangles overlap in one plane. If they're apart it's negative, and the gap
// shows from along one of their sides.
fn Sliced.overlap_at(self, other: Sliced, level: F64) -> F64 {
  (ours, theirs) = (@at(level), other.at(level))
  apart = theirs.middle - ours.middle
  var least = F64.infinity()
  for side in [ours.along, ours.across, theirs.along, theirs.across] {
    least = min(least, ours.reach(side) + theirs.reach(side) - apart.dot(side).abs())
  }

  least
}

// How far the rectangle reaches from its middle, in one direction.
fn Rectangle.reach(self, direction: Vector) -> F64 {
  @half_length * @along.dot(direction).abs() + @half_width * @across.dot(direction).abs()
}
