// A tube's place in the frame. The origin is the middle of the shell, and x is forward, y is to the
// rider's left and z is up.
import vectors { Vec3, vec3 }
import ./libm
import ./parts { End }

pub type Vector = Vec3<F64>

pub const leftward: Vector = vec3(0.0, 1.0, 0.0)

// An allowance for the floats' rounding, so that it doesn't decide an exact tie.
pub const rounding = 1e-9

// The tube before it's mitered, from the middle of one joint to the middle of the other.
pub data Cylinder { start: Vector, axis: Vector, length: F64, radius: F64 }

pub fn length_of(arrow: Vector) -> F64 { libm.sqrt(arrow.length_squared()) }

// Returns none if the two ends are too close together to give a direction.
pub fn Cylinder.between(start: Vector, finish: Vector, radius: F64) -> Cylinder? {
  length = length_of(finish - start)
  if length < 0.0005 { return none }
  Cylinder { start, axis: (finish - start) / length, length, radius }
}

pub fn Cylinder.at(self, distance: F64) -> Vector { @start + @axis * distance }

// The same tube, starting from the given end.
pub fn Cylinder.seen_from(self, end: End) -> Cylinder {
  match end {
    :start => self
    :finish => Cylinder { ..self, start: @at(@length), axis: -@axis }
  }
}

pub fn Cylinder.first_half(self) -> Cylinder { Cylinder { ..self, length: @length / 2.0 } }

fn Cylinder.middle(self) -> Vector { @at(@length / 2.0) }

// Whether the two solids touch or overlap. Their ends are flat.
//
// A plane that's parallel to both center lines cuts each tube in a rectangle. As the plane moves
// through them, the rectangles' overlap rises to a single peak, so a search by thirds finds it.
pub fn Cylinder.collides_with(self, other: Cylinder) -> Bool {
  normal = square_to_both(@axis, other.axis)
  their_level = (other.start - @start).dot(normal)
  var low = max(-@radius, their_level - other.radius)
  var high = min(@radius, their_level + other.radius)
  if low > high + rounding { return false }

  while high - low > rounding {
    third = (high - low) / 3.0
    if @overlap_at(other, normal, low + third) < @overlap_at(other, normal, high - third) {
      low += third
    } else {
      high -= third
    }
  }

  @overlap_at(other, normal, low) >= -rounding
}

// If the two are parallel, any direction across them will do.
fn square_to_both(a: Vector, b: Vector) -> Vector {
  across = [b, leftward, vec3(1.0, 0.0, 0.0)]
      .map(other => a.cross(other))
      .first_where(normal => normal.length() > rounding)
    else panic("a tube can't be parallel to both axes")
  across / across.length()
}

// How far the tubes' rectangles overlap, in the plane that's `level` from this one's center line.
// If they're apart it's negative, and the gap shows from along one of their sides.
fn Cylinder.overlap_at(self, other: Cylinder, normal: Vector, level: F64) -> F64 {
  apart = other.middle() - @middle()
  var least = F64.infinity()
  for side in [@axis, @axis.cross(normal), other.axis, other.axis.cross(normal)] {
    ours = @reach(normal, level, side)
    theirs = other.reach(normal, level - apart.dot(normal), side)
    least = min(least, ours + theirs - apart.dot(side).abs())
  }

  least
}

// How far the tube's rectangle in that plane reaches from its middle, in one direction.
fn Cylinder.reach(self, normal: Vector, level: F64, direction: Vector) -> F64 {
  // A plane that only grazes the tube may be a rounding outside it.
  half_width = max(@radius.powi(2) - level.powi(2), 0.0).sqrt()
  @length / 2.0 * @axis.dot(direction).abs() + half_width * @axis.cross(normal).dot(direction).abs()
}
