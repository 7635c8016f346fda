// A tube's place in the frame. The origin is the middle of the shell, and x is forward, y is to the
// rider's left and z is up.
import vectors { Vec3, vec3 }
import ./libm
import ./parts { End }

pub type Vector = Vec3<F64>

pub const leftward: Vector = vec3(0.0, 1.0, 0.0)

// The tube before it's mitered, from the middle of one joint to the middle of the other.
pub data Cylinder { start: Vector, axis: Vector, length: F64, radius: F64 }

pub fn length_of(arrow: Vector) -> F64 { libm.sqrt(arrow.length_squared()) }

// Returns none if the two ends are too close together to give a direction.
pub fn Cylinder.between(start: Vector, finish: Vector, radius: F64) -> Cylinder? {
  length = length_of(finish - start)
  if length < 0.0005 { return none }
  Cylinder { start, axis: (finish - start) / length, length, radius }
}

pub fn Cylinder.at(self, distance: F64) -> Vector { @start + @axis * distance }

// The same tube, starting from the given end.
pub fn Cylinder.seen_from(self, end: End) -> Cylinder {
  match end {
    :start => self
    :finish => Cylinder { ..self, start: @at(@length), axis: -@axis }
  }
}

pub fn Cylinder.first_half(self) -> Cylinder { Cylinder { ..self, length: @length / 2.0 } }

// How far along the center line its nearest point to `point` is.
fn Cylinder.nearest_to(self, point: Vector) -> F64 {
  (point - @start).dot(@axis).clamp(0.0, @length)
}

// Takes each tube to have round ends, so it errs toward a collision just beyond a square one.
pub fn Cylinder.collides_with(self, other: Cylinder) -> Bool {
  // Start from where the two endless lines pass closest, or from anywhere if they're parallel.
  // Going to the other tube and back then finds the closest points that are within both lengths.
  normal = @axis.cross(other.axis)
  closest = if normal.length_squared() < 1e-18 {
    0.0
  } else {
    (other.start - @start).cross(other.axis).dot(normal) / normal.length_squared()
  }

  theirs = other.at(other.nearest_to(@at(closest.clamp(0.0, @length))))
  ours = @at(@nearest_to(theirs))
  length_of(theirs - ours) < @radius + other.radius
}
