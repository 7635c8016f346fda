// A tube's place in the frame. The origin is the middle of the shell, and x is forward, y is to the
// rider's left and z is up.
import vectors { Vec3, vec3 }
import ./libm

pub type Vector = Vec3<F64>

pub const leftward: Vector = vec3(0.0, 1.0, 0.0)

// The tube before it's mitered, from the middle of one joint to the middle of the other.
pub data Cylinder { start: Vector, axis: Vector, length: F64, radius: F64 }

pub fn length_of(arrow: Vector) -> F64 { libm.sqrt(arrow.length_squared()) }

// Returns none if the two ends are too close together to give a direction.
pub fn Cylinder.between(start: Vector, finish: Vector, radius: F64) -> Cylinder? {
  length = length_of(finish - start)
  if length < 0.0005 { return none }
  Cylinder { start, axis: (finish - start) / length, length, radius }
}

pub fn Cylinder.at(self, distance: F64) -> Vector { @start + @axis * distance }
