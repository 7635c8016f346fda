type Coordinate = Int where -5 <= it <= 5
data Corner { x: Coordinate, y: Coordinate, z: Coordinate }

fn Corner.vector(self) -> Vector { vec3(F64(@x), F64(@y), F64(@z)) }

// Tries 41 points of each line, so it's too large by at most an 80th of their lengths.
fn sampled_distance(a: Cylinder, b: Cylinder) -> F64 {
  var least = F64.infinity()
  for i in 0..=40 {
    for j in 0..=40 {
      gap = a.at(a.length * F64(i) / 40.0) - b.at(b.length * F64(j) / 40.0)
      least = min(least, gap.length())
    }
  }

  least
}

test "tubes collide when their center lines are closer than their radii" (corners: [Corner; 4]) {
  a = Cylinder.between(corners[0].vector(), corners[1].vector(), 0.0) else return
  b = Cylinder.between(corners[2].vector(), corners[3].vector(), 0.0) else return
  distance = sampled_distance(a, b)
  expect Cylinder { ..a, radius: distance + 1e-9 }.collides_with(b)
  expect not Cylinder { ..a, radius: distance - (a.length + b.length) / 80.0 }.collides_with(b)
}
