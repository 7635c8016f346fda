// The GNU C library's atan2, hypot and sqrt. libm.c answers the port.
//
// The C code runs in a process of its own, so each call takes a whole list, to save round trips.
import vectors { Vec2 }

pub port Libm {
  atan2(ys: [F64], xs: [F64]) readonly -> List<F64>
    require ys.size == xs.size
    guarded claim result.size == xs.size

  hypot(xs: [F64], ys: [F64]) readonly -> List<F64>
    require xs.size == ys.size
    guarded claim result.size == xs.size

  sqrt(xs: [F64]) readonly -> List<F64>
    guarded claim result.size == xs.size
}

// Returns each vector's angle from the x axis, from -pi to pi.
pub fn angles(arrows: [Vec2<F64>]) -> List<F64> {
  Libm.atan2(arrows.map(arrow => arrow.y), arrows.map(arrow => arrow.x))
}

pub fn lengths(arrows: [Vec2<F64>]) -> List<F64> {
  Libm.hypot(arrows.map(arrow => arrow.x), arrows.map(arrow => arrow.y))
}

pub fn sqrt(x: F64) -> F64 { Libm.sqrt([x])[0] }
