// The sheet that the templates are printed on, which has farther to go than the tube's own surface.
import math { tau }
import ./mm { Mm }
import ./section { Bearing, Section }

// The sheet's thickness.
pub type Paper = Mm where 0 <= it <= 2

// The sheet's middle is half its thickness outside the tube, so on any shape it gains that much for
// each radian that it turns. On an oval, most of that is at the two sharp bends.
fn allowance(radians: F64, thickness: Paper) -> F64 { radians * F64(thickness) / 2.0 }

// Returns how much farther it is from the seam to each bearing along the sheet than along the tube.
pub fn allowances(bearings: [Bearing], thickness: Paper) -> List<F64> {
  if thickness == 0 { return List.filled(bearings.size, 0.0) }  // This saves a call to C.
  section.angles_from_seam(bearings).map(angle => allowance(angle, thickness))
}

// How wide a sheet has to be to go exactly once round.
pub fn width_to_wrap(outside: Section, thickness: Paper) -> F64 {
  outside.perimeter() + allowance(tau, thickness)
}
