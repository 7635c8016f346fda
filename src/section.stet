// The outside of a tube, seen from its end. It's an ellipse, and a circle if the tube is round.
import math { tau }
import vectors { Vec2, vec2 }
import ./libm

// A direction straight out from the tube's surface, of length 1. The seam is at (1, 0). With the
// end pointing up, the angle grows toward the right of someone who's looking at the tube.
pub type Bearing = Vec2<F64>

// The tall axis runs through the seam, so it's a bearing's x.
pub data Section { half_tall: F64, half_wide: F64 }

pub fn Section.round(radius: F64) -> Section { Section { half_tall: radius, half_wide: radius } }

fn Section.is_round(self) -> Bool { @half_tall == @half_wide }

// How far the outline reaches from its center, toward a bearing.
pub fn Section.reach(self, bearing: Bearing) -> F64 {
  if @is_round() { return @half_wide }
  vec2(@half_tall * bearing.x, @half_wide * bearing.y).length()
}

// The place on the outline that faces this bearing.
pub fn Section.place(self, bearing: Bearing) -> Vec2<F64> {
  if @is_round() { return bearing * @half_wide }
  vec2(@half_tall.powi(2) * bearing.x, @half_wide.powi(2) * bearing.y) / @reach(bearing)
}

pub fn Section.perimeter(self) -> F64 {
  if @is_round() { tau * @half_wide } else { 4.0 * @first_quarter(vec2(0.0, 1.0)) }
}

// Returns the distance along the outline, from the seam to the place that faces each bearing.
pub fn Section.distances_around(self, bearings: [Bearing]) -> List<F64> {
  if @is_round() {
    return angles_from_seam(bearings).map(angle => angle * @half_wide)
  }

  // The other quarters are mirror images of the first.
  perimeter = @perimeter()
  bearings.map(bearing => {
    from_tall_axis = @first_quarter(bearing.abs())
    from_seam = if bearing.x < 0.0 { perimeter / 2.0 - from_tall_axis } else { from_tall_axis }
    if bearing.y < 0.0 { perimeter - from_seam } else { from_seam }
  })
}

pub fn angles_from_seam(bearings: [Bearing]) -> List<F64> {
  libm.angles(bearings).map(angle => angle.floor_mod(tau))
}

// The distance from the seam, within the first quarter. It's an elliptic integral of the second
// kind, in Carlson's form (DLMF 19.25.9), which stays accurate however flat the oval is.
fn Section.first_quarter(self, bearing: Bearing) -> F64 {
  place = @place(bearing)
  (cosine, sine) = (place.x / @half_tall, place.y / @half_wide)
  aspect_squared = (@half_tall / @half_wide).powi(2)
  (rf, rd) = carlson(cosine.powi(2), cosine.powi(2) + aspect_squared * sine.powi(2), 1.0)
  place.y * (rf + (aspect_squared - 1.0) * sine.powi(2) * rd / 3.0)
}

// Returns Carlson's integrals RF and RD. Each step brings the three arguments four times closer
// together (DLMF 19.26.18 and 19.26.20), and once they agree the integrals are powers of their
// mean.
fn carlson(take x: F64, take y: F64, take z: F64) -> (F64, F64) {
  var rd = 0.0, weight = 1.0

  // The error is about the square of what's left between them.
  while (x - z).abs() + (y - z).abs() > 1e-7 * z {
    shift = (x * y).sqrt() + (y * z).sqrt() + (z * x).sqrt()
    rd += weight * 3.0 / (z.sqrt() * (z + shift))
    weight /= 4.0
    (x, y, z) = ((x + shift) / 4.0, (y + shift) / 4.0, (z + shift) / 4.0)
  }

  (1.0 / ((x + y + z) / 3.0).sqrt(), rd + weight / ((x + y + 3.0 * z) / 5.0).sqrt().powi(3))
}
