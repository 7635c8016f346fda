// Lengths are millimeters, exact to a thousandth. Only the geometry uses floats.

pub type Mm = Decimal(3)

// Ten meters is far beyond any bicycle, and keeps the arithmetic on lengths from overflowing.
pub type Length = Mm where 0 < it <= 10_000
pub type Distance = Mm where 0 <= it <= 10_000

pub fn nearest(millimeters: F64) -> Mm {
  Mm.from_float(millimeters, :half_even) else panic("a length in a frame is finite and small")
}
