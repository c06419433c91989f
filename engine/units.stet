// Turns rates, which may be fractions, into requests for whole units.

pub type Units = Int where it >= 0

// Fractions of a unit are counted in billionths, so that they add up without a float's drift.
pub const parts_per_unit = 1_000_000_000

pub type Fraction = Int where 0 <= it < parts_per_unit

// Starting at a half rounds a flow's running total to the nearest unit. From 0, three periods at a
// rate of 1/3 would fall just short of one unit.
pub const first_carry = parts_per_unit / 2

// `carry` is the fraction that's left for the next period.
pub data Request { units: Units, carry: Fraction }

// Returns none if the rate is too large to count, or isn't a number.
pub fn request(rate: F64, carry: Fraction) -> Request? {
  if rate <= 0.0 { return Request { units: 0, carry } }  // A flow never runs backward.

  whole = try rate.floor().to_int(0, Int.max_value())
  fraction = ((rate - rate.floor()) * F64(parts_per_unit)).round().to_int(0, parts_per_unit)
    else panic("a number is within 1 of its floor")
  parts = carry + fraction
  Request { units: try whole.checked_add(parts / parts_per_unit), carry: parts % parts_per_unit }
}
