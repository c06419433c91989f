// Whole units, and the billionths in which fractions of one are counted.

pub type Units = Int where it >= 0

// Fractions of a unit are counted in billionths, so that they add up without a float's drift.
pub const parts_per_unit = 1_000_000_000

pub type Fraction = Int where 0 <= it < parts_per_unit

// A rate, counted in those parts. It's at most 2^63 units.
pub type Billionths = i128 where 0 <= it <= 9_223_372_036_854_775_808_000_000_000

// The rest of this file is only for claims.

// README.md says that rates are counted in billionths. This stands apart from `parts_per_unit`, so
// that a change to that is noticed.
pub const billion = 1_000_000_000
