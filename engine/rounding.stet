// Turns rates, which may be fractions, into requests for whole units.

import ./units { Billionths, Fraction, Units, billion, parts_per_unit }

// Starting at a half rounds a flow's running total to the nearest unit. From 0, three periods at a
// rate of 1/3 would fall just short of one unit.
pub const first_carry = parts_per_unit / 2

// `carry` is the fraction that's left for the next period, and `still_due` the whole units that
// were put off.
pub data Request { rate: Billionths, units: Units, carry: Fraction, still_due: Units }

// Asks for what's due, but for no more than the rate rounded up. Returns none if the rate is too
// large to count, or isn't a number.
pub fn request(rate: F64, carry: Fraction, still_due: Units) -> Request? {
  claim (result is not none) == is_countable(rate)
  claim if result is some(asked) {
    due = still_due * billion + carry - billion / 2 + billionths(rate)
    asked.rate == billionths(rate) and asked.units == full_request(due, asked.rate)
  }

  claim if result is some(asked) { asked.still_due <= still_due }
  claim if result is some(asked) {
    (asked.units + asked.still_due) * billion + asked.carry
      == still_due * billion + carry + billionths(rate)
  }

  // A flow never runs backward.
  if rate <= 0.0 { return Request { rate: 0, units: 0, carry, still_due } }

  whole = try rate.floor().to_int(0, Int.max_value())
  prove 0.0 < rate < 1.0e19
  prove 0.0 <= rate - rate.floor() <= 1.0
  prove 0.0 <= (rate - rate.floor()) * F64(parts_per_unit) <= 1.0e9
  fraction = ((rate - rate.floor()) * F64(parts_per_unit)).round().to_int(0, parts_per_unit)
    else panic("a number is within 1 of its floor")
  parts = carry + fraction

  // A unit that was put off is asked for when the rate would otherwise be rounded down.
  caught_up = Int(still_due > 0 and fraction > 0 and parts < parts_per_unit)
  Request {
    rate: i128(whole) * parts_per_unit + fraction,
    units: try whole.checked_add(parts / parts_per_unit + caught_up),
    carry: parts % parts_per_unit,
    still_due: still_due - caught_up,
  }
}

// The rest of this file is only for claims.

// A rate, to the nearest billionth of a unit. A negative one counts as 0.
pub spec fn billionths(rate: F64) -> Int {
  if rate <= 0.0 { return 0 }
  whole = rate.floor().to_int() else 0
  fraction = ((rate - rate.floor()) * 1.0e9).round().to_int() else 0
  whole * billion + fraction
}

// What's due, rounded half up, but no more than the rate rounded up. Both are in billionths.
pub spec fn full_request(due: Int, rate: Int) -> Int {
  min((due + billion / 2) / billion, (rate + billion - 1) / billion)
}

// A rate has to be below 2^63.
pub spec fn is_countable(rate: F64) -> Bool { rate < 9_223_372_036_854_775_808.0 }

// The bound is just over a half, since the claim's own floats round too.
pub proof fn billionths_are_nearest(rate: F64) {
  require rate > 0.0, is_countable(rate)

  spec counted = billionths(rate) - (rate.floor().to_int() else 0) * billion
  spec unrounded = (rate - rate.floor()) * 1.0e9
  claim 0 <= counted <= billion and (F64(counted) - unrounded).abs() <= 0.500_001

  prove 0.0 <= rate - rate.floor() <= 1.0
  rounding_is_near(unrounded)
}

proof fn rounding_is_near(x: F64) {
  require 0.0 <= x <= 1.0e9
  claim x.round().to_int() is some(n) and 0 <= n <= billion and (F64(n) - x).abs() <= 0.500_001
}
