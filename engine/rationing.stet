// Shares a stock that's short among flows of equal priority.

import ./units { Fraction, Units, billion, parts_per_unit }

// What a flow asks for, or is given. `credit` is what rounding has cost it so far, in parts of a
// unit, and is negative if it has gained.
pub data Portion { units: Units, credit: Int = 0 }

// An exact share, which is `units` and `remainder` over the total that was asked for.
data Quota { units: Units, remainder: i128 }

// The bid at position `at`, which may get an odd unit.
data Candidate { at: Size, credit: Int }

// Gives each bid its proportion of `available`, rounded down. The odd units go to the bids that
// rounding has cost the most, so that in a long shortage they take turns. The earlier bid wins a
// tie.
pub fn share(available: Units, bids: [Portion]) -> List<Portion> {
  spec asked = bids.sum(bid => bid.units)

  // Nobody gets more than they asked for, and nothing is kept back while anyone goes short.
  claim result.size == bids.size
  claim every at, portion in result { portion.units <= bids[at].units }
  claim result.sum(portion => portion.units) == min(available, asked)

  // Each share is less than one unit from its exact proportion.
  claim if available < asked {
    every at, portion in result {
      -asked < portion.units * asked - available * bids[at].units < asked
    }
  }

  claim if available >= asked { result == bids }
  claim if available < asked {
    every at, portion in result { is_credited(bids[at], portion, available, asked) }
  }

  claim if available < asked { takes_turns(bids, result, available, asked) }

  var total: i128 = 0
  for bid in bids { total += bid.units }

  if total <= available { return bids }

  var shares = List<Portion>(), rounded_down = List<Candidate>(), odd_units: Int = available
  spec var remainders = 0
  for at, bid in bids {
    invariant odd_units == available - shares.sum(portion => portion.units)
    invariant (available - odd_units) * total + remainders
      == available * bids[..at].sum(each => each.units)
    invariant 0 <= remainders <= rounded_down.size * total

    invariant every candidate in rounded_down {
      i = candidate.at
      i < at
        and candidate.credit == shares[i].credit
        and shares[i].units < bids[i].units
        and shares[i].units * total < available * bids[i].units
    }

    // The sort below is stable, so this order settles its ties.
    invariant every later in 0..rounded_down.size {
      every turn in 0..later { rounded_down[turn].at < rounded_down[later].at }
    }

    invariant every i in 0..at {
      shares[i].units * total == available * bids[i].units
        or rounded_down.has(Candidate { at: i, credit: shares[i].credit })
    }

    exact = quota(available, bid.units, total)
    credit = add_credit(bid.credit, parts(exact.remainder, total))
    shares.push(Portion { units: exact.units, credit })
    odd_units -= exact.units
    spec remainders += exact.remainder
    if exact.remainder > 0 { rounded_down.push(Candidate { at, credit }) }
  }

  // There are always enough bids to take the odd units.
  prove 0 <= odd_units <= rounded_down.size

  rounded_down.sort_with((a, b) => a.credit > b.credit)
  spec floors = shares

  for turn in 0..odd_units {
    invariant shares.sum(portion => portion.units) == available - odd_units + turn
    invariant every later in turn..rounded_down.size {
      shares[rounded_down[later].at] == floors[rounded_down[later].at]
    }

    invariant every i in 0..shares.size { is_credited(bids[i], shares[i], available, total) }
    invariant every i in 0..shares.size {
      if rounded_down[..turn].has(Candidate { at: i, credit: floors[i].credit }) {
        shares[i].units == floors[i].units + 1 and shares[i].credit == floors[i].credit - billion
      } else {
        shares[i] == floors[i]
      }
    }

    at = rounded_down[turn].at
    shares[at] = Portion {
      units: shares[at].units + 1,
      credit: add_credit(shares[at].credit, -parts_per_unit),
    }
  }

  shares
}

// A credit moves by at most a unit in a period. To overflow takes nine billion periods, whose
// history would fill a terabyte.
pub fn add_credit(credit: Int, change: Int) -> Int {
  credit.checked_add(change) else panic("memory runs out before a credit overflows")
}

fn quota(available: Units, asked: Units, total: i128) -> Quota {
  require available < total
  claim result.units * total + result.remainder == available * asked
    and 0 <= result.remainder < total
  claim result.units <= asked and (result.remainder == 0 or result.units < asked)

  product = i128(available) * asked
  Quota { units: Int(product / total), remainder: product % total }
}

fn parts(remainder: i128, total: i128) -> Fraction {
  require 0 <= remainder < total
  claim 0 <= remainder * billion - result * total < total

  fraction =
    remainder.mul_div(parts_per_unit, total, :floor) else panic("a remainder is below its total")
  prove 0 <= fraction < parts_per_unit
  Int(fraction)
}

// The rest of this file is only for claims.

// What a bid got and what its credit rose by make up its exact share, to a billionth of a unit.
pub spec fn is_credited(bid: Portion, got: Portion, given: Int, asked: Int) -> Bool {
  accounted = got.units * billion + got.credit - bid.credit
  0 <= given * bid.units * billion - accounted * asked < asked
}

// A bid that was rounded up was owed more than any that was rounded down, or as much and came
// first.
pub spec fn takes_turns(bids: [Portion], shares: [Portion], given: Int, asked: Int) -> Bool {
  shares.size == bids.size and every up in 0..bids.size {
    every down in 0..bids.size {
      if shares[up].units * asked > given * bids[up].units
          and shares[down].units * asked < given * bids[down].units {
        owed = shares[up].credit + billion
        owed > shares[down].credit or (owed == shares[down].credit and up < down)
      }
    }
  }
}
