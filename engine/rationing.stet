// Shares a stock that's short among flows of equal priority.

import ./units { Fraction, Units, parts_per_unit }

// What a flow asks for, or is given. `credit` is what rounding has cost it so far, in parts of a
// unit, and is negative if it has gained.
pub data Portion { units: Units, credit: Int = 0 }

// An exact share, which is `units` and `remainder` over the total that was asked for.
data Quota { units: Units, remainder: i128 }

// Gives each bid its proportion of `available`, rounded down. The odd units go to the bids that
// rounding has cost the most, so that in a long shortage they take turns. The earlier bid wins a
// tie.
pub fn share(available: Units, bids: [Portion]) -> List<Portion> {
  var total: i128 = 0
  for bid in bids { total += bid.units }
  if total <= available { return bids }

  var shares = List<Portion>(), rounded_down = List<Size>(), odd_units: Int = available
  for at, bid in bids {
    exact = quota(available, bid.units, total)
    shares.push(Portion { units: exact.units, credit: bid.credit + parts(exact.remainder, total) })
    odd_units -= exact.units
    if exact.remainder > 0 { rounded_down.push(at) }
  }

  rounded_down.sort_with((a, b) => shares[a].credit > shares[b].credit)
  for at in rounded_down[..odd_units] {
    shares[at] = Portion { units: shares[at].units + 1, credit: shares[at].credit - parts_per_unit }
  }

  shares
}

fn quota(available: Units, asked: Units, total: i128) -> Quota {
  require available < total

  product = i128(available) * asked
  Quota { units: Int(product / total), remainder: product % total }
}

fn parts(remainder: i128, total: i128) -> Fraction {
  Int(remainder.mul_div(parts_per_unit, total, :floor) else panic("a remainder is below its total"))
}
