// Keeps rounding from making a shortage. Each flow rounds its own request, so flows whose rates fit
// in a stock may together ask for more than it has. The excess is put off to a later period.

import ./network { Network, Route }
import ./snapshot { Movement }
import ./units { Billionths, parts_per_unit }

// Rates may exceed a stock by a millionth of a unit. Each is rounded to a billionth, so without
// this, three thirds of 2 wouldn't fit in 2.
const tolerance = parts_per_unit / 1_000_000

// The covered flow at position `at`, whose request is above its rate.
data Candidate { at: Size, put_off: Int, carry: Int }

// Lowers the requests of each stock's covered flows until they fit in its level.
pub fn put_off_excess(
  network: Network,
  levels: [Int],
  rates: [Billionths],
  edit movements: [Movement],
) {
  cutoffs = find_cutoffs(network, levels, rates)
  var left = levels.map(level => i128(level))
  for at, route in network.routes {
    if is_before_cutoff(route, cutoffs) { left[route.source] -= movements[at].requested }
  }

  var candidates = List<Candidate>()
  for at, route in network.routes {
    if left[route.source] >= 0 or network.stocks[route.source].may_go_negative { continue }
    movement = movements[at]
    if is_before_cutoff(route, cutoffs) and i128(movement.requested) * parts_per_unit > rates[at] {
      candidates.push(Candidate { at, put_off: movement.put_off, carry: movement.carry })
    }
  }

  candidates.sort_with((a, b) => is_put_off_before(a, b))
  for candidate in candidates {
    source = network.routes[candidate.at].source
    if left[source] < 0 {
      left[source] += 1
      movements[candidate.at].requested -= 1
      movements[candidate.at].put_off += 1
    }
  }
}

// The request that's furthest above what's due leaves the least still due. Of a stock's routes, the
// later one is less urgent, or has the later name.
fn is_put_off_before(a: Candidate, b: Candidate) -> Bool {
  if a.put_off != b.put_off { return a.put_off < b.put_off }
  if a.carry != b.carry { a.carry < b.carry } else { a.at > b.at }
}

// Returns, for each stock, the first priority at which its outflows' rates no longer fit in it.
fn find_cutoffs(network: Network, levels: [Int], rates: [Billionths]) -> List<Int?> {
  var room = levels.map(level => i128(level) * parts_per_unit + tolerance)
  var cutoffs = List<Int?>.filled(levels.size, none)
  for at, route in network.routes {
    if cutoffs[route.source] is none {
      room[route.source] -= rates[at]
      if room[route.source] < 0 { cutoffs[route.source] = route.priority }
    }
  }

  cutoffs
}

fn is_before_cutoff(route: Route, cutoffs: [Int?]) -> Bool {
  cutoff = cutoffs[route.source] else return true
  route.priority < cutoff
}
