// Keeps rounding from making a shortage. Each flow rounds its own request, so flows whose rates fit
// in a stock may together ask for more than it has. The excess is put off to a later period:
// first whole batches of recipes, and then units of plain flows.

import ./covering { Opening, still_due }
import ./network { Network, Route }
import ./snapshot { Movement, Production, Snapshot }
import ./units { Billionths, billion, parts_per_unit }

// Rates may exceed a stock by a millionth of a unit. Each is rounded to a billionth, so without
// this, three thirds of 2 wouldn't fit in 2.
const tolerance = parts_per_unit / 1_000_000

// The recipe or the covered plain flow at position `at`, whose request is above its rate.
data Candidate { at: Size, put_off: Int, carry: Int }

// Lowers the requests of each stock's covered flows until they fit in its level in `last`. A flow
// is covered if its stock is protected, and has enough for all the rates that are as urgent or
// more.
pub fn put_off_excess(
  network: Network,
  last: Snapshot,
  rates: [Billionths],
  batch_rates: [Billionths],
  edit movements: [Movement],
  edit productions: [Production],
) {
  spec routes = network.routes
  spec opening = Opening { network, last, rates }
  proved require opening.is_sound() and movements.size == routes.size
  proved require every at, movement in movements {
    movement.requested == opening.wanted(at)
      and still_due(movement) == opening.due(at) - movement.requested * billion
      and movement.put_off < Int.max_value()
  }

  claim opening.leads_to(movements)
  claim every at, movement in movements {
    movement == (old movements)[at] or is_put_off((old movements)[at], movement)
  }

  cutoffs = find_cutoffs(network, last, rates)

  // What each stock would have left after its covered flows. Below zero, it's the excess.
  var left = last.levels.map(level => i128(level))
  for at, route in network.routes {
    invariant every stock, units in left {
      network.stocks[stock].may_go_negative
        or units == last.levels[stock] - opening.covered_requests(stock, movements, at)
    }

    invariant every units in left { -(at + 1) * (1 << 63) <= units }

    if is_before_cutoff(route, cutoffs) { left[route.source] -= movements[at].requested }
  }

  put_off_batches(network, cutoffs, batch_rates, edit left, edit movements, edit productions)
  put_off_units(network, cutoffs, rates, edit left, edit movements, proof_only(opening))
}

fn put_off_batches(
  network: Network,
  cutoffs: [Int?],
  rates: [Billionths],
  edit left: [i128],
  edit movements: [Movement],
  edit productions: [Production],
) {
  var candidates = List<Candidate>()
  for at, production in productions {
    if i128(production.requested) * parts_per_unit > rates[at] {
      candidates.push(Candidate { at, put_off: production.put_off, carry: production.carry })
    }
  }

  candidates.sort_with((a, b) => is_put_off_before(a, b))
  for candidate in candidates {
    legs = network.recipes[candidate.at].legs
    is_in_excess =
      legs.any(leg => is_covered(network, leg, cutoffs) and left[network.routes[leg].source] < 0)
    if not is_in_excess { continue }

    productions[candidate.at].requested -= 1
    productions[candidate.at].put_off += 1
    for leg in legs {
      route = network.routes[leg]
      movements[leg].requested -= route.units
      if is_covered(network, leg, cutoffs) { left[route.source] += route.units }
    }
  }
}

fn put_off_units(
  network: Network,
  cutoffs: [Int?],
  rates: [Billionths],
  edit left: [i128],
  edit movements: [Movement],
  opening: ProofOnly<Opening>,
) {
  spec routes = network.routes

  var candidates = List<Candidate>()
  for at, route in network.routes {
    invariant every candidate in candidates {
      candidate.at < at
        and candidate == candidate_at(candidate.at, movements)
        and opening.may_put_off(candidate.at)
    }

    invariant candidates.all_distinct(candidate => candidate.at)
    invariant every i in 0..at {
      if opening.may_put_off(i) and left[routes[i].source] < 0 {
        candidates.has(candidate_at(i, movements))
      }
    }

    if left[route.source] >= 0 or route.is_leg() or not is_covered(network, at, cutoffs) {
      continue
    }

    movement = movements[at]
    if i128(movement.requested) * parts_per_unit > rates[at] {
      candidates.push(Candidate { at, put_off: movement.put_off, carry: movement.carry })
    }
  }

  candidates.sort_with((a, b) => is_put_off_before(a, b))
  spec asked = movements
  spec last = opening.last
  spec first_left = left
  for turn, candidate in candidates {
    invariant every stock, units in left {
      units >= first_left[stock]
        and (network.stocks[stock].may_go_negative
          or units == last.levels[stock] - opening.covered_requests(stock, movements, routes.size))
    }

    invariant every later in turn..candidates.size {
      movements[candidates[later].at] == asked[candidates[later].at]
    }

    invariant every at, movement in movements {
      movement == asked[at]
        or (is_put_off(asked[at], movement)
          and candidates[..turn].has(candidate_at(at, asked))
          and first_left[routes[at].source] < 0
          and left[routes[at].source] <= 0)
    }

    invariant every done in 0..turn {
      at = candidates[done].at
      is_put_off(asked[at], movements[at]) or left[routes[at].source] >= 0
    }

    invariant every at in 0..routes.size {
      every other in 0..routes.size {
        if movements[at] != asked[at]
            and routes[other].source == routes[at].source
            and opening.may_put_off(other)
            and movements[other] == asked[other] {
          is_put_off_before(candidate_at(at, asked), candidate_at(other, asked))
        }
      }
    }

    source = network.routes[candidate.at].source
    if left[source] < 0 {
      spec before = movements
      left[source] += 1
      movements[candidate.at].requested -= 1
      movements[candidate.at].put_off += 1
      prove every stock in 0..left.size {
        opening.covered_requests(stock, before, routes.size)
          == opening.covered_requests(stock, movements, routes.size) + Int(stock == source)
      } by {
        covering.one_request_differs(opening, stock, before, movements, candidate.at, routes.size)
      }
    }
  }

  // No excess remains, since a stock that had any would have had all its requests rounded down.
  prove every at, stock in network.stocks { stock.may_go_negative or left[at] >= 0 } by {
    if not stock.may_go_negative and left[at] < 0 {
      covering.rounded_down_fits(opening, at, movements, routes.size)
    }
  }
}

// The request that's furthest above what's due leaves the least still due. Of two recipes, or of a
// stock's plain flows, the later one is less urgent, or has the later name.
fn is_put_off_before(a: Candidate, b: Candidate) -> Bool {
  if a.put_off != b.put_off { return a.put_off < b.put_off }
  if a.carry != b.carry { a.carry < b.carry } else { a.at > b.at }
}

// Returns, for each stock, the first priority at which its outflows' rates no longer fit in it.
fn find_cutoffs(network: Network, last: Snapshot, rates: [Billionths]) -> List<Int?> {
  spec opening = Opening { network, last, rates }
  proved require opening.is_sound()
  claim result.size == network.stocks.size
  claim every at, route in network.routes {
    opening.covers(at)
      == (not network.stocks[route.source].may_go_negative and is_before_cutoff(route, result))
  }

  var room = last.levels.map(level => i128(level) * parts_per_unit + tolerance)
  var cutoffs = List<Int?>.filled(last.levels.size, none)
  for at, route in network.routes {
    invariant every stock in 0..room.size {
      if cutoffs[stock] is some(cutoff) {
        (at == network.routes.size or cutoff <= network.routes[at].priority)
          and opening.demand(stock, cutoff, at) > opening.limit(stock)
          and (last.levels[stock] < 0
            or opening.demand(stock, cutoff - 1, at) <= opening.limit(stock))
      } else {
        room[stock] == opening.limit(stock) - opening.demand(stock, Int.max_value(), at)
          and room[stock] >= min(0, opening.limit(stock))
      }
    }

    proof covering.demand_grows(opening, route.source, route.priority - 1, route.priority, at, at)
    if cutoffs[route.source] is none {
      room[route.source] -= rates[at]
      if room[route.source] < 0 { cutoffs[route.source] = route.priority }
    }
  }

  spec count = network.routes.size
  prove every at, route in network.routes {
    opening.covers(at)
      == (not network.stocks[route.source].may_go_negative and is_before_cutoff(route, cutoffs))
  } by {
    if cutoffs[route.source] is some(cutoff) {
      if route.priority < cutoff {
        covering.demand_grows(opening, route.source, route.priority, cutoff - 1, count, count)
      } else {
        covering.demand_grows(opening, route.source, cutoff, route.priority, count, count)
      }
    } else {
      covering.demand_grows(opening, route.source, route.priority, Int.max_value(), count, count)
    }
  }

  cutoffs
}

fn is_covered(network: Network, at: Size, cutoffs: [Int?]) -> Bool {
  proved require at < network.routes.size and cutoffs.size == network.stocks.size

  route = network.routes[at]
  not network.stocks[route.source].may_go_negative and is_before_cutoff(route, cutoffs)
}

fn is_before_cutoff(route: Route, cutoffs: [Int?]) -> Bool {
  proved require route.source < cutoffs.size

  cutoff = cutoffs[route.source] else return true
  route.priority < cutoff
}

// The rest of this file is only for claims.

spec fn is_put_off(asked: Movement, now: Movement) -> Bool {
  now.requested == asked.requested - 1
    and now.put_off == asked.put_off + 1
    and now == Movement { ..asked, requested: now.requested, put_off: now.put_off }
}

spec fn candidate_at(at: Int, movements: [Movement]) -> Candidate {
  require 0 <= at < movements.size, at <= Size.max_items()

  Candidate { at, put_off: movements[at].put_off, carry: movements[at].carry }
}
