// Keeps rounding from making a shortage. Each flow rounds its own request, so flows whose rates fit
// in a stock may together ask for more than it has. The excess is put off to a later period:
// first whole batches of recipes, and then units of plain flows. An overdue recipe puts off none.

part claims/excess_proofs

import ./assembly { lists_legs }
import ./network { Network, Route }
import ./putting_off { Turn }
import ./snapshot { Movement, Production, Snapshot }
import ./units { Billionths, billion, parts_per_unit }
import ./claims/covering { Opening, request_in_step }

// Rates may exceed a stock by a millionth of a unit. Each is rounded to a billionth, so without
// this, three thirds of 2 wouldn't fit in 2.
const tolerance = parts_per_unit / 1_000_000

// Lowers the requests of each stock's covered flows until they fit in its level in `last`. A flow
// is covered if its stock is protected, and has enough for all the rates that are as urgent or
// more.
pub fn put_off_excess(
  network: Network,
  last: Snapshot,
  rates: [Billionths],
  batch_rates: [Billionths],
  edit movements: [Movement],
  edit productions: [Production],
) {
  spec routes = network.routes
  spec opening = Opening { network, last, rates, batch_rates }
  proved require opening.has_batch_rates() and request_in_step(routes, movements, productions)
  proved require opening.wants_units(movements) and opening.wants(productions)
  claim opening.is_before_waiting(movements, productions)
  claim every at, movement in movements {
    differs_in_request((old movements)[at], movement) or is_put_off((old movements)[at], movement)
  }

  claim every at, production in productions { may_follow((old productions)[at], production) }

  cutoffs = find_cutoffs(network, last, rates, proof_only(opening))

  // What each stock would have left after its covered flows. Below zero, it's the excess.
  var left = last.levels.map(level => i128(level))
  for at, route in network.routes {
    invariant every stock, units in left {
      network.stocks[stock].may_go_negative
        or units == last.levels[stock] - opening.covered_requests(stock, movements, at)
    }

    invariant every units in left { -(at + 1) * (1 << 63) <= units }

    if is_before_cutoff(route, cutoffs) { left[route.source] -= movements[at].requested }
  }

  put_off_batches(
    network,
    last,
    cutoffs,
    batch_rates,
    edit left,
    edit movements,
    edit productions,
    proof_only(opening),
  )
  put_off_units(network, cutoffs, rates, edit left, edit movements, proof_only(opening))
}

fn put_off_batches(
  network: Network,
  last: Snapshot,
  cutoffs: [Int?],
  rates: [Billionths],
  edit left: [i128],
  edit movements: [Movement],
  edit productions: [Production],
  opening: ProofOnly<Opening>,
) {
  spec routes = network.routes
  proved require identical(opening.network, network) and identical(opening.last, last)
  proved require opening.batch_rates == rates
    and opening.has_batch_rates()
    and are_cutoffs(opening, cutoffs)
  proved require is_tally(opening, left, movements)
    and request_in_step(routes, movements, productions)
  proved require opening.wants_units(movements) and opening.wants(productions)
  claim is_tally(opening, left, movements) and request_in_step(routes, movements, productions)
  claim opening.leads_to_batches(productions) and opening.no_batch_waits(productions)
  claim are_legs_done(opening, left, movements)
  claim only_legs_differ(routes, old movements, movements)
  claim every at, production in productions { may_follow((old productions)[at], production) }

  turns = recipes_in_turn(last, rates, productions, opening)
  proof no_turn_is_taken(opening, turns, productions, left)
  for turn, recipe in turns {
    invariant only_legs_differ(routes, old movements, movements)

    // An excess only shrinks, so a recipe that met none in its turn has none at the end.
    invariant have_had_turns(opening, turns, turn, old productions, productions, left)

    spec before = productions
    spec left_before = left
    proof next_turn(opening, turns, turn, old productions, productions, left)
    proof excess_is_tallied(opening, recipe, left, movements, productions)
    if meets_excess(network, cutoffs, recipe, left) {
      put_off_batch(network, cutoffs, recipe, edit left, edit movements, edit productions, opening)
    }

    proof turn_is_taken(
      opening,
      turns,
      turn,
      old productions,
      before,
      productions,
      left_before,
      left,
    )
  }

  proof turns_are_over(opening, turns, old productions, productions, left, movements)
}

// Returns the recipes whose requests are above their rates, and that aren't overdue, in the order
// for putting off.
fn recipes_in_turn(
  last: Snapshot,
  rates: [Billionths],
  productions: [Production],
  opening: ProofOnly<Opening>,
) -> List<Size> {
  proved require opening.batch_rates == rates and rates.size == productions.size
  proved require identical(opening.last, last) and opening.is_sound() and opening.wants(productions)
  claim are_turns(opening, result)

  var turns = List<Turn>()
  for at, production in productions {
    invariant every turn in turns {
      turn.at < at
        and not turn.is_plain
        and turn.still_due == productions[turn.at].still_due
        and turn.carry == productions[turn.at].carry
        and opening.may_put_off_batch(turn.at)
    }

    invariant turns.all_distinct(turn => turn.at)
    invariant every i in 0..at {
      if opening.may_put_off_batch(i) {
        any turn in turns { turn.at == i }
      }
    }

    if last.productions[at].is_overdue() { continue }
    if Turn.of_recipe(at, production, rates[at]) is some(turn) { turns.push(turn) }
  }

  turns.sort_with((a, b) => a.is_before(b))
  turns.map(turn => turn.at)
}

fn meets_excess(network: Network, cutoffs: [Int?], recipe: Size, left: [i128]) -> Bool {
  proved require recipe < network.recipes.size
  proved require cutoffs.size == network.stocks.size and left.size == network.stocks.size
  claim result == any at, route in network.routes {
    route.is_leg_of(recipe) and is_covered(network, at, cutoffs) and left[route.source] < 0
  }

  for leg in network.recipes[recipe].legs {
    if is_covered(network, leg, cutoffs) and left[network.routes[leg].source] < 0 { return true }
  }

  false
}

fn put_off_batch(
  network: Network,
  cutoffs: [Int?],
  recipe: Size,
  edit left: [i128],
  edit movements: [Movement],
  edit productions: [Production],
  opening: ProofOnly<Opening>,
) {
  spec routes = network.routes
  proved require identical(opening.network, network) and are_cutoffs(opening, cutoffs)
  proved require is_tally(opening, left, movements)
    and request_in_step(routes, movements, productions)
  proved require productions.size == network.recipes.size and recipe < productions.size
  proved require productions[recipe].requested > 0 and productions[recipe].still_due < 2
  claim is_tally(opening, left, movements) and request_in_step(routes, movements, productions)
  claim only_legs_differ(routes, old movements, movements)
  claim every stock, units in left { units >= (old left)[stock] }
  claim is_batch_put_off((old productions)[recipe], productions[recipe])
  claim every at, production in productions { at == recipe or production == (old productions)[at] }

  legs = network.recipes[recipe].legs
  proof unfold lists_legs(legs, recipe, routes)
  for done, leg in legs {
    invariant is_tally(opening, left, movements)
    invariant every at, movement in movements {
      is_done = routes[at].is_leg_of(recipe) and (done == legs.size or at < legs[done])
      differs_in_request((old movements)[at], movement)
        and movement.requested
          == (old movements)[at].requested - if is_done { routes[at].units } else { 0 }
    }

    spec before = movements
    route = network.routes[leg]
    movements[leg].requested -= route.units
    proof one_leg_asks_less(opening, left, before, movements, leg)
    if is_covered(network, leg, cutoffs) { left[route.source] += route.units }
  }

  productions[recipe].requested -= 1
  productions[recipe].still_due += 1
}

fn put_off_units(
  network: Network,
  cutoffs: [Int?],
  rates: [Billionths],
  edit left: [i128],
  edit movements: [Movement],
  opening: ProofOnly<Opening>,
) {
  spec routes = network.routes
  proved require identical(opening.network, network) and opening.rates == rates
  proved require are_cutoffs(opening, cutoffs) and is_tally(opening, left, movements)
  proved require opening.wants_units(movements) and are_legs_done(opening, left, movements)
  claim opening.leads_to(movements)
  claim every at, movement in movements {
    movement == (old movements)[at]
      or (is_put_off((old movements)[at], movement) and opening.may_put_off(at))
  }

  var turns = List<Turn>()
  for at, route in network.routes {
    invariant every turn in turns {
      turn.at < at and turn == flow_turn(turn.at, movements) and opening.may_put_off(turn.at)
    }

    invariant turns.all_distinct(turn => turn.at)
    invariant every i in 0..at {
      if opening.may_put_off(i) and left[routes[i].source] < 0 {
        turns.has(flow_turn(i, movements))
      }
    }

    if left[route.source] >= 0 or route.is_leg() or not is_covered(network, at, cutoffs) {
      continue
    }

    if Turn.of_flow(at, movements[at], rates[at]) is some(turn) { turns.push(turn) }
  }

  turns.sort_with((a, b) => a.is_before(b))
  spec asked = movements
  spec last = opening.last
  spec first_left = left
  for done, turn in turns {
    invariant every stock, units in left {
      units >= first_left[stock]
        and (network.stocks[stock].may_go_negative
          or units == last.levels[stock] - opening.covered_requests(stock, movements, routes.size))
    }

    invariant every later in done..turns.size {
      movements[turns[later].at] == asked[turns[later].at]
    }

    invariant every at, movement in movements {
      movement == asked[at]
        or (is_put_off(asked[at], movement)
          and turns[..done].has(flow_turn(at, asked))
          and first_left[routes[at].source] < 0
          and left[routes[at].source] <= 0)
    }

    invariant every earlier in 0..done {
      at = turns[earlier].at
      is_put_off(asked[at], movements[at]) or left[routes[at].source] >= 0
    }

    invariant every at in 0..routes.size {
      every other in 0..routes.size {
        if movements[at] != asked[at]
            and routes[other].source == routes[at].source
            and opening.may_put_off(other)
            and movements[other] == asked[other] {
          flow_turn(at, asked).is_before(flow_turn(other, asked))
        }
      }
    }

    source = network.routes[turn.at].source
    if left[source] < 0 {
      spec before = movements
      left[source] += 1
      movements[turn.at].requested -= 1
      movements[turn.at].still_due += 1
      prove every stock in 0..left.size {
        opening.covered_requests(stock, before, routes.size)
          == opening.covered_requests(stock, movements, routes.size) + Int(stock == source)
      } by {
        covering.one_request_differs(opening, stock, before, movements, turn.at, routes.size)
      }
    }
  }

  // No excess remains, since a stock that had any would have had all its requests rounded down.
  prove every at, stock in network.stocks { stock.may_go_negative or left[at] >= 0 } by {
    if not stock.may_go_negative and left[at] < 0 {
      covering.rounded_down_fits(opening, at, movements, routes.size)
    }
  }
}

// Returns, for each stock, the first priority at which its outflows' rates no longer fit in it.
fn find_cutoffs(
  network: Network,
  last: Snapshot,
  rates: [Billionths],
  opening: ProofOnly<Opening>,
) -> List<Int?> {
  proved require identical(opening.network, network) and identical(opening.last, last)
  proved require opening.rates == rates and opening.is_sound()
  claim result.size == network.stocks.size
  claim every at, route in network.routes {
    opening.covers(at)
      == (not network.stocks[route.source].may_go_negative and is_before_cutoff(route, result))
  }

  var room = last.levels.map(level => i128(level) * parts_per_unit + tolerance)
  var cutoffs = List<Int?>.filled(last.levels.size, none)
  for at, route in network.routes {
    invariant every stock in 0..room.size {
      if cutoffs[stock] is some(cutoff) {
        (at == network.routes.size or cutoff <= network.routes[at].priority)
          and opening.demand(stock, cutoff, at) > opening.limit(stock)
          and (last.levels[stock] < 0
            or opening.demand(stock, cutoff - 1, at) <= opening.limit(stock))
      } else {
        room[stock] == opening.limit(stock) - opening.demand(stock, Int.max_value(), at)
          and room[stock] >= min(0, opening.limit(stock))
      }
    }

    proof covering.demand_grows(opening, route.source, route.priority - 1, route.priority, at, at)
    if cutoffs[route.source] is none {
      room[route.source] -= rates[at]
      if room[route.source] < 0 { cutoffs[route.source] = route.priority }
    }
  }

  spec count = network.routes.size
  prove every at, route in network.routes {
    opening.covers(at)
      == (not network.stocks[route.source].may_go_negative and is_before_cutoff(route, cutoffs))
  } by {
    if cutoffs[route.source] is some(cutoff) {
      if route.priority < cutoff {
        covering.demand_grows(opening, route.source, route.priority, cutoff - 1, count, count)
      } else {
        covering.demand_grows(opening, route.source, cutoff, route.priority, count, count)
      }
    }
  }

  cutoffs
}

fn is_covered(network: Network, at: Size, cutoffs: [Int?]) -> Bool {
  proved require at < network.routes.size and cutoffs.size == network.stocks.size

  route = network.routes[at]
  not network.stocks[route.source].may_go_negative and is_before_cutoff(route, cutoffs)
}

fn is_before_cutoff(route: Route, cutoffs: [Int?]) -> Bool {
  proved require route.source < cutoffs.size

  cutoff = cutoffs[route.source] else return true
  route.priority < cutoff
}
