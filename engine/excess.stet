// Keeps rounding from making a shortage. Each flow rounds its own request, so flows whose rates fit
// in a stock may together ask for more than it has. The excess is put off to a later period:
// first whole batches of recipes, and then units of plain flows. An overdue recipe puts off none.

part claims/excess_proofs

import ./network { Network, Route }
import ./putting_off { Room, Turn, before_all, is_batch_put_off, is_before_cutoff, is_put_off }
import ./snapshot { Movement, Production, Snapshot }
import ./units { Billionths, billion, parts_per_unit }
import ./claims/covering { Opening, request_in_step }

// Rates may exceed a stock by a millionth of a unit. Each is rounded to a billionth, so without
// this, three thirds of 2 wouldn't fit in 2.
const tolerance = parts_per_unit / 1_000_000

// Lowers the requests of each stock's covered flows until they fit in its level in `last`. A flow
// is covered if its stock is protected, and has enough for all the rates that are as urgent or
// more.
pub fn put_off_excess(
  network: Network,
  last: Snapshot,
  rates: [Billionths],
  batch_rates: [Billionths],
  edit movements: [Movement],
  edit productions: [Production],
) {
  spec routes = network.routes
  spec opening = Opening { network, last, rates, batch_rates }
  proved require opening.has_batch_rates() and request_in_step(routes, movements, productions)
  proved require opening.wants_units(movements) and opening.wants(productions)
  claim opening.is_before_waiting(movements, productions)
  claim every at, movement in movements {
    differs_in_request((old movements)[at], movement) or is_put_off((old movements)[at], movement)
  }

  claim every at, production in productions { may_follow((old productions)[at], production) }

  // The room counts just the covered routes, so a stock is short by its excess.
  var room = Room(last.levels, find_cutoffs(network, last, rates, proof_only(opening)))
  room.count_up_to(network, network.routes.size, movements)

  put_off_batches(
    network,
    last,
    batch_rates,
    edit room,
    edit movements,
    edit productions,
    proof_only(opening),
  )
  put_off_units(network, rates, edit room, edit movements, proof_only(opening))
}

fn put_off_batches(
  network: Network,
  last: Snapshot,
  rates: [Billionths],
  edit room: Room,
  edit movements: [Movement],
  edit productions: [Production],
  opening: ProofOnly<Opening>,
) {
  spec routes = network.routes
  proved require identical(opening.network, network) and identical(opening.last, last)
  proved require opening.batch_rates == rates and opening.has_batch_rates()
  proved require is_tally(opening, room, movements)
    and request_in_step(routes, movements, productions)
  proved require opening.wants_units(movements) and opening.wants(productions)
  claim is_tally(opening, room, movements) and request_in_step(routes, movements, productions)
  claim opening.leads_to_batches(productions) and opening.no_batch_waits(productions)
  claim are_legs_done(opening, room, movements)
  claim only_legs_differ(routes, old movements, movements)
  claim every at, production in productions { may_follow((old productions)[at], production) }

  turns = recipes_in_turn(last, rates, productions, opening)
  spec in_turn = recipes_of(turns)
  proof no_turn_is_taken(opening, in_turn, productions, room)
  for done, turn in turns {
    invariant is_tally(opening, room, movements)
      and only_legs_differ(routes, old movements, movements)

    // An excess only shrinks, so a recipe that met none in its turn has none at the end.
    invariant have_had_turns(opening, in_turn, done, old productions, productions, room)

    spec before = productions
    spec room_before = room
    proof next_turn(opening, in_turn, done, old productions, productions, room)
    proof excess_is_tallied(opening, turn.at, room, movements, productions)
    if room.is_short_for_recipe(network, turn.at) {
      room.put_off_batch(network, turn.at, edit movements, edit productions)
    }

    proof turn_is_taken(
      opening,
      in_turn,
      done,
      old productions,
      before,
      productions,
      room_before,
      room,
    )
  }

  proof turns_are_over(opening, in_turn, old productions, productions, room, movements)
}

// Returns the turns of the recipes that aren't overdue, in order.
fn recipes_in_turn(
  last: Snapshot,
  rates: [Billionths],
  productions: [Production],
  opening: ProofOnly<Opening>,
) -> List<Turn> {
  proved require opening.batch_rates == rates and rates.size == productions.size
  proved require identical(opening.last, last) and opening.is_sound() and opening.wants(productions)
  claim are_turns(opening, recipes_of(result))

  var turns = List<Turn>()
  for at, production in productions {
    invariant every turn in turns {
      turn.at < at
        and not turn.is_plain
        and turn.still_due == productions[turn.at].still_due
        and turn.carry == productions[turn.at].carry
        and opening.may_put_off_batch(turn.at)
    }

    invariant turns.all_distinct(turn => turn.at)
    invariant every i in 0..at {
      if opening.may_put_off_batch(i) {
        any turn in turns { turn.at == i }
      }
    }

    if last.productions[at].is_overdue() { continue }
    if Turn.of_recipe(at, production, rates[at]) is some(turn) { turns.push(turn) }
  }

  turns.sort_with((a, b) => a.is_before(b))
  turns
}

fn put_off_units(
  network: Network,
  rates: [Billionths],
  edit room: Room,
  edit movements: [Movement],
  opening: ProofOnly<Opening>,
) {
  proved require identical(opening.network, network) and opening.rates == rates
  proved require is_tally(opening, room, movements)
  proved require opening.wants_units(movements) and are_legs_done(opening, room, movements)
  claim opening.leads_to(movements)
  claim every at, movement in movements {
    movement == (old movements)[at]
      or (is_put_off((old movements)[at], movement) and opening.may_put_off(at))
  }

  turns = flows_in_turn(network, rates, room, movements, opening)
  for done, turn in turns {
    invariant is_tally(opening, room, movements) and room.follows(old room)
    invariant are_pending(opening, turns, done, old movements, movements, room)

    spec before = movements
    spec room_before = room
    proof flow_turn_starts(opening, turns, done, old movements, movements, room)
    if room.is_short(network.routes[turn.at]) {
      room.put_off_unit(network, turn.at, edit movements)
    }

    proof flow_turn_ends(opening, turns, done, old movements, before, movements, room_before, room)
  }

  proof no_excess_remains(opening, turns, old movements, movements, old room, room)
}

// Returns the turns of the covered plain flows at stocks with an excess, in order.
fn flows_in_turn(
  network: Network,
  rates: [Billionths],
  room: Room,
  movements: [Movement],
  opening: ProofOnly<Opening>,
) -> List<Turn> {
  proved require identical(opening.network, network) and opening.rates == rates
  proved require is_tally(opening, room, movements) and opening.wants_units(movements)
  claim are_flow_turns(opening, result)
  claim are_pending(opening, result, 0, movements, movements, room)

  var turns = List<Turn>()
  for at, route in network.routes {
    invariant every turn in turns {
      turn.at < at and turn == flow_turn(turn.at, movements) and opening.may_put_off(turn.at)
    }

    invariant turns.all_distinct(turn => turn.at)
    invariant every i in 0..at {
      if opening.may_put_off(i) and room.left[network.routes[i].source] < 0 {
        any turn in turns { turn.at == i }
      }
    }

    if route.is_leg() or not room.is_short(route) { continue }
    if Turn.of_flow(at, movements[at], rates[at]) is some(turn) { turns.push(turn) }
  }

  turns.sort_with((a, b) => a.is_before(b))
  turns
}

// Returns, for each stock, the first priority at which its outflows' rates no longer fit in it. An
// unprotected stock covers nothing.
fn find_cutoffs(
  network: Network,
  last: Snapshot,
  rates: [Billionths],
  opening: ProofOnly<Opening>,
) -> List<Int?> {
  proved require identical(opening.network, network) and identical(opening.last, last)
  proved require opening.rates == rates and opening.is_sound()
  claim are_cutoffs(opening, result)

  var spare = last.levels.map(level => i128(level) * parts_per_unit + tolerance)
  var cutoffs = network.stocks.map(stock => if stock.may_go_negative { before_all } else { none })
  for at, route in network.routes {
    invariant every stock in 0..spare.size {
      if network.stocks[stock].may_go_negative {
        cutoffs[stock] == before_all
      } else if cutoffs[stock] is some(cutoff) {
        (at == network.routes.size or cutoff <= network.routes[at].priority)
          and opening.demand(stock, cutoff, at) > opening.limit(stock)
          and opening.demand(stock, cutoff - 1, at) <= opening.limit(stock)
      } else {
        spare[stock] == opening.limit(stock) - opening.demand(stock, Int.max_value(), at)
          and spare[stock] >= 0
      }
    }

    proof covering.demand_grows(opening, route.source, route.priority - 1, route.priority, at, at)
    if cutoffs[route.source] is none {
      spare[route.source] -= rates[at]
      if spare[route.source] < 0 { cutoffs[route.source] = route.priority }
    }
  }

  spec count = network.routes.size
  prove every at, route in network.routes {
    opening.covers(at) == is_before_cutoff(route, cutoffs[route.source])
  } by {
    if cutoffs[route.source] is some(cutoff) {
      if route.priority < cutoff {
        covering.demand_grows(opening, route.source, route.priority, cutoff - 1, count, count)
      } else {
        covering.demand_grows(opening, route.source, cutoff, route.priority, count, count)
      }
    }
  }

  cutoffs
}
