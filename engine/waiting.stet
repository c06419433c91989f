// Lets a request that was rounded up wait out a shortage. A shortfall is dropped, so small flows
// that all asked in one period would otherwise leave the stock to the less urgent in the next ones.

part claims/waiting_proofs

import ./assembly { lists_legs }
import ./network { Network, Route }
import ./putting_off { Room, Turn, before_all, is_before_cutoff, requested_of }
import ./snapshot { Movement, Production }
import ./units { Billionths, billion }
import ./claims/covering { Lineup, has_less_urgent, move_together, request_in_step }

// Gives a turn to each recipe and plain flow that may wait, most urgent first. It puts off one
// batch or unit if a stock that it draws on is crowded then.
pub fn wait_if_crowded(
  network: Network,
  levels: [Int],
  rates: [Billionths],
  batch_rates: [Billionths],
  edit movements: [Movement],
  edit productions: [Production],
  lineup: ProofOnly<Lineup>,
) {
  proved require is_of(lineup, network, rates, batch_rates) and lineup.opening.last.levels == levels
  proved require lineup.starts_with(movements, productions)
  claim lineup.leads_to(movements, productions) and lineup.allows(movements, productions)
  claim only_requests_differ(old movements, movements, old productions, productions)

  // The room leaves out each stock's least urgent routes, so a stock is only short if it's crowded.
  var room = Room(levels, least_urgent_outflows(network))
  var first: Size = 0
  while first < network.routes.size {
    invariant first <= network.routes.size and is_between_priorities(network.routes, first)

    // Each pass counts one more priority, and leaves the less urgent untouched.
    invariant is_tally(lineup, room, movements, first)
      and has_reached(lineup, first, movements, productions)

    end = network.priority_end(first)

    // Nothing is less urgent than the last priority, so none of it waits.
    if end == network.routes.size {
      proof last_priority_never_waits(lineup, first, movements, productions)
      return
    }

    room.count_up_to(network, end, movements)
    turns =
      list_turns(network, first, end, room, rates, batch_rates, movements, productions, lineup)
    take_turns(network, turns, edit room, edit movements, edit productions, lineup, proof_only(end))
    first = end
  }
}

// Returns the last priority that draws on each protected stock.
fn least_urgent_outflows(network: Network) -> List<Int?> {
  claim are_least_urgent(result, network)

  var priorities = List.filled(network.stocks.size, before_all)
  for at, route in network.routes {
    invariant every stock, priority in priorities {
      priority == before_all
        or (not network.stocks[stock].may_go_negative and any i in 0..at {
          network.routes[i].source == stock and network.routes[i].priority == priority
        })
    }

    if not network.stocks[route.source].may_go_negative {
      priorities[route.source] = route.priority
    }
  }

  priorities
}

// Returns the turns of those in a priority that may wait, in order. It leaves out any that meet no
// crowd now, since a stock only gets less crowded as the turns are taken.
fn list_turns(
  network: Network,
  first: Size,
  end: Size,
  room: Room,
  rates: [Billionths],
  batch_rates: [Billionths],
  movements: [Movement],
  productions: [Production],
  lineup: ProofOnly<Lineup>,
) -> List<Turn> {
  proved require is_of(lineup, network, rates, batch_rates) and network.is_priority(first, end)
  proved require is_tally(lineup, room, movements, end) and lineup.allows(movements, productions)
  proved require has_reached(lineup, first, movements, productions)
  claim every turn in result { is_turn(lineup, turn) }
  claim are_turns(lineup, routes_of(network, result), end)
    and are_pending(lineup, routes_of(network, result), 0, end, movements, productions)

  var turns = List<Turn>()
  for at in first..end {
    invariant every i in first..at {
      if leads(network, i) and lineup.may_wait(i) and is_any_short(room, network, i) {
        any turn in turns { route_of(network, turn) == i }
      }
    }

    found = turn_to_wait(network, at, room, rates, batch_rates, movements, productions, lineup)
    if found is some(turn) { turns.push(turn) }
  }

  turns.sort_with((a, b) => a.is_before(b))
  spec in_turn = routes_of(network, turns)
  proof turns_are_in_order(lineup, turns, in_turn, first, end)
  proof turns_are_listed(lineup, in_turn, first, end, room, movements, productions)
  turns
}

// Returns the turn that goes by this route, if it meets a crowd, and its request is above its rate
// and would leave nothing still due.
fn turn_to_wait(
  network: Network,
  route: Size,
  room: Room,
  rates: [Billionths],
  batch_rates: [Billionths],
  movements: [Movement],
  productions: [Production],
  lineup: ProofOnly<Lineup>,
) -> Turn? {
  proved require is_of(lineup, network, rates, batch_rates) and route < network.routes.size
  proved require room.has_shape(network)
  proved require lineup.allows(movements, productions)
    and lineup.cut(route, movements, productions) == 0
  claim (result is not none)
    == (leads(network, route) and lineup.may_wait(route) and is_any_short(room, network, route))
  claim if result is some(turn) { is_turn(lineup, turn) and route_of(network, turn) == route }

  match network.routes[route].pace {
    :own(_) => {
      if not room.is_short(network.routes[route]) or movements[route].still_due > 0 { return none }
      Turn.of_flow(route, movements[route], rates[route])
    }
    :recipe(recipe) => {
      if network.recipes[recipe].legs[0] != route or productions[recipe].still_due > 0 {
        return none
      }

      turn = try Turn.of_recipe(recipe, productions[recipe], batch_rates[recipe])
      if room.is_short_for_recipe(network, recipe) { turn } else { none }
    }
  }
}

// The turns are those of the priority that stops at route `end`.
fn take_turns(
  network: Network,
  turns: [Turn],
  edit room: Room,
  edit movements: [Movement],
  edit productions: [Production],
  lineup: ProofOnly<Lineup>,
  end: ProofOnly<Size>,
) {
  spec in_turn = routes_of(network, turns)
  proved require identical(lineup.opening.network, network) and are_turns(lineup, in_turn, end)
  proved require every turn in turns { is_turn(lineup, turn) }
  proved require is_tally(lineup, room, movements, end) and lineup.allows(movements, productions)
  proved require are_pending(lineup, in_turn, 0, end, movements, productions)
  claim is_tally(lineup, room, movements, end) and lineup.allows(movements, productions)
  claim has_reached(lineup, end, movements, productions)
  claim only_requests_differ(old movements, movements, old productions, productions)

  for done, turn in turns {
    // A turn changes nothing that an earlier one went by, so those that have waited stay right.
    invariant are_pending(lineup, in_turn, done, end, movements, productions)

    spec before = movements
    spec made = productions
    proof turn_starts(lineup, in_turn, done, end, room, movements, productions)
    if meets_crowd(network, room, turn) {
      put_off_one(network, turn, edit room, edit movements, edit productions, lineup, end)
    }

    proof turn_ends(lineup, in_turn, done, end, before, made, movements, productions)
  }
}

// Whether the flow's source is crowded, or one of the recipe's.
fn meets_crowd(network: Network, room: Room, turn: Turn) -> Bool {
  proved require room.has_shape(network)
  proved require turn.at < if turn.is_plain { network.routes.size } else { network.recipes.size }
  proved require not (turn.is_plain and network.routes[turn.at].is_leg())
  claim result == is_any_short(room, network, route_of(network, turn))

  if turn.is_plain { return room.is_short(network.routes[turn.at]) }
  room.is_short_for_recipe(network, turn.at)
}

// Puts off a unit of a plain flow, or a batch of a recipe.
fn put_off_one(
  network: Network,
  turn: Turn,
  edit room: Room,
  edit movements: [Movement],
  edit productions: [Production],
  lineup: ProofOnly<Lineup>,
  end: ProofOnly<Size>,
) {
  spec routes = network.routes
  spec at = route_of(network, turn)
  proved require identical(lineup.opening.network, network) and is_turn(lineup, turn) and at < end
  proved require is_tally(lineup, room, movements, end) and is_between_priorities(routes, end)
  proved require lineup.allows(movements, productions)
    and lineup.cut(at, movements, productions) == 0
  claim is_tally(lineup, room, movements, end) and lineup.allows(movements, productions)
  claim only_requests_differ(old movements, movements, old productions, productions)
  claim every other in 0..routes.size {
    lineup.cut(other, movements, productions)
      == lineup.cut(other, old movements, old productions) + Int(move_together(routes, at, other))
  }

  if turn.is_plain {
    room.put_off_unit(network, turn.at, edit movements)
  } else {
    room.put_off_batch(network, turn.at, edit movements, edit productions)
  }
}
