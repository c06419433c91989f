// What holds while requests wait, and why. None of this is compiled.

part of waiting

spec fn is_of(
  lineup: Lineup,
  network: Network,
  rates: [Billionths],
  batch_rates: [Billionths],
) -> Bool {
  identical(lineup.opening.network, network)
    and lineup.opening.rates == rates
    and lineup.opening.batch_rates == batch_rates
}

// Nothing else changes, and only a flow that had nothing still due gets more.
pub spec fn only_requests_differ(
  asked: [Movement],
  movements: [Movement],
  batches: [Production],
  productions: [Production],
) -> Bool {
  movements.size == asked.size
    and productions.size == batches.size
    and (every at, now in movements {
      now == Movement { ..asked[at], requested: now.requested, still_due: now.still_due }
        and now.still_due <= max(asked[at].still_due, 1)
    })
    and every at, now in productions { now.made == batches[at].made }
}

spec fn is_between_priorities(routes: [Route], at: Int) -> Bool {
  0 <= at <= routes.size and every later in at..routes.size {
    every earlier in 0..at { routes[earlier].priority < routes[later].priority }
  }
}

spec fn are_least_urgent(priorities: [Int?], network: Network) -> Bool {
  opaque

  priorities.size == network.stocks.size and every route in network.routes {
    is_before_cutoff(route, priorities[route.source])
      == (not network.stocks[route.source].may_go_negative
        and has_less_urgent(network.routes, route))
  }
}

// The room has counted the first `count` routes.
spec fn is_tally(lineup: Lineup, room: Room, movements: [Movement], count: Int) -> Bool {
  network = lineup.opening.network
  lineup.opening.is_sound()
    and room.is_tally(network, movements)
    and room.levels == lineup.opening.last.levels
    and room.counted == count
    and are_least_urgent(room.cutoffs, network)
}

// The room is short for this route, or for another leg of its recipe.
spec fn is_any_short(room: Room, network: Network, at: Int) -> Bool {
  room.has_shape(network) and any other, route in network.routes {
    move_together(network.routes, at, other) and room.is_short(route)
  }
}

// The route is a plain flow, or its recipe's first leg.
spec fn leads(network: Network, at: Int) -> Bool {
  route = network.routes.get(at) else return false
  :recipe(recipe) = route.pace else return true
  network.recipes[recipe].legs[0] == at
}

// A recipe's turn goes by its first leg.
spec fn route_of(network: Network, turn: Turn) -> Int {
  if turn.is_plain { return turn.at }
  recipe = network.recipes.get(turn.at) else return -1
  recipe.legs.get(0) else -1
}

spec fn routes_of(network: Network, turns: [Turn]) -> [Int] {
  turns.map(turn => route_of(network, turn))
}

spec fn is_turn(lineup: Lineup, turn: Turn) -> Bool {
  route = route_of(lineup.opening.network, turn)
  rank = lineup.rank(route)
  leads(lineup.opening.network, route)
    and lineup.may_wait(route)
    and turn.still_due == 0
    and (rank.is_plain, rank.above, rank.at) == (turn.is_plain, billion / 2 - turn.carry, turn.at)
}

// The routes before `first` have waited just if they should, and the others haven't.
spec fn has_reached(
  lineup: Lineup,
  first: Int,
  movements: [Movement],
  productions: [Production],
) -> Bool {
  opaque

  every at in 0..lineup.opening.network.routes.size {
    lineup.cut(at, movements, productions) == Int(at < first and lineup.waits(at, movements))
  }
}

proof fn last_priority_never_waits(
  lineup: Lineup,
  first: Int,
  movements: [Movement],
  productions: [Production],
) {
  spec network = lineup.opening.network

  require network.is_priority(first, network.routes.size),
    has_reached(lineup, first, movements, productions)

  claim lineup.leads_to(movements, productions)
}

// These routes may wait, are in order, and have the priority that stops at route `end`.
spec fn are_turns(lineup: Lineup, turns: [Int], end: Int) -> Bool {
  opaque

  routes = lineup.opening.network.routes
  is_between_priorities(routes, end)
    and (every at in turns {
      0 <= at < end and routes[at].priority == routes[end - 1].priority and lineup.may_wait(at)
    })
    and every later in 0..turns.size {
      every turn in 0..later {
        lineup.rank(turns[turn]).is_before(lineup.rank(turns[later]))
      }
    }
}

// All that have waited should have, and come before the turns from `done` on. Any other route
// before `end` that should wait has one of those turns.
spec fn are_pending(
  lineup: Lineup,
  turns: [Int],
  done: Int,
  end: Int,
  movements: [Movement],
  productions: [Production],
) -> Bool {
  opaque

  routes = lineup.opening.network.routes
  done >= 0 and every at in 0..routes.size {
    if lineup.cut(at, movements, productions) != 0 {
      at < end
        and lineup.waits(at, movements)
        and (done >= turns.size or lineup.rank(at).is_before(lineup.rank(turns[done])))
    } else if at < end and lineup.waits(at, movements) {
      any turn in done..turns.size { move_together(routes, turns[turn], at) }
    } else {
      true
    }
  }
}

// The route has the priority that stops at `end`, and only those before it have waited.
spec fn is_next(
  lineup: Lineup,
  at: Int,
  end: Int,
  movements: [Movement],
  productions: [Production],
) -> Bool {
  routes = lineup.opening.network.routes
  lineup.allows(movements, productions)
    and is_between_priorities(routes, end)
    and 0 <= at < end
    and routes[at].priority == routes[end - 1].priority
    and every other in 0..routes.size {
      lineup.cut(other, movements, productions) == 0
        or lineup.rank(other).is_before(lineup.rank(at))
    }
}

proof fn turn_is_tallied(
  lineup: Lineup,
  at: Int,
  stock: Int,
  cutoff: Int?,
  end: Int,
  movements: [Movement],
  productions: [Production],
  count: Int,
) {
  require is_next(lineup, at, end, movements, productions), 0 <= count <= movements.size
  require is_before_cutoff(lineup.opening.network.routes[at], cutoff)
  claim lineup.asked_in_turn(lineup.rank(at), stock, movements, count)
    == requested_of(stock, cutoff, lineup.opening.network.routes, movements, min(count, end))

  if count > 0 {
    turn_is_tallied(lineup, at, stock, cutoff, end, movements, productions, count - 1)
    covering.cut_is_in_units(lineup, count - 1, movements, productions)
  }
}

proof fn crowd_is_tallied(
  lineup: Lineup,
  at: Int,
  end: Int,
  room: Room,
  movements: [Movement],
  productions: [Production],
) {
  spec network = lineup.opening.network

  require is_next(lineup, at, end, movements, productions), is_tally(lineup, room, movements, end)

  claim lineup.waits(at, movements) == (lineup.may_wait(at) and is_any_short(room, network, at))

  prove every other, route in network.routes {
    if move_together(network.routes, at, other) {
      lineup.is_crowded(other, movements) == room.is_short(route)
    }
  } by {
    cutoff = room.cutoffs[route.source]
    if is_before_cutoff(network.routes[at], cutoff) {
      turn_is_tallied(lineup, at, route.source, cutoff, end, movements, productions, movements.size)
    }
  }
}

proof fn turns_are_in_order(lineup: Lineup, turns: [Turn], routes: [Int], first: Int, end: Int) {
  spec network = lineup.opening.network

  require network.is_priority(first, end), routes == routes_of(network, turns)
  require every turn in turns {
    first <= route_of(network, turn) < end and is_turn(lineup, turn)
  }

  require turns.all_distinct(turn => route_of(network, turn)),
    turns.sorted((a, b) => a.is_before(b))

  claim are_turns(lineup, routes, end)
}

// The route by which this one's turn goes.
spec fn leader(network: Network, at: Int) -> Int {
  opaque

  require 0 <= at < network.routes.size
  claim leads(network, result) and move_together(network.routes, result, at)

  :recipe(recipe) = network.routes[at].pace else return at
  unfold lists_legs(network.recipes[recipe].legs, recipe, network.routes)
  network.recipes[recipe].legs[0]
}

proof fn turns_are_listed(
  lineup: Lineup,
  turns: [Int],
  first: Int,
  end: Int,
  room: Room,
  movements: [Movement],
  productions: [Production],
) {
  spec network = lineup.opening.network
  spec routes = network.routes

  require network.is_priority(first, end), is_tally(lineup, room, movements, end)
  require lineup.allows(movements, productions), has_reached(lineup, first, movements, productions)
  require every at in turns { first <= at < end }
  require every at in first..end {
    if leads(network, at) and lineup.may_wait(at) and is_any_short(room, network, at) {
      any listed in turns { listed == at }
    }
  }

  claim are_pending(lineup, turns, 0, end, movements, productions)

  prove every at in first..end {
    if lineup.waits(at, movements) {
      any turn in 0..turns.size { move_together(routes, turns[turn], at) }
    }
  } by {
    lead = leader(network, at)
    crowd_is_tallied(lineup, lead, end, room, movements, productions)
  }
}

proof fn turn_starts(
  lineup: Lineup,
  turns: [Int],
  done: Int,
  end: Int,
  room: Room,
  movements: [Movement],
  productions: [Production],
) {
  spec network = lineup.opening.network

  require are_turns(lineup, turns, end), 0 <= done < turns.size
  require is_tally(lineup, room, movements, end), lineup.allows(movements, productions)
  require are_pending(lineup, turns, done, end, movements, productions)

  spec at = turns[done]
  claim at < end and is_between_priorities(network.routes, end)
  claim lineup.may_wait(at) and lineup.cut(at, movements, productions) == 0
  claim lineup.waits(at, movements) == is_any_short(room, network, at)

  crowd_is_tallied(lineup, at, end, room, movements, productions)
}

proof fn turn_ends(
  lineup: Lineup,
  turns: [Int],
  done: Int,
  end: Int,
  before: [Movement],
  batches: [Production],
  movements: [Movement],
  productions: [Production],
) {
  spec routes = lineup.opening.network.routes

  require are_turns(lineup, turns, end), 0 <= done < turns.size
  require lineup.allows(before, batches), lineup.allows(movements, productions)
  require are_pending(lineup, turns, done, end, before, batches)

  spec next = turns[done]

  require every at in 0..routes.size {
    lineup.cut(at, movements, productions)
      == lineup.cut(at, before, batches)
        + Int(lineup.waits(next, before) and move_together(routes, next, at))
  }

  claim are_pending(lineup, turns, done + 1, end, movements, productions)

  prove every at in 0..routes.size {
    if move_together(routes, next, at) {
      at < end
        and lineup.rank(at) == lineup.rank(next)
        and lineup.waits(at, before) == lineup.waits(next, before)
    }
  }

  prove every at in 0..routes.size {
    lineup.waits(at, movements) == lineup.waits(at, before)
      or (lineup.waits(at, before) and lineup.rank(next).is_before(lineup.rank(at)))
  } by {
    covering.less_is_no_more_crowded(lineup, at, before, movements)
  }
}
