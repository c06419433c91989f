// What holds while requests wait, and why. None of this is compiled.

part of waiting

spec fn is_of(
  queue: Queue,
  network: Network,
  rates: [Billionths],
  batch_rates: [Billionths],
) -> Bool {
  identical(queue.opening.network, network)
    and queue.opening.rates == rates
    and queue.opening.batch_rates == batch_rates
}

// Nothing else changes, and only one that had nothing still due gets more.
pub spec fn only_requests_differ(
  asked: [Movement],
  movements: [Movement],
  batches: [Production],
  productions: [Production],
) -> Bool {
  movements.size == asked.size
    and productions.size == batches.size
    and (every at, now in movements {
      now == Movement { ..asked[at], requested: now.requested, still_due: now.still_due }
        and now.still_due <= max(asked[at].still_due, 1)
    })
    and every at, now in productions {
      now.made == batches[at].made and now.still_due <= max(batches[at].still_due, 1)
    }
}

spec fn is_between_priorities(routes: [Route], at: Int) -> Bool {
  0 <= at <= routes.size and every later in at..routes.size {
    every earlier in 0..at { routes[earlier].priority < routes[later].priority }
  }
}

spec fn has_shape(room: Room, network: Network) -> Bool {
  room.left.size == network.stocks.size and room.least_urgent.size == network.stocks.size
}

spec fn are_least_urgent(priorities: [Int], network: Network) -> Bool {
  opaque

  priorities.size == network.stocks.size and every route in network.routes {
    (route.priority < priorities[route.source])
      == (not network.stocks[route.source].may_go_negative
        and has_less_urgent(network.routes, route))
  }
}

// What the first `count` routes ask of a stock.
spec fn requested_of(stock: Int, routes: [Route], movements: [Movement], count: Int) -> Int {
  claim 0 <= result <= max(count, 0) * (1 << 63)

  if not 0 < count <= min(routes.size, movements.size) { return 0 }
  last = if routes[count - 1].source == stock { movements[count - 1].requested } else { 0 }
  requested_of(stock, routes, movements, count - 1) + last
}

// The room has counted the first `count` routes.
spec fn is_tally(queue: Queue, room: Room, movements: [Movement], count: Int) -> Bool {
  network = queue.opening.network
  queue.opening.is_sound()
    and has_shape(room, network)
    and are_least_urgent(room.least_urgent, network)
    and count <= movements.size == network.routes.size
    and every stock, units in room.left {
      units
        == queue.opening.last.levels[stock] - requested_of(stock, network.routes, movements, count)
    }
}

spec fn meets_crowd(room: Room, network: Network, at: Int) -> Bool {
  has_shape(room, network) and any other, route in network.routes {
    move_together(network.routes, at, other) and room.is_crowded(route)
  }
}

// The route is a plain flow, or its recipe's first leg.
spec fn leads(network: Network, at: Int) -> Bool {
  route = network.routes.get(at) else return false
  :recipe(recipe) = route.pace else return true
  network.recipes[recipe].legs[0] == at
}

spec fn is_turn(queue: Queue, turn: Turn) -> Bool {
  place = queue.place(turn.route)
  leads(queue.opening.network, turn.route)
    and queue.may_wait(turn.route)
    and turn.candidate.still_due == 0
    and (place.is_plain, place.above, place.at)
      == (turn.is_plain, billion / 2 - turn.candidate.carry, turn.candidate.at)
}

// The routes before `first` have waited just if they should, and the others haven't.
spec fn has_reached(
  queue: Queue,
  first: Int,
  movements: [Movement],
  productions: [Production],
) -> Bool {
  opaque

  every at in 0..queue.opening.network.routes.size {
    queue.cut(at, movements, productions) == Int(at < first and queue.waits(at, movements))
  }
}

// These routes may wait, are in order, and have the priority that stops at route `end`.
spec fn are_turns(queue: Queue, turns: [Size], end: Int) -> Bool {
  opaque

  routes = queue.opening.network.routes
  is_between_priorities(routes, end)
    and (every at in turns {
      at < end and routes[at].priority == routes[end - 1].priority and queue.may_wait(at)
    })
    and every later in 0..turns.size {
      every turn in 0..later {
        queue.place(turns[turn]).is_before(queue.place(turns[later]))
      }
    }
}

// All that have waited should have, and come before the turns from `done` on. Any other route
// before `end` that should wait has one of those turns.
spec fn are_pending(
  queue: Queue,
  turns: [Size],
  done: Int,
  end: Int,
  movements: [Movement],
  productions: [Production],
) -> Bool {
  opaque

  routes = queue.opening.network.routes
  done >= 0 and every at in 0..routes.size {
    if queue.cut(at, movements, productions) != 0 {
      at < end
        and queue.waits(at, movements)
        and (done >= turns.size or queue.place(at).is_before(queue.place(turns[done])))
    } else if at < end and queue.waits(at, movements) {
      any turn in done..turns.size { move_together(routes, turns[turn], at) }
    } else {
      true
    }
  }
}

proof fn one_asks_less(queue: Queue, before: [Movement], now: [Movement], at: Int, count: Int) {
  spec routes = queue.opening.network.routes

  require before.size == routes.size, now.size == routes.size, 0 <= at < routes.size
  require 0 <= count <= routes.size
  require every other in 0..routes.size {
    other == at or now[other].requested == before[other].requested
  }

  claim every stock in 0..queue.opening.network.stocks.size {
    requested_of(stock, routes, before, count) - requested_of(stock, routes, now, count)
      == if at < count and routes[at].source == stock {
        before[at].requested - now[at].requested
      } else {
        0
      }
  }

  if count > 0 { one_asks_less(queue, before, now, at, count - 1) }
}

// The route has the priority that stops at `end`, and only those before it have waited.
spec fn is_next(
  queue: Queue,
  at: Int,
  end: Int,
  movements: [Movement],
  productions: [Production],
) -> Bool {
  routes = queue.opening.network.routes
  queue.allows(movements, productions)
    and is_between_priorities(routes, end)
    and 0 <= at < end
    and routes[at].priority == routes[end - 1].priority
    and every other in 0..routes.size {
      queue.cut(other, movements, productions) == 0 or queue.place(other).is_before(queue.place(at))
    }
}

proof fn turn_is_tallied(
  queue: Queue,
  at: Int,
  stock: Int,
  end: Int,
  movements: [Movement],
  productions: [Production],
  count: Int,
) {
  require is_next(queue, at, end, movements, productions), 0 <= count <= movements.size
  claim queue.asked_in_turn(queue.place(at), stock, movements, count)
    == requested_of(stock, queue.opening.network.routes, movements, min(count, end))

  if count > 0 {
    turn_is_tallied(queue, at, stock, end, movements, productions, count - 1)
    covering.cut_is_in_units(queue, count - 1, movements, productions)
  }
}

proof fn crowd_is_tallied(
  queue: Queue,
  at: Int,
  end: Int,
  room: Room,
  movements: [Movement],
  productions: [Production],
) {
  spec network = queue.opening.network

  require is_next(queue, at, end, movements, productions), is_tally(queue, room, movements, end)

  claim queue.waits(at, movements) == (queue.may_wait(at) and meets_crowd(room, network, at))

  prove every other, route in network.routes {
    if move_together(network.routes, at, other) {
      queue.is_crowded(other, movements) == room.is_crowded(route)
    }
  } by {
    turn_is_tallied(queue, at, route.source, end, movements, productions, movements.size)
  }
}

proof fn turns_are_in_order(queue: Queue, turns: [Turn], routes: [Size], first: Int, end: Int) {
  require queue.opening.network.is_priority(first, end), routes == turns.map(turn => turn.route)
  require every turn in turns { first <= turn.route < end and is_turn(queue, turn) }
  require turns.all_distinct(turn => turn.route), turns.sorted((a, b) => waits_before(a, b))
  claim are_turns(queue, routes, end)
}

// The route by which this one's turn goes.
spec fn leader(network: Network, at: Int) -> Int {
  opaque

  require 0 <= at < network.routes.size
  claim leads(network, result) and move_together(network.routes, result, at)

  :recipe(recipe) = network.routes[at].pace else return at
  unfold lists_legs(network.recipes[recipe].legs, recipe, network.routes)
  network.recipes[recipe].legs[0]
}

proof fn turns_are_listed(
  queue: Queue,
  turns: [Size],
  first: Int,
  end: Int,
  room: Room,
  movements: [Movement],
  productions: [Production],
) {
  spec network = queue.opening.network
  spec routes = network.routes

  require network.is_priority(first, end), is_tally(queue, room, movements, end)
  require queue.allows(movements, productions), has_reached(queue, first, movements, productions)
  require every at in turns { first <= at < end }
  require every at in first..end {
    if leads(network, at) and queue.may_wait(at) and meets_crowd(room, network, at) {
      any listed in turns { listed == at }
    }
  }

  claim are_pending(queue, turns, 0, end, movements, productions)

  prove every at in first..end {
    if queue.waits(at, movements) {
      any turn in 0..turns.size { move_together(routes, turns[turn], at) }
    }
  } by {
    lead = leader(network, at)
    crowd_is_tallied(queue, lead, end, room, movements, productions)
  }
}

proof fn turn_starts(
  queue: Queue,
  turns: [Size],
  done: Int,
  end: Int,
  room: Room,
  movements: [Movement],
  productions: [Production],
) {
  spec network = queue.opening.network

  require are_turns(queue, turns, end), 0 <= done < turns.size
  require is_tally(queue, room, movements, end), queue.allows(movements, productions)
  require are_pending(queue, turns, done, end, movements, productions)

  spec at = turns[done]
  claim at < end and is_between_priorities(network.routes, end)
  claim queue.may_wait(at) and queue.cut(at, movements, productions) == 0
  claim queue.waits(at, movements) == meets_crowd(room, network, at)

  crowd_is_tallied(queue, at, end, room, movements, productions)
}

proof fn turn_ends(
  queue: Queue,
  turns: [Size],
  done: Int,
  end: Int,
  before: [Movement],
  batches: [Production],
  movements: [Movement],
  productions: [Production],
) {
  spec routes = queue.opening.network.routes

  require are_turns(queue, turns, end), 0 <= done < turns.size
  require queue.allows(before, batches), queue.allows(movements, productions)
  require are_pending(queue, turns, done, end, before, batches)

  spec next = turns[done]

  require every at in 0..routes.size {
    queue.cut(at, movements, productions)
      == queue.cut(at, before, batches)
        + Int(queue.waits(next, before) and move_together(routes, next, at))
  }

  claim are_pending(queue, turns, done + 1, end, movements, productions)

  prove every at in 0..routes.size {
    if move_together(routes, next, at) {
      at < end
        and queue.place(at) == queue.place(next)
        and queue.waits(at, before) == queue.waits(next, before)
    }
  }

  prove every at in 0..routes.size {
    queue.waits(at, movements) == queue.waits(at, before)
      or (queue.waits(at, before) and queue.place(next).is_before(queue.place(at)))
  } by {
    covering.less_is_no_more_crowded(queue, at, before, movements)
  }
}
