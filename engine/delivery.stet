// The last stage of a period, in which units leave their sources and reach their targets.

import ../definition { NameInPeriod, Problem }
import ./network { Network, Route }
import ./overflow { due_at, due_from, is_overdrawn, is_overfilled }
import ./rules { are_protected, arrived_at, is_affordable, is_due, is_on_time, is_sound, sent_from }
import ./snapshot { Movement, Snapshot }
import ./units { Units }

// Takes what's sent out of the levels.
pub fn withdraw(network: Network, period: Size, edit levels: [Int], movements: [Movement]) {
  spec routes = network.routes
  proved require is_affordable(network, levels, movements)
  claim if fails problem {
    is_overdrawn(problem, network, period, old levels, movements)
  }

  claim if succeeds {
    levels.sum() + movements.sum(movement => movement.sent) == (old levels).sum()
  }

  claim if succeeds {
    every stock in 0..levels.size {
      levels[stock] == (old levels)[stock] - sent_from(stock, routes, movements, routes.size)
    }
  }

  for at, route in network.routes {
    invariant every stock in 0..levels.size {
      levels[stock] == (old levels)[stock] - sent_from(stock, routes, movements, at)
    }

    proof overflow.all_send_no_less(route.source, routes, movements, at + 1, routes.size)
    levels[route.source] = levels[route.source].checked_sub(movements[at].sent)
      else fail Problem.stock_overflow(NameInPeriod {
        name: network.stocks[route.source].name,
        period,
      })
  }
}

// Puts what was sent in transit, and adds what's due to the levels.
pub fn deliver(
  network: Network,
  history: [Snapshot],
  edit levels: [Int],
  edit movements: [Movement],
) {
  require history.size > 0
  spec routes = network.routes
  proved require are_protected(network, levels) and movements.size == routes.size
  proved require every snapshot in history { is_sound(network, snapshot) }
  proved require has_sent(network, history[history.size - 1], levels, movements)
  claim if fails problem { is_overfilled(problem, network, history, old movements) }
  claim if succeeds {
    are_protected(network, levels) and is_on_time(routes, history, movements)
  }

  claim if succeeds {
    levels.sum() == (old levels).sum() + movements.sum(movement => movement.arrived)
  }

  claim if succeeds {
    every stock in 0..levels.size {
      levels[stock] == (old levels)[stock] + arrived_at(stock, routes, movements, routes.size)
    }
  }

  claim if succeeds {
    every at in 0..routes.size { is_delivery((old movements)[at], movements[at]) }
  }

  period = history.size - 1
  for at, route in network.routes {
    invariant levels.sum() == (old levels).sum() + movements[..at].sum(each => each.arrived)
    invariant every stock in 0..levels.size {
      levels[stock] == (old levels)[stock] + due_at(stock, routes, history, old movements, at)
    }

    movement = movements[at]
    arrived = if route.delay == 0 { movement.sent } else { due(route, at, history) }
    prove arrived == due_from(route, at, history, (old movements)[at].sent)
    proof overflow.all_bring_no_less(
      route.target,
      routes,
      history,
      old movements,
      at + 1,
      routes.size,
    )
    in_transit = movement.in_transit.checked_add(movement.sent - arrived)
      else fail Problem.transit_overflow(NameInPeriod { name: route.name, period })
    levels[route.target] = levels[route.target].checked_add(arrived)
      else fail Problem.stock_overflow(NameInPeriod {
        name: network.stocks[route.target].name,
        period,
      })

    movements[at] = Movement { ..movement, arrived, in_transit }
  }
}

// Since `opening`, what's sent has left its sources, and nothing else has moved.
spec fn has_sent(
  network: Network,
  opening: Snapshot,
  levels: [Int],
  movements: [Movement],
) -> Bool {
  routes = network.routes
  is_sound(network, opening)
    and levels.size == opening.levels.size
    and movements.size == routes.size
    and (every stock, level in levels {
      level == opening.levels[stock] - sent_from(stock, routes, movements, routes.size)
    })
    and every at, movement in movements { movement.in_transit == opening.movements[at].in_transit }
}

spec fn is_delivery(before: Movement, after: Movement) -> Bool {
  after == Movement { ..before, arrived: after.arrived, in_transit: after.in_transit }
    and after.in_transit == before.in_transit + after.sent - after.arrived
}

// Returns what a route with a delay delivers in the next period. The history serves as its queue,
// so a model can go back to any period just by cutting the history short.
fn due(route: Route, at: Size, history: [Snapshot]) -> Units {
  require route.delay > 0
  proved require every snapshot in history { at < snapshot.movements.size }

  period = history.size - 1
  if period < route.delay { return route.under_way.get(period) else 0 }
  history[history.size - route.delay].movements[at].sent
}
