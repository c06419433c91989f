// The last stage of a period, in which units leave their sources and reach their targets.

import ../definition { NameInPeriod, Problem }
import ./names { stays_within }
import ./network { Network, Route }
import ./snapshot { Movement, Snapshot }
import ./units { Units }
import ./claims/overflow { due_at, is_overdrawn, is_overfilled }
import ./claims/rules { are_protected, arrived_at, is_affordable, is_sound, sent_from }
import ./claims/timing { bookings, due_from, has_bad_shift, is_on_time, is_scheduled }

// Settles when what's sent in `period` will arrive, for the routes that have a shift.
pub fn schedule(network: Network, inputs: [F64], period: Size) -> List<Int?> {
  proved require stays_within(network.names.inputs, inputs.size)
  claim if succeeds { is_scheduled(network.routes, inputs, period, result) }
  claim if succeeds { result.size <= network.routes.size }
  claim if fails problem {
    problem is :bad_shift(at)
      and at.period == period
      and any route in network.routes { route.name == at.name and has_bad_shift(route, inputs) }
  }

  if not network.has_shifts { return [] }
  network.routes.map(route => arrival(route, inputs[try route.shift], period))
}

// Returns none for a period that's too far off to count, which no run reaches.
fn arrival(route: Route, shift: F64, period: Size) -> Int? {
  if shift != shift.floor() { fail bad_shift(route, period) }
  periods = shift.to_int() else {
    if shift < 0.0 { fail bad_shift(route, period) }
    return none
  }

  if periods < -route.delay { fail bad_shift(route, period) }
  Int.of(i128(period) + route.delay + periods)
}

fn bad_shift(route: Route, period: Int) -> Problem {
  :bad_shift(NameInPeriod { name: route.name, period })
}

// Takes what's sent out of the levels.
pub fn withdraw(network: Network, period: Size, edit levels: [Int], movements: [Movement]) {
  spec routes = network.routes
  proved require is_affordable(network, levels, movements)
  claim if fails problem {
    is_overdrawn(problem, network, period, old levels, movements)
  }

  claim if succeeds {
    levels.sum() + movements.sum(movement => movement.sent) == (old levels).sum()
  }

  claim if succeeds {
    every stock in 0..levels.size {
      levels[stock] == (old levels)[stock] - sent_from(stock, routes, movements, routes.size)
    }
  }

  for at, route in network.routes {
    invariant every stock in 0..levels.size {
      levels[stock] == (old levels)[stock] - sent_from(stock, routes, movements, at)
    }

    proof overflow.all_send_no_less(route.source, routes, movements, at + 1, routes.size)
    levels[route.source] = levels[route.source].checked_sub(movements[at].sent)
      else fail Problem.stock_overflow(NameInPeriod {
        name: network.stocks[route.source].name,
        period,
      })
  }
}

// Puts what was sent in transit, and adds what's due to the levels.
pub fn deliver(
  network: Network,
  history: [Snapshot],
  booked: [i128],
  due_in: [Int?],
  edit levels: [Int],
  edit movements: [Movement],
) {
  require history.size > 0
  spec routes = network.routes
  proved require are_protected(network, levels) and movements.size == routes.size
  proved require every snapshot in history { is_sound(network, snapshot) }
  proved require has_sent(network, history[history.size - 1], levels, movements)
  proved require booked == bookings(network, history)
  proved require every at, route in routes { route.shift is none or at < due_in.size }
  claim if fails problem {
    is_overfilled(problem, network, history, due_in, old movements)
  }

  claim if succeeds {
    are_protected(network, levels) and is_on_time(routes, history, due_in, movements)
  }

  claim if succeeds {
    levels.sum() == (old levels).sum() + movements.sum(movement => movement.arrived)
  }

  claim if succeeds {
    every stock in 0..levels.size {
      levels[stock] == (old levels)[stock] + arrived_at(stock, routes, movements, routes.size)
    }
  }

  claim if succeeds {
    every at in 0..routes.size { is_delivery((old movements)[at], movements[at]) }
  }

  period = history.size - 1
  for at, route in network.routes {
    invariant levels.sum() == (old levels).sum() + movements[..at].sum(each => each.arrived)
    invariant every stock in 0..levels.size {
      levels[stock]
        == (old levels)[stock] + due_at(stock, routes, history, due_in, old movements, at)
    }

    movement = movements[at]
    arriving: i128 = if route.shift is not none {
      at_once = if due_in[at] == period { movement.sent } else { 0 }
      booked[at] + (route.under_way.get(period) else 0) + at_once
    } else if route.delay == 0 {
      movement.sent
    } else {
      due(route, at, history)
    }

    prove arriving == due_from(route, at, history, due_in, (old movements)[at].sent)
    proof overflow.all_bring_no_less(
      route.target,
      routes,
      history,
      due_in,
      old movements,
      at + 1,
      routes.size,
    )
    in_transit = Int.of(i128(movement.in_transit) + movement.sent - arriving)
      else fail transit_overflow(route, period)
    levels[route.target] = Int.of(levels[route.target] + arriving)
      else fail Problem.stock_overflow(NameInPeriod {
        name: network.stocks[route.target].name,
        period,
      })

    // A target that's far enough below zero has room for more than a flow can report.
    arrived = Units.of(arriving) else fail transit_overflow(route, period)
    movements[at] = Movement { ..movement, arrived, in_transit }
  }
}

fn transit_overflow(route: Route, period: Int) -> Problem {
  :transit_overflow(NameInPeriod { name: route.name, period })
}

// Since `last`, what's sent has left its sources, and nothing else has moved.
spec fn has_sent(network: Network, last: Snapshot, levels: [Int], movements: [Movement]) -> Bool {
  routes = network.routes
  is_sound(network, last)
    and levels.size == last.levels.size
    and movements.size == routes.size
    and (every stock, level in levels {
      level == last.levels[stock] - sent_from(stock, routes, movements, routes.size)
    })
    and every at, movement in movements { movement.in_transit == last.movements[at].in_transit }
}

spec fn is_delivery(before: Movement, after: Movement) -> Bool {
  after == Movement { ..before, arrived: after.arrived, in_transit: after.in_transit }
    and after.in_transit == before.in_transit + after.sent - after.arrived
}

// Returns what a route with a fixed delay delivers in the next period. That's read from the
// history, so a model can go back to any period just by cutting the history short.
fn due(route: Route, at: Size, history: [Snapshot]) -> Units {
  require route.delay > 0
  proved require every snapshot in history { at < snapshot.movements.size }

  period = history.size - 1
  if period < route.delay { return route.under_way.get(period) else 0 }
  history[history.size - route.delay].movements[at].sent
}
