// Advances every stock and flow by one period, in three stages:
// 1. Each flow works out its request from the state in which the period opened.
// 2. Units leave their sources, most urgent first, and protected stocks give only what they have.
// 3. Units whose delay is over reach their targets.

import ../definition { NameInPeriod, Problem }
import ./formula { Value }
import ./network { Network, Route }
import ./rationing { Portion, share }
import ./rules {
  are_protected, arrived_at, is_balanced, is_rationed, is_sound, sent_from, total_units,
}
import ./snapshot { Movement, Snapshot }
import ./units { Units, request }

// The state before the first period.
pub fn start(network: Network) -> Snapshot {
  claim is_sound(network, result)

  Snapshot {
    levels: network.stocks.map(stock => stock.initial),
    movements: network.routes.map(route => Movement { in_transit: route.first_in_transit }),
  }
}

// Returns the state at the end of the next period, given its inputs. `history` has the start, and
// then the end of each period so far.
pub fn step(network: Network, inputs: [F64], history: [Snapshot]) -> Snapshot {
  require history.size > 0
  spec opening = history[history.size - 1]
  proved require is_sound(network, opening)
  claim if succeeds {
    is_sound(network, result) and total_units(result) == total_units(opening)
  }

  claim if succeeds { is_balanced(network, opening, result) }
  claim if succeeds { is_rationed(network, opening.levels, result.movements) }

  period = history.size - 1
  var next = Snapshot { levels: history[period].levels, movements: ask(network, inputs, history) }
  send(network, period, edit next.levels, edit next.movements)
  deliver(network, history, edit next.levels, edit next.movements)
  next
}

fn ask(network: Network, inputs: [F64], history: [Snapshot]) -> List<Movement> {
  require history.size > 0
  spec previous = history[history.size - 1].movements
  proved require previous.size == network.routes.size
  claim if succeeds { result.size == previous.size }
  claim if succeeds {
    every at, movement in result { movement.in_transit == previous[at].in_transit }
  }

  period = history.size - 1
  var stack = List<Value>(), movements = List<Movement>()

  // The history keeps this list, so spare room would add up.
  movements.reserve(network.routes.size)
  for at, route in network.routes {
    last = history[period].movements[at]
    rate = route.rate.evaluate(network.curves, inputs, history, edit stack)
      else fail Problem.bad_rate(NameInPeriod { name: route.name, period })
    wanted = request(rate, last.carry)
      else fail Problem.bad_rate(NameInPeriod { name: route.name, period })
    movements.push(Movement {
      requested: wanted.units,
      in_transit: last.in_transit,
      carry: wanted.carry,
      credit: last.credit,
    })
  }

  movements
}

fn send(network: Network, period: Size, edit levels: [Int], edit movements: [Movement]) {
  spec routes = network.routes
  proved require are_protected(network, levels) and movements.size == routes.size
  claim if succeeds { are_protected(network, levels) }
  claim if succeeds { is_rationed(network, old levels, movements) }
  claim if succeeds {
    levels.sum() + movements.sum(movement => movement.sent) == (old levels).sum()
  }

  claim if succeeds {
    every stock in 0..levels.size {
      levels[stock] == (old levels)[stock] - sent_from(stock, routes, movements, routes.size)
    }
  }

  claim if succeeds {
    every at in 0..routes.size { movements[at].in_transit == (old movements)[at].in_transit }
  }

  var first: Size = 0
  while first < network.routes.size {
    invariant first <= routes.size and are_protected(network, levels)
    invariant levels.sum() + movements[..first].sum(movement => movement.sent) == (old levels).sum()
    invariant every at in 0..levels.size {
      levels[at] == (old levels)[at] - sent_from(at, routes, movements, first)
    }

    invariant every at in 0..routes.size {
      movements[at].in_transit == (old movements)[at].in_transit
    }

    invariant every at in 0..first { movements[at].sent <= movements[at].requested }
    invariant every at in 0..first {
      if movements[at].sent < movements[at].requested {
        levels[routes[at].source] == 0 and not network.stocks[routes[at].source].may_go_negative
      }
    }

    invariant rules.follows_priority(routes, movements, first)

    spec before = movements
    end = tier_end(network.routes, first)
    source = network.routes[first].source
    stock = network.stocks[source]
    levels[source] = serve(levels[source], stock.may_go_negative, edit movements[first..end])
      else fail Problem.stock_overflow(NameInPeriod { name: stock.name, period })

    prove movements[..first] == before[..first]
    prove every at in 0..levels.size {
      levels[at] == (old levels)[at] - sent_from(at, routes, movements, end)
    } by {
      rules.same_sent(at, routes, before, movements, first)
      rules.tier_sent(at, routes, movements, first, end)
    }

    first = end
  }
}

// A tier is a run of routes that draw on the same stock with the same priority.
fn tier_end(routes: [Route], first: Size) -> Size {
  require first < routes.size
  claim first < result <= routes.size
  claim every at in first..result {
    routes[at].source == routes[first].source and routes[at].priority == routes[first].priority
  }

  for at in first + 1..routes.size {
    if routes[at].source != routes[first].source or routes[at].priority != routes[first].priority {
      return at
    }
  }

  routes.size
}

// Decides what each flow of a tier sends. Returns what's left in the stock, or none if that's too
// far below zero to count.
fn serve(level: Int, may_go_negative: Bool, edit tier: [Movement]) -> Int? {
  proved require may_go_negative or level >= 0
  claim every at in 0..tier.size {
    tier[at].sent <= tier[at].requested and tier[at].in_transit == (old tier)[at].in_transit
  }

  claim if result is some(rest) {
    rest == level - tier.sum(movement => movement.sent) and (may_go_negative or 0 <= rest <= level)
  }

  claim every at in 0..tier.size {
    if tier[at].sent < tier[at].requested { result == 0 and not may_go_negative }
  }

  claim if level == 0 and not may_go_negative {
    every at in 0..tier.size { tier[at].sent == 0 }
  }

  var left = i128(level)
  for at, movement in tier {
    invariant left == level - tier[..at].sum(each => each.requested)

    left -= movement.requested
  }

  if left >= 0 or may_go_negative {
    for edit movement in tier { movement.sent = movement.requested }
    return Int.of(left)
  }

  bids = tier.map(movement => Portion { units: movement.requested, credit: movement.credit })
  prove bids.sum(bid => bid.units) == tier.sum(movement => movement.requested)
  shares = share(level, bids)
  for at, portion in shares {
    tier[at] = Movement { ..tier[at], sent: portion.units, credit: portion.credit }
  }

  prove tier.sum(movement => movement.sent) == shares.sum(portion => portion.units)
  0
}

fn deliver(network: Network, history: [Snapshot], edit levels: [Int], edit movements: [Movement]) {
  require history.size > 0
  spec routes = network.routes
  proved require are_protected(network, levels) and movements.size == routes.size
  claim if succeeds { are_protected(network, levels) }
  claim if succeeds {
    levels.sum() == (old levels).sum() + movements.sum(movement => movement.arrived)
  }

  claim if succeeds {
    every stock in 0..levels.size {
      levels[stock] == (old levels)[stock] + arrived_at(stock, routes, movements, routes.size)
    }
  }

  claim if succeeds {
    every at in 0..routes.size { is_delivery((old movements)[at], movements[at]) }
  }

  period = history.size - 1
  for at, route in network.routes {
    invariant are_protected(network, levels)
    invariant levels.sum() == (old levels).sum() + movements[..at].sum(each => each.arrived)
    invariant every stock in 0..levels.size {
      levels[stock] == (old levels)[stock] + arrived_at(stock, routes, movements, at)
    }

    invariant every done in 0..at { is_delivery((old movements)[done], movements[done]) }
    invariant every later in at..routes.size { movements[later] == (old movements)[later] }

    spec before = movements
    movement = movements[at]
    arrived = if route.delay == 0 { movement.sent } else { due(route, at, history) }
    in_transit = movement.in_transit.checked_add(movement.sent - arrived)
      else fail Problem.transit_overflow(NameInPeriod { name: route.name, period })
    levels[route.target] = levels[route.target].checked_add(arrived)
      else fail Problem.stock_overflow(NameInPeriod {
        name: network.stocks[route.target].name,
        period,
      })

    movements[at] = Movement { ..movement, arrived, in_transit }

    prove every stock in 0..levels.size {
      arrived_at(stock, routes, before, at) == arrived_at(stock, routes, movements, at)
    } by {
      rules.same_arrived(stock, routes, before, movements, at)
    }
  }
}

spec fn is_delivery(before: Movement, after: Movement) -> Bool {
  after.requested == before.requested
    and after.sent == before.sent
    and after.in_transit == before.in_transit + after.sent - after.arrived
}

// Returns what a route with a delay delivers in the next period. The history serves as its queue,
// so a model can go back to any period just by cutting the history short.
fn due(route: Route, at: Size, history: [Snapshot]) -> Units {
  require route.delay > 0

  period = history.size - 1
  if period < route.delay { return route.under_way.get(period) else 0 }
  history[history.size - route.delay].movements[at].sent
}
