// Advances every stock and flow by one period, in three stages:
// 1. Each flow works out its request from the state in which the period opened.
// 2. Units leave their sources, most urgent first, and protected stocks give only what they have.
// 3. Units whose delay is over reach their targets.

import ../definition { NameInPeriod, Problem }
import ./formula { Value }
import ./network { Network, Route }
import ./rationing { Portion, share }
import ./snapshot { Movement, Snapshot }
import ./units { Units, request }

// The state before the first period.
pub fn start(network: Network) -> Snapshot {
  Snapshot {
    levels: network.stocks.map(stock => stock.initial),
    movements: network.routes.map(route => Movement { in_transit: route.first_in_transit }),
  }
}

// Returns the state at the end of the next period, given its inputs. `history` has the start, and
// then the end of each period so far.
pub fn step(network: Network, inputs: [F64], history: [Snapshot]) -> Snapshot {
  require history.size > 0

  period = history.size - 1
  var next = Snapshot { levels: history[period].levels, movements: ask(network, inputs, history) }
  send(network, period, edit next.levels, edit next.movements)
  deliver(network, history, edit next.levels, edit next.movements)
  next
}

fn ask(network: Network, inputs: [F64], history: [Snapshot]) -> List<Movement> {
  require history.size > 0

  period = history.size - 1
  var stack = List<Value>(), movements = List<Movement>()

  // The history keeps this list, so spare room would add up.
  movements.reserve(network.routes.size)
  for at, route in network.routes {
    last = history[period].movements[at]
    rate = route.rate.evaluate(network.curves, inputs, history, edit stack)
      else fail Problem.bad_rate(NameInPeriod { name: route.name, period })
    wanted = request(rate, last.carry)
      else fail Problem.bad_rate(NameInPeriod { name: route.name, period })
    movements.push(Movement {
      requested: wanted.units,
      in_transit: last.in_transit,
      carry: wanted.carry,
      credit: last.credit,
    })
  }

  movements
}

fn send(network: Network, period: Size, edit levels: [Int], edit movements: [Movement]) {
  var first: Size = 0
  while first < network.routes.size {
    end = tier_end(network.routes, first)
    source = network.routes[first].source
    stock = network.stocks[source]
    levels[source] = serve(levels[source], stock.may_go_negative, edit movements[first..end])
      else fail Problem.stock_overflow(NameInPeriod { name: stock.name, period })
    first = end
  }
}

// A tier is a run of routes that draw on the same stock with the same priority.
fn tier_end(routes: [Route], first: Size) -> Size {
  require first < routes.size

  for at in first + 1..routes.size {
    if routes[at].source != routes[first].source or routes[at].priority != routes[first].priority {
      return at
    }
  }

  routes.size
}

// Decides what each flow of a tier sends. Returns what's left in the stock, or none if that's too
// far below zero to count.
fn serve(level: Int, may_go_negative: Bool, edit tier: [Movement]) -> Int? {
  var left = i128(level)
  for movement in tier { left -= movement.requested }
  if left >= 0 or may_go_negative {
    for edit movement in tier { movement.sent = movement.requested }
    return Int.of(left)
  }

  bids = tier.map(movement => Portion { units: movement.requested, credit: movement.credit })
  for at, portion in share(level, bids) {
    tier[at] = Movement { ..tier[at], sent: portion.units, credit: portion.credit }
  }

  0
}

fn deliver(network: Network, history: [Snapshot], edit levels: [Int], edit movements: [Movement]) {
  require history.size > 0

  period = history.size - 1
  for at, route in network.routes {
    movement = movements[at]
    arrived = if route.delay == 0 { movement.sent } else { due(route, at, history) }
    in_transit = movement.in_transit.checked_add(movement.sent - arrived)
      else fail Problem.transit_overflow(NameInPeriod { name: route.name, period })
    levels[route.target] = levels[route.target].checked_add(arrived)
      else fail Problem.stock_overflow(NameInPeriod {
        name: network.stocks[route.target].name,
        period,
      })

    movements[at] = Movement { ..movement, arrived, in_transit }
  }
}

// Returns what a route with a delay delivers in the next period. The history serves as its queue,
// so a model can go back to any period just by cutting the history short.
fn due(route: Route, at: Size, history: [Snapshot]) -> Units {
  require route.delay > 0

  period = history.size - 1
  if period < route.delay { return route.under_way.get(period) else 0 }
  history[history.size - route.delay].movements[at].sent
}
