// When a run may report that a quantity has outgrown 64 bits. Only claims use this.

import ../definition { Problem }
import ./fairness { are_tiers_fair }
import ./network { Network, Route }
import ./rules { follows_rates, is_rationed, sent_from }
import ./snapshot { Movement, Snapshot }

// In the period after `history`, `movements` follow the rules up to the problem, and what it names
// is then out of range.
pub spec fn leads_to_overflow(
  movements: [Movement],
  problem: Problem,
  network: Network,
  inputs: [F64],
  history: [Snapshot],
) -> Bool {
  require history.size > 0

  routes = network.routes
  opening = history[history.size - 1]
  follows_rates(network, inputs, history, movements)
    and (is_overdrawn(problem, network, opening.levels, movements)
      or (is_rationed(network, opening.levels, movements)
        and are_tiers_fair(routes, opening.movements, movements, routes.size)
        and is_overfilled(problem, network, history, movements)))
}

// An unprotected stock gives all that it's asked for, and that takes it too low.
pub spec fn is_overdrawn(
  problem: Problem,
  network: Network,
  opening: [Int],
  movements: [Movement],
) -> Bool {
  :stock_overflow(blamed) = problem else return false
  opening.size == network.stocks.size and any at, stock in network.stocks {
    stock.name == blamed.name
      and stock.may_go_negative
      and opening[at] - requested_from(at, network.routes, movements, movements.size) < -(1 << 63)
  }
}

// A stock, or what a flow has in transit, would close out of range.
pub spec fn is_overfilled(
  problem: Problem,
  network: Network,
  history: [Snapshot],
  movements: [Movement],
) -> Bool {
  require history.size > 0

  routes = network.routes
  opening = history[history.size - 1]
  rules.is_sound(network, opening) and movements.size == routes.size and match problem {
    :stock_overflow(blamed) => any at, stock in network.stocks {
      left = opening.levels[at] - sent_from(at, routes, movements, routes.size)
      stock.name == blamed.name
        and blamed.period == history.size - 1
        and left + due_at(at, routes, history, movements, routes.size) >= 1 << 63
    }
    :transit_overflow(blamed) => any at, route in routes {
      sent = movements[at].sent
      closing = opening.movements[at].in_transit + sent - due_from(route, at, history, sent)
      route.name == blamed.name
        and blamed.period == history.size - 1
        and not -(1 << 63) <= closing < 1 << 63
    }
    else => false
  }
}

// What the first `count` routes ask of a stock.
pub spec fn requested_from(stock: Int, routes: [Route], movements: [Movement], count: Int) -> Int {
  if not 0 < count <= min(routes.size, movements.size) { return 0 }
  last = if routes[count - 1].source == stock { movements[count - 1].requested } else { 0 }
  requested_from(stock, routes, movements, count - 1) + last
}

// What they're due to bring to it.
pub spec fn due_at(
  stock: Int,
  routes: [Route],
  history: [Snapshot],
  movements: [Movement],
  count: Int,
) -> Int {
  if not 0 < count <= min(routes.size, movements.size) { return 0 }
  at = count - 1
  last = due_from(routes[at], at, history, movements[at].sent)
  due_at(stock, routes, history, movements, at) + if routes[at].target == stock { last } else { 0 }
}

// What a route is due to deliver in the period after `history`, in which it sends `sent`.
pub spec fn due_from(route: Route, at: Int, history: [Snapshot], sent: Int) -> Int {
  period = history.size - 1
  if route.delay == 0 { return sent }
  if period < route.delay { return route.under_way.get(period) else 0 }
  history[period - route.delay + 1].movements.get(at)?.sent else 0
}

// All the routes ask at least as much of a stock as those before a tier of its own, and that tier.
pub proof fn all_ask_no_less(
  routes: [Route],
  asked: [Movement],
  served: [Movement],
  first: Int,
  end: Int,
  count: Int,
) {
  require 0 <= first < end <= routes.size, 0 <= count <= routes.size
  require asked.size == routes.size, served.size == routes.size
  require every at in 0..first { served[at].sent <= asked[at].requested }
  require every at in first..end { routes[at].source == routes[first].source }

  spec stock = routes[first].source
  claim requested_from(stock, routes, asked, count)
    >= sent_from(stock, routes, served, min(first, count))
      + asked[min(first, count)..min(end, count)].sum(movement => movement.requested)

  if count > 0 {
    all_ask_no_less(routes, asked, served, first, end, count - 1)
  }
}

pub proof fn all_bring_no_less(
  stock: Int,
  routes: [Route],
  history: [Snapshot],
  movements: [Movement],
  fewer: Int,
  count: Int,
) {
  require 0 <= fewer <= count <= routes.size, movements.size == routes.size
  claim due_at(stock, routes, history, movements, count)
    >= due_at(stock, routes, history, movements, fewer)

  if count > fewer {
    all_bring_no_less(stock, routes, history, movements, fewer, count - 1)
  }
}
