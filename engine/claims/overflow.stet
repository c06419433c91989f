// When a run may report that a quantity has outgrown 64 bits. Only claims use this.

import ../../definition { Problem }
import ../network { Network, Route }
import ../snapshot { Movement, Snapshot }
import ./batching { are_recipes_served }
import ./fairness { are_tiers_fair }
import ./rules { follows_batch_rates, follows_rates, is_rationed, sent_from, waits_in_turn }
import ./timing { due_from, is_scheduled }

// In the period after `history`, the flows and recipes in `next` follow the rules, and what the
// problem names is then out of range.
pub spec fn leads_to_overflow(
  next: Snapshot,
  problem: Problem,
  network: Network,
  inputs: [F64],
  history: [Snapshot],
) -> Bool {
  require history.size > 0

  period = history.size - 1
  follows_the_rules(next, network, inputs, history)
    and (is_overdrawn(problem, network, period, history[period].levels, next.movements)
      or is_overfilled(problem, network, history, next.due_in, next.movements))
}

pub spec fn follows_the_rules(
  next: Snapshot,
  network: Network,
  inputs: [F64],
  history: [Snapshot],
) -> Bool {
  require history.size > 0

  routes = network.routes
  last = history[history.size - 1]
  follows_rates(network, inputs, history, next.movements)
    and follows_batch_rates(network, inputs, history, next)
    and waits_in_turn(network, inputs, history, next)
    and is_scheduled(routes, inputs, history.size - 1, next.due_in)
    and is_rationed(network, last.levels, next.movements)
    and are_tiers_fair(routes, last.movements, next.movements, routes.size)
    and are_recipes_served(network, last.levels, next)
}

// What's sent from an unprotected stock takes it too low.
pub spec fn is_overdrawn(
  problem: Problem,
  network: Network,
  period: Int,
  levels: [Int],
  movements: [Movement],
) -> Bool {
  :stock_overflow(blamed) = problem else return false
  levels.size == network.stocks.size and any at, stock in network.stocks {
    stock.name == blamed.name
      and blamed.period == period
      and stock.may_go_negative
      and levels[at] - sent_from(at, network.routes, movements, movements.size) < -(1 << 63)
  }
}

// A stock, or what a flow has in transit, would close out of range. With a shift, shipments that
// arrive together can be too much to count, too.
pub spec fn is_overfilled(
  problem: Problem,
  network: Network,
  history: [Snapshot],
  due_in: [Int?],
  movements: [Movement],
) -> Bool {
  require history.size > 0

  routes = network.routes
  last = history[history.size - 1]
  rules.is_sound(network, last) and movements.size == routes.size and match problem {
    :stock_overflow(blamed) => any at, stock in network.stocks {
      left = last.levels[at] - sent_from(at, routes, movements, routes.size)
      stock.name == blamed.name
        and blamed.period == history.size - 1
        and left + due_at(at, routes, history, due_in, movements, routes.size) >= 1 << 63
    }
    :transit_overflow(blamed) => any at, route in routes {
      sent = movements[at].sent
      due = due_from(route, at, history, due_in, sent)
      closing = last.movements[at].in_transit + sent - due
      route.name == blamed.name
        and blamed.period == history.size - 1
        and (not -(1 << 63) <= closing < 1 << 63 or due >= 1 << 63)
    }
    else => false
  }
}

// What the first `count` routes are due to bring to a stock.
pub spec fn due_at(
  stock: Int,
  routes: [Route],
  history: [Snapshot],
  due_in: [Int?],
  movements: [Movement],
  count: Int,
) -> Int {
  if not 0 < count <= min(routes.size, movements.size) { return 0 }
  at = count - 1
  last = due_from(routes[at], at, history, due_in, movements[at].sent)
  due_at(stock, routes, history, due_in, movements, at)
    + if routes[at].target == stock { last } else { 0 }
}

pub proof fn all_send_no_less(
  stock: Int,
  routes: [Route],
  movements: [Movement],
  fewer: Int,
  count: Int,
) {
  require 0 <= fewer <= count <= routes.size, movements.size == routes.size
  claim sent_from(stock, routes, movements, count) >= sent_from(stock, routes, movements, fewer)

  if count > fewer { all_send_no_less(stock, routes, movements, fewer, count - 1) }
}

pub proof fn all_bring_no_less(
  stock: Int,
  routes: [Route],
  history: [Snapshot],
  due_in: [Int?],
  movements: [Movement],
  fewer: Int,
  count: Int,
) {
  require 0 <= fewer <= count <= routes.size, movements.size == routes.size
  claim due_at(stock, routes, history, due_in, movements, count)
    >= due_at(stock, routes, history, due_in, movements, fewer)

  if count > fewer {
    all_bring_no_less(stock, routes, history, due_in, movements, fewer, count - 1)
  }
}
