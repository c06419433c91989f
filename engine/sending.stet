// The second stage of a period, which decides what each flow sends.

import ./fairness { are_tiers_fair, is_fair, is_tier }
import ./network { Network, Route, are_rivals, are_rivals_together }
import ./rationing { Portion, share }
import ./rules { are_protected, is_rationed, sent_from }
import ./snapshot { Movement }

// `opening` has the levels with which the period opened.
pub fn send(network: Network, opening: [Int], edit movements: [Movement]) {
  spec routes = network.routes
  proved require are_protected(network, opening) and movements.size == routes.size
  claim is_rationed(network, opening, movements)
  claim are_tiers_fair(routes, old movements, movements, routes.size)
  claim every at in 0..routes.size { is_sending((old movements)[at], movements[at]) }

  // What each protected stock has yet to give out.
  var left = copy opening
  var first: Size = 0
  while first < network.routes.size {
    invariant first <= routes.size and are_protected(network, left)
    invariant every at, stock in network.stocks {
      stock.may_go_negative or left[at] == opening[at] - sent_from(at, routes, movements, first)
    }

    invariant every at in 0..routes.size { is_sending((old movements)[at], movements[at]) }

    invariant every at in 0..first { movements[at].sent <= movements[at].requested }
    invariant every at in 0..first {
      if movements[at].sent < movements[at].requested {
        left[routes[at].source] == 0 and not network.stocks[routes[at].source].may_go_negative
      }
    }

    invariant rules.follows_priority(routes, movements, first)
    invariant is_between_tiers(routes, first)
    invariant are_tiers_fair(routes, old movements, movements, first)

    spec before = movements
    end = tier_end(network.routes, first)
    source = network.routes[first].source
    prove before[first..end] == (old movements)[first..end]
    left[source] =
      serve(left[source], network.stocks[source].may_go_negative, edit movements[first..end])

    prove every at, stock in network.stocks {
      stock.may_go_negative or left[at] == opening[at] - sent_from(at, routes, movements, end)
    } by {
      rules.same_sent(at, routes, before, movements, first)
      rules.tier_sent(at, routes, movements, first, end)
    }

    prove are_tiers_fair(routes, old movements, movements, end) by {
      fairness.stays_fair(routes, old movements, before, old movements, movements, first)
      fairness.one_more_tier(routes, old movements, movements, first, end)
    }

    first = end
  }
}

spec fn is_sending(before: Movement, after: Movement) -> Bool {
  after == Movement { ..before, sent: after.sent, credit: after.credit }
}

// A tier is a run of routes that draw on the same stock with the same priority, and are all plain
// or all legs.
fn tier_end(routes: [Route], first: Size) -> Size {
  require first < routes.size
  proved require are_rivals_together(routes) and is_between_tiers(routes, first)
  claim first < result <= routes.size
  claim is_tier(routes, first, result) and is_between_tiers(routes, result)

  for at in first + 1..routes.size {
    if routes[at].source != routes[first].source
        or routes[at].priority != routes[first].priority
        or routes[at].is_leg() != routes[first].is_leg() {
      return at
    }
  }

  routes.size
}

spec fn is_between_tiers(routes: [Route], at: Int) -> Bool {
  not (0 < at < routes.size and are_rivals(routes[at - 1], routes[at]))
}

// Decides what each flow of a tier sends. Returns what's left of `level`, which only counts if the
// stock is protected.
fn serve(level: Int, may_go_negative: Bool, edit tier: [Movement]) -> Int {
  proved require may_go_negative or level >= 0
  claim is_fair(old tier, tier)
  claim every at in 0..tier.size {
    tier[at].sent <= tier[at].requested and is_sending((old tier)[at], tier[at])
  }

  claim may_go_negative or 0 <= result == level - tier.sum(movement => movement.sent)
  claim every at in 0..tier.size {
    if tier[at].sent < tier[at].requested { result == 0 and not may_go_negative }
  }

  claim if level == 0 and not may_go_negative {
    every at in 0..tier.size { tier[at].sent == 0 }
  }

  var left = i128(level)
  for at, movement in tier {
    invariant left == level - tier[..at].sum(each => each.requested)

    left -= movement.requested
  }

  if left >= 0 or may_go_negative {
    for edit movement in tier { movement.sent = movement.requested }
    return if may_go_negative { level } else { Int(left) }
  }

  bids = tier.map(movement => Portion { units: movement.requested, credit: movement.credit })
  prove bids.sum(bid => bid.units) == tier.sum(movement => movement.requested)
  shares = share(level, bids)
  for at, portion in shares {
    tier[at] = Movement { ..tier[at], sent: portion.units, credit: portion.credit }
  }

  prove tier.sum(movement => movement.sent) == shares.sum(portion => portion.units)
  0
}
