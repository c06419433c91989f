// The second stage of a period, in which units leave their sources.

import ../definition { NameInPeriod, Problem }
import ./fairness { are_tiers_fair, is_fair, is_tier }
import ./network { Network, Route, are_rivals, are_rivals_together }
import ./overflow { is_overdrawn }
import ./rationing { Portion, share }
import ./rules { are_protected, is_rationed, sent_from }
import ./snapshot { Movement }

// Decides what each flow sends, and takes that out of the levels.
pub fn send(network: Network, period: Size, edit levels: [Int], edit movements: [Movement]) {
  spec routes = network.routes
  proved require are_protected(network, levels) and movements.size == routes.size
  claim if fails problem { is_overdrawn(problem, network, old levels, old movements) }
  claim if succeeds { are_protected(network, levels) }
  claim if succeeds { is_rationed(network, old levels, movements) }
  claim if succeeds {
    are_tiers_fair(routes, old movements, movements, routes.size)
  }

  claim if succeeds {
    levels.sum() + movements.sum(movement => movement.sent) == (old levels).sum()
  }

  claim if succeeds {
    every stock in 0..levels.size {
      levels[stock] == (old levels)[stock] - sent_from(stock, routes, movements, routes.size)
    }
  }

  claim if succeeds {
    every at in 0..routes.size { is_sending((old movements)[at], movements[at]) }
  }

  var first: Size = 0
  while first < network.routes.size {
    invariant first <= routes.size and are_protected(network, levels)
    invariant levels.sum() + movements[..first].sum(movement => movement.sent) == (old levels).sum()
    invariant every at in 0..levels.size {
      levels[at] == (old levels)[at] - sent_from(at, routes, movements, first)
    }

    invariant every at in 0..routes.size { is_sending((old movements)[at], movements[at]) }

    invariant every at in 0..first { movements[at].sent <= movements[at].requested }
    invariant every at in 0..first {
      if movements[at].sent < movements[at].requested {
        levels[routes[at].source] == 0 and not network.stocks[routes[at].source].may_go_negative
      }
    }

    invariant rules.follows_priority(routes, movements, first)
    invariant is_between_tiers(routes, first)
    invariant are_tiers_fair(routes, old movements, movements, first)

    spec before = movements
    end = tier_end(network.routes, first)
    source = network.routes[first].source
    stock = network.stocks[source]
    prove before[first..end] == (old movements)[first..end]
    proof overflow.all_ask_no_less(routes, old movements, movements, first, end, routes.size)
    levels[source] = serve(levels[source], stock.may_go_negative, edit movements[first..end])
      else fail Problem.stock_overflow(NameInPeriod { name: stock.name, period })

    prove movements[..first] == before[..first]
    prove every at in 0..levels.size {
      levels[at] == (old levels)[at] - sent_from(at, routes, movements, end)
    } by {
      rules.same_sent(at, routes, before, movements, first)
      rules.tier_sent(at, routes, movements, first, end)
    }

    prove are_tiers_fair(routes, old movements, movements, end) by {
      fairness.stays_fair(routes, old movements, before, old movements, movements, first)
      fairness.one_more_tier(routes, old movements, movements, first, end)
    }

    first = end
  }
}

spec fn is_sending(before: Movement, after: Movement) -> Bool {
  after == Movement { ..before, sent: after.sent, credit: after.credit }
}

// A tier is a run of routes that draw on the same stock with the same priority.
fn tier_end(routes: [Route], first: Size) -> Size {
  require first < routes.size
  proved require are_rivals_together(routes) and is_between_tiers(routes, first)
  claim first < result <= routes.size
  claim is_tier(routes, first, result) and is_between_tiers(routes, result)

  for at in first + 1..routes.size {
    if routes[at].source != routes[first].source or routes[at].priority != routes[first].priority {
      return at
    }
  }

  routes.size
}

spec fn is_between_tiers(routes: [Route], at: Int) -> Bool {
  not (0 < at < routes.size and are_rivals(routes[at - 1], routes[at]))
}

// Decides what each flow of a tier sends. Returns what's left in the stock, or none if that's too
// far below zero to count.
fn serve(level: Int, may_go_negative: Bool, edit tier: [Movement]) -> Int? {
  proved require may_go_negative or level >= 0
  claim is_fair(old tier, tier)
  claim every at in 0..tier.size {
    tier[at].sent <= tier[at].requested and is_sending((old tier)[at], tier[at])
  }

  claim if result is none {
    may_go_negative and level - (old tier).sum(movement => movement.requested) < -(1 << 63)
  }

  claim if result is some(rest) {
    rest == level - tier.sum(movement => movement.sent) and (may_go_negative or 0 <= rest <= level)
  }

  claim every at in 0..tier.size {
    if tier[at].sent < tier[at].requested { result == 0 and not may_go_negative }
  }

  claim if level == 0 and not may_go_negative {
    every at in 0..tier.size { tier[at].sent == 0 }
  }

  var left = i128(level)
  for at, movement in tier {
    invariant left == level - tier[..at].sum(each => each.requested)

    left -= movement.requested
  }

  if left >= 0 or may_go_negative {
    for edit movement in tier { movement.sent = movement.requested }
    return Int.of(left)
  }

  bids = tier.map(movement => Portion { units: movement.requested, credit: movement.credit })
  prove bids.sum(bid => bid.units) == tier.sum(movement => movement.requested)
  shares = share(level, bids)
  for at, portion in shares {
    tier[at] = Movement { ..tier[at], sent: portion.units, credit: portion.credit }
  }

  prove tier.sum(movement => movement.sent) == shares.sum(portion => portion.units)
  0
}
