// The second stage of a period, which decides what each flow sends.

import ./fairness { are_tiers_fair, is_fair, is_tier }
import ./ledger { Ledger, Peers }
import ./network { Network, Route, are_rivals, are_rivals_together }
import ./rationing { Portion, share }
import ./rules { is_rationed, is_sound }
import ./scarcity { share_out }
import ./snapshot { Movement, Snapshot }

// `asked` has the period's requests, and the levels with which it opened.
pub fn send(network: Network, take asked: Snapshot) -> Snapshot {
  spec routes = network.routes
  proved require is_sound(network, asked)
  claim is_rationed(network, asked.levels, result.movements)
  claim are_tiers_fair(routes, asked.movements, result.movements, routes.size)
  claim every at in 0..routes.size { is_sending(asked.movements[at], result.movements[at]) }

  Snapshot { levels, movements, productions } = take asked
  var ledger = Ledger { left: levels, movements, productions, asked: proof_only(old asked) }
  var first: Size = 0
  while first < network.routes.size {
    priority = network.routes[first].priority
    end = network.routes.partition_point(route => route.priority <= priority)
    peers = Peers(network, priority)

    if peers.first < peers.end { share_out(network, first, end, edit ledger) }
    serve_plain(network, first, end, edit ledger.left, edit ledger.movements)
    ledger.top_up(network, peers)
    ledger.note_bottlenecks(network, peers)
    first = end
  }

  Snapshot { levels, movements: ledger.movements, productions: ledger.productions }
}

// Serves the plain flows among the routes from `start` to `stop`.
fn serve_plain(
  network: Network,
  start: Size,
  stop: Size,
  edit left: [Int],
  edit movements: [Movement],
) {
  var first = start
  while first < stop {
    end = tier_end(network.routes, first)
    source = network.routes[first].source
    if not network.routes[first].is_leg() {
      left[source] =
        serve(left[source], network.stocks[source].may_go_negative, edit movements[first..end])
    }

    first = end
  }
}

spec fn is_sending(before: Movement, after: Movement) -> Bool {
  after == Movement { ..before, sent: after.sent, credit: after.credit }
}

// A tier is a run of routes that draw on the same stock with the same priority, and are all plain
// or all legs.
fn tier_end(routes: [Route], first: Size) -> Size {
  require first < routes.size
  proved require are_rivals_together(routes) and is_between_tiers(routes, first)
  claim first < result <= routes.size
  claim is_tier(routes, first, result) and is_between_tiers(routes, result)

  for at in first + 1..routes.size {
    if routes[at].source != routes[first].source
        or routes[at].priority != routes[first].priority
        or routes[at].is_leg() != routes[first].is_leg() {
      return at
    }
  }

  routes.size
}

spec fn is_between_tiers(routes: [Route], at: Int) -> Bool {
  not (0 < at < routes.size and are_rivals(routes[at - 1], routes[at]))
}

// Decides what each flow of a tier sends. Returns what's left of `level`, which only counts if the
// stock is protected.
fn serve(level: Int, may_go_negative: Bool, edit tier: [Movement]) -> Int {
  proved require may_go_negative or level >= 0
  claim is_fair(old tier, tier)
  claim every at in 0..tier.size {
    tier[at].sent <= tier[at].requested and is_sending((old tier)[at], tier[at])
  }

  claim may_go_negative or 0 <= result == level - tier.sum(movement => movement.sent)
  claim every at in 0..tier.size {
    if tier[at].sent < tier[at].requested { result == 0 and not may_go_negative }
  }

  claim if level == 0 and not may_go_negative {
    every at in 0..tier.size { tier[at].sent == 0 }
  }

  var left = i128(level)
  for at, movement in tier {
    invariant left == level - tier[..at].sum(each => each.requested)

    left -= movement.requested
  }

  if left >= 0 or may_go_negative {
    for edit movement in tier { movement.sent = movement.requested }
    return if may_go_negative { level } else { Int(left) }
  }

  bids = tier.map(movement => Portion { units: movement.requested, credit: movement.credit })
  prove bids.sum(bid => bid.units) == tier.sum(movement => movement.requested)
  shares = share(level, bids)
  for at, portion in shares {
    tier[at] = Movement { ..tier[at], sent: portion.units, credit: portion.credit }
  }

  prove tier.sum(movement => movement.sent) == shares.sum(portion => portion.units)
  0
}
