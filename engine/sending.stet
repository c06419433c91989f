// The second stage of a period, which decides what each flow sends.

part claims/sending_proofs

import ./assembly
import ./ledger as ledgers { Ledger, Peers, are_requests_kept, is_sending }
import ./network { Network, Route, are_rivals, are_rivals_together }
import ./rationing { Portion, share }
import ./scarcity { share_out }
import ./snapshot { Movement, Snapshot }
import ./claims/batching { are_in_step, are_recipes_served }
import ./claims/covering { request_in_step }
import ./claims/fairness { are_tiers_fair, is_fair, is_tier }
import ./claims/rules { is_rationed, is_sound, sent_from }

// `asked` has the period's requests, and the levels with which it opened.
pub fn send(network: Network, take asked: Snapshot) -> Snapshot {
  spec routes = network.routes
  proved require is_unserved(network, asked)
  claim result.levels == (old asked).levels
  claim are_requests_kept(old asked, result.movements, result.productions)
  claim is_rationed(network, result.levels, result.movements)
  claim are_tiers_fair(routes, (old asked).movements, result.movements, routes.size)
  claim are_recipes_served(network, result.levels, result)

  Snapshot { levels, movements, productions, due_in: _ } = take asked
  var ledger = Ledger { left: levels, movements, productions, asked: proof_only(old asked) }
  proof serving_starts(ledger, network)
  var first: Size = 0
  while first < network.routes.size {
    // Each pass leaves one more priority served by the rules, and the less urgent untouched.
    invariant first <= routes.size and has_reached(ledger, network, first)

    first = serve_priority(network, first, edit ledger)
  }

  proof serving_ends(ledger, network)
  Snapshot { levels, movements: ledger.movements, productions: ledger.productions }
}

// Serves the priority that starts at route `first`, and returns where the next starts. Its recipes
// make their shares, then its plain flows are served, and then short recipes take turns at the
// rest.
fn serve_priority(network: Network, first: Size, edit ledger: Ledger) -> Size {
  require first < network.routes.size
  proved require has_reached(ledger, network, first)
  claim first < result <= network.routes.size and has_reached(ledger, network, result)
  claim identical(ledger.asked, (old ledger).asked)

  priority = network.routes[first].priority
  end = network.priority_end(first)
  peers = Peers(network, priority)

  if peers.first == peers.end {
    serve_plain(network, first, end, edit ledger)
    proof priority_ends(old ledger, ledger, network, first, end, peers)
    return end
  }

  share_out(network, first, end, edit ledger)
  proof ledgers.stays_served(old ledger, ledger, network, priority, first)

  serve_plain(network, first, end, edit ledger)
  spec served = ledger

  ledger.top_up(network, peers)
  proof ledgers.stays_served(served, ledger, network, priority, end)

  ledger.note_bottlenecks(network, peers)
  proof priority_ends(old ledger, ledger, network, first, end, peers)
  end
}

// Serves the plain flows among the routes from `start` to `stop`, which are those of a priority.
fn serve_plain(network: Network, start: Size, stop: Size, edit ledger: Ledger) {
  spec routes = network.routes
  proved require network.is_priority(start, stop)
    and ledger.stops_at(network, routes[start].priority)
  proved require ledger.is_sound(network) and ledger.has_served(network, start)
  claim ledger.is_sound(network) and ledger.has_served(network, stop)
  claim ledger.spares_others(old ledger, network, routes[start].priority)

  var first = start
  while first < stop {
    invariant start <= first <= stop and is_between_tiers(routes, first)

    end = tier_end(network.routes, first)
    serve_tier(network, first, end, edit ledger)
    first = end
  }
}

fn serve_tier(network: Network, first: Size, end: Size, edit ledger: Ledger) {
  spec routes = network.routes
  proved require is_tier(routes, first, end) and ledger.stops_at(network, routes[first].priority)
  proved require ledger.is_sound(network) and ledger.has_served(network, first)
  claim ledger.is_sound(network) and ledger.has_served(network, end)
  claim ledger.spares_others(old ledger, network, routes[first].priority)

  route = network.routes[first]
  if route.is_leg() { return }

  may_go_negative = network.stocks[route.source].may_go_negative
  ledger.left[route.source] =
    serve(ledger.left[route.source], may_go_negative, edit ledger.movements[first..end])
  proof tier_keeps_count(old ledger, ledger, network, first, end)
  proof tier_is_served(old ledger, ledger, network, first, end)
}

// A tier is a run of routes that draw on the same stock with the same priority, and are all plain
// or all legs.
fn tier_end(routes: [Route], first: Size) -> Size {
  require first < routes.size
  proved require are_rivals_together(routes) and is_between_tiers(routes, first)
  claim first < result <= routes.size
  claim is_tier(routes, first, result) and is_between_tiers(routes, result)

  for at in first + 1..routes.size {
    if routes[at].source != routes[first].source
        or routes[at].priority != routes[first].priority
        or routes[at].is_leg() != routes[first].is_leg() {
      return at
    }
  }

  routes.size
}

spec fn is_between_tiers(routes: [Route], at: Int) -> Bool {
  not (0 < at < routes.size and are_rivals(routes[at - 1], routes[at]))
}

// Decides what each flow of a tier sends. Returns what's left of `level`, which only counts if the
// stock is protected.
fn serve(level: Int, may_go_negative: Bool, edit tier: [Movement]) -> Int {
  proved require may_go_negative or level >= 0
  claim is_fair(old tier, tier)
  claim every at in 0..tier.size {
    tier[at].sent <= tier[at].requested and is_sending((old tier)[at], tier[at])
  }

  claim may_go_negative or 0 <= result == level - tier.sum(movement => movement.sent)
  claim every at in 0..tier.size {
    if tier[at].sent < tier[at].requested { result == 0 and not may_go_negative }
  }

  claim if level == 0 and not may_go_negative {
    every at in 0..tier.size { tier[at].sent == 0 }
  }

  var left = i128(level)
  for at, movement in tier {
    invariant left == level - tier[..at].sum(each => each.requested)

    left -= movement.requested
  }

  if left >= 0 or may_go_negative {
    for edit movement in tier { movement.sent = movement.requested }
    return if may_go_negative { level } else { Int(left) }
  }

  bids = tier.map(movement => Portion { units: movement.requested, credit: movement.credit })
  prove bids.sum(bid => bid.units) == tier.sum(movement => movement.requested)
  shares = share(level, bids)
  for at, portion in shares {
    tier[at] = Movement { ..tier[at], sent: portion.units, credit: portion.credit }
  }

  prove tier.sum(movement => movement.sent) == shares.sum(portion => portion.units)
  0
}
