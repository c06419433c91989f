// What holds from one priority or tier to the next, and why. None of this is compiled.

part of sending

pub spec fn is_unserved(network: Network, asked: Snapshot) -> Bool {
  is_sound(network, asked)
    and request_in_step(network.routes, asked.movements, asked.productions)
    and (every movement in asked.movements { movement.sent == 0 })
    and every production in asked.productions { production.made == 0 }
}

// All that's more urgent than route `first` has been served, and nothing else has.
spec fn has_reached(ledger: Ledger, network: Network, first: Int) -> Bool {
  opaque

  ledger.is_sound(network)
    and ledger.has_served(network, first)
    and (every at, route in network.routes {
      if at < first {
        is_past(network, first, route.priority)
      } else {
        ledger.movements[at].sent == 0
      }
    })
    and every at, recipe in network.recipes {
      if is_past(network, first, recipe.priority) { ledger.explains(network, at) }
    }
}

spec fn is_past(network: Network, first: Int, priority: Int) -> Bool {
  not 0 <= first < network.routes.size or priority < network.routes[first].priority
}

proof fn serving_starts(ledger: Ledger, network: Network) {
  require is_unserved(network, ledger.asked)
  require identical(ledger.asked, Snapshot {
    ..ledger.asked,
    levels: ledger.left,
    movements: ledger.movements,
    productions: ledger.productions,
  })

  claim has_reached(ledger, network, 0)

  recipes_have_routes(network)
}

proof fn recipes_have_routes(network: Network) {
  claim every at, recipe in network.recipes {
    any route in network.routes { route.priority == recipe.priority }
  } by {
    unfold assembly.lists_legs(recipe.legs, at, network.routes)
    prove network.routes[recipe.legs[0]].priority == recipe.priority
  }
}

proof fn priority_ends(
  before: Ledger,
  now: Ledger,
  network: Network,
  first: Int,
  end: Int,
  peers: Peers,
) {
  require has_reached(before, network, first), network.is_priority(first, end)
  require peers.are_in(network), peers.priority == network.routes[first].priority
  require now.is_sound(network), now.has_served(network, end)
  require now.spares_others(before, network, peers.priority)
  require every recipe in peers.first..peers.end { now.explains(network, recipe) }
  claim has_reached(now, network, end)

  prove every at, recipe in network.recipes {
    if recipe.priority < peers.priority { now.explains(network, at) }
  } by {
    batching.stays_explained(
      at,
      now.productions[at],
      network,
      now.asked.levels,
      before.movements,
      now.movements,
    )
  }

  recipes_have_routes(network)
}

proof fn serving_ends(ledger: Ledger, network: Network) {
  spec routes = network.routes
  spec asked = ledger.asked

  require has_reached(ledger, network, routes.size)

  claim are_requests_kept(asked, ledger.movements, ledger.productions)
  claim is_rationed(network, asked.levels, ledger.movements)
  claim are_tiers_fair(routes, asked.movements, ledger.movements, routes.size)
  claim are_in_step(routes, ledger.movements, ledger.productions)
  claim every recipe in 0..network.recipes.size { ledger.explains(network, recipe) }
}

// Since `before`, `serve` has been given this tier of plain flows.
spec fn serves_tier(before: Ledger, now: Ledger, network: Network, first: Int, end: Int) -> Bool {
  routes = network.routes
  if not (is_tier(routes, first, end) and before.is_sound(network)) { return false }
  if now.left.size != before.left.size or now.movements.size != routes.size { return false }

  source = routes[first].source
  is_protected = not network.stocks[source].may_go_negative
  given = now.movements[first..end].sum(movement => movement.sent)
  not routes[first].is_leg()
    and identical(now, Ledger { ..before, left: now.left, movements: now.movements })
    and is_fair(before.movements[first..end], now.movements[first..end])
    and (not is_protected or 0 <= now.left[source] == before.left[source] - given)
    and (every stock, units in now.left { stock == source or units == before.left[stock] })
    and every at, movement in now.movements {
      if first <= at < end {
        is_sending(before.movements[at], movement)
          and movement.sent <= movement.requested
          and (movement.sent == movement.requested or (is_protected and now.left[source] == 0))
          and (movement.sent == 0 or not is_protected or before.left[source] > 0)
      } else {
        movement == before.movements[at]
      }
    }
}

proof fn tier_keeps_count(before: Ledger, now: Ledger, network: Network, first: Int, end: Int) {
  require serves_tier(before, now, network, first, end), before.has_served(network, first)
  claim now.is_sound(network)

  routes = network.routes

  prove every at, stock in network.stocks {
    stock.may_go_negative
      or now.left[at] == now.asked.levels[at] - sent_from(at, routes, now.movements, routes.size)
  } by {
    rules.tier_sent(at, routes, before.movements, now.movements, first, end, routes.size)
  }

  prove now.keeps_requests()
}

proof fn tier_is_served(before: Ledger, now: Ledger, network: Network, first: Int, end: Int) {
  require serves_tier(before, now, network, first, end), before.has_served(network, first)
  require before.stops_at(network, network.routes[first].priority)
  claim now.has_served(network, end)

  routes = network.routes
  asked = now.asked.movements
  fairness.one_more_tier(routes, asked, now.movements, first, end)
}
