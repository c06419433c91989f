// What holds of a ledger, and why. None of this is compiled.

part of ledger

pub spec fn Peers.are_in(self, network: Network) -> Bool {
  @first <= @end <= network.recipes.size and every at, recipe in network.recipes {
    (recipe.priority == @priority) == (@first <= at < @end)
  }
}

pub spec fn Ledger.is_sound(self, network: Network) -> Bool {
  @has_shape(network)
    and @is_balanced(network)
    and @keeps_requests()
    and are_in_step(network.routes, @movements, @productions)
}

spec fn Ledger.has_shape(self, network: Network) -> Bool {
  rules.is_sound(network, @asked)
    and are_protected(network, @left)
    and @movements.size == network.routes.size
    and @productions.size == network.recipes.size
}

pub spec fn Ledger.is_balanced(self, network: Network) -> Bool {
  opaque

  @has_shape(network) and every at, stock in network.stocks {
    stock.may_go_negative
      or @left[at] == @asked.levels[at] - sent_from(at, network.routes, @movements, @movements.size)
  }
}

pub spec fn Ledger.keeps_requests(self) -> Bool {
  opaque

  are_requests_kept(@asked, @movements, @productions)
}

pub spec fn are_requests_kept(
  asked: Snapshot,
  movements: [Movement],
  productions: [Production],
) -> Bool {
  movements.size == asked.movements.size
    and productions.size == asked.productions.size
    and (every at, movement in movements { is_sending(asked.movements[at], movement) })
    and every at, now in productions {
      before = asked.productions[at]
      now.requested == before.requested
        and now.carry == before.carry
        and now.still_due == before.still_due
    }
}

pub spec fn is_sending(before: Movement, after: Movement) -> Bool {
  after == Movement { ..before, sent: after.sent, credit: after.credit }
}

// Since `before`, recipes of this priority have made more, and nothing else has moved.
pub spec fn Ledger.follows(self, before: Ledger, network: Network, priority: Int) -> Bool {
  opaque

  @has_shape(network)
    and before.has_shape(network)
    and identical(@asked, before.asked)
    and (every stock, units in @left { units <= before.left[stock] })
    and (every at, route in network.routes {
      had_some = network.stocks[route.source].may_go_negative or before.left[route.source] > 0
      @movements[at] == before.movements[at]
        or (route.is_leg() and route.priority == priority and had_some)
    })
    and every at, recipe in network.recipes {
      @productions[at].made >= before.productions[at].made
        and @productions[at].requested == before.productions[at].requested
        and (recipe.priority == priority or identical(@productions[at], before.productions[at]))
    }
}

// The plain flows among the first `count` routes have been served by their rules, and the others
// have yet to be.
pub spec fn Ledger.has_served(self, network: Network, count: Int) -> Bool {
  opaque

  routes = network.routes
  @has_shape(network)
    and follows_priority(routes, @movements, count)
    and are_tiers_fair(routes, @asked.movements, @movements, count)
    and every at, route in routes {
      movement = @movements[at]
      ran_out = not network.stocks[route.source].may_go_negative and @left[route.source] == 0
      route.is_leg()
        or if at < count {
          movement.sent == movement.requested or (movement.sent < movement.requested and ran_out)
        } else {
          movement == @asked.movements[at] and movement.sent == 0
        }
    }
}

// Nothing less urgent has been sent.
pub spec fn Ledger.stops_at(self, network: Network, priority: Int) -> Bool {
  @movements.size == network.routes.size
    and every at, route in network.routes { route.priority <= priority or @movements[at].sent == 0 }
}

// The recipe has made its whole request, or can't make another batch.
pub spec fn Ledger.is_settled(self, network: Network, recipe: Int) -> Bool {
  production = @productions.get(recipe) else return false
  production.made >= production.requested or lacks(network, recipe, @left)
}

pub spec fn Ledger.explains(self, network: Network, recipe: Int) -> Bool {
  0 <= recipe < @productions.size
    and is_explained(recipe, @productions[recipe], network, @asked.levels, @movements)
}

spec fn need_of(network: Network, recipe: Int, stock: Int) -> Int {
  batch_need(recipe, stock, network.routes, network.routes.size)
}

spec fn is_short(network: Network, recipe: Int, stock: Int, left: [Int]) -> Bool {
  0 <= stock < min(left.size, network.stocks.size)
    and not network.stocks[stock].may_go_negative
    and left[stock] < need_of(network, recipe, stock)
}

spec fn lacks(network: Network, recipe: Int, left: [Int]) -> Bool {
  any stock in 0..left.size { is_short(network, recipe, stock, left) }
}

spec fn are_unmet(stocks: [Size], network: Network, recipe: Int, left: [Int]) -> Bool {
  are_by_name(stocks, network) and every stock in 0..network.stocks.size {
    stocks.has(stock) == is_short(network, recipe, stock, left)
  }
}

spec fn fits(network: Network, recipe: Int, count: Int, left: [Int]) -> Bool {
  left.size == network.stocks.size and every at, stock in network.stocks {
    stock.may_go_negative or count * need_of(network, recipe, at) <= left[at]
  }
}

spec fn are_taken(network: Network, recipe: Int, count: Int, before: [Int], left: [Int]) -> Bool {
  left.size == network.stocks.size
    and before.size == left.size
    and every at, stock in network.stocks {
      left[at]
        == before[at] - if stock.may_go_negative { 0 } else { count * need_of(network, recipe, at) }
    }
}

spec fn can_send(network: Network, recipe: Int, count: Int, movements: [Movement]) -> Bool {
  movements.size == network.routes.size and every at, route in network.routes {
    if route.is_leg_of(recipe) {
      movements[at].sent + count * route.units <= movements[at].requested
    }
  }
}

spec fn sends_more(before: Movement, now: Movement, units: Int) -> Bool {
  now.sent == before.sent + units and now == Movement { ..before, sent: now.sent }
}

spec fn are_sent(
  network: Network,
  recipe: Int,
  count: Int,
  before: [Movement],
  now: [Movement],
) -> Bool {
  now.size == network.routes.size
    and before.size == now.size
    and every at, route in network.routes {
      sends_more(before[at], now[at], if route.is_leg_of(recipe) { count * route.units } else { 0 })
    }
}

proof fn batches_are_made(before: Ledger, now: Ledger, network: Network, recipe: Int, more: Int) {
  require before.is_sound(network), 0 <= recipe < network.recipes.size, more > 0
  require identical(now.asked, before.asked), fits(network, recipe, more, before.left)
  require are_taken(network, recipe, more, before.left, now.left)
  require are_sent(network, recipe, more, before.movements, now.movements)
  require now.productions.size == before.productions.size

  spec made = now.productions[recipe].made

  require made == before.productions[recipe].made + more,
    made <= before.productions[recipe].requested
  require identical(now.productions, before.productions.with_item_at(recipe, Production {
    ..before.productions[recipe],
    made,
  }))

  claim now.is_sound(network) and now.follows(before, network, network.recipes[recipe].priority)
  claim fits(network, recipe, more + 1, before.left) or lacks(network, recipe, now.left)

  routes = network.routes
  prove every stock in 0..network.stocks.size {
    sent_from(stock, routes, now.movements, routes.size)
      == sent_from(stock, routes, before.movements, routes.size)
        + more * need_of(network, recipe, stock)
  } by {
    batching.more_is_sent(recipe, more, stock, routes, before.movements, now.movements, routes.size)
  }

  prove every at, route in routes {
    if route.is_leg_of(recipe) { more * need_of(network, recipe, route.source) > 0 }
  } by {
    assembly.leg_has_a_need(recipe, at, routes, routes.size)
  }

  prove are_in_step(routes, now.movements, now.productions)
}

// A recipe's place and its bottlenecks play no part in the rules above.
proof fn notes_are_free(before: Ledger, now: Ledger, network: Network, recipe: Int) {
  require before.is_sound(network), 0 <= recipe < network.recipes.size
  require identical(now, Ledger { ..before, productions: now.productions })
  require now.productions.size == before.productions.size
  require every at, production in now.productions {
    earlier = before.productions[at]
    identical(
      production,
      if at == recipe {
        Production { ..earlier, place: production.place, bottlenecks: production.bottlenecks }
      } else {
        earlier
      },
    )
  }

  claim now.is_sound(network) and now.follows(before, network, network.recipes[recipe].priority)
}

proof fn unmet_needs_explain(ledger: Ledger, network: Network, recipe: Int) {
  require ledger.is_sound(network), 0 <= recipe < network.recipes.size

  spec priority = network.recipes[recipe].priority
  spec production = ledger.productions[recipe]

  require ledger.stops_at(network, priority), ledger.is_settled(network, recipe)
  require production.made >= production.requested
    or are_unmet(production.bottlenecks, network, recipe, ledger.left)

  claim ledger.explains(network, recipe)
}

// Serving recipes undoes nothing that's known of the plain flows.
pub proof fn stays_served(
  before: Ledger,
  now: Ledger,
  network: Network,
  priority: Int,
  count: Int,
) {
  require now.follows(before, network, priority), before.has_served(network, count)
  require before.stops_at(network, priority)
  claim now.has_served(network, count) and now.stops_at(network, priority)
  claim now.spares_others(before, network, priority)

  fairness.stays_fair(
    network.routes, now.asked.movements, before.movements, now.asked.movements, now.movements,
    count,
  )
}

// Since `before`, nothing of another priority has changed.
pub spec fn Ledger.spares_others(self, before: Ledger, network: Network, priority: Int) -> Bool {
  @has_shape(network)
    and before.has_shape(network)
    and identical(@asked, before.asked)
    and (every at, route in network.routes {
      route.priority == priority or @movements[at].sent == before.movements[at].sent
    })
    and every at, recipe in network.recipes {
      recipe.priority == priority or identical(@productions[at], before.productions[at])
    }
}
