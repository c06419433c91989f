// The terms in which it's claimed how recipes are served. None of this is compiled.

import ../assembly { batch_need }
import ../network { Network, Route }
import ../snapshot { Movement, Production, Snapshot }
import ./covering { Opening, request_in_step }
import ./rules { is_rationed, sent_from }

// A recipe makes no more than it requested, and each of its legs sends just those batches.
pub spec fn are_in_step(routes: [Route], movements: [Movement], productions: [Production]) -> Bool {
  opaque

  request_in_step(routes, movements, productions)
    and (every production in productions { production.made <= production.requested })
    and every at, route in routes {
      if route.pace is :recipe(recipe) {
        movements[at].sent == productions[recipe].made * route.units
      }
    }
}

// What those among the first `count` routes with this priority, or a more urgent one, took out of a
// stock.
pub spec fn sent_up_to(
  priority: Int,
  stock: Int,
  routes: [Route],
  movements: [Movement],
  count: Int,
) -> Int {
  if not 0 < count <= min(routes.size, movements.size) { return 0 }
  route = routes[count - 1]
  last = if route.source == stock and route.priority <= priority {
    movements[count - 1].sent
  } else {
    0
  }

  sent_up_to(priority, stock, routes, movements, count - 1) + last
}

// The stock is protected, and had too little for another batch once the recipe's priority was
// served. `levels` are those with which the period opened.
pub spec fn is_bottleneck(
  stock: Int,
  recipe: Int,
  network: Network,
  levels: [Int],
  movements: [Movement],
) -> Bool {
  routes = network.routes
  priority = network.recipes.get(recipe)?.priority else return false
  0 <= stock < min(levels.size, network.stocks.size)
    and not network.stocks[stock].may_go_negative
    and levels[stock] - sent_up_to(priority, stock, routes, movements, routes.size)
      < batch_need(recipe, stock, routes, routes.size)
}

// If the recipe was held back, it has a bottleneck, and lists them all in the order of their names.
pub spec fn is_explained(
  recipe: Int,
  production: Production,
  network: Network,
  levels: [Int],
  movements: [Movement],
) -> Bool {
  opaque

  listed = production.bottlenecks
  if production.made >= production.requested { return true }
  listed.size > 0 and are_by_name(listed, network) and every stock in 0..network.stocks.size {
    listed.has(stock) == is_bottleneck(stock, recipe, network, levels, movements)
  }
}

pub spec fn are_by_name(stocks: [Size], network: Network) -> Bool {
  (every stock in stocks { stock < network.stocks.size }) and every later in 0..stocks.size {
    every at in 0..later {
      network.stocks[stocks[at]].name < network.stocks[stocks[later]].name
    }
  }
}

pub spec fn are_recipes_served(network: Network, levels: [Int], next: Snapshot) -> Bool {
  next.productions.size == network.recipes.size
    and are_in_step(network.routes, next.movements, next.productions)
    and every at, production in next.productions {
      is_explained(at, production, network, levels, next.movements)
    }
}

// A stock that covers a leg has enough for all that its recipe requests.
pub proof fn covered_source_is_no_bottleneck(
  opening: Opening,
  next: Snapshot,
  recipe: Int,
  leg: Int,
) {
  spec network = opening.network
  spec routes = network.routes

  require opening.leads_to(next.movements),
    is_rationed(network, opening.last.levels, next.movements)
  require are_in_step(routes, next.movements, next.productions)
  require opening.covers(leg), routes[leg].is_leg_of(recipe), recipe < next.productions.size
  require next.productions[recipe].made < next.productions[recipe].requested

  spec stock = routes[leg].source
  claim not is_bottleneck(stock, recipe, network, opening.last.levels, next.movements)

  // All that's as urgent is covered too, so those requests fit, and the batch that's short is
  // among them.
  priority = routes[leg].priority
  prove every at, route in routes {
    if route.source == stock and route.priority <= priority { opening.covers(at) }
  }

  legs_are_short(recipe, routes, next.movements, next.productions)
}

// The rest of this file only serves the proofs.

pub proof fn more_is_sent(
  recipe: Int,
  more: Int,
  stock: Int,
  routes: [Route],
  before: [Movement],
  now: [Movement],
  count: Int,
) {
  require before.size == routes.size, now.size == routes.size, 0 <= count <= routes.size
  require every at, route in routes {
    now[at].sent == before[at].sent + if route.is_leg_of(recipe) { more * route.units } else { 0 }
  }

  claim sent_from(stock, routes, now, count)
    == sent_from(stock, routes, before, count) + more * batch_need(recipe, stock, routes, count)

  if count > 0 {
    more_is_sent(recipe, more, stock, routes, before, now, count - 1)
  }
}

pub proof fn stays_in_step(
  routes: [Route],
  a: [Movement],
  made: [Production],
  b: [Movement],
  other: [Production],
) {
  require are_in_step(routes, a, made),
    a.size == routes.size,
    b.size == a.size,
    other.size == made.size
  require every at, route in routes {
    not route.is_leg() or (a[at].requested == b[at].requested and a[at].sent == b[at].sent)
  }

  require every at in 0..made.size {
    made[at].requested == other[at].requested and made[at].made == other[at].made
  }

  claim are_in_step(routes, b, other)
}

pub proof fn stays_explained(
  recipe: Int,
  production: Production,
  network: Network,
  levels: [Int],
  a: [Movement],
  b: [Movement],
) {
  spec routes = network.routes

  require is_explained(recipe, production, network, levels, a), 0 <= recipe < network.recipes.size

  spec priority = network.recipes[recipe].priority

  require agree_up_to(priority, routes, a, b)

  claim is_explained(recipe, production, network, levels, b)
}

spec fn agree_up_to(priority: Int, routes: [Route], a: [Movement], b: [Movement]) -> Bool {
  a.size == routes.size
    and b.size == routes.size
    and every at, route in routes { route.priority > priority or a[at].sent == b[at].sent }
}

pub spec fn are_a_batch_short(recipe: Int, routes: [Route], movements: [Movement]) -> Bool {
  movements.size == routes.size and every at, route in routes {
    if route.is_leg_of(recipe) { movements[at].sent + route.units <= movements[at].requested }
  }
}

pub proof fn legs_are_short(
  recipe: Int,
  routes: [Route],
  movements: [Movement],
  productions: [Production],
) {
  require are_in_step(routes, movements, productions), 0 <= recipe < productions.size
  require productions[recipe].made < productions[recipe].requested
  claim are_a_batch_short(recipe, routes, movements)
}

pub proof fn bottleneck_is_a_source(
  stock: Int,
  recipe: Int,
  network: Network,
  levels: [Int],
  movements: [Movement],
) {
  require is_bottleneck(stock, recipe, network, levels, movements),
    is_rationed(network, levels, movements)
  claim any route in network.routes { route.is_leg_of(recipe) and route.source == stock }
}
