// How recipes are served, in terms of what the host declared.

part of stockflow

// Every plain flow and every leg is among the flows that the other rules speak of.
pub proof fn every_flow_is_listed(definition: Definition) {
  spec listed = transfers_of(definition)
  claim every at, flow in definition.flows { identical(listed.get(at), listing.as_plain(flow)) }
  claim every at, recipe in definition.recipes {
    every leg_at, leg in recipe.legs {
      identical(
        listed[listing.position_of_leg(definition, at, leg_at)],
        listing.as_leg(leg, recipe),
      )
    }
  }
}

// A recipe's legs always send the same whole number of batches.
pub proof fn legs_move_together(
  model: Model,
  definition: Definition,
  at: Int,
  leg_at: Int,
  period: Int,
) {
  require model.is_built_from(definition), 0 <= period < model.computed()
  require 0 <= at < definition.recipes.size, 0 <= leg_at < definition.recipes[at].legs.size

  spec leg = definition.recipes[at].legs[leg_at]
  spec batches = model.production(definition.recipes[at].name, period)
  spec now = model.movement(leg.name, period)
  claim now.requested == batches.requested * leg.units and now.sent == batches.made * leg.units
  claim batches.made <= batches.requested

  next = model.history[period + 1]
  route = route_of(model, definition, listing.position_of_leg(definition, at, leg_at))
  prove model.network.routes[route].is_leg_of(recipe_of(model, definition, at))
  unfold batching.are_in_step(model.network.routes, next.movements, next.productions)
}

// What the flows with this priority, or a more urgent one, took out of a stock.
spec fn Model.outflow_up_to(
  self,
  flows: [Transfer],
  priority: Int,
  stock: Str,
  period: Int,
) -> Int {
  flows.sum(flow => if flow.source == stock and flow.priority <= priority {
    @movement(flow.name, period).sent
  } else {
    0
  })
}

// A recipe is held back only if it has a bottleneck. Each is a stock, and they're in name order.
pub proof fn held_back_recipe_has_a_bottleneck(
  model: Model,
  definition: Definition,
  at: Int,
  period: Int,
) {
  require model.is_built_from(definition), 0 <= period < model.computed()
  require 0 <= at < definition.recipes.size

  spec name = definition.recipes[at].name

  require model.production(name, period).made < model.production(name, period).requested

  spec listed = model.bottlenecks(name, period)
  claim listed.size > 0
  claim every i in 1..listed.size { listed[i - 1] < listed[i] }
  claim every bottleneck in listed { definition.stocks.any(stock => stock.name == bottleneck) }

  bottlenecks_are_stocks(model, recipe_of(model, definition, at), period)
}

// They're just the protected stocks that had too little for another batch, once the recipe's
// priority was served.
pub proof fn bottlenecks_are_exact(
  model: Model,
  definition: Definition,
  at: Int,
  stock_at: Int,
  period: Int,
) {
  require model.is_built_from(definition), 0 <= period < model.computed()
  require 0 <= at < definition.recipes.size, 0 <= stock_at < definition.stocks.size

  spec recipe = definition.recipes[at]
  spec now = model.production(recipe.name, period)

  require now.made < now.requested

  spec stock = definition.stocks[stock_at]
  spec left = model.level_after(stock.name, period)
    - model.outflow_up_to(transfers_of(definition), recipe.priority, stock.name, period)
  claim model.bottlenecks(recipe.name, period).has(stock.name)
    == (not stock.may_go_negative and left < listing.declared_need(recipe, stock.name))

  built = recipe_of(model, definition, at)
  flows = model.network.flows
  bottlenecks_are_stocks(model, built, period)
  bottleneck_by_name(model, definition, recipe.name, stock_at, period)
  usage_by_name(model, definition, at, stock_at, period, flows.size)
  outflow_ignores_order(model, flows, transfers_of(definition), recipe.priority, stock.name, period)
  need_by_name(model, definition, at, stock_at)
}

// However the rates are rounded, a recipe is never held back while its protected sources cover it.
pub proof fn covered_recipe_is_never_held_back(
  model: Model,
  definition: Definition,
  at: Int,
  period: Int,
) {
  require model.is_built_from(definition), 0 <= period < model.computed()
  require 0 <= at < definition.recipes.size

  spec recipe = definition.recipes[at]

  require every leg in recipe.legs {
    not is_protected(definition, leg.source)
      or model.covers(definition, listing.as_leg(leg, recipe), period)
  }

  spec now = model.production(recipe.name, period)
  claim now.made >= now.requested

  if now.made < now.requested {
    built = recipe_of(model, definition, at)
    bottlenecks_are_stocks(model, built, period)
    bottleneck_is_not_covered(model, definition, at, now.bottlenecks[0], period)
  }
}

// The rest of this file only serves those proofs.

spec fn Model.is_bottleneck(self, stock: Int, recipe: Int, period: Int) -> Bool {
  0 <= period < @computed()
    and batching.is_bottleneck(
      stock,
      recipe,
      @network,
      @history[period].levels,
      @history[period + 1].movements,
    )
}

proof fn bottlenecks_are_stocks(model: Model, recipe: Int, period: Int) {
  require 0 <= recipe < model.network.recipes.size, 0 <= period < model.computed()

  spec next = model.history[period + 1]
  spec now = next.productions[recipe]
  claim if now.made < now.requested {
    now.bottlenecks.size > 0
      and batching.are_by_name(now.bottlenecks, model.network)
      and every stock in 0..model.network.stocks.size {
        now.bottlenecks.has(stock) == model.is_bottleneck(stock, recipe, period)
      }
  }
}

proof fn bottleneck_by_name(
  model: Model,
  definition: Definition,
  recipe: Str,
  stock: Int,
  period: Int,
) {
  require model.is_built_from(definition), 0 <= stock < definition.stocks.size

  spec listed = model.production(recipe, period).bottlenecks

  require every each in listed { each < definition.stocks.size }

  claim model.bottlenecks(recipe, period).has(definition.stocks[stock].name) == listed.has(stock)
}

proof fn bottleneck_is_not_covered(
  model: Model,
  definition: Definition,
  at: Int,
  stock: Int,
  period: Int,
) {
  require model.is_built_from(definition), 0 <= at < definition.recipes.size

  spec recipe = definition.recipes[at]
  spec built = recipe_of(model, definition, at)

  require model.is_bottleneck(stock, built, period)
  require model.production(recipe.name, period).made
    < model.production(recipe.name, period).requested

  spec name = definition.stocks[stock].name
  claim is_protected(definition, name) and any leg in recipe.legs { leg.source == name }
  claim model.demand(definition, transfers_of(definition), name, recipe.priority, period)
    > model.level_after(name, period) * billion + billion / 1_000_000

  routes = model.network.routes
  next = model.history[period + 1]
  batching.bottleneck_is_a_source(
    stock,
    built,
    model.network,
    model.history[period].levels,
    next.movements,
  )
  if routes.find_where(route => route.is_leg_of(built) and route.source == stock) is some(leg) {
    period_by_name(model, definition, period)
    if model.opening(period).covers(leg) {
      batching.covered_source_is_no_bottleneck(model.opening(period), next, built, leg)
    }

    covers_by_name(model, definition, leg, period)
    route_by_name(model, definition, leg, stock, period)
    assembly.leg_has_a_need(built, leg, routes, routes.size)
    need_by_name(model, definition, at, stock)
  }
}

proof fn usage_by_name(
  model: Model,
  definition: Definition,
  at: Int,
  stock: Int,
  period: Int,
  count: Int,
) {
  require model.is_built_from(definition), 0 <= period < model.computed()
  require 0 <= at < definition.recipes.size, 0 <= stock < definition.stocks.size
  require 0 <= count <= model.network.routes.size

  spec priority = definition.recipes[at].priority
  spec movements = model.history[period + 1].movements
  claim model.outflow_up_to(
    model.network.flows[..count],
    priority,
    definition.stocks[stock].name,
    period,
  ) == batching.sent_up_to(priority, stock, model.network.routes, movements, count)

  if count > 0 {
    usage_by_name(model, definition, at, stock, period, count - 1)
    route_by_name(model, definition, count - 1, stock, period)
  }
}

proof fn outflow_ignores_order(
  model: Model,
  a: [Transfer],
  b: [Transfer],
  priority: Int,
  stock: Str,
  period: Int,
) {
  require is_permutation(a, b)
  claim model.outflow_up_to(a, priority, stock, period)
    == model.outflow_up_to(b, priority, stock, period)
}

proof fn need_by_name(model: Model, definition: Definition, at: Int, stock: Int) {
  require model.is_built_from(definition)
  require 0 <= at < definition.recipes.size, 0 <= stock < definition.stocks.size

  spec routes = model.network.routes
  spec name = definition.stocks[stock].name
  claim batch_need(recipe_of(model, definition, at), stock, routes, routes.size)
    == listing.declared_need(definition.recipes[at], name)

  first_needs_by_name(model, definition, recipe_of(model, definition, at), stock, routes.size)
  recipe_names_differ(model, definition)
  listing.need_is_as_declared(definition, model.network.flows, at, name)
}

proof fn recipe_names_differ(model: Model, definition: Definition) {
  require model.is_built_from(definition)
  claim definition.recipes.all_distinct(recipe => recipe.name)

  prove model.network.headers.all_distinct(header => header.name)

  permutation_distinct(model.network.headers, listing.headers_of(definition), header => header.name)
}

proof fn first_needs_by_name(
  model: Model,
  definition: Definition,
  recipe: Int,
  stock: Int,
  count: Int,
) {
  require model.is_built_from(definition), 0 <= count <= model.network.routes.size
  require 0 <= recipe < model.network.recipes.size, 0 <= stock < definition.stocks.size

  spec routes = model.network.routes
  spec flows = model.network.flows
  spec name = model.network.headers[recipe].name
  claim batch_need(recipe, stock, routes, count)
    == listing.need_in(flows[..count], name, definition.stocks[stock].name)

  if count > 0 {
    first_needs_by_name(model, definition, recipe, stock, count - 1)
    prove (flows[count - 1].recipe == name) == routes[count - 1].is_leg_of(recipe)
    prove (flows[count - 1].source == definition.stocks[stock].name)
      == (routes[count - 1].source == stock)
  }
}
