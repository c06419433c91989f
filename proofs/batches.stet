// How recipes request their batches, in terms of what the host declared.

part of stockflow

// What a recipe asked for in the first `count` periods.
spec fn Model.total_batches(self, recipe: Recipe, count: Int) -> Int {
  range_list(0, count).sum(period => @production(recipe.name, period).requested)
}

// The total of its rates in those periods, in billionths of a batch.
spec fn Model.total_batch_rate(self, recipe: Recipe, count: Int) -> Int {
  range_list(0, count).sum(period => @counted(recipe.rate, period))
}

// A recipe's requests, and the batches that are put off and still due, add up to the total of its
// declared rate, rounded half up. No period is computed in which that rate is an error, or is 2^63
// or more.
pub proof fn recipe_asks_for_its_declared_rate(
  model: Model,
  definition: Definition,
  at: Int,
  count: Int,
) {
  require model.is_built_from(definition), 0 <= at < definition.recipes.size
  require 0 <= count <= model.computed()

  spec recipe = definition.recipes[at]
  claim model.total_batches(recipe, count) + model.production(recipe.name, count - 1).still_due
    == (model.total_batch_rate(recipe, count) + billion / 2) / billion
  claim count == 0 or (model.value(recipe.rate, count - 1) is some(rate) and is_countable(rate))

  batch_carry_is_what_is_left(model, definition, at, count)
  if count > 0 { batch_request_by_name(model, definition, at, count - 1) }
}

// Nor is one computed in which that rate, rounded up and times a leg's units, is 2^63 or more.
pub proof fn legs_can_count_their_units(
  model: Model,
  definition: Definition,
  at: Int,
  leg_at: Int,
  period: Int,
) {
  require model.is_built_from(definition), 0 <= period < model.computed()
  require 0 <= at < definition.recipes.size, 0 <= leg_at < definition.recipes[at].legs.size

  spec recipe = definition.recipes[at]
  spec rounded_up = (model.counted(recipe.rate, period) + billion - 1) / billion
  claim rounded_up * recipe.legs[leg_at].units < 1 << 63

  route = route_of(model, definition, listing.position_of_leg(definition, at, leg_at))
  prove model.network.routes[route].is_leg_of(recipe_of(model, definition, at))
  prove rules.can_count_batches(
    model.network,
    inputs_in(period, model.inputs),
    model.history[..period + 1],
  )
}

// A recipe's rates up to and including this period's, less its earlier requests.
spec fn Model.batches_due(self, recipe: Recipe, period: Int) -> Int {
  opaque

  @total_batch_rate(recipe, period + 1) - @total_batches(recipe, period) * billion
}

// What it requests if nothing is put off.
spec fn Model.batches_wanted(self, recipe: Recipe, period: Int) -> Int {
  full_request(@batches_due(recipe, period), @counted(recipe.rate, period))
}

// First goes the request that's furthest above what's due, then the less urgent, and then the name
// that sorts last.
spec fn Model.goes_first(self, recipe: Recipe, other: Recipe, period: Int) -> Bool {
  opaque

  above = @batches_wanted(recipe, period) * billion - @batches_due(recipe, period)
  other_above = @batches_wanted(other, period) * billion - @batches_due(other, period)
  if above != other_above { return above > other_above }
  if recipe.priority != other.priority { return recipe.priority > other.priority }
  recipe.name > other.name
}

// What a flow requests when a recipe's turn comes. No plain flow has had its own, and nor has any
// recipe that doesn't go first.
spec fn Model.request_in_turn(
  self,
  definition: Definition,
  turn: Recipe,
  flow: Transfer,
  period: Int,
) -> Int {
  opaque

  at = find_recipe(definition, flow) else return @wanted(definition, flow, period)
  recipe = definition.recipes[at]
  if not @goes_first(recipe, turn, period) { return @batches_wanted(recipe, period) * flow.units }
  @production(recipe.name, period).requested * flow.units
}

// What those of `flows` that a stock covers then ask of it.
spec fn Model.covered_in_turn(
  self,
  definition: Definition,
  turn: Recipe,
  flows: [Transfer],
  stock: Str,
  period: Int,
) -> Int {
  flows.sum(flow => if flow.source == stock and @covers(definition, flow, period) {
    @request_in_turn(definition, turn, flow, period)
  } else {
    0
  })
}

// This is a covered leg of the recipe, and in the recipe's turn its source has an excess.
spec fn Model.meets_excess(
  self,
  definition: Definition,
  recipe: Recipe,
  flow: Transfer,
  period: Int,
) -> Bool {
  opaque

  flow.recipe == recipe.name
    and is_protected(definition, flow.source)
    and @covers(definition, flow, period)
    and @covered_in_turn(definition, recipe, transfers_of(definition), flow.source, period)
      > @level_after(flow.source, period)
}

// The recipe wants more than its rate, isn't overdue, and has a leg that meets an excess.
spec fn Model.puts_off_batch(self, definition: Definition, recipe: Recipe, period: Int) -> Bool {
  opaque

  @batches_wanted(recipe, period) * billion > @counted(recipe.rate, period)
    and not @is_overdue(recipe, period)
    and any flow in transfers_of(definition) { @meets_excess(definition, recipe, flow, period) }
}

// A recipe requests what's due, rounded half up, but no more than its rate rounded up. It's one
// batch less just if that's put off for an excess, or waits.
pub proof fn batches_are_put_off_in_turn(
  model: Model,
  definition: Definition,
  at: Int,
  period: Int,
) {
  require model.is_built_from(definition), 0 <= at < definition.recipes.size
  require 0 <= period < model.computed()

  spec recipe = definition.recipes[at]
  spec requested = model.production(recipe.name, period).requested
  spec wanted = model.batches_wanted(recipe, period)
  spec rate = model.counted(recipe.rate, period)
  claim requested
    == wanted
      - Int(model.puts_off_batch(definition, recipe, period))
      - Int(model.recipe_waits(definition, recipe, period))

  // Every request is less than a batch from this period's rate.
  claim -billion < requested * billion - rate < billion

  batch_request_by_name(model, definition, at, period)
  batches_wait_in_turn(model, definition, at, period)
}

// The rest of this file only serves those proofs.

proof fn batch_request_by_name(model: Model, definition: Definition, at: Int, period: Int) {
  require model.is_built_from(definition), 0 <= at < definition.recipes.size
  require 0 <= period < model.computed()

  spec recipe = definition.recipes[at]
  spec built = recipe_of(model, definition, at)
  spec opening = model.opening(period)
  spec next = model.history[period + 1]
  spec now = model.production(recipe.name, period)
  claim model.value(recipe.rate, period) is some(rate) and is_countable(rate)
  claim opening.batch_rate(built) == model.counted(recipe.rate, period) >= 0
  claim covering.is_overdue(built, opening.last) == model.is_overdue(recipe, period)
  claim opening.batches_due(built)
    == batches_unrequested(model.production(recipe.name, period - 1)) + opening.batch_rate(built)
  claim now.requested * billion + batches_unrequested(now) == opening.batches_due(built)
  claim -billion < now.requested * billion - opening.batch_rate(built) < billion

  prove follows_batch_rates(
    model.network,
    inputs_in(period, model.inputs),
    model.history[..period + 1],
    next,
  )
  unfold opening.leads_to_batches(next.productions)
}

proof fn batch_carry_is_what_is_left(model: Model, definition: Definition, at: Int, count: Int) {
  require model.is_built_from(definition), 0 <= at < definition.recipes.size
  require 0 <= count <= model.computed()

  spec recipe = definition.recipes[at]
  claim batches_unrequested(model.production(recipe.name, count - 1))
    == model.total_batch_rate(recipe, count) - model.total_batches(recipe, count) * billion

  built = recipe_of(model, definition, at)
  prove identical(model.production(recipe.name, -1), model.history[0].productions[built])
  if count > 0 {
    batch_carry_is_what_is_left(model, definition, at, count - 1)
    batch_request_by_name(model, definition, at, count - 1)
  }
}

proof fn batches_wanted_by_name(model: Model, definition: Definition, at: Int, period: Int) {
  require model.is_built_from(definition), 0 <= at < definition.recipes.size
  require 0 <= period < model.computed()

  spec recipe = definition.recipes[at]
  spec built = recipe_of(model, definition, at)
  claim model.opening(period).batches_due(built) == model.batches_due(recipe, period)
  claim model.opening(period).batches_wanted(built) == model.batches_wanted(recipe, period)

  batch_carry_is_what_is_left(model, definition, at, period)
  batch_request_by_name(model, definition, at, period)
}

proof fn turn_order_by_name(
  model: Model,
  definition: Definition,
  at: Int,
  other_at: Int,
  period: Int,
) {
  require model.is_built_from(definition), 0 <= period < model.computed()
  require 0 <= at < definition.recipes.size, 0 <= other_at < definition.recipes.size
  claim model.goes_first(definition.recipes[at], definition.recipes[other_at], period)
    == model.opening(period)
      .goes_first(recipe_of(model, definition, at), recipe_of(model, definition, other_at))

  batches_wanted_by_name(model, definition, at, period)
  batches_wanted_by_name(model, definition, other_at, period)
  unfold network.are_in_queue_order(model.network.headers)
  unfold model.goes_first(definition.recipes[at], definition.recipes[other_at], period)
}

proof fn request_in_turn_by_name(
  model: Model,
  definition: Definition,
  at: Int,
  route: Int,
  period: Int,
) {
  require model.is_built_from(definition), 0 <= period < model.computed()
  require 0 <= at < definition.recipes.size, 0 <= route < model.network.routes.size

  spec flow = model.network.flows[route]
  spec productions = model.history[period + 1].productions
  claim model.request_in_turn(definition, definition.recipes[at], flow, period)
    == model.opening(period).request_in_turn(recipe_of(model, definition, at), route, productions)

  recipe_by_name(model, definition, route)
  if find_recipe(definition, flow) is some(own) {
    turn_order_by_name(model, definition, own, at, period)
    batches_wanted_by_name(model, definition, own, period)
    return
  }

  if transfers_of(definition).find_where(each => identical(each, flow)) is some(listed) {
    wanted_by_name(model, definition, listed, period)
    prove route_of(model, definition, listed) == route
  }
}

proof fn covered_in_turn_by_name(
  model: Model,
  definition: Definition,
  at: Int,
  stock: Int,
  period: Int,
  count: Int,
) {
  require model.is_built_from(definition), 0 <= period < model.computed()
  require 0 <= at < definition.recipes.size, 0 <= count <= model.network.routes.size
  require 0 <= stock < definition.stocks.size, not definition.stocks[stock].may_go_negative

  spec flows = model.network.flows[..count]
  spec name = definition.stocks[stock].name
  spec productions = model.history[period + 1].productions
  claim model.covered_in_turn(definition, definition.recipes[at], flows, name, period)
    == model.opening(period)
      .covered_in_turn(recipe_of(model, definition, at), stock, productions, count)

  if count > 0 {
    covered_in_turn_by_name(model, definition, at, stock, period, count - 1)
    request_in_turn_by_name(model, definition, at, count - 1, period)
    covers_by_name(model, definition, count - 1, period)
    route_by_name(model, definition, count - 1, stock, period)
  }
}

proof fn turn_ignores_order(
  model: Model,
  definition: Definition,
  turn: Recipe,
  flows: [Transfer],
  stock: Str,
  period: Int,
) {
  require is_permutation(flows, transfers_of(definition))
  claim model.covered_in_turn(definition, turn, flows, stock, period)
    == model.covered_in_turn(definition, turn, transfers_of(definition), stock, period)
}

spec fn Model.route_meets_excess(self, recipe: Int, at: Int, period: Int) -> Bool {
  require 0 <= period < @computed(), 0 <= at < @network.routes.size

  opening = @opening(period)
  route = @network.routes[at]
  route.is_leg_of(recipe)
    and opening.covers(at)
    and opening.covered_in_turn(
      recipe,
      route.source,
      @history[period + 1].productions,
      @network.routes.size,
    ) > @history[period].levels[route.source]
}

proof fn excess_by_name(model: Model, definition: Definition, at: Int, route: Int, period: Int) {
  require model.is_built_from(definition), 0 <= period < model.computed()
  require 0 <= at < definition.recipes.size, 0 <= route < model.network.routes.size

  spec recipe = definition.recipes[at]
  spec flows = model.network.flows
  claim model.meets_excess(definition, recipe, flows[route], period)
    == model.route_meets_excess(recipe_of(model, definition, at), route, period)

  source = model.network.routes[route].source
  covers_by_name(model, definition, route, period)
  route_by_name(model, definition, route, source, period)
  prove is_protected(definition, flows[route].source)
    == not definition.stocks[source].may_go_negative
  prove (flows[route].recipe == recipe.name)
    == model.network.routes[route].is_leg_of(recipe_of(model, definition, at))
  if not definition.stocks[source].may_go_negative {
    covered_in_turn_by_name(model, definition, at, source, period, flows.size)
    turn_ignores_order(model, definition, recipe, flows, flows[route].source, period)
  }
}

proof fn any_excess_by_name(model: Model, definition: Definition, at: Int, period: Int) {
  require model.is_built_from(definition), 0 <= period < model.computed()
  require 0 <= at < definition.recipes.size

  spec recipe = definition.recipes[at]
  spec built = recipe_of(model, definition, at)
  spec productions = model.history[period + 1].productions
  claim model.opening(period).meets_excess(built, productions)
    == any flow in transfers_of(definition) { model.meets_excess(definition, recipe, flow, period) }

  prove every route, flow in model.network.flows {
    model.meets_excess(definition, recipe, flow, period)
      == model.route_meets_excess(built, route, period)
  } by {
    excess_by_name(model, definition, at, route, period)
  }

  period_by_name(model, definition, period)
  unfold model.opening(period).meets_excess(built, productions)
}

proof fn putting_off_by_name(model: Model, definition: Definition, at: Int, period: Int) {
  require model.is_built_from(definition), 0 <= period < model.computed()
  require 0 <= at < definition.recipes.size

  spec built = recipe_of(model, definition, at)
  spec opening = model.opening(period)
  claim model.puts_off_batch(definition, definition.recipes[at], period)
    == (opening.may_put_off_batch(built)
      and opening.meets_excess(built, model.history[period + 1].productions))

  batches_wanted_by_name(model, definition, at, period)
  batch_request_by_name(model, definition, at, period)
  any_excess_by_name(model, definition, at, period)
}
