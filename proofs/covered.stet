// What a flow is promised when its stock covers it, in terms of what the host declared.

part of stockflow

// A plain flow's or a leg's rate in a period, in billionths of a unit.
spec fn Model.rate(self, definition: Definition, flow: Transfer, period: Int) -> Int {
  opaque

  if flow.is_plain() { return @counted(flow.rate, period) }
  at = find_recipe(definition, flow) else return 0
  recipe = definition.recipes[at]
  covering.leg_rate(@counted(recipe.rate, period), @is_overdue(recipe, period), flow.units)
}

// The recipe opened the period with two batches still due.
spec fn Model.is_overdue(self, recipe: Recipe, period: Int) -> Bool {
  @production(recipe.name, period - 1).still_due >= 2
}

// Where a leg's recipe was declared.
spec fn find_recipe(definition: Definition, leg: Transfer) -> Int? {
  definition.recipes.find_where(recipe => leg.recipe == recipe.name)
}

spec fn Model.counted(self, rate: [Term], period: Int) -> Int {
  billionths(@value(rate, period) else 0.0)
}

// The rates of the flows that leave a stock with this priority, or a more urgent one.
spec fn Model.demand(
  self,
  definition: Definition,
  flows: [Transfer],
  stock: Str,
  priority: Int,
  period: Int,
) -> Int {
  flows.sum(flow => if flow.source == stock and flow.priority <= priority {
    @rate(definition, flow, period)
  } else {
    0
  })
}

// The flow's source opened with enough for its rate and all that are as urgent or more, to within a
// millionth of a unit.
spec fn Model.covers(self, definition: Definition, flow: Transfer, period: Int) -> Bool {
  @demand(definition, transfers_of(definition), flow.source, flow.priority, period)
    <= @level_after(flow.source, period) * billion + billion / 1_000_000
}

// However the rates are rounded, a shortage is only reported if they don't fit in the stock.
pub proof fn covered_flow_is_never_held_back(
  model: Model,
  definition: Definition,
  at: Int,
  period: Int,
) {
  require model.is_built_from(definition), 0 <= at < transfers_of(definition).size
  require 0 <= period < model.computed()
  require transfers_of(definition)[at].is_plain()

  spec flow = transfers_of(definition)[at]
  spec now = model.movement(flow.name, period)
  claim if model.covers(definition, flow, period) { now.sent == now.requested }

  route = route_of(model, definition, at)
  opening = model.opening(period)
  covers_by_name(model, definition, route, period)
  if opening.covers(route) {
    covering.covered_route_is_served(opening, model.history[period + 1].movements, route)
  }
}

// A flow's rates up to and including this period's, less its earlier requests.
spec fn Model.due(self, flow: Transfer, period: Int) -> Int {
  @total_rate(flow, period + 1) - @total_requested(flow, period) * billion
}

// What it requests if nothing is put off.
spec fn Model.wanted(self, definition: Definition, flow: Transfer, period: Int) -> Int {
  full_request(@due(flow, period), @rate(definition, flow, period))
}

spec fn Model.may_put_off(self, definition: Definition, flow: Transfer, period: Int) -> Bool {
  flow.is_plain()
    and is_protected(definition, flow.source)
    and @covers(definition, flow, period)
    and @wanted(definition, flow, period) * billion > @rate(definition, flow, period)
}

// What those of `flows` that a stock covers ask of it.
spec fn Model.covered_requests(
  self,
  definition: Definition,
  flows: [Transfer],
  stock: Str,
  period: Int,
) -> Int {
  flows.sum(flow => if flow.source == stock and @covers(definition, flow, period) {
    @movement(flow.name, period).requested
  } else {
    0
  })
}

// A plain flow requests what's due, rounded half up, but no more than its rate rounded up. One unit
// of that may wait. Or it may be put off, but only as far as its stock's covered flows and legs
// then still ask for all that it opened with.
pub proof fn only_the_excess_is_put_off(
  model: Model,
  definition: Definition,
  at: Int,
  period: Int,
) {
  require model.is_built_from(definition), 0 <= at < transfers_of(definition).size
  require 0 <= period < model.computed()
  require transfers_of(definition)[at].is_plain()

  spec flow = transfers_of(definition)[at]
  spec now = model.movement(flow.name, period)
  spec wanted = model.wanted(definition, flow, period)
  claim now.requested == wanted
    or (now.requested == wanted - 1 and model.flow_waits(definition, flow, period))
    or (now.requested == wanted - 1
      and model.may_put_off(definition, flow, period)
      and model.covered_requests(definition, transfers_of(definition), flow.source, period)
        == model.level_after(flow.source, period))

  // Every request is less than a unit from this period's rate.
  claim -billion < now.requested * billion - model.rate(definition, flow, period) < billion

  // Nothing else is ever counted as put off.
  claim model.movement(flow.name, -1).still_due == 0
  claim now.still_due <= model.movement(flow.name, period - 1).still_due + wanted - now.requested

  route = route_of(model, definition, at)
  period_by_name(model, definition, period)
  wanted_by_name(model, definition, at, period)
  units_wait_in_turn(model, definition, at, period)
  covers_by_name(model, definition, route, period)
  prove is_protected(definition, flow.source)
    == not definition.stocks[model.network.routes[route].source].may_go_negative
  if model.opening(period).covers(route) {
    flows = model.network.flows
    covered_requests_by_name(model, definition, route, period, flows.size)
    covered_requests_ignore_order(model, definition, flows, flow.source, period)
  }
}

// An excess is put off first from the flow whose request is furthest above what's due, then from
// the less urgent, and then from the name that sorts last.
pub proof fn units_are_put_off_in_order(
  model: Model,
  definition: Definition,
  at: Int,
  other_at: Int,
  period: Int,
) {
  require model.is_built_from(definition), 0 <= period < model.computed()
  require 0 <= at < transfers_of(definition).size, 0 <= other_at < transfers_of(definition).size
  require transfers_of(definition)[at].is_plain()

  spec flow = transfers_of(definition)[at]
  spec other = transfers_of(definition)[other_at]

  require model.movement(flow.name, period).requested < model.wanted(definition, flow, period)
  require model.may_put_off(definition, flow, period)
  require other.source == flow.source, model.may_put_off(definition, other, period)
  require model.movement(other.name, period).requested == model.wanted(definition, other, period)

  spec above = model.wanted(definition, flow, period) * billion - model.due(flow, period)
  spec other_above = model.wanted(definition, other, period) * billion - model.due(other, period)
  claim above >= other_above
  claim if above == other_above {
    flow.priority > other.priority or (flow.priority == other.priority and flow.name > other.name)
  }

  period_by_name(model, definition, period)
  wanted_by_name(model, definition, at, period)
  wanted_by_name(model, definition, other_at, period)
  route = route_of(model, definition, at)
  other_route = route_of(model, definition, other_at)
  prove model.opening(period).is_ahead(route, other_route)
  unfold network.are_rivals_together(model.network.routes)
}

// The rest of this file only serves those proofs.

spec fn Model.opening(self, period: Int) -> Opening {
  require 0 <= period < @history.size

  rules.opening_after(@network, inputs_in(period, @inputs), @history[..period + 1])
}

proof fn period_by_name(model: Model, definition: Definition, period: Int) {
  require model.is_built_from(definition), 0 <= period < model.computed()

  spec movements = model.history[period + 1].movements
  claim model.opening(period).leads_to(movements)
}

proof fn rate_by_name(model: Model, definition: Definition, route: Int, period: Int) {
  require model.is_built_from(definition), 0 <= period < model.computed()
  require 0 <= route < model.network.routes.size
  claim model.opening(period).rates[route]
    == model.rate(definition, model.network.flows[route], period)

  recipe_by_name(model, definition, route)
  unfold model.rate(definition, model.network.flows[route], period)
}

proof fn recipe_by_name(model: Model, definition: Definition, route: Int) {
  require model.is_built_from(definition), 0 <= route < model.network.routes.size

  spec flow = model.network.flows[route]
  claim flow.is_plain()
    or (find_recipe(definition, flow) is some(at)
      and model.network.routes[route].is_leg_of(recipe_of(model, definition, at)))

  if flow.recipe is some(name) { only_declared_names_are_known(model, definition, name) }
}

proof fn wanted_by_name(model: Model, definition: Definition, at: Int, period: Int) {
  require model.is_built_from(definition), 0 <= at < transfers_of(definition).size
  require 0 <= period < model.computed()
  require transfers_of(definition)[at].is_plain()

  spec flow = transfers_of(definition)[at]
  spec route = route_of(model, definition, at)
  spec opening = model.opening(period)
  claim opening.rates[route] == model.rate(definition, flow, period)
  claim opening.due(route) == model.due(flow, period)
  claim opening.wanted(route) == model.wanted(definition, flow, period)
  claim opening.may_put_off(route) == model.may_put_off(definition, flow, period)

  rate_by_name(model, definition, route, period)
  carry_is_what_is_left(model, definition, at, period)
  covers_by_name(model, definition, route, period)
  prove is_protected(definition, flow.source)
    == not model.network.stocks[model.network.routes[route].source].may_go_negative
}

proof fn covers_by_name(model: Model, definition: Definition, route: Int, period: Int) {
  require model.is_built_from(definition), 0 <= period < model.computed()
  require 0 <= route < model.network.routes.size

  spec flows = model.network.flows
  spec source = model.network.stocks[model.network.routes[route].source]
  claim model.opening(period).covers(route)
    == (not source.may_go_negative and model.covers(definition, flows[route], period))

  flow = flows[route]
  demand_by_name(model, definition, route, period, flows.size)
  demand_ignores_order(
    model,
    definition,
    flows,
    transfers_of(definition),
    flow.source,
    flow.priority,
    period,
  )
}

proof fn demand_by_name(model: Model, definition: Definition, route: Int, period: Int, count: Int) {
  require model.is_built_from(definition), 0 <= period < model.computed()

  spec routes = model.network.routes
  spec flows = model.network.flows

  require 0 <= route < routes.size, 0 <= count <= routes.size

  claim model.demand(definition, flows[..count], flows[route].source, flows[route].priority, period)
    == model.opening(period).demand(routes[route].source, routes[route].priority, count)

  if count > 0 {
    demand_by_name(model, definition, route, period, count - 1)
    rate_by_name(model, definition, count - 1, period)
    prove (flows[count - 1].source == flows[route].source)
      == (routes[count - 1].source == routes[route].source)
  }
}

proof fn demand_ignores_order(
  model: Model,
  definition: Definition,
  a: [Transfer],
  b: [Transfer],
  stock: Str,
  priority: Int,
  period: Int,
) {
  require is_permutation(a, b)
  claim model.demand(definition, a, stock, priority, period)
    == model.demand(definition, b, stock, priority, period)
}

proof fn covered_requests_by_name(
  model: Model,
  definition: Definition,
  route: Int,
  period: Int,
  count: Int,
) {
  require model.is_built_from(definition), 0 <= period < model.computed()

  spec routes = model.network.routes
  spec flows = model.network.flows

  require 0 <= route < routes.size, 0 <= count <= routes.size
  require not model.network.stocks[routes[route].source].may_go_negative

  spec movements = model.history[period + 1].movements
  claim model.covered_requests(definition, flows[..count], flows[route].source, period)
    == model.opening(period).covered_requests(routes[route].source, movements, count)

  if count > 0 {
    covered_requests_by_name(model, definition, route, period, count - 1)
    covers_by_name(model, definition, count - 1, period)
    prove (flows[count - 1].source == flows[route].source)
      == (routes[count - 1].source == routes[route].source)
    route_by_name(model, definition, count - 1, routes[route].source, period)
  }
}

proof fn covered_requests_ignore_order(
  model: Model,
  definition: Definition,
  flows: [Transfer],
  stock: Str,
  period: Int,
) {
  require is_permutation(flows, transfers_of(definition))
  claim model.covered_requests(definition, flows, stock, period)
    == model.covered_requests(definition, transfers_of(definition), stock, period)
}
