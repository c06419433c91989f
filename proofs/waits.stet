// Who waits out a shortage, in terms of what the host declared.

part of stockflow

spec fn has_less_urgent(definition: Definition, stock: Str, priority: Int) -> Bool {
  any other in transfers_of(definition) { other.source == stock and other.priority > priority }
}

// A plain flow or a recipe in the lineup for waiting. Its request is as it stands once any excess
// is put off, and before any has waited. Its rate and what's due to it are in billionths.
spec data Entry { name: Text, priority: Int, is_plain: Bool, request: Int, rate: Int, due: Int }

// Only a covered flow puts off an excess, and its request then stands.
spec fn Model.flow_entry(self, definition: Definition, flow: Transfer, period: Int) -> Entry {
  is_covered = is_protected(definition, flow.source) and @covers(definition, flow, period)
  Entry {
    name: flow.name,
    priority: flow.priority,
    is_plain: true,
    request: if is_covered {
      @movement(flow.name, period).requested
    } else {
      @wanted(definition, flow, period)
    },
    rate: @rate(definition, flow, period),
    due: @due(flow, period),
  }
}

spec fn Model.recipe_entry(self, definition: Definition, recipe: Recipe, period: Int) -> Entry {
  Entry {
    name: recipe.name,
    priority: recipe.priority,
    is_plain: false,
    request: @batches_wanted(recipe, period) - Int(@puts_off_batch(definition, recipe, period)),
    rate: @counted(recipe.rate, period),
    due: @batches_due(recipe, period),
  }
}

// A leg has its recipe's.
spec fn Model.entry(self, definition: Definition, flow: Transfer, period: Int) -> Entry {
  opaque

  at = find_recipe(definition, flow) else return @flow_entry(definition, flow, period)
  @recipe_entry(definition, definition.recipes[at], period)
}

// The request is above the rate, and would leave nothing still due.
spec fn Entry.may_wait(self) -> Bool {
  @request * billion > @rate and @due - @request * billion < billion / 2
}

// The more urgent goes first, then a recipe, then the request that's furthest above what's due, and
// then the name that sorts last.
spec fn Entry.is_before(self, other: Entry) -> Bool {
  if @priority != other.priority { return @priority < other.priority }
  if @is_plain != other.is_plain { return other.is_plain }
  above = @request * billion - @due
  other_above = other.request * billion - other.due
  if above != other_above { above > other_above } else { @name > other.name }
}

// What a flow requests when an entry's turn comes. Only those before that have had their own.
spec fn Model.request_at(
  self,
  definition: Definition,
  turn: Entry,
  flow: Transfer,
  period: Int,
) -> Int {
  opaque

  own = @entry(definition, flow, period)
  if own.is_before(turn) { return @movement(flow.name, period).requested }
  if flow.is_plain() { own.request } else { own.request * flow.units }
}

// What those of `flows` that are as urgent or more then ask of a stock.
spec fn Model.asked_at(
  self,
  definition: Definition,
  turn: Entry,
  flows: [Transfer],
  stock: Str,
  period: Int,
) -> Int {
  flows.sum(flow => if flow.source == stock and flow.priority <= turn.priority {
    @request_at(definition, turn, flow, period)
  } else {
    0
  })
}

spec fn Model.is_crowded(
  self,
  definition: Definition,
  turn: Entry,
  stock: Str,
  period: Int,
) -> Bool {
  opaque

  is_protected(definition, stock)
    and has_less_urgent(definition, stock, turn.priority)
    and @asked_at(definition, turn, transfers_of(definition), stock, period)
      > @level_after(stock, period)
}

spec fn Model.flow_waits(self, definition: Definition, flow: Transfer, period: Int) -> Bool {
  opaque

  entry = @flow_entry(definition, flow, period)
  entry.may_wait() and @is_crowded(definition, entry, flow.source, period)
}

spec fn Model.recipe_waits(self, definition: Definition, recipe: Recipe, period: Int) -> Bool {
  opaque

  entry = @recipe_entry(definition, recipe, period)
  entry.may_wait() and any leg in transfers_of(definition) {
    leg.recipe == recipe.name and @is_crowded(definition, entry, leg.source, period)
  }
}

// A plain flow puts off one more unit just if it may wait, and its source is crowded in its turn.
// batches.stet has the rule for a recipe.
pub proof fn units_wait_in_turn(model: Model, definition: Definition, at: Int, period: Int) {
  require model.is_built_from(definition), 0 <= period < model.computed()
  require 0 <= at < transfers_of(definition).size, transfers_of(definition)[at].is_plain()

  spec flow = transfers_of(definition)[at]
  claim model.movement(flow.name, period).requested
    == model.flow_entry(definition, flow, period).request
      - Int(model.flow_waits(definition, flow, period))

  route = route_of(model, definition, at)
  lineup = model.lineup(period)
  movements = model.history[period + 1].movements
  route_waits(model, route, period)
  flow_entry_by_name(model, definition, at, period)
  crowding_by_name(model, definition, route, period)
  unfold model.entry(definition, flow, period)
  unfold lineup.waits(route, movements)
}

// A flow that asks ahead of its rate, and is denied, doesn't then leave its stock to the less
// urgent. If the stock has such an outflow, a plain flow that's held back either requested no more
// than its rate, or has a unit still due.
pub proof fn denied_unit_stays_due(model: Model, definition: Definition, at: Int, period: Int) {
  require model.is_built_from(definition), 0 <= period < model.computed()
  require 0 <= at < transfers_of(definition).size, transfers_of(definition)[at].is_plain()

  spec flow = transfers_of(definition)[at]
  spec now = model.movement(flow.name, period)

  require has_less_urgent(definition, flow.source, flow.priority), now.sent < now.requested

  claim now.requested * billion <= model.counted(flow.rate, period) or now.still_due > 0

  route = route_of(model, definition, at)
  next = model.history[period + 1]
  period_by_name(model, definition, period)
  route_waits(model, route, period)
  rate_by_name(model, definition, route, period)
  less_urgent_by_name(model, definition, route)
  denial.denied_flow_stays_due(model.opening(period), next, route)
}

// So it is with a recipe, if one of its bottlenecks has a less urgent outflow.
pub proof fn denied_batch_stays_due(
  model: Model,
  definition: Definition,
  at: Int,
  stock: Str,
  period: Int,
) {
  require model.is_built_from(definition), 0 <= period < model.computed()
  require 0 <= at < definition.recipes.size

  spec recipe = definition.recipes[at]
  spec now = model.production(recipe.name, period)

  require now.made < now.requested, model.bottlenecks(recipe.name, period).has(stock)
  require has_less_urgent(definition, stock, recipe.priority)

  claim now.requested * billion <= model.counted(recipe.rate, period) or now.still_due > 0

  built = recipe_of(model, definition, at)
  next = model.history[period + 1]
  routes = model.network.routes
  bottlenecks_are_stocks(model, built, period)
  batch_request_by_name(model, definition, at, period)
  period_by_name(model, definition, period)
  if now.bottlenecks.first_where(each => definition.stocks[each].name == stock) is some(source) {
    batching.bottleneck_is_a_source(
      source,
      built,
      model.network,
      model.history[period].levels,
      next.movements,
    )
    if routes.find_where(route => route.is_leg_of(built) and route.source == source) is some(leg) {
      route_waits(model, leg, period)
      route_by_name(model, definition, leg, source, period)
      less_urgent_by_name(model, definition, leg)
      denial.denied_recipe_stays_due(model.opening(period), next, built, leg)
    }
  }
}

// The rest of this file only serves those proofs.

spec fn Model.lineup(self, period: Int) -> Lineup {
  require 0 <= period < @computed()

  @opening(period).lineup(@history[period + 1].movements, @history[period + 1].productions)
}

proof fn route_waits(model: Model, route: Int, period: Int) {
  require 0 <= period < model.computed(), 0 <= route < model.network.routes.size

  spec next = model.history[period + 1]
  spec lineup = model.lineup(period)
  claim lineup.leads_to(next.movements, next.productions)
    and model.opening(period).leads_to_batches(next.productions)
  claim lineup.cut(route, next.movements, next.productions)
    == Int(lineup.waits(route, next.movements))

  inputs = inputs_in(period, model.inputs)
  prove follows_batch_rates(model.network, inputs, model.history[..period + 1], next)
  prove waits_in_turn(model.network, inputs, model.history[..period + 1], next)
  unfold lineup.leads_to(next.movements, next.productions)
}

// The entry says what the lineup does of this route.
spec fn Model.is_entry_of(self, entry: Entry, at: Int, period: Int) -> Bool {
  require 0 <= period < @computed(), 0 <= at < @network.routes.size

  lineup = @lineup(period)
  route = @network.routes[at]
  (entry.request, entry.rate, entry.due) == (lineup.request(at), lineup.rate(at), lineup.due(at))
    and entry.priority == route.priority
    and entry.is_plain != route.is_leg()
    and entry.name
      == if route.pace is :recipe(recipe) { @network.recipes[recipe].name } else { route.name }
}

proof fn flow_entry_by_name(model: Model, definition: Definition, at: Int, period: Int) {
  require model.is_built_from(definition), 0 <= period < model.computed()
  require 0 <= at < transfers_of(definition).size, transfers_of(definition)[at].is_plain()

  spec flow = transfers_of(definition)[at]
  spec route = route_of(model, definition, at)
  claim model.is_entry_of(model.flow_entry(definition, flow, period), route, period)

  source = model.network.routes[route].source
  wanted_by_name(model, definition, at, period)
  covers_by_name(model, definition, route, period)
  route_by_name(model, definition, route, source, period)
  prove is_protected(definition, flow.source) == not definition.stocks[source].may_go_negative
}

proof fn recipe_entry_by_name(
  model: Model,
  definition: Definition,
  at: Int,
  leg: Int,
  period: Int,
) {
  require model.is_built_from(definition), 0 <= period < model.computed()
  require 0 <= at < definition.recipes.size, 0 <= leg < model.network.routes.size
  require model.network.routes[leg].is_leg_of(recipe_of(model, definition, at))
  claim model.is_entry_of(
    model.recipe_entry(definition, definition.recipes[at], period),
    leg,
    period,
  )

  batches_wanted_by_name(model, definition, at, period)
  batch_request_by_name(model, definition, at, period)
  putting_off_by_name(model, definition, at, period)
}

proof fn entry_by_name(model: Model, definition: Definition, route: Int, period: Int) {
  require model.is_built_from(definition), 0 <= period < model.computed()
  require 0 <= route < model.network.routes.size

  spec flow = model.network.flows[route]
  claim model.is_entry_of(model.entry(definition, flow, period), route, period)

  recipe_by_name(model, definition, route)
  if find_recipe(definition, flow) is some(own) {
    recipe_entry_by_name(model, definition, own, route, period)
    return
  }

  if transfers_of(definition).find_where(each => identical(each, flow)) is some(listed) {
    flow_entry_by_name(model, definition, listed, period)
    prove route_of(model, definition, listed) == route
  }
}

proof fn recipes_are_by_name(model: Model, definition: Definition, a: Int, b: Int) {
  spec recipes = model.network.recipes

  require model.is_built_from(definition), 0 <= a < recipes.size, 0 <= b < recipes.size
  require recipes[a].priority == recipes[b].priority

  claim (recipes[a].name > recipes[b].name) == (a > b)

  unfold network.are_in_queue_order(model.network.headers)
}

proof fn entries_are_in_order(
  model: Model,
  definition: Definition,
  entry: Entry,
  a: Int,
  turn: Entry,
  b: Int,
  period: Int,
) {
  spec routes = model.network.routes

  require model.is_built_from(definition), 0 <= period < model.computed()
  require 0 <= a < routes.size, 0 <= b < routes.size, routes[a].source == routes[b].source
  require model.is_entry_of(entry, a, period), model.is_entry_of(turn, b, period)

  claim entry.is_before(turn)
    == model.lineup(period).rank(a).is_before(model.lineup(period).rank(b))

  if routes[a].priority != routes[b].priority { return }
  if routes[a].pace is :recipe(one) and routes[b].pace is :recipe(other) {
    recipes_are_by_name(model, definition, one, other)
  } else {
    unfold network.are_rivals_together(routes)
  }
}

proof fn asked_by_name(
  model: Model,
  definition: Definition,
  turn: Entry,
  route: Int,
  period: Int,
  count: Int,
) {
  spec routes = model.network.routes
  spec flows = model.network.flows

  require model.is_built_from(definition), 0 <= period < model.computed()
  require 0 <= route < routes.size,
    0 <= count <= routes.size,
    model.is_entry_of(turn, route, period)

  spec lineup = model.lineup(period)
  claim model.asked_at(definition, turn, flows[..count], flows[route].source, period)
    == lineup.asked_in_turn(
      lineup.rank(route),
      routes[route].source,
      model.history[period + 1].movements,
      count,
    )

  if count > 0 {
    at = count - 1
    asked_by_name(model, definition, turn, route, period, at)
    route_by_name(model, definition, at, routes[route].source, period)
    route_by_name(model, definition, route, routes[route].source, period)
    if routes[at].source == routes[route].source {
      entry_by_name(model, definition, at, period)
      entries_are_in_order(
        model,
        definition,
        model.entry(definition, flows[at], period),
        at,
        turn,
        route,
        period,
      )
      unfold model.request_at(definition, turn, flows[at], period)
    }
  }
}

proof fn asked_ignores_order(
  model: Model,
  definition: Definition,
  turn: Entry,
  flows: [Transfer],
  stock: Str,
  period: Int,
) {
  require is_permutation(flows, transfers_of(definition))
  claim model.asked_at(definition, turn, flows, stock, period)
    == model.asked_at(definition, turn, transfers_of(definition), stock, period)
}

proof fn less_urgent_by_name(model: Model, definition: Definition, route: Int) {
  spec routes = model.network.routes
  spec flows = model.network.flows

  require model.is_built_from(definition), 0 <= route < routes.size

  claim has_less_urgent(definition, flows[route].source, flows[route].priority)
    == covering.has_less_urgent(routes, routes[route])

  prove every at, flow in flows {
    (flow.source == flows[route].source) == (routes[at].source == routes[route].source)
      and flow.priority == routes[at].priority
  }
}

proof fn crowding_by_name(model: Model, definition: Definition, route: Int, period: Int) {
  require model.is_built_from(definition), 0 <= period < model.computed()
  require 0 <= route < model.network.routes.size

  spec flows = model.network.flows
  spec flow = flows[route]
  spec entry = model.entry(definition, flow, period)
  claim model.is_crowded(definition, entry, flow.source, period)
    == model.lineup(period).is_crowded(route, model.history[period + 1].movements)

  source = model.network.routes[route].source
  entry_by_name(model, definition, route, period)
  route_by_name(model, definition, route, source, period)
  less_urgent_by_name(model, definition, route)
  asked_by_name(model, definition, entry, route, period, flows.size)
  asked_ignores_order(model, definition, entry, flows, flow.source, period)
  prove is_protected(definition, flow.source) == not definition.stocks[source].may_go_negative
}

proof fn leg_crowding_by_name(
  model: Model,
  definition: Definition,
  at: Int,
  route: Int,
  period: Int,
) {
  require model.is_built_from(definition), 0 <= period < model.computed()
  require 0 <= at < definition.recipes.size, 0 <= route < model.network.routes.size

  spec recipe = definition.recipes[at]
  spec flow = model.network.flows[route]
  spec is_leg = model.network.routes[route].is_leg_of(recipe_of(model, definition, at))
  claim (flow.recipe == recipe.name) == is_leg
  claim if is_leg {
    model.is_crowded(
      definition,
      model.recipe_entry(definition, recipe, period),
      flow.source,
      period,
    ) == model.lineup(period).is_crowded(route, model.history[period + 1].movements)
  }

  if is_leg {
    crowding_by_name(model, definition, route, period)
    entry_by_name(model, definition, route, period)
    recipe_entry_by_name(model, definition, at, route, period)
    prove model.entry(definition, flow, period) == model.recipe_entry(definition, recipe, period)
  }
}

proof fn batches_wait_in_turn(model: Model, definition: Definition, at: Int, period: Int) {
  require model.is_built_from(definition), 0 <= period < model.computed()
  require 0 <= at < definition.recipes.size

  spec recipe = definition.recipes[at]
  claim model.production(recipe.name, period).requested
    == model.recipe_entry(definition, recipe, period).request
      - Int(model.recipe_waits(definition, recipe, period))

  built = recipe_of(model, definition, at)
  routes = model.network.routes
  lineup = model.lineup(period)
  movements = model.history[period + 1].movements
  entry = model.recipe_entry(definition, recipe, period)
  leg = model.network.recipes[built].legs[0]
  route_waits(model, leg, period)
  recipe_entry_by_name(model, definition, at, leg, period)
  prove every route, flow in model.network.flows {
    (flow.recipe == recipe.name and model.is_crowded(definition, entry, flow.source, period))
      == (covering.move_together(routes, leg, route) and lineup.is_crowded(route, movements))
  } by {
    leg_crowding_by_name(model, definition, at, route, period)
  }

  prove model.recipe_waits(definition, recipe, period) == lineup.waits(leg, movements)
}
