// The rules as a host sees them: in terms of what it declared, and the names that it asks for.
// A flow here may be a leg, unless it's called plain.

part of stockflow

spec fn is_protected(definition: Definition, name: Str) -> Bool {
  definition.stocks.any(stock => stock.name == name and not stock.may_go_negative)
}

spec fn Model.outflow(self, flows: [Transfer], stock: Str, period: Int) -> Int {
  flows.sum(flow => if flow.source == stock { @movement(flow.name, period).sent } else { 0 })
}

spec fn Model.inflow(self, flows: [Transfer], stock: Str, period: Int) -> Int {
  flows.sum(flow => if flow.target == stock { @movement(flow.name, period).arrived } else { 0 })
}

// A name is known just if it was declared.
pub proof fn only_declared_names_are_known(model: Model, definition: Definition, name: Str) {
  require model.is_built_from(definition)

  spec names = model.network.names
  claim names.stocks.has(name) == definition.stocks.any(stock => stock.name == name)
  claim names.flows.has(name) == transfers_of(definition).any(flow => flow.name == name)
  claim names.recipes.has(name) == definition.recipes.any(recipe => recipe.name == name)
  claim names.inputs.has(name) == definition.inputs.any(input => input.name == name)
}

// A stock starts as it was declared, and is never negative if it was declared as protected.
pub proof fn stock_is_as_declared(model: Model, definition: Definition, at: Int, count: Int) {
  require model.is_built_from(definition), 0 <= at < definition.stocks.size
  require 0 <= count <= model.computed()

  spec stock = definition.stocks[at]
  claim model.level_after(stock.name, 0) == stock.initial
  claim stock.may_go_negative or model.level_after(stock.name, count) >= 0
}

// A stock loses just what's sent by the flows that name it as their source, and gains just what's
// delivered by those that name it as their target.
pub proof fn flows_join_their_declared_ends(
  model: Model,
  definition: Definition,
  at: Int,
  period: Int,
) {
  require model.is_built_from(definition), 0 <= at < definition.stocks.size
  require 0 <= period < model.computed()

  spec stock = definition.stocks[at].name
  claim model.level_after(stock, period + 1)
    == model.level_after(stock, period)
      - model.outflow(transfers_of(definition), stock, period)
      + model.inflow(transfers_of(definition), stock, period)

  totals_by_name(model, definition, at, period)
}

// A flow delivers what it declared as under way, and then what it sent its declared delay ago, if
// it has no shift or one that has been 0 throughout. shifts.stet has the rule for any shift.
pub proof fn flow_keeps_its_declared_delay(
  model: Model,
  definition: Definition,
  at: Int,
  period: Int,
) {
  require model.is_built_from(definition), 0 <= at < transfers_of(definition).size
  require 0 <= period < model.computed()

  spec flow = transfers_of(definition)[at]
  spec now = model.movement(flow.name, period)
  claim if flow.shift is none or model.is_unshifted(flow, period + 1) {
    now.arrived
      == if period < flow.delay {
        flow.under_way.get(period) else 0
      } else {
        model.movement(flow.name, period - flow.delay).sent
      }
  }

  claim model.movement(flow.name, -1).in_transit == flow.under_way.sum()
  claim now.in_transit == model.movement(flow.name, period - 1).in_transit + now.sent - now.arrived
  claim now.in_transit >= 0

  route = route_of(model, definition, at)
  shipments_take_their_time(model, definition, at, period)
  unshifted_arrivals(model, flow, period, period + 1)
  transit_is_what_has_yet_to_arrive(model, definition, at, period + 1)
}

// A plain flow is held back only if its declared source is protected and gave out all that it
// opened with, and then none of that went to a flow with a higher priority number.
pub proof fn flow_keeps_its_declared_priority(
  model: Model,
  definition: Definition,
  at: Int,
  period: Int,
) {
  require model.is_built_from(definition), 0 <= at < transfers_of(definition).size
  require 0 <= period < model.computed()

  spec flow = transfers_of(definition)[at]
  spec now = model.movement(flow.name, period)
  claim now.sent <= now.requested
  claim if flow.is_plain() and now.sent < now.requested {
    is_protected(definition, flow.source)
      and model.outflow(transfers_of(definition), flow.source, period)
        == model.level_after(flow.source, period)
  }

  claim if flow.is_plain() and now.sent < now.requested {
    every other in transfers_of(definition) {
      if other.source == flow.source and other.priority > flow.priority {
        model.movement(other.name, period).sent == 0
      }
    }
  }

  route = route_of(model, definition, at)
  totals_by_name(model, definition, model.network.routes[route].source, period)
}

// A formula's value in a period, given the inputs as they are now.
spec fn Model.value(self, terms: [Term], period: Int) -> F64? {
  if not 0 <= period < @history.size { return none }
  scene = Scene {
    names: @network.names,
    curves: @network.curves,
    inputs: inputs_in(period, @inputs),
    history: @history[..period + 1],
    period,
  }

  scene.value(terms)
}

// What a flow asked for in the first `count` periods.
spec fn Model.total_requested(self, flow: Transfer, count: Int) -> Int {
  range_list(0, count).sum(period => @movement(flow.name, period).requested)
}

// The total of its rates in those periods, in billionths of a unit.
spec fn Model.total_rate(self, flow: Transfer, count: Int) -> Int {
  range_list(0, count).sum(period => billionths(@value(flow.rate, period) else 0.0))
}

// A plain flow's requests, and the units that are put off and still due, add up to the total of its
// declared rate, rounded half up. No period is computed in which that rate is an error, or is 2^63
// or more.
pub proof fn flow_asks_for_its_declared_rate(
  model: Model,
  definition: Definition,
  at: Int,
  count: Int,
) {
  require model.is_built_from(definition), 0 <= at < transfers_of(definition).size
  require 0 <= count <= model.computed()
  require transfers_of(definition)[at].is_plain()

  spec flow = transfers_of(definition)[at]
  claim model.total_requested(flow, count) + model.movement(flow.name, count - 1).still_due
    == (model.total_rate(flow, count) + billion / 2) / billion
  claim count == 0 or (model.value(flow.rate, count - 1) is some(rate) and is_countable(rate))

  // This is what `last_sent` reads in the first period.
  claim model.movement(flow.name, -1).sent == 0

  carry_is_what_is_left(model, definition, at, count)
  if count > 0 { request_by_name(model, definition, at, count - 1) }
}

// The rest of this file only serves those proofs.

// The position of the route that was built from the declared flow `at`.
spec fn route_of(model: Model, definition: Definition, at: Int) -> Int {
  require model.is_built_from(definition), 0 <= at < transfers_of(definition).size
  claim 0 <= result < model.network.routes.size
  claim identical(model.network.flows[result], transfers_of(definition)[at])
  claim model.network.names.flows.get(transfers_of(definition)[at].name) == result

  model.network.names.flows.get(transfers_of(definition)[at].name) else 0
}

// The position of the recipe that was built from the declared recipe `at`.
spec fn recipe_of(model: Model, definition: Definition, at: Int) -> Int {
  require model.is_built_from(definition), 0 <= at < definition.recipes.size
  claim 0 <= result < model.network.recipes.size
  claim identical(model.network.headers[result], listing.header_of(definition.recipes[at]))
  claim model.network.names.recipes.get(definition.recipes[at].name) == result

  prove any header in model.network.headers {
    identical(header, listing.headers_of(definition)[at])
  }

  model.network.names.recipes.get(definition.recipes[at].name) else 0
}

// A flow names a stock just if its route leads there.
proof fn route_by_name(model: Model, definition: Definition, at: Int, stock: Int, period: Int) {
  require model.is_built_from(definition), 0 <= period < model.computed()
  require 0 <= at < model.network.routes.size, 0 <= stock < definition.stocks.size

  spec flow = model.network.flows[at]
  spec route = model.network.routes[at]
  claim (flow.source == definition.stocks[stock].name) == (route.source == stock)
  claim (flow.target == definition.stocks[stock].name) == (route.target == stock)
  claim flow.priority == route.priority
    and flow.units == route.units
    and flow.is_plain() != route.is_leg()
  claim model.movement(flow.name, period) == model.history[period + 1].movements[at]
}

proof fn totals_by_name(model: Model, definition: Definition, at: Int, period: Int) {
  require model.is_built_from(definition), 0 <= at < definition.stocks.size
  require 0 <= period < model.computed()

  spec stock = definition.stocks[at].name
  spec routes = model.network.routes
  spec movements = model.history[period + 1].movements
  claim model.outflow(transfers_of(definition), stock, period)
    == rules.sent_from(at, routes, movements, routes.size)
  claim model.inflow(transfers_of(definition), stock, period)
    == rules.arrived_at(at, routes, movements, routes.size)

  flows = model.network.flows
  first_totals_by_name(model, definition, at, period, routes.size)
  totals_ignore_order(model, flows, transfers_of(definition), stock, period)
}

proof fn totals_ignore_order(model: Model, a: [Transfer], b: [Transfer], stock: Str, period: Int) {
  require is_permutation(a, b)
  claim model.outflow(a, stock, period) == model.outflow(b, stock, period)
  claim model.inflow(a, stock, period) == model.inflow(b, stock, period)
}

proof fn first_totals_by_name(
  model: Model,
  definition: Definition,
  at: Int,
  period: Int,
  count: Int,
) {
  require model.is_built_from(definition), 0 <= at < definition.stocks.size
  require 0 <= period < model.computed(), 0 <= count <= model.network.routes.size

  spec stock = definition.stocks[at].name
  spec flows = model.network.flows[..count]
  spec movements = model.history[period + 1].movements
  claim model.outflow(flows, stock, period)
    == rules.sent_from(at, model.network.routes, movements, count)
  claim model.inflow(flows, stock, period)
    == rules.arrived_at(at, model.network.routes, movements, count)

  if count > 0 {
    first_totals_by_name(model, definition, at, period, count - 1)
    route_by_name(model, definition, count - 1, at, period)
  }
}

proof fn request_by_name(model: Model, definition: Definition, at: Int, period: Int) {
  require model.is_built_from(definition), 0 <= at < transfers_of(definition).size
  require 0 <= period < model.computed()
  require transfers_of(definition)[at].is_plain()

  spec flow = transfers_of(definition)[at]
  spec now = model.movement(flow.name, period)
  claim model.value(flow.rate, period) is some(rate)
    and is_countable(rate)
    and now.requested * billion + unrequested(now)
      == unrequested(model.movement(flow.name, period - 1)) + billionths(rate)

  route = route_of(model, definition, at)
  prove follows_rates(
    model.network,
    inputs_in(period, model.inputs),
    model.history[..period + 1],
    model.history[period + 1].movements,
  )
}

proof fn carry_is_what_is_left(model: Model, definition: Definition, at: Int, count: Int) {
  require model.is_built_from(definition), 0 <= at < transfers_of(definition).size
  require 0 <= count <= model.computed()
  require transfers_of(definition)[at].is_plain()

  spec flow = transfers_of(definition)[at]
  claim unrequested(model.movement(flow.name, count - 1))
    == model.total_rate(flow, count) - model.total_requested(flow, count) * billion

  if count > 0 {
    carry_is_what_is_left(model, definition, at, count - 1)
    request_by_name(model, definition, at, count - 1)
  }
}
