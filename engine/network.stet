// The part of a model that never changes: its definition, checked, with positions for names.

part claims/network_proofs

import ../definition { Curve, Definition, Input, Problem, Recipe, Stock }
import ./assembly { Assembly, are_in_order, assemble, belong_to }
import ./curve { Polyline }
import ./formula { Formula }
import ./listing {
  Header, Transfer, are_linked, headers_of, list_headers, list_transfers, transfers_of,
}
import ./names {
  Names, has_each_declared_term, has_what_is_declared, lacks_what_is_undeclared, stays_within,
}
import ./units { Units }
import ./claims/validity { Parts, can_be_under_way, is_flow, is_flow_fault, parts_of, refers_to }

pub type Delay = Int where it >= 0

pub type BatchSize = Int where it >= 1

// A plain flow has a rate of its own, and a leg follows the recipe at this position.
pub type Pace = own(Formula) | recipe(Size)

// A checked flow.
pub data Route {
  name: Text,
  source: Size,
  target: Size,
  pace: Pace,
  // This is 1 for a plain flow.
  units: BatchSize,
  priority: Int,
  delay: Delay,
  under_way: List<Units>,
  first_in_transit: Units,
  // The position of the input that shifts its delay.
  shift: Size?,
}

pub fn Route.is_leg(self) -> Bool { @pace is :recipe(_) }

pub type Network {
  pub readonly names: Names,
  pub readonly stocks: List<Stock>,
  pub readonly routes: List<Route>,
  pub readonly recipes: List<Assembly>,
  pub readonly curves: List<Polyline>,
  pub readonly has_shifts: Bool,
  // The declaration of each route, and of each recipe.
  pub readonly flows: ProofOnly<List<Transfer>>,
  pub readonly headers: ProofOnly<List<Header>>,
}
  claim every stock in @stocks { stock.may_go_negative or stock.initial >= 0 }
  claim every route in @routes { route.source < @stocks.size and route.target < @stocks.size }
  claim every route in @routes {
    if route.shift is some(input) {
      any _, at in @names.inputs { at == input }
    }
  }
  claim @has_shifts == any route in @routes { route.shift is not none }
  claim every route in @routes {
    route.under_way.size <= route.delay and route.first_in_transit == route.under_way.sum()
  }
  claim every later in 0..@routes.size {
    every at in 0..later { @routes[at].priority <= @routes[later].priority }
  }
  claim are_rivals_together(@routes)
  claim every later in 0..@recipes.size {
    every at in 0..later { @recipes[at].priority <= @recipes[later].priority }
  }
  claim are_in_queue_order(@headers)
  claim every route in @routes {
    if route.pace is :recipe(at) {
      at < @recipes.size and @recipes[at].priority == route.priority
    }
  }
  claim every at, recipe in @recipes { recipe.is_joined(at, @routes, @stocks) }
  claim every route in @routes {
    if route.pace is :own(rate) { identical(rate.names, @names) }
  }
  claim every recipe in @recipes { identical(recipe.rate.names, @names) }
  claim stays_within(@names.stocks, @stocks.size)
    and stays_within(@names.flows, @routes.size)
    and stays_within(@names.recipes, @recipes.size)
    and stays_within(@names.curves, @curves.size)

pub fn Network.new(definition: Definition) -> Network {
  claim succeeds == parts_of(definition).is_valid()
  claim if fails problem { parts_of(definition).has_fault(problem) }
  claim if succeeds { result.is_built_from(definition) }
  claim if succeeds {
    result.routes.sum(route => route.first_in_transit)
      == transfers_of(definition).sum(flow => flow.under_way.sum())
  }

  // Nothing after these lines sees the order in which the flows, legs and recipes were declared.
  flows = in_serving_order(list_transfers(definition))
  headers = in_queue_order(list_headers(definition))
  proof validity.validity_ignores_order(parts_of(definition), flows, headers)
  proof listing.lists_are_linked(definition, flows, headers)
  connect(definition.stocks, flows, headers, definition.curves, definition.inputs)
}

// Returns where the routes of route `first`'s priority stop.
pub fn Network.priority_end(self, first: Size) -> Size {
  require first < @routes.size
  claim first < result <= @routes.size
    and every at, route in @routes { (route.priority <= @routes[first].priority) == (at < result) }

  for at in first + 1..@routes.size {
    if @routes[at].priority != @routes[first].priority { return at }
  }

  @routes.size
}

fn connect(
  stocks: [Stock],
  flows: [Transfer],
  headers: [Header],
  curves: [Curve],
  inputs: [Input],
) -> Network {
  proved require flows.sorted((a, b) => is_served_before(a, b))
  proved require are_in_queue_order(headers) and are_linked(flows, headers)
  spec parts = Parts { stocks, flows, recipes: headers, curves, inputs }
  claim succeeds == parts.is_valid()
  claim if fails problem { parts.has_fault(problem) }
  claim if Names.new(stocks, flows, headers, curves, inputs) fails problem {
    fails own and own == problem
  }

  claim if succeeds {
    identical(result.flows, flows)
      and identical(result.headers, headers)
      and result.has_parts(stocks, curves, inputs)
  }

  claim if succeeds {
    result.routes.sum(route => route.first_in_transit) == flows.sum(flow => flow.under_way.sum())
  }

  names = Names.new(stocks, flows, headers, curves, inputs)
  if stocks.first_where(stock => stock.initial < 0 and not stock.may_go_negative) is some(stock) {
    fail Problem.negative_initial(stock.name)
  }

  polylines =
    curves.map(curve => Polyline.through(curve.points) else fail Problem.bad_curve(curve.name))
  prove every flow in flows { names.has_all_in(flow) == parts.declares_all_in(flow) } by {
    has_what_is_declared(names, parts, flow)
  }

  prove every header in headers {
    every term in header.rate { names.has(term) == parts.declares(term) }
  } by {
    has_each_declared_term(names, parts, term)
  }

  prove every problem: Problem {
    if names.lacks(problem) { parts.lacks(problem) }
  } by {
    lacks_what_is_undeclared(names, parts, problem)
  }

  proof recipes_are_named(flows, headers, names, parts)
  routes = flows.map(flow => Route.new(flow, names))
  proof rivals_are_together(routes, flows, stocks)
  proof routes_belong(routes, flows, headers, names, parts)
  recipes = assemble(headers, routes, stocks, names)
  proof priorities_rise(headers)
  has_shifts = routes.any(route => route.shift is not none)
  Network {
    names,
    stocks,
    routes,
    recipes,
    curves: polylines,
    has_shifts,
    flows: proof_only(flows),
    headers: proof_only(headers),
  }
}

// The most urgent flows come first, and those that draw on a stock as equals are side by side.
// Among those, the plain flows come before the legs.
pub fn in_serving_order(flows: [Transfer]) -> List<Transfer> {
  claim is_permutation(result, flows)

  var sorted = copy flows
  sorted.sort_with((a, b) => is_served_before(a, b))
  sorted
}

fn is_served_before(a: Transfer, b: Transfer) -> Bool {
  if a.priority != b.priority { return a.priority < b.priority }
  if a.source != b.source { return a.source < b.source }
  if (a.recipe is none) != (b.recipe is none) { a.recipe is none } else { a.name < b.name }
}

// The most urgent recipes come first, and equals are in the order in which their queue starts.
fn in_queue_order(headers: [Header]) -> List<Header> {
  claim is_permutation(result, headers) and are_in_queue_order(result)

  var sorted = copy headers
  sorted.sort_with((a, b) => is_queued_before(a, b))
  sorted
}

fn is_queued_before(a: Header, b: Header) -> Bool {
  if a.priority != b.priority { a.priority < b.priority } else { a.name < b.name }
}

fn Route.new(flow: Transfer, names: Names) -> Route {
  proved require if flow.recipe is some(recipe) { names.recipes.has(recipe) }
  claim succeeds == (is_flow(flow) and names.has_all_in(flow))
  claim if fails problem {
    is_flow_fault(flow, problem) or (refers_to(flow, problem) and names.lacks(problem))
  }

  claim if succeeds { result.is_built_from(flow, names) }

  units = BatchSize.of(flow.units) else fail Problem.bad_units(flow.name)
  delay = Delay.of(flow.delay) else fail Problem.negative_delay(flow.name)
  (under_way, first_in_transit) = check_under_way(flow) else fail Problem.bad_under_way(flow.name)
  Route {
    name: flow.name,
    source: names.stock(flow.source),
    target: names.stock(flow.target),
    pace: match flow.recipe {
      some(recipe) => :recipe(names.recipe(recipe))
      none => :own(Formula.new(flow.name, flow.rate, names))
    },
    units,
    priority: flow.priority,
    delay,
    under_way,
    first_in_transit,
    shift: if flow.shift is some(input) { names.input(input) } else { none },
  }
}

// Returns the shipments that a flow starts with, and their total.
fn check_under_way(flow: Transfer) -> (List<Units>, Units)? {
  claim (result is not none) == can_be_under_way(flow)
  claim if result is some((shipments, total)) {
    shipments == flow.under_way and total == shipments.sum() and shipments.size <= flow.delay
  }

  // A shipment that's due any later couldn't have been sent before the start.
  if flow.under_way.size > flow.delay { return none }

  var shipments = List<Units>(), total: Units = 0
  for number in flow.under_way {
    units = try Units.of(number)
    shipments.push(units)
    total = try total.checked_add(units)
  }

  (shipments, total)
}

// The rest of this file is only for claims.

// The network has just the parts that were declared, each as it was declared and under its name.
pub spec fn Network.is_built_from(self, definition: Definition) -> Bool {
  is_permutation(@flows, transfers_of(definition))
    and is_permutation(@headers, headers_of(definition))
    and @has_parts(definition.stocks, definition.curves, definition.inputs)
}

spec fn Network.has_parts(self, stocks: [Stock], curves: [Curve], inputs: [Input]) -> Bool {
  @names.are_of(stocks, @flows, @headers, curves, inputs)
    and @stocks == stocks
    and identical(@curves.map(curve => curve.points), curves.map(curve => curve.points))
    and @recipes.size == @headers.size
    and (every at, recipe in @recipes { recipe.is_built_from(@headers[at], @names) })
    and @routes.size == @flows.size
    and every at, route in @routes { route.is_built_from(@flows[at], @names) }
}

pub spec fn Route.is_built_from(self, flow: Transfer, names: Names) -> Bool {
  @name == flow.name
    and names.stocks.get(flow.source) == @source
    and names.stocks.get(flow.target) == @target
    and (match @pace {
      :own(rate) =>
        flow.recipe is none and identical(rate.terms, flow.rate) and identical(rate.names, names)
      :recipe(at) => flow.recipe is some(recipe) and names.recipes.get(recipe) == at
    })
    and @units == flow.units
    and @priority == flow.priority
    and @delay == flow.delay
    and @under_way == flow.under_way
    and @first_in_transit == flow.under_way.sum()
    and match flow.shift {
      some(input) => @shift is some(at) and names.inputs.get(input) == at
      none => @shift is none
    }
}

pub spec fn Route.is_leg_of(self, recipe: Int) -> Bool { @pace is :recipe(at) and at == recipe }

pub spec fn are_in_queue_order(headers: [Header]) -> Bool {
  opaque

  headers.sorted((a, b) => is_queued_before(a, b))
}

// The routes from `first` to `end` are all those of one priority.
pub spec fn Network.is_priority(self, first: Int, end: Int) -> Bool {
  0 <= first < end <= @routes.size and every at, route in @routes {
    (route.priority < @routes[first].priority) == (at < first)
      and (route.priority > @routes[first].priority) == (at >= end)
  }
}

// Rivals draw on one stock with the same priority, and are both plain or both legs.
pub spec fn are_rivals(a: Route, b: Route) -> Bool {
  a.source == b.source and a.priority == b.priority and a.is_leg() == b.is_leg()
}

// Rivals are side by side, in the order of their names.
pub spec fn are_rivals_together(routes: [Route]) -> Bool {
  opaque

  every last in 0..routes.size {
    every first in 0..last {
      if are_rivals(routes[first], routes[last]) {
        routes[first].name < routes[last].name
          and every at in first..last { are_rivals(routes[at], routes[last]) }
      }
    }
  }
}
