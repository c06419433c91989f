// The part of a model that never changes: its definition, checked, with positions for names.

import ../definition { Curve, Definition, Input, Problem, Recipe, Stock }
import ./assembly { Assembly, are_in_order, assemble, belong_to }
import ./curve { Polyline }
import ./formula { Formula }
import ./listing {
  Header, Transfer, are_linked, headers_of, list_headers, list_transfers, transfers_of,
}
import ./names {
  Names, has_each_declared_term, has_what_is_declared, lacks_what_is_undeclared, stays_within,
}
import ./units { Units }
import ./claims/validity { Parts, can_be_under_way, is_flow, is_flow_fault, parts_of, refers_to }

pub type Delay = Int where it >= 0

pub type BatchSize = Int where it >= 1

// A plain flow has a rate of its own, and a leg follows the recipe at this position.
pub type Pace = own(Formula) | recipe(Size)

// A checked flow.
pub data Route {
  name: Text,
  source: Size,
  target: Size,
  pace: Pace,
  // This is 1 for a plain flow.
  units: BatchSize,
  priority: Int,
  delay: Delay,
  under_way: List<Units>,
  first_in_transit: Units,
  // The position of the input that shifts its delay.
  shift: Size?,
}

pub fn Route.is_leg(self) -> Bool { @pace is :recipe(_) }

pub type Network {
  pub readonly names: Names,
  pub readonly stocks: List<Stock>,
  pub readonly routes: List<Route>,
  pub readonly recipes: List<Assembly>,
  pub readonly curves: List<Polyline>,
  pub readonly has_shifts: Bool,
  // The declaration of each route, and of each recipe.
  pub readonly flows: ProofOnly<List<Transfer>>,
  pub readonly headers: ProofOnly<List<Header>>,
}
  claim every stock in @stocks { stock.may_go_negative or stock.initial >= 0 }
  claim every route in @routes { route.source < @stocks.size and route.target < @stocks.size }
  claim every route in @routes {
    if route.shift is some(input) {
      any _, at in @names.inputs { at == input }
    }
  }
  claim @has_shifts == any route in @routes { route.shift is not none }
  claim every route in @routes {
    route.under_way.size <= route.delay and route.first_in_transit == route.under_way.sum()
  }
  claim every later in 0..@routes.size {
    every at in 0..later { @routes[at].priority <= @routes[later].priority }
  }
  claim are_rivals_together(@routes)
  claim every later in 0..@recipes.size {
    every at in 0..later { @recipes[at].priority <= @recipes[later].priority }
  }
  claim are_in_queue_order(@headers)
  claim every route in @routes {
    if route.pace is :recipe(at) {
      at < @recipes.size and @recipes[at].priority == route.priority
    }
  }
  claim every at, recipe in @recipes { recipe.is_joined(at, @routes, @stocks) }
  claim every route in @routes {
    if route.pace is :own(rate) { identical(rate.names, @names) }
  }
  claim every recipe in @recipes { identical(recipe.rate.names, @names) }
  claim stays_within(@names.stocks, @stocks.size)
    and stays_within(@names.flows, @routes.size)
    and stays_within(@names.recipes, @recipes.size)
    and stays_within(@names.curves, @curves.size)

pub fn Network.new(definition: Definition) -> Network {
  claim succeeds == parts_of(definition).is_valid()
  claim if fails problem { parts_of(definition).has_fault(problem) }
  claim if succeeds { result.is_built_from(definition) }
  claim if succeeds {
    result.routes.sum(route => route.first_in_transit)
      == transfers_of(definition).sum(flow => flow.under_way.sum())
  }

  // Nothing after these lines sees the order in which the flows, legs and recipes were declared.
  flows = in_serving_order(list_transfers(definition))
  headers = in_queue_order(list_headers(definition))
  proof validity.validity_ignores_order(parts_of(definition), flows, headers)
  proof listing.lists_are_linked(definition, flows, headers)
  connect(definition.stocks, flows, headers, definition.curves, definition.inputs)
}

// Returns where the routes of route `first`'s priority stop.
pub fn Network.priority_end(self, first: Size) -> Size {
  require first < @routes.size
  claim first < result <= @routes.size
    and every at, route in @routes { (route.priority <= @routes[first].priority) == (at < result) }

  for at in first + 1..@routes.size {
    if @routes[at].priority != @routes[first].priority { return at }
  }

  @routes.size
}

fn connect(
  stocks: [Stock],
  flows: [Transfer],
  headers: [Header],
  curves: [Curve],
  inputs: [Input],
) -> Network {
  proved require flows.sorted((a, b) => is_served_before(a, b))
  proved require are_in_queue_order(headers) and are_linked(flows, headers)
  spec parts = Parts { stocks, flows, recipes: headers, curves, inputs }
  claim succeeds == parts.is_valid()
  claim if fails problem { parts.has_fault(problem) }
  claim if Names.new(stocks, flows, headers, curves, inputs) fails problem {
    fails own and own == problem
  }

  claim if succeeds {
    identical(result.flows, flows)
      and identical(result.headers, headers)
      and result.has_parts(stocks, curves, inputs)
  }

  claim if succeeds {
    result.routes.sum(route => route.first_in_transit) == flows.sum(flow => flow.under_way.sum())
  }

  names = Names.new(stocks, flows, headers, curves, inputs)
  if stocks.first_where(stock => stock.initial < 0 and not stock.may_go_negative) is some(stock) {
    fail Problem.negative_initial(stock.name)
  }

  polylines =
    curves.map(curve => Polyline.through(curve.points) else fail Problem.bad_curve(curve.name))
  prove every flow in flows { names.has_all_in(flow) == parts.declares_all_in(flow) } by {
    has_what_is_declared(names, parts, flow)
  }

  prove every header in headers {
    every term in header.rate { names.has(term) == parts.declares(term) }
  } by {
    has_each_declared_term(names, parts, term)
  }

  prove every problem: Problem {
    if names.lacks(problem) { parts.lacks(problem) }
  } by {
    lacks_what_is_undeclared(names, parts, problem)
  }

  proof recipes_are_named(flows, headers, names, parts)
  routes = flows.map(flow => Route.new(flow, names))
  proof rivals_are_together(routes, flows, stocks)
  proof routes_belong(routes, flows, headers, names, parts)
  recipes = assemble(headers, routes, stocks, names)
  proof priorities_rise(headers)
  has_shifts = routes.any(route => route.shift is not none)
  Network {
    names,
    stocks,
    routes,
    recipes,
    curves: polylines,
    has_shifts,
    flows: proof_only(flows),
    headers: proof_only(headers),
  }
}

// The most urgent flows come first, and those that draw on a stock as equals are side by side.
// Among those, the plain flows come before the legs.
pub fn in_serving_order(flows: [Transfer]) -> List<Transfer> {
  claim is_permutation(result, flows)

  var sorted = copy flows
  sorted.sort_with((a, b) => is_served_before(a, b))
  sorted
}

fn is_served_before(a: Transfer, b: Transfer) -> Bool {
  if a.priority != b.priority { return a.priority < b.priority }
  if a.source != b.source { return a.source < b.source }
  if (a.recipe is none) != (b.recipe is none) { a.recipe is none } else { a.name < b.name }
}

// The most urgent recipes come first, and equals are in the order in which their queue starts.
fn in_queue_order(headers: [Header]) -> List<Header> {
  claim is_permutation(result, headers) and are_in_queue_order(result)

  var sorted = copy headers
  sorted.sort_with((a, b) => is_queued_before(a, b))
  sorted
}

fn is_queued_before(a: Header, b: Header) -> Bool {
  if a.priority != b.priority { a.priority < b.priority } else { a.name < b.name }
}

pub proof fn flow_order_is_ignored(a: Definition, b: Definition, shuffled: [Recipe]) {
  require listing.is_reordered(a, b, shuffled)
  claim if Network.new(a) returns one and Network.new(b) returns other { identical(one, other) }
  claim (Network.new(a) succeeds) == (Network.new(b) succeeds)
  claim if Network.new(a) fails one and Network.new(b) fails other { one == other }

  listing.lists_are_reordered(a, b, shuffled)

  // With more flows than a list holds, neither call returns.
  if transfers_of(a).size > Size.max_items() { return }

  if transfers_of(a).all_distinct(flow => flow.name) {
    serving_order_is_unique(transfers_of(a), transfers_of(b))
  } else {
    repeats_are_found_in_one_order(transfers_of(a), transfers_of(b))
  }

  if headers_of(a).all_distinct(header => header.name) {
    queue_order_is_unique(headers_of(a), headers_of(b))
  } else {
    repeated_recipes_are_found_in_one_order(headers_of(a), headers_of(b))
  }
}

pub proof fn input_values_are_ignored(a: Definition, b: Definition) {
  require identical(b, Definition { ..a, inputs: b.inputs })
  require a.inputs.map(input => input.name) == b.inputs.map(input => input.name)
  claim if Network.new(a) returns one and Network.new(b) returns other { identical(one, other) }
}

proof fn serving_order_is_unique(a: [Transfer], b: [Transfer]) {
  require is_permutation(a, b), a.all_distinct(flow => flow.name)
  claim identical(in_serving_order(a), in_serving_order(b))

  one = in_serving_order(a)
  other = in_serving_order(b)
  permutation_distinct(one, a, flow => flow.name)
  permutation_sorted(other, one, (x, y) => is_served_before(x, y))
}

// Flows that share a name may tie, but the names still come out in one order.
proof fn repeats_are_found_in_one_order(a: [Transfer], b: [Transfer]) {
  require is_permutation(a, b), not a.all_distinct(flow => flow.name)
  claim in_serving_order(a).map(flow => flow.name) == in_serving_order(b).map(flow => flow.name)
  claim not in_serving_order(a).map(flow => flow.name).all_distinct(name => name)

  one = in_serving_order(a)
  other = in_serving_order(b)
  permutation_distinct(one, a, flow => flow.name)
  prove is_permutation(other, one)
  permutation_map(other, one, flow => bare(flow))
  permutation_sorted(
    other.map(flow => bare(flow)),
    one.map(flow => bare(flow)),
    (x, y) => is_served_before(x, y),
  )
}

// A flow with only what the serving order looks at.
spec fn bare(flow: Transfer) -> Transfer {
  Transfer {
    name: flow.name,
    source: flow.source,
    target: "",
    recipe: if flow.recipe is none { none } else { "" },
    priority: flow.priority,
  }
}

proof fn queue_order_is_unique(a: [Header], b: [Header]) {
  require is_permutation(a, b), a.all_distinct(header => header.name)
  claim identical(in_queue_order(a), in_queue_order(b))

  unfold are_in_queue_order(in_queue_order(a))
}

proof fn repeated_recipes_are_found_in_one_order(a: [Header], b: [Header]) {
  require is_permutation(a, b), not a.all_distinct(header => header.name)

  spec one = in_queue_order(a)
  spec other = in_queue_order(b)
  claim one.map(header => header.name) == other.map(header => header.name)
  claim not one.map(header => header.name).all_distinct(name => name)

  permutation_distinct(one, a, header => header.name)
  prove is_permutation(other, one)
  permutation_map(other, one, header => bare_header(header))
  permutation_sorted(
    other.map(header => bare_header(header)),
    one.map(header => bare_header(header)),
    (x, y) => is_queued_before(x, y),
  )
}

spec fn bare_header(header: Header) -> Header { Header { ..header, rate: [], has_legs: false } }

fn Route.new(flow: Transfer, names: Names) -> Route {
  proved require if flow.recipe is some(recipe) { names.recipes.has(recipe) }
  claim succeeds == (is_flow(flow) and names.has_all_in(flow))
  claim if fails problem {
    is_flow_fault(flow, problem) or (refers_to(flow, problem) and names.lacks(problem))
  }

  claim if succeeds { result.is_built_from(flow, names) }

  units = BatchSize.of(flow.units) else fail Problem.bad_units(flow.name)
  delay = Delay.of(flow.delay) else fail Problem.negative_delay(flow.name)
  (under_way, first_in_transit) = check_under_way(flow) else fail Problem.bad_under_way(flow.name)
  Route {
    name: flow.name,
    source: names.stock(flow.source),
    target: names.stock(flow.target),
    pace: match flow.recipe {
      some(recipe) => :recipe(names.recipe(recipe))
      none => :own(Formula.new(flow.name, flow.rate, names))
    },
    units,
    priority: flow.priority,
    delay,
    under_way,
    first_in_transit,
    shift: if flow.shift is some(input) { names.input(input) } else { none },
  }
}

// Returns the shipments that a flow starts with, and their total.
fn check_under_way(flow: Transfer) -> (List<Units>, Units)? {
  claim (result is not none) == can_be_under_way(flow)
  claim if result is some((shipments, total)) {
    shipments == flow.under_way and total == shipments.sum() and shipments.size <= flow.delay
  }

  // A shipment that's due any later couldn't have been sent before the start.
  if flow.under_way.size > flow.delay { return none }

  var shipments = List<Units>(), total: Units = 0
  for number in flow.under_way {
    units = try Units.of(number)
    shipments.push(units)
    total = try total.checked_add(units)
  }

  (shipments, total)
}

// The rest of this file is only for claims.

// The network has just the parts that were declared, each as it was declared and under its name.
pub spec fn Network.is_built_from(self, definition: Definition) -> Bool {
  is_permutation(@flows, transfers_of(definition))
    and is_permutation(@headers, headers_of(definition))
    and @has_parts(definition.stocks, definition.curves, definition.inputs)
}

spec fn Network.has_parts(self, stocks: [Stock], curves: [Curve], inputs: [Input]) -> Bool {
  @names.are_of(stocks, @flows, @headers, curves, inputs)
    and @stocks == stocks
    and identical(@curves.map(curve => curve.points), curves.map(curve => curve.points))
    and @recipes.size == @headers.size
    and (every at, recipe in @recipes { recipe.is_built_from(@headers[at], @names) })
    and @routes.size == @flows.size
    and every at, route in @routes { route.is_built_from(@flows[at], @names) }
}

pub spec fn Route.is_built_from(self, flow: Transfer, names: Names) -> Bool {
  @name == flow.name
    and names.stocks.get(flow.source) == @source
    and names.stocks.get(flow.target) == @target
    and (match @pace {
      :own(rate) =>
        flow.recipe is none and identical(rate.terms, flow.rate) and identical(rate.names, names)
      :recipe(at) => flow.recipe is some(recipe) and names.recipes.get(recipe) == at
    })
    and @units == flow.units
    and @priority == flow.priority
    and @delay == flow.delay
    and @under_way == flow.under_way
    and @first_in_transit == flow.under_way.sum()
    and match flow.shift {
      some(input) => @shift is some(at) and names.inputs.get(input) == at
      none => @shift is none
    }
}

pub spec fn Route.is_leg_of(self, recipe: Int) -> Bool { @pace is :recipe(at) and at == recipe }

pub spec fn are_in_queue_order(headers: [Header]) -> Bool {
  opaque

  headers.sorted((a, b) => is_queued_before(a, b))
}

// The routes from `first` to `end` are all those of one priority.
pub spec fn Network.is_priority(self, first: Int, end: Int) -> Bool {
  0 <= first < end <= @routes.size and every at, route in @routes {
    (route.priority < @routes[first].priority) == (at < first)
      and (route.priority > @routes[first].priority) == (at >= end)
  }
}

// Rivals draw on one stock with the same priority, and are both plain or both legs.
pub spec fn are_rivals(a: Route, b: Route) -> Bool {
  a.source == b.source and a.priority == b.priority and a.is_leg() == b.is_leg()
}

// Rivals are side by side, in the order of their names.
pub spec fn are_rivals_together(routes: [Route]) -> Bool {
  opaque

  every last in 0..routes.size {
    every first in 0..last {
      if are_rivals(routes[first], routes[last]) {
        routes[first].name < routes[last].name
          and every at in first..last { are_rivals(routes[at], routes[last]) }
      }
    }
  }
}

proof fn rivals_are_together(routes: [Route], flows: [Transfer], stocks: [Stock]) {
  require flows.sorted((a, b) => is_served_before(a, b)), routes.size == flows.size
  require flows.all_distinct(flow => flow.name), stocks.all_distinct(stock => stock.name)
  require every at, route in routes {
    route.name == flows[at].name
      and route.priority == flows[at].priority
      and route.is_leg() == (flows[at].recipe is not none)
      and route.source < stocks.size
      and stocks[route.source].name == flows[at].source
  }

  claim are_rivals_together(routes) and are_in_order(routes, stocks)
}

proof fn priorities_rise(headers: [Header]) {
  require are_in_queue_order(headers)
  claim every later in 0..headers.size {
    every at in 0..later { headers[at].priority <= headers[later].priority }
  }
}

proof fn recipes_are_named(flows: [Transfer], headers: [Header], names: Names, parts: Parts) {
  require are_linked(flows, headers)
  require names.are_of(parts.stocks, flows, headers, parts.curves, parts.inputs)
  claim every flow in flows {
    if flow.recipe is some(recipe) { names.recipes.has(recipe) }
  }
}

proof fn routes_belong(
  routes: [Route],
  flows: [Transfer],
  headers: [Header],
  names: Names,
  parts: Parts,
) {
  require are_linked(flows, headers), routes.size == flows.size
  require names.are_of(parts.stocks, flows, headers, parts.curves, parts.inputs)
  require every at, route in routes { route.is_built_from(flows[at], names) }
  claim belong_to(routes, headers)
}
