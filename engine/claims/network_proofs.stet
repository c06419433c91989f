// Why a network doesn't depend on the order of its declarations, and keeps its claims. None of this
// is compiled.

part of network

pub proof fn flow_order_is_ignored(a: Definition, b: Definition, shuffled: [Recipe]) {
  require listing.is_reordered(a, b, shuffled)
  claim if Network.new(a) returns one and Network.new(b) returns other { identical(one, other) }
  claim (Network.new(a) succeeds) == (Network.new(b) succeeds)
  claim if Network.new(a) fails one and Network.new(b) fails other { one == other }

  listing.lists_are_reordered(a, b, shuffled)

  // With more flows than a list holds, neither call returns.
  if transfers_of(a).size > Size.max_items() { return }

  if transfers_of(a).all_distinct(flow => flow.name) {
    serving_order_is_unique(transfers_of(a), transfers_of(b))
  } else {
    repeats_are_found_in_one_order(transfers_of(a), transfers_of(b))
  }

  if headers_of(a).all_distinct(header => header.name) {
    queue_order_is_unique(headers_of(a), headers_of(b))
  } else {
    repeated_recipes_are_found_in_one_order(headers_of(a), headers_of(b))
  }
}

pub proof fn input_values_are_ignored(a: Definition, b: Definition) {
  require identical(b, Definition { ..a, inputs: b.inputs })
  require a.inputs.map(input => input.name) == b.inputs.map(input => input.name)
  claim if Network.new(a) returns one and Network.new(b) returns other { identical(one, other) }
}

proof fn serving_order_is_unique(a: [Transfer], b: [Transfer]) {
  require is_permutation(a, b), a.all_distinct(flow => flow.name)
  claim identical(in_serving_order(a), in_serving_order(b))

  one = in_serving_order(a)
  other = in_serving_order(b)
  permutation_distinct(one, a, flow => flow.name)
  permutation_sorted(other, one, (x, y) => is_served_before(x, y))
}

// Flows that share a name may tie, but the names still come out in one order.
proof fn repeats_are_found_in_one_order(a: [Transfer], b: [Transfer]) {
  require is_permutation(a, b), not a.all_distinct(flow => flow.name)
  claim in_serving_order(a).map(flow => flow.name) == in_serving_order(b).map(flow => flow.name)
  claim not in_serving_order(a).map(flow => flow.name).all_distinct(name => name)

  one = in_serving_order(a)
  other = in_serving_order(b)
  permutation_distinct(one, a, flow => flow.name)
  prove is_permutation(other, one)
  permutation_map(other, one, flow => bare(flow))
  permutation_sorted(
    other.map(flow => bare(flow)),
    one.map(flow => bare(flow)),
    (x, y) => is_served_before(x, y),
  )
}

// A flow with only what the serving order looks at.
spec fn bare(flow: Transfer) -> Transfer {
  Transfer {
    name: flow.name,
    source: flow.source,
    target: "",
    recipe: if flow.recipe is none { none } else { "" },
    priority: flow.priority,
  }
}

proof fn queue_order_is_unique(a: [Header], b: [Header]) {
  require is_permutation(a, b), a.all_distinct(header => header.name)
  claim identical(in_queue_order(a), in_queue_order(b))

  unfold are_in_queue_order(in_queue_order(a))
}

proof fn repeated_recipes_are_found_in_one_order(a: [Header], b: [Header]) {
  require is_permutation(a, b), not a.all_distinct(header => header.name)

  spec one = in_queue_order(a)
  spec other = in_queue_order(b)
  claim one.map(header => header.name) == other.map(header => header.name)
  claim not one.map(header => header.name).all_distinct(name => name)

  permutation_distinct(one, a, header => header.name)
  prove is_permutation(other, one)
  permutation_map(other, one, header => bare_header(header))
  permutation_sorted(
    other.map(header => bare_header(header)),
    one.map(header => bare_header(header)),
    (x, y) => is_queued_before(x, y),
  )
}

spec fn bare_header(header: Header) -> Header { Header { ..header, rate: [], has_legs: false } }

proof fn rivals_are_together(routes: [Route], flows: [Transfer], stocks: [Stock]) {
  require flows.sorted((a, b) => is_served_before(a, b)), routes.size == flows.size
  require flows.all_distinct(flow => flow.name), stocks.all_distinct(stock => stock.name)
  require every at, route in routes {
    route.name == flows[at].name
      and route.priority == flows[at].priority
      and route.is_leg() == (flows[at].recipe is not none)
      and route.source < stocks.size
      and stocks[route.source].name == flows[at].source
  }

  claim are_rivals_together(routes) and are_in_order(routes, stocks)
}

proof fn priorities_rise(headers: [Header]) {
  require are_in_queue_order(headers)
  claim every later in 0..headers.size {
    every at in 0..later { headers[at].priority <= headers[later].priority }
  }
}

proof fn recipes_are_named(flows: [Transfer], headers: [Header], names: Names, parts: Parts) {
  require are_linked(flows, headers)
  require names.are_of(parts.stocks, flows, headers, parts.curves, parts.inputs)
  claim every flow in flows {
    if flow.recipe is some(recipe) { names.recipes.has(recipe) }
  }
}

proof fn routes_belong(
  routes: [Route],
  flows: [Transfer],
  headers: [Header],
  names: Names,
  parts: Parts,
) {
  require are_linked(flows, headers), routes.size == flows.size
  require names.are_of(parts.stocks, flows, headers, parts.curves, parts.inputs)
  require every at, route in routes { route.is_built_from(flows[at], names) }
  claim belong_to(routes, headers)
}
