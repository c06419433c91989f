// How plain flows of equal priority share a stock, in terms of what the host declared.

part of stockflow

spec fn are_declared_rivals(a: Transfer, b: Transfer) -> Bool {
  a.source == b.source and a.priority == b.priority and a.is_plain() == b.is_plain()
}

// What a flow and all its rivals sent in a period.
spec fn Model.tier_sent(self, flows: [Transfer], flow: Transfer, period: Int) -> Int {
  flows.sum(other => if are_declared_rivals(other, flow) {
    @movement(other.name, period).sent
  } else {
    0
  })
}

// What they asked for.
spec fn Model.tier_requested(self, flows: [Transfer], flow: Transfer, period: Int) -> Int {
  flows.sum(other => if are_declared_rivals(other, flow) {
    @movement(other.name, period).requested
  } else {
    0
  })
}

// However many plain flows declare one source and priority, they share in proportion to their
// requests. An odd unit goes to the one that rounding has cost the most, and then to the name that
// sorts first.
pub proof fn rivals_share_fairly(
  model: Model,
  definition: Definition,
  at: Int,
  other_at: Int,
  period: Int,
) {
  require model.is_built_from(definition), 0 <= period < model.computed()
  require 0 <= at < transfers_of(definition).size, 0 <= other_at < transfers_of(definition).size
  require transfers_of(definition)[at].is_plain()

  spec flow = transfers_of(definition)[at]
  spec other = transfers_of(definition)[other_at]
  spec now = model.movement(flow.name, period)
  spec given = model.tier_sent(transfers_of(definition), flow, period)
  spec asked = model.tier_requested(transfers_of(definition), flow, period)
  claim model.movement(flow.name, -1).credit == 0
  claim fairness.gets_its_share(model.movement(flow.name, period - 1).credit, now, given, asked)
  claim if are_declared_rivals(other, flow) {
    not fairness.goes_out_of_turn(
      now,
      model.movement(other.name, period),
      flow.name < other.name,
      given,
      asked,
    )
  }

  routes = model.network.routes
  before = model.history[period].movements
  movements = model.history[period + 1].movements
  route = route_of(model, definition, at)
  other_route = route_of(model, definition, other_at)
  (first, end) = fairness.tier_around(routes, route)
  tier_totals_by_name(model, definition, at, period, first, end)
  fairness.is_fair_to_each(routes, before, movements, first, end, route, other_route)
}

// The rest of this file only serves that proof.

proof fn tier_totals_by_name(
  model: Model,
  definition: Definition,
  at: Int,
  period: Int,
  first: Int,
  end: Int,
) {
  require model.is_built_from(definition), 0 <= period < model.computed()
  require 0 <= at < transfers_of(definition).size
  require fairness.is_tier(model.network.routes, first, end),
    first <= route_of(model, definition, at) < end

  spec flow = transfers_of(definition)[at]
  spec tier = model.history[period + 1].movements[first..end]
  claim model.tier_sent(transfers_of(definition), flow, period)
    == tier.sum(movement => movement.sent)
  claim model.tier_requested(transfers_of(definition), flow, period)
    == tier.sum(movement => movement.requested)

  flows = model.network.flows
  movements = model.history[period + 1].movements
  first_tier_totals(model, flows, movements, flow, period, first, end, flows.size)
  tier_totals_ignore_order(model, flows, transfers_of(definition), flow, period)
}

proof fn first_tier_totals(
  model: Model,
  flows: [Transfer],
  movements: [Movement],
  flow: Transfer,
  period: Int,
  first: Int,
  end: Int,
  count: Int,
) {
  require 0 <= first < end <= flows.size, movements.size == flows.size, 0 <= count <= flows.size
  require every at, other in flows { are_declared_rivals(other, flow) == (first <= at < end) }
  require every at, other in flows { model.movement(other.name, period) == movements[at] }

  spec seen = movements[min(first, count)..min(end, count)]
  claim model.tier_sent(flows[..count], flow, period) == seen.sum(movement => movement.sent)
  claim model.tier_requested(flows[..count], flow, period)
    == seen.sum(movement => movement.requested)

  if count > 0 {
    first_tier_totals(model, flows, movements, flow, period, first, end, count - 1)
  }
}

proof fn tier_totals_ignore_order(
  model: Model,
  a: [Transfer],
  b: [Transfer],
  flow: Transfer,
  period: Int,
) {
  require is_permutation(a, b)
  claim model.tier_sent(a, flow, period) == model.tier_sent(b, flow, period)
  claim model.tier_requested(a, flow, period) == model.tier_requested(b, flow, period)
}
