// What a flow is promised when its stock covers it, in terms of what the host declared.

part of stockflow

// A flow's rate in a period, in billionths of a unit.
spec fn Model.rate(self, flow: Flow, period: Int) -> Int {
  billionths(@value(flow.rate, period) else 0.0)
}

// The rates of the flows that leave a stock with this priority, or a more urgent one.
spec fn Model.demand(self, flows: [Flow], stock: Str, priority: Int, period: Int) -> Int {
  flows.sum(flow => if flow.source == stock and flow.priority <= priority {
    @rate(flow, period)
  } else {
    0
  })
}

// The flow's source opened with enough for its rate and all that are as urgent or more, to within a
// millionth of a unit.
spec fn Model.covers(self, flows: [Flow], flow: Flow, period: Int) -> Bool {
  @demand(flows, flow.source, flow.priority, period)
    <= @level_after(flow.source, period) * billion + billion / 1_000_000
}

// However the rates are rounded, a shortage is only reported if they don't fit in the stock.
pub proof fn covered_flow_is_never_held_back(
  model: Model,
  definition: Definition,
  at: Int,
  period: Int,
) {
  require model.is_built_from(definition), 0 <= at < definition.flows.size
  require 0 <= period < model.computed()

  spec flow = definition.flows[at]
  spec now = model.movement(flow.name, period)
  claim if model.covers(definition.flows, flow, period) { now.sent == now.requested }
}
