// The rules that compare two models.

part of stockflow

// Two models with the same network, and the same inputs before period `end`, have the same results
// before `end`, whatever edits and runs each has been through. So a future input never affects the
// past, and an edited model agrees with a new one.
pub proof fn results_depend_only_on_earlier_inputs(a: Model, b: Model, end: Int) {
  require identical(a.network, b.network)
  require 0 <= end < a.history.size, end < b.history.size
  require every period in 0..end {
    identical(inputs_in(period, a.inputs), inputs_in(period, b.inputs))
  }

  claim a.history[..end + 1] == b.history[..end + 1]

  if end > 0 {
    results_depend_only_on_earlier_inputs(a, b, end - 1)
    prove recompute(a.network, inputs_in(end - 1, a.inputs), a.history[..end]) == a.history[end]
    prove recompute(b.network, inputs_in(end - 1, b.inputs), b.history[..end]) == b.history[end]
    prove a.history[end] == b.history[end]
  }
}

// Declaring the flows in another order builds the very same model, so no call can tell the two
// apart.
pub proof fn flow_order_is_ignored(a: Definition, b: Definition) {
  require identical(b, Definition { ..a, flows: b.flows }), is_permutation(a.flows, b.flows)
  require a.flows.all_distinct(flow => flow.name)
  claim if Model.new(a) returns one and Model.new(b) returns other { identical(one, other) }

  network.serving_order_is_unique(a.flows, b.flows)
  prove if Network.new(a) returns one and Network.new(b) returns other { identical(one, other) }
}
