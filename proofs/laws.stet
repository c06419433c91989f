// The rules that compare two models, or span many periods.

part of stockflow

// Two models with the same network, and the same inputs before period `end`, have the same results
// before `end`, whatever edits and runs each has been through. So a future input never affects the
// past, and an edited model agrees with a new one.
pub proof fn results_depend_only_on_earlier_inputs(a: Model, b: Model, end: Int) {
  require identical(a.network, b.network)
  require 0 <= end < a.history.size, end < b.history.size
  require every period in 0..end {
    identical(inputs_in(period, a.inputs), inputs_in(period, b.inputs))
  }

  claim a.history[..end + 1] == b.history[..end + 1]

  if end > 0 { results_depend_only_on_earlier_inputs(a, b, end - 1) }
}

// A model that was built from `original`, and then run and edited in any way, has the results of
// one that was built with its inputs as they now are.
pub proof fn edits_agree_with_rebuilding(
  original: Definition,
  edited: Model,
  revised: Definition,
  rebuilt: Model,
) {
  require identical(revised, Definition { ..original, inputs: revised.inputs })
  require revised.inputs.map(input => input.name) == original.inputs.map(input => input.name)
  require Model.new(original) returns one and identical(edited.network, one.network)
  require Model.new(revised) returns other and identical(rebuilt.network, other.network)
  require identical(edited.inputs, rebuilt.inputs)

  spec end = min(edited.computed(), rebuilt.computed())
  claim identical(edited.network, rebuilt.network)
  claim edited.history[..end + 1] == rebuilt.history[..end + 1]

  // A network keeps only the names of the inputs, so the two models have the same one.
  network.input_values_are_ignored(original, revised)
  results_depend_only_on_earlier_inputs(edited, rebuilt, end)
}

// Declaring the flows, recipes and legs in another order builds the very same model, so no call can
// tell the two apart. A definition that's refused in one order is refused in all, with the same
// problem.
pub proof fn flow_order_is_ignored(a: Definition, b: Definition, shuffled: [Recipe]) {
  require listing.is_reordered(a, b, shuffled)
  claim if Model.new(a) returns one and Model.new(b) returns other { identical(one, other) }
  claim (Model.new(a) succeeds) == (Model.new(b) succeeds)
  claim if Model.new(a) fails one and Model.new(b) fails other { one == other }

  network.flow_order_is_ignored(a, b, shuffled)
}

// What's sent in a period is scheduled by that period's inputs, and what's due is delivered.
pub proof fn deliveries_are_on_time(model: Model, period: Int) {
  require 0 <= period < model.history.size - 1

  spec routes = model.network.routes
  spec closing = model.history[period + 1]
  claim is_scheduled(routes, inputs_in(period, model.inputs), period, closing.due_in)
  claim is_on_time(routes, model.history[..period + 1], closing.due_in, closing.movements)
}
