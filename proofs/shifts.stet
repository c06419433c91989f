// When shipments arrive, in terms of the delays and shifts that the host declared.

part of stockflow

// The value in a period of the input that a flow names as its shift, as that input is now.
spec fn Model.shift(self, flow: Transfer, period: Int) -> F64? {
  at = try @network.names.inputs.get(try flow.shift)
  inputs_in(period, @inputs).get(at)
}

// The period in which what a flow sends in `period` has to arrive.
spec fn Model.arrival(self, flow: Transfer, period: Int) -> Int {
  opaque

  period + flow.delay + if @shift(flow, period) is some(shift) { periods_in(shift) } else { 0 }
}

spec fn Model.is_unshifted(self, flow: Transfer, count: Int) -> Bool {
  every period in 0..count { (@shift(flow, period) else 0.0) == 0.0 }
}

// What a flow sent in the first `count` periods that has to arrive in `period`.
spec fn Model.sent_for(self, flow: Transfer, period: Int, count: Int) -> Int {
  if count <= 0 { return 0 }
  last = if @arrival(flow, count - 1) == period { @movement(flow.name, count - 1).sent } else { 0 }
  @sent_for(flow, period, count - 1) + last
}

// What it sent in those periods that has to arrive in `period` or later.
spec fn Model.sent_for_later(self, flow: Transfer, period: Int, count: Int) -> Int {
  claim result >= 0

  if count <= 0 { return 0 }
  last = if @arrival(flow, count - 1) >= period { @movement(flow.name, count - 1).sent } else { 0 }
  @sent_for_later(flow, period, count - 1) + last
}

// A shipment takes the time that applied when it was sent, and those that were under way at the
// start arrive as declared. A flow delivers nothing else.
pub proof fn shipments_take_their_time(model: Model, definition: Definition, at: Int, period: Int) {
  require model.is_built_from(definition), 0 <= at < transfers_of(definition).size
  require 0 <= period < model.computed()

  spec flow = transfers_of(definition)[at]
  claim model.movement(flow.name, period).arrived
    == (flow.under_way.get(period) else 0) + model.sent_for(flow, period, period + 1)

  route = route_of(model, definition, at)
  deliveries_are_on_time(model, period)
  if flow.shift is none {
    unshifted_arrivals(model, flow, period, period + 1)
  } else {
    bookings_by_name(model, definition, at, period, period)
    schedule_by_name(model, definition, at, period)
  }
}

// No period is computed with a shift that isn't whole, or that would have a shipment arrive before
// it's sent, even if nothing is sent.
pub proof fn shifts_are_usable(model: Model, definition: Definition, at: Int, period: Int) {
  require model.is_built_from(definition), 0 <= at < transfers_of(definition).size
  require 0 <= period < model.computed()

  spec flow = transfers_of(definition)[at]
  claim flow.shift is none
    or (model.shift(flow, period) is some(shift) and is_usable(shift, flow.delay))
  claim model.arrival(flow, period) >= period

  route = route_of(model, definition, at)
  deliveries_are_on_time(model, period)
}

// What's in transit after `count` periods is what's still under way from the start, and what was
// sent and is due later. It's never negative, so it can't hide units that were made from nothing.
pub proof fn transit_is_what_has_yet_to_arrive(
  model: Model,
  definition: Definition,
  at: Int,
  count: Int,
) {
  require model.is_built_from(definition), 0 <= at < transfers_of(definition).size
  require 0 <= count <= model.computed()

  spec flow = transfers_of(definition)[at]
  spec in_transit = model.movement(flow.name, count - 1).in_transit
  claim in_transit
    == flow.under_way[min(count, flow.under_way.size)..].sum()
      + model.sent_for_later(flow, count, count)
  claim in_transit >= 0

  prove every units in flow.under_way { units >= 0 }
  prove flow.under_way[min(count, flow.under_way.size)..].sum() >= 0
  if count > 0 {
    transit_is_what_has_yet_to_arrive(model, definition, at, count - 1)
    shipments_take_their_time(model, definition, at, count - 1)
    shifts_are_usable(model, definition, at, count - 1)
    arrivals_add_up(model, flow, count - 1, count)
  }
}

// The rest of this file only serves those proofs.

proof fn arrivals_add_up(model: Model, flow: Transfer, period: Int, count: Int) {
  claim model.sent_for_later(flow, period, count)
    == model.sent_for(flow, period, count) + model.sent_for_later(flow, period + 1, count)

  if count > 0 { arrivals_add_up(model, flow, period, count - 1) }
}

proof fn unshifted_arrivals(model: Model, flow: Transfer, period: Int, count: Int) {
  spec sent_in = period - flow.delay
  claim if flow.shift is none or model.is_unshifted(flow, count) {
    model.sent_for(flow, period, count)
      == if 0 <= sent_in < count { model.movement(flow.name, sent_in).sent } else { 0 }
  }

  if count > 0 {
    unshifted_arrivals(model, flow, period, count - 1)
    unfold model.arrival(flow, count - 1)
    if model.shift(flow, count - 1) is some(shift) and shift == 0.0 {
      timing.zero_adds_nothing(shift)
    }

    prove if flow.shift is none or model.is_unshifted(flow, count) {
      model.arrival(flow, count - 1) == count - 1 + flow.delay
    }
  }
}

proof fn schedule_by_name(model: Model, definition: Definition, at: Int, period: Int) {
  require model.is_built_from(definition), 0 <= at < transfers_of(definition).size
  require 0 <= period < model.computed(), transfers_of(definition)[at].shift is not none

  spec route = route_of(model, definition, at)
  spec due_in = model.history[period + 1].due_in
  claim route < due_in.size
    and timing.is_counted(model.arrival(transfers_of(definition)[at], period), due_in[route])

  deliveries_are_on_time(model, period)
}

proof fn bookings_by_name(model: Model, definition: Definition, at: Int, period: Int, count: Int) {
  require model.is_built_from(definition), 0 <= at < transfers_of(definition).size
  require 0 <= count <= period < model.computed(), transfers_of(definition)[at].shift is not none
  claim booked_for(period, route_of(model, definition, at), model.history[..count + 1])
    == model.sent_for(transfers_of(definition)[at], period, count)

  if count > 0 {
    bookings_by_name(model, definition, at, period, count - 1)
    schedule_by_name(model, definition, at, count - 1)
  }
}
