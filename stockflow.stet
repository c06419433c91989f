// A stock-and-flow engine for spreadsheets. The host builds a Model from a Definition, runs it, and
// reads its time series. After an edit to an input, the next run starts from the edited period.

import ./definition { Definition, NameInPeriod, Problem }
import ./engine/network { Network }
import ./engine/period { start, step }
import ./engine/rules { is_balanced, is_rationed, is_sound, total_units }
import ./engine/snapshot { Snapshot }

// A model, and the periods of it that have been computed.
pub type Model {
  network: Network,
  periods: Int,
  // Each input's values, by period.
  inputs: List<List<F64>>,
  // The state at the start, and then at the end of each computed period.
  history: List<Snapshot>,
} where history.size > 0
  // No unit is made or lost, and each stock changes by just what its flows report.
  claim every snapshot in @history { total_units(snapshot) == total_units(@history[0]) }
  claim every at in 1..@history.size { is_balanced(@network, @history[at - 1], @history[at]) }
  // A protected stock is never negative.
  claim every snapshot in @history { is_sound(@network, snapshot) }
  // A flow is only held back by a stock that ran out, and never for a less urgent flow.
  claim every at in 1..@history.size {
    is_rationed(@network, @history[at - 1].levels, @history[at].movements)
  }

// What a flow did in one period, and what it had in transit at the end.
pub data FlowPeriod { requested: Int, sent: Int, arrived: Int, in_transit: Int }

// A period in which a flow sent `units` fewer than it asked for.
pub data Shortfall { period: Int, units: Int }

// Checks and copies a definition. No period is computed until the model is run.
export fn Model.new(definition: Definition) -> Model fails Problem {
  if definition.periods < 0 { fail :negative_periods }
  network = Network.new(definition)
  for input in definition.inputs {
    if input.values.size != definition.periods { fail :wrong_input_size(input.name) }
    check_finite(input.name, 0, input.values)
  }

  inputs = definition.inputs.map(input => input.values)
  history: List<Snapshot> = [start(network)]
  Model { network, periods: definition.periods, inputs, history }
}

// Returns how many periods have results. They're always the first ones.
export fn Model.computed(self) -> Int { @history.size - 1 }

// Computes the periods that have no results yet. If one has a problem, the run stops there, and the
// periods before it can still be read.
export fn Model.run(edit self) fails Problem { @run_until(@periods) }

// Does the same, for just the periods before `end`.
export fn Model.run_until(edit self, end: Int) fails Problem {
  if not 0 <= end <= @periods { fail :period_out_of_range(end) }
  for period in @computed()..end {
    @history.push(step(@network, @inputs.map(series => series[period]), @history))
  }
}

// Replaces an input's values from period `first` on, for as many periods as there are `values`.
// Results from the first value that differs are discarded, for the next run to compute again. An
// edit that's refused changes nothing.
export fn Model.set_input(edit self, input: Str, first: Int, values: [F64]) fails Problem {
  at = @network.names.input(input)
  if not 0 <= first <= @periods { fail :period_out_of_range(first) }
  if values.size > @periods - first { fail :wrong_input_size(input) }
  check_finite(input, first, values)

  changed = overwrite(edit @inputs[at], first, values) else return
  @history.truncate(changed + 1)
}

// Returns a stock's level at the end of each computed period, from `first` on.
export fn Model.levels(self, stock: Str, first: Int = 0) -> List<Int> fails Problem {
  at = @network.names.stock(stock)
  @results_from(first).map(snapshot => snapshot.levels[at])
}

// Returns what a flow did in each computed period, from `first` on.
export fn Model.flow(self, flow: Str, first: Int = 0) -> List<FlowPeriod> fails Problem {
  at = @network.names.flow(flow)
  @results_from(first).map(snapshot => {
    movement = snapshot.movements[at]
    FlowPeriod {
      requested: movement.requested,
      sent: movement.sent,
      arrived: movement.arrived,
      in_transit: movement.in_transit,
    }
  })
}

// Returns the computed periods, from `first` on, in which a flow sent less than it asked for.
export fn Model.held_back(self, flow: Str, first: Int = 0) -> List<Shortfall> fails Problem {
  var shortfalls = List<Shortfall>()
  for offset, row in @flow(flow, first) {
    if row.sent < row.requested {
      shortfalls.push(Shortfall { period: first + offset, units: row.requested - row.sent })
    }
  }

  shortfalls
}

// Describes a problem in English.
export fn message(problem: Problem) -> Text { problem.text() }

fn Model.results_from(self, first: Int) -> [Snapshot] {
  if not 0 <= first <= @computed() { fail Problem.period_out_of_range(first) }
  @history[first + 1..]
}

fn check_finite(input: Str, first: Int, values: [F64]) {
  if values.find_where(value => not value.is_finite()) is some(offset) {
    fail Problem.input_not_finite(NameInPeriod { name: input, period: first + offset })
  }
}

// Returns the first period whose value changed, if any did.
fn overwrite(edit series: [F64], first: Int, values: [F64]) -> Int? {
  require 0 <= first <= series.size - values.size

  for offset, value in values {
    if series[first + offset] != value {
      series[first + offset..first + values.size].copy_from(values[offset..])
      return first + offset
    }
  }

  none
}
