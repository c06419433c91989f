// A stock-and-flow engine for spreadsheets. The host builds a Model from a Definition, runs it, and
// reads its time series. After an edit to an input, the next run starts from the edited period.

part proofs/accounts, proofs/batches, proofs/covered, proofs/declared, proofs/laws, proofs/recipes
part proofs/rivals, proofs/shifts, proofs/waits

// A panic would abort the spreadsheet, with its unsaved work.
must only panic explicitly
must terminate

import ./definition { Definition, Input, NameInPeriod, Problem, Recipe, Term }
import ./engine/assembly { batch_need }
import ./engine/calendar { Calendar }
import ./engine/listing { Transfer, transfers_of }
import ./engine/names { stays_within }
import ./engine/network { Network }
import ./engine/period { start, step }
import ./engine/rationing { add_credit }
import ./engine/rounding { billionths, full_request, is_countable }
import ./engine/snapshot { Movement, Production, Snapshot }
import ./engine/units { billion }
import ./engine/claims/batching { are_recipes_served }
import ./engine/claims/covering { Lineup, Opening, batches_unrequested, unrequested }
import ./engine/claims/denial
import ./engine/claims/fairness { are_tiers_fair }
import ./engine/claims/meaning { Scene }
import ./engine/claims/rules {
  can_step, can_stop, follows_batch_rates, follows_rates, has_put_off_at_most, is_balanced,
  is_rationed, is_sound, total_units, waits_in_turn,
}
import ./engine/claims/timing {
  booked_for, bookings, is_on_time, is_scheduled, is_usable, periods_in,
}
import ./engine/claims/validity { has_fault, is_complete, is_input_fault, is_valid, is_value_fault }

// A model, and the periods of it that have been computed.
pub type Model {
  network: Network,
  periods: Int,
  // Each input's values, by period.
  inputs: List<List<F64>>,
  // The state at the start, and then at the end of each computed period.
  history: List<Snapshot>,
  // The shifted shipments in that history, by when they're due.
  calendar: Calendar,
} where history.size > 0
  // Runs and edits leave the model's structure and its start alone.
  claim every method {
    identical(@network, old @network)
      and @periods == old @periods
      and @inputs.size == (old @inputs).size
  }
  claim @history[0] == start(@network)
  claim stays_within(@network.names.inputs, @inputs.size)
  // No unit is made or lost, and each stock changes by just what its flows report.
  claim every snapshot in @history { total_units(snapshot) == total_units(@history[0]) }
  claim every at in 1..@history.size { is_balanced(@network, @history[at - 1], @history[at]) }
  // A protected stock is never negative.
  claim every snapshot in @history { is_sound(@network, snapshot) }
  // A plain flow is only held back by a stock that ran out, and never for a less urgent flow.
  claim every at in 1..@history.size {
    is_rationed(@network, @history[at - 1].levels, @history[at].movements)
  }
  // A recipe's legs send the same whole batches, and it's only held back by a bottleneck.
  claim every at in 1..@history.size {
    are_recipes_served(@network, @history[at - 1].levels, @history[at])
  }
  claim every count, snapshot in @history { has_put_off_at_most(count, snapshot) }
  claim @calendar.is_of(@history)
  // No result is stale: each is what its period's inputs now give, after the results before it.
  claim @history.size - 1 <= @periods and every series in @inputs { series.size == @periods }
  claim every period in 0..@history.size - 1 {
    past = @history[..period + 1]
    recompute(@network, inputs_in(period, @inputs), past, bookings(@network, past))
      == @history[period + 1]
  }

// What a flow did in one period, and what it had in transit at the end. `still_due` counts the
// units that were put off and still due then. It's 0 for a leg, whose recipe counts batches.
pub data FlowPeriod { requested: Int, sent: Int, arrived: Int, in_transit: Int, still_due: Int = 0 }

// A period in which a flow sent `units` fewer than it asked for.
pub data Shortfall { period: Int, units: Int }

// What a recipe did in one period, in batches, and how many were put off and still due at the end.
pub data RecipePeriod { requested: Int, made: Int, still_due: Int }

// A period in which a recipe made `batches` fewer than it asked for. Its bottlenecks are the
// protected sources that had too little for another once its priority was served, in name order.
pub data RecipeShortfall { period: Int, batches: Int, bottlenecks: List<Text> }

// Checks and copies a definition. No period is computed until the model is run.
export fn Model.new(definition: Definition) -> Model fails Problem {
  claim never panics
  claim succeeds == is_valid(definition)
  claim if fails problem { has_fault(definition, problem) }
  claim if succeeds {
    Network.new(definition) returns _ and identical(result.network, Network.new(definition))
  }

  claim if succeeds {
    identical(result.inputs, definition.inputs.map(input => input.values))
  }

  claim if succeeds { result.is_built_from(definition) and result.computed() == 0 }

  claim if succeeds {
    total_units(result.history[0])
      == definition.stocks.sum(stock => stock.initial)
        + transfers_of(definition).sum(flow => flow.under_way.sum())
  }

  if definition.periods < 0 { fail :negative_periods }
  network = Network.new(definition)
  check_inputs(definition.inputs, definition.periods)

  inputs = definition.inputs.map(input => input.values)
  history: List<Snapshot> = [start(network)]
  Model { network, periods: definition.periods, inputs, history, calendar: Calendar() }
}

// Returns how many periods have results. They're always the first ones.
export fn Model.computed(self) -> Int { @history.size - 1 }

// Computes the periods that have no results yet. If one has a problem, the run stops there, and the
// periods before it can still be read.
export fn Model.run(edit self) fails Problem {
  claim never panics except [add_credit]
  claim (old @history).is_prefix_of(@history) and identical(@inputs, old @inputs)
  claim if succeeds { @computed() == @periods }
  claim if fails problem { @is_stopped_by(problem) }

  @run_until(@periods)
}

// Does the same, for just the periods before `end`.
export fn Model.run_until(edit self, end: Int) fails Problem {
  claim never panics except [add_credit]
  claim (old @history).is_prefix_of(@history) and identical(@inputs, old @inputs)
  claim if succeeds { @computed() == max(end, (old self).computed()) }
  claim if not 0 <= end <= @periods { fails :period_out_of_range(end) and @history == old @history }
  claim if 0 <= end <= @periods and fails problem { @computed() < end and @is_stopped_by(problem) }

  if not 0 <= end <= @periods { fail :period_out_of_range(end) }
  for period in @computed()..end {
    inputs = @inputs.map(series => series[period])
    prove identical(inputs, inputs_in(period, @inputs))
    spec before = @history
    booked = @calendar.due_after(@history, @network)
    @history.push(step(@network, inputs, @history, booked))
    @calendar.book(@history)
    prove recompute(@network, inputs, before, bookings(@network, before)) == @history[period + 1]
  }
}

// Replaces an input's values from period `first` on, for as many periods as there are `values`.
// Results from the first value that differs are discarded, for the next run to compute again. An
// edit that's refused changes nothing.
export fn Model.set_input(edit self, input: Str, first: Int, values: [F64]) fails Problem {
  claim never panics
  claim succeeds
    == (@network.names.inputs.has(input)
      and 0 <= first <= @periods - values.size
      and values.all(value => value.is_finite()))

  claim if fails problem {
    match problem {
      :unknown_input(name) => name == input and not @network.names.inputs.has(input)
      :period_out_of_range(period) => period == first and not 0 <= first <= @periods
      :wrong_input_size(name) => name == input and first + values.size > @periods
      else => is_value_fault(input, first, values, problem)
    }
  }

  // The results of all earlier periods are kept as they were.
  claim @history.is_prefix_of(old @history) and @computed() >= min(first, (old self).computed())
  claim if fails { identical(self, old self) }

  // The first result to be discarded is for a period whose input changed.
  claim @computed() == (old self).computed()
    or not identical(inputs_in(@computed(), @inputs), inputs_in(@computed(), old @inputs))

  // The new values are stored, and no others change.
  claim if succeeds and @network.names.inputs.get(input) is some(edited) {
    @inputs.size == (old @inputs).size and every at, series in @inputs {
      if at == edited {
        is_overwritten(series, (old @inputs)[at], first, values)
      } else {
        identical(series, (old @inputs)[at])
      }
    }
  }

  at = @network.names.input(input)
  if not 0 <= first <= @periods { fail :period_out_of_range(first) }
  if values.size > @periods - first { fail :wrong_input_size(input) }
  check_finite(input, first, values)

  changed = overwrite(edit @inputs[at], first, values) else return
  @calendar.rewind(@history, changed + 1)
  @history.truncate(changed + 1)
}

// Returns a stock's level at the end of each computed period, from `first` on.
export fn Model.levels(self, stock: Str, first: Int = 0) -> List<Int> fails Problem {
  claim never panics
  claim succeeds == (@network.names.stocks.has(stock) and 0 <= first <= @computed())
  claim if fails problem { @is_read_fault(:unknown_stock(stock), first, problem) }
  claim if succeeds {
    result.size == @computed() - first
      and every offset, level in result { level == @level_after(stock, first + offset + 1) }
  }

  at = @network.names.stock(stock)
  @results_from(first).map(snapshot => snapshot.levels[at])
}

// Returns what a flow or a leg did in each computed period, from `first` on.
export fn Model.flow(self, flow: Str, first: Int = 0) -> List<FlowPeriod> fails Problem {
  claim never panics
  claim succeeds == (@network.names.flows.has(flow) and 0 <= first <= @computed())
  claim if fails problem { @is_read_fault(:unknown_flow(flow), first, problem) }
  claim if succeeds {
    result.size == @computed() - first
      and every offset, row in result { shows(row, @movement(flow, first + offset)) }
  }

  at = @network.names.flow(flow)
  @results_from(first).map(snapshot => {
    movement = snapshot.movements[at]
    FlowPeriod {
      requested: movement.requested,
      sent: movement.sent,
      arrived: movement.arrived,
      in_transit: movement.in_transit,
      still_due: movement.still_due,
    }
  })
}

// Returns the computed periods, from `first` on, in which a flow sent less than it asked for.
export fn Model.held_back(self, flow: Str, first: Int = 0) -> List<Shortfall> fails Problem {
  claim never panics
  claim if @flow(flow, first) returns rows { succeeds and lists_shortfalls(result, rows, first) }
  claim if @flow(flow, first) returns rows {
    succeeds and result.sum(short => short.units) == rows.sum(row => units_short(row))
  }

  claim succeeds == (@network.names.flows.has(flow) and 0 <= first <= @computed())
  claim if fails problem { @is_read_fault(:unknown_flow(flow), first, problem) }

  var shortfalls = List<Shortfall>()
  for offset, row in @flow(flow, first) {
    if row.sent < row.requested {
      shortfalls.push(Shortfall { period: first + offset, units: row.requested - row.sent })
    }
  }

  shortfalls
}

// Returns what a recipe did in each computed period, from `first` on.
export fn Model.recipe(self, recipe: Str, first: Int = 0) -> List<RecipePeriod> fails Problem {
  claim never panics
  claim succeeds == (@network.names.recipes.has(recipe) and 0 <= first <= @computed())
  claim if fails problem { @is_read_fault(:unknown_recipe(recipe), first, problem) }
  claim if succeeds {
    result.size == @computed() - first and every offset, row in result {
      now = @production(recipe, first + offset)
      (row.requested, row.made, row.still_due) == (now.requested, now.made, now.still_due)
    }
  }

  // A recipe never has more than two batches still due.
  claim if succeeds {
    every row in result { row.still_due <= 2 }
  }

  at = @network.names.recipe(recipe)
  @results_from(first).map(snapshot => {
    production = snapshot.productions[at]
    RecipePeriod {
      requested: production.requested,
      made: production.made,
      still_due: production.still_due,
    }
  })
}

// Returns the computed periods, from `first` on, in which a recipe made less than it asked for.
export fn Model.recipe_held_back(self, recipe: Str, first: Int = 0) -> List<RecipeShortfall>
    fails Problem {
  claim never panics
  claim succeeds == (@network.names.recipes.has(recipe) and 0 <= first <= @computed())
  claim if fails problem { @is_read_fault(:unknown_recipe(recipe), first, problem) }
  claim if succeeds { @lists_recipe_shortfalls(result, recipe, first, @computed()) }
  claim if succeeds {
    result.sum(short => short.batches) == @batches_short(recipe, first, @computed())
  }

  at = @network.names.recipe(recipe)
  var shortfalls = List<RecipeShortfall>()
  for offset, snapshot in @results_from(first) {
    invariant @lists_recipe_shortfalls(shortfalls, recipe, first, first + offset)
    invariant shortfalls.sum(short => short.batches)
      == @batches_short(recipe, first, first + offset)

    proof bottlenecks_are_stocks(self, at, first + offset)
    production = snapshot.productions[at]
    if production.made < production.requested {
      shortfalls.push(RecipeShortfall {
        period: first + offset,
        batches: production.requested - production.made,
        bottlenecks: production.bottlenecks.map(stock => @network.stocks[stock].name),
      })
    }
  }

  shortfalls
}

// Describes a problem in English.
export fn message(problem: Problem) -> Text { problem.text() }

fn Model.results_from(self, first: Int) -> [Snapshot] {
  if not 0 <= first <= @computed() { fail Problem.period_out_of_range(first) }
  @history[first + 1..]
}

fn check_inputs(inputs: [Input], periods: Int) {
  claim succeeds == every input in inputs { is_complete(input, periods) }
  claim if fails problem {
    any input in inputs { is_input_fault(input, periods, problem) }
  }

  for input in inputs {
    if input.values.size != periods { fail Problem.wrong_input_size(input.name) }
    check_finite(input.name, 0, input.values)
  }
}

fn check_finite(input: Str, first: Int, values: [F64]) {
  require first <= Int.max_value() - values.size

  if values.find_where(value => not value.is_finite()) is some(offset) {
    fail Problem.input_not_finite(NameInPeriod { name: input, period: first + offset })
  }
}

// Returns the first period whose value changed, if any did.
fn overwrite(edit series: [F64], first: Int, values: [F64]) -> Int? {
  require 0 <= first <= series.size - values.size
  claim is_overwritten(series, old series, first, values)
  claim if result is some(changed) {
    first <= changed < series.size and not identical(series[changed], (old series)[changed])
  }

  claim every period in 0..(result else series.size) {
    identical(series[period], (old series)[period])
  }

  for offset, value in values {
    if series[first + offset].bits() != value.bits() {
      series[first + offset..first + values.size].copy_from(values[offset..])
      return first + offset
    }
  }

  none
}

// The rest of this file is only for claims.

// `Model.new` makes this true, and no call changes what it reads. It leaves out the inputs' values,
// which can be edited.
spec fn Model.is_built_from(self, definition: Definition) -> Bool {
  @network.is_built_from(definition)
    and @periods == definition.periods
    and @inputs.size == definition.inputs.size
}

// A stock's level after `count` periods.
spec fn Model.level_after(self, stock: Str, count: Int) -> Int {
  at = @network.names.stocks.get(stock) else return 0
  snapshot = @history.get(count) else return 0
  snapshot.levels.get(at) else 0
}

// What a flow did in a period. Period -1 is the start.
spec fn Model.movement(self, flow: Str, period: Int) -> Movement {
  at = @network.names.flows.get(flow) else return Movement {}
  snapshot = @history.get(period + 1) else return Movement {}
  snapshot.movements.get(at) else Movement {}
}

// What a recipe did in a period. Period -1 is the start.
spec fn Model.production(self, recipe: Str, period: Int) -> Production {
  at = @network.names.recipes.get(recipe) else return Production {}
  snapshot = @history.get(period + 1) else return Production {}
  snapshot.productions.get(at) else Production {}
}

spec fn Model.bottlenecks(self, recipe: Str, period: Int) -> [Text] {
  @production(recipe, period).bottlenecks.map(stock => @network.stocks.get(stock)?.name else "")
}

// These are just the periods from `first` to `end` in which a recipe was held back, in order.
spec fn Model.lists_recipe_shortfalls(
  self,
  shortfalls: [RecipeShortfall],
  recipe: Str,
  first: Int,
  end: Int,
) -> Bool {
  (every at in 1..shortfalls.size { shortfalls[at - 1].period < shortfalls[at].period })
    and (every short in shortfalls {
      now = @production(recipe, short.period)
      first <= short.period < end
        and 0 < short.batches == now.requested - now.made
        and short.bottlenecks == @bottlenecks(recipe, short.period)
    })
    and every period in first..end {
      now = @production(recipe, period)
      if now.made < now.requested {
        any short in shortfalls { short.period == period }
      }
    }
}

// `unknown` is what to report if the name that's being read wasn't declared.
spec fn Model.is_read_fault(self, unknown: Problem, first: Int, problem: Problem) -> Bool {
  (problem == unknown and @network.names.lacks(unknown))
    or (problem is :period_out_of_range(period)
      and period == first
      and not 0 <= first <= @computed())
}

spec fn Model.is_stopped_by(self, problem: Problem) -> Bool {
  can_stop(problem, @network, inputs_in(@computed(), @inputs), @history)
}

fn recompute(network: Network, inputs: [F64], history: [Snapshot], booked: [i128]) -> Snapshot? {
  proved require history.size > 0 and can_step(network, inputs, history)
  proved require booked == bookings(network, history)
  claim if result is some(next) {
    is_scheduled(network.routes, inputs, history.size - 1, next.due_in)
  }

  claim if result is some(next) {
    is_on_time(network.routes, history, next.due_in, next.movements)
  }

  claim if result is some(next) { follows_rates(network, inputs, history, next.movements) }
  claim if result is some(next) { follows_batch_rates(network, inputs, history, next) }
  claim if result is some(next) { waits_in_turn(network, inputs, history, next) }
  claim if result is some(next) {
    are_tiers_fair(
      network.routes,
      history[history.size - 1].movements,
      next.movements,
      network.routes.size,
    )
  }

  step(network, inputs, history, booked) catch _ { none }
}

spec fn inputs_in(period: Int, inputs: [List<F64>]) -> [F64] {
  inputs.map(series => series.get(period) else 0.0)
}

spec fn is_overwritten(after: [F64], before: [F64], first: Int, values: [F64]) -> Bool {
  after.size == before.size and every period, value in after {
    identical(value, values.get(period - first) else before[period])
  }
}

spec fn shows(row: FlowPeriod, movement: Movement) -> Bool {
  (row.requested, row.sent, row.arrived, row.in_transit, row.still_due)
    == (
      movement.requested,
      movement.sent,
      movement.arrived,
      movement.in_transit,
      movement.still_due,
    )
}

spec fn units_short(row: FlowPeriod) -> Int { max(row.requested - row.sent, 0) }

// What a recipe fell short by in the periods from `first` to `end`.
spec fn Model.batches_short(self, recipe: Str, first: Int, end: Int) -> Int {
  range_list(first, end).sum(period => {
    max(@production(recipe, period).requested - @production(recipe, period).made, 0)
  })
}

// Each shortfall is a real one, they're in order of period, and there are as many as there are
// short rows.
spec fn lists_shortfalls(shortfalls: [Shortfall], rows: [FlowPeriod], first: Int) -> Bool {
  shortfalls.size == rows.count(row => row.sent < row.requested)
    and (every at in 1..shortfalls.size { shortfalls[at - 1].period < shortfalls[at].period })
    and every shortfall in shortfalls {
      rows.get(shortfall.period - first) is some(row)
        and shortfall.units == row.requested - row.sent
        and shortfall.units > 0
    }
}
