// Tries the rules in NOTES.md on random models, through the calls that a host has.

import random
import ../definition { Definition, Flow, Input, Problem, Recipe }
import ../stockflow { FlowPeriod, Model, RecipePeriod, RecipeShortfall, Shortfall }
import ./samples { Shape, all_flows }
import ./shorthand

// At the larger scale, many runs overflow.
const scales: List<Int> = [1, Int.max_value() / 60]

// All that a host can see of a period.
data Row {
  levels: Map<Text, Int>,
  flows: Map<Text, FlowPeriod>,
  recipes: Map<Text, (RecipePeriod, List<RecipeShortfall>)>,
}

fn rows(model: Model, definition: Definition) -> List<Row> {
  levels = definition.stocks.map(stock => (stock.name, model.levels(stock.name)))
  flows = all_flows(definition).map(flow => (flow.name, model.flow(flow.name)))
  recipes = definition.recipes.map(recipe => {
    (recipe.name, model.recipe(recipe.name), model.recipe_held_back(recipe.name))
  })

  List.filled_by(model.computed(), period => Row {
    levels: Map.of(levels, ((name, series)) => (name, series[period])),
    flows: Map.of(flows, ((name, series)) => (name, series[period])),
    recipes: Map.of(recipes, ((name, series, held)) => {
      (name, (series[period], held.filter(short => short.period == period)))
    }),
  })
}

// Runs a model as far as it goes, and says how it ended.
fn finish(edit model: Model) -> Text {
  model.run() catch problem { return problem.text() }
  "finished"
}

fn outcome(definition: Definition) -> (Text, List<Row>) {
  var model = Model(definition)
  ending = finish(edit model)
  (ending, rows(model, definition))
}

test "no unit is made or lost, and nothing protected or in transit is negative" (seed: u64) {
  var rng = random.new(seed)
  definition = samples.definition(edit rng, each(Shape.all), each(scales))
  var total: i128 = 0
  for stock in definition.stocks { total += stock.initial }
  for flow in all_flows(definition) { total += flow.under_way.sum() }

  for row in outcome(definition).1 {
    var found: i128 = 0
    for _, level in row.levels { found += level }
    for _, flow in row.flows { found += flow.in_transit }
    expect found == total
    expect row.flows.all((_, flow) => flow.in_transit >= 0)
    expect definition.stocks.all(stock => stock.may_go_negative or row.levels[stock.name] >= 0)
  }
}

test "the order of the declarations changes nothing, not even a run's problem" (seed: u64) {
  var rng = random.new(seed)
  var definition = samples.definition(edit rng, each(Shape.all), each(scales))
  expected = outcome(definition)
  rng.shuffle(edit definition.flows)
  shuffle_recipes(edit rng, edit definition.recipes)
  rng.shuffle(edit definition.stocks)
  rng.shuffle(edit definition.curves)
  rng.shuffle(edit definition.inputs)
  expect outcome(definition) == expected
}

test "of several faulty flows, the same one is reported in any order" (seed: u64) {
  var rng = random.new(seed)
  var definition = samples.definition(edit rng, :small)
  for n in 0..4 {
    flow = Flow { name: "extra {n}", source: "part 0", target: "part 1", rate: [:period] }
    faults: List<List<Flow>> = [
      [Flow { ..flow, target: "nowhere {n}" }],
      [Flow { ..flow, rate: [] }],
      [Flow { ..flow, shift: "never {n}" }],
      [Flow { ..flow, under_way: [1] }],
      [flow, Flow { ..flow, delay: -1 }],
    ]
    definition.flows += faults[rng.below(faults.size)]
  }

  expected = refusal(definition)
  rng.shuffle(edit definition.flows)
  expect expected is not none and refusal(definition) == expected
}

test "of several faulty recipes and legs, the same one is reported in any order" (seed: u64) {
  var rng = random.new(seed)
  var definition = samples.definition(edit rng, :workshop)
  for n in 0..3 {
    name = "extra {n}"
    recipe = shorthand.recipe(name, 1.0, [("part 0", 1)])
    faults: List<List<Recipe>> = [
      [shorthand.recipe(name, 1.0, [("part 0", 0), ("part 1", 0), ("nowhere", 1)])],
      [shorthand.recipe(name, 1.0, [("part 0", 1), ("part 0", 2), ("part 1", 1), ("part 1", 0)])],
      [Recipe { ..recipe, rate: [] }],
      [Recipe { ..recipe, legs: [] }],
      [recipe, Recipe { ..recipe, legs: [] }],
    ]
    definition.recipes += faults[rng.below(faults.size)]
  }

  expected = refusal(definition)
  shuffle_recipes(edit rng, edit definition.recipes)
  expect expected is not none and refusal(definition) == expected
}

fn shuffle_recipes(edit rng: random.Rng, edit recipes: [Recipe]) {
  rng.shuffle(edit recipes)
  for edit recipe in recipes { rng.shuffle(edit recipe.legs) }
}

fn refusal(definition: Definition) -> Problem? {
  _ = Model(definition) catch problem { return problem }
  none
}

test "edits keep the past, and give what a new model would" (seed: u64) {
  shape = each(Shape.all)
  scale = each(scales)
  var rng = random.new(seed)
  var definition = samples.definition(edit rng, shape, scale)
  var model = Model(definition)
  for _ in 0..6 {
    if rng.below(3) > 0 { _ = finish(edit model) }
    before = rows(model, definition)
    first = rng.below(definition.periods + 1)
    count = rng.below(definition.periods - first + 1)
    edit input = definition.inputs[rng.below(definition.inputs.size)]
    values = if input.name.starts_with("late") {
      samples.shifts(edit rng, count, shape)
    } else {
      samples.numbers(edit rng, count, scale)
    }

    model.set_input(input.name, first, values)
    for offset, value in values { input.values[first + offset] = value }

    var recomputed = copy model
    ending = finish(edit recomputed)
    after = rows(recomputed, definition)
    past = min(first, before.size)
    expect after[..past] == before[..past]
    expect (ending, after) == outcome(definition)
  }
}

test "a shift that's 0 throughout changes nothing, not even a run's problem" (seed: u64) {
  var rng = random.new(seed)
  var definition = samples.definition(edit rng, each(Shape.all), each(scales))
  expected = outcome(definition)
  values = List.filled_by(definition.periods, _ => [0.0, -0.0][rng.below(2)])
  definition.inputs.push(Input { name: "zero", values })
  for edit flow in definition.flows { flow.shift = flow.shift else "zero" }
  for edit recipe in definition.recipes {
    for edit leg in recipe.legs { leg.shift = leg.shift else "zero" }
  }

  expect outcome(definition) == expected
}

test "exactly the periods with a shortfall are reported" (seed: u64) {
  var rng = random.new(seed)
  definition = samples.definition(edit rng, each(Shape.all), each(scales))
  var model = Model(definition)
  _ = finish(edit model)
  for flow in all_flows(definition) {
    series = model.flow(flow.name)
    gaps = List.filled_by(series.size, period => {
      Shortfall { period, units: series[period].requested - series[period].sent }
    })

    expect model.held_back(flow.name) == gaps.filter(gap => gap.units != 0)
  }
}
