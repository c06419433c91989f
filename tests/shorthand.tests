// Shorthand for building the tests' models, and for reading their results.

import ../definition { Definition, Flow, Leg, Recipe, Stock }
import ../stockflow { Model }

// These protected stocks, a sink, and an unprotected well.
pub fn plan(
  levels: [(Str, Int)],
  recipes: [Recipe],
  flows: [Flow] = [],
  periods: Int = 1,
) -> Definition {
  stocks = levels.map(((name, initial)) => Stock { name, initial })
    + [Stock { name: "sink" }, Stock { name: "well", may_go_negative: true }]
  Definition { periods, stocks, flows, recipes }
}

pub fn leg(name: Str, source: Str, units: Int) -> Leg {
  Leg { name, source, target: "sink", units }
}

// The leg by which "bike" takes "wheels" is named "bike wheels".
pub fn recipe(name: Str, rate: F64, takes: [(Str, Int)], priority: Int = 0) -> Recipe {
  legs = takes.map(((source, units)) => leg("{name} {source}", source, units))
  Recipe { name, rate: [:number(rate)], priority, legs }
}

pub fn plain(name: Str, source: Str, rate: F64, priority: Int = 0) -> Flow {
  Flow { name, source, target: "sink", rate: [:number(rate)], priority }
}

// A plain flow whose rate is the input with its own name.
pub fn driven(name: Str, source: Str, priority: Int = 0) -> Flow {
  Flow { ..plain(name, source, 0.0, priority), rate: [:input(name)] }
}

pub fn supply(target: Str, rate: F64) -> Flow {
  Flow { ..plain("{target} supply", "well", rate), target }
}

pub fn finished(definition: Definition) -> Model {
  var model = Model(definition)
  model.run()
  model
}

pub fn requested(model: Model, name: Str) -> List<Int> {
  model.flow(name).map(row => row.requested)
}

pub fn sent(model: Model, name: Str) -> List<Int> { model.flow(name).map(row => row.sent) }

pub fn arrived(model: Model, name: Str) -> List<Int> { model.flow(name).map(row => row.arrived) }

pub fn still_due(model: Model, name: Str) -> List<Int> {
  model.flow(name).map(row => row.still_due)
}

pub fn made(model: Model, name: Str) -> List<Int> { model.recipe(name).map(row => row.made) }

// Each held-back period, as "period: batches short, bottlenecks".
pub fn shortfalls(model: Model, name: Str, first: Int = 0) -> List<Text> {
  model.recipe_held_back(name, first).map(short => {
    "{short.period}: {short.batches} short, {short.bottlenecks.join(" ")}"
  })
}
