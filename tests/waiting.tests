// A request that's rounded up waits out a shortage, and doesn't leave the stock to the less urgent.

import random
import ../definition { Flow, Input, Recipe }
import ../stockflow { Model, RecipePeriod, Shortfall }
import ./shorthand {
  finished, made, plain, plan, recipe, requested, sent, shortfalls, still_due, supply,
}

const clinics = List.filled_by(100, n => "clinic {n}")

fn depot_with(recipes: [Recipe], flows: [Flow], shop_priority: Int = 1) -> Model {
  others: List<Flow> = [plain("shop", "depot", 10.0, shop_priority), supply("depot", 9.0)]
  finished(plan([("depot", 9)], recipes, flows + others, 100))
}

fn short_periods(model: Model, name: Str) -> List<Int> {
  model.held_back(name).map(short => short.period)
}

test "many small urgent flows get nearly all of a short stock" {
  model = depot_with([], clinics.map(name => plain(name, "depot", 0.1)))
  expect sent(model, "shop") == List.filled(4, 9) + List.filled(96, 0)
  expect clinics.sum(name => sent(model, name).sum()) == 864
  expect clinics.sum(name => still_due(model, name)[99]) == 55

  held = clinics.flat_map(name => model.held_back(name))
  expect held.sum(short => short.units) == 81
  expect held.all(short => short.period >= 14 and short.period % 10 == 4)
}

test "many small urgent recipes get nearly all of a short stock" {
  model = depot_with(clinics.map(name => recipe(name, 0.1, [("depot", 1)])), [])
  expect sent(model, "shop") == List.filled(4, 9) + List.filled(96, 0)
  expect clinics.sum(name => made(model, name).sum()) == 864
  expect clinics.sum(name => model.recipe(name)[99].still_due) == 55

  held = clinics.flat_map(name => model.recipe_held_back(name))
  expect held.sum(short => short.batches) == 81
  expect held.all(short => short.period >= 14 and short.period % 10 == 4)
}

test "small flows don't wait beside an equally urgent flow" {
  model = depot_with([], clinics.map(name => plain(name, "depot", 0.1)), 0)
  expect clinics.sum(name => sent(model, name).sum()) == 82 and sent(model, "shop").sum() == 818
}

test "an urgent flow that's out of step with its supply gets all of it" {
  flows: List<Flow> = [
    plain("clinic", "depot", 0.5),
    plain("shop", "depot", 1.0, 1),
    supply("depot", 0.5),
  ]
  model = finished(plan([("depot", 0)], [], flows, 6))
  expect requested(model, "clinic") == [0, 1, 0, 1, 0, 1]
  expect sent(model, "clinic") == [0, 1, 0, 1, 0, 1] and model.held_back("clinic").is_empty()
  expect still_due(model, "clinic") == [1, 0, 1, 0, 1, 0]
  expect model.held_back("shop") == List.filled_by(6, period => Shortfall { period, units: 1 })
}

// The flow a has a rate of 0.5, and its stock gets nothing until the input is edited.
fn unsupplied(others: [Flow]) -> Model {
  delivery = Flow { ..supply("stock", 0.0), rate: [:input("delivery")] }
  var definition = plan([("stock", 0)], [], others + [plain("a", "stock", 0.5), delivery], 6)
  definition.inputs = [Input { name: "delivery", values: List.filled(6, 0.0) }]
  finished(definition)
}

test "one unit waits, whatever the less urgent flow's rate, before and after an edit" {
  var model = unsupplied([plain("b", "stock", 0.0, 1)])
  expect requested(model, "a") == [0, 0, 1, 0, 1, 0] and still_due(model, "a") == List.filled(6, 1)
  expect short_periods(model, "a") == [2, 4]

  model.set_input("delivery", 3, [5.0])
  expect model.computed() == 3
  model.run()
  expect requested(model, "a") == [0, 0, 1, 0, 1, 1] and short_periods(model, "a") == [2]
  expect still_due(model, "a")[5] == 0
}

test "nothing waits at a stock with no less urgent flow" {
  model = unsupplied([])
  expect requested(model, "a") == [1, 0, 1, 0, 1, 0] and short_periods(model, "a") == [0, 2, 4]
  expect still_due(model, "a") == List.filled(6, 0)
}

test "recipes wait before plain flows, and each only while its stock is crowded" {
  // For a and b, these are what's requested, sent and still due.
  (level, a, b, c) =
    each((11, (7, 7, 0), (1, 1, 0), 3), (7, (6, 6, 1), (1, 1, 0), 0), (5, (6, 5, 1), (0, 0, 1), 0))
  flows: List<Flow> = [
    plain("a", "stock", 6.5),
    plain("b", "stock", 0.7),
    plain("c", "stock", 5.0, 1),
  ]
  model = finished(plan([("stock", level)], [recipe("box", 0.5, [("stock", 10)])], flows))
  expect model.recipe("box") == [RecipePeriod { requested: 0, made: 0, still_due: 1 }]
  rows = model.flow("a") + model.flow("b")
  expect rows.map(row => (row.requested, row.sent, row.still_due)) == [a, b]
  expect sent(model, "c") == [c]
}

test "a recipe waits if any of its sources is crowded, and that frees the others" {
  recipes: List<Recipe> = [
    recipe("bike", 0.5, [("frames", 1), ("wheels", 2)]),
    recipe("frame set", 0.0, [("frames", 1)], 1),
  ]
  flows: List<Flow> = [plain("spares", "wheels", 1.6, 1), plain("export", "wheels", 1.0, 2)]
  model = finished(plan([("frames", 0), ("wheels", 2)], recipes, flows))
  expect model.recipe("bike") == [RecipePeriod { requested: 0, made: 0, still_due: 1 }]
  expect shortfalls(model, "bike").is_empty() and sent(model, "spares") == [2]
}

test "a stock is crowded by exact counts, at the ends of the priorities and of 64 bits" {
  whole = 9_000_000_000_000_000_000
  (urgent, last) = (Int.min_value(), Int.max_value())
  (level, count, request) = each((whole + 1, 1, 1), (whole, 1, 0), (Int.max_value(), 40, 0))
  flows = List.filled_by(count, n => plain("{n}", "stock", F64(whole), urgent))
    + [plain("half", "stock", 0.5, last - 1), plain("idle", "stock", 0.0, last)]
  model = finished(plan([("stock", level)], [], flows))
  expect requested(model, "half") == [request] and still_due(model, "half") == [1 - request]
}

test "what's denied to an urgent flow ahead of its rate stays due" (seed: u64) {
  var rng = random.new(seed)
  quarters = List.filled_by(1 + rng.below(8), _ => rng.below(12))
  flows = List.filled_by(quarters.size, n => {
    plain("{n}", "depot", F64(quarters[n]) / 4.0, rng.below(3))
  })

  box_rate = rng.below(8)
  box = recipe("box", F64(box_rate) / 4.0, [("depot", 1 + rng.below(3))], rng.below(3))
  others: List<Flow> = [plain("shop", "depot", 5.0, 3), supply("depot", F64(rng.below(40)) / 4.0)]
  model = finished(plan([("depot", rng.below(5))], [box], flows + others, 30))
  for n, rate in quarters {
    for row in model.flow("{n}") {
      expect row.sent == row.requested or row.requested * 4 <= rate or row.still_due > 0
    }
  }

  for row in model.recipe("box") {
    expect row.made == row.requested or row.requested * 4 <= box_rate or row.still_due > 0
    expect row.still_due <= 2
  }
}
