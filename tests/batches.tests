// Rounding a recipe's rate to whole batches never makes a shortage, until it's overdue.

import ../definition { Input, Recipe }
import ../stockflow { RecipePeriod, Shortfall }
import ./shorthand { finished, made, plain, plan, recipe, sent, shortfalls, supply }

const put_off = RecipePeriod { requested: 0, made: 0, still_due: 1 }
const served = RecipePeriod { requested: 1, made: 1, still_due: 0 }
const short = RecipePeriod { requested: 1, made: 0, still_due: 0 }

fn box(name: Str = "box", rate: F64 = 0.5, priority: Int = 0) -> Recipe {
  recipe(name, rate, [("stock", 10)], priority)
}

test "a batch that doesn't fit is put off, before and after an edit" {
  pack = Recipe { ..recipe("pack", 0.0, [("stock", 2)]), rate: [:input("orders")] }
  var definition = plan([("stock", 7)], [pack], [supply("stock", 7.0)], 4)
  definition.inputs = [Input { name: "orders", values: List.filled(4, 3.5) }]
  var model = finished(definition)
  expect model.recipe("pack").map(row => (row.requested, row.made, row.still_due))
    == [(3, 3, 1), (4, 4, 0), (3, 3, 1), (4, 4, 0)]
  expect shortfalls(model, "pack").is_empty() and model.levels("stock") == [8, 7, 8, 7]

  model.set_input("orders", 2, [6.0])
  expect model.computed() == 2
  model.run()
  expect model.recipe("pack").map(row => row.requested) == [3, 4, 6, 4]
  expect made(model, "pack") == [3, 4, 3, 4] and shortfalls(model, "pack") == ["2: 3 short, stock"]
}

test "a batch is put off for a less urgent flow, but only if that's covered" {
  covered = finished(plan([("stock", 10)], [box()], [plain("loose", "stock", 5.0, 1)]))
  expect covered.recipe("box") == [put_off] and sent(covered, "loose") == [5]
  expect covered.held_back("loose").is_empty() and covered.held_back("box stock").is_empty()

  uncovered = finished(plan([("stock", 10)], [box()], [plain("loose", "stock", 6.0, 1)]))
  expect uncovered.recipe("box") == [served]
  expect uncovered.held_back("loose") == [Shortfall { period: 0, units: 6 }]
}

test "an uncovered recipe is held back at once, if its stock has no less urgent outflow" {
  model = finished(plan([("stock", 4)], [box()]))
  expect model.recipe("box") == [short] and shortfalls(model, "box") == ["0: 1 short, stock"]
}

fn outcomes(level: Int, a: Recipe, b: Recipe) -> List<RecipePeriod> {
  model = finished(plan([("stock", level)], [a, b]))
  model.recipe("a") + model.recipe("b")
}

test "of two equal recipes, the later name is put off" {
  expect outcomes(10, box("a"), box("b")) == [served, put_off]
}

test "the batch that's furthest above what's due is put off first, and then the less urgent" {
  expect outcomes(11, box("a"), box("b", 0.6, 1)) == [put_off, served]
  expect outcomes(10, box("a", 0.5, 1), box("b")) == [put_off, served]
}

test "batches are put off before units are" {
  small = recipe("box", 0.5, [("stock", 1)])
  model = finished(plan([("stock", 1)], [small], [plain("loose", "stock", 0.5, 1)]))
  expect model.recipe("box") == [put_off] and sent(model, "loose") == [1]
  expect model.held_back("loose").is_empty()
}

test "an excess that remains after the recipes' turns is put off from plain flows" {
  flows = ["a", "b", "c"].map(name => plain(name, "stock", 0.5))
  model = finished(plan([("stock", 2)], [recipe("box", 0.5, [("stock", 1)])], flows))
  expect model.recipe("box") == [put_off]
  expect flows.map(flow => model.flow(flow.name)[0].requested) == [1, 1, 0]
}

test "one covered leg is enough to put a batch off, which frees every source" {
  both = recipe("b", 0.5, [("stock", 10), ("tape", 2), ("empty", 1)])
  model = finished(plan([("stock", 10), ("tape", 1), ("empty", 0)], [box("a"), both]))
  expect model.recipe("b") == [put_off] and model.recipe("a") == [served]
}

test "cash divided by a price fits" {
  var buy = recipe("buy", 0.0, [("cash", 30_000)])
  buy.rate = [:level("cash"), :number(30_000.0), :apply(:divide)]
  model = finished(plan([("cash", 80_000)], [buy]))
  expect model.recipe("buy") == [RecipePeriod { requested: 2, made: 2, still_due: 1 }]
}

test "a recipe's whole rate isn't lowered in deciding what's covered" {
  // Lowered, the leg's rate would leave room for both halves.
  whole = recipe("whole", 1.0, [("stock", 1_000_000_000)])
  flows = ["a", "b"].map(name => plain(name, "stock", 0.5, 1))
  model = finished(plan([("stock", 1_000_000_000)], [whole], flows))
  expect model.held_back("a") == [Shortfall { period: 0, units: 1 }]
}

test "a batch that's put off stays so, even if a later turn leaves room for it" {
  small = recipe("b", 0.5, [("stock", 1)])
  model = finished(plan([("stock", 6)], [box("a"), small]))
  for name in ["a", "b"] {
    expect model.recipe(name) == [put_off] and shortfalls(model, name).is_empty()
  }

  expect outcomes(10, box("a"), small) == [served, put_off]
}
