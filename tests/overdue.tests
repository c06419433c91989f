// A recipe with two batches still due puts off no more.

import ../definition { Flow, Input }
import ./shorthand { finished, made, plain, plan, recipe, sent, shortfalls, supply }

const bike = recipe("bike", 0.5, [("wheels", 2)])

test "an urgent recipe doesn't stop beside an idle stock" {
  trike = recipe("trike", 30.0, [("wheels", 3), ("baskets", 1)], 1)
  model = finished(plan([("wheels", 101), ("baskets", 0)], [bike, trike], [], 100))
  expect made(model, "bike").sum() == 50 and shortfalls(model, "bike").is_empty()
  expect model.levels("wheels", 99) == [1]

  rows = model.recipe("bike")[8..18]
  expect rows.map(row => row.made) == [1, 0, 0, 0, 0, 1, 1, 1, 1, 0]
  expect rows.map(row => row.still_due) == [0, 0, 1, 1, 2, 1, 1, 0, 0, 0]
}

test "a less urgent flow doesn't have a recipe put its batch off for good" {
  flows: List<Flow> = [plain("loose", "stock", 10.0, 1), supply("stock", 10.0)]
  model = finished(plan([("stock", 15)], [recipe("box", 0.5, [("stock", 10)])], flows, 100))
  expect made(model, "box").sum() == 50 and made(model, "box").find(1) == 3
  expect shortfalls(model, "box").is_empty() and sent(model, "loose").sum() == 505
}

test "a recipe that's left with an odd part is held back, and piles up no back orders" {
  delivery = Flow { ..supply("wheels", 0.0), rate: [:input("delivery")] }
  var definition = plan([("wheels", 11)], [bike], [delivery], 100)
  definition.inputs = [Input { name: "delivery", values: List.filled(100, 0.0) }]
  var model = finished(definition)
  expect made(model, "bike").sum() == 5 and model.recipe("bike", 99)[0].still_due == 1
  expect shortfalls(model, "bike") == List.filled_by(44, n => "{13 + 2 * n}: 1 short, wheels")
  expect model.flow("bike wheels").all(row => row.still_due == 0)

  model.set_input("delivery", 59, [1000.0])
  model.run()
  expect made(model, "bike")[60..].sum() == 21
}

test "an overdue recipe's rate is rounded up, even if it's cash divided by a price" {
  var buy = recipe("buy", 0.0, [("cash", 30)])
  buy.rate = [:level("cash"), :number(30.0), :apply(:divide)]
  model = finished(plan([("cash", 80)], [buy], [supply("cash", 60.0)], 4))
  expect model.recipe("buy").map(row => (row.requested, row.made, row.still_due))
    == [(2, 2, 1), (2, 2, 1), (2, 2, 2), (3, 2, 2)]
  expect shortfalls(model, "buy") == ["3: 1 short, cash"]
}
