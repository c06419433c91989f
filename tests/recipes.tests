// Recipes, with answers worked out by hand.

import ../definition { Definition, Leg, Recipe, Stock }
import ../stockflow { Model }
import ./workshop { finished, leg, plain, plan, recipe }

fn cutting() -> Definition {
  legs: List<Leg> = [leg("good", "sheet", 19), leg("scrap", "sheet", 1), leg("wear", "blades", 1)]
  plan([("sheet", 59), ("blades", 2)], [Recipe { name: "cut", rate: [:number(5.0)], legs }])
}

fn with_scrap(scrap: Leg) -> Model {
  var definition = cutting()
  definition.recipes[0].legs[1] = scrap
  Model(definition)
}

test "a leg needs at least one unit, and all that a flow needs" {
  scrap = leg("scrap", "sheet", 1)
  expect with_scrap(Leg { ..scrap, units: each(0, -1, Int.min_value()) }) fails :bad_units("scrap")
  expect with_scrap(Leg { ..scrap, source: "foil" }) fails :unknown_stock("foil")
  expect with_scrap(Leg { ..scrap, target: "bin" }) fails :unknown_stock("bin")
  expect with_scrap(Leg { ..scrap, delay: -1 }) fails :negative_delay("scrap")
  expect with_scrap(Leg { ..scrap, under_way: [1] }) fails :bad_under_way("scrap")
}

fn beside_cut(other: Recipe) -> Model {
  var definition = cutting()
  definition.recipes.push(other)
  Model(definition)
}

test "a recipe needs legs and a valid formula" {
  trim = recipe("trim", 1.0, [("sheet", 1)])
  expect Model(plan([], [recipe("cut", 5.0, [])])) fails :no_legs("cut")
  expect beside_cut(Recipe { ..trim, rate: [] }) fails :bad_formula("trim")
  expect beside_cut(Recipe { ..trim, rate: [:input("orders")] }) fails :unknown_input("orders")
  expect beside_cut(Recipe { ..trim, rate: [:last_sent("cut")] }) fails :unknown_flow("cut")
}

test "legs share their names with the flows, and recipes have their own" {
  namesake = Definition { ..cutting(), flows: [plain("scrap", "sheet", 1.0)] }
  expect Model(namesake) fails :duplicate_name("scrap")
  expect with_scrap(leg("good", "sheet", 1)) fails :duplicate_name("good")
  expect beside_cut(Recipe { ..cutting().recipes[0], name: "trim" }) fails :duplicate_name("wear")
  expect beside_cut(recipe("cut", 1.0, [("sheet", 1)], each(0, 1))) fails :duplicate_name("cut")

  var definition = cutting()
  definition.recipes[0].legs[1].name = "cut"
  definition.stocks.push(Stock { name: "cut" })
  expect finished(definition).computed() == 1
}
