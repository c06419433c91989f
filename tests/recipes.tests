// Recipes, with answers worked out by hand.

import ../definition { Definition, Flow, Input, Leg, NameInPeriod, Recipe, Stock }
import ../stockflow { FlowPeriod, Model, Shortfall }
import ./shorthand { arrived, finished, leg, made, plain, plan, recipe, sent, shortfalls, supply }

fn cutting() -> Definition {
  legs: List<Leg> = [leg("good", "sheet", 19), leg("scrap", "sheet", 1), leg("wear", "blades", 1)]
  plan([("sheet", 59), ("blades", 2)], [Recipe { name: "cut", rate: [:number(5.0)], legs }])
}

fn with_scrap(scrap: Leg) -> Model {
  var definition = cutting()
  definition.recipes[0].legs[1] = scrap
  Model(definition)
}

test "a leg needs at least one unit, and all that a flow needs" {
  scrap = leg("scrap", "sheet", 1)
  expect with_scrap(Leg { ..scrap, units: each(0, -1, Int.min_value()) }) fails :bad_units("scrap")
  expect with_scrap(Leg { ..scrap, source: "foil" }) fails :unknown_stock("foil")
  expect with_scrap(Leg { ..scrap, target: "bin" }) fails :unknown_stock("bin")
  expect with_scrap(Leg { ..scrap, delay: -1 }) fails :negative_delay("scrap")
  expect with_scrap(Leg { ..scrap, under_way: [1] }) fails :bad_under_way("scrap")
}

fn beside_cut(other: Recipe) -> Model {
  var definition = cutting()
  definition.recipes.push(other)
  Model(definition)
}

test "a recipe needs legs and a valid formula" {
  trim = recipe("trim", 1.0, [("sheet", 1)])
  expect Model(plan([], [recipe("cut", 5.0, [])])) fails :no_legs("cut")
  expect beside_cut(Recipe { ..trim, rate: [] }) fails :bad_formula("trim")
  expect beside_cut(Recipe { ..trim, rate: [:input("orders")] }) fails :unknown_input("orders")
  expect beside_cut(Recipe { ..trim, rate: [:last_sent("cut")] }) fails :unknown_flow("cut")
}

test "legs share their names with the flows, and recipes have their own" {
  namesake = Definition { ..cutting(), flows: [plain("scrap", "sheet", 1.0)] }
  expect Model(namesake) fails :duplicate_name("scrap")
  expect with_scrap(leg("good", "sheet", 1)) fails :duplicate_name("good")
  expect beside_cut(Recipe { ..cutting().recipes[0], name: "trim" }) fails :duplicate_name("wear")
  expect beside_cut(recipe("cut", 1.0, [("sheet", 1)], each(0, 1))) fails :duplicate_name("cut")

  var definition = cutting()
  definition.recipes[0].legs[1].name = "cut"
  definition.stocks.push(Stock { name: "cut" })
  expect finished(definition).computed() == 1
}

test "the needs of legs that share a source add up" {
  model = finished(cutting())
  expect made(model, "cut") == [2] and model.levels("sheet") == [19]
  expect ["good", "scrap", "wear"].map(name => sent(model, name)[0]) == [38, 2, 2]
  expect shortfalls(model, "cut") == ["0: 3 short, blades sheet"]

  var sharp = cutting()
  sharp.stocks[1].initial = 9
  expect made(finished(sharp), "cut") == [2]
}

test "a recipe is read by its own name, within the computed periods" {
  model = finished(cutting())
  expect model.recipe("cut", 1).is_empty()
  expect model.recipe("good") fails :unknown_recipe("good")
  expect model.recipe("cut", each(-1, 2)) fails :period_out_of_range(_)
  expect model.recipe_held_back("good") fails :unknown_recipe("good")
  expect model.recipe_held_back("cut", each(-1, 2)) fails :period_out_of_range(_)
  expect model.flow("cut") fails :unknown_flow("cut")
}

test "a bike takes a frame and two wheels, between a more and a less urgent flow" {
  var bike = recipe("bike", 40.0, [("frames", 1), ("wheels", 2)], 1)
  bike.legs.push(Leg { name: "built", source: "well", target: "bikes", units: 1, delay: 1 })
  flows = [plain("spares", "wheels", 25.0, 0), plain("export", "frames", 20.0, 2)]
  model = finished(plan([("frames", 50), ("wheels", 100), ("bikes", 0)], [bike], flows, 2))

  expect sent(model, "spares") == [25, 1] and sent(model, "export") == [13, 0]
  expect made(model, "bike") == [37, 0]
  expect shortfalls(model, "bike") == ["0: 3 short, wheels", "1: 40 short, frames wheels"]
  expect shortfalls(model, "bike", 1) == ["1: 40 short, frames wheels"]
  expect model.flow("bike wheels")[0]
    == FlowPeriod { requested: 80, sent: 74, arrived: 74, in_transit: 0 }
  expect model.held_back("bike wheels")[0] == Shortfall { period: 0, units: 6 }
  expect model.levels("frames") == [0, 0] and model.levels("wheels") == [1, 0]
  expect model.levels("bikes") == [0, 37] and model.flow("built")[0].in_transit == 37
}

test "a leg has shipments under way, and formulas read it, like any flow" {
  var pack = recipe("pack", 2.0, [("stock", 3)])
  pack.legs[0] = Leg { ..pack.legs[0], delay: 2, under_way: [5] }
  flows = [
    Flow { ..plain("echo", "well", 0.0), rate: [:last_sent("pack stock")] },
    Flow { ..plain("count", "well", 0.0), rate: [:in_transit("pack stock")] },
  ]
  model = finished(plan([("stock", 10)], [pack], flows, 4))
  expect arrived(model, "pack stock") == [5, 0, 6, 3]
  expect sent(model, "echo") == [0, 6, 3, 0] and sent(model, "count") == [5, 6, 9, 3]
}

test "short recipes take turns, and an edit keeps their queue" {
  recipes = ["c", "a", "b"].map(name => recipe(name, 1.0, [("stock", 2)]))
  var definition = plan([("stock", 4)], recipes, [supply("stock", 4.0)], 4)
  definition.inputs = [Input { name: "unused", values: List.filled(4, 0.0) }]
  var model = finished(definition)
  model.set_input("unused", each(0..4), [1.0])
  model.run()
  expect made(model, "a") == [1, 1, 0, 1] and made(model, "b") == [1, 0, 1, 1]
  expect made(model, "c") == [0, 1, 1, 0]
}

test "a recipe's rate stops a run, and the periods before can still be read" {
  var soar = recipe("soar", 0.0, [("stock", 10)])
  soar.rate = [:period, :number(each(1.0e18, 1.0e19)), :apply(:multiply)]
  var model = Model(plan([("stock", 10)], [soar], [], 2))
  expect model.run() fails :bad_rate(NameInPeriod { name: "soar", period: 1 })
  expect made(model, "soar") == [0]

  soar.rate = [:number(1.0), :period, :apply(:divide)]
  expect finished(plan([("stock", 10)], [soar])) fails :bad_rate(NameInPeriod {
    name: "soar",
    period: 0,
  })
}

test "a recipe's rate, rounded up and times each leg's units, has to be below 2^63" {
  huge = [("stock", 1 << 62)]
  expect made(finished(plan(huge, [recipe("a", 1.0, huge)])), "a") == [1]
  expect finished(plan(huge, [recipe("a", 1.000_000_001, huge)])) fails :bad_rate(_)

  // The needs may add up to more.
  most = Int.max_value()
  legs = List.filled_by(3, n => leg("{n}", "stock", most))
  greedy = Recipe { name: "a", rate: [:number(1.0)], legs }
  expect made(finished(plan([("stock", most)], [greedy])), "a") == [0]
}

test "an unprotected stock overflows by what a leg sends, and not by what it requests" {
  var definition = plan([("stock", 1)], [recipe("a", 9.0, [("stock", 1), ("well", 5)])])
  definition.stocks[2].initial = Int.min_value() + 5
  expect finished(definition).levels("well") == [Int.min_value()]

  definition.stocks[0].initial = 2
  expect finished(definition) fails :stock_overflow(NameInPeriod { name: "well", period: 0 })
}

fn cycle_works(baskets: Int) -> Definition {
  recipes = [
    recipe("bike", 30.0, [("wheels", 2)]),
    recipe("trike", 20.0, [("wheels", 3), ("baskets", 1)]),
  ]
  plan([("wheels", 75), ("baskets", baskets)], recipes, [plain("spares", "wheels", 30.0)])
}

test "recipes and plain flows share in proportion, from the scarcest stock on, in any order" {
  (baskets, bikes, trikes, spares) = each((20, 15, 10, 15), (5, 20, 5, 20))
  var definition = cycle_works(baskets)
  if each(false, true) { definition.recipes[1].legs.reverse() }
  if each(false, true) { definition.recipes.reverse() }
  if each(false, true) { definition.stocks.reverse() }

  model = finished(definition)
  expect made(model, "bike") == [bikes] and made(model, "trike") == [trikes]
  expect sent(model, "spares") == [spares]
}

test "a bottleneck goes by what's left once the whole priority is served" {
  expect shortfalls(finished(cycle_works(5)), "trike") == ["0: 15 short, baskets wheels"]
  expect shortfalls(finished(cycle_works(20)), "trike") == ["0: 10 short, wheels"]
}

test "of two stocks with the same fraction, the first name is shared first" {
  // Half of one batch is none, so if `own` goes first, b's share is 20/22 of its request. Otherwise
  // it's 20/40, or 5, and b then gets the 4 that are left.
  (own, expected) = each(("a", 10), ("z", 9))
  recipes = [recipe("a", 1.0, [(own, 2), ("m", 18)]), recipe("b", 11.0, [("m", 1)])]
  model = finished(plan([("m", 20), (own, 1)], recipes, [plain("loose", "m", 11.0)]))
  expect made(model, "b") == [expected]
}

test "a recipe that's short of nothing is served beside one that gets nothing" {
  recipes = [recipe("a", 5.0, [("empty", 1), ("full", 1)]), recipe("b", 5.0, [("full", 1)])]
  model = finished(plan([("empty", 0), ("full", 8)], recipes, [plain("loose", "full", 3.0)]))
  expect made(model, "a") == [0] and made(model, "b") == [5] and sent(model, "loose") == [3]
}

test "shares are exact near the end of 64 bits" {
  recipes = [recipe("a", 1.0e18, [("stock", 2)]), recipe("b", 1.0e18, [("stock", 6)])]
  model = finished(plan([("stock", 4_000_000_000_000_000_003)], recipes))
  expect made(model, "a") == [500_000_000_000_000_001]
  expect made(model, "b") == [500_000_000_000_000_000] and model.levels("stock") == [1]
}

test "recipes' requests may add up to more than 64 bits hold" {
  recipes = List.filled_by(40, n => recipe(n.zero_pad(2), 9.0e18, [("x", 1), ("y", 1)]))
  level = 4_000_000_000_000_000_001
  model = finished(plan([("x", level + 1), ("y", level)], recipes))
  expect made(model, "00") == [level / 40 + 1] and made(model, "01") == [level / 40]
}

test "a recipe goes without beside an equally urgent plain flow, but not if it's more urgent" {
  (priority, refill, batches) = each((0, 10.0, 0), (-1, 15.0, 1))
  flows: List<Flow> = [plain("loose", "flour", 10.0), supply("flour", refill)]
  model =
    finished(plan([("flour", 15)], [recipe("bake", 1.0, [("flour", 10)], priority)], flows, 50))
  expect model.levels("flour") == List.filled(50, 15)
  expect made(model, "bake") == List.filled(50, batches)
}

test "nothing is kept back for a more urgent recipe whose stock opens with less than a batch" {
  flows: List<Flow> = [plain("loose", "stock", 5.0, 1), supply("stock", 5.0)]
  model = finished(plan([("stock", 10)], [recipe("box", 0.5, [("stock", 10)])], flows, 100))
  rows = model.recipe("box")[..6]
  expect rows.map(row => row.requested) == [0, 0, 0, 1, 0, 1]
  expect rows.map(row => row.still_due) == [1, 1, 2, 1, 2, 1]
  expect made(model, "box") == List.filled_by(100, period => Int(period == 3))
  expect shortfalls(model, "box") == List.filled_by(48, n => "{5 + 2 * n}: 1 short, stock")
  expect model.held_back("loose") == [Shortfall { period: 3, units: 5 }]
  expect sent(model, "loose").sum() == 495
}

test "equal recipes take turns at what's left, where plain flows share in proportion" {
  refill = supply("stock", 1.0)
  recipes = [recipe("a", 9.0, [("stock", 1)]), recipe("b", 1.0, [("stock", 1)])]
  in_turn = finished(plan([("stock", 1)], recipes, [refill], 100))
  expect made(in_turn, "a").sum() == 50 and made(in_turn, "b").sum() == 50

  flows = [plain("a", "stock", 9.0), plain("b", "stock", 1.0), refill]
  in_proportion = finished(plan([("stock", 1)], [], flows, 100))
  expect sent(in_proportion, "a").sum() == 90 and sent(in_proportion, "b").sum() == 10
}

test "a recipe with a large batch goes without beside an equally urgent one with a small batch" {
  recipes = [recipe("big", 1.0, [("stock", 10)]), recipe("small", 10.0, [("stock", 1)])]
  model = finished(plan([("stock", 15)], recipes, [supply("stock", 10.0)], 100))
  expect made(model, "small").sum() == 1000 and made(model, "big").sum() == 0
  expect shortfalls(model, "big") == List.filled_by(100, period => "{period}: 1 short, stock")
}
