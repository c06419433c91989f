import ./definition { Flow, Input, Stock }
import ./tests/shorthand { arrived, finished, sent }

const shop = Definition {
  periods: 4,
  stocks: [Stock { name: "shelf", initial: 10 }, Stock { name: "sold" }],
  flows: [Flow { name: "sales", source: "shelf", target: "sold", rate: [:input("demand")] }],
  inputs: [Input { name: "demand", values: [4.0, 4.0, 4.0, 4.0] }],
}

test "a run gives time series, and the periods that were held back" {
  var model = Model(shop)
  model.run()
  expect model.levels("shelf") == [6, 2, 0, 0]
  expect model.flow("sales").map(row => (row.requested, row.sent))
    == [(4, 4), (4, 4), (4, 2), (4, 0)]
  expect model.held_back("sales")
    == [Shortfall { period: 2, units: 2 }, Shortfall { period: 3, units: 4 }]
}

test "a flow may lead back to its own source" {
  repair = Flow { name: "repair", source: "vans", target: "vans", rate: [:number(4.0)], delay: 2 }
  stocks: List<Stock> = [Stock { name: "vans", initial: 10 }]
  model = finished(Definition { periods: 5, stocks, flows: [repair] })
  expect sent(model, "repair") == [4, 4, 2, 4, 4] and arrived(model, "repair") == [0, 0, 4, 4, 2]
  expect model.held_back("repair") == [Shortfall { period: 2, units: 2 }]
  expect model.levels("vans") == [6, 2, 4, 4, 2]
}

test "a model can be run and read in parts" {
  var model = Model(shop)
  expect model.levels("shelf").is_empty()
  model.run_until(2)
  model.run_until(1)
  expect model.computed() == 2 and model.levels("shelf", 1) == [2]
  expect model.levels("shelf", 3) fails :period_out_of_range(3)
  model.run()
  expect model.held_back("sales", 3) == [Shortfall { period: 3, units: 4 }]
}

test "bad periods and names are refused" {
  expect Model(Definition { ..shop, periods: -1 }) fails :negative_periods

  var model = Model(shop)
  period = each(Int.min_value(), -1, 5, Int.max_value())
  expect model.run_until(period) fails :period_out_of_range(_)
  expect model.held_back("sales", period) fails :period_out_of_range(_)
  expect model.levels("sales") fails :unknown_stock("sales")
  expect model.flow("shelf") fails :unknown_flow("shelf")
}

test "a run that stops keeps the periods before its problem" {
  var definition = shop
  definition.stocks[1].initial = Int.max_value() - 8
  var model = Model(definition)
  expect model.run() fails :stock_overflow(NameInPeriod { name: "sold", period: 2 })
  expect model.levels("shelf") == [6, 2]
}

test "an edit discards results from its period on, and a run brings them back" {
  var model = finished(shop)
  model.set_input("demand", 2, [1.0])
  expect model.levels("shelf") == [6, 2]
  model.run()
  expect model.levels("shelf") == [6, 2, 1, 0]
  expect model.held_back("sales") == [Shortfall { period: 3, units: 3 }]
}

test "a whole column may be passed, and only what differs counts as an edit" {
  var model = finished(shop)
  model.set_input("demand", 0, [4.0, 4.0, 4.0, 4.0])
  model.set_input("demand", each(0, 4), [])
  expect model.computed() == 4
  model.set_input("demand", 0, [4.0, 1.0, 4.0, 0.0])
  expect model.computed() == 1
  model.run()
  expect model.levels("shelf") == [6, 5, 1, 1]
}

test "a refused edit changes nothing" {
  var model = finished(shop)
  expect model.set_input("supply", 0, [1.0]) fails :unknown_input("supply")
  expect model.set_input("demand", each(-1, 5, Int.max_value()), [1.0]) fails :period_out_of_range(
    _
  )
  expect model.set_input("demand", 3, [1.0, 1.0]) fails :wrong_input_size("demand")
  expect model.set_input("demand", 1, [1.0, 0.0 / 0.0]) fails :input_not_finite(NameInPeriod {
    name: "demand",
    period: 2,
  })

  expect model.computed() == 4 and model.inputs == finished(shop).inputs
}

test "an input needs a finite value for each period" {
  var definition = shop
  definition.inputs[0].values[3] = F64.infinity()
  expect Model(definition) fails :input_not_finite(NameInPeriod { name: "demand", period: 3 })
  expect Model(Definition { ..shop, periods: each(3, 5) }) fails :wrong_input_size("demand")
}

test "an edit can mend a run that stopped" {
  var model = finished(shop)
  model.set_input("demand", 1, [1.0e30])
  expect model.run() fails :bad_rate(NameInPeriod { name: "sales", period: 1 })
  model.set_input("demand", 1, [0.0])
  model.run()
  expect model.levels("shelf") == [6, 6, 2, 0]
}

const x_in_7 = NameInPeriod { name: "x", period: 7 }

test message {
  :negative_periods         => "the number of periods is negative"
  :period_out_of_range(7)   => "period 7 is out of range"
  :duplicate_name("x")      => "'x' is declared twice"
  :unknown_stock("x")       => "there's no stock named 'x'"
  :unknown_flow("x")        => "there's no flow named 'x'"
  :unknown_curve("x")       => "there's no curve named 'x'"
  :unknown_input("x")       => "there's no input named 'x'"
  :wrong_input_size("x")    => "input 'x' has to have one value for each period"
  :input_not_finite(x_in_7) => "input 'x' isn't a finite number in period 7"
  :bad_curve("x")           => "curve 'x' needs one or more finite points, with x rising"
  :bad_formula("x")         => "the rate of 'x' isn't a valid formula"
  :negative_initial("x")    => "stock 'x' is protected, so it can't start below zero"
  :negative_delay("x")      => "flow 'x' has a negative delay"
  :bad_under_way("x")       => "what 'x' has under way is negative, too large or due after its delay"
  :bad_rate(x_in_7)         => "the rate of 'x' is undefined or too large in period 7"
  :stock_overflow(x_in_7)   => "stock 'x' overflows in period 7"
  :transit_overflow(x_in_7) => "what 'x' has in transit overflows in period 7"
  :unknown_recipe("x")      => "there's no recipe named 'x'"
  :no_legs("x")             => "recipe 'x' has no legs"
  :bad_units("x")           => "leg 'x' has to move at least one unit in a batch"
  :bad_shift(x_in_7)        => "the delay of 'x', with its shift, is negative or isn't whole in period 7"
}
