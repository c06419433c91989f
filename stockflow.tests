import ./definition { Flow, NameInPeriod, Stock }

const shop = Definition {
  periods: 4,
  stocks: [Stock { name: "shelf", initial: 10 }, Stock { name: "sold" }],
  flows: [Flow { name: "sales", source: "shelf", target: "sold", rate: [:number(4.0)] }],
}

test "a run gives time series, and the periods that were held back" {
  var model = Model(shop)
  model.run()
  expect model.levels("shelf") == [6, 2, 0, 0]
  expect model.flow("sales").map(row => (row.requested, row.sent))
    == [(4, 4), (4, 4), (4, 2), (4, 0)]
  expect model.held_back("sales")
    == [Shortfall { period: 2, units: 2 }, Shortfall { period: 3, units: 4 }]
}

test "a model can be run and read in parts" {
  var model = Model(shop)
  expect model.levels("shelf").is_empty()
  model.run_until(2)
  model.run_until(1)
  expect model.computed() == 2 and model.levels("shelf", 1) == [2]
  expect model.levels("shelf", 3) fails :period_out_of_range(3)
  model.run()
  expect model.held_back("sales", 3) == [Shortfall { period: 3, units: 4 }]
}

test "bad periods and names are refused" {
  expect Model(Definition { ..shop, periods: -1 }) fails :negative_periods

  var model = Model(shop)
  period = each(Int.min_value(), -1, 5, Int.max_value())
  expect model.run_until(period) fails :period_out_of_range(_)
  expect model.held_back("sales", period) fails :period_out_of_range(_)
  expect model.levels("sales") fails :unknown_stock("sales")
  expect model.flow("shelf") fails :unknown_flow("shelf")
}

test "a run that stops keeps the periods before its problem" {
  var definition = shop
  definition.stocks[1].initial = Int.max_value() - 8
  var model = Model(definition)
  expect model.run() fails :stock_overflow(NameInPeriod { name: "sold", period: 2 })
  expect model.levels("shelf") == [6, 2]
}
