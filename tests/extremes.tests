// Sizes and precisions that the random models don't reach, with answers worked out by hand.

import ../definition { Curve, Definition, EarlierLevel, Flow, Input, Point, Stock, Term }
import ../stockflow { Model, Shortfall }

const well = Stock { name: "from", may_go_negative: true }
const sink = Stock { name: "to" }

fn flow(number: Int, take rate: List<Term>) -> Flow {
  Flow { name: "{number}", source: "from", target: "to", rate }
}

fn finished(definition: Definition) -> Model {
  var model = Model(definition)
  model.run()
  model
}

fn requests(model: Model, number: Int) -> List<Int> {
  model.flow("{number}").map(row => row.requested)
}

test "each of a thousand curves and inputs is found by its name" {
  numbers = List.filled_by(1000, n => n)
  model = finished(Definition {
    periods: 1,
    stocks: [well, sink],
    flows: numbers.map(n => flow(n, [:period, :lookup("{n}"), :input("{n}"), :apply(:add)])),
    curves: numbers.map(n => Curve { name: "{n}", points: [Point { x: 0.0, y: F64(1000 * n) }] }),
    inputs: numbers.reversed().map(n => Input { name: "{n}", values: [F64(n)] }),
  })

  for n in numbers { expect requests(model, n) == [1001 * n] }
}

test "each of a curve's thousand segments is straight" {
  points = List.filled_by(1001, n => Point { x: F64(n), y: F64(2 * n * n) })
  model = finished(Definition {
    periods: 1000,
    stocks: [well, sink],
    flows: [flow(0, [:period, :number(0.5), :apply(:add), :lookup("bowl")])],
    curves: [Curve { name: "bowl", points }],
  })

  expect requests(model, 0) == List.filled_by(1000, n => n * n + (n + 1) * (n + 1))
}

test "each delay up to a thousand periods is kept exactly" {
  flows = List.filled_by(1001, delay => Flow { ..flow(delay, [:period]), delay })
  model = finished(Definition { periods: 1003, stocks: [well, sink], flows })
  for delay in 0..=1000 {
    expect model.flow("{delay}", 1002)[0].arrived == 1002 - delay
  }
}

test "a level is read from any of the last thousand periods" {
  // The clock opens period n with n units.
  tick = Flow { name: "tick", source: "from", target: "clock", rate: [:number(1.0)] }
  readers = List.filled_by(1001, periods_ago => {
    flow(periods_ago, [:earlier_level(EarlierLevel { stock: "clock", periods_ago })])
  })

  stocks: List<Stock> = [well, sink, Stock { name: "clock" }]
  model = finished(Definition { periods: 1003, stocks, flows: readers + [tick] })
  for ago in 0..=1000 { expect model.flow("{ago}", 1002)[0].requested == 1002 - ago }
}

test "any number of equal flows share one stock in proportion" {
  count = each(2, 11, 33, 257, 2000)
  scarce = Stock { name: "from", initial: count * (count + 1) / 2 }
  flows = List.filled_by(count, n => flow(n, [:number(F64(3 * (n + 1)))]))
  model = finished(Definition { periods: 1, stocks: [scarce, sink], flows })
  for n in 0..count {
    expect model.held_back("{n}") == [Shortfall { period: 0, units: 2 * (n + 1) }]
  }
}

test "equal flows take turns at a single unit, in the order of their names' bytes" {
  in_turn: List<Text> = ["", "10", "9", "B", "Z", "a", "a ", "aa", "b", "z", "É", "é"]
  refill = Flow { name: "refill", source: "well", target: "from", rate: [:number(1.0)] }
  model = finished(Definition {
    periods: in_turn.size,
    stocks: [Stock { ..well, name: "well" }, Stock { name: "from", initial: 1 }, sink],
    flows: in_turn.reversed().map(name => Flow { ..flow(0, [:number(1.0)]), name }) + [refill],
  })

  for turn, name in in_turn {
    expect model.flow(name).map(row => row.sent)
      == List.filled_by(in_turn.size, period => Int(period == turn))
  }
}

fn requests_at(rates: [F64]) -> List<Int> {
  model = finished(Definition {
    periods: rates.size,
    stocks: [well, sink],
    flows: [flow(0, [:input("rate")])],
    inputs: [Input { name: "rate", values: rates }],
  })

  requests(model, 0)
}

test "a rate is rounded to the nearest billionth, and no finer" {
  expect requests_at([0.499_999_999, 1.0e-9]) == [0, 1]
  expect requests_at([1000.499_999_999_4]) == [1000]
  expect requests_at([1000.499_999_999_6]) == [1001]
  expect requests_at([0.499_999_999, 0.4e-9, 0.4e-9, 0.4e-9, 0.6e-9]) == [0, 0, 0, 0, 1]
  expect requests_at([0.999_999_999_6, 0.499_999_999, 1.0e-9]) == [1, 0, 1]
}
