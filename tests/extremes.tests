// Sizes and precisions that the random models don't reach, with answers worked out by hand.

import ../definition {
  Curve, Definition, EarlierLevel, Flow, Input, NameInPeriod, Point, Stock, Term,
}
import ../stockflow { Shortfall }
import ./shorthand { finished, requested, sent }

const well = Stock { name: "from", may_go_negative: true }
const sink = Stock { name: "to" }

fn flow(number: Int, take rate: List<Term>) -> Flow {
  Flow { name: "{number}", source: "from", target: "to", rate }
}

test "each of a thousand curves and inputs is found by its name" {
  numbers = List.filled_by(1000, n => n)
  model = finished(Definition {
    periods: 1,
    stocks: [well, sink],
    flows: numbers.map(n => flow(n, [:period, :lookup("{n}"), :input("{n}"), :apply(:add)])),
    curves: numbers.map(n => Curve { name: "{n}", points: [Point { x: 0.0, y: F64(1000 * n) }] }),
    inputs: numbers.reversed().map(n => Input { name: "{n}", values: [F64(n)] }),
  })

  for n in numbers { expect requested(model, "{n}") == [1001 * n] }
}

test "each of a curve's thousand segments is straight" {
  points = List.filled_by(1001, n => Point { x: F64(n), y: F64(2 * n * n) })
  model = finished(Definition {
    periods: 1000,
    stocks: [well, sink],
    flows: [flow(0, [:period, :number(0.5), :apply(:add), :lookup("bowl")])],
    curves: [Curve { name: "bowl", points }],
  })

  expect requested(model, "0") == List.filled_by(1000, n => n * n + (n + 1) * (n + 1))
}

test "an order that a curve meets in full never counts as more than its capacity" {
  // IF(capacity(period) < period, 1, 0)
  overtime = flow(0, [:period, :lookup("capacity"), :period, :apply(:less)])
  points: List<Point> = [Point { x: 0.0, y: 0.0 }, Point { x: 100.0, y: 100.0 }]
  model = finished(Definition {
    periods: 101,
    stocks: [well, sink],
    flows: [overtime],
    curves: [Curve { name: "capacity", points }],
  })

  expect model.levels("to", 100) == [0]
}

test "a curve may start at a huge number that stands for no limit" {
  points: List<Point> = [Point { x: -1.0e99, y: 1.0e99 }, Point { x: 0.0, y: 5.0 }]
  model = finished(Definition {
    periods: 1,
    stocks: [well, sink],
    flows: [flow(0, [:number(-100.0), :lookup("reorder")])],
    curves: [Curve { name: "reorder", points }],
  })

  expect requested(model, "0") == [105]
}

test "each delay up to a thousand periods is kept exactly" {
  flows = List.filled_by(1001, delay => Flow { ..flow(delay, [:period]), delay })
  model = finished(Definition { periods: 1003, stocks: [well, sink], flows })
  for delay in 0..=1000 {
    expect model.flow("{delay}", 1002)[0].arrived == 1002 - delay
  }
}

test "a level is read from any of the last thousand periods" {
  // The clock opens period n with n units.
  tick = Flow { name: "tick", source: "from", target: "clock", rate: [:number(1.0)] }
  readers = List.filled_by(1001, periods_ago => {
    flow(periods_ago, [:earlier_level(EarlierLevel { stock: "clock", periods_ago })])
  })

  stocks: List<Stock> = [well, sink, Stock { name: "clock" }]
  model = finished(Definition { periods: 1003, stocks, flows: readers + [tick] })
  for ago in 0..=1000 { expect model.flow("{ago}", 1002)[0].requested == 1002 - ago }
}

test "any number of equal flows share one stock in proportion" {
  count = each(2, 11, 33, 257, 2000)
  scarce = Stock { name: "from", initial: count * (count + 1) / 2 }
  flows = List.filled_by(count, n => flow(n, [:number(F64(3 * (n + 1)))]))
  model = finished(Definition { periods: 1, stocks: [scarce, sink], flows })
  for n in 0..count {
    expect model.held_back("{n}") == [Shortfall { period: 0, units: 2 * (n + 1) }]
  }
}

test "equal flows take turns at a single unit, in the order of their names' bytes" {
  in_turn: List<Text> = ["", "10", "9", "B", "Z", "a", "a ", "aa", "b", "z", "É", "é"]
  refill = Flow { name: "refill", source: "well", target: "from", rate: [:number(1.0)] }
  model = finished(Definition {
    periods: in_turn.size,
    stocks: [Stock { ..well, name: "well" }, Stock { name: "from", initial: 1 }, sink],
    flows: in_turn.reversed().map(name => Flow { ..flow(0, [:number(1.0)]), name }) + [refill],
  })

  for turn, name in in_turn {
    expect sent(model, name) == List.filled_by(in_turn.size, period => Int(period == turn))
  }
}

fn requests_at(rates: [F64]) -> List<Int> {
  model = finished(Definition {
    periods: rates.size,
    stocks: [well, sink],
    flows: [flow(0, [:input("rate")])],
    inputs: [Input { name: "rate", values: rates }],
  })

  requested(model, "0")
}

test "a rate is rounded to the nearest billionth, and no finer" {
  expect requests_at([0.499_999_999, 1.0e-9]) == [0, 1]
  expect requests_at([1000.499_999_999_4]) == [1000]
  expect requests_at([1000.499_999_999_6]) == [1001]
  expect requests_at([0.499_999_999, 0.4e-9, 0.4e-9, 0.4e-9, 0.6e-9]) == [0, 0, 0, 0, 1]
  expect requests_at([0.999_999_999_6, 0.499_999_999, 1.0e-9]) == [1, 0, 1]
}

// Moves one unit in each of two periods.
fn trickle(from: Int, to: Int) -> Definition {
  Definition {
    periods: 2,
    stocks: [Stock { ..well, initial: from }, Stock { ..sink, initial: to }],
    flows: [flow(0, [:number(1.0)])],
  }
}

test "a level may reach either end of 64 bits, and one more unit stops the run" {
  (least, most) = (Int.min_value(), Int.max_value())
  model = finished(trickle(least + 2, most - 2))
  expect model.levels("from") == [least + 1, least] and model.levels("to") == [most - 1, most]

  (from, to) = (NameInPeriod { name: "from", period: 1 }, NameInPeriod { name: "to", period: 1 })
  expect finished(trickle(least + 1, 0)) fails :stock_overflow(from)
  expect finished(trickle(0, most - 1)) fails :stock_overflow(to)
}

test "what's in transit may reach the end of 64 bits, and one more unit stops the run" {
  var definition = trickle(0, 0)
  definition.flows[0].delay = 3
  definition.flows[0].under_way = [0, 0, Int.max_value() - 2]
  expect finished(definition).flow("0")[1].in_transit == Int.max_value()

  definition.flows[0].under_way[2] += 1
  expect finished(definition) fails :transit_overflow(NameInPeriod { name: "0", period: 1 })
}

test "a level has to fit after its outflows, before what arrives is added" {
  var definition = trickle(Int.max_value(), 0)
  definition.flows[0].target = "from"
  expect finished(definition).levels("from") == [Int.max_value(), Int.max_value()]

  definition.stocks[0].initial = Int.min_value()
  expect finished(definition) fails :stock_overflow(NameInPeriod { name: "from", period: 0 })
}

test "requests may add up to more than 64 bits hold, if the stock is protected" {
  flows = List.filled_by(40, n => flow(n, [:number(9.0e18)]))
  stocks: List<Stock> = [Stock { name: "from", initial: Int.max_value() }, sink]
  model = finished(Definition { periods: 1, stocks, flows })
  expect model.levels("to") == [Int.max_value()]
  expect model.flow("9")[0].sent == Int.max_value() / 40
}
