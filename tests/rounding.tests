// Rounding alone never makes a shortage.

import random { Rng }
import ../definition { Definition, Flow, Input, NameInPeriod, Stock, Term }
import ../stockflow { Model, Shortfall }

const billion = 1_000_000_000

fn flow(name: Str, take rate: List<Term>, priority: Int = 0) -> Flow {
  Flow { name, source: "stock", target: "sink", rate, priority }
}

fn fixed(name: Str, rate: F64, priority: Int = 0) -> Flow { flow(name, [:number(rate)], priority) }

fn share(name: Str, part: F64, priority: Int = 0) -> Flow {
  flow(name, [:level("stock"), :number(part), :apply(:multiply)], priority)
}

// One protected stock with these outflows, which gets `arrivals` in each period.
fn line(initial: Int, flows: [Flow], periods: Int = 1, arrivals: F64 = 0.0) -> Definition {
  supply = Flow { name: "supply", source: "well", target: "stock", rate: [:number(arrivals)] }
  Definition {
    periods,
    stocks: [
      Stock { name: "stock", initial },
      Stock { name: "well", may_go_negative: true },
      Stock { name: "sink" },
    ],
    flows: flows + [supply],
  }
}

fn finished(definition: Definition) -> Model {
  var model = Model(definition)
  model.run()
  model
}

// What a flow requested in each period, and sent in full.
fn served(model: Model, name: Str) -> List<Int> {
  expect model.held_back(name) == []
  model.flow(name).map(row => row.requested)
}

fn requested_and_sent(model: Model, name: Str) -> List<(Int, Int)> {
  model.flow(name).map(row => (row.requested, row.sent))
}

test "a line that makes one part a day yields 95 good and 5 scrap" {
  flows = [share("good", 0.95), share("scrap", 0.05, each(1, 0))]
  model = finished(line(1, flows, 100, 1.0))
  scrap = List.filled_by(100, period => Int(period % 20 == 10))
  expect served(model, "scrap") == scrap
  expect served(model, "good") == scrap.map(units => 1 - units)
  expect model.levels("stock") == List.filled(100, 1)
}

test "of two halves of an odd level, the less urgent is put off, and then the later name" {
  equal = finished(line(101, [share("a", 0.5), share("b", 0.5)]))
  expect served(equal, "a") == [51] and served(equal, "b") == [50]

  b_first = finished(line(101, [share("a", 0.5), share("b", 0.5, -1)]))
  expect served(b_first, "a") == [50] and served(b_first, "b") == [51]
}

test "nothing is put off at an unprotected stock" {
  var definition = line(101, [share("a", 0.5), share("b", 0.5)])
  definition.stocks[0].may_go_negative = true
  model = finished(definition)
  expect served(model, "a") == [51] and served(model, "b") == [51]
  expect model.levels("stock") == [-1]
}

test "a less urgent flow that isn't covered is held back alone" {
  model = finished(line(101, [share("a", 0.5), share("b", 0.5), fixed("c", 10.0, 1)]))
  expect served(model, "a") == [51] and served(model, "b") == [50]
  expect model.held_back("c") == [Shortfall { period: 0, units: 10 }]
}

test "equal flows whose rates don't fit are all rationed" {
  three = finished(line(101, [share("a", 0.5), share("b", 0.5), fixed("c", 10.0)]))
  for name in ["a", "b"] { expect requested_and_sent(three, name) == [(51, 46)] }
  expect requested_and_sent(three, "c") == [(10, 9)]

  two = finished(line(100, [fixed("a", 50.5), fixed("b", 50.5)]))
  for name in ["a", "b"] {
    expect requested_and_sent(two, name) == [(51, 50)]
    expect two.held_back(name) == [Shortfall { period: 0, units: 1 }]
  }
}

test "three thirds fit" {
  flows = ["a", "b", "c"].map(name => flow(name, [:level("stock"), :number(3.0), :apply(:divide)]))
  model = finished(line(2, flows, 3, 2.0))
  expect served(model, "a") == [1, 0, 1] and served(model, "b") == [1, 0, 1]
  expect served(model, "c") == [0, 1, 1]
  expect model.levels("stock") == [2, 3, 2]
}

test "the request that's furthest above what's due is put off, however urgent" {
  model = finished(line(2, [fixed("a", 0.6, 0), fixed("b", 0.7, 1), fixed("c", 0.7, 2)]))
  expect served(model, "a") == [0] and served(model, "b") == [1] and served(model, "c") == [1]
}

test "a unit that's put off waits for a rate with a fraction, before and after an edit" {
  var definition = line(1, [fixed("a", 0.5), flow("b", [:input("b")])], 5, 5.0)
  definition.inputs = [Input { name: "b", values: [0.5, 0.0, 2.0, 0.25, 0.25] }]
  var model = finished(definition)
  expect served(model, "a") == [1, 0, 1, 0, 1] and served(model, "b") == [0, 0, 2, 1, 0]

  model.set_input("b", 2, [2.25])
  model.run()
  expect served(model, "a") == [1, 0, 1, 0, 1] and served(model, "b") == [0, 0, 3, 0, 0]
}

// Two flows, whose rates are 0.5 in the first of ten periods, and then 1.
fn halves_and_then_ones() -> Definition {
  values = List.filled_by(10, period => if period == 0 { 0.5 } else { 1.0 })
  Definition {
    ..line(1, [flow("a", [:input("a")]), flow("b", [:input("b")])], 10, 9.0),
    inputs: [Input { name: "a", values }, Input { name: "b", values }],
  }
}

test "a flow's series shows a unit that's still due" {
  model = finished(halves_and_then_ones())
  expect served(model, "a") == List.filled(10, 1) and served(model, "b") == [0] + List.filled(9, 1)
  expect model.flow("a").map(row => row.still_due) == List.filled(10, 0)
  expect model.flow("b").map(row => row.still_due) == List.filled(10, 1)
}

test "a rate of 2^63 stops the run" {
  var definition = halves_and_then_ones()
  definition.flows[0].rate = [:number(9_223_372_036_854_775_808.0)]
  expect finished(definition) fails :bad_rate(NameInPeriod { name: "a", period: 0 })
}

test "an excess of a millionth of a unit is ignored, and no more" {
  within = finished(line(1, [fixed("a", 0.5), fixed("b", 0.500_001)]))
  expect served(within, "a") == [0] and served(within, "b") == [1]

  beyond = finished(line(1, [fixed("a", 0.5), fixed("b", each(0.500_001_001, 0.500_002))]))
  expect served(beyond, "a") == [1] and requested_and_sent(beyond, "b") == [(1, 0)]
  expect beyond.held_back("b") == [Shortfall { period: 0, units: 1 }]
}

test "a unit that's still due is dropped once it's asked for in a real shortage" {
  var definition = line(1, [fixed("a", 0.5), flow("b", [:input("b")])], 3, 1.0)
  definition.inputs = [Input { name: "b", values: [0.5, 1.25, 0.25] }]
  definition.flows[1].priority = 1
  model = finished(definition)
  expect served(model, "a") == [1, 0, 1]
  expect requested_and_sent(model, "b") == [(0, 0), (2, 1), (0, 0)]
}

test "two thousand flows split a stock, and take turns in the order of their names" {
  flows = List.filled_by(2000, n => share(n.zero_pad(4), 0.000_5))
  model = finished(line(1000, flows, 2, 1000.0))
  for n in 0..2000 {
    expect served(model, n.zero_pad(4)) == [Int(n < 1000), Int(n >= 1000)]
  }
}

test "a single unit is put off at a level near the end of 64 bits" {
  whole = 9_000_000_000_000_000_000
  flows = [fixed("a", 0.5), fixed("b", 0.5), fixed("c", F64(whole))]
  excess = List.filled_by(40, n => fixed("{n}", F64(whole), 1))
  model = finished(line(whole + 1, flows + excess))
  expect served(model, "a") == [1] and served(model, "b") == [0] and served(model, "c") == [whole]
  expect model.held_back("0") == [Shortfall { period: 0, units: whole }]
}

// Cuts a level into `count` rates, in billionths. They add up to it, or to a little more or less.
fn split(edit rng: Rng, level: Int, count: Size) -> List<Int> {
  grain = [1, billion / 10, billion / 2, billion][rng.below(4)]
  total = max(level * billion + [0, 0, 0, 1000, 1001, -grain, grain][rng.below(7)], 0)
  var cuts = List.filled_by(count - 1, _ => rng.below(total / grain + 1) * grain) + [0, total]
  cuts.sort()
  List.filled_by(count, at => cuts[at + 1] - cuts[at])
}

test "however a stock is split, a flow that it covers is never held back" (seed: u64) {
  var rng = random.new(seed)
  periods = 30
  flows = List.filled_by(1 + rng.below(8), n => flow("{n}", [:input("{n}")], rng.below(3)))
  var level = rng.below(5)
  var model = Model(Definition {
    ..line(level, flows, periods, F64(rng.below(40)) / 4.0),
    inputs: flows.map(outflow => Input { name: outflow.name, values: List.filled(periods, 0.0) }),
  })

  // Each flow's rates so far, less its requests, in billionths.
  var due = List.filled(flows.size, 0)
  for period in 0..periods {
    rates = split(edit rng, level, flows.size)
    for at, rate in rates { model.set_input("{at}", period, [F64(rate) / 1.0e9]) }
    model.run_until(period + 1)

    for at, rate in rates {
      var demand = 0
      for other_at, other in flows {
        if other.priority <= flows[at].priority { demand += rates[other_at] }
      }

      row = model.flow("{at}", period)[0]
      if demand <= level * billion + 1000 { expect row.sent == row.requested }
      expect rate / billion <= row.requested <= rate.ceil_div(billion)

      // No unit is asked for twice, and one that's still due is asked for when the stock has room.
      due[at] += rate - row.requested * billion
      expect due[at] >= -billion / 2
      if due[at] >= billion / 2 and row.requested * billion < rate {
        expect flows.sum(outflow => model.flow(outflow.name, period)[0].sent) == level
      }
    }

    level = model.levels("stock", period)[0]
  }
}
