// Rounding alone never makes a shortage.

import random { Rng }
import ../definition { Definition, Flow, Input, NameInPeriod, Term }
import ../stockflow { Model, Shortfall }
import ./shorthand { driven, finished, plain, plan, requested, sent, still_due, supply }

const billion = 1_000_000_000

// A flow whose rate is this part of the stock's level.
fn share(name: Str, part: F64, priority: Int = 0) -> Flow {
  Flow {
    ..plain(name, "stock", 0.0, priority),
    rate: [:level("stock"), :number(part), :apply(:multiply)],
  }
}

// What a flow requested in each period, and sent in full.
fn served(model: Model, name: Str) -> List<Int> {
  expect model.held_back(name) == []
  requested(model, name)
}

test "a line that makes one part a day yields 95 good and 5 scrap" {
  flows = [share("good", 0.95), share("scrap", 0.05, each(1, 0))]
  model = finished(plan([("stock", 1)], [], flows + [supply("stock", 1.0)], 100))
  scrap = List.filled_by(100, period => Int(period % 20 == 10))
  expect served(model, "scrap") == scrap
  expect served(model, "good") == scrap.map(units => 1 - units)
  expect model.levels("stock") == List.filled(100, 1)
}

test "of two halves of an odd level, the less urgent is put off, and then the later name" {
  equal = finished(plan([("stock", 101)], [], [share("a", 0.5), share("b", 0.5)]))
  expect served(equal, "a") == [51] and served(equal, "b") == [50]

  b_first = finished(plan([("stock", 101)], [], [share("a", 0.5), share("b", 0.5, -1)]))
  expect served(b_first, "a") == [50] and served(b_first, "b") == [51]
}

test "nothing is put off at an unprotected stock" {
  var definition = plan([("stock", 101)], [], [share("a", 0.5), share("b", 0.5)])
  definition.stocks[0].may_go_negative = true
  model = finished(definition)
  expect served(model, "a") == [51] and served(model, "b") == [51]
  expect model.levels("stock") == [-1]
}

test "a less urgent flow that isn't covered is held back alone" {
  flows = [share("a", 0.5), share("b", 0.5), plain("c", "stock", 10.0, 1)]
  model = finished(plan([("stock", 101)], [], flows))
  expect served(model, "a") == [51] and served(model, "b") == [50]
  expect model.held_back("c") == [Shortfall { period: 0, units: 10 }]
}

test "equal flows whose rates don't fit are all rationed" {
  flows = [share("a", 0.5), share("b", 0.5), plain("c", "stock", 10.0)]
  three = finished(plan([("stock", 101)], [], flows))
  for name in ["a", "b"] {
    expect requested(three, name) == [51] and sent(three, name) == [46]
  }

  expect requested(three, "c") == [10] and sent(three, "c") == [9]

  two = finished(plan([("stock", 100)], [], [plain("a", "stock", 50.5), plain("b", "stock", 50.5)]))
  for name in ["a", "b"] {
    expect requested(two, name) == [51] and sent(two, name) == [50]
    expect two.held_back(name) == [Shortfall { period: 0, units: 1 }]
  }
}

test "three thirds of a stock fit in it" {
  third: List<Term> = [:level("stock"), :number(3.0), :apply(:divide)]
  flows = ["a", "b", "c"].map(name => Flow { ..plain(name, "stock", 0.0), rate: third })
  model = finished(plan([("stock", 2)], [], flows + [supply("stock", 2.0)], 3))
  expect served(model, "a") == [1, 0, 1] and served(model, "b") == [1, 0, 1]
  expect served(model, "c") == [0, 1, 1]
  expect model.levels("stock") == [2, 3, 2]
}

test "the request that's furthest above what's due is put off, however urgent" {
  flows = [plain("a", "stock", 0.6, 0), plain("b", "stock", 0.7, 1), plain("c", "stock", 0.7, 2)]
  model = finished(plan([("stock", 2)], [], flows))
  expect served(model, "a") == [0] and served(model, "b") == [1] and served(model, "c") == [1]
}

test "a unit that's put off stays due until its rate has a fraction, before and after an edit" {
  flows: List<Flow> = [plain("a", "stock", 0.5), driven("b", "stock"), supply("stock", 5.0)]
  var definition = plan([("stock", 1)], [], flows, 5)
  definition.inputs = [Input { name: "b", values: [0.5, 0.0, 2.0, 0.25, 0.25] }]
  var model = finished(definition)
  expect served(model, "a") == [1, 0, 1, 0, 1] and served(model, "b") == [0, 0, 2, 1, 0]

  model.set_input("b", 2, [2.25])
  model.run()
  expect served(model, "a") == [1, 0, 1, 0, 1] and served(model, "b") == [0, 0, 3, 0, 0]
}

// Two flows, whose rates are 0.5 in the first of ten periods, and then 1.
fn halves_and_then_ones() -> Definition {
  values = List.filled_by(10, period => if period == 0 { 0.5 } else { 1.0 })
  flows: List<Flow> = [driven("a", "stock"), driven("b", "stock"), supply("stock", 9.0)]
  Definition {
    ..plan([("stock", 1)], [], flows, 10),
    inputs: [Input { name: "a", values }, Input { name: "b", values }],
  }
}

test "a flow's series shows a unit that's still due" {
  model = finished(halves_and_then_ones())
  expect served(model, "a") == List.filled(10, 1) and served(model, "b") == [0] + List.filled(9, 1)
  expect still_due(model, "a") == List.filled(10, 0)
  expect still_due(model, "b") == List.filled(10, 1)
}

test "a rate of 2^63 stops the run" {
  var definition = halves_and_then_ones()
  definition.flows[0].rate = [:number(9_223_372_036_854_775_808.0)]
  expect finished(definition) fails :bad_rate(NameInPeriod { name: "a", period: 0 })
}

test "an excess of a millionth of a unit is ignored, and no more" {
  half = plain("a", "stock", 0.5)
  within = finished(plan([("stock", 1)], [], [half, plain("b", "stock", 0.500_001)]))
  expect served(within, "a") == [0] and served(within, "b") == [1]

  flows = [half, plain("b", "stock", each(0.500_001_001, 0.500_002))]
  beyond = finished(plan([("stock", 1)], [], flows))
  expect served(beyond, "a") == [1] and requested(beyond, "b") == [1] and sent(beyond, "b") == [0]
  expect beyond.held_back("b") == [Shortfall { period: 0, units: 1 }]
}

test "a unit that's still due is dropped once it's asked for in a real shortage" {
  flows: List<Flow> = [plain("a", "stock", 0.5), driven("b", "stock"), supply("stock", 1.0)]
  var definition = plan([("stock", 1)], [], flows, 3)
  definition.inputs = [Input { name: "b", values: [0.5, 1.25, 0.25] }]
  definition.flows[1].priority = 1
  model = finished(definition)
  expect served(model, "a") == [1, 0, 1]
  expect requested(model, "b") == [0, 2, 0] and sent(model, "b") == [0, 1, 0]
}

test "two thousand flows split a stock, and take turns in the order of their names" {
  flows = List.filled_by(2000, n => share(n.zero_pad(4), 0.000_5))
  model = finished(plan([("stock", 1000)], [], flows + [supply("stock", 1000.0)], 2))
  for n in 0..2000 {
    expect served(model, n.zero_pad(4)) == [Int(n < 1000), Int(n >= 1000)]
  }
}

test "a single unit is put off at a level near the end of 64 bits" {
  whole = 9_000_000_000_000_000_000
  flows = [plain("a", "stock", 0.5), plain("b", "stock", 0.5), plain("c", "stock", F64(whole))]
  excess = List.filled_by(40, n => plain("{n}", "stock", F64(whole), 1))
  model = finished(plan([("stock", whole + 1)], [], flows + excess))
  expect served(model, "a") == [1] and served(model, "b") == [0] and served(model, "c") == [whole]
  expect model.held_back("0") == [Shortfall { period: 0, units: whole }]
}

// Cuts a level into `count` rates, in billionths. They add up to it, or to a little more or less.
fn split(edit rng: Rng, level: Int, count: Size) -> List<Int> {
  grain = [1, billion / 10, billion / 2, billion][rng.below(4)]
  total = max(level * billion + [0, 0, 0, 1000, 1001, -grain, grain][rng.below(7)], 0)
  var cuts = List.filled_by(count - 1, _ => rng.below(total / grain + 1) * grain) + [0, total]
  cuts.sort()
  List.filled_by(count, at => cuts[at + 1] - cuts[at])
}

test "however a stock is split, a flow that it covers is never held back" (seed: u64) {
  var rng = random.new(seed)
  periods = 30
  flows = List.filled_by(1 + rng.below(8), n => driven("{n}", "stock", rng.below(3)))
  var level = rng.below(5)
  var model = Model(Definition {
    ..plan([("stock", level)], [], flows + [supply("stock", F64(rng.below(40)) / 4.0)], periods),
    inputs: flows.map(outflow => Input { name: outflow.name, values: List.filled(periods, 0.0) }),
  })

  // Each flow's rates so far, less its requests, in billionths.
  var due = List.filled(flows.size, 0)
  for period in 0..periods {
    rates = split(edit rng, level, flows.size)
    for at, rate in rates { model.set_input("{at}", period, [F64(rate) / 1.0e9]) }
    model.run_until(period + 1)

    for at, rate in rates {
      var demand = 0
      for other_at, other in flows {
        if other.priority <= flows[at].priority { demand += rates[other_at] }
      }

      row = model.flow("{at}", period)[0]
      if demand <= level * billion + 1000 { expect row.sent == row.requested }
      expect rate / billion <= row.requested <= rate.ceil_div(billion)

      // No unit is asked for twice, and one that's still due is asked for when the stock has room.
      due[at] += rate - row.requested * billion
      expect due[at] >= -billion / 2
      if due[at] >= billion / 2 and row.requested * billion < rate {
        expect flows.sum(outflow => model.flow(outflow.name, period)[0].sent) == level
      }
    }

    level = model.levels("stock", period)[0]
  }
}
