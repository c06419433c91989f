// Delays that change from period to period, with answers worked out by hand.

import ../definition { Definition, Flow, Input, Leg, NameInPeriod, Stock }
import ../stockflow { Model }
import ./shorthand { arrived, finished, made, plain, plan, recipe, sent }

// The flow ship takes 10 in each period from a supplier to a shop.
fn shipping(late: [F64], delay: Int = 1) -> Definition {
  Definition {
    periods: late.size,
    stocks: [Stock { name: "supplier", may_go_negative: true }, Stock { name: "shop" }],
    flows: [
      Flow {
        name: "ship",
        source: "supplier",
        target: "shop",
        rate: [:number(10.0)],
        delay,
        shift: "late",
      },
    ],
    inputs: [Input { name: "late", values: late }],
  }
}

fn in_transit(model: Model, name: Str) -> List<Int> { model.flow(name).map(row => row.in_transit) }

fn ship_in(period: Int) -> NameInPeriod { NameInPeriod { name: "ship", period } }

test "a longer lead time leaves a gap, and an edit only moves what's sent from then on" {
  var model = finished(shipping([0.0, 0.0, 2.0, 2.0, 2.0, 2.0, 2.0]))
  expect arrived(model, "ship") == [0, 10, 10, 0, 0, 10, 10]
  expect in_transit(model, "ship") == [10, 10, 10, 20, 30, 30, 30]
  expect model.levels("shop", 6) == [40] and model.held_back("ship").is_empty()

  model.set_input("late", 3, [3.0, 3.0, 3.0, 3.0])
  expect model.computed() == 3
  model.run()
  expect arrived(model, "ship") == [0, 10, 10, 0, 0, 10, 0] and in_transit(model, "ship")[6] == 40
}

test "a negative shift shortens the delay, down to none" {
  model = finished(shipping([-2.0, -1.0, 0.0, 0.0, 0.0], delay: 2))
  expect arrived(model, "ship") == [10, 0, 10, 0, 10]
    and in_transit(model, "ship") == [0, 10, 10, 20, 20]
}

test "what's under way at the start isn't shifted" {
  var definition = shipping(List.filled(6, 3.0), delay: 2)
  definition.flows[0].under_way = [4, 5]
  model = finished(definition)
  expect arrived(model, "ship") == [4, 5, 0, 0, 0, 10]
    and in_transit(model, "ship") == [15, 20, 30, 40, 50, 50]
}

test "shipments may overtake others, or arrive with them and with what was under way" {
  var definition = shipping([1.0, -1.0, -2.0, -2.0, 0.0], delay: 2)
  definition.flows[0].rate = [:number(10.0), :period, :apply(:power)]
  expect arrived(finished(definition), "ship") == [0, 0, 110, 1001, 0]

  definition.flows[0].under_way = [4, 5]
  definition.inputs[0].values[..2].fill(-2.0)
  expect arrived(finished(definition), "ship") == [5, 15, 100, 1000, 0]
}

test "a formula sees a late shipment in transit" {
  var definition = shipping([0.0, 0.0, 2.0, 2.0, 2.0, 2.0])
  definition.flows[0].rate = [:number(20.0), :in_transit("ship"), :apply(:subtract)]
  model = finished(definition)
  expect sent(model, "ship") == [20, 0, 20, 0, 0, 0]
    and arrived(model, "ship") == [0, 20, 0, 0, 0, 20]
}

test "several flows may name one shift, and a formula may read it" {
  var definition = shipping([1.0, 2.0, 0.0, 0.0])
  definition.flows.push(Flow {
    ..definition.flows[0],
    name: "air",
    rate: [:input("late")],
    delay: 0,
  })

  model = finished(definition)
  expect arrived(model, "ship") == [0, 0, 10, 10] and arrived(model, "air") == [0, 1, 0, 2]
}

fn bikes(late: [F64]) -> Definition {
  var bike = recipe("bike", 2.0, [("frames", 1), ("wheels", 2)])
  bike.legs.push(Leg {
    name: "built",
    source: "well",
    target: "bikes",
    units: 1,
    delay: 1,
    shift: "late",
  })

  Definition {
    ..plan([("frames", 9), ("wheels", 10), ("bikes", 0)], [bike], periods: late.size),
    inputs: [Input { name: "late", values: late }],
  }
}

test "a leg may have a shift" {
  model = finished(bikes([0.0, 1.0, 1.0, 1.0]))
  expect made(model, "bike") == [2, 2, 1, 0]
  expect arrived(model, "built") == [0, 2, 0, 2] and in_transit(model, "built") == [2, 2, 3, 1]
  expect finished(bikes([0.0, -2.0])) fails :bad_shift(NameInPeriod { name: "built", period: 1 })
}

test "a shift that can't be used stops the run, even if nothing is sent, until it's mended" {
  var definition = shipping([0.0, 0.0, each(1.5, -0.5, 1.0e-300, -2.0, -1.0e300), 2.0])
  definition.flows[0].rate = [:number(0.0)]
  var model = Model(definition)
  expect model.run() fails :bad_shift(ship_in(2))
  expect arrived(model, "ship") == [0, 0]
  model.set_input("late", 2, [1.0])
  model.run()
  expect model.computed() == 4
}

test "a period's bad rate is reported before its bad shift, and edits mend each in turn" {
  a = Flow { ..plain("a", "well", 1.0), shift: "late" }
  z = Flow { ..plain("z", "well", 0.0), rate: [:number(6.0), :input("price"), :apply(:divide)] }
  var model = Model(Definition {
    ..plan([], [], [a, z], 3),
    inputs: [
      Input { name: "late", values: [0.0, 0.5, 0.0] },
      Input { name: "price", values: [2.0, 0.0, 2.0] },
    ],
  })

  expect model.run() fails :bad_rate(NameInPeriod { name: "z", period: 1 })
  model.set_input("price", 1, [3.0])
  expect model.run() fails :bad_shift(NameInPeriod { name: "a", period: 1 })
  model.set_input("late", 1, [1.0])
  model.run()
  expect arrived(model, "a") == [1, 0, 2] and arrived(model, "z") == [3, 2, 3]
  expect model.levels("sink") == [4, 6, 11]
}

test "a shift has to name a declared input" {
  name = each("tardy", "", "shop")
  var definition = shipping([0.0]), assembly = bikes([0.0])
  definition.flows[0].shift = name
  assembly.recipes[0].legs[2].shift = name
  expect Model(definition) fails :unknown_input(name)
  expect Model(assembly) fails :unknown_input(name)
}

const two_to_the_63 = 9_223_372_036_854_775_808.0

test "what's due after the last period stays in transit, however large the shift" {
  far = each(1.0e300, F64.max_value(), two_to_the_63, two_to_the_63 - 1024.0, 1.0e12, 1.0)
  model = finished(shipping([0.0, far, far]))
  expect arrived(model, "ship") == [0, 10, 0] and in_transit(model, "ship") == [10, 10, 20]
}

test "a huge delay and a huge shift add up exactly" {
  back = 1024.0 - two_to_the_63
  delay = Int.max_value() - 1022
  expect arrived(finished(shipping([back, -back, 0.0], delay)), "ship") == [0, 10, 0]
  expect finished(shipping([back], delay - 2)) fails :bad_shift(ship_in(0))
  expect finished(shipping([-two_to_the_63], Int.max_value())) fails :bad_shift(ship_in(0))
}

test "shipments that arrive together may be too much to count" {
  var definition = shipping([0.0, -1.0])
  definition.stocks[0].initial = Int.max_value()
  definition.flows[0].rate = [:number(5.0e18)]
  expect finished(definition) fails :stock_overflow(NameInPeriod { name: "shop", period: 1 })

  definition.stocks[1] = Stock { name: "shop", initial: Int.min_value(), may_go_negative: true }
  expect finished(definition) fails :transit_overflow(ship_in(1))
}
