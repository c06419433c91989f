import ../definition { Curve, Flow, Point }

const tanks: List<Stock> = [Stock { name: "upper" }, Stock { name: "lower" }]
const drain = Flow { name: "drain", source: "upper", target: "lower", rate: [:number(1.0)] }

fn network(take flows: List<Flow>, take stocks: List<Stock> = tanks) -> Network {
  Network.new(Definition { periods: 1, stocks, flows })
}

test "routes are ordered by priority, then source, then name" {
  routes = network([
    Flow { ..drain, name: "a", priority: 1 },
    Flow { ..drain, name: "c" },
    Flow { ..drain, name: "d", source: "lower" },
    Flow { ..drain, name: "b" },
    Flow { ..drain, name: "e", priority: -1 },
  ]).routes
  expect routes.map(route => route.name) == ["e", "d", "b", "c", "a"]
  expect routes.map(route => route.source) == [0, 1, 0, 0, 0]
}

test "a name is declared once for each kind of part" {
  expect network([drain, Flow { ..drain, priority: 1 }]) fails :duplicate_name("drain")
  expect network([], tanks + tanks) fails :duplicate_name("upper")
  expect network([Flow { ..drain, name: "upper" }]).routes.size == 1
}

test "a curve or an input that's declared twice is refused" {
  empty = Definition { periods: 0, stocks: [], flows: [] }
  flat = Curve { name: "flat", points: [Point { x: 0.0, y: 0.0 }] }
  rain = Input { name: "rain", values: [] }
  expect Network.new(Definition { ..empty, curves: [flat, flat] }) fails :duplicate_name("flat")
  expect Network.new(Definition { ..empty, inputs: [rain, rain] }) fails :duplicate_name("rain")
}

test "both ends of a flow have to exist" {
  expect network([Flow { ..drain, source: "Upper" }]) fails :unknown_stock("Upper")
  expect network([Flow { ..drain, target: "" }]) fails :unknown_stock("")
}

test "only an unprotected stock may start below zero" {
  debt = Stock { name: "debt", initial: -1 }
  expect network([], [debt]) fails :negative_initial("debt")
  expect network([], [Stock { ..debt, may_go_negative: true }]).stocks[0].initial == -1
}

test "a delay, and what's under way, have to be possible" {
  expect network([Flow { ..drain, delay: -1 }]) fails :negative_delay("drain")

  impossible: List<List<Int>> = [[1, 1, 1], [1, -1], [Int.max_value(), 1]]
  for under_way in impossible {
    expect network([Flow { ..drain, delay: 2, under_way }]) fails :bad_under_way("drain")
  }
}

test "a bad curve is refused, even if no flow uses it" {
  curves: List<Curve> = [Curve { name: "empty", points: [] }]
  expect Network.new(Definition { periods: 1, stocks: [], flows: [], curves }) fails :bad_curve(
    "empty"
  )
}
