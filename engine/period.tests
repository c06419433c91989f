import ../definition { Definition, Flow, NameInPeriod, Stock }

fn flow(source: Str, target: Str, rate: F64, priority: Int = 0) -> Flow {
  Flow { name: "{source} to {target}", source, target, rate: [:number(rate)], priority }
}

// Stocks a, b and c, of which only a has anything.
fn stocks_with(initial: Int, may_go_negative: Bool = false) -> List<Stock> {
  [Stock { name: "a", initial, may_go_negative }, Stock { name: "b" }, Stock { name: "c" }]
}

fn history_of(periods: Size, take stocks: List<Stock>, take flows: List<Flow>) -> List<Snapshot> {
  network = Network.new(Definition { periods, stocks, flows })
  var history: List<Snapshot> = [start(network)]
  for _ in 0..periods { history.push(step(network, [], history, [])) }
  history
}

fn levels_after(periods: Size, take stocks: List<Stock>, take flows: List<Flow>) -> List<Int> {
  history_of(periods, stocks, flows)[periods].levels
}

test "a protected stock stops at zero, and another goes on" {
  expect levels_after(3, stocks_with(10), [flow("a", "b", 4.0)]) == [0, 10, 0]
  expect levels_after(3, stocks_with(10, true), [flow("a", "b", 4.0)]) == [-2, 12, 0]
}

test "the lower priority number is served in full first" {
  expect levels_after(1, stocks_with(10), [flow("a", "b", 8.0, 2), flow("a", "c", 8.0, 1)])
    == [0, 2, 8]
}

test "equal priorities share in proportion" {
  expect levels_after(1, stocks_with(10), [flow("a", "b", 16.0), flow("a", "c", 4.0)]) == [0, 8, 2]
}

test "units can't leave a stock in the period in which they reach it" {
  chain: List<Flow> = [flow("a", "b", 5.0), flow("b", "c", 5.0)]
  expect levels_after(1, stocks_with(10), chain) == [5, 5, 0]
  expect levels_after(2, stocks_with(10), chain) == [0, 5, 5]
}

test "a level that's too large to count is reported with its period" {
  expect levels_after(2, stocks_with(Int.min_value() + 1, true), [
    flow("a", "b", 1.0),
  ]) fails :stock_overflow(NameInPeriod { name: "a", period: 1 })

  full = Stock { name: "full", initial: Int.max_value() }
  expect levels_after(1, stocks_with(1) + [full], [flow("a", "full", 1.0)]) fails :stock_overflow(
    NameInPeriod { name: "full", period: 0 }
  )
}

test "a rate that's too large to count is reported with its period" {
  expect levels_after(1, stocks_with(1), [flow("a", "b", 1.0e19)]) fails :bad_rate(NameInPeriod {
    name: "a to b",
    period: 0,
  })
}

test "units spend their delay in transit" {
  history = history_of(5, stocks_with(10), [Flow { ..flow("a", "b", 4.0), delay: 2 }])
  expect history.map(snapshot => snapshot.levels[0]) == [10, 6, 2, 0, 0, 0]
  expect history.map(snapshot => snapshot.movements[0].in_transit) == [0, 4, 8, 6, 2, 0]
  expect history.map(snapshot => snapshot.levels[1]) == [0, 0, 0, 4, 8, 10]
}

test "what's under way at the start arrives first" {
  history =
    history_of(4, stocks_with(1), [Flow { ..flow("a", "b", 1.0), delay: 3, under_way: [20, 30] }])
  expect history.map(snapshot => snapshot.movements[0].in_transit) == [50, 31, 1, 1, 0]
  expect history.map(snapshot => snapshot.levels[1]) == [0, 20, 50, 50, 51]
}

test "a delay may outlast the run, until there's too much in transit to count" {
  endless = Flow { ..flow("a", "b", 5.0e18), delay: Int.max_value() }
  expect levels_after(2, stocks_with(7), [endless]) == [0, 0, 0]
  expect levels_after(2, stocks_with(Int.max_value(), true), [endless]) fails :transit_overflow(
    NameInPeriod { name: "a to b", period: 1 }
  )
}

test "a stock feeds back into its own outflow" {
  halving = Flow { ..flow("a", "b", 0.0), rate: [:level("a"), :number(2.0), :apply(:divide)] }
  expect levels_after(3, stocks_with(80), [halving]) == [10, 70, 0]
}

test "dividing by a stock that has run out stops the run in that period" {
  inverse = Flow { ..flow("a", "b", 0.0), rate: [:number(4.0), :level("a"), :apply(:divide)] }
  expect levels_after(3, stocks_with(2), [inverse]) fails :bad_rate(NameInPeriod {
    name: "a to b",
    period: 1,
  })
}
