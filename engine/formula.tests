import ../definition { Curve, EarlierLevel, Input, Point, Stock }
import ./listing { Transfer }
import ./snapshot { Movement }

// Evaluates a formula in period 2. The tank started with 100, and ended periods 0 and 1 with 90
// and 70.
fn value(terms: [Term]) -> Value {
  half = Curve { name: "half", points: [Point { x: 0.0, y: 0.0 }, Point { x: 128.0, y: 64.0 }] }
  pipe = Transfer { name: "pipe", source: "tank", target: "tank", rate: terms, priority: 0 }
  names =
    Names.new([Stock { name: "tank" }], [pipe], [], [half], [Input { name: "rain", values: [] }])
  history = [
    Snapshot { levels: [100], movements: [Movement {}] },
    Snapshot { levels: [90], movements: [Movement { sent: 10, in_transit: 10 }] },
    Snapshot { levels: [70], movements: [Movement { sent: 20, in_transit: 30 }] },
  ]
  curve = Polyline.through(half.points) else panic("x rises")

  var stack = List<Value>()
  Formula.new("pipe", terms, names).evaluate([curve], [1.5], history, edit stack)
}

fn tank_before(periods_ago: Int) -> Term {
  :earlier_level(EarlierLevel { stock: "tank", periods_ago })
}

const one: List<Term> = [:number(1.0)]
const error: List<Term> = [:number(1.0), :number(0.0), :apply(:divide)]

test "terms read the state in which the period opened" {
  expect value([:period]) == 2.0
  expect value([:input("rain")]) == 1.5
  expect value([:level("tank")]) == 70.0
  expect value([:in_transit("pipe")]) == 30.0
  expect value([:last_sent("pipe")]) == 20.0
  expect value([:level("tank"), :lookup("half")]) == 35.0
}

test "before the start, a stock had its initial level" {
  expect value([tank_before(0)]) == 70.0 and value([tank_before(1)]) == 90.0
  expect value([tank_before(each(2, 3, Int.max_value()))]) == 100.0
}

test "operators take their operands in the order written" {
  results =
    Operator.all.filter_map(operator => value([:number(6.0), :number(2.0), :apply(operator)]))
  expect results == [8.0, 4.0, 12.0, 3.0, 36.0, 2.0, 6.0, 0.0, 0.0, 0.0]
  expect apply(:less, 2.0, 2.0) == 0.0 and apply(:less, 1.0, 2.0) == 1.0
  expect apply(:less_or_equal, 2.0, 2.0) == 1.0 and apply(:equal, 2.0, 2.0) == 1.0
}

test "an error spreads through every operator and curve" {
  operator = Term.apply(each(Operator.all))
  expect value(error + one + [operator]) is none and value(one + error + [operator]) is none
  expect value(error + [Term.lookup("half")]) is none
  expect apply(:multiply, 1.0e200, 1.0e200) is none and apply(:power, -1.0, 0.5) is none
}

test "choose passes over an error in the branch that it doesn't take" {
  zero: List<Term> = [:number(0.0)]
  expect value(one + zero + error + [Term.choose]) == 0.0
  expect value(zero + error + one + [Term.choose]) == 1.0
  expect value(one + error + one + [Term.choose]) is none
  expect value(error + one + one + [Term.choose]) is none
}

test "a formula has to give one value, from finite numbers and the past" {
  malformed: List<List<Term>> = [
    [],
    [:period, :period],
    [:period, :apply(:add), :period],
    [:period, :period, :choose],
    [:lookup("half")],
    [:number(F64.infinity())],
    [tank_before(-1)],
  ]
  for terms in malformed { expect value(terms) fails :bad_formula("pipe") }
}

test "an unknown name is reported" {
  expect value([:input("x")]) fails :unknown_input("x")
  expect value([:level("x")]) fails :unknown_stock("x")
  expect value([:last_sent("x")]) fails :unknown_flow("x")
  expect value([:period, :lookup("x")]) fails :unknown_curve("x")
}

test "any terms are refused or evaluated" (terms: List<Term>) {
  answer = value(terms) catch _ { return }
  expect answer?.is_finite() else true
}
