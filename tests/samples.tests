// Makes valid models at random.

import random { Rng }
import ../definition { Curve, Definition, EarlierLevel, Flow, Input, Operator, Point, Stock, Term }

// The most of each thing that a model has. `lag` limits delays and how far back a level is read,
// and `tables` limits the curves, and the inputs. Each shape is large in just a few ways, so that
// the plain simulator can keep up. With few stocks and priorities, flows often compete. In a
// `split` model, each stock's outflows ask for about all of it between them, so rounding often
// matters.
pub table Shape | periods: Size | stocks: Size | flows: Size | priorities: Size | lag: Size
    | tables: Size {
  small   | 24  | 3  | 9  | 2 | 3  | 2
  crowded | 8   | 2  | 70 | 2 | 1  | 2
  long    | 120 | 2  | 6  | 2 | 60 | 2
  wide    | 6   | 16 | 40 | 9 | 3  | 20
  split   | 40  | 3  | 16 | 3 | 1  | 2
}

// What a model's flows may refer to.
data Parts {
  shape: Shape,
  scale: Int,
  stocks: List<Text>,
  flows: List<Text>,
  curves: List<Text>,
  inputs: List<Text>,
}

// Levels and rates are up to a few dozen times `scale`.
pub fn definition(edit rng: Rng, shape: Shape, scale: Int = 1) -> Definition {
  periods = rng.below(shape.periods + 1)
  flow_count = rng.below(shape.flows + 1)
  parts = Parts {
    shape,
    scale,
    stocks: names(edit rng, shape.stocks),
    flows: names(edit rng, flow_count),
    curves: names(edit rng, shape.tables),
    inputs: names(edit rng, shape.tables),
  }

  var model = Definition {
    periods,
    stocks: parts.stocks.map(name => {
      Stock { name, initial: rng.below(60) * scale, may_go_negative: rng.below(4) == 0 }
    }),
    flows: parts.flows.map(name => flow(edit rng, name, parts)),
    curves: parts.curves.map(name => Curve { name, points: points(edit rng, scale) }),
    inputs: parts.inputs.map(name => Input { name, values: numbers(edit rng, periods, scale) }),
  }

  if shape is :split {
    for stock in parts.stocks { split(edit rng, stock, edit model.flows) }
  }

  model
}

// Has each of a stock's outflows ask for a share of its level. A few ask for no more than they did,
// and a few for no less.
fn split(edit rng: Rng, stock: Str, edit flows: [Flow]) {
  weights = flows.map(each => if each.source == stock { 1 + rng.below(3) } else { 0 })
  for at, weight in weights {
    if weight == 0 { continue }
    part = F64(weight) / F64(weights.sum())
    share: List<Term> = [:level(stock), :number(part), :apply(:multiply)]
    flows[at].rate = match rng.below(8) {
      0 => share + flows[at].rate + [Term.apply(:min)]
      1 | 2 => share + flows[at].rate + [Term.apply(:max)]
      else => share
    }
  }
}

// Every kind of part gets the same names, each in an order of its own.
fn names(edit rng: Rng, count: Size) -> List<Text> {
  var shuffled = List.filled_by(count, at => "part {at}")
  rng.shuffle(edit shuffled)
  shuffled
}

fn points(edit rng: Rng, scale: Int) -> List<Point> {
  spacing = pick(edit rng, [1, 8])
  List.filled_by(1 + rng.below(32 / spacing), at => {
    Point { x: F64(spacing * at), y: number(edit rng, scale) }
  })
}

pub fn numbers(edit rng: Rng, count: Size, scale: Int) -> List<F64> {
  List.filled_by(count, _ => number(edit rng, scale))
}

// Eighths are exact as floats.
fn number(edit rng: Rng, scale: Int) -> F64 { F64(rng.below(200) - 20) / 8.0 * F64(scale) }

fn flow(edit rng: Rng, name: Str, parts: Parts) -> Flow {
  delay = rng.below(parts.shape.lag + 1)

  // Each is below 9 times the scale, and a valid flow's shipments add up to an Int.
  shipments = rng.below(min(delay, Int.max_value() / 9 / parts.scale) + 1)
  Flow {
    name,
    source: pick(edit rng, parts.stocks),
    target: pick(edit rng, parts.stocks),
    rate: rate(edit rng, parts),
    priority: rng.below(parts.shape.priorities) - 1,
    delay,
    under_way: List.filled_by(shipments, _ => rng.below(9) * parts.scale),
  }
}

fn rate(edit rng: Rng, parts: Parts) -> List<Term> {
  // This near to a half, each billionth decides in which period a unit is asked for.
  if rng.below(8) == 0 {
    return [:number(F64(rng.below(9)) + 0.5 + F64(rng.below(21) - 10) * 2.0e-10)]
  }

  formula(edit rng, 2, parts) + [Term.number(50.0 * F64(parts.scale)), Term.apply(:min)]
}

fn formula(edit rng: Rng, depth: Int, parts: Parts) -> List<Term> {
  if depth == 0 or rng.below(2) == 0 { return [leaf(edit rng, parts)] }

  by_operand_count: List<Term> = [
    :lookup(pick(edit rng, parts.curves)),
    :apply(pick(edit rng, Operator.all)),
    :choose,
  ]
  count = 1 + rng.below(3)
  var terms = List<Term>()
  for _ in 0..count { terms += formula(edit rng, depth - 1, parts) }
  last = by_operand_count[count - 1]

  // Among dozens of flows, one would nearly always divide by an empty stock, and stop the run.
  if last is :apply(:divide) and rng.below(parts.flows.size) >= Shape.small.flows {
    terms += [Term.number(1.0), Term.apply(:max)]
  }

  terms + [last]
}

fn leaf(edit rng: Rng, parts: Parts) -> Term {
  stock = pick(edit rng, parts.stocks)
  leaves: List<Term> = [
    :number(number(edit rng, parts.scale)),
    :period,
    :input(pick(edit rng, parts.inputs)),
    :level(stock),
    :earlier_level(EarlierLevel { stock, periods_ago: rng.below(parts.shape.lag + 1) }),
    :in_transit(pick(edit rng, parts.flows)),
    :last_sent(pick(edit rng, parts.flows)),
  ]
  pick(edit rng, leaves)
}

fn pick<T: Copy>(edit rng: Rng, items: [T]) -> T { items[rng.below(items.size)] }
