// Makes valid models at random.

import random { Rng }
import ../definition {
  Curve, Definition, EarlierLevel, Flow, Input, Leg, Operator, Point, Recipe, Stock, Term,
}

// The most of each thing that a model has. `lag` limits delays and how far back a level is read,
// and `tables` limits the curves, and the inputs. Each shape is large in just a few ways, so that
// the plain simulator can keep up. With few stocks and priorities, flows often compete. In a
// `split` model, each stock's outflows ask for about all of it between them, so rounding often
// matters. `exact` is split too. In a `trickle`, a few units go round at rates that are mostly
// below 1. `shifts` is how many inputs there are for flows to name as their shifts.
pub table Shape | periods: Size | stocks: Size | flows: Size | priorities: Size | lag: Size
    | tables: Size | recipes: Size | shifts: Size {
  small    | 24  | 3  | 9  | 2 | 3  | 2  | 0  | 0
  crowded  | 8   | 2  | 70 | 2 | 1  | 2  | 0  | 0
  long     | 120 | 2  | 6  | 2 | 60 | 2  | 0  | 0
  wide     | 6   | 16 | 40 | 9 | 3  | 20 | 0  | 0
  split    | 40  | 3  | 16 | 3 | 1  | 2  | 0  | 0
  workshop | 40  | 3  | 20 | 4 | 3  | 2  | 8  | 0
  factory  | 12  | 7  | 40 | 1 | 1  | 2  | 14 | 0
  exact    | 40  | 3  | 24 | 3 | 1  | 2  | 20 | 0
  trickle  | 60  | 3  | 20 | 4 | 1  | 2  | 8  | 0
  shipping | 30  | 3  | 12 | 2 | 4  | 2  | 3  | 2
  voyage   | 120 | 2  | 6  | 2 | 40 | 2  | 0  | 3
}

// What a model's flows may refer to.
data Parts {
  shape: Shape,
  scale: Int,
  stocks: List<Text>,
  flows: List<Text>,
  curves: List<Text>,
  inputs: List<Text>,
}

// Levels and rates are up to a few dozen times `scale`.
pub fn definition(edit rng: Rng, shape: Shape, scale: Int = 1) -> Definition {
  periods = rng.below(shape.periods + 1)
  flow_count = rng.below(shape.flows + 1)
  parts = Parts {
    shape,
    scale,
    stocks: names(edit rng, shape.stocks),
    flows: names(edit rng, flow_count),
    curves: names(edit rng, shape.tables),
    inputs: names(edit rng, shape.tables),
  }

  var model = Definition {
    periods,
    stocks: parts.stocks.map(name => {
      Stock { name, initial: rng.below(60) * scale, may_go_negative: rng.below(4) == 0 }
    }),
    flows: parts.flows.map(name => flow(edit rng, name, parts)),
    curves: parts.curves.map(name => Curve { name, points: points(edit rng, scale) }),
    inputs: parts.inputs.map(name => Input { name, values: numbers(edit rng, periods, scale) }),
  }

  if shape is :split | :exact {
    for stock in parts.stocks { split(edit rng, stock, edit model.flows) }
  }

  if shape is :trickle {
    for edit stock in model.stocks { stock.initial /= 8 }
    for edit flow in model.flows { flow.rate += [Term.number(16.0), Term.apply(:divide)] }
  }

  if shape.shifts > 0 { add_shifts(edit rng, shape, edit model) }
  if shape.recipes > 0 { bundle(edit rng, shape.recipes, scale, edit model) }
  model
}

// Gives most of the flows a shift, and most of those the delay that it may take away.
fn add_shifts(edit rng: Rng, shape: Shape, edit model: Definition) {
  for n in 0..shape.shifts {
    model.inputs.push(Input { name: "late {n}", values: shifts(edit rng, model.periods, shape) })
  }

  for edit flow in model.flows {
    if rng.below(4) == 0 { continue }
    flow.shift = "late {rng.below(shape.shifts)}"
    if rng.below(20) > 0 { flow.delay = max(flow.delay, shape.lag / 2) }
  }
}

// A few of these are huge, and fewer aren't whole.
pub fn shifts(edit rng: Rng, count: Size, shape: Shape) -> List<F64> {
  List.filled_by(count, _ => {
    if rng.below(10 * shape.periods) == 0 { return 0.5 }
    if rng.below(30) == 0 { return 1.0e300 }
    F64(rng.below(2 * shape.lag) - shape.lag / 2)
  })
}

// Turns most of the flows into legs. A recipe asks for as many batches as one of its legs' old
// rates would fill, and most often the slowest.
fn bundle(edit rng: Rng, count: Size, scale: Int, edit model: Definition) {
  var recipes = names(edit rng, count).map(name => Recipe { name, rate: [], legs: [] })
  for plain in replace(edit model.flows, []) {
    if rng.below(3) == 0 {
      model.flows.push(plain)
      continue
    }

    Flow { name, source, target, rate, priority, delay, under_way, shift } = plain
    units = pick(edit rng, [1, 1, 2, 3, 7])
    edit recipe = recipes[rng.below(count)]
    recipe.rate += rate + [Term.number(F64(units)), Term.apply(:divide)]
    if not recipe.legs.is_empty() {
      recipe.rate.push(:apply(pick(edit rng, [Operator.min, :min, :max])))
    }

    recipe.priority = priority
    recipe.legs.push(Leg { name, source, target, units, delay, under_way, shift })
  }

  // Without a limit, a leg from an unprotected stock could multiply a level in every period.
  for edit recipe in recipes {
    recipe.rate += [Term.number(50.0 * F64(scale)), Term.apply(:min)]
  }

  model.recipes = recipes.filter(recipe => not recipe.legs.is_empty())
}

// The plain flows and the legs. A leg has its recipe's priority, and no rate.
pub fn all_flows(model: Definition) -> List<Flow> {
  model.flows + model.recipes.flat_map(recipe => recipe.legs.map(leg => {
    Leg { name, source, target, delay, under_way, shift, .. } = leg
    Flow { name, source, target, rate: [], priority: recipe.priority, delay, under_way, shift }
  }))
}

// Has each of a stock's outflows ask for a share of its level. A few ask for no more than they did,
// and a few for no less.
fn split(edit rng: Rng, stock: Str, edit flows: [Flow]) {
  weights = flows.map(each => if each.source == stock { 1 + rng.below(3) } else { 0 })
  for at, weight in weights {
    if weight == 0 { continue }
    part = F64(weight) / F64(weights.sum())
    share: List<Term> = [:level(stock), :number(part), :apply(:multiply)]
    flows[at].rate = match rng.below(8) {
      0 => share + flows[at].rate + [Term.apply(:min)]
      1 | 2 => share + flows[at].rate + [Term.apply(:max)]
      else => share
    }
  }
}

// Every kind of part gets the same names, each in an order of its own.
fn names(edit rng: Rng, count: Size) -> List<Text> {
  var shuffled = List.filled_by(count, at => "part {at}")
  rng.shuffle(edit shuffled)
  shuffled
}

fn points(edit rng: Rng, scale: Int) -> List<Point> {
  spacing = pick(edit rng, [1, 8])
  List.filled_by(1 + rng.below(32 / spacing), at => {
    Point { x: F64(spacing * at), y: number(edit rng, scale) }
  })
}

pub fn numbers(edit rng: Rng, count: Size, scale: Int) -> List<F64> {
  List.filled_by(count, _ => number(edit rng, scale))
}

// Eighths are exact as floats.
fn number(edit rng: Rng, scale: Int) -> F64 { F64(rng.below(200) - 20) / 8.0 * F64(scale) }

fn flow(edit rng: Rng, name: Str, parts: Parts) -> Flow {
  delay = rng.below(parts.shape.lag + 1)

  // Each is below 9 times the scale, and a valid flow's shipments add up to an Int.
  shipments = rng.below(min(delay, Int.max_value() / 9 / parts.scale) + 1)
  Flow {
    name,
    source: pick(edit rng, parts.stocks),
    target: pick(edit rng, parts.stocks),
    rate: rate(edit rng, parts),
    priority: rng.below(parts.shape.priorities) - 1,
    delay,
    under_way: List.filled_by(shipments, _ => rng.below(9) * parts.scale),
  }
}

fn rate(edit rng: Rng, parts: Parts) -> List<Term> {
  // This near to a half, each billionth decides in which period a unit is asked for.
  if rng.below(8) == 0 {
    return [:number(F64(rng.below(9)) + 0.5 + F64(rng.below(21) - 10) * 2.0e-10)]
  }

  formula(edit rng, 2, parts) + [Term.number(50.0 * F64(parts.scale)), Term.apply(:min)]
}

fn formula(edit rng: Rng, depth: Int, parts: Parts) -> List<Term> {
  if depth == 0 or rng.below(2) == 0 { return [leaf(edit rng, parts)] }

  by_operand_count: List<Term> = [
    :lookup(pick(edit rng, parts.curves)),
    :apply(pick(edit rng, Operator.all)),
    :choose,
  ]
  count = 1 + rng.below(3)
  var terms = List<Term>()
  for _ in 0..count { terms += formula(edit rng, depth - 1, parts) }
  last = by_operand_count[count - 1]

  // Among dozens of flows, one would nearly always divide by an empty stock, and stop the run.
  if last is :apply(:divide) and rng.below(parts.flows.size) >= Shape.small.flows {
    terms += [Term.number(1.0), Term.apply(:max)]
  }

  terms + [last]
}

fn leaf(edit rng: Rng, parts: Parts) -> Term {
  stock = pick(edit rng, parts.stocks)
  leaves: List<Term> = [
    :number(number(edit rng, parts.scale)),
    :period,
    :input(pick(edit rng, parts.inputs)),
    :level(stock),
    :earlier_level(EarlierLevel { stock, periods_ago: rng.below(parts.shape.lag + 1) }),
    :in_transit(pick(edit rng, parts.flows)),
    :last_sent(pick(edit rng, parts.flows)),
  ]
  pick(edit rng, leaves)
}

fn pick<T: Copy>(edit rng: Rng, items: [T]) -> T { items[rng.below(items.size)] }
