// Makes valid models at random. They have few stocks and priorities, so that flows often compete.

import random { Rng }
import ../definition { Curve, Definition, EarlierLevel, Flow, Input, Operator, Point, Stock, Term }

const stock_names: List<Text> = ["depot", "shop", "yard"]
pub const input_names: List<Text> = ["demand", "price"]

// Levels and rates are up to a few dozen times `scale`.
pub fn definition(edit rng: Rng, scale: Int = 1) -> Definition {
  periods = rng.below(25)
  flow_names = List.filled_by(rng.below(10), at => "flow {at}")
  var flows = flow_names.map(name => flow(edit rng, name, flow_names, scale))
  rng.shuffle(edit flows)

  stocks = stock_names.map(name => {
    Stock { name, initial: rng.below(60) * scale, may_go_negative: rng.below(4) == 0 }
  })

  points =
    List.filled_by(1 + rng.below(4), at => Point { x: F64(8 * at), y: number(edit rng, scale) })
  inputs = input_names.map(name => Input { name, values: numbers(edit rng, periods, scale) })
  Definition { periods, stocks, flows, curves: [Curve { name: "curve", points }], inputs }
}

pub fn numbers(edit rng: Rng, count: Size, scale: Int) -> List<F64> {
  List.filled_by(count, _ => number(edit rng, scale))
}

// Eighths are exact as floats.
fn number(edit rng: Rng, scale: Int) -> F64 { F64(rng.below(200) - 20) / 8.0 * F64(scale) }

fn flow(edit rng: Rng, name: Str, flow_names: [Text], scale: Int) -> Flow {
  delay = rng.below(4)
  Flow {
    name,
    source: pick(edit rng, stock_names),
    target: pick(edit rng, stock_names),
    rate: formula(edit rng, 2, flow_names, scale)
      + [Term.number(50.0 * F64(scale)), Term.apply(:min)],
    priority: rng.below(3) / 2,
    delay,
    under_way: List.filled_by(rng.below(delay + 1), _ => rng.below(9) * scale),
  }
}

fn formula(edit rng: Rng, depth: Int, flow_names: [Text], scale: Int) -> List<Term> {
  leaves: List<Term> = [
    :number(number(edit rng, scale)),
    :period,
    :input(pick(edit rng, input_names)),
    :level(pick(edit rng, stock_names)),
    :earlier_level(EarlierLevel { stock: pick(edit rng, stock_names), periods_ago: rng.below(4) }),
    :in_transit(pick(edit rng, flow_names)),
    :last_sent(pick(edit rng, flow_names)),
  ]
  if depth == 0 or rng.below(2) == 0 { return [pick(edit rng, leaves)] }

  by_operand_count: List<Term> = [:lookup("curve"), :apply(pick(edit rng, Operator.all)), :choose]
  count = 1 + rng.below(3)
  var terms = List<Term>()
  for _ in 0..count { terms += formula(edit rng, depth - 1, flow_names, scale) }
  terms + [by_operand_count[count - 1]]
}

fn pick<T: Copy>(edit rng: Rng, items: [T]) -> T { items[rng.below(items.size)] }
