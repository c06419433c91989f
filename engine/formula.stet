// Rate formulas. The host parses them, and passes their terms in postfix order.

import ../definition { Operator, Problem, Term }
import ./curve { Polyline }
import ./names { Names, stays_within }
import ./snapshot { Snapshot }
import ./claims/meaning { Scene, depth_after, is_formula }
import ./claims/validity { reads }

pub type Formula {
  instructions: List<Instruction>,
  pub readonly terms: ProofOnly<List<Term>>,
  pub readonly names: ProofOnly<Names>,
}
  claim is_formula(@terms) and @instructions.size == @terms.size
  claim every at, instruction in @instructions { stands_for(instruction, @terms[at], @names) }

// A Term, with positions for names.
type Instruction =
  | number(F64)
  | period
  | input(Size)
  | level(Reading)
  | in_transit(Size)
  | last_sent(Size)
  | lookup(Size)
  | apply(Operator)
  | choose

data Reading { stock: Size, periods_ago: Int }

// A finite number, or none for what a spreadsheet would show as an error, such as 1 / 0. An error
// spreads to all that's computed from it, unless `choose` passes it over.
pub type Value = F64?

// Checks the terms of the rate of the flow or the recipe that's named `owner`.
pub fn Formula.new(owner: Str, terms: [Term], names: Names) -> Formula {
  claim succeeds == (is_formula(terms) and every term in terms { names.has(term) })
  claim if fails problem {
    (problem is :bad_formula(name) and name == owner and not is_formula(terms))
      or (names.lacks(problem) and any term in terms { reads(term, problem) })
  }

  claim if succeeds {
    identical(result.terms, terms) and identical(result.names, names)
  }

  if not is_well_formed(terms) { fail Problem.bad_formula(owner) }
  Formula {
    instructions: terms.map(term => resolve(term, names)),
    terms: proof_only(terms),
    names: proof_only(names),
  }
}

fn is_well_formed(terms: [Term]) -> Bool {
  claim result == is_formula(terms)

  var depth = 0
  for term in terms {
    if term is :number(number) and not number.is_finite() { return false }
    if term is :earlier_level(earlier) and earlier.periods_ago < 0 { return false }
    if depth < operand_count(term) { return false }
    depth += 1 - operand_count(term)
  }

  depth == 1
}

fn operand_count(term: Term) -> Int {
  match term {
    :number(_) | :period | :input(_) => 0
    :level(_) | :earlier_level(_) | :in_transit(_) | :last_sent(_) => 0
    :lookup(_) => 1
    :apply(_) => 2
    :choose => 3
  }
}

fn resolve(term: Term, names: Names) -> Instruction {
  match term {
    :number(number) => :number(number)
    :period => :period
    :input(input) => :input(names.input(input))
    :level(stock) => :level(Reading { stock: names.stock(stock), periods_ago: 0 })
    :earlier_level(earlier) =>
      :level(Reading { stock: names.stock(earlier.stock), periods_ago: earlier.periods_ago })
    :in_transit(flow) => :in_transit(names.flow(flow))
    :last_sent(flow) => :last_sent(names.flow(flow))
    :lookup(curve) => :lookup(names.curve(curve))
    :apply(operator) => :apply(operator)
    :choose => :choose
  }
}

// Returns the formula's value in the period that follows `history`. `stack` is scratch space.
pub fn Formula.evaluate(
  self,
  curves: [Polyline],
  inputs: [F64],
  history: [Snapshot],
  edit stack: List<Value>,
) -> Value {
  require history.size > 0
  proved require stack.is_empty()
  proved require stays_within(@names.curves, curves.size)
    and stays_within(@names.inputs, inputs.size)
  proved require every snapshot in history {
    stays_within(@names.stocks, snapshot.levels.size)
      and stays_within(@names.flows, snapshot.movements.size)
  }

  spec scene = Scene { names: @names, curves, inputs, history, period: history.size - 1 }
  claim identical(result, scene.value(@terms))
  claim stack.is_empty()

  period = history.size - 1
  for at, instruction in @instructions {
    invariant identical(stack, scene.stack_after(@terms, at))
    invariant stack.size == depth_after(@terms[..at])

    spec before = stack
    value: Value = match instruction {
      :number(number) => number
      :period => F64(period)
      :input(input) => inputs[input]
      :level(reading) => F64(history[max(period - reading.periods_ago, 0)].levels[reading.stock])
      :in_transit(route) => F64(history[period].movements[route].in_transit)
      :last_sent(route) => F64(history[period].movements[route].sent)
      :lookup(curve) => look_up(curves[curve], pop(edit stack))
      :apply(operator) => {
        right = pop(edit stack)
        apply(operator, pop(edit stack), right)
      }
      :choose => {
        if_false = pop(edit stack)
        if_true = pop(edit stack)
        choose(pop(edit stack), if_true, if_false)
      }
    }

    prove identical(value, scene.term_value(@terms[at], before))
    stack.push(value)
  }

  pop(edit stack)
}

fn pop(edit stack: List<Value>) -> Value {
  proved require not stack.is_empty()

  stack.pop() else panic("a formula is checked to have its operands")
}

fn look_up(curve: Polyline, x: Value) -> Value { finite(curve.at(try x)) }

fn choose(condition: Value, if_true: Value, if_false: Value) -> Value {
  if (try condition) != 0.0 { if_true } else { if_false }
}

fn apply(operator: Operator, left: Value, right: Value) -> Value {
  a = try left
  b = try right
  finite(match operator {
    :add => a + b
    :subtract => a - b
    :multiply => a * b
    :divide => a / b
    :power => a.pow(b)
    :min => min(a, b)
    :max => max(a, b)
    :less => truth(a < b)
    :less_or_equal => truth(a <= b)
    :equal => truth(a == b)
  })
}

fn truth(is_true: Bool) -> F64 {
  if is_true { 1.0 } else { 0.0 }
}

fn finite(number: F64) -> Value {
  if number.is_finite() { number } else { none }
}

spec fn stands_for(instruction: Instruction, term: Term, names: Names) -> Bool {
  match term {
    :number(number) => instruction is :number(own) and identical(own, number)
    :period => instruction is :period
    :input(name) => instruction is :input(at) and names.inputs.get(name) == at
    :level(name) =>
      instruction is :level(own) and names.stocks.get(name) == own.stock and own.periods_ago == 0
    :earlier_level(earlier) => instruction is :level(own)
      and names.stocks.get(earlier.stock) == own.stock
      and own.periods_ago == earlier.periods_ago
    :in_transit(name) => instruction is :in_transit(at) and names.flows.get(name) == at
    :last_sent(name) => instruction is :last_sent(at) and names.flows.get(name) == at
    :lookup(name) => instruction is :lookup(at) and names.curves.get(name) == at
    :apply(operator) => instruction == :apply(operator)
    :choose => instruction is :choose
  }
}
