// What a formula means, in terms of what the host wrote. Only claims use this, and it shares no
// code with the evaluator, so that one slip can't change both.

import ../../definition { Operator, Term }
import ../curve { Polyline, height }
import ../names { Names }
import ../snapshot { Movement, Snapshot }

// All that a formula can read in the period that follows `history`.
pub spec data Scene {
  names: Names,
  curves: List<Polyline>,
  inputs: List<F64>,
  history: List<Snapshot>,
  period: Size,
}

// None stands for an error.
pub spec fn Scene.value(self, terms: [Term]) -> F64? {
  from_top(@stack_after(terms, terms.size), 0)
}

// Each term replaces its operands with its value.
pub spec fn Scene.stack_after(self, terms: [Term], count: Int) -> [F64?] {
  if not 0 < count <= terms.size { return [] }
  stack = @stack_after(terms, count - 1)
  term = terms[count - 1]
  stack[..max(stack.size - operands(term), 0)] + [@term_value(term, stack)]
}

// Each term has its operands, one value is left, its numbers are finite, and it doesn't read the
// future.
pub spec fn is_formula(terms: [Term]) -> Bool {
  depth_after(terms) == 1 and every at, term in terms {
    depth_after(terms[..at]) >= operands(term) and match term {
      :number(number) => number.is_finite()
      :earlier_level(earlier) => earlier.periods_ago >= 0
      else => true
    }
  }
}

pub spec fn depth_after(terms: [Term]) -> Int { terms.sum(term => 1 - operands(term)) }

spec fn operands(term: Term) -> Int {
  match term {
    :lookup(_) => 1
    :apply(_) => 2
    :choose => 3
    else => 0
  }
}

pub spec fn Scene.term_value(self, term: Term, stack: [F64?]) -> F64? {
  match term {
    :number(number) => number
    :period => F64(@period)
    :input(name) => @inputs.get(try @names.inputs.get(name))
    :level(stock) => @opening_level(stock, @period)
    :earlier_level(earlier) => @opening_level(earlier.stock, max(@period - earlier.periods_ago, 0))
    :in_transit(flow) => F64((try @last_movement(flow)).in_transit)
    :last_sent(flow) => F64((try @last_movement(flow)).sent)
    :lookup(name) => {
      curve = try @curves.get(try @names.curves.get(name))
      unless_error(height(curve.points, try from_top(stack, 0)))
    }
    :apply(operator) =>
      unless_error(calculate(try from_top(stack, 1), operator, try from_top(stack, 0)))
    :choose => from_top(stack, if (try from_top(stack, 2)) == 0.0 { 0 } else { 1 })
  }
}

spec fn from_top(stack: [F64?], depth: Int) -> F64? {
  if 0 <= depth < stack.size { stack[stack.size - 1 - depth] } else { none }
}

spec fn Scene.opening_level(self, stock: Str, period: Int) -> F64? {
  snapshot = try @history.get(period)
  F64(try snapshot.levels.get(try @names.stocks.get(stock)))
}

spec fn Scene.last_movement(self, flow: Str) -> Movement? {
  snapshot = try @history.get(@period)
  snapshot.movements.get(try @names.flows.get(flow))
}

spec fn calculate(a: F64, operator: Operator, b: F64) -> F64 {
  match operator {
    :add => a + b
    :subtract => a - b
    :multiply => a * b
    :divide => a / b
    :power => a.pow(b)
    :min => min(a, b)
    :max => max(a, b)
    :less => if a < b { 1.0 } else { 0.0 }
    :less_or_equal => if a <= b { 1.0 } else { 0.0 }
    :equal => if a == b { 1.0 } else { 0.0 }
  }
}

spec fn unless_error(number: F64) -> F64? {
  if number.is_finite() { number } else { none }
}
