// Which definitions have to be accepted, and what may be blamed for the rest. Only claims use this.

import ../../definition { Curve, Definition, Input, Point, Problem, Stock, Term }
import ../listing { Header, Transfer, headers_of, transfers_of }
import ./meaning { is_formula }

pub spec fn is_valid(definition: Definition) -> Bool {
  definition.periods >= 0
    and parts_of(definition).is_valid()
    and every input in definition.inputs { is_complete(input, definition.periods) }
}

pub spec fn is_complete(input: Input, periods: Int) -> Bool {
  input.values.size == periods and input.values.all(value => value.is_finite())
}

pub spec data Parts {
  stocks: List<Stock>,
  // These include the legs.
  flows: List<Transfer>,
  recipes: List<Header>,
  curves: List<Curve>,
  inputs: List<Input>,
}

pub spec fn parts_of(definition: Definition) -> Parts {
  Parts {
    stocks: definition.stocks,
    flows: transfers_of(definition),
    recipes: headers_of(definition),
    curves: definition.curves,
    inputs: definition.inputs,
  }
}

pub spec fn Parts.is_valid(self) -> Bool {
  @has_distinct_names()
    and (every stock in @stocks { stock.may_go_negative or stock.initial >= 0 })
    and (every curve in @curves { is_curve(curve.points) })
    and (every flow in @flows { is_flow(flow) and @declares_all_in(flow) })
    and every recipe in @recipes {
      is_recipe(recipe) and every term in recipe.rate { @declares(term) }
    }
}

pub spec fn Parts.has_distinct_names(self) -> Bool {
  @stocks.all_distinct(stock => stock.name)
    and @flows.all_distinct(flow => flow.name)
    and @recipes.all_distinct(recipe => recipe.name)
    and @curves.all_distinct(curve => curve.name)
    and @inputs.all_distinct(input => input.name)
}

pub spec fn Parts.declares_all_in(self, flow: Transfer) -> Bool {
  @declares_stock(flow.source)
    and @declares_stock(flow.target)
    and (if flow.shift is some(input) { @declares(:input(input)) })
    and every term in flow.rate { @declares(term) }
}

spec fn Parts.declares_stock(self, name: Str) -> Bool { @stocks.any(stock => stock.name == name) }

pub spec fn Parts.declares(self, term: Term) -> Bool {
  match term {
    :input(name) => @inputs.any(input => input.name == name)
    :level(name) => @declares_stock(name)
    :earlier_level(earlier) => @declares_stock(earlier.stock)
    :in_transit(name) | :last_sent(name) => @flows.any(flow => flow.name == name)
    :lookup(name) => @curves.any(curve => curve.name == name)
    :number(_) | :period | :apply(_) | :choose => true
  }
}

pub spec fn is_flow(flow: Transfer) -> Bool {
  (flow.recipe is not none or is_formula(flow.rate)) and flow.units >= 1 and can_be_under_way(flow)
}

pub spec fn is_recipe(recipe: Header) -> Bool { recipe.has_legs and is_formula(recipe.rate) }

// This rules out a negative delay too.
pub spec fn can_be_under_way(flow: Transfer) -> Bool {
  flow.under_way.size <= flow.delay
    and flow.under_way.all(units => units >= 0)
    and flow.under_way.sum() < 1 << 63
}

pub spec fn is_curve(points: [Point]) -> Bool {
  points.size > 0
    and points[0].x.is_finite()
    and points[0].y.is_finite()
    and every at in 1..points.size {
      run = points[at].x - points[at - 1].x
      run > 0.0 and run.is_finite() and (points[at].y - points[at - 1].y).is_finite()
    }
}

// The definition really has the problem, in the part that it names.
pub spec fn has_fault(definition: Definition, problem: Problem) -> Bool {
  (problem == :negative_periods and definition.periods < 0)
    or parts_of(definition).has_fault(problem)
    or any input in definition.inputs { is_input_fault(input, definition.periods, problem) }
}

pub spec fn is_input_fault(input: Input, periods: Int, problem: Problem) -> Bool {
  (problem == :wrong_input_size(input.name) and input.values.size != periods)
    or is_value_fault(input.name, 0, input.values, problem)
}

// `values` are for the periods from `first` on.
pub spec fn is_value_fault(input: Str, first: Int, values: [F64], problem: Problem) -> Bool {
  :input_not_finite(blamed) = problem else return false
  blamed.name == input
    and values.get(blamed.period - first) is some(value)
    and not value.is_finite()
}

pub spec fn Parts.has_fault(self, problem: Problem) -> Bool {
  match problem {
    :duplicate_name(name) => @repeats(name)
    :negative_initial(name) => any stock in @stocks {
      stock.name == name and not stock.may_go_negative and stock.initial < 0
    }
    :bad_curve(name) => any curve in @curves { curve.name == name and not is_curve(curve.points) }
    else => (any flow in @flows {
      is_flow_fault(flow, problem) or (refers_to(flow, problem) and @lacks(problem))
    })
      or any recipe in @recipes {
        is_recipe_fault(recipe, problem)
          or (@lacks(problem) and any term in recipe.rate { reads(term, problem) })
      }
  }
}

pub spec fn Parts.repeats(self, name: Str) -> Bool {
  @stocks.count(stock => stock.name == name) > 1
    or @flows.count(flow => flow.name == name) > 1
    or @recipes.count(recipe => recipe.name == name) > 1
    or @curves.count(curve => curve.name == name) > 1
    or @inputs.count(input => input.name == name) > 1
}

pub spec fn is_flow_fault(flow: Transfer, problem: Problem) -> Bool {
  match problem {
    :bad_formula(name) => name == flow.name and flow.recipe is none and not is_formula(flow.rate)
    :bad_units(name) => name == flow.name and flow.units < 1
    :negative_delay(name) => name == flow.name and flow.delay < 0
    :bad_under_way(name) => name == flow.name and flow.delay >= 0 and not can_be_under_way(flow)
    else => false
  }
}

pub spec fn is_recipe_fault(recipe: Header, problem: Problem) -> Bool {
  match problem {
    :bad_formula(name) => name == recipe.name and not is_formula(recipe.rate)
    :no_legs(name) => name == recipe.name and not recipe.has_legs
    else => false
  }
}

// What the problem calls unknown really isn't declared.
pub spec fn Parts.lacks(self, problem: Problem) -> Bool {
  match problem {
    :unknown_stock(name) => @stocks.all(stock => stock.name != name)
    :unknown_flow(name) => @flows.all(flow => flow.name != name)
    :unknown_recipe(name) => @recipes.all(recipe => recipe.name != name)
    :unknown_curve(name) => @curves.all(curve => curve.name != name)
    :unknown_input(name) => @inputs.all(input => input.name != name)
    else => false
  }
}

// The flow uses what the problem calls unknown.
pub spec fn refers_to(flow: Transfer, problem: Problem) -> Bool {
  problem == :unknown_stock(flow.source)
    or problem == :unknown_stock(flow.target)
    or (flow.shift is some(input) and problem == :unknown_input(input))
    or any term in flow.rate { reads(term, problem) }
}

pub spec fn reads(term: Term, problem: Problem) -> Bool {
  match term {
    :input(name) => problem == :unknown_input(name)
    :level(name) => problem == :unknown_stock(name)
    :earlier_level(earlier) => problem == :unknown_stock(earlier.stock)
    :in_transit(name) | :last_sent(name) => problem == :unknown_flow(name)
    :lookup(name) => problem == :unknown_curve(name)
    :number(_) | :period | :apply(_) | :choose => false
  }
}

pub proof fn validity_ignores_order(parts: Parts, flows: [Transfer], recipes: [Header]) {
  require is_permutation(flows, parts.flows), is_permutation(recipes, parts.recipes)

  spec reordered = Parts { ..parts, flows, recipes }
  claim reordered.is_valid() == parts.is_valid()

  prove every flow in flows {
    every term in flow.rate { reordered.declares(term) == parts.declares(term) }
  }
}
