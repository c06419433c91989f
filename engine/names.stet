// Finds the parts of a model by name. Each kind of part has names of its own.

import ../definition { Curve, Input, Problem, Stock, Term }
import ./listing { Header, Transfer }
import ./claims/validity { Parts }

pub type Names {
  pub readonly stocks: Map<Text, Size>,
  pub readonly flows: Map<Text, Size>,
  pub readonly recipes: Map<Text, Size>,
  pub readonly curves: Map<Text, Size>,
  pub readonly inputs: Map<Text, Size>,
}

pub fn Names.new(
  stocks: [Stock],
  flows: [Transfer],
  recipes: [Header],
  curves: [Curve],
  inputs: [Input],
) -> Names {
  claim succeeds == Parts { stocks, flows, recipes, curves, inputs }.has_distinct_names()
  claim if fails problem {
    problem is :duplicate_name(name)
      and Parts { stocks, flows, recipes, curves, inputs }.repeats(name)
  }

  claim if succeeds { result.are_of(stocks, flows, recipes, curves, inputs) }

  Names {
    stocks: positions(stocks.map(stock => stock.name)),
    flows: positions(flows.map(flow => flow.name)),
    recipes: positions(recipes.map(recipe => recipe.name)),
    curves: positions(curves.map(curve => curve.name)),
    inputs: positions(inputs.map(input => input.name)),
  }
}

pub fn Names.stock(self, name: Str) -> Size {
  @stocks.get(name) else fail Problem.unknown_stock(name)
}

pub fn Names.flow(self, name: Str) -> Size { @flows.get(name) else fail Problem.unknown_flow(name) }

pub fn Names.recipe(self, name: Str) -> Size {
  @recipes.get(name) else fail Problem.unknown_recipe(name)
}

pub fn Names.curve(self, name: Str) -> Size {
  @curves.get(name) else fail Problem.unknown_curve(name)
}

pub fn Names.input(self, name: Str) -> Size {
  @inputs.get(name) else fail Problem.unknown_input(name)
}

fn positions(names: [Text]) -> Map<Text, Size> {
  claim succeeds == names.all_distinct(name => name)
  claim if fails problem {
    problem is :duplicate_name(repeated) and names.count(name => name == repeated) > 1
  }

  claim if succeeds { is_index(result, names) }

  var found = Map<Text, Size>()
  for at, name in names {
    if found.has(name) { fail Problem.duplicate_name(name) }
    found[name] = at
  }

  found
}

// Each part's name finds its position, and no other name finds anything.
pub spec fn Names.are_of(
  self,
  stocks: [Stock],
  flows: [Transfer],
  recipes: [Header],
  curves: [Curve],
  inputs: [Input],
) -> Bool {
  is_index(@stocks, stocks.map(stock => stock.name))
    and is_index(@flows, flows.map(flow => flow.name))
    and is_index(@recipes, recipes.map(recipe => recipe.name))
    and is_index(@curves, curves.map(curve => curve.name))
    and is_index(@inputs, inputs.map(input => input.name))
}

spec fn is_index(index: Map<Text, Size>, names: [Text]) -> Bool {
  (every at, name in names { index.get(name) == at })
    and every name, at in index { at < names.size and names[at] == name }
}

// No name leads past the end of a list of this size.
pub spec fn stays_within(index: Map<Text, Size>, size: Int) -> Bool {
  every _, at in index { at < size }
}

pub spec fn Names.has_all_in(self, flow: Transfer) -> Bool {
  @stocks.has(flow.source)
    and @stocks.has(flow.target)
    and (if flow.shift is some(input) { @inputs.has(input) })
    and every term in flow.rate { @has(term) }
}

pub spec fn Names.has(self, term: Term) -> Bool {
  match term {
    :input(name) => @inputs.has(name)
    :level(name) => @stocks.has(name)
    :earlier_level(earlier) => @stocks.has(earlier.stock)
    :in_transit(name) | :last_sent(name) => @flows.has(name)
    :lookup(name) => @curves.has(name)
    :number(_) | :period | :apply(_) | :choose => true
  }
}

pub spec fn Names.lacks(self, problem: Problem) -> Bool {
  match problem {
    :unknown_stock(name) => not @stocks.has(name)
    :unknown_flow(name) => not @flows.has(name)
    :unknown_recipe(name) => not @recipes.has(name)
    :unknown_curve(name) => not @curves.has(name)
    :unknown_input(name) => not @inputs.has(name)
    else => false
  }
}

pub proof fn has_what_is_declared(names: Names, parts: Parts, flow: Transfer) {
  require names.are_of(parts.stocks, parts.flows, parts.recipes, parts.curves, parts.inputs)
  claim names.has_all_in(flow) == parts.declares_all_in(flow)
}

pub proof fn has_each_declared_term(names: Names, parts: Parts, term: Term) {
  require names.are_of(parts.stocks, parts.flows, parts.recipes, parts.curves, parts.inputs)
  claim names.has(term) == parts.declares(term)
}

pub proof fn lacks_what_is_undeclared(names: Names, parts: Parts, problem: Problem) {
  require names.are_of(parts.stocks, parts.flows, parts.recipes, parts.curves, parts.inputs)
  claim if names.lacks(problem) { parts.lacks(problem) }
}
