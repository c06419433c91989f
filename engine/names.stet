// Finds the parts of a model by name. Each kind of part has names of its own.

import ../definition { Curve, Flow, Input, Problem, Stock }

pub type Names {
  stocks: Map<Text, Size>,
  flows: Map<Text, Size>,
  curves: Map<Text, Size>,
  inputs: Map<Text, Size>,
}

pub fn Names.new(stocks: [Stock], flows: [Flow], curves: [Curve], inputs: [Input]) -> Names {
  Names {
    stocks: positions(stocks.map(stock => stock.name)),
    flows: positions(flows.map(flow => flow.name)),
    curves: positions(curves.map(curve => curve.name)),
    inputs: positions(inputs.map(input => input.name)),
  }
}

pub fn Names.stock(self, name: Str) -> Size {
  @stocks.get(name) else fail Problem.unknown_stock(name)
}

pub fn Names.flow(self, name: Str) -> Size { @flows.get(name) else fail Problem.unknown_flow(name) }

pub fn Names.curve(self, name: Str) -> Size {
  @curves.get(name) else fail Problem.unknown_curve(name)
}

pub fn Names.input(self, name: Str) -> Size {
  @inputs.get(name) else fail Problem.unknown_input(name)
}

fn positions(names: [Text]) -> Map<Text, Size> {
  claim if succeeds {
    every name, at in result { at < names.size and names[at] == name }
  }

  var found = Map<Text, Size>()
  for at, name in names {
    if found.has(name) { fail Problem.duplicate_name(name) }
    found[name] = at
  }

  found
}
