// Which definitions have to be accepted. Only claims use this.

import ../definition { Curve, Definition, Flow, Input, Point, Stock, Term }
import ./meaning { is_formula }

pub spec fn is_valid(definition: Definition) -> Bool {
  definition.periods >= 0
    and parts_of(definition).is_valid()
    and every input in definition.inputs { is_complete(input, definition.periods) }
}

pub spec fn is_complete(input: Input, periods: Int) -> Bool {
  input.values.size == periods and input.values.all(value => value.is_finite())
}

pub spec data Parts {
  stocks: List<Stock>,
  flows: List<Flow>,
  curves: List<Curve>,
  inputs: List<Input>,
}

pub spec fn parts_of(definition: Definition) -> Parts {
  Parts {
    stocks: definition.stocks,
    flows: definition.flows,
    curves: definition.curves,
    inputs: definition.inputs,
  }
}

pub spec fn Parts.is_valid(self) -> Bool {
  @has_distinct_names()
    and (every stock in @stocks { stock.may_go_negative or stock.initial >= 0 })
    and (every curve in @curves { is_curve(curve.points) })
    and every flow in @flows { is_flow(flow) and @declares_all_in(flow) }
}

pub spec fn Parts.has_distinct_names(self) -> Bool {
  @stocks.all_distinct(stock => stock.name)
    and @flows.all_distinct(flow => flow.name)
    and @curves.all_distinct(curve => curve.name)
    and @inputs.all_distinct(input => input.name)
}

pub spec fn Parts.declares_all_in(self, flow: Flow) -> Bool {
  @declares_stock(flow.source)
    and @declares_stock(flow.target)
    and every term in flow.rate { @declares(term) }
}

spec fn Parts.declares_stock(self, name: Str) -> Bool { @stocks.any(stock => stock.name == name) }

pub spec fn Parts.declares(self, term: Term) -> Bool {
  match term {
    :input(name) => @inputs.any(input => input.name == name)
    :level(name) => @declares_stock(name)
    :earlier_level(earlier) => @declares_stock(earlier.stock)
    :in_transit(name) | :last_sent(name) => @flows.any(flow => flow.name == name)
    :lookup(name) => @curves.any(curve => curve.name == name)
    :number(_) | :period | :apply(_) | :choose => true
  }
}

pub spec fn is_flow(flow: Flow) -> Bool { is_formula(flow.rate) and can_be_under_way(flow) }

// This rules out a negative delay too.
pub spec fn can_be_under_way(flow: Flow) -> Bool {
  flow.under_way.size <= flow.delay
    and flow.under_way.all(units => units >= 0)
    and flow.under_way.sum() < 1 << 63
}

pub spec fn is_curve(points: [Point]) -> Bool {
  points.size > 0
    and points[0].x.is_finite()
    and points[0].y.is_finite()
    and every at in 1..points.size {
      run = points[at].x - points[at - 1].x
      run > 0.0 and run.is_finite() and (points[at].y - points[at - 1].y).is_finite()
    }
}

pub proof fn validity_ignores_order(parts: Parts, flows: [Flow]) {
  require is_permutation(flows, parts.flows)

  spec reordered = Parts { ..parts, flows }
  claim reordered.is_valid() == parts.is_valid()

  prove every flow in flows {
    every term in flow.rate { reordered.declares(term) == parts.declares(term) }
  }
}
