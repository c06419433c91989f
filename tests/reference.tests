// Compares the engine with a slow, plain simulator that shares none of its code. This one works by
// name, takes the flows as they were declared, and keeps a list of the parcels in transit.

import random
import ../definition { Definition, Flow, Operator, Point, Term }
import ../stockflow { FlowPeriod, Model }
import ./samples { Shape }

const billion = 1_000_000_000

data Parcel { flow: Text, units: Int, sent_in: Int?, due_in: Int }

type Simulator {
  definition: Definition,
  period: Int = 0,
  levels: Map<Text, Int>,
  parcels: List<Parcel>,
  // The levels with which each period opened.
  openings: List<Map<Text, Int>> = [],
  // These two are in billionths of a unit. What's due to a flow is its rates less its requests.
  due: Map<Text, Int> = Map(),
  credits: Map<Text, Int> = Map(),
}

fn Simulator.new(definition: Definition) -> Simulator {
  var parcels = List<Parcel>()
  for flow in definition.flows {
    for due_in, units in flow.under_way {
      parcels.push(Parcel { flow: flow.name, units, sent_in: none, due_in })
    }
  }

  levels = Map.of(definition.stocks, stock => (stock.name, stock.initial))
  Simulator { definition, levels, parcels }
}

fn amount(amounts: Map<Text, Int>, name: Str) -> Int { amounts.get(name) else 0 }

// Returns what each flow did, or none if a rate is undefined.
fn Simulator.advance(edit self) -> Map<Text, FlowPeriod>? {
  flows = copy @definition.flows
  @openings.push(@levels)

  requested = try @requests()
  var sent = Map<Text, Int>()
  for stock in copy @definition.stocks {
    for priority in Set.of(flows.map(flow => flow.priority)).keys().sorted() {
      rivals = flows.filter(flow => flow.source == stock.name and flow.priority == priority)
      wanted = rivals.sum(flow => amount(requested, flow.name))
      given = if stock.may_go_negative { wanted } else { min(wanted, amount(@levels, stock.name)) }
      if wanted > 0 {
        @divide(given, rivals.map(flow => flow.name), requested, edit sent)
      }

      @levels.get_or_insert(stock.name, 0) -= given
    }
  }

  var rows = Map<Text, FlowPeriod>()
  for flow in flows {
    units = amount(sent, flow.name)
    @parcels.push(Parcel { flow: flow.name, units, sent_in: @period, due_in: @period + flow.delay })
    arrived = @carried(flow.name, parcel => parcel.due_in == @period)
    in_transit = @carried(flow.name, parcel => parcel.due_in > @period)
    @levels.get_or_insert(flow.target, 0) += arrived
    rows[flow.name] = FlowPeriod {
      requested: amount(requested, flow.name),
      sent: units,
      arrived,
      in_transit,
    }
  }

  @period += 1
  rows
}

fn Simulator.carried(self, flow: Str, counts: fn(Parcel) -> Bool) -> Int {
  @parcels.sum(parcel => if parcel.flow == flow and counts(parcel) { parcel.units } else { 0 })
}

// A flow asks for what's due, rounded half up, but for no more than its rate rounded up.
fn Simulator.requests(edit self) -> Map<Text, Int>? {
  var rates = Map<Text, Int>(), requested = Map<Text, Int>()
  for flow in copy @definition.flows {
    rate = try @rate(flow)
    rates[flow.name] = rate
    due = amount(@due, flow.name) + rate
    @due[flow.name] = due
    requested[flow.name] = min((due + billion / 2) / billion, rate.ceil_div(billion))
  }

  for stock in @definition.stocks {
    if not stock.may_go_negative { @put_off(stock.name, rates, edit requested) }
  }

  for name, units in requested { @due.get_or_insert(name, 0) -= units * billion }
  requested
}

fn Simulator.rate(self, flow: Flow) -> Int? {
  var terms = copy flow.rate
  rate = max(try @evaluate_last(edit terms), 0.0)
  (rate * 1.0e9).round().to_int() else panic("the samples' rates are small")
}

fn Simulator.put_off(self, stock: Str, rates: Map<Text, Int>, edit requested: Map<Text, Int>) {
  level = amount(@levels, stock)
  outflows = @definition.flows.filter(flow => flow.source == stock)
  covered = outflows.filter(flow => {
    as_urgent = outflows.filter(other => other.priority <= flow.priority)
    as_urgent.sum(other => amount(rates, other.name)) <= level * billion + 1000
  })

  while covered.sum(flow => amount(requested, flow.name)) > level {
    above =
      covered.filter(flow => amount(requested, flow.name) * billion > amount(rates, flow.name))
    in_order = above.sorted_by(flow => {
      (
        amount(requested, flow.name) * billion - amount(@due, flow.name),
        flow.priority,
        flow.name[..],
      )
    })

    requested.get_or_insert(in_order[above.size - 1].name, 0) -= 1
  }
}

fn Simulator.divide(
  edit self,
  given: Int,
  rivals: [Text],
  requested: Map<Text, Int>,
  edit sent: Map<Text, Int>,
) {
  wanted = rivals.sum(name => amount(requested, name))
  for name in rivals {
    billionths = given * amount(requested, name) * billion / wanted
    sent[name] = billionths / billion
    @credits.get_or_insert(name, 0) += billionths % billion
  }

  while rivals.sum(name => amount(sent, name)) < given {
    owed = rivals.filter(name => amount(sent, name) * wanted < given * amount(requested, name))
    next = owed.sorted_by(name => (-amount(@credits, name), name[..]))[0]
    sent.increment(next)
    @credits.get_or_insert(next, 0) -= billion
  }
}

// Removes the last whole expression from `terms`, and returns its value.
fn Simulator.evaluate_last(self, edit terms: List<Term>) -> F64? {
  value = match terms.pop() else panic("the samples' formulas are whole") {
    :number(number) => number
    :period => F64(@period)
    :input(name) => @definition.inputs.filter(input => input.name == name)[0].values[@period]
    :level(stock) => F64(amount(@levels, stock))
    :earlier_level(earlier) =>
      F64(amount(@openings[max(0, @period - earlier.periods_ago)], earlier.stock))
    :in_transit(flow) => F64(@carried(flow, parcel => parcel.due_in >= @period))
    :last_sent(flow) => F64(@carried(flow, parcel => parcel.sent_in == @period - 1))
    :lookup(name) => {
      curve = @definition.curves.filter(each => each.name == name)[0]
      interpolate(curve.points, try @evaluate_last(edit terms))
    }
    :apply(operator) => {
      operands = List.filled_by(2, _ => @evaluate_last(edit terms))
      calculate(try operands[1], operator, try operands[0])
    }
    :choose => {
      operands = List.filled_by(3, _ => @evaluate_last(edit terms))
      try operands[if (try operands[2]) == 0.0 { 0 } else { 1 }]
    }
  }

  if value.is_finite() { value } else { none }
}

fn calculate(a: F64, operator: Operator, b: F64) -> F64 {
  match operator {
    :add => a + b
    :subtract => a - b
    :multiply => a * b
    :divide => a / b
    :power => a.pow(b)
    :min => if a < b { a } else { b }
    :max => if a > b { a } else { b }
    :less => F64(Int(a < b))
    :less_or_equal => F64(Int(a <= b))
    :equal => F64(Int(a == b))
  }
}

fn interpolate(points: [Point], x: F64) -> F64 {
  [a, b, ..] = points else return points[0].y
  if x <= a.x { return a.y }
  if x >= b.x { return interpolate(points[1..], x) }
  a.y + (x - a.x) / (b.x - a.x) * (b.y - a.y)
}

test "the engine agrees with the plain simulator" (seed: u64) {
  var rng = random.new(seed)
  definition = samples.definition(edit rng, each(Shape.all))
  var model = Model(definition), simulator = Simulator(definition)
  for period in 0..definition.periods {
    rows = simulator.advance() else {
      expect model.run_until(period + 1) fails :bad_rate(_)
      return
    }

    model.run_until(period + 1)
    for name, level in simulator.levels { expect model.levels(name, period) == [level] }
    for name, row in rows { expect model.flow(name, period) == [row] }
  }
}

test "most samples run to their end, and hold a flow back" {
  shape = each(Shape.all)
  var rng = random.new(1), useful = 0
  for _ in 0..100 {
    definition = samples.definition(edit rng, shape)
    var model = Model(definition)
    model.run() catch _ { continue }
    if definition.flows.any(flow => model.held_back(flow.name).size > 0) { useful += 1 }
  }

  expect useful > 50
}
