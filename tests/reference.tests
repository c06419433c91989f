// Compares the engine with a slow, plain simulator that shares none of its code. This one works by
// name, takes the flows as they were declared, and keeps a list of the parcels in transit.

import random
import ../definition { Definition, Flow, Operator, Point, Problem, Recipe, Term }
import ../stockflow { FlowPeriod, Model, RecipePeriod, RecipeShortfall }
import ./samples { Shape, all_flows }

const billion = 1_000_000_000

data Parcel { flow: Text, units: Int, sent_in: Int?, due_in: F64 }

type Simulator {
  definition: Definition,
  period: Int = 0,
  levels: Map<Text, Int>,
  parcels: List<Parcel>,
  // The levels with which each period opened.
  openings: List<Map<Text, Int>> = [],
  // These two are in billionths of a unit. What's due to a flow is its rates less its requests.
  due: Map<Text, Int> = Map(),
  credits: Map<Text, Int> = Map(),
  // The rest are by recipe. What's due is in billionths of a batch.
  batches_due: Map<Text, Int> = Map(),
  batches: Map<Text, Int> = Map(),
  made: Map<Text, Int> = Map(),
  bottlenecks: Map<Text, List<Text>> = Map(),
  queue: List<Recipe>,
}

fn Simulator.new(definition: Definition) -> Simulator {
  var parcels = List<Parcel>()
  for flow in all_flows(definition) {
    for due_in, units in flow.under_way {
      parcels.push(Parcel { flow: flow.name, units, sent_in: none, due_in: F64(due_in) })
    }
  }

  levels = Map.of(definition.stocks, stock => (stock.name, stock.initial))
  queue = definition.recipes.sorted_by(recipe => recipe.name[..])
  Simulator { definition, levels, parcels, queue }
}

fn amount(amounts: Map<Text, Int>, name: Str) -> Int { amounts.get(name) else 0 }

fn priorities(definition: Definition) -> List<Int> {
  Set.of(all_flows(definition).map(flow => flow.priority)).keys().sorted()
}

fn still_due(billionths: Int) -> Int { (billionths + billion / 2) / billion }

// Returns what each flow did, or none if a rate is undefined.
fn Simulator.advance(edit self) -> Map<Text, FlowPeriod>? {
  flows = all_flows(@definition)
  @openings.push(@levels)

  requested = try @requests()
  var sent = Map<Text, Int>()
  @made.clear()
  for priority in priorities(@definition) {
    plain = @definition.flows.filter(flow => flow.priority == priority)
    recipes = @queue.filter(recipe => recipe.priority == priority)
    @share_out(recipes, plain, requested)
    @serve_plain(plain, requested, edit sent)
    @top_up(recipes)
    for recipe in recipes {
      @bottlenecks[recipe.name] = @lacking(recipe)
      for leg in recipe.legs { sent[leg.name] = amount(@made, recipe.name) * leg.units }
    }
  }

  var rows = Map<Text, FlowPeriod>()
  for flow in flows {
    units = amount(sent, flow.name)
    now = F64(@period)
    @parcels.push(Parcel {
      flow: flow.name,
      units,
      sent_in: @period,
      due_in: now + @lead_time(flow),
    })

    arrived = @carried(flow.name, parcel => parcel.due_in == now)
    in_transit = @carried(flow.name, parcel => parcel.due_in > now)
    @levels.get_or_insert(flow.target, 0) += arrived
    rows[flow.name] = FlowPeriod {
      requested: amount(requested, flow.name),
      sent: units,
      arrived,
      in_transit,
      still_due: still_due(amount(@due, flow.name)),
    }
  }

  @period += 1
  rows
}

fn Simulator.input(self, name: Str) -> F64 {
  @definition.inputs.filter(input => input.name == name)[0].values[@period]
}

fn Simulator.lead_time(self, flow: Flow) -> F64 {
  F64(flow.delay) + if flow.shift is some(name) { @input(name) } else { 0.0 }
}

// The flows and legs whose lead times stop the run in this period.
fn Simulator.mistimed(self) -> List<Text> {
  all_flows(@definition)
    .filter(flow => @lead_time(flow) < 0.0 or @lead_time(flow).round() != @lead_time(flow))
    .map(flow => flow.name)
}

fn Simulator.carried(self, flow: Str, counts: fn(Parcel) -> Bool) -> Int {
  @parcels.sum(parcel => if parcel.flow == flow and counts(parcel) { parcel.units } else { 0 })
}

fn need(recipe: Recipe, stock: Str) -> Int {
  recipe.legs.sum(leg => if leg.source == stock { leg.units } else { 0 })
}

fn Simulator.protected(self) -> List<Text> {
  @definition.stocks.filter(stock => not stock.may_go_negative).map(stock => stock.name).sorted()
}

// The stocks that have too little for one more batch.
fn Simulator.lacking(self, recipe: Recipe) -> List<Text> {
  @protected().filter(stock => amount(@levels, stock) < need(recipe, stock))
}

// Unlike the engine, this doesn't check that the batches fit.
fn Simulator.make(edit self, recipe: Recipe, count: Int) {
  @made.get_or_insert(recipe.name, 0) += count
  for leg in recipe.legs { @levels.get_or_insert(leg.source, 0) -= count * leg.units }
}

fn Simulator.share_out(edit self, recipes: [Recipe], plain: [Flow], requested: Map<Text, Int>) {
  var unserved = copy recipes
  loop {
    var scarcest: Text? = none, left = 1, asked = 1
    for stock in @protected() {
      by_recipes = unserved.sum(recipe => amount(@batches, recipe.name) * need(recipe, stock))
      total = by_recipes
        + plain.filter(flow => flow.source == stock).sum(flow => amount(requested, flow.name))
      if by_recipes > 0 and amount(@levels, stock) * asked < left * total {
        (scarcest, left, asked) = (stock, amount(@levels, stock), total)
      }
    }

    stock = scarcest else break
    for recipe in unserved.filter(each => need(each, stock) > 0) {
      @make(recipe, amount(@batches, recipe.name) * left / asked)
    }

    unserved.retain(recipe => need(recipe, stock) == 0)
  }

  for recipe in unserved { @make(recipe, amount(@batches, recipe.name)) }
}

fn Simulator.serve_plain(
  edit self,
  plain: [Flow],
  requested: Map<Text, Int>,
  edit sent: Map<Text, Int>,
) {
  for stock in copy @definition.stocks {
    rivals = plain.filter(flow => flow.source == stock.name)
    wanted = rivals.sum(flow => amount(requested, flow.name))
    given = if stock.may_go_negative { wanted } else { min(wanted, amount(@levels, stock.name)) }
    if wanted > 0 {
      @divide(given, rivals.map(flow => flow.name), requested, edit sent)
    }

    @levels.get_or_insert(stock.name, 0) -= given
  }
}

fn Simulator.top_up(edit self, in_turn: [Recipe]) {
  for recipe in in_turn {
    while amount(@made, recipe.name) < amount(@batches, recipe.name)
        and @lacking(recipe).is_empty() {
      @make(recipe, 1)
      @queue.retain(other => other.name != recipe.name)
      @queue.push(recipe)
    }
  }
}

// Adds a rate to what's due. Asks for that, rounded half up, but no more than the rate rounded up.
fn ask(edit due: Int, rate: Int) -> Int {
  due += rate
  min((due + billion / 2) / billion, rate.ceil_div(billion))
}

fn Simulator.requests(edit self) -> Map<Text, Int>? {
  var rates = Map<Text, Int>(), requested = Map<Text, Int>(), rounded_up = List<Recipe>()
  var batch_rates = Map<Text, Int>()
  for flow in copy @definition.flows {
    rate = try @rate(flow.rate)
    rates[flow.name] = rate
    requested[flow.name] = ask(edit @due.get_or_insert(flow.name, 0), rate)
  }

  for recipe in copy @definition.recipes {
    rate = try @rate(recipe.rate)
    is_overdue = still_due(amount(@batches_due, recipe.name)) == 2
    batches = ask(edit @batches_due.get_or_insert(recipe.name, 0), rate)
    batch_rates[recipe.name] = rate
    @batches[recipe.name] = batches
    if batches * billion > rate and not is_overdue { rounded_up.push(recipe) }
    lowered = if rate % billion == 0 { rate } else { rate - 1 }
    for leg in recipe.legs {
      rates[leg.name] = leg.units * if is_overdue { rate.round_up(billion) } else { lowered }
      requested[leg.name] = leg.units * batches
    }
  }

  covered = @covered(rates)
  @put_off_batches(rounded_up, covered, edit requested)
  for stock in @protected() { @put_off(stock, covered, rates, edit requested) }
  for priority in priorities(@definition) {
    @let_batches_wait(priority, batch_rates, edit requested)
    @let_units_wait(priority, rates, edit requested)
  }

  for name in @due.keys() { @due[name] -= amount(requested, name) * billion }
  for name, batches in @batches { @batches_due[name] -= batches * billion }
  requested
}

fn Simulator.rate(self, formula: [Term]) -> Int? {
  var terms = copy formula
  rate = max(try @evaluate_last(edit terms), 0.0)

  // Scaled as a whole, a rate just below half a billionth, such as 4.499999999 / 2, would round up.
  fraction = ((rate - rate.floor()) * 1.0e9).round()
  (rate.floor() * 1.0e9 + fraction).to_int() else panic("the samples' rates are small")
}

fn Simulator.covered(self, rates: Map<Text, Int>) -> List<Flow> {
  flows = all_flows(@definition)
  @protected().flat_map(stock => {
    outflows = flows.filter(flow => flow.source == stock)
    outflows.filter(flow => {
      as_urgent = outflows.filter(other => other.priority <= flow.priority)
      as_urgent.sum(other => amount(rates, other.name)) <= amount(@levels, stock) * billion + 1000
    })
  })
}

fn Simulator.has_excess(self, stock: Str, covered: [Flow], requested: Map<Text, Int>) -> Bool {
  covered.sum(flow => if flow.source == stock { amount(requested, flow.name) } else { 0 })
    > amount(@levels, stock)
}

fn Simulator.put_off_batches(
  edit self,
  rounded_up: [Recipe],
  covered: [Flow],
  edit requested: Map<Text, Int>,
) {
  in_order = rounded_up.sorted_by(recipe => {
    above = amount(@batches, recipe.name) * billion - amount(@batches_due, recipe.name)
    (above, recipe.priority, recipe.name[..])
  })

  for recipe in reverse in_order {
    own = covered.filter(flow => recipe.legs.any(leg => leg.name == flow.name))
    if own.any(leg => @has_excess(leg.source, covered, requested)) {
      @batches[recipe.name] -= 1
      for leg in recipe.legs { requested[leg.name] -= leg.units }
    }
  }
}

fn Simulator.put_off(
  self,
  stock: Str,
  covered: [Flow],
  rates: Map<Text, Int>,
  edit requested: Map<Text, Int>,
) {
  plain = covered.filter(flow => flow.source == stock and not flow.rate.is_empty())
  while @has_excess(stock, covered, requested) {
    above = plain.filter(flow => amount(requested, flow.name) * billion > amount(rates, flow.name))
    in_order = above.sorted_by(flow => {
      (
        amount(requested, flow.name) * billion - amount(@due, flow.name),
        flow.priority,
        flow.name[..],
      )
    })

    requested.get_or_insert(in_order[above.size - 1].name, 0) -= 1
  }
}

fn Simulator.is_crowded(self, stock: Str, priority: Int, requested: Map<Text, Int>) -> Bool {
  outflows = all_flows(@definition).filter(flow => flow.source == stock)
  as_urgent = outflows.filter(flow => flow.priority <= priority)
  @protected().has(stock)
    and as_urgent.size < outflows.size
    and as_urgent.sum(flow => amount(requested, flow.name)) > amount(@levels, stock)
}

// Of these names, returns those that may wait, in the order for putting off.
fn may_wait(
  names: [Text],
  requests: Map<Text, Int>,
  rates: Map<Text, Int>,
  due: Map<Text, Int>,
) -> List<Text> {
  names
    .filter(name => requests[name] * billion > rates[name])
    .filter(name => still_due(due[name] - requests[name] * billion) == 0)
    .sorted_by(name => (requests[name] * billion - due[name], name[..]))
    .reversed()
}

fn Simulator.let_batches_wait(
  edit self,
  priority: Int,
  rates: Map<Text, Int>,
  edit requested: Map<Text, Int>,
) {
  recipes = @definition.recipes.filter(recipe => recipe.priority == priority)
  for name in may_wait(recipes.map(recipe => recipe.name), @batches, rates, @batches_due) {
    legs = recipes.filter(recipe => recipe.name == name)[0].legs
    if legs.any(leg => @is_crowded(leg.source, priority, requested)) {
      @batches[name] -= 1
      for leg in legs { requested[leg.name] -= leg.units }
    }
  }
}

fn Simulator.let_units_wait(
  self,
  priority: Int,
  rates: Map<Text, Int>,
  edit requested: Map<Text, Int>,
) {
  plain = @definition.flows.filter(flow => flow.priority == priority)
  for name in may_wait(plain.map(flow => flow.name), requested, rates, @due) {
    source = plain.filter(flow => flow.name == name)[0].source
    if @is_crowded(source, priority, requested) { requested[name] -= 1 }
  }
}

fn Simulator.divide(
  edit self,
  given: Int,
  rivals: [Text],
  requested: Map<Text, Int>,
  edit sent: Map<Text, Int>,
) {
  wanted = rivals.sum(name => amount(requested, name))
  for name in rivals {
    billionths = given * amount(requested, name) * billion / wanted
    sent[name] = billionths / billion
    @credits.get_or_insert(name, 0) += billionths % billion
  }

  while rivals.sum(name => amount(sent, name)) < given {
    owed = rivals.filter(name => amount(sent, name) * wanted < given * amount(requested, name))
    next = owed.sorted_by(name => (-amount(@credits, name), name[..]))[0]
    sent.increment(next)
    @credits.get_or_insert(next, 0) -= billion
  }
}

// Removes the last whole expression from `terms`, and returns its value.
fn Simulator.evaluate_last(self, edit terms: List<Term>) -> F64? {
  value = match terms.pop() else panic("the samples' formulas are whole") {
    :number(number) => number
    :period => F64(@period)
    :input(name) => @input(name)
    :level(stock) => F64(amount(@levels, stock))
    :earlier_level(earlier) =>
      F64(amount(@openings[max(0, @period - earlier.periods_ago)], earlier.stock))
    :in_transit(flow) => F64(@carried(flow, parcel => parcel.due_in >= F64(@period)))
    :last_sent(flow) => F64(@carried(flow, parcel => parcel.sent_in == @period - 1))
    :lookup(name) => {
      curve = @definition.curves.filter(each => each.name == name)[0]
      interpolate(curve.points, try @evaluate_last(edit terms))
    }
    :apply(operator) => {
      operands = List.filled_by(2, _ => @evaluate_last(edit terms))
      calculate(try operands[1], operator, try operands[0])
    }
    :choose => {
      operands = List.filled_by(3, _ => @evaluate_last(edit terms))
      try operands[if (try operands[2]) == 0.0 { 0 } else { 1 }]
    }
  }

  if value.is_finite() { value } else { none }
}

fn calculate(a: F64, operator: Operator, b: F64) -> F64 {
  match operator {
    :add => a + b
    :subtract => a - b
    :multiply => a * b
    :divide => a / b
    :power => a.pow(b)
    :min => if a < b { a } else { b }
    :max => if a > b { a } else { b }
    :less => F64(Int(a < b))
    :less_or_equal => F64(Int(a <= b))
    :equal => F64(Int(a == b))
  }
}

fn interpolate(points: [Point], x: F64) -> F64 {
  [a, b, ..] = points else return points[0].y
  if x <= a.x { return a.y }
  if x >= b.x { return interpolate(points[1..], x) }
  a.y + (x - a.x) / (b.x - a.x) * (b.y - a.y)
}

fn problem_of(edit model: Model) -> Problem? {
  model.run() catch problem { return problem }
  none
}

test "the engine agrees with the plain simulator" (seed: u64) {
  var rng = random.new(seed)
  definition = samples.definition(edit rng, each(Shape.all))
  var model = Model(definition), simulator = Simulator(definition)
  for period in 0..definition.periods {
    mistimed = simulator.mistimed()
    rows = simulator.advance() else {
      expect model.run_until(period + 1) fails :bad_rate(_)
      return
    }

    if not mistimed.is_empty() {
      expect problem_of(edit model) is some(:bad_shift(at))
        and at.period == period
        and mistimed.has(at.name)
      return
    }

    model.run_until(period + 1)
    for name, level in simulator.levels { expect model.levels(name, period) == [level] }
    for name, row in rows { expect model.flow(name, period) == [row] }
    for name, requested in simulator.batches {
      made = amount(simulator.made, name)
      expect model.recipe(name, period)
        == [RecipePeriod { requested, made, still_due: still_due(simulator.batches_due[name]) }]

      bottlenecks = simulator.bottlenecks[name]
      gap = RecipeShortfall { period, batches: requested - made, bottlenecks }
      expect model.recipe_held_back(name, period) == [gap].filter(short => short.batches != 0)
    }
  }
}

test "most samples run to their end, and hold a flow back" {
  shape = each(Shape.all)
  var rng = random.new(1), useful = 0
  for _ in 0..100 {
    definition = samples.definition(edit rng, shape)
    var model = Model(definition)
    model.run() catch _ { continue }
    if all_flows(definition).any(flow => model.held_back(flow.name).size > 0) { useful += 1 }
  }

  expect useful > 50
}

test "many samples make part of a recipe's request, put a batch off, or have one overdue" {
  var rng = random.new(1), partial = 0, put_off = 0, overdue = 0
  for n in 0..90 {
    definition = samples.definition(edit rng, [Shape.workshop, :factory, :exact][n % 3])
    var model = Model(definition)
    model.run() catch _ { continue }
    rows = definition.recipes.flat_map(recipe => model.recipe(recipe.name))
    partial += Int(rows.any(row => 0 < row.made < row.requested))
    put_off += Int(rows.any(row => row.still_due > 0))
    overdue += Int(rows.any(row => row.still_due == 2))
  }

  expect partial > 30 and put_off > 20 and overdue > 5
}

test "some samples stop at a shift" {
  shape = each(Shape.shipping, :voyage)
  var rng = random.new(1), stopped = 0
  for _ in 0..100 {
    var model = Model(samples.definition(edit rng, shape))
    stopped += Int(problem_of(edit model) is some(:bad_shift(_)))
  }

  expect stopped > 3
}
