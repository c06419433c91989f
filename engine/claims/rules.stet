// The terms in which the rules of NOTES.md are claimed. None of this is compiled.

import ../../definition { Problem }
import ../formula { Formula }
import ../names { stays_within }
import ../network { Network, Route }
import ../rounding { billionths, is_countable }
import ../snapshot { Movement, Snapshot }
import ../units { billion }
import ./covering { Opening, is_overdue, leg_rate, request_in_step }
import ./meaning { Scene }
import ./overflow { leads_to_overflow }
import ./timing { has_bad_shift }

// All the units in a model: those in stocks, and those in transit.
pub spec fn total_units(snapshot: Snapshot) -> Int {
  snapshot.levels.sum() + snapshot.movements.sum(movement => movement.in_transit)
}

// Each stock has a level, and no protected stock's is negative.
pub spec fn are_protected(network: Network, levels: [Int]) -> Bool {
  levels.size == network.stocks.size
    and every at in 0..levels.size { network.stocks[at].may_go_negative or levels[at] >= 0 }
}

pub spec fn is_sound(network: Network, snapshot: Snapshot) -> Bool {
  snapshot.movements.size == network.routes.size
    and snapshot.productions.size == network.recipes.size
    and are_protected(network, snapshot.levels)
}

// There's a value for each input, and all that a formula or a delay may look back to.
pub spec fn can_step(network: Network, inputs: [F64], history: [Snapshot]) -> Bool {
  stays_within(network.names.inputs, inputs.size)
    and (every snapshot in history { is_sound(network, snapshot) })
    and every count, snapshot in history { has_put_off_at_most(count, snapshot) }
}

// A flow puts off at most one unit in a period, so what's still due to it can't overflow.
pub spec fn has_put_off_at_most(units: Int, snapshot: Snapshot) -> Bool {
  every movement in snapshot.movements { movement.still_due <= units }
}

// What the first `count` routes took out of a stock.
pub spec fn sent_from(stock: Int, routes: [Route], movements: [Movement], count: Int) -> Int {
  if not 0 < count <= min(routes.size, movements.size) { return 0 }
  last = if routes[count - 1].source == stock { movements[count - 1].sent } else { 0 }
  sent_from(stock, routes, movements, count - 1) + last
}

// What they brought to it.
pub spec fn arrived_at(stock: Int, routes: [Route], movements: [Movement], count: Int) -> Int {
  if not 0 < count <= min(routes.size, movements.size) { return 0 }
  last = if routes[count - 1].target == stock { movements[count - 1].arrived } else { 0 }
  arrived_at(stock, routes, movements, count - 1) + last
}

// Each stock, and what each flow has in transit, changes by exactly what went in and came out.
pub spec fn is_balanced(network: Network, last: Snapshot, next: Snapshot) -> Bool {
  routes = network.routes
  is_sound(network, last)
    and is_sound(network, next)
    and (every stock in 0..network.stocks.size {
      next.levels[stock]
        == last.levels[stock]
          - sent_from(stock, routes, next.movements, routes.size)
          + arrived_at(stock, routes, next.movements, routes.size)
    })
    and every at, movement in next.movements {
      movement.in_transit == last.movements[at].in_transit + movement.sent - movement.arrived
    }
}

// In the period after `history`, each plain flow has a rate, and its request is rounded from that.
pub spec fn follows_rates(
  network: Network,
  inputs: [F64],
  history: [Snapshot],
  movements: [Movement],
) -> Bool {
  require history.size > 0

  opening_after(network, inputs, history).leads_to(movements) and every route in network.routes {
    if route.pace is :own(rate) { can_count(rate, network, inputs, history) }
  }
}

// So it is with each recipe, whose legs request what it does.
pub spec fn follows_batch_rates(
  network: Network,
  inputs: [F64],
  history: [Snapshot],
  next: Snapshot,
) -> Bool {
  require history.size > 0

  opening_after(network, inputs, history).leads_to_batches(next.productions)
    and request_in_step(network.routes, next.movements, next.productions)
    and can_count_batches(network, inputs, history)
}

// Recipes and plain flows wait just when they should.
pub spec fn waits_in_turn(
  network: Network,
  inputs: [F64],
  history: [Snapshot],
  next: Snapshot,
) -> Bool {
  require history.size > 0

  opening = opening_after(network, inputs, history)
  opening.lineup(next.movements, next.productions).leads_to(next.movements, next.productions)
}

// The rate isn't an error, and is below 2^63.
pub spec fn can_count(rate: Formula, network: Network, inputs: [F64], history: [Snapshot]) -> Bool {
  require history.size > 0

  rate_of(rate, network, inputs, history) is some(value) and is_countable(value)
}

// So is each recipe's, even when it's rounded up and multiplied by a leg's units.
pub spec fn can_count_batches(network: Network, inputs: [F64], history: [Snapshot]) -> Bool {
  require history.size > 0

  (every recipe in network.recipes { can_count(recipe.rate, network, inputs, history) })
    and every route in network.routes {
      if route.pace is :recipe(at) {
        rate = counted_rate(network.recipes[at].rate, network, inputs, history)
        (rate + billion - 1) / billion * route.units < 1 << 63
      }
    }
}

pub spec fn opening_after(network: Network, inputs: [F64], history: [Snapshot]) -> Opening {
  require history.size > 0

  Opening {
    network,
    last: history[history.size - 1],
    rates: network.routes.map(route => route_rate(route, network, inputs, history)),
    batch_rates: network.recipes.map(recipe => counted_rate(recipe.rate, network, inputs, history)),
  }
}

pub spec fn route_rate(route: Route, network: Network, inputs: [F64], history: [Snapshot]) -> Int {
  require history.size > 0

  match route.pace {
    :own(rate) => counted_rate(rate, network, inputs, history)
    :recipe(at) => {
      recipe = network.recipes.get(at) else return 0
      rate = counted_rate(recipe.rate, network, inputs, history)
      leg_rate(rate, is_overdue(at, history[history.size - 1]), route.units)
    }
  }
}

pub spec fn counted_rate(
  rate: Formula,
  network: Network,
  inputs: [F64],
  history: [Snapshot],
) -> Int {
  require history.size > 0

  billionths(rate_of(rate, network, inputs, history) else 0.0)
}

pub spec fn rate_of(rate: Formula, network: Network, inputs: [F64], history: [Snapshot]) -> F64? {
  require history.size > 0

  // No real history is this long, but a proof's may be.
  if history.size > Size.max_items() { return none }

  scene = Scene {
    names: rate.names,
    curves: network.curves,
    inputs,
    history,
    period: history.size - 1,
  }

  scene.value(rate.terms)
}

// The plain flow or the recipe with this name has a rate that's an error, or is too large.
pub spec fn has_bad_rate(name: Str, network: Network, inputs: [F64], history: [Snapshot]) -> Bool {
  require history.size > 0

  (any route in network.routes {
    route.name == name
      and route.pace is :own(formula)
      and not can_count(formula, network, inputs, history)
  })
    or any at, recipe in network.recipes {
      rounded_up = (counted_rate(recipe.rate, network, inputs, history) + billion - 1) / billion
      recipe.name == name
        and (not can_count(recipe.rate, network, inputs, history) or any route in network.routes {
          route.is_leg_of(at) and rounded_up * route.units >= 1 << 63
        })
    }
}

// What may stop the period after `history`. What it names is only blamed for a real fault.
pub spec fn can_stop(
  problem: Problem,
  network: Network,
  inputs: [F64],
  history: [Snapshot],
) -> Bool {
  require history.size > 0

  match problem {
    :bad_rate(at) =>
      at.period == history.size - 1 and has_bad_rate(at.name, network, inputs, history)
    :bad_shift(at) => at.period == history.size - 1
      and any route in network.routes { route.name == at.name and has_bad_shift(route, inputs) }
    :stock_overflow(at) | :transit_overflow(at) => at.period == history.size - 1
      and any next: Snapshot { leads_to_overflow(next, problem, network, inputs, history) }
    else => false
  }
}

// No protected stock gives out more than it has in `levels`, with which the period opened.
pub spec fn is_affordable(network: Network, levels: [Int], movements: [Movement]) -> Bool {
  routes = network.routes
  movements.size == routes.size
    and levels.size == network.stocks.size
    and every at, stock in network.stocks {
      stock.may_go_negative or sent_from(at, routes, movements, routes.size) <= levels[at]
    }
}

pub spec fn is_rationed(network: Network, levels: [Int], movements: [Movement]) -> Bool {
  routes = network.routes
  if not is_affordable(network, levels, movements) { return false }

  // No flow sends more than it asked for. A plain one sends less only if its source is protected,
  // and gave out all that it had.
  follows_priority(routes, movements, routes.size) and every at, movement in movements {
    source = routes[at].source
    ran_out = not network.stocks[source].may_go_negative
      and sent_from(source, routes, movements, routes.size) == levels[source]
    movement.sent == movement.requested
      or (movement.sent < movement.requested and (ran_out or routes[at].is_leg()))
  }
}

// If a plain flow among the first `count` routes is held back, the less urgent flows and legs get
// none of its source.
pub spec fn follows_priority(routes: [Route], movements: [Movement], count: Int) -> Bool {
  count <= routes.size and movements.size == routes.size and every at in 0..count {
    routes[at].is_leg() or every other in 0..routes.size {
      is_behind =
        routes[other].source == routes[at].source and routes[other].priority > routes[at].priority
      if is_behind and movements[at].sent < movements[at].requested { movements[other].sent == 0 }
    }
  }
}

// What a run of routes from one source sends adds to that stock's total alone.
pub proof fn tier_sent(
  stock: Int,
  routes: [Route],
  before: [Movement],
  now: [Movement],
  first: Int,
  end: Int,
  count: Int,
) {
  require 0 <= first < end <= routes.size, 0 <= count <= routes.size
  require before.size == routes.size, now.size == routes.size
  require every at in first..end { routes[at].source == routes[first].source }
  require every at, movement in before {
    movement.sent == if first <= at < end { 0 } else { now[at].sent }
  }

  spec given = now[min(first, count)..min(end, count)].sum(movement => movement.sent)
  claim sent_from(stock, routes, now, count)
    == sent_from(stock, routes, before, count)
      + if routes[first].source == stock { given } else { 0 }

  if count > 0 { tier_sent(stock, routes, before, now, first, end, count - 1) }
}
