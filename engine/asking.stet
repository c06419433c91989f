// The first stage of a period, in which the flows and recipes work out their requests.

import ../definition { NameInPeriod, Problem }
import ./assembly { lists_legs }
import ./excess { put_off_excess }
import ./formula { Value }
import ./network { BatchSize, Network }
import ./rounding { Request, first_carry, request }
import ./snapshot { Movement, Production, Snapshot }
import ./units { Billionths, Units, billion, parts_per_unit }
import ./waiting { wait_if_crowded }
import ./claims/covering { leg_rate, request_in_step }
import ./claims/rules {
  can_count, can_count_batches, can_step, can_stop, counted_rate, follows_batch_rates,
  follows_rates, has_put_off_at_most, is_sound, opening_after, route_rate, waits_in_turn,
}

// Returns the requests for the period after `history`, and the levels with which it opens.
pub fn ask(network: Network, inputs: [F64], history: [Snapshot]) -> Snapshot {
  require history.size > 0
  spec previous = history[history.size - 1]
  proved require can_step(network, inputs, history)
  claim if fails problem { can_stop(problem, network, inputs, history) }
  claim if succeeds {
    is_sound(network, result) and result.levels == previous.levels
  }

  claim if succeeds { follows_rates(network, inputs, history, result.movements) }
  claim if succeeds { follows_batch_rates(network, inputs, history, result) }
  claim if succeeds { waits_in_turn(network, inputs, history, result) }
  claim if succeeds { has_put_off_at_most(history.size, result) }
  claim if succeeds { are_unsent(result.movements, previous.movements) }
  claim if succeeds {
    every production in result.productions { production.made == 0 }
  }

  last = history[history.size - 1]
  var batch_rates = List<Billionths>(), rates = List<Billionths>()
  var productions = ask_for_batches(network, inputs, history, edit batch_rates)
  var movements = ask_for_units(network, inputs, history, batch_rates, productions, edit rates)
  put_off_excess(network, last, rates, batch_rates, edit movements, edit productions)

  spec opening = opening_after(network, inputs, history)
  spec asked = movements
  spec batches = productions
  proof covering.lineup_starts(opening, asked, batches)
  wait_if_crowded(
    network,
    last.levels,
    rates,
    batch_rates,
    edit movements,
    edit productions,
    proof_only(opening.lineup(asked, batches)),
  )

  proof covering.waiting_keeps_the_rules(opening, asked, batches, movements, productions)
  Snapshot { levels: last.levels, movements, productions }
}

// Returns what each recipe wants, and lists their rates.
fn ask_for_batches(
  network: Network,
  inputs: [F64],
  history: [Snapshot],
  edit rates: List<Billionths>,
) -> List<Production> {
  require history.size > 0
  spec opening = opening_after(network, inputs, history)
  proved require can_step(network, inputs, history) and rates.is_empty()
  claim if fails problem { can_stop(problem, network, inputs, history) }
  claim if succeeds { rates == opening.batch_rates and opening.wants(result) }
  claim if succeeds { can_be_counted(network, rates, result) }
  claim if succeeds {
    every production in result { production.made == 0 }
  }

  claim if succeeds { can_count_batches(network, inputs, history) }

  period = history.size - 1
  var stack = List<Value>(), productions = List<Production>()
  productions.reserve(network.recipes.size)
  for at, recipe in network.recipes {
    invariant rates.size == at
      and productions.size == at
      and can_be_counted(network, rates, productions)

    invariant every i, production in productions {
      opening.is_wanted_by_recipe(i, production)
        and can_count(network.recipes[i].rate, network, inputs, history)
    }

    last = history[period].productions[at]
    rate = recipe.rate.evaluate(network.curves, inputs, history, edit stack)
      else fail bad_rate(recipe.name, period)
    wanted = request(rate, last.carry, last.still_due) else fail bad_rate(recipe.name, period)
    if is_too_fast(network, at, wanted.rate) { fail bad_rate(recipe.name, period) }

    rates.push(wanted.rate)
    productions.push(Production {
      requested: wanted.units,
      carry: wanted.carry,
      still_due: wanted.still_due,
      place: last.place,
    })
  }

  productions
}

fn is_too_fast(network: Network, recipe: Size, rate: Billionths) -> Bool {
  proved require recipe < network.recipes.size
  claim result == any route in network.routes {
    route.is_leg_of(recipe) and (rate + billion - 1) / billion * route.units >= 1 << 63
  }

  network.recipes[recipe].legs.any(leg => is_too_many(rate, network.routes[leg].units))
}

fn is_too_many(rate: Billionths, units: BatchSize) -> Bool {
  rounded_up = u64((rate + parts_per_unit - 1) / parts_per_unit)
  i128(rounded_up) * units > Int.max_value()
}

// Returns what each plain flow and leg wants, and lists their rates.
fn ask_for_units(
  network: Network,
  inputs: [F64],
  history: [Snapshot],
  batch_rates: [Billionths],
  productions: [Production],
  edit rates: List<Billionths>,
) -> List<Movement> {
  require history.size > 0
  spec opening = opening_after(network, inputs, history)
  proved require can_step(network, inputs, history) and rates.is_empty()
  proved require batch_rates == opening.batch_rates
    and can_be_counted(network, batch_rates, productions)
  claim if fails problem { can_stop(problem, network, inputs, history) }
  claim if succeeds { rates == opening.rates and opening.wants_units(result) }
  claim if succeeds { request_in_step(network.routes, result, productions) }
  claim if succeeds { are_unsent(result, opening.last.movements) }
  claim if succeeds {
    every movement in result { movement.still_due < history.size }
  }

  claim if succeeds {
    every route in network.routes {
      if route.pace is :own(rate) { can_count(rate, network, inputs, history) }
    }
  }

  period = history.size - 1
  var stack = List<Value>(), movements = List<Movement>()
  rates.reserve(network.routes.size)

  // The history keeps this list, so spare room would add up.
  movements.reserve(network.routes.size)
  for at, route in network.routes {
    invariant rates.size == at and movements.size == at

    invariant every i, movement in movements {
      if network.routes[i].pace is :own(rate) {
        opening.is_wanted_by_flow(i, movement) and can_count(rate, network, inputs, history)
      }
    }

    last = history[period].movements[at]
    wanted = match route.pace {
      :own(formula) => {
        rate = formula.evaluate(network.curves, inputs, history, edit stack)
          else fail bad_rate(route.name, period)
        request(rate, last.carry, last.still_due) else fail bad_rate(route.name, period)
      }
      :recipe(recipe) => {
        is_overdue = history[period].productions[recipe].is_overdue()
        leg_request(batch_rates[recipe], is_overdue, productions[recipe].requested, route.units)
      }
    }

    rates.push(wanted.rate)
    movements.push(Movement {
      requested: wanted.units,
      in_transit: last.in_transit,
      carry: wanted.carry,
      still_due: wanted.still_due,
      credit: last.credit,
    })
  }

  movements
}

fn leg_request(rate: Billionths, is_overdue: Bool, batches: Units, units: BatchSize) -> Request {
  proved require fits_a_leg(rate, batches, units)
  claim result.rate == leg_rate(rate, is_overdue, units) and result.units == batches * units
  claim result.still_due == 0

  counted = if is_overdue {
    // It can't put a batch off, so a stock only covers it if there's room for that batch.
    (rate + parts_per_unit - 1) / parts_per_unit * parts_per_unit
  } else {
    // The rate may have been rounded up to a billionth, and the units would multiply that error.
    // Then cash divided by a price wouldn't fit in the cash.
    rate - Int(rate % parts_per_unit != 0)
  }

  Request { rate: counted * units, units: batches * units, carry: first_carry, still_due: 0 }
}

fn bad_rate(name: Str, period: Int) -> Problem { :bad_rate(NameInPeriod { name, period }) }

// The rest of this file is only for claims.

spec fn fits_a_leg(rate: Int, batches: Int, units: Int) -> Bool {
  rounded_up = (rate + billion - 1) / billion
  batches <= rounded_up and rounded_up * units < 1 << 63
}

// The legs of the first recipes, whose rates and requests these are, can count theirs.
spec fn can_be_counted(network: Network, rates: [Billionths], productions: [Production]) -> Bool {
  rates.size == productions.size and every route in network.routes {
    if route.pace is :recipe(at) and at < rates.size {
      fits_a_leg(rates[at], productions[at].requested, route.units)
    }
  }
}

pub spec fn are_unsent(movements: [Movement], previous: [Movement]) -> Bool {
  movements.size == previous.size and every at, movement in movements {
    movement.sent == 0
      and movement.in_transit == previous[at].in_transit
      and movement.credit == previous[at].credit
  }
}
