// The first stage of a period, in which the flows and recipes work out their requests.

import ../definition { NameInPeriod, Problem }
import ./formula { Value }
import ./network { BatchSize, Network }
import ./rounding { put_off_excess }
import ./rules { can_step, can_stop, follows_rates, opening_after }
import ./snapshot { Movement, Production, Snapshot }
import ./units { Billionths, Request, first_carry, parts_per_unit, request }

// Returns the requests for the period after `history`, and the levels with which it opens.
pub fn ask(network: Network, inputs: [F64], history: [Snapshot]) -> Snapshot {
  require history.size > 0
  spec previous = history[history.size - 1].movements
  proved require can_step(network, inputs, history)
  claim if fails problem { can_stop(problem, network, inputs, history) }
  claim if succeeds { follows_rates(network, inputs, history, result.movements) }
  claim if succeeds {
    every at, movement in result.movements {
      movement.in_transit == previous[at].in_transit
        and movement.credit == previous[at].credit
        and movement.put_off <= history.size
    }
  }

  period = history.size - 1
  batches = ask_for_batches(network, inputs, history)
  var stack = List<Value>(), rates = List<Billionths>(), movements = List<Movement>()
  rates.reserve(network.routes.size)

  // The history keeps this list, so spare room would add up.
  movements.reserve(network.routes.size)
  for at, route in network.routes {
    last = history[period].movements[at]
    wanted = match route.pace {
      :own(formula) => {
        rate = formula.evaluate(network.curves, inputs, history, edit stack)
          else fail bad_rate(route.name, period)
        request(rate, last.carry, last.put_off) else fail bad_rate(route.name, period)
      }
      :recipe(recipe) => leg_request(batches[recipe], route.units)
    }

    rates.push(wanted.rate)
    movements.push(Movement {
      requested: wanted.units,
      in_transit: last.in_transit,
      carry: wanted.carry,
      put_off: wanted.put_off,
      credit: last.credit,
    })
  }

  var productions = List.filled_by(batches.size, at => Production {
    requested: batches[at].units,
    carry: batches[at].carry,
    put_off: batches[at].put_off,
    place: history[period].productions[at].place,
  })

  prove rates == opening_after(network, inputs, history).rates
  batch_rates = batches.map(wanted => wanted.rate)
  put_off_excess(network, history[period], rates, batch_rates, edit movements, edit productions)
  Snapshot { levels: history[period].levels, movements, productions }
}

// Returns each recipe's request, whose units are batches.
fn ask_for_batches(network: Network, inputs: [F64], history: [Snapshot]) -> List<Request> {
  require history.size > 0
  proved require can_step(network, inputs, history)

  period = history.size - 1
  var stack = List<Value>(), requests = List<Request>()
  for at, recipe in network.recipes {
    last = history[period].productions[at]
    rate = recipe.rate.evaluate(network.curves, inputs, history, edit stack)
      else fail bad_rate(recipe.name, period)
    wanted = request(rate, last.carry, last.put_off) else fail bad_rate(recipe.name, period)
    if recipe.legs.any(leg => is_too_fast(wanted.rate, network.routes[leg].units)) {
      fail bad_rate(recipe.name, period)
    }

    requests.push(wanted)
  }

  requests
}

fn is_too_fast(rate: Billionths, units: BatchSize) -> Bool {
  (rate + parts_per_unit - 1) / parts_per_unit * units > Int.max_value()
}

fn leg_request(batches: Request, units: BatchSize) -> Request {
  // The rate may have been rounded up to a billionth, and the units would multiply that error. Then
  // cash divided by a price wouldn't fit in the cash.
  lowered = batches.rate - Int(batches.rate % parts_per_unit != 0)
  Request { rate: lowered * units, units: batches.units * units, carry: first_carry, put_off: 0 }
}

fn bad_rate(name: Str, period: Int) -> Problem { :bad_rate(NameInPeriod { name, period }) }
