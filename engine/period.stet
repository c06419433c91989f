// Advances every stock and flow by one period, in three stages:
// 1. Each flow and recipe works out its request from the state in which the period opened. If
//    rounding alone would make a stock short, the excess is put off. In a real shortage, a request
//    that was rounded up may wait.
// 2. The flows are served, most urgent first, and protected stocks give only what they have.
// 3. What's sent leaves its source, and units whose delay is over reach their targets. A shift
//    changes the delay of just what's sent in this period.

import ../definition { Problem }
import ./asking { ask }
import ./delivery { deliver, schedule, withdraw }
import ./network { Network }
import ./sending { send }
import ./snapshot { Movement, Production, Snapshot }
import ./claims/batching { are_recipes_served }
import ./claims/covering { batches_unrequested, unrequested }
import ./claims/fairness { are_tiers_fair }
import ./claims/overflow { follows_the_rules, is_overdrawn, is_overfilled }
import ./claims/rules {
  can_step, can_stop, follows_batch_rates, follows_rates, has_put_off_at_most, is_balanced,
  is_rationed, is_sound, opening_after, sent_from, total_units, waits_in_turn,
}
import ./claims/timing { bookings, is_on_time, is_scheduled }

// The state before the first period.
pub fn start(network: Network) -> Snapshot {
  claim is_sound(network, result) and has_put_off_at_most(0, result)
  claim every at, route in network.routes {
    result.movements[at].in_transit == route.first_in_transit and result.movements[at].sent == 0
  }

  claim total_units(result)
    == network.stocks.sum(stock => stock.initial)
      + network.routes.sum(route => route.first_in_transit)

  Snapshot {
    levels: network.stocks.map(stock => stock.initial),
    movements: network.routes.map(route => Movement { in_transit: route.first_in_transit }),
    productions: List.filled(network.recipes.size, Production {}),
  }
}

// Returns the state at the end of the next period, given its inputs. `history` has the start, and
// then the end of each period so far. `booked` is what's due from those by the routes with shifts.
pub fn step(network: Network, inputs: [F64], history: [Snapshot], booked: [i128]) -> Snapshot {
  require history.size > 0
  spec last = history[history.size - 1]
  proved require can_step(network, inputs, history) and booked == bookings(network, history)
  claim if fails problem { can_stop(problem, network, inputs, history) }
  claim if succeeds {
    is_sound(network, result) and total_units(result) == total_units(last)
  }

  claim if succeeds { follows_rates(network, inputs, history, result.movements) }
  claim if succeeds { follows_batch_rates(network, inputs, history, result) }
  claim if succeeds { waits_in_turn(network, inputs, history, result) }
  claim if succeeds { are_recipes_served(network, last.levels, result) }
  claim if succeeds { result.due_in.size <= result.movements.size }
  claim if succeeds { has_put_off_at_most(history.size, result) }
  claim if succeeds { is_balanced(network, last, result) }
  claim if succeeds {
    is_scheduled(network.routes, inputs, history.size - 1, result.due_in)
  }

  claim if succeeds {
    is_on_time(network.routes, history, result.due_in, result.movements)
  }

  claim if succeeds { is_rationed(network, last.levels, result.movements) }
  claim if succeeds {
    are_tiers_fair(network.routes, last.movements, result.movements, network.routes.size)
  }

  period = history.size - 1
  asked = ask(network, inputs, history)
  spec requests = asked
  var next = send(network, asked)
  next.due_in = schedule(network, inputs, period)
  spec sent = next
  proof requests_stand(network, inputs, history, requests, sent)
  proof fairness.stays_fair(
    network.routes, requests.movements, sent.movements, last.movements, sent.movements,
    network.routes.size,
  )

  // What was sent follows the rules, so an overflow in moving it is a real one.
  prove every problem: Problem {
    if is_overdrawn(problem, network, period, last.levels, sent.movements)
        or is_overfilled(problem, network, history, sent.due_in, sent.movements) {
      can_stop(problem, network, inputs, history)
    }
  } by {
    overflow_is_real(problem, network, inputs, history, sent)
  }

  withdraw(network, period, edit next.levels, next.movements)
  deliver(network, history, booked, next.due_in, edit next.levels, edit next.movements)
  proof sending_stands(network, inputs, history, sent, next)
  next
}

// The rest of this file only serves the proofs.

proof fn overflow_is_real(
  problem: Problem,
  network: Network,
  inputs: [F64],
  history: [Snapshot],
  sent: Snapshot,
) {
  require history.size > 0, overflow.leads_to_overflow(sent, problem, network, inputs, history)
  claim can_stop(problem, network, inputs, history)
}

spec fn have_same_requests(a: Snapshot, b: Snapshot) -> Bool {
  a.movements.size == b.movements.size
    and a.productions.size == b.productions.size
    and (every at, movement in b.movements {
      movement.requested == a.movements[at].requested
        and unrequested(movement) == unrequested(a.movements[at])
    })
    and every at, production in b.productions {
      production.requested == a.productions[at].requested
        and batches_unrequested(production) == batches_unrequested(a.productions[at])
    }
}

proof fn requests_stand(
  network: Network,
  inputs: [F64],
  history: [Snapshot],
  a: Snapshot,
  b: Snapshot,
) {
  require history.size > 0, have_same_requests(a, b)
  require follows_rates(network, inputs, history, a.movements)
  require follows_batch_rates(network, inputs, history, a)
  require waits_in_turn(network, inputs, history, a)
  claim follows_rates(network, inputs, history, b.movements)
  claim follows_batch_rates(network, inputs, history, b)
  claim waits_in_turn(network, inputs, history, b)

  opening = opening_after(network, inputs, history)
  covering.stays_rounded(opening, a.movements, b.movements)
  covering.batches_stay_rounded(opening, a.productions, b.productions)
  covering.waits_stand(opening, a, b)
}

proof fn sending_stands(
  network: Network,
  inputs: [F64],
  history: [Snapshot],
  a: Snapshot,
  b: Snapshot,
) {
  require history.size > 0, follows_the_rules(a, network, inputs, history)
  require identical(a.productions, b.productions),
    a.due_in == b.due_in,
    a.movements.size == b.movements.size
  require every at, movement in b.movements {
    movement
      == Movement { ..a.movements[at], arrived: movement.arrived, in_transit: movement.in_transit }
  }

  claim follows_the_rules(b, network, inputs, history)

  routes = network.routes
  last = history[history.size - 1]
  requests_stand(network, inputs, history, a, b)
  fairness.stays_fair(routes, last.movements, a.movements, last.movements, b.movements, routes.size)
  batching.stays_in_step(routes, a.movements, a.productions, b.movements, b.productions)

  prove every at, production in b.productions {
    batching.is_explained(at, production, network, last.levels, b.movements)
  } by {
    batching.stays_explained(at, production, network, last.levels, a.movements, b.movements)
  }
}
