// Advances every stock and flow by one period, in three stages:
// 1. Each flow and recipe works out its request from the state in which the period opened. If
//    rounding alone would make a stock short, the excess is put off.
// 2. The flows are served, most urgent first, and protected stocks give only what they have.
// 3. What's sent leaves its source, and units whose delay is over reach their targets.

import ../definition { Problem }
import ./asking { ask }
import ./delivery { deliver, withdraw }
import ./fairness { are_tiers_fair }
import ./network { Network }
import ./overflow { is_overdrawn, is_overfilled }
import ./rules {
  can_step, can_stop, follows_rates, has_put_off_at_most, is_balanced, is_on_time, is_rationed,
  is_sound, opening_after, total_units,
}
import ./sending { send }
import ./snapshot { Movement, Production, Snapshot }
import ./covering

// The state before the first period.
pub fn start(network: Network) -> Snapshot {
  claim is_sound(network, result) and has_put_off_at_most(0, result)
  claim every at, route in network.routes {
    result.movements[at].in_transit == route.first_in_transit and result.movements[at].sent == 0
  }

  claim total_units(result)
    == network.stocks.sum(stock => stock.initial)
      + network.routes.sum(route => route.first_in_transit)

  Snapshot {
    levels: network.stocks.map(stock => stock.initial),
    movements: network.routes.map(route => Movement { in_transit: route.first_in_transit }),
    productions: List.filled(network.recipes.size, Production {}),
  }
}

// Returns the state at the end of the next period, given its inputs. `history` has the start, and
// then the end of each period so far.
pub fn step(network: Network, inputs: [F64], history: [Snapshot]) -> Snapshot {
  require history.size > 0
  spec opening = history[history.size - 1]
  proved require can_step(network, inputs, history)
  claim if fails problem { can_stop(problem, network, inputs, history) }
  claim if succeeds {
    is_sound(network, result) and total_units(result) == total_units(opening)
  }

  claim if succeeds { follows_rates(network, inputs, history, result.movements) }
  claim if succeeds { has_put_off_at_most(history.size, result) }
  claim if succeeds { is_balanced(network, opening, result) }
  claim if succeeds { is_on_time(network.routes, history, result.movements) }
  claim if succeeds { is_rationed(network, opening.levels, result.movements) }
  claim if succeeds {
    are_tiers_fair(network.routes, opening.movements, result.movements, network.routes.size)
  }

  period = history.size - 1
  requests = ask(network, inputs, history)
  spec asked = requests.movements
  var next = send(network, requests)
  spec sent = next.movements
  proof fairness.stays_fair(network.routes, asked, sent, opening.movements, sent, sent.size)
  proof covering.stays_rounded(opening_after(network, inputs, history), asked, sent)

  // What was sent follows the rules, so an overflow in moving it is a real one.
  prove every problem: Problem {
    if is_overdrawn(problem, network, period, opening.levels, sent)
        or is_overfilled(problem, network, history, sent) {
      can_stop(problem, network, inputs, history)
    }
  }

  withdraw(network, period, edit next.levels, next.movements)
  deliver(network, history, edit next.levels, edit next.movements)
  proof fairness.stays_fair(
    network.routes, asked, sent, opening.movements, next.movements, sent.size,
  )
  proof covering.stays_rounded(opening_after(network, inputs, history), asked, next.movements)
  next
}
