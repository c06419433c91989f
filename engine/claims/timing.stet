// When shipments have to arrive. Only claims use this.

import ../network { Network, Route }
import ../snapshot { Movement, Snapshot }

// A shift is whole, and doesn't take the delay below 0.
pub spec fn is_usable(shift: F64, delay: Int) -> Bool {
  shift.floor() == shift and delay + periods_in(shift) >= 0
}

// A shift that's beyond 64 bits counts as just beyond them. That's later than any period, or
// earlier than any delay makes up for.
pub spec fn periods_in(shift: F64) -> Int {
  if shift.to_int() is some(periods) { return periods }
  if shift > 0.0 { 1 << 63 } else { -(1 << 63) - 1 }
}

pub proof fn zero_adds_nothing(shift: F64) {
  require shift == 0.0
  claim periods_in(shift) == 0
}

pub spec fn has_bad_shift(route: Route, inputs: [F64]) -> Bool {
  route.shift is some(input)
    and inputs.get(input) is some(shift)
    and not is_usable(shift, route.delay)
}

// Each shift is usable, and what its route sends in `period` is due after its delay and that shift.
pub spec fn is_scheduled(routes: [Route], inputs: [F64], period: Int, due_in: [Int?]) -> Bool {
  every at, route in routes {
    if route.shift is some(input) {
      inputs.get(input) is some(shift)
        and is_usable(shift, route.delay)
        and at < due_in.size
        and is_counted(period + route.delay + periods_in(shift), due_in[at])
    }
  }
}

pub spec fn is_counted(period: Int, counted: Int?) -> Bool {
  match counted {
    some(number) => number == period
    none => period >= 1 << 63
  }
}

pub spec fn is_due_in(period: Int, at: Int, due_in: [Int?]) -> Bool {
  0 <= at < due_in.size and due_in[at] is some(due) and due == period
}

// What a route with a shift sent in one period, if it's due in `period`.
pub spec fn sent_for(period: Int, at: Int, snapshot: Snapshot) -> Int {
  if is_due_in(period, at, snapshot.due_in) { snapshot.movements.get(at)?.sent else 0 } else { 0 }
}

// All that it has sent so far that's due then.
pub spec fn booked_for(period: Int, at: Int, history: [Snapshot]) -> Int {
  claim 0 <= result <= history.size * (1 << 63)

  last = history.last() else return 0
  booked_for(period, at, history[..history.size - 1]) + sent_for(period, at, last)
}

// What each route with a shift has sent that's due in the period after `history`.
pub spec fn bookings(network: Network, history: [Snapshot]) -> [Int] {
  if not network.has_shifts { return [] }
  routes = network.routes
  range_list(0, routes.size).map(at => {
    if routes[at].shift is none { 0 } else { booked_for(history.size - 1, at, history) }
  })
}

// What a route is due to deliver in the period after `history`, in which it sends `sent`.
pub spec fn due_from(route: Route, at: Int, history: [Snapshot], due_in: [Int?], sent: Int) -> Int {
  claim if sent >= 0 { result >= 0 }

  period = history.size - 1
  if route.shift is not none {
    return (route.under_way.get(period) else 0)
      + booked_for(period, at, history)
      + if is_due_in(period, at, due_in) { sent } else { 0 }
  }

  if route.delay == 0 { return sent }
  if period < route.delay { return route.under_way.get(period) else 0 }
  history[period - route.delay + 1].movements.get(at)?.sent else 0
}

// In the period after `history`, each route delivers just what's due.
pub spec fn is_on_time(
  routes: [Route],
  history: [Snapshot],
  due_in: [Int?],
  movements: [Movement],
) -> Bool {
  movements.size == routes.size and every at, route in routes {
    movements[at].arrived == due_from(route, at, history, due_in, movements[at].sent)
  }
}
