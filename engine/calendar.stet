// Totals the shipments of the routes that have a shift, by when they're due. That's all in the
// history too, but a shipment from any earlier period may be due, and a search would be slow.

import ./network { Network }
import ./snapshot { Snapshot }
import ./claims/timing { booked_for, bookings, sent_for }

// The keys are a period and a route. Past periods are kept, since an edit may go back to them.
pub type Calendar { totals: Map<(Int, Int), i128> }

pub fn Calendar.new() -> Calendar {
  claim result.is_of([])

  Calendar { totals: Map() }
}

// Returns what's due by each route in the period after `history`, or nothing if none has a shift.
pub fn Calendar.due_after(self, history: [Snapshot], network: Network) -> List<i128> {
  proved require @is_of(history)
  claim result == bookings(network, history)

  if not network.has_shifts { return [] }
  List.filled_by(network.routes.size, at => {
    if network.routes[at].shift is none { 0 } else { @total(history.size - 1, at) }
  })
}

// Adds the shipments of the last period in `history`.
pub fn Calendar.book(edit self, history: [Snapshot]) {
  proved require history.size > 0 and @is_of(history[..history.size - 1])
  proved require history[history.size - 1].due_in.size <= history[history.size - 1].movements.size
  claim @is_of(history)

  @enter(history[history.size - 1], 1)
}

// Takes out the shipments of all but the first `kept` snapshots.
pub fn Calendar.rewind(edit self, history: [Snapshot], kept: Size) {
  proved require @is_of(history)
  claim @is_of(history[..min(kept, history.size)])

  for count in reverse min(kept, history.size)..history.size {
    invariant @is_of(history[..count])

    @enter(history[count], -1)
  }
}

fn Calendar.enter(edit self, snapshot: Snapshot, sign: Int) {
  proved require (sign == 1 or sign == -1) and snapshot.due_in.size <= snapshot.movements.size
  proved require every period: Int {
    every at: Int { -(1 << 120) <= @total(period, at) <= 1 << 120 }
  }

  claim every period: Int {
    every at: Int {
      @total(period, at) == (old self).total(period, at) + sign * sent_for(period, at, snapshot)
    }
  }

  for route, due_in in snapshot.due_in {
    invariant every period: Int {
      every at: Int {
        @total(period, at)
          == (old self).total(period, at)
            + if at < route { sign * sent_for(period, at, snapshot) } else { 0 }
      }
    }

    due = due_in else continue
    total = @total(due, route) + sign * snapshot.movements[route].sent

    // Otherwise each edit could leave more keys behind.
    if total == 0 { @totals.swap_remove((due, route)) } else { @totals[(due, route)] = total }
  }
}

fn Calendar.total(self, period: Int, route: Int) -> i128 { @totals.get((period, route)) else 0 }

// The calendar has just the shipments in this history.
pub spec fn Calendar.is_of(self, history: [Snapshot]) -> Bool {
  (every snapshot in history { snapshot.due_in.size <= snapshot.movements.size })
    and every period: Int {
      every at: Int { @total(period, at) == booked_for(period, at, history) }
    }
}
