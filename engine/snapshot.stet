// The state of a model between two periods.

import ./rounding { first_carry }
import ./units { Fraction, Units }

// What a flow did in a period, and the rounding that it takes into the next.
pub data Movement {
  requested: Units = 0,
  sent: Units = 0,
  arrived: Units = 0,
  in_transit: Int = 0,
  carry: Fraction = first_carry,
  // Units that were put off, and are still due.
  still_due: Units = 0,
  credit: Int = 0,
}

pub const max_batches_due = 2

// Batches that were put off, and are still due. Nobody is told of them as a shortfall, so they
// mustn't pile up.
pub type Backlog = Int where 0 <= it <= max_batches_due

// What a recipe did in a period, in batches, and what it takes into the next.
pub data Production {
  requested: Units = 0,
  made: Units = 0,
  carry: Fraction = first_carry,
  still_due: Backlog = 0,
  // In its priority's queue, the lower place comes first, and then the earlier recipe.
  place: Int = 0,
  // The stocks that held it back, in the order of their names.
  bottlenecks: List<Size> = [],
}

// A recipe that opens a period in this state puts off no batch.
pub fn Production.is_overdue(self) -> Bool { @still_due == max_batches_due }

// These are in the order of the network's stocks, routes and recipes.
pub data Snapshot {
  levels: List<Int>,
  movements: List<Movement>,
  productions: List<Production> = [],
  // For each route with a shift, the period in which what it sent arrives, unless that's too far
  // off to count. It's empty if no route has one.
  due_in: List<Int?> = [],
}
