// How a unit or a batch is put off, and in what order. excess.stet and waiting.stet decide when.

import ./snapshot { Movement, Production }
import ./units { Billionths, Units, parts_per_unit }

// A chance to put off for the plain flow or the recipe at position `at`. `still_due` and `carry`
// are what its request would leave for later.
pub data Turn { is_plain: Bool, at: Size, still_due: Int, carry: Int }

// Only a request that's above its rate gets a turn.
pub fn Turn.of_flow(at: Size, movement: Movement, rate: Billionths) -> Turn? {
  if not is_above(movement.requested, rate) { return none }
  Turn { is_plain: true, at, still_due: movement.still_due, carry: movement.carry }
}

pub fn Turn.of_recipe(at: Size, production: Production, rate: Billionths) -> Turn? {
  if not is_above(production.requested, rate) { return none }
  Turn { is_plain: false, at, still_due: production.still_due, carry: production.carry }
}

fn is_above(request: Units, rate: Billionths) -> Bool { i128(request) * parts_per_unit > rate }

// Recipes go first. Then comes the request that's furthest above what's due, which leaves the least
// for later. Of two recipes, or of a stock's plain flows, the later one is less urgent, or has the
// later name.
pub fn Turn.is_before(self, other: Turn) -> Bool {
  if @is_plain != other.is_plain { return other.is_plain }
  if @still_due != other.still_due { return @still_due < other.still_due }
  if @carry != other.carry { @carry < other.carry } else { @at > other.at }
}
