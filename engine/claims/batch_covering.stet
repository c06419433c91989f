// The terms in which it's claimed how batches are rounded, and put off.

part of covering

// A leg's rate is its units times its recipe's. That's rounded up if the recipe is overdue, and is
// otherwise lowered a billionth unless it's whole.
pub spec fn leg_rate(batch_rate: Int, is_overdue: Bool, units: Int) -> Int {
  if is_overdue {
    return units * ((batch_rate + billion - 1) / billion * billion)
  }

  units * if batch_rate % billion == 0 { batch_rate } else { batch_rate - 1 }
}

// The recipe has two batches still due in `last`.
pub spec fn is_overdue(recipe: Int, last: Snapshot) -> Bool {
  (last.productions.get(recipe)?.still_due else 0) >= 2
}

pub spec fn Opening.has_batch_rates(self) -> Bool {
  @is_sound()
    and @batch_rates.size == @network.recipes.size
    and (every rate in @batch_rates { rate >= 0 })
    and every at, route in @network.routes {
      if route.pace is :recipe(recipe) {
        @rates[at] == leg_rate(@batch_rates[recipe], is_overdue(recipe, @last), route.units)
      }
    }
}

// What a recipe's rates so far exceed its requests by, in billionths of a batch.
pub spec fn batches_unrequested(production: Production) -> Int {
  production.still_due * billion + production.carry - billion / 2
}

pub spec fn Opening.batch_rate(self, recipe: Int) -> Int { @batch_rates.get(recipe) else 0 }

pub spec fn Opening.batches_due(self, recipe: Int) -> Int {
  batches_unrequested(@last.productions.get(recipe) else Production {}) + @batch_rate(recipe)
}

// What a recipe requests if nothing is put off.
pub spec fn Opening.batches_wanted(self, recipe: Int) -> Int {
  full_request(@batches_due(recipe), @batch_rate(recipe))
}

pub spec fn Opening.may_put_off_batch(self, recipe: Int) -> Bool {
  @batches_wanted(recipe) * billion > @batch_rate(recipe) and not is_overdue(recipe, @last)
}

// A later recipe is less urgent, or has a later name.
pub spec fn Opening.goes_first(self, recipe: Int, other: Int) -> Bool {
  above = @batches_wanted(recipe) * billion - @batches_due(recipe)
  other_above = @batches_wanted(other) * billion - @batches_due(other)
  above > other_above or (above == other_above and recipe > other)
}

// What a route requests when it's this recipe's turn. Only the recipes that go first have had
// theirs, and their requests are in `productions`.
pub spec fn Opening.request_in_turn(self, turn: Int, at: Int, productions: [Production]) -> Int {
  route = @network.routes.get(at) else return 0
  :recipe(recipe) = route.pace else return @wanted(at)
  if not @goes_first(recipe, turn) { return @batches_wanted(recipe) * route.units }
  (productions.get(recipe)?.requested else 0) * route.units
}

// What the covered ones among the first `count` routes then ask of a stock.
pub spec fn Opening.covered_in_turn(
  self,
  turn: Int,
  stock: Int,
  productions: [Production],
  count: Int,
) -> Int {
  if not 0 < count <= @network.routes.size { return 0 }
  at = count - 1
  is_counted = @network.routes[at].source == stock and @covers(at)
  last = if is_counted { @request_in_turn(turn, at, productions) } else { 0 }
  @covered_in_turn(turn, stock, productions, at) + last
}

pub spec fn Opening.meets_excess(self, recipe: Int, productions: [Production]) -> Bool {
  opaque

  @is_sound() and any at, route in @network.routes {
    route.is_leg_of(recipe)
      and @covers(at)
      and @covered_in_turn(recipe, route.source, productions, @network.routes.size)
        > @last.levels[route.source]
  }
}

// What it wants, less a batch if it may put one off and meets an excess in its turn.
pub spec fn Opening.batches_before_waiting(self, recipe: Int, productions: [Production]) -> Int {
  @batches_wanted(recipe) - Int(@may_put_off_batch(recipe) and @meets_excess(recipe, productions))
}

// Each recipe requests that, less any batch that waits. The rest stays due.
pub spec fn Opening.leads_to_batches(self, productions: [Production]) -> Bool {
  opaque

  @has_batch_rates()
    and productions.size == @network.recipes.size
    and every at, production in productions {
      asked = @batches_before_waiting(at, productions)
      (production.requested == asked
          or (production.requested == asked - 1 and asked * billion > @batch_rate(at)))
        and batches_unrequested(production) == @batches_due(at) - production.requested * billion
    }
}

// Each leg requests its recipe's batches times its units.
pub spec fn request_in_step(
  routes: [Route],
  movements: [Movement],
  productions: [Production],
) -> Bool {
  movements.size == routes.size and every at, route in routes {
    if route.pace is :recipe(recipe) {
      recipe < productions.size
        and movements[at].requested == productions[recipe].requested * route.units
    }
  }
}

// The rest of this file only serves the proofs.

// No recipe has put anything off yet.
pub spec fn Opening.wants(self, productions: [Production]) -> Bool {
  productions.size == @network.recipes.size
    and every at, production in productions { @is_wanted_by_recipe(at, production) }
}

pub spec fn Opening.is_wanted_by_recipe(self, at: Int, production: Production) -> Bool {
  production.requested == @batches_wanted(at)
    and batches_unrequested(production) == @batches_due(at) - production.requested * billion
}

// No plain flow has put anything off yet.
pub spec fn Opening.wants_units(self, movements: [Movement]) -> Bool {
  movements.size == @network.routes.size and every at, movement in movements {
    if @network.routes[at].is_leg() {
      movement.still_due == 0
    } else {
      @is_wanted_by_flow(at, movement)
    }
  }
}

pub spec fn Opening.is_wanted_by_flow(self, at: Int, movement: Movement) -> Bool {
  movement.requested == @wanted(at)
    and unrequested(movement) == @due(at) - movement.requested * billion
    and movement.still_due < Int.max_value()
}

pub proof fn later_turns_are_ignored(
  opening: Opening,
  turn: Int,
  a: [Production],
  b: [Production],
) {
  require a.size == b.size
  require every at in 0..a.size {
    a[at].requested == b[at].requested or not opening.goes_first(at, turn)
  }

  claim opening.meets_excess(turn, a) == opening.meets_excess(turn, b)
}

pub proof fn leg_is_within_its_rate(batches: Int, rate: Int, is_late: Bool, units: Int) {
  require batches >= 0, rate >= 0, units >= 1
  require batches * billion <= rate or (is_late and batches <= (rate + billion - 1) / billion)
  claim batches * units * billion <= leg_rate(rate, is_late, units)
}

pub proof fn batches_stay_rounded(opening: Opening, a: [Production], b: [Production]) {
  require opening.leads_to_batches(a), a.size == b.size
  require every at in 0..a.size {
    a[at].requested == b[at].requested and batches_unrequested(a[at]) == batches_unrequested(b[at])
  }

  claim opening.leads_to_batches(b)

  prove every at in 0..a.size { opening.meets_excess(at, a) == opening.meets_excess(at, b) } by {
    later_turns_are_ignored(opening, at, a, b)
  }
}
