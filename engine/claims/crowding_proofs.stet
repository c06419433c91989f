// Why waiting undoes nothing that's known of putting off. None of this is compiled.

part of covering

// Any excess has been put off, and nothing has waited.
pub spec fn Opening.is_before_waiting(
  self,
  movements: [Movement],
  productions: [Production],
) -> Bool {
  @leads_to(movements)
    and @leads_to_batches(productions)
    and request_in_step(@network.routes, movements, productions)
    and @no_batch_waits(productions)
    and every at, route in @network.routes {
      route.is_leg() or @covers(at) or movements[at].requested == @wanted(at)
    }
}

pub spec fn Opening.no_batch_waits(self, productions: [Production]) -> Bool {
  opaque

  every at, production in productions {
    production.requested == @batches_before_waiting(at, productions)
  }
}

pub proof fn lineup_starts(opening: Opening, movements: [Movement], productions: [Production]) {
  require opening.is_before_waiting(movements, productions)

  spec lineup = opening.lineup(movements, productions)
  claim lineup.starts_with(movements, productions)

  unfold opening.leads_to_batches(productions)
  unfold opening.no_batch_waits(productions)
  prove lineup.has_legs_alike()
}

// The requests before anything waited, and after.
spec data Stages {
  opening: Opening,
  asked: List<Movement>,
  batches: List<Production>,
  movements: List<Movement>,
  productions: List<Production>,
}

spec fn Stages.lineup(self) -> Lineup { @opening.lineup(@asked, @batches) }

spec fn Stages.follow(self) -> Bool {
  opaque

  @opening.is_before_waiting(@asked, @batches)
    and @lineup().allows(@movements, @productions)
    and @lineup().leads_to(@movements, @productions)
}

spec fn Stages.have_shape(self) -> Bool {
  routes = @opening.network.routes
  @opening.has_batch_rates()
    and request_in_step(routes, @asked, @batches)
    and request_in_step(routes, @movements, @productions)
    and @batches.size == @opening.network.recipes.size
    and @productions.size == @batches.size
}

// A recipe that waits could have put off a batch, and met no excess.
spec fn Stages.batches_follow(self) -> Bool {
  @have_shape() and every at, now in @productions {
    @batches[at].requested <= @opening.batches_wanted(at)
      and (now.requested == @batches[at].requested
        or (now.requested == @batches[at].requested - 1
          and @batches[at].requested == @opening.batches_wanted(at)
          and @opening.may_put_off_batch(at)
          and not @opening.meets_excess(at, @batches)))
  }
}

// A plain flow that waits isn't covered.
spec fn Stages.units_follow(self) -> Bool {
  @have_shape()
    and asks_no_more(@asked, @movements)
    and every at, route in @opening.network.routes {
      route.is_leg()
        or (@asked[at].requested <= @opening.wanted(at)
          and (@movements[at].requested == @asked[at].requested
            or (@movements[at].requested == @asked[at].requested - 1
              and @asked[at].requested * billion > @opening.rates[at]
              and not @opening.covers(at))))
    }
}

pub proof fn waiting_keeps_the_rules(
  opening: Opening,
  asked: [Movement],
  batches: [Production],
  movements: [Movement],
  productions: [Production],
) {
  require opening.is_before_waiting(asked, batches)
  require opening.lineup(asked, batches).allows(movements, productions)
  require opening.lineup(asked, batches).leads_to(movements, productions)
  claim opening.leads_to(movements) and opening.leads_to_batches(productions)
  claim opening.lineup(movements, productions).leads_to(movements, productions)

  stages = Stages { opening, asked, batches, movements, productions }
  prove stages.follow()
  batches_do_follow(stages)
  units_do_follow(stages)
  units_stay_put_off(stages)
  batches_stay_put_off(stages)
  prove opening.lineup(movements, productions).requests == opening.lineup(asked, batches).requests
}

proof fn batches_do_follow(stages: Stages) {
  require stages.follow()
  claim stages.batches_follow()

  opening = stages.opening
  lineup = stages.lineup()
  unfold opening.no_batch_waits(stages.batches)
  prove every at, now in stages.productions {
    asked = stages.batches[at].requested
    now.requested == asked
      or (now.requested == asked - 1
        and asked * billion > opening.batch_rate(at)
        and opening.batches_due(at) - asked * billion < billion / 2)
  } by {
    leg = opening.network.recipes[at].legs[0]
    prove lineup.cut(leg, stages.movements, stages.productions)
      == Int(lineup.waits(leg, stages.movements))
  }
}

proof fn units_do_follow(stages: Stages) {
  require stages.follow()
  claim stages.units_follow()

  opening = stages.opening
  routes = opening.network.routes
  lineup = stages.lineup()
  unfold stages.follow()
  lineup_starts(opening, stages.asked, stages.batches)
  prove every at in 0..routes.size {
    stages.movements[at].requested <= stages.asked[at].requested == lineup.units(at)
  } by {
    cut_is_in_units(lineup, at, stages.asked, stages.batches)
    cut_is_in_units(lineup, at, stages.movements, stages.productions)
  }

  prove every at, route in routes {
    if not route.is_leg() and stages.movements[at].requested != stages.asked[at].requested {
      lineup.may_wait(at) and not opening.covers(at)
    }
  } by {
    unfold lineup.leads_to(stages.movements, stages.productions)
    prove lineup.waits(at, stages.movements)
    unfold lineup.waits(at, stages.movements)
    unfold lineup.is_crowded(at, stages.movements)
    if opening.covers(at) {
      turn_is_within_covered(lineup, at, stages.asked, stages.movements, routes.size)
    }
  }
}

// All that's as urgent as a covered route is covered too.
proof fn turn_is_within_covered(
  lineup: Lineup,
  at: Int,
  asked: [Movement],
  movements: [Movement],
  count: Int,
) {
  spec opening = lineup.opening
  spec routes = opening.network.routes

  require opening.is_sound(),
    opening.covers(at),
    0 <= count <= routes.size,
    asked.size == routes.size
  require asks_no_more(asked, movements),
    every i in 0..routes.size { asked[i].requested == lineup.units(i) }

  claim lineup.asked_in_turn(lineup.rank(at), routes[at].source, movements, count)
    <= opening.covered_requests(routes[at].source, asked, count)

  if count > 0 {
    turn_is_within_covered(lineup, at, asked, movements, count - 1)
    if routes[count - 1].priority <= routes[at].priority {
      demand_grows(
        opening,
        routes[at].source,
        routes[count - 1].priority,
        routes[at].priority,
        routes.size,
        routes.size,
      )
    }
  }
}

// A stock's excess only shrinks from one recipe's turn to the next, and then to the end.
proof fn excess_shrinks(stages: Stages, first: Int, later: Int, stock: Int, count: Int) {
  spec opening = stages.opening

  require stages.batches_follow(), opening.goes_first(first, later), 0 <= count <= stages.asked.size

  claim opening.covered_in_turn(later, stock, stages.batches, count)
    <= opening.covered_in_turn(first, stock, stages.batches, count)

  if count > 0 { excess_shrinks(stages, first, later, stock, count - 1) }
}

// No recipe that waits has a covered leg at a stock that has an excess in a later turn.
proof fn excess_is_the_same(stages: Stages, turn: Int, stock: Int, count: Int) {
  spec opening = stages.opening
  spec routes = opening.network.routes

  require stages.batches_follow(), 0 <= count <= routes.size, 0 <= stock < opening.last.levels.size

  spec before = opening.covered_in_turn(turn, stock, stages.batches, count)
  spec after = opening.covered_in_turn(turn, stock, stages.productions, count)
  claim after <= before
  claim after == before
    or opening.covered_in_turn(turn, stock, stages.batches, routes.size)
      <= opening.last.levels[stock]

  if count > 0 {
    excess_is_the_same(stages, turn, stock, count - 1)
    if routes[count - 1].pace is :recipe(recipe) and opening.goes_first(recipe, turn) {
      excess_shrinks(stages, recipe, turn, stock, routes.size)
    }
  }
}

proof fn batches_stay_put_off(stages: Stages) {
  spec opening = stages.opening

  require stages.follow(), stages.batches_follow()

  claim every at in 0..stages.batches.size {
    opening.meets_excess(at, stages.productions) == opening.meets_excess(at, stages.batches)
  } by {
    routes = opening.network.routes
    prove every stock, level in opening.last.levels {
      (opening.covered_in_turn(at, stock, stages.productions, routes.size) > level)
        == (opening.covered_in_turn(at, stock, stages.batches, routes.size) > level)
    } by {
      excess_is_the_same(stages, at, stock, routes.size)
    }
  }

  claim opening.leads_to_batches(stages.productions)
}

// If a plain flow put off a unit, its stock had an excess in every recipe's turn.
proof fn excess_outlasts_the_recipes(stages: Stages, turn: Int, at: Int, count: Int) {
  spec opening = stages.opening
  spec routes = opening.network.routes

  require stages.batches_follow(), stages.units_follow(), 0 <= count <= routes.size
  require opening.covers(at),
    not routes[at].is_leg(),
    stages.asked[at].requested < opening.wanted(at)

  claim opening.covered_requests(routes[at].source, stages.asked, count) + Int(at < count)
    <= opening.covered_in_turn(turn, routes[at].source, stages.batches, count)

  if count > 0 { excess_outlasts_the_recipes(stages, turn, at, count - 1) }
}

// So nothing that it covers waits.
proof fn full_stock_stays_full(stages: Stages, at: Int, count: Int) {
  spec opening = stages.opening
  spec routes = opening.network.routes

  require stages.batches_follow(), stages.units_follow(), 0 <= count <= routes.size
  require opening.covers(at),
    not routes[at].is_leg(),
    stages.asked[at].requested < opening.wanted(at)

  spec stock = routes[at].source

  require opening.covered_requests(stock, stages.asked, routes.size) == opening.last.levels[stock]

  claim opening.covered_requests(stock, stages.movements, count)
    == opening.covered_requests(stock, stages.asked, count)

  if count > 0 {
    full_stock_stays_full(stages, at, count - 1)
    if routes[count - 1].pace is :recipe(recipe) {
      excess_outlasts_the_recipes(stages, recipe, at, routes.size)
      unfold opening.meets_excess(recipe, stages.batches)
    }
  }
}

proof fn less_is_covered(
  opening: Opening,
  stock: Int,
  before: [Movement],
  now: [Movement],
  count: Int,
) {
  require asks_no_more(before, now)
  claim opening.covered_requests(stock, now, count)
    <= opening.covered_requests(stock, before, count)

  if count > 0 { less_is_covered(opening, stock, before, now, count - 1) }
}

proof fn units_stay_put_off(stages: Stages) {
  spec opening = stages.opening
  spec routes = opening.network.routes

  require stages.follow(), stages.batches_follow(), stages.units_follow()

  claim opening.leads_to(stages.movements)

  unfold stages.follow()
  prove every stock in 0..opening.network.stocks.size {
    opening.covered_requests(stock, stages.movements, routes.size)
      <= opening.covered_requests(stock, stages.asked, routes.size)
  } by {
    less_is_covered(opening, stock, stages.asked, stages.movements, routes.size)
  }

  prove every at, route in routes {
    if opening.covers(at)
        and not route.is_leg()
        and stages.asked[at].requested < opening.wanted(at) {
      opening.covered_requests(route.source, stages.movements, routes.size)
        == opening.last.levels[route.source]
    }
  } by {
    full_stock_stays_full(stages, at, routes.size)
  }
}

// Waiting depends on nothing but the requests.
pub proof fn waits_stand(opening: Opening, a: Snapshot, b: Snapshot) {
  require opening.lineup(a.movements, a.productions).leads_to(a.movements, a.productions)
  require a.movements.size == b.movements.size, a.productions.size == b.productions.size
  require every at in 0..a.movements.size { a.movements[at].requested == b.movements[at].requested }
  require every at in 0..a.productions.size {
    a.productions[at].requested == b.productions[at].requested
  }

  claim opening.lineup(b.movements, b.productions).leads_to(b.movements, b.productions)

  lineup = opening.lineup(a.movements, a.productions)
  prove every recipe in 0..opening.network.recipes.size {
    opening.meets_excess(recipe, a.productions) == opening.meets_excess(recipe, b.productions)
  } by {
    later_turns_are_ignored(opening, recipe, a.productions, b.productions)
  }

  prove opening.lineup(b.movements, b.productions).requests == lineup.requests
  prove every at in 0..opening.network.routes.size {
    lineup.waits(at, a.movements) == lineup.waits(at, b.movements)
  } by {
    less_is_no_more_crowded(lineup, at, a.movements, b.movements)
  }
}
