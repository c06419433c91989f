// The terms in which it's claimed which requests wait. A leg stands for its recipe here, so its own
// request is counted in batches.

part of covering

// Those that line up for their turns to wait. `requests` has each route's own request once any
// excess is put off, and before any has waited.
pub spec data Lineup { opening: Opening, requests: List<Int> }

pub spec fn Opening.lineup(self, movements: [Movement], productions: [Production]) -> Lineup {
  routes = range_list(0, @network.routes.size)
  Lineup { opening: self, requests: routes.map(at => @before_waiting(at, movements, productions)) }
}

// A plain flow only puts off an excess if it's covered, and only waits if it isn't.
pub spec fn Opening.before_waiting(
  self,
  at: Int,
  movements: [Movement],
  productions: [Production],
) -> Int {
  route = @network.routes.get(at) else return 0
  if route.pace is :recipe(recipe) { return @batches_before_waiting(recipe, productions) }
  if @covers(at) { movements.get(at)?.requested else 0 } else { @wanted(at) }
}

pub spec fn Lineup.request(self, at: Int) -> Int { @requests.get(at) else 0 }

// The same, in units.
pub spec fn Lineup.units(self, at: Int) -> Int {
  route = @opening.network.routes.get(at) else return 0
  if route.is_leg() { @request(at) * route.units } else { @request(at) }
}

// A route's own rate, and what's due to it, in billionths.
pub spec fn Lineup.rate(self, at: Int) -> Int {
  route = @opening.network.routes.get(at) else return 0
  if route.pace is :recipe(recipe) {
    @opening.batch_rate(recipe)
  } else {
    @opening.rates.get(at) else 0
  }
}

pub spec fn Lineup.due(self, at: Int) -> Int {
  route = @opening.network.routes.get(at) else return 0
  if route.pace is :recipe(recipe) { @opening.batches_due(recipe) } else { @opening.due(at) }
}

// Its request is above its rate, and would leave nothing still due.
pub spec fn Lineup.may_wait(self, at: Int) -> Bool {
  @request(at) * billion > @rate(at) and @due(at) - @request(at) * billion < billion / 2
}

// Where a route stands in the lineup. `above` is how far its request is above what's due, and `at`
// is a plain flow's position, or a recipe's.
pub spec data Rank { priority: Int, is_plain: Bool, above: Int, at: Int }

pub spec fn Lineup.rank(self, at: Int) -> Rank {
  route = @opening.network.routes.get(at)
    else return Rank { priority: 0, is_plain: true, above: 0, at }
  Rank {
    priority: route.priority,
    is_plain: not route.is_leg(),
    above: @request(at) * billion - @due(at),
    at: if route.pace is :recipe(recipe) { recipe } else { at },
  }
}

// Of a priority's recipes, or of a stock's plain flows there, the later one has the later name.
pub spec fn Rank.is_before(self, other: Rank) -> Bool {
  if @priority != other.priority { return @priority < other.priority }
  if @is_plain != other.is_plain { return other.is_plain }
  if @above != other.above { @above > other.above } else { @at > other.at }
}

// What those among the first `count` routes that are as urgent or more ask of a stock, when the
// turn of this rank comes. Those before it have had theirs, and their requests are in `movements`.
pub spec fn Lineup.asked_in_turn(
  self,
  turn: Rank,
  stock: Int,
  movements: [Movement],
  count: Int,
) -> Int {
  if not 0 < count <= min(@opening.network.routes.size, movements.size) { return 0 }
  at = count - 1
  route = @opening.network.routes[at]
  asked = if @rank(at).is_before(turn) { movements[at].requested } else { @units(at) }
  is_counted = route.source == stock and route.priority <= turn.priority
  @asked_in_turn(turn, stock, movements, at) + if is_counted { asked } else { 0 }
}

pub spec fn has_less_urgent(routes: [Route], route: Route) -> Bool {
  any other in routes {
    other.source == route.source and other.priority > route.priority
  }
}

// The route's source is crowded in its turn.
pub spec fn Lineup.is_crowded(self, at: Int, movements: [Movement]) -> Bool {
  opaque

  network = @opening.network
  route = network.routes.get(at) else return false
  not network.stocks[route.source].may_go_negative
    and has_less_urgent(network.routes, route)
    and @asked_in_turn(@rank(at), route.source, movements, network.routes.size)
      > (@opening.last.levels.get(route.source) else 0)
}

// They're one route, or legs of one recipe.
pub spec fn move_together(routes: [Route], at: Int, other: Int) -> Bool {
  0 <= at < routes.size
    and 0 <= other < routes.size
    and (at == other or (routes[at].pace is :recipe(recipe) and routes[other].is_leg_of(recipe)))
}

pub spec fn Lineup.waits(self, at: Int, movements: [Movement]) -> Bool {
  opaque

  routes = @opening.network.routes
  @may_wait(at) and any other in 0..routes.size {
    move_together(routes, at, other) and @is_crowded(other, movements)
  }
}

// How far a route's own request has been lowered.
pub spec fn Lineup.cut(self, at: Int, movements: [Movement], productions: [Production]) -> Int {
  route = @opening.network.routes.get(at) else return 0
  @request(at) - match route.pace {
    :own(_) => movements.get(at)?.requested else 0
    :recipe(recipe) => productions.get(recipe)?.requested else 0
  }
}

// Just those that should wait have put off one unit or batch more.
pub spec fn Lineup.leads_to(self, movements: [Movement], productions: [Production]) -> Bool {
  opaque

  every at in 0..@opening.network.routes.size {
    @cut(at, movements, productions) == Int(@waits(at, movements))
  }
}

// The rest of this file only serves the proofs.

// A recipe's legs agree, each request is lowered by at most one, and what isn't requested stays
// due.
pub spec fn Lineup.allows(self, movements: [Movement], productions: [Production]) -> Bool {
  routes = @opening.network.routes
  @opening.has_batch_rates()
    and request_in_step(routes, movements, productions)
    and productions.size == @opening.network.recipes.size
    and (every at, production in productions {
      batches_unrequested(production) == @opening.batches_due(at) - production.requested * billion
    })
    and every at, movement in movements {
      0 <= @cut(at, movements, productions) <= 1
        and if routes[at].is_leg() {
          movement.still_due == 0
        } else {
          unrequested(movement) == @opening.due(at) - movement.requested * billion
        }
    }
    and @has_legs_alike()
}

pub spec fn Lineup.has_legs_alike(self) -> Bool {
  opaque

  routes = @opening.network.routes
  every at in 0..routes.size {
    every other in 0..routes.size {
      if move_together(routes, at, other) { @request(at) == @request(other) }
    }
  }
}

pub spec fn Lineup.starts_with(self, movements: [Movement], productions: [Production]) -> Bool {
  @allows(movements, productions)
    and every at in 0..movements.size { @cut(at, movements, productions) == 0 }
}

pub proof fn cut_is_in_units(
  lineup: Lineup,
  at: Int,
  movements: [Movement],
  productions: [Production],
) {
  require lineup.allows(movements, productions), 0 <= at < movements.size

  spec route = lineup.opening.network.routes[at]
  spec units = if route.is_leg() { Int(route.units) } else { 1 }
  claim movements[at].requested
    == lineup.units(at) - if lineup.cut(at, movements, productions) == 0 { 0 } else { units }
}

spec fn asks_no_more(before: [Movement], now: [Movement]) -> Bool {
  now.size == before.size and every at in 0..now.size { now[at].requested <= before[at].requested }
}

spec fn Lineup.agree_before(self, turn: Rank, before: [Movement], now: [Movement]) -> Bool {
  now.size == before.size and every at in 0..now.size {
    now[at].requested == before[at].requested or not @rank(at).is_before(turn)
  }
}

// If no request has risen, nor has the total in any turn. It's the same if no earlier one fell.
proof fn less_is_asked(
  lineup: Lineup,
  turn: Rank,
  stock: Int,
  before: [Movement],
  now: [Movement],
  count: Int,
) {
  require asks_no_more(before, now)

  spec fall =
    lineup.asked_in_turn(turn, stock, before, count) - lineup.asked_in_turn(turn, stock, now, count)
  claim fall >= 0 and (fall == 0 or not lineup.agree_before(turn, before, now))

  if count > 0 { less_is_asked(lineup, turn, stock, before, now, count - 1) }
}

pub proof fn less_is_no_more_crowded(lineup: Lineup, at: Int, before: [Movement], now: [Movement]) {
  spec routes = lineup.opening.network.routes

  require lineup.has_legs_alike(), asks_no_more(before, now)

  claim lineup.waits(at, now) == lineup.waits(at, before)
    or (lineup.waits(at, before) and not lineup.agree_before(lineup.rank(at), before, now))

  prove every other, route in routes {
    if move_together(routes, at, other) {
      lineup.is_crowded(other, now) == lineup.is_crowded(other, before)
        or (lineup.is_crowded(other, before)
          and not lineup.agree_before(lineup.rank(at), before, now))
    }
  } by {
    less_is_asked(lineup, lineup.rank(at), route.source, before, now, routes.size)
  }
}
