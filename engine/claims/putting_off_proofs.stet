// What holds of a room, and why. None of this is compiled.

part of putting_off

pub spec fn asks_less(asked: Movement, now: Movement, units: Int) -> Bool {
  now.requested == asked.requested - units and now == Movement { ..asked, requested: now.requested }
}

pub spec fn is_put_off(asked: Movement, now: Movement) -> Bool {
  now.requested == asked.requested - 1
    and now.still_due == asked.still_due + 1
    and now == Movement { ..asked, requested: now.requested, still_due: now.still_due }
}

pub spec fn is_batch_put_off(asked: Production, now: Production) -> Bool {
  now.requested == asked.requested - 1
    and now.still_due == asked.still_due + 1
    and now.carry == asked.carry
    and now.made == asked.made
}

// What those among the first `count` routes that come before a cutoff ask of a stock.
pub spec fn requested_of(
  stock: Int,
  cutoff: Int?,
  routes: [Route],
  movements: [Movement],
  count: Int,
) -> Int {
  claim 0 <= result <= max(count, 0) * (1 << 63)

  if not 0 < count <= min(routes.size, movements.size) { return 0 }
  at = count - 1
  is_counted = routes[at].source == stock and is_before_cutoff(routes[at], cutoff)
  requested_of(stock, cutoff, routes, movements, at)
    + if is_counted { movements[at].requested } else { 0 }
}

spec fn is_left(
  left: [i128],
  levels: [Int],
  cutoffs: [Int?],
  routes: [Route],
  movements: [Movement],
  count: Int,
) -> Bool {
  levels.size == left.size and cutoffs.size == left.size and every stock, units in left {
    units == levels[stock] - requested_of(stock, cutoffs[stock], routes, movements, count)
  }
}

pub spec fn Room.has_shape(self, network: Network) -> Bool {
  @left.size == network.stocks.size and @cutoffs.size == network.stocks.size
}

// The room agrees with these requests.
pub spec fn Room.is_tally(self, network: Network, movements: [Movement]) -> Bool {
  @has_shape(network)
    and @counted <= movements.size == network.routes.size
    and is_left(@left, @levels, @cutoffs, network.routes, movements, @counted)
}

pub spec fn Room.has_short_leg(self, network: Network, recipe: Int) -> Bool {
  @has_shape(network)
    and any route in network.routes { route.is_leg_of(recipe) and @is_short(route) }
}

// It counts the same routes as `before` does, and no stock has less left.
pub spec fn Room.follows(self, before: Room) -> Bool {
  @cutoffs == before.cutoffs
    and @levels == before.levels
    and @counted == before.counted
    and @left.size == before.left.size
    and every stock, units in @left { units >= before.left[stock] }
}

// Only this route's source has more left, by at most `most`.
pub spec fn Room.gains(self, before: Room, route: Route, most: Int) -> Bool {
  @follows(before) and every stock, units in @left {
    units <= before.left[stock] + if stock == route.source { most } else { 0 }
  }
}

// Changing route `at`'s request changes its own source's total alone.
proof fn one_asks_less(
  room: Room,
  network: Network,
  before: [Movement],
  now: [Movement],
  at: Int,
  count: Int,
) {
  spec routes = network.routes

  require before.size == routes.size, now.size == routes.size, 0 <= at < routes.size
  require 0 <= count <= routes.size
  require every other in 0..routes.size {
    other == at or now[other].requested == before[other].requested
  }

  claim every stock, cutoff in room.cutoffs {
    requested_of(stock, cutoff, routes, before, count)
        - requested_of(stock, cutoff, routes, now, count)
      == if at < count and routes[at].source == stock and is_before_cutoff(routes[at], cutoff) {
        before[at].requested - now[at].requested
      } else {
        0
      }
  }

  if count > 0 { one_asks_less(room, network, before, now, at, count - 1) }
}
