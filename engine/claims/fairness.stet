// The terms in which it's claimed that plain flows of equal priority share fairly. None of this is
// compiled.

import ../network { Route, are_rivals, are_rivals_together }
import ../rationing { Portion, is_credited }
import ../snapshot { Movement }
import ../units { billion }

// The routes from `first` to `end` are rivals, and no other route is one of theirs.
pub spec fn is_tier(routes: [Route], first: Int, end: Int) -> Bool {
  0 <= first < end <= routes.size
    and every at, route in routes { are_rivals(route, routes[first]) == (first <= at < end) }
}

// Each plain tier among the first `count` routes shared fairly. `before` has the period before.
pub spec fn are_tiers_fair(
  routes: [Route],
  before: [Movement],
  now: [Movement],
  count: Int,
) -> Bool {
  before.size == routes.size and now.size == routes.size and every end in 0..=count {
    every first in 0..end {
      if is_tier(routes, first, end) and not routes[first].is_leg() {
        is_fair(before[first..end], now[first..end])
      }
    }
  }
}

pub spec fn is_fair(before: [Movement], tier: [Movement]) -> Bool {
  opaque

  given = tier.sum(movement => movement.sent)
  asked = tier.sum(movement => movement.requested)
  before.size == tier.size
    and (every at in 0..tier.size { gets_its_share(before[at].credit, tier[at], given, asked) })
    and every a in 0..tier.size {
      every b in 0..tier.size { not goes_out_of_turn(tier[a], tier[b], a < b, given, asked) }
    }
}

// A flow is less than a unit from its proportion of what its tier was given, and its credit, which
// was `credit`, makes up the difference.
pub spec fn gets_its_share(credit: Int, now: Movement, given: Int, asked: Int) -> Bool {
  if given == asked { return now.sent == now.requested and now.credit == credit }

  bid = Portion { units: now.requested, credit }
  -asked < now.sent * asked - given * now.requested < asked
    and is_credited(bid, Portion { units: now.sent, credit: now.credit }, given, asked)
}

// `a` got an odd unit, while `b` was rounded down and had the better claim to it.
pub spec fn goes_out_of_turn(
  a: Movement,
  b: Movement,
  a_wins_ties: Bool,
  given: Int,
  asked: Int,
) -> Bool {
  owed_to_a = a.credit + billion
  a.sent * asked > given * a.requested
    and b.sent * asked < given * b.requested
    and (b.credit > owed_to_a or (b.credit == owed_to_a and not a_wins_ties))
}

// Every route is in a tier.
pub spec fn tier_around(routes: [Route], at: Int) -> (Int, Int) {
  opaque

  require are_rivals_together(routes), 0 <= at < routes.size
  claim result.0 <= at < result.1 and is_tier(routes, result.0, result.1)

  unfold are_rivals_together(routes)
  first = routes.find_where(route => are_rivals(route, routes[at])) else at
  last = routes.find_last_where(route => are_rivals(route, routes[at])) else at
  (first, last + 1)
}

pub proof fn is_fair_to_each(
  routes: [Route],
  before: [Movement],
  now: [Movement],
  first: Int,
  end: Int,
  at: Int,
  other: Int,
) {
  require are_rivals_together(routes), are_tiers_fair(routes, before, now, routes.size)
  require is_tier(routes, first, end), first <= at < end, 0 <= other < routes.size
  require not routes[at].is_leg()

  spec tier = now[first..end]
  spec given = tier.sum(movement => movement.sent)
  spec asked = tier.sum(movement => movement.requested)
  claim gets_its_share(before[at].credit, now[at], given, asked)
  claim if first <= other < end {
    not goes_out_of_turn(now[at], now[other], routes[at].name < routes[other].name, given, asked)
  }
}

pub proof fn one_more_tier(
  routes: [Route],
  before: [Movement],
  now: [Movement],
  first: Int,
  end: Int,
) {
  require are_tiers_fair(routes, before, now, first), is_tier(routes, first, end)
  require routes[first].is_leg() or is_fair(before[first..end], now[first..end])
  claim are_tiers_fair(routes, before, now, end)
}

// Fairness depends on nothing else in the movements.
pub proof fn stays_fair(
  routes: [Route],
  before: [Movement],
  now: [Movement],
  other_before: [Movement],
  other: [Movement],
  count: Int,
) {
  require are_tiers_fair(routes, before, now, count), count <= routes.size
  require other_before.size == routes.size, other.size == routes.size
  require every at in 0..count {
    routes[at].is_leg()
      or (other_before[at].credit == before[at].credit and is_same_share(other[at], now[at]))
  }

  claim are_tiers_fair(routes, other_before, other, count)

  prove every end in 0..=count {
    every first in 0..end {
      if is_tier(routes, first, end) and not routes[first].is_leg() {
        is_fair(other_before[first..end], other[first..end])
      }
    }
  } by {
    tier_stays_fair(
      before[first..end],
      now[first..end],
      other_before[first..end],
      other[first..end],
    )
  }
}

proof fn tier_stays_fair(
  before: [Movement],
  now: [Movement],
  other_before: [Movement],
  other: [Movement],
) {
  require is_fair(before, now),
    before.size == now.size,
    other_before.size == now.size,
    other.size == now.size
  require every at in 0..now.size {
    other_before[at].credit == before[at].credit and is_same_share(other[at], now[at])
  }

  claim is_fair(other_before, other)

  prove other.sum(movement => movement.sent) == now.sum(movement => movement.sent)
  prove other.sum(movement => movement.requested) == now.sum(movement => movement.requested)
}

spec fn is_same_share(a: Movement, b: Movement) -> Bool {
  a.requested == b.requested and a.sent == b.sent and a.credit == b.credit
}
