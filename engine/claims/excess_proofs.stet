// What holds while batches and units are put off, and why. None of this is compiled.

part of excess

spec fn differs_in_request(asked: Movement, now: Movement) -> Bool {
  now == Movement { ..asked, requested: now.requested }
}

spec fn only_legs_differ(routes: [Route], asked: [Movement], now: [Movement]) -> Bool {
  asked.size == routes.size and now.size == routes.size and every at, route in routes {
    differs_in_request(asked[at], now[at]) and (route.is_leg() or now[at] == asked[at])
  }
}

spec fn may_follow(asked: Production, now: Production) -> Bool {
  now == asked or is_batch_put_off(asked, now)
}

// Just the covered routes come before their sources' cutoffs.
spec fn are_cutoffs(opening: Opening, cutoffs: [Int?]) -> Bool {
  network = opening.network
  cutoffs.size == network.stocks.size and every at, route in network.routes {
    opening.covers(at) == is_before_cutoff(route, cutoffs[route.source])
  }
}

// The room has counted all the covered routes.
spec fn is_tally(opening: Opening, room: Room, movements: [Movement]) -> Bool {
  opening.is_sound()
    and room.is_tally(opening.network, movements)
    and room.levels == opening.last.levels
    and room.counted == movements.size
    and are_cutoffs(opening, room.cutoffs)
}

proof fn covered_are_counted(opening: Opening, room: Room, movements: [Movement], count: Int) {
  require is_tally(opening, room, movements), 0 <= count <= movements.size
  claim every stock, cutoff in room.cutoffs {
    putting_off.requested_of(stock, cutoff, opening.network.routes, movements, count)
      == opening.covered_requests(stock, movements, count)
  }

  if count > 0 { covered_are_counted(opening, room, movements, count - 1) }
}

// Where any excess remains, no covered leg asks for more than its rate.
spec fn are_legs_done(opening: Opening, room: Room, movements: [Movement]) -> Bool {
  is_tally(opening, room, movements) and every at, route in opening.network.routes {
    if route.is_leg() and opening.covers(at) and room.left[route.source] < 0 {
      movements[at].requested * billion <= opening.rates[at]
    }
  }
}

spec fn recipes_of(turns: [Turn]) -> [Size] { turns.map(turn => turn.at) }

spec fn are_turns(opening: Opening, turns: [Size]) -> Bool {
  opaque

  count = opening.network.recipes.size
  (every recipe in turns { recipe < count and opening.may_put_off_batch(recipe) })
    and (every recipe in 0..count {
      if opening.may_put_off_batch(recipe) {
        any other in turns { other == recipe }
      }
    })
    and every later in 0..turns.size {
      every turn in 0..later { opening.goes_first(turns[turn], turns[later]) }
    }
}

// The recipe is among the first `count` of `turns`.
spec fn has_had_turn(opening: Opening, turns: [Size], count: Int, recipe: Int) -> Bool {
  opaque

  opening.may_put_off_batch(recipe)
    and if turns.get(count) is some(next) { opening.goes_first(recipe, next) } else { true }
}

spec fn have_had_turns(
  opening: Opening,
  turns: [Size],
  count: Int,
  asked: [Production],
  now: [Production],
  room: Room,
) -> Bool {
  opaque

  now.size == asked.size and every at, production in now {
    if not has_had_turn(opening, turns, count, at) {
      production == asked[at]
    } else if opening.meets_excess(at, now) {
      is_batch_put_off(asked[at], production)
    } else {
      production == asked[at] and not room.has_short_leg(opening.network, at)
    }
  }
}

proof fn one_more_has_had_turn(opening: Opening, turns: [Size], turn: Int, recipe: Int) {
  require are_turns(opening, turns),
    0 <= turn < turns.size,
    0 <= recipe < opening.network.recipes.size
  claim has_had_turn(opening, turns, turn + 1, recipe)
    == (has_had_turn(opening, turns, turn, recipe) or recipe == turns[turn])
  claim if has_had_turn(opening, turns, turn + 1, recipe) {
    not opening.goes_first(turns[turn], recipe)
  }

  claim not has_had_turn(opening, turns, turn, turns[turn])
}

proof fn no_turn_is_taken(opening: Opening, turns: [Size], asked: [Production], room: Room) {
  require are_turns(opening, turns), opening.wants(asked)
  claim have_had_turns(opening, turns, 0, asked, asked, room)
}

proof fn next_turn(
  opening: Opening,
  turns: [Size],
  turn: Int,
  asked: [Production],
  now: [Production],
  room: Room,
) {
  require are_turns(opening, turns), 0 <= turn < turns.size, opening.wants(asked)
  require have_had_turns(opening, turns, turn, asked, now, room), opening.has_batch_rates()

  spec recipe = turns[turn]
  claim now.size == asked.size and recipe < now.size
  claim now[recipe].requested > 0 and now[recipe].still_due < 2
  claim every at, production in now {
    opening.goes_first(at, recipe) or production.requested == opening.batches_wanted(at)
  }
}

proof fn excess_is_tallied(
  opening: Opening,
  recipe: Int,
  room: Room,
  movements: [Movement],
  productions: [Production],
) {
  require is_tally(opening, room, movements), opening.wants_units(movements)
  require productions.size == opening.network.recipes.size
  require request_in_step(opening.network.routes, movements, productions)
  require every at, production in productions {
    opening.goes_first(at, recipe) or production.requested == opening.batches_wanted(at)
  }

  claim opening.meets_excess(recipe, productions) == room.has_short_leg(opening.network, recipe)

  covered_are_counted(opening, room, movements, movements.size)
  prove every stock in 0..room.left.size {
    opening.covered_in_turn(recipe, stock, productions, movements.size)
      == opening.covered_requests(stock, movements, movements.size)
  }
}

proof fn turn_is_taken(
  opening: Opening,
  turns: [Size],
  turn: Int,
  asked: [Production],
  before: [Production],
  now: [Production],
  room_before: Room,
  room: Room,
) {
  require are_turns(opening, turns), 0 <= turn < turns.size
  require have_had_turns(opening, turns, turn, asked, before, room_before)
  require room.follows(room_before)

  spec recipe = turns[turn]

  require now.size == before.size, recipe < now.size, now.size == opening.network.recipes.size
  require every at, production in now { at == recipe or production == before[at] }
  require if opening.meets_excess(recipe, before) {
    is_batch_put_off(before[recipe], now[recipe])
  } else {
    now[recipe] == before[recipe] and not room_before.has_short_leg(opening.network, recipe)
  }

  claim have_had_turns(opening, turns, turn + 1, asked, now, room)

  prove every at in 0..now.size {
    is_done = has_had_turn(opening, turns, turn + 1, at)
    is_done == (has_had_turn(opening, turns, turn, at) or at == recipe)
      and (not is_done or opening.meets_excess(at, now) == opening.meets_excess(at, before))
  } by {
    one_more_has_had_turn(opening, turns, turn, at)
    if has_had_turn(opening, turns, turn + 1, at) {
      covering.later_turns_are_ignored(opening, at, before, now)
    }
  }
}

proof fn turns_are_over(
  opening: Opening,
  turns: [Size],
  asked: [Production],
  now: [Production],
  room: Room,
  movements: [Movement],
) {
  require opening.has_batch_rates(), opening.wants(asked), is_tally(opening, room, movements)
  require have_had_turns(opening, turns, turns.size, asked, now, room)
  require request_in_step(opening.network.routes, movements, now)
  claim now.size == asked.size and every at, production in now { may_follow(asked[at], production) }
  claim opening.leads_to_batches(now) and opening.no_batch_waits(now)
  claim are_legs_done(opening, room, movements)

  prove every at, route in opening.network.routes {
    if route.is_leg() and opening.covers(at) and room.left[route.source] < 0 {
      movements[at].requested * billion <= opening.rates[at]
    }
  } by {
    if route.pace is :recipe(recipe) {
      covering.leg_is_within_its_rate(
        now[recipe].requested,
        opening.batch_rates[recipe],
        covering.is_overdue(recipe, opening.last),
        route.units,
      )
    }
  }
}

spec fn flow_turn(at: Int, movements: [Movement]) -> Turn {
  require 0 <= at < movements.size, at <= Size.max_items()

  Turn { is_plain: true, at, still_due: movements[at].still_due, carry: movements[at].carry }
}

// These plain flows may put a unit off, and are in order.
spec fn are_flow_turns(opening: Opening, turns: [Turn]) -> Bool {
  opaque

  (every turn in turns { opening.may_put_off(turn.at) }) and every later in 0..turns.size {
    every earlier in 0..later { opening.is_ahead(turns[earlier].at, turns[later].at) }
  }
}

// The flows whose turns are from `done` on still ask what they did, and any other that could put a
// unit off has no excess left. A unit was only put off for an excess, and ahead of those spared.
spec fn are_pending(
  opening: Opening,
  turns: [Turn],
  done: Int,
  asked: [Movement],
  now: [Movement],
  room: Room,
) -> Bool {
  opaque

  routes = opening.network.routes
  done >= 0
    and asked.size == routes.size
    and now.size == routes.size
    and room.has_shape(opening.network)
    and (every later in done..turns.size {
      turns[later].at < routes.size and now[turns[later].at] == asked[turns[later].at]
    })
    and (every at, route in routes {
      if now[at] != asked[at] {
        is_put_off(asked[at], now[at]) and opening.may_put_off(at) and room.left[route.source] <= 0
      } else if opening.may_put_off(at) and room.left[route.source] < 0 {
        any later in done..turns.size { turns[later].at == at }
      } else {
        true
      }
    })
    and every at in 0..routes.size {
      every other in 0..routes.size {
        is_spared = opening.may_put_off(other) and now[other] == asked[other]
        if now[at] != asked[at] and routes[other].source == routes[at].source and is_spared {
          opening.is_ahead(at, other)
        }
      }
    }
}

proof fn flow_turn_starts(
  opening: Opening,
  turns: [Turn],
  done: Int,
  asked: [Movement],
  now: [Movement],
  room: Room,
) {
  require are_flow_turns(opening, turns), 0 <= done < turns.size
  require opening.is_sound(), opening.wants_units(asked)
  require are_pending(opening, turns, done, asked, now, room)

  spec at = turns[done].at
  claim at < now.size and now[at].requested > 0 and now[at].still_due < Int.max_value()
}

proof fn flow_turn_ends(
  opening: Opening,
  turns: [Turn],
  done: Int,
  asked: [Movement],
  before: [Movement],
  now: [Movement],
  room_before: Room,
  room: Room,
) {
  spec routes = opening.network.routes

  require are_flow_turns(opening, turns), 0 <= done < turns.size
  require are_pending(opening, turns, done, asked, before, room_before)
  require is_tally(opening, room_before, before), now.size == before.size

  spec at = turns[done].at

  require at < now.size, every other, movement in now { other == at or movement == before[other] }
  require if room_before.is_short(routes[at]) {
    is_put_off(before[at], now[at]) and room.gains(room_before, routes[at], 1)
  } else {
    now[at] == before[at] and room.gains(room_before, routes[at], 0)
  }

  claim are_pending(opening, turns, done + 1, asked, now, room)
}

proof fn no_excess_remains(
  opening: Opening,
  turns: [Turn],
  asked: [Movement],
  now: [Movement],
  first_room: Room,
  room: Room,
) {
  require opening.wants_units(asked), are_legs_done(opening, first_room, asked)
  require is_tally(opening, room, now), room.follows(first_room)
  require are_pending(opening, turns, turns.size, asked, now, room)
  claim opening.leads_to(now)
  claim every at, movement in now {
    movement == asked[at] or (is_put_off(asked[at], movement) and opening.may_put_off(at))
  }

  covered_are_counted(opening, room, now, now.size)

  // A stock that had any would have had all its requests rounded down.
  prove every at, stock in opening.network.stocks {
    stock.may_go_negative or room.left[at] >= 0
  } by {
    if not stock.may_go_negative and room.left[at] < 0 {
      covering.rounded_down_fits(opening, at, now, now.size)
    }
  }
}
