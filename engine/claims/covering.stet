// The terms in which it's claimed how requests are rounded, and put off. None of this is compiled.

part batch_covering, crowding, crowding_proofs

import ../assembly
import ../network { Network, Route }
import ../rounding { full_request }
import ../snapshot { Movement, Production, Snapshot }
import ../units { billion }
import ./rules

// All that a period's requests depend on. Each route has a rate, in billionths of a unit, and each
// recipe has one in billionths of a batch.
pub spec data Opening { network: Network, last: Snapshot, rates: List<Int>, batch_rates: List<Int> }

pub spec fn Opening.is_sound(self) -> Bool {
  rules.is_sound(@network, @last)
    and @rates.size == @network.routes.size
    and every rate in @rates { rate >= 0 }
}

// The rates of those among the first `count` routes that leave a stock with this priority, or a
// more urgent one.
pub spec fn Opening.demand(self, stock: Int, priority: Int, count: Int) -> Int {
  if not 0 < count <= min(@network.routes.size, @rates.size) { return 0 }
  route = @network.routes[count - 1]
  last = if route.source == stock and route.priority <= priority { @rates[count - 1] } else { 0 }
  @demand(stock, priority, count - 1) + last
}

// The most demand that a stock covers.
pub spec fn Opening.limit(self, stock: Int) -> Int {
  (@last.levels.get(stock) else 0) * billion + billion / 1_000_000
}

pub spec fn Opening.covers(self, at: Int) -> Bool {
  route = @network.routes.get(at) else return false
  not @network.stocks[route.source].may_go_negative
    and @demand(route.source, route.priority, @network.routes.size) <= @limit(route.source)
}

// What the covered ones among the first `count` routes ask of a stock.
pub spec fn Opening.covered_requests(self, stock: Int, movements: [Movement], count: Int) -> Int {
  claim result >= 0

  if not 0 < count <= min(@network.routes.size, movements.size) { return 0 }
  at = count - 1
  is_counted = @network.routes[at].source == stock and @covers(at)
  @covered_requests(stock, movements, at) + if is_counted { movements[at].requested } else { 0 }
}

// What a flow's rates so far exceed its requests by, in billionths.
pub spec fn unrequested(movement: Movement) -> Int {
  movement.still_due * billion + movement.carry - billion / 2
}

pub spec fn Opening.due(self, at: Int) -> Int {
  unrequested(@last.movements.get(at) else Movement {}) + (@rates.get(at) else 0)
}

// What a plain flow requests if nothing is put off.
pub spec fn Opening.wanted(self, at: Int) -> Int { full_request(@due(at), @rates.get(at) else 0) }

pub spec fn Opening.may_put_off(self, at: Int) -> Bool {
  @covers(at)
    and not @network.routes[at].is_leg()
    and @wanted(at) * billion > (@rates.get(at) else 0)
}

// Of a stock's plain flows, a later one is less urgent, or has a later name.
pub spec fn Opening.is_ahead(self, at: Int, other: Int) -> Bool {
  above = @wanted(at) * billion - @due(at)
  other_above = @wanted(other) * billion - @due(other)
  above > other_above or (above == other_above and at > other)
}

// Each plain flow requests what it wants, less any unit that's put off, and the rest stays due.
// Of the covered ones, just the excess is put off, in the right order. Another's unit may wait.
pub spec fn Opening.leads_to(self, movements: [Movement]) -> Bool {
  routes = @network.routes
  @is_sound()
    and movements.size == routes.size
    and (every at, movement in movements {
      source = routes[at].source
      if routes[at].is_leg() {
        movement.still_due == 0
      } else {
        unrequested(movement) == @due(at) - movement.requested * billion
          and (movement.requested == @wanted(at)
            or (movement.requested == @wanted(at) - 1
              and @wanted(at) * billion > @rates[at]
              and (not @covers(at)
                or @covered_requests(source, movements, routes.size) == @last.levels[source])))
      }
    })
    and (every at, stock in @network.stocks {
      stock.may_go_negative or @covered_requests(at, movements, routes.size) <= @last.levels[at]
    })
    and every at in 0..routes.size {
      every other in 0..routes.size {
        is_spared = @may_put_off(other) and movements[other].requested == @wanted(other)
        if movements[at].requested < @wanted(at)
            and @may_put_off(at)
            and routes[other].source == routes[at].source
            and is_spared {
          @is_ahead(at, other)
        }
      }
    }
}

// Requests that fit are sent in full.
pub proof fn covered_route_is_served(opening: Opening, movements: [Movement], at: Int) {
  require opening.leads_to(movements), opening.covers(at), not opening.network.routes[at].is_leg()
  require rules.is_rationed(opening.network, opening.last.levels, movements)
  claim movements[at].sent == movements[at].requested

  routes = opening.network.routes
  if movements[at].sent < movements[at].requested {
    // The less urgent routes would get nothing, and the rest are covered, so the stock would have
    // given out less than its covered requests, and not run out.
    less_is_sent(opening, movements, at, routes.size)
  }
}

// The rest of this file only serves the proofs.

proof fn less_is_sent(opening: Opening, movements: [Movement], short: Int, count: Int) {
  spec routes = opening.network.routes

  require movements.size == routes.size, 0 <= short < routes.size, 0 <= count <= routes.size

  spec stock = routes[short].source

  require opening.covers(short), movements[short].sent < movements[short].requested
  require every at, movement in movements {
    movement.sent <= movement.requested
      and (routes[at].source != stock or opening.covers(at) or movement.sent == 0)
  }

  claim rules.sent_from(stock, routes, movements, count) + Int(short < count)
    <= opening.covered_requests(stock, movements, count)

  if count > 0 { less_is_sent(opening, movements, short, count - 1) }
}

pub proof fn demand_grows(
  opening: Opening,
  stock: Int,
  low: Int,
  high: Int,
  fewer: Int,
  count: Int,
) {
  require opening.is_sound(), low <= high, 0 <= fewer <= count <= opening.rates.size
  claim opening.demand(stock, low, fewer) <= opening.demand(stock, high, count)

  if count > 0 {
    demand_grows(opening, stock, low, high, min(fewer, count - 1), count - 1)
  }
}

// There are always enough units to put off, since covered requests fit once they're rounded down.
pub proof fn rounded_down_fits(opening: Opening, stock: Int, movements: [Movement], count: Int) {
  spec routes = opening.network.routes

  require opening.is_sound(), movements.size == routes.size, 0 <= count <= routes.size
  require 0 <= stock < opening.last.levels.size, opening.last.levels[stock] >= 0
  require are_rounded_down(opening, stock, movements)

  claim opening.covered_requests(stock, movements, count) <= opening.last.levels[stock]

  if count > 0 {
    rounded_down_fits(opening, stock, movements, count - 1)
    priority = routes[count - 1].priority
    within_demand(opening, stock, priority, movements, count)
  }
}

spec fn are_rounded_down(opening: Opening, stock: Int, movements: [Movement]) -> Bool {
  opening.is_sound() and movements.size == opening.rates.size and every at, movement in movements {
    if opening.network.routes[at].source == stock and opening.covers(at) {
      movement.requested * billion <= opening.rates[at]
    }
  }
}

proof fn within_demand(
  opening: Opening,
  stock: Int,
  priority: Int,
  movements: [Movement],
  count: Int,
) {
  require are_rounded_down(opening, stock, movements), 0 <= count <= movements.size
  require every at in 0..count { opening.network.routes[at].priority <= priority }
  claim opening.covered_requests(stock, movements, count) * billion
    <= opening.demand(stock, priority, count)

  if count > 0 {
    within_demand(opening, stock, priority, movements, count - 1)
  }
}

// Rounding depends on nothing else in the movements.
pub proof fn stays_rounded(opening: Opening, a: [Movement], b: [Movement]) {
  require opening.leads_to(a), a.size == b.size
  require every at in 0..a.size {
    a[at].requested == b[at].requested and unrequested(a[at]) == unrequested(b[at])
  }

  claim opening.leads_to(b)
}
