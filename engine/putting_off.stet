// How a unit or a batch is put off, and in what order. excess.stet and waiting.stet decide when.

part claims/putting_off_proofs

import ./assembly { lists_legs }
import ./network { Network, Route }
import ./snapshot { Movement, Production }
import ./units { Billionths, Units, parts_per_unit }
import ./claims/covering { request_in_step }

// The turn of the plain flow or the recipe at position `at`. `still_due` and `carry` are what its
// request would leave for later.
pub data Turn { is_plain: Bool, at: Size, still_due: Int, carry: Int }

// Only a request that's above its rate gets a turn.
pub fn Turn.of_flow(at: Size, movement: Movement, rate: Billionths) -> Turn? {
  if not is_above(movement.requested, rate) { return none }
  Turn { is_plain: true, at, still_due: movement.still_due, carry: movement.carry }
}

pub fn Turn.of_recipe(at: Size, production: Production, rate: Billionths) -> Turn? {
  if not is_above(production.requested, rate) { return none }
  Turn { is_plain: false, at, still_due: production.still_due, carry: production.carry }
}

fn is_above(request: Units, rate: Billionths) -> Bool { i128(request) * parts_per_unit > rate }

// Recipes go first. Then comes the request that's furthest above what's due, which leaves the least
// for later. Of two recipes, or of a stock's plain flows, the later one is less urgent, or has the
// later name.
pub fn Turn.is_before(self, other: Turn) -> Bool {
  if @is_plain != other.is_plain { return other.is_plain }
  if @still_due != other.still_due { return @still_due < other.still_due }
  if @carry != other.carry { @carry < other.carry } else { @at > other.at }
}

// What each stock would have `left` after the requests that count there. Those are the ones among
// the first `counted` routes whose priorities come before its cutoff, if it has one.
pub data Room {
  cutoffs: List<Int?>,
  left: List<i128>,
  counted: Size,
  // The levels with which the period opened.
  levels: ProofOnly<List<Int>>,
}

// No priority comes before this cutoff, so nothing counts at a stock that has it.
pub const before_all: Int? = Int.min_value()

pub fn Room.new(levels: [Int], take cutoffs: List<Int?>) -> Room {
  Room { cutoffs, left: levels.map(level => i128(level)), counted: 0, levels: proof_only(levels) }
}

// Adds the requests of the routes from `counted` to `end`.
pub fn Room.count_up_to(edit self, network: Network, end: Size, movements: [Movement]) {
  proved require @is_tally(network, movements) and @counted <= end <= network.routes.size
  claim @is_tally(network, movements) and @counted == end
  claim @cutoffs == old @cutoffs and @levels == old @levels

  for at in @counted..end {
    invariant is_left(@left, @levels, @cutoffs, network.routes, movements, at)

    route = network.routes[at]
    if @counts(route) { @left[route.source] -= movements[at].requested }
  }

  @counted = end
}

fn Room.counts(self, route: Route) -> Bool {
  proved require route.source < @cutoffs.size

  is_before_cutoff(route, @cutoffs[route.source])
}

pub fn is_before_cutoff(route: Route, cutoff: Int?) -> Bool {
  if cutoff is some(priority) { route.priority < priority } else { true }
}

// Whether this route counts at its source, and too much is requested there.
pub fn Room.is_short(self, route: Route) -> Bool {
  proved require route.source < @left.size and route.source < @cutoffs.size

  @left[route.source] < 0 and @counts(route)
}

// Whether that's so of any of a recipe's legs.
pub fn Room.is_short_for_recipe(self, network: Network, recipe: Size) -> Bool {
  proved require @has_shape(network) and recipe < network.recipes.size
  claim result == @has_short_leg(network, recipe)

  for leg in network.recipes[recipe].legs {
    if @is_short(network.routes[leg]) { return true }
  }

  false
}

// Takes a unit out of a plain flow's request, and leaves it due.
pub fn Room.put_off_unit(edit self, network: Network, at: Size, edit movements: [Movement]) {
  proved require @is_tally(network, movements) and at < @counted
  proved require movements[at].requested > 0 and movements[at].still_due < Int.max_value()
  claim @is_tally(network, movements) and @gains(old self, network.routes[at], 1)
  claim is_put_off((old movements)[at], movements[at])
  claim every other, movement in movements { other == at or movement == (old movements)[other] }

  @lower(network, at, 1, edit movements)
  movements[at].still_due += 1
}

// Takes a batch out of a recipe's request, and out of its legs', and leaves it due.
pub fn Room.put_off_batch(
  edit self,
  network: Network,
  recipe: Size,
  edit movements: [Movement],
  edit productions: [Production],
) {
  spec routes = network.routes
  proved require @is_tally(network, movements) and request_in_step(routes, movements, productions)
  proved require productions.size == network.recipes.size and recipe < productions.size
  proved require every at, route in routes {
    if route.is_leg_of(recipe) { at < @counted }
  }

  proved require productions[recipe].requested > 0 and productions[recipe].still_due < 2
  claim @is_tally(network, movements) and @follows(old self)
  claim request_in_step(routes, movements, productions)
  claim every at, movement in movements {
    asks_less(
      (old movements)[at],
      movement,
      if routes[at].is_leg_of(recipe) { routes[at].units } else { 0 },
    )
  }

  claim is_batch_put_off((old productions)[recipe], productions[recipe])
  claim every at, production in productions { at == recipe or production == (old productions)[at] }

  legs = network.recipes[recipe].legs
  proof unfold lists_legs(legs, recipe, routes)
  for done, leg in legs {
    invariant every at, movement in movements {
      is_done = routes[at].is_leg_of(recipe) and (done == legs.size or at < legs[done])
      asks_less((old movements)[at], movement, if is_done { routes[at].units } else { 0 })
    }

    @lower(network, leg, network.routes[leg].units, edit movements)
  }

  productions[recipe].requested -= 1
  productions[recipe].still_due += 1
}

fn Room.lower(edit self, network: Network, at: Size, units: Units, edit movements: [Movement]) {
  proved require @is_tally(network, movements) and at < @counted
  proved require units <= movements[at].requested
  claim @is_tally(network, movements) and @gains(old self, network.routes[at], units)
  claim every other, movement in movements {
    asks_less((old movements)[other], movement, if other == at { units } else { 0 })
  }

  movements[at].requested -= units
  proof one_asks_less(self, network, old movements, movements, at, @counted)
  route = network.routes[at]
  if @counts(route) { @left[route.source] += units }
}
