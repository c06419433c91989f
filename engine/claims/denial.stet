// Why what's denied to a plain flow or a recipe ahead of its rate stays due, if its stock has a
// less urgent outflow. None of this is compiled.

import ../assembly { batch_need }
import ../snapshot { Snapshot }
import ../units { billion }
import ./batching { are_a_batch_short, are_in_step, is_bottleneck, legs_are_short, sent_up_to }
import ./covering { Opening, has_less_urgent }
import ./rules { is_rationed, sent_from }

// A plain flow that could have waited, and didn't, found enough in its turn.
pub proof fn denied_flow_stays_due(opening: Opening, next: Snapshot, at: Int) {
  spec routes = opening.network.routes

  require has_waited(opening, next), 0 <= at < routes.size, not routes[at].is_leg()
  require has_less_urgent(routes, routes[at])

  spec now = next.movements[at]

  require now.sent < now.requested

  claim now.requested * billion <= opening.rates[at] or now.still_due > 0

  if now.requested * billion > opening.rates[at] and now.still_due == 0 {
    spared_route_fits(opening, next, at)
    denied_flow_asks_for_more(opening, next, at, routes.size)
  }
}

// So did a recipe.
pub proof fn denied_recipe_stays_due(opening: Opening, next: Snapshot, recipe: Int, leg: Int) {
  spec network = opening.network
  spec routes = network.routes

  require has_waited(opening, next), 0 <= leg < routes.size, routes[leg].is_leg_of(recipe)
  require has_less_urgent(routes, routes[leg])
  require is_bottleneck(routes[leg].source, recipe, network, opening.last.levels, next.movements)

  spec now = next.productions[recipe]

  require now.made < now.requested

  claim now.requested * billion <= opening.batch_rate(recipe) or now.still_due > 0

  unfold opening.leads_to_batches(next.productions)
  if now.requested * billion > opening.batch_rate(recipe) and now.still_due == 0 {
    spared_route_fits(opening, next, leg)
    legs_are_short(recipe, routes, next.movements, next.productions)
    denied_recipe_asks_for_more(opening, next, recipe, leg, routes.size)
  }
}

// The rest of this file only serves those proofs.

// The period's requests were put off, waited and were served by the rules.
pub spec fn has_waited(opening: Opening, next: Snapshot) -> Bool {
  opening.leads_to(next.movements)
    and opening.leads_to_batches(next.productions)
    and next.productions.size == opening.network.recipes.size
    and opening.lineup(next.movements, next.productions).leads_to(next.movements, next.productions)
    and is_rationed(opening.network, opening.last.levels, next.movements)
    and are_in_step(opening.network.routes, next.movements, next.productions)
}

// What's asked of the route's source in its turn, by the first `count` routes.
spec fn asked_in_turn_of(at: Int, opening: Opening, next: Snapshot, count: Int) -> Int {
  lineup = opening.lineup(next.movements, next.productions)
  route = opening.network.routes.get(at) else return 0
  lineup.asked_in_turn(lineup.rank(at), route.source, next.movements, count)
}

proof fn spared_route_fits(opening: Opening, next: Snapshot, at: Int) {
  spec routes = opening.network.routes
  spec lineup = opening.lineup(next.movements, next.productions)

  require has_waited(opening, next), 0 <= at < routes.size, has_less_urgent(routes, routes[at])
  require not opening.network.stocks[routes[at].source].may_go_negative
  require lineup.cut(at, next.movements, next.productions) == 0, lineup.may_wait(at)

  claim asked_in_turn_of(at, opening, next, routes.size) <= opening.last.levels[routes[at].source]

  unfold lineup.leads_to(next.movements, next.productions)
}

proof fn waiting_only_lowers(opening: Opening, next: Snapshot, at: Int) {
  require has_waited(opening, next), 0 <= at < opening.network.routes.size
  claim next.movements[at].sent
    <= next.movements[at].requested
    <= opening.lineup(next.movements, next.productions).units(at)

  unfold are_in_step(opening.network.routes, next.movements, next.productions)
}

proof fn denied_flow_asks_for_more(opening: Opening, next: Snapshot, at: Int, count: Int) {
  spec routes = opening.network.routes

  require has_waited(opening, next), 0 <= at < routes.size, 0 <= count <= routes.size
  require not routes[at].is_leg(), next.movements[at].sent < next.movements[at].requested

  claim sent_from(routes[at].source, routes, next.movements, count) + Int(at < count)
    <= asked_in_turn_of(at, opening, next, count)

  if count > 0 {
    denied_flow_asks_for_more(opening, next, at, count - 1)
    waiting_only_lowers(opening, next, count - 1)
  }
}

proof fn denied_recipe_asks_for_more(
  opening: Opening,
  next: Snapshot,
  recipe: Int,
  leg: Int,
  count: Int,
) {
  spec routes = opening.network.routes

  require has_waited(opening, next), 0 <= leg < routes.size, 0 <= count <= routes.size
  require are_a_batch_short(recipe, routes, next.movements)

  spec stock = routes[leg].source

  require routes[leg].is_leg_of(recipe)

  claim sent_up_to(routes[leg].priority, stock, routes, next.movements, count)
      + batch_need(recipe, stock, routes, count)
    <= asked_in_turn_of(leg, opening, next, count)

  if count > 0 {
    denied_recipe_asks_for_more(opening, next, recipe, leg, count - 1)
    waiting_only_lowers(opening, next, count - 1)
  }
}
