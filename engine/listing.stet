// Takes a definition's recipes apart, so that their legs are listed with the plain flows.

import ../definition { Definition, Flow, Leg, Recipe, Term }

// A plain flow or a leg, as it was declared.
pub data Transfer {
  name: Text,
  source: Text,
  target: Text,
  // A leg has no rate. It has the name and the priority of its recipe, and its units in a batch.
  rate: List<Term> = [],
  recipe: Text? = none,
  units: Int = 1,
  priority: Int,
  delay: Int = 0,
  under_way: List<Int> = [],
  shift: Text? = none,
} where recipe is none or rate.size == 0

// A recipe without its legs.
pub data Header { name: Text, rate: List<Term>, priority: Int, has_legs: Bool }

pub fn list_transfers(definition: Definition) -> List<Transfer> {
  claim identical(result, transfers_of(definition))

  plain = definition.flows.map(flow => {
    Flow { name, source, target, rate, priority, delay, under_way, shift } = flow
    Transfer { name, source, target, rate, priority, delay, under_way, shift }
  })

  plain + definition.recipes.flat_map(recipe => list_legs(recipe))
}

fn list_legs(recipe: Recipe) -> List<Transfer> {
  claim identical(result, legs_of(recipe))

  priority = recipe.priority
  recipe.legs.map(leg => {
    Leg { name, source, target, units, delay, under_way, shift } = leg
    Transfer { name, source, target, recipe: recipe.name, units, priority, delay, under_way, shift }
  })
}

pub fn list_headers(definition: Definition) -> List<Header> {
  claim identical(result, headers_of(definition))

  definition.recipes.map(recipe => {
    Recipe { name, rate, priority, legs } = recipe
    Header { name, rate, priority, has_legs: not legs.is_empty() }
  })
}

// The rest of this file is only for claims.

pub spec fn transfers_of(definition: Definition) -> [Transfer] {
  opaque

  definition.flows.map(flow => as_plain(flow)) + all_legs(definition.recipes)
}

pub spec fn Transfer.is_plain(self) -> Bool { @recipe is none }

spec fn all_legs(recipes: [Recipe]) -> [Transfer] { recipes.flat_map(recipe => legs_of(recipe)) }

pub spec fn legs_of(recipe: Recipe) -> [Transfer] { recipe.legs.map(leg => as_leg(leg, recipe)) }

pub spec fn as_plain(flow: Flow) -> Transfer {
  Transfer {
    name: flow.name,
    source: flow.source,
    target: flow.target,
    rate: flow.rate,
    priority: flow.priority,
    delay: flow.delay,
    under_way: flow.under_way,
    shift: flow.shift,
  }
}

pub spec fn as_leg(leg: Leg, recipe: Recipe) -> Transfer {
  Transfer {
    name: leg.name,
    source: leg.source,
    target: leg.target,
    recipe: recipe.name,
    units: leg.units,
    priority: recipe.priority,
    delay: leg.delay,
    under_way: leg.under_way,
    shift: leg.shift,
  }
}

pub spec fn headers_of(definition: Definition) -> [Header] {
  definition.recipes.map(recipe => header_of(recipe))
}

pub spec fn header_of(recipe: Recipe) -> Header {
  Header {
    name: recipe.name,
    rate: recipe.rate,
    priority: recipe.priority,
    has_legs: recipe.legs.size > 0,
  }
}

// `b` is `a` with its flows in another order, its recipes in the order of `shuffled`, and then each
// recipe's legs in another order.
pub spec fn is_reordered(a: Definition, b: Definition, shuffled: [Recipe]) -> Bool {
  identical(b, Definition { ..a, flows: b.flows, recipes: b.recipes })
    and is_permutation(a.flows, b.flows)
    and is_permutation(a.recipes, shuffled)
    and have_legs_reordered(shuffled, b.recipes)
}

pub spec fn have_legs_reordered(a: [Recipe], b: [Recipe]) -> Bool {
  opaque

  a.size == b.size and every at, recipe in b {
    identical(recipe, Recipe { ..a[at], legs: recipe.legs })
      and is_permutation(a[at].legs, recipe.legs)
  }
}

// Each leg has its recipe's priority, and a recipe's legs are all there.
pub spec fn are_linked(flows: [Transfer], headers: [Header]) -> Bool {
  opaque

  (every flow in flows {
    if flow.recipe is some(name) {
      any header in headers { header.name == name and header.priority == flow.priority }
    }
  })
    and every header in headers {
      if header.has_legs {
        any flow in flows { flow.recipe == header.name }
      }
    }
}

// Returns where a declared leg is listed.
pub spec fn position_of_leg(definition: Definition, recipe: Int, leg: Int) -> Int {
  opaque

  require 0 <= recipe < definition.recipes.size, 0 <= leg < definition.recipes[recipe].legs.size
  claim 0 <= result < transfers_of(definition).size
  claim identical(
    transfers_of(definition)[result],
    as_leg(definition.recipes[recipe].legs[leg], definition.recipes[recipe]),
  )

  unfold transfers_of(definition)
  leg_is_listed(definition.recipes, recipe, leg)
  definition.flows.size + all_legs(definition.recipes[..recipe]).size + leg
}

proof fn leg_is_listed(recipes: [Recipe], recipe: Int, leg: Int) {
  require 0 <= recipe < recipes.size, 0 <= leg < recipes[recipe].legs.size

  spec at = all_legs(recipes[..recipe]).size + leg
  claim at < all_legs(recipes).size
  claim identical(all_legs(recipes)[at], as_leg(recipes[recipe].legs[leg], recipes[recipe]))
}

proof fn legs_around(recipes: [Recipe], at: Int) {
  require 0 <= at < recipes.size
  claim identical(
    all_legs(recipes),
    all_legs(recipes[..at]) + legs_of(recipes[at]) + all_legs(recipes[at + 1..]),
  )
}

pub proof fn lists_are_linked(definition: Definition, flows: [Transfer], headers: [Header]) {
  require is_permutation(flows, transfers_of(definition))
  require is_permutation(headers, headers_of(definition))
  claim are_linked(flows, headers)

  prove every flow in transfers_of(definition) {
    if flow.recipe is some(name) {
      any header in headers_of(definition) {
        header.name == name and header.priority == flow.priority
      }
    }
  }

  prove every at, header in headers_of(definition) {
    if header.has_legs {
      any flow in transfers_of(definition) { flow.recipe == header.name }
    }
  } by {
    prove transfers_of(definition)[position_of_leg(definition, at, 0)].recipe == header.name
  }
}

pub proof fn lists_are_reordered(a: Definition, b: Definition, shuffled: [Recipe]) {
  require is_reordered(a, b, shuffled)
  claim is_permutation(transfers_of(a), transfers_of(b))
  claim is_permutation(headers_of(a), headers_of(b))

  recipe_order_moves_legs(a.recipes, shuffled)
  leg_order_moves_legs(shuffled, b.recipes)
}

proof fn leg_order_moves_legs(a: [Recipe], b: [Recipe]) {
  require have_legs_reordered(a, b)
  claim is_permutation(all_legs(a), all_legs(b))
  claim identical(a.map(recipe => header_of(recipe)), b.map(recipe => header_of(recipe)))

  prove every at in 0..a.size { is_permutation(legs_of(a[at]), legs_of(b[at])) } by {
    permutation_map(a[at].legs, b[at].legs, leg => as_leg(leg, a[at]))
    prove identical(b[at].legs.map(leg => as_leg(leg, a[at])), legs_of(b[at]))
  }

  permutation_flat_map(a, b, recipe => legs_of(recipe))
}

proof fn recipe_order_moves_legs(a: [Recipe], b: [Recipe]) {
  require is_permutation(a, b)
  decreases a.size
  claim is_permutation(all_legs(a), all_legs(b))

  // Take the first of `a` out of both.
  permutation_has_same_items(a, b)
  if a.size > 0 and b.find_where(recipe => identical(recipe, a[0])) is some(at) {
    recipe_order_moves_legs(a.without(0), b.without(at))
    legs_without(a, 0)
  }
}

proof fn legs_without(recipes: [Recipe], at: Int) {
  require 0 <= at < recipes.size
  claim is_permutation(all_legs(recipes), legs_of(recipes[at]) + all_legs(recipes.without(at)))
}

// What a batch of the recipe with this name takes from a stock.
pub spec fn need_in(flows: [Transfer], recipe: Str, stock: Str) -> Int {
  flows.sum(flow => if flow.recipe == recipe and flow.source == stock { flow.units } else { 0 })
}

pub spec fn declared_need(recipe: Recipe, stock: Str) -> Int {
  recipe.legs.sum(leg => if leg.source == stock { leg.units } else { 0 })
}

pub proof fn need_is_as_declared(definition: Definition, flows: [Transfer], at: Int, stock: Str) {
  spec recipes = definition.recipes

  require is_permutation(flows, transfers_of(definition)), 0 <= at < recipes.size
  require recipes.all_distinct(recipe => recipe.name)

  spec name = recipes[at].name
  claim need_in(flows, name, stock) == declared_need(recipes[at], stock)

  prove need_in(flows, name, stock) == need_in(transfers_of(definition), name, stock)

  prove need_in(legs_of(recipes[at]), name, stock) == declared_need(recipes[at], stock)
  legs_around(recipes, at)
  others_need_nothing(recipes[..at], name, stock)
  others_need_nothing(recipes[at + 1..], name, stock)
}

proof fn others_need_nothing(others: [Recipe], name: Str, stock: Str) {
  require every other in others { other.name != name }
  claim need_in(all_legs(others), name, stock) == 0
}
