// Takes a definition's recipes apart, so that their legs are listed with the plain flows.

import ../definition { Definition, Flow, Leg, Recipe, Term }

// A plain flow or a leg, as it was declared.
pub data Transfer {
  name: Text,
  source: Text,
  target: Text,
  // A leg has no rate. It has the name and the priority of its recipe, and its units in a batch.
  rate: List<Term> = [],
  recipe: Text? = none,
  units: Int = 1,
  priority: Int,
  delay: Int = 0,
  under_way: List<Int> = [],
}

// A recipe without its legs.
pub data Header { name: Text, rate: List<Term>, priority: Int, has_legs: Bool }

pub fn list_transfers(definition: Definition) -> List<Transfer> {
  claim identical(result, transfers_of(definition))

  plain = definition.flows.map(flow => {
    Flow { name, source, target, rate, priority, delay, under_way } = flow
    Transfer { name, source, target, rate, priority, delay, under_way }
  })

  plain + definition.recipes.flat_map(recipe => list_legs(recipe))
}

fn list_legs(recipe: Recipe) -> List<Transfer> {
  claim identical(result, legs_of(recipe))

  priority = recipe.priority
  recipe.legs.map(leg => {
    Leg { name, source, target, units, delay, under_way } = leg
    Transfer { name, source, target, recipe: recipe.name, units, priority, delay, under_way }
  })
}

pub fn list_headers(definition: Definition) -> List<Header> {
  claim identical(result, headers_of(definition))

  definition.recipes.map(recipe => {
    Recipe { name, rate, priority, legs } = recipe
    Header { name, rate, priority, has_legs: not legs.is_empty() }
  })
}

// The rest of this file is only for claims.

pub spec fn transfers_of(definition: Definition) -> [Transfer] {
  opaque

  definition.flows.map(flow => as_plain(flow))
    + definition.recipes.flat_map(recipe => legs_of(recipe))
}

pub spec fn legs_of(recipe: Recipe) -> [Transfer] { recipe.legs.map(leg => as_leg(leg, recipe)) }

pub spec fn as_plain(flow: Flow) -> Transfer {
  Transfer {
    name: flow.name,
    source: flow.source,
    target: flow.target,
    rate: flow.rate,
    priority: flow.priority,
    delay: flow.delay,
    under_way: flow.under_way,
  }
}

pub spec fn as_leg(leg: Leg, recipe: Recipe) -> Transfer {
  Transfer {
    name: leg.name,
    source: leg.source,
    target: leg.target,
    recipe: recipe.name,
    units: leg.units,
    priority: recipe.priority,
    delay: leg.delay,
    under_way: leg.under_way,
  }
}

pub spec fn headers_of(definition: Definition) -> [Header] {
  definition.recipes.map(recipe => header_of(recipe))
}

pub spec fn header_of(recipe: Recipe) -> Header {
  Header {
    name: recipe.name,
    rate: recipe.rate,
    priority: recipe.priority,
    has_legs: recipe.legs.size > 0,
  }
}
