// Checks recipes, and works out what a batch of each takes.

import ../definition { Problem, Stock }
import ./formula { Formula }
import ./listing { Header }
import ./names { Names }
import ./network { Route }
import ./claims/validity { is_recipe, is_recipe_fault, reads }

// What a batch takes from a stock, over all the legs that draw on it.
pub data Need { stock: Size, units: i128 } where units >= 1

// A checked recipe.
pub data Assembly {
  name: Text,
  rate: Formula,
  priority: Int,
  // The positions of its routes.
  legs: List<Size>,
  // One for each protected source, in the order of their names.
  needs: List<Need>,
}

pub fn assemble(
  headers: [Header],
  routes: [Route],
  stocks: [Stock],
  names: Names,
) -> List<Assembly> {
  proved require are_in_order(routes, stocks) and belong_to(routes, headers)
  claim if succeeds {
    result.size == headers.size and every at, recipe in result {
      recipe.is_built_from(headers[at], names) and recipe.is_joined(at, routes, stocks)
    }
  }

  claim succeeds == every header in headers {
    is_recipe(header) and every term in header.rate { names.has(term) }
  }

  claim if fails problem {
    any header in headers {
      is_recipe_fault(header, problem)
        or (names.lacks(problem) and any term in header.rate { reads(term, problem) })
    }
  }

  legs = legs_by_recipe(routes, headers.size)
  var recipes = List<Assembly>()
  for at, header in headers {
    invariant recipes.size == at and every i, recipe in recipes {
      recipe.is_built_from(headers[i], names) and recipe.is_joined(i, routes, stocks)
    }

    if not header.has_legs { fail Problem.no_legs(header.name) }
    needs = add_up_needs(legs[at], routes, stocks)
    proof needs_are_added_up(needs, legs[at], at, routes, stocks)
    recipes.push(Assembly {
      name: header.name,
      rate: Formula.new(header.name, header.rate, names),
      priority: header.priority,
      legs: legs[at],
      needs,
    })
  }

  recipes
}

fn legs_by_recipe(routes: [Route], count: Size) -> List<List<Size>> {
  proved require every route in routes {
    if route.pace is :recipe(recipe) { recipe < count }
  }

  claim result.size == count and every recipe, legs in result { lists_legs(legs, recipe, routes) }

  var legs = List.filled(count, List<Size>())
  for at, route in routes {
    if route.pace is :recipe(recipe) { legs[recipe].push(at) }
  }

  legs
}

fn add_up_needs(legs: [Size], routes: [Route], stocks: [Stock]) -> List<Need> {
  proved require are_by_source(legs, routes, stocks)
  claim adds_up(result, legs, routes, stocks)

  var needs = List<Need>()
  for at, leg in legs {
    invariant are_protected_in_order(needs, stocks)
    invariant every need in needs {
      need.units == taken_by(legs, at, need.stock, routes) and need.units <= at * (1 << 63)
    }

    invariant every need in needs {
      at > 0 and stocks[need.stock].name <= stocks[routes[legs[at - 1]].source].name
    }

    invariant every i, stock in stocks {
      stock.may_go_negative
        or taken_by(legs, at, i, routes) == 0
        or any need in needs { need.stock == i }
    }

    route = routes[leg]
    if stocks[route.source].may_go_negative { continue }
    if needs.last()?.stock == route.source {
      needs[needs.size - 1].units += route.units
    } else {
      needs.push(Need { stock: route.source, units: route.units })
    }
  }

  needs
}

// The rest of this file is only for claims.

pub spec fn Assembly.is_built_from(self, header: Header, names: Names) -> Bool {
  @name == header.name
    and identical(@rate.terms, header.rate)
    and identical(@rate.names, names)
    and @priority == header.priority
}

// What a batch of a recipe takes from a stock, by its legs among the first `count` routes.
pub spec fn batch_need(recipe: Int, stock: Int, routes: [Route], count: Int) -> Int {
  claim result >= 0

  if not 0 < count <= routes.size { return 0 }
  route = routes[count - 1]
  last = if route.is_leg_of(recipe) and route.source == stock { route.units } else { 0 }
  batch_need(recipe, stock, routes, count - 1) + last
}

// The recipe at position `at` has just its own legs, and their needs.
pub spec fn Assembly.is_joined(self, at: Int, routes: [Route], stocks: [Stock]) -> Bool {
  @legs.size > 0 and lists_legs(@legs, at, routes) and lists_needs(@needs, at, routes, stocks)
}

pub spec fn lists_legs(legs: [Size], recipe: Int, routes: [Route]) -> Bool {
  opaque

  is_rising(legs)
    and (every leg in legs { leg < routes.size and routes[leg].is_leg_of(recipe) })
    and every at, route in routes {
      if route.is_leg_of(recipe) {
        any leg in legs { leg == at }
      }
    }
}

pub spec fn lists_needs(needs: [Need], recipe: Int, routes: [Route], stocks: [Stock]) -> Bool {
  opaque

  are_protected_in_order(needs, stocks)
    and (every need in needs {
      need.units == batch_need(recipe, need.stock, routes, routes.size)
    })
    and every at, stock in stocks {
      stock.may_go_negative
        or batch_need(recipe, at, routes, routes.size) == 0
        or any need in needs { need.stock == at }
    }
}

spec fn is_rising(legs: [Size]) -> Bool {
  every later in 0..legs.size {
    every at in 0..later { legs[at] < legs[later] }
  }
}

spec fn are_protected_in_order(needs: [Need], stocks: [Stock]) -> Bool {
  (every need in needs {
    need.stock < stocks.size and not stocks[need.stock].may_go_negative
  })
    and every later in 0..needs.size {
      every at in 0..later {
        stocks[needs[at].stock].name < stocks[needs[later].stock].name
      }
    }
}

// The routes of a priority are in the order of their sources' names.
pub spec fn are_in_order(routes: [Route], stocks: [Stock]) -> Bool {
  opaque

  stocks.all_distinct(stock => stock.name)
    and (every route in routes { route.source < stocks.size })
    and every later in 0..routes.size {
      every at in 0..later {
        if routes[at].priority == routes[later].priority {
          stocks[routes[at].source].name <= stocks[routes[later].source].name
        }
      }
    }
}

pub spec fn belong_to(routes: [Route], headers: [Header]) -> Bool {
  (every route in routes {
    if route.pace is :recipe(at) { at < headers.size and headers[at].priority == route.priority }
  })
    and every at, header in headers {
      if header.has_legs {
        any route in routes { route.is_leg_of(at) }
      }
    }
}

spec fn are_by_source(legs: [Size], routes: [Route], stocks: [Stock]) -> Bool {
  stocks.all_distinct(stock => stock.name)
    and (every leg in legs { leg < routes.size and routes[leg].source < stocks.size })
    and every at in 1..legs.size {
      stocks[routes[legs[at - 1]].source].name <= stocks[routes[legs[at]].source].name
    }
}

// What the first `count` of these legs take from a stock.
spec fn taken_by(legs: [Size], count: Int, stock: Int, routes: [Route]) -> Int {
  if not 0 < count <= legs.size { return 0 }
  last = if routes.get(legs[count - 1]) is some(route) and route.source == stock {
    route.units
  } else {
    0
  }

  taken_by(legs, count - 1, stock, routes) + last
}

spec fn adds_up(needs: [Need], legs: [Size], routes: [Route], stocks: [Stock]) -> Bool {
  are_protected_in_order(needs, stocks)
    and (every need in needs { need.units == taken_by(legs, legs.size, need.stock, routes) })
    and every at, stock in stocks {
      stock.may_go_negative
        or taken_by(legs, legs.size, at, routes) == 0
        or any need in needs { need.stock == at }
    }
}

proof fn needs_are_added_up(
  needs: [Need],
  legs: [Size],
  recipe: Int,
  routes: [Route],
  stocks: [Stock],
) {
  require lists_legs(legs, recipe, routes), adds_up(needs, legs, routes, stocks)
  claim lists_needs(needs, recipe, routes, stocks)

  prove every stock in 0..stocks.size {
    taken_by(legs, legs.size, stock, routes) == batch_need(recipe, stock, routes, routes.size)
  } by {
    legs_take_the_need(legs, legs.size, recipe, stock, routes, routes.size)
  }
}

// Just the first `seen` legs are among the first `count` routes.
proof fn legs_take_the_need(
  legs: [Size],
  seen: Int,
  recipe: Int,
  stock: Int,
  routes: [Route],
  count: Int,
) {
  require lists_legs(legs, recipe, routes), 0 <= seen <= legs.size, 0 <= count <= routes.size
  require every at, leg in legs { (leg < count) == (at < seen) }
  decreases count
  claim taken_by(legs, seen, stock, routes) == batch_need(recipe, stock, routes, count)

  if seen > 0 and legs[seen - 1] == count - 1 {
    legs_take_the_need(legs, seen - 1, recipe, stock, routes, count - 1)
  } else {
    if count > 0 {
      legs_take_the_need(legs, seen, recipe, stock, routes, count - 1)
    }
  }
}

pub proof fn leg_has_a_need(recipe: Int, at: Int, routes: [Route], count: Int) {
  require 0 <= at < count <= routes.size, routes[at].is_leg_of(recipe)
  claim batch_need(recipe, routes[at].source, routes, count) > 0

  if at < count - 1 { leg_has_a_need(recipe, at, routes, count - 1) }
}
