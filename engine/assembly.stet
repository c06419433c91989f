// Checks recipes, and works out what a batch of each takes.

import ../definition { Problem, Stock }
import ./formula { Formula }
import ./listing { Header }
import ./names { Names }
import ./network { Route }
import ./validity { is_recipe, is_recipe_fault, reads }

// What a batch takes from a stock, over all the legs that draw on it.
pub data Need { stock: Size, units: i128 } where units >= 1

// A checked recipe.
pub data Assembly {
  name: Text,
  rate: Formula,
  priority: Int,
  // The positions of its routes.
  legs: List<Size>,
  // One for each protected source, in the order of their names.
  needs: List<Need>,
}

pub fn assemble(
  headers: [Header],
  routes: [Route],
  stocks: [Stock],
  names: Names,
) -> List<Assembly> {
  claim succeeds == every header in headers {
    is_recipe(header) and every term in header.rate { names.has(term) }
  }

  claim if fails problem {
    any header in headers {
      is_recipe_fault(header, problem)
        or (names.lacks(problem) and any term in header.rate { reads(term, problem) })
    }
  }

  legs = legs_by_recipe(routes, headers.size)
  var recipes = List<Assembly>()
  for at, header in headers {
    if not header.has_legs { fail Problem.no_legs(header.name) }
    recipes.push(Assembly {
      name: header.name,
      rate: Formula.new(header.name, header.rate, names),
      priority: header.priority,
      legs: legs[at],
      needs: add_up_needs(legs[at], routes, stocks),
    })
  }

  recipes
}

fn legs_by_recipe(routes: [Route], count: Size) -> List<List<Size>> {
  var legs = List.filled(count, List<Size>())
  for at, route in routes {
    if route.pace is :recipe(recipe) { legs[recipe].push(at) }
  }

  legs
}

// A recipe's routes are in the order of their sources' names.
fn add_up_needs(legs: [Size], routes: [Route], stocks: [Stock]) -> List<Need> {
  var needs = List<Need>()
  for leg in legs {
    route = routes[leg]
    if stocks[route.source].may_go_negative { continue }
    if needs.last()?.stock == route.source {
      needs[needs.size - 1].units += route.units
    } else {
      needs.push(Need { stock: route.source, units: route.units })
    }
  }

  needs
}

// The rest of this file is only for claims.

pub spec fn Assembly.is_built_from(self, header: Header, names: Names) -> Bool {
  @name == header.name
    and identical(@rate.terms, header.rate)
    and identical(@rate.names, names)
    and @priority == header.priority
}
