// All that a rate asks for shows in the series that a host reads.

part of stockflow

// What a plain flow sent, what it was held back by and what's still due add up to the total of its
// rates, rounded half up.
pub proof fn flow_series_add_up(model: Model, definition: Definition, at: Int) {
  require model.is_built_from(definition), 0 <= at < transfers_of(definition).size
  require transfers_of(definition)[at].is_plain()

  spec flow = transfers_of(definition)[at]

  require model.flow(flow.name) returns _, model.held_back(flow.name) returns _

  spec rows = model.flow(flow.name)
  claim rows.sum(row => row.sent)
      + model.held_back(flow.name).sum(short => short.units)
      + (rows.last()?.still_due else 0)
    == (model.total_rate(flow, model.computed()) + billion / 2) / billion

  flow_asks_for_its_declared_rate(model, definition, at, model.computed())
  flow_rows_add_up(model, definition, at, rows, rows.size)
}

// So it is with a recipe's batches.
pub proof fn recipe_series_add_up(model: Model, definition: Definition, at: Int) {
  require model.is_built_from(definition), 0 <= at < definition.recipes.size

  spec recipe = definition.recipes[at]

  require model.recipe(recipe.name) returns _, model.recipe_held_back(recipe.name) returns _

  spec rows = model.recipe(recipe.name)
  claim rows.sum(row => row.made)
      + model.recipe_held_back(recipe.name).sum(short => short.batches)
      + (rows.last()?.still_due else 0)
    == (model.total_batch_rate(recipe, model.computed()) + billion / 2) / billion

  recipe_asks_for_its_declared_rate(model, definition, at, model.computed())
  recipe_rows_add_up(model, definition, at, rows, rows.size)
}

// A leg has nothing still due of its own.
pub proof fn leg_has_nothing_due(model: Model, definition: Definition, at: Int, period: Int) {
  require model.is_built_from(definition), 0 <= at < transfers_of(definition).size
  require 0 <= period < model.computed(), not transfers_of(definition)[at].is_plain()
  claim model.movement(transfers_of(definition)[at].name, period).still_due == 0

  route = route_of(model, definition, at)
  period_by_name(model, definition, period)
}

// The rest of this file only serves those proofs.

proof fn flow_rows_add_up(
  model: Model,
  definition: Definition,
  at: Int,
  rows: [FlowPeriod],
  count: Int,
) {
  require model.is_built_from(definition), 0 <= at < transfers_of(definition).size
  require 0 <= count <= rows.size <= model.computed()

  spec flow = transfers_of(definition)[at]

  require every period, row in rows { shows(row, model.movement(flow.name, period)) }

  claim rows[..count].sum(row => row.sent) + rows[..count].sum(row => units_short(row))
    == model.total_requested(flow, count)

  if count > 0 {
    flow_rows_add_up(model, definition, at, rows, count - 1)
    flow_keeps_its_declared_priority(model, definition, at, count - 1)
  }
}

proof fn recipe_rows_add_up(
  model: Model,
  definition: Definition,
  at: Int,
  rows: [RecipePeriod],
  count: Int,
) {
  require model.is_built_from(definition), 0 <= at < definition.recipes.size
  require 0 <= count <= rows.size <= model.computed()

  spec recipe = definition.recipes[at]

  require every period, row in rows { row.made == model.production(recipe.name, period).made }

  claim rows[..count].sum(row => row.made) + model.batches_short(recipe.name, 0, count)
    == model.total_batches(recipe, count)

  if count > 0 {
    recipe_rows_add_up(model, definition, at, rows, count - 1)
    built = recipe_of(model, definition, at)
    next = model.history[count]
    unfold batching.are_in_step(model.network.routes, next.movements, next.productions)
  }
}
