// Who waits out a shortage, in terms of what the host declared.

part of stockflow

spec fn has_less_urgent(definition: Definition, stock: Str, priority: Int) -> Bool {
  any other in transfers_of(definition) { other.source == stock and other.priority > priority }
}

// A flow that asks ahead of its rate, and is denied, doesn't then leave its stock to the less
// urgent. If the stock has such an outflow, a plain flow that's held back either requested no more
// than its rate, or has a unit still due.
pub proof fn denied_unit_stays_due(model: Model, definition: Definition, at: Int, period: Int) {
  require model.is_built_from(definition), 0 <= period < model.computed()
  require 0 <= at < transfers_of(definition).size, transfers_of(definition)[at].is_plain()

  spec flow = transfers_of(definition)[at]
  spec now = model.movement(flow.name, period)

  require has_less_urgent(definition, flow.source, flow.priority), now.sent < now.requested

  claim now.requested * billion <= model.counted(flow.rate, period) or now.put_off > 0
}

// So it is with a recipe, if one of its bottlenecks has a less urgent outflow.
pub proof fn denied_batch_stays_due(
  model: Model,
  definition: Definition,
  at: Int,
  stock: Str,
  period: Int,
) {
  require model.is_built_from(definition), 0 <= period < model.computed()
  require 0 <= at < definition.recipes.size

  spec recipe = definition.recipes[at]
  spec now = model.production(recipe.name, period)

  require now.made < now.requested, model.bottlenecks(recipe.name, period).has(stock)
  require has_less_urgent(definition, stock, recipe.priority)

  claim now.requested * billion <= model.counted(recipe.rate, period) or now.put_off > 0
}
