// Keeps count while a period is served, and makes recipes' batches.

import ./assembly { Need }
import ./network { Network }
import ./snapshot { Movement, Production }
import ./units { Units }

// `left` is what each protected stock has yet to give out.
pub data Ledger { left: List<Int>, movements: List<Movement>, productions: List<Production> }

// Brings what a recipe has made as near to `goal` as fits. Returns whether it gained. Nothing else
// changes what a leg sends.
pub fn Ledger.make_up_to(edit self, network: Network, at: Size, goal: Units) -> Bool {
  recipe = network.recipes[at]
  var more = goal - @productions[at].made
  for need in recipe.needs { more = min(more, Int(@left[need.stock] / need.units)) }
  if more <= 0 { return false }

  @productions[at].made += more
  for need in recipe.needs { @left[need.stock] -= Int(more * need.units) }
  for leg in recipe.legs { @movements[leg].sent += more * network.routes[leg].units }
  true
}

// The recipes from `first` to `end` take turns to make the rest of their requests. Those that gain
// go to the back of their queue.
pub fn Ledger.top_up(edit self, network: Network, first: Size, end: Size) {
  var queue = List.filled_by(end - first, offset => first + offset)
  queue.sort_by_int(at => @productions[at].place)
  for turn, at in queue {
    has_gained = @make_up_to(network, at, @productions[at].requested)
    @productions[at].place = if has_gained { queue.size + turn } else { turn }
  }
}

// Notes what held back the recipes from `first` to `end`, once their priority has been served.
pub fn Ledger.note_bottlenecks(edit self, network: Network, first: Size, end: Size) {
  for at in first..end {
    if @productions[at].made < @productions[at].requested {
      @productions[at].bottlenecks = unmet(network.recipes[at].needs, @left)
    }
  }
}

fn unmet(needs: [Need], left: [Int]) -> List<Size> {
  var stocks = List<Size>()
  for need in needs {
    if left[need.stock] < need.units { stocks.push(need.stock) }
  }

  stocks
}
