// Keeps count while a period is served, and makes recipes' batches.

part claims/ledger_proofs

import ./assembly { batch_need, lists_legs, lists_needs }
import ./network { Network }
import ./snapshot { Movement, Production, Snapshot }
import ./units { Units }
import ./claims/batching { are_by_name, are_in_step, is_explained }
import ./claims/fairness { are_tiers_fair }
import ./claims/rules { are_protected, follows_priority, sent_from }

pub data Ledger {
  // What each protected stock has yet to give out.
  left: List<Int>,
  movements: List<Movement>,
  productions: List<Production>,
  // The period's requests, and the levels with which it opened.
  asked: ProofOnly<Snapshot>,
}

// The recipes from `first` to `end` are those with this priority.
pub data Peers { priority: Int, first: Size, end: Size }

pub fn Peers.new(network: Network, priority: Int) -> Peers {
  claim result.priority == priority and result.are_in(network)

  Peers {
    priority,
    first: network.recipes.partition_point(recipe => recipe.priority < priority),
    end: network.recipes.partition_point(recipe => recipe.priority <= priority),
  }
}

// Brings what a recipe has made as near to `goal` as fits. Returns whether it gained. Nothing else
// changes what a leg sends.
pub fn Ledger.make_up_to(edit self, network: Network, recipe: Size, goal: Units) -> Bool {
  proved require @is_sound(network) and recipe < network.recipes.size
  proved require goal <= @productions[recipe].requested
  claim @is_sound(network) and @follows(old self, network, network.recipes[recipe].priority)
  claim @productions[recipe].made >= goal or lacks(network, recipe, @left)

  more = batches_that_fit(network, recipe, @left, goal - @productions[recipe].made)
  if more <= 0 { return false }

  take_needs(network, recipe, more, edit @left)
  send_legs(network, recipe, more, edit @movements)
  @productions[recipe].made += more
  proof batches_are_made(old self, self, network, recipe, more)
  true
}

fn batches_that_fit(network: Network, recipe: Size, left: [Int], most: Int) -> Int {
  proved require are_protected(network, left) and recipe < network.recipes.size
  claim result <= most and fits(network, recipe, result, left)
  claim result == most or (result >= 0 and not fits(network, recipe, result + 1, left))

  needs = network.recipes[recipe].needs
  proof unfold lists_needs(needs, recipe, network.routes, network.stocks)
  var count = most
  for at, need in needs {
    invariant count <= most and every i in 0..at { count * needs[i].units <= left[needs[i].stock] }

    count = min(count, Int(left[need.stock] / need.units))
  }

  count
}

fn take_needs(network: Network, recipe: Size, count: Units, edit left: [Int]) {
  proved require are_protected(network, left) and recipe < network.recipes.size
  proved require fits(network, recipe, count, left)
  claim are_taken(network, recipe, count, old left, left)

  needs = network.recipes[recipe].needs
  proof unfold lists_needs(needs, recipe, network.routes, network.stocks)
  for at, need in needs {
    invariant every i, each in needs {
      left[each.stock] == (old left)[each.stock] - if i < at { count * each.units } else { 0 }
    }

    invariant every stock, units in left {
      units == (old left)[stock] or any each in needs { each.stock == stock }
    }

    left[need.stock] -= Int(count * need.units)
  }
}

fn send_legs(network: Network, recipe: Size, count: Units, edit movements: [Movement]) {
  spec routes = network.routes
  proved require recipe < network.recipes.size and can_send(network, recipe, count, movements)
  claim are_sent(network, recipe, count, old movements, movements)

  legs = network.recipes[recipe].legs
  proof unfold lists_legs(legs, recipe, routes)
  for done, leg in legs {
    invariant every at, movement in movements {
      is_done = routes[at].is_leg_of(recipe) and (done == legs.size or at < legs[done])
      sends_more((old movements)[at], movement, if is_done { count * routes[at].units } else { 0 })
    }

    movements[leg].sent += count * network.routes[leg].units
  }
}

// The recipes of a priority take turns to make the rest of their requests. Those that gain go to
// the back of their queue.
pub fn Ledger.top_up(edit self, network: Network, peers: Peers) {
  proved require @is_sound(network) and peers.are_in(network)
  claim @is_sound(network) and @follows(old self, network, peers.priority)
  claim every recipe in peers.first..peers.end { @is_settled(network, recipe) }

  var queue = List.filled_by(peers.end - peers.first, offset => peers.first + offset)
  prove every recipe in peers.first..peers.end {
    queue[recipe - peers.first] == recipe and queue.has(recipe)
  }

  queue.sort_by_int(recipe => @productions[recipe].place)
  for turn, recipe in queue {
    invariant every done in 0..turn { @is_settled(network, queue[done]) }

    has_gained = @make_up_to(network, recipe, @productions[recipe].requested)
    spec made = self
    @productions[recipe].place = if has_gained { queue.size + turn } else { turn }
    proof { notes_are_free(made, self, network, recipe) }
  }
}

// Notes what held back the recipes of a priority, once that has been served.
pub fn Ledger.note_bottlenecks(edit self, network: Network, peers: Peers) {
  proved require @is_sound(network) and peers.are_in(network) and @stops_at(network, peers.priority)
  proved require every recipe in peers.first..peers.end { @is_settled(network, recipe) }
  claim @is_sound(network) and @follows(old self, network, peers.priority)
  claim every recipe in peers.first..peers.end { @explains(network, recipe) }

  for recipe in peers.first..peers.end {
    invariant @is_sound(network) and @follows(old self, network, peers.priority)

    spec before = self
    if @productions[recipe].made < @productions[recipe].requested {
      @productions[recipe].bottlenecks = unmet_needs(network, recipe, @left)
    }

    proof {
      notes_are_free(before, self, network, recipe)
      unmet_needs_explain(self, network, recipe)
    }
  }
}

fn unmet_needs(network: Network, recipe: Size, left: [Int]) -> List<Size> {
  proved require are_protected(network, left) and recipe < network.recipes.size
  claim are_unmet(result, network, recipe, left)

  needs = network.recipes[recipe].needs
  proof unfold lists_needs(needs, recipe, network.routes, network.stocks)
  var stocks = List<Size>()
  for at, need in needs {
    invariant every stock in stocks {
      is_short(network, recipe, stock, left) and any i in 0..at { needs[i].stock == stock }
    }

    if left[need.stock] < need.units { stocks.push(need.stock) }
  }

  stocks
}
