// Gives the recipes of one priority their shares, starting from the stock that's scarcest.

import ./assembly { lists_legs }
import ./ledger as ledgers { Ledger }
import ./network { Network }
import ./units { Units }
import ./claims/rules { are_protected }

// The routes from `first` to `end` draw on one stock. `requested` leaves out the served recipes.
data Pool { stock: Size, first: Size, end: Size, requested: i128 }

// What a route requests of the pool at that position. It's 0 once the route's recipe is served.
data Bid { pool: Size, units: Units }

// A pool's fraction, when that was below 1. It's out of date once the pool's requests have fallen.
data Shortage { pool: Size, left: Units, requested: i128 } where left < requested

// The requests of one priority. There's a bid for each of its routes, which start at `first`.
type Contest { first: Size, pools: List<Pool>, bids: List<Bid>, shortages: Heap<Shortage> }

// Serves the recipes whose legs are among the routes from `first` to `end`.
pub fn share_out(network: Network, first: Size, end: Size, edit ledger: Ledger) {
  proved require network.is_priority(first, end) and ledger.is_sound(network)
  spec priority = network.routes[first].priority
  claim ledger.is_sound(network) and ledger.follows(old ledger, network, priority)

  var contest = Contest(network, first, end, ledger)

  // Each recipe may have a scarce stock of its own, so searching for the next would be quadratic.
  while contest.shortages.pop(is_worse) is some(worst) {
    invariant contest.is_sound(network, first, end)
    decreases (contest.unserved(), contest.shortages.size)

    if worst.requested != contest.pools[worst.pool].requested { continue }
    contest.share(network, worst, edit ledger)
  }

  // The rest make their whole requests. Each is found by its first leg.
  for at in first..end {
    :recipe(recipe) = network.routes[at].pace else continue
    if network.recipes[recipe].legs[0] != at or contest.bids[at - first].units == 0 { continue }
    _ = ledger.make_up_to(network, recipe, ledger.productions[recipe].requested)
  }
}

// The pools come out in the order of their stocks' names, as the routes are.
fn Contest.new(network: Network, first: Size, end: Size, ledger: Ledger) -> Contest {
  proved require network.is_priority(first, end) and ledger.is_sound(network)
  claim result.is_sound(network, first, end)

  var pools = List<Pool>(), bids = List<Bid>()
  for at in first..end {
    invariant bids.size == at - first and every bid in bids { bid.pool < pools.size }
    invariant every pool in pools {
      pool.is_within(network, first, at) and 0 <= pool.requested <= at * (1 << 63)
    }

    stock = network.routes[at].source
    if pools.last()?.stock != stock { pools.push(Pool { stock, first: at, end: at, requested: 0 }) }

    bid = Bid { pool: pools.size - 1, units: ledger.movements[at].requested }
    pools[bid.pool].end = at + 1
    pools[bid.pool].requested += bid.units
    bids.push(bid)
  }

  var contest = Contest { first, pools, bids, shortages: Heap() }
  for pool in 0..contest.pools.size {
    invariant contest.is_sound(network, first, end)

    contest.note_shortage(network, pool, ledger.left)
  }

  contest
}

// Serves each unserved recipe that draws on the pool that's short.
fn Contest.share(edit self, network: Network, shortage: Shortage, edit ledger: Ledger) {
  spec end = old @first + (old @bids).size
  proved require @is_sound(network, @first, end) and network.is_priority(@first, end)
  proved require shortage.pool < @pools.size and ledger.is_sound(network)
  spec priority = network.routes[old @first].priority
  claim @is_sound(network, old @first, end) and @gains_on(old self)
  claim ledger.is_sound(network) and ledger.follows(old ledger, network, priority)

  pool = @pools[shortage.pool]
  for at in pool.first..pool.end {
    invariant ledger.is_sound(network) and ledger.follows(old ledger, network, priority)

    :recipe(recipe) = network.routes[at].pace else continue
    if @bids[at - @first].units == 0 { continue }

    _ = ledger.make_up_to(
      network,
      recipe,
      Int(shortage.part_of(ledger.productions[recipe].requested)),
    )
    proof unfold lists_legs(network.recipes[recipe].legs, recipe, network.routes)
    @drop_bids(network, network.recipes[recipe].legs, ledger.left)
  }
}

fn Contest.drop_bids(edit self, network: Network, legs: [Size], left: [Int]) {
  spec end = old @first + (old @bids).size
  proved require @is_sound(network, @first, end) and are_protected(network, left)
  proved require every leg in legs { @first <= leg < end }
  claim @is_sound(network, old @first, end)
  claim @unserved() < (old self).unserved()
    or every leg in legs { (old @bids)[leg - @first].units == 0 }

  for at, leg in legs {
    invariant @is_sound(network, old @first, end)
    invariant @unserved() < (old self).unserved()
      or (@bids == old @bids and every i in 0..at { @bids[legs[i] - @first].units == 0 })

    bid = @bids[leg - @first]
    @pools[bid.pool].requested -= bid.units
    @bids[leg - @first].units = 0
    @note_shortage(network, bid.pool, left)
  }
}

fn Contest.note_shortage(edit self, network: Network, pool: Size, left: [Int]) {
  proved require are_protected(network, left)
    and pool < @pools.size
    and @pools[pool].stock < left.size

  Pool { stock, requested, .. } = @pools[pool]
  if not network.stocks[stock].may_go_negative and left[stock] < requested {
    @shortages.push(Shortage { pool, left: left[stock], requested }, is_worse)
  }
}

// Compares two fractions exactly, though their cross products may not fit in 128 bits.
fn is_worse(a: Shortage, b: Shortage) -> Bool {
  if a.pool < b.pool { b.part_of(a.requested) >= a.left } else { a.part_of(b.requested) < b.left }
}

// Returns this fraction of `whole`, rounded down.
fn Shortage.part_of(self, whole: i128) -> i128 {
  require whole >= 0
  claim 0 <= result <= whole

  whole.mul_div(@left, @requested, :floor) else panic("a shortage's fraction is below 1")
}

// The rest of this file only serves to prove that sharing ends, and doesn't panic.

spec fn Contest.is_sound(self, network: Network, first: Int, end: Int) -> Bool {
  @first == first
    and @bids.size == end - first
    and (every bid in @bids { bid.pool < @pools.size })
    and (every shortage in @shortages.items() { shortage.pool < @pools.size })
    and every pool in @pools {
      pool.is_within(network, first, end) and pool.requested >= @unserved() - @bids.size * (1 << 63)
    }
}

spec fn Pool.is_within(self, network: Network, first: Int, end: Int) -> Bool {
  @stock < network.stocks.size and first <= @first and @end <= end
}

spec fn Contest.unserved(self) -> Int { @bids.sum(bid => bid.units) }

// A shortage is only added when a recipe is served.
spec fn Contest.gains_on(self, before: Contest) -> Bool {
  @unserved() < before.unserved()
    or (@unserved() == before.unserved() and @shortages.size == before.shortages.size)
}
