// Gives the recipes of one priority their shares, starting from the stock that's scarcest.

import ./ledger { Ledger }
import ./network { Network }
import ./units { Units }

// The routes from `first` to `end` draw on one stock. `requested` leaves out the served recipes.
data Pool { stock: Size, first: Size, end: Size, requested: i128 }

// What a route requests of the pool at that position. It's 0 once the route's recipe is served.
data Bid { pool: Size, units: Units }

// A pool's fraction, when that was below 1. It's out of date once the pool's requests have fallen.
data Shortage { pool: Size, left: Units, requested: i128 } where left < requested

// Serves the recipes whose legs are among the routes from `first` to `end`, which are all those of
// a priority.
pub fn share_out(network: Network, first: Size, end: Size, edit ledger: Ledger) {
  var (pools, bids) = pool_requests(network, first, end, ledger)

  // Each recipe may have a scarce stock of its own, so searching for the next would be quadratic.
  var shortages = Heap<Shortage>()
  for pool in 0..pools.size {
    note_shortage(network, ledger.left, pools, pool, edit shortages)
  }

  while shortages.pop(is_worse) is some(worst) {
    pool = pools[worst.pool]
    if worst.requested != pool.requested { continue }

    for at in pool.first..pool.end {
      :recipe(recipe) = network.routes[at].pace else continue
      if bids[at - first].units == 0 { continue }

      share = Int(worst.part_of(ledger.productions[recipe].requested))
      _ = ledger.make_up_to(network, recipe, share)
      for leg in network.recipes[recipe].legs {
        bid = bids[leg - first]
        pools[bid.pool].requested -= bid.units
        bids[leg - first].units = 0
        note_shortage(network, ledger.left, pools, bid.pool, edit shortages)
      }
    }
  }

  // The rest make their whole requests. Each is found by its first leg.
  for at in first..end {
    if network.routes[at].pace is :recipe(recipe)
        and network.recipes[recipe].legs.first() == at
        and bids[at - first].units > 0 {
      _ = ledger.make_up_to(network, recipe, ledger.productions[recipe].requested)
    }
  }
}

// The pools come out in the order of their stocks' names, as the routes are.
fn pool_requests(
  network: Network,
  first: Size,
  end: Size,
  ledger: Ledger,
) -> (List<Pool>, List<Bid>) {
  var pools = List<Pool>(), bids = List<Bid>()
  for at in first..end {
    stock = network.routes[at].source
    if pools.last()?.stock != stock { pools.push(Pool { stock, first: at, end: at, requested: 0 }) }

    bid = Bid { pool: pools.size - 1, units: ledger.movements[at].requested }
    pools[bid.pool].end = at + 1
    pools[bid.pool].requested += bid.units
    bids.push(bid)
  }

  (pools, bids)
}

fn note_shortage(
  network: Network,
  left: [Int],
  pools: [Pool],
  pool: Size,
  edit shortages: Heap<Shortage>,
) {
  Pool { stock, requested, .. } = pools[pool]
  if not network.stocks[stock].may_go_negative and left[stock] < requested {
    shortages.push(Shortage { pool, left: left[stock], requested }, is_worse)
  }
}

// Compares two fractions exactly, though their cross products may not fit in 128 bits.
fn is_worse(a: Shortage, b: Shortage) -> Bool {
  if a.pool < b.pool { b.part_of(a.requested) >= a.left } else { a.part_of(b.requested) < b.left }
}

// Returns this fraction of `whole`, rounded down.
fn Shortage.part_of(self, whole: i128) -> i128 {
  require whole >= 0
  claim 0 <= result <= whole

  whole.mul_div(@left, @requested, :floor) else panic("a shortage's fraction is below 1")
}
