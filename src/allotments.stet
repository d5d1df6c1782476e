// Shares out whole rooms among the open stays.
import ./inventory { Hold }
import ./market { Market, curve_of }
import ./model { Model, Request }
import ./verdict { Verdict }

// There's a verdict and a hold for each forecast. `model` is the market's, and the search starts
// from wherever pricing left it.
pub fn allot(market: Market, edit model: Model, verdicts: [Verdict]) -> List<Hold> {
  var ranked = market.ranked_steps()
  for stay, edit steps in ranked {
    steps.retain(each => market.pools[each.pool].verdict(verdicts) is :open(_))
    model.replace_curve(stay, curve_of(steps))
  }

  model.solve_for_most_revenue()

  // A stay's rooms go to its best steps.
  var pool_rooms = List.filled(market.pools.size, 0)
  for stay, steps in ranked {
    var sold = model.rooms_sold(stay)
    for each in steps {
      rooms = min(sold, each.step.rooms)
      pool_rooms[each.pool] += rooms
      sold -= rooms
    }
  }

  var requests = market.forecasts.map(forecast => Request { stay: forecast.stay, rooms: 0 })
  for at, pool in market.pools {
    for member, rooms in pool.share(pool_rooms[at]) { requests[pool.rows[member]].rooms = rooms }
  }

  model.holds(requests)
}
