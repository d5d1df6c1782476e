// Sets the forecast demand against the rooms that the bookings have left.
import big { Integer }
import ./crowd { Crowd, crowds_of }
import ./demand { Cents, Step }
import ./hotel { Forecast, Hotel, RoomGrid, Stay }
import ./inventory { Hold }
import ./model { Model, Request, ShadowPrices }
import ./pool { Pool, pools_of }
import ./queue { Queue }
import ./runs { Run }
import ./sharing
import ./simplex { Curve, Piece }
import ./verdict { BidPrices, Verdict, prices_rooms }

// A price that's this far short of a whole cent is that cent, with some rounding error. A large
// price has more, in proportion, though never a whole cent over all the nights of an open stay.
const cent_tolerance = 1e-6
const share_tolerance = 1e-13

pub type Market {
  forecasts: [Forecast],
  left: RoomGrid,
  type_count: Size,
  pools: List<Pool>,
  steps: List<List<Step>>,  // For each pool.
  model: Model,
}

pub fn Market.new(hotel: Hotel, left: RoomGrid) -> Market {
  type_count = hotel.room_types.size
  pools = pools_of(hotel.forecasts)
  steps = pools.map(pool => {
    pool.demand.steps(pool.revenue, most_rooms(left, type_count, pool.stay))
  })

  var curves = Map<Stay, Curve>()
  for stay, ranked in rank_steps(pools, steps) { curves[stay] = curve_of(ranked) }
  model = Model.new(left, type_count, curves)
  Market { forecasts: hotel.forecasts, left, type_count, pools, steps, model }
}

// How many rooms a stay could have if no other wanted any.
fn most_rooms(left: RoomGrid, type_count: Size, stay: Stay) -> Size {
  var total = 0
  for room_type in stay.room_type..type_count {
    tightest = left[stay.arrival..stay.departure].min_by(night => night[room_type])
      else panic("a stay has a night")
    total += tightest[room_type]
  }

  total
}

data RateStep { pool: Size, step: Step }

// Rates for the same stay compete for the same rooms, so their steps are merged, the best first.
// A stay that has no pool isn't listed, so a row with no demand never reaches the solver.
fn rank_steps(pools: [Pool], steps: [List<Step>]) -> Map<Stay, List<RateStep>> {
  var ranked = Map<Stay, List<RateStep>>()
  for at, pool in pools {
    edit merged = ranked.get_or_insert(pool.stay, [])
    for step in steps[at] { merged.push(RateStep { pool: at, step }) }
  }

  for _, edit merged in ranked { merged.sort_by_int(rate => -rate.step.value) }
  ranked
}

fn curve_of(ranked: [RateStep]) -> Curve {
  if ranked.is_empty() { return Curve.between(0.0, 0.0) }

  var pieces = List<Piece>(), rooms = 0
  for rate in ranked {
    rooms += rate.step.rooms
    pieces.push(Piece { end: F64(rooms), gain: F64(rate.step.value) })
  }

  Curve { start: 0.0, pieces }
}

fn Market.bid_prices(edit self) -> BidPrices {
  claim prices_rooms(result, @left)

  rounded_down(@model.price_whole_room_steps(), @left)
}

// The bid prices. If each day's arrivals are priced `together`, they come with the shared revenue.
pub fn Market.prices(edit self, together: Bool) -> (BidPrices, i128?) {
  claim prices_rooms(result.0, @left)

  if not together { return (@bid_prices(), none) }

  // With no crowd of several pools, the model is solved just as it is without sharing. That's where
  // the allotments start from, and another start could break their ties another way.
  var crowds = crowds_of(@pools)
  crowds.retain((_, crowd) => crowd.members.size > 1)
  solution = sharing.solve(@left, @type_count, @queues(crowds))
  bids = if crowds.is_empty() { @bid_prices() } else { rounded_down(solution.values, @left) }
  (bids, solution.revenue)
}

// A pool that's in none of these crowds keeps its whole-room steps.
fn Market.queues(self, crowds: Map<Size, Crowd>) -> Map<Stay, Queue> {
  var shared = Map<Size, List<Run>>()
  for _, crowd in crowds {
    revenues = crowd.members.map(member => @pools[member.pool].revenue)
    for at, steps in runs.of_crowd(crowd, revenues) { shared[crowd.members[at].pool] = steps }
  }

  var stay_pools = Map<Stay, List<Size>>(), queues = Map<Stay, Queue>()
  for at, pool in @pools { stay_pools.get_or_insert(pool.stay, []).push(at) }
  for stay, numbers in stay_pools {
    room = crowds.get(stay.arrival)?.variance else Integer.from_int(1)
    offered = numbers.flat_map(at => {
      shared.swap_remove(at) else @steps[at].map(step => Run.of_step(step, room))
    })

    queues[stay] = Queue(offered, room, most_rooms(@left, @type_count, stay))
  }

  queues
}

// Prices are rounded down, so that rounding never closes a stay that the solution sells.
fn rounded_down(values: ShadowPrices, left: RoomGrid) -> BidPrices {
  claim prices_rooms(result, left)

  var bids: BidPrices = []
  for night, rooms in left {
    bids.push(List.filled_by(rooms.size, room_type => {
      if rooms[room_type] == 0 { return none }
      some(whole_cents(values[night][room_type] else panic("a room that's left has a price")))
    }))
  }

  bids
}

// A price lies between nothing and the dearest step, so the clamp only takes out rounding error.
fn whole_cents(price: F64) -> Cents {
  (price + max(cent_tolerance, price * share_tolerance)).floor().to_int_clamped(0, demand.max_cents)
}

// Shares out whole rooms among the open stays. There's a verdict and a hold for each forecast.
pub fn Market.allot(edit self, verdicts: [Verdict]) -> List<Hold> {
  var ranked = rank_steps(@pools, @steps)
  for stay, edit rates in ranked {
    rates.retain(rate => @pools[rate.pool].verdict(verdicts) is :open(_))
    @model.replace_curve(stay, curve_of(rates))
  }

  @model.solve_for_most_revenue()

  var pool_rooms = List.filled(@pools.size, 0)
  for stay, rates in ranked {
    var sold = @model.rooms_sold(stay)
    for rate in rates {
      rooms = min(sold, rate.step.rooms)
      pool_rooms[rate.pool] += rooms
      sold -= rooms
    }
  }

  var requests = @forecasts.map(forecast => Request { stay: forecast.stay, rooms: 0 })
  for at, pool in @pools {
    for member, rooms in pool.share(pool_rooms[at]) { requests[pool.rows[member]].rooms = rooms }
  }

  @model.holds(requests)
}

// What the allotments are expected to earn, in cents.
pub fn Market.expected_revenue(self, allotments: [Hold]) -> i128 {
  var total = i128(0)
  for at, pool in @pools {
    var rooms = pool.rows.sum(row => allotments[row].rooms())
    for step in @steps[at] {
      total += i128(min(rooms, step.rooms)) * step.value
      rooms -= min(rooms, step.rooms)
    }
  }

  total
}

// No allotments can be expected to earn more than this: every room's bid price, and whatever each
// step would earn above its own bid prices. That holds for any prices, and is least for the right
// ones, so it shows how good a plan is without trusting the solver.
pub fn Market.revenue_ceiling(self, bids: BidPrices, verdicts: [Verdict]) -> i128 {
  var total = i128(0)
  for night, prices in bids {
    for room_type, price in prices {
      if price is some(bid) { total += i128(bid) * @left[night][room_type] }
    }
  }

  for at, pool in @pools {
    :open(offer) = pool.verdict(verdicts) else continue
    for step in @steps[at] { total += i128(max(step.value - offer.cost, 0)) * step.rooms }
  }

  total
}
