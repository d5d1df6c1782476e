// Sets the forecast demand against the rooms that the bookings have left.
import ./demand { Step }
import ./hotel { Forecast, Hotel, RoomGrid, Stay }
import ./inventory { Hold }
import ./model { Model, Request }
import ./pool { Pool, pools_of }
import ./simplex { Curve, Piece }
import ./verdict { BidPrices, Verdict }

pub type Market {
  pub readonly forecasts: [Forecast],
  pub readonly left: RoomGrid,
  pub readonly type_count: Size,
  pub readonly pools: List<Pool>,
  pub readonly steps: List<List<Step>>,  // For each pool.
}

pub fn Market.new(hotel: Hotel, left: RoomGrid) -> Market {
  type_count = hotel.room_types.size
  pools = pools_of(hotel.forecasts)
  steps = pools.map(pool => {
    pool.demand.steps(pool.revenue, rooms_for_stay(left, type_count, pool.stay))
  })

  Market { forecasts: hotel.forecasts, left, type_count, pools, steps }
}

// The linear program of the pools' steps, which isn't solved yet.
pub fn Market.model(self) -> Model {
  var curves = Map<Stay, Curve>()
  for stay, ranked in rank_steps(@pools, @steps) { curves[stay] = curve_of(ranked) }
  Model.new(@left, @type_count, curves)
}

// How many rooms a stay could have if no other wanted any.
pub fn rooms_for_stay(left: RoomGrid, type_count: Size, stay: Stay) -> Size {
  var total = 0
  for room_type in stay.room_type..type_count {
    tightest = left[stay.arrival..stay.departure].min_by(night => night[room_type])
      else panic("a stay has a night")
    total += tightest[room_type]
  }

  total
}

data RateStep { pool: Size, step: Step }

// Rates for the same stay compete for the same rooms, so their steps are merged, the best first.
// A stay that has no pool isn't listed, so a row with no demand never reaches the solver.
fn rank_steps(pools: [Pool], steps: [List<Step>]) -> Map<Stay, List<RateStep>> {
  var ranked = Map<Stay, List<RateStep>>()
  for at, pool in pools {
    edit merged = ranked.get_or_insert(pool.stay, [])
    for step in steps[at] { merged.push(RateStep { pool: at, step }) }
  }

  for _, edit merged in ranked { merged.sort_by_int(rate => -rate.step.value) }
  ranked
}

fn curve_of(ranked: [RateStep]) -> Curve {
  if ranked.is_empty() { return Curve.between(0.0, 0.0) }

  var pieces = List<Piece>(), rooms = 0
  for rate in ranked {
    rooms += rate.step.rooms
    pieces.push(Piece { end: F64(rooms), gain: F64(rate.step.value) })
  }

  Curve { start: 0.0, pieces }
}

// Shares out whole rooms among the open stays. There's a verdict and a hold for each forecast.
pub fn Market.allot(self, edit model: Model, verdicts: [Verdict]) -> List<Hold> {
  var ranked = rank_steps(@pools, @steps)
  for stay, edit rates in ranked {
    rates.retain(rate => @pools[rate.pool].verdict(verdicts) is :open(_))
    model.replace_curve(stay, curve_of(rates))
  }

  model.solve_for_most_revenue()

  var pool_rooms = List.filled(@pools.size, 0)
  for stay, rates in ranked {
    var sold = model.rooms_sold(stay)
    for rate in rates {
      rooms = min(sold, rate.step.rooms)
      pool_rooms[rate.pool] += rooms
      sold -= rooms
    }
  }

  var requests = @forecasts.map(forecast => Request { stay: forecast.stay, rooms: 0 })
  for at, pool in @pools {
    for member, rooms in pool.share(pool_rooms[at]) { requests[pool.rows[member]].rooms = rooms }
  }

  model.holds(requests)
}

// What the allotments are expected to earn, in cents.
pub fn Market.expected_revenue(self, allotments: [Hold]) -> i128 {
  var total = i128(0)
  for at, pool in @pools {
    var rooms = pool.rows.sum(row => allotments[row].rooms())
    for step in @steps[at] {
      total += i128(min(rooms, step.rooms)) * step.value
      rooms -= min(rooms, step.rooms)
    }
  }

  total
}

// No allotments can be expected to earn more than this: every room's bid price, and whatever each
// step would earn above its own bid prices. That holds for any prices, and is least for the right
// ones, so it shows how good a plan is without trusting the solver.
pub fn Market.revenue_ceiling(self, bids: BidPrices, verdicts: [Verdict]) -> i128 {
  var total = i128(0)
  for night, prices in bids {
    for room_type, price in prices {
      if price is some(bid) { total += i128(bid) * @left[night][room_type] }
    }
  }

  for at, pool in @pools {
    :open(offer) = pool.verdict(verdicts) else continue
    for step in @steps[at] { total += i128(max(step.value - offer.cost, 0)) * step.rooms }
  }

  total
}
