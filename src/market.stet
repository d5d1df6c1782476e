// Turns the forecast into steps that compete for the rooms that the bookings have left. The prices,
// the allotments and the totals of revenue are all worked out from these.
import ./demand { Step }
import ./hotel { Forecast, Hotel, RoomGrid, Stay }
import ./model { Model }
import ./pool { Pool, pools_of }
import ./simplex { Curve, Piece }

pub type Market {
  pub readonly forecasts: [Forecast],
  pub readonly left: RoomGrid,
  pub readonly type_count: Size,
  pub readonly pools: List<Pool>,
  pub readonly steps: List<List<Step>>,  // For each pool.
}

pub fn Market.new(hotel: Hotel, left: RoomGrid) -> Market {
  type_count = hotel.room_types.size
  pools = pools_of(hotel.forecasts)
  steps = pools.map(pool => {
    pool.demand.steps(pool.revenue, rooms_for_stay(left, type_count, pool.stay))
  })

  Market { forecasts: hotel.forecasts, left, type_count, pools, steps }
}

// The linear program of the pools' steps, which isn't solved yet.
pub fn Market.model(self) -> Model {
  var curves = Map<Stay, Curve>()
  for stay, ranked in @ranked_steps() { curves[stay] = curve_of(ranked) }
  Model.new(@left, @type_count, curves)
}

// How many rooms a stay could have if no other wanted any.
pub fn rooms_for_stay(left: RoomGrid, type_count: Size, stay: Stay) -> Size {
  var total = 0
  for room_type in stay.room_type..type_count {
    tightest = left[stay.arrival..stay.departure].min_by(night => night[room_type])
      else panic("a stay has a night")
    total += tightest[room_type]
  }

  total
}

pub data PoolStep { pool: Size, step: Step }

// Pools for the same stay compete for the same rooms, so their steps are merged, the best first.
// A stay that has no pool isn't listed, so a row with no demand never reaches the solver.
pub fn Market.ranked_steps(self) -> Map<Stay, List<PoolStep>> {
  var ranked = Map<Stay, List<PoolStep>>()
  for at, pool in @pools {
    edit merged = ranked.get_or_insert(pool.stay, [])
    for step in @steps[at] { merged.push(PoolStep { pool: at, step }) }
  }

  for _, edit merged in ranked { merged.sort_by_int(each => -each.step.value) }
  ranked
}

pub fn curve_of(ranked: [PoolStep]) -> Curve {
  if ranked.is_empty() { return Curve.between(0.0, 0.0) }

  var pieces = List<Piece>(), rooms = 0
  for each in ranked {
    rooms += each.step.rooms
    pieces.push(Piece { end: F64(rooms), gain: F64(each.step.value) })
  }

  Curve { start: 0.0, pieces }
}
