// Sets the forecast demand against the rooms that the bookings have left.
import ./demand { Cents, Step }
import ./hotel { Forecast, Hotel, RoomGrid, Stay }
import ./model { Model }
import ./simplex { Curve, Piece }
import ./verdict { BidPrices }

// A price that's this far short of a whole cent is that cent, with some rounding error.
const cent_tolerance = 1e-6

pub type Market {
  forecasts: [Forecast],
  left: RoomGrid,
  steps: List<List<Step>>,  // For each forecast.
  model: Model,
}

pub fn Market.new(hotel: Hotel, left: RoomGrid) -> Market {
  type_count = hotel.room_types.size
  steps = hotel.forecasts.map(forecast => {
    forecast.demand.steps(forecast.revenue, most_rooms(left, type_count, forecast.stay))
  })

  var curves = Map<Stay, Curve>()
  for stay, ranked in rank_steps(hotel.forecasts, steps) { curves[stay] = curve_of(ranked) }
  Market { forecasts: hotel.forecasts, left, steps, model: Model.new(left, type_count, curves) }
}

// How many rooms a stay could have if no other wanted any.
fn most_rooms(left: RoomGrid, type_count: Size, stay: Stay) -> Size {
  var total = 0
  for room_type in stay.room_type..type_count {
    tightest = left[stay.arrival..stay.departure].min_by(night => night[room_type])
      else panic("a stay has a night")
    total += tightest[room_type]
  }

  total
}

data RateStep { forecast: Size, step: Step }

// Rates for the same stay compete for the same rooms, so their steps are merged, the best first.
fn rank_steps(forecasts: [Forecast], steps: [List<Step>]) -> Map<Stay, List<RateStep>> {
  var ranked = Map<Stay, List<RateStep>>()
  for at, forecast in forecasts {
    edit merged = ranked.get_or_insert(forecast.stay, [])
    for step in steps[at] { merged.push(RateStep { forecast: at, step }) }
  }

  for _, edit merged in ranked { merged.sort_by_int(rate => -rate.step.value) }
  ranked
}

fn curve_of(ranked: [RateStep]) -> Curve {
  if ranked.is_empty() { return Curve.between(0.0, 0.0) }

  var pieces = List<Piece>(), rooms = 0
  for rate in ranked {
    rooms += rate.step.rooms
    pieces.push(Piece { end: F64(rooms), gain: F64(rate.step.value) })
  }

  Curve { start: 0.0, pieces }
}

// Prices are rounded down, so that rounding never closes a stay that the solution sells.
pub fn Market.bid_prices(edit self) -> BidPrices {
  var bids: BidPrices = []
  for night, values in @model.room_values() {
    bids.push(List.filled_by(values.size, room_type => {
      if @left[night][room_type] == 0 { none } else { some(whole_cents(values[room_type])) }
    }))
  }

  bids
}

// A price lies between nothing and the dearest step, so the clamp only takes out rounding error.
fn whole_cents(price: F64) -> Cents {
  (price + cent_tolerance).floor().to_int_clamped(0, demand.max_cents)
}
