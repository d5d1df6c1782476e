// Finds the bid prices, in one of two ways, and rounds them to cents.
import ./crowd { crowds_of }
import ./demand { Cents }
import ./hotel { RoomGrid }
import ./market { Market }
import ./model { Model, ShadowPrices }
import ./sharing
import ./verdict { BidPrices, prices_rooms }

// A price that's this far short of a whole cent is that cent, with some rounding error. A large
// price has more, in proportion, though never a whole cent over all the nights of an open stay.
const cent_tolerance = 1e-6
const relative_tolerance = 1e-13

// Only pricing together gives a shared revenue.
pub data Prices { bids: BidPrices, shared_revenue: i128? = none }

// Values each pool by itself, in steps of whole rooms. That solves `model`, which is the market's.
pub fn apart(market: Market, edit model: Model) -> Prices {
  claim prices_rooms(result.bids, market.left)

  Prices { bids: rounded_down(model.price_whole_room_steps(), market.left) }
}

// Values each pool as its share of the day's crowd.
pub fn together(market: Market, edit model: Model) -> Prices {
  claim prices_rooms(result.bids, market.left)

  var crowds = crowds_of(market.pools)
  crowds.retain((_, crowd) => crowd.members.size > 1)
  solution = sharing.solve(market, crowds)

  // With no crowd of several pools, `model` is solved just as it is without sharing. That's where
  // the allotments start from, and another start could break their ties another way.
  bids = if crowds.is_empty() {
    apart(market, edit model).bids
  } else {
    rounded_down(solution.values, market.left)
  }

  Prices { bids, shared_revenue: solution.revenue }
}

// Prices are rounded down, so that rounding never closes a stay that the solution sells.
fn rounded_down(values: ShadowPrices, left: RoomGrid) -> BidPrices {
  claim prices_rooms(result, left)

  var bids: BidPrices = []
  for night, rooms in left {
    bids.push(List.filled_by(rooms.size, room_type => {
      if rooms[room_type] == 0 { return none }
      some(whole_cents(values[night][room_type] else panic("a room that's left has a price")))
    }))
  }

  bids
}

// A price lies between nothing and the dearest step, so the clamp only takes out rounding error.
fn whole_cents(price: F64) -> Cents {
  (price + max(cent_tolerance, price * relative_tolerance)).floor()
    .to_int_clamped(0, demand.max_cents)
}
