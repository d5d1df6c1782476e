// Makes the plan, and holds it to the hotel's rules. The solver works in floats and isn't proved,
// so what it proposes is checked here in whole numbers.
import ./allotments { allot }
import ./bookings
import ./hotel { Booking, Forecast, Hotel, RoomGrid }
import ./inventory { Hold, has_room, is_in_hotel, leaves, rooms_held, rooms_left }
import ./market { Market }
import ./prices { Prices }
import ./revenue
import ./verdict { BidPrices, Verdict, decide, is_justified, is_quoted, prices_rooms }

pub data Plan {
  booked: List<Hold>,  // For each booking.
  left: RoomGrid,      // After the bookings.
  bids: BidPrices,
  verdicts: List<Verdict>,  // For each forecast.
  allotments: List<Hold>,   // For each forecast.
  spare: RoomGrid,          // After the allotments too.
  expected_revenue: i128,
  revenue_ceiling: i128,
  shared_revenue: i128?,  // If each day's arrivals were priced together.
}

// Fails if the existing bookings can't all be honored. `together` prices each day's arrivals as one
// crowd.
pub fn make(hotel: Hotel, together: Bool = false) -> Plan {
  // Every booking has its rooms, and they exist.
  claim if succeeds {
    result.booked.size == hotel.bookings.size and every at, booking in hotel.bookings {
      result.booked[at].stay == booking.stay and result.booked[at].by_type.sum() == booking.rooms
    }
  }

  claim if succeeds { leaves(hotel.rooms, result.booked, result.left) }

  // A night has a bid price if, and only if, the bookings leave it a room.
  claim if succeeds { prices_rooms(result.bids, result.left) }

  // A stay is open if, and only if, its revenue covers the bid prices of all its nights.
  claim if succeeds {
    result.verdicts.size == hotel.forecasts.size and every at, forecast in hotel.forecasts {
      is_justified(
        result.verdicts[at],
        result.bids,
        hotel.room_types.size,
        forecast.stay,
        forecast.revenue,
      )
    }
  }

  // Each stay is quoted the type and the sum of its cheapest offer, and is full only if it has
  // none.
  claim if succeeds {
    every at, forecast in hotel.forecasts {
      is_quoted(
        result.verdicts[at],
        result.bids,
        hotel.room_types.size,
        forecast.stay,
        forecast.revenue,
      )
    }
  }

  // No guest is offered a room that isn't there, or told that the hotel is full when it has one.
  claim if succeeds {
    every at, forecast in hotel.forecasts {
      match result.verdicts[at] {
        :open(offer) | :closed(offer) => has_room(result.left, forecast.stay, offer.room_type)
        :full => every room_type in forecast.stay.room_type..hotel.room_types.size {
          not has_room(result.left, forecast.stay, room_type)
        }
      }
    }
  }

  // Each allotment is for its forecast's own stay, and only an open one has rooms.
  claim if succeeds {
    result.allotments.size == hotel.forecasts.size and every at, forecast in hotel.forecasts {
      hold = result.allotments[at]
      hold.stay == forecast.stay and (result.verdicts[at] is :open(_) or hold.by_type.sum() == 0)
    }
  }

  // The allotments fit in the rooms left.
  claim if succeeds { leaves(result.left, result.allotments, result.spare) }

  // The hotel never promises a room twice, even if every allotment sells.
  claim if succeeds {
    every night, rooms in hotel.rooms {
      every room_type, total in rooms {
        rooms_held(result.booked + result.allotments, night, room_type) <= total
      }
    }
  }

  // Nobody is given a night or a room type that the hotel doesn't have.
  claim if succeeds {
    every hold in result.booked { is_in_hotel(hotel.rooms, hold) }
  }

  claim if succeeds {
    every hold in result.allotments { is_in_hotel(hotel.rooms, hold) }
  }

  // Nobody is in a lower room type than they asked for.
  claim if succeeds {
    every at, booking in hotel.bookings { is_at_least(result.booked[at], booking.stay.room_type) }
  }

  claim if succeeds {
    every at, forecast in hotel.forecasts {
      is_at_least(result.allotments[at], forecast.stay.room_type)
    }
  }

  booked = bookings.place(hotel)
  if not honors(booked, hotel.bookings) { panic("every booking is placed") }
  left = rooms_left(hotel.rooms, booked) else panic("the bookings fit")

  market = Market.new(hotel, left)
  var model = market.model()
  Prices { bids, shared_revenue } = if together {
    prices.together(market, edit model)
  } else {
    prices.apart(market, edit model)
  }

  verdicts = hotel.forecasts.map(forecast => {
    decide(bids, hotel.room_types.size, forecast.stay, forecast.revenue)
  })

  allotments = allot(market, edit model, verdicts)
  if not follows(allotments, hotel.forecasts, verdicts) { panic("only open stays have rooms") }
  spare = rooms_left(left, allotments) else panic("the allotments fit")

  expected_revenue = revenue.expected(market, allotments)
  revenue_ceiling = revenue.ceiling(market, bids, verdicts)
  Plan {
    booked,
    left,
    bids,
    verdicts,
    allotments,
    spare,
    expected_revenue,
    revenue_ceiling,
    shared_revenue,
  }
}

spec fn is_at_least(hold: Hold, lowest_type: Int) -> Bool {
  every room_type, rooms in hold.by_type { rooms == 0 or room_type >= lowest_type }
}

// Each booking has a hold for its own nights and number of rooms.
fn honors(holds: [Hold], wanted: [Booking]) -> Bool {
  holds.size == wanted.size and every at, booking in wanted {
    holds[at].stay == booking.stay and holds[at].by_type.sum() == booking.rooms
  }
}

// Each forecast has a hold for its own nights, which is empty unless the stay is open.
fn follows(holds: [Hold], forecasts: [Forecast], verdicts: [Verdict]) -> Bool {
  claim if result {
    holds.size == forecasts.size and every at, forecast in forecasts {
      holds[at].stay == forecast.stay and (verdicts[at] is :open(_) or holds[at].by_type.sum() == 0)
    }
  }

  holds.size == forecasts.size == verdicts.size and every at, forecast in forecasts {
    holds[at].stay == forecast.stay and (verdicts[at] is :open(_) or holds[at].by_type.sum() == 0)
  }
}
