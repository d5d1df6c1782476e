// Small hotels for tests, and a slow search that shares no code with the solver.
import random
import time
import ./demand { Cents, Demand, Rooms }
import ./hotel { Booking, Forecast, Hotel, RoomGrid, Stay }

pub fn stay(arrival: Size, nights: Size, room_type: Size = 0) -> Stay {
  Stay { arrival, departure: arrival + nights, room_type }
}

pub fn hotel_with(take rooms: RoomGrid) -> Hotel {
  Hotel {
    room_types: List.filled_by(rooms[0].size, number => "type {number}"),
    dates: List.filled_by(rooms.size, night => time.Date.from_day_number(night)),
    rooms,
  }
}

pub fn random_hotel(edit rng: random.Rng, nights: Size, types: Size, most_rooms: Rooms) -> Hotel {
  var rooms: RoomGrid = List.filled(nights, List<Rooms>())
  for edit night in rooms {
    for _ in 0..types {
      night.push(max(rng.below(most_rooms + 1), rng.below(most_rooms + 1)))
    }
  }

  hotel_with(rooms)
}

pub fn random_stay(edit rng: random.Rng, hotel: Hotel) -> Stay {
  arrival = rng.below(hotel.rooms.size)
  nights = 1 + rng.below(min(hotel.rooms.size - arrival, 7))
  stay(arrival, nights, rng.below(hotel.room_types.size))
}

// One room for a stay, which earns `value`.
pub data Guest { stay: Stay, value: Int }

// The most that the guests can earn, by trying each in every type that will do, and in none.
pub fn best_total(rooms: RoomGrid, guests: [Guest]) -> Int {
  guest = guests.first() else return 0
  var best = best_total(rooms, guests[1..])
  for room_type in guest.stay.room_type..rooms[0].size {
    if rooms[guest.stay.arrival..guest.stay.departure].any(night => night[room_type] == 0) {
      continue
    }

    var rest = copy rooms
    for night in guest.stay.arrival..guest.stay.departure { rest[night][room_type] -= 1 }
    best = max(best, guest.value + best_total(rest, guests[1..]))
  }

  best
}

pub fn can_honor(rooms: RoomGrid, bookings: [Booking]) -> Bool {
  guests = bookings.flat_map(booking => {
    List.filled(booking.rooms, Guest { stay: booking.stay, value: 1 })
  })

  best_total(rooms, guests) == guests.size
}

// A stay that exactly `rooms` guests will ask for.
pub fn certain(wanted: Stay, revenue: Cents, rooms: Int = 1) -> Forecast {
  Forecast { stay: wanted, revenue, demand: Demand { mean: F64(rooms), deviation: 0.0 } }
}
