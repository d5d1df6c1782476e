// Small hotels for tests, and a slow search that shares no code with the solver.
import random
import time
import ./demand { Cents, Demand, Rooms }
import ./hotel { Booking, Forecast, Hotel, RoomGrid, Stay }
import ./inventory { Hold }

pub fn stay(arrival: Size, nights: Size, room_type: Size = 0) -> Stay {
  Stay { arrival, departure: arrival + nights, room_type }
}

pub fn hotel_with(take rooms: RoomGrid) -> Hotel {
  Hotel {
    room_types: List.filled_by(rooms[0].size, number => "type {number}"),
    dates: List.filled_by(rooms.size, night => time.Date.from_day_number(night)),
    rooms,
  }
}

pub fn random_hotel(edit rng: random.Rng, nights: Size, types: Size, most_rooms: Rooms) -> Hotel {
  var rooms: RoomGrid = List.filled(nights, List<Rooms>())
  for edit night in rooms {
    for _ in 0..types {
      night.push(max(rng.below(most_rooms + 1), rng.below(most_rooms + 1)))
    }
  }

  hotel_with(rooms)
}

pub fn random_stay(edit rng: random.Rng, hotel: Hotel) -> Stay {
  arrival = rng.below(hotel.rooms.size)
  nights = 1 + rng.below(min(hotel.rooms.size - arrival, 7))
  stay(arrival, nights, rng.below(hotel.room_types.size))
}

// One room for a stay, which earns `value`.
pub data Guest { stay: Stay, value: Int }

// The most that the guests can earn, by trying each in every type that will do, and in none.
pub fn best_total(rooms: RoomGrid, guests: [Guest]) -> Int {
  guest = guests.first() else return 0
  var best = best_total(rooms, guests[1..])
  for room_type in guest.stay.room_type..rooms[0].size {
    if not is_vacant(rooms, guest.stay, room_type) { continue }

    rest = without_room(rooms, guest.stay, room_type)
    best = max(best, guest.value + best_total(rest, guests[1..]))
  }

  best
}

pub fn can_honor(rooms: RoomGrid, bookings: [Booking]) -> Bool {
  guests = bookings.flat_map(booking => {
    List.filled(booking.rooms, Guest { stay: booking.stay, value: 1 })
  })

  best_total(rooms, guests) == guests.size
}

// A stay that exactly `rooms` guests will ask for.
pub fn certain(wanted: Stay, revenue: Cents, rooms: Int = 1) -> Forecast {
  Forecast { stay: wanted, revenue, demand: Demand { mean: F64(rooms), deviation: 0.0 } }
}

// Books a room for each of `tries` stays that finds one free. Each may have asked for a lower type
// than it found, so the lower types are oversold, and yet all the bookings can be honored.
pub fn oversell(edit hotel: Hotel, edit rng: random.Rng, tries: Size) {
  var left = copy hotel.rooms
  for _ in 0..tries {
    found = random_stay(edit rng, hotel)
    if not is_vacant(left, found, found.room_type) { continue }

    left = without_room(left, found, found.room_type)
    asked = Stay { ..found, room_type: rng.below(found.room_type + 1) }
    hotel.bookings.push(Booking { stay: asked, rooms: 1 })
  }
}

pub fn is_vacant(rooms: RoomGrid, wanted: Stay, room_type: Size) -> Bool {
  rooms[wanted.arrival..wanted.departure].all(night => night[room_type] > 0)
}

pub fn without_room(take rooms: RoomGrid, wanted: Stay, room_type: Size) -> RoomGrid {
  for night in wanted.arrival..wanted.departure { rooms[night][room_type] -= 1 }
  rooms
}

// A night counts once for each type that the guest goes up.
pub fn upgraded_nights(asked: Stay, given: Size) -> Int {
  (given - asked.room_type) * asked.nights()
}

pub fn total_upgraded_nights(holds: [Hold]) -> Int {
  var total = 0
  for hold in holds {
    for given, rooms in hold.by_type { total += rooms * upgraded_nights(hold.stay, given) }
  }

  total
}
