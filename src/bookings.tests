import random
import ./demand { Rooms }
import ./hotel { RoomGrid }
import ./inventory
import ./samples {
  can_honor, hotel_with, is_vacant, oversell, random_hotel, random_stay, stay,
  total_upgraded_nights, upgraded_nights, without_room,
}

fn rooms_given(take rooms: RoomGrid, take bookings: List<Booking>) -> RoomGrid {
  place(Hotel { ..hotel_with(rooms), bookings }).map(hold => hold.by_type)
}

fn booked(stay_booked: Stay, rooms: Rooms = 1) -> Booking { Booking { stay: stay_booked, rooms } }

test "bookings that fit keep their room type" {
  expect rooms_given([[2, 5], [2, 5]], [booked(stay(0, 2), 2), booked(stay(1, 1, 1))])
    == [[2, 0], [0, 1]]
}

test "where a type is oversold, the shorter stay is upgraded, by as little as will do" {
  expect rooms_given(List.filled(3, [1, 1, 1]), [booked(stay(0, 3)), booked(stay(1, 1))])
    == [[1, 0, 0], [0, 1, 0]]
}

test "a guest who is moved up can oversell the next type in turn" {
  bookings = [booked(stay(0, 2), 2), booked(stay(0, 1, 1))]
  expect rooms_given(List.filled(2, [1, 1, 1]), bookings) == [[1, 1, 0], [0, 0, 1]]
}

test "a booking is upgraded only past types that are sold out on one of its nights" (seed: u32) {
  var rng = random.new(seed)
  (nights, types) = (1 + rng.below(14), 2 + rng.below(4))
  var hotel = random_hotel(edit rng, nights, types, 4)
  oversell(edit hotel, edit rng, rng.below(100))

  holds = place(hotel)
  left = inventory.rooms_left(hotel.rooms, holds) else panic("the bookings fit")
  for hold in holds {
    given = hold.by_type.find_last_where(rooms => rooms > 0) else panic("a booking has a room")
    for passed in hold.stay.room_type..given { expect not is_vacant(left, hold.stay, passed) }
  }
}

test "one guest goes up two types, where rounding would move two guests for longer" {
  rooms: RoomGrid = [[1, 1, 2], [1, 1, 2], [1, 2, 1], [2, 1, 1], [2, 1, 0]]
  expect rooms_given(rooms, [booked(stay(0, 3)), booked(stay(2, 3)), booked(stay(0, 4, 1))])
    == [[0, 0, 1], [1, 0, 0], [0, 1, 0]]
}

test "against trying every placing, none has fewer upgraded nights" (seed: u32) {
  var rng = random.new(seed)
  (nights, types) = (1 + rng.below(8), 2 + rng.below(3))
  var hotel = random_hotel(edit rng, nights, types, 2)
  oversell(edit hotel, edit rng, 16)

  upgraded = total_upgraded_nights(place(hotel))
  expect not fits_within(hotel.rooms, hotel.bookings, upgraded - 1)
  expect fits_within(hotel.rooms, hotel.bookings, upgraded)
}

// Whether bookings of one room each can be placed with at most `limit` upgraded nights.
fn fits_within(rooms: RoomGrid, bookings: [Booking], limit: Int) -> Bool {
  if limit < 0 { return false }

  asked = bookings.first()?.stay else return true
  for given in asked.room_type..rooms[0].size {
    if not is_vacant(rooms, asked, given) { continue }

    rest = without_room(rooms, asked, given)
    if fits_within(rest, bookings[1..], limit - upgraded_nights(asked, given)) { return true }
  }

  false
}

test "a free room of a lower type is no help" {
  expect rooms_given(
    [[9, 1], [9, 1]],
    [booked(stay(0, 2, 1)), booked(stay(1, 1, 1))],
  ) fails Overbooked { night: 1 }
}

test "nobody changes room type during a stay" {
  expect rooms_given([[0, 1], [1, 0]], [booked(stay(0, 2))]) fails Overbooked { night: 1 }
}

test "bookings are refused only if no placing of them fits" (seed: u32) {
  var rng = random.new(seed)
  var hotel = random_hotel(edit rng, 5, 3, 2)
  for _ in 0..rng.below(6) {
    hotel.bookings.push(booked(random_stay(edit rng, hotel), rng.below(3)))
  }

  holds = place(hotel) catch Overbooked { night } {
    expect not can_honor(hotel.rooms, cut_off(hotel.bookings, night + 1))
    expect can_honor(hotel.rooms, cut_off(hotel.bookings, night))
    return
  }

  expect holds.map(hold => booked(hold.stay, hold.rooms())) == hotel.bookings
  expect inventory.rooms_left(hotel.rooms, holds) is not none
}

fn cut_off(bookings: [Booking], end: Size) -> List<Booking> {
  bookings.filter(booking => booking.stay.arrival < end).map(booking => {
    booked(Stay { ..booking.stay, departure: min(booking.stay.departure, end) }, booking.rooms)
  })
}
