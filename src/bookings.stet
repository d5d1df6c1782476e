// Finds rooms for the existing bookings. They keep their room type unless it's oversold.
import ./hotel { Booking, Hotel, Stay }
import ./inventory { Hold }
import ./model { Model, Request }
import ./simplex { Curve }

// The bookings fit on the nights before this one, but not once it's included.
pub data Overbooked { night: Size }

// Returns a hold for each booking, in order.
pub fn place(hotel: Hotel) -> List<Hold> {
  var model = model_before(hotel, hotel.rooms.size)
  if model.solve_with_fewest_upgrades() {
    return model.holds(hotel.bookings.map(booking => Request {
      stay: booking.stay,
      rooms: booking.rooms,
    }))
  }

  nights: List<Size> = List.filled_by(hotel.rooms.size, night => night)
  fail Overbooked { night: nights.partition_point(night => fits_before(hotel, night + 1)) }
}

fn fits_before(hotel: Hotel, end: Size) -> Bool {
  var model = model_before(hotel, end)
  model.solve_in_whole_rooms()
}

// A model that has to place the part of each booking that falls before the night `end`.
fn model_before(hotel: Hotel, end: Size) -> Model {
  var totals = Map<Stay, Int>()
  for booking in hotel.bookings {
    if booking.stay.arrival >= end { continue }

    stay = Stay { ..booking.stay, departure: min(booking.stay.departure, end) }
    totals.get_or_insert(stay, 0) += booking.rooms
  }

  var curves = Map<Stay, Curve>()
  for stay, rooms in totals { curves[stay] = Curve.between(F64(rooms), F64(rooms)) }

  Model.new(hotel.rooms, hotel.room_types.size, curves)
}
