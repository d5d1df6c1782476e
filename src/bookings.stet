// Finds rooms for the existing bookings. They keep their room type unless it's oversold.
import ./hotel { Booking, Hotel, Stay }
import ./inventory { Hold }
import ./model { Model }
import ./simplex { Curve }

// The bookings fit on the nights before this one, but not once it's included.
pub data Overbooked { night: Size }

// Returns a hold for each booking, in order.
pub fn place(hotel: Hotel) -> List<Hold> {
  if solved_model(hotel, hotel.rooms.size) is some(model) { return model.holds(hotel.bookings) }

  nights: List<Size> = List.filled_by(hotel.rooms.size, night => night)
  fail Overbooked {
    night: nights.partition_point(night => solved_model(hotel, night + 1) is not none),
  }
}

// Places the part of each booking that falls before the night `end`, if that can be done.
fn solved_model(hotel: Hotel, end: Size) -> Model? {
  var totals = Map<Stay, Int>()
  for booking in hotel.bookings {
    if booking.stay.arrival >= end { continue }

    stay = Stay { ..booking.stay, departure: min(booking.stay.departure, end) }
    totals.get_or_insert(stay, 0) += booking.rooms
  }

  var curves = Map<Stay, Curve>()
  for stay, rooms in totals { curves[stay] = Curve.between(F64(rooms), F64(rooms)) }

  var model = Model.new(hotel.rooms, hotel.room_types.size, curves)
  if model.solve_in_whole_rooms() { model } else { none }
}
