// What the analyst supplies. Nights and room types are numbered from 0, the earliest night and the
// lowest type first.
import time
import ./demand { Cents, Demand, Rooms }

// A room from the night `arrival` up to the night before `departure`, of `room_type` or a better
// one.
pub data Stay { arrival: Size, departure: Size, room_type: Size } where arrival < departure

pub fn Stay.nights(self) -> Int { @departure - @arrival }

pub data Booking { stay: Stay, rooms: Rooms }

// The demand for a stay at one rate. `revenue` is what one room pays for all its nights.
pub data Forecast { stay: Stay, rate: Text = "", revenue: Cents, demand: Demand }

// What one room pays for one night.
pub fn Forecast.price(self) -> Cents { @revenue / @stay.nights() }

// A number of rooms for each night, and within that for each room type.
pub type RoomGrid = List<List<Rooms>>

// `dates` has each night that some stay covers, in order, and `rooms` has a row for each.
pub data Hotel {
  room_types: List<Text>,
  dates: List<time.Date>,
  rooms: RoomGrid,
  bookings: List<Booking> = [],
  forecasts: List<Forecast> = [],
}
