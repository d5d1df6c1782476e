// Reads the analyst's CSV files. Every number's range is checked here.
import csv
import time { Date }
import ./demand { Cents, Demand, Rooms }
import ./hotel { Booking, Forecast, Hotel, RoomGrid, Stay }

// The name is for messages.
pub data File { name: Text, text: Text }

pub data Files {
  rooms: File,
  forecast: File,
  bookings: List<File> = [],
  out_of_service: List<File> = [],
}

pub data Mistake { file: Text, line: Int, message: Text }

type Name = Text where not it.is_empty(), "can't be blank"
type Nights = Int where it >= 1, "has to be at least 1"
type Money = Decimal(2)
type Price = Money where it >= 0, "can't be negative"
type Guests = F64 where 0.0 <= it <= F64(demand.max_rooms), "has to be from 0 to 1000000"

data TypeRow { room_type: Name, rank: Int, rooms: Rooms }
data BookingRow { arrival: Date, nights: Nights, room_type: Name, rooms: Rooms }
data OutOfServiceRow { night: Date, room_type: Name, rooms: Rooms }

data ForecastRow {
  arrival: Date,
  nights: Nights,
  room_type: Name,
  rate: Name,
  price: Price,
  demand: Guests,
  deviation: Guests?,
}

TypeRow is csv.Csv
BookingRow is csv.Csv
OutOfServiceRow is csv.Csv
ForecastRow is csv.Csv

data Place { file: Str, line: Int }

fn Place.mistake(self, take message: Text) -> Mistake {
  Mistake { file: @file, line: @line, message }
}

pub fn read_hotel(files: Files) -> Hotel {
  types = read_types(files.rooms)
  var booking_rows = List<(Place, BookingRow)>()
  for file in files.bookings { booking_rows.append(read_rows<BookingRow>(file)) }
  forecast_rows = read_rows<ForecastRow>(files.forecast)

  var nights = Set<Date>()
  for (place, row) in booking_rows { nights.extend(nights_of(place, row.arrival, row.nights)) }
  for (place, row) in forecast_rows { nights.extend(nights_of(place, row.arrival, row.nights)) }

  var hotel = Hotel {
    room_types: types.map(row => row.room_type),
    dates: nights.keys().sorted(),
    rooms: List.filled(nights.size, types.map(row => row.rooms)),
  }

  for file in files.out_of_service { take_out_of_service(edit hotel, file) }

  for (place, row) in booking_rows {
    stay = stay_of(hotel, place, row.arrival, row.nights, row.room_type)
    hotel.bookings.push(Booking { stay, rooms: row.rooms })
  }

  hotel.forecasts = forecasts_of(hotel, forecast_rows)
  hotel
}

// Every column has to be there, so that a misspelled one can't go unnoticed. Others are ignored.
fn read_rows<Row: csv.Csv + Owned>(file: File) -> List<(Place, Row)> {
  var rows = List<(Place, Row)>()
  {
    var reader = csv.named_reader(file.text, ',')
    reader.rename_columns(name => name.trim().lower_ascii())
    if csv.column_names<Row>().first_where(name => not reader.names.has(name)) is some(name) {
      fail Mistake { file: file.name, line: 1, message: "the column {name} is missing" }
    }

    while reader.next() {
      if reader.row.all(cell => cell.is_blank()) { continue }

      row = reader.decode<Row>(csv.RecordOptions { trim_cells: true })
      rows.push((Place { file: file.name, line: reader.line }, row))
    }
  } catch e {
    (line, message) = match e {
      csv.ParseError(bad) => (Int(bad.line), "{bad.kind.message()}")
      csv.RecordError(bad) => (bad.line, "{bad.column}: {bad.message}")
      Mistake(bad) => (bad.line, bad.message)
    }

    fail Mistake { file: file.name, line, message }
  }

  rows
}

// Returns the room types, the lowest first.
fn read_types(file: File) -> List<TypeRow> {
  var types = List<TypeRow>()
  for (place, row) in read_rows<TypeRow>(file) {
    for other in types {
      if other.room_type == row.room_type { fail place.mistake("{row.room_type} is listed twice") }
      if other.rank == row.rank { fail place.mistake("{other.room_type} has the same rank") }
    }

    types.push(row)
  }

  if types.is_empty() {
    fail Mistake { file: file.name, line: 1, message: "there are no room types" }
  }

  types.sorted_by(row => row.rank)
}

fn nights_of(place: Place, arrival: Date, nights: Nights) -> List<Date> {
  last = arrival.plus_days(nights - 1) else fail place.mistake("the stay ends after the year 9999")
  arrival.through(last)
}

fn type_number(hotel: Hotel, place: Place, name: Str) -> Size {
  hotel.room_types.find_where(known => known == name)
    else fail place.mistake("{name} isn't one of the room types ({hotel.room_types.join(", ")})")
}

fn night_number(hotel: Hotel, date: Date) -> Size? {
  night = hotel.dates.partition_point(earlier => earlier < date)
  if hotel.dates.get(night) == date { night } else { none }
}

fn stay_of(hotel: Hotel, place: Place, date: Date, nights: Nights, type_name: Str) -> Stay {
  arrival = night_number(hotel, date) else panic("every stay's nights are listed")
  Stay { arrival, departure: arrival + nights, room_type: type_number(hotel, place, type_name) }
}

// Rows for the same night and type add up. A night that no stay covers isn't part of the plan.
fn take_out_of_service(edit hotel: Hotel, file: File) {
  for (place, row) in read_rows<OutOfServiceRow>(file) {
    room_type = type_number(hotel, place, row.room_type)
    night = night_number(hotel, row.night) else continue
    hotel.rooms[night][room_type] = Rooms.of(hotel.rooms[night][room_type] - row.rooms)
      else fail place.mistake("more rooms are out of service than the hotel has")
  }
}

fn forecasts_of(hotel: Hotel, rows: [(Place, ForecastRow)]) -> List<Forecast> {
  var forecasts = List<Forecast>(), lines = Map<(Stay, Text), Int>()
  for (place, row) in rows {
    stay = stay_of(hotel, place, row.arrival, row.nights, row.room_type)
    first_line = lines.get_or_insert((stay, row.rate), place.line)
    if first_line != place.line {
      fail place.mistake("line {first_line} has the same stay and rate")
    }

    revenue = Cents.of(i128(row.price.units) * row.nights)
      else fail place.mistake("the stay costs more than {(demand.max_cents / 100).with_commas()}")
    guests = Demand { mean: row.demand, deviation: row.deviation }
    forecasts.push(Forecast { stay, rate: row.rate, revenue, demand: guests })
  }

  forecasts
}
