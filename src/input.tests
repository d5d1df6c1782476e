import ./samples { stay }

const two_types = "room_type,rank,rooms\nsuite,9,2\nstandard,1,10\n"
const forecast_header = "arrival,nights,room_type,rate,price,demand,deviation\n"

fn files_with(forecast_rows: Str, rooms: Str = two_types) -> Files {
  Files {
    rooms: File { name: "rooms", text: rooms },
    forecast: File { name: "forecast", text: forecast_header + forecast_rows },
  }
}

fn complaint(files: Files) -> Text {
  _ = read_hotel(files) catch e { return "{e.file}:{e.line}: {e.message}" }
  "accepted"
}

test "reads unsorted files, and lists only the nights that stays cover" {
  hotel = read_hotel(Files {
    ..files_with("9999-12-31,1,suite,flex,300,0.5,\n2028-02-28,3,standard,saver,80.25,4,1.5\n"),
    bookings: [
      File { name: "b", text: "guest,arrival,nights,room_type,rooms\nAnn,2028-02-27,2,suite,1" },
    ],
    out_of_service: [
      File {
        name: "o",
        text: "night,room_type,rooms\n2028-02-29,standard,3\n2028-02-29,standard,1\n2030-01-01,suite,1",
      },
    ],
  })

  expect hotel.room_types == ["standard", "suite"]
  expect "{hotel.dates}" == "[2028-02-27, 2028-02-28, 2028-02-29, 2028-03-01, 9999-12-31]"
  expect hotel.rooms == [[10, 2], [10, 2], [6, 2], [10, 2], [10, 2]]
  expect hotel.bookings == [Booking { stay: stay(0, 2, 1), rooms: 1 }]
  expect hotel.forecasts == [
    Forecast { stay: stay(4, 1, 1), rate: "flex", revenue: 30_000, demand: Demand { mean: 0.5 } },
    Forecast {
      stay: stay(1, 3),
      rate: "saver",
      revenue: 24_075,
      demand: Demand { mean: 4.0, deviation: 1.5 },
    },
  ]
}

test "rank alone orders the room types, and each keeps its own rooms" {
  rooms = "room_type,rank,rooms\na,10,5\nb,-1,3\nc,9,8\n"
  hotel = read_hotel(files_with("2027-03-01,1,c,flex,1,1,", rooms))
  expect hotel.room_types == ["b", "c", "a"] and hotel.rooms == [[3, 8, 5]]
  expect hotel.forecasts[0].stay.room_type == 1
}

test "rooms go out of service in their own type, even after a row that's ignored" {
  text = "night,room_type,rooms\n2027-02-01,standard,4\n2027-03-02,suite,1\n2027-03-01,standard,2"
  out_of_service: List<File> = [File { name: "out", text }]
  expect read_hotel(Files { ..files_with("2027-03-01,2,suite,a,1,1,"), out_of_service }).rooms
    == [[8, 2], [10, 1]]
}

test "reads what a spreadsheet saves" {
  rooms = "\u{feff}Room_Type, Rank ,Rooms\r\n\"twin, sea view\", 1, 4\r\n,,\r\n"
  expect read_hotel(files_with("", rooms)).room_types == ["twin, sea view"]
}

fn forecast_complaint(rows: Str) -> Text { complaint(files_with(rows)) }

test forecast_complaint {
  "2027-02-30,1,suite,a,1,1,"                            => "forecast:2: arrival: must be a date, such as 2026-01-02"
  "2027-03-01,0,suite,a,1,1,"                            => "forecast:2: nights: has to be at least 1"
  "2027-03-01,9223372036854775807,suite,a,1,1,"          => "forecast:2: the stay ends after the year 9999"
  "2027-03-01,1,loft,a,1,1,"                             => "forecast:2: loft isn't one of the room types (standard, suite)"
  "2027-03-01,1,suite,,1,1,"                             => "forecast:2: rate: can't be blank"
  "2027-03-01,1,suite,a,-1,1,"                           => "forecast:2: price: can't be negative"
  "2027-03-01,1,suite,a,1.005,1,"                        => "forecast:2: price: must be a number with at most 2 decimal places"
  "2027-03-01,2,suite,a,5000000000.01,1,"                => "forecast:2: the stay costs more than 10,000,000,000"
  "2027-03-01,1,suite,a,1,NaN,"                          => "forecast:2: demand: has to be from 0 to 1000000"
  "2027-03-01,1,suite,a,1,1,-2"                          => "forecast:2: deviation: has to be from 0 to 1000000"
  "2027-03-01,1,suite,a,1"                               => "forecast:2: a row has a different number of cells than the header"
  "2027-03-01,1,suite,a,1,1,\n2027-03-01,1,suite,a,2,2," => "forecast:3: line 2 has the same stay and rate"
}

fn rooms_complaint(rooms: Str) -> Text { complaint(files_with("", rooms)) }

test rooms_complaint {
  ""                                   => "rooms:1: the column room_type is missing"
  "room_type,rank,rooms"               => "rooms:1: there are no room types"
  "room_type,rank,rooms\na,1,1\na,2,1" => "rooms:3: a is listed twice"
  "room_type,rank,rooms\na,1,1\nb,1,1" => "rooms:3: a has the same rank"
  "room_type,rank,rooms\na,1,-1"       => "rooms:2: rooms: must be 0 to 1000000"
}

test "no more rooms can be out of service than there are" {
  out_of_service: List<File> = [
    File { name: "out", text: "night,room_type,rooms\n2027-03-01,suite,3" },
  ]
  expect complaint(Files { ..files_with("2027-03-01,1,suite,a,1,1,"), out_of_service })
    == "out:2: more rooms are out of service than the hotel has"
}
