// What a forecast's rows mustn't change. The hotels are full of ties, and are read from files,
// since that's where a row brings its nights.
import random
import ./hotel { Hotel }
import ./input { File, Files }
import ./plan { Plan }
import ./report { Section }

// The rows of each file, without its header.
data Rows {
  rooms: List<Text>,
  repairs: List<Text>,
  bookings: List<Text>,
  forecast: List<Text> = [],
}

fn file_of(header: Str, rows: [Text]) -> File {
  File { name: "file", text: "{header}\n{rows.join("\n")}" }
}

// There's no plan if the bookings don't fit.
fn Rows.solve(self, together: Bool) -> (Hotel, Plan)? {
  hotel = input.read_hotel(Files {
    rooms: file_of("room_type,rank,rooms", @rooms),
    forecast: file_of("arrival,nights,room_type,rate,price,demand,deviation", @forecast),
    bookings: [file_of("arrival,nights,room_type,rooms", @bookings)],
    out_of_service: [file_of("night,room_type,rooms", @repairs)],
  }) catch e {
    panic("the files are valid, but {e.message}")
  }

  solved = plan.make(hotel, together) catch _ { return none }
  (hotel, solved)
}

fn lines_of(section: Section, solved: (Hotel, Plan)) -> List<Text> {
  report.spreadsheet(section, solved.0, solved.1).text.lines().map(line => "{line}")
}

fn march(day: Int) -> Text { "2027-03-{day.zero_pad(2)}" }

// A stay in one of two busy spells, which have free nights before, between and after them.
fn busy_stay(edit rng: random.Rng, room_type: Int) -> Text {
  "{march(8 + 10 * rng.below(2) + rng.below(3))},{2 + rng.below(2)},t{room_type}"
}

fn booked_hotel(edit rng: random.Rng) -> Rows {
  var rows = Rows { rooms: [], repairs: [], bookings: [] }
  for rank in 0..2 + rng.below(3) {
    rows.rooms.push("t{rank},{rank},{1 + rng.below(2 + rank)}")
    rows.repairs.push("{march(1 + rng.below(31))},t{rank},1")
  }

  for _ in 0..2 + rng.below(8) { rows.bookings.push("{busy_stay(edit rng, 0)},1") }
  rows
}

fn drawn_forecast(edit rng: random.Rng, types: Size) -> List<Text> {
  var forecast = List<Text>()
  for rate in 0..rng.below(14) {
    wanted = busy_stay(edit rng, rng.below(types))
    deviation = if rng.below(4) == 0 { "" } else { "0" }
    forecast.push("{wanted},{rate},{100 * (1 + rng.below(2))},{1 + rng.below(2)},{deviation}")
  }

  forecast
}

test "which bookings are upgraded doesn't depend on the forecast" (seed: u32) {
  var rng = random.new(seed), rows = booked_hotel(edit rng)
  alone = rows.solve(false).map(solved => solved.1.booked.map(hold => hold.by_type))
  rows.forecast = drawn_forecast(edit rng, rows.rooms.size)
  rows.forecast.push("{march(1 + rng.below(31))},{1 + rng.below(20)},t0,long,100,1,")
  expect rows.solve(each(false, true)).map(solved => solved.1.booked.map(hold => hold.by_type))
    == alone
}

test "rows with no demand add their own lines, and change no other line or total" (seed: u32) {
  var rng = random.new(seed), rows = booked_hotel(edit rng)
  together = each(false, true)
  rows.forecast = drawn_forecast(edit rng, rows.rooms.size)
  before = rows.solve(together) else return
  for rate in 0..=rng.below(4) {
    wanted = "{march(1 + rng.below(31))},{1 + rng.below(9)},t{rng.below(rows.rooms.size)}"
    row = "{wanted},whatif{rate},{Int(10).pow(rng.below(10))},0,{["", "0", "3"][rng.below(3)]}"
    rows.forecast.insert(rng.below(rows.forecast.size + 1), row)
  }

  after = rows.solve(together) else panic("the bookings still fit")
  for section in [Section.stays, Section.upgrades, Section.limits] {
    expect lines_of(section, after).filter(line => not line.contains("whatif"))
      == lines_of(section, before)
  }

  nights = lines_of(:nights, before)
  expect lines_of(:nights, after).filter(line => nights.has(line)) == nights
  expect lines_of(:nights, after)
    .all(line => nights.has(line) or line.ends_with(",0,0.00") or line.ends_with(",0,0,0,0,full"))
  expect totals(after.1) == totals(before.1)
}

fn totals(solved: Plan) -> (i128, i128, i128?) {
  (solved.expected_revenue, solved.revenue_ceiling, solved.shared_revenue)
}
