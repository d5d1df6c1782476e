// Lays out a plan, as a page to read or as one table for a spreadsheet.
import csv
import unicode { Align }
import ./hotel { Hotel, Stay }
import ./inventory { Hold }
import ./limits { Limit, Product, limits_of }
import ./plan { Plan }
import ./verdict { Verdict }

// A table with no title is left off the page.
pub table Section | title: Str? {
  nights          | "Bid prices"
  stays           | "Stays"
  upgrades        | "Existing bookings to upgrade"
  limits          | none
}

// What's printed, and the lines that follow it on standard error.
pub data Output { text: Text, warnings: List<Text> = [] }

data Table { columns: List<(Text, Align)>, rows: List<List<Text>> = [], warnings: List<Text> = [] }

fn Table.with_header(self) -> List<List<Text>> { [@columns.map(column => column.0)] + @rows }

pub fn page(hotel: Hotel, plan: Plan) -> Output {
  var text = summary(plan)
  for section in Section.all {
    title = section.title else continue
    contents = table_of(section, hotel, plan)
    if contents.rows.is_empty() { continue }

    text.add("\n{title}\n")
    text.add(unicode.format_table(contents.with_header(), contents.columns.map(column => column.1)))
  }

  Output { text }
}

pub fn spreadsheet(section: Section, hotel: Hotel, plan: Plan) -> Output {
  contents = table_of(section, hotel, plan)
  var writer = csv.Writer.for_people(',', line_ending: :lf)
  for row in contents.with_header() { writer.write_row(row) }
  Output { text: writer.take_text(), warnings: contents.warnings }
}

fn summary(plan: Plan) -> Text {
  open = plan.verdicts.count(verdict => verdict is :open(_))
  booked = plan.booked.sum(hold => hold.rooms())
  upgraded = plan.booked.sum(upgraded_rooms)
  last_line = if plan.shared_revenue is some(revenue) {
    "Expected revenue if the rooms are shared: {money(revenue)}"
  } else {
    "No allotments could expect more than: {money(plan.revenue_ceiling)}"
  }

  """
    Stays on sale: {open} of {plan.verdicts.size}
    Booked rooms honored: {booked}, of which {upgraded} upgraded
    Expected revenue from the allotments: {money(plan.expected_revenue)}
    {last_line}

    """
}

fn table_of(section: Section, hotel: Hotel, plan: Plan) -> Table {
  match section {
    :nights => nights_table(hotel, plan)
    :stays => stays_table(hotel, plan)
    :upgrades => upgrades_table(hotel, plan)
    :limits => limits_table(hotel, plan)
  }
}

const weekdays: List<Text> = ["Mon", "Tue", "Wed", "Thu", "Fri", "Sat", "Sun"]

fn nights_table(hotel: Hotel, plan: Plan) -> Table {
  var nights = Table {
    columns: [
      ("night", :left),
      ("day", :left),
      ("room_type", :left),
      ("rooms", :right),
      ("booked", :right),
      ("left", :right),
      ("allotted", :right),
      ("bid_price", :right),
    ],
  }

  for night, date in hotel.dates {
    for room_type, name in hotel.room_types {
      (rooms, left) = (hotel.rooms[night][room_type], plan.left[night][room_type])
      allotted = left - plan.spare[night][room_type]
      price = if plan.bids[night][room_type] is some(bid) { money(bid) } else { "full" }
      day = weekdays[date.weekday() - 1]
      nights.rows.push([
        "{date}",
        day,
        name,
        "{rooms}",
        "{rooms - left}",
        "{left}",
        "{allotted}",
        price,
      ])
    }
  }

  nights
}

const stay_columns: List<(Text, Align)> = [
  ("arrival", :left),
  ("nights", :right),
  ("room_type", :left),
]

fn stay_cells(hotel: Hotel, stay: Stay) -> List<Text> {
  ["{hotel.dates[stay.arrival]}", "{stay.nights()}", hotel.room_types[stay.room_type]]
}

// The rows are in the forecast's order, so that they can be set beside it.
fn stays_table(hotel: Hotel, plan: Plan) -> Table {
  // Each stay's row shows its own verdict and offer.
  claim result.rows.size == hotel.forecasts.size
  claim every at, row in result.rows {
    (bid_total, priced_as, status) = (row[5], row[7], row[8])
    match plan.verdicts[at] {
      :open(offer) | :closed(offer) => bid_total == money(offer.cost)
        and priced_as == hotel.room_types[offer.room_type]
        and status == if plan.verdicts[at] is :open(_) { "open" } else { "closed" }
      :full => bid_total == "" and priced_as == "" and status == "full"
    }
  }

  columns: List<(Text, Align)> = [
    ("rate", :left),
    ("revenue", :right),
    ("bid_total", :right),
    ("margin", :right),
    ("priced_as", :left),
    ("status", :left),
    ("allotted", :right),
    ("upgrades", :left),
  ]

  var stays = Table { columns: stay_columns + columns }
  for at, forecast in hotel.forecasts {
    hold = plan.allotments[at]
    var row = stay_cells(hotel, forecast.stay)
    row.append([forecast.rate, money(forecast.revenue)])
    row.append(verdict_cells(hotel, forecast.revenue, plan.verdicts[at]))
    row.append(["{hold.rooms()}", upgrades_text(hotel, hold)])
    stays.rows.push(row)
  }

  stays
}

fn verdict_cells(hotel: Hotel, revenue: Int, verdict: Verdict) -> List<Text> {
  (offer, status) = match verdict {
    :open(offer) => (offer, "open")
    :closed(offer) => (offer, "closed")
    :full => return ["", "", "", "full"]
  }

  [money(offer.cost), money(revenue - offer.cost), hotel.room_types[offer.room_type], status]
}

fn upgrades_table(hotel: Hotel, plan: Plan) -> Table {
  columns: List<(Text, Align)> = [("rooms", :right), ("upgrades", :left)]
  rows = plan.booked.filter(hold => upgraded_rooms(hold) > 0).map(hold => {
    var row = stay_cells(hotel, hold.stay)
    row.append(["{hold.rooms()}", upgrades_text(hotel, hold)])
    row
  })

  Table { columns: stay_columns + columns, rows }
}

fn upgraded_rooms(hold: Hold) -> Int { hold.rooms() - hold.by_type[hold.stay.room_type] }

// Such as "2 to deluxe, 1 to suite".
fn upgrades_text(hotel: Hotel, hold: Hold) -> Text {
  var parts = List<Text>()
  for room_type, rooms in hold.by_type {
    if room_type > hold.stay.room_type and rooms > 0 {
      parts.push("{rooms} to {hotel.room_types[room_type]}")
    }
  }

  parts.join(", ")
}

fn limits_table(hotel: Hotel, plan: Plan) -> Table {
  limits = limits_of(hotel, plan)
  Table {
    columns: [
      ("arrival", :left),
      ("room_type", :left),
      ("rate", :left),
      ("min_nights", :right),
      ("max_nights", :right),
      ("status", :left),
    ],
    rows: limits.map(limit => limit_cells(hotel, limit)),
    warnings: limits.filter_map(limit => left_out_warning(hotel, limit)),
  }
}

fn limit_cells(hotel: Hotel, limit: Limit) -> List<Text> {
  // The row shows its own limits, and is closed only if there are none.
  claim {
    (min_nights, max_nights, status) = (result[3], result[4], result[5])
    if limit.span is some(span) {
      min_nights == "{span.shortest}" and max_nights == "{span.longest}" and status == "open"
    } else {
      min_nights == "" and max_nights == "" and status == "closed"
    }
  }

  product = limit.product
  (arrival, room_type) = ("{hotel.dates[product.arrival]}", hotel.room_types[product.room_type])
  span = limit.span else return [arrival, room_type, product.rate, "", "", "closed"]
  [arrival, room_type, product.rate, "{span.shortest}", "{span.longest}", "open"]
}

fn left_out_warning(hotel: Hotel, limit: Limit) -> Text? {
  if limit.left_out.is_empty() { return none }

  Product { arrival, room_type, rate } = limit.product
  product = "{hotel.dates[arrival]} {hotel.room_types[room_type]} {rate}"
  lengths = limit.left_out.map(nights => "{nights}").join(", ")
  "open stays left out of {product}: nights {lengths}"
}

// A total can be too large for a Decimal.
fn money(cents: i128) -> Text {
  sign = if cents < 0 { "-" } else { "" }
  "{sign}{cents.abs() / 100}.{Int(cents.abs() % 100).zero_pad(2)}"
}
