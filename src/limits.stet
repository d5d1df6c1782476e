// Gives each rate a shortest and a longest stay. A booking system sells every length between the
// two, so they can't reach across a stay that isn't open.
import ./demand { Cents }
import ./hotel { Forecast, Hotel, Stay }
import ./plan { Plan }
import ./verdict { BidPrices, open_lengths }

// What a booking system sets limits on: a rate, for one arrival and room type.
pub data Product { arrival: Size, room_type: Size, rate: Text }

// Every stay from `shortest` to `longest` nights.
pub data Span { shortest: Int, longest: Int }

// There's no span if none of the product's stays is open.
pub data Limit { product: Product, span: Span? }

// One of a product's stays in the forecast.
data Row { stay: Stay, price: Cents, is_open: Bool }

// Returns the products in the order of their first rows.
pub fn limits_of(hotel: Hotel, plan: Plan) -> List<Limit> {
  var products = Map<Product, List<Row>>()
  for at, forecast in hotel.forecasts {
    row = Row {
      stay: forecast.stay,
      price: forecast.price(),
      is_open: plan.verdicts[at] is :open(_),
    }

    products.get_or_insert(product_of(forecast), []).push(row)
  }

  products.map((product, rows) => {
    shortest_first = rows.sorted_by(row => row.stay.nights())
    Limit { product, span: best_span(plan.bids, hotel.room_types.size, shortest_first) }
  })
}

fn product_of(forecast: Forecast) -> Product {
  Product {
    arrival: forecast.stay.arrival,
    room_type: forecast.stay.room_type,
    rate: forecast.rate,
  }
}

// Of the unbroken ranges of open stays, returns the one with the most, and the first on a tie.
fn best_span(bids: BidPrices, type_count: Size, rows: [Row]) -> Span? {
  // The input refuses two forecasts for the same stay and rate.
  require every at in 1..rows.size { rows[at - 1].stay.nights() < rows[at].stay.nights() }

  var best: Span? = none, most = 0, start = 0
  for at, row in rows {
    if not row.is_open {
      start = at + 1
      continue
    }

    if start < at and not can_sell_between(bids, type_count, rows[at - 1], row) { start = at }
    if at + 1 - start > most {
      most = at + 1 - start
      best = Span { shortest: rows[start].stay.nights(), longest: row.stay.nights() }
    }
  }

  best
}

// A length that the forecast skips has no price, so it has to be open at the lower of these two.
fn can_sell_between(bids: BidPrices, type_count: Size, shorter: Row, longer: Row) -> Bool {
  is_open = open_lengths(bids, type_count, longer.stay, min(shorter.price, longer.price))
  every nights in shorter.stay.nights() + 1..longer.stay.nights() { is_open[nights - 1] }
}
