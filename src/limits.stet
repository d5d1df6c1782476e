// Gives each rate a shortest and a longest stay. A booking system sells every length between the
// two, so they can't reach across a stay that isn't open.
import ./hotel { Forecast, Hotel }
import ./plan { Plan }

// What a booking system sets limits on: a rate, for one arrival and room type.
pub data Product { arrival: Size, room_type: Size, rate: Text }

// Every stay from `shortest` to `longest` nights.
pub data Span { shortest: Int, longest: Int }

// There's no span if none of the product's stays is open.
pub data Limit { product: Product, span: Span? }

// One of a product's stays in the forecast.
data Length { nights: Int, is_open: Bool }

// Returns the products in the order of their first rows.
pub fn limits_of(hotel: Hotel, plan: Plan) -> List<Limit> {
  var products = Map<Product, List<Length>>()
  for row, forecast in hotel.forecasts {
    length = Length { nights: forecast.stay.nights(), is_open: plan.verdicts[row] is :open(_) }
    products.get_or_insert(product_of(forecast), []).push(length)
  }

  products.map((product, lengths) => {
    Limit { product, span: best_span(lengths.sorted_by(length => length.nights)) }
  })
}

fn product_of(forecast: Forecast) -> Product {
  Product {
    arrival: forecast.stay.arrival,
    room_type: forecast.stay.room_type,
    rate: forecast.rate,
  }
}

// Of the unbroken ranges of open stays, returns the one with the most, and the first on a tie.
fn best_span(lengths: [Length]) -> Span? {
  // The input refuses two forecasts for the same stay and rate.
  require every at in 1..lengths.size { lengths[at - 1].nights < lengths[at].nights }

  var best: Span? = none, most = 0, start = 0
  for at, length in lengths {
    if not length.is_open {
      start = at + 1
      continue
    }

    if start < at and lengths[at - 1].nights + 1 < length.nights { start = at }
    if at + 1 - start > most {
      most = at + 1 - start
      best = Span { shortest: lengths[start].nights, longest: length.nights }
    }
  }

  best
}
