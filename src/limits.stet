// Gives each rate a shortest and a longest stay. A booking system sells every length between the
// two, so they can't reach across a stay that isn't open.
import big { Integer }
import ./demand { Cents }
import ./hotel { Forecast, Hotel, Stay }
import ./plan { Plan }
import ./pool { decimal_places, in_units }
import ./verdict { BidPrices, Verdict, can_end_after, open_lengths }

// What a booking system sets limits on: a rate, for one arrival and room type.
pub data Product { arrival: Size, room_type: Size, rate: Text }

// Every stay from `shortest` to `longest` nights.
pub data Span { shortest: Int, longest: Int }

// There's no span if none of the product's stays is open. `left_out` has the lengths of its open
// stays that are outside the span, the shortest first.
pub data Limit { product: Product, span: Span?, left_out: List<Int> }

// One of a product's stays in the forecast. Its worth is its demand times its revenue, in units so
// small that every row's is a whole number.
data Row { stay: Stay, price: Cents, is_open: Bool, worth: Integer } where not worth.negative

// Returns the products in the order of their first rows.
pub fn limits_of(hotel: Hotel, plan: Plan) -> List<Limit> {
  // Each product in the forecast is listed once, and no other is.
  claim every forecast in hotel.forecasts {
    any limit in result { is_for(limit.product, forecast) }
  }

  claim every limit in result {
    any forecast in hotel.forecasts { is_for(limit.product, forecast) }
  }

  claim every at, limit in result {
    every earlier in 0..at { result[earlier].product != limit.product }
  }

  // A product with an open stay is never closed, and a stay that isn't open is never sold.
  claim every limit in result {
    every at, forecast in hotel.forecasts {
      if is_for(limit.product, forecast) {
        if plan.verdicts[at] is :open(_) {
          limit.span is not none
        } else {
          not sells(limit.span, forecast.stay.nights())
        }
      }
    }
  }

  // Every open stay is within its limits, or else is left out, and no other stay is.
  claim every limit in result {
    every at, forecast in hotel.forecasts {
      if is_for(limit.product, forecast) and plan.verdicts[at] is :open(_) {
        sells(limit.span, forecast.stay.nights()) or limit.left_out.has(forecast.stay.nights())
      }
    }
  }

  claim every limit in result {
    every nights in limit.left_out {
      not sells(limit.span, nights) and any at, forecast in hotel.forecasts {
        is_for(limit.product, forecast)
          and forecast.stay.nights() == nights
          and plan.verdicts[at] is :open(_)
      }
    }
  }

  // Both limits are lengths that the forecast has.
  claim every limit in result {
    if limit.span is some(span) {
      span.shortest <= span.longest
        and (any forecast in hotel.forecasts {
          is_for(limit.product, forecast) and forecast.stay.nights() == span.shortest
        })
        and (any forecast in hotel.forecasts {
          is_for(limit.product, forecast) and forecast.stay.nights() == span.longest
        })
    }
  }

  // A skipped length that's sold covers its bid prices, at a price that the product is forecast at.
  claim every limit in result {
    if limit.span is some(span) {
      every nights in span.shortest..span.longest + 1 {
        any forecast in hotel.forecasts {
          is_for(limit.product, forecast)
            and (forecast.stay.nights() == nights
              or can_end_after(
                plan.bids,
                hotel.room_types.size,
                forecast.stay,
                nights,
                forecast.revenue / forecast.stay.nights(),
              ))
        }
      }
    }
  }

  worths = worths_of(hotel.forecasts)
  rows_by_product(hotel.forecasts, plan.verdicts, worths).map((product, rows) => {
    span = span_of(plan.bids, hotel.room_types.size, rows)
    Limit { product, span, left_out: open_outside(span, rows) }
  })
}

fn open_outside(span: Span?, rows: [Row]) -> List<Int> {
  claim every row in rows {
    if span is not none and row.is_open {
      sells(span, row.stay.nights()) or result.has(row.stay.nights())
    }
  }

  claim every nights in result {
    not sells(span, nights) and any row in rows { row.is_open and row.stay.nights() == nights }
  }

  kept = span else return []
  lengths = rows.filter(row => row.is_open).map(row => row.stay.nights())
  lengths.filter(nights => nights < kept.shortest or nights > kept.longest).sorted()
}

fn worths_of(forecasts: [Forecast]) -> List<Integer> {
  places = decimal_places(forecasts.map(forecast => forecast.demand.mean))
  forecasts.map(forecast => in_units(forecast.demand.mean, places).mul_int(forecast.revenue))
}

fn rows_by_product(
  forecasts: [Forecast],
  verdicts: [Verdict],
  worths: [Integer],
) -> Map<Product, List<Row>> {
  // Each forecast is under its own product, and nothing else is.
  claim every at, forecast in forecasts {
    result.get(product_of(forecast)) is some(rows)
      and rows.has(row_of(forecast, verdicts[at], worths[at]))
  }

  claim every product, rows in result {
    rows.size > 0 and every row in rows {
      any at, forecast in forecasts {
        is_for(product, forecast) and row == row_of(forecast, verdicts[at], worths[at])
      }
    }
  }

  var products = Map<Product, List<Row>>()
  for at, forecast in forecasts {
    products.get_or_insert(product_of(forecast), [])
      .push(row_of(forecast, verdicts[at], worths[at]))
  }

  products
}

fn row_of(forecast: Forecast, verdict: Verdict, worth: Integer) -> Row {
  Row { stay: forecast.stay, price: forecast.price(), is_open: verdict is :open(_), worth }
}

spec fn is_for(product: Product, forecast: Forecast) -> Bool {
  forecast.stay.arrival == product.arrival
    and forecast.stay.room_type == product.room_type
    and forecast.rate == product.rate
}

spec fn sells(span: Span?, nights: Int) -> Bool {
  span is some(lengths) and lengths.shortest <= nights <= lengths.longest
}

fn product_of(forecast: Forecast) -> Product {
  Product {
    arrival: forecast.stay.arrival,
    room_type: forecast.stay.room_type,
    rate: forecast.rate,
  }
}

// The span's ends are rows, its rows are open, and its other lengths would be at some row's price.
spec fn is_safe(
  bids: [List<Cents?>],
  type_count: Int,
  rows: [Row],
  shortest: Int,
  longest: Int,
) -> Bool {
  shortest <= longest
    and (any row in rows { row.stay.nights() == shortest })
    and (any row in rows { row.stay.nights() == longest })
    and (every row in rows {
      if shortest <= row.stay.nights() <= longest { row.is_open }
    })
    and every nights in shortest..longest + 1 {
      any row in rows {
        row.stay.nights() == nights or can_end_after(bids, type_count, row.stay, nights, row.price)
      }
    }
}

// The rows may be in any order.
fn span_of(bids: BidPrices, type_count: Size, rows: [Row]) -> Span? {
  claim if result is some(span) {
    is_safe(bids, type_count, rows, span.shortest, span.longest)
  } else {
    every row in rows { not row.is_open }
  }

  best_span(bids, type_count, rows.sorted_by(row => row.stay.nights()))
}

// Each length between the two stays would be open at the lower of their prices.
spec fn is_joined(bids: [List<Cents?>], type_count: Int, shorter: Row, longer: Row) -> Bool {
  every nights in shorter.stay.nights() + 1..longer.stay.nights() {
    can_end_after(bids, type_count, longer.stay, nights, min(shorter.price, longer.price))
  }
}

// The rows from `first` to `last` are open, and so is every length between them.
spec fn is_unbroken(
  bids: [List<Cents?>],
  type_count: Int,
  rows: [Row],
  first: Int,
  last: Int,
) -> Bool {
  0 <= first <= last < rows.size and every at in first..last + 1 {
    rows[at].is_open and (at == first or is_joined(bids, type_count, rows[at - 1], rows[at]))
  }
}

spec fn total_worth(rows: [Row]) -> Int { rows.sum(row => row.worth.value()) }

// No unbroken range that ends before the row `end` is worth more than this.
spec fn is_most(bids: [List<Cents?>], type_count: Int, rows: [Row], end: Int, worth: Int) -> Bool {
  every last in 0..end {
    every first in 0..last + 1 {
      if is_unbroken(bids, type_count, rows, first, last) {
        total_worth(rows[first..last + 1]) <= worth
      }
    }
  }
}

// Of the unbroken ranges of open stays, returns the one that's worth the most. On a tie, it's the
// one with the most stays, and then the one with the shorter stays.
fn best_span(bids: BidPrices, type_count: Size, rows: [Row]) -> Span? {
  // The input refuses two forecasts for the same stay and rate.
  require every at in 1..rows.size { rows[at - 1].stay.nights() < rows[at].stay.nights() }
  claim if result is some(span) {
    is_safe(bids, type_count, rows, span.shortest, span.longest)
  } else {
    every row in rows { not row.is_open }
  }

  // No other unbroken range is worth more.
  claim if result is some(span) {
    any last in 0..rows.size {
      any first in 0..last + 1 {
        rows[first].stay.nights() == span.shortest
          and rows[last].stay.nights() == span.longest
          and is_most(bids, type_count, rows, rows.size, total_worth(rows[first..last + 1]))
      }
    }
  }

  prove every at, row in rows {
    every earlier in 0..at { rows[earlier].stay.nights() < row.stay.nights() }
  }

  var best: Span? = none, most_worth = Integer.from_int(0), most_stays = 0
  var start = 0, worth = Integer.from_int(0)
  spec var best_first = 0
  spec var best_last = 0
  for at, row in rows {
    invariant 0 <= start <= at
    invariant if start < at { worth.value() == total_worth(rows[start..at]) }
    invariant start == 0
      or not rows[start - 1].is_open
      or (start < at and not is_joined(bids, type_count, rows[start - 1], rows[start]))

    invariant is_most(bids, type_count, rows, at, most_worth.value())
    invariant if best is some(span) {
      0 <= best_first <= best_last < at
        and rows[best_first].stay.nights() == span.shortest
        and rows[best_last].stay.nights() == span.longest
        and most_worth.value() == total_worth(rows[best_first..best_last + 1])
    }

    invariant if start < at {
      is_safe(bids, type_count, rows, rows[start].stay.nights(), rows[at - 1].stay.nights())
    }

    invariant if best is some(span) {
      is_safe(bids, type_count, rows, span.shortest, span.longest)
    } else {
      most_stays == 0
        and most_worth.value() == 0
        and every earlier in rows[..at] { not earlier.is_open }
    }

    if not row.is_open {
      start = at + 1
      continue
    }

    if start < at and not can_sell_between(bids, type_count, rows[at - 1], row) { start = at }
    prove is_safe(bids, type_count, rows, rows[start].stay.nights(), row.stay.nights())
    worth = if start == at { row.worth } else { worth.add(row.worth) }
    prove worth.value() == total_worth(rows[start..at + 1])
    prove every first in start..at + 1 { total_worth(rows[first..at + 1]) <= worth.value() } by {
      prove total_worth(rows[start..first]) >= 0
    }

    stays = at + 1 - start
    order = worth.compare(most_worth)
    if order > 0 or (order == 0 and stays > most_stays) {
      (most_worth, most_stays) = (worth, stays)
      spec best_first = start
      spec best_last = at
      best = Span { shortest: rows[start].stay.nights(), longest: row.stay.nights() }
    }
  }

  best
}

// A length that the forecast skips has no price, so it has to be open at the lower of these two.
fn can_sell_between(bids: BidPrices, type_count: Size, shorter: Row, longer: Row) -> Bool {
  claim if result {
    every nights in shorter.stay.nights() + 1..longer.stay.nights() {
      can_end_after(bids, type_count, longer.stay, nights, longer.price)
    }
  }

  claim result == is_joined(bids, type_count, shorter, longer)

  is_open = open_lengths(bids, type_count, longer.stay, min(shorter.price, longer.price))
  every nights in shorter.stay.nights() + 1..longer.stay.nights() { is_open[nights - 1] }
}
