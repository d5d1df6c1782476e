// Gives each rate a shortest and a longest stay. A booking system sells every length between the
// two, so they can't reach across a stay that isn't open.
import big { Integer }
import ./decimals { Unit }
import ./hotel { Forecast, Hotel }
import ./plan { Plan }
import ./spans { Row, Span, best_span }
import ./verdict { Verdict, can_end_after }

// What a booking system sets limits on: a rate, for one arrival and room type.
pub data Product { arrival: Size, room_type: Size, rate: Text }

// There's no span if none of the product's stays is open. `left_out` has the lengths of its open
// stays that are outside the span, the shortest first.
pub data Limit { product: Product, span: Span?, left_out: List<Int> }

// Returns the products in the order of their first rows.
pub fn limits_of(hotel: Hotel, plan: Plan) -> List<Limit> {
  // Each product in the forecast is listed once, and no other is.
  claim every forecast in hotel.forecasts {
    any limit in result { is_for(limit.product, forecast) }
  }

  claim every limit in result {
    any forecast in hotel.forecasts { is_for(limit.product, forecast) }
  }

  claim every at, limit in result {
    every earlier in 0..at { result[earlier].product != limit.product }
  }

  // A product with an open stay is never closed, and a stay that isn't open is never sold.
  claim every limit in result {
    every at, forecast in hotel.forecasts {
      if is_for(limit.product, forecast) {
        if plan.verdicts[at] is :open(_) {
          limit.span is not none
        } else {
          not sells(limit.span, forecast.stay.nights())
        }
      }
    }
  }

  // Every open stay is within its limits, or else is left out, and no other stay is.
  claim every limit in result {
    every at, forecast in hotel.forecasts {
      if is_for(limit.product, forecast) and plan.verdicts[at] is :open(_) {
        sells(limit.span, forecast.stay.nights()) or limit.left_out.has(forecast.stay.nights())
      }
    }
  }

  claim every limit in result {
    every nights in limit.left_out {
      not sells(limit.span, nights) and any at, forecast in hotel.forecasts {
        is_for(limit.product, forecast)
          and forecast.stay.nights() == nights
          and plan.verdicts[at] is :open(_)
      }
    }
  }

  // Both limits are lengths that the forecast has.
  claim every limit in result {
    if limit.span is some(span) {
      span.shortest <= span.longest
        and (any forecast in hotel.forecasts {
          is_for(limit.product, forecast) and forecast.stay.nights() == span.shortest
        })
        and (any forecast in hotel.forecasts {
          is_for(limit.product, forecast) and forecast.stay.nights() == span.longest
        })
    }
  }

  // A skipped length that's sold covers its bid prices, at a price that the product is forecast at.
  claim every limit in result {
    if limit.span is some(span) {
      every nights in span.shortest..span.longest + 1 {
        any forecast in hotel.forecasts {
          is_for(limit.product, forecast)
            and (forecast.stay.nights() == nights
              or can_end_after(
                plan.bids,
                hotel.room_types.size,
                forecast.stay,
                nights,
                forecast.revenue / forecast.stay.nights(),
              ))
        }
      }
    }
  }

  unit = Unit.fitting(hotel.forecasts.map(forecast => forecast.demand.mean))
  rows_by_product(hotel.forecasts, plan.verdicts, unit).map((product, rows) => {
    span = best_span(plan.bids, hotel.room_types.size, rows)
    Limit { product, span, left_out: open_outside(span, rows) }
  })
}

fn open_outside(span: Span?, rows: [Row]) -> List<Int> {
  claim every row in rows {
    if span is not none and row.is_open {
      sells(span, row.stay.nights()) or result.has(row.stay.nights())
    }
  }

  claim every nights in result {
    not sells(span, nights) and any row in rows { row.is_open and row.stay.nights() == nights }
  }

  kept = span else return []
  lengths = rows.filter(row => row.is_open).map(row => row.stay.nights())
  lengths.filter(nights => nights < kept.shortest or nights > kept.longest).sorted()
}

fn rows_by_product(
  forecasts: [Forecast],
  verdicts: [Verdict],
  unit: Unit,
) -> Map<Product, List<Row>> {
  // Each forecast is under its own product, and nothing else is.
  claim every at, forecast in forecasts {
    result.get(product_of(forecast)) is some(rows) and any row in rows {
      row.stay == forecast.stay
        and row.price == forecast.revenue / forecast.stay.nights()
        and row.is_open == (verdicts[at] is :open(_))
    }
  }

  claim every product, rows in result {
    rows.size > 0 and every row in rows {
      any at, forecast in forecasts {
        is_for(product, forecast)
          and row.stay == forecast.stay
          and row.price == forecast.revenue / forecast.stay.nights()
          and row.is_open == (verdicts[at] is :open(_))
      }
    }
  }

  // No row is given another's worth.
  claim every product, rows in result {
    every row in rows {
      any forecast in forecasts {
        is_for(product, forecast)
          and row.stay == forecast.stay
          and row.worth == worth_of(forecast, unit)
      }
    }
  }

  var products = Map<Product, List<Row>>()
  for at, forecast in forecasts {
    products.get_or_insert(product_of(forecast), []).push(row_of(forecast, verdicts[at], unit))
  }

  products
}

fn row_of(forecast: Forecast, verdict: Verdict, unit: Unit) -> Row {
  Row {
    stay: forecast.stay,
    price: forecast.price(),
    is_open: verdict is :open(_),
    worth: worth_of(forecast, unit),
  }
}

fn worth_of(forecast: Forecast, unit: Unit) -> Integer {
  unit.count(forecast.demand.mean).mul_int(forecast.revenue)
}

spec fn is_for(product: Product, forecast: Forecast) -> Bool {
  forecast.stay.arrival == product.arrival
    and forecast.stay.room_type == product.room_type
    and forecast.rate == product.rate
}

spec fn sells(span: Span?, nights: Int) -> Bool {
  span is some(lengths) and lengths.shortest <= nights <= lengths.longest
}

fn product_of(forecast: Forecast) -> Product {
  Product {
    arrival: forecast.stay.arrival,
    room_type: forecast.stay.room_type,
    rate: forecast.rate,
  }
}
