// Gives each rate a shortest and a longest stay. A booking system sells every length between the
// two, so they can't reach across a stay that isn't open.
import big { Integer }
import ./demand { Cents }
import ./hotel { Forecast, Hotel, Stay }
import ./plan { Plan }
import ./pool { decimal_places, in_units }
import ./verdict { BidPrices, Verdict, can_end_after, open_lengths }

// What a booking system sets limits on: a rate, for one arrival and room type.
pub data Product { arrival: Size, room_type: Size, rate: Text }

// Every stay from `shortest` to `longest` nights.
pub data Span { shortest: Int, longest: Int }

// There's no span if none of the product's stays is open. `left_out` has the lengths of its open
// stays that are outside the span, the shortest first.
pub data Limit { product: Product, span: Span?, left_out: List<Int> }

// One of a product's stays in the forecast. Its worth is its demand times its revenue, in units so
// small that every row's is a whole number.
data Row { stay: Stay, price: Cents, is_open: Bool, worth: Integer } where not worth.negative

// Returns the products in the order of their first rows.
pub fn limits_of(hotel: Hotel, plan: Plan) -> List<Limit> {
  // Each product in the forecast is listed once, and no other is.
  claim every forecast in hotel.forecasts {
    any limit in result { is_for(limit.product, forecast) }
  }

  claim every limit in result {
    any forecast in hotel.forecasts { is_for(limit.product, forecast) }
  }

  claim every at, limit in result {
    every earlier in 0..at { result[earlier].product != limit.product }
  }

  // A product with an open stay is never closed, and a stay that isn't open is never sold.
  claim every limit in result {
    every at, forecast in hotel.forecasts {
      if is_for(limit.product, forecast) {
        if plan.verdicts[at] is :open(_) {
          limit.span is not none
        } else {
          not sells(limit.span, forecast.stay.nights())
        }
      }
    }
  }

  // Every open stay is within its limits, or else is left out, and no other stay is.
  claim every limit in result {
    every at, forecast in hotel.forecasts {
      if is_for(limit.product, forecast) and plan.verdicts[at] is :open(_) {
        sells(limit.span, forecast.stay.nights()) or limit.left_out.has(forecast.stay.nights())
      }
    }
  }

  claim every limit in result {
    every nights in limit.left_out {
      not sells(limit.span, nights) and any at, forecast in hotel.forecasts {
        is_for(limit.product, forecast)
          and forecast.stay.nights() == nights
          and plan.verdicts[at] is :open(_)
      }
    }
  }

  // Both limits are lengths that the forecast has.
  claim every limit in result {
    if limit.span is some(span) {
      span.shortest <= span.longest
        and (any forecast in hotel.forecasts {
          is_for(limit.product, forecast) and forecast.stay.nights() == span.shortest
        })
        and (any forecast in hotel.forecasts {
          is_for(limit.product, forecast) and forecast.stay.nights() == span.longest
        })
    }
  }

  // A skipped length that's sold covers its bid prices, at a price that the product is forecast at.
  claim every limit in result {
    if limit.span is some(span) {
      every nights in span.shortest..span.longest + 1 {
        any forecast in hotel.forecasts {
          is_for(limit.product, forecast)
            and (forecast.stay.nights() == nights
              or can_end_after(
                plan.bids,
                hotel.room_types.size,
                forecast.stay,
                nights,
                forecast.revenue / forecast.stay.nights(),
              ))
        }
      }
    }
  }

  places = decimal_places(hotel.forecasts.map(forecast => forecast.demand.mean))
  rows_by_product(hotel.forecasts, plan.verdicts, places).map((product, rows) => {
    span = best_span(plan.bids, hotel.room_types.size, rows)
    Limit { product, span, left_out: open_outside(span, rows) }
  })
}

fn open_outside(span: Span?, rows: [Row]) -> List<Int> {
  claim every row in rows {
    if span is not none and row.is_open {
      sells(span, row.stay.nights()) or result.has(row.stay.nights())
    }
  }

  claim every nights in result {
    not sells(span, nights) and any row in rows { row.is_open and row.stay.nights() == nights }
  }

  kept = span else return []
  lengths = rows.filter(row => row.is_open).map(row => row.stay.nights())
  lengths.filter(nights => nights < kept.shortest or nights > kept.longest).sorted()
}

fn rows_by_product(
  forecasts: [Forecast],
  verdicts: [Verdict],
  places: Size,
) -> Map<Product, List<Row>> {
  // Each forecast is under its own product, and nothing else is.
  claim every at, forecast in forecasts {
    result.get(product_of(forecast)) is some(rows) and any row in rows {
      row.stay == forecast.stay
        and row.price == forecast.revenue / forecast.stay.nights()
        and row.is_open == (verdicts[at] is :open(_))
    }
  }

  claim every product, rows in result {
    rows.size > 0 and every row in rows {
      any at, forecast in forecasts {
        is_for(product, forecast)
          and row.stay == forecast.stay
          and row.price == forecast.revenue / forecast.stay.nights()
          and row.is_open == (verdicts[at] is :open(_))
      }
    }
  }

  // No row is given another's worth.
  claim every product, rows in result {
    every row in rows {
      any forecast in forecasts {
        is_for(product, forecast)
          and row.stay == forecast.stay
          and row.worth == worth_of(forecast, places)
      }
    }
  }

  var products = Map<Product, List<Row>>()
  for at, forecast in forecasts {
    products.get_or_insert(product_of(forecast), []).push(row_of(forecast, verdicts[at], places))
  }

  products
}

fn row_of(forecast: Forecast, verdict: Verdict, places: Size) -> Row {
  Row {
    stay: forecast.stay,
    price: forecast.price(),
    is_open: verdict is :open(_),
    worth: worth_of(forecast, places),
  }
}

fn worth_of(forecast: Forecast, places: Size) -> Integer {
  in_units(forecast.demand.mean, places).mul_int(forecast.revenue)
}

spec fn is_for(product: Product, forecast: Forecast) -> Bool {
  forecast.stay.arrival == product.arrival
    and forecast.stay.room_type == product.room_type
    and forecast.rate == product.rate
}

spec fn sells(span: Span?, nights: Int) -> Bool {
  span is some(lengths) and lengths.shortest <= nights <= lengths.longest
}

fn product_of(forecast: Forecast) -> Product {
  Product {
    arrival: forecast.stay.arrival,
    room_type: forecast.stay.room_type,
    rate: forecast.rate,
  }
}

// The span's ends are rows, its rows are open, and its other lengths would be at some row's price.
spec fn is_safe(
  bids: [List<Cents?>],
  type_count: Int,
  rows: [Row],
  shortest: Int,
  longest: Int,
) -> Bool {
  shortest <= longest
    and (any row in rows { row.stay.nights() == shortest })
    and (any row in rows { row.stay.nights() == longest })
    and (every row in rows {
      if shortest <= row.stay.nights() <= longest { row.is_open }
    })
    and every nights in shortest..longest + 1 {
      any row in rows {
        row.stay.nights() == nights or can_end_after(bids, type_count, row.stay, nights, row.price)
      }
    }
}

// Each length between the two stays would be open at the lower of their prices.
spec fn is_joined(bids: [List<Cents?>], type_count: Int, shorter: Row, longer: Row) -> Bool {
  every nights in shorter.stay.nights() + 1..longer.stay.nights() {
    can_end_after(bids, type_count, longer.stay, nights, min(shorter.price, longer.price))
  }
}

// No break comes between this row and the one before.
spec fn continues(bids: [List<Cents?>], type_count: Int, rows: [Row], at: Int) -> Bool {
  0 < at < rows.size
    and rows[at - 1].is_open
    and rows[at].is_open
    and is_joined(bids, type_count, rows[at - 1], rows[at])
}

// The rows from `first` to `last` are open, and so is every length between them.
spec fn is_unbroken(
  bids: [List<Cents?>],
  type_count: Int,
  rows: [Row],
  first: Int,
  last: Int,
) -> Bool {
  0 <= first <= last < rows.size and every at in first..last + 1 {
    rows[at].is_open and (at == first or is_joined(bids, type_count, rows[at - 1], rows[at]))
  }
}

// Every unbroken range is within one of these.
spec fn holds_every_unbroken(
  bids: [List<Cents?>],
  type_count: Int,
  rows: [Row],
  ranges: [RowRange],
) -> Bool {
  every last in 0..rows.size {
    every first in 0..last + 1 {
      if is_unbroken(bids, type_count, rows, first, last) {
        any range in ranges { range.first <= first and last <= range.last }
      }
    }
  }
}

spec fn total_worth(rows: [Row], first: Int, last: Int) -> Int {
  rows[first..last + 1].sum(row => row.worth.value())
}

// No unbroken range is worth more than this.
spec fn is_most(bids: [List<Cents?>], type_count: Int, rows: [Row], worth: Int) -> Bool {
  every last in 0..rows.size {
    every first in 0..last + 1 {
      if is_unbroken(bids, type_count, rows, first, last) {
        total_worth(rows, first, last) <= worth
      }
    }
  }
}

proof fn unbroken_is_safe(
  bids: [List<Cents?>],
  type_count: Int,
  rows: [Row],
  first: Int,
  last: Int,
) {
  require every at, row in rows {
    every earlier in 0..at { rows[earlier].stay.nights() < row.stay.nights() }
  }

  require is_unbroken(bids, type_count, rows, first, last)
  claim is_safe(bids, type_count, rows, rows[first].stay.nights(), rows[last].stay.nights())

  if first < last { unbroken_is_safe(bids, type_count, rows, first, last - 1) }
}

proof fn best_is_most(
  bids: [List<Cents?>],
  type_count: Int,
  rows: [Row],
  ranges: [RowRange],
  worth: Int,
) {
  require holds_every_unbroken(bids, type_count, rows, ranges)
  require every range in ranges {
    range.first <= range.last < rows.size and total_worth(rows, range.first, range.last) <= worth
  }

  claim is_most(bids, type_count, rows, worth)

  prove every range in ranges {
    every first in range.first..range.last + 1 {
      every last in first..range.last + 1 { total_worth(rows, first, last) <= worth }
    }
  } by {
    part_is_worth_no_more(rows, range.first, first, last, range.last)
  }
}

proof fn part_is_worth_no_more(rows: [Row], start: Int, first: Int, last: Int, end: Int) {
  require 0 <= start <= first <= last <= end < rows.size
  claim total_worth(rows, first, last) <= total_worth(rows, start, end)

  prove total_worth(rows, start, first - 1) >= 0
  prove total_worth(rows, last + 1, end) >= 0
}

// The rows from `first` to `last`, in a list that's in order of length.
data RowRange { first: Size, last: Size }

// The span of the unbroken range of open stays that's worth the most. The rows may be in any order.
fn best_span(bids: BidPrices, type_count: Size, rows: [Row]) -> Span? {
  claim if result is some(span) {
    is_safe(bids, type_count, rows, span.shortest, span.longest)
  } else {
    every row in rows { not row.is_open }
  }

  // No other unbroken range is worth more.
  claim if result is some(span) {
    sorted = by_length(rows)
    any last in 0..sorted.size {
      any first in 0..last + 1 {
        sorted[first].stay.nights() == span.shortest
          and sorted[last].stay.nights() == span.longest
          and is_most(bids, type_count, sorted, total_worth(sorted, first, last))
      }
    }
  }

  sorted = by_length(rows)
  ranges = unbroken_ranges(bids, type_count, sorted)
  best = try best_range(sorted, ranges)
  prove every row in sorted { rows.has(row) }
  prove every row in rows { sorted.has(row) }
  proof unbroken_is_safe(bids, type_count, sorted, best.first, best.last)
  proof best_is_most(bids, type_count, sorted, ranges, total_worth(sorted, best.first, best.last))
  Span { shortest: sorted[best.first].stay.nights(), longest: sorted[best.last].stay.nights() }
}

fn by_length(rows: [Row]) -> List<Row> { rows.sorted_by(row => row.stay.nights()) }

// Returns each range that goes as far as it can without a break, the shorter stays first.
fn unbroken_ranges(bids: BidPrices, type_count: Size, rows: [Row]) -> List<RowRange> {
  // The input refuses two forecasts for the same stay and rate.
  require every at in 1..rows.size { rows[at - 1].stay.nights() < rows[at].stay.nights() }
  claim every range in result { is_unbroken(bids, type_count, rows, range.first, range.last) }
  claim holds_every_unbroken(bids, type_count, rows, result)

  var ranges = List<RowRange>()
  for at, row in rows {
    invariant every range in ranges { is_unbroken(bids, type_count, rows, range.first, range.last) }
    invariant if at > 0 and rows[at - 1].is_open {
      ranges.size > 0 and ranges[ranges.size - 1].last == at - 1
    }

    invariant every range in ranges {
      range.first == 0 or not continues(bids, type_count, rows, range.first)
    }

    invariant every done in 0..at {
      if rows[done].is_open {
        any range in ranges { range.first <= done <= range.last }
      }
    }

    if not row.is_open { continue }

    if at > 0 and rows[at - 1].is_open and can_sell_between(bids, type_count, rows[at - 1], row) {
      ranges[ranges.size - 1].last = at
    } else {
      ranges.push(RowRange { first: at, last: at })
    }
  }

  ranges
}

// Returns the range that's worth the most. On a tie, it's the one with the most stays, and then the
// earlier one.
fn best_range(rows: [Row], ranges: [RowRange]) -> RowRange? {
  require every range in ranges { range.first <= range.last < rows.size }
  claim if result is some(best) {
    ranges.has(best) and every range in ranges {
      total_worth(rows, range.first, range.last) <= total_worth(rows, best.first, best.last)
    }
  } else {
    ranges.is_empty()
  }

  var best = try ranges.first(), most_worth = best.worth(rows)
  for range in ranges[1..] {
    worth = range.worth(rows)
    order = worth.compare(most_worth)
    if order > 0 or (order == 0 and range.stays() > best.stays()) {
      (best, most_worth) = (range, worth)
    }
  }

  best
}

fn RowRange.stays(self) -> Int { @last - @first + 1 }

fn RowRange.worth(self, rows: [Row]) -> Integer {
  claim result.value() == total_worth(rows, @first, @last)

  var worth = Integer.from_int(0)
  for row in rows[@first..@last + 1] { worth = worth.add(row.worth) }
  worth
}

// A length that the forecast skips has no price, so it has to be open at the lower of these two.
fn can_sell_between(bids: BidPrices, type_count: Size, shorter: Row, longer: Row) -> Bool {
  claim result == is_joined(bids, type_count, shorter, longer)

  is_open = open_lengths(bids, type_count, longer.stay, min(shorter.price, longer.price))
  every nights in shorter.stay.nights() + 1..longer.stay.nights() { is_open[nights - 1] }
}
