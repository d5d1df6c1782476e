// Chooses one rate's shortest and longest stay. A stay that isn't open breaks the rate's lengths
// into ranges, and only one of those can be sold.
import big { Integer }
import ./demand { Cents }
import ./hotel { Stay }
import ./verdict { BidPrices, can_end_after, open_lengths }

// Every stay from `shortest` to `longest` nights.
pub data Span { shortest: Int, longest: Int }

// One of the rate's stays in the forecast. Its worth is its demand times its revenue, in units so
// small that every row's is a whole number.
pub data Row { stay: Stay, price: Cents, is_open: Bool, worth: Integer } where not worth.negative

// The rows from `first` to `last`, in a list that's in order of length.
data RowRange { first: Size, last: Size }

// The span of the unbroken range of open stays that's worth the most. The rows may be in any order.
pub fn best_span(bids: BidPrices, type_count: Size, rows: [Row]) -> Span? {
  claim if result is some(span) {
    is_safe(bids, type_count, rows, span.shortest, span.longest)
  } else {
    every row in rows { not row.is_open }
  }

  // No other unbroken range is worth more.
  claim if result is some(span) {
    sorted = by_length(rows)
    any last in 0..sorted.size {
      any first in 0..last + 1 {
        sorted[first].stay.nights() == span.shortest
          and sorted[last].stay.nights() == span.longest
          and is_most(bids, type_count, sorted, total_worth(sorted, first, last))
      }
    }
  }

  sorted = by_length(rows)
  ranges = unbroken_ranges(bids, type_count, sorted)
  best = try best_range(sorted, ranges)
  span = Span {
    shortest: sorted[best.first].stay.nights(),
    longest: sorted[best.last].stay.nights(),
  }

  proof unbroken_is_safe(bids, type_count, sorted, best.first, best.last)
  proof safe_in_any_order(bids, type_count, sorted, rows, span)
  proof best_is_most(bids, type_count, sorted, ranges, total_worth(sorted, best.first, best.last))
  span
}

fn by_length(rows: [Row]) -> List<Row> { rows.sorted_by(row => row.stay.nights()) }

// Returns each range that goes as far as it can without a break, the shorter stays first.
fn unbroken_ranges(bids: BidPrices, type_count: Size, rows: [Row]) -> List<RowRange> {
  // The input refuses two forecasts for the same stay and rate.
  require every at in 1..rows.size { rows[at - 1].stay.nights() < rows[at].stay.nights() }
  claim every range in result { is_unbroken(bids, type_count, rows, range.first, range.last) }
  claim holds_every_unbroken(bids, type_count, rows, result)

  var ranges = List<RowRange>()
  for at, row in rows {
    invariant every range in ranges { is_unbroken(bids, type_count, rows, range.first, range.last) }
    invariant if at > 0 and rows[at - 1].is_open {
      ranges.size > 0 and ranges[ranges.size - 1].last == at - 1
    }

    invariant every range in ranges {
      range.first == 0 or not continues(bids, type_count, rows, range.first)
    }

    invariant every done in 0..at {
      if rows[done].is_open {
        any range in ranges { range.first <= done <= range.last }
      }
    }

    if not row.is_open { continue }

    if at > 0 and rows[at - 1].is_open and can_sell_between(bids, type_count, rows[at - 1], row) {
      ranges[ranges.size - 1].last = at
    } else {
      ranges.push(RowRange { first: at, last: at })
    }
  }

  ranges
}

// Returns the range that's worth the most. On a tie, it's the one with the most stays, and then the
// earlier one.
fn best_range(rows: [Row], ranges: [RowRange]) -> RowRange? {
  require every range in ranges { range.first <= range.last < rows.size }
  claim if result is some(best) {
    ranges.has(best) and every range in ranges {
      total_worth(rows, range.first, range.last) <= total_worth(rows, best.first, best.last)
    }
  } else {
    ranges.is_empty()
  }

  var best = try ranges.first(), most_worth = best.worth(rows)
  for range in ranges[1..] {
    worth = range.worth(rows)
    order = worth.compare(most_worth)
    if order > 0 or (order == 0 and range.stays() > best.stays()) {
      (best, most_worth) = (range, worth)
    }
  }

  best
}

fn RowRange.stays(self) -> Int { @last - @first + 1 }

fn RowRange.worth(self, rows: [Row]) -> Integer {
  claim result.value() == total_worth(rows, @first, @last)

  var worth = Integer.from_int(0)
  for row in rows[@first..@last + 1] { worth = worth.add(row.worth) }
  worth
}

// A length that the forecast skips has no price, so it has to be open at the lower of these two.
fn can_sell_between(bids: BidPrices, type_count: Size, shorter: Row, longer: Row) -> Bool {
  claim result == is_joined(bids, type_count, shorter, longer)

  is_open = open_lengths(bids, type_count, longer.stay, min(shorter.price, longer.price))
  every nights in shorter.stay.nights() + 1..longer.stay.nights() { is_open[nights - 1] }
}

// The span's ends are rows, its rows are open, and its other lengths would be at some row's price.
pub spec fn is_safe(
  bids: [List<Cents?>],
  type_count: Int,
  rows: [Row],
  shortest: Int,
  longest: Int,
) -> Bool {
  shortest <= longest
    and (any row in rows { row.stay.nights() == shortest })
    and (any row in rows { row.stay.nights() == longest })
    and (every row in rows {
      if shortest <= row.stay.nights() <= longest { row.is_open }
    })
    and every nights in shortest..longest + 1 {
      any row in rows {
        row.stay.nights() == nights or can_end_after(bids, type_count, row.stay, nights, row.price)
      }
    }
}

// Each length between the two stays would be open at the lower of their prices.
spec fn is_joined(bids: [List<Cents?>], type_count: Int, shorter: Row, longer: Row) -> Bool {
  every nights in shorter.stay.nights() + 1..longer.stay.nights() {
    can_end_after(bids, type_count, longer.stay, nights, min(shorter.price, longer.price))
  }
}

// No break comes between this row and the one before.
spec fn continues(bids: [List<Cents?>], type_count: Int, rows: [Row], at: Int) -> Bool {
  0 < at < rows.size
    and rows[at - 1].is_open
    and rows[at].is_open
    and is_joined(bids, type_count, rows[at - 1], rows[at])
}

// The rows from `first` to `last` are open, and so is every length between them.
spec fn is_unbroken(
  bids: [List<Cents?>],
  type_count: Int,
  rows: [Row],
  first: Int,
  last: Int,
) -> Bool {
  0 <= first <= last < rows.size and every at in first..last + 1 {
    rows[at].is_open and (at == first or is_joined(bids, type_count, rows[at - 1], rows[at]))
  }
}

// Every unbroken range is within one of these.
spec fn holds_every_unbroken(
  bids: [List<Cents?>],
  type_count: Int,
  rows: [Row],
  ranges: [RowRange],
) -> Bool {
  every last in 0..rows.size {
    every first in 0..last + 1 {
      if is_unbroken(bids, type_count, rows, first, last) {
        any range in ranges { range.first <= first and last <= range.last }
      }
    }
  }
}

spec fn total_worth(rows: [Row], first: Int, last: Int) -> Int {
  rows[first..last + 1].sum(row => row.worth.value())
}

// No unbroken range is worth more than this.
spec fn is_most(bids: [List<Cents?>], type_count: Int, rows: [Row], worth: Int) -> Bool {
  every last in 0..rows.size {
    every first in 0..last + 1 {
      if is_unbroken(bids, type_count, rows, first, last) {
        total_worth(rows, first, last) <= worth
      }
    }
  }
}

proof fn unbroken_is_safe(
  bids: [List<Cents?>],
  type_count: Int,
  rows: [Row],
  first: Int,
  last: Int,
) {
  require every at, row in rows {
    every earlier in 0..at { rows[earlier].stay.nights() < row.stay.nights() }
  }

  require is_unbroken(bids, type_count, rows, first, last)
  claim is_safe(bids, type_count, rows, rows[first].stay.nights(), rows[last].stay.nights())

  if first < last { unbroken_is_safe(bids, type_count, rows, first, last - 1) }
}

proof fn safe_in_any_order(
  bids: [List<Cents?>],
  type_count: Int,
  rows: [Row],
  reordered: [Row],
  span: Span,
) {
  require every row in rows { reordered.has(row) }
  require every row in reordered { rows.has(row) }
  require is_safe(bids, type_count, rows, span.shortest, span.longest)
  claim is_safe(bids, type_count, reordered, span.shortest, span.longest)
}

proof fn best_is_most(
  bids: [List<Cents?>],
  type_count: Int,
  rows: [Row],
  ranges: [RowRange],
  worth: Int,
) {
  require holds_every_unbroken(bids, type_count, rows, ranges)
  require every range in ranges {
    range.first <= range.last < rows.size and total_worth(rows, range.first, range.last) <= worth
  }

  claim is_most(bids, type_count, rows, worth)

  prove every range in ranges {
    every first in range.first..range.last + 1 {
      every last in first..range.last + 1 { total_worth(rows, first, last) <= worth }
    }
  }
}
