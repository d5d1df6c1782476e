import random
import ./demand { Cents, Demand }
import ./samples { certain, hotel_with, stay }
import ./verdict { BidPrices, decide }

// The limits that these bid prices give. A night with none is full.
fn limits_at(bids: BidPrices, take forecasts: List<Forecast>) -> List<Limit> {
  empty = hotel_with(bids.map(night => night.map(bid => if bid is none { 0 } else { 1 })))
  verdicts = forecasts.map(row => decide(bids, empty.room_types.size, row.stay, row.revenue))
  limits_of(Hotel { ..empty, forecasts }, Plan { ..plan.make(empty), bids, verdicts })
}

// The limits of one rate, whose stays of 1, 2 and more nights are each open (o) or closed (x). They
// have no demand, so every range is worth the same.
fn span_for(statuses: Str) -> (Int, Int)? {
  forecasts = List.filled_by(statuses.size, at => {
    certain(stay(0, at + 1), (at + 1) * if statuses[at] == 'o' { 100 } else { 99 }, 0)
  })

  span = try limits_at(List.filled(statuses.size, [100]), forecasts)[0].span
  (span.shortest, span.longest)
}

test span_for {
  "o"       => (1, 1)
  "xxoo"    => (3, 4)
  "oox"     => (1, 2)
  "xx"      => none
  "oxoo"    => (3, 4)
  "ooxo"    => (1, 2)
  "oxo"     => (1, 1)
  "oxooxoo" => (3, 4)
}

test "each arrival, room type and rate has its own limits, in the order of their first rows" {
  forecasts = [
    Forecast { ..certain(stay(1, 1), 100), rate: "web" },
    Forecast { ..certain(stay(0, 2), 200), rate: "web" },
    Forecast { ..certain(stay(0, 1, 1), 100), rate: "web" },
    Forecast { ..certain(stay(0, 1), 99), rate: "flex" },
    Forecast { ..certain(stay(0, 1), 100), rate: "web" },
  ]

  limits = limits_at([[100, 100], [100, 100]], forecasts)
  expect limits.map(limit => limit.product) == forecasts[..4].map(product_of)
  expect limits.map(limit => limit.span?.shortest) == [1, 1, 1, none]
  expect limits.map(limit => limit.span?.longest) == [1, 2, 1, none]
}

// The limits of one rate, whose stays are each a number of nights and a price for one night. They
// have no demand either.
fn span_with_gaps(bids: List<Cents>, stays: List<(Size, Cents)>) -> (Int, Int)? {
  forecasts = stays.map(((nights, price)) => certain(stay(0, nights), nights * price, 0))
  span = try limits_at(bids.map(bid => [bid]), forecasts)[0].span
  (span.shortest, span.longest)
}

test "limits reach across a skipped length only if it would be open" {
  expect span_with_gaps([0, 200, 0], [(1, 100), (3, 100)]) == (1, 3)
  expect span_with_gaps([0, 201, 0], [(1, 100), (3, 100)]) == (1, 1)
  expect span_with_gaps([0, 0, 301, 0, 0], [(1, 100), (4, 100), (5, 100)]) == (4, 5)
}

test "a skipped length pays the lower price of the stays on either side" {
  expect span_with_gaps([0, 201, 0], [(1, 100), (3, 500)]) == (1, 1)
  expect span_with_gaps([0, 201, 0], [(1, 500), (3, 100)]) == (1, 1)
  expect span_with_gaps([0, 0, 900, 0], [(1, 1), (2, 300), (4, 300)]) == (1, 4)
}

test "a skipped length is never an end of the limits, and doesn't count towards the most" {
  expect span_with_gaps([0, 0, 0, 0, 999], [(2, 100), (5, 100)]) == (2, 2)
  expect span_with_gaps(List.filled(8, 5), [(1, 5), (4, 5), (5, 4), (6, 5), (7, 5), (8, 5)])
    == (6, 8)
}

// The shortest stay of a rate that's open for 1, 3 and 4 nights, with these demands.
fn shortest_for(one: F64, three: F64, four: F64) -> Int? {
  forecasts = [(1, one), (3, three), (4, four)].map(((nights, mean)) => {
    Forecast { stay: stay(0, nights), revenue: nights * 100, demand: Demand { mean } }
  })

  limits_at([[0], [250], [0], [0]], forecasts)[0].span?.shortest
}

test "worths are compared exactly, however far apart their digits are" {
  expect shortest_for(2.1, 0.7, 0.0) == 3
  expect shortest_for(2.1000000000000005, 0.7, 0.0) == 1
  expect shortest_for(5e-324, 0.0, 0.0) == 1
  expect shortest_for(1e6, 0.0, 249_999.99999999997) == 1
}

// Decides one length of a product afresh. `prices` has the nightly price of each forecast length.
fn would_be_open(bids: BidPrices, product: Product, prices: Map<Int, Int>, nights: Size) -> Bool {
  shorter = prices.keys().filter(other => other <= nights).max() else return false
  longer = prices.keys().filter(other => other >= nights).min() else return false
  price = prices
      .filter_map((other, each) => if other == shorter or other == longer { each } else { none })
      .min()
    else panic("it has neighbors")
  wanted = stay(product.arrival, nights, product.room_type)
  decide(bids, bids[0].size, wanted, nights * price) is :open(_)
}

// Tries every pair of forecast lengths as the limits. `worths` has each length's demand times its
// revenue, in tenths of a cent.
fn slow_span(
  bids: BidPrices,
  product: Product,
  prices: Map<Int, Int>,
  worths: Map<(Product, Int), Int>,
) -> Span? {
  var allowed = List<Span>()
  for shortest, _ in prices {
    for longest, _ in prices {
      if shortest <= longest and every nights in shortest..longest + 1 {
        would_be_open(bids, product, prices, nights)
      } {
        allowed.push(Span { shortest, longest })
      }
    }
  }

  allowed.min_by(span => {
    within = prices.keys().filter(nights => span.shortest <= nights <= span.longest)
    worth = within.sum(nights => worths.get((product, nights)) else panic("it's forecast"))
    (-worth, -within.size, span.shortest)
  })
}

test "the limits are those that trying every pair of lengths finds" (seed: u32) {
  var rng = random.new(seed)
  bids: BidPrices = List.filled_by(9, _ => {
    List.filled_by(2, _ => if rng.below(15) == 0 {
      none
    } else {
      Cents(rng.below(3) * rng.below(6))
    })
  })

  var forecasts = List<Forecast>(), products = Map<Product, Map<Int, Int>>()
  var worths = Map<(Product, Int), Int>()
  for _ in 0..rng.below(80) {
    product = Product { arrival: rng.below(2), room_type: rng.below(2), rate: "{rng.below(2)}" }
    (nights, price) = (1 + rng.below(8), 1 + rng.below(4))
    edit prices = products.get_or_insert(product, Map())
    if prices.has(nights) { continue }

    prices[nights] = price
    tenths = rng.below(3) * rng.below(8)
    worths[(product, nights)] = tenths * nights * price
    row = certain(stay(product.arrival, nights, product.room_type), nights * price)
    forecasts.push(Forecast {
      ..row,
      rate: product.rate,
      demand: Demand { mean: F64(tenths) / 10.0 },
    })
  }

  expect limits_at(bids, forecasts).map(limit => (limit.product, limit.span))
    == products.map((product, prices) => (product, slow_span(bids, product, prices, worths)))
}
