import ./demand { Demand }
import ./samples { certain, hotel_with, stay }

fn bids_for(rooms: RoomGrid, take forecasts: List<Forecast>) -> BidPrices {
  hotel = Hotel { ..hotel_with(rooms), forecasts }
  var market = Market.new(hotel, rooms)
  market.bid_prices()
}

test "a night on its own is worth what its last room is expected to earn" {
  // The steps are 8647, 5940, 3233 and so on.
  forecast = Forecast { stay: stay(0, 1), revenue: 10_000, demand: Demand { mean: 2.0 } }
  expect bids_for([[2]], [forecast]) == [[5940]]
  expect bids_for([[3]], [forecast]) == [[3233]]
  expect bids_for([[50]], [forecast]) == [[0]]
}

test "a full Tuesday is worth the whole week that it would block" {
  bids = bids_for(
    [[5], [1], [5], [5], [5], [5], [5]],
    [certain(stay(0, 7), 560), certain(stay(1, 1), 250)],
  )
  expect bids == [[0], [560], [0], [0], [0], [0], [0]]
}

test "demand for a lower type gives a better one its price, but not the other way round" {
  expect bids_for([[1, 1]], [certain(stay(0, 1, 0), 70, 5)]) == [[70, 70]]
  expect bids_for([[1, 1]], [certain(stay(0, 1, 1), 70, 5)]) == [[0, 70]]
}

test "a night with no rooms has no price, and demand that it blocks adds nothing to others" {
  expect bids_for([[0], [1]], [certain(stay(0, 2), 900), certain(stay(1, 1), 30)]) == [[none], [30]]
}

test "the largest revenue is priced to the cent" {
  forecasts = [certain(stay(0, 1), demand.max_cents - 1, 2), certain(stay(1, 1), 7, 2)]
  expect bids_for([[1], [1]], forecasts) == [[demand.max_cents - 1], [7]]
}

test whole_cents {
  100.0             => 100
  100.5             => 100
  100.999           => 100
  100.999999999     => 101
  149999999999.9999 => 150_000_000_000
  149999999999.9    => 149_999_999_999
  -1e-9             => 0
}
