import ./samples { stay }

const bids: BidPrices = [[40, 90], [200, 100], [none, 0], [0, none]]

test "a stay is open down to the exact sum of its bid prices" {
  expect decide(bids, 2, stay(0, 1), 40) == :open(Offer { room_type: 0, cost: 40 })
  expect decide(bids, 2, stay(0, 1), 39) == :closed(Offer { room_type: 0, cost: 40 })
}

test "an upgrade is priced for the whole stay, and not night by night" {
  expect decide(bids, 2, stay(0, 2), 190) == :open(Offer { room_type: 1, cost: 190 })
  expect decide(bids, 2, stay(0, 2), 140) == :closed(Offer { room_type: 1, cost: 190 })
}

test "a lower type is never offered" {
  expect decide(bids, 2, stay(0, 1, 1), 50) == :closed(Offer { room_type: 1, cost: 90 })
  expect decide(bids, 2, stay(3, 1, 1), 999) == :full
}

test "a stay is full if no one type is free on all its nights" {
  expect decide(bids, 2, stay(2, 2), 999) == :full
}

test "of types that cost the same, the lowest is offered" {
  expect decide([[9, 5, 5]], 3, stay(0, 1), 5) == :open(Offer { room_type: 1, cost: 5 })
}

fn lengths_at(wanted: Stay, price: Cents) -> List<Bool> { open_lengths(bids, 2, wanted, price) }

test lengths_at {
  stay(0, 4), 40    => [true, false, false, false]
  stay(0, 4), 94    => [true, false, true, false]
  stay(0, 4), 95    => [true, true, true, false]
  stay(0, 3, 1), 89 => [false, false, true]
  stay(2, 2), 999   => [true, false]
}
