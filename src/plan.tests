import random
import ./demand { Demand, Rooms }
import ./hotel { Stay }
import ./pool
import ./samples { Guest, best_total, certain, hotel_with, random_hotel, random_stay, stay }

fn allotted(plan: Plan) -> RoomGrid { plan.allotments.map(hold => hold.by_type) }
fn open_stays(plan: Plan) -> List<Bool> { plan.verdicts.map(verdict => verdict is :open(_)) }

test "a cheap week takes the last room on Tuesday from a dear night" {
  plan = make(Hotel {
    ..hotel_with(List.filled(7, [10])),
    bookings: [Booking { stay: stay(1, 1), rooms: 9 }],
    forecasts: [certain(stay(1, 1), 250), certain(stay(0, 7), 7 * 80)],
  })

  expect open_stays(plan) == [false, true] and allotted(plan) == [[0], [1]]
  expect plan.expected_revenue == 560 and plan.revenue_ceiling == 560
}

test "two dear nights beat the cheap stay that spans them" {
  forecasts = [certain(stay(0, 2), 150), certain(stay(0, 1), 100), certain(stay(1, 1), 100)]
  plan = make(Hotel { ..hotel_with([[1], [1]]), forecasts })
  expect open_stays(plan) == [false, true, true] and allotted(plan) == [[0], [1], [1]]
}

test "a guest is upgraded only into a room that would earn less otherwise" {
  forecasts = [
    certain(stay(0, 1, 0), 100, 5),
    certain(stay(0, 1, 1), 300),
    certain(stay(0, 1, 1), 90),
  ]
  expect allotted(make(Hotel { ..hotel_with([[2, 2]]), forecasts })) == [[2, 1], [0, 1], [0, 0]]
  expect allotted(make(Hotel { ..hotel_with([[9, 9]]), forecasts })) == [[5, 0], [0, 1], [0, 1]]
}

test "a booking keeps its room, whatever a new guest would pay" {
  plan = make(Hotel {
    ..hotel_with([[1]]),
    bookings: [Booking { stay: stay(0, 1), rooms: 1 }],
    forecasts: [certain(stay(0, 1), 1_000_000)],
  })

  expect plan.verdicts == [:full] and allotted(plan) == [[0]]
}

test "a pool may be allotted more rooms than one row can ask for" {
  row = certain(stay(0, 1), 100, 600_000)
  plan = make(Hotel { ..hotel_with([[1_000_000, 1_000_000]]), forecasts: [row, row] })
  expect allotted(plan) == [[600_000, 0], [400_000, 200_000]]
}

test "the largest demand, in the largest hotel, is allotted more than its mean" {
  forecast = Forecast { stay: stay(0, 1), revenue: 20_000, demand: Demand { mean: 1e6 } }
  plan = make(Hotel { ..hotel_with([[1_000_000, 1_000_000]]), forecasts: [forecast] })
  expect allotted(plan) == [[1_000_000, 4058]]
}

test "at the input's limits, every step that there's a room for is allotted one" {
  guests = Demand { mean: F64(demand.max_rooms), deviation: each(none, 0.0, F64(demand.max_rooms)) }
  forecasts = List.filled(each(1, 2), Forecast { stay: stay(0, 1), revenue: 100, demand: guests })
  plan = make(Hotel { ..hotel_with([List.filled(3, Rooms(demand.max_rooms))]), forecasts })
  steps = pool.pools_of(forecasts)[0].demand.steps(100, 3 * demand.max_rooms)
  expect plan.allotments.sum(hold => hold.rooms()) == steps.sum(step => step.rooms)
}

test "the checks refuse a short, moved or missing booking, and rooms for a closed stay" {
  hold = Hold { stay: stay(0, 2), by_type: [1, 1] }
  expect honors([hold], [Booking { stay: stay(0, 2), rooms: 2 }])
  expect not honors([hold], [Booking { stay: stay(0, 2), rooms: 3 }])
  expect not honors([hold], [Booking { stay: stay(0, 3), rooms: 2 }])
  expect not honors([], [Booking { stay: stay(0, 2), rooms: 2 }])
  expect not follows([hold], [certain(stay(0, 2), 5)], [:full])
}

test "against trying every plan, it's the best with one room type, and never above its ceiling" (
  seed: u32,
) {
  var rng = random.new(seed)
  types = 1 + rng.below(3)
  var hotel = random_hotel(edit rng, 4, types, 2), half_guests = Map<(Stay, Int), Int>()
  for _ in 0..rng.below(6) {
    (wanted, revenue) = (random_stay(edit rng, hotel), 1000 * rng.below(6))
    halves = 2 + rng.below(2)
    demand = Demand { mean: F64(halves) / 2.0, deviation: 0.0 }
    hotel.forecasts.push(Forecast { stay: wanted, revenue, demand })
    half_guests.get_or_insert((wanted, revenue), 0) += halves
  }

  // Two half guests in one pool make a whole one.
  var guests = List<Guest>()
  for (wanted, value), halves in half_guests {
    guests.grow_by(halves / 2, Guest { stay: wanted, value })
    guests.grow_by(halves % 2, Guest { stay: wanted, value: value / 2 })
  }

  plan = make(hotel)
  best = best_total(hotel.rooms, guests)
  expect plan.expected_revenue <= best <= plan.revenue_ceiling
  if types == 1 {
    // Rounding the prices down adds under a cent for each night that a guest wants.
    expect plan.expected_revenue == best
    expect plan.revenue_ceiling <= best + guests.sum(guest => guest.stay.nights())
  }
}

test "a price that doesn't divide into cents leaves the ceiling a little high" {
  forecasts = [certain(stay(0, 3), 1000), certain(stay(0, 4), 1000)]
  plan = make(Hotel { ..hotel_with([[1], [1], [1], [2]]), forecasts })
  expect plan.bids == [[333], [333], [333], [0]]
  expect plan.expected_revenue == 1000 and plan.revenue_ceiling == 1001
}

test "a busy fortnight earns within half a percent of its ceiling" (seed: u32) {
  var rng = random.new(seed)
  var hotel = random_hotel(edit rng, 14, 3, 40)
  for _ in 0..200 {
    wanted = random_stay(edit rng, hotel)
    revenue = wanted.nights() * (5000 * (wanted.room_type + 1) + 1000 * rng.below(8))
    demand = Demand {
      mean: 4.0 * rng.float(),
      deviation: if rng.below(2) == 0 { none } else { F64(rng.below(3)) },
    }

    hotel.forecasts.push(Forecast { stay: wanted, revenue, demand })
  }

  plan = make(hotel)
  expect plan.revenue_ceiling * 995 <= plan.expected_revenue * 1000 <= plan.revenue_ceiling * 1000
}

test "tiny and huge amounts together still give a plan under its ceiling" (seed: u32) {
  var rng = random.new(seed)
  var hotel = random_hotel(edit rng, 10, 4, if rng.below(2) == 0 { 5 } else { demand.max_rooms })
  for _ in 0..rng.below(80) {
    wanted = random_stay(edit rng, hotel)
    revenue = min(Int(10).pow(rng.below(13)) * (1 + rng.below(2)), demand.max_cents)
    hotel.forecasts.push(certain(wanted, revenue, 1 + rng.below(Int(10).pow(rng.below(7)))))
  }

  plan = make(hotel)
  expect plan.revenue_ceiling * 8 <= plan.expected_revenue * 10 <= plan.revenue_ceiling * 10
}
