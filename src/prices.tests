// What holds of a plan's bid prices, judged by solving the same hotel in tableau.tests.
import random
import ./demand { Demand }
import ./hotel { Forecast, Hotel, RoomGrid, Stay }
import ./plan { Plan }
import ./samples { certain, hotel_with, is_vacant, oversell, random_hotel, random_stay, stay }
import ./tableau { Party, best_with_fractions }

// In cents. It covers the tableau's rounding error.
const noise = 0.01

// A small hotel of up to five room types, with some bookings and more demand than rooms.
fn busy_hotel(seed: u32) -> Hotel {
  var rng = random.new(seed)
  nights = if rng.below(4) == 0 { 12 } else { 1 + rng.below(5) }
  types = 1 + rng.below(5)
  var hotel = random_hotel(edit rng, nights, types, 3)
  oversell(edit hotel, edit rng, rng.below(4))

  // With few prices, ties are common.
  spacing = if rng.below(2) == 0 { 200_000 } else { 1 }
  for _ in 0..4 + rng.below(10) {
    wanted = random_stay(edit rng, hotel)
    revenue = wanted.nights() * spacing * (1 + rng.below(1_000_000 / spacing))
    deviation: F64? = if rng.below(8) == 0 { none } else { 0.0 }
    demand = Demand { mean: F64(rng.below(8)) / 2.0, deviation }
    hotel.forecasts.push(Forecast { stay: wanted, revenue, demand })
  }

  hotel
}

// Every step of every forecast, whether or not there could be a room for it.
fn parties_of(hotel: Hotel) -> List<Party> {
  hotel.forecasts.flat_map(forecast => {
    forecast.demand.steps(forecast.revenue, 100).map(step => {
      Party { stay: forecast.stay, rooms: step.rooms, value: step.value }
    })
  })
}

fn as_fractions(rooms: RoomGrid) -> List<List<F64>> {
  rooms.map(night => night.map(count => F64(count)))
}

// The most that can be earned with `change` more rooms of the stay's type on each of its nights.
fn best_after(left: RoomGrid, parties: [Party], changed: Stay, change: F64) -> F64 {
  var rooms = as_fractions(left)
  for night in changed.arrival..changed.departure { rooms[night][changed.room_type] += change }
  best_with_fractions(rooms, parties)
}

// What the rooms left are worth at their bid prices, plus what each party would pay above them.
fn worth_at_bid_prices(solved: Plan, parties: [Party]) -> Int {
  var total = 0
  for night, bids in solved.bids {
    for room_type, bid in bids { total += (bid else 0) * solved.left[night][room_type] }
  }

  for party in parties {
    var margin = 0
    for room_type in party.stay.room_type..solved.left[0].size {
      if not is_vacant(solved.left, party.stay, room_type) { continue }

      nights = solved.bids[party.stay.arrival..party.stay.departure]
      margin = max(margin, party.value - nights.sum(bids => Int(bids[room_type] else 0)))
    }

    total += margin * party.rooms
  }

  total
}

// By duality, that worth is never below the most that can be earned, and only the right prices
// bring it down to that. Rounding them down can add up to a cent for each night that a guest wants.
test "the bid prices solve the linear program, and the ceiling is its best revenue" (seed: u32) {
  hotel = busy_hotel(seed)
  (solved, parties) = (plan.make(hotel), parties_of(hotel))
  best = best_with_fractions(as_fractions(solved.left), parties)
  rounding = F64(parties.sum(party => party.rooms * party.stay.nights()))

  worth = worth_at_bid_prices(solved, parties)
  expect best - noise <= F64(worth) <= best + rounding + noise
  expect best - noise <= F64(solved.revenue_ceiling) and solved.revenue_ceiling <= worth
}

test "a bid price lies between what one more room would add and what one fewer would lose" (
  seed: u32,
) {
  hotel = busy_hotel(seed)
  (solved, parties) = (plan.make(hotel), parties_of(hotel))
  best = best_with_fractions(as_fractions(solved.left), parties)
  for night, bids in solved.bids {
    for room_type, price in bids {
      bid = price else continue
      added = best_after(solved.left, parties, stay(night, 1, room_type), 1.0) - best
      lost = best - best_after(solved.left, parties, stay(night, 1, room_type), -1.0)
      expect added - 1.0 + noise < F64(bid) <= lost + noise
    }
  }
}

test "a closed stay would displace more than it pays, in any room that it could have" (seed: u32) {
  hotel = busy_hotel(seed)
  (solved, parties) = (plan.make(hotel), parties_of(hotel))
  best = best_with_fractions(as_fractions(solved.left), parties)
  for at, forecast in hotel.forecasts {
    if solved.verdicts[at] is :open(_) { continue }

    for room_type in forecast.stay.room_type..hotel.room_types.size {
      if not is_vacant(solved.left, forecast.stay, room_type) { continue }

      lost = best - best_after(solved.left, parties, Stay { ..forecast.stay, room_type }, -1.0)
      expect lost > F64(forecast.revenue) + noise
    }
  }
}

// The highest total is the rate at which revenue falls, as a little of every room is taken away.
test "of the prices that solve the program, these have the highest total" (seed: u32) {
  hotel = busy_hotel(seed)
  (solved, parties) = (plan.make(hotel), parties_of(hotel))
  (rooms, little) = (as_fractions(solved.left), 0.001)
  fewer = rooms.map(night => night.map(count => max(count - little, 0.0)))
  highest = (best_with_fractions(rooms, parties) - best_with_fractions(fewer, parties)) / little

  bids = solved.bids.flat_map(night => night.filter_map(bid => bid))
  expect highest - F64(bids.size) - noise <= F64(bids.sum()) <= highest + noise
}

test "the expected revenue adds up the steps of the rooms that are allotted" (seed: u32) {
  hotel = busy_hotel(seed)
  solved = plan.make(hotel)
  var total = 0
  for at, forecast in hotel.forecasts {
    steps = forecast.demand.steps(forecast.revenue, solved.allotments[at].rooms())
    total += steps.sum(step => step.rooms * step.value)
  }

  expect solved.expected_revenue == total
}

test "each of four room types is priced by the last guest who gets one" {
  revenues = [10_001, 20_002, 30_003, 40_004]
  forecasts = List.filled_by(4, room_type => certain(stay(0, 1, room_type), revenues[room_type], 3))
  solved = plan.make(Hotel { ..hotel_with([[2, 2, 2, 2]]), forecasts })
  expect solved.bids == [[10_001, 20_002, 30_003, 40_004]]
}

test "nights that are only wanted together share one price, so one of them may be cheap" {
  forecasts = [certain(stay(0, 2), 40_000), certain(stay(1, 1), 100, 0)]
  solved = plan.make(Hotel { ..hotel_with([[1], [1]]), forecasts })
  expect solved.bids == [[40_000], [0]]
  expect solved.verdicts[1] is :open(_)
}
