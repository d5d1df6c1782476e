// What holds of a plan's bid prices. Drawn hotels are judged by solving them again in
// tableau.tests.
import random
import ./demand { Demand }
import ./hotel { Forecast, Hotel, Stay }
import ./plan { Plan }
import ./samples { certain, hotel_with, is_vacant, oversell, random_hotel, random_stay, stay }
import ./tableau { Party, best_with_fractions }

// In cents. It covers the tableau's rounding error.
const noise = 0.01

fn bids_for(rooms: RoomGrid, take forecasts: List<Forecast>) -> BidPrices {
  hotel = Hotel { ..hotel_with(rooms), forecasts }
  market = Market.new(hotel, rooms)
  var model = market.model()
  apart(market, edit model).bids
}

// A small hotel of up to five room types, with some bookings and more demand than rooms.
fn busy_hotel(seed: u32) -> Hotel {
  var rng = random.new(seed)
  nights = if rng.below(4) == 0 { 12 } else { 1 + rng.below(5) }
  types = 1 + rng.below(5)
  var hotel = random_hotel(edit rng, nights, types, 3)
  oversell(edit hotel, edit rng, rng.below(4))

  // With few prices, ties are common.
  spacing = if rng.below(2) == 0 { 200_000 } else { 1 }
  for _ in 0..4 + rng.below(10) {
    wanted = random_stay(edit rng, hotel)
    revenue = wanted.nights() * spacing * (1 + rng.below(1_000_000 / spacing))
    deviation: F64? = if rng.below(8) == 0 { none } else { 0.0 }
    demand = Demand { mean: F64(rng.below(8)) / 2.0, deviation }
    hotel.forecasts.push(Forecast { stay: wanted, revenue, demand })
  }

  // Some stays have further rows at the same price.
  for _ in 0..rng.below(4) {
    deviation: F64? = if rng.below(4) == 0 { none } else { F64(rng.below(4) / 3) }
    demand = Demand { mean: F64(rng.below(4)) / 2.0, deviation }
    hotel.forecasts.push(Forecast { ..hotel.forecasts[rng.below(hotel.forecasts.size)], demand })
  }

  hotel
}

// A smaller one, in which most pools are uncertain. Guests who pay nothing bring each day's
// variance up to 3, 6, 12 or more, so that steps often end together, and are otherwise well apart.
fn crowded_hotel(seed: u32) -> Hotel {
  var rng = random.new(seed)
  (nights, types) = (1 + rng.below(4), 1 + rng.below(3))
  var hotel = random_hotel(edit rng, nights, types, 3)
  oversell(edit hotel, edit rng, rng.below(3))
  spacing = if rng.below(2) == 0 { 5000 } else { 2 }
  for _ in 0..2 + rng.below(6) {
    wanted = random_stay(edit rng, hotel)
    revenue = wanted.nights() * spacing * (1 + rng.below(20_000 / spacing))
    deviation: F64? = if rng.below(3) > 0 { none } else { F64(rng.below(2)) }
    demand = Demand { mean: F64(rng.below(6)) / 2.0, deviation }
    hotel.forecasts.push(Forecast { stay: wanted, revenue, demand })
  }

  for night in 0..nights {
    variance = arriving(hotel, night).sum(variance_of)
    var total = 3.0
    while total < variance { total *= 2.0 }
    demand = Demand { mean: (2.0 * (total - variance)).round() / 2.0 }
    hotel.forecasts.push(Forecast { stay: stay(night, 1), revenue: 0, demand })
  }

  hotel
}

// One forecast for all the guests who want a stay at one price, and the rows that it stands for.
data Pooled { forecast: Forecast, rows: List<Int> }

fn pooled(hotel: Hotel) -> List<Pooled> {
  var pools = List<Pooled>()
  for at, first in hotel.forecasts {
    rows = List.filled_by(hotel.forecasts.size, row => Int(row)).filter(row => {
      other = hotel.forecasts[row]
      other.stay == first.stay and other.revenue == first.revenue and other.demand.mean > 0.0
    })

    if rows.first() != at { continue }

    parts = rows.map(row => hotel.forecasts[row].demand)
    variance = parts.sum(variance_of)
    demand = Demand {
      mean: parts.sum(part => part.mean),
      deviation: if parts.all(part => part.deviation is none) { none } else { variance.sqrt() },
    }

    pools.push(Pooled { forecast: Forecast { ..first, demand }, rows })
  }

  pools
}

fn variance_of(demand: Demand) -> F64 {
  demand.deviation.map(spread => spread * spread) else demand.mean
}

// The demand of each uncertain pool that arrives on this night.
fn arriving(hotel: Hotel, night: Size) -> List<Demand> {
  pooled(hotel)
    .filter(pool => pool.forecast.stay.arrival == night and variance_of(pool.forecast.demand) > 0.0)
    .map(pool => pool.forecast.demand)
}

// Every step of every pool, whether or not there could be a room for it.
fn parties_of(hotel: Hotel, together: Bool) -> List<Party> {
  pooled(hotel).map(pool => pool.forecast).flat_map(forecast => {
    var demand = forecast.demand, share = 1.0
    if together and variance_of(demand) > 0.0 {
      crowd = arriving(hotel, forecast.stay.arrival)
      variance = crowd.sum(variance_of)
      share = variance_of(demand) / variance
      is_poisson = crowd.all(pool => pool.deviation is none)
      demand = Demand {
        mean: demand.mean / share,
        deviation: if is_poisson { none } else { variance.sqrt() },
      }
    }

    demand.steps(forecast.revenue, 1000).map(step => {
      Party { stay: forecast.stay, rooms: F64(step.rooms) * share, value: step.value }
    })
  })
}

// A drawn hotel, its plan and its steps, both with and without pricing a day's arrivals together.
fn each_way(seed: u32) -> (Hotel, Plan, List<Party>) {
  together = each(false, true)
  hotel = if together { crowded_hotel(seed) } else { busy_hotel(seed) }
  (hotel, plan.make(hotel, together), parties_of(hotel, together))
}

fn as_fractions(rooms: RoomGrid) -> List<List<F64>> {
  rooms.map(night => night.map(count => F64(count)))
}

// The most that can be earned with `change` more rooms of the stay's type on each of its nights.
fn best_after(left: RoomGrid, parties: [Party], changed: Stay, change: F64) -> F64 {
  var rooms = as_fractions(left)
  for night in changed.arrival..changed.departure { rooms[night][changed.room_type] += change }
  best_with_fractions(rooms, parties)
}

// What the rooms left are worth at their bid prices, plus what each party would pay above them.
fn worth_at_bid_prices(solved: Plan, parties: [Party]) -> F64 {
  var total = 0.0
  for night, bids in solved.bids {
    for room_type, bid in bids { total += F64((bid else 0) * solved.left[night][room_type]) }
  }

  for party in parties {
    var margin = 0
    for room_type in party.stay.room_type..solved.left[0].size {
      if not is_vacant(solved.left, party.stay, room_type) { continue }

      nights = solved.bids[party.stay.arrival..party.stay.departure]
      margin = max(margin, party.value - nights.sum(bids => Int(bids[room_type] else 0)))
    }

    total += F64(margin) * party.rooms
  }

  total
}

test "a night on its own is worth what its last room is expected to earn" {
  // The steps are 8647, 5940, 3233 and so on.
  forecast = Forecast { stay: stay(0, 1), revenue: 10_000, demand: Demand { mean: 2.0 } }
  expect bids_for([[2]], [forecast]) == [[5940]]
  expect bids_for([[3]], [forecast]) == [[3233]]
  expect bids_for([[50]], [forecast]) == [[0]]
}

test "a full Tuesday is worth the whole week that it would block" {
  bids = bids_for(
    [[5], [1], [5], [5], [5], [5], [5]],
    [certain(stay(0, 7), 560), certain(stay(1, 1), 250)],
  )
  expect bids == [[0], [560], [0], [0], [0], [0], [0]]
}

test "demand for a lower type gives a better one its price, but not the other way round" {
  expect bids_for([[1, 1]], [certain(stay(0, 1, 0), 70, 5)]) == [[70, 70]]
  expect bids_for([[1, 1]], [certain(stay(0, 1, 1), 70, 5)]) == [[0, 70]]
}

test "a night with no rooms has no price, and demand that it blocks adds nothing to others" {
  expect bids_for([[0], [1]], [certain(stay(0, 2), 900), certain(stay(1, 1), 30)]) == [[none], [30]]
}

test "the largest revenue is priced to the cent" {
  forecasts = [certain(stay(0, 1), demand.max_cents - 1, 2), certain(stay(1, 1), 7, 2)]
  expect bids_for([[1], [1]], forecasts) == [[demand.max_cents - 1], [7]]
}

test whole_cents {
  100.0             => 100
  100.5             => 100
  100.999           => 100
  100.999999999     => 101
  149999999999.9999 => 150_000_000_000
  149999999999.9    => 149_999_999_999
  -1e-9             => 0
}

// By duality, that worth is never below the most that can be earned, and only the right prices
// bring it down to that. Rounding them down can add up to a cent for each night that a guest wants.
test "the bid prices solve the linear program, and the ceiling or the shared revenue is its best" (
  seed: u32,
) {
  (_, solved, parties) = each_way(seed)
  best = best_with_fractions(as_fractions(solved.left), parties)
  rounding = parties.sum(party => party.rooms * F64(party.stay.nights()))

  worth = worth_at_bid_prices(solved, parties)
  expect best - noise <= worth <= best + rounding + noise
  if solved.shared_revenue is some(shared) {
    expect F64(shared).is_near(best, 0.5 + noise)
  } else {
    expect best - noise <= F64(solved.revenue_ceiling) <= worth
  }
}

test "a bid price lies between what one more room would add and what one fewer would lose" (
  seed: u32,
) {
  (_, solved, parties) = each_way(seed)
  best = best_with_fractions(as_fractions(solved.left), parties)
  for night, bids in solved.bids {
    for room_type, price in bids {
      bid = price else continue
      added = best_after(solved.left, parties, stay(night, 1, room_type), 1.0) - best
      lost = best - best_after(solved.left, parties, stay(night, 1, room_type), -1.0)
      expect added - 1.0 + noise < F64(bid) <= lost + noise
    }
  }
}

test "a closed stay would displace more than it pays, in any room that it could have" (seed: u32) {
  (hotel, solved, parties) = each_way(seed)
  best = best_with_fractions(as_fractions(solved.left), parties)
  for at, forecast in hotel.forecasts {
    if solved.verdicts[at] is :open(_) { continue }

    for room_type in forecast.stay.room_type..hotel.room_types.size {
      if not is_vacant(solved.left, forecast.stay, room_type) { continue }

      lost = best - best_after(solved.left, parties, Stay { ..forecast.stay, room_type }, -1.0)
      expect lost > F64(forecast.revenue) + noise
    }
  }
}

// The highest total is the rate at which revenue falls, as a little of every room is taken away.
test "of the prices that solve the program, these have the highest total" (seed: u32) {
  (_, solved, parties) = each_way(seed)
  (rooms, little) = (as_fractions(solved.left), 0.001)
  fewer = rooms.map(night => night.map(count => max(count - little, 0.0)))
  highest = (best_with_fractions(rooms, parties) - best_with_fractions(fewer, parties)) / little

  bids = solved.bids.flat_map(night => night.filter_map(bid => bid))
  expect highest - F64(bids.size) - noise <= F64(bids.sum()) <= highest + noise
}

// That's true of the most even prices, and of no others. Guests who would pay its bid price for a
// room keep its price from falling. Of the sets that are then left with the highest total, the most
// that a room can be priced at is the rate at which revenue falls, as a trace more of it is taken.
test "no bid price could be higher, unless one that's no higher were lower" (seed: u32) {
  (_, solved, parties) = each_way(seed)
  fewer = as_fractions(solved.left).map(night => night.map(count => max(count - 1e-3, 0.0)))
  var floors = List<Party>()
  for night, bids in solved.bids {
    for room_type, price in bids {
      value = price else continue
      floors.push(Party {
        stay: stay(night, 1, room_type),
        rooms: 100.0,
        value,
        can_upgrade: false,
      })
    }
  }

  for room in floors {
    guests = parties + floors.filter(other => other.value <= room.value)
    var fewest = copy fewer
    fewest[room.stay.arrival][room.stay.room_type] -= 1e-5
    highest = (best_with_fractions(fewer, guests) - best_with_fractions(fewest, guests)) / 1e-5

    // Each of the floors was rounded down, by under a cent.
    expect highest <= F64(room.value + floors.size) + noise
  }
}

test "nights with the same rooms, that are only wanted together, have the same prices" (seed: u32) {
  var rng = random.new(seed)
  rooms = random_hotel(edit rng, 1, 1 + rng.below(4), 3).rooms[0]
  var hotel = hotel_with(List.filled(7, rooms))
  for _ in 0..=rng.below(5) {
    wanted = random_stay(edit rng, hotel)
    demand = Demand { mean: F64(1 + rng.below(12)) }
    hotel.forecasts.push(Forecast { stay: wanted, revenue: rng.below(100_000), demand })
  }

  bids = plan.make(hotel, together: each(false, true)).bids
  takers = List.filled_by(7, night => {
    hotel.forecasts.map(forecast => forecast.stay.arrival <= night < forecast.stay.departure)
  })

  for night, prices in bids {
    twin = takers.find(takers[night]) else panic("a night is its own twin")
    for room_type, price in prices {
      if price is some(bid) and bids[twin][room_type] is some(other) {
        expect (bid - other).abs() <= 1
      }
    }
  }
}

// Only one set of prices is the most even. This is long enough for the solver to refresh between
// rounds, and for rounding error to build up.
test "a season that's run backward has the same prices, at every size of price" (seed: u32) {
  var rng = random.new(seed), hotel = random_hotel(edit rng, 60, 3, 4)
  unit = Int(10).pow(rng.below(11))
  for _ in 0..150 {
    wanted = random_stay(edit rng, hotel)
    revenue = wanted.nights() * unit * (1 + rng.below(9))
    hotel.forecasts.push(certain(wanted, revenue, 1 + rng.below(3)))
  }

  forecasts = hotel.forecasts.map(forecast => {
    Stay { departure, room_type, .. } = forecast.stay
    Forecast { ..forecast, stay: stay(60 - departure, forecast.stay.nights(), room_type) }
  })

  backward = Hotel { ..hotel, rooms: hotel.rooms.reversed(), forecasts }
  expect plan.make(backward).bids.reversed() == plan.make(hotel).bids
}

test "the expected revenue adds up the steps of the rooms that are allotted" (seed: u32) {
  (hotel, solved, _) = each_way(seed)
  var total = 0
  for pool in pooled(hotel) {
    rooms = pool.rows.sum(row => solved.allotments[row].rooms())
    steps = pool.forecast.demand.steps(pool.forecast.revenue, rooms)
    total += steps.sum(step => step.rooms * step.value)
  }

  expect solved.expected_revenue == total
}

test "however the Poisson rows are split and ordered, the bid prices stay the same" (seed: u32) {
  var rng = random.new(seed), hotel = busy_hotel(seed), parts = List<Forecast>()
  for edit forecast in hotel.forecasts {
    if rng.below(2) == 0 {
      parts.push(forecast)
      continue
    }

    var hundredths = rng.below(800)
    forecast.demand = Demand { mean: F64(hundredths) / 100.0 }
    while hundredths > 0 {
      part = 1 + rng.below(hundredths)
      parts.push(Forecast { ..forecast, demand: Demand { mean: F64(part) / 100.0 } })
      hundredths -= part
    }
  }

  rng.shuffle(edit parts)
  together = each(false, true)
  expect plan.make(Hotel { ..hotel, forecasts: parts }, together).bids
    == plan.make(hotel, together).bids
}

test "together, with one room type, the allotments are the best whole rooms of the open stays" (
  seed: u32,
) {
  var hotel = crowded_hotel(seed)
  hotel = Hotel {
    ..hotel_with(hotel.rooms.map(night => [night[0]])),
    forecasts: hotel.forecasts.filter(forecast => forecast.stay.room_type == 0),
  }

  solved = plan.make(hotel, together: true)
  var open = copy hotel
  for at, edit forecast in open.forecasts {
    if solved.verdicts[at] is not :open(_) { forecast.revenue = 0 }
  }

  best = best_with_fractions(as_fractions(solved.left), parties_of(open, false))
  expect F64(solved.expected_revenue).is_near(best, noise)
}

test "if no crowd has more than one pool, pricing them together changes nothing" (seed: u32) {
  var hotel = busy_hotel(seed), rng = random.new(seed), has_arrived = Set<Size>()
  for pool in pooled(hotel) {
    is_first = not has_arrived.has(pool.forecast.stay.arrival)
    has_arrived.add(pool.forecast.stay.arrival)
    for row in pool.rows {
      deviation: F64? = if is_first and rng.below(2) == 0 { none } else { F64(Int(is_first)) }
      hotel.forecasts[row].demand.deviation = deviation
    }
  }

  solved = plan.make(hotel, together: true)
  expect Plan { ..solved, shared_revenue: none } == plan.make(hotel)
  best = best_with_fractions(as_fractions(solved.left), parties_of(hotel, false))
  expect solved.shared_revenue is some(shared) and F64(shared).is_near(best, 0.5 + noise)
}

test "together, with room for everyone, no guest is lost or invented" (seed: u32) {
  var rng = random.new(seed), hotel = hotel_with(List.filled(3, [100_000, 100_000]))
  for _ in 0..=rng.below(12) {
    amounts = List.filled_by(2, _ => F64.from_decimal(rng.below(100), -rng.below(12)))
    demand = Demand {
      mean: amounts[0],
      deviation: if rng.below(2) == 0 { none } else { amounts[1] },
    }

    wanted = random_stay(edit rng, hotel)
    hotel.forecasts.push(Forecast { stay: wanted, revenue: rng.below(100_000_000), demand })
  }

  // Rounding moves each step that's in doubt by up to half a cent a room. Those are within nine
  // deviations of the mean, or twenty rooms in a small crowd.
  rounding = hotel.forecasts.sum(forecast => 9.0 * variance_of(forecast.demand).sqrt() + 10.0)
  forecast_revenue = hotel.forecasts.sum(forecast => forecast.demand.mean * F64(forecast.revenue))
  shared = plan.make(hotel, together: true).shared_revenue else panic("it's priced together")
  expect F64(shared).is_near(forecast_revenue, rounding)
}

test "a pool's rooms go to its rows by their demand, and the rest by largest remainder" (
  seed: u32,
) {
  var rng = random.new(seed)
  rooms = 1 + rng.below(12)
  var tenths = List<Int>()
  for _ in 0..=rng.below(6) { tenths.push(rng.below(10)) }

  // A deviation this wide gives a step to every room.
  forecasts = tenths.map(guests => {
    demand = Demand { mean: F64(guests) / 10.0, deviation: 50.0 }
    Forecast { stay: stay(0, 1), revenue: 1_000_000, demand }
  })

  var expected = List.filled(tenths.size, 0)
  if tenths.sum() > 0 {
    // Each room goes to the first of the rows that are furthest short of their share.
    for _ in 0..rooms {
      shortfalls =
        List.filled_by(tenths.size, row => { tenths[row] * rooms - expected[row] * tenths.sum() })

      expected[shortfalls.find_where(short => short == shortfalls.max()) else panic("one is")] += 1
    }
  }

  solved = plan.make(Hotel { ..hotel_with([[rooms]]), forecasts })
  expect solved.allotments.map(hold => hold.rooms()) == expected
}

test "each of four room types is priced by the last guest who gets one" {
  revenues = [10_001, 20_002, 30_003, 40_004]
  forecasts = List.filled_by(4, room_type => certain(stay(0, 1, room_type), revenues[room_type], 3))
  solved = plan.make(Hotel { ..hotel_with([[2, 2, 2, 2]]), forecasts })
  expect solved.bids == [[10_001, 20_002, 30_003, 40_004]]
}

test "nights that are only wanted together share a price, so one can sell for less than it loses" {
  forecasts = [
    certain(stay(0, 2), 40_000),
    certain(stay(1, 1), 19_999, 0),
    certain(stay(1, 1), 20_000, 0),
  ]
  solved = plan.make(Hotel { ..hotel_with([[1], [1]]), forecasts })
  expect solved.bids == [[20_000], [20_000]]
  expect solved.verdicts[1] is :closed(_) and solved.verdicts[2] is :open(_)
}
