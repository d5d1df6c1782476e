// The allotments of small hotels, judged by trying every way to place the guests of the open stays.
import random
import ./demand { Cents, Demand }
import ./hotel { Forecast, Hotel, RoomGrid, Stay }
import ./plan { Plan }
import ./pool
import ./samples {
  Guest, certain, hotel_with, is_vacant, stay, total_upgraded_nights, upgraded_nights, without_room,
}

// The revenue, and then the upgraded nights as a negative number, so that higher is better.
type Score = (Int, Int)

fn score_of(solved: Plan) -> Score {
  (Int(solved.expected_revenue), -total_upgraded_nights(solved.allotments))
}

// Takes the guests in order of arrival, and keeps the best score for each set of rooms still free.
fn best_score(hotel: Hotel, solved: Plan) -> Score {
  var scores = Map<RoomGrid, Score>()
  scores[solved.left] = (0, 0)
  for guest in open_guests(hotel, solved).sorted_by(guest => guest.stay.arrival) {
    for rooms, score in replace(edit scores, Map()) {
      var free = copy rooms
      for edit night in free[..guest.stay.arrival] { night.clear() }
      keep_best(edit scores, free, score)
      for given in guest.stay.room_type..hotel.room_types.size {
        if not is_vacant(free, guest.stay, given) { continue }

        placed = (score.0 + guest.value, score.1 - upgraded_nights(guest.stay, given))
        keep_best(edit scores, without_room(free, guest.stay, given), placed)
      }
    }
  }

  scores.values().max() else panic("selling nothing always fits")
}

fn keep_best(edit scores: Map<RoomGrid, Score>, rooms: RoomGrid, score: Score) {
  edit best = scores.get_or_insert(rooms, score)
  if score > best { best = score }
}

fn open_guests(hotel: Hotel, solved: Plan) -> List<Guest> {
  var guests = List<Guest>()
  for wanted in pool.pools_of(hotel.forecasts) {
    if wanted.verdict(solved.verdicts) is not :open(_) { continue }

    for step in wanted.demand.steps(wanted.revenue, 10) {
      guests.grow_by(step.rooms, Guest { stay: wanted.stay, value: step.value })
    }
  }

  guests
}

// Five stays that fit best in half rooms. Few hotels that are drawn from nothing do.
fn tangle() -> List<Stay> {
  [stay(0, 5), stay(0, 2), stay(1, 2, 1), stay(2, 4, 1), stay(3, 4)]
}

// Up to ten rows. Prices are a few times `unit`, give or take some cents, so that ties and near
// ties are common.
fn small_hotel(edit rng: random.Rng, unit: Int) -> Hotel {
  types = 2 + rng.below(2)
  var hotel = hotel_with(List.filled(8, List.filled_by(types, _ => 1 + rng.below(4) / 3)))
  hotel.rooms[rng.below(8)][rng.below(types)] -= rng.below(2)

  var stays = if rng.below(4) > 0 { tangle() } else { List<Stay>() }
  for _ in 0..rng.below(11 - stays.size) {
    arrival = rng.below(8)
    stays.push(stay(arrival, 1 + rng.below(8 - arrival), rng.below(types)))
  }

  rng.shuffle(edit stays)
  for wanted in stays {
    var row = certain(wanted, unit * (2 + rng.below(4)) - rng.below(3) * rng.below(2))
    if rng.below(12) == 0 { row.demand = Demand { mean: 2.0 } }
    hotel.forecasts.push(row)
  }

  hotel
}

test "a small hotel earns the most that whole rooms can, and then has the fewest upgrades" (
  seed: u32,
) {
  var rng = random.new(seed)
  for unit in [10, 10_000, demand.max_cents / 5] {
    hotel = small_hotel(edit rng, unit)
    for together in [false, true] {
      solved = plan.make(hotel, together)
      expect score_of(solved) == best_score(hotel, solved)
    }
  }
}

test "so does one with ten rooms in three types, and ten rows" (seed: u32) {
  set_time_limit(120s)
  var rng = random.new(seed), hotel = hotel_with(List.filled(7, [4, 3, 3])), stays = tangle()
  while stays.size < 10 {
    stays.push(stay(rng.below(4), 1 + rng.below(4), rng.below(3)))
  }

  for wanted in stays {
    hotel.forecasts.push(certain(wanted, 1000 * (2 + rng.below(4)), 1 + rng.below(4)))
  }

  solved = plan.make(hotel)
  expect score_of(solved) == best_score(hotel, solved)
}

test "a larger forecast gains too, where that's quick" {
  var hotel = hotel_with(List.filled(4 * 7, [1, 1]))
  for week in 0..4 {
    for at, wanted in tangle() {
      moved = stay(7 * week + wanted.arrival, wanted.nights(), wanted.room_type)
      hotel.forecasts.push(certain(moved, [750, 500, 500, 1200, 1200][at]))
    }
  }

  expect plan.make(hotel).expected_revenue == 4 * 2900
}
