import ./crowd { crowds_of }
import ./demand { Demand, Step }
import ./hotel { Forecast }
import ./pool { pools_of }
import ./samples { stay }

fn solve_night(rooms: Rooms, take offered: List<Run>) -> (F64?, i128) {
  solution = solve([[rooms]], 1, Map.of_pairs([(stay(0, 1), Queue(offered, F64(rooms)))]))
  (solution.values[0][0].map(price => price.round_to(3)), solution.revenue)
}

// One night's price and revenue, for a crowd with these revenues and demands.
fn solve_crowd(rooms: Rooms, guests: [(Cents, Demand)]) -> (F64?, i128) {
  pools =
    pools_of(guests.map(((revenue, demand)) => Forecast { stay: stay(0, 1), revenue, demand }))
  solve_night(rooms, runs.of_crowd(crowds_of(pools)[0], pools).flat_map(each => each))
}

test "the runs are split down to the step that fills the last room" {
  one = Demand { mean: 1.0 }
  guests: List<(Cents, Demand)> = [
    (20_000, one),
    (19_000, one),
    (18_000, one),
    (12_500, Demand { mean: 2.0 }),
  ]
  expect solve_crowd(2, guests) == (14_699.0, 35_181)
}

test "with nothing to sell, a room is worth nothing" { expect solve_night(3, []) == (0.0, 0) }

test "a revenue with more digits than a float is right to the cent" {
  step = Step { rooms: 999_999, value: demand.max_cents - 1 }
  expect solve_night(1_000_000, [Run.of_step(step)]).1 == i128(step.rooms) * step.value
}

test "rounding error doesn't build up over many small shares" {
  pools = pools_of(List.filled_by(10_000, at => {
    Forecast { stay: stay(0, 1), revenue: 1 + at, demand: Demand { mean: 0.1 } }
  }))

  sure = runs.of_crowd(crowds_of(pools)[0], pools).map(each => each[0])
  expect Queue(sure, 1000.0).ends[9999].is_near(sure[0].rooms * 1e4, 2e-13)
}
