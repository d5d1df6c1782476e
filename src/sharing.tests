import ./demand { Cents, Demand, Rooms }
import ./hotel { Forecast, Hotel }
import ./plan
import ./samples { hotel_with, stay }

// One night's bid price and shared revenue, for guests with these revenues and demands.
fn solve_night(rooms: Rooms, guests: [(Cents, Demand)]) -> (Cents?, i128?) {
  forecasts = guests.map(((revenue, demand)) => Forecast { stay: stay(0, 1), revenue, demand })
  solved = plan.make(Hotel { ..hotel_with([[rooms]]), forecasts }, together: true)
  (solved.bids[0][0], solved.shared_revenue)
}

fn poisson(mean: F64) -> Demand { Demand { mean } }
fn normal(mean: F64, deviation: F64) -> Demand { Demand { mean, deviation } }

test "the runs are split down to the step that fills the last room" {
  one = poisson(1.0)
  expect solve_night(2, [(20_000, one), (19_000, one), (18_000, one), (12_500, poisson(2.0))])
    == (14_699, 35_181)
}

test "with nothing to sell, a room is worth nothing" { expect solve_night(3, []) == (0, 0) }

test "a revenue with more digits than a float is right to the cent" {
  expect solve_night(1_000_000, [(demand.max_cents - 1, normal(999_999.0, 0.0))]).1
    == i128(999_999) * (demand.max_cents - 1)
}

test "half a cent of revenue is rounded up" {
  // Each has steps of half a room, and the first of each is sure to sell.
  expect solve_night(1, [(1001, normal(0.5, 1e-9)), (1000, normal(0.5, 1e-9))]).1 == 1001
}

test "ten thousand small shares add up to exactly a room" {
  // Each has one step that's sure to sell, for a ten-thousandth of a room.
  guests = List.filled_by(10_000, at => (Cents(20_000 + at), normal(1e-4, 1e-9)))
  expect solve_night(1, guests + [(100, normal(1.0, 0.0))]) == (20_000, 25_000)
}

// These prices come from a solver that works in fractions.
test "however small a share is, it decides which step fills the last room" {
  deviation = each(1e-3, 1e-6, 1e-9, 1e-100, 1e-320)

  // The crew leaves a trace over two rooms, which reaches into the others' third step.
  expect solve_night(3, [(10_000, normal(1.0, deviation)), (28_643, poisson(1.3))]).0 == 4176
}

test "however small a share is, its own steps can set the price" {
  deviation = each(1e-3, 1e-6, 1e-9, 1e-100, 1e-320)
  expect solve_night(4, [(30_000, normal(4.0, deviation)), (10_000, poisson(1.5))]).0 == 19_632
}

test "a trace of variance in a large pool breaks a tie too" {
  // The shares are a hair from thirds, and the two rows at 200 are one pool.
  guests: List<(Cents, Demand)> = [
    (30_000, normal(4.0, 1.0)),
    (20_000, normal(1.3, 1e-9)),
    (20_000, normal(1.0, 1.0)),
    (14_067, normal(0.5, 1.0)),
  ]

  expect solve_night(3, guests).0 == 27_682
}
