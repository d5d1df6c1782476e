import ./samples { certain, stay }

fn pool_with(means: [F64]) -> Pool {
  forecasts = means.map(mean => Forecast { stay: stay(0, 1), revenue: 1, demand: Demand { mean } })
  pools_of(forecasts)[0]
}

test "only rows with the same arrival, nights, room type and price are pooled" {
  forecasts = [
    certain(stay(0, 1), 100, 0),
    certain(stay(1, 1), 100),
    certain(stay(0, 1), 100),
    certain(stay(0, 2), 100),
    certain(stay(0, 1, 1), 100),
    certain(stay(0, 1), 101),
    Forecast { ..certain(stay(0, 1), 100), rate: "another" },
  ]

  expect pools_of(forecasts).map(pool => pool.rows) == [[1], [2, 6], [3], [4], [5]]
}

test "a pool is Poisson only if all its rows are" {
  poisson = Demand { mean: 9.0 }
  expect combined([poisson, poisson]) == Demand { mean: 18.0 }
  expect combined([poisson, Demand { mean: 2.0, deviation: 0.0 }])
    == Demand { mean: 11.0, deviation: 3.0 }
  expect combined([Demand { mean: 2.0, deviation: 4.0 }, poisson])
    == Demand { mean: 11.0, deviation: 5.0 }
}

test "a row by itself keeps its demand" (mean: F64) {
  if 0.0 < mean <= F64(demand.max_rooms) { expect pool_with([mean]).demand == Demand { mean } }
}

test "means add up exactly, and may pass the limit on one row" {
  expect pool_with(List.filled(100, 0.2)).demand.mean == 20.0
  expect pool_with([1e6, 5e-324, 1e6]).demand.mean == 2e6
  expect pool_with([5e-324]).demand.mean == 5e-324
}

fn shares(means: [F64], rooms: Size) -> List<Size> { pool_with(means).share(rooms) }

test shares {
  [3.0, 7.0, 10.0], 10  => [2, 3, 5]
  [3.0, 7.0], 0         => [0, 0]
  [0.2, 0.2, 0.2], 2    => [1, 1, 0]
  [0.1, 0.3], 2         => [1, 1]
  [0.3, 0.1], 2         => [2, 0]
  [0.3, 0.1, 1e-300], 2 => [1, 1, 0]
  [1e-300, 3e-300], 4   => [1, 3]
  [1e6, 1e6], 2_000_000 => [1_000_000, 1_000_000]
}
