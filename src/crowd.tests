import ./demand { Demand }
import ./hotel { Forecast, Stay }
import ./pool { pools_of }
import ./samples { certain, stay }

fn guests(wanted: Stay, mean: F64, deviation: F64? = none) -> Forecast {
  Forecast { stay: wanted, revenue: 100, demand: Demand { mean, deviation } }
}

// The crowd of one pool for each of these demands.
fn crowd_with(demands: [Demand]) -> Crowd {
  crowds_of(pools_of(List.filled_by(demands.size, at => {
    Forecast { stay: stay(0, 1), revenue: at, demand: demands[at] }
  })))[0]
}

test "a day's uncertain pools are one crowd, whatever their length, room type or price" {
  forecasts = [
    guests(stay(0, 2), 1.0),
    guests(stay(1, 1), 1.0),
    certain(stay(0, 3), 100),
    guests(stay(0, 1, 1), 1.0, 2.0),
    Forecast { ..guests(stay(0, 2), 1.0), revenue: 0 },
    certain(stay(2, 1), 100),
  ]

  expect crowds_of(pools_of(forecasts)).map(crowd => crowd.pools) == [[0, 3, 4], [1]]
}

test "a share is the pool's part of the crowd's variance" {
  crowd = crowd_with([Demand { mean: 9.0 }, Demand { mean: 100.0, deviation: 4.0 }])
  expect crowd == Crowd { pools: [0, 1], shares: [0.36, 0.64], deviation: 5.0, poisson_mean: none }
}

test "a crowd is Poisson if all its pools are, even beside a certain one" {
  demands = [Demand { mean: 0.1 }, Demand { mean: 7.0, deviation: 0.0 }, Demand { mean: 0.2 }]
  expect crowd_with(demands).poisson_mean == 0.3
}

test "deviations that are too small to square still have their shares" {
  unit = F64(1).ldexp(each(-530, -700, -1074))
  crowd = crowd_with([3.0, 4.0].map(units => Demand { mean: 1.0, deviation: units * unit }))
  expect crowd.shares == [0.36, 0.64] and crowd.deviation == 5.0 * unit
}
