import ./demand { Demand }
import ./hotel { Forecast, Stay }
import ./pool { pools_of }
import ./samples { certain, stay }

fn guests(wanted: Stay, mean: F64, deviation: F64? = none) -> Forecast {
  Forecast { stay: wanted, revenue: 100, demand: Demand { mean, deviation } }
}

// The crowd of one pool for each of these demands.
fn crowd_with(demands: [Demand]) -> Crowd {
  crowds_of(pools_of(List.filled_by(demands.size, at => {
    Forecast { stay: stay(0, 1), revenue: at, demand: demands[at] }
  }))).values()[0]
}

test "a day's uncertain pools are one crowd, whatever their length, room type or price" {
  forecasts = [
    guests(stay(0, 2), 1.0),
    guests(stay(1, 1), 1.0),
    certain(stay(0, 3), 100),
    guests(stay(0, 1, 1), 1.0, 2.0),
    Forecast { ..guests(stay(0, 2), 1.0), revenue: 0 },
    certain(stay(2, 1), 100),
  ]

  crowds = crowds_of(pools_of(forecasts))
  expect crowds.keys() == [0, 1]
  expect crowds.values().map(crowd => crowd.members.map(member => member.pool)) == [[0, 3, 4], [1]]
}

fn shares(crowd: Crowd) -> List<F64?> {
  crowd.members.map(member => member.variance.divide_to_float(crowd.variance))
}

test "a share is the pool's part of the crowd's variance" {
  crowd = crowd_with([Demand { mean: 0.09 }, Demand { mean: 100.0, deviation: 0.4 }])
  expect shares(crowd) == [0.36, 0.64] and not crowd.is_poisson
  expect crowd.variance.divide_to_float(crowd.one) == 0.25
}

test "a crowd is Poisson if all its pools are, even beside a certain one" {
  crowd =
    crowd_with([Demand { mean: 0.1 }, Demand { mean: 7.0, deviation: 0.0 }, Demand { mean: 0.2 }])
  expect crowd.is_poisson and crowd.variance.divide_to_float(crowd.one) == 0.3
}

test "a pool's rows add up their means and variances" {
  rows = [guests(stay(0, 1), 9.0), guests(stay(0, 1), 4.0, 4.0), guests(stay(0, 1), 2.0, 0.0)]
  member = crowds_of(pools_of(rows)).values()[0].members[0]
  expect member.mean.to_int() == 15 and member.variance.to_int() == 25
}

test "deviations that are too small to square as floats still have their shares" {
  exponent = each(-160, -200, -320)
  demands = [3, 4].map(digit => Demand { mean: 1.0, deviation: F64.from_decimal(digit, exponent) })
  expect shares(crowd_with(demands)) == [0.36, 0.64]
}
