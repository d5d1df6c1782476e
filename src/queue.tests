import ./crowd { crowds_of }
import ./demand { Demand }
import ./hotel { Forecast }
import ./pool { pools_of }
import ./samples { stay }

test "of millions of steps, few are split, even for sales that end at the window's edge" {
  demand = Demand { mean: 1e6, deviation: 1e6 }
  pools = pools_of([1, 2].map(revenue => Forecast { stay: stay(0, 1), revenue, demand }))
  crowd = crowds_of(pools).values()[0]
  offered = runs.of_crowd(crowd, [1_000_000_000_000, 900_000_000_000]).flat_map(each => each)
  var queue = Queue(offered, crowd.variance, 1_000_000)
  queue.zoom(1_000_000, 5e11, 1e5)
  expect queue.split_near(each(-1e5, 0.0, 1e5))
  expect queue.runs.size < 100
}
