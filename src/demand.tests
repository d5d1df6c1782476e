fn pairs(steps: [Step]) -> List<(Int, Int)> {
  steps.map(step => (Int(step.rooms), Int(step.value)))
}

test "Poisson steps match the tables" {
  // With a mean of 2, the chances of at least 1, 2, 3 and 4 are .8647, .5940, .3233 and .1429.
  expect pairs(Demand { mean: 2.0 }.steps(10_000, 4))
    == [(1, 8647), (1, 5940), (1, 3233), (1, 1429)]
}

test "normal steps are even around the mean" {
  steps = Demand { mean: 20.5, deviation: 3.0 }.steps(1_000_000, 100)
  values = steps.flat_map(step => List.filled(step.rooms, step.value))
  expect values[20] == 500_000
  expect values[17] + values[23] == 1_000_000
  expect values[23] / 1000 == 159  // One deviation above the mean.
}

test "certain demand is one step, and a fraction of a guest is another" {
  expect pairs(Demand { mean: 3.0, deviation: 0.0 }.steps(100, 10)) == [(3, 100)]
  expect pairs(Demand { mean: 2.5, deviation: 0.0 }.steps(100, 10)) == [(2, 100), (1, 50)]
}

test "there are no steps without demand, revenue or rooms" {
  expect Demand { mean: 0.0 }.steps(100, 10).is_empty()
  expect Demand { mean: 0.0, deviation: each(0.0, 5.0) }.steps(100, 10).is_empty()
  expect Demand { mean: 4.0 }.steps(0, 10).is_empty()
  expect Demand { mean: 4.0 }.steps(100, 0).is_empty()
}

test "demand far above the rooms fills them all" {
  demand = Demand { mean: 1_000_000.0, deviation: each(none, 1e-300, 1000.0) }
  expect pairs(demand.steps(25_000, 300)) == [(300, 25_000)]
}

test "the steps add up to the forecast's revenue, so no guest is invented" (
  tenths: u8,
  deviation_tenths: u8?,
) {
  demand = Demand { mean: F64(tenths) / 10.0, deviation: deviation_tenths.map(n => F64(n) / 10.0) }
  steps = demand.steps(1_000_000, 1000)

  // Each room's value is rounded to a cent, and the tail is dropped.
  error = steps.sum(step => step.rooms * step.value) - Int(tenths) * 100_000
  expect error.abs() <= steps.sum(step => step.rooms) / 2 + 4
}
