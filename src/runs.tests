import ./crowd { crowds_of }
import ./demand { Demand }
import ./hotel { Forecast }
import ./pool { pools_of }
import ./samples { stay }

data Sample { runs: List<Run>, crowd: Crowd }

// The runs of a pool at this revenue, in a crowd with one other.
fn beside(own: Demand, other: Demand, revenue: Cents) -> Sample {
  crowds = crowds_of(pools_of([
    Forecast { stay: stay(0, 1), revenue, demand: own },
    Forecast { stay: stay(0, 2), revenue, demand: other },
  ]))

  crowd = crowds.values()[0]
  Sample { runs: of_crowd(crowd, [revenue, revenue])[0], crowd }
}

fn level_parts(run: Run) -> List<Run> {
  (upper, lower) = run.halves() else return [run]
  level_parts(upper) + level_parts(lower)
}

// The value of each step that's worth a cent.
fn Sample.values(self) -> List<Int> {
  @runs.flat_map(level_parts).filter(run => run.highest > 0).flat_map(run => {
    List.filled(floor_steps(quotient(run.slices, @crowd.members[0].variance)), Int(run.highest))
  })
}

fn Sample.rooms(self, run: Run) -> F64 { quotient(run.slices, @crowd.variance) }
fn Sample.earnings(self, runs: [Run]) -> F64 { runs.sum(run => @rooms(run) * run.average()) }

test "one guest in a crowd of five has steps of a fifth of a room" {
  sample = beside(Demand { mean: 1.0 }, Demand { mean: 4.0 }, 20_000)
  expect sample.values()[..3] == [19_865, 19_191, 17_507]
  expect quotient(sample.crowd.members[0].variance, sample.crowd.variance) == 0.2
}

test "the steps are those of the whole-room rule, for the mean divided by the share" (
  tenths: u8,
  deviation_tenths: u8?,
  other_mean: u8,
) {
  own = Demand {
    mean: (F64(tenths) + 1.0) / 10.0,
    deviation: deviation_tenths.map(n => (F64(n) + 7.0) / 10.0),
  }

  variance = own.deviation.map(spread => spread * spread) else own.mean
  total = variance + F64(other_mean) + 1.0
  share = variance / total
  scaled = Demand { mean: own.mean / share, deviation: own.deviation.map(_ => total.sqrt()) }
  expected =
    scaled.steps(20_000, 100_000).flat_map(step => List.filled(step.rooms, Int(step.value)))

  sample = beside(own, Demand { mean: F64(other_mean) + 1.0 }, 20_000)
  expect sample.values() == expected
  expect sample.earnings(sample.runs).is_near(F64(expected.sum()) * share, 1e-6)
}

test "a faint pool's steps add up by formula to what they do one by one" {
  sample = beside(Demand { mean: 0.5, deviation: 0.2 }, Demand { mean: 9e3 }, each(1, 7, 20_000))
  (upper, lower) = sample.runs[1].halves() else panic("it falls")
  for run in [upper, lower] {
    expect sample.earnings([run]).is_near(sample.earnings(level_parts(run)), 0.005)
  }
}

test "at the input's limits, the steps add up to the pool's revenue" {
  own = Demand { mean: each(5e-324, 1e-9, 4.0, 1e6), deviation: each(none, 5e-324, 1e-9, 1e6) }
  other = Demand { mean: each(5e-324, 1e6), deviation: each(none, 5e-324, 1e6) }
  sample = beside(own, other, 10_000)
  in_doubt = sample.rooms(sample.runs[1])
  expect sample.earnings(sample.runs).is_near(own.mean * 1e4, in_doubt / 2.0 + 1e-5)
}

test "a Poisson crowd of any size has as many guests as its mean" {
  mean = each(1e-300, 0.3, 81.5, 100.0, 12_345.678, 1e9)
  (sure, chances) = poisson_chances(mean)
  expect (F64(sure) + chances.sum()).is_near(mean, mean * 1e-14)
}
