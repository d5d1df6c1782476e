// The steps of pools that share rooms with their crowds. A small share has more steps than could
// ever be listed, so they come in runs, which are only split where the detail matters.
import ./crowd { Crowd }
import ./demand { Cents, Step, normal_chance }
import ./pool { Pool }

// This many deviations from the mean, a chance is too near 0 or 1 to move the dearest step's cents.
const reach = 9.0

// A small Poisson crowd's tail is longer than its deviation suggests, by less than this.
const poisson_tail = 20.0

// From here up, a float has no fraction.
const largest_exact = 9_007_199_254_740_992.0

// A pool whose steps are this many, and together are for this little of a room, is added up by
// formula. Leaving out their rounding moves its revenue by under a two-hundredth of a cent.
const many_steps = 1000
const few_rooms = 0.01

// The chance that each step sells, counting from the first that's in doubt.
type Chances = listed(Frozen<List<F64>>) | normal(mean: F64, deviation: F64)

// The steps of one pool that are in doubt. There are `count`, each for `share` of a room.
data Doubtful { revenue: Cents, share: F64, chances: Chances, count: Size }

// The steps `first` to `last` of those.
data Stretch { steps: Frozen<Doubtful>, first: Size, last: Size }

// Steps that follow one another, and are for `rooms` in all. Their values for a whole room fall
// from `highest` to `lowest`. A run that was made level needs no stretch.
pub type Run {
  pub readonly rooms: F64,
  pub readonly highest: Cents,
  pub readonly lowest: Cents,
  stretch: Stretch? = none,
}
  claim @lowest <= @highest

pub fn Run.of_step(step: Step) -> Run { level_run(F64(step.rooms), step.value) }

fn level_run(rooms: F64, value: Cents) -> Run { Run { rooms, highest: value, lowest: value } }

// Returns the runs of each of the crowd's pools.
pub fn of_crowd(crowd: Crowd, pools: [Pool]) -> List<List<Run>> {
  poisson = crowd.poisson_mean.map(poisson_chances)
  List.filled_by(crowd.pools.size, member => {
    (pool, share) = (pools[crowd.pools[member]], crowd.shares[member])
    if poisson is some((sure, chances)) {
      steps = Doubtful {
        revenue: pool.revenue,
        share,
        chances: :listed(chances),
        count: chances.size,
      }

      return runs_of(sure * share, steps)
    }

    // Taking whole sure steps off the mean changes none of the others. That mean can be infinite.
    (scaled, spread) = (pool.demand.mean / share, (reach * crowd.deviation).ceil())
    mean = min(scaled, spread + min(scaled, largest_exact).floor_mod(1.0))
    chances = Chances.normal(mean, crowd.deviation)
    count = Size((mean + spread).ceil().to_int() else panic("a deviation is finite"))
    sure_rooms = if mean == scaled { 0.0 } else { pool.demand.mean - mean * share }
    runs_of(sure_rooms, Doubtful { revenue: pool.revenue, share, chances, count })
  })
}

// How many requests are sure to come, and the chance of each further one. Each mass is found from
// the one before, which stays accurate in a crowd of any size.
fn poisson_chances(mean: F64) -> (F64, Frozen<List<F64>>) {
  spread = reach * mean.sqrt()
  sure = max(mean - spread, 0.0).floor()
  var masses = List<F64>(), mass = 1.0, count = sure
  while count < mean + spread + poisson_tail {
    count += 1.0
    mass *= mean / count
    masses.push(mass)
  }

  for at in reverse 1..masses.size { masses[at - 1] += masses[at] }
  (sure, Frozen.of(masses.map(tail => tail / (1.0 + masses[0]))))
}

fn runs_of(sure_rooms: F64, take steps: Doubtful) -> List<Run> {
  // A pool's steps fall, and none is worth more than the stay pays.
  claim every run in result { run.highest <= steps.revenue }
  claim every i in 1..result.size { result[i].highest <= result[i - 1].lowest }

  sure = level_run(sure_rooms, steps.revenue)
  highest = steps.value(0, 0, steps.revenue)
  last = steps.count - 1
  lowest = steps.value(last, 0, highest)
  [sure, Stretch { steps: Frozen.of(steps), first: 0, last }.run(highest, lowest)]
}

// The clamp only takes out rounding error, which could otherwise make a step rise.
fn Doubtful.value(self, step: Size, floor: Cents, ceiling: Cents) -> Cents {
  chance = match @chances {
    :listed(chances) => chances[step]
    :normal(mean, deviation) => normal_chance(mean, deviation, F64(step))
  }

  (F64(@revenue) * chance).round().to_int_clamped(floor, ceiling)
}

fn Stretch.run(take self, highest: Cents, lowest: Cents) -> Run {
  proved require lowest <= highest

  Run { rooms: F64(@last - @first + 1) * @steps.share, highest, lowest, stretch: self }
}

// Splits the run's steps in two, unless they're all worth the same.
pub fn Run.halves(self) -> (Run, Run)? {
  // The steps still fall, however often they're split.
  claim if result is some((upper, lower)) {
    upper.highest == @highest and upper.lowest >= lower.highest and lower.lowest == @lowest
  }

  stretch = try @stretch
  if @highest == @lowest { return none }

  middle = (stretch.first + stretch.last) / 2
  above = if middle == stretch.first {
    @highest
  } else {
    stretch.steps.value(middle, @lowest, @highest)
  }

  below = if middle + 1 == stretch.last {
    @lowest
  } else {
    stretch.steps.value(middle + 1, @lowest, above)
  }

  (
    Stretch { ..stretch, last: middle }.run(@highest, above),
    Stretch { ..stretch, first: middle + 1 }.run(below, @lowest),
  )
}

// The average value of the run's steps.
pub fn Run.average(self) -> F64 {
  (upper, lower) = @halves() else return F64(@highest)
  Stretch { steps, first, last } = @stretch else panic("a run that splits has steps")
  count = F64(last - first + 1)
  is_faint = steps.count > many_steps and F64(steps.count) * steps.share < few_rooms
  if is_faint and steps.chances is :normal(mean, deviation) {
    return F64(steps.revenue) * normal_chance(mean, deviation, F64(first), count) / count
  }

  in_upper = (count / 2.0).ceil()
  (upper.average() * in_upper + lower.average() * (count - in_upper)) / count
}
