// The steps of pools that share rooms with their crowds. A small share has more steps than could
// ever be listed, so they come in runs, which are only split where the detail matters.
//
// So that shares add up exactly, a room is cut into as many slices as its crowd's variance has
// units. A pool's step then has as many as its own variance.
import big { Integer }
import ./crowd { Crowd, Member }
import ./decimals { quotient }
import ./demand { Cents, Step, normal_chance }

// This many deviations from the mean, a chance is too near 0 or 1 to move the dearest step's cents.
const reach = 9.0

// A small Poisson crowd's tail is longer than its deviation suggests, by less than this.
const poisson_tail = 20.0

// A pool whose steps are this many, and together are for this little of a room, is added up by
// formula. Leaving out their rounding moves its revenue by under a two-hundredth of a cent.
const many_steps = 1000
const few_rooms = 0.01

// The chance that each step sells, counting from the first that's in doubt.
type Chances = listed(Frozen<List<F64>>) | normal(mean: F64, deviation: F64)

// The steps of one pool that are in doubt. There are `count`, each for `slices`.
data Doubtful {
  revenue: Cents,
  slices: Integer,
  chances: Chances,
  count: Size,
  is_faint: Bool = false,
}

// The steps `first` to `last` of those.
data Stretch { steps: Frozen<Doubtful>, first: Size, last: Size }

// Steps that follow one another, and are for `slices` in all. Their values for a whole room fall
// from `highest` to `lowest`. A run that was made level needs no stretch.
pub type Run {
  pub readonly slices: Integer,
  pub readonly highest: Cents,
  pub readonly lowest: Cents,
  stretch: Stretch? = none,
}
  claim @lowest <= @highest

pub fn Run.of_step(step: Step, slices_in_room: Integer) -> Run {
  level_run(slices_in_room.mul_int(step.rooms), step.value)
}

fn level_run(take slices: Integer, value: Cents) -> Run {
  Run { slices, highest: value, lowest: value }
}

// Returns the runs of each of the crowd's members, whose stays pay these revenues.
pub fn of_crowd(crowd: Crowd, revenues: [Cents]) -> List<List<Run>> {
  variance = quotient(crowd.variance, crowd.one)
  if not crowd.is_poisson {
    return List.filled_by(revenues.size, at => {
      normal_runs(crowd, crowd.members[at], variance.sqrt(), revenues[at])
    })
  }

  // Every Poisson pool's mean, divided by its share, is the crowd's variance.
  (sure, chances) = poisson_chances(variance)
  List.filled_by(revenues.size, at => {
    (revenue, slices) = (revenues[at], crowd.members[at].variance)
    steps = Doubtful { revenue, slices, chances: :listed(chances), count: chances.size }
    runs_of(Integer.from_int(sure), steps)
  })
}

// The pool's mean, divided by its share, can be far too large for a float. So the steps that are
// sure to sell are taken off it first, which changes none of the others.
fn normal_runs(crowd: Crowd, member: Member, deviation: F64, revenue: Cents) -> List<Run> {
  (scaled, divisor) = (member.mean.mul(crowd.variance), member.variance.mul(crowd.one))
  whole_steps = (scaled.div_rem_floor(divisor) else panic("a member has a variance")).quotient
  spread = floor_steps(reach * deviation) + 1
  beyond = whole_steps.sub_int(spread)
  sure = if beyond.negative { Integer.from_int(0) } else { beyond }
  mean = quotient(scaled.sub(sure.mul(divisor)), divisor)
  count = floor_steps(mean) + 1 + spread
  rooms = quotient(member.variance.mul_int(count), crowd.variance)
  is_faint = count > many_steps and rooms < few_rooms
  chances = Chances.normal(mean, deviation)
  runs_of(sure, Doubtful { revenue, slices: member.variance, chances, count, is_faint })
}

fn floor_steps(steps: F64) -> Size { steps.floor().to_int() else panic("a number of steps fits") }

// How many requests are sure to come, and the chance of each further one. Each mass is found from
// the one before, which stays accurate in a crowd of any size.
fn poisson_chances(mean: F64) -> (Size, Frozen<List<F64>>) {
  spread = reach * mean.sqrt()
  sure = floor_steps(max(mean - spread, 0.0))
  var masses = List<F64>(), mass = 1.0, count = F64(sure)
  while count < mean + spread + poisson_tail {
    count += 1.0
    mass *= mean / count
    masses.push(mass)
  }

  for at in reverse 1..masses.size { masses[at - 1] += masses[at] }
  (sure, Frozen.of(masses.map(tail => tail / (1.0 + masses[0]))))
}

fn runs_of(sure_steps: Integer, take steps: Doubtful) -> List<Run> {
  // A pool's steps fall, and none is worth more than the stay pays.
  claim every run in result { run.highest <= steps.revenue }
  claim every i in 1..result.size { result[i].highest <= result[i - 1].lowest }

  sure = level_run(sure_steps.mul(steps.slices), steps.revenue)
  highest = steps.value(0, 0, steps.revenue)
  last = steps.count - 1
  lowest = steps.value(last, 0, highest)
  [sure, Stretch { steps: Frozen.of(steps), first: 0, last }.run(highest, lowest)]
}

// The clamp only takes out rounding error, which could otherwise make a step rise.
fn Doubtful.value(self, step: Size, floor: Cents, ceiling: Cents) -> Cents {
  chance = match @chances {
    :listed(chances) => chances[step]
    :normal(mean, deviation) => normal_chance(mean, deviation, F64(step))
  }

  (F64(@revenue) * chance).round().to_int_clamped(floor, ceiling)
}

fn Stretch.run(take self, highest: Cents, lowest: Cents) -> Run {
  proved require lowest <= highest

  Run { slices: @steps.slices.mul_int(@last - @first + 1), highest, lowest, stretch: self }
}

// Splits the run's steps in two, unless they're all worth the same.
pub fn Run.halves(self) -> (Run, Run)? {
  // The steps still fall, however often they're split.
  claim if result is some((upper, lower)) {
    upper.highest == @highest and upper.lowest >= lower.highest and lower.lowest == @lowest
  }

  stretch = try @stretch
  if @highest == @lowest { return none }

  middle = (stretch.first + stretch.last) / 2
  above = if middle == stretch.first {
    @highest
  } else {
    stretch.steps.value(middle, @lowest, @highest)
  }

  below = if middle + 1 == stretch.last {
    @lowest
  } else {
    stretch.steps.value(middle + 1, @lowest, above)
  }

  (
    Stretch { ..stretch, last: middle }.run(@highest, above),
    Stretch { ..stretch, first: middle + 1 }.run(below, @lowest),
  )
}

// The average value of the run's steps.
pub fn Run.average(self) -> F64 {
  (upper, lower) = @halves() else return F64(@highest)
  Stretch { steps, first, last } = @stretch else panic("a run that splits has steps")
  count = F64(last - first + 1)
  if steps.is_faint and steps.chances is :normal(mean, deviation) {
    return F64(steps.revenue) * normal_chance(mean, deviation, F64(first), count) / count
  }

  in_upper = (count / 2.0).ceil()
  (upper.average() * in_upper + lower.average() * (count - in_upper)) / count
}
