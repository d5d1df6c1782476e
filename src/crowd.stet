// The pools that arrive on one day are a crowd. Each may be a long shot, while together they're
// sure to come, so each is valued as its share of the whole crowd.
import big { Integer }
import ./decimals { Unit }
import ./pool { Pool }

// A pool's number, and its mean and variance in its crowd's units. Its share is its variance
// divided by the crowd's.
pub data Member { pool: Size, mean: Integer, variance: Integer }

// A share can be smaller than any float, so the amounts are whole numbers, of which `one` makes 1.
pub data Crowd { members: List<Member>, variance: Integer, one: Integer, is_poisson: Bool }

// Returns a crowd for each night on which an uncertain pool arrives.
pub fn crowds_of(pools: [Pool]) -> Map<Size, Crowd> {
  var crowds = Map<Size, Crowd>()
  for day, numbers in days_of(pools) {
    parts = numbers.flat_map(number => pools[number].parts)
    unit = Unit.fitting(parts.flat_map(part => [part.mean, part.deviation else 0.0]))
    members = numbers.map(number => member_of(pools, number, unit))
    variance = decimals.total(members.map(member => member.variance))
    is_poisson = parts.all(part => part.deviation is none)
    crowds[day] = Crowd { members, variance, one: unit.squared().count(1.0), is_poisson }
  }

  crowds
}

// The rows are whole in `unit`, so their variances are whole in its square.
//
// The pool's own deviation won't do here, since `combined` in pool.stet works it out in floats. A
// crowd's shares have to add up to exactly 1, and a tiny deviation's square would be lost.
fn member_of(pools: [Pool], number: Size, unit: Unit) -> Member {
  var mean = Integer.from_int(0), variance = Integer.from_int(0)
  for part in pools[number].parts {
    guests = unit.squared().count(part.mean)
    mean = mean.add(guests)
    variance = variance.add(part.deviation.map(each => unit.count(each).pow(2)) else guests)
  }

  Member { pool: number, mean, variance }
}

// The numbers of the pools that aren't certain, by the night on which they arrive.
fn days_of(pools: [Pool]) -> Map<Size, List<Size>> {
  // Nobody is counted in another day's crowd, and certain guests are in none.
  claim every day, members in result {
    every at in members {
      at < pools.size and pools[at].stay.arrival == day and not is_certain(pools[at])
    }
  }

  // Every other pool is in its day's crowd.
  claim every at, pool in pools {
    is_certain(pool) or (result.get(pool.stay.arrival) is some(members) and members.has(at))
  }

  var days = Map<Size, List<Size>>()
  for at, pool in pools {
    if not is_certain(pool) { days.get_or_insert(pool.stay.arrival, []).push(at) }
  }

  days
}

fn is_certain(pool: Pool) -> Bool {
  pool.parts.all(part => part.deviation is some(deviation) and deviation == 0.0)
}
