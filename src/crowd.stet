// The pools that arrive on one day are a crowd. Each may be a long shot, while together they're
// sure to come, so each is valued as its share of the whole crowd.
import ./pool { Pool, exact_sum }

// `pools` has the numbers of the crowd's pools, and `shares` has the share of each. `poisson_mean`
// is there if they're all Poisson.
pub data Crowd { pools: List<Size>, shares: List<F64>, deviation: F64, poisson_mean: F64? }

// Returns a crowd for each day on which an uncertain pool arrives.
pub fn crowds_of(pools: [Pool]) -> List<Crowd> {
  days_of(pools).map((_, members) => {
    demands = members.map(at => pools[at].demand)
    deviations = demands.map(demand => demand.deviation else demand.mean.sqrt())

    // A deviation can be too small to square, so they're measured against the widest.
    widest = deviations.max() else panic("a crowd has a pool")
    variances = deviations.map(deviation => (deviation / widest).powi(2))
    total = exact_sum(variances)
    is_poisson = demands.all(demand => demand.deviation is none)
    Crowd {
      pools: members,
      shares: variances.map(variance => variance / total),
      deviation: widest * total.sqrt(),
      poisson_mean: if is_poisson { exact_sum(demands.map(demand => demand.mean)) } else { none },
    }
  })
}

// The numbers of the pools that aren't certain, by the night on which they arrive.
fn days_of(pools: [Pool]) -> Map<Size, List<Size>> {
  // Nobody is counted in another day's crowd, and certain guests are in none.
  claim every day, members in result {
    every at in members {
      at < pools.size and pools[at].stay.arrival == day and not is_certain(pools[at])
    }
  }

  // Every other pool is in its day's crowd.
  claim every at, pool in pools {
    is_certain(pool) or (result.get(pool.stay.arrival) is some(members) and members.has(at))
  }

  var days = Map<Size, List<Size>>()
  for at, pool in pools {
    if not is_certain(pool) { days.get_or_insert(pool.stay.arrival, []).push(at) }
  }

  days
}

fn is_certain(pool: Pool) -> Bool {
  pool.demand.deviation is some(deviation) and deviation == 0.0
}
