// Forecasts for the same stay at the same price are one pool of guests, whatever their rates are
// called. Valued apart, each of many small ones would be a long shot.
import ./decimals { Unit, exact_sum }
import ./demand { Cents, Demand }
import ./hotel { Forecast, Stay }
import ./verdict { Verdict }

// `rows` has the numbers of the pool's forecasts, in order, and `parts` has the demand of each.
pub data Pool { stay: Stay, revenue: Cents, demand: Demand, rows: List<Size>, parts: List<Demand> }

// Returns the pools in the order of their first rows. A row with no demand joins none.
pub fn pools_of(forecasts: [Forecast]) -> List<Pool> {
  // Guests are never valued at another row's stay or price.
  claim every pool in result {
    every row in pool.rows {
      row < forecasts.size
        and forecasts[row].stay == pool.stay
        and forecasts[row].revenue == pool.revenue
        and forecasts[row].demand.mean > 0.0
    }
  }

  // No row's guests are left out.
  claim every row, forecast in forecasts {
    if forecast.demand.mean > 0.0 {
      any pool in result { pool.rows.has(row) }
    }
  }

  var groups = Map<(Stay, Cents), List<Size>>()
  for row, forecast in forecasts {
    if forecast.demand.mean > 0.0 {
      groups.get_or_insert((forecast.stay, forecast.revenue), []).push(row)
    }
  }

  groups.map(((stay, revenue), rows) => {
    parts = rows.map(row => forecasts[row].demand)
    Pool { stay, revenue, demand: combined(parts), rows, parts }
  })
}

// The means add up, and so do the variances. A Poisson part's variance is its mean.
//
// This deviation only gives the chances of whole-room steps, so a float will do. Shares need more,
// and `member_of` in crowd.stet adds the same variance up exactly for them.
fn combined(parts: [Demand]) -> Demand {
  mean = exact_sum(parts.map(part => part.mean))
  deviations = parts.filter_map(part => part.deviation)
  if deviations.is_empty() { return Demand { mean } }

  poisson = exact_sum(parts.filter(part => part.deviation is none).map(part => part.mean))
  Demand { mean, deviation: (poisson + deviations.sum(each => each * each)).sqrt() }
}

// A pool's rows have the same stay and revenue, and so the same verdict.
pub fn Pool.verdict(self, verdicts: [Verdict]) -> Verdict { verdicts[@rows[0]] }

// Shares rooms among the pool's rows, in proportion to their demand. Each gets the whole part of
// its share, and the rest go one each to the largest remainders, the earlier row first on a tie.
pub fn Pool.share(self, rooms: Size) -> List<Size> {
  unit = Unit.fitting(@parts.map(part => part.mean))
  means = @parts.map(part => unit.count(part.mean))
  total = decimals.total(means)
  divisions = means.map(mean => {
    mean.mul_int(rooms).div_rem_floor(total) else panic("a pool has demand")
  })

  var shares = divisions.map(share => Size(share.quotient.to_int() else panic("a share fits")))
  var order = List.filled_by(shares.size, at => at)
  order.sort_with((a, b) => divisions[a].remainder.compare(divisions[b].remainder) > 0)
  for at in order[..rooms - shares.sum()] { shares[at] += 1 }
  shares
}
