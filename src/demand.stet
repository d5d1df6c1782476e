// Turns an uncertain forecast into steps of falling expected revenue. The k-th room that's held for
// a stay earns its revenue only if at least k guests ask, so it's worth the revenue times that
// chance.
import math { tau }

// These ranges keep every amount well within the digits that the solver's floats hold exactly.
pub const max_rooms = 1_000_000
pub const max_cents = 1_000_000_000_000

pub type Rooms = Int where 0 <= it <= max_rooms
pub type Cents = Int where 0 <= it <= max_cents

// How many rooms will be asked for. With no standard deviation, the number is Poisson.
pub data Demand { mean: F64, deviation: F64? = none }

// Some rooms, each of which is expected to earn `value`.
pub data Step { rooms: Size, value: Cents }

// Returns the steps for the first `limit` rooms, without those that are worth under half a cent.
pub fn Demand.steps(self, revenue: Cents, limit: Size) -> List<Step> {
  claim every step in result { step.rooms >= 1 and 0 < step.value <= revenue }
  claim every i in 1..result.size { result[i].value < result[i - 1].value }

  var steps = List<Step>(), poisson_chance = 1.0
  if @mean == 0.0 { return steps }

  for sold in 0..limit {
    chance = if @deviation is some(deviation) {
      normal_chance(@mean, deviation, F64(sold))
    } else {
      poisson_chance -= poisson_mass(@mean, F64(sold))
      poisson_chance
    }

    // The clamp only takes out rounding error, which could otherwise make a step rise.
    ceiling = steps.last()?.value else revenue
    value = (F64(revenue) * chance).round().to_int_clamped(0, ceiling)
    if value == 0 { break }

    if not steps.is_empty() and value == ceiling {
      steps[steps.size - 1].rooms += 1
    } else {
      steps.push(Step { rooms: 1, value })
    }
  }

  steps
}

// The chance of exactly `count` requests. Logarithms keep a large mean from underflowing.
fn poisson_mass(mean: F64, count: F64) -> F64 {
  (count * mean.ln() - mean - (count + 1.0).ln_gamma()).exp()
}

// How much of the next `rooms` is expected to sell, after `sold` others. A normal curve has a tail
// below zero, and cutting that off would add guests, so the shares are scaled to add up to the
// mean.
pub fn normal_chance(mean: F64, deviation: F64, sold: F64, rooms: F64 = 1.0) -> F64 {
  share = expected_excess(mean - sold, deviation) - expected_excess(mean - sold - rooms, deviation)
  share * (mean / expected_excess(mean, deviation))
}

// The average of max(x, 0), where x is normal.
fn expected_excess(mean: F64, deviation: F64) -> F64 {
  if deviation == 0.0 { return max(mean, 0.0) }

  z = mean / deviation
  mean * (-z / F64(2).sqrt()).erfc() / 2.0 + deviation * (-z * z / 2.0).exp() / tau.sqrt()
}
