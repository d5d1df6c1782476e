// Picks the most even of the sets of shadow prices that solve a program: the one whose lowest price
// is highest, then whose next lowest is highest, and so on.
//
// The program is made to give up one unit in all, from whichever capacities it costs least. That
// cost is the highest level that all their prices can reach together, and the capacities that gave
// way can go no higher. They keep that price, and the rest go on to another round.
import ./basis { Entry }
import ./simplex { Curve, Program }

// This stands in for a range with no end. It only has to be far more than anything moves for one
// unit to be given up, and needn't agree with `window_radius` in sharing.stet.
const unbounded = 1e5

// A capacity that gives up less than this share of what another does may show only rounding error.
// If it's real, a later round finds it at the same level.
const least_share = 1e-3

// The numbers of a variable that has a capacity, and of the one that takes from it.
data Capacity { variable: Size, given_up: Size }

// Returns the price of each of `capped`, in a program that has been solved for its prices.
// They have no gain of their own, and can only be held back by the top of their range.
pub fn prices(take program: Program, capped: [Size]) -> Map<Size, F64> {
  program.recast_as_changes(unbounded)
  own_variables = program.variable_count()
  var prices = Map.of(capped, variable => (variable, 0.0)), rising = List<Capacity>()
  for variable in capped {
    if program.curve(variable).pieces[0].end > 0.0 { continue }
    rising.push(Capacity {
      variable,
      given_up: program.add_twin(variable, Curve.between(-unbounded, 0.0)),
    })
  }

  if rising.is_empty() { return prices }

  shares = rising.map(capacity => Entry { index: capacity.given_up, value: -1.0 })
  total = program.add_sum(shares, Curve.between(1.0, 1.0))
  program.maximize_in_rounds((edit solved) => {
    // A variable that moved breaks even at every set of prices that reaches this level. Unless it's
    // held to that, later rounds have to make room for it by repeating this round's moves many
    // times over. That multiplies the level's rounding error, in round after round.
    for variable in 0..own_variables { solved.free_if_moved(variable, unbounded) }

    level = -solved.shadow_price(total)
    most =
      rising.map(capacity => -solved.value(capacity.given_up)).max() else panic("one is rising")
    for capacity in replace(edit rising, []) {
      if -solved.value(capacity.given_up) < most * least_share {
        rising.push(capacity)
        continue
      }

      // From now on it earns the level for each unit that's left unused, so its price can't fall.
      prices[capacity.variable] = level
      solved.reshape(capacity.variable, Curve.between(-unbounded, 0.0, -level))
      solved.reshape(capacity.given_up, Curve.between(0.0, 0.0))
    }

    not rising.is_empty()
  })

  prices
}
