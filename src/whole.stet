// Solves a linear program in whole numbers, in two stages.
//
// Rounding finds a first whole solution. It takes one variable at a time, and solves the program
// again after each, so that the rest adapt. Branch and bound can then look for a better one, among
// all the other ways to round.
import ./simplex { Curve, Program }

const tolerance = 1e-6

// Gains that are this close are equal, apart from rounding error.
const equal_gain = 0.05

// Of whole solutions that gain the same, a better one is preferred by at least 1. This leaves room
// for the solver's noise.
const least_improvement = 0.75

// Solves the program with a whole number for each of `variables`, which have to have one piece with
// whole ends. It returns false only if there's no such solution. The one that it finds is the first
// near the fractional best, and may not be the best in whole numbers.
pub fn solve(edit program: Program, variables: [Size]) -> Bool {
  var last_stuck: Size? = none
  program.maximize(:values) and round_all(edit program, variables, edit last_stuck)
}

// `last_stuck` is the variable whose rounding last failed. Trying it first keeps the search from
// going through every combination of earlier roundings that have nothing to do with it.
fn round_all(edit program: Program, variables: [Size], edit last_stuck: Size?) -> Bool {
  variable = variables
      .filter(number => is_fractional(program, number))
      .max_by(number => (last_stuck == number, fraction(program, number)))
    else return true

  curve = program.curve(variable)
  for rounded in roundings(program, variable) {
    program.reshape(variable, rounded)
    if not program.maximize(:values) {
      last_stuck = variable
    } else if round_all(edit program, variables, edit last_stuck) {
      return true
    }
  }

  program.reshape(variable, curve)
  false
}

// How hard to look for a better whole solution than the first.
pub type Search =
  | exhaustive         // Finds the best. That can take exponential time.
  | quick(tries: Int)  // Settles for the best that it finds in this many more solves.

// Like `solve`, for a program whose gains and preferences are whole numbers. It goes on to search
// for the whole solution that gains most, and is the most preferred of those.
pub fn solve_best(edit program: Program, variables: [Size], search: Search) -> Bool {
  if not program.maximize(:values) { return false }

  var unrounded = copy program, last_stuck: Size? = none
  if not round_all(edit program, variables, edit last_stuck) { return false }

  var rest_of_search = search
  improve(edit program, edit unrounded, variables, edit rest_of_search)
  true
}

// Branch and bound. `trial` has been solved, and no rounding of it can do better.
fn improve(edit best: Program, edit trial: Program, variables: [Size], edit search: Search) {
  // A bound that's slightly low could rule out the best solution. But exact bounds are slow in a
  // large program, and a quick search doesn't promise the best.
  if search is :exhaustive { trial.maximize_exactly(equal_gain) }
  if not is_better(trial, best) { return }

  variable = variables.first_where(number => is_fractional(trial, number)) else {
    best = copy trial
    return
  }

  curve = trial.curve(variable)
  for rounded in roundings(trial, variable) {
    if search is :quick(tries) {
      if tries == 0 { break }
      search = :quick(tries - 1)
    }

    trial.reshape(variable, rounded)
    if trial.maximize(:values) { improve(edit best, edit trial, variables, edit search) }
  }

  trial.reshape(variable, curve)
}

fn is_better(trial: Program, best: Program) -> Bool {
  gain = trial.gain_over(best)
  if gain.abs() > equal_gain { return gain > 0.0 }

  trial.total_preference() >= best.total_preference() + least_improvement
}

// The parts of a variable's range that lie above and below its fractional value.
fn roundings(program: Program, variable: Size) -> List<Curve> {
  below = program.value(variable).floor()
  curve = program.curve(variable)
  piece = curve.pieces[0]
  [Curve.between(below + 1.0, piece.end, piece.gain), Curve.between(curve.start, below, piece.gain)]
}

fn is_fractional(program: Program, variable: Size) -> Bool {
  tolerance < fraction(program, variable) < 1.0 - tolerance
}

fn fraction(program: Program, variable: Size) -> F64 { program.value(variable).floor_mod(1.0) }

// A variable's value in a whole solution.
pub fn value(program: Program, variable: Size) -> Int {
  exact = program.value(variable)
  if (exact - exact.round()).abs() > 0.01 { panic("the solution is in whole numbers") }
  exact.round().to_int() else panic("a variable's range fits in an Int")
}
