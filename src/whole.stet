// Rounds a linear program's solution to whole numbers, one variable at a time. The program is
// solved again after each, so that the rest adapt.
import ./simplex { Curve, Program }

const tolerance = 1e-6

// Solves the program with a whole number for each of `variables`, which have to have one piece with
// whole ends. It returns false only if there's no such solution. The one that it finds is the first
// near the fractional best, and may not be the best in whole numbers.
pub fn solve(edit program: Program, variables: [Size]) -> Bool {
  var last_stuck: Size? = none
  program.maximize() and search(edit program, variables, edit last_stuck)
}

// `last_stuck` is the variable whose rounding last failed. Trying it first keeps the search from
// going through every combination of earlier roundings that have nothing to do with it.
fn search(edit program: Program, variables: [Size], edit last_stuck: Size?) -> Bool {
  variable = variables
      .filter(number => tolerance < fraction(program, number) < 1.0 - tolerance)
      .max_by(number => (last_stuck == number, fraction(program, number)))
    else return true

  below = program.value(variable).floor()
  curve = program.curve(variable)
  piece = curve.pieces[0]
  for (low, high) in [(below + 1.0, piece.end), (curve.start, below)] {
    program.reshape(variable, Curve.between(low, high, piece.gain))
    if not program.maximize() {
      last_stuck = variable
    } else if search(edit program, variables, edit last_stuck) {
      return true
    }
  }

  program.reshape(variable, curve)
  false
}

fn fraction(program: Program, variable: Size) -> F64 { program.value(variable).floor_mod(1.0) }

// A variable's value in a whole solution.
pub fn value(program: Program, variable: Size) -> Int {
  exact = program.value(variable)
  if (exact - exact.round()).abs() > 0.01 { panic("the solution is in whole numbers") }
  exact.round().to_int() else panic("a variable's range fits in an Int")
}
