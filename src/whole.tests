import ./basis { Entry }

// Adds three variables, of which each pair adds up to between `least` and 1. Halves fit best.
fn add_triangle(edit program: Program, least: F64) -> List<Size> {
  var sides = List<Size>()
  for _ in 0..3 { sides.push(program.add(Curve.between(0.0, 1.0, 1.0))) }
  limit_pairs(edit program, sides, least)
  sides
}

// The same with preferences in place of gains. Only one side can be 1, and the `best` is worth
// most.
fn add_preferred_triangle(edit program: Program, best: Int) -> List<Size> {
  var sides = List<Size>()
  for at in 0..3 {
    sides.push(program.add(Curve.between(0.0, 1.0), if at == best { 5.0 } else { 4.0 }))
  }

  limit_pairs(edit program, sides, 0.0)
  sides
}

fn limit_pairs(edit program: Program, sides: [Size], least: F64) {
  for at in 0..3 {
    pair = [sides[at], sides[(at + 1) % 3]].map(index => Entry { index, value: 1.0 })
    _ = program.add_sum(pair, Curve.between(least, 1.0))
  }
}

test "three halves become one whole" {
  var program = Program.new()
  sides = add_triangle(edit program, 0.0)
  expect solve(edit program, sides)
  expect sides.map(side => value(program, side)).sorted() == [0, 0, 1]
}

test "rounds down where rounding up doesn't fit" {
  var program = Program.new()
  x = program.add(Curve.between(0.0, 9.0, 1.0))
  _ = program.add_sum([Entry { index: x, value: 2.0 }], Curve.between(0.0, 7.0))
  expect solve(edit program, [x]) and value(program, x) == 3
}

test "finds quickly that only fractions fit, however many other choices there are" {
  var program = Program.new(), sides = List<Size>()
  for at in 0..61 {
    sides.append(add_triangle(edit program, if at == 30 { 1.0 } else { 0.0 }))
  }

  expect program.maximize(:values)
  expect not solve(edit program, sides)
}

test "the most preferred whole solution is found, whichever is rounded to first" {
  var program = Program.new()
  best = each(0..3)
  sides = add_preferred_triangle(edit program, best)
  expect solve_best(edit program, sides, :quick(100))
  expect value(program, sides[best]) == 1
}

test "with too many roundings to compare, the search still ends with a whole solution" {
  var program = Program.new(), sides = List<Size>()
  for at in 0..60 { sides.append(add_preferred_triangle(edit program, at % 3)) }
  expect solve_best(edit program, sides, :quick(100))
  expect sides.sum(side => value(program, side)) == 60
}
