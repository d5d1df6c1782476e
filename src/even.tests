// Three capacities of 1, all taken by one guest who pays 90. Another would pay `rival` for the
// second.
fn shared_prices(rival: F64) -> List<F64> {
  var program = Program.new()
  guest = Entry { index: program.add(Curve.between(0.0, 2.0, 90.0)), value: 1.0 }
  other = Entry { index: program.add(Curve.between(0.0, 2.0, rival)), value: 1.0 }
  users: List<List<Entry>> = [[guest], [guest, other], [guest]]
  capped = users.map(terms => program.add_sum(terms, Curve.between(-1.0, 1.0)))
  expect program.maximize(:prices)
  prices(program, capped).values().map(price => price.round_to(9))
}

test "a price is shared as evenly as a rival allows" {
  expect shared_prices(0.0) == [30.0, 30.0, 30.0]
  expect shared_prices(30.0) == [30.0, 30.0, 30.0]
  expect shared_prices(50.0) == [20.0, 50.0, 20.0]
  expect shared_prices(90.0) == [0.0, 90.0, 0.0]
}

test "a capacity that isn't reached has no price" {
  var program = Program.new()
  guest = Entry { index: program.add(Curve.between(0.0, 2.0, 90.0)), value: 1.0 }
  capacity = program.add_sum([guest], Curve.between(-1.0, 3.0))
  expect program.maximize(:prices)
  expect prices(program, [capacity]).values() == [0.0]
}
