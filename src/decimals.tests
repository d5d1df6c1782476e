fn counts(numbers: [F64]) -> List<Int?> {
  unit = Unit.fitting(numbers)
  numbers.map(number => unit.count(number).to_int())
}

test counts {
  [0.1, 0.3]       => [1, 3]
  [2.0, 0.25, 0.0] => [200, 25, 0]
  [1000.0, 20.0]   => [1000, 20]
  [1e-300, 3e-299] => [1, 30]
}

test "a count's square is in the squared unit" {
  unit = Unit.fitting([0.4])
  expect unit.count(0.4).pow(2) == unit.squared().count(0.16)
}

test "a sum is rounded only once" {
  expect exact_sum([]) == 0.0
  expect exact_sum([0.1, 0.2]) == 0.3
  expect exact_sum([1e6, 5e-324, 1e6]) == 2e6
}

test "numbers that are too large for floats still have a quotient" {
  huge = Integer.from_int(10).pow(400)
  expect quotient(huge, huge.mul_int(4)) == 0.25
}
