// Exact arithmetic on numbers as they were written. As floats, 0.1 and 0.3 wouldn't tie for the
// second of two rooms, and a sum would depend on how it was split. So each number is counted in a
// unit that's small enough to make it whole.
import big { Integer }

// A 1 in the last of so many decimal places.
pub type Unit { places: Size }

// The largest unit, up to 1, in which all the numbers are whole.
pub fn Unit.fitting(numbers: [F64]) -> Unit {
  Unit { places: max(numbers.map(number => -written(number).1).max() else 0, 0) }
}

// The unit that a product of two counts is in.
pub fn Unit.squared(self) -> Unit { Unit { places: 2 * @places } }

// How many of the unit make this number, which has to be whole in it.
pub fn Unit.count(self, number: F64) -> Integer {
  (digits, exponent) = written(number)
  Integer.from_int(10).pow(exponent + @places).mul_int(digits)
}

fn written(number: F64) -> (Int, Int) { number.decimal_digits() else panic("the number is finite") }

pub fn total(counts: [Integer]) -> Integer {
  var sum = Integer.from_int(0)
  for count in counts { sum = sum.add(count) }
  sum
}

// The float that's nearest to the exact sum.
pub fn exact_sum(numbers: [F64]) -> F64 {
  unit = Unit.fitting(numbers)
  quotient(total(numbers.map(number => unit.count(number))), unit.count(1.0))
}

// The float that's nearest to a / b. The two may each be too large for one.
pub fn quotient(a: Integer, b: Integer) -> F64 {
  a.divide_to_float(b) else panic("the quotient is finite")
}
