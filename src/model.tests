import ./samples { stay }
import ./simplex { Piece }

// Two nights of one room, for a stay of both whose steps of 900, 600 and 300 end at these rooms.
fn narrow_prices(ends: [F64]) -> List<F64?> {
  pieces = List.filled_by(3, at => Piece { end: ends[at], gain: F64(900 - 300 * at) })
  var model = Model.new([[1], [1]], 1, Map.of_pairs([(stay(0, 2), Curve { start: 0.0, pieces })]))
  model.solve_with_fractions()
  model.price_narrow_steps().map(night => night[0].map(price => price.round_to(6)))
}

test "the step that fills the last room sets the price, however much narrower than a sliver" {
  expect narrow_prices([1.0 - 1e-6, 1.0 + 1e-6, 2.0]) == [300.0, 300.0]
  expect narrow_prices([0.5, 1.0 - 1e-6, 2.0]) == [150.0, 150.0]
  expect narrow_prices([0.5, 0.6, 1.0 - 1e-6]) == [0.0, 0.0]
}

test "a step that ends with the last room sets the price, and not the one after it" {
  rounding_error = each(-1e-15, 0.0, 1e-15)
  expect narrow_prices([1.0 - 1e-6, 1.0 + rounding_error, 2.0]) == [300.0, 300.0]
}
