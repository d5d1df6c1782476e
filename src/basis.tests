import random

// A sparse matrix whose heavy entries, one in each row and column, make it invertible.
fn random_columns(edit rng: random.Rng, size: Size) -> List<List<Entry>> {
  var heavy_rows = List.filled_by(size, row => row), columns = List<List<Entry>>()
  rng.shuffle(edit heavy_rows)
  for heavy_row in heavy_rows {
    var column = List.filled(size, 0.0)
    for _ in 0..rng.below(4) { column[rng.below(size)] = F64(rng.below(3) - 1) }
    column[heavy_row] = 4.0
    columns.push(entries_of(column))
  }

  columns
}

// Multiplies both kinds of answer back by the matrix.
fn expect_inverse(basis: Basis, columns: [List<Entry>], chosen: [Size]) {
  target = List.filled_by(chosen.size, row => F64(row % 5) - 1.0)
  var x = copy target, y = copy target, product = List.filled(chosen.size, 0.0)
  basis.solve(edit x)
  basis.solve_transposed(edit y)
  for slot, column in chosen {
    for entry in columns[column] { product[entry.index] += entry.value * x[slot] }
    expect (columns[column].sum(entry => entry.value * y[entry.index]) - target[slot]).abs() < 1e-9
  }

  for row, value in product { expect (value - target[row]).abs() < 1e-9 }
}

test "solves with a matrix, and again after a column is replaced" (seed: u32) {
  var rng = random.new(seed)
  size = Size(1 + rng.below(30))
  var columns = random_columns(edit rng, size)
  var chosen: List<Size> = List.filled_by(size, column => column)
  var basis = Basis.factor(columns, edit chosen)
  expect chosen.sorted() == List.filled_by(size, column => column)
  expect_inverse(basis, columns, chosen)

  var solved = List.filled_by(size, row => F64(row % 3) + 1.0)
  columns.push(entries_of(solved))
  basis.solve(edit solved)
  row = solved.find_max_by(value => value.abs()) else panic("there's a row")
  basis.replace_column(row, entries_of(solved))
  chosen[row] = size
  expect_inverse(basis, columns, chosen)
}
