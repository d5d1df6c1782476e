// Solves equations with a square, sparse matrix whose columns are replaced one at a time, as the
// simplex method's basis is.

// Anything smaller than this is rounding error. The entries are ratios of small whole numbers.
pub const negligible = 1e-11

// A pivot may be this much smaller than the largest in its column, if it keeps the factors sparser.
const pivot_threshold = 0.1

pub data Entry { index: Size, value: F64 }

// The identity matrix, with the column `row` replaced by `pivot` on the diagonal and `others` off
// it.
data Factor { row: Size, pivot: F64, others: List<Entry> }

// The matrix is the product of its factors.
pub type Basis { factors: List<Factor> = [] }

pub fn Basis.identity() -> Basis { Basis {} }

// Factors the matrix whose columns are `columns[j]` for each j in `chosen`, which have to be
// independent. It reorders `chosen`, so that each column stands at the row of its pivot.
pub fn Basis.factor(columns: [List<Entry>], edit chosen: List<Size>) -> Basis {
  var users = RowUsers.of(columns, chosen), placed: List<Size?> = List.filled(chosen.size, none)
  var basis = Basis {}
  basis.factor_triangle(columns, edit users, edit placed)

  var is_placed = List.filled(columns.size, false)
  for slot in placed {
    if slot is some(column) { is_placed[column] = true }
  }

  // Neighboring columns tend to share rows, so taking them in order keeps the factors narrow.
  rest = chosen.filter(column => not is_placed[column]).sorted()
  basis.factor_rest(columns, rest, edit users, edit placed)
  chosen = placed.map(slot => slot else panic("every row has a pivot"))
  basis
}

// For each row, how many columns still use it, and the sum of their numbers. Once there's just one,
// the sum says which.
data RowUsers { counts: List<Int>, sums: List<Int> }

fn RowUsers.of(columns: [List<Entry>], chosen: [Size]) -> RowUsers {
  var users = RowUsers { counts: List.filled(chosen.size, 0), sums: List.filled(chosen.size, 0) }
  for column in chosen {
    for entry in columns[column] {
      users.counts[entry.index] += 1
      users.sums[entry.index] += column
    }
  }

  users
}

// Pivots on each row that only one column uses, which takes no arithmetic and covers most of them.
fn Basis.factor_triangle(
  edit self,
  columns: [List<Entry>],
  edit users: RowUsers,
  edit placed: List<Size?>,
) {
  var ready = List<Size>()
  for row, count in users.counts {
    if count == 1 { ready.push(row) }
  }

  while ready.pop() is some(row) {
    column = Size(users.sums[row])
    placed[row] = column
    @replace_column(row, columns[column])
    for entry in columns[column] {
      users.counts[entry.index] -= 1
      users.sums[entry.index] -= column
      if users.counts[entry.index] == 1 { ready.push(entry.index) }
    }
  }
}

// Gaussian elimination, which makes a lower and an upper factor for each column.
fn Basis.factor_rest(
  edit self,
  columns: [List<Entry>],
  rest: [Size],
  edit users: RowUsers,
  edit placed: List<Size?>,
) {
  var lower = Basis {}, upper = List<Factor>(), work = List.filled(placed.size, 0.0)
  open_rows = List.filled_by(placed.size, row => row).filter(row => placed[row] is none)
  for column in rest {
    for entry in columns[column] {
      work[entry.index] = entry.value
      users.counts[entry.index] -= 1
    }

    lower.solve(edit work)
    var above = List<Entry>(), below = List<Entry>()
    for row in open_rows {
      entry = Entry { index: row, value: replace(edit work[row], 0.0) }
      if entry.value.abs() <= negligible { continue }
      if placed[row] is none { below.push(entry) } else { above.push(entry) }
    }

    pivot = choose_pivot(below, users.counts)
    placed[pivot.index] = column
    upper.push(Factor { row: pivot.index, pivot: pivot.value, others: above })
    for edit entry in below { entry.value /= pivot.value }
    if below.size > 1 { lower.replace_column(pivot.index, below) }
  }

  upper.reverse()
  @factors.append(take lower.factors)
  @factors.append(upper)
}

fn choose_pivot(candidates: [Entry], row_counts: [Int]) -> Entry {
  var largest = 0.0
  for entry in candidates { largest = max(largest, entry.value.abs()) }

  candidates.min_by(
    entry => (entry.value.abs() < pivot_threshold * largest, row_counts[entry.index])
  ) else panic("the columns are independent")
}

// Replaces the column at `row`. `solved` is what `solve` gave for the new column.
pub fn Basis.replace_column(edit self, row: Size, solved: [Entry]) {
  pivot = solved.first_where(entry => entry.index == row) else panic("the pivot isn't zero")
  @factors.push(Factor {
    row,
    pivot: pivot.value,
    others: solved.filter(entry => entry.index != row),
  })
}

// Replaces b with the x for which B x = b.
pub fn Basis.solve(self, edit vector: [F64]) {
  for factor in @factors {
    if vector[factor.row].abs() <= negligible { continue }

    vector[factor.row] /= factor.pivot
    scale = vector[factor.row]
    for entry in factor.others { vector[entry.index] -= scale * entry.value }
  }
}

// Replaces c with the y for which y B = c.
pub fn Basis.solve_transposed(self, edit vector: [F64]) {
  for factor in reverse @factors {
    var total = vector[factor.row]
    for entry in factor.others { total -= entry.value * vector[entry.index] }
    vector[factor.row] = total / factor.pivot
  }
}

// Lists what's left of a vector without its zeros.
pub fn entries_of(vector: [F64]) -> List<Entry> {
  var entries = List<Entry>()
  for index, value in vector {
    if value.abs() > negligible { entries.push(Entry { index, value }) }
  }

  entries
}
