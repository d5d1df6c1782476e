// A linear program, solved by the dual simplex method. Each variable has a range, and a gain that
// falls in steps across it, so a whole demand curve is one variable and one pivot can cross many of
// its steps. Since every range is finite, any basis is a valid start, and a program that has been
// changed carries on from its last solution.
//
// Solve it with `maximize`. There are two variations for special jobs: `maximize_exactly`, where
// the smallest difference in gain counts, and `maximize_in_rounds`, for a long series of small
// changes. Any of the three may follow any other, or any change.
import random
import ./basis { Basis, Entry, entries_of }

// How far a variable may be outside its range, and the smallest entry that's used as a pivot.
pub const tolerance = 1e-7

// These two are shares of the largest gain: the weight of one unit of preference, and the
// difference below which two gains count as equal.
const preference_share = 1e-9
const tie_share = 1e-14

// A variable that's this far from a corner isn't there by rounding error.
const least_move = 100.0 * tolerance

const pivots_between_refreshes = 100

// Up to `end`, each unit earns `gain`.
pub data Piece { end: F64, gain: F64 }

// A variable's range, from `start` to its last piece's end. The gains have to fall. Piece i lies
// between corners i and i + 1.
pub data Curve { start: F64, pieces: List<Piece> } where pieces.size > 0

pub fn Curve.between(low: F64, high: F64, gain: F64 = 0.0) -> Curve {
  Curve { start: low, pieces: [Piece { end: high, gain }] }
}

fn Curve.corner(self, at: Int) -> F64 {
  if at == 0 { @start } else { @pieces[at - 1].end }
}

// What's gained from the start of the range up to `value`.
fn Curve.gain_at(self, value: F64) -> F64 {
  var total = 0.0
  for at, piece in @pieces {
    total += piece.gain * max(min(value, piece.end) - @corner(at), 0.0)
  }

  total
}

type Variable {
  curve: Curve,
  preference: F64,
  nudge: F64 = 0.0,  // Added to every gain, to break ties.
  is_basic: Bool,
  at: Int = 0,  // The piece that a basic variable belongs in, or the corner where another rests.
  value: F64 = 0.0,
  price: F64 = 0.0,   // What one more unit would cost the rest of the program.
  weight: F64 = 1.0,  // The squared length of its row of the basis's inverse, roughly.
}

fn Variable.gain(self, piece: Int) -> F64 { @curve.pieces[piece].gain + @nudge }

// How far a basic variable is above its piece, or below it if that's negative.
fn Variable.excess(self) -> F64 {
  @value - min(max(@value, @curve.corner(@at)), @curve.corner(@at + 1))
}

// The corner that earns most at its price, for a variable that isn't basic. On a tie it stays put.
fn Variable.best_corner(self, tie: F64) -> Int {
  var at = @at
  while at < @curve.pieces.size and @gain(at) > @price + tie { at += 1 }
  while at > 0 and @gain(at - 1) < @price - tie { at -= 1 }
  at
}

// If a variable that isn't basic would do about as well at the next corner, favors the one it's at.
fn Variable.anchor(edit self, margin: F64) {
  if @at < @curve.pieces.size and @gain(@at) > @price - margin {
    @nudge -= margin
  } else if @at > 0 and @gain(@at - 1) < @price + margin {
    @nudge += margin
  }
}

// The part of its range where it does as well at its price, with its preference as the gain.
fn Variable.tied_range(self, margin: F64) -> Curve {
  low = @curve.corner(@curve.pieces.count(piece => piece.gain > @price + margin))
  high = @curve.corner(@curve.pieces.count(piece => piece.gain >= @price - margin))
  Curve.between(min(low, @value), max(high, @value), @preference)
}

// Each row says that its entries, times their variables, add up to zero.
pub type Program {
  variables: List<Variable> = [],
  columns: List<List<Entry>> = [],
  rows: List<List<Entry>> = [],
  basics: List<Size> = [],  // The basic variable of each row.
  basis: Basis = Basis.identity(),
  pivots: Int = 0,  // Since the last refresh.
}

pub fn Program.new() -> Program { Program {} }

// Adds a variable and returns its number. Its `preference` is a second gain, which only breaks
// ties.
pub fn Program.add(edit self, take curve: Curve, preference: F64 = 0.0) -> Size {
  @variables.push(Variable { curve, preference, is_basic: false })
  @columns.push([])
  @variables.size - 1
}

// Adds a variable that equals a weighted sum of earlier ones. Its range is the constraint.
pub fn Program.add_sum(edit self, take terms: List<Entry>, take curve: Curve) -> Size {
  sum = @add(curve)
  @variables[sum].is_basic = true
  @basics.push(sum)
  terms.push(Entry { index: sum, value: -1.0 })
  for term in terms {
    @columns[term.index].push(Entry { index: @rows.size, value: term.value })
  }

  @rows.push(terms)
  sum
}

// Adds a variable that counts in every row just as `original` does, and so has the same price.
pub fn Program.add_twin(edit self, original: Size, take curve: Curve) -> Size {
  twin = @add(curve)
  @columns[twin] = @columns[original]
  for entry in @columns[twin] {
    @rows[entry.index].push(Entry { index: twin, value: entry.value })
  }

  twin
}

// Turns a solved program into one of small changes to its solution. Each variable's value becomes
// zero, and every corner that it isn't at moves `gap` away, however near it was. The same prices
// solve both programs.
pub fn Program.recast_as_changes(edit self, gap: F64) {
  for edit variable in @variables {
    value = replace(edit variable.value, 0.0)
    variable.curve.start = zero_or_gap(variable.curve.start - value, gap)
    for edit piece in variable.curve.pieces { piece.end = zero_or_gap(piece.end - value, gap) }
  }
}

fn zero_or_gap(distance: F64, gap: F64) -> F64 {
  if distance.abs() <= tolerance { 0.0 } else { gap.copysign(distance) }
}

// If a program of changes has moved this variable, lets it go `gap` either way at its present gain.
// That holds its price at that gain from then on.
pub fn Program.free_if_moved(edit self, number: Size, gap: F64) {
  edit variable = @variables[number]
  if variable.is_basic and variable.value.abs() > least_move {
    variable.curve = Curve.between(-gap, gap, variable.curve.pieces[variable.at].gain)
    variable.at = 0
  }
}

// Looks `factor` times closer at a solved program whose entries are whole numbers. Distances keep
// their proportions, but each range is cut off at `radius`. Returns each variable's new origin, in
// the new units. These are whole numbers that fit every row, so the change brings no rounding error
// to a corner that's whole.
pub fn Program.zoom(edit self, factor: F64, radius: F64) -> List<F64> {
  var origins = @variables.map(variable => (variable.value * factor).round())
  for row in @rows {
    origins[row[row.size - 1].index] += row.sum(entry => entry.value * origins[entry.index])
  }

  for number, edit variable in @variables {
    origin = origins[number]
    variable.curve.start = (variable.curve.start * factor - origin).clamp(-radius, radius)
    for edit piece in variable.curve.pieces {
      piece.end = (piece.end * factor - origin).clamp(-radius, radius)
    }
  }

  origins
}

pub fn Program.variable_count(self) -> Size { @variables.size }

pub fn Program.curve(self, variable: Size) -> Curve { @variables[variable].curve }

pub fn Program.reshape(edit self, variable: Size, take curve: Curve) {
  edit changed = @variables[variable]
  changed.at = min(changed.at, curve.pieces.size - Int(changed.is_basic))
  changed.curve = curve
}

pub fn Program.value(self, variable: Size) -> F64 { @variables[variable].value }

pub fn Program.total_preference(self) -> F64 {
  @variables.sum(variable => variable.preference * variable.value)
}

// How much more these values gain than another copy's. The totals could be too large to compare.
pub fn Program.gain_over(self, other: Program) -> F64 {
  var total = 0.0
  for number, variable in @variables {
    total += variable.curve.gain_at(variable.value) - variable.curve.gain_at(other.value(number))
  }

  total
}

// For a variable with no gain of its own, what the program would gain from each unit that it rose.
// The last solve has to have been for the prices.
pub fn Program.shadow_price(self, variable: Size) -> F64 { -@variables[variable].price }

// What a solve has to find. `values` is quicker, but leaves its tie-breaks in the shadow prices.
// `prices` goes on to take them out, and may end at other values that gain as much.
pub type Goal = values | prices

// Finds the values that gain most, or returns false if no values fit the ranges. Preferences and a
// little noise break ties, which keeps the method from going in circles.
pub fn Program.maximize(edit self, goal: Goal) -> Bool {
  unit = @largest_gain() * preference_share
  var rng = random.new(1)
  for edit variable in @variables {
    variable.nudge = unit * (variable.preference + 0.01 * rng.float())
  }

  if not @pivot_to_end(:best) { return false }
  if goal is :prices { @remove_nudges(:best) }
  true
}

// In `maximize`, a preference can outweigh a gain that's tiny beside the largest, and noise can
// outweigh a preference. This finds the values that gain most, and the most preferred of those, but
// not their prices. Gains within `margin` count as equal. Some values have to fit the ranges.
pub fn Program.maximize_exactly(edit self, margin: F64) {
  @remove_nudges(:best)
  var tied = copy self
  for edit variable in tied.variables {
    (variable.curve, variable.at) = (variable.tied_range(margin), 0)
  }

  if not tied.maximize(:prices) { panic("the last solution still fits") }
  for number, edit variable in @variables { variable.value = tied.value(number) }
}

// Solves for the prices, and again each time that `change` returns true. Some values always have to
// fit the ranges.
//
// Most rounds skip the refresh, which would take far longer than their few pivots. So a change must
// not move a price, or a variable that rests at a corner. If one then seems better off at another
// corner, that's rounding error, and moving it could take thousands of pivots to undo.
pub fn Program.maximize_in_rounds(edit self, change: fn(edit Program) -> Bool) {
  @remove_nudges(:best)
  loop {
    while @worst_row() is some(row) {
      if @pivots < pivots_between_refreshes and @repair(row) { continue }

      @remove_nudges(:kept)
      break
    }

    if not change(edit self) { return }
  }
}

// Where a refresh puts the variables that aren't basic: each at the corner that's best for it at
// its new price, or each at the one where it was.
type Corners = best | kept

// Solves the program with only its own gains, so that the prices are the true ones.
fn Program.remove_nudges(edit self, corners: Corners) {
  @clear_nudges()
  if not @pivot_to_end(corners) { panic("some values fit the ranges") }

  // Pivoting broke ties with nudges of its own.
  @clear_nudges()
  @refresh(:kept)
}

fn Program.clear_nudges(edit self) {
  for edit variable in @variables { variable.nudge = 0.0 }
}

fn Program.largest_gain(self) -> F64 {
  var largest = 1.0
  for variable in @variables { largest = max(largest, variable.curve.pieces[0].gain.abs()) }
  largest
}

fn Program.tie(self) -> F64 { @largest_gain() * tie_share }

// Pivots until every variable is in its range, or returns false if that can't be done. Either
// answer is only given straight after a refresh, so rounding error can't build up in it.
fn Program.pivot_to_end(edit self, corners: Corners) -> Bool {
  tie = @tie()
  var rng = random.new(1)
  loop {
    @refresh(corners)

    // A pivot on a tie moves no price, and such pivots can go on without end.
    for edit variable in @variables {
      if not variable.is_basic { variable.anchor(tie * (1.0 + rng.float())) }
    }

    for pivots in 0..pivots_between_refreshes {
      row = @worst_row()
      if row is some(worst) and @repair(worst) { continue }
      if pivots == 0 { return row is none }
      break
    }
  }
}

// Factors the basis again, and works out every price and value from it.
fn Program.refresh(edit self, corners: Corners) {
  @basis = Basis.factor(@columns, edit @basics)
  @pivots = 0

  // A row's price may add up a whole year of gains, and lose more than a tie to rounding. So each
  // is found in two parts: a whole number, whose sums are exact, and the little that's left over.
  rounded = @row_prices(List.filled(@rows.size, 0.0)).map(price => price.round())
  rest = @row_prices(rounded)

  tie = @tie()
  var values = List.filled(@rows.size, 0.0)
  for number, edit variable in @variables {
    variable.price = cost_at(rounded, @columns[number]) + cost_at(rest, @columns[number])
    if variable.is_basic { continue }

    if corners is :best { variable.at = variable.best_corner(tie) }
    variable.value = variable.curve.corner(variable.at)
    for entry in @columns[number] { values[entry.index] -= entry.value * variable.value }
  }

  @basis.solve(edit values)
  for row, basic in @basics { @variables[basic].value = values[row] }
}

// What has to be added to each row's price in `so_far`, for every basic variable to break even.
fn Program.row_prices(self, so_far: [F64]) -> List<F64> {
  var prices = @basics.map(basic => {
    variable = @variables[basic]
    variable.gain(variable.at) - cost_at(so_far, @columns[basic])
  })

  @basis.solve_transposed(edit prices)
  prices
}

fn cost_at(row_prices: [F64], column: [Entry]) -> F64 {
  column.sum(entry => entry.value * row_prices[entry.index])
}

// The row whose basic variable is furthest out of its piece, by the steepest-edge measure.
fn Program.worst_row(self) -> Size? {
  var worst: Size? = none, worst_score = 0.0
  for row, basic in @basics {
    variable = @variables[basic]
    excess = variable.excess()
    if excess.abs() > tolerance and excess * excess > worst_score * variable.weight {
      (worst, worst_score) = (row, excess * excess / variable.weight)
    }
  }

  worst
}

// When prices have moved by `distance`, a variable is ready to cross `piece`. Its price falls by
// `rate` for each unit of that distance.
data Crossing { distance: F64, variable: Size, piece: Int, rate: F64 }

fn is_sooner(a: Crossing, b: Crossing) -> Bool { a.distance < b.distance }

// The next piece that a variable at `corner` would cross: upward if its price is falling.
fn Program.crossing(self, number: Size, corner: Int, rate: F64) -> Crossing? {
  variable = @variables[number]
  piece = if rate > 0.0 { corner } else { corner - 1 }
  if rate.abs() < tolerance or piece < 0 or piece >= variable.curve.pieces.size { return none }

  distance = max((variable.price - variable.gain(piece)) / rate, 0.0)
  Crossing { distance, variable: number, piece, rate }
}

fn Crossing.far_corner(self) -> Int { @piece + Int(@rate > 0.0) }

// Moves prices until enough other variables have given way to bring this row's variable into range.
// Returns false if all of them together aren't enough, and then only a refresh may follow.
fn Program.repair(edit self, row: Size) -> Bool {
  leaving = @basics[row]
  excess = @variables[leaving].excess()
  var inverse_row = List.filled(@rows.size, 0.0)
  inverse_row[row] = excess.sign()
  @basis.solve_transposed(edit inverse_row)
  rates = @rates(inverse_row)

  var corners = Map<Size, Int>()
  corners[leaving] = @variables[leaving].at + Int(excess > 0.0)
  stop = @find_stop(rates, excess.abs(), edit corners) else return false

  for rate in rates { @variables[rate.index].price -= stop.distance * rate.value }
  @move_to_corners(corners)
  if stop.variable != leaving { @exchange(row, stop.variable, corners[leaving], inverse_row) }
  @variables[stop.variable].at = stop.piece
  @pivots += 1
  true
}

// How fast each variable's price falls, as the rows' prices fall along `direction`.
fn Program.rates(self, direction: [F64]) -> List<Entry> {
  var rates = List.filled(@variables.size, 0.0)
  for row in entries_of(direction) {
    for entry in @rows[row.index] { rates[entry.index] += row.value * entry.value }
  }

  entries_of(rates)
}

// Crosses pieces in the order that they become worth crossing, noting each new corner, and returns
// the one that would make up the last of the shortfall.
fn Program.find_stop(
  self,
  rates: [Entry],
  shortfall: F64,
  edit corners: Map<Size, Int>,
) -> Crossing? {
  first_crossings = rates.filter_map(rate => {
    @crossing(rate.index, corners.get(rate.index) else @variables[rate.index].at, rate.value)
  })

  var queue = Heap.of(first_crossings, is_sooner), remaining = shortfall
  while queue.pop(is_sooner) is some(crossing) {
    curve = @variables[crossing.variable].curve
    width = curve.corner(crossing.piece + 1) - curve.corner(crossing.piece)
    remaining -= crossing.rate.abs() * width
    if remaining <= tolerance { return crossing }

    corners[crossing.variable] = crossing.far_corner()
    if @crossing(crossing.variable, crossing.far_corner(), crossing.rate) is some(next) {
      queue.push(next, is_sooner)
    }
  }

  none
}

// Moves the variables that aren't basic to their new corners, and the basic ones to match.
fn Program.move_to_corners(edit self, corners: Map<Size, Int>) {
  var change = List.filled(@rows.size, 0.0)
  for number, corner in corners {
    edit variable = @variables[number]
    if variable.is_basic { continue }

    distance = variable.curve.corner(corner) - variable.value
    (variable.at, variable.value) = (corner, variable.curve.corner(corner))
    for entry in @columns[number] { change[entry.index] += entry.value * distance }
  }

  @basis.solve(edit change)
  for entry in entries_of(change) { @variables[@basics[entry.index]].value -= entry.value }
}

// Makes `entering` the row's basic variable, and leaves the old one at `corner`.
fn Program.exchange(edit self, row: Size, entering: Size, corner: Int, inverse_row: [F64]) {
  var column = List.filled(@rows.size, 0.0), overlaps = copy inverse_row
  for entry in @columns[entering] { column[entry.index] = entry.value }
  @basis.solve(edit column)
  @basis.solve(edit overlaps)

  leaving = @basics[row]
  pivot = column[row]
  distance = (@variables[leaving].value - @variables[leaving].curve.corner(corner)) / pivot

  // `inverse_row` may have been negated. Its overlap with itself is positive, which shows whether.
  weight = overlaps[row].abs()
  sign = overlaps[row].sign()
  entries = entries_of(column)
  for entry in entries {
    edit variable = @variables[@basics[entry.index]]
    variable.value -= distance * entry.value
    ratio = entry.value / pivot
    grown = variable.weight + ratio * (ratio * weight - 2.0 * sign * overlaps[entry.index])
    variable.weight = max(grown, 1e-2)
  }

  (@variables[leaving].is_basic, @variables[leaving].at) = (false, corner)
  edit entered = @variables[entering]
  entered.is_basic = true
  entered.value += distance
  entered.weight = weight / (pivot * pivot)
  @basics[row] = entering
  @basis.replace_column(row, entries)
}
