fn terms(pairs: [(Size, F64)]) -> List<Entry> {
  pairs.map(((index, value)) => Entry { index, value })
}

fn is_close(a: F64, b: F64) -> Bool { (a - b).abs() < 1e-6 }

test "solves a textbook program, with its shadow prices" {
  // Maximize 3x + 5y, where x <= 4, 2y <= 12 and 3x + 2y <= 18.
  var program = Program.new()
  x = program.add(Curve.between(0.0, 4.0, 3.0))
  y = program.add(Curve.between(0.0, 100.0, 5.0))
  first = program.add_sum(terms([(y, 2.0)]), Curve.between(-1.0, 12.0))
  second = program.add_sum(terms([(x, 3.0), (y, 2.0)]), Curve.between(-1.0, 18.0))
  expect program.maximize(:prices)
  expect is_close(program.value(x), 2.0) and is_close(program.value(y), 6.0)
  expect is_close(program.shadow_price(first), 1.5) and is_close(program.shadow_price(second), 1.0)
}

test "says when nothing fits, and carries on once something does" {
  var program = Program.new()
  x = program.add(Curve.between(3.0, 5.0, -1.0))
  limit = program.add_sum(terms([(x, 1.0)]), Curve.between(0.0, 2.0))
  expect not program.maximize(:values)

  program.reshape(limit, Curve.between(4.0, 9.0))
  expect program.maximize(:values) and is_close(program.value(x), 4.0)
}

test "a preference breaks a tie" {
  preference = each(-1.0, 1.0)
  var program = Program.new()
  x = program.add(Curve.between(0.0, 1.0, 7.0), preference)
  y = program.add(Curve.between(0.0, 1.0, 7.0))
  _ = program.add_sum(terms([(x, 1.0), (y, 1.0)]), Curve.between(0.0, 1.0))
  expect program.maximize(:values) and is_close(program.value(x), max(preference, 0.0))
}

test "zooming in finds a third to more digits than a float has" {
  var program = Program.new(), third = i128(0)
  x = program.add(Curve.between(0.0, 5.0, 6.0))
  limit = program.add_sum(terms([(x, 3.0)]), Curve.between(-1.0, 1.0))
  for _ in 0..5 {
    expect program.maximize(:prices)
    expect is_close(program.shadow_price(limit), 2.0)
    third = third * 1_000_000 + program.zoom(1e6, 1e5)[x].to_int_clamped()
  }

  expect third == 333_333_333_333_333_333_333_333_333_333
}

// A curve that has zero in its range, and few enough gains that ties are common.
fn random_curve(edit rng: random.Rng) -> Curve {
  start = -F64(rng.below(2))
  var pieces = List<Piece>(), end = 0.0, gain = F64(rng.below(8))
  for _ in 0..=rng.below(4) {
    end += F64(rng.below(3))
    gain -= F64(rng.below(3))
    pieces.push(Piece { end, gain })
  }

  Curve { start, pieces }
}

// What a variable earns at `value`, less `price` for each unit.
fn profit(curve: Curve, value: F64, price: F64) -> F64 {
  var total = -price * value, from = curve.start
  for piece in curve.pieces {
    total += piece.gain * max(min(value, piece.end) - from, 0.0)
    from = piece.end
  }

  total
}

// By duality, values that fit are the best if there are prices, which the rows make cancel out, at
// which no variable would rather be anywhere else.
fn expect_optimal(program: Program) {
  for row in program.rows {
    expect is_close(row.sum(entry => entry.value * program.value(entry.index)), 0.0)
  }

  var prices = program.variables.map(variable => variable.price)
  for row in reverse program.rows {
    dual = -prices[row[row.size - 1].index]
    for entry in row { prices[entry.index] -= dual * entry.value }
  }

  expect prices.all(price => is_close(price, 0.0))
  for variable in program.variables {
    curve = variable.curve
    corners = [curve.start] + curve.pieces.map(piece => piece.end)
    expect corners[0] - 1e-6 <= variable.value <= corners[corners.size - 1] + 1e-6
    earned = profit(curve, variable.value, variable.price)
    expect corners.all(corner => profit(curve, corner, variable.price) <= earned + 1e-6)
  }
}

fn random_program(edit rng: random.Rng) -> Program {
  var program = Program.new()
  for _ in 0..=rng.below(40) { _ = program.add(random_curve(edit rng)) }
  for _ in 0..rng.below(40) {
    var weights = List.filled(program.variables.size, 0.0)
    for _ in 0..4 { weights[rng.below(weights.size)] = F64(rng.below(4) - 1) }
    _ = program.add_sum(entries_of(weights), random_curve(edit rng))
  }

  program
}

test "random programs are solved, and again after each change" (seed: u32) {
  var rng = random.new(seed), program = random_program(edit rng)
  for _ in 0..4 {
    expect program.maximize(:prices)
    expect_optimal(program)
    program.reshape(Size(rng.below(program.variables.size)), random_curve(edit rng))
  }
}

test "any way of solving may follow any other, or a change" (seed: u32) {
  var rng = random.new(seed), program = random_program(edit rng)
  for _ in 0..8 {
    var usual = copy program
    expect usual.maximize(:prices)
    match rng.below(4) {
      0 => expect program.maximize(:values)
      1 => expect program.maximize(:prices)
      2 => program.maximize_exactly(1e-9)
      else => program.maximize_in_rounds((edit _solved) => false)
    }

    expect is_close(program.gain_over(usual), 0.0)
    if rng.below(2) == 0 {
      program.reshape(Size(rng.below(program.variables.size)), random_curve(edit rng))
    }
  }
}

// Each night has one room, and a guest of its own who is turned away, so that guest's gain is its
// exact price. As in a hotel, a night's occupancy is worked out from the night before's.
test "however many nights are chained, a price's rounding error is well within a tie" (seed: u32) {
  var rng = random.new(seed), program = Program.new()
  largest = F64(Int(10).pow(rng.below(13)))
  var nights = List<(Size, F64)>(), last_night = List<(Size, F64)>()
  for _ in 0..=rng.below(1000) {
    gain = largest * (0.5 + 0.5 * rng.float())
    sold = program.add(Curve.between(0.0, 2.0, gain))
    occupancy = program.add_sum(terms(last_night + [(sold, 1.0)]), Curve.between(-1.0, 1.0))
    nights.push((occupancy, gain))
    last_night = [(occupancy, 1.0), (sold, -1.0)]
  }

  expect program.maximize(:prices)
  for (occupancy, gain) in nights {
    expect (program.shadow_price(occupancy) - gain).abs() <= largest * tie_share / 10.0
  }
}
