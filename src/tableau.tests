// The hotel's linear program, written out plainly and solved by the textbook simplex method. It's
// slow, and shares no code with the model or the solver, so that it can judge them.
import ./hotel { Stay }

const tolerance = 1e-9

// Up to `rooms` guests for a stay, each of whom earns `value`.
pub data Party { stay: Stay, rooms: F64, value: Int, can_upgrade: Bool = true }

// One party in one room type.
data Column { party: Size, room_type: Size }

// The most that the parties can earn from `rooms`, by night and type, if rooms may be split.
pub fn best_with_fractions(rooms: [List<F64>], parties: [Party]) -> F64 {
  var columns = List<Column>()
  for at, party in parties {
    for room_type in party.stay.room_type..rooms[0].size {
      columns.push(Column { party: at, room_type })
      if not party.can_upgrade { break }
    }
  }

  var rows = List<List<F64>>()
  for at, party in parties {
    rows.push(limit(columns, party.rooms, column => column.party == at))
  }

  for night, counts in rooms {
    for room_type, count in counts {
      rows.push(limit(columns, count, column => {
        stay = parties[column.party].stay
        column.room_type == room_type and stay.arrival <= night < stay.departure
      }))
    }
  }

  maximize(columns.map(column => F64(parties[column.party].value)), rows)
}

// A row which says that the chosen columns add up to no more than `most`.
fn limit(columns: [Column], most: F64, is_chosen: fn(Column) -> Bool) -> List<F64> {
  var row = columns.map(column => if is_chosen(column) { 1.0 } else { 0.0 })
  row.push(most)
  row
}

// Each row ends with its limit. Ties go to the lowest variable, which keeps it from cycling.
fn maximize(take gains: List<F64>, take rows: List<List<F64>>) -> F64 {
  last = gains.size
  var outside = List.filled_by(last, at => at), inside = List.filled_by(rows.size, at => last + at)
  gains.push(0.0)
  loop {
    column = List.filled_by(last, at => at).filter(at => gains[at] > 1e-4).min_by(at => outside[at])
      else return -gains[last]

    row = List
        .filled_by(rows.size, at => at)
        .filter(at => rows[at][column] > tolerance)
        .min_by(at => ((rows[at][last] / rows[at][column] / tolerance).round(), inside[at]))
      else panic("every party has a limit")

    pivot = replace(edit rows[row][column], 1.0)
    pivot_row = rows[row].map(entry => entry / pivot)
    for edit other in rows { eliminate(edit other, pivot_row, column) }
    eliminate(edit gains, pivot_row, column)
    rows[row] = pivot_row
    swap(edit outside[column], edit inside[row])
  }
}

fn eliminate(edit row: List<F64>, pivot_row: [F64], column: Size) {
  scale = replace(edit row[column], 0.0)
  if scale == 0.0 { return }
  for at, entry in pivot_row { row[at] -= scale * entry }
}

test "solves a textbook program" {
  // Maximize 3x + 5y, where x <= 4, 2y <= 12 and 3x + 2y <= 18.
  expect maximize([3.0, 5.0], [[1.0, 0.0, 4.0], [0.0, 2.0, 12.0], [3.0, 2.0, 18.0]]) == 36.0
}

test "splits a room, and never moves a guest down" {
  stay = Stay { arrival: 0, departure: 1, room_type: 1 }
  expect best_with_fractions([[9.0, 1.0, 0.5]], [Party { stay, rooms: 4.0, value: 100 }]) == 150.0
}
