// Solves the linear program whose steps are shares of a room. Each run of steps starts at one rough
// value, and those near the solution are split, until it ends among exact steps in every stay. The
// other runs are then wholly sold or unsold whatever their detail, so the solution is the true one.
import ./demand { Cents, Rooms }
import ./hotel { RoomGrid, Stay }
import ./model { Model }
import ./runs { Run }
import ./simplex { Curve, Piece }

// The solver's tolerance is a fixed amount. So that it tells a small hotel's steps apart as finely
// as floats allow, rooms are counted in parts, and the largest room type has about this many.
const most_parts = 100_000

// A revenue that's this far short of half a cent is half a cent, with some rounding error.
const half_cent_tolerance = 1e-7

// The runs that compete for one stay's rooms, the best first. `ends` has the rooms up to the end of
// each, and `limit` is how many the stay could have if no other wanted any.
pub type Queue { runs: List<Run>, ends: List<F64>, limit: F64 }

pub fn Queue.new(take runs: List<Run>, limit: F64) -> Queue {
  runs.retain(run => run.rooms > 0.0 and run.highest > 0)
  runs.sort_by_int(run => -rough_value(run))

  // Many shares can add up to exactly a room, so what each addition loses is carried to the next.
  var ends = List<F64>(), end = 0.0, lost = 0.0
  for run in runs {
    (before, added) = (end, run.rooms + lost)
    end += added
    lost = added - (end - before)
    ends.push(end)
  }

  Queue { runs, ends, limit }
}

fn rough_value(run: Run) -> Cents { (run.highest + run.lowest) / 2 }

// A price for each night and room type that has a room, and the most that the steps earn, in cents.
pub data Solution { values: List<List<F64?>>, revenue: i128 }

pub fn solve(left: RoomGrid, type_count: Size, take queues: Map<Stay, Queue>) -> Solution {
  largest = left.flat_map(night => night).max() else 0
  parts = max(most_parts / max(largest, 1), 1)
  var curves = Map<Stay, Curve>()
  for stay, queue in queues { curves[stay] = queue.curve(F64(parts)) }

  in_parts = left.map(night => night.map(rooms => Rooms(rooms * parts)))
  var model = Model.new(in_parts, type_count, curves), is_exact = false
  while not is_exact {
    model.solve_with_fractions()
    is_exact = true
    for stay, edit queue in queues {
      if queue.split_near(model.fraction_sold(stay) / F64(parts), simplex.tolerance / F64(parts)) {
        model.replace_curve(stay, queue.curve(F64(parts)))
        is_exact = false
      }
    }
  }

  var earnings = Earnings {}
  for stay, queue in queues {
    earnings.add_queue(queue, model.fraction_sold(stay) / F64(parts))
  }

  Solution { values: model.fine_room_values(), revenue: earnings.nearest_cent() }
}

fn Queue.curve(self, parts: F64) -> Curve {
  var pieces = List<Piece>()
  for at, run in @runs {
    pieces.push(Piece { end: min(@ends[at], @limit) * parts, gain: F64(rough_value(run)) })
    if @ends[at] >= @limit { break }
  }

  if pieces.is_empty() { Curve.between(0.0, 0.0) } else { Curve { start: 0.0, pieces } }
}

// Splits runs until the last step that's sold and the first that isn't are exact, and says whether
// it split any. The solver can't tell amounts apart that are within `blur` of each other.
fn Queue.split_near(edit self, sold: F64, blur: F64) -> Bool {
  var has_split = false
  loop {
    (last_sold, first_unsold) = (@value_at(sold - 2.0 * blur), @value_at(sold + 2.0 * blur))
    if not @runs.any(run => may_hold(run, first_unsold, last_sold, blur)) { return has_split }

    var runs = List<Run>()
    for run in replace(edit @runs, []) {
      if may_hold(run, first_unsold, last_sold, blur) and run.halves() is some((upper, lower)) {
        runs.append([upper, lower])
      } else {
        runs.push(run)
      }
    }

    self = Queue.new(runs, @limit)
    has_split = true
  }
}

// The run may hide a step that's worth from `low` to `high`, and the solver could see it.
fn may_hold(run: Run, low: Cents, high: Cents, blur: F64) -> Bool {
  run.lowest < run.highest and run.lowest <= high and run.highest >= low and run.rooms > blur / 4.0
}

// The rough value of the run that reaches this many rooms.
fn Queue.value_at(self, rooms: F64) -> Cents {
  if rooms < 0.0 { return demand.max_cents }

  if @runs.get(@ends.partition_point(end => end < rooms)) is some(run) {
    rough_value(run)
  } else {
    0
  }
}

// A total can have more digits than a float, so the whole cents are kept apart.
type Earnings { cents: i128 = 0, fraction: F64 = 0.0 }

fn Earnings.add_queue(edit self, queue: Queue, sold: F64) {
  for at, run in queue.runs {
    rooms = min(run.rooms, run.rooms + (sold - queue.ends[at]))
    if rooms <= 0.0 { break }

    value = run.average()
    rest = @fraction + (rooms - rooms.floor()) * value + rooms.floor() * (value - value.floor())
    @cents += whole_part(rooms) * whole_part(value) + whole_part(rest)
    @fraction = rest - rest.floor()
  }
}

fn whole_part(amount: F64) -> i128 { amount.floor().to_int() else panic("the amount fits") }

fn Earnings.nearest_cent(self) -> i128 {
  @cents + whole_part(@fraction + 0.5 + half_cent_tolerance)
}
