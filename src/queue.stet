// The runs of steps that compete for one stay's rooms, as the solver sees them. It works in floats,
// so it's shown only a window on them, which can be zoomed in until each slice is plain.
import big { Integer }
import ./decimals { quotient }
import ./demand { Cents }
import ./runs { Run }
import ./simplex { Curve, Piece }

// The solver can't tell amounts apart that are this close.
const blur = 2.0 * simplex.tolerance

// A run that's no more than a speck lies well within that blur, and is left until the next zoom.
const specks_in_unit = 100_000_000

pub type Queue {
  runs: List<Run> = [],      // The best first.
  ends: List<Integer> = [],  // The slices up to the end of each run.
  room: Integer,             // The slices in one room.
  most_slices: Integer,      // The slices that the stay could have, if no other wanted any.

  // The solver counts `scale` units to a room, from `origin` units, and sees `radius` either way.
  scale: Integer = Integer.from_int(1),
  origin: Integer = Integer.from_int(0),
  radius: F64 = F64.infinity(),
}

pub fn Queue.new(take runs: List<Run>, room: Integer, rooms_for_stay: Size) -> Queue {
  var queue = Queue { room, most_slices: room.mul_int(rooms_for_stay) }
  queue.line_up(runs)
  queue
}

fn Queue.line_up(edit self, take runs: List<Run>) {
  runs.retain(run => not run.slices.is_zero() and run.highest > 0)
  runs.sort_by_int(run => -rough_value(run))
  @ends.clear()
  for run in runs { @ends.push(@ends.last()?.add(run.slices) else run.slices) }
  @runs = runs
}

// Until a run is split, all its steps count as this.
fn rough_value(run: Run) -> Cents { (run.highest + run.lowest) / 2 }

pub fn Queue.has_slices_under_unit(self) -> Bool { @scale.compare(@room) < 0 }

// Follows the solver's zoom, which has moved its origin by `shift` of the new units.
pub fn Queue.zoom(edit self, factor: Int, shift: F64, radius: F64) {
  moved = Integer.from_float(shift) else panic("an origin is whole")
  @origin = @origin.mul_int(factor).add(moved)
  @scale = @scale.mul_int(factor)
  @radius = radius
}

// Where this many slices lie, in the solver's units.
fn Queue.position(self, slices: Integer) -> F64 {
  distance = slices.mul(@scale).sub(@origin.mul(@room))
  distance.divide_to_float(@room) else F64(distance.sign()) * F64.infinity()
}

// The number of the run that reaches this position.
fn Queue.run_at(self, position: F64) -> Size {
  @ends.partition_point(end => @position(end) < position)
}

pub fn Queue.curve(self) -> Curve {
  (start, top) =
    (max(@position(Integer.from_int(0)), -@radius), min(@position(@most_slices), @radius))
  var pieces = List<Piece>()
  for at in @run_at(start + blur)..@runs.size {
    end = min(@position(@ends[at]), top)
    pieces.push(Piece { end, gain: F64(rough_value(@runs[at])) })
    if end == top { break }
  }

  if pieces.is_empty() { Curve.between(start, start) } else { Curve { start, pieces } }
}

// Splits runs until the last step that's sold and the first that isn't are exact, and says whether
// it split any.
pub fn Queue.split_near(edit self, sold: F64) -> Bool {
  finest = @room.div_rounded(@scale.mul_int(specks_in_unit), :down) else panic("the scale isn't 0")
  var has_split = false
  loop {
    window = (@value_at(sold + blur), @value_at(sold - blur))
    if not @runs.any(run => may_hold(run, window, finest)) { return has_split }

    var runs = List<Run>()
    for run in replace(edit @runs, []) {
      if may_hold(run, window, finest) and run.halves() is some((upper, lower)) {
        runs.append([upper, lower])
      } else {
        runs.push(run)
      }
    }

    @line_up(runs)
    has_split = true
  }
}

// The run has more than `finest` slices, and may hide a step whose value is within `values`.
fn may_hold(run: Run, values: (Cents, Cents), finest: Integer) -> Bool {
  run.lowest < run.highest
    and run.highest >= values.0
    and run.lowest <= values.1
    and run.slices.compare(finest) > 0
}

fn Queue.value_at(self, position: F64) -> Cents {
  if position < @position(Integer.from_int(0)) { return demand.max_cents }

  @runs.get(@run_at(position)).map(rough_value) else 0
}

// The rooms that are sold of each run, and their average value, if the sales end at this position.
pub fn Queue.sales(self, sold: F64) -> List<(F64, F64)> {
  beyond_origin = sold * quotient(Integer.from_int(1), @scale)
  var sales = List<(F64, F64)>()
  for at, run in @runs {
    before = @ends[at].sub(run.slices)
    reached =
      quotient(@origin.mul(@room).sub(before.mul(@scale)), @room.mul(@scale)) + beyond_origin
    if reached <= 0.0 { break }

    sales.push((min(reached, quotient(run.slices, @room)), run.average()))
  }

  sales
}
