// The linear program that shares rooms among stays, across all nights.
//
// Stays with the same dates form a ladder, with a rung for each room type. At each rung, the guests
// who asked for that type and those who came up from below are either placed there or sent up. Each
// night's occupancy is the night before's, plus arrivals, less departures, so a stay takes two
// entries however long it is.
//
// The program has only the nights that its stays cover. The solver breaks ties by the order of the
// variables, so any other night could change which of two equal solutions it finds.
import ./basis { Entry }
import ./demand { Rooms }
import ./even
import ./hotel { RoomGrid, Stay }
import ./inventory { Hold }
import ./simplex { Curve, Program }
import ./whole

// Whole numbers of rooms leave a price open between what the last room earns and what one more
// would. Holding back this much of every room picks the prices with the highest total.
const sliver = 1e-4

// The search for the bookings' fewest upgrades stops after this many more solves.
const upgrade_tries = 100

// Within these sizes, the search for the best sales is exhaustive.
const small_types = 3
const small_rooms = 10
const small_stays = 10

// Beyond them, it stops once it has solved for this many variables in all.
const search_effort = 200_000

// The Maps and lists hold the numbers of the program's variables.
pub type Model {
  program: Program,
  rooms: RoomGrid,
  type_count: Size,
  nights: List<Size>,                   // Those that a stay covers, in order.
  sales: Map<Stay, Size> = Map(),       // Rooms sold, by the type that was asked for.
  placements: Map<Stay, Size> = Map(),  // Rooms given, by the type that the guests get.
  occupancy: List<List<Size>> = [],     // For each of `nights`, by room type.
}

// Each curve says how many rooms a stay may be sold, and what they earn.
pub fn Model.new(rooms: RoomGrid, type_count: Size, curves: Map<Stay, Curve>) -> Model {
  var starting = List.filled(rooms.size, List<Stay>())
  for stay in curves.keys().sorted_by(stay => stay.room_type) {
    edit lowest = starting[stay.arrival]
    if not lowest.any(other => other.departure == stay.departure) { lowest.push(stay) }
  }

  nights = covered_nights(starting)
  var model = Model { program: Program.new(), rooms, type_count, nights }

  // No ladder can reach this many rooms, so only occupancy ever takes a price.
  unreachable = F64(model.hotel_size()) + 1.0
  var changes = List.filled(nights.size + 1, List.filled(type_count, List<Entry>()))
  for at, night in nights {
    for stay in starting[night] {
      model.add_ladder(stay, curves, unreachable, edit changes[at..])
    }

    model.add_night(changes[at], rooms[night])
  }

  model
}

// `starting` has the stays that arrive on each night.
fn covered_nights(starting: [List<Stay>]) -> List<Size> {
  var nights = List<Size>(), last_departure = 0
  for night, stays in starting {
    for stay in stays { last_departure = max(last_departure, stay.departure) }
    if night < last_departure { nights.push(night) }
  }

  nights
}

// The most rooms, of all types, on any of the program's nights.
fn Model.hotel_size(self) -> Int { @nights.map(night => @rooms[night].sum()).max() else 0 }

// Adds the rungs from `lowest`'s room type up, and notes their arrivals and departures in
// `changes`, which starts on the night that they arrive.
fn Model.add_ladder(
  edit self,
  lowest: Stay,
  curves: Map<Stay, Curve>,
  unreachable: F64,
  edit changes: [List<List<Entry>>],
) {
  var from_below: Size? = none
  for room_type in lowest.room_type..@type_count {
    stay = Stay { ..lowest, room_type }
    var guests = List<Entry>()
    if from_below is some(upgraded) { guests.push(Entry { index: upgraded, value: 1.0 }) }
    if curves.get(stay) is some(curve) {
      sold = @program.add(curve)
      @sales[stay] = sold
      guests.push(Entry { index: sold, value: 1.0 })
    }

    if room_type + 1 < @type_count {
      // Of two plans that earn the same, the one with fewer upgraded nights is better.
      sent_up = @program.add(Curve.between(0.0, unreachable), preference: -F64(stay.nights()))
      guests.push(Entry { index: sent_up, value: -1.0 })
      from_below = sent_up
    }

    placed = @program.add_sum(guests, Curve.between(0.0, unreachable))
    @placements[stay] = placed
    changes[0][room_type].push(Entry { index: placed, value: 1.0 })
    changes[stay.nights()][room_type].push(Entry { index: placed, value: -1.0 })
  }
}

fn Model.add_night(edit self, changes: [List<Entry>], rooms: [Rooms]) {
  var tonight = List<Size>()
  for room_type, change in changes {
    var terms = copy change
    if @occupancy.last() is some(last_night) {
      terms.push(Entry { index: last_night[room_type], value: 1.0 })
    }

    tonight.push(@program.add_sum(terms, occupancy_up_to(F64(rooms[room_type]))))
  }

  @occupancy.push(tonight)
}

// Occupancy can't be negative anyway. A limit at zero could give an empty night a negative price.
fn occupancy_up_to(rooms: F64) -> Curve { Curve.between(-1.0, rooms) }

// The shadow price of each room type on each night: the most even of the sets with the highest
// total. Where there's no room, there's no price.
pub type ShadowPrices = List<List<F64?>>

// Solves and prices a model whose steps are whole rooms. Selling nothing has to be allowed.
pub fn Model.price_whole_room_steps(edit self) -> ShadowPrices {
  @hold_back(sliver)
  @solve_with_fractions()
  values = @even_prices()
  @hold_back(0.0)
  values
}

// Prices a solved model whose steps may be far narrower than a sliver. Holding one back could pass
// over some, so the program is first recast, to make each step beside its solution a whole room.
pub fn Model.price_narrow_steps(take self) -> ShadowPrices {
  @program.recast_as_changes(1.0)
  for variable in @priced() {
    top = @program.curve(variable).pieces[0].end
    @program.reshape(variable, occupancy_up_to(top - sliver))
  }

  @solve_with_fractions()
  @even_prices()
}

// Solves the program with rooms that may be split. Selling nothing has to be allowed.
pub fn Model.solve_with_fractions(edit self) {
  if not @program.maximize(:prices) { panic("selling nothing always fits") }
}

// The occupancy of each night and room type that has a room.
fn Model.priced(self) -> List<Size> {
  var priced = List<Size>()
  for at, night in @nights {
    for room_type, variable in @occupancy[at] {
      if @rooms[night][room_type] > 0 { priced.push(variable) }
    }
  }

  priced
}

// A room is worth nothing on a night that no stay covers.
fn Model.even_prices(self) -> ShadowPrices {
  prices = even.prices(@program, @priced())
  var values = @rooms.map(night => night.map(rooms => if rooms > 0 { some(0.0) } else { none }))
  for at, night in @nights {
    values[night] = @occupancy[at].map(variable => prices.get(variable))
  }

  values
}

fn Model.hold_back(edit self, rooms: F64) {
  for at, night in @nights {
    for room_type, variable in @occupancy[at] {
      @program.reshape(variable, occupancy_up_to(max(F64(@rooms[night][room_type]) - rooms, 0.0)))
    }
  }
}

pub fn Model.replace_curve(edit self, stay: Stay, take curve: Curve) {
  @program.reshape(@sales_of(stay), curve)
}

// The rooms that a stay is sold, in a solution that may have fractions.
pub fn Model.fraction_sold(self, stay: Stay) -> F64 { @program.value(@sales_of(stay)) }

// Zooms in on the solution, and returns the amount that each stay's sales are now measured from.
pub fn Model.zoom(edit self, factor: F64, radius: F64) -> Map<Stay, F64> {
  origins = @program.zoom(factor, radius)
  Map.of(@sales.keys(), stay => (stay, origins[@sales_of(stay)]))
}

fn Model.sales_of(self, stay: Stay) -> Size { @sales.get(stay) else panic("the stay has a curve") }

// Solves the program in whole rooms, or returns false if the stays that have to be sold can't be.
pub fn Model.solve_in_whole_rooms(edit self) -> Bool {
  whole.solve(edit @program, @placements.values())
}

// Places stays that earn nothing in whole rooms, with as few upgraded nights as a quick search
// finds. Returns false if they don't fit.
pub fn Model.solve_with_fewest_upgrades(edit self) -> Bool {
  whole.solve_best(edit @program, @placements.values(), :quick(upgrade_tries))
}

// Searches for the whole rooms that earn the most, and then have the fewest upgraded nights.
// Selling nothing has to be allowed.
pub fn Model.solve_for_most_revenue(edit self) {
  if not whole.solve_best(edit @program, @placements.values(), @revenue_search()) {
    panic("selling nothing always fits")
  }
}

fn Model.revenue_search(self) -> whole.Search {
  is_small =
    @type_count <= small_types and @hotel_size() <= small_rooms and @sales.size <= small_stays
  if is_small { :exhaustive } else { :quick(search_effort / max(@program.variable_count(), 1)) }
}

// Once the placements are whole, so are the sales.
pub fn Model.rooms_sold(self, stay: Stay) -> Int { whole.value(@program, @sales_of(stay)) }

// The rooms may be of several types, so there can be more than any one type has.
pub data Request { stay: Stay, rooms: Size }

// Divides the whole solution's rooms among requests that add up to its sales. Those for the best
// types go first, and each gets the lowest type that will do, so the rest always fit.
pub fn Model.holds(self, requests: [Request]) -> List<Hold> {
  var unassigned = Map<Stay, Int>()
  for stay, placed in @placements { unassigned[stay] = whole.value(@program, placed) }

  var given: List<List<Rooms>> = List.filled(requests.size, List.filled(@type_count, Rooms(0)))
  for at in List.filled_by(requests.size, at => at).sorted_by(at => -requests[at].stay.room_type) {
    stay = requests[at].stay
    var needed = Int(requests[at].rooms)
    for room_type in stay.room_type..@type_count {
      if needed == 0 { break }

      edit available =
        unassigned.get(Stay { ..stay, room_type }) else panic("a stay that's sold has a ladder")
      rooms = min(needed, available)
      given[at][room_type] = rooms
      available -= rooms
      needed -= rooms
    }
  }

  List.filled_by(requests.size, at => Hold { stay: requests[at].stay, by_type: given[at] })
}
