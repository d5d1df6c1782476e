// Solves the linear program whose steps are shares of a room. Each run of steps starts at one rough
// value, and those near the solution are split, until it ends among exact steps in every stay. The
// other runs are then wholly sold or unsold whatever their detail, so the solution is the true one.
//
// Which step fills a night's last room can turn on the smallest share, since the others in its
// crowd are that much smaller. So the solver then zooms in on its solution, until it can see each
// slice of a room.
import big { Integer }
import ./crowd { Crowd }
import ./hotel { Stay }
import ./market { Market, rooms_for_stay }
import ./model { Model, ShadowPrices }
import ./queue { Queue }
import ./runs { Run }
import ./simplex { Curve }

// After a zoom, the last solution is out by less than a unit, so the true one is far from the
// window's edges.
const zoom_factor = 1_000_000

// How many units the solver sees on each side of a zoom's origin. It's chosen to suit
// `zoom_factor`, and needn't agree with `unbounded` in even.stet.
const window_radius = 1e5

// A revenue that's this far short of half a cent is half a cent, with some rounding error.
const half_cent_tolerance = 1e-7

// A revenue can have more digits than a float, so it's added up with this many binary places.
const places = 64

// A price for each night and room type that has a room, and the most that the steps earn, in cents.
pub data Solution { values: ShadowPrices, revenue: i128 }

pub fn solve(market: Market, crowds: Map<Size, Crowd>) -> Solution {
  var queues = queues_of(market, crowds), curves = Map<Stay, Curve>()
  for stay, queue in queues { curves[stay] = queue.curve() }

  var model = Model.new(market.left, market.type_count, curves)
  solve_and_split(edit model, edit queues)
  while queues.any((_, queue) => queue.has_slices_under_unit()) {
    for stay, shift in model.zoom(F64(zoom_factor), window_radius) {
      edit queue = queues.get(stay) else panic("the model has the queues' stays")
      queue.zoom(zoom_factor, shift, window_radius)
      model.replace_curve(stay, queue.curve())
    }

    solve_and_split(edit model, edit queues)
  }

  revenue = revenue_of(model, queues)
  Solution { values: model.price_narrow_steps(), revenue }
}

// A pool that's in none of these crowds keeps its whole-room steps.
fn queues_of(market: Market, crowds: Map<Size, Crowd>) -> Map<Stay, Queue> {
  var shared = Map<Size, List<Run>>()
  for _, crowd in crowds {
    revenues = crowd.members.map(member => market.pools[member.pool].revenue)
    for at, steps in runs.of_crowd(crowd, revenues) { shared[crowd.members[at].pool] = steps }
  }

  var stay_pools = Map<Stay, List<Size>>(), queues = Map<Stay, Queue>()
  for at, pool in market.pools { stay_pools.get_or_insert(pool.stay, []).push(at) }
  for stay, numbers in stay_pools {
    room = crowds.get(stay.arrival)?.variance else Integer.from_int(1)
    offered = numbers.flat_map(at => {
      shared.swap_remove(at) else market.steps[at].map(step => Run.of_step(step, room))
    })

    queues[stay] = Queue(offered, room, rooms_for_stay(market.left, market.type_count, stay))
  }

  queues
}

fn solve_and_split(edit model: Model, edit queues: Map<Stay, Queue>) {
  var is_exact = false
  while not is_exact {
    model.solve_with_fractions()
    is_exact = true
    for stay, edit queue in queues {
      if queue.split_near(model.fraction_sold(stay)) {
        model.replace_curve(stay, queue.curve())
        is_exact = false
      }
    }
  }
}

fn revenue_of(model: Model, queues: Map<Stay, Queue>) -> i128 {
  var total = fixed_point(0.5 + half_cent_tolerance)
  for stay, queue in queues {
    for (rooms, value) in queue.sales(model.fraction_sold(stay)) {
      total = total.add(fixed_point(rooms).mul(fixed_point(value)).shr(places))
    }
  }

  total.shr(places).to_i128() else panic("the revenue fits")
}

fn fixed_point(amount: F64) -> Integer {
  Integer.from_float(amount.ldexp(places).round()) else panic("the amount is finite")
}
