// Decides whether a stay is on sale, in whole cents, from the same bid prices that are printed.
import ./demand { Cents, Rooms }
import ./hotel { Stay }

// For each night and room type, the least that a room should earn, or none if no room is left.
pub type BidPrices = List<List<Cents?>>

// A room type that's free for a whole stay, and the sum of its bid prices on those nights.
pub data Offer { room_type: Size, cost: Int }

// The offer is the cheapest one. `full` means that there's none.
pub type Verdict = open(Offer) | closed(Offer) | full

// There's a price for each night and room type that has a room left, and for no other.
pub spec fn prices_rooms(bids: [List<Cents?>], left: [List<Rooms>]) -> Bool {
  bids.size == left.size and every night, rooms in left {
    bids[night].size == rooms.size
      and every room_type, count in rooms { (bids[night][room_type] is none) == (count == 0) }
  }
}

pub spec fn is_free(bids: [List<Cents?>], stay: Stay, room_type: Int) -> Bool {
  every night in stay.arrival..stay.departure { bid_on(bids, night, room_type) is not none }
}

pub spec fn sum_of_bids(bids: [List<Cents?>], stay: Stay, room_type: Int) -> Int {
  range_list(stay.arrival, stay.departure).sum(night => Int(bid_on(bids, night, room_type) else 0))
}

spec fn bid_on(bids: [List<Cents?>], night: Int, room_type: Int) -> Cents? {
  if 0 <= night < bids.size and 0 <= room_type < bids[night].size {
    bids[night][room_type]
  } else {
    none
  }
}

// The revenue pays for every night in a room of this type.
pub spec fn covers(bids: [List<Cents?>], stay: Stay, revenue: Int, room_type: Int) -> Bool {
  is_free(bids, stay, room_type) and revenue >= sum_of_bids(bids, stay, room_type)
}

// An open stay covers the bid prices of a type that's no lower than its own. Any other covers none.
pub spec fn is_justified(
  verdict: Verdict,
  bids: [List<Cents?>],
  type_count: Int,
  stay: Stay,
  revenue: Int,
) -> Bool {
  if verdict is :open(offer) {
    stay.room_type <= offer.room_type < type_count and covers(bids, stay, revenue, offer.room_type)
  } else {
    every room_type in stay.room_type..type_count { not covers(bids, stay, revenue, room_type) }
  }
}

// No free type, the stay's own or better, costs less than the offer, and no lower one costs the
// same.
pub spec fn is_cheapest(offer: Offer, bids: [List<Cents?>], type_count: Int, stay: Stay) -> Bool {
  stay.room_type <= offer.room_type < type_count
    and is_free(bids, stay, offer.room_type)
    and offer.cost == sum_of_bids(bids, stay, offer.room_type)
    and every other in stay.room_type..type_count {
      if is_free(bids, stay, other) {
        offer.cost <= sum_of_bids(bids, stay, other)
          and (other >= offer.room_type or offer.cost < sum_of_bids(bids, stay, other))
      }
    }
}

// An open or closed stay is quoted its cheapest offer, and a full one has no type that's free.
pub spec fn is_quoted(
  verdict: Verdict,
  bids: [List<Cents?>],
  type_count: Int,
  stay: Stay,
  revenue: Int,
) -> Bool {
  match verdict {
    :open(offer) => is_cheapest(offer, bids, type_count, stay) and revenue >= offer.cost
    :closed(offer) => is_cheapest(offer, bids, type_count, stay) and revenue < offer.cost
    :full => every room_type in stay.room_type..type_count { not is_free(bids, stay, room_type) }
  }
}

pub fn decide(bids: BidPrices, type_count: Size, stay: Stay, revenue: Cents) -> Verdict {
  claim is_justified(result, bids, type_count, stay, revenue)
  claim is_quoted(result, bids, type_count, stay, revenue)

  offer = cheapest_offer(bids, type_count, stay) else return :full
  if revenue >= offer.cost { :open(offer) } else { :closed(offer) }
}

// The stay's first `nights` nights, at `price` each, cover the bid prices of this room type.
spec fn covers_first(
  bids: [List<Cents?>],
  stay: Stay,
  nights: Int,
  price: Int,
  room_type: Int,
) -> Bool {
  (every night in stay.arrival..stay.arrival + nights {
    bid_on(bids, night, room_type) is not none
  })
    and nights * price >= range_list(stay.arrival, stay.arrival + nights)
      .sum(night => Int(bid_on(bids, night, room_type) else 0))
}

pub spec fn can_end_after(
  bids: [List<Cents?>],
  type_count: Int,
  stay: Stay,
  nights: Int,
  price: Int,
) -> Bool {
  any room_type in stay.room_type..type_count { covers_first(bids, stay, nights, price, room_type) }
}

// Says whether the stay would be open at `price` a night, if it ended after one night, after two,
// and so on. It keeps running totals, since deciding each length afresh is slow for a long stay.
pub fn open_lengths(bids: BidPrices, type_count: Size, stay: Stay, price: Cents) -> List<Bool> {
  claim result.size == stay.nights()
  claim every at, is_open in result {
    is_open == can_end_after(bids, type_count, stay, at + 1, price)
  }

  var is_open = List.filled(stay.nights(), false)
  for room_type in stay.room_type..type_count {
    var total = 0
    for at in 0..stay.nights() {
      invariant every night in stay.arrival..stay.arrival + at {
        bid_on(bids, night, room_type) is not none
      }

      invariant total == range_list(stay.arrival, stay.arrival + at)
        .sum(night => Int(bid_on(bids, night, room_type) else 0))

      total += bids[stay.arrival + at][room_type] else break
      if (at + 1) * price >= total { is_open[at] = true }
    }
  }

  is_open
}

fn cheapest_offer(bids: BidPrices, type_count: Size, stay: Stay) -> Offer? {
  claim if result is some(offer) {
    is_cheapest(offer, bids, type_count, stay)
  } else {
    every room_type in stay.room_type..type_count { not is_free(bids, stay, room_type) }
  }

  var best: Offer? = none
  for room_type in stay.room_type..type_count {
    cost = cost_in(bids, stay, room_type) else continue
    if best is some(cheapest) and cheapest.cost <= cost { continue }
    best = Offer { room_type, cost }
  }

  best
}

fn cost_in(bids: BidPrices, stay: Stay, room_type: Size) -> Int? {
  claim (result is not none) == is_free(bids, stay, room_type)
  claim if result is some(cost) { cost == sum_of_bids(bids, stay, room_type) }

  var total = 0
  for night in stay.arrival..stay.departure { total += try bids[night][room_type] }
  total
}
