// The two totals that a plan is judged by, in cents.
import ./inventory { Hold }
import ./market { Market }
import ./verdict { BidPrices, Verdict }

// What the allotments are expected to earn.
pub fn expected(market: Market, allotments: [Hold]) -> i128 {
  var total = i128(0)
  for at, pool in market.pools {
    var rooms = pool.rows.sum(row => allotments[row].rooms())
    for step in market.steps[at] {
      total += i128(min(rooms, step.rooms)) * step.value
      rooms -= min(rooms, step.rooms)
    }
  }

  total
}

// No allotments can be expected to earn more than this: every room's bid price, and whatever each
// step would earn above its own bid prices. That holds for any prices, and is least for the right
// ones, so it shows how good a plan is without trusting the solver.
pub fn ceiling(market: Market, bids: BidPrices, verdicts: [Verdict]) -> i128 {
  var total = i128(0)
  for night, prices in bids {
    for room_type, price in prices {
      if price is some(bid) { total += i128(bid) * market.left[night][room_type] }
    }
  }

  for at, pool in market.pools {
    :open(offer) = pool.verdict(verdicts) else continue
    for step in market.steps[at] { total += i128(max(step.value - offer.cost, 0)) * step.rooms }
  }

  total
}
