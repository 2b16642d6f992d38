// The wild cards that no suit's table uses, which the searches treat as one more suit.
//
// A search is compiled for some number of wild cards, its *capacity*. It takes a hand that has
// fewer as if the rest were already in sets.
import ./cost { Cost }
import ./fields
import ./lanes { ByWilds, Lanes, lane_count, look_up, lookup_size }
import ./rules { Rulebook }

pub type SpareWilds<T: Cost> {
  // What it costs to be left with each number of the hand's wild cards. They're the cheapest.
  penalties: [T; lookup_size],
  missing: u8,
}

// There are never this many, so their penalty is the top.
const impossible = lookup_size - 1

internal inline fn spare_wilds<T: Cost, capacity>(book: Rulebook, held: u64) -> SpareWilds<T> {
  var penalties = [T.top(); lookup_size], count = 0
  penalties[0] = T.of_penalty(0)
  if capacity > 0 {
    for price in book.wild_prices {
      penalty = T.of_penalty(price.penalty)
      for _ in 0..fields.total(held & price.kinds) {
        penalties[count + 1] = penalties[count].plus(penalty)
        count += 1
      }
    }
  }

  SpareWilds { penalties, missing: u8(capacity - count) }
}

// The sets have to have their fewest wild cards, and take more while there's room.
pub inline fn SpareWilds.costs<T: Cost, n>(
  self,
  fewest: Lanes<u8>,
  most: Lanes<u8>,
) -> ByWilds<T, n> {
  var costs = [[T.top(); lane_count]; n]
  for spare in 0..n {
    var left = most
    for lane in 0..lane_count {
      left[lane] = if fewest[lane] +% @missing > u8(spare) {
        impossible
      } else {
        u8(spare).saturating_sub(most[lane] +% @missing)
      }
    }

    costs[spare] = look_up(@penalties, left)
  }

  costs
}
