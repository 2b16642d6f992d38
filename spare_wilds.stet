// The wild cards that no suit's table uses, which the searches treat as one more suit.
//
// A search is compiled for some number of wild cards, its *capacity*. It takes a hand that has
// fewer as if the rest were already in sets.
import ./cost { Cost }
import ./fields
import ./lanes { ByWilds, Lanes, lane_count, look_up, lookup_size }
import ./tables { Tables }

pub type SpareWilds<T: Cost> {
  // What it costs to be left with each number of the hand's wild cards. They're the cheapest.
  penalties: [T; lookup_size],
  missing: u8,
}

// There are never this many, so their penalty is the top.
const impossible = lookup_size - 1

internal inline fn spare_wilds<T: Cost, capacity>(tables: Tables<T>, held: u64) -> SpareWilds<T> {
  var penalties = [T.of_penalty(0); lookup_size], count: u8 = 0
  if capacity > 0 {
    for price in tables.wild_prices {
      copies = u8(fields.total(held & price.kinds))
      for left in 0..lookup_size {
        at_price = min(u8(left).saturating_sub(count), copies)
        penalties[left] = penalties[left].plus(price.multiples[Int(at_price & 15)])
      }

      count += copies
    }
  }

  for left in 0..lookup_size {
    penalties[left] = if u8(left) > count { T.top() } else { penalties[left] }
  }

  SpareWilds { penalties, missing: u8(capacity) - count }
}

// The sets have to have their fewest wild cards, and take more while there's room.
pub inline fn SpareWilds.costs<T: Cost, n>(
  self,
  fewest: Lanes<u8>,
  most: Lanes<u8>,
) -> ByWilds<T, n> {
  var costs = [[T.top(); lane_count]; n]
  for spare in 0..n {
    var left = most
    for lane in 0..lane_count {
      left[lane] = if fewest[lane] +% @missing > u8(spare) {
        impossible
      } else {
        u8(spare).saturating_sub(most[lane] +% @missing)
      }
    }

    costs[spare] = look_up(@penalties, left)
  }

  costs
}
