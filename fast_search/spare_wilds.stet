// The wild cards that no suit's table uses, which the searches treat as one more suit.
//
// A search is compiled for some number of wild cards, its *capacity*. It takes a hand that has
// fewer as if the rest were already in sets.

part proofs/spare_wilds

import ../cards { wild_word }
import ../fields
import ../rules/rulebook { Rulebook }
import ../tables/cost { Cost }
import ../tables/tables { Tables, WildPrice, are_prices }
import ./lanes { ByWilds, Lanes, lane_count, look_up, lookup_size }

pub type SpareWilds<T: Cost> {
  // What it costs to be left with each number of the hand's wild cards. They're the cheapest.
  pub readonly penalties: [T; lookup_size],
  pub readonly missing: u8,
}

// There are never this many, so their penalty is the top.
const impossible = lookup_size - 1

// Whether the hand has this many wild cards, and no penalty is more than any of them would cost.
internal spec fn SpareWilds.are_for(self, book: Rulebook, held: u64, capacity: Int) -> Bool {
  @missing == capacity - fields.sum(held) and every left: u64 {
    every count in 0..lookup_size {
      if fields.is_part(left, held) and count <= fields.sum(left) {
        @penalties[count].penalty() <= fields.weight(left, book.penalties[wild_word])
      }
    }
  }
}

internal inline fn spare_wilds<T: Cost, capacity>(tables: Tables<T>, held: u64) -> SpareWilds<T> {
  claim every book: Rulebook {
    if is_asked(book, tables.wild_prices, held) and fields.sum(held) <= capacity {
      result.are_for(book, held, capacity)
    }
  }

  var penalties = [T.of_penalty(0); lookup_size], count: u8 = 0
  if capacity > 0 {
    for at, price in tables.wild_prices {
      invariant every book: Rulebook {
        if is_asked(book, tables.wild_prices, held) {
          has_priced(book, tables.wild_prices, at, held, penalties, count)
        }
      }

      copies = u8(fields.total(held & price.kinds))
      next = with_price(penalties, price, count, copies)
      prove every book: Rulebook {
        if is_asked(book, tables.wild_prices, held) {
          has_priced(book, tables.wild_prices, at + 1, held, next, count + copies)
        }
      } by {
        prices_one_more(book, tables.wild_prices, at, held, penalties, next, count)
      }

      penalties = next
      count += copies
    }
  }

  prove every book: Rulebook {
    if is_asked(book, tables.wild_prices, held) and fields.sum(held) <= capacity {
      count == fields.sum(held) and SpareWilds { penalties, missing: 0 }.are_for(book, held, count)
    }
  } by {
    if capacity > 0 { prices_all(book, tables.wild_prices, held, penalties, count) }
  }

  prove every left: u64 {
    if fields.is_part(left, held) { fields.sum(left) <= fields.sum(held) }
  }

  for left in 0..lookup_size {
    penalties[left] = if u8(left) > count { T.top() } else { penalties[left] }
  }

  SpareWilds { penalties, missing: u8(capacity) - count }
}

// Adds some copies at one price, after `count` cheaper ones.
inline fn with_price<T: Cost>(
  penalties: [T; lookup_size],
  price: WildPrice<T>,
  count: u8,
  copies: u8,
) -> [T; lookup_size] {
  claim adds_copies(penalties, result, price, count, copies)

  var more = penalties
  for left in 0..lookup_size {
    at_price = min(u8(left).saturating_sub(count), copies)
    more[left] = penalties[left].plus(price.multiples[Int(at_price & 15)])
  }

  more
}

// The sets have to have their fewest wild cards, and take more while there's room.
pub inline fn SpareWilds.costs<T: Cost, n>(
  self,
  fewest: Lanes<u8>,
  most: Lanes<u8>,
) -> ByWilds<T, n> {
  claim every spare in 0..n {
    every lane in 0..lane_count {
      if max(fewest[lane], most[lane]) <= 255 - @missing {
        left = if fewest[lane] + @missing > spare {
          impossible
        } else {
          max(spare - most[lane] - @missing, 0)
        }

        result[spare][lane] == @penalties[left % lookup_size]
      }
    }
  }

  var costs = [[T.top(); lane_count]; n]
  for spare in 0..n {
    var left = most
    for lane in 0..lane_count {
      left[lane] = if fewest[lane] +% @missing > u8(spare) {
        impossible
      } else {
        u8(spare).saturating_sub(most[lane] +% @missing)
      }
    }

    costs[spare] = look_up(@penalties, left)
  }

  costs
}
