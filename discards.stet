// The fast way to a hand's best discards.
import masks
import cpu/simd512
import ./cards { Card, Cards, max_suits, wild_word }
import ./combinations { Combinations }
import ./cost { Cost }
import ./fields
import ./lanes { ByWilds, equal_to, joined, lane_count, least_of, lesser, total }
import ./pool { Pool }
import ./rules { Rulebook }
import ./spare_wilds { spare_wilds }
import ./suit_costs { max_wilds }
import ./tables { Tables }

// Every card whose discard leaves the least penalty, and that penalty.
pub data Discards { cards: List<Card>, penalty: Int }

// Returns none if the hand is empty, or is too much for the tables or for this search.
internal inline fn best<T: Cost>(book: Rulebook, tables: Tables<T>, hand: Cards) -> Discards? {
  var found = Cards()
  wilds = hand.wild_count()
  least = match wilds {
    0 => search<T, 0>(book, tables, hand, wilds, edit found)
    1 if T.is_narrow => search<T, 1>(book, tables, hand, wilds, edit found)
    1..=2 => search<T, 2>(book, tables, hand, wilds, edit found)
    3 if T.is_narrow => search<T, 3>(book, tables, hand, wilds, edit found)
    _ if wilds <= max_wilds => search<T, max_wilds>(book, tables, hand, wilds, edit found)
    else => T.top()
  }

  Discards { penalty: try least.exact(), cards: found.list_distinct() }
}

// Returns the least penalty, and leaves one copy of each discard that reaches it in `found`.
simd fn search<T: Cost, capacity>(
  book: Rulebook,
  tables: Tables<T>,
  hand: Cards,
  wilds: Int,
  edit found: Cards,
) -> T {
  simd512.enable()
  var combinations = Combinations(), pool = Pool<T, capacity + 1, 2>.new()
  if not combinations.start(book, tables.sets, hand, wilds) { return T.top() }
  spare = spare_wilds<T, capacity>(tables, hand.words[wild_word])
  if not pool.fill(tables, hand, combinations.in_sets, wilds, (_, _, _) => {}) { return T.top() }
  last = book.suit_count - 1

  // For each suit, what all the other cards cost, and the total if the discard is from that suit.
  var others = [[[T.top(); lane_count]; capacity + 1]; max_suits]
  var totals = [[T.top(); lane_count]; max_suits]
  var least = T.top()
  loop {
    var naturals = pool.suit_costs(combinations, last, 0)
    for suit in reverse 0..last {
      others[suit] = naturals
      naturals = joined(naturals, pool.suit_costs(combinations, suit, 0))
    }

    var earlier = spare.costs<capacity + 1>(combinations.fewest_wilds, combinations.most_wilds)
    var wild_total = [T.top(); lane_count]
    if capacity > 0 { wild_total = total(naturals, earlier, capacity - 1) }

    var best = wild_total
    for suit in 0..=last {
      var rest = earlier
      if suit < last {
        rest = joined(earlier, others[suit])
        earlier = joined(earlier, pool.suit_costs(combinations, suit, 0))
      }

      others[suit] = rest
      totals[suit] = total(rest, pool.suit_costs(combinations, suit, 1), capacity)
      best = lesser(best, totals[suit])
    }

    block_least = least_of(best)
    if block_least < least { found = Cards() }
    least = min(least, block_least)
    if block_least == least and least < T.top() {
      // Only the few lanes that reach the least penalty are asked which cards they discard.
      for suit in 0..=last {
        var left = equal_to(totals[suit], least) & combinations.in_use
        while left != 0 {
          lane = masks.first_set_bit(left)
          left &= left - 1
          holding = combinations.holding(hand, suit, lane)
          for rank in fields.indexes(holding) {
            tables.suits[suit].costs.with_entry(holding - fields.unit(rank), wilds, entry => {
              var penalty = T.top()
              for used in 0..=capacity {
                penalty = min(penalty, entry[2 * used].plus(others[suit][capacity - used][lane]))
              }

              found.words[suit] |= fields.unit(rank) * u64(penalty == least)
            })
          }
        }
      }

      if capacity > 0 and equal_to(wild_total, least) != 0 {
        found.words[wild_word] |= best_wilds<T, capacity>(
          tables,
          hand.words[wild_word],
          combinations,
          naturals,
          least,
        )
      }
    }

    if not combinations.advance(book, tables.sets) { return least }
  }
}

// A mask of the kinds of wild card whose discard leaves the least penalty in this block.
inline fn best_wilds<T: Cost, capacity>(
  tables: Tables<T>,
  held: u64,
  combinations: Combinations,
  naturals: ByWilds<T, capacity + 1>,
  least: T,
) -> u64 {
  var kinds: u64 = 0
  if capacity > 0 {
    for price in tables.wild_prices {
      alike = held & price.kinds
      if alike == 0 { continue }
      spare = spare_wilds<T, capacity - 1>(tables, held - fields.unit(fields.lowest(alike)))
      unused = spare.costs<capacity>(combinations.fewest_wilds, combinations.most_wilds)
      if equal_to(total(naturals, unused, capacity - 1), least) != 0 {
        kinds |= fields.present(alike)
      }
    }
  }

  kinds
}
