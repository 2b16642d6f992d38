// The fast way to a hand's best discards.
import masks
import ./cards { Card, Cards, max_suits, wild_word }
import ./combinations { Block, Combinations, Tables, wild_costs, wild_penalties }
import ./cost { Cost }
import ./fields
import ./lanes { ByWilds, equal_to, joined, lane_count, least_of, lesser, total }
import ./rules { Rulebook }

// Every card whose discard leaves the least penalty, and that penalty.
pub data Discards { cards: List<Card>, penalty: Int }

// Returns none if the hand is empty, or is too much for the tables or for this search.
internal simd fn best<T: Cost>(book: Rulebook, tables: Tables<T>, hand: Cards) -> Discards? {
  var found = Cards()
  least = match hand.wild_count() {
    0 => find<T, 0>(book, tables, hand, edit found)
    1 => find<T, 1>(book, tables, hand, edit found)
    2 => find<T, 2>(book, tables, hand, edit found)
    3 => find<T, 3>(book, tables, hand, edit found)
    4 => find<T, 4>(book, tables, hand, edit found)
    5 => find<T, 5>(book, tables, hand, edit found)
    else => T.top()
  }

  Discards { penalty: try least.exact(), cards: found.list_distinct() }
}

// Returns the least penalty, and leaves one copy of each discard that reaches it in `found`.
simd fn find<T: Cost, wilds>(
  book: Rulebook,
  tables: Tables<T>,
  hand: Cards,
  edit found: Cards,
) -> T {
  var combinations = Combinations<T, wilds + 1, 2>.new()
  if not combinations.prepare(book, tables, hand, wilds, (_, _, _) => {}) { return T.top() }
  penalties = wild_penalties<T, wilds>(book, hand.words[wild_word])
  suit_count = book.suit_count

  // For each suit, what all the other cards cost, and the total if the discard is from that suit.
  var others = [[[T.top(); lane_count]; wilds + 1]; max_suits]
  var totals = [[T.top(); lane_count]; max_suits]
  var least = T.top()
  for index in 0..combinations.block_count() {
    block = combinations.block(tables, index)
    unused = wild_costs<T, wilds + 1>(penalties, block.fewest_wilds, block.most_wilds)
    var later = combinations.suit_costs(block, suit_count - 1, 0)
    for suit in reverse 0..suit_count - 1 {
      others[suit] = later
      later = joined(later, combinations.suit_costs(block, suit, 0))
    }

    var wild_total = [T.top(); lane_count]
    if wilds > 0 { wild_total = total(later, unused, wilds - 1) }

    var earlier = unused, best = wild_total
    for suit in 0..suit_count {
      if suit == suit_count - 1 {
        others[suit] = earlier
      } else {
        others[suit] = joined(earlier, others[suit])
        earlier = joined(earlier, combinations.suit_costs(block, suit, 0))
      }

      totals[suit] = total(others[suit], combinations.suit_costs(block, suit, 1), wilds)
      best = lesser(best, totals[suit])
    }

    block_least = least_of(best)
    if block_least > least or block_least == T.top() { continue }
    if block_least < least { found = Cards() }
    least = block_least

    // Only the few lanes that reach the least penalty are asked which cards they discard.
    for suit in 0..suit_count {
      var left = equal_to(totals[suit], least) & combinations.lanes_in_use(index)
      while left != 0 {
        lane = masks.first_set_bit(left)
        left &= left - 1
        holding = combinations.holding(hand, suit, block.holdings[suit][lane])
        for rank in fields.indexes(holding) {
          tables.suits[suit].costs.with_entry(holding - fields.unit(rank), wilds, entry => {
            var penalty = T.top()
            for used in 0..=wilds {
              penalty = min(penalty, entry[2 * used].plus(others[suit][wilds - used][lane]))
            }

            found.words[suit] |= fields.unit(rank) * u64(penalty == least)
          })
        }
      }
    }

    if wilds > 0 and equal_to(wild_total, least) != 0 {
      found.words[wild_word] |= best_wilds<T, wilds>(
        book,
        hand.words[wild_word],
        block,
        later,
        least,
      )
    }
  }

  least
}

// A mask of the kinds of wild card whose discard leaves the least penalty in this block.
inline fn best_wilds<T: Cost, wilds>(
  book: Rulebook,
  held: u64,
  block: Block,
  naturals: ByWilds<T, wilds + 1>,
  least: T,
) -> u64 {
  var kinds: u64 = 0
  if wilds > 0 {
    for price in book.wild_prices {
      alike = held & price.kinds
      if alike == 0 { continue }
      penalties = wild_penalties<T, wilds - 1>(book, held - fields.unit(fields.lowest(alike)))
      unused = wild_costs<T, wilds>(penalties, block.fewest_wilds, block.most_wilds)
      if equal_to(total(naturals, unused, wilds - 1), least) != 0 { kinds |= fields.present(alike) }
    }
  }

  kinds
}
