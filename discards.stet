// The fast way to a hand's best discards.
import masks
import ./cards { Card, Cards, card_at, max_suits, wild_word }
import ./combinations { Combinations, Reach }
import ./cost { Cost }
import ./fields
import ./lanes { ByWilds, Shelf, equal_to, joined, lane_count, least_of, lesser, total }
import ./pool { Pool }
import ./rules { Rulebook }
import ./spare_wilds { spare_wilds }
import ./suit_costs { SuitCosts, max_wilds }
import ./tables { Tables }

// Every card whose discard leaves the least penalty, and that penalty.
pub data Discards { cards: List<Card>, penalty: Int }

// A bit for each field of each word of a hand, and a bit for each word that has any.
type Found { fields: [u32; max_suits + 1] = [0; max_suits + 1], words: u32 = 0 }

inline fn Found.add(edit self, word: Int, bits: u32) {
  @fields[word] |= bits
  @words |= u32(1) << word
}

inline fn Found.list(self) -> List<Card> {
  var cards = List<Card>(), words = @words
  while words != 0 {
    word = words.trailing_zeros()
    words &= words - 1
    var bits = @fields[word]
    while bits != 0 {
      cards.push(card_at(word, bits.trailing_zeros()))
      bits &= bits - 1
    }
  }

  cards
}

// Returns none if the hand is empty, or is too much for the tables or for this search.
internal inline fn best<T: Cost>(
  book: Rulebook,
  tables: Tables<T>,
  hand: Cards,
  reach: Reach,
) -> Discards? {
  var found = Found {}
  wilds = hand.wild_count()
  least = match wilds {
    0 => search<T, 0>(book, tables, hand, reach, wilds, edit found)
    1 if T.is_narrow => search<T, 1>(book, tables, hand, reach, wilds, edit found)
    1..=2 => search<T, 2>(book, tables, hand, reach, wilds, edit found)
    3 if T.is_narrow => search<T, 3>(book, tables, hand, reach, wilds, edit found)
    _ if wilds <= max_wilds => search<T, max_wilds>(book, tables, hand, reach, wilds, edit found)
    else => T.top()
  }

  Discards { penalty: try least.exact(), cards: found.list() }
}

// Returns the least penalty, and leaves each discard that reaches it in `found`.
simd fn search<T: Cost, capacity>(
  book: Rulebook,
  tables: Tables<T>,
  hand: Cards,
  reach: Reach,
  wilds: Int,
  edit found: Found,
) -> T {
  var combinations = Combinations(), pool = Pool<T, capacity + 1, 2>.new()
  if not combinations.start(book, tables.sets, hand, wilds, reach) { return T.top() }
  spare = spare_wilds<T, capacity>(tables, hand.words[wild_word])
  if not pool.fill(tables, hand, combinations.in_sets, wilds, reach) { return T.top() }
  last = book.suit_count - 1

  // For each suit, what all the other cards cost, and the total if the discard is from that suit.
  var others = Shelf<T, capacity + 1>.new(), totals = Shelf<T, 1>.new()
  var least = T.top()
  loop {
    var naturals = pool.suit_costs(combinations, last, 0)
    for suit in reverse 0..last {
      others.put(suit, naturals)
      naturals = joined(naturals, pool.suit_costs(combinations, suit, 0))
    }

    var earlier = spare.costs<capacity + 1>(combinations.fewest_wilds, combinations.most_wilds)
    var wild_total = [T.top(); lane_count]
    if capacity > 0 { wild_total = total(naturals, earlier, capacity - 1) }

    var best = wild_total
    for suit in 0..=last {
      var rest = earlier
      if suit < last {
        rest = joined(earlier, others.get(suit))
        earlier = joined(earlier, pool.suit_costs(combinations, suit, 0))
      }

      suit_total = total(rest, pool.suit_costs(combinations, suit, 1), capacity)
      others.put(suit, rest)
      totals.put(suit, [suit_total])
      best = lesser(best, suit_total)
    }

    block_least = least_of(best)
    if block_least < least { found = Found {} }
    least = min(least, block_least)
    if block_least == least and least < T.top() {
      // Only the few lanes that reach the least penalty are asked which cards they discard.
      for suit in 0..=last {
        var left = equal_to(totals.get(suit)[0], least) & combinations.in_use
        while left != 0 {
          lane = masks.first_set_bit(left)
          left &= left - 1
          entry = pool.entry(combinations, suit, lane)
          table = tables.suits[suit]
          place = Int(pool.places[entry])
          var marks = [u32(0); capacity + 1]
          if place < table.ends[wilds] {
            for used in 0..=capacity { marks[used] = table.discards[place + used] }
          } else {
            marks = large_marks<T, capacity + 1>(
              table.costs,
              combinations.holding(hand, suit, lane),
              wilds,
            )
          }

          var ranks: u32 = 0
          for used in 0..=capacity {
            penalty = pool.cost(entry, used, 1).plus(others.cost(suit, capacity - used, lane))
            ranks |= marks[used] * u32(penalty == least)
          }

          found.add(suit, ranks)
        }
      }

      if capacity > 0 and equal_to(wild_total, least) != 0 {
        found.add(
          wild_word,
          best_wilds<T, capacity>(tables, hand.words[wild_word], combinations, naturals, least),
        )
      }
    }

    if not combinations.advance(book, tables.sets) { return least }
  }
}

fn large_marks<T: Cost, n>(costs: SuitCosts<T>, holding: u64, wilds: Int) -> [u32; n] {
  var marks = [u32(0); n]
  costs.mark_discards(holding, wilds, edit marks)
  marks
}

// A bit for each kind of wild card whose discard leaves the least penalty in this block.
inline fn best_wilds<T: Cost, capacity>(
  tables: Tables<T>,
  held: u64,
  combinations: Combinations,
  naturals: ByWilds<T, capacity + 1>,
  least: T,
) -> u32 {
  var kinds: u32 = 0
  if capacity > 0 {
    for price in tables.wild_prices {
      alike = held & price.kinds
      if alike == 0 { continue }
      spare = spare_wilds<T, capacity - 1>(tables, held - fields.unit(fields.lowest(alike)))
      unused = spare.costs<capacity>(combinations.fewest_wilds, combinations.most_wilds)
      if equal_to(total(naturals, unused, capacity - 1), least) != 0 {
        for kind in fields.indexes(alike) { kinds |= u32(1) << kind }
      }
    }
  }

  kinds
}
