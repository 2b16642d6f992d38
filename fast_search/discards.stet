// The fast way to a hand's best discards.
import ../cards { Card, Cards, Suit, card_at, max_suits, wild_word }
import ../fields
import ../rules/rulebook { Rulebook }
import ../tables/cost { Cost }
import ../tables/suit_costs { SuitCosts, max_wilds }
import ../tables/tables { Tables }
import ../turn { Discards }
import ./block { Block }
import ./combinations { Combinations, Reach }
import ./lanes {
  ByWilds, Lanes, Shelf, each_lane, equal_to, joined, lane_count, least_of, lesser, total,
}
import ./pool { Pool, both_endings }
import ./spare_wilds { spare_wilds }

// A bit for each field of each word of a hand, and a bit for each word that has any.
type Found { fields: [u32; max_suits + 1] = [0; max_suits + 1], words: u32 = 0 }

inline fn Found.add(edit self, word: Int, bits: u32) {
  @fields[word] |= bits
  @words |= u32(1) << word
}

inline fn Found.list(self) -> List<Card> {
  var cards = List<Card>(), words = @words
  while words != 0 {
    word = words.trailing_zeros()
    words &= words - 1
    var bits = @fields[word]
    while bits != 0 {
      cards.push(card_at(word, bits.trailing_zeros()))
      bits &= bits - 1
    }
  }

  cards
}

// Returns none if the hand is empty, or is too much for the tables or for this search.
internal inline fn best<T: Cost>(
  book: Rulebook,
  tables: Tables<T>,
  hand: Cards,
  reach: Reach,
) -> Discards? {
  var found = Found {}
  wilds = hand.wild_count()
  least = match wilds {
    0 => search<T, 0>(book, tables, hand, reach, wilds, edit found)
    1 if T.is_narrow => search<T, 1>(book, tables, hand, reach, wilds, edit found)
    1..=2 => search<T, 2>(book, tables, hand, reach, wilds, edit found)
    3 if T.is_narrow => search<T, 3>(book, tables, hand, reach, wilds, edit found)
    _ if wilds <= max_wilds => search<T, max_wilds>(book, tables, hand, reach, wilds, edit found)
    else => T.top()
  }

  Discards { penalty: try least.exact(), cards: found.list() }
}

// Returns the least penalty, and leaves each discard that reaches it in `found`.
simd fn search<T: Cost, capacity>(
  book: Rulebook,
  tables: Tables<T>,
  hand: Cards,
  reach: Reach,
  wilds: Int,
  edit found: Found,
) -> T {
  var combinations = Combinations(), pool = Pool<T, capacity + 1, both_endings>.new()
  if not combinations.start(book, tables.sets, hand, wilds, reach) { return T.top() }
  spare = spare_wilds<T, capacity>(tables, hand.words[wild_word])
  if not pool.fill(tables, hand, combinations.in_sets, wilds, reach) { return T.top() }
  last_suit = book.suit_count - 1

  // For each suit, what all the other cards cost, and the total if the discard is from that suit.
  var others = Shelf<T, capacity + 1>.new(), totals = Shelf<T, 1>.new()
  var least = T.top()
  loop {
    block = Block { tables, hand, wilds, last_suit, combinations, pool, spare }
    naturals = join_suits(block, edit others)
    unused = block.spare_costs<capacity + 1>()
    var wild_total = [T.top(); lane_count]
    if capacity > 0 { wild_total = total(naturals, unused, capacity - 1) }
    suit_total = total_each_suit(block, unused, edit others, edit totals)

    block_least = least_of(lesser(wild_total, suit_total))
    if block_least < least { found = Found {} }
    least = min(least, block_least)
    if block_least == least and least < T.top() {
      add_best_naturals(block, others, totals, least, edit found)
      if capacity > 0 and equal_to(wild_total, least) != 0 {
        found.add(wild_word, best_wilds<T, capacity>(block, naturals, least))
      }
    }

    if not combinations.advance(book, tables.sets) { return least }
  }
}

// What all the suits cost if every card is kept. It leaves in `later` what those after each cost.
inline fn join_suits<T: Cost, n>(block: Block<T, n>, edit later: Shelf<T, n>) -> ByWilds<T, n> {
  var naturals = block.suit_costs(block.last_suit, :keep_all)
  for suit in reverse 0..block.last_suit {
    later.put(suit, naturals)
    naturals = joined(naturals, block.suit_costs(suit, :keep_all))
  }

  naturals
}

// Fills in each suit's total, and returns the least of them. `others` starts with just the later
// suits, and gains the earlier ones and the unused wild cards.
inline fn total_each_suit<T: Cost, n>(
  block: Block<T, n>,
  unused: ByWilds<T, n>,
  edit others: Shelf<T, n>,
  edit totals: Shelf<T, 1>,
) -> Lanes<T> {
  var earlier = unused, best = [T.top(); lane_count]
  for suit in 0..=block.last_suit {
    var rest = earlier
    if suit < block.last_suit {
      rest = joined(earlier, others.get(suit))
      earlier = joined(earlier, block.suit_costs(suit, :keep_all))
    }

    suit_total = total(rest, block.suit_costs(suit, :discard_one), n - 1)
    others.put(suit, rest)
    totals.put(suit, [suit_total])
    best = lesser(best, suit_total)
  }

  best
}

// Only the few lanes that reach the least penalty are asked which cards they discard.
inline fn add_best_naturals<T: Cost, n>(
  block: Block<T, n>,
  others: Shelf<T, n>,
  totals: Shelf<T, 1>,
  least: T,
  edit found: Found,
) {
  for suit in 0..=block.last_suit {
    best_lanes = equal_to(totals.get(suit)[0], least) & block.combinations.in_use
    each_lane(best_lanes, lane => found.add(suit, best_ranks(block, suit, lane, others, least)))
  }
}

// A bit for each rank of this suit whose discard leaves the least penalty in this lane.
inline fn best_ranks<T: Cost, n>(
  block: Block<T, n>,
  suit: Suit,
  lane: Int,
  others: Shelf<T, n>,
  least: T,
) -> u32 {
  entry = block.entry(suit, lane)
  table = block.tables.suits[suit]
  place = Int(block.pool.places[entry])
  var marks = [u32(0); n]
  if place < table.ends[block.wilds] {
    for used in 0..n { marks[used] = table.discards[place + used] }
  } else {
    marks = large_marks<T, n>(table.costs, block.holding(suit, lane), block.wilds)
  }

  var ranks: u32 = 0
  for used in 0..n {
    penalty = block.pool.cost(entry, used, :discard_one).plus(others.cost(suit, n - 1 - used, lane))
    ranks |= marks[used] * u32(penalty == least)
  }

  ranks
}

fn large_marks<T: Cost, n>(costs: SuitCosts<T>, holding: u64, wilds: Int) -> [u32; n] {
  var marks = [u32(0); n]
  costs.mark_discards(holding, wilds, edit marks)
  marks
}

// A bit for each kind of wild card whose discard leaves the least penalty in this block.
inline fn best_wilds<T: Cost, capacity>(
  block: Block<T, capacity + 1>,
  naturals: ByWilds<T, capacity + 1>,
  least: T,
) -> u32 {
  combinations = block.combinations
  held = block.hand.words[wild_word]
  var kinds: u32 = 0
  if capacity > 0 {
    for price in block.tables.wild_prices {
      alike = held & price.kinds
      if alike == 0 { continue }
      spare = spare_wilds<T, capacity - 1>(block.tables, held - fields.unit(fields.lowest(alike)))
      unused = spare.costs<capacity>(combinations.fewest_wilds, combinations.most_wilds)
      if equal_to(total(naturals, unused, capacity - 1), least) != 0 {
        for kind in fields.indexes(alike) { kinds |= u32(1) << kind }
      }
    }
  }

  kinds
}
