// The fast way to a hand's useful draws, which scores all of them in one pass over its sets.
//
// A drawn card is wild, or it joins a choice of sets that spans suits, or else just one suit's
// table knows what it does.
import masks
import ../cards { Cards, Suit, wild_word }
import ../rules/rulebook { Rulebook }
import ../tables/cost { Cost }
import ../tables/draw_rows { DrawRows, RowSize, padding }
import ../tables/suit_costs { max_wilds }
import ../tables/tables { Tables }
import ../turn { Draw, Ending }
import ./block { Block }
import ./combinations { Combinations, WithDraw, whole_hand }
import ./draw_list { Scores, SuitRows }
import ./lanes {
  ByWilds, Endings, Lanes, Shelf, below, each_lane, lane_count, least_of, load, lookup_size, store,
}
import ./pool { Pool, both_endings }
import ./spare_wilds { spare_wilds }

// Returns none if the hand is too much for the tables or for this search.
internal simd fn useful<T: Cost>(
  book: Rulebook,
  tables: Tables<T>,
  hand: Cards,
  unseen: Cards,
  ending: Ending,
) -> List<Draw>? {
  claim if result is some(draws) {
    every draw in draws { draw.unseen == unseen.count(draw.card) and draw.unseen > 0 }
  }

  var scores = Scores<T>.new()
  score(book, tables, hand, unseen.words[wild_word] != 0, ending, edit scores)
  if scores.current == T.top() { return none }
  scores.best_first(book, tables, unseen)
}

// How many wild cards a search makes room for beyond those in the hand.
const no_wild_draw = 0
const one_wild_draw = 1

inline fn score<T: Cost>(
  book: Rulebook,
  tables: Tables<T>,
  hand: Cards,
  may_draw_wild: Bool,
  ending: Ending,
  edit scores: Scores<T>,
) {
  wilds = hand.wild_count()
  match wilds {
    0 if T.is_narrow and not may_draw_wild =>
      search<T, 0, no_wild_draw>(book, tables, hand, wilds, ending, edit scores)
    0 => search<T, 0, one_wild_draw>(book, tables, hand, wilds, ending, edit scores)
    1 if T.is_narrow => search<T, 1, one_wild_draw>(book, tables, hand, wilds, ending, edit scores)
    1..=2 => search<T, 2, one_wild_draw>(book, tables, hand, wilds, ending, edit scores)
    3 if T.is_narrow => search<T, 3, one_wild_draw>(book, tables, hand, wilds, ending, edit scores)
    _ if wilds < max_wilds =>
      search<T, max_wilds - 1, one_wild_draw>(book, tables, hand, wilds, ending, edit scores)
    else => {}
  }
}

// Leaves the scores at the top if it declines the hand.
simd fn search<T: Cost, capacity, wild_draws>(
  book: Rulebook,
  tables: Tables<T>,
  hand: Cards,
  wilds: Int,
  ending: Ending,
  edit scores: Scores<T>,
) {
  var combinations = Combinations(), pool = Pool<T, capacity + wild_draws + 1, both_endings>.new()
  if not combinations.start(book, tables.sets, hand, wilds + 1, whole_hand) { return }
  spare = spare_wilds<T, capacity>(tables, hand.words[wild_word])
  if not pool.fill(tables, hand, combinations.in_sets, wilds + wild_draws, whole_hand) { return }
  last_suit = book.suit_count - 1

  var extra = ExtraRows<T> { rows: [], entries: [] }, later = LaterSuits<T, capacity + 1>.new()
  loop {
    block = Block { tables, hand, wilds, last_suit, combinations, pool, spare }
    naturals = join_suits(block, edit later)
    kept = block.spare_costs<capacity + wild_draws + 1>()
    current = min(scores.current, least_of(lanes.total(naturals.keeping, kept, capacity)))
    scores.current = current

    if wild_draws == one_wild_draw {
      score_wild_draw(naturals, as_suit(kept, ending), capacity, edit scores)
    }

    score_set_draws<T, capacity, capacity + wild_draws + 1>(
      block,
      naturals,
      ending,
      current,
      edit scores.rows,
    )
    score_suit_draws(block, later, ending, current, edit extra, edit scores.rows)
    if not combinations.advance(book, tables.sets) { return }
  }
}

// For each suit but the last, what the suits after it cost together.
type LaterSuits<T: Cost, n> { keeping: Shelf<T, n>, discarding: Shelf<T, n> }

inline fn LaterSuits.new() -> LaterSuits<T, n> {
  LaterSuits { keeping: Shelf<T, n>.new(), discarding: Shelf<T, n>.new() }
}

inline fn LaterSuits.after(self, suit: Suit) -> Endings<T, n> {
  Endings { keeping: @keeping.get(suit), discarding: @discarding.get(suit) }
}

// What all the suits cost together. It fills in `later` on the way.
inline fn join_suits<T: Cost, n, m>(
  block: Block<T, n>,
  edit later: LaterSuits<T, m>,
) -> Endings<T, n> {
  var naturals = block.suit_endings(block.last_suit)
  for suit in reverse 0..block.last_suit {
    later.keeping.put(suit, naturals.keeping)
    later.discarding.put(suit, naturals.discarding)
    naturals = naturals.joined(block.suit_endings(suit))
  }

  naturals
}

// A wild card that's drawn is either left over, or is one more for the groups to use.
inline fn score_wild_draw<T: Cost, n>(
  naturals: Endings<T, n>,
  unused: Endings<T, n>,
  capacity: Int,
  edit scores: Scores<T>,
) {
  scores.beside_card = min(scores.beside_card, least_of(naturals.total(unused, capacity)))
  scores.using_wild = min(scores.using_wild, least_of(naturals.total(unused, capacity + 1)))
}

// Scores the draws that join a lane's sets.
inline fn score_set_draws<T: Cost, capacity, n>(
  block: Block<T, n>,
  naturals: Endings<T, n>,
  ending: Ending,
  current: T,
  edit rows: SuitRows<T>,
) {
  block.combinations.each_with_draw(block.tables.sets, drawn => {
    unused = as_suit(block.spare.costs<capacity + 1>(drawn.fewest_wilds, drawn.most_wilds), ending)
    totals = naturals.total(unused, capacity)
    helpful = below(totals, current) & block.combinations.in_use
    allow_sets(edit rows, drawn, totals, helpful, block.last_suit + 1)
  })
}

const suit_bits: [u8; lookup_size] = [1, 2, 4, 8, 16, 32, 64, 128, 0, 0, 0, 0, 0, 0, 0, 0]

// Takes account of some lanes in which the card that's drawn joins one rank's sets.
inline fn allow_sets<T: Cost>(
  edit rows: SuitRows<T>,
  drawn: WithDraw,
  totals: Lanes<T>,
  helpful: u32,
  suit_count: Int,
) {
  if helpful == 0 { return }
  var by_suit = [T.top(); lookup_size], left = helpful
  while left != 0 {
    lane = masks.first_set_bit(left)
    left &= left - 1
    (allowed, penalty) = (drawn.suits[lane], totals[lane])
    for suit in 0..lookup_size {
      by_suit[suit] =
        min(by_suit[suit], if (allowed & suit_bits[suit]) != 0 { penalty } else { T.top() })
    }
  }

  for suit in 0..suit_count {
    rows[suit][drawn.rank] = min(rows[suit][drawn.rank], by_suit[suit])
  }
}

// Scores the draws that a suit's own table knows about, for each suit in turn.
inline fn score_suit_draws<T: Cost, n, m>(
  block: Block<T, n>,
  later: LaterSuits<T, m>,
  ending: Ending,
  current: T,
  edit extra: ExtraRows<T>,
  edit rows: SuitRows<T>,
) {
  // In many blocks, every lane needs the drawn card for its sets.
  if below(block.combinations.fewest_wilds, u8(block.wilds + 1)) == 0 { return }

  var earlier = as_suit(block.spare_costs<m>(), ending)
  for suit in 0..=block.last_suit {
    var rest = earlier
    if suit < block.last_suit {
      rest = earlier.joined(later.after(suit))
      earlier = earlier.joined(block.suit_endings(suit))
    }

    score_suit(block, suit, rest, current, edit extra, edit rows)
  }
}

// Lowers one suit's row of scores, a vector at a time, given what all the other cards cost.
inline fn score_suit<T: Cost, n, m>(
  block: Block<T, n>,
  suit: Suit,
  rest: Endings<T, m>,
  current: T,
  edit extra: ExtraRows<T>,
  edit rows: SuitRows<T>,
) {
  // A lane is only worth looking at if its other suits already cost less than the hand does.
  promising = below(rest.least(), current) & block.combinations.in_use
  table = block.tables.suits[suit]
  end = table.ends[block.wilds]
  size: RowSize = table.row_size
  var start = 0
  while start < size {
    var least = load(rows[suit][start..])
    each_lane(promising, lane => {
      entry = block.entry(suit, lane)
      place = Int(block.pool.places[entry])
      held_rows = if place < end {
        table.rows[2 * size * place + start..]
      } else {
        at = extra.find(entry) else extra.add(entry, table, block.holding(suit, lane), block.wilds)
        extra.rows[at + start..]
      }

      least = lowered(least, held_rows[..(2 * m - 1) * size + lane_count], size, rest, lane)
    })

    store(edit rows[suit][start..], least)
    start += lane_count
  }
}

// The rows of the pool's entries whose holdings are too large for a table to have them, and where
// each entry's start.
type ExtraRows<T: Cost> { entries: List<(Int, Int)>, rows: List<T> }

fn ExtraRows.find(self, entry: Int) -> Int? { @entries.first_where(known => known.0 == entry)?.1 }

// Returns where the rows start.
fn ExtraRows.add(edit self, entry: Int, table: DrawRows<T>, holding: u64, wilds: Int) -> Int {
  size = 2 * table.row_size * (wilds + 1)
  start = @entries.size * size
  @entries.push((entry, start))
  @rows.grow_to(start + size + padding, T.top())
  table.fill_rows(holding, wilds, edit @rows[start..])
  start
}

// The unused wild cards, of which one can be the discard. A hand that keeps everything is scored
// as if it had already discarded, so that the rest of the search needn't know the ending.
inline fn as_suit<T: Cost, n>(kept: ByWilds<T, n>, ending: Ending) -> Endings<T, n> {
  var keeping = kept, discarding = kept
  if ending is :keep_all {
    for unused in 0..n { keeping[unused] = [T.top(); lane_count] }
  } else {
    discarding[0] = [T.top(); lane_count]
    for unused in 1..n { discarding[unused] = kept[unused - 1] }
  }

  Endings { keeping, discarding }
}

// Takes account of one lane, given the rows of its holding and the cost of its other cards.
inline fn lowered<T: Cost, n>(
  least: Lanes<T>,
  rows: [T],
  size: RowSize,
  rest: Endings<T, n>,
  lane: Int,
) -> Lanes<T> {
  require rows.size == (2 * n - 1) * size + lane_count

  var best = least
  for used in 0..n {
    (rest_keeping, rest_discarding) =
      (rest.keeping[n - 1 - used][lane], rest.discarding[n - 1 - used][lane])
    for at in 0..lane_count {
      (keeping, discarding) = (rows[2 * used * size + at], rows[(2 * used + 1) * size + at])
      best[at] = min(best[at], min(keeping.plus(rest_discarding), discarding.plus(rest_keeping)))
    }
  }

  best
}
