// The fast way to a hand's useful draws, which scores all of them in one pass over its sets.
//
// A drawn card is wild, or it joins a choice of sets that spans suits, or else just one suit's
// table knows what it does.
import masks
import ./cards { Cards, wild_word }
import ./combinations { Combinations, WithDraw, whole_hand }
import ./cost { Cost, Ending }
import ./draw_list { Draw, Scores, SuitRows }
import ./draw_rows { DrawRows, RowSize, padding }
import ./lanes {
  ByWilds, Endings, Lanes, Shelf, below, lane_count, least_of, load, lookup_size, store,
}
import ./pool { Pool }
import ./rules { Rulebook }
import ./spare_wilds { spare_wilds }
import ./suit_costs { max_wilds }
import ./tables { Tables }

// Returns none if the hand is too much for the tables or for this search.
internal simd fn useful<T: Cost>(
  book: Rulebook,
  tables: Tables<T>,
  hand: Cards,
  unseen: Cards,
  ending: Ending,
) -> List<Draw>? {
  claim if result is some(draws) {
    every draw in draws { draw.unseen == unseen.count(draw.card) and draw.unseen > 0 }
  }

  var scores = Scores<T>.new()
  score(book, tables, hand, unseen.words[wild_word] != 0, ending, edit scores)
  if scores.current == T.top() { return none }
  scores.best_first(book, tables, unseen)
}

inline fn score<T: Cost>(
  book: Rulebook,
  tables: Tables<T>,
  hand: Cards,
  may_draw_wild: Bool,
  ending: Ending,
  edit scores: Scores<T>,
) {
  wilds = hand.wild_count()
  match wilds {
    0 if T.is_narrow and not may_draw_wild =>
      search<T, 0, 1>(book, tables, hand, wilds, ending, edit scores)
    0 => search<T, 0, 2>(book, tables, hand, wilds, ending, edit scores)
    1 if T.is_narrow => search<T, 1, 3>(book, tables, hand, wilds, ending, edit scores)
    1..=2 => search<T, 2, 4>(book, tables, hand, wilds, ending, edit scores)
    3 if T.is_narrow => search<T, 3, 5>(book, tables, hand, wilds, ending, edit scores)
    _ if wilds < max_wilds =>
      search<T, max_wilds - 1, max_wilds + 1>(book, tables, hand, wilds, ending, edit scores)
    else => {}
  }
}

// Leaves the scores at the top if it declines the hand. It works out the costs of fewer than n wild
// cards, so it only scores the draw of one if n is capacity + 2.
simd fn search<T: Cost, capacity, n>(
  book: Rulebook,
  tables: Tables<T>,
  hand: Cards,
  wilds: Int,
  ending: Ending,
  edit scores: Scores<T>,
) {
  var combinations = Combinations(), pool = Pool<T, n, 2>.new()
  if not combinations.start(book, tables.sets, hand, wilds + 1, whole_hand) { return }
  spare = spare_wilds<T, capacity>(tables, hand.words[wild_word])
  wilds_after_draw = wilds + n - capacity - 1
  if not pool.fill(tables, hand, combinations.in_sets, wilds_after_draw, whole_hand) { return }
  last = book.suit_count - 1

  var extra = ExtraRows<T> { rows: [], entries: [] }
  var later_keeping = Shelf<T, capacity + 1>.new(), later_discarding = Shelf<T, capacity + 1>.new()
  loop {
    var naturals = pool.suit_endings(combinations, last)
    for suit in reverse 0..last {
      later_keeping.put(suit, naturals.keeping)
      later_discarding.put(suit, naturals.discarding)
      naturals = naturals.joined(pool.suit_endings(combinations, suit))
    }

    kept = spare.costs<n>(combinations.fewest_wilds, combinations.most_wilds)
    current = min(scores.current, least_of(lanes.total(naturals.keeping, kept, capacity)))
    scores.current = current
    if n > capacity + 1 {
      unused = as_suit(kept, ending)
      scores.beside_card = min(scores.beside_card, least_of(naturals.total(unused, capacity)))
      scores.using_wild = min(scores.using_wild, least_of(naturals.total(unused, n - 1)))
    }

    combinations.each_with_draw(tables.sets, drawn => {
      unused = as_suit(spare.costs<capacity + 1>(drawn.fewest_wilds, drawn.most_wilds), ending)
      totals = naturals.total(unused, capacity)
      allow_sets(
        edit scores.rows,
        drawn,
        totals,
        below(totals, current) & combinations.in_use,
        last + 1,
      )
    })

    // In many blocks, every lane needs the drawn card for its sets.
    if below(combinations.fewest_wilds, u8(wilds + 1)) != 0 {
      var earlier = as_suit(
        spare.costs<capacity + 1>(combinations.fewest_wilds, combinations.most_wilds),
        ending,
      )
      for suit in 0..=last {
        var rest = earlier
        if suit < last {
          later = Endings {
            keeping: later_keeping.get(suit),
            discarding: later_discarding.get(suit),
          }

          rest = earlier.joined(later)
          earlier = earlier.joined(pool.suit_endings(combinations, suit))
        }

        // A lane is only worth looking at if its other suits already cost less than the hand does.
        promising = below(rest.least(), current) & combinations.in_use
        table = tables.suits[suit]
        end = table.ends[wilds]
        size: RowSize = table.row_size
        var start = 0
        while start < size {
          var least = load(scores.rows[suit][start..]), left = promising
          while left != 0 {
            lane = masks.first_set_bit(left)
            left &= left - 1
            entry = pool.entry(combinations, suit, lane)
            place = Int(pool.places[entry])
            rows = if place < end {
              table.rows[2 * size * place + start..]
            } else {
              at = extra.find(entry)
                else extra.add(entry, table, combinations.holding(hand, suit, lane), wilds)
              extra.rows[at + start..]
            }

            least = lowered(least, rows[..(2 * capacity + 1) * size + lane_count], size, rest, lane)
          }

          store(edit scores.rows[suit][start..], least)
          start += lane_count
        }
      }
    }

    if not combinations.advance(book, tables.sets) { return }
  }
}

const suit_bits: [u8; lookup_size] = [1, 2, 4, 8, 16, 32, 64, 128, 0, 0, 0, 0, 0, 0, 0, 0]

// Takes account of some lanes in which the card that's drawn joins one rank's sets.
inline fn allow_sets<T: Cost>(
  edit rows: SuitRows<T>,
  drawn: WithDraw,
  totals: Lanes<T>,
  helpful: u32,
  suit_count: Int,
) {
  if helpful == 0 { return }
  var by_suit = [T.top(); lookup_size], left = helpful
  while left != 0 {
    lane = masks.first_set_bit(left)
    left &= left - 1
    (allowed, penalty) = (drawn.suits[lane], totals[lane])
    for suit in 0..lookup_size {
      by_suit[suit] =
        min(by_suit[suit], if (allowed & suit_bits[suit]) != 0 { penalty } else { T.top() })
    }
  }

  for suit in 0..suit_count {
    rows[suit][drawn.rank] = min(rows[suit][drawn.rank], by_suit[suit])
  }
}

// The rows of the pool's entries whose holdings are too large for a table to have them, and where
// each entry's start.
type ExtraRows<T: Cost> { entries: List<(Int, Int)>, rows: List<T> }

fn ExtraRows.find(self, entry: Int) -> Int? { @entries.first_where(known => known.0 == entry)?.1 }

// Returns where the rows start.
fn ExtraRows.add(edit self, entry: Int, table: DrawRows<T>, holding: u64, wilds: Int) -> Int {
  size = 2 * table.row_size * (wilds + 1)
  start = @entries.size * size
  @entries.push((entry, start))
  @rows.grow_to(start + size + padding, T.top())
  table.fill_rows(holding, wilds, edit @rows[start..])
  start
}

// The unused wild cards, of which one can be the discard. A hand that keeps everything is scored
// as if it had already discarded, so that the rest of the search needn't know the ending.
inline fn as_suit<T: Cost, n>(kept: ByWilds<T, n>, ending: Ending) -> Endings<T, n> {
  var keeping = kept, discarding = kept
  if ending is :keep_all {
    for unused in 0..n { keeping[unused] = [T.top(); lane_count] }
  } else {
    discarding[0] = [T.top(); lane_count]
    for unused in 1..n { discarding[unused] = kept[unused - 1] }
  }

  Endings { keeping, discarding }
}

// Takes account of one lane, given the rows of its holding and the cost of its other cards.
inline fn lowered<T: Cost, n>(
  least: Lanes<T>,
  rows: [T],
  size: RowSize,
  rest: Endings<T, n>,
  lane: Int,
) -> Lanes<T> {
  require rows.size == (2 * n - 1) * size + lane_count

  var best = least
  for used in 0..n {
    (rest_keeping, rest_discarding) =
      (rest.keeping[n - 1 - used][lane], rest.discarding[n - 1 - used][lane])
    for at in 0..lane_count {
      (keeping, discarding) = (rows[2 * used * size + at], rows[(2 * used + 1) * size + at])
      best[at] = min(best[at], min(keeping.plus(rest_discarding), discarding.plus(rest_keeping)))
    }
  }

  best
}
