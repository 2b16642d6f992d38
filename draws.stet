// The fast way to a hand's useful draws, which scores all of them in one pass over its sets.
//
// A drawn card is wild, or it joins a choice of sets that spans suits, or else just one suit's
// table knows what it does.
import arrays
import masks
import ./cards { Card, Cards, max_suits, wild_word }
import ./combinations { Block, Combinations, Tables, chosen, pool_size, wild_costs, wild_penalties }
import ./cost { Cost, Ending }
import ./draw_rows { DrawRows, Place, padding }
import ./fields
import ./lanes {
  ByWilds, Endings, Lanes, below, lane_count, least_of, lesser, load, look_up, lookup_size, store,
}
import ./rules { Rulebook }

// A card that would help, how many of its copies aren't visible, and the penalty that it leads to.
pub data Draw { card: Card, unseen: Int, penalty: Int }

// What the search has found so far.
data Scores<T> {
  // The hand's penalty before the draw.
  current: T,
  // The penalty of the rest of the hand, if the card that's drawn is left over.
  beside_card: T,
  // The penalty if the card that's drawn is wild, and isn't left over.
  using_wild: T,
  // The least of each suit's rows, with the cost of the other suits added.
  rows: [[T; 2 * lane_count]; max_suits],
}

// Returns none if the hand is too much for the tables or for this search.
internal simd fn useful<T: Cost>(
  book: Rulebook,
  tables: Tables<T>,
  hand: Cards,
  unseen: Cards,
  ending: Ending,
) -> List<Draw>? {
  tested claim if result is some(draws) {
    every draw in draws { draw.unseen == unseen.count(draw.card) and draw.unseen > 0 }
  }

  var scores = Scores {
    current: T.top(),
    beside_card: T.top(),
    using_wild: T.top(),
    rows: [[T.top(); 2 * lane_count]; max_suits],
  }

  match hand.wild_count() {
    0 if unseen.words[wild_word] == 0 => score<T, 0, 1>(book, tables, hand, ending, edit scores)
    0 => score<T, 0, 2>(book, tables, hand, ending, edit scores)
    1 => score<T, 1, 3>(book, tables, hand, ending, edit scores)
    2 => score<T, 2, 4>(book, tables, hand, ending, edit scores)
    3 => score<T, 3, 5>(book, tables, hand, ending, edit scores)
    4 => score<T, 4, 6>(book, tables, hand, ending, edit scores)
    else => {}
  }

  if scores.current == T.top() { return none }
  best_first(book, unseen, by_card(book, tables, scores, unseen), scores.current)
}

// Leaves the scores at the top if it declines the hand. It works out the costs of fewer than n wild
// cards, so it only scores the draw of one if n is wilds + 2.
simd fn score<T: Cost, wilds, n>(
  book: Rulebook,
  tables: Tables<T>,
  hand: Cards,
  ending: Ending,
  edit scores: Scores<T>,
) {
  var combinations = Combinations<T, n, 2>.new(), places = [Place(0); pool_size]
  is_ready = combinations.prepare(book, tables, hand, wilds + 1, (at, table, holding) => {
    places[at] = table.place(holding)
  })

  if not is_ready { return }
  penalties = wild_penalties<T, wilds>(book, hand.words[wild_word])
  suit_count = book.suit_count

  var spare = SpareRows<T> { rows: [], entries: [] }
  var others = [Endings<T, wilds + 1>.never(); max_suits]
  for index in 0..combinations.block_count() {
    block = combinations.block(tables, index)
    var naturals = combinations.suit_endings(block, suit_count - 1)
    for suit in reverse 0..suit_count - 1 {
      others[suit] = naturals.up_to<wilds + 1>()
      naturals = naturals.joined(combinations.suit_endings(block, suit))
    }

    kept = wild_costs<T, n>(penalties, block.fewest_wilds, block.most_wilds)
    unused = as_suit(kept, ending)
    scores.current = min(scores.current, least_of(lanes.total(naturals.keeping, kept, wilds)))
    if n > wilds + 1 {
      scores.beside_card = min(scores.beside_card, least_of(naturals.total(unused, wilds)))
      scores.using_wild = min(scores.using_wild, least_of(naturals.total(unused, n - 1)))
    }

    in_use = combinations.lanes_in_use(index)

    // The card that's drawn joins one rank's sets, and changes how many wild cards they hold.
    combinations.each_choice(index, (set_rank, choices) => {
      chunks = tables.sets.chunks[set_rank.first_chunk..]
      var fewest = chosen(chunks, set_rank, choices, chunk => chunk.fewest_with_draw)
      var most = chosen(chunks, set_rank, choices, chunk => chunk.most_with_draw)
      old_fewest = chosen(chunks, set_rank, choices, chunk => chunk.fewest_wilds)
      old_most = chosen(chunks, set_rank, choices, chunk => chunk.most_wilds)
      suits = chosen(chunks, set_rank, choices, chunk => chunk.drawn_suits)
      for lane in 0..lane_count {
        fewest[lane] +%= block.fewest_wilds[lane] -% old_fewest[lane]
        most[lane] +%= block.most_wilds[lane] -% old_most[lane]
      }

      totals =
        naturals.total(as_suit(wild_costs<T, wilds + 1>(penalties, fewest, most), ending), wilds)
      var left = below(totals, scores.current) & in_use
      if left != 0 {
        var by_suit = [T.top(); lookup_size]
        while left != 0 {
          lane = masks.first_set_bit(left)
          left &= left - 1
          (allowed, penalty) = (suits[lane], totals[lane])
          for suit in 0..lookup_size {
            by_suit[suit] =
              min(by_suit[suit], if (allowed & suit_bits[suit]) != 0 { penalty } else { T.top() })
          }
        }

        for suit in 0..suit_count {
          scores.rows[suit][set_rank.rank] = min(scores.rows[suit][set_rank.rank], by_suit[suit])
        }
      }
    })

    var earlier = unused.up_to<wilds + 1>()
    for suit, table in tables.suits {
      var rest = earlier
      if suit < suit_count - 1 {
        rest = earlier.joined(others[suit])
        earlier = earlier.joined(combinations.suit_endings(block, suit))
      }

      // A lane is only worth looking at if its other suits already cost less than the hand does.
      promising = below(rest.least(), scores.current) & in_use
      row_size: Int = table.row_size
      for start in 0..row_size by lane_count {
        var least = load(scores.rows[suit][start..]), left = promising
        while left != 0 {
          lane = masks.first_set_bit(left)
          left &= left - 1
          holding = block.holdings[suit][lane]
          entry = Int(combinations.starts[suit]) + holding
          place = places[entry]
          if place < table.ends[wilds] {
            least = lowered(least, table.rows[2 * row_size * place + start..], row_size, rest, lane)
          } else {
            at = spare.entries.find(u8(entry))
              else spare.add(table, u8(entry), combinations.holding(hand, suit, holding), wilds)
            least = lowered(
              least,
              spare.rows[2 * row_size * (wilds + 1) * at + start..],
              row_size,
              rest,
              lane,
            )
          }
        }

        store(edit scores.rows[suit][start..], least)
      }
    }
  }
}

const suit_bits: [u8; lookup_size] = [1, 2, 4, 8, 16, 32, 64, 128, 0, 0, 0, 0, 0, 0, 0, 0]

// The rows of the pool's entries whose holdings are too large for a table to have them.
type SpareRows<T: Cost> { entries: List<u8>, rows: List<T> }

fn SpareRows.add(edit self, table: DrawRows<T>, entry: u8, holding: u64, wilds: Int) -> Int {
  size = 2 * table.row_size * (wilds + 1)
  at = @entries.size
  @entries.push(entry)
  @rows.grow_to((at + 1) * size + padding, T.top())
  table.work_out(holding, wilds, edit @rows[at * size..])
  at
}

// The unused wild cards, of which one can be the discard. A hand that keeps everything is scored
// as if it had already discarded, so that the rest of the search needn't know the ending.
inline fn as_suit<T: Cost, n>(kept: ByWilds<T, n>, ending: Ending) -> Endings<T, n> {
  var suit = Endings<T, n>.never()
  if ending is :keep_all {
    suit.discarding = kept
  } else {
    suit.keeping = kept
    for unused in 1..n { suit.discarding[unused] = kept[unused - 1] }
  }

  suit
}

// Takes account of one lane, given the rows of its holding and the cost of its other cards.
inline fn lowered<T: Cost, n>(
  least: Lanes<T>,
  rows: [T],
  row_size: Int,
  rest: Endings<T, n>,
  lane: Int,
) -> Lanes<T> {
  var best = least
  for used in 0..n {
    (keeping, discarding) =
      (load(rows[2 * used * row_size..]), load(rows[(2 * used + 1) * row_size..]))
    (rest_keeping, rest_discarding) =
      (rest.keeping[n - 1 - used][lane], rest.discarding[n - 1 - used][lane])
    for at in 0..lane_count {
      best[at] =
        min(best[at], min(keeping[at].plus(rest_discarding), discarding[at].plus(rest_keeping)))
    }
  }

  best
}

// The penalty after drawing each card, indexed like `Rulebook.cards`. It's the top for a card
// that's all visible.
type ByCard<T> = [T; 256]

inline fn by_card<T: Cost>(
  book: Rulebook,
  tables: Tables<T>,
  scores: Scores<T>,
  unseen: Cards,
) -> ByCard<T> {
  rank_count = book.rank_count

  // A card can't make a set with its own suit's cards this way, so it may need the second best.
  var first = [T.top(); lane_count], second = [T.top(); lane_count]
  has_sets = tables.suits[0].row_size > rank_count
  if has_sets {
    for suit in 0..book.suit_count {
      in_set = load(scores.rows[suit][rank_count..])
      for rank in 0..lane_count {
        second[rank] = min(second[rank], max(first[rank], in_set[rank]))
        first[rank] = min(first[rank], in_set[rank])
      }
    }
  }

  var penalties = [T.top(); 256]
  for suit in 0..book.suit_count {
    var least = load(scores.rows[suit])
    in_set = load(scores.rows[suit][rank_count..])
    for rank in 0..lane_count {
      least[rank] =
        min(least[rank], if in_set[rank] == first[rank] { second[rank] } else { first[rank] })
    }

    store(edit penalties[suit * rank_count..], only_unseen(least, unseen.words[suit]))
  }

  var least = tables.wild_penalties
  for kind in 0..lane_count {
    least[kind] = min(least[kind].plus(scores.beside_card), scores.using_wild)
  }

  store(edit penalties[book.suit_count * rank_count..], only_unseen(least, unseen.words[wild_word]))
  penalties
}

// Which byte of a word has each field's lowest bit, and which bit of that byte it is.
const field_bytes: Lanes<u8> = arrays.filled_by(field => u8(3 * field / 8))

const field_bits: Lanes<u8> =
  arrays.filled_by(field => if field < fields.per_word { u8(1) << (3 * field % 8) } else { 0 })

// Sets each field's penalty to the top if the word has no count there.
inline fn only_unseen<T: Cost>(penalties: Lanes<T>, unseen: u64) -> Lanes<T> {
  bytes = fields.present(unseen).le_bytes()
  var kept = penalties
  for field in 0..lane_count {
    is_unseen = (bytes[Int(field_bytes[field] & 7)] & field_bits[field]) != 0
    kept[field] = if is_unseen { penalties[field] } else { T.top() }
  }

  kept
}

// Lists the draws that cost less than the hand does now. A draw's position is the number of those
// that go before it, which vectors can count without a branch.
inline fn best_first<T: Cost>(
  book: Rulebook,
  unseen: Cards,
  penalties: ByCard<T>,
  current: T,
) -> List<Draw> {
  var order = [u8(0); 192], count = 0
  groups = book.cards.size.ceil_div(64)
  for group in 0..groups {
    var left = masks.bitmask_x64(at => penalties[64 * group + at] < current)
    count += left.count_ones()
    while left != 0 {
      bit = masks.first_set_bit(left)
      penalty = penalties[64 * group + bit]
      earlier = (left - 1) & ~left
      left &= left - 1
      var position = 0
      for other in 0..groups {
        ties_before = if other < group { ~u64(0) } else if other == group { earlier } else { 0 }
        cheaper = masks.bitmask_x64(at => penalties[64 * other + at] < penalty)
        ties = masks.bitmask_x64(at => penalties[64 * other + at] == penalty)
        position += (cheaper | (ties & ties_before)).count_ones()
      }

      order[position] = u8(64 * group + bit)
    }
  }

  var draws = List<Draw>()
  draws.reserve(count)
  for number in order[..count] {
    card = book.cards[number]
    copies = unseen.count(card)
    if copies > 0 {
      draws.push(Draw { card, unseen: copies, penalty: penalties[number].penalty() })
    }
  }

  draws
}
