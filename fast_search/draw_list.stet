// Turns the scores of a hand's draws into a list of the useful ones.
import masks
import ../cards { Card, Cards, max_suits, wild_word }
import ../fields
import ../rules/rulebook { Rulebook }
import ../tables/cost { Cost }
import ../tables/tables { Tables }
import ../turn { Draw }
import ./lanes { Lanes, lane_count, lesser, load, store }
import ./sorting_network { Keys, network_size, sorted }

// A row of costs for each suit, as draw_rows lays them out.
pub type SuitRows<T> = [[T; 2 * lane_count]; max_suits]

// What the search for draws has found.
pub data Scores<T: Cost> {
  // The hand's penalty before the draw.
  current: T,
  // The penalty of the rest of the hand, if the card that's drawn is left over.
  beside_card: T,
  // The penalty if the card that's drawn is wild, and isn't left over.
  using_wild: T,
  // The least of each suit's rows, with the cost of the other suits added.
  rows: SuitRows<T>,
}

pub inline fn Scores.new() -> Scores<T> {
  Scores {
    current: T.top(),
    beside_card: T.top(),
    using_wild: T.top(),
    rows: [[T.top(); 2 * lane_count]; max_suits],
  }
}

// The penalty after drawing each card, indexed like `Rulebook.cards`. It's the top for a card
// that's all visible.
type ByCard<T> = [T; 256]

simd fn Scores.by_card(self, book: Rulebook, tables: Tables<T>, unseen: Cards) -> ByCard<T> {
  rank_count = book.rank_count

  // The least for each rank, if the card that's drawn makes a set with one suit's cards.
  var best_set = [T.top(); lane_count]
  has_sets = tables.suits[0].row_size > rank_count
  if has_sets {
    for suit in 0..book.suit_count { best_set = lesser(best_set, load(@rows[suit][rank_count..])) }
  }

  var penalties = [T.top(); 256]
  for suit in 0..book.suit_count {
    // That set is only for a card of another suit. A card of the same suit needs no second best,
    // since the hand holds a copy of it. That copy is tried in each set, with the draw in its
    // place.
    var least = load(@rows[suit])
    own_set = load(@rows[suit][rank_count..])
    for rank in 0..lane_count {
      least[rank] =
        min(least[rank], if own_set[rank] == best_set[rank] { T.top() } else { best_set[rank] })
    }

    store(edit penalties[suit * rank_count..], only_unseen(least, unseen.words[suit]))
  }

  var least = tables.wild_penalties
  for kind in 0..lane_count {
    least[kind] = min(least[kind].plus(@beside_card), @using_wild)
  }

  store(edit penalties[book.suit_count * rank_count..], only_unseen(least, unseen.words[wild_word]))
  penalties
}

// Which byte of a word has each field's lowest bit, and which bit of that byte it is.
const field_bytes = for_each_field(field => u8(3 * field / 8))
const field_bits = for_each_field(field => u8(1) << (3 * field % 8))

fn for_each_field(item: fn(fields.Index) -> u8) -> Lanes<u8> {
  var items = [u8(0); lane_count]
  for field in 0..fields.per_word { items[field] = item(field) }
  items
}

// Sets each field's penalty to the top if the word has no count there.
inline fn only_unseen<T: Cost>(penalties: Lanes<T>, unseen: u64) -> Lanes<T> {
  bytes = fields.present(unseen).le_bytes()
  var kept = penalties
  for field in 0..lane_count {
    is_unseen = (bytes[Int(field_bytes[field] & 7)] & field_bits[field]) != 0
    kept[field] = if is_unseen { penalties[field] } else { T.top() }
  }

  kept
}

// Lists the draws that cost less than the hand does now.
internal simd fn Scores.best_first(
  self,
  book: Rulebook,
  tables: Tables<T>,
  unseen: Cards,
) -> List<Draw> {
  claim every draw in result { draw.unseen == unseen.count(draw.card) and draw.unseen > 0 }

  penalties = @by_card(book, tables, unseen)
  var draws = List<Draw>()
  if book.cards.size > network_size or @current.penalty() >= 1 << (16 - number_bits) {
    for number, card in book.cards {
      if penalties[number] < @current {
        add_draw(edit draws, card, unseen, penalties[number].penalty())
      }
    }

    draws.sort_by(draw => draw.penalty)
    return draws
  }

  var keys = [u16(0); network_size]
  count = sort_keys(edit keys, penalties, @current)
  draws.reserve(count)
  for key in keys[..count] {
    add_draw(edit draws, book.cards[key % network_size], unseen, key >> number_bits)
  }

  draws
}

inline fn add_draw(edit draws: List<Draw>, card: Card, unseen: Cards, penalty: Int) {
  copies = unseen.count(card)
  if copies > 0 { draws.push(Draw { card, unseen: copies, penalty }) }
}

// A key has a card's penalty, and then its number in these low bits.
const number_bits = 6

// Returns how many keys cost less than the limit, which has to fit in a key.
simd fn sort_keys<T: Cost>(edit keys: Keys, penalties: ByCard<T>, limit: T) -> Int {
  var unsorted = [u16(0); network_size]
  for number in 0..network_size {
    penalty = u16.wrap(min(penalties[number], limit).penalty())
    unsorted[number] = (penalty <<% number_bits) | u16(number)
  }

  keys = sorted(unsorted)
  masks.bitmask_x64(number => penalties[number] < limit).count_ones()
}
