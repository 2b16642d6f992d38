// The fast way to a hand's least penalty: try each choice of the sets that span suits, and look up
// what's left of each suit in its table.
import ./cards { Cards, Rank, Suit, wild_word }
import ./fields
import ./groups { costliest_wilds }
import ./picks
import ./rules { Rulebook }
import ./suit_table { Costs, SuitTable, max_wilds, unreachable }

// The choices of sets multiply, so this search declines a hand with more cards than this that could
// be in one.
const max_set_cards = 12

// Whether a hand is scored as it is, or after its best discard.
pub type Ending = keep_all | discard_one

// A table for each suit. Suits that are alike share one.
pub type Tables = List<Frozen<SuitTable>>

internal fn make_tables(book: Rulebook, max_size: Size) -> Tables {
  var tables = Tables()
  for suit in 0..book.suit_count {
    twin = first_alike(book, suit)
    tables.push(if twin < suit { tables[twin] } else { Frozen.of(SuitTable(book, suit, max_size)) })
  }

  tables
}

fn first_alike(book: Rulebook, suit: Suit) -> Suit {
  for other in 0..suit {
    has_same_cards = book.deck.words[other] == book.deck.words[suit]
    if has_same_cards and book.penalties[other] == book.penalties[suit] { return other }
  }

  suit
}

// Returns none if the hand is too much for the tables or for this search.
internal fn least(book: Rulebook, tables: Tables, hand: Cards, ending: Ending) -> Int? {
  wilds = hand.wild_count()
  if wilds > max_wilds { return none }
  for suit, table in tables {
    if not table.has(hand.words[suit]) { return none }
  }

  ranks = set_ranks(book, hand, wilds)
  if ranks != 0 and cards_of_ranks(book, hand, ranks) > max_set_cards { return none }

  var search = SetSearch { book, tables, ending, wild_penalties: wild_penalties(book, hand, wilds) }
  search.explore(hand, Spare { wilds, room: 0 }, ranks, 0)
  search.best
}

// A mask that has every rank in which the hand could make a set from two or more suits.
fn set_ranks(book: Rulebook, hand: Cards, wilds: Int) -> u64 {
  if book.sets.max_naturals < 2 or book.set_suits is :same { return 0 }
  var counts: u64 = 0, in_one_suit: u64 = 0, in_two_suits: u64 = 0
  for word in hand.words[..book.suit_count] {
    held = fields.present(word)
    in_two_suits |= in_one_suit & held
    in_one_suit |= held
    counts = fields.capped_sum(counts, if book.set_suits is :mixed { word } else { held })
  }

  in_two_suits & fields.at_least(counts, min(book.sets.naturals_needed(wilds), fields.max_count))
}

fn cards_of_ranks(book: Rulebook, hand: Cards, ranks: u64) -> Int {
  hand.words[..book.suit_count].sum(word => fields.total(word & (ranks * fields.max_count)))
}

// What it costs to be left with 0, 1, 2 or 3 of the hand's wild cards.
fn wild_penalties(book: Rulebook, hand: Cards, wilds: Int) -> [Int; max_wilds + 1] {
  var penalties = [0; max_wilds + 1]
  for left in 1..=wilds {
    cheapest = hand.words[wild_word] - costliest_wilds(book, hand, wilds - left)
    penalties[left] = book.word_penalty(wild_word, cheapest)
  }

  penalties
}

// Each set takes only the wild cards that it needs. `room` is how many more the sets could hold.
data Spare { wilds: Int, room: Int }

type SetSearch {
  book: read Rulebook,
  tables: read Tables,
  ending: Ending,
  wild_penalties: [Int; max_wilds + 1],
  best: Int = unreachable,
}

// Tries the hand with no more sets, and then with each further set. Sets are chosen in order of
// their first card, so the lowest of the ranks is only tried from first_suit on.
fn SetSearch.explore(edit self, hand: Cards, spare: Spare, ranks: u64, first_suit: Suit) {
  @best = min(@best, @without_sets(hand, spare))
  needed = max(@book.sets.naturals_needed(spare.wilds), 2)
  var ranks_left = ranks, skipped_suits = first_suit
  while ranks_left != 0 and @best > 0 {
    rank = fields.lowest(ranks_left)
    var column = fields.from(hand.column(rank), skipped_suits)
    while fields.total(column) >= needed {
      suit = fields.lowest(column)
      for pick in picks.sets(@book, column, spare.wilds) {
        if fields.highest(pick.naturals) == suit { continue }  // The suit's table covers this one.
        left = Spare {
          wilds: spare.wilds - pick.fewest_wilds,
          room: spare.room + pick.most_wilds - pick.fewest_wilds,
        }

        // allow(may-not-terminate): Each level has at least two cards fewer.
        @explore(hand.without_column(rank, pick.naturals), left, ranks_left, suit)
      }

      column = fields.after(column, suit)
    }

    ranks_left &= ranks_left - 1
    skipped_suits = 0
  }
}

// A literal number of wild cards lets the compiler unroll the loops over them.
fn SetSearch.without_sets(self, hand: Cards, spare: Spare) -> Int {
  match spare.wilds {
    0 => @look_up(hand, 0, spare.room)
    1 => @look_up(hand, 1, spare.room)
    2 => @look_up(hand, 2, spare.room)
    else => @look_up(hand, max_wilds, spare.room)
  }
}

inline fn SetSearch.look_up(self, hand: Cards, wilds: Int, room: Int) -> Int {
  var costs: Costs = @tables[0].costs(hand.words[0])
  for suit in 1..@tables.size {
    costs = costs.joined(@tables[suit].costs(hand.words[suit]), wilds)
  }

  var best = unreachable
  for used in 0..=wilds {
    left = max(wilds - used - room, 0)
    match @ending {
      :keep_all => best = min(best, costs.keeping[used] + @wild_penalties[left])
      :discard_one => {
        best = min(best, costs.discarding[used] + @wild_penalties[left])

        // The discard can also be one of the wild cards that these groups don't use.
        if used < wilds {
          best = min(best, costs.keeping[used] + @wild_penalties[max(left - 1, 0)])
        }
      }
    }
  }

  best
}
