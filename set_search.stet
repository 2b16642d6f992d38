// The fast way to a hand's least penalty: try each choice of the sets that span suits, and look up
// what's left of each suit in its table.
import ./cards { Cards, wild_word }
import ./fields
import ./groups { costliest_wilds }
import ./picks { Pick }
import ./rules { Rulebook }
import ./stranded
import ./suit_table { Cost, Costs, Ending, SuitTable, max_wilds, unreachable }

// The choices of sets multiply, so this search declines a hand with more cards than this that could
// be in one.
const max_set_cards = 9

// A table for each suit. Suits that are alike share one.
pub type Tables = List<Frozen<SuitTable>>

internal fn make_tables(book: Rulebook, max_size: Size) -> Tables {
  var tables = Tables()
  for suit in 0..book.suit_count {
    twin = book.first_suit_like(suit)
    tables.push(if twin < suit { tables[twin] } else { Frozen.of(SuitTable(book, suit, max_size)) })
  }

  tables
}

// Returns none if the hand is too much for the tables or for this search.
internal fn least(book: Rulebook, tables: Tables, hand: Cards, ending: Ending) -> Int? {
  search = try SetSearch.start(book, tables, hand, ending, max_set_cards)
  search.least(hand, Spare { wilds: hand.wild_count(), room: 0 })
}

// One set that the hand could make from two or more suits.
data Choice { naturals: Cards, pick: Pick }

// Each set takes only the wild cards that it needs. `room` is how many more the sets could hold.
internal data Spare { wilds: Int, room: Int }

internal fn Spare.after(self, pick: Pick) -> Spare {
  Spare { wilds: @wilds - pick.fewest_wilds, room: @room + pick.most_wilds - pick.fewest_wilds }
}

internal type SetSearch {
  pub readonly tables: read Tables,
  pub readonly ending: Ending,
  choices: List<Choice>,
  wild_penalties: [Cost; max_wilds + 1],
}

// Returns none if the tables don't have the hand, or more than max_cards of it could be in sets.
internal inline fn SetSearch.start(
  book: Rulebook,
  tables: Tables,
  hand: Cards,
  ending: Ending,
  max_cards: Int,
) -> SetSearch? {
  wilds = hand.wild_count()
  if wilds > max_wilds { return none }
  for suit, table in tables {
    if fields.total(hand.words[suit]) > table.max_cards { return none }
  }

  ranks = set_ranks(book, hand, wilds)
  if ranks != 0 and cards_of_ranks(book, hand, ranks) > max_cards { return none }

  var choices = List<Choice>()
  for rank in fields.indexes(ranks) {
    picks.each_set(book.sets, book.set_suits, hand.column(rank), wilds, pick => {
      // A set in one suit is already in that suit's table.
      if fields.lowest(pick.naturals) != fields.highest(pick.naturals) {
        choices.push(Choice { naturals: Cards.of_column(rank, pick.naturals), pick })
      }
    })
  }

  SetSearch { tables, ending, choices, wild_penalties: wild_penalties(book, hand, wilds) }
}

// A mask that has every rank in which the hand could make a set from two or more suits.
fn set_ranks(book: Rulebook, hand: Cards, wilds: Int) -> u64 {
  if book.sets.max_naturals < 2 or book.set_suits is :same { return 0 }
  var in_one_suit: u64 = 0, in_two_suits: u64 = 0
  for word in hand.words[..book.suit_count] {
    held = fields.present(word)
    in_two_suits |= in_one_suit & held
    in_one_suit |= held
  }

  in_two_suits & stranded.may_be_in_sets(book, hand, wilds)
}

fn cards_of_ranks(book: Rulebook, hand: Cards, ranks: u64) -> Int {
  hand.words[..book.suit_count].sum(word => fields.total(word & (ranks * fields.max_count)))
}

// What it costs to be left with 0, 1, 2 or 3 of the hand's wild cards.
fn wild_penalties(book: Rulebook, hand: Cards, wilds: Int) -> [Cost; max_wilds + 1] {
  var penalties = [Cost(0); max_wilds + 1]
  for left in 1..=wilds {
    cheapest = hand.words[wild_word] - costliest_wilds(book, hand, wilds - left)
    penalties[left] = Cost(book.word_penalty(wild_word, cheapest))
  }

  penalties
}

internal fn SetSearch.least(self, hand: Cards, spare: Spare) -> Int {
  var best = unreachable
  _ = @explore(hand, spare, 0, (rest, left) => {
    best = min(best, @without_sets(rest, left))
    best > 0
  })

  best
}

// Visits what's left of the hand after each combination of the choices from `first` on, starting
// with none of them. It stops, and returns false, if `visit` returns false.
internal fn SetSearch.explore(
  self,
  hand: Cards,
  spare: Spare,
  first: Size,
  visit: fn(Cards, Spare) -> Bool,
) -> Bool {
  if not visit(hand, spare) { return false }
  for at in first..@choices.size {
    Choice { naturals, pick } = @choices[at]
    if pick.fewest_wilds > spare.wilds or not hand.has_naturals(naturals) { continue }

    // With duplicate cards, the same set can be made again.
    // allow(may-not-terminate): Each level has at least two cards fewer.
    if not @explore(hand.without_naturals(naturals), spare.after(pick), at, visit) { return false }
  }

  true
}

// A literal number of wild cards lets the compiler unroll the loops over them.
fn SetSearch.without_sets(self, hand: Cards, spare: Spare) -> Int {
  match spare.wilds {
    0 => @look_up(hand, 0, spare.room)
    1 => @look_up(hand, 1, spare.room)
    2 => @look_up(hand, 2, spare.room)
    else => @look_up(hand, max_wilds, spare.room)
  }
}

inline fn SetSearch.look_up(self, hand: Cards, wilds: Int, room: Int) -> Int {
  var costs = @wild_costs(wilds, room)
  for suit in 1..@tables.size {
    costs = costs.joined(@tables[suit].costs(hand.words[suit]), wilds)
  }

  costs.total_with(@tables[0].costs(hand.words[0]), wilds, @ending)
}

// The wild cards that no suit uses act as one more suit. They go into the sets while there's room,
// and one of them can be the discard.
internal inline fn SetSearch.wild_costs(self, wilds: Int, room: Int) -> Costs {
  var costs = Costs.of_nothing()
  for unused in 1..=wilds {
    costs.keeping[unused] = @wild_penalties[max(unused - room, 0)]
    costs.discarding[unused] = costs.keeping[unused - 1]
  }

  costs
}
