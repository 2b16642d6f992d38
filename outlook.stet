// Scores every draw of a natural card in one pass over a hand's sets, which is several times faster
// than a search for each.
//
// Either the drawn card is in a set that spans suits, or only its own suit's table sees it.
import ./cards { Card, Cards, Rank, max_suits }
import ./fields
import ./picks
import ./rules { Rulebook }
import ./set_search { SetSearch, Spare, Tables }
import ./suit_table { Cost, Costs, Ending, max_wilds, unreachable }

// More than for one search, since declining here costs a search for each card.
const max_set_cards = 20

pub type Outlook {
  // The draws that were scored.
  covered: Cards = Cards(),
  penalties: [[Cost; fields.per_word]; max_suits] = [[unreachable; fields.per_word]; max_suits],
}

// Scores as many of the unseen cards as the tables reach, which may be none.
internal fn Outlook.new(
  book: Rulebook,
  tables: Tables,
  hand: Cards,
  unseen: Cards,
  ending: Ending,
) -> Outlook {
  var outlook = Outlook {}
  search = SetSearch.start(book, tables, hand, ending, max_set_cards) else return outlook

  var ranks: u64 = 0
  for suit, table in tables {
    if fields.total(hand.words[suit]) < table.max_cards {
      outlook.covered.words[suit] = fields.present(unseen.words[suit])
      ranks |= outlook.covered.words[suit]
    }
  }

  spare = Spare { wilds: hand.wild_count(), room: 0 }
  _ = search.explore(hand, spare, 0, (rest, left) => {
    outlook.try_in_suits(search, rest, left)
    true
  })

  if book.set_suits is not :same {
    for rank in fields.indexes(ranks) { outlook.try_in_sets(book, search, hand, spare, rank) }
  }

  outlook
}

// The least penalty after drawing this card, if it was scored.
pub fn Outlook.after_draw(self, card: Card) -> Int? {
  if card is :natural(suit, rank) and @covered.count(card) > 0 {
    Int(@penalties[suit][rank])
  } else {
    none
  }
}

// A literal number of wild cards lets the compiler unroll the loops over them.
fn Outlook.try_in_suits(edit self, search: SetSearch, hand: Cards, spare: Spare) {
  match spare.wilds {
    0 => @look_up_draws(search, hand, 0, spare.room)
    1 => @look_up_draws(search, hand, 1, spare.room)
    2 => @look_up_draws(search, hand, 2, spare.room)
    else => @look_up_draws(search, hand, max_wilds, spare.room)
  }
}

// Joins the other suits once for each suit, so that a draw takes one lookup.
inline fn Outlook.look_up_draws(edit self, search: SetSearch, hand: Cards, wilds: Int, room: Int) {
  tables = search.tables
  var later = [search.wild_costs(wilds, room); max_suits]
  for suit in reverse 1..tables.size {
    later[suit - 1] = later[suit].joined(tables[suit].costs(hand.words[suit]), wilds)
  }

  var earlier = Costs.of_nothing()
  for suit, table in tables {
    holding = hand.words[suit]
    others = earlier.joined(later[suit], wilds)
    for rank in fields.indexes(@covered.words[suit]) {
      penalty = others.total_with(table.costs(holding + fields.unit(rank)), wilds, search.ending)
      @penalties[suit][rank] = min(@penalties[suit][rank], penalty)
    }

    earlier = earlier.joined(table.costs(holding), wilds)
  }
}

// Tries each set of this rank that's one natural card short. The rest of the hand costs the same
// whichever suit completes it.
fn Outlook.try_in_sets(
  edit self,
  book: Rulebook,
  search: SetSearch,
  hand: Cards,
  spare: Spare,
  rank: Rank,
) {
  picks.each_set(
    book.sets.less_one_natural(),
    book.set_suits,
    hand.column(rank),
    spare.wilds,
    pick => {
      rest = hand.without_naturals(Cards.of_column(rank, pick.naturals))
      penalty = Cost(search.least(rest, spare.after(pick)))
      for suit in 0..book.suit_count {
        if book.set_suits is :mixed or fields.get(pick.naturals, suit) == 0 {
          @penalties[suit][rank] = min(@penalties[suit][rank], penalty)
        }
      }
    },
  )
}
