// Recovers the groups behind a hand's least penalty.
import ./cards { Card, Cards, Rank, Suit, wild_word }
import ./fields
import ./groups { Meld, find_meld }
import ./rules { Rulebook }
import ./search { Search }
import ./terms { cost }

pub type GroupKind = run(suit: Suit, first_rank: Rank) | set(rank: Rank)

// A run's cards go up from its first rank, with each wild card in the place that it fills. A set's
// are in order of suit, with its wild cards last.
pub data Group { kind: GroupKind, cards: List<Card> }

pub data Grouping { groups: List<Group>, leftover: Cards, penalty: Int }

// How many copies of a card the groups have between them.
internal spec fn copies_in(groups: [Group], card: Card) -> Int {
  groups.sum(group => group.cards.count(member => member == card))
}

internal fn best(edit search: Search, hand: Cards) -> Grouping {
  claim every card: Card {
    copies_in(result.groups, card) + result.leftover.count(card) == hand.count(card)
  }

  claim result.penalty == cost((old search.book).rules, result.leftover)

  book = search.book
  least = search.least(hand, :keep_all)
  groups = best_groups(edit search, hand, least)
  var leftover = hand
  for group in groups {
    for card in group.cards { leftover = leftover.without(card) }
  }

  penalty = book.cost(leftover)
  if penalty != least { panic("some grouping reaches the least penalty") }
  Grouping { groups, leftover, penalty }
}

// The searches keep no record of their choices. So this puts the lowest card in any group after
// which the penalty can still be reached, and leaves it over if there's none.
fn best_groups(edit search: Search, hand: Cards, penalty: Int) -> List<Group> {
  book = search.book
  var groups = List<Group>(), left = hand, target = penalty
  while left.lowest_natural() is some((suit, rank)) {
    found =
      find_meld(book, left, suit, rank, rest => search.least(rest, :keep_all, target + 1) == target)
    if found is some((meld, rest)) {
      groups.push(lay_out(book, meld))
      left = rest
    } else {
      target -= book.penalty(:natural(suit, rank))
      left = left.without(:natural(suit, rank))
    }
  }

  groups
}

fn lay_out(book: Rulebook, meld: Meld) -> Group {
  match meld {
    :run(suit, ranks, wilds) => lay_out_run(book, suit, ranks, wilds)
    :set(rank, suits, wilds) => {
      var cards = List<Card>()
      cards.reserve(fields.total(suits) + fields.total(wilds))
      for suit in fields.indexes(suits) {
        cards.grow_by(fields.get(suits, suit), :natural(suit, rank))
      }

      for kind in fields.indexes(wilds) { cards.grow_by(fields.get(wilds, kind), :wild(kind)) }
      Group { kind: :set(rank), cards }
    }
  }
}

// The wild cards that fill no gap go at the top, unless the suit ends too soon.
fn lay_out_run(book: Rulebook, suit: Suit, ranks: u64, wilds: u64) -> Group {
  size = fields.total(ranks) + fields.total(wilds)
  first_rank = min(fields.lowest(ranks), book.rank_count - size)
  var wilds_left = wilds, cards = List<Card>()
  cards.reserve(size)
  for rank in first_rank..first_rank + size {
    if fields.get(ranks, rank) == 1 {
      cards.push(:natural(suit, rank))
    } else {
      kind = fields.lowest(wilds_left)
      wilds_left -= fields.unit(kind)
      cards.push(:wild(kind))
    }
  }

  Group { kind: :run(suit, first_rank), cards }
}
