// Recovers the groups behind a hand's least penalty.
import ./cards { Card, Cards, Rank, Suit }
import ./fields
import ./groups { Meld, copies_among, melds }
import ./joining { are_dealt, join_pieces, stay_apart }
import ./leftovers { add_leftovers, stay_full }
import ./partitions { floor_cannot_be_beaten }
import ./picks { length_of }
import ./rules { Rulebook, stays_in_deck }
import ./search { Search }
import ./terms {
  are_fully_joined, cannot_be_beaten, copies_in, cost, have_no_room, is_allowed, wilds_in,
}

pub type GroupKind = run(suit: Suit, first_rank: Rank) | set(rank: Rank)

// A run's cards go up from its first rank, with each wild card in the place that it fills. A set's
// are in order of suit, with its wild cards last.
pub data Group { kind: GroupKind, cards: List<Card> }

pub data Grouping { groups: List<Group>, leftover: Cards, penalty: Int }

internal fn best(edit search: Search, hand: Cards) -> Grouping {
  proved require search.book.has(hand)
  claim every group in result.groups { is_allowed((old search.book).rules, group) }
  claim are_fully_joined((old search.book).rules, result.groups)
  claim have_no_room((old search.book).rules, result.groups, result.leftover)
  claim every card: Card {
    copies_in(result.groups, card) + result.leftover.count(card) == hand.count(card)
  }

  claim result.penalty == cost((old search.book).rules, result.leftover)
  claim cannot_be_beaten((old search.book).rules, hand, result.penalty)

  book = search.book
  least = search.least(hand, :keep_all)
  proof floor_cannot_be_beaten(book, hand, least)
  var leftover = hand
  pieces = best_pieces(edit search, edit leftover, least)
  groups = whole_groups(book, pieces, edit leftover)
  penalty = book.cost(leftover)
  if penalty != least { panic("some grouping reaches the least penalty") }
  Grouping { groups, leftover, penalty }
}

fn whole_groups(book: Rulebook, pieces: [Meld], edit leftover: Cards) -> List<Group> {
  proved require are_dealt(book, pieces)
  proved require every card: Card {
    copies_among(pieces, card) + leftover.count(card) <= book.deck.count(card)
  }

  claim every group in result { is_allowed(book.rules, group) }
  claim every card: Card {
    copies_in(result, card) + leftover.count(card)
      == copies_among(pieces, card) + (old leftover).count(card)
  }

  claim are_fully_joined(book.rules, result) and have_no_room(book.rules, result, leftover)

  var joined = join_pieces(book, pieces)
  add_leftovers(book, edit joined, edit leftover)
  groups = joined.map(meld => lay_out(book, meld))
  proof stay_apart(book, joined, groups)
  proof stay_full(book, joined, groups, leftover)
  groups
}

// The searches keep no record of their choices. So this puts the lowest card in any group after
// which the penalty can still be reached, and leaves it over if there's none. The pieces' cards are
// taken out of the hand.
fn best_pieces(edit search: Search, edit hand: Cards, penalty: Int) -> List<Meld> {
  proved require search.book.has(hand)
  claim every piece in result { piece.is_allowed(old search.book) }
  claim every card: Card {
    copies_among(result, card) + hand.count(card) == (old hand).count(card)
  }

  book = search.book
  var pieces = List<Meld>(), left = hand, passed = Cards(), target = penalty
  while left.lowest_natural() is some((suit, rank)) {
    invariant book.has(left) and identical(search.book, book)

    // Each group is allowed, and is made of cards that no earlier group took.
    invariant every piece in pieces { piece.is_allowed(book) }
    invariant every card: Card {
      copies_among(pieces, card) + left.count(card) + passed.count(card) == hand.count(card)
    }

    if best_meld(edit search, left, suit, rank, target) is some((meld, rest)) {
      pieces.push(meld)
      left = rest
    } else {
      target -= book.penalty(:natural(suit, rank))
      left = left.without(:natural(suit, rank))
      passed = passed.with_card(:natural(suit, rank))
    }
  }

  hand = passed.plus(left)
  pieces
}

// A group for the hand's lowest card, if there's one that leaves the target within reach.
fn best_meld(
  edit search: Search,
  hand: Cards,
  suit: Suit,
  rank: Rank,
  target: Int,
) -> (Meld, Cards)? {
  proved require search.book.has(hand) and hand.starts_with(suit, rank)
  claim if result is some((meld, rest)) { meld.is_allowed(search.book) and meld.leaves(hand, rest) }

  book = search.book
  for (meld, rest) in melds(book, hand, suit, rank) {
    if search.least(rest, :keep_all, target + 1) == target { return (meld, rest) }
  }

  none
}

// Whether the cards are those of the meld.
internal spec fn shows(cards: [Card], meld: Meld) -> Bool {
  every card: Card {
    cards.count(member => member == card) == meld.count(card.word(), card.field())
  }
}

fn lay_out(book: Rulebook, meld: Meld) -> Group {
  proved require meld.is_allowed(book)
  claim is_allowed(book.rules, result) and shows(result.cards, meld)
  claim (result.kind is :set(_)) == (meld is :set(_, _, _))

  match meld {
    :run(suit, ranks, wilds) => {
      proof stays_in_deck(book, suit)
      lay_out_run(book, suit, ranks, wilds)
    }
    :set(rank, suits, wilds) => {
      set = lay_out_set(rank, suits, wilds)
      proof shows_allowed_set(book, set.cards, rank, suits, wilds)
      set
    }
  }
}

proof fn shows_allowed_set(book: Rulebook, cards: [Card], rank: Rank, suits: u64, wilds: u64) {
  require Meld.set(rank, suits, wilds).is_allowed(book), shows(cards, :set(rank, suits, wilds))
  require cards.size == fields.sum(suits) + fields.sum(wilds), wilds_in(cards) == fields.sum(wilds)
  claim terms.is_set(book.rules, rank, cards)

  prove terms.has_allowed_size(book.rules.sets, fields.sum(suits), fields.sum(wilds))
}

internal fn lay_out_set(rank: Rank, suits: u64, wilds: u64) -> Group {
  claim result.kind == :set(rank) and shows(result.cards, :set(rank, suits, wilds))
  claim result.cards.size == fields.sum(suits) + fields.sum(wilds)
  claim wilds_in(result.cards) == fields.sum(wilds)

  var cards = List<Card>()
  cards.reserve(fields.total(suits) + fields.total(wilds))
  for suit in fields.indexes(suits) {
    invariant _rest.word == suits
      and cards.size == fields.sum_before(suits, _rest.done)
      and wilds_in(cards) == 0
    invariant every card: Card {
      cards.count(member => member == card)
        == if card is :natural(its_suit, its_rank) and its_rank == rank and its_suit < _rest.done {
          fields.get(suits, its_suit)
        } else {
          0
        }
    }

    cards.grow_by(fields.get(suits, suit), :natural(suit, rank))
  }

  for kind in fields.indexes(wilds) {
    invariant _rest.word == wilds and wilds_in(cards) == fields.sum_before(wilds, _rest.done)
    invariant cards.size == fields.sum(suits) + wilds_in(cards)
    invariant every card: Card {
      cards.count(member => member == card)
        == if card is :wild(its_kind) and its_kind >= _rest.done {
          0
        } else {
          Meld.set(rank, suits, wilds).count(card.word(), card.field())
        }
    }

    cards.grow_by(fields.get(wilds, kind), :wild(kind))
  }

  Group { kind: :set(rank), cards }
}

// Whether this many wild cards fill the gaps between the ranks, and a suit has room for them all.
internal spec fn fits_in_suit(book: Rulebook, ranks: u64, wilds: Int) -> Bool {
  ranks != 0
    and fields.is_mask(ranks)
    and fields.highest(ranks) < book.rank_count
    and length_of(true, ranks) <= fields.sum(ranks) + wilds <= book.rank_count
}

// The wild cards that fill no gap go at the top, unless the suit ends too soon.
internal fn lay_out_run(book: Rulebook, suit: Suit, ranks: u64, wilds: u64) -> Group {
  proved require wilds < 1 << 63 and fits_in_suit(book, ranks, fields.sum(wilds))
  claim shows(result.cards, :run(suit, ranks, wilds))
  claim result.cards.size == fields.sum(ranks) + fields.sum(wilds)
  claim wilds_in(result.cards) == fields.sum(wilds)
  claim result.kind is :run(its_suit, first_rank)
    and its_suit == suit
    and first_rank + result.cards.size <= book.rank_count
    and every at, card in result.cards {
      card is :wild(_) or card == :natural(suit, first_rank + at)
    }

  size = fields.total(ranks) + fields.total(wilds)
  first_rank = min(fields.lowest(ranks), book.rank_count - size)
  var wilds_left = wilds, cards = List<Card>()
  cards.reserve(size)
  proof {
    fields.fits_its_span(ranks)
    fields.sum_grows(ranks, first_rank + size, fields.per_word)
  }

  for rank in first_rank..first_rank + size {
    invariant cards.size == rank - first_rank and wilds_left <= wilds
    invariant wilds_in(cards) == fields.sum(wilds) - fields.sum(wilds_left)
    invariant cards.size - wilds_in(cards) == fields.sum_before(ranks, rank)
    invariant every at, card in cards {
      card is :wild(_) or card == :natural(suit, first_rank + at)
    }

    invariant every card: Card {
      cards.count(member => member == card) == match card {
        :natural(its_suit, its_rank) => if its_suit == suit and its_rank < rank {
          fields.get(ranks, its_rank)
        } else {
          0
        }
        :wild(kind) => fields.get(wilds, kind) - fields.get(wilds_left, kind)
      }
    }

    if fields.get(ranks, rank) == 1 {
      cards.push(:natural(suit, rank))
    } else {
      kind = fields.lowest(wilds_left)
      proof fields.takes_one(wilds_left, kind)
      wilds_left -= fields.unit(kind)
      cards.push(:wild(kind))
    }
  }

  proof fields.sum_is_zero(wilds_left)
  Group { kind: :run(suit, first_rank), cards }
}
