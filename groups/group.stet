// A run or a set as a caller sees it, and how a meld's cards are laid out as one.
import ../cards { Card, Rank, Suit }
import ../fields
import ../rules/rulebook { Rulebook, stays_in_deck }
import ../terms { is_allowed, wilds_in }
import ./meld { Meld }
import ./picks { length_of }

pub type GroupKind = run(suit: Suit, first_rank: Rank) | set(rank: Rank)

// A run's cards go up from its first rank, with each wild card in the place that it fills. A set's
// are in order of suit, with its wild cards last.
pub data Group { kind: GroupKind, cards: List<Card> }

// Whether the cards are those of the meld.
pub spec fn shows(cards: [Card], meld: Meld) -> Bool {
  every card: Card {
    cards.count(member => member == card) == meld.count(card.word(), card.field())
  }
}

internal fn lay_out(book: Rulebook, meld: Meld) -> Group {
  proved require meld.is_allowed(book)
  claim is_allowed(book.rules, result) and shows(result.cards, meld)
  claim (result.kind is :set(_)) == (meld is :set(_, _, _))

  match meld {
    :run(suit, ranks, wilds) => {
      proof stays_in_deck(book, suit)
      lay_out_run(book, suit, ranks, wilds)
    }
    :set(rank, suits, wilds) => {
      set = lay_out_set(rank, suits, wilds)
      proof shows_allowed_set(book, set.cards, rank, suits, wilds)
      set
    }
  }
}

proof fn shows_allowed_set(book: Rulebook, cards: [Card], rank: Rank, suits: u64, wilds: u64) {
  require Meld.set(rank, suits, wilds).is_allowed(book), shows(cards, :set(rank, suits, wilds))
  require cards.size == fields.sum(suits) + fields.sum(wilds), wilds_in(cards) == fields.sum(wilds)
  claim terms.is_set(book.rules, rank, cards)

  prove terms.has_allowed_size(book.rules.sets, fields.sum(suits), fields.sum(wilds))
}

pub fn lay_out_set(rank: Rank, suits: u64, wilds: u64) -> Group {
  claim result.kind == :set(rank) and shows(result.cards, :set(rank, suits, wilds))
  claim result.cards.size == fields.sum(suits) + fields.sum(wilds)
  claim wilds_in(result.cards) == fields.sum(wilds)

  var cards = List<Card>()
  cards.reserve(fields.total(suits) + fields.total(wilds))
  for suit in fields.indexes(suits) {
    invariant _rest.word == suits
      and cards.size == fields.sum_before(suits, _rest.done)
      and wilds_in(cards) == 0
    invariant every card: Card {
      cards.count(member => member == card)
        == if card is :natural(its_suit, its_rank) and its_rank == rank and its_suit < _rest.done {
          fields.get(suits, its_suit)
        } else {
          0
        }
    }

    cards.grow_by(fields.get(suits, suit), :natural(suit, rank))
  }

  for kind in fields.indexes(wilds) {
    invariant _rest.word == wilds and wilds_in(cards) == fields.sum_before(wilds, _rest.done)
    invariant cards.size == fields.sum(suits) + wilds_in(cards)
    invariant every card: Card {
      cards.count(member => member == card)
        == if card is :wild(its_kind) and its_kind >= _rest.done {
          0
        } else {
          Meld.set(rank, suits, wilds).count(card.word(), card.field())
        }
    }

    cards.grow_by(fields.get(wilds, kind), :wild(kind))
  }

  Group { kind: :set(rank), cards }
}

// Whether this many wild cards fill the gaps between the ranks, and a suit has room for them all.
internal spec fn fits_in_suit(book: Rulebook, ranks: u64, wilds: Int) -> Bool {
  ranks != 0
    and fields.is_mask(ranks)
    and fields.highest(ranks) < book.rank_count
    and length_of(true, ranks) <= fields.sum(ranks) + wilds <= book.rank_count
}

// The wild cards that fill no gap go at the top, unless the suit ends too soon.
pub fn lay_out_run(book: Rulebook, suit: Suit, ranks: u64, wilds: u64) -> Group {
  proved require wilds < 1 << 63 and fits_in_suit(book, ranks, fields.sum(wilds))
  claim shows(result.cards, :run(suit, ranks, wilds))
  claim result.cards.size == fields.sum(ranks) + fields.sum(wilds)
  claim wilds_in(result.cards) == fields.sum(wilds)
  claim result.kind is :run(its_suit, first_rank)
    and its_suit == suit
    and first_rank + result.cards.size <= book.rank_count
    and every at, card in result.cards {
      card is :wild(_) or card == :natural(suit, first_rank + at)
    }

  size = fields.total(ranks) + fields.total(wilds)
  first_rank = min(fields.lowest(ranks), book.rank_count - size)
  var wilds_left = wilds, cards = List<Card>()
  cards.reserve(size)
  proof {
    fields.fits_its_span(ranks)
    fields.sum_grows(ranks, first_rank + size, fields.per_word)
  }

  for rank in first_rank..first_rank + size {
    invariant cards.size == rank - first_rank and wilds_left <= wilds
    invariant wilds_in(cards) == fields.sum(wilds) - fields.sum(wilds_left)
    invariant cards.size - wilds_in(cards) == fields.sum_before(ranks, rank)

    // Each natural card so far is in its place.
    invariant every at, card in cards {
      card is :wild(_) or card == :natural(suit, first_rank + at)
    }

    invariant every card: Card {
      cards.count(member => member == card) == match card {
        :natural(its_suit, its_rank) => if its_suit == suit and its_rank < rank {
          fields.get(ranks, its_rank)
        } else {
          0
        }
        :wild(kind) => fields.get(wilds, kind) - fields.get(wilds_left, kind)
      }
    }

    if fields.get(ranks, rank) == 1 {
      cards.push(:natural(suit, rank))
    } else {
      kind = fields.lowest(wilds_left)
      proof fields.takes_one(wilds_left, kind)
      wilds_left -= fields.unit(kind)
      cards.push(:wild(kind))
    }
  }

  proof fields.sum_is_zero(wilds_left)
  Group { kind: :run(suit, first_rank), cards }
}
