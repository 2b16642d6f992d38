// Adds leftover cards to the groups that have room for them. The searches only look for the least
// penalty, so they may leave over a card that costs nothing.

part proofs/leftovers

import ../cards { Card, Cards }
import ../proofs/partitions { meld_of }
import ../rules/rulebook { Rulebook }
import ../terms { have_no_room, is_extension_of }
import ./group { Group, shows }
import ./joining { are_apart, are_dealt, join_pieces }
import ./lines { Line, if_allowed }
import ./meld { Meld, copies_among }

// Whether the meld is allowed, and one deck has its cards and this one too.
spec fn is_dealt_with(book: Rulebook, meld: Meld, added: Card) -> Bool {
  meld.is_allowed(book) and every card: Card {
    meld.copies(card) + Int(card == added) <= book.deck.count(card)
  }
}

// Whether it's an allowed group with just the other's cards and one more.
spec fn is_extension(book: Rulebook, meld: Meld, added: Card, larger: Meld) -> Bool {
  larger.is_allowed(book) and every card: Card {
    larger.copies(card) == meld.copies(card) + Int(card == added)
  }
}

spec fn can_take(book: Rulebook, meld: Meld, card: Card) -> Bool {
  any larger: Meld { is_extension(book, meld, card, larger) }
}

// Whether none of the melds can take one of these cards.
spec fn are_full(book: Rulebook, melds: [Meld], leftover: Cards) -> Bool {
  every meld in melds {
    every card: Card { leftover.count(card) == 0 or not can_take(book, meld, card) }
  }
}

// Moves leftover cards into the groups, until none has room for one.
internal fn add_leftovers(book: Rulebook, edit melds: List<Meld>, edit leftover: Cards) {
  proved require are_dealt(book, melds) and are_apart(book, melds)
  proved require every card: Card {
    copies_among(melds, card) + leftover.count(card) <= book.deck.count(card)
  }

  claim (every meld in melds { meld.is_allowed(book) }) and are_apart(book, melds)
  claim are_full(book, melds, leftover)
  claim every card: Card {
    copies_among(melds, card) + leftover.count(card)
      == copies_among(old melds, card) + (old leftover).count(card)
  }

  while find_room(book, melds, leftover) is some((card, at, larger)) {
    // The melds are joined again after each card, which only moves from the leftovers into them.
    invariant (every meld in melds { meld.is_allowed(book) }) and are_apart(book, melds)
    invariant every other: Card {
      copies_among(melds, other) + leftover.count(other)
        == copies_among(old melds, other) + (old leftover).count(other)
    }

    leftover = leftover.without(card)
    melds[at] = larger
    melds = join_pieces(book, melds)
  }
}

// The first leftover card that a meld can take, the first such meld, and what they make.
fn find_room(book: Rulebook, melds: [Meld], leftover: Cards) -> (Card, Int, Meld)? {
  proved require every meld in melds { meld.is_allowed(book) }
  proved require every card: Card {
    copies_among(melds, card) + leftover.count(card) <= book.deck.count(card)
  }

  claim if result is some((card, at, larger)) {
    leftover.count(card) > 0
      and 0 <= at < melds.size
      and is_extension(book, melds[at], card, larger)
  } else {
    are_full(book, melds, leftover)
  }

  for card in leftover.distinct() {
    invariant every other: Card {
      _rest.left.count(other) == leftover.count(other)
        or (_rest.left.count(other) == 0
          and every meld in melds { not can_take(book, meld, other) })
    }

    for at, meld in melds {
      // No earlier meld had room for this card.
      invariant every earlier in 0..at { not can_take(book, melds[earlier], card) }

      if extend(book, meld, card) is some(larger) { return (card, at, larger) }
    }
  }

  none
}

// The group with one more card, if the game allows it. It keeps its kind if it can.
inline fn extend(book: Rulebook, meld: Meld, card: Card) -> Meld? {
  proved require is_dealt_with(book, meld, card)
  claim if result is some(larger) {
    is_extension(book, meld, card, larger)
  } else {
    not can_take(book, meld, card)
  }

  proof has_two_lines(book, meld, card)
  extend_along(book, Line.of(meld), meld, card)
    else extend_along(book, try Line.across(meld), meld, card)
}

inline fn extend_along(book: Rulebook, line: Line, meld: Meld, card: Card) -> Meld? {
  proved require is_dealt_with(book, meld, card)
  claim if result is some(larger) { is_extension(book, meld, card, larger) }
  claim every larger: Meld {
    if Line.of(larger) == line and is_extension(book, meld, card, larger) { result is not none }
  }

  if not line.fits(card) { return none }
  packed = try line.repack(meld)
  if_allowed(book, packed.with_card(card))
}
