// A group's natural cards lie along one *line* of the deck: a run's suit, or a set's rank. One with
// a single natural card is where two lines cross, so it can grow into a group of either kind.

part proofs/lines

import ../cards { Card, Rank, Suit, max_suits }
import ../fields
import ../rules/limits { Limits }
import ../rules/rulebook { Rulebook }
import ./meld { Meld, is_set }
import ./picks { length_of }

internal type Line = suit(Suit) | rank(Rank)

internal fn Line.of(meld: Meld) -> Line {
  match meld {
    :run(suit, _, _) => :suit(suit)
    :set(rank, _, _) => :rank(rank)
  }
}

// The other line through the group's first natural card.
internal fn Line.across(meld: Meld) -> Line? {
  (suit, rank) = try meld.first_natural()
  if meld is :run(_, _, _) { :rank(rank) } else { :suit(suit) }
}

internal fn Line.group(self, naturals: u64, wilds: u64) -> Meld {
  match self {
    :suit(suit) => :run(suit, naturals, wilds)
    :rank(rank) => :set(rank, naturals, wilds)
  }
}

// A wild card fits on any line.
internal fn Line.fits(self, card: Card) -> Bool {
  :natural(suit, rank) = card else return true
  self == :suit(suit) or self == :rank(rank)
}

// The same cards packed along this line, or none if one of them doesn't fit on it.
internal inline fn Line.repack(self, meld: Meld) -> Meld? {
  proved require meld.is_packed() and meld.naturals() != 0
  claim if result is some(packed) {
    Line.of(packed) == self and packed.is_packed() and have_same_cards(packed, meld)
  } else {
    any card: Card { meld.copies(card) > 0 and not @fits(card) }
  }

  match self {
    :suit(suit) => meld.as_run(suit)
    :rank(rank) => meld.as_set(rank)
  }
}

internal spec fn have_same_cards(a: Meld, b: Meld) -> Bool {
  every card: Card { a.copies(card) == b.copies(card) }
}

// The group, if the game allows it. If not, its cards make no allowed group along its line.
internal inline fn if_allowed(book: Rulebook, meld: Meld) -> Meld? {
  proved require meld.is_packed()
    and every card: Card { meld.copies(card) <= book.deck.count(card) }
  claim if result is some(same) {
    same == meld and meld.is_allowed(book)
  } else {
    every other: Meld {
      if Line.of(other) == Line.of(meld) and have_same_cards(other, meld) {
        not other.is_allowed(book)
      }
    }
  }

  proof is_only_packing(book, meld)
  is_allowed = match meld {
    :run(_, ranks, wilds) => makes_run(book, ranks, fields.total(wilds))
    :set(_, suits, wilds) => makes_set(book, suits, fields.total(wilds))
  }

  if is_allowed { meld } else { none }
}

fn makes_run(book: Rulebook, ranks: u64, wilds: Int) -> Bool {
  proved require ranks < 1 << 63 and wilds >= 0
  claim result
    == (fields.is_mask(ranks)
      and book.runs.allows(fields.sum(ranks), wilds)
      and length_of(true, ranks) <= fields.sum(ranks) + wilds)

  proof if fields.is_mask(ranks) { fields.same_counts(fields.present(ranks), ranks) }
  naturals = fields.total(ranks)
  is_within(book.runs, naturals, wilds)
    and fields.present(ranks) == ranks
    and fields.highest(ranks) - fields.lowest(ranks) < naturals + wilds
}

fn makes_set(book: Rulebook, suits: u64, wilds: Int) -> Bool {
  proved require suits < 1 << 63 and wilds >= 0
  proved require every suit in max_suits..21 { fields.get(suits, suit) == 0 }
  claim result == is_set(book, suits, wilds)

  proof if fields.is_mask(suits) { fields.same_counts(fields.present(suits), suits) }
  is_within(book.sets, fields.total(suits), wilds) and match book.set_suits {
    :mixed => true
    :different => fields.present(suits) == suits
    :same => fields.lowest(suits) == fields.highest(suits)
  }
}

fn is_within(limits: Limits, naturals: Int, wilds: Int) -> Bool {
  limits.min_size <= naturals + wilds <= limits.max_size
    and limits.min_naturals <= naturals
    and wilds <= limits.max_wilds
}
