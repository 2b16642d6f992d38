// Joins the pieces of long runs and large sets, since the searches only try small groups.

part proofs/joining

import ./cards { Card, max_suits }
import ./fields
import ./grouping { Group, shows }
import ./groups { Meld, copies_among, is_set }
import ./picks { length_of }
import ./plans { meld_of }
import ./rules { Limits, Rulebook }
import ./terms { are_fully_joined, is_join_of }

// Whether the melds are allowed, and one deck has all of their cards.
internal spec fn are_dealt(book: Rulebook, melds: [Meld]) -> Bool {
  (every meld in melds { meld.is_allowed(book) })
    and every card: Card { copies_among(melds, card) <= book.deck.count(card) }
}

// Whether they're runs of one suit, or sets of one rank.
spec fn are_alike(a: Meld, b: Meld) -> Bool {
  match (a, b) {
    (:run(line, _, _), :run(other_line, _, _)) => line == other_line
    (:set(line, _, _), :set(other_line, _, _)) => line == other_line
    else => false
  }
}

// Whether the game allows the group that they'd make.
spec fn can_join(book: Rulebook, a: Meld, b: Meld) -> Bool {
  (naturals, wilds) = (a.naturals() +% b.naturals(), a.wilds() +% b.wilds())
  are_alike(a, b) and match a {
    :run(suit, _, _) => Meld.run(suit, naturals, wilds).is_allowed(book)
    :set(rank, _, _) => Meld.set(rank, naturals, wilds).is_allowed(book)
  }
}

// Whether no two of the melds can be joined.
spec fn are_apart(book: Rulebook, melds: [Meld]) -> Bool {
  every later in 0..melds.size {
    every at in 0..later { not can_join(book, melds[at], melds[later]) }
  }
}

// Joins the pieces until no two can be joined. Each group is listed where its first piece was.
internal fn join_pieces(book: Rulebook, pieces: [Meld]) -> List<Meld> {
  proved require are_dealt(book, pieces)
  claim (every meld in result { meld.is_allowed(book) }) and are_apart(book, result)

  // The groups have the same cards between them, so the leftovers and the penalty don't change.
  claim every card: Card { copies_among(result, card) == copies_among(pieces, card) }

  var melds = List<Meld>()
  for at, piece in pieces {
    invariant (every meld in melds { meld.is_allowed(book) }) and are_apart(book, melds)
    invariant every card: Card {
      copies_among(melds, card) == copies_among(pieces[..at], card)
    }

    add_piece(book, edit melds, piece)
  }

  melds
}

// No two of the melds can be joined, so only the one that's new or has just grown needs trying. It
// may now reach one that none of its pieces did.
fn add_piece(book: Rulebook, edit melds: List<Meld>, piece: Meld) {
  proved require are_dealt(book, melds + [piece]) and are_apart(book, melds)
  claim (every meld in melds { meld.is_allowed(book) }) and are_apart(book, melds)
  claim every card: Card {
    copies_among(melds, card) == copies_among(old melds, card) + piece.copies(card)
  }

  var at = melds.size
  melds.push(piece)
  while find_partner(book, melds, at) is some((other, joined)) {
    invariant are_apart(book, melds.without(at))
    decreases melds.size

    melds[min(at, other)] = joined
    _ = melds.remove(max(at, other))
    at = min(at, other)
  }
}

// The first meld that this one can be joined to, and what they make.
fn find_partner(book: Rulebook, melds: [Meld], at: Int) -> (Int, Meld)? {
  proved require are_dealt(book, melds) and 0 <= at < melds.size
  claim if result is some((other, joined)) {
    0 <= other < melds.size and other != at and is_join(book, melds[at], melds[other], joined)
  } else {
    every other, meld in melds { other == at or not can_join(book, melds[at], meld) }
  }

  for other, meld in melds {
    if other != at and join_two(book, melds[at], meld) is some(joined) { return (other, joined) }
  }

  none
}

// Whether it's an allowed group with just the cards of the other two.
spec fn is_join(book: Rulebook, a: Meld, b: Meld, joined: Meld) -> Bool {
  joined.is_allowed(book)
    and every card: Card { joined.copies(card) == a.copies(card) + b.copies(card) }
}

// The run that two runs make, or the set that two sets do, if the game allows it.
fn join_two(book: Rulebook, a: Meld, b: Meld) -> Meld? {
  proved require a.is_allowed(book) and b.is_allowed(book)
  proved require every card: Card { a.copies(card) + b.copies(card) <= book.deck.count(card) }
  claim if result is some(joined) { is_join(book, a, b, joined) } else { not can_join(book, a, b) }

  match (a, b) {
    (:run(suit, a_ranks, a_wilds), :run(b_suit, b_ranks, b_wilds)) if suit == b_suit => {
      proof words_add(book, a, b)
      (ranks, wilds) = (a_ranks + b_ranks, a_wilds + b_wilds)
      if makes_run(book, ranks, fields.total(wilds)) { :run(suit, ranks, wilds) } else { none }
    }
    (:set(rank, a_suits, a_wilds), :set(b_rank, b_suits, b_wilds)) if rank == b_rank => {
      proof words_add(book, a, b)
      (suits, wilds) = (a_suits + b_suits, a_wilds + b_wilds)
      if makes_set(book, suits, fields.total(wilds)) { :set(rank, suits, wilds) } else { none }
    }
    else => none
  }
}

fn makes_run(book: Rulebook, ranks: u64, wilds: Int) -> Bool {
  proved require ranks < 1 << 63 and wilds >= 0 and has_enough(book.runs, fields.sum(ranks), wilds)
  claim result
    == (fields.is_mask(ranks)
      and book.runs.allows(fields.sum(ranks), wilds)
      and length_of(true, ranks) <= fields.sum(ranks) + wilds)

  naturals = fields.total(ranks)
  fields.present(ranks) == ranks
    and fields.highest(ranks) - fields.lowest(ranks) < naturals + wilds
    and has_room(book.runs, naturals, wilds)
}

fn makes_set(book: Rulebook, suits: u64, wilds: Int) -> Bool {
  proved require suits < 1 << 63 and wilds >= 0 and has_enough(book.sets, fields.sum(suits), wilds)
  proved require every suit in max_suits..21 { fields.get(suits, suit) == 0 }
  claim result == is_set(book, suits, wilds)

  has_room(book.sets, fields.total(suits), wilds) and match book.set_suits {
    :mixed => true
    :different => fields.present(suits) == suits
    :same => fields.lowest(suits) == fields.highest(suits)
  }
}

// Each piece already has as many cards as a group needs, so only the upper limits can be broken.
fn has_room(limits: Limits, naturals: Int, wilds: Int) -> Bool {
  naturals + wilds <= limits.max_size and wilds <= limits.max_wilds
}

spec fn has_enough(limits: Limits, naturals: Int, wilds: Int) -> Bool {
  limits.min_naturals <= naturals and limits.min_size <= naturals + wilds
}
