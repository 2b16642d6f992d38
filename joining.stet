// Joins the pieces of long runs and large sets, since the searches only try small groups. They
// only look for the least penalty too, so this adds the cards that cost nothing to leave over.

part proofs/joining

import ./cards { Card, Cards, Rank, Suit, max_suits }
import ./fields
import ./grouping { Group, shows }
import ./groups { Meld, copies_among, is_set }
import ./picks { length_of }
import ./plans { meld_of }
import ./rules { Limits, Rulebook }
import ./terms { are_fully_joined, have_no_room, is_extension_of, is_join_of }

// Whether the melds are allowed, and one deck has all of their cards.
internal spec fn are_dealt(book: Rulebook, melds: [Meld]) -> Bool {
  (every meld in melds { meld.is_allowed(book) })
    and every card: Card { copies_among(melds, card) <= book.deck.count(card) }
}

spec fn are_in_deck(book: Rulebook, a: Meld, b: Meld) -> Bool {
  every card: Card { a.copies(card) + b.copies(card) <= book.deck.count(card) }
}

// Whether it's an allowed group with just the cards of the other two.
spec fn is_join(book: Rulebook, a: Meld, b: Meld, joined: Meld) -> Bool {
  joined.is_allowed(book)
    and every card: Card { joined.copies(card) == a.copies(card) + b.copies(card) }
}

spec fn can_join(book: Rulebook, a: Meld, b: Meld) -> Bool {
  any joined: Meld { is_join(book, a, b, joined) }
}

// Whether no two of the melds can be joined.
spec fn are_apart(book: Rulebook, melds: [Meld]) -> Bool {
  every later in 0..melds.size {
    every at in 0..later { not can_join(book, melds[at], melds[later]) }
  }
}

// Whether none of the melds can take one of these cards.
spec fn are_full(book: Rulebook, melds: [Meld], leftover: Cards) -> Bool {
  every meld in melds {
    every card: Card {
      leftover.count(card) == 0 or not can_join(book, meld, Meld.of(card))
    }
  }
}

// Joins the pieces and moves leftover cards into them, until neither can be done.
internal fn complete(book: Rulebook, pieces: [Meld], edit leftover: Cards) -> List<Meld> {
  proved require are_dealt(book, pieces)
  proved require every card: Card {
    copies_among(pieces, card) + leftover.count(card) <= book.deck.count(card)
  }

  claim (every meld in result { meld.is_allowed(book) }) and are_apart(book, result)
  claim are_full(book, result, leftover)
  claim every card: Card {
    copies_among(result, card) + leftover.count(card)
      == copies_among(pieces, card) + (old leftover).count(card)
  }

  var melds = join_pieces(book, pieces)
  while find_room(book, melds, leftover) is some((card, at, larger)) {
    // The melds are joined again after each card, which only moves from the leftovers into them.
    invariant (every meld in melds { meld.is_allowed(book) }) and are_apart(book, melds)
    invariant every other: Card {
      copies_among(melds, other) + leftover.count(other)
        == copies_among(pieces, other) + (old leftover).count(other)
    }

    leftover = leftover.without(card)
    melds[at] = larger
    melds = join_pieces(book, melds)
  }

  melds
}

// The first leftover card that a meld can take, the first such meld, and what they make.
fn find_room(book: Rulebook, melds: [Meld], leftover: Cards) -> (Card, Int, Meld)? {
  proved require every meld in melds { meld.is_allowed(book) }
  proved require every card: Card {
    copies_among(melds, card) + leftover.count(card) <= book.deck.count(card)
  }

  claim if result is some((card, at, larger)) {
    leftover.count(card) > 0
      and 0 <= at < melds.size
      and is_join(book, melds[at], Meld.of(card), larger)
  } else {
    are_full(book, melds, leftover)
  }

  for card in leftover.distinct() {
    invariant every other: Card {
      _rest.left.count(other) == leftover.count(other)
        or (_rest.left.count(other) == 0
          and every meld in melds { not can_join(book, meld, Meld.of(other)) })
    }

    for at, meld in melds {
      invariant every earlier in 0..at { not can_join(book, melds[earlier], Meld.of(card)) }

      if join_two(book, meld, Meld.of(card), :mixed) is some(larger) { return (card, at, larger) }
    }
  }

  none
}

// Which melds may be joined. One with a single natural card could be part of a run or of a set.
type Kinds = alike | mixed

// Joins the pieces until no two can be joined. Each group is listed where its first piece was.
fn join_pieces(book: Rulebook, pieces: [Meld]) -> List<Meld> {
  proved require are_dealt(book, pieces)
  claim (every meld in result { meld.is_allowed(book) }) and are_apart(book, result)

  // The groups have the same cards between them, so the leftovers and the penalty don't change.
  claim every card: Card { copies_among(result, card) == copies_among(pieces, card) }

  if pieces.size < 2 { return pieces }

  // A piece only changes its kind if it can't be joined as it is.
  join_kinds(book, join_kinds(book, pieces, :alike), :mixed)
}

fn join_kinds(book: Rulebook, pieces: [Meld], kinds: Kinds) -> List<Meld> {
  proved require are_dealt(book, pieces)
  claim (every meld in result { meld.is_allowed(book) })
    and (kinds is :alike or are_apart(book, result))
  claim every card: Card { copies_among(result, card) == copies_among(pieces, card) }

  var melds = List<Meld>()
  for at, piece in pieces {
    invariant (every meld in melds { meld.is_allowed(book) })
      and (kinds is :alike or are_apart(book, melds))
    invariant every card: Card {
      copies_among(melds, card) == copies_among(pieces[..at], card)
    }

    add_piece(book, edit melds, piece, kinds)
  }

  melds
}

// No two of the melds can be joined, so only the one that's new or has just grown needs trying. It
// may now reach one that none of its pieces did.
fn add_piece(book: Rulebook, edit melds: List<Meld>, piece: Meld, kinds: Kinds) {
  proved require are_dealt(book, melds + [piece]) and (kinds is :alike or are_apart(book, melds))
  claim (every meld in melds { meld.is_allowed(book) })
    and (kinds is :alike or are_apart(book, melds))
  claim every card: Card {
    copies_among(melds, card) == copies_among(old melds, card) + piece.copies(card)
  }

  var at = melds.size
  melds.push(piece)
  while find_partner(book, melds, at, kinds) is some((other, joined)) {
    invariant kinds is :alike or are_apart(book, melds.without(at))
    decreases melds.size

    melds[min(at, other)] = joined
    _ = melds.remove(max(at, other))
    at = min(at, other)
  }
}

// The first meld that this one can be joined to, and what they make.
fn find_partner(book: Rulebook, melds: [Meld], at: Int, kinds: Kinds) -> (Int, Meld)? {
  proved require are_dealt(book, melds) and 0 <= at < melds.size
  claim if result is some((other, joined)) {
    0 <= other < melds.size and other != at and is_join(book, melds[at], melds[other], joined)
  } else {
    kinds is :alike
      or every other, meld in melds { other == at or not can_join(book, melds[at], meld) }
  }

  for other, meld in melds {
    if kinds is :alike and (meld is :run(_, _, _)) != (melds[at] is :run(_, _, _)) { continue }
    if other != at and join_two(book, melds[at], meld, kinds) is some(joined) {
      return (other, joined)
    }
  }

  none
}

// The group that their cards make, if the game allows it. It's of the first one's kind if it can
// be.
inline fn join_two(book: Rulebook, a: Meld, b: Meld, kinds: Kinds) -> Meld? {
  proved require a.is_allowed(book) and b.is_packed() and are_in_deck(book, a, b)
  claim if result is some(joined) {
    is_join(book, a, b, joined)
  } else {
    kinds is :alike or not can_join(book, a, b)
  }

  (suit, rank) = a.first_natural()
  is_run = a is :run(_, _, _)
  prove every joined: Meld {
    if is_join(book, a, b, joined) { joined.is_run_of(suit) or joined.is_set_of(rank) }
  } by {
    prove 0 < a.copies(:natural(suit, rank)) <= joined.copies(:natural(suit, rank))
  }

  alike = if is_run { join_as_run(book, suit, a, b) } else { join_as_set(book, rank, a, b) }
  if alike is not none or kinds is :alike { return alike }
  if is_run { join_as_set(book, rank, a, b) } else { join_as_run(book, suit, a, b) }
}

inline fn join_as_run(book: Rulebook, suit: Suit, a: Meld, b: Meld) -> Meld? {
  proved require a.is_packed() and b.is_packed() and are_in_deck(book, a, b)
  claim if result is some(joined) { is_join(book, a, b, joined) }
  claim every joined: Meld {
    if joined.is_run_of(suit) and is_join(book, a, b, joined) { result is not none }
  }

  (first, second) = (try a.as_run(suit), try b.as_run(suit))
  proof words_add(book, first, second)
  (ranks, wilds) = (first.naturals() + second.naturals(), first.wilds() + second.wilds())
  proof is_only_join(book, first, second, :run(suit, ranks, wilds))
  if makes_run(book, ranks, fields.total(wilds)) { :run(suit, ranks, wilds) } else { none }
}

inline fn join_as_set(book: Rulebook, rank: Rank, a: Meld, b: Meld) -> Meld? {
  proved require a.is_packed() and b.is_packed() and are_in_deck(book, a, b)
  claim if result is some(joined) { is_join(book, a, b, joined) }
  claim every joined: Meld {
    if joined.is_set_of(rank) and is_join(book, a, b, joined) { result is not none }
  }

  (first, second) = (try a.as_set(rank), try b.as_set(rank))
  proof words_add(book, first, second)
  (suits, wilds) = (first.naturals() + second.naturals(), first.wilds() + second.wilds())
  proof is_only_join(book, first, second, :set(rank, suits, wilds))
  if makes_set(book, suits, fields.total(wilds)) { :set(rank, suits, wilds) } else { none }
}

fn makes_run(book: Rulebook, ranks: u64, wilds: Int) -> Bool {
  proved require ranks < 1 << 63 and wilds >= 0
  claim result
    == (fields.is_mask(ranks)
      and book.runs.allows(fields.sum(ranks), wilds)
      and length_of(true, ranks) <= fields.sum(ranks) + wilds)

  proof if fields.is_mask(ranks) { fields.same_counts(fields.present(ranks), ranks) }
  naturals = fields.total(ranks)
  is_within(book.runs, naturals, wilds)
    and fields.present(ranks) == ranks
    and fields.highest(ranks) - fields.lowest(ranks) < naturals + wilds
}

fn makes_set(book: Rulebook, suits: u64, wilds: Int) -> Bool {
  proved require suits < 1 << 63 and wilds >= 0
  proved require every suit in max_suits..21 { fields.get(suits, suit) == 0 }
  claim result == is_set(book, suits, wilds)

  proof if fields.is_mask(suits) { fields.same_counts(fields.present(suits), suits) }
  is_within(book.sets, fields.total(suits), wilds) and match book.set_suits {
    :mixed => true
    :different => fields.present(suits) == suits
    :same => fields.lowest(suits) == fields.highest(suits)
  }
}

fn is_within(limits: Limits, naturals: Int, wilds: Int) -> Bool {
  limits.min_size <= naturals + wilds <= limits.max_size
    and limits.min_naturals <= naturals
    and wilds <= limits.max_wilds
}
