// Joins the pieces of long runs and large sets, since the searches only try small groups.

part proofs/joining

import ../cards { Card, max_suits }
import ../fields
import ../proofs/partitions { meld_of }
import ../rules/rulebook { Rulebook }
import ../terms { are_fully_joined, is_join_of }
import ./group { Group, shows }
import ./lines { Line, if_allowed }
import ./meld { Meld, copies_among }

// Whether the melds are allowed, and one deck has all of their cards.
internal spec fn are_dealt(book: Rulebook, melds: [Meld]) -> Bool {
  (every meld in melds { meld.is_allowed(book) })
    and every card: Card { copies_among(melds, card) <= book.deck.count(card) }
}

spec fn are_in_deck(book: Rulebook, a: Meld, b: Meld) -> Bool {
  every card: Card { a.copies(card) + b.copies(card) <= book.deck.count(card) }
}

// Whether it's an allowed group with just the cards of the other two.
spec fn is_join(book: Rulebook, a: Meld, b: Meld, joined: Meld) -> Bool {
  joined.is_allowed(book)
    and every card: Card { joined.copies(card) == a.copies(card) + b.copies(card) }
}

spec fn can_join(book: Rulebook, a: Meld, b: Meld) -> Bool {
  any joined: Meld { is_join(book, a, b, joined) }
}

// Whether no two of the melds can be joined.
internal spec fn are_apart(book: Rulebook, melds: [Meld]) -> Bool {
  every later in 0..melds.size {
    every at in 0..later { not can_join(book, melds[at], melds[later]) }
  }
}

// Joins the pieces until no two can be joined. Each group is listed where its first piece was.
internal fn join_pieces(book: Rulebook, pieces: [Meld]) -> List<Meld> {
  proved require are_dealt(book, pieces)
  claim (every meld in result { meld.is_allowed(book) }) and are_apart(book, result)

  // The groups have the same cards between them, so the leftovers and the penalty don't change.
  claim every card: Card { copies_among(result, card) == copies_among(pieces, card) }

  if pieces.size < 2 { return pieces }

  // A piece only changes its kind if it can't be joined as it is.
  melds = join_all(book, join_all(book, pieces, own_line), any_line)
  proof need_no_other_line(book, melds)
  melds
}

// The line that both already lie along, if they're runs of one suit or sets of one rank.
fn own_line(a: Meld, b: Meld) -> Line? {
  if Line.of(a) == Line.of(b) { Line.of(a) } else { none }
}

// The only line along which they could be joined, whatever their kinds. No run has a card twice, so
// two copies of a card call for a set.
fn any_line(a: Meld, b: Meld) -> Line? {
  ((suit, rank), (other_suit, other_rank)) = (try a.first_natural(), try b.first_natural())
  if rank == other_rank { :rank(rank) } else if suit == other_suit { :suit(suit) } else { none }
}

spec fn can_join_along(book: Rulebook, line: Line?, a: Meld, b: Meld) -> Bool {
  any joined: Meld { Line.of(joined) == line and is_join(book, a, b, joined) }
}

spec fn are_apart_along(
  book: Rulebook,
  melds: [Meld],
  line_for: pure fn(Meld, Meld) -> Line?,
) -> Bool {
  every later in 0..melds.size {
    every at in 0..later {
      not can_join_along(book, line_for(melds[at], melds[later]), melds[at], melds[later])
    }
  }
}

// Joins the pieces until no two can be joined along the line that `line_for` gives them.
fn join_all(book: Rulebook, pieces: [Meld], line_for: pure fn(Meld, Meld) -> Line?) -> List<Meld> {
  proved require are_dealt(book, pieces)
  claim (every meld in result { meld.is_allowed(book) }) and are_apart_along(book, result, line_for)
  claim every card: Card { copies_among(result, card) == copies_among(pieces, card) }

  var melds = List<Meld>()
  for at, piece in pieces {
    invariant (every meld in melds { meld.is_allowed(book) })
      and are_apart_along(book, melds, line_for)
    invariant every card: Card {
      copies_among(melds, card) == copies_among(pieces[..at], card)
    }

    add_piece(book, edit melds, piece, line_for)
  }

  melds
}

// No two of the melds can be joined, so only the one that's new or has just grown needs trying. It
// may now reach one that none of its pieces did.
fn add_piece(
  book: Rulebook,
  edit melds: List<Meld>,
  piece: Meld,
  line_for: pure fn(Meld, Meld) -> Line?,
) {
  proved require are_dealt(book, melds + [piece]) and are_apart_along(book, melds, line_for)
  claim (every meld in melds { meld.is_allowed(book) }) and are_apart_along(book, melds, line_for)
  claim every card: Card {
    copies_among(melds, card) == copies_among(old melds, card) + piece.copies(card)
  }

  var at = melds.size
  melds.push(piece)
  while find_partner(book, melds, at, line_for) is some((other, joined)) {
    invariant are_apart_along(book, melds.without(at), line_for)
    decreases melds.size

    melds[min(at, other)] = joined
    _ = melds.remove(max(at, other))
    at = min(at, other)
  }
}

// The first meld that this one can be joined to, and what they make.
fn find_partner(
  book: Rulebook,
  melds: [Meld],
  at: Int,
  line_for: pure fn(Meld, Meld) -> Line?,
) -> (Int, Meld)? {
  proved require are_dealt(book, melds) and 0 <= at < melds.size
  claim if result is some((other, joined)) {
    0 <= other < melds.size and other != at and is_join(book, melds[at], melds[other], joined)
  } else {
    every other, meld in melds {
      other == at or not can_join_along(book, line_for(melds[at], meld), melds[at], meld)
    }
  }

  for other, meld in melds {
    if other == at { continue }
    line = line_for(melds[at], meld) else continue
    if join_along(book, line, melds[at], meld) is some(joined) { return (other, joined) }
  }

  none
}

// The group that their cards make along this line, if the game allows it.
inline fn join_along(book: Rulebook, line: Line, a: Meld, b: Meld) -> Meld? {
  proved require a.is_allowed(book) and b.is_allowed(book) and are_in_deck(book, a, b)
  claim if result is some(joined) {
    is_join(book, a, b, joined)
  } else {
    not can_join_along(book, line, a, b)
  }

  (first, second) = (try line.repack(a), try line.repack(b))
  proof words_add(book, first, second)
  if_allowed(book, line.group(first.naturals() + second.naturals(), first.wilds() + second.wilds()))
}
