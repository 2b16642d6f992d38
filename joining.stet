// Joins the pieces of long runs and large sets, since the searches only try small groups.
import ./cards { Card, max_suits }
import ./fields
import ./groups { Meld, copies_among, is_set }
import ./picks { length_of }
import ./rules { Limits, Rulebook }

// Whether the melds are allowed, and one deck has all of their cards.
spec fn are_dealt(book: Rulebook, melds: [Meld]) -> Bool {
  (every meld in melds { meld.is_allowed(book) })
    and every card: Card { copies_among(melds, card) <= book.deck.count(card) }
}

// Joins the pieces until no two can be joined. Each group is listed where its first piece was.
internal fn join_pieces(book: Rulebook, pieces: [Meld]) -> List<Meld> {
  proved require are_dealt(book, pieces)
  claim every meld in result { meld.is_allowed(book) }

  // The groups have the same cards between them, so the leftovers and the penalty don't change.
  claim every card: Card { copies_among(result, card) == copies_among(pieces, card) }

  var melds = List<Meld>()
  for at, piece in pieces {
    invariant every meld in melds { meld.is_allowed(book) }
    invariant every card: Card {
      copies_among(melds, card) == copies_among(pieces[..at], card)
    }

    add_piece(book, edit melds, piece)
  }

  melds
}

// No two of the melds can be joined, so only the one that's new or has just grown needs trying. It
// may now reach one that none of its pieces did.
fn add_piece(book: Rulebook, edit melds: List<Meld>, piece: Meld) {
  proved require are_dealt(book, melds + [piece])
  claim every meld in melds { meld.is_allowed(book) }
  claim every card: Card {
    copies_among(melds, card) == copies_among(old melds, card) + piece.copies(card)
  }

  var at = melds.size
  melds.push(piece)
  while find_partner(book, melds, at) is some((other, joined)) {
    invariant 0 <= at < melds.size and every meld in melds { meld.is_allowed(book) }
    invariant every card: Card {
      copies_among(melds, card) == copies_among(old melds, card) + piece.copies(card)
    }

    decreases melds.size

    melds[min(at, other)] = joined
    _ = melds.remove(max(at, other))
    at = min(at, other)
  }
}

// The first meld that this one can be joined to, and what they make.
fn find_partner(book: Rulebook, melds: [Meld], at: Int) -> (Int, Meld)? {
  proved require are_dealt(book, melds) and 0 <= at < melds.size
  claim if result is some((other, joined)) {
    0 <= other < melds.size and other != at and is_join(book, melds[at], melds[other], joined)
  }

  for other, meld in melds {
    if other != at and join_two(book, melds[at], meld) is some(joined) { return (other, joined) }
  }

  none
}

// Whether it's an allowed group with just the cards of the other two.
spec fn is_join(book: Rulebook, a: Meld, b: Meld, joined: Meld) -> Bool {
  joined.is_allowed(book)
    and every card: Card { joined.copies(card) == a.copies(card) + b.copies(card) }
}

// The run that two runs make, or the set that two sets do, if the game allows it.
fn join_two(book: Rulebook, a: Meld, b: Meld) -> Meld? {
  proved require a.is_allowed(book) and b.is_allowed(book)
  proved require every card: Card { a.copies(card) + b.copies(card) <= book.deck.count(card) }
  claim if result is some(joined) { is_join(book, a, b, joined) }

  match (a, b) {
    (:run(suit, a_ranks, a_wilds), :run(b_suit, b_ranks, b_wilds)) if suit == b_suit => {
      proof words_add(book, a, b)
      (ranks, wilds) = (a_ranks + b_ranks, a_wilds + b_wilds)
      if makes_run(book, ranks, fields.total(wilds)) { :run(suit, ranks, wilds) } else { none }
    }
    (:set(rank, a_suits, a_wilds), :set(b_rank, b_suits, b_wilds)) if rank == b_rank => {
      proof words_add(book, a, b)
      (suits, wilds) = (a_suits + b_suits, a_wilds + b_wilds)
      if makes_set(book, suits, fields.total(wilds)) { :set(rank, suits, wilds) } else { none }
    }
    else => none
  }
}

fn makes_run(book: Rulebook, ranks: u64, wilds: Int) -> Bool {
  proved require ranks < 1 << 63 and wilds >= 0 and has_enough(book.runs, fields.sum(ranks), wilds)
  claim result
    == (fields.is_mask(ranks)
      and book.runs.allows(fields.sum(ranks), wilds)
      and length_of(true, ranks) <= fields.sum(ranks) + wilds)

  naturals = fields.total(ranks)
  fields.present(ranks) == ranks
    and fields.highest(ranks) - fields.lowest(ranks) < naturals + wilds
    and has_room(book.runs, naturals, wilds)
}

fn makes_set(book: Rulebook, suits: u64, wilds: Int) -> Bool {
  proved require suits < 1 << 63 and wilds >= 0 and has_enough(book.sets, fields.sum(suits), wilds)
  proved require every suit in max_suits..21 { fields.get(suits, suit) == 0 }
  claim result == is_set(book, suits, wilds)

  has_room(book.sets, fields.total(suits), wilds) and match book.set_suits {
    :mixed => true
    :different => fields.present(suits) == suits
    :same => fields.lowest(suits) == fields.highest(suits)
  }
}

// Each piece already has as many cards as a group needs, so only the upper limits can be broken.
fn has_room(limits: Limits, naturals: Int, wilds: Int) -> Bool {
  naturals + wilds <= limits.max_size and wilds <= limits.max_wilds
}

spec fn has_enough(limits: Limits, naturals: Int, wilds: Int) -> Bool {
  limits.min_naturals <= naturals and limits.min_size <= naturals + wilds
}

// No count spills into the next, since one deck has the cards of both.
proof fn words_add(book: Rulebook, a: Meld, b: Meld) {
  require a.is_allowed(book), b.is_allowed(book), are_alike(a, b)
  require every card: Card { a.copies(card) + b.copies(card) <= book.deck.count(card) }
  claim is_sum(a.naturals(), b.naturals()) and is_sum(a.wilds(), b.wilds())
  claim if a is :run(suit, _, _) {
    fields.is_part(a.naturals() + b.naturals(), book.deck.words[suit])
  }

  prove every kind in 0..21 {
    fields.get(a.wilds(), kind) + fields.get(b.wilds(), kind) <= 7
  } by {
    prove a.copies(:wild(kind)) + b.copies(:wild(kind)) <= 7
  }

  match a {
    :run(suit, _, _) => {
      prove every rank in 0..21 {
        fields.get(a.naturals(), rank) + fields.get(b.naturals(), rank)
          <= fields.get(book.deck.words[suit], rank)
      } by {
        prove a.copies(:natural(suit, rank)) + b.copies(:natural(suit, rank))
          <= book.deck.count(:natural(suit, rank))
      }
    }
    :set(rank, _, _) => {
      prove every suit in 0..max_suits {
        fields.get(a.naturals(), suit) + fields.get(b.naturals(), suit) <= 7
      } by {
        prove a.copies(:natural(suit, rank)) + b.copies(:natural(suit, rank)) <= 7
      }
    }
  }

  fields.adds(a.naturals(), b.naturals())
  fields.adds(a.wilds(), b.wilds())
}

spec fn is_sum(a: u64, b: u64) -> Bool {
  a + b < 1 << 63 and fields.sum(a + b) == fields.sum(a) + fields.sum(b) and every index in 0..21 {
    fields.get(a + b, index) == fields.get(a, index) + fields.get(b, index)
  }
}

// Whether they're runs of one suit, or sets of one rank.
spec fn are_alike(a: Meld, b: Meld) -> Bool {
  match (a, b) {
    (:run(line, _, _), :run(other_line, _, _)) => line == other_line
    (:set(line, _, _), :set(other_line, _, _)) => line == other_line
    else => false
  }
}
