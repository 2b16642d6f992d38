// Lemmas about joining two melds.
part of joining

// No count spills into the next, since one deck has the cards of both.
proof fn words_add(book: Rulebook, a: Meld, b: Meld) {
  require a.is_allowed(book), b.is_allowed(book), are_alike(a, b)
  require every card: Card { a.copies(card) + b.copies(card) <= book.deck.count(card) }
  claim is_sum(a.naturals(), b.naturals()) and is_sum(a.wilds(), b.wilds())
  claim if a is :run(suit, _, _) {
    fields.is_part(a.naturals() + b.naturals(), book.deck.words[suit])
  }

  prove every kind in 0..21 {
    fields.get(a.wilds(), kind) + fields.get(b.wilds(), kind) <= 7
  } by {
    prove a.copies(:wild(kind)) + b.copies(:wild(kind)) <= 7
  }

  match a {
    :run(suit, _, _) => {
      prove every rank in 0..21 {
        fields.get(a.naturals(), rank) + fields.get(b.naturals(), rank)
          <= fields.get(book.deck.words[suit], rank)
      } by {
        prove a.copies(:natural(suit, rank)) + b.copies(:natural(suit, rank))
          <= book.deck.count(:natural(suit, rank))
      }
    }
    :set(rank, _, _) => {
      prove every suit in 0..max_suits {
        fields.get(a.naturals(), suit) + fields.get(b.naturals(), suit) <= 7
      } by {
        prove a.copies(:natural(suit, rank)) + b.copies(:natural(suit, rank)) <= 7
      }
    }
  }

  fields.adds(a.naturals(), b.naturals())
  fields.adds(a.wilds(), b.wilds())
}

spec fn is_sum(a: u64, b: u64) -> Bool {
  a + b < 1 << 63 and fields.sum(a + b) == fields.sum(a) + fields.sum(b) and every index in 0..21 {
    fields.get(a + b, index) == fields.get(a, index) + fields.get(b, index)
  }
}

// Melds that can't be joined are shown as groups that can't be.
internal proof fn stay_apart(book: Rulebook, melds: [Meld], groups: [Group]) {
  require are_dealt(book, melds), are_apart(book, melds), groups.size == melds.size
  require every at, meld in melds { is_shown_as(meld, groups[at]) }
  claim are_fully_joined(book.rules, groups)

  prove every later in 0..groups.size {
    every at in 0..later {
      every joined: Group {
        not is_join_of(book.rules, groups[at], groups[later], joined)
      }
    }
  } by {
    prove every card: Card {
      melds[at].copies(card) + melds[later].copies(card) <= book.deck.count(card)
    }

    if is_join_of(book.rules, groups[at], groups[later], joined) {
      finds_join(book, melds[at], melds[later], meld_of(book, joined))
    }
  }
}

spec fn is_shown_as(meld: Meld, group: Group) -> Bool {
  shows(group.cards, meld) and (group.kind is :set(_)) == (meld is :set(_, _, _))
}

// Adding the words of two melds is the only way to join them.
proof fn finds_join(book: Rulebook, a: Meld, b: Meld, joined: Meld) {
  require a.is_allowed(book), b.is_allowed(book), is_join(book, a, b, joined)
  require (a is :set(_, _, _)) == (joined is :set(_, _, _)),
    (b is :set(_, _, _)) == (joined is :set(_, _, _))
  require every card: Card { a.copies(card) + b.copies(card) <= book.deck.count(card) }
  claim can_join(book, a, b)

  is_on_line(book, a, joined)
  is_on_line(book, b, joined)
  words_add(book, a, b)
  prove every field in 0..21 {
    fields.get(joined.wilds(), field) == fields.get(a.wilds() + b.wilds(), field)
      and fields.get(joined.naturals(), field) == fields.get(a.naturals() + b.naturals(), field)
  } by {
    prove joined.copies(:wild(field)) == a.copies(:wild(field)) + b.copies(:wild(field))
    if natural_at(joined, field) is some(card) {
      prove joined.copies(card) == a.copies(card) + b.copies(card)
    }
  }

  fields.same_counts(joined.naturals(), a.naturals() + b.naturals())
  fields.same_counts(joined.wilds(), a.wilds() + b.wilds())
}

// The card that a field of the meld's natural cards counts.
spec fn natural_at(meld: Meld, field: fields.Index) -> Card? {
  match meld {
    :run(suit, _, _) => :natural(suit, field)
    :set(rank, _, _) => if field < max_suits { :natural(field, rank) } else { none }
  }
}

// A piece has a natural card, which gives the whole its suit or its rank.
proof fn is_on_line(book: Rulebook, piece: Meld, whole: Meld) {
  require piece.is_allowed(book), (piece is :set(_, _, _)) == (whole is :set(_, _, _))
  require every card: Card { piece.copies(card) <= whole.copies(card) }
  claim are_alike(piece, whole)

  if natural_at(piece, fields.lowest(piece.naturals())) is some(card) {
    prove 0 < piece.copies(card) <= whole.copies(card)
  }
}
