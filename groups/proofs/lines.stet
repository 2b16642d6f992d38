// Why some cards can be packed along a line in only one way.
part of lines

proof fn is_only_packing(book: Rulebook, meld: Meld) {
  require meld.is_packed(), every card: Card { meld.copies(card) <= book.deck.count(card) }
  claim if meld is :run(suit, ranks, _) { fields.is_part(ranks, book.deck.words[suit]) }
  claim every other: Meld {
    if other.is_allowed(book) and Line.of(other) == Line.of(meld) and have_same_cards(other, meld) {
      other == meld
    }
  } by {
    same_cards(other, meld)
  }

  if meld is :run(suit, ranks, _) {
    prove every rank in 0..21 {
      fields.get(ranks, rank) <= fields.get(book.deck.words[suit], rank)
    } by {
      prove meld.copies(:natural(suit, rank)) <= book.deck.count(:natural(suit, rank))
    }
  }
}

proof fn same_cards(a: Meld, b: Meld) {
  require a.is_packed(), b.is_packed(), Line.of(a) == Line.of(b), have_same_cards(a, b)
  claim a == b

  prove every field in 0..21 {
    fields.get(a.wilds(), field) == fields.get(b.wilds(), field)
      and fields.get(a.naturals(), field) == fields.get(b.naturals(), field)
  } by {
    prove a.copies(:wild(field)) == b.copies(:wild(field))
    if natural_at(a, field) is some(card) { prove a.copies(card) == b.copies(card) }
  }

  fields.same_counts(a.naturals(), b.naturals())
  fields.same_counts(a.wilds(), b.wilds())
}

// The card that a field of the meld's natural cards counts.
spec fn natural_at(meld: Meld, field: fields.Index) -> Card? {
  match meld {
    :run(suit, _, _) => :natural(suit, field)
    :set(rank, _, _) => if field < max_suits { :natural(field, rank) } else { none }
  }
}
