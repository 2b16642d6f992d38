// Lemmas about joining two melds.
part of joining

// Whether they're runs of one suit, or sets of one rank.
spec fn are_alike(a: Meld, b: Meld) -> Bool {
  match a {
    :run(suit, _, _) => b.is_run_of(suit)
    :set(rank, _, _) => b.is_set_of(rank)
  }
}

// No count spills into the next, since one deck has the cards of both.
proof fn words_add(book: Rulebook, a: Meld, b: Meld) {
  require a.is_packed(), b.is_packed(), are_alike(a, b), are_in_deck(book, a, b)
  claim is_sum(a.naturals(), b.naturals()) and is_sum(a.wilds(), b.wilds())
  claim if a is :run(suit, _, _) {
    fields.is_part(a.naturals() + b.naturals(), book.deck.words[suit])
  }

  match a {
    :run(suit, _, _) => {
      prove every rank in 0..21 {
        fields.get(a.naturals(), rank) + fields.get(b.naturals(), rank)
          <= fields.get(book.deck.words[suit], rank)
      } by {
        prove a.copies(:natural(suit, rank)) + b.copies(:natural(suit, rank))
          <= book.deck.count(:natural(suit, rank))
      }
    }
    :set(rank, _, _) => {
      prove every suit in 0..max_suits {
        fields.get(a.naturals(), suit) + fields.get(b.naturals(), suit) <= 7
      } by {
        prove a.copies(:natural(suit, rank)) + b.copies(:natural(suit, rank)) <= 7
      }
    }
  }

  fields.adds(a.naturals(), b.naturals())
  fields.adds(a.wilds(), b.wilds())
}

spec fn is_sum(a: u64, b: u64) -> Bool {
  a + b < 1 << 63 and fields.sum(a + b) == fields.sum(a) + fields.sum(b) and every index in 0..21 {
    fields.get(a + b, index) == fields.get(a, index) + fields.get(b, index)
  }
}

// Melds that can't be joined are shown as groups that can't be.
internal proof fn stay_apart(book: Rulebook, melds: [Meld], groups: [Group]) {
  require are_dealt(book, melds), are_apart(book, melds), groups.size == melds.size
  require every at, meld in melds { shows(groups[at].cards, meld) }
  claim are_fully_joined(book.rules, groups)

  prove every later in 0..groups.size {
    every at in 0..later {
      every joined: Group {
        not is_join_of(book.rules, groups[at], groups[later], joined)
      }
    }
  } by {
    prove every card: Card {
      melds[at].copies(card) + melds[later].copies(card) <= book.deck.count(card)
    }

    if is_join_of(book.rules, groups[at], groups[later], joined) {
      prove is_join(book, melds[at], melds[later], meld_of(book, joined))
    }
  }
}

// Melds that can't take a card are shown as groups that can't.
internal proof fn stay_full(book: Rulebook, melds: [Meld], groups: [Group], leftover: Cards) {
  require are_full(book, melds, leftover), groups.size == melds.size
  require every card: Card {
    copies_among(melds, card) + leftover.count(card) <= book.deck.count(card)
  }

  require every at, meld in melds { shows(groups[at].cards, meld) }
  claim have_no_room(book.rules, groups, leftover)

  prove every at in 0..groups.size {
    every added: Card {
      every larger: Group {
        leftover.count(added) == 0 or not is_extension_of(book.rules, groups[at], added, larger)
      }
    }
  } by {
    prove every card: Card {
      melds[at].copies(card) + leftover.count(card) <= book.deck.count(card)
    }

    if leftover.count(added) > 0 and is_extension_of(book.rules, groups[at], added, larger) {
      prove is_join(book, melds[at], Meld.of(added), meld_of(book, larger))
    }
  }
}

// Adding the words of two melds is the only way to join them along their own suit or rank.
proof fn is_only_join(book: Rulebook, a: Meld, b: Meld, sum: Meld) {
  require are_alike(a, b),
    are_alike(a, sum),
    is_sum(a.naturals(), b.naturals()),
    is_sum(a.wilds(), b.wilds())
  require sum.naturals() == a.naturals() + b.naturals(),
    sum.wilds() == a.wilds() + b.wilds(),
    sum.is_packed()
  claim every card: Card { sum.copies(card) == a.copies(card) + b.copies(card) }
  claim every joined: Meld {
    if are_alike(a, joined) and is_join(book, a, b, joined) { joined == sum }
  }

  prove every joined: Meld {
    if are_alike(a, joined) and is_join(book, a, b, joined) { joined == sum }
  } by {
    same_cards(joined, sum)
  }
}

proof fn same_cards(a: Meld, b: Meld) {
  require a.is_packed(),
    b.is_packed(),
    are_alike(a, b),
    every card: Card { a.copies(card) == b.copies(card) }
  claim a == b

  prove every field in 0..21 {
    fields.get(a.wilds(), field) == fields.get(b.wilds(), field)
      and fields.get(a.naturals(), field) == fields.get(b.naturals(), field)
  } by {
    prove a.copies(:wild(field)) == b.copies(:wild(field))
    if natural_at(a, field) is some(card) { prove a.copies(card) == b.copies(card) }
  }

  fields.same_counts(a.naturals(), b.naturals())
  fields.same_counts(a.wilds(), b.wilds())
}

// The card that a field of the meld's natural cards counts.
spec fn natural_at(meld: Meld, field: fields.Index) -> Card? {
  match meld {
    :run(suit, _, _) => :natural(suit, field)
    :set(rank, _, _) => if field < max_suits { :natural(field, rank) } else { none }
  }
}
