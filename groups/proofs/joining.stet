// Lemmas about joining two melds.
part of joining

// No count spills into the next, since one deck has the cards of both.
proof fn words_add(book: Rulebook, a: Meld, b: Meld) {
  require a.is_packed(), b.is_packed(), Line.of(a) == Line.of(b), are_in_deck(book, a, b)
  claim is_sum(a.naturals(), b.naturals()) and is_sum(a.wilds(), b.wilds())
  claim every card: Card {
    Line.of(a).group(a.naturals() + b.naturals(), a.wilds() + b.wilds()).copies(card)
      == a.copies(card) + b.copies(card)
  }

  match a {
    :run(suit, _, _) => {
      prove every rank in 0..21 {
        fields.get(a.naturals(), rank) + fields.get(b.naturals(), rank)
          <= fields.get(book.deck.words[suit], rank)
      } by {
        prove a.copies(:natural(suit, rank)) + b.copies(:natural(suit, rank))
          <= book.deck.count(:natural(suit, rank))
      }
    }
    :set(rank, _, _) => {
      prove every suit in 0..max_suits {
        fields.get(a.naturals(), suit) + fields.get(b.naturals(), suit) <= 7
      } by {
        prove a.copies(:natural(suit, rank)) + b.copies(:natural(suit, rank)) <= 7
      }
    }
  }

  fields.adds(a.naturals(), b.naturals())
  fields.adds(a.wilds(), b.wilds())
}

spec fn is_sum(a: u64, b: u64) -> Bool {
  a + b < 1 << 63 and fields.sum(a + b) == fields.sum(a) + fields.sum(b) and every index in 0..21 {
    fields.get(a + b, index) == fields.get(a, index) + fields.get(b, index)
  }
}

// A joined group has the first natural card of each piece, and those two cards settle its line.
proof fn need_no_other_line(book: Rulebook, melds: [Meld]) {
  require every meld in melds { meld.is_allowed(book) }, are_apart_along(book, melds, any_line)
  claim are_apart(book, melds)

  prove every later in 0..melds.size {
    every at in 0..later {
      every joined: Meld { not is_join(book, melds[at], melds[later], joined) }
    }
  } by {
    if is_join(book, melds[at], melds[later], joined) {
      is_along_line(book, melds[at], melds[later], joined)
    }
  }
}

proof fn is_along_line(book: Rulebook, a: Meld, b: Meld, joined: Meld) {
  require a.is_allowed(book), b.is_allowed(book), is_join(book, a, b, joined)
  claim any_line(a, b) == Line.of(joined)

  fields.sum_is_zero(a.naturals())
  prove a.is_packed() and a.naturals() != 0 and b.is_packed() and b.naturals() != 0
  (suit, rank) = a.first_natural() else return
  (other_suit, other_rank) = b.first_natural() else return
  (first, second) = (Card.natural(suit, rank), Card.natural(other_suit, other_rank))
  prove a.copies(first) > 0 and joined.copies(first) == a.copies(first) + b.copies(first)
  prove b.copies(second) > 0 and joined.copies(second) == a.copies(second) + b.copies(second)
}

// Melds that can't be joined are shown as groups that can't be.
internal proof fn stay_apart(book: Rulebook, melds: [Meld], groups: [Group]) {
  require are_dealt(book, melds), are_apart(book, melds), groups.size == melds.size
  require every at, meld in melds { shows(groups[at].cards, meld) }
  claim are_fully_joined(book.rules, groups)

  prove every later in 0..groups.size {
    every at in 0..later {
      every joined: Group {
        not is_join_of(book.rules, groups[at], groups[later], joined)
      }
    }
  } by {
    prove every card: Card {
      melds[at].copies(card) + melds[later].copies(card) <= book.deck.count(card)
    }

    if is_join_of(book.rules, groups[at], groups[later], joined) {
      prove is_join(book, melds[at], melds[later], meld_of(book, joined))
    }
  }
}
