// Lemmas about adding a card to a group.
part of leftovers

// A larger group still has the first natural card, so it lies along one of that card's lines.
proof fn has_two_lines(book: Rulebook, meld: Meld, card: Card) {
  require meld.is_allowed(book)
  claim every larger: Meld {
    if is_extension(book, meld, card, larger) {
      Line.of(larger) == Line.of(meld) or Line.of(larger) == Line.across(meld)
    }
  } by {
    if meld.first_natural() is some((suit, rank)) {
      prove 0 < meld.copies(:natural(suit, rank)) <= larger.copies(:natural(suit, rank))
    }
  }
}

// Melds that can't take a card are shown as groups that can't.
internal proof fn stay_full(book: Rulebook, melds: [Meld], groups: [Group], leftover: Cards) {
  require are_full(book, melds, leftover), groups.size == melds.size
  require every card: Card {
    copies_among(melds, card) + leftover.count(card) <= book.deck.count(card)
  }

  require every at, meld in melds { shows(groups[at].cards, meld) }
  claim have_no_room(book.rules, groups, leftover)

  prove every at in 0..groups.size {
    every added: Card {
      every larger: Group {
        leftover.count(added) == 0 or not is_extension_of(book.rules, groups[at], added, larger)
      }
    }
  } by {
    prove every card: Card {
      melds[at].copies(card) + leftover.count(card) <= book.deck.count(card)
    }

    if leftover.count(added) > 0 and is_extension_of(book.rules, groups[at], added, larger) {
      prove is_extension(book, melds[at], added, meld_of(book, larger))
    }
  }
}
