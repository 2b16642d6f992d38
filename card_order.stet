// The order in which a search settles the natural cards.
import ./cards { Card, Cards, Rank, Suit }

internal type CardOrder = by_suit | by_rank

// Going by rank has every suit half done at once, and their states multiply in a search's memo. So
// unless a set can tie the suits together, each is finished in turn.
internal fn CardOrder.new(sets_span_suits: Bool) -> CardOrder {
  if sets_span_suits { :by_rank } else { :by_suit }
}

internal fn CardOrder.first(self, cards: Cards) -> (Suit, Rank)? {
  match self {
    :by_suit => cards.first_natural()
    :by_rank => cards.lowest_natural()
  }
}

internal fn CardOrder.sort_key(self, card: Card) -> (Int, Int) {
  match self {
    :by_suit => (card.word(), card.field())
    :by_rank => (card.field(), card.word())
  }
}
