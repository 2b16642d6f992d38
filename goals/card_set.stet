// A set of different cards, with no counts, that's small enough for a search to pass around.
import ../cards { Card, Cards, Row, wild_word }
import ../fields

// A mask uses one bit of each field's three, so three of them are interleaved in each word.
internal type CardSet { words: [u64; 3] }

internal fn CardSet.new() -> CardSet { CardSet { words: [0; 3] } }

// Every kind of wild card.
internal fn CardSet.wilds() -> CardSet {
  var set = CardSet()
  set.add_all(wild_word, fields.ones)
  set
}

internal fn CardSet.of(cards: Cards) -> CardSet {
  var set = CardSet()
  for row in 0..=wild_word { set.add_all(row, cards.words[row]) }
  set
}

// Adds each card that has a count in this word of a hand.
internal fn CardSet.add_all(edit self, row: Row, word: u64) {
  @words[row / 3] |= fields.present(word) << (row % 3)
}

internal fn CardSet.add(edit self, card: Card) { @add_all(card.word(), fields.unit(card.field())) }

internal fn CardSet.remove(edit self, card: Card) {
  @words[card.word() / 3] &= ~(fields.unit(card.field()) << (card.word() % 3))
}

internal fn CardSet.has(self, card: Card) -> Bool {
  ((@words[card.word() / 3] >> (card.word() % 3)) & fields.unit(card.field())) != 0
}

internal fn CardSet.is_empty(self) -> Bool { @words.all(word => word == 0) }

internal fn CardSet.union(self, other: CardSet) -> CardSet {
  var both = self
  for at, word in other.words { both.words[at] |= word }
  both
}

internal fn CardSet.except(self, other: CardSet) -> CardSet {
  var rest = self
  for at, word in other.words { rest.words[at] &= ~word }
  rest
}

internal fn CardSet.overlaps(self, other: CardSet) -> Bool { @except(other).words != @words }
