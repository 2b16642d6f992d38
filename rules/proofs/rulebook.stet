// Lemmas that tie a Rulebook to the caller's rules.
part of rulebook

pub proof fn cost_is_weight(book: Rulebook, cards: Cards) {
  claim cost(book.rules, cards) == book.weight_before(cards.words, wild_word + 1)

  rows_are_weights(book, cards, wild_word + 1)
}

proof fn rows_are_weights(book: Rulebook, cards: Cards, end: Int) {
  require 0 <= end <= wild_word + 1
  claim range_list(0, end).sum(row => cost_of_row(book.rules, cards, row, fields.per_word))
    == book.weight_before(cards.words, end)

  if end > 0 {
    rows_are_weights(book, cards, end - 1)
    row_is_weight(book, cards, end - 1, fields.per_word)
  }
}

proof fn row_is_weight(book: Rulebook, cards: Cards, row: Int, end: Int) {
  require 0 <= row <= wild_word, 0 <= end <= fields.per_word
  claim cost_of_row(book.rules, cards, row, end)
    == fields.weight_before(cards.words[row], book.penalties[row], end)

  if end > 0 { row_is_weight(book, cards, row, end - 1) }
}

pub proof fn has_each_card(book: Rulebook, held: Cards) {
  claim book.has(held) == every card: Card { held.count(card) <= book.deck.count(card) }

  prove every row in 0..=wild_word {
    every field in 0..21 {
      held.count(card_at(row, field)) == fields.get(held.words[row], field)
        and book.deck.count(card_at(row, field)) == fields.get(book.deck.words[row], field)
    }
  }
}

// The deck has no cards beyond its suits and ranks.
pub proof fn stays_in_deck(book: Rulebook, suit: Suit) {
  claim every rank in 0..21 {
    fields.get(book.deck.words[suit], rank) == 0
      or (suit < book.suit_count and rank < book.rank_count)
  }

  prove every rank in 0..21 {
    fields.get(book.deck.words[suit], rank) == rule_for(book.rules, :natural(suit, rank)).copies
  }
}
