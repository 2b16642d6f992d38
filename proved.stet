// This file is only here for its proofs.
import ./cards { Card, Cards, card_at, max_suits }
import ./fields

// Every question about a hand is asked of its Cards. So no answer can depend on the order of the
// hand, or on the calls of `add`, `remove` and `minus` that made it.
pub proof fn same_counts_make_equal_cards(a: Cards, b: Cards) {
  require every card: Card { a.count(card) == b.count(card) }
  claim a == b

  prove every index in 0..=max_suits { a.words[index] == b.words[index] } by {
    prove every field in 0..21 {
      fields.get(a.words[index], field) == fields.get(b.words[index], field)
    } by {
      prove a.count(card_at(index, field)) == b.count(card_at(index, field))
    }
  }
}

pub fn deal_in_two_orders(first: [Card], second: [Card]) -> (Cards, Cards) {
  proved require every card: Card {
    first.count(listed => listed == card) == second.count(listed => listed == card)
  }

  claim if succeeds { result.0 == result.1 }

  (a, b) = (Cards.of(first), Cards.of(second))
  proof same_counts_make_equal_cards(a, b)
  (a, b)
}
