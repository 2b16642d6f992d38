// The terms that the claims are stated in. They read only the rules as the caller wrote them, and
// nothing that the package works out from those.
import ./cards { Card, Cards, card_at, wild_word }
import ./fields
import ./rules { CardRule, Rules }

// A card that the rules don't list has no copies.
internal spec fn rule_for(rules: Rules, card: Card) -> CardRule {
  listed = match card {
    :natural(suit, rank) => if suit < rules.suits.size { rules.suits[suit].get(rank) } else { none }
    :wild(kind) => rules.wilds.get(kind)
  }

  listed else CardRule { copies: 0, penalty: 0 }
}

// Whether the deck has all of these cards.
internal spec fn can_deal(rules: Rules, hand: Cards) -> Bool {
  every card: Card { hand.count(card) <= rule_for(rules, card).copies }
}

// What the cards cost if they're all left over. A row is a suit, or the wild cards.
internal spec fn cost(rules: Rules, cards: Cards) -> Int {
  range_list(0, wild_word + 1).sum(row => cost_of_row(rules, cards, row, fields.per_word))
}

internal spec fn cost_of_row(rules: Rules, cards: Cards, row: Int, end: Int) -> Int {
  if not (0 <= row <= wild_word and 0 < end <= fields.per_word) { return 0 }
  card = card_at(row, end - 1)
  cost_of_row(rules, cards, row, end - 1) + cards.count(card) * rule_for(rules, card).penalty
}
