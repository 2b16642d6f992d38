// The terms that the claims are stated in. They read only the rules as the caller wrote them, and
// nothing that the package works out from those.
import ./cards { Card, Cards }
import ./rules { CardRule, Rules }

// A card that the rules don't list has no copies.
internal spec fn rule_for(rules: Rules, card: Card) -> CardRule {
  listed = match card {
    :natural(suit, rank) => if suit < rules.suits.size { rules.suits[suit].get(rank) } else { none }
    :wild(kind) => rules.wilds.get(kind)
  }

  listed else CardRule { copies: 0, penalty: 0 }
}

// Whether the deck has all of these cards.
internal spec fn can_deal(rules: Rules, hand: Cards) -> Bool {
  every card: Card { hand.count(card) <= rule_for(rules, card).copies }
}
