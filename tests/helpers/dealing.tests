// Decks and hands as plain lists of cards.
import melds { Card, Cards, Rules }
import random { Rng }

// Every copy of every card that the rules list, in their order. It doesn't ask the package.
pub fn deck_of(rules: Rules) -> List<Card> {
  var deck = List<Card>()
  for suit, ranks in rules.suits {
    for rank, card in ranks { deck.grow_by(card.copies, :natural(suit, rank)) }
  }

  for kind, card in rules.wilds { deck.grow_by(card.copies, :wild(kind)) }
  deck
}

pub fn shuffled_deck(edit rng: Rng, rules: Rules) -> List<Card> {
  var deck = deck_of(rules)
  rng.shuffle(edit deck)
  deck
}

pub fn shuffled(edit rng: Rng, deck: Cards) -> List<Card> {
  var list = deck.list()
  rng.shuffle(edit list)
  list
}

pub fn without(cards: [Card], taken: [Card]) -> List<Card> {
  var rest = copy cards
  for card in taken {
    _ = rest.remove(rest.find(card) else panic("the card is there"))
  }

  rest
}
