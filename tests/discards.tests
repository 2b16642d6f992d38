import melds { Card, Cards, Discards, Game, TooMany }
import random
import ./helpers/dealing { shuffled }
import ./helpers/games { gin, joker_rummy }
import ./helpers/invented { any_table_size, invent }
import ./helpers/notation { cards, listed }
import ./models/plain

fn discards(text: Str, penalty: Int) -> Discards { Discards { cards: listed(text), penalty } }

test "a gin hand's best discards are all the cards that leave the least" {
  game = Game(gin(), each(0, 2000))
  expect game.best_discards(cards("")) is none
  expect game.best_discards(cards("Kd")) == discards("Kd", 0)
  expect game.best_discards(cards("Ac 2c 3c 4d Qh Ks")) == discards("Qh Ks", 14)
  expect game.best_discards(cards("Ac Ac")) fails TooMany { .. }

  // A finished hand still has to give something up.
  expect game.best_discards(cards("4c 5c 6c 7c")) == discards("4c 7c", 0)
  expect game.best_discards(cards("Ac 2c 3c Kd Kh Ks")) == discards("3c", 3)
}

test "a wild card is discarded if it can't be used" {
  game = Game(joker_rummy(), each(0, 2000))
  expect game.best_discards(cards("2c 9d *")) == discards("*", 11)
  expect game.best_discards(cards("+ + * *")) == discards("*", 90)
}

test "the discards are exactly those that leave the least" (seed: u32) {
  var rng = random.new(seed)
  rules = invent(edit rng)
  game = Game(rules, any_table_size(edit rng))
  for size in 1..=min(10, game.deck().size()) {
    hand = copy shuffled(edit rng, game.deck()).first_items(size)
    after = plain.penalties_after_discard(rules, hand)
    found = game.best_discards(Cards.of(hand)) else panic("the hand isn't empty")
    expect found.penalty == after.min()

    var best = List<Card>()
    for at, card in hand {
      if after[at] == found.penalty { best.push_unique(card) }
    }

    expect found.cards == Cards.of(best).list()
  }
}
