// Large hands under ordinary rules, whose groups overlap in millions of ways. A search that can't
// rule most of those out runs into a test's limit on work.
import melds { Card, CardRule, Cards, Discards, Game, GroupRule, Rules }
import random
import ./helpers/dealing { shuffled, without }
import ./helpers/notation { by_suit, listed }
import ./models/plain

fn three_decks() -> Rules {
  Rules {
    ..Rules(4, [1, 2, 3, 4, 5, 6, 7, 8, 9, 10, 10, 10, 10], copies: 3),
    wilds: [CardRule { copies: 6, penalty: 25 }],
  }
}

fn free_wild_fives() -> Rules {
  var rules = Rules { ..three_decks(), wilds: List.filled(5, CardRule { copies: 3, penalty: 0 }) }
  for edit suit in rules.suits { suit[4].copies = 0 }
  rules
}

test "the draws for 60 cards come in good time" {
  game = Game(three_decks(), 2000)
  hand = Cards.of(
    by_suit(["A234456799KKK", "AA2333455677889TTJJ", "AA223345567KK", "A223345668TQK"])
      + listed("* *")
  )
  expect game.penalty(hand) == 63

  draws = game.useful_draws(hand)
  expect draws.size == 42
  expect draws[..6].map(draw => (draw.card, draw.penalty))
    == listed("9d Qd Kd Js Ks *").map(card => (card, 33))
}

test "the advice for 65 cards, of which eight are wild, comes in good time" {
  game = Game(free_wild_fives(), 2000)
  hand = Cards.of(
    by_suit(["A234446667TQQK", "A2234467889JJ", "AA22367789JJJQKKK", "233347899TJQK"])
      + [1, 2, 2, 3, 3, 4, 4, 4].map(kind => Card.wild(kind))
  )

  expect game.penalty(hand) == 10
  expect game.best_discards(hand) == Discards { cards: listed("6c 4d 8d 9s"), penalty: 6 }
  expect game.useful_draws(hand).first()?.penalty == 3
}

fn two_naturals_and_long_runs() -> Rules {
  Rules {
    ..three_decks(),
    runs: GroupRule { min_size: 4, min_naturals: 2 },
    sets: GroupRule { min_naturals: 2 },
  }
}

test "every question about a large dealt hand is answered in good time, and the answers agree" {
  rules = each(three_decks(), free_wild_fives(), two_naturals_and_long_runs())
  size = each(45, 50, 55, 60)
  var rng = random.new(size)
  game = Game(rules, 2000)
  hand = copy shuffled(edit rng, game.deck())[..size]
  expect plain.is_sound(rules, hand, game.best_grouping(Cards.of(hand)))

  best = game.best_discards(Cards.of(hand)) else panic("the hand has a card")
  expect game.penalty(Cards.of(without(hand, best.cards[..1]))) == best.penalty
  for draw in game.useful_draws(Cards.of(hand)).first_items(2) {
    expect game.best_discards(Cards.of(hand + [draw.card]))?.penalty == draw.penalty
  }
}
