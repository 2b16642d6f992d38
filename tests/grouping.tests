import melds { Cards, Game, Group, Grouping, TooMany }
import random
import ./helpers/dealing { shuffled }
import ./helpers/games { gin, joker_rummy, no_fives }
import ./helpers/invented { any_table_size, invent }
import ./helpers/notation { cards, listed }
import ./models/join_model
import ./models/plain

test "a card that two groups want goes where it saves the most" {
  expect Game(gin()).best_grouping(cards("7h Kc 5h 7d 6h 7c")) == Grouping {
    groups: [Group { kind: :set(6), cards: listed("7c 7d 7h") }],
    leftover: cards("5h 6h Kc"),
    penalty: 21,
  }
}

test "a wild card is shown in the place that it fills" {
  game = Game(joker_rummy(), 2000)
  (hand, first_rank) = each(("4s * 6s", 3), ("4s 5s *", 3), ("* Qs Ks", 10), ("* + Ks", 10))
  expect game.best_grouping(cards(hand)).groups
    == [Group { kind: :run(3, first_rank), cards: listed(hand) }]
}

test "a wild card can stand for a card that the deck lacks" {
  expect Game(no_fives()).best_grouping(cards("4c 6c *")) == Grouping {
    groups: [Group { kind: :run(0, 3), cards: listed("4c * 6c") }],
    leftover: Cards(),
    penalty: 0,
  }
}

test "a hand that the deck can't deal has no grouping" {
  expect Game(gin(), 0).best_grouping(cards("Ac Ac")) fails TooMany { .. }
}

test "the grouping is allowed, is the hand, and can't be beaten" (seed: u32) {
  var rng = random.new(seed)
  rules = invent(edit rng)
  game = Game(rules, any_table_size(edit rng))
  for size in 0..=20 {
    var hand = copy shuffled(edit rng, game.deck()).first_items(size)
    grouping = game.best_grouping(Cards.of(hand))
    expect plain.is_sound(rules, hand, grouping)
    expect join_model.is_fully_joined(rules, grouping.groups)
    if size <= 9 { expect grouping.penalty == plain.penalty(rules, hand) }

    rng.shuffle(edit hand)
    expect game.best_grouping(Cards.of(hand)) == grouping
  }
}
