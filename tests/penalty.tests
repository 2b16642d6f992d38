import melds { Cards, Game, GroupRule, Rules, TooMany }
import random
import ./helpers/dealing { deck_of, shuffled }
import ./helpers/games { gin, joker_rummy }
import ./helpers/invented { any_table_size, invent }
import ./helpers/notation { cards }
import ./models/plain

test "a gin hand costs what its best runs and sets leave over" {
  game = Game(gin())
  expect game.penalty(cards("")) == 0
  expect game.penalty(cards("Ac 2c 3c 7d 7h 7s 9s Ts Js Qs")) == 0
  expect game.penalty(cards("Qc Kc Ac")) == 21

  // The seven of hearts can be in the run or the set, but not both.
  expect game.penalty(cards("5h 6h 7h 7c 7d")) == 11
  expect game.penalty(cards("7h 8h 9h 7c 7d")) == 14
  expect game.penalty(cards("5h 6h 7h 7c 7d 7s")) == 0
}

test "a second copy or a wild card lowers the penalty only where a group allows it" {
  game = Game(joker_rummy())
  expect game.penalty(cards("5h 6h 7h 7h 7c 7d")) == 0
  expect game.penalty(cards("7h 7h 7c")) == 21
  expect game.penalty(cards("2c 4c Kd Kh *")) == 6
  expect game.penalty(cards("* * +")) == 120

  // A set of four suits has no room for a wild card, so it's split to use two.
  expect game.penalty(cards("9c 9d 9h 9s *")) == 9
  expect game.penalty(cards("9c 9d 9h 9s * +")) == 0
}

test "the cheaper wild card is the one that's left over" {
  rule = GroupRule { max_wilds: 1 }
  expect Game(Rules { ..joker_rummy(), runs: rule, sets: rule }).penalty(cards("+ 2c 3c *")) == 20
}

test "the deck is the one in the rules" (seed: u32) {
  var rng = random.new(seed)
  rules = invent(edit rng)
  expect Game(rules, 0).deck().list() == deck_of(rules)
}

test "a hand that the deck can't deal is refused" {
  expect Game(gin()).penalty(cards(each("Ac Ac", "*"))) fails TooMany { .. }
}

test "no allowed grouping leaves a smaller penalty, in any order of the hand" (seed: u32) {
  var rng = random.new(seed)
  rules = invent(edit rng)
  game = Game(rules, any_table_size(edit rng))
  for size in 0..=10 {
    hand = copy shuffled(edit rng, game.deck()).first_items(size)
    expect game.penalty(Cards.of(hand)) == plain.penalty(rules, hand)
    expect Cards.of(hand) == Cards.of(hand.reversed())
  }
}

// The plain version is too slow for these, but with no tables the answer comes by another route.
test "the tables don't change the penalty of a large hand" (seed: u32) {
  var rng = random.new(seed)
  rules = invent(edit rng)
  (with_tables, no_tables) = (Game(rules, 2000), Game(rules, 0))
  for size in 11..=20 {
    hand = Cards.of(shuffled(edit rng, no_tables.deck()).first_items(size))
    expect with_tables.penalty(hand) == no_tables.penalty(hand)
  }
}
