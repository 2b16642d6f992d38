// Hands of the size that real games deal, with every answer compared with the model's.
import melds { Card, CardRule, Cards, Ending, Game, GroupRule, Rules, SetSuits }
import random { Rng }
import ./helpers/dealing { shuffled_deck }
import ./helpers/games { five_suits, gin, joker_rummy, tiles }
import ./helpers/invented { any_table_size, invent }
import ./helpers/notation { listed }
import ./models/join_model
import ./models/penalty_model { Model }
import ./models/plain

fn expect_right_answers(rules: Rules, game: Game, hand: [Card], seen: [Card]) {
  var model = Model(rules)
  held = Cards.of(hand)
  expect game.penalty(held) == model.penalty(hand)
  expect game.best_discards(held) == model.best_discards(hand)

  grouping = game.best_grouping(held)
  expect plain.is_sound(rules, hand, grouping) and grouping.penalty == model.penalty(hand)
  expect join_model.is_fully_joined(rules, grouping.groups)
  for ending in Ending.all {
    expect game.useful_draws(held, Cards.of(seen), ending) == model.useful_draws(hand, seen, ending)
  }
}

// A hand that's being played has far more groups than one that was just dealt. Its Cards are kept
// by `add` and `remove`, as a simulation's are.
fn play(edit rng: Rng, rules: Rules, game: Game, hand_size: Size) {
  deck = shuffled_deck(edit rng, rules)
  var hand = Cards.of(deck[..hand_size]), seen = List<Card>()
  for card in deck[hand_size..].first_items(rng.below(16)) {
    hand.add(card)
    discards = game.best_discards(hand) else panic("the hand has a card")
    expect discards == Model(rules).best_discards(hand.list())

    discard = rng.choice(discards.cards) else panic("some discard is best")
    expect hand.remove(discard) and hand == Cards.of(hand.list())
    seen.push(discard)
  }

  expect_right_answers(rules, game, hand.list(), seen)
}

test "hands of real games, with the tables that a caller gets" {
  set_time_limit(120s)
  (rules, hand_size) = each((gin(), 10), (joker_rummy(), 14), (five_suits(), 13), (tiles(), 13))
  game = Game(rules)
  var rng = random.new(1)
  for _ in 0..25 { play(edit rng, rules, game, hand_size) }
}

test "a real game's hand of 10 to 14 cards" (seed: u32) {
  var rng = random.new(seed)
  rules = [gin(), joker_rummy(), five_suits(), tiles()][rng.below(4)]
  play(edit rng, rules, Game(rules, any_table_size(edit rng)), 10 + rng.below(5))
}

test "an invented game's hand of 10 to 14 cards" (seed: u32) {
  var rng = random.new(seed)
  rules = invent(edit rng)
  deck = shuffled_deck(edit rng, rules)
  hand = deck.first_items(10 + rng.below(5))
  seen = deck.last_items(rng.below(deck.size - hand.size + 1))
  expect_right_answers(rules, Game(rules, any_table_size(edit rng)), hand, seen)
}

// Cards from only a few ranks make many sets, so these hands take several blocks of combinations.
test "a hand that's crowded into a few ranks" (seed: u32) {
  var rng = random.new(seed)
  suits = 3 + rng.below(4)
  rules = Rules {
    ..Rules(suits, List.filled_by(6, _ => 1 + rng.below(11)), copies: 1 + rng.below(2)),
    wilds: [CardRule { copies: 3, penalty: rng.below(12) }],
    sets: GroupRule { min_size: 3 + rng.below(2) },
    set_suits: [SetSuits.different, SetSuits.mixed][rng.below(2)],
  }

  ranks = List.filled_by(4, _ => rng.below(6))
  naturals =
    shuffled_deck(edit rng, rules).filter(card => card is :natural(_, rank) and ranks.has(rank))
  hand = naturals.first_items(9 + rng.below(4)) + List.filled(rng.below(3), Card.wild(0))
  expect_right_answers(rules, Game(rules, 8000), hand, [])
}

test "a draw may help only in a later block, whose combinations all use every wild card" {
  hand = listed("Ac 2c 2c 3c 5c Ad Ah 2h Th 2s 3s 5s Ts +")
  expect_right_answers(joker_rummy(), Game(joker_rummy()), hand, [])
}

// Another 7 of clubs would make a set with the 7 of diamonds and the joker, but not with its twin.
test "a second copy of a card may be drawn for a set, whichever suit can best spare its own" {
  hand = listed(each("7c 7d 8d 9d Td Ks *", "5c 6c 7c 7d Ks *", "7c 7d 7h 7s Ks *", "7c 7d Ks *"))
  expect_right_answers(joker_rummy(), Game(joker_rummy()), hand, [])
}

// The tables' costs are bytes here, and a few costly cards bring the sums to either side of 255.
test "a hand that costs about as much as a byte holds" (seed: u32) {
  var rng = random.new(seed), rules = joker_rummy()
  deck = shuffled_deck(edit rng, rules)
  for card in deck[..3] {
    if card is :natural(suit, rank) { rules.suits[suit][rank].penalty = 40 + rng.below(50) }
  }

  rules.wilds[0].penalty = 50 + rng.below(250)
  expect_right_answers(rules, Game(rules, 2000), deck[..10 + rng.below(3)], [])
}

// The searches are compiled for each of these counts, for bytes and for wider costs, or decline it.
test "a hand with up to eight wild cards" (seed: u32) {
  var rng = random.new(seed)
  scale = [1, 100][rng.below(2)]
  rule = GroupRule { min_naturals: 1 + rng.below(3), max_wilds: 1 + rng.below(3) }
  rules = Rules {
    ..Rules(4, List.filled_by(9, _ => scale * rng.below(12))),
    wilds: List.filled_by(3, _ => CardRule { copies: 3, penalty: scale * rng.below(4) }),
    runs: rule,
    sets: rule,
  }

  deck = shuffled_deck(edit rng, rules)
  wilds = deck.filter(card => card is :wild(_)).first_items(rng.below(9)).list()
  hand = wilds + deck.filter(card => card is not :wild(_)).first_items(12 - wilds.size)
  expect_right_answers(rules, Game(rules, 2000), hand, [])
}

// The long suit is beyond the rows of draws, or the table of costs, or the fast searches' reach.
test "a hand that's nearly all of one suit" (seed: u32) {
  var rng = random.new(seed)
  deck = shuffled_deck(edit rng, joker_rummy())
  long = deck.filter(card => card is :natural(0, _)).first_items(4 + rng.below(6)).list()
  hand = long + deck.filter(card => card is not :natural(0, _)).first_items(11 - long.size)
  expect_right_answers(joker_rummy(), Game(joker_rummy(), 3000), hand, [])
}

test "a wild card that no group can take may be the best draw, in any block" (seed: u32) {
  var rng = random.new(seed)
  rule = GroupRule { max_wilds: 0 }
  rules = Rules {
    ..Rules(5, List.filled_by(4, _ => 2 + rng.below(10))),
    wilds: [CardRule { copies: 1, penalty: 1 }],
    runs: rule,
    sets: rule,
  }

  hand = shuffled_deck(edit rng, rules).filter(card => card is not :wild(_))
  expect_right_answers(rules, Game(rules, 2000), hand[..12], [])
}

// With groups of just one size, only some numbers of wild cards fit a suit or a rank.
test "a few natural cards may have to take many wild cards" (seed: u32) {
  var rng = random.new(seed)
  size = 2 + rng.below(4)
  rule = GroupRule { min_size: size, max_size: size }
  rules = Rules {
    ..Rules(2 + rng.below(3), List.filled_by(6, _ => rng.below(12)), copies: 2),
    wilds: [CardRule { copies: 7, penalty: 20 }],
    runs: if rng.below(2) == 0 { rule } else { none },
    sets: if rng.below(4) > 0 { rule } else { none },
    set_suits: SetSuits.all[rng.below(3)],
  }

  ranks = 1 + rng.below(6)
  naturals =
    shuffled_deck(edit rng, rules).filter(card => card is :natural(_, rank) and rank < ranks)
  hand = naturals.first_items(2 + rng.below(5)) + List.filled(2 + rng.below(6), Card.wild(0))
  expect_right_answers(rules, Game(rules, [400, 2000][rng.below(2)]), hand, [])
}

test "one suit may take more wild cards than its table has discards for" {
  wilds = each(1..=7)
  rules = Rules {
    ..Rules(1, [3, 1, 4, 1, 5, 9, 2, 6]),
    wilds: [CardRule { copies: 7, penalty: 20 }],
    runs: GroupRule { min_size: wilds + 1, max_size: wilds + 1 },
  }

  hand = List.filled(wilds, Card.wild(0)) + [:natural(0, 2), :natural(0, 5)]
  for doublings in 0..9 {
    expect_right_answers(rules, Game(rules, 100 << doublings), hand, [])
  }
}

// The tables reach columns of seven cards here, whose sets can depend on which suit is drawn.
test "a hand that's all of one rank" (seed: u32) {
  var rng = random.new(seed)
  min_size = 2 + rng.below(4)
  rules = Rules {
    ..Rules(4 + rng.below(2), [1 + rng.below(9)], copies: 2),
    wilds: [CardRule { copies: 6, penalty: 20 }],
    sets: GroupRule {
      min_size,
      max_size: min_size + rng.below(3),
      min_naturals: 1 + rng.below(min_size),
      max_wilds: rng.below(5),
    },
    set_suits: [SetSuits.different, SetSuits.mixed][rng.below(2)],
  }

  game = Game(rules)
  for size in 3..=7 {
    naturals = shuffled_deck(edit rng, rules).filter(card => card is not :wild(_))
    expect_right_answers(
      rules,
      game,
      naturals[..size] + List.filled(rng.below(6), Card.wild(0)),
      [],
    )
  }
}

// Five cards and two wild cards are too many for one set, and a sixth card makes it two.
test "a draw may turn one set into two" {
  rules = Rules {
    ..Rules(5, [8], copies: 2),
    wilds: [CardRule { copies: 6, penalty: 20 }],
    sets: GroupRule { min_size: 4, max_size: 6, min_naturals: 3, max_wilds: 2 },
    set_suits: :mixed,
  }

  hand = List.filled_by(5, suit => Card.natural(suit, 0)) + [:wild(0), :wild(0)]
  expect_right_answers(rules, Game(rules), hand, [])
}
