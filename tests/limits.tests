// Hands near the limits at which one search hands over to another.
import melds { Card, CardRule, Cards, Ending, Game, GroupRule, Rules, SetSuits }
import random
import ./helpers/dealing { shuffled }
import ./helpers/games { joker_rummy }
import ./helpers/invented { any_ending, invent }
import ./models/plain

fn agrees_with_plain(rules: Rules, game: Game, hand: [Card], ending: Ending) -> Bool {
  after = plain.penalties_after_discard(rules, hand)
  var best = List<Card>()
  for at, card in hand {
    if after[at] == after.min() { best.push_unique(card) }
  }

  held = Cards.of(hand)
  discards = game.best_discards(held) else return hand.is_empty()
  game.penalty(held) == plain.penalty(rules, hand)
    and discards.penalty == after.min()
    and discards.cards == Cards.of(best).list()
    and game.useful_draws(held, then: ending) == plain.useful_draws(rules, hand, [], ending)
}

// With no tables, nearly all of a hand is taken apart by the general search.
fn agrees_without_tables(rules: Rules, game: Game, hand: Cards, ending: Ending) -> Bool {
  no_tables = Game(rules, 0)
  game.penalty(hand) == no_tables.penalty(hand)
    and game.best_grouping(hand) == no_tables.best_grouping(hand)
    and game.best_discards(hand) == no_tables.best_discards(hand)
    and game.useful_draws(hand, then: ending) == no_tables.useful_draws(hand, then: ending)
}

test "a hand may cost just less or just more than a byte holds" {
  var rules = Rules(3, [1, 2, 3, 4, 5, 6, 7, 8], copies: 2)
  rules.suits[0][7] = CardRule { copies: 1, penalty: each(243..249) }
  rules.wilds = [CardRule { copies: 1, penalty: each(3, 255, 256) }]
  hand: List<Card> = [:natural(0, 7), :natural(1, 0), :natural(1, 1), :natural(2, 5)]
  expect agrees_with_plain(rules, Game(rules, 2000), hand, each(Ending.all))
}

test "a hand may have more wild cards than the tables reach" (seed: u32) {
  var rng = random.new(seed)
  rules = Rules {
    ..invent(edit rng),
    wilds: [CardRule { copies: 5, penalty: rng.below(9) }, CardRule { copies: 4, penalty: 4 }],
  }

  game = Game(rules, 2000)
  deck = shuffled(edit rng, game.deck())
  wilds = deck.filter(card => card is :wild(_)).first_items(3 + rng.below(7)).list()
  naturals = deck.filter(card => card is not :wild(_))
  hand = wilds + naturals.first_items(10 - wilds.size)
  expect game.penalty(Cards.of(hand)) == plain.penalty(rules, hand)
  expect game.best_discards(Cards.of(hand))?.penalty
    == plain.penalties_after_discard(rules, hand).min()

  larger = Cards.of(wilds + naturals.first_items(rng.below(8)))
  expect agrees_without_tables(rules, game, larger, any_ending(edit rng))
}

// These have ranks with several chunks of choices, and suits with several chunks of holdings.
test "a hand may be crowded into few ranks, or few suits" (seed: u32) {
  var rng = random.new(seed)
  (suits, ranks) = [(7, 2), (5, 3), (3, 5), (2, 8)][rng.below(4)]
  rules = Rules {
    ..Rules(suits, List.filled_by(ranks, _ => rng.below(12)), copies: 1 + rng.below(2)),
    wilds: [CardRule { copies: rng.below(4), penalty: 9 }],
    sets: GroupRule { min_size: 2 + rng.below(3) },
    set_suits: [SetSuits.different, SetSuits.mixed][rng.below(2)],
  }

  game = Game(rules, 8000)
  hand = Cards.of(shuffled(edit rng, game.deck()).first_items(9 + rng.below(6)))
  expect agrees_without_tables(rules, game, hand, any_ending(edit rng))
}

// Cards from only four ranks make many sets, so these hands take several blocks of combinations.
test "the best of a hand may be in any block" {
  set_time_limit(120s)
  game = Game(joker_rummy(), 3000)
  var rng = random.new(1)
  for _ in 0..30 {
    deck = shuffled(edit rng, game.deck())
    crowded = deck.filter(card => card is :wild(_) or (card is :natural(_, rank) and rank % 3 == 1))
    hand = Cards.of(crowded.first_items(11))
    expect agrees_without_tables(joker_rummy(), game, hand, any_ending(edit rng))
  }
}

test "draws are sorted alike in decks of 64 cards and of more, and with large penalties" {
  scale = each(1, 30, 80, 5000)
  rules = Rules {
    ..Rules(4, List.filled_by(16, rank => scale * (1 + rank % 5))),
    wilds: List.filled(each(0, 1), CardRule { copies: 1, penalty: scale }),
  }

  hand: List<Card> = [:natural(3, 13), :natural(3, 14), :natural(0, 4), :natural(1, 4)]
  expect agrees_with_plain(rules, Game(rules, 2000), hand, :discard_one)
}

test "a hand may cost just less or just more than a draw's sort key holds" {
  rules = Rules(4, [1, 2, 3, 500, each(519..524)])
  hand: List<Card> = [:natural(0, 0), :natural(0, 1), :natural(1, 3), :natural(2, 4)]
  expect agrees_with_plain(rules, Game(rules, 2000), hand, each(Ending.all))
}
