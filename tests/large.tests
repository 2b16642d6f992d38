// Hands that are too large for the plain version.
import cores
import melds { Card, CardRule, Cards, Draw, Game, Goal, GroupRule, Rules }
import random
import ./helpers/dealing { shuffled }
import ./helpers/games { joker_rummy, largest_deck }
import ./helpers/invented { any_ending, any_table_size, invent }
import ./helpers/notation { cards }
import ./models/join_model
import ./models/plain

fn penalty_after_discard(game: Game, hand: Cards) -> Int? {
  hand.list().map(card => game.penalty(hand.minus(Cards.of([card])))).min()
}

test "the advice agrees with trying each discard and draw" (seed: u32) {
  var rng = random.new(seed)
  game = Game(invent(edit rng), any_table_size(edit rng))
  size = 10 + rng.below(6)
  hand = Cards.of(shuffled(edit rng, game.deck()).first_items(size))
  expect game.best_discards(hand)?.penalty == penalty_after_discard(game, hand)

  ending = any_ending(edit rng)
  unseen = game.deck().minus(hand)
  var helpful = List<Draw>()
  for card in unseen.list() {
    drawn = Cards.of(hand.list() + [card])
    penalty = match ending {
      :keep_all => game.penalty(drawn)
      :discard_one => game.best_discards(drawn)?.penalty else panic("the hand has a card")
    }

    if penalty < game.penalty(hand) {
      helpful.push_unique(Draw { card, unseen: unseen.count(card), penalty })
    }
  }

  expect game.useful_draws(hand, then: ending) == helpful.sorted_by(draw => draw.penalty)
}

test "the whole of the largest deck can be grouped" {
  game = Game(largest_deck(), 2000)
  grouping = game.best_grouping(game.deck())
  expect grouping.penalty == 0 and plain.is_sound(largest_deck(), game.deck().list(), grouping)
  expect join_model.is_fully_joined(largest_deck(), grouping.groups)
}

test "the costliest hand there can be is added up right" {
  set_time_limit(120s)
  game = Game(Rules { ..largest_deck(), runs: none, sets: none }, 2000)
  expect game.penalty(game.deck()) == 1323 * 65_535
  expect game.best_discards(game.deck())?.penalty == 1322 * 65_535
}

test "a run can be as long as a suit" {
  game = Game(Rules { ..largest_deck(), runs: GroupRule { min_size: 21 }, sets: none }, 2000)
  var hand = Cards.of(List.filled_by(19, rank => Card.natural(7, rank + 1)) + [Card.wild(20)])
  expect game.penalty(hand) == 20 * 65_535
  expect game.useful_draws(hand, then: :keep_all).first_items(2).map(draw => draw.card)
    == [:natural(7, 0), :natural(7, 20)]
  hand.add(:natural(7, 20))
  expect game.best_grouping(hand).groups.map(group => group.cards.size) == [21]
}

test "threads can share a game" {
  game = Game(joker_rummy(), 2000)
  hands = ["2c 4c Kd Kh *", "7h 7h 7c", "9c 9d 9h 9s *"].map(text => cards(text))
  expect cores.map(hands, hand => game.penalty(hand)) == [6, 21, 9]
}

// Without sets, each suit is a hand by itself, and all that's left to choose is who gets the
// jokers.
fn penalty_suit_by_suit(game: Game, hand: Cards) -> Int {
  jokers = hand.count(:wild(0))
  var least = List.filled_by(jokers + 1, count => game.penalty(Cards.of(wilds(count))))
  for in_suit in hand.list().chunks_by(card => if card is :natural(suit, _) { suit } else { -1 }) {
    if in_suit[0] is :wild(_) { continue }
    alone = List.filled_by(jokers + 1, count => game.penalty(Cards.of(in_suit + wilds(count))))
    least = List.filled_by(jokers + 1, count => {
      List.filled_by(count + 1, given => alone[given] + least[count - given]).min()
        else panic("it can be given none")
    })
  }

  least[jokers]
}

fn wilds(count: Size) -> List<Card> { List.filled(count, Card.wild(0)) }

fn eight_suits_without_sets() -> Rules {
  Rules {
    ..Rules(8, List.filled_by(13, rank => rank + 1)),
    wilds: [CardRule { copies: 6, penalty: 25 }],
    runs: GroupRule { min_size: 4 },
    sets: none,
  }
}

test "a large hand in a game without sets is answered in good time" {
  game = Game(eight_suits_without_sets(), 2000)
  var rng = random.new(1)
  naturals = shuffled(edit rng, game.deck()).filter(card => card is not :wild(_))
  hand = Cards.of(naturals[..74] + wilds(6))
  expect game.best_grouping(hand).penalty == penalty_suit_by_suit(game, hand)
  expect game.best_discards(hand)?.penalty
    == hand.list().map(card => penalty_suit_by_suit(game, hand.minus(Cards.of([card])))).min()

  draws = game.useful_draws(hand, then: :keep_all)
  expect not draws.is_empty()
  for draw in draws {
    expect draw.penalty == penalty_suit_by_suit(game, Cards.of(hand.list() + [draw.card]))
  }
}

test "a large hand is answered as if sets were forbidden when they need more cards than a rank has" {
  rules = eight_suits_without_sets()
  forbidden = Game(rules, 2000)
  game =
    Game(Rules { ..rules, sets: GroupRule { min_size: 9, max_wilds: 0 }, set_suits: :mixed }, 2000)
  hand = Cards.of(game.deck().list().filter(card => match card {
    :natural(suit, rank) => (suit + rank) % 4 != 3
    :wild(_) => true
  }))

  expect game.penalty(hand) == 214
  expect game.best_grouping(hand) == forbidden.best_grouping(hand)
  expect game.best_discards(hand) == forbidden.best_discards(hand)
  expect game.useful_draws(hand) == forbidden.useful_draws(hand)

  goal = Goal([:either(9), :run(4), :run(4)])
  expect game.plan_toward(goal, hand) == forbidden.plan_toward(goal, hand)
  expect game.discards_toward(goal, hand) == forbidden.discards_toward(goal, hand)
}
