// Small decks, in which a goal is mostly in reach and many plans tie. The invented games seldom
// have enough of that, or enough wild cards, to try the choice between plans.
import melds { Card, CardRule, Cards, Game, Goal, GroupRule, Need, Rules, SetSuits }
import random { Rng }
import ./helpers/dealing { deck_of, shuffled_deck, without }
import ./helpers/games { gin }
import ./helpers/notation { cards, listed }
import ./models/goal_model { GoalModel, is_sound, shortfall_of }

fn crowded(edit rng: Rng, wild_kinds: Size) -> Rules {
  ranks = 3 + rng.below(2)
  Rules {
    suits: List.filled_by(2 + rng.below(2), _ => priced(edit rng, ranks)),
    wilds: priced(edit rng, wild_kinds),
    runs: GroupRule { max_wilds: rng.below(3) },
    sets: GroupRule { max_wilds: rng.below(3) },
    set_suits: SetSuits.all[rng.below(3)],
  }
}

fn priced(edit rng: Rng, count: Size) -> List<CardRule> {
  List.filled_by(count, _ => CardRule { copies: 1 + rng.below(2), penalty: rng.below(20) })
}

fn agrees_with_model(rules: Rules, needs: [Need], hand: [Card], seen: [Card]) -> Bool {
  (game, goal, model) = (Game(rules, 0), Goal(needs), GoalModel(rules, needs, seen))
  (held, visible) = (Cards.of(hand), Cards.of(seen))
  plan = game.plan_toward(goal, held, visible)
  plan.map(it => shortfall_of(rules, it)) == model.shortfall(hand, seen)
    and (plan.map(it => is_sound(rules, needs, hand, seen, it)) else true)
    and game.draws_toward(goal, held, visible) == model.draws(hand, seen)
    and game.discards_toward(goal, held, visible) == model.discards(hand, seen)
}

fn two_needs(edit rng: Rng) -> List<Need> {
  List.filled_by(2, _ => {
    size = 2 + rng.below(2)
    [Need.run(size), Need.set(size), Need.either(size), Need.either(size)][rng.below(4)]
  })
}

test "a hand may have many cards to spare" (seed: u32) {
  var rng = random.new(seed)
  rules = crowded(edit rng, rng.below(3))
  deck = shuffled_deck(edit rng, rules)
  hand = deck.first_items(6 + rng.below(5))
  expect agrees_with_model(rules, two_needs(edit rng), hand, deck[hand.size..].last_items(3))
}

test "a hand may be mostly wild cards, of several penalties" (seed: u32) {
  var rng = random.new(seed)
  rules = crowded(edit rng, 3)
  deck = shuffled_deck(edit rng, rules)
  hand = deck.filter(card => card is :wild(_)).first_items(1 + rng.below(4)).list()
    + deck.filter(card => card is not :wild(_)).first_items(rng.below(5))
  others = without(deck, hand)
  seen = others[min(2 + rng.below(6), others.size)..]
  expect agrees_with_model(rules, two_needs(edit rng), hand, seen)
}

test "a held wild card is spare if the only kind of group that's left can't have it" {
  rules = Rules {
    ..gin(),
    wilds: [CardRule { copies: 1, penalty: 25 }],
    runs: GroupRule { max_wilds: 0 },
  }

  seen = without(deck_of(rules), listed("2h 3h 4h *"))
  plan = Game(rules, 0).plan_toward(Goal([:either(3)]), cards("*"), Cards.of(seen))
  expect plan?.cards_away == 3 and plan?.spare == cards("*")
}
