// A goal of many pairs has millions of plans that tie. Advice that looks at each of them runs into
// a test's limit on work.
import melds {
  Card, Cards, Game, Goal, GoalDiscard, GoalDiscards, GoalDraw, GroupRule, Need, Rules,
}
import random
import ./helpers/asking { agrees_with_plans }
import ./helpers/dealing { deck_of, shuffled }
import ./helpers/games { contract_rummy, gin }
import ./helpers/notation { by_suit }

const joker = Card.wild(0)

fn natural_pairs() -> Rules {
  two_naturals = GroupRule { min_naturals: 2 }
  Rules { ..contract_rummy(), runs: two_naturals, sets: two_naturals, set_suits: :same }
}

fn seven_pairs_and(need: Need) -> Goal { Goal(List.filled(7, Need.set(2)) + [need]) }

test "a joker that only a set has room for doesn't stall the advice" {
  (game, goal) = (Game(Rules { ..natural_pairs(), runs: none }, 0), seven_pairs_and(:set(3)))
  naturals = by_suit(["A23456789TJQK", "A23456789TJQK"])
  hand = Cards.of(naturals + [joker])
  expect game.draws_toward(goal, hand) == naturals.map(card => GoalDraw { card, unseen: 1 })
  expect game.discards_toward(goal, hand)
    == GoalDiscards { cards: naturals.map(card => GoalDiscard { card, outs: 25 }), cards_away: 8 }
}

test "a joker that only a run has room for doesn't stall the discards" {
  naturals = by_suit(["3567", "345678K", "23679JK", "2JK"])
  cards =
    [GoalDiscard { card: joker, outs: 21 }] + naturals.map(card => GoalDiscard { card, outs: 20 })
  expect Game(natural_pairs(), 0)
      .discards_toward(seven_pairs_and(:run(3)), Cards.of(naturals + [joker]))
    == GoalDiscards { cards, cards_away: 7 }
}

// The fewer pairs a hand already has, the more plans tie.
test "the advice for many pairs keeps up with the plans, however much room there is for jokers" {
  need = each(Need.run(3), Need.set(3), Need.either(3), Need.run(4), Need.either(4))
  jokers = each(0..4)
  var rng = random.new(10 * need.size() + jokers)
  game = Game(natural_pairs(), 0)
  one_deck = shuffled(edit rng, Cards.of(deck_of(gin())))
  hand = one_deck[..18 + rng.below(8)] + one_deck[..rng.below(2)] + List.filled(jokers, joker)
  expect agrees_with_plans(game, seven_pairs_and(need), hand, one_deck.last_items(rng.below(20)))
}
