// Goals and hands of the sizes that real games have, and larger.
import cores
import melds { Card, CardRule, Cards, Game, Goal, GroupRule, Need, Rules }
import random { Rng }
import ./helpers/asking { agrees_with_plans, away }
import ./helpers/dealing { shuffled, without }
import ./helpers/games { contract_rummy, four_groups_and_a_pair, largest_deck, mahjong }
import ./helpers/invented { invent }
import ./helpers/notation { cards }
import ./models/goal_model { GoalModel, is_sound, shortfall_of }

data Table { rules: Rules, goal: Goal, hand_size: Size }

fn real_tables() -> List<Table> {
  [
    Table { rules: mahjong(), goal: four_groups_and_a_pair(), hand_size: 14 },
    Table { rules: contract_rummy(), goal: Goal([:set(3), :run(4), :run(4)]), hand_size: 12 },
  ]
}

test "the advice for a dealt hand agrees with trying each card, early or late in a game" {
  set_time_limit(120s)
  var rng = random.new(1)
  for it in real_tables() {
    game = Game(it.rules, 0)
    for seen in 0..90 by 8 {
      deck = shuffled(edit rng, game.deck())
      expect agrees_with_plans(game, it.goal, deck[..it.hand_size], deck.last_items(seen))
    }
  }
}

// The model is only quick enough for these games when few cards are missing.
test "a real hand that's nearly there gets the model's answers" {
  set_time_limit(120s)
  var rng = random.new(1)
  for it in real_tables() {
    game = Game(it.rules, 0)
    for _ in 0..4 {
      deck = shuffled(edit rng, game.deck())
      var won = cards_for(game, it.goal, deck[..it.hand_size]) else panic("the deck can meet it")
      rng.shuffle(edit won)
      others = without(deck, won)
      (hand, seen) = (won[2..] + others[..it.hand_size + 2 - won.size], others.last_items(60))

      model = GoalModel(it.rules, it.goal.needs, seen)
      (held, visible) = (Cards.of(hand), Cards.of(seen))
      plan = game.plan_toward(it.goal, held, visible) else panic("the two cards are unseen")
      expect shortfall_of(it.rules, plan) == model.shortfall(hand, seen)
      expect game.draws_toward(it.goal, held, visible) == model.draws(hand, seen)
      expect game.discards_toward(it.goal, held, visible) == model.discards(hand, seen)
    }
  }
}

// Some cards that meet the goal, with none to spare.
fn cards_for(game: Game, goal: Goal, hand: [Card]) -> List<Card>? {
  (try game.plan_toward(goal, Cards.of(hand))).groups.flat_map(planned => planned.group.cards)
}

fn invent_large_goal(edit rng: Rng) -> Goal {
  var needs = List<Need>(), room = 21
  while needs.size < 8 and room >= 2 {
    size = min([2, 2, 2, 3, 3, 4][rng.below(6)], room)
    needs.push([Need.run(size), Need.set(size), Need.either(size), Need.either(size)][rng.below(4)])
    room -= size
  }

  Goal(needs.first_items(4 + rng.below(5)))
}

test "when only the cards for a large goal are left, each of them is needed" (seed: u32) {
  var rng = random.new(seed)
  rules = invent(edit rng)
  (game, goal) = (Game(rules, 0), invent_large_goal(edit rng))
  var left = cards_for(game, goal, shuffled(edit rng, game.deck()).first_items(6)) else return
  rng.shuffle(edit left)
  hand = left[..rng.below(left.size)]
  (unseen, seen) = (left[hand.size..], without(game.deck().list(), left))

  plan = game.plan_toward(goal, Cards.of(hand), Cards.of(seen)) else panic("they meet the goal")
  expect plan.cards_away == unseen.size and is_sound(rules, goal.needs, hand, seen, plan)
  expect game.draws_toward(goal, Cards.of(hand), Cards.of(seen)).sum(it => it.unseen) == unseen.size
  expect game.discards_toward(goal, Cards.of(hand), Cards.of(seen)) is none
  expect away(game, goal, hand, seen + unseen[..1]) is none
}

test "the largest goals are answered in the largest deck, with none of it held or all of it" {
  game = Game(largest_deck(), 0)
  goal = Goal(
    each(
      [Need.run(21)],
      List.filled(7, Need.either(3)),
      List.filled(7, Need.set(2)) + [Need.run(7)],
    )
  )

  expect game.plan_toward(goal, Cards())?.cards_away == 21
  expect game.draws_toward(goal, Cards()).sum(draw => draw.unseen) == 1323
  expect game.plan_toward(goal, game.deck())?.spare.size() == 1323 - 21
  expect game.discards_toward(goal, game.deck())?.cards.size == 189
}

test "a large hand with more costly wild cards than most groups can take is planned in good time" {
  rules = Rules {
    ..Rules(5, [3, 4, 5, 6, 7, 8, 9, 10, 10, 10, 10], copies: 2),
    wilds: List.filled(3, CardRule { copies: 5, penalty: 20 }),
    sets: GroupRule { min_naturals: 2 },
    set_suits: :same,
  }

  needs: List<Need> = [
    :run(2),
    :set(2),
    :either(2),
    :run(3),
    :set(3),
    :either(3),
    :run(4),
    :either(2),
  ]
  game = Game(rules, 0)
  var rng = random.new(1)
  hand = shuffled(edit rng, game.deck()).first_items(80).list()
  plan = game.plan_toward(Goal(needs), Cards.of(hand)) else panic("the hand meets the goal")
  expect plan.cards_away == 0 and is_sound(rules, needs, hand, [], plan)
}

test "no penalty is worth another missing card" {
  var rules = Rules(2, [0; 21])
  for edit card in rules.suits[0] { card.penalty = 65_535 }
  hand = List.filled_by(20, rank => Card.natural(0, rank))
    + List.filled_by(21, rank => Card.natural(1, rank))
  expect away(Game(rules, 0), Goal([:run(21)]), hand, []) == 0
}

test "threads can share a game and its goals" {
  game = Game(contract_rummy(), 0)
  goals = [Goal([:set(3), :set(3)]), Goal([:run(4)]), Goal([:set(3), :run(4)])]
  hand = cards("4c 4c 4d 9h 9h 9s Kd *")
  expect cores.map(goals, goal => game.plan_toward(goal, hand)?.cards_away) == [0, 2, 2]
}
