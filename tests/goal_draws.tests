import melds { Cards, Game, Goal, GoalDraw, GroupRule, Rules, TooMany }
import random
import ./helpers/games {
  contract_rummy, double_gin, four_groups_and_a_pair, gin, gin_with_jokers, mahjong, set_and_run,
  sevens, two_kinds_of_wild,
}
import ./helpers/invented { Question, invent_question }
import ./helpers/notation { cards, listed }
import ./models/goal_model { GoalModel }

fn draws_for(rules: Rules, goal: Goal, hand: Str, seen: Str = "") -> List<GoalDraw> {
  Game(rules, 0).draws_toward(goal, cards(hand), cards(seen))
}

// Each of these cards, with this many unseen copies.
fn draws(names: Str, unseen: Int) -> List<GoalDraw> {
  listed(names).map(card => GoalDraw { card, unseen })
}

test "the draws are those of every plan that's as close, whatever its spare cards cost" {
  expect draws_for(gin(), set_and_run(), sevens) == draws("7s", 1)
  expect draws_for(gin(), set_and_run(), sevens, seen: "7s") == draws("Kc Kd 3h 4h Kh", 1)
}

test "wild cards are draws too, and come last" {
  expect draws_for(gin_with_jokers(), set_and_run(), sevens) == draws("7s", 1) + draws("*", 2)
  expect draws_for(gin_with_jokers(), set_and_run(), sevens, seen: "7s") == draws("*", 2)
}

test "each unseen kind of wild card is a draw, in the order of the rules" {
  goal = Goal([:set(3)])
  expect draws_for(two_kinds_of_wild(), goal, "7c 7d", seen: "7h 7s") == draws("* +", 1)
  expect draws_for(two_kinds_of_wild(), goal, "7c 7d", seen: "7h 7s +") == draws("*", 1)
}

test "the only draw may be another copy of a held card" {
  expect draws_for(double_gin(), Goal([:run(3), :run(3)]), "Ac 2c 2c 3c 3c", seen: "4c 4c")
    == draws("Ac", 1)
}

test "a card isn't a draw if it would only push out a held wild card" {
  rules = Rules { ..gin_with_jokers(), runs: GroupRule { max_wilds: 0 } }
  expect draws_for(rules, set_and_run(), "9c 9d * 2s 3s 4s") == draws("As 5s", 1)
}

test "a hand may be waiting for any of nine cards" {
  expect draws_for(mahjong(), four_groups_and_a_pair(), "Ac Ac Ac 2c 3c 4c 5c 6c 7c 8c 9c 9c 9c")
    == draws("Ac", 1) + draws("2c 3c 4c 5c 6c 7c 8c", 3) + draws("9c", 1)
}

test "a hand that can't have its fifth copy can start a pair anywhere else" {
  found = draws_for(mahjong(), four_groups_and_a_pair(), "Ac 2c 3c 4c 5c 6c 7c 8c 9c Ad Ad Ad Ad")
  expect found
    == draws("Ac 2c 3c 4c 5c 6c 7c 8c 9c", 3)
      + draws("2d 3d 4d 5d 6d 7d 8d 9d Ah 2h 3h 4h 5h 6h 7h 8h 9h", 4)
  expect found.sum(draw => draw.unseen) == 95
}

test "every card is a draw for an empty hand" {
  expect draws_for(gin(), set_and_run(), "")
    == Game(gin(), 0).deck().list().map(card => GoalDraw { card, unseen: 1 })
}

test "there are no draws for a goal that's met or out of reach" {
  expect draws_for(contract_rummy(), Goal([:set(3), :set(3)]), "4c 4c 4d 9h 9h 9s Kd *") == []
  expect draws_for(gin(), Goal([:set(5)]), each("", sevens)) == []
  expect draws_for(gin(), Goal([:run(13)]), "Ac", seen: "2c 2d 2h 2s") == []
}

test "more visible copies than the deck has are refused" {
  expect draws_for(gin(), set_and_run(), "Ac 2c", seen: "2c") fails TooMany { card: :natural(0, 1) }
}

test "the draws are exactly the unseen cards that bring the hand closer" (seed: u32) {
  var rng = random.new(seed)
  Question { rules, needs, hand, seen } = invent_question(edit rng)
  expect Game(rules, 0).draws_toward(Goal(needs), Cards.of(hand), Cards.of(seen))
    == GoalModel(rules, needs, seen).draws(hand, seen)
}
