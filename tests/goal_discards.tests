import melds { Cards, Game, Goal, GoalDiscard, GoalDiscards, Rules, TooMany }
import random
import ./helpers/games { contract_rummy, four_groups_and_a_pair, gin, mahjong, set_and_run, sevens }
import ./helpers/invented { Question, invent_question }
import ./helpers/notation { cards, listed }
import ./models/goal_model { GoalModel }

fn discards_for(rules: Rules, goal: Goal, hand: Str, seen: Str = "") -> GoalDiscards? {
  Game(rules, 0).discards_toward(goal, cards(hand), cards(seen))
}

fn discards(cards_away: Int, names: Str, outs: [Int]) -> GoalDiscards {
  named = listed(names)
  GoalDiscards {
    cards: List.filled_by(named.size, at => GoalDiscard { card: named[at], outs: outs[at] }),
    cards_away,
  }
}

test "a discard is any card that some closest plan can spare" {
  expect discards_for(gin(), set_and_run(), sevens) == discards(1, "Ks", [1])
  expect discards_for(gin(), set_and_run(), sevens, seen: "7s")
    == discards(2, "7c 7d 8h Ks", [3, 3, 2, 2])
}

test "a hand that meets its goal has no outs" {
  expect discards_for(contract_rummy(), Goal([:set(3), :set(3)]), "4c 4c 4d 9h 9h 9s Kd *")
    == discards(0, "4c 4d Kd 9h 9s *", [0; 6])
}

test "the discard with the most outs is first, and ties are in the order of draws" {
  hand = "Ac 2c 3c 4c 5c 6c 7c 8c 9c 5d 5d 2h 3h 5h"
  expect discards_for(mahjong(), four_groups_and_a_pair(), hand) == discards(1, "5h 2h", [8, 4])
  expect discards_for(mahjong(), four_groups_and_a_pair(), hand, seen: "Ah Ah Ah Ah")
    == discards(1, "2h 5h", [4, 4])
}

test "a discard counts as seen, so it can cost more than one card" {
  run = Goal([:run(3)])
  expect discards_for(gin(), run, "5h 6h 7h") == discards(1, "5h 7h", [1, 1])
  expect discards_for(gin(), Goal([:set(4)]), "5c 5d 5h 5s") == discards(4, "5c 5d 5h 5s", [48; 4])
}

test "there's no discard from an empty hand, or if each leaves the goal out of reach" {
  expect discards_for(gin(), set_and_run(), "") is none
  expect discards_for(gin(), Goal([:set(5)]), sevens) is none
  expect discards_for(gin(), Goal([:run(13)]), "Ac", seen: "2c 2d 2h 2s") is none
  expect discards_for(gin(), Goal([:run(13)]), "Ac 2c", seen: "2d 2h 2s") is none
}

test "more visible copies than the deck has are refused" {
  expect discards_for(gin(), set_and_run(), "Ac 2c", seen: "2c") fails TooMany {
    card: :natural(0, 1),
  }
}

test "the discards are exactly those that leave the hand closest" (seed: u32) {
  var rng = random.new(seed)
  Question { rules, needs, hand, seen } = invent_question(edit rng)
  expect Game(rules, 0).discards_toward(Goal(needs), Cards.of(hand), Cards.of(seen))
    == GoalModel(rules, needs, seen).discards(hand, seen)
}
