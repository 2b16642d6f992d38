import random
import ../rules/rules { CardRule, GroupRule, Rules }
import ../tests/helpers/games { gin }
import ../tests/helpers/invented { Question, invent_question }
import ../tests/helpers/notation { cards }
import ../tests/models/goal_model { GoalModel }
import ./goal { Goal, Need }

fn cards_away(rules: Rules, needs: [Need], hand: Cards, seen: Cards) -> Int? {
  book = Rulebook(rules)
  goal = Goal(needs)
  shapes = Shapes(book, goal)
  var keeper = Keeper(book, shapes, book.deck.minus(hand).minus(seen))
  goal.size() - try keeper.most_kept(hand)
}

test "two groups can't wait for the same copy" {
  // Both the set and the run want the 7 of hearts.
  expect cards_away(gin(), [:set(3), :run(3)], cards("7c 7d 6h 8h"), cards("7s")) == 3
}

test "a group with no held natural card takes the kind that has room for the held wild cards" {
  rules = Rules {
    ..gin(),
    wilds: [CardRule { copies: 2, penalty: 25 }],
    runs: GroupRule { max_wilds: 0 },
  }

  expect cards_away(rules, [:either(3)], cards("* *"), Cards()) == 1
  expect cards_away(rules, [:run(3)], cards("* *"), Cards()) == 3
}

test "cards away agrees with the model" (seed: u32) {
  var rng = random.new(seed)
  Question { rules, needs, hand, seen } = invent_question(edit rng)
  expect cards_away(rules, needs, Cards.of(hand), Cards.of(seen))
    == GoalModel(rules, needs, seen).shortfall(hand, seen)?.missing
}
