import random
import ../rules/rules { Rules }
import ../tests/helpers/dealing { shuffled_deck }
import ../tests/helpers/games { gin }
import ../tests/helpers/invented { invent, invent_needs }
import ../tests/helpers/notation { cards }
import ../tests/models/goal_model { GoalModel }
import ./goal { Goal, Need }

fn can_reach(rules: Rules, needs: [Need], held: Cards) -> Bool {
  book = Rulebook(rules)
  shapes = Shapes(book, Goal(needs))
  var finisher = Finisher(book, shapes)
  finisher.can_reach(held)
}

test "a card can't serve two needs" {
  expect not can_reach(gin(), [:set(3), :run(4)], cards("7c 7d 5h 6h 7h 8h Ks"))
  expect can_reach(gin(), [:set(3), :run(4)], cards("7c 7d 5h 6h 7h 8h 7s"))
}

test "a need for either kind is saved for the group that nothing else can use" {
  expect can_reach(gin(), [:either(3), :run(3)], cards("Ac 2c 3c 9c 9d 9h"))
}

test "a goal is in reach exactly when the model can meet it" (seed: u32) {
  var rng = random.new(seed)
  rules = invent(edit rng)
  needs = invent_needs(edit rng)
  deck = shuffled_deck(edit rng, rules)
  held = deck.first_items(rng.below(14))
  seen = deck[held.size..]
  expect can_reach(rules, needs, Cards.of(held))
    == (GoalModel(rules, needs, seen).shortfall(held, seen) is not none)
}
