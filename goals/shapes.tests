import random
import ../rules/rules { GroupRule, Rules }
import ../tests/helpers/invented { invent }
import ../tests/models/plain { deck_has_group }

test "a goal's search tries just the kinds of group that the deck can make" (seed: u32) {
  var rng = random.new(seed)
  rules = invent(edit rng)
  size = 2 + rng.below(6)
  sized = Rules {
    ..rules,
    runs: rules.runs.map(rule => GroupRule { ..rule, min_size: size, max_size: size }),
    sets: rules.sets.map(rule => GroupRule { ..rule, min_size: size, max_size: size }),
  }

  shapes = Shapes(Rulebook(rules), Goal([:either(size)])).list
  expect shapes.any(shape => shape.is_run)
    == deck_has_group(rules, cards => plain.is_run(sized, cards))
  expect shapes.any(shape => not shape.is_run)
    == deck_has_group(rules, cards => plain.is_set(sized, cards))
}
