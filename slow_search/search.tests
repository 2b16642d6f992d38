import random { Rng }
import ../rules/rules { CardRule, GroupRule, Rules }
import ../tests/helpers/dealing { shuffled }
import ../tests/helpers/invented { any_ending, invent }
import ../tests/models/penalty_model { Model }
import ../tests/models/plain { deck_has_group }
import ./advice

const side = 8
const max_part_size = 5

fn any_rule(edit rng: Rng) -> GroupRule {
  GroupRule { min_size: 2 + rng.below(3), max_wilds: 1 + rng.below(2) }
}

// Each of these games keeps its groups within one suit, or else within one rank.
type Separation = no_sets | sets_of_copies | sets_of_one | no_runs

fn separated(edit rng: Rng, separation: Separation) -> Rules {
  rules = Rules {
    ..Rules(side, List.filled_by(side, _ => 1 + rng.below(11)), copies: 2),
    wilds: [CardRule { copies: 3, penalty: rng.below(30) }],
    runs: any_rule(edit rng),
    sets: any_rule(edit rng),
  }

  match separation {
    :no_sets => Rules { ..rules, sets: none }
    :sets_of_copies => Rules { ..rules, set_suits: :same }
    :sets_of_one => Rules { ..rules, sets: GroupRule { min_size: 1, max_size: 1 } }
    :no_runs => Rules { ..rules, runs: none }
  }
}

// The memo has an entry for each hand that was searched, so its size measures the work. Solving the
// parts in turn takes at most each subset of one part, with each number of wild cards and each
// ending.
test "the work for parts of a hand that share no group adds up, and doesn't multiply" (seed: u32) {
  var rng = random.new(seed)
  separation = Separation.all[rng.below(Separation.all.size)]
  book = Rulebook(separated(edit rng, separation))
  wilds = rng.below(4)
  var hand = Cards.of(List.filled(wilds, :wild(0))), subsets = 0
  for part_number in 0..side {
    var places = List.filled_by(2 * side, at => at / 2)
    rng.shuffle(edit places)
    size = max_part_size - rng.below(2)
    subsets += 1 << size
    for place in places[..size] {
      hand.add(
        if separation is :no_runs {
          :natural(place, part_number)
        } else {
          :natural(part_number, place)
        }
      )
    }
  }

  fast = FastTables(book, 0)
  for ending in Ending.all {
    var search = Search(book, fast)
    _ = search.least(hand, ending)
    expect search.memo.size <= subsets * (wilds + 1) * Ending.all.size
  }
}

// The hands that are searched, in order.
fn searched(rules: Rules, hand: Cards) -> List<(Cards, Ending)> {
  book = Rulebook(rules)
  fast = FastTables(book, 0)
  var search = Search(book, fast)
  _ = search.least(hand, :discard_one)
  search.memo.keys()
}

test "a kind of group that the deck can't make takes the same work as one that's forbidden" (
  seed: u32,
) {
  var rng = random.new(seed)
  rules = invent(edit rng)
  var forbidding = copy rules
  if not deck_has_group(rules, cards => plain.is_run(rules, cards)) { forbidding.runs = none }
  if not deck_has_group(rules, cards => plain.is_set(rules, cards)) { forbidding.sets = none }

  hand = Cards.of(shuffled(edit rng, Rulebook(rules).deck).first_items(14))
  expect searched(rules, hand) == searched(forbidding, hand)
}

fn with_patience(book: Rulebook, fast: FastTables, patience: Int) -> Search {
  Search { ..Search(book, fast), appraiser: Appraiser(book, patience) }
}

// A hand that the model can take is never slow enough to be appraised otherwise.
test "a search that appraises from its first step gets the model's answers" (seed: u32) {
  var rng = random.new(seed)
  rules = invent(edit rng)
  book = Rulebook(rules)
  fast = FastTables(book, 0)
  hand = copy shuffled(edit rng, book.deck).first_items(4 + rng.below(7))
  (held, ending) = (Cards.of(hand), any_ending(edit rng))

  var search = with_patience(book, fast, 0), model = Model(rules)
  expect search.least(held, :keep_all) == model.penalty(hand)
  expect advice.best_discards(edit search, held) == model.best_discards(hand)
  expect advice.useful_draws(edit search, held, book.deck.minus(held), ending)
    == model.useful_draws(hand, [], ending)
}

test "appraising changes no answer for a hand that's too large for the model" (seed: u32) {
  var rng = random.new(seed)
  book = Rulebook(invent(edit rng))
  fast = FastTables(book, 0)
  hand = Cards.of(shuffled(edit rng, book.deck).first_items(12 + rng.below(10)))

  var eager = with_patience(book, fast, 0)
  var plain_search = with_patience(book, fast, Int.max_value())
  expect eager.least(hand, :keep_all) == plain_search.least(hand, :keep_all)
  expect advice.best_discards(edit eager, hand) == advice.best_discards(edit plain_search, hand)
}
