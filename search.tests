import random { Rng }
import ./rules { CardRule, GroupRule, Rules }

const side = 8
const max_part_size = 5

fn any_rule(edit rng: Rng) -> GroupRule {
  GroupRule { min_size: 2 + rng.below(3), max_wilds: 1 + rng.below(2) }
}

// Each of these games keeps its groups within one suit, or else within one rank.
type Separation = no_sets | sets_of_copies | sets_of_one | no_runs

fn separated(edit rng: Rng, separation: Separation) -> Rules {
  rules = Rules {
    ..Rules(side, List.filled_by(side, _ => 1 + rng.below(11)), copies: 2),
    wilds: [CardRule { copies: 3, penalty: rng.below(30) }],
    runs: any_rule(edit rng),
    sets: any_rule(edit rng),
  }

  match separation {
    :no_sets => Rules { ..rules, sets: none }
    :sets_of_copies => Rules { ..rules, set_suits: :same }
    :sets_of_one => Rules { ..rules, sets: GroupRule { min_size: 1, max_size: 1 } }
    :no_runs => Rules { ..rules, runs: none }
  }
}

// The memo has an entry for each hand that was searched, so its size measures the work. Solving the
// parts in turn takes at most each subset of one part, with each number of wild cards and each
// ending.
test "the work for parts of a hand that share no group adds up, and doesn't multiply" (seed: u32) {
  var rng = random.new(seed)
  separation = Separation.all[rng.below(Separation.all.size)]
  book = Rulebook(separated(edit rng, separation))
  wilds = rng.below(4)
  var hand = Cards.of(List.filled(wilds, :wild(0))), subsets = 0
  for part_number in 0..side {
    var places = List.filled_by(2 * side, at => at / 2)
    rng.shuffle(edit places)
    size = max_part_size - rng.below(2)
    subsets += 1 << size
    for place in places[..size] {
      hand.add(
        if separation is :no_runs {
          :natural(place, part_number)
        } else {
          :natural(part_number, place)
        }
      )
    }
  }

  fast = FastTables(book, 0)
  for ending in Ending.all {
    var search = Search(book, fast)
    _ = search.least(hand, ending)
    expect search.memo.size <= subsets * (wilds + 1) * Ending.all.size
  }
}
