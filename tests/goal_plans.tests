import melds {
  Card, Cards, Game, Goal, GoalPlan, Group, GroupRule, Grouping, PlannedGroup, Rules, TooMany,
}
import random
import ./helpers/games {
  contract_rummy, double_gin, four_groups_and_a_pair, gin, gin_with_jokers, mahjong, no_fives,
  set_and_run, sevens, two_kinds_of_wild,
}
import ./helpers/invented { Question, invent_question }
import ./helpers/notation { cards, listed }
import ./models/goal_model { GoalModel, is_sound, shortfall_of }

fn plan_for(rules: Rules, goal: Goal, hand: Str, seen: Str = "") -> GoalPlan {
  Game(rules, 0).plan_toward(goal, cards(hand), cards(seen)) else panic("the goal is in reach")
}

fn missing_from(plan: GoalPlan) -> List<Card> { plan.groups.flat_map(planned => planned.missing) }

fn groups_in(plan: GoalPlan) -> List<List<Card>> { plan.groups.map(planned => planned.group.cards) }

// The deck has only four cards of a rank.
fn sets_of_five() -> Rules {
  Rules { ..gin(), sets: GroupRule { min_size: 5 }, set_suits: :mixed }
}

test "a card can't serve twice" {
  expect plan_for(gin(), set_and_run(), sevens) == GoalPlan {
    cards_away: 1,
    groups: [
      PlannedGroup {
        group: Group { kind: :set(6), cards: listed("7c 7d 7s") },
        missing: listed("7s"),
      },
      PlannedGroup { group: Group { kind: :run(2, 4), cards: listed("5h 6h 7h 8h") }, missing: [] },
    ],
    spare: cards("Ks"),
  }
}

test "of the plans that are as close, the one with the cheapest spare cards is chosen" {
  plan = plan_for(gin(), set_and_run(), sevens, seen: "7s")
  expect plan.cards_away == 2 and plan.spare == cards("7c 7d")
  expect plan.groups[0].group.kind == :set(12) and plan.groups[0].missing.size == 2
  expect plan.groups[1].group.cards == listed("5h 6h 7h 8h")
}

test "a plan only misses a wild card if a natural one won't do" {
  expect missing_from(plan_for(gin_with_jokers(), set_and_run(), sevens)) == listed("7s")
  expect missing_from(plan_for(gin_with_jokers(), set_and_run(), sevens, seen: "7s")) == listed("*")
}

test "a costly wild card takes the place of a natural one" {
  plan = plan_for(contract_rummy(), Goal([:set(3), :set(3)]), "4c 4c 4d 9h 9h 9s Kd *")
  expect plan.cards_away == 0 and missing_from(plan) == []
  expect plan.spare == cards("4c Kd") or plan.spare == cards("4d Kd")
}

test "a plan doesn't wait for a fifth copy" {
  goal = four_groups_and_a_pair()
  expect plan_for(mahjong(), goal, "Ac Ac Ac 2c 3c 4c 5c 6c 7c 8c 9c 9c 9c").cards_away == 1
  expect plan_for(mahjong(), goal, "Ac 2c 3c 4c 5c 6c 7c 8c 9c Ad Ad Ad Ad").cards_away == 2
}

test "a group may be wholly missing" {
  plan = plan_for(gin(), set_and_run(), "")
  expect plan.cards_away == 7 and plan.groups.all(it => it.missing == it.group.cards)
}

test "a run's spare wild cards go at its top, unless the suit ends too soon" {
  run = Goal([:run(4)])
  expect plan_for(gin_with_jokers(), run, "5h 6h * *").groups[0].group.cards == listed("5h 6h * *")
  expect plan_for(gin_with_jokers(), run, "Qh Kh * *").groups[0].group.cards == listed("* * Qh Kh")
}

test "a need's size replaces the game's, even one that the deck has no room for" {
  rules = Rules { ..gin(), runs: GroupRule { max_size: 3 }, sets: GroupRule { min_size: 5 } }
  expect plan_for(rules, Goal([:set(2), :run(5)]), "9c 9d Ah 2h 3h 4h 5h").cards_away == 0
}

test "a need can be met in a game whose own groups are too large to make" {
  long_runs = Rules { ..gin(), runs: GroupRule { min_size: 14 } }
  clubs = "Ac 2c 3c 4c 5c 6c 7c 8c 9c Tc Jc Qc Kc"
  expect Game(long_runs).best_grouping(cards(clubs))
    == Grouping { groups: [], leftover: cards(clubs), penalty: 85 }
  expect plan_for(long_runs, Goal([:run(13)]), clubs).cards_away == 0

  expect Game(sets_of_five()).penalty(cards("9c 9d 9h 9s")) == 36
  expect plan_for(sets_of_five(), Goal([:set(4)]), "9c 9d 9h 9s").cards_away == 0
}

test "a need can't be met in a game that forbids its kind of group" {
  game = Game(Rules { ..gin(), sets: none })
  expect game.penalty(cards("9c 9d 9h 9s")) == 36
  expect game.plan_toward(Goal([:set(4)]), cards("9c 9d 9h 9s")) is none
}

test "ties go by rank if the rules allow sets, even ones that the deck lacks, and else by suit" {
  goal = Goal([:run(3), :run(3)])
  expect groups_in(plan_for(sets_of_five(), goal, "")) == [listed("Ac 2c 3c"), listed("Ad 2d 3d")]
  expect groups_in(plan_for(Rules { ..gin(), sets: none }, goal, ""))
    == [listed("Ac 2c 3c"), listed("4c 5c 6c")]
}

test "a card that two groups have is missing from the later one" {
  plan = plan_for(double_gin(), Goal([:run(3), :run(3)]), "Ac 2c 2c 3c 3c", seen: "4c 4c")
  expect plan.cards_away == 1 and plan.spare == Cards()
  expect groups_in(plan) == [listed("Ac 2c 3c"), listed("Ac 2c 3c")]
  expect plan.groups[0].missing == [] and plan.groups[1].missing == listed("Ac")
}

test "a missing wild card is of the costliest kind that's unseen" {
  (seen, missing) = each(("7h 7s", "+"), ("7h 7s +", "*"))
  plan = plan_for(two_kinds_of_wild(), Goal([:set(3)]), "7c 7d", seen)
  expect plan.cards_away == 1 and missing_from(plan) == listed(missing)
}

test "a plan misses a wild card in the place of one that the deck lacks" {
  plan = plan_for(no_fives(), Goal([:run(3)]), "4c 6c")
  expect groups_in(plan) == [listed("4c * 6c")] and missing_from(plan) == listed("*")
}

test "there's no plan for a goal that's out of reach" {
  game = Game(gin(), 0)
  expect game.plan_toward(Goal([:set(5)]), cards(each("", sevens))) is none
  expect game.plan_toward(Goal([:run(13)]), cards("Ac"), cards("2c 2d 2h 2s")) is none

  forbidden = each(none, GroupRule { min_naturals: 5 })
  expect Game(Rules { ..gin(), runs: forbidden }, 0).plan_toward(set_and_run(), cards(sevens))
    is none
}

test "more visible copies than the deck has are refused" {
  expect Game(gin(), 0).plan_toward(set_and_run(), cards("Ac 2c"), cards("2c")) fails TooMany {
    card: :natural(0, 1),
  }
}

test "a plan is sound, and as good as the model's" (seed: u32) {
  var rng = random.new(seed)
  Question { rules, needs, hand, seen } = invent_question(edit rng)
  plan = Game(rules, 0).plan_toward(Goal(needs), Cards.of(hand), Cards.of(seen))
  expect plan.map(it => shortfall_of(rules, it))
    == GoalModel(rules, needs, seen).shortfall(hand, seen)
  if plan is some(found) { expect is_sound(rules, needs, hand, seen, found) }
}

test "the order of the needs changes neither the missing cards nor the spare ones" (seed: u32) {
  var rng = random.new(seed)
  Question { rules, needs, hand, .. } = invent_question(edit rng)
  game = Game(rules, 0)
  plans = [needs, needs.reversed()].map(listed_needs => {
    game.plan_toward(Goal(listed_needs), Cards.of(hand))
      .map(it => (Cards.of(missing_from(it)), it.spare))
  })

  expect plans[0] == plans[1]
}
