// Long runs and large sets come back whole.
import melds { Game, Goal, GroupRule, Rules }
import ./helpers/asking { grouped }
import ./helpers/games { contract_rummy, gin_with_jokers, joker_rummy, mahjong }
import ./helpers/notation { cards, leaving, listed, run, set }

test "nine cards in a row are one run" {
  expect grouped(gin_with_jokers(), "Ac 2c 3c 4c 5c 6c 7c 8c 9c Kd")
    == leaving([run(0, 0, "Ac 2c 3c 4c 5c 6c 7c 8c 9c")], "Kd", 10)
}

test "a wild card moves to fill the gap between two runs" {
  expect grouped(gin_with_jokers(), "Ac 2c 3c 5c 6c Kd *")
    == leaving([run(0, 0, "Ac 2c 3c * 5c 6c")], "Kd", 10)
}

test "a joined run's spare wild card goes at its bottom if the suit ends too soon" {
  expect grouped(gin_with_jokers(), "8h 9h Th Qh Kh * *")
    == leaving([run(2, 6, "* 8h 9h Th * Qh Kh")])
}

test "a gap of two takes two wild cards" {
  expect grouped(gin_with_jokers(), "2s 3s 4s 7s 8s 9s * *")
    == leaving([run(3, 1, "2s 3s 4s * * 7s 8s 9s")])
  expect grouped(gin_with_jokers(), "2s 3s 4s 7s 8s 9s *")
    == leaving([run(3, 1, "2s 3s 4s"), run(3, 6, "7s 8s 9s *")])
}

test "runs aren't joined across suits, or around the corner" {
  expect grouped(gin_with_jokers(), "Ac 2c 3c 4d 5d 6d")
    == leaving([run(0, 0, "Ac 2c 3c"), run(1, 3, "4d 5d 6d")])
  expect grouped(gin_with_jokers(), "Ac 2c 3c Jc Qc Kc")
    == leaving([run(0, 0, "Ac 2c 3c"), run(0, 10, "Jc Qc Kc")])
}

test "six nines are one set" {
  expect grouped(contract_rummy(), "9c 9c 9d 9h 9s 2d *")
    == leaving([set(8, "9c 9c 9d 9h 9s *")], "2d", 2)
}

test "a joined run has no rank twice" {
  expect grouped(contract_rummy(), "3c 4c 5c 6c 6c 7c 7c 8c 8c")
    == leaving([run(0, 2, "3c 4c 5c 6c 7c 8c"), run(0, 5, "6c 7c 8c")])
  expect grouped(contract_rummy(), "3c 4c 5c 5c 6c 7c")
    == leaving([run(0, 2, "3c 4c 5c"), run(0, 4, "5c 6c 7c")])
}

test "a plan still has one group for each need" {
  game = Game(gin_with_jokers(), 2000)
  hand = cards("Ac 2c 3c 4c 5c 6c 7c 8c")
  expect game.best_grouping(hand) == leaving([run(0, 0, "Ac 2c 3c 4c 5c 6c 7c 8c")])

  plan = game.plan_toward(Goal([:run(4), :run(4)]), hand) else panic("the goal is met")
  groups = plan.groups.map(planned => planned.group.cards)
  expect plan.cards_away == 0 and groups.size == 2
  expect groups.has(listed("Ac 2c 3c 4c")) and groups.has(listed("5c 6c 7c 8c"))
}

test "a joined group is listed where its first piece was" {
  expect grouped(gin_with_jokers(), "As 2s 3s 4s 5s 6s 2d 3d 4d").groups
    == [run(3, 0, "As 2s 3s 4s 5s 6s"), run(1, 1, "2d 3d 4d")]
}

test "a joined run reaches back to one that its first piece couldn't" {
  expect grouped(gin_with_jokers(), "Ac 2c 3c 5c 6c 7c 8c 9c Tc *").groups
    == [run(0, 0, "Ac 2c 3c * 5c 6c 7c 8c 9c Tc")]
}

test "a gap isn't filled from a third group" {
  expect grouped(gin_with_jokers(), "Ac 2c 3c 5c 6c 7c Kd Kh *").groups
    == [run(0, 0, "Ac 2c 3c"), run(0, 4, "5c 6c 7c"), set(12, "Kd Kh *")]
}

test "pieces stay apart if the game forbids the group that they'd make" {
  one_wild = Rules { ..gin_with_jokers(), runs: GroupRule { max_wilds: 1 } }
  five_in_set = Rules { ..contract_rummy(), sets: GroupRule { max_size: 5 } }
  same_suit = Rules { ..mahjong(), sets: GroupRule {} }
  (rules, hand) = each(
    (mahjong(), "Ac 2c 3c 4c 5c 6c"),
    (one_wild, "Ac * 3c 4c * 6c"),
    (five_in_set, "9c 9c 9d 9d 9h 9s"),
    (joker_rummy(), "9c 9c 9d 9d 9h 9s"),
    (same_suit, "9c 9c 9c 9d 9d 9d"),
  )

  expect grouped(rules, hand).groups.map(group => group.cards.size) == [3, 3]
}

test "a joined run is never longer than a suit" {
  suit = "Ac 2c 3c 4c 5c 6c 7c 8c 9c Tc Jc Qc Kc"
  expect grouped(gin_with_jokers(), suit) == leaving([run(0, 0, suit)])

  grouping = grouped(gin_with_jokers(), "{suit} *")
  expect grouping.groups.size == 2 and grouping.penalty == 0
}

test "a run of one natural card is joined to a set of its rank" {
  expect grouped(contract_rummy(), "9c 9d 9h 9s * *") == leaving([set(8, "9c 9d 9h 9s * *")])
}

test "two runs of one natural card are joined as a set" {
  expect grouped(contract_rummy(), "9c 9d * * * *") == leaving([set(8, "9c 9d * * * *")])
}

test "two runs of the same natural card are joined as a set" {
  expect grouped(contract_rummy(), "9c 9c * * * *") == leaving([set(8, "9c 9c * * * *")])
}

test "a set of one natural card is joined to a run of its suit" {
  // Here the 7 and two jokers can only be a set.
  rules = Rules { ..contract_rummy(), runs: GroupRule { min_naturals: 2 } }
  expect grouped(rules, "2c 3c 4c 7c * *") == leaving([run(0, 1, "2c 3c 4c * * 7c")])
}

test "a run stays apart from a set that has no room for it" {
  expect grouped(Rules { ..contract_rummy(), set_suits: :different }, "9c 9d 9h 9s * *")
    == leaving([run(0, 8, "9c * *"), set(8, "9d 9h 9s")])
}

test "a run is joined to a run if it can be, before it's joined to a set" {
  expect grouped(contract_rummy(), "9c 9d 9h 9s Tc Jc Qc * *")
    == leaving([run(0, 7, "* 9c Tc Jc Qc *"), set(8, "9d 9h 9s")])
}
