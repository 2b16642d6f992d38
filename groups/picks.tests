import ../rules/rules { GroupRule, Rules, SetSuits }

// A word is written in octal, so its first field is the last digit.
fn listed(picks: Picks) -> List<(u64, Int, Int)> {
  picks.map(pick => (pick.naturals, pick.fewest_wilds, pick.most_wilds))
}

fn book(rule: GroupRule? = GroupRule {}, set_suits: SetSuits = :different) -> Rulebook {
  Rulebook(Rules { ..Rules(4, [1; 9], copies: 3), runs: rule, sets: rule, set_suits })
}

test "a run starts at the lowest card, and takes one copy of each rank" {
  expect listed(runs(book(), 0o1_0_1_2_1_1_0, 0)) == [(0o1110, 0, 0), (0o11110, 0, 0)]
  expect listed(runs(book(), 0o1_1_1_0_1, 0)) == []
}

test "a run that could be split in two isn't listed" {
  expect runs(book(), 0o111_111_111, 0).map(pick => pick.naturals) == [0o111, 0o1111, 0o11111]
}

test "a wild card fills a gap, pads an end or replaces a card that's held" {
  expect listed(runs(book(), 0o1_0_1_1_1, 1))
    == [(0o11, 1, 1), (0o111, 0, 1), (0o10111, 1, 1), (0o101, 1, 1)]
}

test "a group's rule limits its size and its wild cards" {
  expect listed(runs(book(GroupRule { max_size: 3 }), 0o1111, 1))
    == [(0o11, 1, 1), (0o111, 0, 0), (0o101, 1, 1)]
  expect listed(runs(book(GroupRule { max_wilds: 0 }), 0o111, 2)) == [(0o111, 0, 0)]
  expect listed(sets(book(GroupRule { min_naturals: 2 }), 0o11, 3)) == [(0o11, 1, 2)]
  expect listed(runs(book(none), 0o111, 2)) == [] and listed(sets(book(none), 0o111, 2)) == []
}

test "a set's suits follow the rule" {
  naturals = SetSuits.all.map(set_suits => {
    sets(book(set_suits: set_suits), 0o1_1_3_0, 0).map(pick => pick.naturals)
  })

  expect naturals[Int(SetSuits.different)] == [0o1110]
  expect naturals[Int(SetSuits.same)] == [0o30]
  expect naturals[Int(SetSuits.mixed)]
    == [0o30, 0o130, 0o1130, 0o1030, 0o120, 0o1120, 0o1020, 0o1110]
}

test "a run through a card may start below it" {
  found = runs_through(book().runs, 0o1_0_1_2_1, 2, 1)
    .map(pick => { (pick.naturals, pick.fewest_wilds, pick.most_wilds) })

  expect found == [
    (0o10100, 1, 1),
    (0o110, 1, 1),
    (0o10110, 1, 1),
    (0o111, 0, 1),
    (0o101, 1, 1),
    (0o10111, 1, 1),
  ]
}
