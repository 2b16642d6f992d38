import ../rules/rules { CardRule, GroupRule, Rules, SetSuits }

fn book(copies: Int) -> Rulebook {
  Rulebook(Rules {
    ..Rules(2, [1, 2, 3, 4, 5, 6], copies),
    wilds: [CardRule { copies: 4, penalty: 9 }],
  })
}

fn for_each_wild_count(entry: Entry<u8>, discards: Int) -> List<u8> {
  List.filled_by(4, wilds => entry[2 * wilds + discards])
}

test "a table has every holding of up to some number of cards" {
  (max_size, max_cards) = each((0, 0), (6, 0), (7, 1), (27, 1), (28, 2), (728, 11), (729, 12))
  expect SuitCosts<u8>.new(book(2), 0, max_size).max_cards == max_cards
}

test "an entry has a cost for each exact number of wild cards" {
  table = SuitCosts<u8>.new(book(3), 0, each(0, 1000))
  expect for_each_wild_count(table.entry(0, 3), 0) == [0, 255, 255, 255]
  expect for_each_wild_count(table.entry(0o100_000, 3), 0) == [6, 255, 0, 0]
  expect for_each_wild_count(table.entry(0o100_101, 3), 0) == [10, 6, 1, 0]
  expect for_each_wild_count(table.entry(0o000_131, 3), 0) == [4, 4, 2, 2]
}

test "a discard is made even if it breaks a run" {
  table = SuitCosts<u8>.new(book(1), 0, each(0, 64))
  expect table.entry(0, 3)[1] == 255
  expect table.entry(0o100_111, 3)[1] == 0
  expect for_each_wild_count(table.entry(0o000_111, 3), 1) == [3, 0, 0, 0]
}

test "an entry is the same whichever card it's worked out from" {
  rule = GroupRule { min_size: each(1, 3), min_naturals: each(1, 2), max_wilds: each(1, 9) }
  rules = Rules {
    ..Rules(4, [5, 1, 9, 3, 3, 7], copies: 2),
    wilds: [CardRule { copies: 7, penalty: 9 }],
    runs: rule,
    sets: rule,
    set_suits: each(SetSuits.different, SetSuits.mixed),
  }

  table = SuitCosts<u32>.new(Rulebook(rules), 0, 1000)
  for holding in smallest_parts(0o212_121, 1000, 9) {
    for rank in fields.indexes(holding) {
      rest = table.entry(holding - fields.unit(rank), max_wilds)
      expect table.work_out(holding, rank, rest, max_wilds)[..] == table.stored(holding)
    }
  }
}
