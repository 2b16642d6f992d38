import ./rules { CardRule, Rules }

fn book(copies: Int) -> Rulebook {
  Rulebook(Rules {
    ..Rules(4, [1, 2, 3, 4, 5, 6], copies),
    wilds: [CardRule { copies: 4, penalty: 9 }],
  })
}

test "a table has every holding of up to some number of cards, and no others" {
  (max_size, max_cards) = each((0, 0), (6, 0), (7, 1), (27, 1), (28, 2), (728, 11), (729, 12))
  expect SuitTable(book(2), 0, max_size).max_cards == max_cards
}

test "an entry has a cost for each exact number of wild cards" {
  table = SuitTable(book(3), 0, 1000)
  expect table.costs(0).keeping == [0, unreachable, unreachable, unreachable]
  expect table.costs(0o100_000).keeping == [6, unreachable, 0, 0]
  expect table.costs(0o100_101).keeping == [10, 6, 1, 0]
  expect table.costs(0o000_131).keeping == [4, 4, 2, 2]
}

test "a discard is made even if it breaks a run" {
  table = SuitTable(book(1), 0, 64)
  expect table.costs(0).discarding[0] == unreachable
  expect table.costs(0o100_111).discarding[0] == 0
  expect table.costs(0o000_111).discarding == [3, 0, 0, 0]
}

test "two holdings share the wild cards in the best way" {
  table = SuitTable(book(1), 0, 64)
  both = table.costs(0o000_011).joined(table.costs(0o110_000), 3)
  expect both.keeping == [14, 3, 0, 0]
  expect both.discarding == [8, 1, 1, 0]
}
