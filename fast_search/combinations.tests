import ../rules/rules { GroupRule, Rules }

// Each suit holds one card of each rank, and any two or more of a rank are a set.
test "every combination is in some lane that's in use" {
  (suits, ranks, expected) = each((2, 1, 2), (3, 3, 125), (5, 2, 729), (4, 3, 1728), (2, 12, 4096))
  book = Rulebook(Rules { ..Rules(suits, List.filled(ranks, 1)), sets: GroupRule { min_size: 2 } })
  sets = SetChoices(book, 100)
  var combinations = Combinations(), found = Set<List<u8>>()
  expect combinations.start(book, sets, book.deck, 0, whole_hand)
  loop {
    for lane in 0..lane_count {
      if ((combinations.in_use >> lane) & 1) == 0 { continue }
      found.add(List.filled_by(ranks, at => {
        u8(combinations.set_ranks[at].earlier_choices) + combinations.choices[at][lane]
      }))
    }

    if not combinations.advance(book, sets) { break }
  }

  expect found.size == expected
}

test "a hand with too many combinations is declined" {
  book = Rulebook(Rules { ..Rules(2, [1; 13]), sets: GroupRule { min_size: 2 } })
  var combinations = Combinations()
  expect not combinations.start(book, SetChoices(book, 100), book.deck, 0, whole_hand)
}
