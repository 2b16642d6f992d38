import ../rules/rules { CardRule, GroupRule, Rules, SetSuits }

fn choices(set_suits: SetSuits, wilds: Int, sets: GroupRule = GroupRule {}) -> SetChoices {
  rules = Rules {
    ..Rules(4, [1], copies: 2),
    wilds: [CardRule { copies: wilds, penalty: 1 }],
    sets,
    set_suits,
  }

  SetChoices(Rulebook(rules), 1000)
}

// Each choice's cards, and the fewest and most wild cards that go with them.
fn SetChoices.listed(self, column: u64, lacked: Int) -> List<(u64, u8, u8)> {
  listing = @listing(column)
  List.filled_by(listing.counts[lacked], index => {
    (chunk, at) = (@chunks[listing.first_chunk + index / chunk_size], index % chunk_size)
    var taken: u64 = 0
    for suit in 0..max_suits { taken += fields.unit(suit) * u64(chunk.taken[suit][at]) }
    (taken, chunk.fewest_wilds[at], chunk.most_wilds[at])
  })
}

test "the choices that lack the fewest cards come first" {
  table = choices(:different, 2)
  expect table.listed(0o0111, 0) == [(0, 0, 0), (0o111, 0, 1)]
  expect table.listed(0o0111, 1)[2..] == [(0o011, 1, 2), (0o101, 1, 2), (0o110, 1, 2)]
}

test "one choice can be several sets" {
  expect choices(:different, 0).listed(0o0222, 0) == [(0, 0, 0), (0o111, 0, 0), (0o222, 0, 0)]
}

test "a gap in the wild cards that fit makes two choices" {
  table = choices(:mixed, 5, GroupRule { max_size: 3 })
  expect table.listed(0o11, 5) == [(0, 0, 0), (0o11, 1, 1), (0o11, 4, 4)]
}

test "a pair is listed for the suits that would complete it" {
  table = choices(:different, 0)
  chunk = table.chunks[table.listing(0o0101).first_chunk]
  expect table.listed(0o0101, 1) == [(0, 0, 0), (0o101, too_many_wilds, 0)]
  expect chunk.fewest_wilds[1] +% chunk.fewest_change[1] == 0 and chunk.drawn_suits[1] == 0b1010
}

test "a set in one suit is left to that suit's table" {
  expect choices(:mixed, 1).listed(0o0020, 5) == [(0, 0, 0)]
  expect choices(:same, 1).max_cards == 0
}
