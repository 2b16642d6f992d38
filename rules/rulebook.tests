import ../cards { TooMany }

fn small() -> Rules { Rules(4, [1, 2, 3, 4, 5], copies: 2) }

test "each card has its own copies and penalty" {
  var rules = small()
  rules.suits[3][1] = CardRule { copies: 7, penalty: 65_535 }
  rules.wilds = [CardRule { copies: 2, penalty: 20 }, CardRule { copies: 1, penalty: 50 }]
  book = Rulebook(rules)
  expect book.deck.size() == 48
  expect book.deck.count(:natural(3, 1)) == 7 and book.penalty(:natural(3, 1)) == 65_535
  expect book.deck.count(:natural(2, 1)) == 2 and book.penalty(:natural(2, 1)) == 2
  expect book.word_penalty(wild_word, book.deck.words[wild_word]) == 90
  expect book.wilds_costliest_first == [1, 0]
}

test "a deck that doesn't fit in the packed words is refused" {
  joker = CardRule { copies: 7, penalty: 1 }
  largest = Rules { ..Rules(8, [1; 21], copies: 7), wilds: List.filled(21, joker) }
  expect Rulebook(largest).deck.size() == 9 * 21 * 7
  expect Rulebook(Rules(each(0, 9), [1])) fails :suit_count
  expect Rulebook(Rules(4, [1], copies: each(-1, 8))) fails :copies_out_of_range
  expect Rulebook(Rules(4, [each(-1, 65_536)])) fails :penalty_out_of_range
  expect Rulebook(Rules(4, [])) fails :rank_count
  expect Rulebook(Rules(4, [1; 22])) fails :rank_count
  expect Rulebook(Rules { suits: [[joker], [joker, joker]] }) fails :uneven_suits
  expect Rulebook(Rules { ..small(), wilds: List.filled(22, joker) }) fails :wild_kind_count
}

test "a group rule that makes no sense is refused" {
  expect Rulebook(Rules { ..small(), runs: GroupRule { min_naturals: 0 } }) fails :no_naturals
  tight = each(GroupRule { max_size: 2 }, GroupRule { max_size: 3, min_naturals: 4 })
  expect Rulebook(Rules { ..small(), sets: tight }) fails :max_size_too_small
}

fn refusal_of(rules: Rules) -> Text? {
  _ = Rulebook(rules) catch failure { return "{failure}" }
  none
}

test "a refusal's text gives the limit that the rules broke" {
  expect refusal_of(Rules(9, [1])) == "a deck has 1 to 8 suits"
  expect refusal_of(Rules(4, [1], copies: 8)) == "a card has 0 to 7 copies"
}

test "a hand can only have cards from the deck" {
  book = Rulebook(small())
  expect book.check(book.deck) succeeds
  expect book.check(Cards.of([:natural(1, 2); 3])) fails TooMany { card: :natural(1, 2) }
  stranger = each(Card.natural(4, 0), Card.natural(0, 5), Card.wild(0))
  expect book.check(Cards.of([stranger])) fails TooMany { .. }
}
