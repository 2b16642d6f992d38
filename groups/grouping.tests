import random
import ../fast_search/fast_tables { FastTables }
import ../rules/rules { CardRule, Rules }
import ../tests/helpers/dealing { shuffled }
import ../tests/helpers/games { contract_rummy, five_suits, gin_with_jokers }
import ../tests/helpers/invented { invent }
import ../tests/models/join_model

// Compares the grouping with the pieces that the search found, which callers never see.
fn expect_joined_pieces(rules: Rules, hand: Cards) {
  book = Rulebook(rules)
  fast = FastTables(book, 40)
  var search = Search(book, fast)
  least = search.least(hand, :keep_all)
  var unused = hand
  pieces = best_pieces(edit search, edit unused, least).map(piece => lay_out(book, piece))

  grouping = best(edit search, hand)
  expect join_model.outcomes(rules, pieces, unused.list()).has(grouping.groups)
  expect grouping.leftover == hand.minus(Cards.of(grouping.groups.flat_map(group => group.cards)))
  expect grouping.penalty == least
}

test "an invented game's groups are its pieces, joined in one of the ways that the model finds" (
  seed: u32,
) {
  var rng = random.new(seed)
  rules = invent(edit rng)

  // The model tries every order of joins, so it can't take many pieces.
  min_size = min(rules.runs?.min_size else 3, rules.sets?.min_size else 3)
  for size in 2..=6 * min_size.clamp(1, 3) {
    expect_joined_pieces(
      rules,
      Cards.of(shuffled(edit rng, Rulebook(rules).deck).first_items(size)),
    )
  }
}

test "a hand from two suits, or from two ranks, is joined in a way that the model finds" (
  seed: u32,
) {
  var rng = random.new(seed)
  rules = [gin_with_jokers(), contract_rummy(), five_suits()][rng.below(3)]
  is_by_suit = each(true, false)
  crowded = shuffled(edit rng, Rulebook(rules).deck).filter(card => match card {
    :natural(suit, rank) => (if is_by_suit { suit } else { rank }) < 2
    :wild(kind) => kind < 2
  })

  for size in 6..=18 by 3 {
    expect_joined_pieces(rules, Cards.of(crowded.first_items(size)))
  }
}

// These often have groups with one natural card, which could be shown as either kind.
test "a hand with many wild cards is joined in a way that the model finds" (seed: u32) {
  var rng = random.new(seed)
  rules = Rules { ..invent(edit rng), wilds: [CardRule { copies: 6, penalty: 25 }] }
  naturals = shuffled(edit rng, Rulebook(rules).deck.naturals())
  for size in 2..=6 {
    wilds = List.filled(2 + rng.below(5), Card.wild(0))
    expect_joined_pieces(rules, Cards.of(naturals.first_items(size) + wilds))
  }
}
