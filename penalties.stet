// The fast way to a hand's least penalty.
import ./cards { Cards, wild_word }
import ./combinations { Combinations, Tables, wild_costs, wild_penalties }
import ./cost { Cost }
import ./lanes { joined, least_of, lesser, total, lane_count }
import ./rules { Rulebook }

// Returns none if the hand is too much for the tables or for this search.
internal simd fn least<T: Cost>(book: Rulebook, tables: Tables<T>, hand: Cards) -> Int? {
  match hand.wild_count() {
    0 => least_with<T, 0>(book, tables, hand)
    1 => least_with<T, 1>(book, tables, hand)
    2 => least_with<T, 2>(book, tables, hand)
    3 => least_with<T, 3>(book, tables, hand)
    4 => least_with<T, 4>(book, tables, hand)
    5 => least_with<T, 5>(book, tables, hand)
    else => none
  }
}

simd fn least_with<T: Cost, wilds>(book: Rulebook, tables: Tables<T>, hand: Cards) -> Int? {
  var combinations = Combinations<T, wilds + 1, 1>.new()
  if not combinations.prepare(book, tables, hand, wilds, (_, _, _) => {}) { return none }
  penalties = wild_penalties<T, wilds>(book, hand.words[wild_word])

  var best = [T.top(); lane_count]
  for index in 0..combinations.block_count() {
    block = combinations.block(tables, index)
    var costs = wild_costs<T, wilds + 1>(penalties, block.fewest_wilds, block.most_wilds)
    for suit in 1..tables.suits.size {
      costs = joined(costs, combinations.suit_costs(block, suit, 0))
    }

    best = lesser(best, total(costs, combinations.suit_costs(block, 0, 0), wilds))
  }

  least_of(best).exact()
}
