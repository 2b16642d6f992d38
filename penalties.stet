// The fast way to a hand's least penalty.
import ./cards { Cards, wild_word }
import ./combinations { Combinations, Reach }
import ./cost { Cost }
import ./lanes { joined, least_of, total }
import ./pool { Pool }
import ./rules { Rulebook }
import ./spare_wilds { spare_wilds }
import ./suit_costs { max_wilds }
import ./tables { Tables }

// Returns none if the hand is too much for the tables or for this search.
internal inline fn least<T: Cost>(
  book: Rulebook,
  tables: Tables<T>,
  hand: Cards,
  reach: Reach,
) -> Int? {
  wilds = hand.wild_count()
  penalty = match wilds {
    0 => search<T, 0>(book, tables, hand, reach, wilds)
    1 if T.is_narrow => search<T, 1>(book, tables, hand, reach, wilds)
    1..=2 => search<T, 2>(book, tables, hand, reach, wilds)
    3 if T.is_narrow => search<T, 3>(book, tables, hand, reach, wilds)
    _ if wilds <= max_wilds => search<T, max_wilds>(book, tables, hand, reach, wilds)
    else => T.top()
  }

  penalty.exact()
}

simd fn search<T: Cost, capacity>(
  book: Rulebook,
  tables: Tables<T>,
  hand: Cards,
  reach: Reach,
  wilds: Int,
) -> T {
  var combinations = Combinations(), pool = Pool<T, capacity + 1, 1>.new()
  if not combinations.start(book, tables.sets, hand, wilds, reach) { return T.top() }
  spare = spare_wilds<T, capacity>(tables, hand.words[wild_word])
  if not pool.fill(tables, hand, combinations.in_sets, wilds, reach) { return T.top() }

  var least = T.top()
  loop {
    var costs = spare.costs<capacity + 1>(combinations.fewest_wilds, combinations.most_wilds)
    for suit in 1..book.suit_count {
      costs = joined(costs, pool.suit_costs(combinations, suit, 0))
    }

    least = min(least, least_of(total(costs, pool.suit_costs(combinations, 0, 0), capacity)))
    if not combinations.advance(book, tables.sets) { return least }
  }
}
