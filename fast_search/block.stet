// What the searches for draws and discards read about one block of a hand's combinations.
import ../cards { Cards, Suit }
import ../tables/cost { Cost }
import ../tables/tables { Tables }
import ../turn { Ending }
import ./combinations { Combinations }
import ./lanes { ByWilds, Endings }
import ./pool { Pool, both_endings }
import ./spare_wilds { SpareWilds }

// It has the costs of fewer than n wild cards.
internal data Block<T: Cost, n> {
  tables: read Tables<T>,
  hand: read Cards,
  wilds: Int,
  last_suit: Suit,
  combinations: read Combinations,
  pool: read Pool<T, n, both_endings>,
  spare: read SpareWilds<T>,
}

// What each lane leaves of one suit costs.
internal inline fn Block.suit_costs(self, suit: Suit, ending: Ending) -> ByWilds<T, n> {
  @pool.suit_costs(@combinations, suit, ending)
}

internal inline fn Block.suit_endings(self, suit: Suit) -> Endings<T, n> {
  Endings { keeping: @suit_costs(suit, :keep_all), discarding: @suit_costs(suit, :discard_one) }
}

// What each lane pays for each number of wild cards below m that no suit uses.
internal inline fn Block.spare_costs<T: Cost, n, m>(self) -> ByWilds<T, m> {
  @spare.costs<m>(@combinations.fewest_wilds, @combinations.most_wilds)
}

// What a lane leaves of a suit.
internal inline fn Block.holding(self, suit: Suit, lane: Int) -> u64 {
  @combinations.holding(@hand, suit, lane)
}

// Where the pool has that holding.
internal inline fn Block.entry(self, suit: Suit, lane: Int) -> Int {
  Int(@pool.starts[suit]) + @combinations.holdings[suit][lane]
}
