// Why a lane costs no more than any partition that has its sets.
part of penalties

spec fn has_suits<T: Cost, n>(
  tables: Tables<T>,
  hand: Cards,
  pool: Pool<T, n, keeping_only>,
  in_sets: u64,
) -> Bool {
  pool.has_suits(tables, hand, in_sets, fields.sum(hand.words[wild_word]), tables.suits.size)
}

spec fn is_shown(
  book: Rulebook,
  hand: Cards,
  combinations: Combinations,
  partition: Partition,
  lane: Int,
) -> Bool {
  partition.is_for(book, hand) and combinations.shows(lane, partition, hand, book.suit_count)
}

// Whether the costs are no more than the partition's, for its wild cards and its suits from 1 to
// `end`. Those have all the wild cards that the other suits don't.
spec fn reaches<T: Cost, n>(
  book: Rulebook,
  costs: ByWilds<T, n>,
  partition: Partition,
  lane: Int,
  end: Int,
) -> Bool {
  wilds = n
    - 1
    - partition.suits[0].wilds()
    - (wilds_before(partition.suits, max_suits) - wilds_before(partition.suits, end))
  0 <= wilds < n
    and 0 <= lane < lane_count
    and costs[wilds][lane].penalty()
      <= cost_of(book, partition, wild_word)
        + book.weight_before(partition.leftover, end)
        - cost_of(book, partition, 0)
}

spec fn cost_of(book: Rulebook, partition: Partition, row: Row) -> Int {
  fields.weight(partition.leftover[row], book.penalties[row])
}

spec fn reaches_suit<T: Cost, n>(
  book: Rulebook,
  costs: ByWilds<T, n>,
  partition: Partition,
  lane: Int,
  suit: Suit,
) -> Bool {
  wilds = partition.suits[suit].wilds()
  wilds < n
    and 0 <= lane < lane_count
    and costs[wilds][lane].penalty() <= cost_of(book, partition, suit)
}

proof fn looks_up_suit<T: Cost, n>(
  book: Rulebook,
  tables: Tables<T>,
  hand: Cards,
  combinations: Combinations,
  pool: Pool<T, n, keeping_only>,
  costs: ByWilds<T, n>,
  partition: Partition,
  lane: Int,
  suit: Suit,
) {
  require tables.are_for(book), book.has(hand), suit < book.suit_count
  require fields.sum(hand.words[wild_word]) < n <= max_wilds + 1
  require has_suits(tables, hand, pool, combinations.in_sets),
    is_shown(book, hand, combinations, partition, lane)
  require pool.has_costs(
    costs,
    n,
    combinations.holdings[suit],
    pool.starts[suit],
    pool.starts[suit + 1],
  )
  claim reaches_suit(book, costs, partition, lane, suit)

  (holding, grouped) = (partition.holding(suit), partition.suits[suit])
  (whole, part) = (hand.words[suit] & combinations.in_sets, holding & combinations.in_sets)
  entry = pool.starts[suit] + fields.position(whole, part, 0)
  wilds_grow(partition.suits, 0, max_suits)
  prove fields.is_part(part, whole) and (hand.words[suit] & ~combinations.in_sets) | part == holding
  left = Leavings {
    table: tables.suits[suit].costs,
    holding: hand.words[suit],
    in_sets: combinations.in_sets,
    wilds: fields.sum(hand.words[wild_word]),
  }

  fields.subtracts(book.deck.words[wild_word], hand.words[wild_word])
  prove left.table.is_for(book, suit) and left.table.covers(left.holding, left.wilds)
  prove pool.has_part(left, part, pool.starts[suit], pool.starts[suit + 1])

  // The index didn't wrap, since the pool had room for it.
  prove entry == Int(pool.starts[suit]) + combinations.holdings[suit][lane]
  prove suit_rules(book, suit)
    .is_floor(holding, grouped.wilds(), pool.kept_cost(entry, grouped.wilds()))
  fields.weights_add(
    grouped.word,
    partition.leftover[suit],
    holding,
    book.penalties[suit],
    fields.per_word,
  )
  prove fields.is_part(grouped.word, holding)
  prove pool.kept_cost(entry, grouped.wilds()) <= cost_of(book, partition, suit)
}

proof fn joins_suit<T: Cost, n>(
  book: Rulebook,
  costs: ByWilds<T, n>,
  in_suit: ByWilds<T, n>,
  both: ByWilds<T, n>,
  partition: Partition,
  lane: Int,
  suit: Suit,
) {
  require reaches(book, costs, partition, lane, suit),
    reaches_suit(book, in_suit, partition, lane, suit)
  require every wilds in 0..n { is_least_sum(both[wilds][lane], costs, in_suit, wilds, lane) }
  claim reaches(book, both, partition, lane, suit + 1)
}

proof fn has_no_more_suits(book: Rulebook, hand: Cards, partition: Partition, end: Int) {
  require book.has(hand), partition.is_for(book, hand), book.suit_count <= end <= max_suits
  claim wilds_before(partition.suits, end) == wilds_before(partition.suits, book.suit_count)

  if end > book.suit_count {
    has_no_more_suits(book, hand, partition, end - 1)
    stays_in_deck(book, end - 1)
    fields.same_counts(partition.suits[end - 1].word, 0)
  }
}

proof fn joins_first_suit<T: Cost, n>(
  book: Rulebook,
  costs: ByWilds<T, n>,
  first: ByWilds<T, n>,
  sum: T,
  partition: Partition,
  lane: Int,
) {
  require reaches(book, costs, partition, lane, book.suit_count),
    reaches_suit(book, first, partition, lane, 0)
  require wilds_before(partition.suits, max_suits) == wilds_before(partition.suits, book.suit_count)
  require is_least_sum(sum, costs, first, n - 1, lane)
  claim sum.penalty() <= partition.cost(book)

  prove book.weight_before(partition.leftover, book.suit_count)
    <= book.weight_before(partition.leftover, max_suits)
}
