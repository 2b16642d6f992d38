// Why a lane costs no more than any plan that has its sets.
part of penalties

spec fn has_suits<T: Cost, n>(
  tables: Tables<T>,
  hand: Cards,
  pool: Pool<T, n, keeping_only>,
  in_sets: u64,
) -> Bool {
  pool.has_suits(tables, hand, in_sets, fields.sum(hand.words[wild_word]), tables.suits.size)
}

spec fn is_shown(
  book: Rulebook,
  hand: Cards,
  combinations: Combinations,
  plan: Plan,
  lane: Int,
) -> Bool {
  plan.is_for(book, hand) and combinations.shows(lane, plan, hand, book.suit_count)
}

// Whether the costs are no more than the plan's, for its wild cards and its suits from 1 to `end`.
// Those have all the wild cards that the other suits don't.
spec fn reaches<T: Cost, n>(
  book: Rulebook,
  costs: ByWilds<T, n>,
  plan: Plan,
  lane: Int,
  end: Int,
) -> Bool {
  wilds = n
    - 1
    - plan.suits[0].wilds()
    - (wilds_before(plan.suits, max_suits) - wilds_before(plan.suits, end))
  0 <= wilds < n
    and 0 <= lane < lane_count
    and costs[wilds][lane].penalty()
      <= cost_of(book, plan, wild_word)
        + book.weight_before(plan.leftover, end)
        - cost_of(book, plan, 0)
}

spec fn cost_of(book: Rulebook, plan: Plan, row: Row) -> Int {
  fields.weight(plan.leftover[row], book.penalties[row])
}

spec fn reaches_suit<T: Cost, n>(
  book: Rulebook,
  costs: ByWilds<T, n>,
  plan: Plan,
  lane: Int,
  suit: Suit,
) -> Bool {
  wilds = plan.suits[suit].wilds()
  wilds < n and 0 <= lane < lane_count and costs[wilds][lane].penalty() <= cost_of(book, plan, suit)
}

proof fn looks_up_suit<T: Cost, n>(
  book: Rulebook,
  tables: Tables<T>,
  hand: Cards,
  combinations: Combinations,
  pool: Pool<T, n, keeping_only>,
  costs: ByWilds<T, n>,
  plan: Plan,
  lane: Int,
  suit: Suit,
) {
  require tables.are_for(book), book.has(hand), suit < book.suit_count
  require fields.sum(hand.words[wild_word]) < n <= max_wilds + 1
  require has_suits(tables, hand, pool, combinations.in_sets),
    is_shown(book, hand, combinations, plan, lane)
  require pool.has_costs(
    costs,
    n,
    combinations.holdings[suit],
    pool.starts[suit],
    pool.starts[suit + 1],
  )
  claim reaches_suit(book, costs, plan, lane, suit)

  (holding, grouped) = (plan.holding(suit), plan.suits[suit])
  (whole, part) = (hand.words[suit] & combinations.in_sets, holding & combinations.in_sets)
  entry = pool.starts[suit] + fields.position(whole, part, 0)
  wilds_grow(plan.suits, 0, max_suits)
  prove fields.is_part(part, whole) and (hand.words[suit] & ~combinations.in_sets) | part == holding
  left = Leavings {
    table: tables.suits[suit].costs,
    holding: hand.words[suit],
    in_sets: combinations.in_sets,
    wilds: fields.sum(hand.words[wild_word]),
  }

  fields.subtracts(book.deck.words[wild_word], hand.words[wild_word])
  prove left.table.is_for(book, suit) and left.table.covers(left.holding, left.wilds)
  prove pool.has_part(left, part, pool.starts[suit], pool.starts[suit + 1])

  // The index didn't wrap, since the pool had room for it.
  prove entry == Int(pool.starts[suit]) + combinations.holdings[suit][lane]
  prove suit_rules(book, suit)
    .is_floor(holding, grouped.wilds(), pool.kept_cost(entry, grouped.wilds()))
  fields.weights_add(
    grouped.word,
    plan.leftover[suit],
    holding,
    book.penalties[suit],
    fields.per_word,
  )
  prove fields.is_part(grouped.word, holding)
  prove pool.kept_cost(entry, grouped.wilds()) <= cost_of(book, plan, suit)
}

proof fn joins_suit<T: Cost, n>(
  book: Rulebook,
  costs: ByWilds<T, n>,
  in_suit: ByWilds<T, n>,
  both: ByWilds<T, n>,
  plan: Plan,
  lane: Int,
  suit: Suit,
) {
  require reaches(book, costs, plan, lane, suit), reaches_suit(book, in_suit, plan, lane, suit)
  require every wilds in 0..n { is_least_sum(both[wilds][lane], costs, in_suit, wilds, lane) }
  claim reaches(book, both, plan, lane, suit + 1)
}

proof fn has_no_more_suits(book: Rulebook, hand: Cards, plan: Plan, end: Int) {
  require book.has(hand), plan.is_for(book, hand), book.suit_count <= end <= max_suits
  claim wilds_before(plan.suits, end) == wilds_before(plan.suits, book.suit_count)

  if end > book.suit_count {
    has_no_more_suits(book, hand, plan, end - 1)
    stays_in_deck(book, end - 1)
    fields.same_counts(plan.suits[end - 1].word, 0)
  }
}

proof fn joins_first_suit<T: Cost, n>(
  book: Rulebook,
  costs: ByWilds<T, n>,
  first: ByWilds<T, n>,
  sum: T,
  plan: Plan,
  lane: Int,
) {
  require reaches(book, costs, plan, lane, book.suit_count),
    reaches_suit(book, first, plan, lane, 0)
  require wilds_before(plan.suits, max_suits) == wilds_before(plan.suits, book.suit_count)
  require is_least_sum(sum, costs, first, n - 1, lane)
  claim sum.penalty() <= plan.cost(book)

  prove book.weight_before(plan.leftover, book.suit_count)
    <= book.weight_before(plan.leftover, max_suits)
}
