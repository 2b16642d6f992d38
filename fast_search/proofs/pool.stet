// Why each lane looks up the entry of its own holding. This covers the pools that have one ending,
// which is what a search for the penalty uses.
part of pool

// What sets can leave of a holding.
internal spec data Leavings<T: Cost> { table: SuitCosts<T>, holding: u64, in_sets: u64, wilds: Int }

internal spec fn Pool.kept_cost(self, entry: Int, wilds: Int) -> Int {
  @costs.get(wilds * row_size + entry)?.penalty() else 0
}

spec fn Pool.is_same_before(self, before: Pool<T, n, endings>, end: Int) -> Bool {
  every entry in 0..end {
    every used in 0..n { @kept_cost(entry, used) == before.kept_cost(entry, used) }
  }
}

spec fn Pool.has_copy(self, entry: [T], at: Int, wilds: Int) -> Bool {
  every used in 0..wilds { entry.get(2 * used)?.penalty() == @kept_cost(at, used) }
}

// Whether no groups of what's left with this part beat the entry.
internal spec fn Pool.has_entry(self, left: Leavings<T>, part: u64, entry: Int) -> Bool {
  if left.table.covers(left.holding, left.wilds)
      and fields.is_filter(left.in_sets)
      and left.holding < 1 << 63
      and left.wilds < n {
    every used in 0..=left.wilds {
      left.table.rules()
        .is_floor((left.holding & ~left.in_sets) | part, used, @kept_cost(entry, used))
    }
  } else {
    true
  }
}

// Whether a part's entry is where `fields.parts` puts it.
internal spec fn Pool.has_part(self, left: Leavings<T>, part: u64, start: Int, end: Int) -> Bool {
  entry = start + fields.position(left.holding & left.in_sets, part, 0)
  0 <= entry < end and @has_entry(left, part, entry)
}

spec fn Pool.has_parts(self, left: Leavings<T>, start: Int, end: Int, rest: fields.Parts) -> Bool {
  every part: u64 {
    if left.holding < 1 << 63 and fields.is_part(part, left.holding & left.in_sets) {
      rest.will_visit(part) or @has_part(left, part, start, end)
    }
  }
}

internal spec fn Pool.has_suit(self, left: Leavings<T>, start: Int, end: Int) -> Bool {
  every part: u64 {
    if left.holding < 1 << 63 and fields.is_part(part, left.holding & left.in_sets) {
      @has_part(left, part, start, end)
    }
  }
}

internal spec fn Pool.has_suits(
  self,
  tables: Tables<T>,
  hand: Cards,
  in_sets: u64,
  wilds: Int,
  count: Int,
) -> Bool {
  end = min(count, min(tables.suits.size, max_suits))
  every suit in 0..end {
    left = Leavings { table: tables.suits[suit].costs, holding: hand.words[suit], in_sets, wilds }
    @starts[suit + 1] <= @starts[end] and @has_suit(left, @starts[suit], @starts[suit + 1])
  }
}

proof fn adds_suit<T: Cost, n, endings>(
  before: Pool<T, n, endings>,
  after: Pool<T, n, endings>,
  tables: Tables<T>,
  hand: Cards,
  in_sets: u64,
  wilds: Int,
  suit: Suit,
) {
  require suit < tables.suits.size, before.has_suits(tables, hand, in_sets, wilds, suit)
  require after.is_same_before(before, before.starts[suit]),
    after.starts[suit + 1] >= after.starts[suit]
  require every earlier in 0..=suit { after.starts[earlier] == before.starts[earlier] }
  require after.has_suit(
    Leavings { table: tables.suits[suit].costs, holding: hand.words[suit], in_sets, wilds },
    after.starts[suit],
    after.starts[suit + 1],
  )
  claim if endings == keeping_only { after.has_suits(tables, hand, in_sets, wilds, suit + 1) }
}

// Whether each lane whose entry is before `end` has its costs, for fewer than this many wild cards.
internal spec fn Pool.has_costs(
  self,
  costs: ByWilds<T, n>,
  wilds: Int,
  indexes: Lanes<u8>,
  start: Int,
  end: Int,
) -> Bool {
  every used in 0..min(wilds, n) {
    every lane in 0..lane_count {
      if start + indexes[lane] < end {
        costs[used][lane].penalty() == @kept_cost(start + indexes[lane], used)
      }
    }
  }
}
