// However many combinations a hand has, they leave only a few different holdings of each suit. So
// those are looked up once, into a pool that's small enough for the lanes to read by shuffles.

part proofs/pool

import ../cards { Cards, Suit, max_suits }
import ../fields
import ../tables/cost { Cost }
import ../tables/draw_rows { DrawRows, Place, nowhere }
import ../tables/suit_costs { SuitCosts }
import ../tables/tables { Tables }
import ../turn { Ending }
import ./combinations { Combinations, Reach }
import ./lanes { ByWilds, Lanes, lane_count, look_up, look_up_more, lookup_size }

// A hand that leaves more holdings than this is declined.
const pool_size = 128 - lookup_size

// A lookup reads a whole vector from where a suit starts.
const row_size = pool_size + lookup_size

type Start = u8 where it <= pool_size

// How many endings a pool has costs for: just :keep_all, or :discard_one too.
pub const keeping_only = 1
pub const both_endings = 2

// It has costs for fewer than n wild cards.
pub type Pool<T: Cost, n, endings> {
  costs: [T; n * endings * row_size],
  pub readonly starts: [Start; max_suits + 1],
  // Where each entry's rows are, if it has both endings.
  pub readonly places: [Place; (endings - 1) * row_size],
}

pub inline fn Pool.new() -> Pool<T, n, endings> {
  Pool {
    costs: [T.top(); n * endings * row_size],
    starts: [0; max_suits + 1],
    places: [nowhere; (endings - 1) * row_size],
  }
}

// Only the costs of up to this many wild cards have to be right. Returns false if it declines the
// hand.
internal inline fn Pool.fill(
  edit self,
  tables: Tables<T>,
  hand: Cards,
  in_sets: u64,
  wilds: Int,
  reach: Reach,
) -> Bool {
  claim if endings == keeping_only and result and (old @starts)[0] == 0 {
    @has_suits(tables, hand, in_sets, wilds, tables.suits.size)
  }

  var at: Start = 0
  for suit, table in tables.suits {
    invariant if endings == keeping_only and (old @starts)[0] == 0 {
      suit <= max_suits and at == @starts[suit] and @has_suits(tables, hand, in_sets, wilds, suit)
    }

    spec before = self
    holding = hand.words[suit]
    beyond_table = fields.total(holding) - table.costs.max_cards
    if beyond_table > 0 {
      if beyond_table > reach.max_cards_beyond_table { return false }
      at = @fill_large(table, holding, in_sets, wilds, at) else return false
    } else {
      at = @fill_small(table, holding, in_sets, proof_only(wilds), at) else return false
    }

    @starts[suit + 1] = at
    proof if endings == keeping_only and (old @starts)[0] == 0 {
      adds_suit(before, self, tables, hand, in_sets, wilds, suit)
    }
  }

  true
}

// Each of these returns where the next suit starts.
inline fn Pool.fill_small(
  edit self,
  table: DrawRows<T>,
  holding: u64,
  in_sets: u64,
  wilds: ProofOnly<Int>,
  start: Start,
) -> Start? {
  proved require fields.sum(holding) <= table.costs.max_cards
  claim if endings == keeping_only and result is some(end) {
    end >= start
      and @is_same_before(old self, start)
      and @has_suit(Leavings { table: table.costs, holding, in_sets, wilds }, start, end)
  }

  spec left = Leavings { table: table.costs, holding, in_sets, wilds }
  var at = start
  for part in fields.parts(holding & in_sets) {
    invariant if endings == keeping_only { at >= start and @is_same_before(old self, start) }
    invariant _rest.whole == holding & in_sets and _rest.is_at(at - start)
    invariant if endings == keeping_only { @has_parts(left, start, at, _rest) }

    if at >= pool_size { return none }
    proof fields.leaves_part(holding, in_sets, part)
    slot = table.costs.slot((holding & ~in_sets) | part)
    @put(at, table.costs.in_slot(slot))
    if endings == both_endings { @places[at] = table.place(slot) }
    prove if endings == keeping_only { @has_entry(left, part, at) }
    at += 1
  }

  at
}

simd fn Pool.fill_large(
  edit self,
  table: DrawRows<T>,
  holding: u64,
  in_sets: u64,
  wilds: Int,
  start: Start,
) -> Start? {
  claim if endings == keeping_only and result is some(end) {
    end >= start
      and @is_same_before(old self, start)
      and @has_suit(Leavings { table: table.costs, holding, in_sets, wilds }, start, end)
  }

  spec left = Leavings { table: table.costs, holding, in_sets, wilds }
  var at = start
  for part in fields.parts(holding & in_sets) {
    invariant _rest.whole == holding & in_sets and _rest.is_at(at - start)
    invariant if endings == keeping_only { @has_parts(left, start, at, _rest) }

    if at >= pool_size { return none }
    proof fields.leaves_part(holding, in_sets, part)
    @put(at, table.costs.entry((holding & ~in_sets) | part, wilds))
    prove if endings == keeping_only { @has_entry(left, part, at) }
    at += 1
  }

  at
}

inline fn Pool.put(edit self, at: Start, entry: [T]) {
  claim if endings == keeping_only { @is_same_before(old self, at) and @has_copy(entry, at, n) }

  for wilds in 0..n {
    for ending in 0..endings {
      @costs[(endings * wilds + ending) * row_size + at] = entry[2 * wilds + ending]
    }
  }
}

pub inline fn Pool.cost(self, entry: Int, wilds: Int, ending: Ending) -> T {
  @costs[(endings * wilds + Int(ending)) * row_size + entry]
}

// What each lane leaves of one suit costs, for one ending.
pub inline fn Pool.suit_costs(
  self,
  combinations: Combinations,
  suit: Suit,
  ending: Ending,
) -> ByWilds<T, n> {
  claim if endings == keeping_only and ending is :keep_all {
    @has_costs(result, n, combinations.holdings[suit], @starts[suit], @starts[suit + 1])
  }

  spec indexes = combinations.holdings[suit]
  start = Int(@starts[suit])
  var costs = [[T.top(); lane_count]; n]
  for wilds in 0..n {
    invariant if endings == keeping_only and ending is :keep_all {
      @has_costs(costs, wilds, indexes, start, start + lookup_size)
    }

    from = (endings * wilds + Int(ending)) * row_size + start
    costs[wilds] = look_up(@costs[from..from + lookup_size], combinations.holdings[suit])
  }

  var next = start + lookup_size
  while next < @starts[suit + 1] {
    invariant next > start and (next - start) % lookup_size == 0
    invariant if endings == keeping_only and ending is :keep_all {
      @has_costs(costs, n, indexes, start, next)
    }

    for wilds in 0..n {
      invariant if endings == keeping_only and ending is :keep_all {
        @has_costs(costs, n, indexes, start, next)
          and @has_costs(costs, wilds, indexes, start, next + lookup_size)
      }

      from = (endings * wilds + Int(ending)) * row_size + next
      look_up_more(
        edit costs[wilds],
        @costs[from..from + lookup_size],
        u8((next - start) / lookup_size),
        combinations.holdings[suit],
      )
    }

    next += lookup_size
  }

  costs
}
