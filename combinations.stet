// The small search over sets. A *combination* makes one choice of sets for each rank, and leaves
// the rest of each suit to that suit's table. They're tried in blocks, one in each lane of a
// vector.
//
// However many combinations there are, they leave only a few different holdings of each suit. So
// those are looked up once, into a *pool* that's small enough for the lanes to read by shuffles.
import ./cards { Cards, Rank, Suit, max_suits, wild_word }
import ./cost { Cost }
import ./draw_rows { DrawRows }
import ./fields
import ./lanes { ByWilds, Endings, Lanes, lane_count, look_up, look_up_more, lookup_size }
import ./rules { Rulebook }
import ./set_choices { Chunk, SetChoices }

// A hand that goes beyond any of these is declined, and the general search takes it apart.
const max_combinations = 1 << max_set_ranks
const max_set_ranks = 12
const max_choices = 256
pub const pool_size = 128 - lookup_size
const max_cards_beyond_table = 4

pub type Tables<T: Cost> {
  // Suits that are alike share a table.
  pub readonly suits: List<Frozen<DrawRows<T>>>,
  pub readonly sets: SetChoices,
  // The penalty of each kind of wild card.
  pub readonly wild_penalties: Lanes<T>,
}

internal fn Tables.new(book: Rulebook, max_size: Size) -> Tables<T> {
  var suits = List<Frozen<DrawRows<T>>>()
  for suit in 0..book.suit_count {
    twin = book.first_suit_like(suit)
    suits.push(
      if twin < suit { suits[twin] } else { Frozen.of(DrawRows<T>.new(book, suit, max_size)) }
    )
  }

  var wild_penalties = [T.top(); lane_count]
  for kind, penalty in book.penalties[wild_word] { wild_penalties[kind] = T.of_penalty(penalty) }

  // A column's list of choices takes the room of some 32 entries.
  Tables { suits, sets: SetChoices(book, max_size / 32), wild_penalties }
}

// A rank in which the hand has a choice of sets.
pub data SetRank { column: u32, first_chunk: u32, choice_count: u16, rank: u8 }

// The combinations of one hand. Its pool has costs for fewer than n wild cards, when all of a
// holding is kept and, if `endings` is 2, when one card is discarded.
pub type Combinations<T: Cost, n, endings> {
  pub readonly set_ranks: [SetRank; max_set_ranks],
  pub readonly set_rank_count: Int where 0 <= it <= max_set_ranks,
  // A combination is a fraction of 2^16. Multiplying that by a rank's number of choices carries out
  // its choice, and leaves the fraction for the next rank. These fractions are close enough
  // together to hit every combination.
  step: u32,
  count: Int where 0 <= it <= 2 * max_combinations,
  // A 7 for each rank that has a choice.
  in_sets: u64,
  // Where each suit's holdings start in the pool.
  pub readonly starts: [u8; max_suits + 1],
  pool: [[[T; pool_size + lookup_size]; n]; endings],
}

pub inline fn Combinations.new() -> Combinations<T, n, endings> {
  Combinations {
    set_ranks: [SetRank { column: 0, first_chunk: 0, choice_count: 0, rank: 0 }; max_set_ranks],
    set_rank_count: 0,
    step: 0,
    count: 0,
    in_sets: 0,
    starts: [0; max_suits + 1],
    pool: [[[T.top(); pool_size + lookup_size]; n]; endings],
  }
}

// Lists the combinations whose sets each lack at most this many cards, and shows `pooled` each
// holding that it puts in the pool, and where. Returns false if it declines the hand.
internal inline fn Combinations.prepare(
  edit self,
  book: Rulebook,
  tables: Tables<T>,
  hand: Cards,
  lacked: Int,
  pooled: fn(Int, DrawRows<T>, u64),
) -> Bool {
  var product = 1, in_sets: u64 = 0
  for rank in fields.indexes(book.may_span_suits(hand, lacked)) {
    column = hand.column(rank, book.suit_count)
    if fields.total(column) > tables.sets.max_cards { return false }
    listing = tables.sets.listing(column)
    choice_count = listing.counts[lacked]
    if choice_count == 1 { continue }
    product *= choice_count
    if choice_count > max_choices or product > max_combinations { return false }
    @set_ranks[@set_rank_count] = SetRank {
      column: u32(column),
      first_chunk: listing.first_chunk,
      choice_count,
      rank: u8(rank),
    }

    @set_rank_count += 1
    in_sets |= fields.unit(rank) * fields.max_count
  }

  @step = (1 << 16) / u32(product)
  @count = (1 << 16) / @step

  @in_sets = in_sets
  var at = 0
  for suit, table in tables.suits {
    holding = hand.words[suit]
    if fields.total(holding) > table.costs.max_cards + max_cards_beyond_table { return false }
    for part in fields.parts(holding & in_sets) {
      if at == pool_size { return false }
      left = (holding & ~in_sets) + part
      table.costs.with_entry(left, n - 1, entry => {
        for wilds in 0..n {
          for ending in 0..endings { @pool[ending][wilds][at] = entry[2 * wilds + ending] }
        }
      })

      pooled(at, table, left)
      at += 1
    }

    @starts[suit + 1] = u8(at)
  }

  true
}

pub inline fn Combinations.block_count(self) -> Int { @count.ceil_div(lane_count) }

// A bit for each of a block's lanes that doesn't just repeat an earlier one.
pub inline fn Combinations.lanes_in_use(self, block: Int) -> u32 {
  u32.wrap((u64(1) << min(@count - block * lane_count, lane_count)) - 1)
}

// The holding that a lane's index stands for.
internal inline fn Combinations.holding(self, hand: Cards, suit: Int, index: u8) -> u64 {
  part = fields.parts(hand.words[suit] & @in_sets).get(index) else panic("the index is in the pool")
  (hand.words[suit] & ~@in_sets) | part
}

// 32 combinations. The lanes after the last combination repeat earlier ones.
pub data Block {
  // Which of each suit's holdings is left.
  holdings: [Lanes<u8>; max_suits],
  // How many wild cards the sets can hold.
  fewest_wilds: Lanes<u8>,
  most_wilds: Lanes<u8>,
}

pub inline fn Combinations.block(self, tables: Tables<T>, index: Int) -> Block {
  var holdings = [[u8(0); lane_count]; max_suits]
  var fewest_wilds = [u8(0); lane_count], most_wilds = [u8(0); lane_count]
  @each_choice(index, (set_rank, choices) => {
    chunks = tables.sets.chunks[set_rank.first_chunk..]
    fewest = chosen(chunks, set_rank, choices, chunk => chunk.fewest_wilds)
    most = chosen(chunks, set_rank, choices, chunk => chunk.most_wilds)
    for lane in 0..lane_count {
      fewest_wilds[lane] +%= fewest[lane]
      most_wilds[lane] +%= most[lane]
    }

    // A suit's holdings are in the order of `fields.parts`, so each rank is a digit of the index.
    for suit in 0..tables.suits.size {
      taken = chosen(chunks, set_rank, choices, chunk => chunk.taken[suit])
      base = u8(fields.get(set_rank.column, suit) + 1)
      for lane in 0..lane_count {
        holdings[suit][lane] = holdings[suit][lane] *% base +% taken[lane]
      }
    }
  })

  Block { holdings, fewest_wilds, most_wilds }
}

// Visits the ranks from the highest down, each with the choice that every lane of a block makes.
pub inline fn Combinations.each_choice(self, block: Int, visit: fn(SetRank, Lanes<u8>)) {
  step = u16.wrap(@step)
  first = u16.wrap(@step * u32(block * lane_count + 1) - 1)
  var fractions = [first; lane_count]
  for lane in 0..lane_count { fractions[lane] = first +% step *% u16(lane) }
  for at in reverse 0..@set_rank_count {
    set_rank = @set_ranks[at]
    var choices = [u8(0); lane_count]
    for lane in 0..lane_count {
      choices[lane] = u8.wrap((u32(fractions[lane]) * u32(set_rank.choice_count)) >> 16)
      fractions[lane] *%= set_rank.choice_count
    }

    visit(set_rank, choices)
  }
}

// One field of each lane's choice.
pub inline fn chosen(
  chunks: [Chunk],
  set_rank: SetRank,
  choices: Lanes<u8>,
  field: fn(Chunk) -> [u8; lookup_size],
) -> Lanes<u8> {
  var found = look_up(field(chunks[0]), choices)
  for chunk in 1..Int(set_rank.choice_count).ceil_div(lookup_size) {
    look_up_more(edit found, field(chunks[chunk]), u8(chunk), choices)
  }

  found
}

// What a block leaves of one suit costs, for one ending.
pub inline fn Combinations.suit_costs(self, block: Block, suit: Int, ending: Int) -> ByWilds<T, n> {
  start = Int(@starts[suit])
  var costs = [[T.top(); lane_count]; n]
  for wilds in 0..n {
    costs[wilds] = look_up(@pool[ending][wilds][start..start + lookup_size], block.holdings[suit])
  }

  for chunk in 1..(@starts[suit + 1] - start).ceil_div(lookup_size) {
    from = start + chunk * lookup_size
    for wilds in 0..n {
      look_up_more(
        edit costs[wilds],
        @pool[ending][wilds][from..from + lookup_size],
        u8(chunk),
        block.holdings[suit],
      )
    }
  }

  costs
}

pub inline fn Combinations.suit_endings(self, block: Block, suit: Int) -> Endings<T, n> {
  Endings {
    keeping: @suit_costs(block, suit, 0),
    discarding: @suit_costs(block, suit, endings - 1),
  }
}

// What it costs to be left with each number of the hand's wild cards. They're the cheapest.
internal inline fn wild_penalties<T: Cost, wilds>(book: Rulebook, held: u64) -> [T; lookup_size] {
  var sums = [0; wilds + 1], cheaper = 0
  if wilds > 0 {
    for price in book.wild_prices {
      copies = fields.total(held & price.kinds)
      for left in 1..=wilds {
        sums[left] += (left - cheaper).clamp(0, copies) * price.penalty
      }

      cheaper += copies
    }
  }

  var penalties = [T.top(); lookup_size]
  for left in 0..=wilds { penalties[left] = T.of_penalty(sums[left]) }
  penalties
}

// The wild cards that no suit uses act as one more suit. The sets have to have their fewest, and
// take more while there's room.
pub inline fn wild_costs<T: Cost, n>(
  penalties: [T; lookup_size],
  fewest: Lanes<u8>,
  most: Lanes<u8>,
) -> ByWilds<T, n> {
  var costs = [[T.top(); lane_count]; n]
  for unused in 0..n {
    var left = most
    for lane in 0..lane_count {
      left[lane] = if fewest[lane] > u8(unused) {
        15
      } else {
        u8(unused).saturating_sub(most[lane])
      }
    }

    costs[unused] = look_up(penalties, left)
  }

  costs
}
