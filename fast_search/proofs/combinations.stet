// Why the blocks have every combination, and what each lane holds.
part of combinations

// A choice for each rank, counted through all of its chunks.
internal spec data Combination { choices: List<Int> }

internal spec fn Combination.at(self, rank: Int) -> Int { @choices.get(rank) else 0 }

internal spec fn Combinations.ranks(self) -> [SetRank] { @set_ranks[..@set_rank_count] }

internal spec fn is_possible(ranks: [SetRank], wanted: Combination) -> Bool {
  every set_rank in ranks { 0 <= wanted.at(set_rank.rank) < set_rank.choice_count }
}

internal spec fn Combinations.is_new(self) -> Bool {
  @set_rank_count == 0 and @lanes_left == 0 and @in_sets == 0 and every lane in 0..lane_count {
    @fewest_wilds[lane] == 0
      and @most_wilds[lane] == 0
      and every suit in 0..max_suits { @holdings[suit][lane] == 0 }
  }
}

spec fn SetRank.is_valid(self) -> Bool {
  @earlier_choices % chunk_size == 0
    and @earlier_choices < @choice_count
    and @choices_in_chunk == min(@choice_count - @earlier_choices, chunk_size)
}

spec fn Combinations.has_valid_ranks(self) -> Bool {
  every set_rank in @ranks() {
    set_rank.is_valid() and (@has_later_chunks or set_rank.choice_count <= chunk_size)
  }
}

// The lanes that are left are all the steps that fit below 2^16.
internal spec fn Combinations.is_ready(self) -> Bool {
  @has_valid_ranks()
    and if @lanes_left > 0 {
      step = if @step == 0 { 1 << 16 } else { Int(@step) }
      step * product_before(@ranks(), @set_rank_count) <= 1 << 16
        and @first_fraction + step * (@lanes_left - 1) < 1 << 16
        and @first_fraction + step * @lanes_left >= 1 << 16
    }
}

// What a lane's fraction makes of the ranks, from the last one down to `at`.

spec fn fraction_from(ranks: [SetRank], fraction: u16, at: Int) -> Int {
  decreases ranks.size - at
  claim 0 <= result < 1 << 16

  set_rank = ranks.get(at) else return fraction
  fraction_from(ranks, fraction, at + 1) * set_rank.choices_in_chunk % (1 << 16)
}

spec fn choice_at(ranks: [SetRank], fraction: u16, at: Int) -> Int {
  claim 0 <= result < chunk_size

  set_rank = ranks.get(at) else return 0
  fraction_from(ranks, fraction, at + 1) * set_rank.choices_in_chunk / (1 << 16)
}

spec fn fewest_from(ranks: [SetRank], chunks: [Chunk], fraction: u16, at: Int) -> Int {
  decreases ranks.size - at
  claim 0 <= result <= too_many_wilds * max(ranks.size - at, 0)

  set_rank = ranks.get(at) else return 0
  later = fewest_from(ranks, chunks, fraction, at + 1)
  chunk = chunks.get(set_rank.chunk) else return later
  later + chunk.fewest_wilds[choice_at(ranks, fraction, at)]
}

spec fn most_from(ranks: [SetRank], chunks: [Chunk], fraction: u16, at: Int) -> Int {
  decreases ranks.size - at
  claim 0 <= result <= max_wilds * max(ranks.size - at, 0)

  set_rank = ranks.get(at) else return 0
  later = most_from(ranks, chunks, fraction, at + 1)
  chunk = chunks.get(set_rank.chunk) else return later
  later + chunk.most_wilds[choice_at(ranks, fraction, at)]
}

spec fn holding_from(ranks: [SetRank], chunks: [Chunk], fraction: u16, suit: Suit, at: Int) -> Int {
  decreases ranks.size - at
  claim result >= 0

  set_rank = ranks.get(at) else return 0
  chunk = chunks.get(set_rank.chunk) else return 0
  holding_from(ranks, chunks, fraction, suit, at + 1) * chunk.bases[suit]
    + chunk.taken[suit][choice_at(ranks, fraction, at)]
}

// The fraction of a lane in the current block.
spec fn Combinations.fraction(self, lane: Int) -> u16 {
  u16((@first_fraction + @step * (lane - lane_count)).floor_mod(1 << 16))
}

// Whether each lane holds the totals of its own choices. Its counts of wild cards are exact, so
// they never wrapped. A holding's index only wraps if the pool is going to decline the hand.
internal spec fn Combinations.is_filled(self, sets: SetChoices, suits: Int) -> Bool {
  every lane in 0..lane_count {
    fraction = @fraction(lane)
    @fewest_wilds[lane] == fewest_from(@ranks(), sets.chunks, fraction, 0)
      and @most_wilds[lane] == most_from(@ranks(), sets.chunks, fraction, 0)
      and (every at in 0..@set_rank_count {
        @choices[at][lane] == choice_at(@ranks(), fraction, at)
      })
      and every suit in 0..min(suits, max_suits) {
        @holdings[suit][lane] == holding_from(@ranks(), sets.chunks, fraction, suit, 0) % 256
      }
  }
}

proof fn includes_rank_in_each_lane(block: Combinations, sets: SetChoices, at: Int) {
  require block.is_filled(sets, 0), 0 <= at < block.set_rank_count
  claim every lane in 0..lane_count {
    if sets.chunks.get(block.set_ranks[at].chunk) is some(chunk) {
      chunk.fewest_wilds[block.choices[at][lane]]
          <= block.fewest_wilds[lane]
          <= too_many_wilds * max_set_ranks
        and chunk.most_wilds[block.choices[at][lane]]
          <= block.most_wilds[lane]
          <= max_wilds * max_set_ranks
    }
  }
}

proof fn wraps_once(index: Int, base: u8, digit: u8) {
  require index >= 0
  claim (index % 256 * base + digit) % 256 == (index * base + digit) % 256
}

// The steps hit every combination of the current chunks.

spec fn product_before(ranks: [SetRank], end: Int) -> Int {
  claim result >= 0

  set_rank = ranks.get(end - 1) else return 1
  product_before(ranks, end - 1) * set_rank.choices_in_chunk
}

proof fn same_product(a: [SetRank], b: [SetRank], end: Int) {
  require end <= a.size, end <= b.size, every at in 0..end { a[at] == b[at] }
  claim product_before(a, end) == product_before(b, end)
}

// Its choice in the rank's current chunk.
spec fn Combination.digit(self, set_rank: SetRank) -> Int {
  @at(set_rank.rank) - set_rank.earlier_choices
}

spec fn is_in_chunks(ranks: [SetRank], wanted: Combination) -> Bool {
  every set_rank in ranks { 0 <= wanted.digit(set_rank) < set_rank.choices_in_chunk }
}

spec fn is_chosen(ranks: [SetRank], fraction: u16, wanted: Combination) -> Bool {
  every at, set_rank in ranks { choice_at(ranks, fraction, at) == wanted.digit(set_rank) }
}

// The combinations of the current chunks are numbered, with a digit for each rank.
spec fn number_before(ranks: [SetRank], wanted: Combination, end: Int) -> Int {
  claim if is_in_chunks(ranks, wanted) { 0 <= result < product_before(ranks, end) }

  set_rank = ranks.get(end - 1) else return 0
  number_before(ranks, wanted, end - 1) + wanted.digit(set_rank) * product_before(ranks, end - 1)
}

spec fn Combinations.is_ahead_in_chunks(self, wanted: Combination) -> Bool {
  @lanes_left > 0
    and is_in_chunks(@ranks(), wanted)
    and @first_fraction * product_before(@ranks(), @set_rank_count) / (1 << 16)
      <= number_before(@ranks(), wanted, @set_rank_count)
}

spec fn Combinations.is_at_start(self, product: Int) -> Bool {
  step = @first_fraction + 1
  @step == step % (1 << 16)
    and step * product <= 1 << 16
    and step * @lanes_left <= 1 << 16
    and step * @lanes_left + step > 1 << 16
}

proof fn starts_at_first(block: Combinations) {
  require block.has_valid_ranks(),
    block.is_at_start(product_before(block.ranks(), block.set_rank_count))
  claim block.is_ready()
  claim every wanted: Combination {
    if is_in_chunks(block.ranks(), wanted) { block.is_ahead_in_chunks(wanted) }
  }
}

// Whether this is the next block of the same chunks.
spec fn Combinations.follows(self, before: Combinations) -> Bool {
  used = min(Int(before.lanes_left), lane_count)
  @ranks() == before.ranks()
    and @has_later_chunks == before.has_later_chunks
    and @step == before.step
    and @lanes_left == before.lanes_left - used
    and @first_fraction == (before.first_fraction + @step * lane_count) % (1 << 16)
    and every lane in 0..32 { has_bit(@in_use, lane) == (lane < used) }
}

// Multiplying a fraction by each rank's number of choices carries out the digits of its number.
proof fn carries_digits(ranks: [SetRank], fraction: u16, wanted: Combination, end: Int) {
  require 0 <= end <= ranks.size, is_in_chunks(ranks, wanted)
  require fraction_from(ranks, fraction, end) * product_before(ranks, end) / (1 << 16)
    == number_before(ranks, wanted, end)
  claim every at in 0..end { choice_at(ranks, fraction, at) == wanted.digit(ranks[at]) }

  if end > 0 {
    carries_one(
      fraction_from(ranks, fraction, end),
      ranks[end - 1].choices_in_chunk,
      product_before(ranks, end - 1),
      wanted.digit(ranks[end - 1]),
      number_before(ranks, wanted, end - 1),
    )
    carries_digits(ranks, fraction, wanted, end - 1)
  }
}

proof fn carries_one(fraction: Int, count: Int, product: Int, digit: Int, rest: Int) {
  require fraction >= 0, count >= 0, 0 <= rest < product
  require fraction * (product * count) / (1 << 16) == rest + digit * product
  claim fraction * count / (1 << 16) == digit
  claim fraction * count % (1 << 16) * product / (1 << 16) == rest
}

// A step never adds more than one to a fraction's number, so some step lands on each number.
proof fn lands_on(first: Int, step: Int, product: Int, number: Int, steps: Int) {
  require first >= 0, step >= 0, product >= 0, steps >= 0, step * product <= 1 << 16
  require first * product / (1 << 16) <= number
  claim (first + step * steps) * product / (1 << 16) <= number
    or any lane in 0..steps { (first + step * lane) * product / (1 << 16) == number }

  if steps > 0 { lands_on(first, step, product, number, steps - 1) }
}

proof fn skips_none(before: Combinations, block: Combinations) {
  require before.is_ready(), block.follows(before)
  claim block.is_ready()
  claim every wanted: Combination {
    if before.will_have(wanted) { block.has(wanted) or block.will_have(wanted) }
  } by {
    if before.is_ahead_in_chunks(wanted) { reaches(before, block, wanted) }
  }
}

proof fn reaches(before: Combinations, block: Combinations, wanted: Combination) {
  require before.is_ready(), block.follows(before), before.is_ahead_in_chunks(wanted)
  claim block.has(wanted) or block.is_ahead_in_chunks(wanted)

  ranks = before.ranks()
  (product, number) = (product_before(ranks, ranks.size), number_before(ranks, wanted, ranks.size))
  step = if before.step == 0 { 1 << 16 } else { Int(before.step) }
  first = Int(before.first_fraction)
  used = min(Int(before.lanes_left), lane_count)
  lands_on(first, step, product, number, used)
  if range_list(0, used).first_where(lane => (first + step * lane) * product / (1 << 16) == number)
      is some(lane) {
    prove block.fraction(lane) == first + step * lane
    carries_digits(ranks, block.fraction(lane), wanted, ranks.size)
  } else {
    prove (first + step * used) * product / (1 << 16) <= number
    prove first + step * used < 1 << 16
    prove block.lanes_left > 0 and block.first_fraction == first + step * used
  }
}

// The odometer reaches every chunk.

// The last rank whose chunk differs decides.
spec fn is_in_later_chunks(ranks: [SetRank], wanted: Combination) -> Bool {
  any at in 0..ranks.size {
    wanted.digit(ranks[at]) >= chunk_size
      and every later in at + 1..ranks.size { wanted.digit(ranks[later]) >= 0 }
  }
}

// Whether they differ only in which of their chunks is current.
internal spec fn are_moved(before: [SetRank], after: [SetRank]) -> Bool {
  before.size == after.size and every at in 0..before.size {
    after[at].rank == before[at].rank
      and after[at].choice_count == before[at].choice_count
      and after[at].chunk - after[at].earlier_choices / chunk_size
        == before[at].chunk - before[at].earlier_choices / chunk_size
  }
}

// The ranks before this one have rolled over to their first chunks, and it may have moved on.
spec fn is_turned(before: [SetRank], after: [SetRank], at: Int, has_moved: Bool) -> Bool {
  are_moved(before, after) and every other in 0..before.size {
    next = before[other].earlier_choices + chunk_size
    (if before[other].is_valid() { after[other].is_valid() })
      and if other < at {
        next >= before[other].choice_count and after[other].earlier_choices == 0
      } else if other == at and has_moved {
        after[other].earlier_choices == next
      } else {
        after[other] == before[other]
      }
  }
}

proof fn turns_to_next(before: [SetRank], after: [SetRank], at: Int, has_moved: Bool) {
  require is_turned(before, after, at, has_moved),
    if has_moved { 0 <= at < before.size } else { at == before.size }
  require every set_rank in after { set_rank.is_valid() }
  claim every wanted: Combination {
    if is_possible(before, wanted) and is_in_later_chunks(before, wanted) {
      has_moved and (is_in_chunks(after, wanted) or is_in_later_chunks(after, wanted))
    }
  }
}
