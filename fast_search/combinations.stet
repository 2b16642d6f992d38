// The small search over sets. A *combination* makes one choice of sets for each rank, and leaves
// the rest of each suit to that suit's table. They come in blocks, one in each lane of a vector.

part proofs/combinations, proofs/combinations_of_partitions

import ../cards { Cards, Rank, Suit, SuitCount, max_suits, wild_word }
import ../fields
import ../proofs/partitions { Partition, sets_are_in_column, wilds_before }
import ../proofs/piles { Pile }
import ../rules/rulebook { Rulebook, stays_in_deck, suits_with }
import ../tables/set_choices {
  Chunk, Listing, SetChoices, chunk_size, is_column, is_listed, offers, too_many_wilds,
  wilds_reached,
}
import ../tables/suit_costs { max_wilds }
import ./lanes { Lanes, lane_count, look_up }

// Each set rank has at least two choices, so this is enough for any Reach.
const max_set_ranks = 12

// How much work a fast search takes on before it declines a hand.
pub data Reach {
  max_combinations: u16 where it <= 1 << max_set_ranks,
  // Each card that a holding has beyond its table makes its lookups several times slower.
  max_cards_beyond_table: u8,
}

pub const whole_hand = Reach { max_combinations: 4096, max_cards_beyond_table: 4 }

// A rank in which the hand has a choice of sets. A vector can only look in one chunk of choices, so
// a rank that has several takes them in turn.
pub data SetRank {
  rank: u8 where it < fields.per_word = 0,
  chunk: u32 = 0,
  choices_in_chunk: u16 where it <= chunk_size = 0,
  earlier_choices: u16 = 0,
  choice_count: u16 = 0,
}

// One hand's combinations, and the current block of them.
pub type Combinations {
  // Which of each suit's holdings a lane leaves, counted in the order of `fields.parts`.
  pub readonly holdings: [Lanes<u8>; max_suits] = [[0; lane_count]; max_suits],
  // How many wild cards a lane's sets can hold.
  pub readonly fewest_wilds: Lanes<u8> = [0; lane_count],
  pub readonly most_wilds: Lanes<u8> = [0; lane_count],
  // A bit for each lane that doesn't just repeat another.
  pub readonly in_use: u32 = 0,
  // A 7 in the field of each set rank.
  pub readonly in_sets: u64 = 0,
  // The choice that each lane makes in each set rank's chunk.
  choices: [Lanes<u8>; max_set_ranks] = [[0; lane_count]; max_set_ranks],
  has_later_chunks: Bool = false,
  set_ranks: [SetRank; max_set_ranks] = [SetRank {}; max_set_ranks],
  set_rank_count: Int where 0 <= it <= max_set_ranks = 0,
  // A combination is a fraction of 2^16. Multiplying it by a rank's number of choices carries out
  // its choice, and leaves the fraction for the next rank. The lanes are a step apart, which is
  // close enough to hit every combination.
  step: u16 = 0,
  first_fraction: u16 = 0,
  lanes_left: u16 = 0,
}

pub inline fn Combinations.new() -> Combinations { Combinations {} }

// Whether the current block has the combination, in a lane that's in use.
internal spec fn Combinations.has(self, wanted: Combination) -> Bool {
  any lane in 0..lane_count {
    has_bit(@in_use, lane) and is_chosen(@ranks(), @fraction(lane), wanted)
  }
}

// Whether a later block has it.
internal spec fn Combinations.will_have(self, wanted: Combination) -> Bool {
  is_in_later_chunks(@ranks(), wanted) or @is_ahead_in_chunks(wanted)
}

// Makes the first block of the combinations in which no set lacks more than this many cards.
// Returns false if it declines the hand.
internal simd fn Combinations.start(
  edit self,
  book: Rulebook,
  sets: SetChoices,
  hand: Cards,
  lacked: Int,
  reach: Reach,
) -> Bool {
  claim if (old self).is_new() and result {
    @is_ready() and @is_filled(sets, book.suit_count) and every wanted: Combination {
      if is_possible(@ranks(), wanted) { @has(wanted) or @will_have(wanted) }
    }
  }

  claim if (old self).is_new() and result and sets.are_for(book) and book.has(hand) {
    @are_for(book, sets, hand, lacked)
  }

  // With a fixed number of suits, the loops over them are unrolled.
  match book.suit_count {
    1..=3 => @start_with<3>(book, sets, hand, lacked, reach)
    4 => @start_with<4>(book, sets, hand, lacked, reach)
    5 => @start_with<5>(book, sets, hand, lacked, reach)
    else => @start_with<max_suits>(book, sets, hand, lacked, reach)
  }
}

inline fn Combinations.start_with<suits>(
  edit self,
  book: Rulebook,
  sets: SetChoices,
  hand: Cards,
  lacked: Int,
  reach: Reach,
) -> Bool {
  claim if (old self).is_new() and result {
    @is_ready() and @is_filled(sets, suits) and every wanted: Combination {
      if is_possible(@ranks(), wanted) { @has(wanted) or @will_have(wanted) }
    }
  }

  claim if (old self).is_new()
      and result
      and sets.are_for(book)
      and book.has(hand)
      and suits >= book.suit_count {
    @are_for(book, sets, hand, lacked)
  }

  in_first_chunks = @list_ranks<suits>(book, sets, hand, lacked, reach) else return false
  if @set_rank_count == 0 {
    @in_use = 1
    return true
  }

  @start_chunks(in_first_chunks)
  proof if (old self).is_new() { starts_at_first(self) }
  spec before = self
  @fill_block<suits>(sets)
  proof if (old self).is_new() { skips_none(before, self) }
  true
}

// Finds the ranks that have a choice of sets. Returns how many combinations their first chunks
// have.
inline fn Combinations.list_ranks<suits>(
  edit self,
  book: Rulebook,
  sets: SetChoices,
  hand: Cards,
  lacked: Int,
  reach: Reach,
) -> u32? {
  claim if (old self).is_new() and result is some(count) {
    count == product_before(@ranks(), @set_rank_count)
      and @has_valid_ranks()
      and every set_rank in @ranks() { set_rank.earlier_choices == 0 }
  }

  spec is_asked =
    (old self).is_new() and sets.are_for(book) and book.has(hand) and suits >= book.suit_count
  claim if is_asked and result is not none { @are_for(book, sets, hand, lacked) }

  var product = 1, in_first_chunks = 1
  spanning = book.may_span_suits(hand, lacked, suits)
  prove every rank in 0..21 {
    if book.has(hand) and suits >= book.suit_count and fields.get(spanning, rank) == 0 {
      has_no_sets(book, hand.column(rank), lacked)
    }
  } by {
    needs_suits(book, hand, rank, lacked, suits)
  }

  for rank in fields.indexes(spanning) {
    invariant if is_asked {
      are_listed(book, sets, hand, lacked, @ranks(), @in_sets, _rest.done)
    }

    invariant 1 <= in_first_chunks <= product
    invariant if (old self).is_new() {
      in_first_chunks == product_before(@ranks(), @set_rank_count) and every set_rank in @ranks() {
        set_rank.is_valid()
          and set_rank.earlier_choices == 0
          and (in_first_chunks < product or set_rank.choice_count <= chunk_size)
      }
    }

    spec before = @ranks()
    column = hand.column(rank, suits)
    proof if is_asked { is_whole_column(book, hand, rank, suits) }
    if fields.total(column) > sets.max_cards { return none }
    listing = sets.listing(column)
    choice_count = listing.counts[lacked]
    prove if is_asked {
      is_listed(book, sets.chunks, listing, column) and listing == sets.listing_of(column)
    }

    proof if is_asked and choice_count <= 1 {
      has_only_one_choice(book, sets.chunks, listing, column, lacked)
    }

    if choice_count <= 1 { continue }
    product *= choice_count
    if product > reach.max_combinations { return none }
    @set_ranks[@set_rank_count] = SetRank {
      rank: u8(rank),
      chunk: listing.first_chunk,
      choices_in_chunk: min(choice_count, chunk_size),
      choice_count,
    }

    @set_rank_count += 1
    proof same_product(before, @ranks(), before.size)
    in_first_chunks *= min(choice_count, chunk_size)
    proof if is_asked { fields.widens_filter(@in_sets, rank) }
    @in_sets |= fields.unit(rank) * fields.max_count
  }

  @has_later_chunks = in_first_chunks < product
  u32(in_first_chunks)
}

// Moves to the next block. Returns false if there's none.
internal inline fn Combinations.advance(edit self, book: Rulebook, sets: SetChoices) -> Bool {
  claim if (old self).is_ready() and result { @is_ready() and @is_filled(sets, book.suit_count) }
  claim if (old self).is_ready() {
    every wanted: Combination {
      if is_possible((old self).ranks(), wanted) and (old self).will_have(wanted) {
        result and (@has(wanted) or @will_have(wanted))
      }
    }
  }

  claim are_moved((old self).ranks(), @ranks()) and @in_sets == old @in_sets

  if @lanes_left == 0 and not (@has_later_chunks and @next_chunks()) { return false }
  spec before = self
  @next_block(book, sets)
  proof if (old self).is_ready() { skips_none(before, self) }
  true
}

simd fn Combinations.next_block(edit self, book: Rulebook, sets: SetChoices) {
  claim @is_filled(sets, book.suit_count) and @follows(old self)

  match book.suit_count {
    1..=4 => @fill_block<4>(sets)
    5 => @fill_block<5>(sets)
    else => @fill_block<max_suits>(sets)
  }
}

// Counts through the ranks' chunks like an odometer.
fn Combinations.next_chunks(edit self) -> Bool {
  spec before = (old self).ranks()
  claim are_moved(before, @ranks())
  claim if (old self).is_ready() {
    @is_ready() and every wanted: Combination {
      if is_possible(before, wanted) and is_in_later_chunks(before, wanted) {
        result and @will_have(wanted)
      }
    }
  }

  var has_moved = false
  spec var moved = 0
  for at in 0..@set_rank_count {
    invariant not has_moved and moved == at and is_turned(before, @ranks(), at, false)

    earlier = @set_ranks[at].earlier_choices + chunk_size
    has_moved = earlier < @set_ranks[at].choice_count
    @set_ranks[at].move_to(if has_moved { earlier } else { 0 })
    if has_moved { break }
    spec moved += 1
  }

  prove is_turned(before, @ranks(), moved, has_moved)
  var product: u32 = 1
  for at in 0..@set_rank_count {
    invariant product == product_before(@ranks(), at)

    product *= @set_ranks[at].choices_in_chunk
  }

  @start_chunks(product)
  proof if (old self).is_ready() { turns_to_next(before, @ranks(), moved, has_moved) }

  has_moved
}

fn SetRank.move_to(edit self, earlier_choices: u16) {
  @chunk = @chunk - @earlier_choices / chunk_size + earlier_choices / chunk_size
  @earlier_choices = earlier_choices
  @choices_in_chunk = min(@choice_count - earlier_choices, chunk_size)
}

// The current chunks have this many combinations.
inline fn Combinations.start_chunks(edit self, product: u32) {
  claim @is_at_start(product)

  step = (1 << 16) / product
  @step = u16.wrap(step)
  @first_fraction = u16(step - 1)
  @lanes_left = u16((1 << 16) / step)
}

inline fn Combinations.fill_block<suits>(edit self, sets: SetChoices) {
  claim @is_filled(sets, suits) and @follows(old self)

  spec ranks = @ranks()
  var holdings = [[u8(0); lane_count]; suits]
  var fewest_wilds = [u8(0); lane_count], most_wilds = [u8(0); lane_count]
  var fractions = [u16(0); lane_count]
  for lane in 0..lane_count { fractions[lane] = @first_fraction +% @step *% u16(lane) }
  spec starts = fractions
  for at in reverse 0..@set_rank_count {
    invariant every lane in 0..lane_count {
      fractions[lane] == fraction_from(ranks, starts[lane], at)
        and fewest_wilds[lane] == fewest_from(ranks, sets.chunks, starts[lane], at)
        and most_wilds[lane] == most_from(ranks, sets.chunks, starts[lane], at)
        and (every later in at..ranks.size {
          @choices[later][lane] == choice_at(ranks, starts[lane], later)
        })
        and every suit in 0..suits {
          holdings[suit][lane] == holding_from(ranks, sets.chunks, starts[lane], suit, at) % 256
        }
    }

    count = @set_ranks[at].choices_in_chunk
    var choices = [u8(0); lane_count]
    for lane in 0..lane_count {
      choices[lane] = u8.wrap((u32(fractions[lane]) * u32(count)) >> 16)
      fractions[lane] *%= count
    }

    prove every lane in 0..lane_count {
      choices[lane] == choice_at(ranks, starts[lane], at)
        and fractions[lane] == fraction_from(ranks, starts[lane], at)
    }

    @choices[at] = choices
    chunk = sets.chunks[@set_ranks[at].chunk]
    (fewest, most) = (look_up(chunk.fewest_wilds, choices), look_up(chunk.most_wilds, choices))
    for lane in 0..lane_count {
      fewest_wilds[lane] +%= fewest[lane]
      most_wilds[lane] +%= most[lane]
    }

    spec before = holdings
    add_digits(edit holdings, chunk, choices)
    prove every lane in 0..lane_count {
      every suit in 0..suits {
        holdings[suit][lane] == holding_from(ranks, sets.chunks, starts[lane], suit, at) % 256
      }
    } by {
      wraps_once(
        holding_from(ranks, sets.chunks, starts[lane], suit, at + 1),
        chunk.bases[suit],
        chunk.taken[suit][choices[lane]],
      )
    }
  }

  for suit in 0..suits { @holdings[suit] = holdings[suit] }
  (@fewest_wilds, @most_wilds) = (fewest_wilds, most_wilds)
  used = min(@lanes_left, lane_count)
  @in_use = u32((u64(1) << used) - 1)
  @lanes_left -= used
  @first_fraction +%= @step *% lane_count
  prove every lane in 0..lane_count { @fraction(lane) == starts[lane] }
}

// Each rank is a digit of a holding's index.
inline fn add_digits<suits>(edit holdings: [Lanes<u8>; suits], chunk: Chunk, choices: Lanes<u8>) {
  claim every suit in 0..min(suits, max_suits) {
    every lane in 0..lane_count {
      holdings[suit][lane]
        == (
          Int((old holdings)[suit][lane]) * chunk.bases[suit]
            + chunk.taken[suit][choices[lane] % 16]
        ) % 256
    }
  }

  for suit in 0..suits {
    taken = look_up(chunk.taken[suit], choices)
    for lane in 0..lane_count {
      holdings[suit][lane] = holdings[suit][lane] *% chunk.bases[suit] +% taken[lane]
    }
  }
}

// What becomes of a block if the card that's drawn joins one rank's sets.
pub data WithDraw { rank: Rank, suits: Lanes<u8>, fewest_wilds: Lanes<u8>, most_wilds: Lanes<u8> }

pub inline fn Combinations.each_with_draw(self, sets: SetChoices, visit: fn(WithDraw)) {
  for at in 0..@set_rank_count { visit(@with_draw(sets, at)) }
}

inline fn Combinations.with_draw(self, sets: SetChoices, at: Size) -> WithDraw {
  proved require at < @set_rank_count

  // The changes are stored with wrapping, but each total comes out exact.
  claim if @is_filled(sets, 0) {
    every lane in 0..lane_count {
      chunk = sets.chunks[@set_ranks[at].chunk]
      choice = @choices[at][lane]
      (fewest, most) = (chunk.fewest_wilds[choice], chunk.most_wilds[choice])
      Int(result.fewest_wilds[lane]) + fewest
          == Int(@fewest_wilds[lane]) + (fewest +% chunk.fewest_change[choice])
        and Int(result.most_wilds[lane]) + most
          == Int(@most_wilds[lane]) + (most +% chunk.most_change[choice])
    }
  }

  proof if @is_filled(sets, 0) { includes_rank_in_each_lane(self, sets, at) }
  chunk = sets.chunks[@set_ranks[at].chunk]
  var fewest_wilds = look_up(chunk.fewest_change, @choices[at])
  var most_wilds = look_up(chunk.most_change, @choices[at])
  for lane in 0..lane_count {
    fewest_wilds[lane] +%= @fewest_wilds[lane]
    most_wilds[lane] +%= @most_wilds[lane]
  }

  suits = look_up(chunk.drawn_suits, @choices[at])
  WithDraw { rank: @set_ranks[at].rank, suits, fewest_wilds, most_wilds }
}

// The holding that a lane leaves of a suit.
internal inline fn Combinations.holding(self, hand: Cards, suit: Int, lane: Int) -> u64 {
  parts = fields.parts(hand.words[suit] & @in_sets)
  (hand.words[suit] & ~@in_sets) | (parts.get(@holdings[suit][lane]) else panic("it's a part"))
}
