// The small search over sets. A *combination* makes one choice of sets for each rank, and leaves
// the rest of each suit to that suit's table. They come in blocks, one in each lane of a vector.
import ./cards { Cards, Rank, max_suits }
import ./fields
import ./lanes { Lanes, lane_count, look_up }
import ./rules { Rulebook }
import ./set_choices { SetChoices, chunk_size }

// Each set rank has at least two choices, so this is enough for any Reach.
const max_set_ranks = 12

// How much work a fast search takes on before it declines a hand.
pub data Reach {
  max_combinations: u16 where it <= 1 << max_set_ranks,
  // Each card that a holding has beyond its table makes its lookups several times slower.
  max_cards_beyond_table: u8,
}

pub const whole_hand = Reach { max_combinations: 4096, max_cards_beyond_table: 4 }

// A rank in which the hand has a choice of sets. A vector can only look in one chunk of choices, so
// a rank that has several takes them in turn.
pub data SetRank {
  rank: u8 = 0,
  chunk: u32 = 0,
  choices_in_chunk: u16 = 0,
  earlier_choices: u16 = 0,
  choice_count: u16 = 0,
}

// One hand's combinations, and the current block of them.
pub type Combinations {
  // Which of each suit's holdings a lane leaves, counted in the order of `fields.parts`.
  pub readonly holdings: [Lanes<u8>; max_suits] = [[0; lane_count]; max_suits],
  // How many wild cards a lane's sets can hold.
  pub readonly fewest_wilds: Lanes<u8> = [0; lane_count],
  pub readonly most_wilds: Lanes<u8> = [0; lane_count],
  // A bit for each lane that doesn't just repeat another.
  pub readonly in_use: u32 = 0,
  // A 7 in the field of each set rank.
  pub readonly in_sets: u64 = 0,
  // The choice that each lane makes in each set rank's chunk.
  choices: [Lanes<u8>; max_set_ranks] = [[0; lane_count]; max_set_ranks],
  has_later_chunks: Bool = false,
  set_ranks: [SetRank; max_set_ranks] = [SetRank {}; max_set_ranks],
  set_rank_count: Int where 0 <= it <= max_set_ranks = 0,
  // A combination is a fraction of 2^16. Multiplying it by a rank's number of choices carries out
  // its choice, and leaves the fraction for the next rank. The lanes are a step apart, which is
  // close enough to hit every combination.
  step: u16 = 0,
  first_fraction: u16 = 0,
  lanes_left: u16 = 0,
}

pub inline fn Combinations.new() -> Combinations { Combinations {} }

// Makes the first block of the combinations in which no set lacks more than this many cards.
// Returns false if it declines the hand.
internal simd fn Combinations.start(
  edit self,
  book: Rulebook,
  sets: SetChoices,
  hand: Cards,
  lacked: Int,
  reach: Reach,
) -> Bool {
  // With a fixed number of suits, the loops over them are unrolled.
  match book.suit_count {
    1..=3 => @start_with<3>(book, sets, hand, lacked, reach)
    4 => @start_with<4>(book, sets, hand, lacked, reach)
    5 => @start_with<5>(book, sets, hand, lacked, reach)
    else => @start_with<max_suits>(book, sets, hand, lacked, reach)
  }
}

inline fn Combinations.start_with<suits>(
  edit self,
  book: Rulebook,
  sets: SetChoices,
  hand: Cards,
  lacked: Int,
  reach: Reach,
) -> Bool {
  var product = 1, in_first_chunks = 1
  for rank in fields.indexes(book.may_span_suits(hand, lacked, suits)) {
    column = hand.column(rank, suits)
    if fields.total(column) > sets.max_cards { return false }
    listing = sets.listing(column)
    choice_count = listing.counts[lacked]
    if choice_count == 1 { continue }
    product *= choice_count
    if product > reach.max_combinations { return false }
    @set_ranks[@set_rank_count] = SetRank {
      rank: u8(rank),
      chunk: listing.first_chunk,
      choices_in_chunk: min(choice_count, chunk_size),
      choice_count,
    }

    @set_rank_count += 1
    in_first_chunks *= min(choice_count, chunk_size)
    @in_sets |= fields.unit(rank) * fields.max_count
  }

  if @set_rank_count == 0 {
    @in_use = 1
    return true
  }

  @has_later_chunks = in_first_chunks < product
  @start_chunks(u32(in_first_chunks))
  @fill_block<suits>(sets)
  true
}

// Moves to the next block. Returns false if there's none.
internal inline fn Combinations.advance(edit self, book: Rulebook, sets: SetChoices) -> Bool {
  if @lanes_left == 0 and not (@has_later_chunks and @next_chunks()) { return false }
  @next_block(book, sets)
  true
}

simd fn Combinations.next_block(edit self, book: Rulebook, sets: SetChoices) {
  match book.suit_count {
    1..=4 => @fill_block<4>(sets)
    5 => @fill_block<5>(sets)
    else => @fill_block<max_suits>(sets)
  }
}

// Counts through the ranks' chunks like an odometer.
fn Combinations.next_chunks(edit self) -> Bool {
  var product: u32 = 1, has_moved = false
  for edit set_rank in @set_ranks[..@set_rank_count] {
    if not has_moved {
      earlier = set_rank.earlier_choices + chunk_size
      has_moved = earlier < set_rank.choice_count
      set_rank.move_to(if has_moved { earlier } else { 0 })
    }

    product *= set_rank.choices_in_chunk
  }

  @start_chunks(product)
  has_moved
}

fn SetRank.move_to(edit self, earlier_choices: u16) {
  @chunk = @chunk - @earlier_choices / chunk_size + earlier_choices / chunk_size
  @earlier_choices = earlier_choices
  @choices_in_chunk = min(@choice_count - earlier_choices, chunk_size)
}

// The current chunks have this many combinations.
inline fn Combinations.start_chunks(edit self, product: u32) {
  step = (1 << 16) / product
  @step = u16.wrap(step)
  @first_fraction = u16(step - 1)
  @lanes_left = u16((1 << 16) / step)
}

inline fn Combinations.fill_block<suits>(edit self, sets: SetChoices) {
  var holdings = [[u8(0); lane_count]; suits]
  var fewest_wilds = [u8(0); lane_count], most_wilds = [u8(0); lane_count]
  var fractions = [u16(0); lane_count]
  for lane in 0..lane_count { fractions[lane] = @first_fraction +% @step *% u16(lane) }
  for at in reverse 0..@set_rank_count {
    count = @set_ranks[at].choices_in_chunk
    var choices = [u8(0); lane_count]
    for lane in 0..lane_count {
      choices[lane] = u8.wrap((u32(fractions[lane]) * u32(count)) >> 16)
      fractions[lane] *%= count
    }

    @choices[at] = choices
    chunk = sets.chunks[@set_ranks[at].chunk]
    (fewest, most) = (look_up(chunk.fewest_wilds, choices), look_up(chunk.most_wilds, choices))
    for lane in 0..lane_count {
      fewest_wilds[lane] +%= fewest[lane]
      most_wilds[lane] +%= most[lane]
    }

    // Each rank is a digit of a holding's index.
    for suit in 0..suits {
      taken = look_up(chunk.taken[suit], choices)
      for lane in 0..lane_count {
        holdings[suit][lane] = holdings[suit][lane] *% chunk.bases[suit] +% taken[lane]
      }
    }
  }

  for suit in 0..suits { @holdings[suit] = holdings[suit] }
  (@fewest_wilds, @most_wilds) = (fewest_wilds, most_wilds)
  used = min(@lanes_left, lane_count)
  @in_use = u32((u64(1) << used) - 1)
  @lanes_left -= used
  @first_fraction +%= @step *% lane_count
}

// What becomes of a block if the card that's drawn joins one rank's sets.
pub data WithDraw { rank: Rank, suits: Lanes<u8>, fewest_wilds: Lanes<u8>, most_wilds: Lanes<u8> }

pub inline fn Combinations.each_with_draw(self, sets: SetChoices, visit: fn(WithDraw)) {
  for at in 0..@set_rank_count {
    chunk = sets.chunks[@set_ranks[at].chunk]
    var fewest_wilds = look_up(chunk.fewest_change, @choices[at])
    var most_wilds = look_up(chunk.most_change, @choices[at])
    for lane in 0..lane_count {
      fewest_wilds[lane] +%= @fewest_wilds[lane]
      most_wilds[lane] +%= @most_wilds[lane]
    }

    suits = look_up(chunk.drawn_suits, @choices[at])
    visit(WithDraw { rank: @set_ranks[at].rank, suits, fewest_wilds, most_wilds })
  }
}

// The holding that a lane leaves of a suit.
internal inline fn Combinations.holding(self, hand: Cards, suit: Int, lane: Int) -> u64 {
  parts = fields.parts(hand.words[suit] & @in_sets)
  (hand.words[suit] & ~@in_sets) | (parts.get(@holdings[suit][lane]) else panic("it's a part"))
}
