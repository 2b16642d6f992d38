// The ways that one rank's cards can go into sets that span suits, worked out in advance for every
// small column.
//
// A *column* is the counts of one rank, with a field for each suit. A *choice* is the part of a
// column that its sets take between them. Choice 0 is to take nothing.
import ./cards { max_suits }
import ./fields
import ./perfect_hash { PerfectHash, smallest_parts }
import ./picks
import ./rules { Rulebook }
import ./suit_costs { max_wilds }

pub const chunk_size = 16

// The number of wild cards that something impossible needs. No search has this many.
pub const too_many_wilds = 16

// A column of this many cards has up to 128 parts.
const max_column_cards = 7

// Some of a column's choices, laid out for a vector to look up.
pub type Chunk {
  // One more than each of the column's counts.
  pub readonly bases: [u8; max_suits],
  pub readonly taken: [[u8; chunk_size]; max_suits] = [[0; chunk_size]; max_suits],
  // How many wild cards the sets can hold.
  pub readonly fewest_wilds: [u8; chunk_size] = [0; chunk_size],
  pub readonly most_wilds: [u8; chunk_size] = [0; chunk_size],
  // What to add to those, with wrapping, if a drawn card joins the sets. It may be of any suit that
  // has a bit in drawn_suits.
  pub readonly fewest_change: [u8; chunk_size] = [0; chunk_size],
  pub readonly most_change: [u8; chunk_size] = [0; chunk_size],
  pub readonly drawn_suits: [u8; chunk_size] = [0; chunk_size],
}
  claim every at in 0..chunk_size {
    @fewest_wilds[at] <= too_many_wilds and @most_wilds[at] <= max_wilds
  }

  claim every at in 0..chunk_size {
    @fewest_wilds[at] +% @fewest_change[at] <= too_many_wilds
      and @most_wilds[at] +% @most_change[at] <= max_wilds
  }

// A column's choices are sorted by how many cards they lack, so the first counts[n] of them are all
// that matter to a hand whose wild cards and draw come to n.
pub data Listing { first_chunk: u32 = 0, counts: [u16; max_wilds + 1] = [0; max_wilds + 1] }

pub type SetChoices {
  hash: PerfectHash,
  listings: List<Listing>,
  pub readonly chunks: List<Chunk>,
  pub readonly max_cards: Int,
}

data Range {
  fewest: Int where 0 <= it <= too_many_wilds = too_many_wilds,
  most: Int where 0 <= it <= max_wilds = 0,
}

data Choice { taken: u64, wilds: Range, with_draw: Range = Range {}, drawn_suits: u8 = 0 }

fn Choice.cards_lacked(self) -> Int { min(@wilds.fewest, @with_draw.fewest + 1) }

// The choices of each column of up to n cards, for the largest n that keeps it within max_columns.
internal fn SetChoices.new(book: Rulebook, max_columns: Size) -> SetChoices {
  whole = if book.has_sets_across_suits() { largest_column(book) } else { 0 }
  columns = smallest_parts(whole, max_columns, max_column_cards)
  hash = PerfectHash(columns)

  // Bit w of a column's entry says whether all of it and w wild cards can be made into sets.
  var fits = List.filled(hash.slot_count, u8(0))
  for column in columns {
    fits[hash.slot(column)] = wilds_that_fit(book, hash, fits, column)
  }

  var taking_all = List.filled(hash.slot_count, List<Choice>())
  for column in columns {
    taking_all[hash.slot(column)] = choices_of_all(book, hash, fits, column, whole)
  }

  var table = SetChoices {
    listings: List.filled(hash.slot_count, Listing {}),
    hash,
    chunks: [],
    max_cards: fields.total(columns[columns.size - 1]),
  }

  for column in columns { table.list(column, taking_all) }
  table
}

// The column has to be from the deck, and have at most max_cards.
pub inline fn SetChoices.listing(self, column: u64) -> read Listing {
  @listings[@hash.slot(column)]
}

// The most copies that each suit has of any rank.
fn largest_column(book: Rulebook) -> u64 {
  var column: u64 = 0
  for suit in 0..book.suit_count {
    var copies = 0
    for rank in 0..book.rank_count { copies = max(copies, book.deck.count(:natural(suit, rank))) }
    column += fields.unit(suit) * u64(copies)
  }

  column
}

// `fits` has to have the column's smaller parts.
fn wilds_that_fit(book: Rulebook, hash: PerfectHash, fits: [u8], column: u64) -> u8 {
  if column == 0 { return 1 }
  wilds = min(book.deck.wild_count(), max_wilds)
  var counts = 0
  for pick in picks.sets(book, column, wilds) {
    rest = Int(fits[hash.slot(column - pick.naturals)])
    for used in pick.fewest_wilds..=pick.most_wilds { counts |= rest << used }
  }

  u8(counts & ((2 << wilds) - 1))
}

// The choices that take all of a column. There's more than one only if the numbers of wild cards
// that fit have a gap, or depend on the suit that's drawn.
fn choices_of_all(
  book: Rulebook,
  hash: PerfectHash,
  fits: [u8],
  column: u64,
  whole: u64,
) -> List<Choice> {
  if column == 0 {
    return [Choice { taken: 0, wilds: Range { fewest: 0, most: 0 } }]
  }

  // A set in one suit is already in that suit's table.
  if fields.lowest(column) == fields.highest(column) { return [] }

  var draws = List<(Range, u8)>()
  for suit in fields.indexes(whole - column) {
    for range in ranges(wilds_that_fit(book, hash, fits, column + fields.unit(suit))) {
      if draws.find_where(draw => draw.0 == range) is some(at) {
        draws[at].1 |= u8(1) << suit
      } else {
        draws.push((range, u8(1) << suit))
      }
    }
  }

  // The likeliest of each kind share a choice, to keep the lists short.
  draws.sort_by(draw => draw.0.fewest)
  as_held = ranges(fits[hash.slot(column)])
  List.filled_by(max(as_held.size, draws.size), at => {
    (with_draw, drawn_suits) = draws.get(at) else (Range {}, u8(0))
    Choice { taken: column, wilds: as_held.get(at) else Range {}, with_draw, drawn_suits }
  })
}

// The stretches of bits that are set.
fn ranges(bits: u8) -> List<Range> {
  var found = List<Range>(), left = Int(bits)
  while left != 0 {
    fewest = left.trailing_zeros()
    end = (left + (1 << fewest)).trailing_zeros()
    found.push(Range { fewest, most: end - 1 })
    left = (left >> end) << end
  }

  found
}

// Lays out the choices of each of the column's parts.
fn SetChoices.list(edit self, column: u64, taking_all: [List<Choice>]) {
  var choices = List<Choice>()
  for left in fields.parts(column) { choices.extend(taking_all[@hash.slot(column - left)]) }

  var bases = [u8(1); max_suits]
  for suit in fields.indexes(column) { bases[suit] += u8(fields.get(column, suit)) }
  var listing = Listing { first_chunk: u32(@chunks.size) }, count = 0
  for lacked in 0..=max_wilds {
    for choice in choices {
      if choice.cards_lacked() != lacked { continue }
      if count % chunk_size == 0 { @chunks.push(Chunk { bases }) }
      @chunks[@chunks.size - 1].put(count % chunk_size, choice)
      count += 1
    }

    listing.counts[lacked] = u16(count)
  }

  @listings[@hash.slot(column)] = listing
}

fn Chunk.put(edit self, at: Int, choice: Choice) {
  for suit in 0..max_suits { @taken[suit][at] = u8(fields.get(choice.taken, suit)) }
  @fewest_wilds[at] = u8(choice.wilds.fewest)
  @most_wilds[at] = u8(choice.wilds.most)
  @fewest_change[at] = u8.wrap(choice.with_draw.fewest - choice.wilds.fewest)
  @most_change[at] = u8.wrap(choice.with_draw.most - choice.wilds.most)
  @drawn_suits[at] = choice.drawn_suits
}
