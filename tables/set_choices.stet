// The ways that one rank's cards can go into sets that span suits, worked out in advance for every
// small column.
//
// A *column* is the counts of one rank, with a field for each suit. A *choice* is the part of a
// column that its sets take between them. Choice 0 is to take nothing.

part proofs/set_choices

import ../cards { max_suits, wild_word }
import ../fields
import ../groups/picks
import ../proofs/piles { Piece, Pile, is_across_suits }
import ../rules/rulebook { Rulebook }
import ./perfect_hash { PerfectHash, lists_parts, smallest_parts }
import ./suit_costs { max_wilds }

pub const chunk_size = 16

// The number of wild cards that something impossible needs. No search has this many.
pub const too_many_wilds = 16

// A column of this many cards has up to 128 parts.
const max_column_cards = 7

// Some of a column's choices, laid out for a vector to look up.
pub type Chunk {
  // One more than each of the column's counts.
  pub readonly bases: [u8; max_suits],
  pub readonly taken: [[u8; chunk_size]; max_suits] = [[0; chunk_size]; max_suits],
  // How many wild cards the sets can hold.
  pub readonly fewest_wilds: [u8; chunk_size] = [0; chunk_size],
  pub readonly most_wilds: [u8; chunk_size] = [0; chunk_size],
  // What to add to those, with wrapping, if a drawn card joins the sets. It may be of any suit that
  // has a bit in drawn_suits.
  pub readonly fewest_change: [u8; chunk_size] = [0; chunk_size],
  pub readonly most_change: [u8; chunk_size] = [0; chunk_size],
  pub readonly drawn_suits: [u8; chunk_size] = [0; chunk_size],
}
  claim every at in 0..chunk_size {
    @fewest_wilds[at] <= too_many_wilds and @most_wilds[at] <= max_wilds
  }

  claim every at in 0..chunk_size {
    @fewest_wilds[at] +% @fewest_change[at] <= too_many_wilds
      and @most_wilds[at] +% @most_change[at] <= max_wilds
  }

// A column's choices are sorted by how many cards they lack, so the first counts[n] of them are all
// that matter to a hand whose wild cards and draw come to n.
pub data Listing { first_chunk: u32 = 0, counts: [u16; max_wilds + 1] = [0; max_wilds + 1] }

pub type SetChoices {
  hash: PerfectHash,
  listings: List<Listing>,
  pub readonly chunks: List<Chunk>,
  pub readonly max_cards: Int,
}

// Whether each column of the deck that's small enough has every choice of sets in its listing.
pub spec fn SetChoices.are_for(self, book: Rulebook) -> Bool {
  every column: u64 {
    if book.has_sets_across_suits()
        and is_column(book, column)
        and fields.sum(column) <= @max_cards {
      is_listed(book, @chunks, @listing_of(column), column)
    }
  }
}

data Range {
  fewest: Int where 0 <= it <= too_many_wilds = too_many_wilds,
  most: Int where 0 <= it <= max_wilds = 0,
}

data Choice { taken: u64, wilds: Range, with_draw: Range = Range {}, drawn_suits: u8 = 0 }

fn Choice.cards_lacked(self) -> Int { min(@wilds.fewest, @with_draw.fewest + 1) }

// The choices of each column of up to n cards, for the largest n that keeps it within max_columns.
pub fn SetChoices.new(book: Rulebook, max_columns: Size) -> SetChoices {
  claim result.are_for(book)

  whole = if book.has_sets_across_suits() { largest_column(book) } else { 0 }
  columns = smallest_parts(whole, max_columns, max_column_cards)
  hash = PerfectHash(columns)

  // Bit w of a column's entry says whether all of it and w wild cards can be made into sets.
  var fits = List.filled(hash.slot_count, u8(0))
  for at, column in columns {
    proof has_smaller_fits(book, hash, fits, columns, whole, at)
    fits[hash.slot(column)] = wilds_that_fit(book, hash, fits, column)
  }

  var taking_all = List.filled(hash.slot_count, List<Choice>())
  for column in columns {
    taking_all[hash.slot(column)] = choices_of_all(book, hash, fits, column, whole)
  }

  spec slots = hash
  var table = SetChoices {
    listings: List.filled(hash.slot_count, Listing {}),
    hash,
    chunks: [],
    max_cards: fields.total(columns[columns.size - 1]),
  }

  for at, column in columns {
    invariant identical(table.hash, slots) and every earlier in 0..at {
      is_listed(book, table.chunks, table.listing_of(columns[earlier]), columns[earlier])
    }

    proof has_choices_of_parts(book, slots, taking_all, columns, whole, at)
    choices = choices_of_parts(table.hash, taking_all, column)
    spec before = table
    listing = lay_out(edit table.chunks, column, choices)
    prove is_listed(book, table.chunks, listing, column)
    prove every earlier in 0..at {
      is_listed(book, table.chunks, before.listing_of(columns[earlier]), columns[earlier])
    }

    table.listings[table.hash.slot(column)] = listing
  }

  table
}

// The column has to be from the deck, and have at most max_cards.
pub inline fn SetChoices.listing(self, column: u64) -> read Listing {
  @listings[@hash.slot(column)]
}

// The most copies that each suit has of any rank.
fn largest_column(book: Rulebook) -> u64 {
  claim result < 1 << 63 and every suit in 0..max_suits {
    every rank in 0..21 {
      fields.get(book.deck.words[suit], rank) <= fields.get(result, suit)
    }
  }

  var column: u64 = 0
  for suit in 0..max_suits {
    invariant column < 1 << 63 and every later in suit..21 { fields.get(column, later) == 0 }

    var copies: fields.Count = 0
    for rank in 0..fields.per_word {
      invariant every earlier in 0..rank { fields.get(book.deck.words[suit], earlier) <= copies }

      copies = max(copies, fields.get(book.deck.words[suit], rank))
    }

    column = fields.put(column, suit, copies)
  }

  column
}

// `fits` has to have the column's smaller parts.
fn wilds_that_fit(book: Rulebook, hash: PerfectHash, fits: [u8], column: u64) -> u8 {
  claim if has_fits_below(book, hash, fits, column) { has_each_count(book, column, result) }

  if column == 0 { return 1 }
  wilds = min(book.deck.wild_count(), max_wilds)
  var counts: u8 = 0
  for pick in picks.sets(book, column, wilds) {
    invariant every set: Piece {
      if is_first_set(book, column, set) {
        _rest.will_visit(set.naturals, set.wilds)
          or has_sums(counts, fits_after(hash, fits, column, set), set.wilds)
      }
    }

    rest = fits[hash.slot(column - pick.naturals)]
    counts = with_sums(counts, rest, pick.fewest_wilds, pick.most_wilds)
  }

  proof if has_fits_below(book, hash, fits, column) {
    starts_with_a_set(book, hash, fits, column, counts)
  }

  counts & (255 >> (max_wilds - wilds))
}

// Adds each sum of a number from this range and a number that has a bit in `rest`.
fn with_sums(counts: u8, rest: u8, fewest: Int, most: Int) -> u8 {
  claim every count in 0..8 {
    if has_bit(counts, count) { has_bit(result, count) }
  }

  claim every used in fewest..=most { has_sums(result, rest, used) }

  var sums = counts
  for used in fewest..most + 1 { sums |= rest <<% used }

  sums
}

// The choices that take all of a column. There's more than one only if the numbers of wild cards
// that fit have a gap, or depend on the suit that's drawn.
fn choices_of_all(
  book: Rulebook,
  hash: PerfectHash,
  fits: [u8],
  column: u64,
  whole: u64,
) -> List<Choice> {
  claim if has_fits(book, hash, fits, column) { has_each_choice(book, column, result) }

  if column == 0 {
    return [Choice { taken: 0, wilds: Range { fewest: 0, most: 0 } }]
  }

  // A set in one suit is already in that suit's table.
  proof if column < 1 << 63 { spans_suits(book, column) }
  if fields.lowest(column) == fields.highest(column) { return [] }

  draws = ranges_with_draw(book, hash, fits, column, whole)
  as_held = ranges(fits[hash.slot(column)])
  choices = List.filled_by(max(as_held.size, draws.size), at => {
    (with_draw, drawn_suits) = draws.get(at) else (Range {}, u8(0))
    Choice { taken: column, wilds: as_held.get(at) else Range {}, with_draw, drawn_suits }
  })

  prove every at, range in as_held { choices[at].taken == column and choices[at].wilds == range }
  choices
}

// The wild cards that fit if a card is drawn, with a bit for each suit that it may be of.
fn ranges_with_draw(
  book: Rulebook,
  hash: PerfectHash,
  fits: [u8],
  column: u64,
  whole: u64,
) -> List<(Range, u8)> {
  var draws = List<(Range, u8)>()
  for suit in fields.indexes(whole - column) {
    for range in ranges(wilds_that_fit(book, hash, fits, column + fields.unit(suit))) {
      if draws.find_where(draw => draw.0 == range) is some(at) {
        draws[at].1 |= u8(1) << suit
      } else {
        draws.push((range, u8(1) << suit))
      }
    }
  }

  // The likeliest of each kind share a choice, to keep the lists short.
  draws.sort_by(draw => draw.0.fewest)
  draws
}

// The stretches of bits that are set.
fn ranges(bits: u8) -> List<Range> {
  claim every count in 0..8 {
    if has_bit(bits, count) {
      any range in result { range.has(count) }
    }
  }

  var found = List<Range>()
  for count in 0..max_wilds + 1 {
    invariant every range in found { range.fewest <= range.most < count }

    if ((bits >> count) & 1) == 0 { continue }
    if found.last()?.most == count - 1 {
      found[found.size - 1].most = count
    } else {
      found.push(Range { fewest: count, most: count })
    }
  }

  found
}

// The choices that take all of some part of the column.
fn choices_of_parts(hash: PerfectHash, taking_all: [List<Choice>], column: u64) -> List<Choice> {
  claim every taken: u64 {
    if column < 1 << 63 and fields.is_part(taken, column) {
      every choice in choices_at(hash, taking_all, taken) { result.has(choice) }
    }
  }

  var choices = List<Choice>()
  prove every taken: u64 {
    if column < 1 << 63 and fields.is_part(taken, column) {
      taken <= column and fields.is_part(column - taken, column)
    }
  } by {
    fields.subtracts(column, taken)
  }

  for left in fields.parts(column) {
    invariant every taken: u64 {
      if column < 1 << 63 and fields.is_part(taken, column) {
        _rest.will_visit(column - taken)
          or every choice in choices_at(hash, taking_all, taken) { choices.has(choice) }
      }
    }

    choices.extend(taking_all[hash.slot(column - left)])
  }

  choices
}

// Adds chunks that have a column's choices, with those that lack the fewest cards first.
fn lay_out(edit chunks: List<Chunk>, column: u64, choices: [Choice]) -> Listing {
  claim (old chunks).is_prefix_of(chunks)
  claim every lacked in 0..=max_wilds {
    every choice in choices {
      if choice.wilds.fewest <= lacked {
        is_among(chunks, result.first_chunk, result.counts[lacked], column, choice)
      }
    }
  }

  var listing = Listing { first_chunk: u32(chunks.size) }, count = 0
  spec first = chunks.size
  for lacked in 0..max_wilds + 1 {
    for at, choice in choices {
      // Earlier listings are left alone, and this one has `count` choices so far.
      invariant count >= 0
        and (old chunks).is_prefix_of(chunks)
        and holds(chunks, first, count, column)
      invariant every other, done in choices {
        if done.cards_lacked() < lacked + Int(other < at) {
          is_among(chunks, first, count, column, done)
        }
      }

      invariant every fewer in 0..lacked {
        listing.counts[fewer] <= count and every done in choices {
          if done.wilds.fewest <= fewer {
            is_among(chunks, first, listing.counts[fewer], column, done)
          }
        }
      }

      if choice.cards_lacked() != lacked { continue }
      append(edit chunks, listing.first_chunk, count, column, choice)
      count += 1
    }

    listing.counts[lacked] = u16(count)
  }

  listing
}

// Adds a choice after the first `count` of a listing, which is the last that the chunks have.
fn append(edit chunks: List<Chunk>, first: u32, count: Size, column: u64, choice: Choice) {
  proved require holds(chunks, first, count, column)
  claim holds(chunks, first, count + 1, column) and chunks[..first] == (old chunks)[..first]
  claim is_at(chunks, first, count, column, choice)
  claim every index in 0..count {
    every other: Choice {
      if is_at(old chunks, first, index, column, other) {
        is_at(chunks, first, index, column, other)
      }
    }
  }

  if count % chunk_size == 0 { chunks.push(Chunk(column)) }
  chunks[first + count / chunk_size].put(count % chunk_size, choice)
}

fn Chunk.new(column: u64) -> Chunk {
  claim result.is_of(column)

  var bases = [u8(1); max_suits]
  for suit in 0..max_suits { bases[suit] = u8(fields.get(column, suit) + 1) }
  Chunk { bases }
}

fn Chunk.put(edit self, at: Int, choice: Choice) {
  claim @has(at, choice)
  claim every other in 0..chunk_size {
    every kept: Choice {
      if other != at and (old self).has(other, kept) { @has(other, kept) }
    }
  }

  for suit in 0..max_suits { @taken[suit][at] = u8(fields.get(choice.taken, suit)) }
  @fewest_wilds[at] = u8(choice.wilds.fewest)
  @most_wilds[at] = u8(choice.wilds.most)
  @fewest_change[at] = u8.wrap(choice.with_draw.fewest - choice.wilds.fewest)
  @most_change[at] = u8.wrap(choice.with_draw.most - choice.wilds.most)
  @drawn_suits[at] = choice.drawn_suits
}
