// Why a column's listing has every way to make sets of it.
part of set_choices

// The most wild cards that the listings account for.
pub spec fn wilds_reached(book: Rulebook) -> Int {
  min(fields.sum(book.deck.words[wild_word]), max_wilds)
}

// Whether some rank of the deck has all of these cards.
pub spec fn is_column(book: Rulebook, column: u64) -> Bool {
  any rank in 0..21 { fields.is_part(column, book.deck.column(rank)) }
}

// The numbers of wild cards that fit.

spec fn has_each_count(book: Rulebook, column: u64, counts: u8) -> Bool {
  every sets: Pile {
    if sets.word == column and sets.is_sets(book, wilds_reached(book)) {
      has_bit(counts, sets.wilds())
    }
  }
}

spec fn has_fits(book: Rulebook, hash: PerfectHash, fits: [u8], column: u64) -> Bool {
  has_each_count(book, column, fits.get(hash.slot(column)) else 0)
}

spec fn has_fits_below(book: Rulebook, hash: PerfectHash, fits: [u8], column: u64) -> Bool {
  every part: u64 {
    if fields.is_part(part, column) and fields.sum(part) < fields.sum(column) {
      has_fits(book, hash, fits, part)
    }
  }
}

proof fn has_smaller_fits(
  book: Rulebook,
  hash: PerfectHash,
  fits: [u8],
  columns: [u64],
  whole: u64,
  at: Int,
) {
  require 0 <= at < columns.size, lists_parts(columns, whole, fields.sum(columns[columns.size - 1]))
  require every earlier in 0..at { has_fits(book, hash, fits, columns[earlier]) }
  claim has_fits_below(book, hash, fits, columns[at])

  prove every part: u64 {
    if fields.is_part(part, columns[at]) and fields.sum(part) < fields.sum(columns[at]) {
      columns.has(part)
    }
  }
}

// Whether it's a set that has the column's lowest card.
spec fn is_first_set(book: Rulebook, column: u64, set: Piece) -> Bool {
  0 < column < 1 << 63
    and is_across_suits(book, set)
    and set.wilds <= wilds_reached(book)
    and fields.is_part(set.naturals, column)
    and fields.get(set.naturals, fields.lowest(column)) > 0
}

spec fn fits_after(hash: PerfectHash, fits: [u8], column: u64, set: Piece) -> u8 {
  if set.naturals > column { 0 } else { fits.get(hash.slot(column - set.naturals)) else 0 }
}

spec fn has_sums(counts: u8, rest: u8, used: Int) -> Bool {
  every count in 0..8 {
    if 0 <= used <= count and has_bit(rest, count - used) { has_bit(counts, count) }
  }
}

proof fn starts_with_a_set(book: Rulebook, hash: PerfectHash, fits: [u8], column: u64, counts: u8) {
  require 0 < column < 1 << 63, has_fits_below(book, hash, fits, column)
  require every set: Piece {
    if is_first_set(book, column, set) {
      has_sums(counts, fits_after(hash, fits, column, set), set.wilds)
    }
  }

  claim has_each_count(book, column, counts)

  prove every sets: Pile {
    if sets.word == column and sets.is_sets(book, wilds_reached(book)) {
      has_bit(counts, sets.wilds())
    }
  } by {
    at = sets.find(fields.lowest(column))
    (first, rest) = (sets.pieces[at], sets.without(at))
    fields.subtracts(column, first.naturals)
    fields.sum_is_zero(first.naturals)
    prove is_first_set(book, column, first) and rest.is_sets(book, wilds_reached(book))
    prove has_bit(fits_after(hash, fits, column, first), rest.wilds())
  }
}

// The choices.

spec fn Range.has(self, count: Int) -> Bool { @fewest <= count <= @most }

spec fn has_each_choice(book: Rulebook, column: u64, choices: [Choice]) -> Bool {
  every sets: Pile {
    if sets.word == column and sets.is_sets(book, wilds_reached(book)) {
      any choice in choices { choice.taken == column and choice.wilds.has(sets.wilds()) }
    }
  }
}

spec fn choices_at(hash: PerfectHash, taking_all: [List<Choice>], column: u64) -> [Choice] {
  if hash.slot(column) < taking_all.size { taking_all[hash.slot(column)] } else { [] }
}

spec fn has_choices(
  book: Rulebook,
  hash: PerfectHash,
  taking_all: [List<Choice>],
  column: u64,
) -> Bool {
  has_each_choice(book, column, choices_at(hash, taking_all, column))
}

proof fn spans_suits(book: Rulebook, column: u64) {
  require 0 < column < 1 << 63
  claim every sets: Pile {
    if sets.word == column and sets.is_sets(book, wilds_reached(book)) {
      fields.lowest(column) != fields.highest(column)
    }
  } by {
    at = sets.find(fields.lowest(column))
    prove sets.without(at).wilds() >= 0 and fields.is_part(sets.pieces[at].naturals, column)
  }
}

proof fn has_choices_of_parts(
  book: Rulebook,
  hash: PerfectHash,
  taking_all: [List<Choice>],
  columns: [u64],
  whole: u64,
  at: Int,
) {
  require 0 <= at < columns.size, lists_parts(columns, whole, fields.sum(columns[columns.size - 1]))
  require every column in columns { has_choices(book, hash, taking_all, column) }
  claim every part: u64 {
    if fields.is_part(part, columns[at]) { has_choices(book, hash, taking_all, part) }
  } by {
    fields.subtracts(columns[at], part)
    prove columns.has(part)
  }
}

// The chunks.

pub spec fn Chunk.is_of(self, column: u64) -> Bool {
  every suit in 0..max_suits { @bases[suit] == fields.get(column, suit) + 1 }
}

pub spec fn Chunk.takes(self, at: Int, taken: u64) -> Bool {
  0 <= at < chunk_size
    and every suit in 0..max_suits { @taken[suit][at] == fields.get(taken, suit) }
}

spec fn Chunk.has(self, at: Int, choice: Choice) -> Bool {
  @takes(at, choice.taken)
    and @fewest_wilds[at] == choice.wilds.fewest
    and @most_wilds[at] == choice.wilds.most
}

// Whether the chunks end with a listing of this many choices.
spec fn holds(chunks: [Chunk], first: Int, count: Int, column: u64) -> Bool {
  0 <= first
    and chunks.size == first + (count + chunk_size - 1) / chunk_size
    and every at in first..chunks.size { chunks[at].is_of(column) }
}

spec fn is_at(chunks: [Chunk], first: Int, index: Int, column: u64, choice: Choice) -> Bool {
  chunks.get(first + index / chunk_size) is some(chunk)
    and chunk.is_of(column)
    and chunk.has(index % chunk_size, choice)
}

spec fn is_among(chunks: [Chunk], first: Int, count: Int, column: u64, choice: Choice) -> Bool {
  any index in 0..count { is_at(chunks, first, index, column, choice) }
}

// Whether this choice of a listing takes just the cards of these sets, and fits their wild cards.
pub spec fn offers(chunks: [Chunk], listing: Listing, index: Int, column: u64, sets: Pile) -> Bool {
  at = index % chunk_size
  chunks.get(listing.first_chunk + index / chunk_size) is some(chunk)
    and chunk.is_of(column)
    and chunk.takes(at, sets.word)
    and chunk.fewest_wilds[at] <= sets.wilds() <= chunk.most_wilds[at]
}

pub spec fn is_listed(book: Rulebook, chunks: [Chunk], listing: Listing, column: u64) -> Bool {
  every sets: Pile {
    every lacked in 0..=max_wilds {
      if fields.is_part(sets.word, column)
          and sets.is_sets(book, min(lacked, wilds_reached(book))) {
        any index in 0..listing.counts[lacked] { offers(chunks, listing, index, column, sets) }
      }
    }
  }
}

pub spec fn SetChoices.listing_of(self, column: u64) -> Listing {
  @listings.get(@hash.slot(column)) else Listing {}
}
