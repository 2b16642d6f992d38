// Why no group can have a card that's counted as stranded.
part of stranded

spec fn is_marked(mask: u64, rank: Rank) -> Bool { fields.get(mask, rank) % 2 == 1 }

proof fn is_unmarked(word: u64, a: u64, b: u64, rank: Rank) {
  claim if fields.get(fields.present(word) & ~(a | b), rank) > 0 {
    not is_marked(a, rank) and not is_marked(b, rank)
  } by bits
}

proof fn is_left_over(
  partition: Partition,
  book: Rulebook,
  hand: Cards,
  suit: Suit,
  rank: Rank,
  in_sets: u64,
  in_runs: u64,
) {
  spec wilds = fields.sum(hand.words[wild_word])

  require partition.is_for(book, hand), not is_marked(in_sets, rank), not is_marked(in_runs, rank)
  require marks_sets(book, hand, wilds, in_sets),
    marks_runs(book.runs, fields.present(hand.words[suit]), wilds, in_runs)

  claim partition.grouped(suit, rank) == 0

  if partition.grouped(suit, rank) > 0 {
    group_fits(partition, book, hand, suit, rank)
    group = partition.group_with(book, suit, rank)
    if group.is_run {
      prove is_run_of(book.runs, fields.present(hand.words[suit]), group.naturals, group.wilds)
    } else {
      fields.subtracts(usable(book, hand, rank), group.naturals)
    }
  }
}

// The cards of a rank that one set can have.
spec fn usable(book: Rulebook, hand: Cards, rank: Rank) -> u64 {
  if book.set_suits is :different { fields.present(hand.column(rank)) } else { hand.column(rank) }
}

spec fn marks_sets(book: Rulebook, hand: Cards, wilds: Int, mask: u64) -> Bool {
  every rank in 0..21 {
    if book.sets.max_naturals > 0
        and fields.sum(usable(book, hand, rank)) >= book.sets.naturals_needed(wilds) {
      is_marked(mask, rank)
    }
  }
}

spec fn column_total(words: Masks, rank: Rank) -> Int {
  fields.get(words[0], rank)
    + fields.get(words[1], rank)
    + fields.get(words[2], rank)
    + fields.get(words[3], rank)
    + fields.get(words[4], rank)
    + fields.get(words[5], rank)
    + fields.get(words[6], rank)
    + fields.get(words[7], rank)
}

proof fn adds_column(words: Masks, rank: Rank, column: u64) {
  require every suit in 0..21 {
    fields.get(column, suit) == if suit < max_suits { fields.get(words[suit], rank) } else { 0 }
  }

  claim fields.sum(column) == column_total(words, rank)
}

spec fn is_run_of(runs: Limits, held: u64, naturals: u64, wilds: Int) -> Bool {
  is_short_run(runs, naturals, wilds) and fields.is_part(naturals, held)
}

spec fn marks_runs(runs: Limits, held: u64, wilds: Int, mask: u64) -> Bool {
  every naturals: u64 {
    every used in 0..=wilds {
      every rank in 0..21 {
        if is_run_of(runs, held, naturals, used) and fields.get(naturals, rank) > 0 {
          is_marked(mask, rank)
        }
      }
    }
  }
}

spec fn in_window(mask: u64, start: Int, size: Int) -> Int {
  fields.sum_before(mask, min(start + size, fields.per_word)) - fields.sum_before(mask, start)
}

spec fn counts_windows(held: u64, size: Int, counts: u64) -> Bool {
  counts < 1 << 63
    and every start in 0..21 { fields.get(counts, start) == in_window(held, start, size) }
}

proof fn widens_windows(held: u64, size: Int, counts: u64) {
  require fields.is_mask(held), 0 <= size < fields.max_count, counts_windows(held, size, counts)
  claim counts_windows(held, size + 1, counts +% (held >> (3 * size)))

  shifts_down(held, size)
  prove every start in 0..21 { in_window(held, start, size) <= size } by {
    fields.sum_grows(held, start, min(start + size, fields.per_word))
  }

  fields.adds(counts, held >> (3 * size))
}

proof fn shifts_down(word: u64, by_fields: Int) {
  require word < 1 << 63, 0 <= by_fields < fields.max_count
  claim (word >> (3 * by_fields)) < 1 << 63 by bits
  claim every index in 0..21 {
    fields.get(word >> (3 * by_fields), index)
      == if index + by_fields < 21 { fields.get(word, index + by_fields) } else { 0 }
  } by bits
}

spec fn marks_windows(starts: u64, size: Int, mask: u64) -> Bool {
  every rank in 0..21 {
    every start in 0..21 {
      if start <= rank < start + size and is_marked(starts, start) { is_marked(mask, rank) }
    }
  }
}

proof fn marks_one_more(starts: u64, size: Int, mask: u64) {
  require 0 <= size < fields.max_count, marks_windows(starts, size, mask)
  claim marks_windows(starts, size + 1, mask | (starts <<% (3 * size)))

  prove every rank in 0..21 {
    is_marked(mask | (starts <<% (3 * size)), rank)
      == (is_marked(mask, rank) or (rank >= size and is_marked(starts, rank - size)))
  } by bits
}

// The window is inside the run if there's room, and otherwise starts with it.
proof fn has_full_windows(runs: Limits, held: u64, wilds: Int, size: Int, counts: u64, mask: u64) {
  spec needed = size - min(wilds, runs.max_wilds)

  require 0 < size <= runs.min_size,
    0 <= needed <= fields.max_count,
    counts_windows(held, size, counts)
  require marks_windows(fields.at_least(counts, needed), size, mask)

  claim marks_runs(runs, held, wilds, mask)

  prove every naturals: u64 {
    every used in 0..=wilds {
      every rank in 0..21 {
        if is_run_of(runs, held, naturals, used) and fields.get(naturals, rank) > 0 {
          is_marked(mask, rank)
        }
      }
    }
  } by {
    (first, end) = (fields.lowest(naturals), fields.highest(naturals) + 1)
    start = max(first, min(rank, end - size))
    stop = min(start + size, fields.per_word)
    fields.fits_its_span(naturals)
    fields.sum_grows(naturals, first, start)
    if stop < end {
      fields.sum_grows(naturals, stop, end)
    } else {
      fields.sum_grows(naturals, end, stop)
    }

    fields.part_is_smaller(naturals, held, start, stop)
    prove is_marked(fields.at_least(counts, size - min(wilds, runs.max_wilds)), start)
  }
}
