// Lemmas about words of counts.
part of fields

proof fn counts_bits_before(word: u64, end: Int) {
  require 0 <= end <= per_word
  claim weighted_bits(word & ((u64(1) << (3 * end)) - 1)) == sum_before(word, end)

  if end > 0 {
    counts_bits_before(word, end - 1)
    counts_one_more_field(word, end)
  }
}

proof fn counts_one_more_field(word: u64, end: Int) {
  require 1 <= end <= per_word
  claim weighted_bits(word & ((u64(1) << (3 * end)) - 1))
    == weighted_bits(word & ((u64(1) << (3 * (end - 1))) - 1)) + get(word, end - 1) by bits
}

pub proof fn same_counts(a: u64, b: u64) {
  require a < 1 << 63, b < 1 << 63, every index in 0..21 { get(a, index) == get(b, index) }
  claim a == b
}

pub proof fn subtracts(whole: u64, part: u64) {
  require is_part(part, whole)
  claim part <= whole
  claim every index in 0..21 {
    get(whole - part, index) == get(whole, index) - get(part, index)
  }

  claim sum(whole - part) == sum(whole) - sum(part)

  prove greater(part, whole) == 0 by { same_counts(greater(part, whole), 0) }
  prove part <= whole and whole - part == difference(whole, part)

  sums_add(part, whole - part, whole, per_word)
}

pub proof fn sums_add(a: u64, b: u64, both: u64, end: Int) {
  require every index in 0..21 { get(both, index) == get(a, index) + get(b, index) }
  claim sum_before(both, end) == sum_before(a, end) + sum_before(b, end)
}

pub proof fn adds(a: u64, b: u64) {
  require a < 1 << 63, b < 1 << 63, every index in 0..21 { get(a, index) + get(b, index) <= 7 }
  claim a + b < 1 << 63
  claim every index in 0..21 { get(a + b, index) == get(a, index) + get(b, index) }
  claim sum(a + b) == sum(a) + sum(b)

  both = capped_sum(a, b)
  subtracts(both, a)
  same_counts(both - a, b)
}

// A word that has only one count.
pub proof fn is_single(index: Index, count: Count) {
  claim unit(index) * u64(count) < 1 << 63
  claim every other in 0..21 {
    get(unit(index) * u64(count), other) == if other == index { count } else { 0 }
  }

  claim sum(unit(index) * u64(count)) == count

  prove every other in 0..21 {
    get(unit(index) * u64(count), other) == if other == index { count } else { 0 }
  } by bits

  sum_of_one(unit(index) * u64(count), index, per_word)
}

pub proof fn sum_of_one(word: u64, only: Index, end: Int) {
  require end <= per_word, every index in 0..21 { index == only or get(word, index) == 0 }
  claim sum_before(word, end) == if only < end { get(word, only) } else { 0 }
}

pub proof fn sum_grows(word: u64, start: Int, end: Int) {
  require 0 <= start <= end <= per_word
  claim sum_before(word, start) <= sum_before(word, end)
  claim if every index in start..end { get(word, index) == 0 } {
    sum_before(word, end) == sum_before(word, start)
  }

  claim if every index in start..end { get(word, index) <= 1 } {
    sum_before(word, end) <= sum_before(word, start) + end - start
  }

  claim every index in start..end {
    sum_before(word, start) + get(word, index) <= sum_before(word, end)
  }

  if start < end { sum_grows(word, start, end - 1) }
}

pub proof fn weight_skips(word: u64, weights: Weights, start: Int, end: Int) {
  require 0 <= start <= end <= per_word, every index in start..end { get(word, index) == 0 }
  claim weight_before(word, weights, end) == weight_before(word, weights, start)
}

pub proof fn adds_one(word: u64, index: Index) {
  require word < 1 << 63, get(word, index) < max_count
  claim word + unit(index) < 1 << 63 and sum(word + unit(index)) == sum(word) + 1
  claim every other in 0..21 {
    get(word + unit(index), other) == get(word, other) + Int(other == index)
  }

  is_single(index, 1)
  adds(word, unit(index))
}

pub proof fn takes_one(word: u64, index: Index) {
  require get(word, index) > 0
  claim unit(index) <= word and sum(word - unit(index)) == sum(word) - 1
  claim every other in 0..21 {
    get(word - unit(index), other) == get(word, other) - Int(other == index)
  }

  is_single(index, 1)
  subtracts(word, unit(index))
}

pub proof fn sum_is_zero(word: u64) {
  require word < 1 << 63
  claim (sum(word) == 0) == (word == 0)
  claim every index in 0..21 { get(word, index) <= sum(word) }

  sum_grows(word, 0, per_word)
  if sum(word) == 0 { same_counts(word, 0) }
}

// A mask has no more ones than there are fields from its first to its last.
pub proof fn fits_its_span(word: u64) {
  require 0 < word < 1 << 63
  claim sum_before(word, lowest(word)) == 0 and sum_before(word, highest(word) + 1) == sum(word)
  claim if is_mask(word) { sum(word) <= highest(word) - lowest(word) + 1 }

  sum_grows(word, 0, lowest(word))
  sum_grows(word, lowest(word), highest(word) + 1)
  sum_grows(word, highest(word) + 1, per_word)
}

pub proof fn masks_one(word: u64, index: Index) {
  claim (word & (unit(index) * max_count)) < 1 << 63 by bits
  claim every other in 0..21 {
    get(word & (unit(index) * max_count), other)
      == if other == index { get(word, index) } else { 0 }
  } by bits
}

pub proof fn unites(a: u64, b: u64) {
  claim ((a | b) < 1 << 63) == (a < 1 << 63 and b < 1 << 63) by bits
  claim every index in 0..21 {
    (get(a | b, index) == 0) == (get(a, index) == 0 and get(b, index) == 0)
  } by bits
}

pub proof fn counts_ones(word: u64) {
  claim if is_mask(word) { word.count_ones() == sum(word) }

  counts_bits_before(word, per_word)
  prove if is_mask(word) { (word & ~ones) == 0 } by bits
  prove if (word & ~ones) == 0 {
    weighted_bits(word & ((1 << 63) - 1)) == word.count_ones()
  } by bits
}

pub proof fn splits_at(word: u64, index: Index) {
  claim from(word, index) <= word by bits
  claim every other in 0..21 {
    get(word - from(word, index), other) == if other < index { get(word, other) } else { 0 }
  } by bits
}

// Between two fields, a part has no more than the whole.
pub proof fn part_is_smaller(part: u64, whole: u64, start: Int, end: Int) {
  require 0 <= start <= end <= per_word,
    every index in start..end { get(part, index) <= get(whole, index) }
  claim sum_before(part, end) - sum_before(part, start)
    <= sum_before(whole, end) - sum_before(whole, start)
}
