// Lemmas about words of counts.
part of fields

proof fn counts_bits_before(word: u64, end: Int) {
  require 0 <= end <= per_word
  claim weighted_bits(word & ((u64(1) << (3 * end)) - 1)) == sum_before(word, end)

  if end > 0 {
    counts_bits_before(word, end - 1)
    counts_one_more_field(word, end)
  }
}

proof fn counts_one_more_field(word: u64, end: Int) {
  require 1 <= end <= per_word
  claim weighted_bits(word & ((u64(1) << (3 * end)) - 1))
    == weighted_bits(word & ((u64(1) << (3 * (end - 1))) - 1)) + get(word, end - 1) by bits
}

pub proof fn same_counts(a: u64, b: u64) {
  require a < 1 << 63, b < 1 << 63, every index in 0..21 { get(a, index) == get(b, index) }
  claim a == b
}

pub proof fn subtracts(whole: u64, part: u64) {
  require is_part(part, whole)
  claim part <= whole
  claim every index in 0..21 {
    get(whole - part, index) == get(whole, index) - get(part, index)
  }

  claim sum(whole - part) == sum(whole) - sum(part)

  prove greater(part, whole) == 0 by { same_counts(greater(part, whole), 0) }
  prove part <= whole and whole - part == difference(whole, part)
}

pub proof fn sums_add(a: u64, b: u64, both: u64, end: Int) {
  require every index in 0..21 { get(both, index) == get(a, index) + get(b, index) }
  claim sum_before(both, end) == sum_before(a, end) + sum_before(b, end)
}

pub proof fn adds(a: u64, b: u64) {
  require a < 1 << 63, b < 1 << 63, every index in 0..21 { get(a, index) + get(b, index) <= 7 }
  claim a + b < 1 << 63
  claim every index in 0..21 { get(a + b, index) == get(a, index) + get(b, index) }
  claim sum(a + b) == sum(a) + sum(b)

  both = capped_sum(a, b)
  subtracts(both, a)
  same_counts(both - a, b)
}

// A word that has only one count.
pub proof fn is_single(index: Index, count: Count) {
  claim unit(index) * u64(count) < 1 << 63
  claim every other in 0..21 {
    get(unit(index) * u64(count), other) == if other == index { count } else { 0 }
  }

  claim sum(unit(index) * u64(count)) == count

  sum_of_one(unit(index) * u64(count), index, per_word)
}

pub proof fn sum_of_one(word: u64, only: Index, end: Int) {
  require end <= per_word, every index in 0..21 { index == only or get(word, index) == 0 }
  claim sum_before(word, end) == if only < end { get(word, only) } else { 0 }
}

pub proof fn sum_grows(word: u64, start: Int, end: Int) {
  require 0 <= start <= end <= per_word
  claim sum_before(word, start) <= sum_before(word, end)
  claim if every index in start..end { get(word, index) == 0 } {
    sum_before(word, end) == sum_before(word, start)
  }

  claim if every index in start..end { get(word, index) <= 1 } {
    sum_before(word, end) <= sum_before(word, start) + end - start
  }

  claim every index in start..end {
    sum_before(word, start) + get(word, index) <= sum_before(word, end)
  }

  if start < end { sum_grows(word, start, end - 1) }
}

pub proof fn weight_skips(word: u64, weights: Weights, start: Int, end: Int) {
  require 0 <= start <= end <= per_word, every index in start..end { get(word, index) == 0 }
  claim weight_before(word, weights, end) == weight_before(word, weights, start)
}

pub proof fn adds_one(word: u64, index: Index) {
  require word < 1 << 63, get(word, index) < max_count
  claim word + unit(index) < 1 << 63 and sum(word + unit(index)) == sum(word) + 1
  claim every other in 0..21 {
    get(word + unit(index), other) == get(word, other) + Int(other == index)
  }

  is_single(index, 1)
  adds(word, unit(index))
}

pub proof fn takes_one(word: u64, index: Index) {
  require get(word, index) > 0
  claim unit(index) <= word and sum(word - unit(index)) == sum(word) - 1
  claim every other in 0..21 {
    get(word - unit(index), other) == get(word, other) - Int(other == index)
  }

  is_single(index, 1)
  subtracts(word, unit(index))
}

pub proof fn sum_is_zero(word: u64) {
  require word < 1 << 63
  claim (sum(word) == 0) == (word == 0)
  claim every index in 0..21 { get(word, index) <= sum(word) }
}

// A mask has no more ones than there are fields from its first to its last.
pub proof fn fits_its_span(word: u64) {
  require 0 < word < 1 << 63
  claim sum_before(word, lowest(word)) == 0 and sum_before(word, highest(word) + 1) == sum(word)
  claim if is_mask(word) { sum(word) <= highest(word) - lowest(word) + 1 }

  sum_grows(word, 0, lowest(word))
  sum_grows(word, lowest(word), highest(word) + 1)
  sum_grows(word, highest(word) + 1, per_word)
}

pub proof fn masks_one(word: u64, index: Index) {
  claim (word & (unit(index) * max_count)) < 1 << 63 by bits
  claim every other in 0..21 {
    get(word & (unit(index) * max_count), other)
      == if other == index { get(word, index) } else { 0 }
  } by bits
}

pub proof fn unites(a: u64, b: u64) {
  claim ((a | b) < 1 << 63) == (a < 1 << 63 and b < 1 << 63) by bits
  claim every index in 0..21 {
    (get(a | b, index) == 0) == (get(a, index) == 0 and get(b, index) == 0)
  } by bits
}

pub proof fn counts_ones(word: u64) {
  claim if is_mask(word) { word.count_ones() == sum(word) }

  prove if is_mask(word) { (word & ~ones) == 0 } by bits
}

pub proof fn splits_at(word: u64, index: Index) {
  claim from(word, index) <= word by bits
  claim every other in 0..21 {
    get(word - from(word, index), other) == if other < index { get(word, other) } else { 0 }
  } by bits
}

// Between two fields, a part has no more than the whole.
pub proof fn part_is_smaller(part: u64, whole: u64, start: Int, end: Int) {
  require 0 <= start <= end <= per_word,
    every index in start..end { get(part, index) <= get(whole, index) }
  claim sum_before(part, end) - sum_before(part, start)
    <= sum_before(whole, end) - sum_before(whole, start)
}

pub proof fn weights_add(a: u64, b: u64, both: u64, weights: Weights, end: Int) {
  require every index in 0..21 { get(both, index) == get(a, index) + get(b, index) }
  claim weight_before(both, weights, end)
    == weight_before(a, weights, end) + weight_before(b, weights, end)
}

pub proof fn weight_of_one(word: u64, only: Index, weights: Weights, end: Int) {
  require end <= per_word, every index in 0..21 { index == only or get(word, index) == 0 }
  claim weight_before(word, weights, end)
    == if only < end { get(word, only) * weights[only] } else { 0 }
}

pub proof fn weighs_less(word: u64, index: Index, weights: Weights) {
  require get(word, index) > 0
  claim unit(index) <= word
    and weight(word - unit(index), weights) == weight(word, weights) - weights[index]

  takes_one(word, index)
  is_single(index, 1)
  weight_of_one(unit(index), index, weights, per_word)
  weights_add(unit(index), word - unit(index), word, weights, per_word)
}

// A word whose first and last fields are the same has only that one.
pub proof fn is_one_field(word: u64, index: Index) {
  require 0 < word < 1 << 63, lowest(word) == highest(word), get(word, index) > 0
  claim word == unit(index) * u64(get(word, index)) and sum(word) == get(word, index)

  is_single(index, get(word, index))
  same_counts(word, unit(index) * u64(get(word, index)))
}

// The first count that isn't 0 goes down by one, and those before it start again.
spec fn follows(whole: u64, part: u64, next: u64) -> Bool {
  0 < part < 1 << 63 and every index in 0..21 {
    get(next, index)
      == if index < lowest(part) {
        get(whole, index)
      } else {
        get(part, index) - Int(index == lowest(part))
      }
  }
}

spec fn restarted(whole: u64, part: u64, index: Index) -> u64 {
  (part -% unit(index)) | (whole & (unit(index) - 1))
}

proof fn is_next(whole: u64, part: u64, index: Index) {
  require 0 < part < 1 << 63, index == lowest(part)
  claim follows(whole, part, restarted(whole, part, index))
  claim every other: u64 {
    if is_part(other, whole) and other < part { other <= restarted(whole, part, index) }
  } by {
    is_greatest(whole, part, index, other)
  }

  restarts(whole, part, index)
}

proof fn restarts(whole: u64, part: u64, index: Index) {
  require (part & (unit(index) - 1)) == 0, get(part, index) > 0
  claim every other in 0..21 {
    get(restarted(whole, part, index), other)
      == if other < index { get(whole, other) } else { get(part, other) - Int(other == index) }
  } by bits
}

proof fn is_greatest(whole: u64, part: u64, index: Index, other: u64) {
  require (part & (unit(index) - 1)) == 0, is_part(other, whole), other < part
  claim other <= restarted(whole, part, index)

  splits_at(whole, index)
  splits_at(other, index)
  subtracts(whole - from(whole, index), other - from(other, index))
  prove if other - from(other, index) <= whole - from(whole, index) {
    other <= restarted(whole, part, index)
  } by bits
}

proof fn counts_up(whole: u64, part: u64, next: u64, from: Int) {
  require follows(whole, part, next), 0 <= from <= per_word
  decreases per_word - from
  claim position(whole, next, from) == position(whole, part, from) + Int(from <= lowest(part))

  if from < per_word { counts_up(whole, part, next, from + 1) }
}

pub proof fn starts_at_zero(whole: u64, part: u64, from: Int) {
  require from >= 0, every index in from..21 { get(part, index) == get(whole, index) }
  decreases per_word - from
  claim position(whole, part, from) == 0

  if from < per_word { starts_at_zero(whole, part, from + 1) }
}

pub proof fn combines_masks(a: u64, b: u64) {
  claim every index in 0..21 {
    if get(a, index) <= 1 and get(b, index) <= 1 {
      get(a | b, index) == max(get(a, index), get(b, index))
        and get(a & b, index) == min(get(a, index), get(b, index))
    }
  } by bits
}

pub proof fn filters(word: u64, filter: u64) {
  require is_filter(filter)
  claim (word & filter) < 1 << 63 by bits
  claim every index in 0..21 {
    get(word & filter, index) == if get(filter, index) == 0 { 0 } else { get(word, index) }
  } by bits

  claim every index in 0..21 {
    get(word | filter, index) == if get(filter, index) == 0 { get(word, index) } else { 7 }
  } by bits
}

pub proof fn widens_filter(filter: u64, index: Index) {
  require is_filter(filter)
  claim is_filter(filter | (unit(index) * max_count)) by bits
  claim every other in 0..21 {
    get(filter | (unit(index) * max_count), other)
      == if other == index { 7 } else { get(filter, other) }
  } by bits
}

// A word that only differs from the whole inside a filter.
pub proof fn joins_filtered(whole: u64, part: u64, filter: u64) {
  require is_filter(filter), whole < 1 << 63, part < 1 << 63
  require every index in 0..21 {
    get(filter, index) != 0 or get(part, index) == get(whole, index)
  }

  claim (whole & ~filter) | (part & filter) == part

  prove every index in 0..21 {
    get((whole & ~filter) | (part & filter), index) == get(part, index)
  } by bits
}

pub proof fn has_two(word: u64, first: Index, last: Index) {
  require first < last, get(word, first) > 0, get(word, last) > 0
  claim sum(word) >= 2
}

pub proof fn weighs_alike(word: u64, weights: Weights, each: Int, end: Int) {
  require every index in 0..21 { get(word, index) == 0 or weights[index] == each }
  claim weight_before(word, weights, end) == each * sum_before(word, end)
}

// The fields outside a filter, with a part of those inside it.
pub proof fn leaves_part(whole: u64, filter: u64, part: u64) {
  spec left = (whole & ~filter) | part
  claim if is_filter(filter) and whole < 1 << 63 and is_part(part, whole & filter) {
    is_part(left, whole) and sum(left) <= sum(whole)
  }

  if is_filter(filter) and whole < 1 << 63 and is_part(part, whole & filter) {
    // The filter keeps each field whole or not at all.
    filters(whole, filter)

    // So each count comes from just one of the two words.
    prove every index in 0..21 {
      if get(filter, index) == 7 or (get(filter, index) == 0 and get(part, index) == 0) {
        get((whole & ~filter) | part, index)
          == if get(filter, index) == 0 { get(whole, index) } else { get(part, index) }
      }
    } by bits

    subtracts(whole, (whole & ~filter) | part)
  }
}
