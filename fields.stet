// Arithmetic on 21 counts at once, each in a three-bit field of one word.
//
// A *mask* is such a word in which every count is 0 or 1.

part proofs/fields

pub const per_word = 21
pub const max_count = 7

pub type Index = Int where 0 <= it < per_word
pub type Count = Int where 0 <= it <= max_count

// The mask of all fields.
pub const ones: u64 = 0o111_111_111_111_111_111_111

const low_bits: u64 = ones * 3
const high_bits: u64 = ones * 4

pub fn get(word: u64, index: Index) -> Count { Int((word >> (3 * index)) & 7) }

// No count of the part is more than the whole's, and it has no bit outside the fields.
pub spec fn is_part(part: u64, whole: u64) -> Bool {
  part < 1 << 63 and every index in 0..21 { get(part, index) <= get(whole, index) }
}

pub spec fn is_mask(word: u64) -> Bool {
  word < 1 << 63 and every index in 0..21 { get(word, index) <= 1 }
}

// Whether each count is 0 or 7, so that `&` keeps or clears whole fields.
pub spec fn is_filter(word: u64) -> Bool {
  word < 1 << 63 and every index in 0..21 { get(word, index) is 0 | 7 }
}

// The sum of the counts before a field.
pub spec fn sum_before(word: u64, end: Int) -> Int {
  claim 0 <= result <= max_count * max(end, 0)

  if end <= 0 or end > per_word { 0 } else { sum_before(word, end - 1) + get(word, end - 1) }
}

pub spec fn sum(word: u64) -> Int { sum_before(word, per_word) }

// A number for each field, such as a penalty.
pub type Weights = [u16; per_word]

// The sum of the counts before a field, each times its weight.
pub spec fn weight_before(word: u64, weights: Weights, end: Int) -> Int {
  claim result >= 0

  if end <= 0 or end > per_word { return 0 }
  weight_before(word, weights, end - 1) + get(word, end - 1) * weights[end - 1]
}

pub spec fn weight(word: u64, weights: Weights) -> Int { weight_before(word, weights, per_word) }

// The mask of one field.
pub fn unit(index: Index) -> u64 { u64(1) << (3 * index) }

// Gives an empty field a count.
pub fn put(word: u64, index: Index, count: Count) -> u64 {
  proved require get(word, index) == 0
  claim (result >> 63) == (word >> 63) by bits
  claim every other in 0..21 {
    get(result, other) == if other == index { count } else { get(word, other) }
  } by bits

  word | (u64(count) << (3 * index))
}

pub fn increment(word: u64, index: Index) -> u64 {
  require get(word, index) < max_count
  claim (result >> 63) == (word >> 63) by bits
  claim every other in 0..21 {
    get(result, other) == get(word, other) + Int(other == index)
  } by bits

  word + unit(index)
}

pub fn decrement(word: u64, index: Index) -> u64 {
  require get(word, index) > 0
  claim every other in 0..21 {
    get(result, other) == get(word, other) - Int(other == index)
  } by bits

  word - unit(index)
}

pub fn clear(word: u64, index: Index) -> u64 {
  claim result <= word by bits
  claim every other in 0..21 {
    get(result, other) == if other == index { 0 } else { get(word, other) }
  } by bits

  word & ~(unit(index) * max_count)
}

// The first field that isn't 0.
pub fn lowest(word: u64) -> Index {
  require (word & (ones * 7)) != 0
  claim get(word, result) > 0 by bits
  claim every index in 0..21 { index >= result or get(word, index) == 0 } by bits

  word.trailing_zeros() / 3
}

// The last field that isn't 0.
pub fn highest(word: u64) -> Index {
  require 0 < word < 1 << 63
  claim get(word, result) > 0 by bits
  claim every index in 0..21 { index <= result or get(word, index) == 0 } by bits

  (word.bit_width() - 1) / 3
}

// Clears the fields before the given one.
pub fn from(word: u64, index: Index) -> u64 {
  claim every other in 0..21 {
    get(result, other) == if other < index { 0 } else { get(word, other) }
  } by bits

  word & ~(unit(index) - 1)
}

// Clears the given field and those before it.
pub fn after(word: u64, index: Index) -> u64 {
  claim every other in 0..21 {
    get(result, other) == if other <= index { 0 } else { get(word, other) }
  } by bits

  word & ~(unit(index) * 8 - 1)
}

// The mask of the fields that aren't 0.
pub fn present(word: u64) -> u64 {
  claim every index in 0..21 { get(result, index) == min(get(word, index), 1) } by bits
  claim result < 1 << 63 by bits

  (word | (word >> 1) | (word >> 2)) & ones
}

// The mask of the fields in which a's count is greater than b's.
pub fn greater(a: u64, b: u64) -> u64 {
  claim every index in 0..21 { get(result, index) == Int(get(a, index) > get(b, index)) } by bits

  // a > b exactly when a + (7 - b) carries out of its field.
  carries(a, ~b)
}

// The mask of the fields whose count is at least the given one.
pub fn at_least(word: u64, count: Count) -> u64 {
  claim every index in 0..21 { get(result, index) == Int(get(word, index) >= count) } by bits

  if count == 0 { ones } else { greater(word, ones * u64(count - 1)) }
}

// Adds each pair of counts. A sum of more than 7 becomes 7.
pub fn capped_sum(a: u64, b: u64) -> u64 {
  claim every index in 0..21 { get(result, index) == min(get(a, index) + get(b, index), 7) } by bits
  claim result < 1 << 63 by bits

  (((a & low_bits) + (b & low_bits)) ^ ((a ^ b) & high_bits)) | (carries(a, b) * 7)
}

// Subtracts each of b's counts from a's.
pub fn difference(a: u64, b: u64) -> u64 {
  require greater(b, a) == 0
  claim every index in 0..21 { get(result, index) == get(a, index) - get(b, index) } by bits
  claim if b < 1 << 63 { result <= a } by bits

  a -% b
}

// Subtracting borrows into the lowest bit of some field, or into the top bit, if one is too small.
pub inline fn borrows(have: u64, want: u64) -> u64 {
  claim (result == 0) == every index in 0..21 { get(want, index) <= get(have, index) } by bits

  ((have -% want) ^ have ^ want) & (ones << 3)
}

// The sum of all the counts.
pub fn total(word: u64) -> Int {
  claim result == sum(word) by { counts_bits_before(word, per_word) }

  weighted_bits(word)
}

inline fn weighted_bits(word: u64) -> Int {
  (word & ones).count_ones()
    + 2 * (word & (ones * 2)).count_ones()
    + 4 * (word & high_bits).count_ones()
}

// The mask of the fields in which a + b is more than 7.
fn carries(a: u64, b: u64) -> u64 {
  low_sums = (a & low_bits) + (b & low_bits)
  (((a & b) | ((a | b) & low_sums)) >> 2) & ones
}

// Visits every word whose counts are at most those of `whole`. It counts down from `whole` to 0,
// with the first field changing fastest.
pub fn parts(whole: u64) -> Parts {
  claim result.whole == whole and result.is_at(0)
  claim every part: u64 {
    if whole < 1 << 63 and is_part(part, whole) { result.will_visit(part) }
  }

  Parts { whole, part: whole }
}

pub type Parts { pub readonly whole: u64, pub readonly part: u64 }
  claim @part >= 1 << 63 or (@whole < 1 << 63 and is_part(@part, @whole))

// Where `parts` visits a part, if it ignores the fields before this one.
pub spec fn position(whole: u64, part: u64, from: Int) -> Int {
  decreases per_word - from
  claim if is_part(part, whole) { result >= 0 }

  if not (0 <= from < per_word) { return 0 }
  position(whole, part, from + 1) * (get(whole, from) + 1) + get(whole, from) - get(part, from)
}

pub spec fn Parts.will_visit(self, part: u64) -> Bool {
  is_part(part, @whole) and part <= @part < 1 << 63
}

// Whether it has visited this many, or has ended.
pub spec fn Parts.is_at(self, count: Int) -> Bool {
  @part >= 1 << 63 or position(@whole, @part, 0) == count
}

pub Parts is Iterator {
  fn next(edit self) -> u64? {
    claim @whole == old @whole
    claim if result is some(part) {
      part == old @part and part < 1 << 63 and @is_at(position(@whole, part, 0) + 1)
    }

    claim every part: u64 {
      if (old self).will_visit(part) {
        result is some(found) and (found == part or @will_visit(part))
      }
    }

    // Counting down from 0 sets the top bit.
    part = @part
    if part >= 1 << 63 { return none }
    @part = next_part(@whole, part)
    proof if part != 0 { counts_up(@whole, part, @part, 0) }
    part
  }
}

inline fn next_part(whole: u64, part: u64) -> u64 {
  proved require whole < 1 << 63 and is_part(part, whole)
  claim (result >= 1 << 63) == (part == 0) by bits
  claim if part != 0 { follows(whole, part, result) }
  claim every other: u64 {
    if is_part(other, whole) and other < part { other <= result }
  }

  // The fields that the subtraction borrows through become 7s, and go back to where they began.
  lower = part -% 1
  borrowed = ((lower & ~part) >> 2) & ones
  next = lower ^ ((borrowed * 7) & ~whole)
  prove if part != 0 { next == restarted(whole, part, lowest(part)) } by bits
  proof if part != 0 { is_next(whole, part, lowest(part)) }
  next
}

// Visits the fields that aren't 0, from the first to the last.
pub fn indexes(word: u64) -> Indexes {
  claim result.word == word and result.done == 0

  Indexes { left: present(word), word: proof_only(word), done: proof_only(0) }
}

// The fields before `done` have been passed.
pub type Indexes { left: u64, pub readonly word: ProofOnly<u64>, pub readonly done: ProofOnly<Int> }
  claim 0 <= @done <= per_word and (@left & ~ones) == 0
  claim every index in 0..21 {
    get(@left, index) == Int(index >= @done and get(@word, index) > 0)
  }

pub Indexes is Iterator {
  fn next(edit self) -> Index? {
    claim @word == old @word
    claim if result is some(index) {
      old @done <= index and @done == index + 1 and get(@word, index) > 0
    }

    claim every index in old @done..(result else per_word) { get(@word, index) == 0 }
    claim sum_before(@word, result else per_word) == sum_before(@word, old @done) by {
      sum_grows(@word, old @done, result else per_word)
    }

    if @left == 0 { return none }
    index = lowest(@left)
    prove (@left & (@left - 1)) == after(@left, index) by bits
    @left &= @left - 1
    @done = proof_only(index + 1)
    index
  }
}
