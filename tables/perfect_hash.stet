// Gives each small part of a word of counts a slot of its own, so that a lookup never has to probe
// or compare.
//
// The words are hashed into buckets of one or two. Each bucket has a *pilot*, a multiplier that was
// found by trial to send its words to slots that no other word has.
import ../fields

pub type PerfectHash {
  multiplier: u64,
  bucket_bits: Int where 0 < it < 64,
  pilots: List<u16>,
  pub readonly slot_count: u32,
}
  claim @pilots.size == 1 << @bucket_bits

// Lists every part of `whole` that has up to n cards, smallest first, for the largest n that keeps
// within both limits. The empty part is always there.
pub fn smallest_parts(whole: u64, max_parts: Size, max_cards: Size) -> List<u64> {
  claim lists_parts(result, whole, fields.sum(result[result.size - 1]))

  count = parts_within(whole, max_parts, max_cards)
  var parts: List<u64> = [0], start = 0

  parts.reserve(count)
  for cards in 0..max_cards {
    invariant lists_parts(parts, whole, cards) and 0 <= start <= parts.size

    // The largest parts so far are those from `start` on.
    invariant every at, part in parts { (fields.sum(part) == cards) == (at >= start) }

    if parts.size >= count { break }
    larger = with_one_more(parts[start..], whole, proof_only(cards))
    start = parts.size
    parts.append(larger)
  }

  parts
}

// Whether the list has just the parts of `whole` with up to this many cards, smallest first.
pub spec fn lists_parts(parts: [u64], whole: u64, cards: Int) -> Bool {
  parts.size > 0
    and parts[0] == 0
    and (every part in parts { fields.is_part(part, whole) and fields.sum(part) <= cards })
    and (every part: u64 {
      if fields.is_part(part, whole) and fields.sum(part) <= cards { parts.has(part) }
    })
    and every at in 0..parts.size {
      every earlier in 0..at { fields.sum(parts[earlier]) <= fields.sum(parts[at]) }
    }
}

spec fn is_sized_part(part: u64, whole: u64, cards: Int) -> Bool {
  fields.is_part(part, whole) and fields.sum(part) == cards
}

// Given the parts of one size, lists those of the next.
fn with_one_more(parts: [u64], whole: u64, cards: ProofOnly<Int>) -> List<u64> {
  proved require cards >= 0
    and every part: u64 { parts.has(part) == is_sized_part(part, whole, cards) }
  claim every part: u64 { result.has(part) == is_sized_part(part, whole, cards + 1) }

  var larger = List<u64>()
  for at, part in parts {
    invariant every found in larger { is_sized_part(found, whole, cards + 1) }
    invariant every earlier in 0..at {
      every field in 0..21 {
        if can_add(parts[earlier], whole, field) { larger.has(parts[earlier] + fields.unit(field)) }
      }
    }

    proof fields.subtracts(whole, part)

    // Only adding at or above the highest card makes each part once.
    spare = if part == 0 { whole } else { fields.from(whole - part, fields.highest(part)) }

    for field in fields.indexes(spare) {
      invariant every done in 0.._rest.done {
        if can_add(part, whole, done) { larger.has(part + fields.unit(done)) }
      }

      proof fields.adds_one(part, field)
      larger.push(part + fields.unit(field))
    }
  }

  prove every part: u64 {
    if is_sized_part(part, whole, cards + 1) { larger.has(part) }
  } by {
    last = fields.highest(part)
    fields.takes_one(part, last)
    prove parts.has(part - fields.unit(last)) and can_add(part - fields.unit(last), whole, last)
  }

  larger
}

spec fn can_add(part: u64, whole: u64, field: fields.Index) -> Bool {
  fields.get(part, field) < fields.get(whole, field)
    and every later in field + 1..21 { fields.get(part, later) == 0 }
}

// How many parts `smallest_parts` lists.
pub fn parts_within(whole: u64, max_parts: Size, max_cards: Size) -> Int {
  var count = 1
  for added in part_counts(whole)[1..].first_items(max_cards) {
    if added > max_parts - count { break }
    count += added
  }

  count
}

// How many parts of `whole` have 0 cards, how many have 1, and so on.
fn part_counts(whole: u64) -> List<Int> {
  var counts: List<Int> = [1]
  for field in fields.indexes(whole) {
    copies = fields.get(whole, field)
    counts.grow_by(copies, 0)
    for cards in reverse 0..counts.size {
      for taken in 1..=min(copies, cards) { counts[cards] += counts[cards - taken] }
    }
  }

  counts
}

// Whether each of the words has a slot of its own.
pub spec fn PerfectHash.separates(self, words: [u64]) -> Bool {
  every at, word in words {
    @slot(word) < @slot_count and every earlier in 0..at { @slot(words[earlier]) != @slot(word) }
  }
}

// The words have to be different from each other.
pub fn PerfectHash.new(words: [u64]) -> PerfectHash {
  claim result.separates(words)

  bucket_bits = max((words.size / 2).bit_width(), 1)
  var hash = PerfectHash {
    multiplier: 0x9e37_79b9_7f4a_7c15,
    bucket_bits,
    pilots: List.filled(1 << bucket_bits, u16(0)),
    slot_count: u32(words.size + words.size / 4 + 1),
  }

  while not hash.find_pilots(words) { hash.multiplier *%= 0xd134_2543_de82_ef95 }
  hash.check(words)
  hash
}

// A shared slot would give wrong answers and no other sign, so each hash is checked once.
fn PerfectHash.check(self, words: [u64]) {
  claim @separates(words)

  var is_taken = List.filled(@slot_count, false)
  for at, word in words {
    invariant @separates(words[..at]) and every earlier in 0..at { is_taken[@slot(words[earlier])] }

    slot = @slot(word)
    if is_taken[slot] { panic("each word has a slot of its own") }
    is_taken[slot] = true
  }
}

// A word that wasn't given to `new` gets some other word's slot, or an unused one.
pub inline fn PerfectHash.slot(self, word: u64) -> Size {
  claim never panics

  mixed = @mix(word)
  @place(mixed, @pilots[@bucket(mixed)])
}

inline fn PerfectHash.mix(self, word: u64) -> u64 { (word +% 1) *% @multiplier }

inline fn PerfectHash.bucket(self, mixed: u64) -> Int { Int(mixed >> (64 - @bucket_bits)) }

inline fn PerfectHash.place(self, mixed: u64, pilot: u16) -> Size {
  Size(((((mixed <<% @bucket_bits) *% u64(pilot)) >> 32) * @slot_count) >> 32)
}

// Returns false in the rare case that some bucket has no pilot.
fn PerfectHash.find_pilots(edit self, words: [u64]) -> Bool {
  var starts = List.filled(@pilots.size + 1, u32(0))
  for word in words { starts[@bucket(@mix(word))] += 1 }
  largest = starts.max() else 0
  for bucket in 1..starts.size { starts[bucket] += starts[bucket - 1] }

  var by_bucket = List.filled(words.size, u64(0))
  for word in words {
    mixed = @mix(word)
    starts[@bucket(mixed)] -= 1
    by_bucket[starts[@bucket(mixed)]] = mixed
  }

  // The fullest buckets are the hardest to place, so they go while most slots are free.
  var is_taken = List.filled(@slot_count, false)
  for size in reverse 1..=largest {
    for bucket in 0..@pilots.size {
      if starts[bucket + 1] - starts[bucket] != size { continue }
      members = by_bucket[starts[bucket]..starts[bucket + 1]]
      @pilots[bucket] = @take_slots(members, edit is_taken) else return false
    }
  }

  true
}

// Finds a pilot that gives each member of a bucket a free slot, and takes those slots.
fn PerfectHash.take_slots(self, members: [u64], edit is_taken: [Bool]) -> u16? {
  for pilot in 1..=u16.max_value() {
    var placed = 0
    while placed < members.size and not is_taken[@place(members[placed], pilot)] {
      is_taken[@place(members[placed], pilot)] = true
      placed += 1
    }

    if placed == members.size { return pilot }
    for member in members[..placed] { is_taken[@place(member, pilot)] = false }
  }

  none
}
