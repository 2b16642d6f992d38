// Gives each small part of a word of counts a slot of its own, so that a lookup never has to probe
// or compare.
//
// The words are hashed into buckets of one or two. Each bucket has a *pilot*, a multiplier that was
// found by trial to send its words to slots that no other word has.
import ./fields

pub type PerfectHash {
  multiplier: u64,
  bucket_bits: Int where 0 < it < 64,
  pilots: List<u16>,
  pub readonly slot_count: u32,
}

// Lists every part of `whole` that has up to n cards, smallest first, for the largest n that keeps
// within both limits. The empty part is always there.
pub fn smallest_parts(whole: u64, max_parts: Size, max_cards: Size) -> List<u64> {
  count = parts_within(whole, max_parts, max_cards)
  var parts: List<u64> = [0], at = 0
  parts.reserve(count)
  while parts.size < count {
    // Only adding at or above the highest card makes each part once.
    part = parts[at]
    spare = if part == 0 { whole } else { fields.from(whole - part, fields.highest(part)) }
    for field in fields.indexes(spare) { parts.push(part + fields.unit(field)) }
    at += 1
  }

  parts
}

// How many parts `smallest_parts` lists.
pub fn parts_within(whole: u64, max_parts: Size, max_cards: Size) -> Int {
  var count = 1
  for added in part_counts(whole)[1..].first_items(max_cards) {
    if added > max_parts - count { break }
    count += added
  }

  count
}

// How many parts of `whole` have 0 cards, how many have 1, and so on.
fn part_counts(whole: u64) -> List<Int> {
  var counts: List<Int> = [1]
  for field in fields.indexes(whole) {
    copies = fields.get(whole, field)
    counts.grow_by(copies, 0)
    for cards in reverse 0..counts.size {
      for taken in 1..=min(copies, cards) { counts[cards] += counts[cards - taken] }
    }
  }

  counts
}

// The words have to be different from each other.
pub fn PerfectHash.new(words: [u64]) -> PerfectHash {
  bucket_bits = max((words.size / 2).bit_width(), 1)
  var hash = PerfectHash {
    multiplier: 0x9e37_79b9_7f4a_7c15,
    bucket_bits,
    pilots: List.filled(1 << bucket_bits, u16(0)),
    slot_count: u32(words.size + words.size / 4 + 1),
  }

  while not hash.find_pilots(words) { hash.multiplier *%= 0xd134_2543_de82_ef95 }
  hash
}

// A word that wasn't given to `new` gets some other word's slot, or an unused one.
pub inline fn PerfectHash.slot(self, word: u64) -> Size {
  mixed = @mix(word)
  @place(mixed, @pilots[@bucket(mixed)])
}

inline fn PerfectHash.mix(self, word: u64) -> u64 { (word +% 1) *% @multiplier }

inline fn PerfectHash.bucket(self, mixed: u64) -> Int { Int(mixed >> (64 - @bucket_bits)) }

inline fn PerfectHash.place(self, mixed: u64, pilot: u16) -> Size {
  Size(((((mixed <<% @bucket_bits) *% u64(pilot)) >> 32) * @slot_count) >> 32)
}

// Returns false in the rare case that some bucket has no pilot.
fn PerfectHash.find_pilots(edit self, words: [u64]) -> Bool {
  var starts = List.filled(@pilots.size + 1, u32(0))
  for word in words { starts[@bucket(@mix(word))] += 1 }
  largest = starts.max() else 0
  for bucket in 1..starts.size { starts[bucket] += starts[bucket - 1] }

  var by_bucket = List.filled(words.size, u64(0))
  for word in words {
    mixed = @mix(word)
    starts[@bucket(mixed)] -= 1
    by_bucket[starts[@bucket(mixed)]] = mixed
  }

  // The fullest buckets are the hardest to place, so they go while most slots are free.
  var is_taken = List.filled(@slot_count, false)
  for size in reverse 1..=largest {
    for bucket in 0..@pilots.size {
      if starts[bucket + 1] - starts[bucket] != size { continue }
      members = by_bucket[starts[bucket]..starts[bucket + 1]]
      @pilots[bucket] = @take_slots(members, edit is_taken) else return false
    }
  }

  true
}

// Finds a pilot that gives each member of a bucket a free slot, and takes those slots.
fn PerfectHash.take_slots(self, members: [u64], edit is_taken: [Bool]) -> u16? {
  for pilot in 1..=u16.max_value() {
    var placed = 0
    while placed < members.size and not is_taken[@place(members[placed], pilot)] {
      is_taken[@place(members[placed], pilot)] = true
      placed += 1
    }

    if placed == members.size { return pilot }
    for member in members[..placed] { is_taken[@place(member, pilot)] = false }
  }

  none
}
