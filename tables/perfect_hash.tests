test "the parts are listed by size, up to the last size that fits whole" {
  (max_parts, max_cards) = each((0, 0), (6, 0), (7, 1), (27, 1), (28, 2), (728, 11), (729, 12))
  parts = smallest_parts(0o222_222, max_parts, 99)
  expect parts.map(part => fields.total(part)).is_sorted()
  expect parts == smallest_parts(0o222_222, 1000, max_cards)
  for digits in 0..729 {
    var part: u64 = 0
    for field in 0..6 { part += fields.unit(field) * u64(digits / 3.pow(field) % 3) }
    expect parts.count(listed => listed == part) == Int(fields.total(part) <= max_cards)
  }
}

expect part_counts(0o2_0_1) == [1, 2, 2, 1]
expect part_counts(fields.ones * 7).size == 148

test "no two parts share a slot" (whole: u64, max_parts: u8) {
  parts = smallest_parts(whole >> 1, 10 * Int(max_parts), 99)
  hash = PerfectHash(parts)
  slots = parts.map(part => hash.slot(part))
  expect Set.of(slots).size == parts.size and slots.all(slot => slot < hash.slot_count)
}

test "another multiplier is tried if no pilot parts two words" {
  // The first multiplier mixes these into 0 and 1.
  words: [u64; 2] = [u64.max_value(), 0xf1de_83e1_9937_733c]
  hash = PerfectHash(words)
  expect hash.multiplier != 0x9e37_79b9_7f4a_7c15 and hash.slot(words[0]) != hash.slot(words[1])
}
