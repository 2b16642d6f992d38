fn packed(counts: [Count; per_word]) -> u64 {
  var word: u64 = 0
  for count in reverse counts { word = word * 8 + u64(count) }
  word
}

test "a word is read as its counts" (counts: [Count; per_word], start: Index, floor: Count) {
  word = packed(counts)
  var used = List<Int>()
  for index, count in counts {
    expect get(word, index) == count
    expect get(from(word, start), index) == if index < start { 0 } else { count }
    expect get(after(word, start), index) == if index <= start { 0 } else { count }
    expect get(at_least(word, floor), index) == Int(count >= floor)
    if count > 0 { used.push(index) }
  }

  expect total(word) == counts.sum()
  expect indexes(word).map(index => Int(index)) == used
  if word != 0 {
    expect lowest(word) == used[0] and highest(word) == used[used.size - 1]
  }
}

test "a full field doesn't spill into the next" {
  expect capped_sum(0o0_7_4_3, 0o0_7_4_3) == 0o0_7_7_6
  expect capped_sum(ones * 7, ones * 7) == ones * 7
  expect greater(0o7_0_4_3, 0o6_7_4_2) == 0o1_0_0_1
}

expect parts(0o1_0_2 << 54).map(part => part >> 54) == [0o102, 0o101, 0o100, 0o002, 0o001, 0o000]

test "each part of a word is visited once" (counts: [Count; 3]) {
  whole = u64(counts[0]) + (u64(counts[1]) << 3) + (u64(counts[2]) << 60)
  visited = parts(whole).list()
  expect visited.all(part => greater(part, whole) == 0) and Set.of(visited).size == visited.size
  expect visited.size == (counts[0] + 1) * (counts[1] + 1) * (counts[2] + 1)
}
