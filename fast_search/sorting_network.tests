test "the network sorts" (keys: Keys, mask: u16) {
  var masked = keys
  for edit key in masked { key &= mask }
  expect sorted(keys)[..] == keys.sorted() and sorted(masked)[..] == masked.sorted()
}
