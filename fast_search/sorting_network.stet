// Sorts 64 small keys by a bitonic network, which runs in vectors and has no branches.

pub const network_size = 64

pub type Keys = [u16; network_size]

pub inline fn sorted(keys: Keys) -> Keys {
  merged<32>(merged<16>(merged<8>(merged<4>(merged<2>(merged<1>(keys))))))
}

// Merges each pair of sorted stretches of this size.
inline fn merged<size>(keys: Keys) -> Keys {
  var next = exchanged<2 * size - 1, size>(keys)
  if size > 16 { next = exchanged<16, 16>(next) }
  if size > 8 { next = exchanged<8, 8>(next) }
  if size > 4 { next = exchanged<4, 4>(next) }
  if size > 2 { next = exchanged<2, 2>(next) }
  if size > 1 { next = exchanged<1, 1>(next) }
  next
}

// Compares each key with the one whose index differs in these bits. The greater goes to the index
// that has the high bit.
inline fn exchanged<bits, high_bit>(keys: Keys) -> Keys {
  var next = keys
  for at in 0..network_size {
    other = keys[at ^ bits]
    next[at] = if (at & high_bit) == 0 { min(keys[at], other) } else { max(keys[at], other) }
  }

  next
}
