fn in_every_lane(costs: [u8; 4]) -> ByWilds<u8, 4> {
  [[costs[0]; lane_count], [costs[1]; lane_count], [costs[2]; lane_count], [costs[3]; lane_count]]
}

fn first_lane(costs: ByWilds<u8, 4>) -> List<u8> { costs.map(row => row[0]) }

test "two holdings share the wild cards in the best way" {
  // These are the ace and two of one suit, and the five and six of another.
  low = Endings { keeping: in_every_lane([3, 0, 0, 0]), discarding: in_every_lane([1, 255, 0, 0]) }
  high = Endings {
    keeping: in_every_lane([11, 0, 0, 0]),
    discarding: in_every_lane([5, 255, 0, 0]),
  }

  both = low.joined(high)
  expect first_lane(both.keeping) == [14, 3, 0, 0]
  expect first_lane(both.discarding) == [8, 1, 1, 0]
}

test "a sum stops at the top" {
  costly = in_every_lane([200, 100, 27, 255])
  expect first_lane(joined(costly, costly)) == [255, 255, 200, 127]
}

test "a lookup can go on past one chunk" {
  items = List.filled_by(2 * lookup_size, at => u8(100 + at))
  var indexes = [u8(0); lane_count]
  for lane in 0..lane_count { indexes[lane] = u8(31 - lane) }
  var found = look_up(items[..lookup_size], indexes)
  look_up_more(edit found, items[lookup_size..], 1, indexes)
  expect found[..] == indexes.map(index => 100 + index)
}
