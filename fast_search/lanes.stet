// Arithmetic on the costs of 32 combinations of sets at once, one in each lane of a vector.
import masks
import ../cards { Suit, max_suits }
import ../tables/cost { Cost }

pub const lane_count = 32

pub type Lanes<T> = [T; lane_count]

// A lane's cost for each exact number of wild cards below n.
pub type ByWilds<T, n> = [Lanes<T>; n]

// The first items of a slice.
pub inline fn load<T: Cost>(items: [T]) -> Lanes<T> {
  first = items[..lane_count]
  var loaded = [T.top(); lane_count]
  for lane in 0..lane_count { loaded[lane] = first[lane] }
  loaded
}

pub inline fn store<T: Cost>(edit items: [T], stored: Lanes<T>) {
  edit first = items[..lane_count]
  for lane in 0..lane_count { first[lane] = stored[lane] }
}

// The most items that one instruction can choose from.
pub const lookup_size = 16

// Each lane gets the item that the low four bits of its index pick.
pub inline fn look_up<T: Plain>(items: [T], indexes: Lanes<u8>) -> Lanes<T> {
  require items.size == lookup_size
  claim every lane in 0..lane_count { identical(result[lane], items[indexes[lane] % 16]) }

  var near = [items[0]; lookup_size], found = [items[0]; lane_count]
  for at in 0..lookup_size { near[at] = items[at] }
  for lane in 0..lane_count { found[lane] = near[Int(indexes[lane] & 15)] }
  found
}

// Does the same for the lanes whose index is in this later chunk of a longer list.
pub inline fn look_up_more<T: Plain>(
  edit found: Lanes<T>,
  items: [T],
  chunk: u8,
  indexes: Lanes<u8>,
) {
  require items.size == lookup_size
  claim every lane in 0..lane_count {
    identical(
      found[lane],
      if indexes[lane] / 16 == chunk { items[indexes[lane] % 16] } else { (old found)[lane] },
    )
  }

  more = look_up(items, indexes)
  for lane in 0..lane_count {
    found[lane] = if (indexes[lane] >> 4) == chunk { more[lane] } else { found[lane] }
  }
}

pub inline fn least_of<T: Cost>(costs: Lanes<T>) -> T {
  claim every lane in 0..lane_count { result <= costs[lane] }
  claim costs.has(result)

  var least = T.top()
  for lane in 0..lane_count {
    invariant if lane == 0 { least == T.top() } else { costs.has(least) }

    least = min(least, costs[lane])
  }

  least
}

pub inline fn lesser<T: Cost>(a: Lanes<T>, b: Lanes<T>) -> Lanes<T> {
  var least = a
  for lane in 0..lane_count { least[lane] = min(a[lane], b[lane]) }
  least
}

// A bit for each lane that costs less than the limit.
pub inline fn below<T: Cost>(costs: Lanes<T>, limit: T) -> u32 {
  masks.bitmask_x32(lane => costs[lane] < limit)
}

pub inline fn equal_to<T: Cost>(costs: Lanes<T>, wanted: T) -> u32 {
  masks.bitmask_x32(lane => costs[lane] == wanted)
}

// Visits each lane that has a bit in the mask.
pub inline fn each_lane(mask: u32, visit: fn(Int)) {
  var left = mask
  while left != 0 {
    lane = masks.first_set_bit(left)
    left &= left - 1
    visit(lane)
  }
}

// Whether this is the least sum of two parts that share exactly this many wild cards, or is the top
// and no sum is less.
pub spec fn is_least_sum<T: Cost, m, n>(
  cost: T,
  a: ByWilds<T, m>,
  b: ByWilds<T, n>,
  wilds: Int,
  lane: Int,
) -> Bool {
  0 <= wilds < min(m, n)
    and 0 <= lane < lane_count
    and (every ours in 0..=wilds {
      cost.penalty() <= a[ours][lane].penalty() + b[wilds - ours][lane].penalty()
    })
    and (cost == T.top() or any ours in 0..=wilds {
      cost.penalty() == a[ours][lane].penalty() + b[wilds - ours][lane].penalty()
    })
}

// The least that two parts of a hand cost, if they use exactly this many wild cards between them.
pub inline fn total<T: Cost, m, n>(a: ByWilds<T, m>, b: ByWilds<T, n>, wilds: Int) -> Lanes<T> {
  require 0 <= wilds < min(m, n)
  claim every lane in 0..lane_count { is_least_sum(result[lane], a, b, wilds, lane) }

  var least = a[0]
  for lane in 0..lane_count { least[lane] = a[0][lane].plus(b[wilds][lane]) }
  for ours in 1..min(m, n) {
    invariant every lane in 0..lane_count {
      every fewer in 0..min(ours, wilds + 1) {
        least[lane] <= a[fewer][lane].plus(b[wilds - fewer][lane])
      }
    }

    invariant every lane in 0..lane_count {
      any fewer in 0..=wilds { least[lane] == a[fewer][lane].plus(b[wilds - fewer][lane]) }
    }

    if ours > wilds { continue }
    for lane in 0..lane_count {
      least[lane] = min(least[lane], a[ours][lane].plus(b[wilds - ours][lane]))
    }
  }

  least
}

// The same for every number of wild cards that the first part has a cost for.
pub inline fn joined<T: Cost, m, n>(a: ByWilds<T, m>, b: ByWilds<T, n>) -> ByWilds<T, m> {
  claim every wilds in 0..m {
    every lane in 0..lane_count { is_least_sum(result[wilds][lane], a, b, wilds, lane) }
  }

  var both = a
  for wilds in 0..m { both[wilds] = total(a, b, wilds) }
  both
}

// What part of a hand costs when all of it is kept, and when exactly one of its cards is discarded.
pub data Endings<T: Cost, n> { keeping: ByWilds<T, n>, discarding: ByWilds<T, n> }

// The least that two parts cost, if they discard one card between them.
pub inline fn Endings.total<T: Cost, n, m>(self, other: Endings<T, m>, wilds: Int) -> Lanes<T> {
  lesser(total(@keeping, other.discarding, wilds), total(@discarding, other.keeping, wilds))
}

pub inline fn Endings.joined<T: Cost, n, m>(self, other: Endings<T, m>) -> Endings<T, n> {
  var both = self
  for wilds in 0..n {
    both.keeping[wilds] = total(@keeping, other.keeping, wilds)
    both.discarding[wilds] = @total(other, wilds)
  }

  both
}

pub inline fn Endings.least(self) -> Lanes<T> {
  var least = lesser(@keeping[0], @discarding[0])
  for wilds in 1..n {
    least = lesser(least, lesser(@keeping[wilds], @discarding[wilds]))
  }

  least
}

// Somewhere to keep costs for each suit. It's flat, which makes it much cheaper to set up.
pub type Shelf<T: Cost, n> { items: [T; max_suits * n * lane_count] }

pub inline fn Shelf.new() -> Shelf<T, n> { Shelf { items: [T.top(); max_suits * n * lane_count] } }

// Keeps the costs of fewer than n wild cards.
pub inline fn Shelf.put<T: Cost, n, m>(edit self, suit: Suit, costs: ByWilds<T, m>) {
  for wilds in 0..n {
    store(edit @items[(suit * n + wilds) * lane_count..], costs[wilds])
  }
}

pub inline fn Shelf.get(self, suit: Suit) -> ByWilds<T, n> {
  var costs = [[T.top(); lane_count]; n]
  for wilds in 0..n {
    costs[wilds] = load(@items[(suit * n + wilds) * lane_count..])
  }

  costs
}

pub inline fn Shelf.cost(self, suit: Suit, wilds: Int, lane: Int) -> T {
  @items[(suit * n + wilds) * lane_count + lane]
}
