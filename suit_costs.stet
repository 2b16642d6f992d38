// The best that can be done inside one suit, worked out in advance for every small holding.
//
// A *holding* is a suit's word in a hand. A table covers every group whose natural cards are all of
// that suit: the runs, and the sets of one card's copies.
import ./cards { Rank, Suit }
import ./cost { Cost }
import ./fields
import ./perfect_hash { PerfectHash, smallest_parts }
import ./picks { Pick }
import ./rules { Limits, Rulebook }

// The most wild cards that a table accounts for.
pub const max_wilds = 7

// Holdings that are more than a suit's share of this many cards are too rare to pay for their
// entries.
const max_hand_size = 35

pub const entry_size = 2 * max_wilds + 2

// The least penalty of a holding whose groups use exactly w wild cards is at 2w if all of it is
// kept, and at 2w + 1 if exactly one of its cards is discarded. The items after those that were
// asked for mean nothing.
pub type Entry<T> = [T; entry_size]

pub type SuitCosts<T: Cost> {
  hash: PerfectHash,
  // An entry is stored only as far as the deck's wild cards can reach.
  stride: Int where 2 <= it <= entry_size,
  entries: List<T>,
  pub readonly max_cards: Int,
  penalties: [u16; fields.per_word],
  runs: Limits,
  sets: Limits,
}

// Makes a table of all the holdings of up to n cards, for the largest n that keeps it within
// max_size entries. The empty holding is always there.
internal simd fn SuitCosts.new(book: Rulebook, suit: Suit, max_size: Size) -> SuitCosts<T> {
  deck = book.deck.words[suit]
  holdings = smallest_parts(deck, max_size, max_hand_size.ceil_div(book.suit_count))
  hash = PerfectHash(holdings)
  wilds = min(book.deck.wild_count(), max_wilds)
  stride = 2 * wilds + 2
  var table = SuitCosts {
    entries: List.filled(hash.slot_count * stride + entry_size, T.top()),
    hash,
    stride,
    max_cards: fields.total(holdings[holdings.size - 1]),
    penalties: book.penalties[suit],
    runs: book.runs,
    sets: book.sets_in_one_suit(),
  }

  // Each entry is worked out from smaller ones.
  table.entries[table.hash.slot(0) * stride] = T.of_penalty(0)
  for holding in holdings[1..] {
    entry = table.work_out_from_lowest(holding, wilds)
    start = table.hash.slot(holding) * stride
    edit stored = table.entries[start..start + entry_size]
    for at in 0..entry_size {
      stored[at] = if at < stride { entry[at] } else { stored[at] }
    }
  }

  table
}

// The entry of any holding from the deck, for up to this many wild cards. Each card beyond
// max_cards makes it several times slower.
pub inline fn SuitCosts.entry(self, holding: u64, wilds: Int) -> Entry<T> {
  // allow(may-not-terminate): Each level has at least one card fewer.
  if fields.total(holding) > @max_cards { return @work_out_large(holding, wilds) }
  stored = @stored(holding)
  var entry = [T.top(); entry_size]
  for at in 0..entry_size { entry[at] = stored[at] }
  entry
}

// The holding has to be from the deck, and have at most max_cards.
pub inline fn SuitCosts.stored(self, holding: u64) -> [T] { @in_slot(@slot(holding)) }

pub inline fn SuitCosts.in_slot(self, slot: Size) -> [T] {
  claim result.size == entry_size

  start = slot * @stride
  @entries[start..start + entry_size]
}

pub inline fn SuitCosts.slot(self, holding: u64) -> Size { @hash.slot(holding) }

pub fn SuitCosts.slot_count(self) -> Size { @hash.slot_count }

// The entry of a holding with one more card of this rank, given the entry that it has now.
pub inline fn SuitCosts.entry_after_draw(
  self,
  holding: u64,
  now: Entry<T>,
  rank: Rank,
  wilds: Int,
) -> Entry<T> {
  drawn = holding + fields.unit(rank)
  if fields.total(holding) < @max_cards {
    @entry(drawn, wilds)
  } else {
    @work_out(drawn, rank, now, wilds)
  }
}

// The entry of a holding that has to put some of its cards of this rank in a set.
internal inline fn SuitCosts.entry_after_set(
  self,
  holding: u64,
  rank: Rank,
  sets: Limits,
  wilds: Int,
) -> Entry<T> {
  var groups = Groups { closed: [T.top(); entry_size], open: [T.top(); entry_size] }
  @allow_sets(edit groups, holding, rank, sets, wilds)
  groups.least()
}

// Sets a bit for each rank whose discard leaves the least, in the item for each number of wild
// cards.
pub simd fn SuitCosts.mark_discards(self, holding: u64, wilds: Int, edit marks: [u32]) {
  as_held = @entry(holding, wilds)
  for rank in fields.indexes(holding) {
    rest = @entry(holding - fields.unit(rank), wilds)
    for used in 0..=wilds {
      marks[used] |= u32(rest[2 * used] == as_held[2 * used + 1]) << rank
    }
  }
}

simd fn SuitCosts.work_out_large(self, holding: u64, wilds: Int) -> Entry<T> {
  @work_out_from_lowest(holding, wilds)
}

inline fn SuitCosts.work_out_from_lowest(self, holding: u64, wilds: Int) -> Entry<T> {
  rank = fields.lowest(holding)
  @work_out(holding, rank, @entry(holding - fields.unit(rank), wilds), wilds)
}

// The holding's card of this rank is discarded, or is left over, or is in a run, or is in a set
// with its own copies. `rest` is the entry of the holding without that card.
inline fn SuitCosts.work_out(
  self,
  holding: u64,
  rank: Rank,
  rest: Entry<T>,
  wilds: Int,
) -> Entry<T> {
  penalty = T.of_penalty(@penalties[rank])
  var best = rest
  for at in 0..entry_size {
    best[at] = min(rest[at].plus(penalty), if at % 2 == 1 { rest[at & ~1] } else { T.top() })
  }

  var groups = Groups { closed: best, open: [T.top(); entry_size] }
  for pick in picks.runs_through(@runs, holding, rank, wilds) {
    groups.allow(pick, @entry(holding - pick.naturals, wilds), wilds)
  }

  @allow_sets(edit groups, holding, rank, @sets, wilds)
  groups.least()
}

inline fn SuitCosts.allow_sets(
  self,
  edit groups: Groups<T>,
  holding: u64,
  rank: Rank,
  sets: Limits,
  wilds: Int,
) {
  picks.each_set_of_copies(sets, fields.get(holding, rank), wilds, pick => {
    groups.allow(pick, @entry(holding - pick.naturals * fields.unit(rank), wilds), wilds)
  })
}

// The best of the groups that have been tried. Most have room for all the wild cards there are, so
// those are entered with their fewest, and are given the rest once, at the end.
data Groups<T: Cost> { closed: Entry<T>, open: Entry<T> }

// Takes account of a group, given the entry of what it leaves.
inline fn Groups.allow(edit self, pick: Pick, rest: Entry<T>, wilds: Int) {
  if pick.most_wilds == wilds {
    @open = lesser(@open, with_more_wilds(rest, pick.fewest_wilds))
  } else {
    for used in pick.fewest_wilds..=pick.most_wilds {
      @closed = lesser(@closed, with_more_wilds(rest, used))
    }
  }
}

inline fn Groups.least(self) -> Entry<T> {
  up_to_1 = lesser(@open, with_more_wilds(@open, 1))
  up_to_3 = lesser(up_to_1, with_more_wilds(up_to_1, 2))
  lesser(@closed, lesser(up_to_3, with_more_wilds(up_to_3, 4)))
}

inline fn lesser<T: Cost>(a: Entry<T>, b: Entry<T>) -> Entry<T> {
  var least = a
  for at in 0..entry_size { least[at] = min(a[at], b[at]) }
  least
}

inline fn with_more_wilds<T: Cost>(entry: Entry<T>, wilds: Int) -> Entry<T> {
  var shifted = entry
  offset = u8(2 * wilds)
  for at in 0..entry_size {
    moved = entry[Int((u8(at) -% offset) & 15)]
    shifted[at] = if u8(at) >= offset { moved } else { T.top() }
  }

  shifted
}
