// The best that can be done inside one suit, worked out in advance for every small holding.
//
// A *holding* is a suit's word in a hand. A table covers every group whose natural cards are all of
// that suit: the runs, and the sets of one card's copies.

part proofs/suit_costs

import ../cards { Rank, Suit, wild_word }
import ../fields
import ../groups/picks { Pick, is_short_run }
import ../proofs/piles { Piece, SuitRules, is_copies }
import ../rules/limits { Limits }
import ../rules/rulebook { Rulebook }
import ./cost { Cost }
import ./perfect_hash { PerfectHash, lists_parts, smallest_parts }

// The most wild cards that a table accounts for.
pub const max_wilds = 7

// Holdings that are more than a suit's share of this many cards are too rare to pay for their
// entries.
const max_hand_size = 35

pub const entry_size = 2 * max_wilds + 2

// The least penalty of a holding whose groups use exactly w wild cards is at 2w if all of it is
// kept, and at 2w + 1 if exactly one of its cards is discarded. The items after those that were
// asked for mean nothing.
pub type Entry<T> = [T; entry_size]

pub type SuitCosts<T: Cost> {
  hash: PerfectHash,
  // An entry is stored only as far as the deck's wild cards can reach.
  stride: Int where 2 <= it <= entry_size,
  entries: List<T>,
  pub readonly max_cards: Int,
  penalties: [u16; fields.per_word],
  runs: Limits,
  sets: Limits,
  deck: ProofOnly<u64>,
}

// Whether it's this suit's table, and no entry is more than its holding's best groups leave.
pub spec fn SuitCosts.is_for(self, book: Rulebook, suit: Suit) -> Bool {
  @rules() == suit_rules(book, suit)
    and @deck == book.deck.words[suit]
    and @wilds() == min(fields.sum(book.deck.words[wild_word]), max_wilds)
    and @is_ready_below(@max_cards + 1)
}

pub spec fn suit_rules(book: Rulebook, suit: Suit) -> SuitRules {
  SuitRules { runs: book.runs, sets: book.sets_in_one_suit(), penalties: book.penalties[suit] }
}

// Makes a table of all the holdings of up to n cards, for the largest n that keeps it within
// max_size entries. The empty holding is always there.
internal simd fn SuitCosts.new(book: Rulebook, suit: Suit, max_size: Size) -> SuitCosts<T> {
  claim result.is_for(book, suit)

  deck = book.deck.words[suit]
  holdings = smallest_parts(deck, max_size, max_hand_size.ceil_div(book.suit_count))
  hash = PerfectHash(holdings)
  wilds = min(book.deck.wild_count(), max_wilds)
  stride = 2 * wilds + 2
  var table = SuitCosts {
    entries: List.filled(hash.slot_count * stride + entry_size, T.top()),
    hash,
    stride,
    max_cards: fields.total(holdings[holdings.size - 1]),
    penalties: book.penalties[suit],
    runs: book.runs,
    sets: book.sets_in_one_suit(),
    deck: proof_only(deck),
  }

  // Each entry is worked out from smaller ones.
  for at, holding in holdings {
    invariant every earlier in 0..at { table.has_floors(holdings[earlier]) }

    proof is_ready_for(table, holdings, at)
    entry = if holding == 0 {
      table.entry_of_nothing()
    } else {
      table.work_out_from_lowest(holding, wilds)
    }

    table.store(holding, entry)
  }

  table
}

inline fn SuitCosts.entry_of_nothing(self) -> Entry<T> {
  claim @are_floors(result, 0, max_wilds)

  var entry = [T.top(); entry_size]
  entry[0] = T.of_penalty(0)
  prove every used in 0..=max_wilds { @rules().is_floor(0, used, entry[2 * used].penalty()) } by {
    piles.is_floor_of_nothing(@rules(), used, entry[2 * used].penalty())
  }

  entry
}

inline fn SuitCosts.store(edit self, holding: u64, entry: Entry<T>) {
  claim every used in 0..=@wilds() { @stored_cost(holding, used) == entry[2 * used].penalty() }
  claim every other: u64 {
    if @slot(other) != @slot(holding) {
      every used in 0..=@wilds() {
        @stored_cost(other, used) == (old self).stored_cost(other, used)
      }
    }
  } by {
    are_apart(@slot(other), @slot(holding), @stride)
  }

  stride: Int = @stride
  start = @slot(holding) * stride
  edit stored = @entries[start..start + entry_size]
  for at in 0..entry_size {
    stored[at] = if at < stride { entry[at] } else { stored[at] }
  }
}

// The entry of any holding from the deck, for up to this many wild cards. Each card beyond
// max_cards makes it several times slower.
pub inline fn SuitCosts.entry(self, holding: u64, wilds: Int) -> Entry<T> {
  claim if @can_answer(holding, wilds, fields.sum(holding) + 1) {
    @are_floors(result, holding, wilds)
  }

  // allow(may-not-terminate): Each level has at least one card fewer.
  if fields.total(holding) > @max_cards { return @work_out_large(holding, wilds) }
  stored = @stored(holding)
  var entry = [T.top(); entry_size]
  for at in 0..entry_size { entry[at] = stored[at] }
  entry
}

// The holding has to be from the deck, and have at most max_cards.
pub inline fn SuitCosts.stored(self, holding: u64) -> [T] { @in_slot(@slot(holding)) }

pub inline fn SuitCosts.in_slot(self, slot: Size) -> [T] {
  claim result.size == entry_size
  claim every holding: u64 {
    every wilds in 0..=max_wilds {
      if @covers(holding, wilds) and fields.sum(holding) <= @max_cards and slot == @slot(holding) {
        @are_floors(result, holding, wilds)
      }
    }
  }

  start = slot * @stride
  @entries[start..start + entry_size]
}

pub inline fn SuitCosts.slot(self, holding: u64) -> Size { @hash.slot(holding) }

pub fn SuitCosts.slot_count(self) -> Size { @hash.slot_count }

// The entry of a holding with one more card of this rank, given the entry that it has now.
pub inline fn SuitCosts.entry_after_draw(
  self,
  holding: u64,
  now: Entry<T>,
  rank: Rank,
  wilds: Int,
) -> Entry<T> {
  drawn = holding + fields.unit(rank)
  if fields.total(holding) < @max_cards {
    @entry(drawn, wilds)
  } else {
    @work_out(drawn, rank, now, wilds)
  }
}

// The entry of a holding that has to put some of its cards of this rank in a set.
internal inline fn SuitCosts.entry_after_set(
  self,
  holding: u64,
  rank: Rank,
  sets: Limits,
  wilds: Int,
) -> Entry<T> {
  var groups = Groups { closed: [T.top(); entry_size], open: [T.top(); entry_size] }
  @allow_sets(edit groups, holding, rank, sets, wilds)
  groups.least()
}

// Sets a bit for each rank whose discard leaves the least, in the item for each number of wild
// cards.
pub simd fn SuitCosts.mark_discards(self, holding: u64, wilds: Int, edit marks: [u32]) {
  as_held = @entry(holding, wilds)
  for rank in fields.indexes(holding) {
    rest = @entry(holding - fields.unit(rank), wilds)
    for used in 0..=wilds {
      marks[used] |= u32(rest[2 * used] == as_held[2 * used + 1]) << rank
    }
  }
}

simd fn SuitCosts.work_out_large(self, holding: u64, wilds: Int) -> Entry<T> {
  claim if @can_answer(holding, wilds, fields.sum(holding)) { @are_floors(result, holding, wilds) }

  @work_out_from_lowest(holding, wilds)
}

inline fn SuitCosts.work_out_from_lowest(self, holding: u64, wilds: Int) -> Entry<T> {
  claim if @can_answer(holding, wilds, fields.sum(holding)) { @are_floors(result, holding, wilds) }

  rank = fields.lowest(holding)
  proof fields.takes_one(holding, rank)
  @work_out(holding, rank, @entry(holding - fields.unit(rank), wilds), wilds)
}

// The holding's card of this rank is discarded, or is left over, or is in a run, or is in a set
// with its own copies. `rest` is the entry of the holding without that card.
inline fn SuitCosts.work_out(
  self,
  holding: u64,
  rank: Rank,
  rest: Entry<T>,
  wilds: Int,
) -> Entry<T> {
  spec is_asked = @can_answer(holding, wilds, fields.sum(holding))
  claim if is_asked
      and fields.get(holding, rank) > 0
      and @are_floors(rest, holding - fields.unit(rank), wilds) {
    @are_floors(result, holding, wilds)
  }

  penalty = T.of_penalty(@penalties[rank])
  var best = rest
  for at in 0..entry_size {
    best[at] = min(rest[at].plus(penalty), if at % 2 == 1 { rest[at & ~1] } else { T.top() })
  }

  var groups = Groups { closed: best, open: [T.top(); entry_size] }
  spec without_groups = groups
  @allow_runs(edit groups, holding, rank, wilds)
  @allow_sets(edit groups, holding, rank, @sets, wilds)
  least = groups.least()
  prove if is_asked
      and fields.get(holding, rank) > 0
      and @are_floors(rest, holding - fields.unit(rank), wilds) {
    every used in 0..=wilds { @rules().is_floor(holding, used, least[2 * used].penalty()) }
  } by {
    prove every used in 0..=wilds {
      @rules().is_floor(holding, used, least[2 * used].penalty())
    } by {
      prove least[2 * used].penalty()
        <= without_groups.cost(used)
        <= rest[2 * used].penalty() + @penalties[rank]
      piles.is_floor_by_card(@rules(), holding, rank, used, least[2 * used].penalty())
    }
  }

  least
}

inline fn SuitCosts.allow_runs(self, edit groups: Groups<T>, holding: u64, rank: Rank, wilds: Int) {
  spec is_asked = @can_answer(holding, wilds, fields.sum(holding))
  claim groups.are_within(old groups)
  claim every run: Piece {
    if is_asked
        and is_short_run(@runs, run.naturals, run.wilds)
        and can_take(holding, run, rank, wilds) {
      @has_tried(groups, holding, run, wilds)
    }
  }

  for pick in picks.runs_through(@runs, holding, rank, wilds) {
    invariant every run: Piece {
      if is_asked
          and is_short_run(@runs, run.naturals, run.wilds)
          and can_take(holding, run, rank, wilds) {
        _rest.will_visit(run.naturals, run.wilds) or @has_tried(groups, holding, run, wilds)
      }
    }

    @allow(edit groups, holding, pick, wilds)
  }
}

inline fn SuitCosts.allow_sets(
  self,
  edit groups: Groups<T>,
  holding: u64,
  rank: Rank,
  sets: Limits,
  wilds: Int,
) {
  spec is_asked = @can_answer(holding, wilds, fields.sum(holding))
  claim groups.are_within(old groups)
  claim every set: Piece {
    if is_asked and is_copies(sets, set) and can_take(holding, set, rank, wilds) {
      @has_tried(groups, holding, set, wilds)
    }
  }

  prove every set: Piece {
    if is_copies(sets, set) and fields.get(set.naturals, rank) > 0 {
      set.naturals == fields.unit(rank) * u64(fields.get(set.naturals, rank))
        and fields.sum(set.naturals) == fields.get(set.naturals, rank)
    }
  } by {
    fields.is_one_field(set.naturals, rank)
  }

  room = min(wilds, sets.max_wilds)
  for size in sets.naturals_needed(room)..min(fields.get(holding, rank), sets.max_naturals) + 1 {
    invariant every set: Piece {
      if is_asked and is_copies(sets, set) and can_take(holding, set, rank, wilds) {
        fields.get(set.naturals, rank) >= size or @has_tried(groups, holding, set, wilds)
      }
    }

    if picks.pick_of(sets, fields.unit(rank) * u64(size), size, size, room) is some(pick) {
      @allow(edit groups, holding, pick, wilds)
    }
  }
}

// Takes account of a group of the holding's cards.
inline fn SuitCosts.allow(self, edit groups: Groups<T>, holding: u64, pick: Pick, wilds: Int) {
  claim groups.are_within(old groups)
  claim every piece: Piece {
    if @can_answer(holding, wilds, fields.sum(holding))
        and pick.has(piece.naturals, piece.wilds)
        and fields.is_part(piece.naturals, holding) {
      @has_tried(groups, holding, piece, wilds)
    }
  }

  proof if fields.is_part(pick.naturals, holding) {
    fields.subtracts(holding, pick.naturals)
    fields.sum_is_zero(pick.naturals)
  }

  rest = @entry(holding - pick.naturals, wilds)

  groups.allow(pick, rest, wilds)
  prove every piece: Piece {
    if pick.has(piece.naturals, piece.wilds) and @are_floors(rest, holding - pick.naturals, wilds) {
      @has_tried(groups, holding, piece, wilds)
    }
  } by {
    tries_piece(self, groups, holding, piece, rest, wilds)
  }
}

// The best of the groups that have been tried. Most have room for all the wild cards there are, so
// those are entered with their fewest, and are given the rest once, at the end.
data Groups<T: Cost> { closed: Entry<T>, open: Entry<T> }

// Takes account of a group, given the entry of what it leaves.
inline fn Groups.allow(edit self, pick: Pick, rest: Entry<T>, wilds: Int) {
  claim @are_within(old self)
  claim every ours in max(pick.fewest_wilds, 0)..=min(pick.most_wilds, max_wilds) {
    @reach(rest, ours)
  }

  if pick.most_wilds == wilds {
    @open = lesser(@open, with_more_wilds(rest, pick.fewest_wilds))
  } else {
    for used in pick.fewest_wilds..pick.most_wilds + 1 {
      @closed = lesser(@closed, with_more_wilds(rest, used))
    }
  }
}

inline fn Groups.least(self) -> Entry<T> {
  claim every used in 0..=max_wilds { result[2 * used].penalty() <= @cost(used) }

  up_to_1 = lesser(@open, with_more_wilds(@open, 1))
  up_to_3 = lesser(up_to_1, with_more_wilds(up_to_1, 2))
  lesser(@closed, lesser(up_to_3, with_more_wilds(up_to_3, 4)))
}

inline fn lesser<T: Cost>(a: Entry<T>, b: Entry<T>) -> Entry<T> {
  claim every at in 0..entry_size { result[at] == min(a[at], b[at]) }

  var least = a
  for at in 0..entry_size { least[at] = min(a[at], b[at]) }
  least
}

inline fn with_more_wilds<T: Cost>(entry: Entry<T>, wilds: Int) -> Entry<T> {
  claim every at in 0..entry_size {
    result[at] == if 0 <= wilds <= at / 2 { entry[at - 2 * wilds] } else { T.top() }
  }

  var shifted = entry
  offset = u8(2 * wilds)
  for at in 0..entry_size {
    moved = entry[Int((u8(at) -% offset) & 15)]
    shifted[at] = if u8(at) >= offset { moved } else { T.top() }
  }

  shifted
}
