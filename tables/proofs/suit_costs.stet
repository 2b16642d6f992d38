// Why no entry is more than its holding's best groups leave.
part of suit_costs

pub spec fn SuitCosts.rules(self) -> SuitRules {
  SuitRules { runs: @runs, sets: @sets, penalties: @penalties }
}

// The most wild cards that an entry is stored for.
spec fn SuitCosts.wilds(self) -> Int { @stride / 2 - 1 }

spec fn SuitCosts.stored_cost(self, holding: u64, wilds: Int) -> Int {
  @entries.get(@slot(holding) * @stride + 2 * wilds)?.penalty() else 0
}

spec fn SuitCosts.has_floors(self, holding: u64) -> Bool {
  every used in 0..=@wilds() {
    @rules().is_floor(holding, used, @stored_cost(holding, used))
  }
}

// Whether the entries of the holdings with fewer cards than this have been filled in.
spec fn SuitCosts.is_ready_below(self, cards: Int) -> Bool {
  every holding: u64 {
    if fields.is_part(holding, @deck) and fields.sum(holding) < min(cards, @max_cards + 1) {
      @has_floors(holding)
    }
  }
}

spec fn SuitCosts.can_answer(self, holding: u64, wilds: Int, ready_below: Int) -> Bool {
  fields.is_part(holding, @deck) and 0 <= wilds <= @wilds() and @is_ready_below(ready_below)
}

// Whether it's ready for this holding and any part of it.
pub spec fn SuitCosts.covers(self, holding: u64, wilds: Int) -> Bool {
  @can_answer(holding, wilds, @max_cards + 1)
}

internal spec fn SuitCosts.are_floors(self, entry: [T], holding: u64, wilds: Int) -> Bool {
  2 * wilds < entry.size
    and every used in 0..=wilds { @rules().is_floor(holding, used, entry[2 * used].penalty()) }
}

proof fn is_ready_for<T: Cost>(table: SuitCosts<T>, holdings: [u64], at: Int) {
  require lists_parts(holdings, table.deck, table.max_cards), 0 <= at < holdings.size
  require every earlier in 0..at { table.has_floors(holdings[earlier]) }
  claim table.is_ready_below(fields.sum(holdings[at]))
}

proof fn are_apart(a: Int, b: Int, stride: Int) {
  require a != b, stride >= 0
  claim a * stride + stride <= b * stride or b * stride + stride <= a * stride
}

// The least cost so far, for exactly this many wild cards.
spec fn Groups.cost(self, wilds: Int) -> Int {
  require 0 <= wilds <= max_wilds
  claim result <= @closed[2 * wilds].penalty()
    and every fewer in 0..=wilds { result <= @open[2 * fewer].penalty() }
  claim result == @closed[2 * wilds].penalty()
    or any fewer in 0..=wilds { result == @open[2 * fewer].penalty() }

  var least = @closed[2 * wilds].penalty()
  for fewer in 0..wilds + 1 {
    invariant least <= @closed[2 * wilds].penalty()
      and every done in 0..fewer { least <= @open[2 * done].penalty() }
    invariant least == @closed[2 * wilds].penalty()
      or any done in 0..fewer { least == @open[2 * done].penalty() }

    least = min(least, @open[2 * fewer].penalty())
  }

  least
}

spec fn Groups.are_within(self, before: Groups<T>) -> Bool {
  every used in 0..=max_wilds { @cost(used) <= before.cost(used) }
}

// Whether the costs are no more than the rest's, after a group that has this many wild cards.
spec fn Groups.reach(self, rest: Entry<T>, wilds: Size) -> Bool {
  every used in wilds..=max_wilds { @cost(used) <= rest[2 * (used - wilds)].penalty() }
}

// Whether the group can be made of the holding's card of this rank and some of its others.
spec fn can_take(holding: u64, piece: Piece, rank: Rank, wilds: Int) -> Bool {
  fields.is_part(piece.naturals, holding)
    and fields.get(piece.naturals, rank) > 0
    and piece.wilds <= wilds
}

// Whether the costs so far are no more than this group leaves, with the best of what's left.
spec fn SuitCosts.has_tried(
  self,
  groups: Groups<T>,
  holding: u64,
  piece: Piece,
  wilds: Int,
) -> Bool {
  piece.naturals <= holding and every used in piece.wilds..=min(wilds, max_wilds) {
    @rules().is_floor(holding - piece.naturals, used - piece.wilds, groups.cost(used))
  }
}

proof fn tries_piece<T: Cost>(
  table: SuitCosts<T>,
  groups: Groups<T>,
  holding: u64,
  piece: Piece,
  rest: Entry<T>,
  wilds: Int,
) {
  require piece.naturals <= holding, table.are_floors(rest, holding - piece.naturals, wilds)
  require groups.reach(rest, piece.wilds)
  claim table.has_tried(groups, holding, piece, wilds)
}
