// What each draw would do to a holding, worked out in advance for the smallest holdings.
//
// A *row* has a cost for each rank, if a card of that rank is added to the holding. If the game has
// sets that allow it, the row goes on to a second cost for each rank. That's for when a card of
// another suit is drawn, and makes a set with this suit's cards of that rank.
//
// A holding has a *pair* of rows for each exact number of wild cards, up to some limit. The first
// is for keeping every card, and the second is for discarding one.
import ../cards { Suit }
import ../fields
import ../rules/limits { Limits }
import ../rules/rulebook { Rulebook }
import ./cost { Cost }
import ./perfect_hash { parts_within, smallest_parts }
import ./suit_costs { Entry, SuitCosts, max_wilds }

// A search reads whole vectors, which can run this far past the end of a row.
pub const padding = 2 * max_wilds * 2 * fields.per_word + 64

// A holding's place is the number of pairs that come before its own.
pub type Place = u16

pub const nowhere = Place.max_value()

pub type RowSize = Int where 0 < it <= 2 * fields.per_word

pub type DrawRows<T: Cost> {
  pub readonly costs: SuitCosts<T>,
  deck: u64,
  rank_count: Int,
  // The limits on this suit's part of a set that a card of another suit completes.
  partial_sets: Limits,
  pub readonly row_size: RowSize,
  // Indexed by a holding's slot in `costs`.
  places: List<Place>,
  // The holdings with a place before ends[w] have rows for up to w wild cards.
  pub readonly ends: [Place; max_wilds + 1],
  pub readonly rows: List<T>,
  // For each pair of rows, a bit for each rank that's best to discard from the holding itself.
  pub readonly discards: List<u32>,
}

// max_size is the most entries in the table of costs, and the rows get a share of that.
internal simd fn DrawRows.new(book: Rulebook, suit: Suit, max_size: Size) -> DrawRows<T> {
  claim result.costs.is_for(book, suit)

  costs = SuitCosts<T>.new(book, suit, max_size)
  partial_sets = book.partial_sets_in_one_suit()
  has_sets = partial_sets.naturals_needed(book.deck.wild_count()) <= partial_sets.max_naturals
  var table = DrawRows {
    places: List.filled(costs.slot_count(), nowhere),
    costs,
    deck: book.deck.words[suit],
    rank_count: book.rank_count,
    partial_sets,
    row_size: if has_sets { 2 * book.rank_count } else { book.rank_count },
    ends: [0; max_wilds + 1],
    rows: [],
    discards: [],
  }

  // The more wild cards a hand has, the rarer it is and the fewer cards of one suit it has.
  max_holdings = min(max_size, nowhere) / 4
  holdings = smallest_parts(table.deck, max_holdings, max(table.costs.max_cards - 1, 0))
  var counts = [0; max_wilds]
  for wilds in 0..=min(book.deck.wild_count(), max_wilds - 1) {
    counts[wilds] =
      min(parts_within(table.deck, max_holdings >> wilds, table.costs.max_cards), holdings.size)
  }

  pair_size = 2 * table.row_size
  var rows = List.filled(counts.sum() * pair_size + padding, T.top()), place = 0
  var discards = List.filled(counts.sum() + max_wilds, u32(0))
  for at, holding in holdings {
    wilds = counts.count(count => at < count) - 1
    table.places[table.costs.slot(holding)] = Place(place)
    table.fill_rows(holding, wilds, edit rows[place * pair_size..])
    table.costs.mark_discards(holding, wilds, edit discards[place..])
    place += wilds + 1
    table.ends[wilds] = Place(place)
  }

  for wilds in reverse 1..max_wilds {
    table.ends[wilds - 1] = max(table.ends[wilds - 1], table.ends[wilds])
  }

  table.rows = rows
  table.discards = discards
  table
}

pub inline fn DrawRows.place(self, slot: Size) -> Place { @places[slot] }

// Fills in a holding's pairs of rows for up to this many wild cards. They have to start at the top
// cost, which stays for what can't happen.
pub simd fn DrawRows.fill_rows(self, holding: u64, wilds: Int, edit rows: [T]) {
  // Large holdings come with few wild cards, and a literal number of them unrolls the loops.
  match wilds {
    0 => @fill_rows_for(holding, 0, edit rows)
    1 => @fill_rows_for(holding, 1, edit rows)
    else => @fill_rows_for(holding, wilds, edit rows)
  }
}

inline fn DrawRows.fill_rows_for(self, holding: u64, wilds: Int, edit rows: [T]) {
  as_held = @costs.entry(holding, wilds)
  for rank in fields.indexes(@deck - holding) {
    @put(edit rows, rank, @costs.entry_after_draw(holding, as_held, rank, wilds), wilds)
  }

  if @row_size == @rank_count or @partial_sets.naturals_needed(wilds) > @partial_sets.max_naturals {
    return
  }

  for rank in fields.indexes(holding) {
    entry = @costs.entry_after_set(holding, rank, @partial_sets, wilds)
    @put(edit rows, @rank_count + rank, entry, wilds)
  }
}

inline fn DrawRows.put(self, edit rows: [T], at: Int, entry: Entry<T>, wilds: Int) {
  for used in 0..=wilds {
    rows[2 * used * @row_size + at] = entry[2 * used]
    rows[(2 * used + 1) * @row_size + at] = entry[2 * used + 1]
  }
}
