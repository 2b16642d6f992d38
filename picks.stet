// Lists the ways to make a group around one card.
//
// A run is picked from a suit's word, which has a field for each rank. A set is picked from a
// *column*, which has a field for each suit. The group always has the word's lowest card.
import ./fields
import ./rules { Limits, Rulebook }

// The natural cards of a group, and how many wild cards can go with them.
pub data Pick { naturals: u64, fewest_wilds: Int, most_wilds: Int }

// Visits the runs that have the holding's card of this rank, wherever it is in them. It leaves out
// more of those that could be split in two than `runs` does.
internal inline fn each_run_through(
  limits: Limits,
  holding: u64,
  rank: fields.Index,
  held_wilds: Int,
  visit: fn(Pick),
) {
  wilds = min(held_wilds, limits.max_wilds)
  held = fields.present(holding)
  var firsts = held - fields.after(held, rank)
  while firsts != 0 {
    first = fields.highest(firsts)
    firsts -= fields.unit(first)

    // The window is every card that's held from the first rank to the last.
    var window = fields.from(held - fields.from(held, rank), first)
    var lasts = fields.from(held, rank)
    while lasts != 0 {
      last = fields.lowest(lasts)
      span = last - first + 1
      gaps = span - (window + fields.unit(last)).count_ones()
      if span > limits.max_span or gaps > wilds { break }
      window += fields.unit(last)
      lasts -= fields.unit(last)

      // A wild card can also take the place of a card that's held, to free it for another group.
      inner = window & ~(fields.unit(first) | fields.unit(rank) | fields.unit(last))
      each_small_subset(inner, wilds - gaps, freed => {
        if pick_of(limits, window - freed, (window - freed).count_ones(), span, wilds)
            is some(pick) {
          visit(pick)
        }
      })
    }

    if lasts == fields.from(held, rank) { break }
  }
}

inline fn each_small_subset(bits: u64, max_size: Int, visit: fn(u64)) {
  var subset: u64 = 0
  loop {
    visit(subset)

    // Counting up skips the larger subsets if a full one has its lowest bit added in place of 1.
    step = if subset.count_ones() < max_size { 1 } else { subset & (0 -% subset) }
    subset = ((subset | ~bits) +% step) & bits
    if subset == 0 { return }
  }
}

// Visits the sets that can be made from copies of one card. `naturals` is how many a set takes.
internal inline fn each_set_of_copies(
  limits: Limits,
  copies: Int,
  held_wilds: Int,
  visit: fn(Pick),
) {
  wilds = min(held_wilds, limits.max_wilds)
  for size in limits.naturals_needed(wilds)..=min(copies, limits.max_naturals) {
    if pick_of(limits, u64(size), size, size, wilds) is some(pick) { visit(pick) }
  }
}

// Returns none if this many natural cards, which stretch over this length, can't make a group.
inline fn pick_of(limits: Limits, naturals: u64, size: Int, length: Int, wilds: Int) -> Pick? {
  fewest_wilds = max(length, limits.min_size) - size
  most_wilds = min(limits.max_size - size, wilds)
  if not (limits.min_naturals <= size <= limits.max_naturals and fewest_wilds <= most_wilds) {
    return none
  }

  Pick { naturals, fewest_wilds, most_wilds }
}

// Visits the subsets of a pool depth first. The current subset is all the state that this needs.
pub type Picks {
  limits: Limits,
  wilds: Int,
  is_run: Bool,
  pool: u64,
  first: fields.Index,
  picked: u64 = 0,
  size: Int = 0,
}

internal fn runs(book: Rulebook, suit: u64, wilds: Int) -> Picks {
  Picks(book.runs, wilds, fields.present(suit), is_run: true)
}

internal fn sets(book: Rulebook, column: u64, wilds: Int) -> Picks {
  pool = match book.set_suits {
    :different => fields.present(column)
    :mixed => column
    :same => column & (fields.unit(fields.lowest(column)) * fields.max_count)
  }

  Picks(book.sets, wilds, pool, is_run: false)
}

fn Picks.new(limits: Limits, wilds: Int, pool: u64, is_run: Bool) -> Picks {
  Picks { limits, wilds: min(wilds, limits.max_wilds), is_run, pool, first: fields.lowest(pool) }
}

pub Picks is Iterator {
  fn next(edit self) -> Pick? {
    while @advance() {
      length = @length(fields.highest(@picked), @size)
      if pick_of(@limits, @picked, @size, length, @wilds) is some(pick) { return pick }
    }

    none
  }
}

// Adds a card to the subset, or else swaps its last cards for a later one.
fn Picks.advance(edit self) -> Bool {
  if @size == 0 { return @add_lowest(@pool) }
  if @add_lowest(fields.from(@pool - @picked, fields.highest(@picked))) { return true }
  while @size > 1 {
    last = fields.highest(@picked)
    @picked -= fields.unit(last)
    @size -= 1
    if @add_lowest(fields.after(@pool, last)) { return true }
  }

  false
}

// If the lowest of the choices would make too long a group or leave too many gaps, so would the
// rest.
fn Picks.add_lowest(edit self, choices: u64) -> Bool {
  if choices == 0 or @size == @limits.max_naturals { return false }
  field = fields.lowest(choices)
  length = @length(field, @size + 1)
  if length > @limits.max_size or length - (@size + 1) > @wilds { return false }
  @picked += fields.unit(field)
  @size += 1
  true
}

// The size of a group that ends at this field, counting the gaps that a run has to fill.
fn Picks.length(self, last: fields.Index, naturals: Int) -> Int {
  if @is_run { last - @first + 1 } else { naturals }
}
