// Lists the ways to make a group around one card.
//
// A run is picked from a suit's word, which has a field for each rank. A set is picked from a
// *column*, which has a field for each suit. The group always has the word's lowest card.
import ./fields
import ./rules { Limits, Rulebook }

// The natural cards of a group, and how many wild cards can go with them.
pub data Pick { naturals: u64, fewest_wilds: Int, most_wilds: Int }

// Visits the runs that have the holding's card of this rank, wherever it is in them. It leaves out
// more of those that could be split in two than `runs` does.
internal inline fn each_run_through(
  limits: Limits,
  holding: u64,
  rank: fields.Index,
  held_wilds: Int,
  visit: fn(Pick),
) {
  wilds = min(held_wilds, limits.max_wilds)
  held = fields.present(holding)
  var firsts = held - fields.after(held, rank)
  while firsts != 0 {
    first = fields.highest(firsts)
    firsts -= fields.unit(first)

    // The window is every card that's held from the first rank to the last.
    var window = fields.from(held - fields.from(held, rank), first)
    var lasts = fields.from(held, rank)
    while lasts != 0 {
      last = fields.lowest(lasts)
      span = last - first + 1
      gaps = span - (window + fields.unit(last)).count_ones()
      if span > limits.max_span or gaps > wilds { break }
      window += fields.unit(last)
      lasts -= fields.unit(last)

      // A wild card can also take the place of a card that's held, to free it for another group.
      inner = window & ~(fields.unit(first) | fields.unit(rank) | fields.unit(last))
      each_small_subset(inner, wilds - gaps, freed => {
        if pick_of(limits, window - freed, (window - freed).count_ones(), span, wilds)
            is some(pick) {
          visit(pick)
        }
      })
    }

    if lasts == fields.from(held, rank) { break }
  }
}

inline fn each_small_subset(bits: u64, max_size: Int, visit: fn(u64)) {
  var subset: u64 = 0
  loop {
    visit(subset)

    // Counting up skips the larger subsets if a full one has its lowest bit added in place of 1.
    step = if subset.count_ones() < max_size { 1 } else { subset & (0 -% subset) }
    subset = ((subset | ~bits) +% step) & bits
    if subset == 0 { return }
  }
}

// Visits the sets that can be made from copies of one card. `naturals` is how many a set takes.
internal inline fn each_set_of_copies(
  limits: Limits,
  copies: Int,
  held_wilds: Int,
  visit: fn(Pick),
) {
  wilds = min(held_wilds, limits.max_wilds)
  for size in limits.naturals_needed(wilds)..=min(copies, limits.max_naturals) {
    if pick_of(limits, u64(size), size, size, wilds) is some(pick) { visit(pick) }
  }
}

// Whether the searches try a group of this many natural cards, which stretch over this length, and
// this many wild cards.
internal spec fn is_tried(limits: Limits, naturals: Int, length: Int, wilds: Int) -> Bool {
  limits.allows(naturals, wilds) and naturals <= limits.max_naturals and length <= naturals + wilds
}

// Returns none if this many natural cards, which stretch over this length, can't make a group.
inline fn pick_of(limits: Limits, naturals: u64, size: Int, length: Int, wilds: Int) -> Pick? {
  fewest_wilds = max(length, limits.min_size) - size
  most_wilds = min(limits.max_size - size, wilds)
  if not (limits.min_naturals <= size <= limits.max_naturals and fewest_wilds <= most_wilds) {
    return none
  }

  Pick { naturals, fewest_wilds, most_wilds }
}

// Visits the subsets of a pool depth first. The current subset is all the state that this needs.
pub type Picks {
  internal readonly limits: Limits,
  internal readonly wilds: Int,
  internal readonly is_run: Bool,
  internal readonly pool: u64,
  internal readonly first: fields.Index,
  picked: u64 = 0,
  size: Int = 0,
}
  claim @pool < 1 << 63 and @first == fields.lowest(@pool) and @wilds <= @limits.max_wilds
  claim if @is_run { fields.is_mask(@pool) }
  claim fields.is_part(@picked, @pool) and @size == fields.sum(@picked)
  claim if @size == 0 { @picked == 0 } else { fields.get(@picked, @first) > 0 }

// Whether these natural cards and this many wild cards are one of the groups that it visits.
internal spec fn Picks.has(self, naturals: u64, wilds: Int) -> Bool {
  fields.is_part(naturals, @pool)
    and fields.get(naturals, @first) > 0
    and wilds <= @wilds
    and is_tried(@limits, fields.sum(naturals), length_of(@is_run, naturals), wilds)
}

// The size of a group of these natural cards, counting the gaps that a run has to fill.
internal spec fn length_of(is_run: Bool, naturals: u64) -> Int {
  if is_run and 0 < naturals < 1 << 63 {
    fields.highest(naturals) - fields.lowest(naturals) + 1
  } else {
    fields.sum(naturals)
  }
}

// Whether it's for a suit's word or a column, and this many wild cards.
internal spec fn Picks.are_for(self, book: Rulebook, word: u64, wilds: Int) -> Bool {
  @limits == (if @is_run { book.runs } else { book.sets })
    and @wilds == min(wilds, @limits.max_wilds)
    and (every field in 0..21 {
      held = fields.get(word, field)
      fields.get(@pool, field)
        == if @is_run or book.set_suits is :different {
          min(held, 1)
        } else if book.set_suits is :mixed or field == @first {
          held
        } else {
          0
        }
    })
    and fields.get(word, @first) > 0
    and every field in 0..@first { fields.get(word, field) == 0 }
}

internal fn runs(book: Rulebook, suit: u64, wilds: Int) -> Picks {
  proved require suit < 1 << 63
  claim result.is_run and result.are_for(book, suit, wilds)

  Picks(book.runs, wilds, fields.present(suit), is_run: true)
}

internal fn sets(book: Rulebook, column: u64, wilds: Int) -> Picks {
  require 0 < column < 1 << 63
  claim not result.is_run and result.are_for(book, column, wilds)

  proof fields.masks_one(column, fields.lowest(column))
  pool = match book.set_suits {
    :different => fields.present(column)
    :mixed => column
    :same => column & (fields.unit(fields.lowest(column)) * fields.max_count)
  }

  Picks(book.sets, wilds, pool, is_run: false)
}

fn Picks.new(limits: Limits, wilds: Int, pool: u64, is_run: Bool) -> Picks {
  proved require pool < 1 << 63 and if is_run { fields.is_mask(pool) }

  Picks { limits, wilds: min(wilds, limits.max_wilds), is_run, pool, first: fields.lowest(pool) }
}

pub Picks is Iterator {
  fn next(edit self) -> Pick? {
    claim if result is some(pick) {
      pick.fewest_wilds >= 0
        and every wilds in pick.fewest_wilds..=pick.most_wilds { @has(pick.naturals, wilds) }
    }

    while @advance() {
      length = @length(fields.highest(@picked), @size)
      prove length == length_of(@is_run, @picked)
      proof fields.fits_its_span(@picked)
      if pick_of(@limits, @picked, @size, length, @wilds) is some(pick) { return pick }
    }

    none
  }
}

// Adds a card to the subset, or else swaps its last cards for a later one.
fn Picks.advance(edit self) -> Bool {
  if @size == 0 { return @add_lowest(@pool) }
  proof fields.subtracts(@pool, @picked)
  if @add_lowest(fields.from(@pool - @picked, fields.highest(@picked))) { return true }
  while @size > 1 {
    last = fields.highest(@picked)
    proof fields.takes_one(@picked, last)
    proof if last == @first { fields.sum_of_one(@picked, last, fields.per_word) }
    @picked -= fields.unit(last)
    @size -= 1
    if @add_lowest(fields.after(@pool, last)) { return true }
  }

  false
}

// If the lowest of the choices would make too long a group or leave too many gaps, so would the
// rest.
fn Picks.add_lowest(edit self, choices: u64) -> Bool {
  proved require choices < 1 << 63 and (@size > 0 or choices == @pool)
  proved require every field in 0..21 {
    fields.get(@picked, field) + fields.get(choices, field) <= fields.get(@pool, field)
  }

  claim result or (@picked == old @picked and @size == old @size)

  if choices == 0 or @size == @limits.max_naturals { return false }
  field = fields.lowest(choices)
  length = @length(field, @size + 1)
  if length > @limits.max_size or length - (@size + 1) > @wilds { return false }
  proof fields.adds_one(@picked, field)
  @picked += fields.unit(field)
  @size += 1
  true
}

// The size of a group that ends at this field, counting the gaps that a run has to fill.
fn Picks.length(self, last: fields.Index, naturals: Int) -> Int {
  if @is_run { last - @first + 1 } else { naturals }
}
