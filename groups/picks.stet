// Lists the ways to make a group around one card.
//
// A run is picked from a suit's word, which has a field for each rank. A set is picked from a
// *column*, which has a field for each suit. The group always has the word's lowest card.

part proofs/picks

import ../fields
import ../rules/limits { Limits }
import ../rules/rulebook { Rulebook }

// The natural cards of a group, and how many wild cards can go with them.
pub data Pick { naturals: u64, fewest_wilds: Int, most_wilds: Int }

pub spec fn Pick.has(self, naturals: u64, wilds: Int) -> Bool {
  @naturals == naturals and @fewest_wilds <= wilds <= @most_wilds
}

// Visits the runs that have the holding's card of this rank, wherever it is in them. It leaves out
// more of those that could be split in two than `runs` does.
pub inline fn runs_through(
  limits: Limits,
  holding: u64,
  rank: fields.Index,
  held_wilds: Int,
) -> RunsThrough {
  claim every naturals: u64 {
    every wilds: Size {
      if is_short_run(limits, naturals, wilds)
          and fields.is_part(naturals, holding)
          and fields.get(naturals, rank) > 0
          and wilds <= held_wilds {
        result.will_visit(naturals, wilds)
      }
    }
  }

  wilds = min(held_wilds, limits.max_wilds)
  RunsThrough { limits, wilds, held: fields.present(holding), rank, first: rank, last: rank }
}

// Whether it's a run that `runs_through` doesn't leave out.
pub spec fn is_short_run(limits: Limits, naturals: u64, wilds: Int) -> Bool {
  naturals != 0
    and fields.is_mask(naturals)
    and is_tried(limits, fields.sum(naturals), length_of(true, naturals), wilds)
    and length_of(true, naturals) <= limits.max_span
}

// The first rank goes down from the card's, and for each of those the last rank goes up from it.
pub type RunsThrough {
  limits: Limits,
  wilds: Int,
  held: u64,
  rank: fields.Index,
  first: fields.Index,
  last: fields.Index,
  // Every card that's held from the first rank to the last. It's 0 before the first visit.
  window: u64 = 0,
  // A wild card can also take the place of a card that's held, to free it for another group. This
  // counts up through the small subsets of the inner cards.
  freed: u64 = 0,
  inner: u64 = 0,
  max_freed: Int = 0,
}
  claim fields.is_mask(@held) and @first <= @rank <= @last and @wilds <= @limits.max_wilds
  claim (@freed & ~@inner) == 0
  claim @window == 0
    or (@window == window_of(@held, @first, @last)
      and @inner == @window & ~(fields.unit(@first) | fields.unit(@rank) | fields.unit(@last))
      and @max_freed == @wilds - (@last - @first + 1 - fields.sum(@window)))

pub spec fn RunsThrough.will_visit(self, naturals: u64, wilds: Int) -> Bool {
  is_short_run(@limits, naturals, wilds) and wilds <= @wilds and @is_ahead(naturals)
}

pub RunsThrough is Iterator {
  inline fn next(edit self) -> Pick? {
    claim every naturals: u64 {
      every wilds: Size {
        if (old self).will_visit(naturals, wilds) {
          result is some(pick) and (pick.has(naturals, wilds) or @will_visit(naturals, wilds))
        }
      }
    }

    while @advance() {
      invariant every naturals: u64 {
        every wilds: Size {
          if (old self).will_visit(naturals, wilds) { @will_visit(naturals, wilds) }
        }
      }

      naturals = @window - @freed
      proof fields.counts_ones(naturals)
      if pick_of(@limits, naturals, naturals.count_ones(), @last - @first + 1, @wilds)
          is some(pick) {
        return pick
      }
    }

    none
  }
}

inline fn RunsThrough.advance(edit self) -> Bool {
  claim every naturals: u64 {
    if (old self).is_ahead(naturals) { result and @has_reached(naturals) }
  }

  if @window == 0 { return @move_to(@rank, @rank) }
  spec before = self
  @freed = next_small_subset(@freed, @inner, @max_freed)
  prove every naturals: u64 {
    if before.is_ahead(naturals) and before.is_in_window(naturals) {
      @freed != 0 and @has_reached(naturals)
    }
  } by {
    frees_inner_cards(before, naturals)
  }

  if @freed != 0 { return true }

  // If a window is too long or has too many gaps, so does any that's around it.
  above = fields.after(@held, @last)
  if above != 0 and @move_to(@first, fields.lowest(above)) { return true }
  proof fields.splits_at(@held, @first)
  below = @held - fields.from(@held, @first)
  below != 0 and @move_to(fields.highest(below), @rank)
}

// Returns false, and changes nothing, if no run can have all of these ranks.
inline fn RunsThrough.move_to(edit self, first: fields.Index, last: fields.Index) -> Bool {
  proved require first <= @rank <= last
  claim if result {
    @first == first and @last == last and @freed == 0 and @window == window_of(@held, first, last)
  } else {
    identical(self, old self)
  }

  claim every naturals: u64 {
    if @can_reach(naturals)
        and fields.lowest(naturals) <= first
        and last <= fields.highest(naturals) {
      result and @window != 0
    }
  } by {
    has_window(self, naturals, first, last)
  }

  claim every naturals: u64 {
    if result and @can_reach(naturals) and @is_in_window(naturals) { naturals <= @window }
  } by {
    fields.subtracts(@window, naturals)
  }

  window = window_of(@held, first, last)
  proof fields.counts_ones(window)
  span = last - first + 1
  gaps = span - window.count_ones()
  if span > @limits.max_span or gaps > @wilds { return false }
  (@first, @last, @window, @freed, @max_freed) = (first, last, window, 0, @wilds - gaps)
  @inner = window & ~(fields.unit(first) | fields.unit(@rank) | fields.unit(last))
  true
}

pub inline fn window_of(held: u64, first: fields.Index, last: fields.Index) -> u64 {
  claim result <= held by bits
  claim every rank in 0..21 {
    fields.get(result, rank) == if first <= rank <= last { fields.get(held, rank) } else { 0 }
  } by bits

  fields.from(held, first) & ~fields.after(held, last)
}

// Returns 0 after the last subset that has up to max_size of the bits.
inline fn next_small_subset(subset: u64, bits: u64, max_size: Int) -> u64 {
  claim (result & ~bits) == 0
  claim every later: u64 {
    if fields.is_mask(bits)
        and (subset & ~bits) == 0
        and (later & ~bits) == 0
        and later > subset
        and later.count_ones() <= max_size {
      subset < result <= later
    }
  } by {
    skips_only_supersets(subset, bits, later)
  }

  // Counting up skips the larger subsets if a full one has its lowest bit added in place of 1.
  step = if subset.count_ones() < max_size { 1 } else { subset & (0 -% subset) }
  ((subset | ~bits) +% step) & bits
}

// Whether the searches try a group of this many natural cards, which stretch over this length, and
// this many wild cards.
pub spec fn is_tried(limits: Limits, naturals: Int, length: Int, wilds: Int) -> Bool {
  limits.allows(naturals, wilds) and naturals <= limits.max_naturals and length <= naturals + wilds
}

// Returns none if this many natural cards, which stretch over this length, can't make a group.
pub inline fn pick_of(limits: Limits, naturals: u64, size: Int, length: Int, wilds: Int) -> Pick? {
  fewest_wilds = max(length, limits.min_size) - size
  most_wilds = min(limits.max_size - size, wilds)
  if not (limits.min_naturals <= size <= limits.max_naturals and fewest_wilds <= most_wilds) {
    return none
  }

  Pick { naturals, fewest_wilds, most_wilds }
}

// Visits the subsets of a pool depth first. The current subset is all the state that this needs.
pub type Picks {
  internal readonly limits: Limits,
  pub readonly wilds: Int,
  pub readonly is_run: Bool,
  pub readonly pool: u64,
  pub readonly first: fields.Index,
  picked: u64 = 0,
  size: Int = 0,
}
  claim @pool < 1 << 63 and @first == fields.lowest(@pool) and @wilds <= @limits.max_wilds
  claim if @is_run { fields.is_mask(@pool) }
  claim fields.is_part(@picked, @pool) and @size == fields.sum(@picked)
  claim if @size == 0 { @picked == 0 } else { fields.get(@picked, @first) > 0 }

// Whether these natural cards and this many wild cards are one of the groups that it visits.
pub spec fn Picks.has(self, naturals: u64, wilds: Int) -> Bool {
  fields.is_part(naturals, @pool)
    and fields.get(naturals, @first) > 0
    and wilds <= @wilds
    and is_tried(@limits, fields.sum(naturals), length_of(@is_run, naturals), wilds)
}

pub spec fn Picks.will_visit(self, naturals: u64, wilds: Int) -> Bool {
  @has(naturals, wilds) and @is_ahead(naturals)
}

// Whether all of its groups are still to come.
pub spec fn Picks.is_new(self) -> Bool { @picked == 0 }

// The size of a group of these natural cards, counting the gaps that a run has to fill.
pub spec fn length_of(is_run: Bool, naturals: u64) -> Int {
  if is_run and 0 < naturals < 1 << 63 {
    fields.highest(naturals) - fields.lowest(naturals) + 1
  } else {
    fields.sum(naturals)
  }
}

// Whether it's for a suit's word or a column, and this many wild cards.
pub spec fn Picks.are_for(self, book: Rulebook, word: u64, wilds: Int) -> Bool {
  @limits == (if @is_run { book.runs } else { book.sets })
    and @wilds == min(wilds, @limits.max_wilds)
    and (every field in 0..21 {
      held = fields.get(word, field)
      fields.get(@pool, field)
        == if @is_run or book.set_suits is :different {
          min(held, 1)
        } else if book.set_suits is :mixed or field == @first {
          held
        } else {
          0
        }
    })
    and fields.get(word, @first) > 0
    and every field in 0..@first { fields.get(word, field) == 0 }
}

pub fn runs(book: Rulebook, suit: u64, wilds: Int) -> Picks {
  proved require suit < 1 << 63
  claim result.is_run and result.are_for(book, suit, wilds) and result.is_new()

  Picks(book.runs, wilds, fields.present(suit), is_run: true)
}

pub fn sets(book: Rulebook, column: u64, wilds: Int) -> Picks {
  require 0 < column < 1 << 63
  claim not result.is_run and result.are_for(book, column, wilds) and result.is_new()

  proof fields.masks_one(column, fields.lowest(column))
  pool = match book.set_suits {
    :different => fields.present(column)
    :mixed => column
    :same => column & (fields.unit(fields.lowest(column)) * fields.max_count)
  }

  Picks(book.sets, wilds, pool, is_run: false)
}

fn Picks.new(limits: Limits, wilds: Int, pool: u64, is_run: Bool) -> Picks {
  proved require pool < 1 << 63 and if is_run { fields.is_mask(pool) }

  Picks { limits, wilds: min(wilds, limits.max_wilds), is_run, pool, first: fields.lowest(pool) }
}

pub Picks is Iterator {
  fn next(edit self) -> Pick? {
    claim if result is some(pick) {
      pick.fewest_wilds >= 0
        and every wilds in pick.fewest_wilds..=pick.most_wilds { @has(pick.naturals, wilds) }
    }

    claim every naturals: u64 {
      every wilds: Size {
        if (old self).will_visit(naturals, wilds) {
          result is some(pick) and (pick.has(naturals, wilds) or @will_visit(naturals, wilds))
        }
      }
    }

    while @advance() {
      invariant every naturals: u64 {
        every wilds: Size {
          if (old self).will_visit(naturals, wilds) { @will_visit(naturals, wilds) }
        }
      }

      length = @length(fields.highest(@picked), @size)
      prove length == length_of(@is_run, @picked)
      proof fields.fits_its_span(@picked)
      if pick_of(@limits, @picked, @size, length, @wilds) is some(pick) { return pick }
    }

    none
  }
}

// Adds a card to the subset, or else swaps its last cards for a later one.
fn Picks.advance(edit self) -> Bool {
  claim if result { @picked != 0 }
  claim every naturals: u64 {
    if (old self).is_ahead(naturals) { result and (naturals == @picked or @is_ahead(naturals)) }
  }

  if @size == 0 { return @add_lowest(@pool, proof_only(0)) }
  proof fields.subtracts(@pool, @picked)
  highest = fields.highest(@picked)
  if @add_lowest(fields.from(@pool - @picked, highest), proof_only(highest)) { return true }
  while @size > 1 {
    invariant @size >= 1
    invariant every naturals: u64 {
      if (old self).is_ahead(naturals) { passes(naturals, @picked) }
    }

    last = fields.highest(@picked)
    proof fields.takes_one(@picked, last)
    proof if last == @first { fields.sum_of_one(@picked, last, fields.per_word) }
    prove every naturals: u64 {
      if (old self).is_ahead(naturals) {
        passes(naturals, @picked - fields.unit(last))
          or extends(naturals, @picked - fields.unit(last), last + 1)
      }
    } by {
      steps_back(naturals, @picked)
    }

    @picked -= fields.unit(last)
    @size -= 1
    if @add_lowest(fields.after(@pool, last), proof_only(last + 1)) { return true }
  }

  proof fields.takes_one(@picked, @first)
  proof fields.sum_is_zero(@picked - fields.unit(@first))
  false
}

// If the lowest of the choices would make too long a group or leave too many gaps, so would the
// rest.
fn Picks.add_lowest(edit self, choices: u64, from: ProofOnly<Int>) -> Bool {
  proved require @are_choices(choices, from)
  claim if result { @picked != 0 } else { @picked == old @picked and @size == old @size }
  claim every naturals: u64 {
    if @can_reach(naturals)
        and (extends(naturals, old @picked, from) or (result and passes(naturals, old @picked))) {
      result and (naturals == @picked or @is_ahead(naturals))
    }
  } by {
    if extends(naturals, old @picked, from) { steps_on(old self, naturals, choices, from) }
  }

  if choices == 0 or @size == @limits.max_naturals { return false }
  field = fields.lowest(choices)
  length = @length(field, @size + 1)
  if length > @limits.max_size or length - (@size + 1) > @wilds { return false }
  proof fields.adds_one(@picked, field)
  @picked += fields.unit(field)
  @size += 1
  prove fields.highest(@picked) == field
  true
}

// The size of a group that ends at this field, counting the gaps that a run has to fill.
fn Picks.length(self, last: fields.Index, naturals: Int) -> Int {
  if @is_run { last - @first + 1 } else { naturals }
}
