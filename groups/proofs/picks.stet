// Why the lists of groups leave none out.
part of picks

// The runs through a card.

spec fn RunsThrough.can_reach(self, naturals: u64) -> Bool {
  fields.is_part(naturals, @held)
    and fields.get(naturals, @rank) > 0
    and length_of(true, naturals) <= @limits.max_span
    and length_of(true, naturals) - fields.sum(naturals) <= @wilds
}

spec fn RunsThrough.is_in_window(self, naturals: u64) -> Bool {
  0 < naturals < 1 << 63 and fields.lowest(naturals) == @first and fields.highest(naturals) == @last
}

spec fn RunsThrough.is_ahead(self, naturals: u64) -> Bool {
  @can_reach(naturals)
    and (@window == 0
      or fields.lowest(naturals) < @first
      or (fields.lowest(naturals) == @first and fields.highest(naturals) > @last)
      or (@is_in_window(naturals) and naturals < @window - @freed))
}

// Whether it's the current run, or is still to come.
spec fn RunsThrough.has_reached(self, naturals: u64) -> Bool {
  (@is_in_window(naturals) and naturals == @window - @freed) or @is_ahead(naturals)
}

// A run has at least the gaps of any window inside it.
proof fn has_window(runs: RunsThrough, naturals: u64, first: fields.Index, last: fields.Index) {
  require runs.can_reach(naturals), first <= runs.rank <= last
  require fields.lowest(naturals) <= first and last <= fields.highest(naturals)
  claim last - first + 1 - fields.sum(window_of(runs.held, first, last)) <= runs.wilds
  claim window_of(runs.held, first, last) != 0

  window = window_of(runs.held, first, last)
  fields.fits_its_span(naturals)
  fields.sum_grows(naturals, fields.lowest(naturals), first)
  fields.sum_grows(naturals, last + 1, fields.highest(naturals) + 1)
  fields.part_is_smaller(naturals, window, first, last + 1)
  fields.sum_grows(window, last + 1, fields.per_word)
}

// What a run leaves of its window is one of the subsets that are counted through.
proof fn frees_inner_cards(runs: RunsThrough, naturals: u64) {
  require runs.window != 0, runs.can_reach(naturals), runs.is_in_window(naturals)
  claim naturals <= runs.window and fields.is_mask(runs.inner)
  claim ((runs.window - naturals) & ~runs.inner) == 0
  claim (runs.window - naturals).count_ones() <= runs.max_freed

  fields.subtracts(runs.window, naturals)
  fields.counts_ones(runs.window - naturals)
  prove fields.is_mask(runs.window) and fields.is_part(naturals, runs.window)
  leaves_inner_bits(runs.window, naturals, runs.first, runs.rank, runs.last)
}

proof fn leaves_inner_bits(
  window: u64,
  naturals: u64,
  a: fields.Index,
  b: fields.Index,
  c: fields.Index,
) {
  require fields.is_mask(window), fields.is_part(naturals, window), naturals <= window
  require fields.get(naturals, a) > 0, fields.get(naturals, b) > 0, fields.get(naturals, c) > 0

  spec inner = window & ~(fields.unit(a) | fields.unit(b) | fields.unit(c))
  claim fields.is_mask(inner) by bits
  claim ((window - naturals) & ~inner) == 0 by bits
}

proof fn skips_only_supersets(subset: u64, bits: u64, later: u64) {
  require fields.is_mask(bits), (subset & ~bits) == 0, (later & ~bits) == 0, later > subset

  spec skipped_to = ((subset | ~bits) +% (subset & (0 -% subset))) & bits
  claim subset < ((subset | ~bits) +% 1) & bits <= later by bits
  claim subset < skipped_to <= later or later.count_ones() > subset.count_ones()

  prove subset < skipped_to <= later or (subset & ~later) == 0 by bits
}

// The subsets of a pool, depth first.

spec fn Picks.can_reach(self, naturals: u64) -> Bool {
  length = length_of(@is_run, naturals)
  fields.is_part(naturals, @pool)
    and fields.get(naturals, @first) > 0
    and fields.sum(naturals) <= @limits.max_naturals
    and length <= @limits.max_size
    and length - fields.sum(naturals) <= @wilds
}

// Whether it's what has been picked, and some more cards from this field on.
spec fn extends(naturals: u64, picked: u64, from: Int) -> Bool {
  naturals != picked and every field in 0..21 {
    (ours, theirs) = (fields.get(naturals, field), fields.get(picked, field))
    if field < from { ours == theirs } else { ours >= theirs }
  }
}

// Whether it starts like what has been picked, and then has a later card in place of one of those.
spec fn passes(naturals: u64, picked: u64) -> Bool {
  any field in 0..21 {
    fields.get(naturals, field) < fields.get(picked, field)
      and fields.after(naturals, field) != 0
      and every earlier in 0..field { fields.get(naturals, earlier) == fields.get(picked, earlier) }
  }
}

spec fn Picks.is_ahead(self, naturals: u64) -> Bool {
  @can_reach(naturals)
    and (@picked == 0
      or extends(naturals, @picked, fields.highest(@picked))
      or passes(naturals, @picked))
}

proof fn steps_back(naturals: u64, picked: u64) {
  require 0 < picked < 1 << 63, naturals < 1 << 63, passes(naturals, picked)

  spec last = fields.highest(picked)
  claim fields.unit(last) <= picked
    and (passes(naturals, picked - fields.unit(last))
      or extends(naturals, picked - fields.unit(last), last + 1))

  fields.takes_one(picked, last)
  prove if fields.after(naturals, last) != 0 {
    fields.get(naturals, fields.lowest(fields.after(naturals, last))) > 0
  }
}

// If a group goes on from what's been picked, the lowest of the choices isn't too far to try.
proof fn steps_on(picks: Picks, naturals: u64, choices: u64, from: Int) {
  require picks.can_reach(naturals),
    picks.are_choices(choices, from),
    extends(naturals, picks.picked, from)
  claim choices != 0 and picks.size < picks.limits.max_naturals

  spec field = fields.lowest(choices)
  claim picks.length(field, picks.size + 1)
    <= min(picks.limits.max_size, picks.size + 1 + picks.wilds)
  claim naturals == picks.picked + fields.unit(field)
    or extends(naturals, picks.picked + fields.unit(field), field)
    or passes(naturals, picks.picked + fields.unit(field))

  fields.subtracts(naturals, picks.picked)
  more = naturals - picks.picked
  fields.sum_is_zero(more)
  next = fields.lowest(more)
  prove fields.get(choices, next) > 0
  prove field <= next <= fields.highest(naturals) and fields.lowest(naturals) == picks.first
  fields.fits_its_span(naturals)
  fields.sum_grows(naturals, field, fields.highest(naturals) + 1)
  fields.part_is_smaller(naturals, picks.picked, 0, field)
  fields.sum_grows(picks.picked, field, fields.per_word)
  fields.adds_one(picks.picked, field)
  if field < next { prove fields.get(fields.after(naturals, field), next) > 0 }
}

// Whether the choices are the unpicked cards from this field on, and nothing after it is picked.
spec fn Picks.are_choices(self, choices: u64, from: Int) -> Bool {
  choices < 1 << 63 and (@size > 0 or from == 0) and every field in 0..21 {
    picked = fields.get(@picked, field)
    fields.get(choices, field) == (if field < from { 0 } else { fields.get(@pool, field) - picked })
      and (field <= from or picked == 0)
  }
}
