// A quick lower bound on a hand's penalty, from the cards that no group could take.
import ./cards { Cards, max_suits }
import ./cost { Ending }
import ./fields
import ./rules { Rulebook }

internal simd fn penalty(book: Rulebook, hand: Cards, ending: Ending) -> Int {
  wilds = hand.wild_count()
  var held = [u64(0); max_suits]
  for suit in 0..max_suits { held[suit] = fields.present(hand.words[suit]) }
  in_sets = may_be_in_sets(book, hand, held, wilds)
  in_runs = may_be_in_runs(book, held, wilds)

  var total = 0, costliest = 0
  for suit in 0..book.suit_count {
    for rank in fields.indexes(held[suit] & ~(in_sets | in_runs[suit])) {
      total += fields.get(hand.words[suit], rank) * book.penalties[suit][rank]
      costliest = max(costliest, book.penalties[suit][rank])
    }
  }

  if ending is :discard_one { total - costliest } else { total }
}

// A mask for each suit.
type Masks = [u64; max_suits]

// A mask that has every rank in which the hand could make a set.
inline fn may_be_in_sets(book: Rulebook, hand: Cards, held: Masks, wilds: Int) -> u64 {
  if book.sets.max_naturals == 0 { return 0 }
  var counts = held
  if book.set_suits is not :different {
    for suit in 0..max_suits { counts[suit] = hand.words[suit] }
  }

  for suit in 0..4 {
    counts[suit] = fields.capped_sum(counts[suit], counts[suit + 4])
  }

  sum = fields.capped_sum(
    fields.capped_sum(counts[0], counts[2]),
    fields.capped_sum(counts[1], counts[3]),
  )
  fields.at_least(sum, min(book.sets.naturals_needed(wilds), fields.max_count))
}

// The ranks that could be in a run. Each card of a run is in a window of the shortest run's length
// that has no more gaps than there are wild cards.
inline fn may_be_in_runs(book: Rulebook, held: Masks, wilds: Int) -> Masks {
  var ranks = [u64(0); max_suits]
  if book.runs.max_naturals == 0 { return ranks }

  // A longer window would overflow its count, and a shorter one only lets more through.
  window = min(book.runs.min_size, fields.max_count)
  needed = window - min(wilds, book.runs.max_wilds)
  if needed <= 1 { return held }

  var starts = held
  for offset in 1..window {
    for suit in 0..max_suits { starts[suit] +%= held[suit] >> (3 * offset) }
  }

  too_few = fields.ones * u64(needed - 1)
  for suit in 0..max_suits { starts[suit] = fields.greater(starts[suit], too_few) }
  for offset in 0..window {
    for suit in 0..max_suits { ranks[suit] |= starts[suit] <<% (3 * offset) }
  }

  ranks
}
