// A quick lower bound on a hand's penalty, from the cards that no group could take.
import ./cards { Cards }
import ./cost { Ending }
import ./fields
import ./rules { Rulebook }

internal fn penalty(book: Rulebook, hand: Cards, ending: Ending) -> Int {
  wilds = hand.wild_count()
  in_sets = may_be_in_sets(book, hand, wilds)
  var total = 0, costliest = 0
  for suit in 0..book.suit_count {
    holding = hand.words[suit]
    for rank in fields.indexes(holding & ~((in_sets | may_be_in_runs(book, holding, wilds)) * 7)) {
      total += fields.get(holding, rank) * book.penalties[suit][rank]
      costliest = max(costliest, book.penalties[suit][rank])
    }
  }

  if ending is :discard_one { total - costliest } else { total }
}

// A mask that has every rank in which the hand could make a set.
fn may_be_in_sets(book: Rulebook, hand: Cards, wilds: Int) -> u64 {
  if book.sets.max_naturals == 0 { return 0 }
  var counts: u64 = 0
  for word in hand.words[..book.suit_count] {
    counts = fields.capped_sum(
      counts,
      if book.set_suits is :different { fields.present(word) } else { word },
    )
  }

  fields.at_least(counts, min(book.sets.naturals_needed(wilds), fields.max_count))
}

// A mask that has every rank of a holding that could be in a run. Each card of a run is in a window
// of the shortest run's length that has no more gaps than there are wild cards.
fn may_be_in_runs(book: Rulebook, holding: u64, wilds: Int) -> u64 {
  if book.runs.max_naturals == 0 { return 0 }

  // A longer window would overflow its count, and a shorter one only lets more through.
  window = min(book.runs.min_size, fields.max_count)
  held = fields.present(holding)
  var counts: u64 = 0
  for offset in 0..window { counts += held >> (3 * offset) }

  starts = fields.at_least(counts, max(window - min(wilds, book.runs.max_wilds), 0))
  var ranks: u64 = 0
  for offset in 0..window { ranks |= starts <<% (3 * offset) }
  ranks & fields.ones
}
