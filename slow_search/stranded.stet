// A quick lower bound on a hand's penalty, from the cards that no group could take.

part proofs/stranded

import ../cards { Cards, Rank, Suit, max_suits, wild_word }
import ../fields
import ../groups/picks { is_short_run }
import ../proofs/partitions { Partition, group_fits, is_floor }
import ../rules/limits { Limits }
import ../rules/rulebook { Rulebook }
import ../turn { Ending }

internal simd fn penalty(book: Rulebook, hand: Cards, ending: Ending) -> Int {
  claim if ending is :keep_all { is_floor(book, hand, result) }

  wilds = hand.wild_count()
  var held = [u64(0); max_suits]
  for suit in 0..max_suits { held[suit] = fields.present(hand.words[suit]) }
  in_sets = may_be_in_sets(book, hand, held, wilds)
  in_runs = may_be_in_runs(book, held, wilds)

  var total = 0, costliest = 0
  for suit in 0..book.suit_count {
    invariant every partition: Partition {
      if partition.is_for(book, hand) { total <= book.weight_before(partition.leftover, suit) }
    }

    stranded = held[suit] & ~(in_sets | in_runs[suit])
    spec var done = 0
    for rank in fields.indexes(stranded) {
      invariant _rest.word == stranded and _rest.done == done
      invariant every partition: Partition {
        if partition.is_for(book, hand) {
          total
            <= book.weight_before(partition.leftover, suit)
              + fields.weight_before(partition.leftover[suit], book.penalties[suit], _rest.done)
        }
      }

      prove every word: u64 {
        fields.weight_before(word, book.penalties[suit], done)
          <= fields.weight_before(word, book.penalties[suit], rank)
      }

      spec done = rank + 1
      proof is_unmarked(hand.words[suit], in_sets, in_runs[suit], rank)
      prove every partition: Partition {
        if partition.is_for(book, hand) { partition.grouped(suit, rank) == 0 }
      } by {
        is_left_over(partition, book, hand, suit, rank, in_sets, in_runs[suit])
      }

      total += fields.get(hand.words[suit], rank) * book.penalties[suit][rank]
      costliest = max(costliest, book.penalties[suit][rank])
    }
  }

  prove every partition: Partition {
    book.weight_before(partition.leftover, book.suit_count) <= partition.cost(book)
  }

  if ending is :discard_one { total - costliest } else { total }
}

// A mask for each suit.
type Masks = [u64; max_suits]

// A mask that has every rank in which the hand could make a set.
inline fn may_be_in_sets(book: Rulebook, hand: Cards, held: Masks, wilds: Int) -> u64 {
  proved require every suit in 0..max_suits { held[suit] == fields.present(hand.words[suit]) }
  claim marks_sets(book, hand, wilds, result)

  if book.sets.max_naturals == 0 { return 0 }
  var counts = held
  if book.set_suits is not :different {
    for suit in 0..max_suits { counts[suit] = hand.words[suit] }
  }

  sum = capped_total(counts)
  prove every rank in 0..21 {
    fields.get(sum, rank) == min(fields.sum(usable(book, hand, rank)), fields.max_count)
  } by {
    adds_column(counts, rank, usable(book, hand, rank))
  }

  fields.at_least(sum, min(book.sets.naturals_needed(wilds), fields.max_count))
}

inline fn capped_total(words: Masks) -> u64 {
  claim every rank in 0..21 {
    fields.get(result, rank) == min(column_total(words, rank), fields.max_count)
  }

  var halves = words
  for suit in 0..4 {
    halves[suit] = fields.capped_sum(words[suit], words[suit + 4])
  }

  fields.capped_sum(
    fields.capped_sum(halves[0], halves[2]),
    fields.capped_sum(halves[1], halves[3]),
  )
}

// The ranks that could be in a run. Each card of a run is in a window of the shortest run's length
// that has no more gaps than there are wild cards.
inline fn may_be_in_runs(book: Rulebook, held: Masks, wilds: Int) -> Masks {
  proved require every suit in 0..max_suits { fields.is_mask(held[suit]) }
  claim every suit in 0..max_suits { marks_runs(book.runs, held[suit], wilds, result[suit]) }

  var ranks = [u64(0); max_suits]
  if book.runs.max_naturals == 0 { return ranks }

  // A longer window would overflow its count, and a shorter one only lets more through.
  window = min(book.runs.min_size, fields.max_count)
  needed = window - min(wilds, book.runs.max_wilds)
  if needed <= 1 { return held }

  var starts = held
  for offset in 1..window {
    invariant every suit in 0..max_suits { counts_windows(held[suit], offset, starts[suit]) }

    spec before = starts
    for suit in 0..max_suits { starts[suit] +%= held[suit] >> (3 * offset) }
    prove every suit in 0..max_suits { counts_windows(held[suit], offset + 1, starts[suit]) } by {
      widens_windows(held[suit], offset, before[suit])
    }
  }

  spec counts = starts
  for suit in 0..max_suits { starts[suit] = fields.at_least(starts[suit], needed) }
  for offset in 0..window {
    invariant every suit in 0..max_suits { marks_windows(starts[suit], offset, ranks[suit]) }

    spec before = ranks
    for suit in 0..max_suits { ranks[suit] |= starts[suit] <<% (3 * offset) }
    prove every suit in 0..max_suits { marks_windows(starts[suit], offset + 1, ranks[suit]) } by {
      marks_one_more(starts[suit], offset, before[suit])
    }
  }

  prove every suit in 0..max_suits { marks_runs(book.runs, held[suit], wilds, ranks[suit]) } by {
    has_full_windows(book.runs, held[suit], wilds, window, counts[suit], ranks[suit])
  }

  ranks
}
