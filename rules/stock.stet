// Whether a deck has the cards for any group of a kind. If not, no search needs to look for one.
import ../cards { Cards, max_suits, wild_word }
import ../fields
import ../groups/picks { length_of, window_of }
import ./limits { Limits }
import ./rules { SetSuits }

internal spec fn lacks_runs(deck: Cards, limits: Limits) -> Bool {
  every suit in 0..max_suits {
    every ranks: u64 {
      every wilds in 0..=fields.sum(deck.words[wild_word]) {
        not is_run_in(deck.words[suit], limits, ranks, wilds)
      }
    }
  }
}

pub spec fn is_run_in(word: u64, limits: Limits, ranks: u64, wilds: Int) -> Bool {
  ranks != 0
    and fields.is_mask(ranks)
    and fields.is_part(ranks, word)
    and limits.allows(fields.sum(ranks), wilds)
    and length_of(true, ranks) <= fields.sum(ranks) + wilds
}

internal fn has_run(deck: Cards, limits: Limits) -> Bool {
  claim result or lacks_runs(deck, limits)

  for suit in 0..max_suits {
    if has_run_in(deck.words[suit], limits, deck.wild_count()) { return true }
  }

  false
}

// A run does best to have every natural card from its first to its last.
fn has_run_in(word: u64, limits: Limits, wilds: Int) -> Bool {
  claim every ranks: u64 {
    every used in 0..=wilds { result or not is_run_in(word, limits, ranks, used) }
  }

  for first in 0..fields.per_word {
    invariant every ranks: u64 {
      every used in 0..=wilds {
        if is_run_in(word, limits, ranks, used) { fields.lowest(ranks) >= first }
      }
    }

    for last in first..fields.per_word {
      invariant every ranks: u64 {
        every used in 0..=wilds {
          if is_run_in(word, limits, ranks, used) {
            fields.lowest(ranks) > first or fields.highest(ranks) >= last
          }
        }
      }

      window = window_of(fields.present(word), first, last)
      (naturals, size) = (fields.total(window), max(last - first + 1, limits.min_size))
      if size <= limits.max_size
          and naturals >= limits.min_naturals
          and size - naturals <= min(wilds, limits.max_wilds) {
        return true
      }

      prove every ranks: u64 {
        if fields.is_part(ranks, window) { fields.sum(ranks) <= naturals }
      }
    }
  }

  false
}

internal spec fn lacks_sets(deck: Cards, limits: Limits, suits: SetSuits) -> Bool {
  every rank in 0..21 {
    most_in_set(deck.column(rank), suits)
      < limits.naturals_needed(fields.sum(deck.words[wild_word]))
  }
}

internal fn has_set(deck: Cards, limits: Limits, suits: SetSuits) -> Bool {
  claim result or lacks_sets(deck, limits, suits)

  for rank in 0..fields.per_word {
    if most_in_set(deck.column(rank), suits) >= limits.naturals_needed(deck.wild_count()) {
      return true
    }
  }

  false
}

// The most natural cards that one set can take from a column.
pub fn most_in_set(column: u64, suits: SetSuits) -> Int {
  match suits {
    :mixed => fields.total(column)
    :different => fields.total(fields.present(column))
    :same => most_copies(column)
  }
}

fn most_copies(column: u64) -> Int {
  claim every suit in 0..max_suits { fields.get(column, suit) <= result }

  var most = 0
  for suit in 0..max_suits { most = max(most, fields.get(column, suit)) }
  most
}
