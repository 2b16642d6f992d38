// The fast way to a hand's least penalty.

part proofs/penalties

import ../cards { Cards, Row, Suit, max_suits, wild_word }
import ../fields
import ../proofs/partitions { Partition, is_floor, wilds_before, wilds_grow }
import ../rules/rulebook { Rulebook, stays_in_deck }
import ../tables/cost { Cost }
import ../tables/suit_costs { max_wilds, suit_rules }
import ../tables/tables { Tables }
import ./combinations {
  Combinations, Reach, combination_of, has_each_partition, shows_partition, stays_for,
}
import ./lanes { ByWilds, Lanes, is_least_sum, joined, lane_count, least_of, total }
import ./pool { Leavings, Pool, keeping_only }
import ./spare_wilds { SpareWilds, spare_wilds }

// Returns none if the hand is too much for the tables or for this search.
internal inline fn least<T: Cost>(
  book: Rulebook,
  tables: Tables<T>,
  hand: Cards,
  reach: Reach,
) -> Int? {
  claim if result is some(least) and tables.are_for(book) and book.has(hand) {
    is_floor(book, hand, least)
  }

  wilds = hand.wild_count()
  penalty = match wilds {
    0 => search<T, 0>(book, tables, hand, reach, wilds)
    1 if T.is_narrow => search<T, 1>(book, tables, hand, reach, wilds)
    1..=2 => search<T, 2>(book, tables, hand, reach, wilds)
    3 if T.is_narrow => search<T, 3>(book, tables, hand, reach, wilds)
    _ if wilds <= max_wilds => search<T, max_wilds>(book, tables, hand, reach, wilds)
    else => T.top()
  }

  penalty.exact()
}

simd fn search<T: Cost, capacity>(
  book: Rulebook,
  tables: Tables<T>,
  hand: Cards,
  reach: Reach,
  wilds: Int,
) -> T {
  proved require wilds == fields.sum(hand.words[wild_word]) and wilds <= capacity <= max_wilds
  spec is_asked = tables.are_for(book) and book.has(hand)
  claim if is_asked and result != T.top() { is_floor(book, hand, result.penalty()) }

  var combinations = Combinations(), pool = Pool<T, capacity + 1, keeping_only>.new()
  if not combinations.start(book, tables.sets, hand, wilds, reach) { return T.top() }
  spare = spare_wilds<T, capacity>(tables, hand.words[wild_word])
  if not pool.fill(tables, hand, combinations.in_sets, wilds, reach) { return T.top() }

  spec in_sets = combinations.in_sets
  prove if is_asked {
    has_suits(tables, hand, pool, in_sets) and spare.are_for(book, hand.words[wild_word], capacity)
  }

  var least = T.top()
  loop {
    invariant if is_asked { combinations.are_for_penalty(book, tables.sets, hand) }
    invariant every partition: Partition {
      if is_asked and partition.is_for(book, hand) {
        wanted = combination_of(partition, tables.sets, hand)
        least.penalty() <= partition.cost(book)
          or combinations.has(wanted)
          or combinations.will_have(wanted)
      }
    }

    costs = costs_of_block<T, capacity>(
      book,
      combinations,
      pool,
      spare,
      proof_only(tables),
      proof_only(hand),
    )
    least = min(least, least_of(costs))
    prove every partition: Partition {
      if is_asked
          and partition.is_for(book, hand)
          and combinations.has(combination_of(partition, tables.sets, hand)) {
        least.penalty() <= partition.cost(book)
      }
    } by {
      shows_partition(combinations, book, tables.sets, hand, partition)
    }

    spec before = combinations
    proof if is_asked { has_each_partition(before, book, tables.sets, hand) }
    if not combinations.advance(book, tables.sets) { return least }
    proof if is_asked {
      stays_for(before, combinations, book, tables.sets, hand, wilds)
    }
  }
}

// The least penalty with each lane's sets.
inline fn costs_of_block<T: Cost, capacity>(
  book: Rulebook,
  combinations: Combinations,
  pool: Pool<T, capacity + 1, keeping_only>,
  spare: SpareWilds<T>,
  tables: ProofOnly<Tables<T>>,
  hand: ProofOnly<Cards>,
) -> Lanes<T> {
  spec is_asked = tables.are_for(book)
    and book.has(hand)
    and fields.sum(hand.words[wild_word]) <= capacity <= max_wilds
    and has_suits(tables, hand, pool, combinations.in_sets)
    and spare.are_for(book, hand.words[wild_word], capacity)
  claim every partition: Partition {
    every lane in 0..lane_count {
      if is_asked and is_shown(book, hand, combinations, partition, lane) {
        result[lane].penalty() <= partition.cost(book)
      }
    }
  }

  var costs = spare.costs<capacity + 1>(combinations.fewest_wilds, combinations.most_wilds)
  prove every partition: Partition {
    every lane in 0..lane_count {
      if is_asked and is_shown(book, hand, combinations, partition, lane) {
        reaches(book, costs, partition, lane, 1)
      }
    }
  } by {
    wilds_grow(partition.suits, 1, max_suits)
  }

  for suit in 1..book.suit_count {
    invariant every partition: Partition {
      every lane in 0..lane_count {
        if is_asked and is_shown(book, hand, combinations, partition, lane) {
          reaches(book, costs, partition, lane, suit)
        }
      }
    }

    in_suit = pool.suit_costs(combinations, suit, :keep_all)
    both = joined(costs, in_suit)
    prove every partition: Partition {
      every lane in 0..lane_count {
        if is_asked and is_shown(book, hand, combinations, partition, lane) {
          reaches(book, both, partition, lane, suit + 1)
        }
      }
    } by {
      looks_up_suit(book, tables, hand, combinations, pool, in_suit, partition, lane, suit)
      joins_suit(book, costs, in_suit, both, partition, lane, suit)
    }

    costs = both
  }

  first = pool.suit_costs(combinations, 0, :keep_all)
  totals = total(costs, first, capacity)
  prove every partition: Partition {
    every lane in 0..lane_count {
      if is_asked and is_shown(book, hand, combinations, partition, lane) {
        totals[lane].penalty() <= partition.cost(book)
      }
    }
  } by {
    looks_up_suit(book, tables, hand, combinations, pool, first, partition, lane, 0)
    has_no_more_suits(book, hand, partition, max_suits)
    joins_first_suit(book, costs, first, totals[lane], partition, lane)
  }

  totals
}
