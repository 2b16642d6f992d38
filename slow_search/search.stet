// Finds the least penalty of any hand. Most go straight to the fast searches. One that they decline
// is taken apart a card at a time, by branch and bound, until what's left is small enough.
import ../card_order { CardOrder }
import ../cards { Cards, Rank, Suit, max_suits, wild_word }
import ../fast_search/combinations { Reach, whole_hand }
import ../fast_search/fast_tables { FastTables }
import ../fields
import ../groups/melds_with_card { costliest_wilds, melds }
import ../proofs/partitions {
  Partition, group_fits, is_floor, leaves_all_wilds, leaves_card, makes_group,
}
import ../rules/rulebook { Rulebook }
import ../turn { Ending }
import ./appraiser { Appraiser }
import ./stranded

// More than any hand can cost.
const unreachable = 1 << 27

// What's known of a hand that was searched: its penalty, or only that it's at least this much.
type Known { penalty: Int, is_exact: Bool }

// The memo only saves time, so it's emptied at this size, which is some 100 MB.
const max_memo_size = 1 << 20

// The scratch space of one question about a hand.
pub type Search {
  pub readonly book: read Rulebook,
  fast: read FastTables,
  memo: Map<(Cards, Ending), Known>,
  appraiser: Appraiser,
}
  claim @fast.are_for(@book) and identical(@appraiser.book, @book)
  claim every key, known in @memo {
    key.1 is :discard_one or is_floor(@book, key.0, known.penalty)
  }

pub fn Search.new(book: Rulebook, fast: FastTables) -> Search {
  proved require fast.are_for(book)

  Search { book, fast, memo: Map(), appraiser: Appraiser(book) }
}

// Returns the least penalty if that's below the limit. Otherwise returns a number that's at least
// the limit, and no more than the least penalty.
pub fn Search.least(edit self, hand: Cards, ending: Ending, limit: Int = unreachable) -> Int {
  proved require @book.has(hand)
  claim if ending is :keep_all { is_floor(@book, hand, result) }

  @branch(hand, ending, limit, whole_hand)
}

// This search can prune, so once it has begun it only hands over what's quick.
const rest_of_hand = Reach { max_combinations: 32, max_cards_beyond_table: 0 }

fn Search.branch(
  edit self,
  hand: Cards,
  ending: Ending,
  limit: Int,
  reach: Reach = rest_of_hand,
) -> Int {
  proved require @book.has(hand)
  claim if ending is :keep_all { is_floor(@book, hand, result) }

  if limit <= 0 { return 0 }
  order = CardOrder(@book.has_sets_across_suits())
  (suit, rank) = order.first(hand) else return penalty_of_wilds(@book, hand, ending)
  var floor = stranded.penalty(@book, hand, ending)
  if floor >= limit { return floor }
  if not @memo.is_empty() and @memo.get((hand, ending)) is some(known) {
    if known.is_exact or known.penalty >= limit { return known.penalty }
    floor = max(floor, known.penalty)
  } else if @fast.least(@book, hand, ending, reach) is some(penalty) {
    return penalty
  }

  if @appraiser.step(hand, ending) is some(worth) { floor = max(floor, worth) }
  if floor >= limit { return floor }

  @appraiser.enter(hand, ending)
  var best = @least_with_group(hand, suit, rank, ending, limit, floor)
  others = hand.without(:natural(suit, rank))
  if best > floor and ending is :discard_one {
    best = min(best, @branch(others, :keep_all, min(best, limit)))
  }

  if best > floor {
    cost = @book.penalty(:natural(suit, rank))
    of_others = @branch(others, ending, min(best, limit) - cost)
    best = min(best, cost + of_others)
    prove every partition: Partition {
      if ending is :keep_all
          and partition.is_for(@book, hand)
          and partition.grouped(suit, rank) == 0 {
        best <= partition.cost(@book)
      }
    } by {
      leaves_card(partition, @book, hand, others, suit, rank, of_others)
    }
  }

  prove if ending is :keep_all { is_floor(@book, hand, best) }
  @appraiser.leave()
  if @memo.size == max_memo_size { @memo.clear() }
  @memo[(hand, ending)] = Known { penalty: best, is_exact: best < limit }
  best
}

// The least penalty if this card is in a group. It stops if it gets down to the floor.
fn Search.least_with_group(
  edit self,
  hand: Cards,
  suit: Suit,
  rank: Rank,
  ending: Ending,
  limit: Int,
  floor: Int,
) -> Int {
  proved require @book.has(hand) and hand.starts_with(suit, rank)
  claim every partition: Partition {
    if ending is :keep_all and partition.is_for(@book, hand) and partition.grouped(suit, rank) > 0 {
      result <= max(floor, partition.cost(@book))
    }
  }

  book = @book
  prove every partition: Partition {
    if partition.is_for(book, hand) and partition.grouped(suit, rank) > 0 {
      partition.group_with(book, suit, rank).fits(book, hand, suit, rank)
    }
  } by {
    group_fits(partition, book, hand, suit, rank)
  }

  var best = unreachable
  for (meld, rest) in melds(book, hand, suit, rank) {
    invariant every partition: Partition {
      if ending is :keep_all
          and partition.is_for(book, hand)
          and partition.grouped(suit, rank) > 0 {
        best <= partition.cost(book) or _rest.will_visit(partition.group_with(book, suit, rank))
      }
    }

    // allow(may-not-terminate): Each level has at least one card fewer.
    of_rest = @branch(rest, ending, min(best, limit))
    prove every partition: Partition {
      if ending is :keep_all
          and partition.is_for(book, hand)
          and partition.grouped(suit, rank) > 0
          and meld.has_outline(partition.group_with(book, suit, rank), suit, rank) {
        of_rest <= partition.cost(book)
      }
    } by {
      makes_group(partition, book, hand, suit, rank, meld, rest, of_rest)
    }

    best = min(best, of_rest)
    if best <= floor { break }
  }

  best
}

// The penalty of a hand that has only wild cards.
fn penalty_of_wilds(book: Rulebook, hand: Cards, ending: Ending) -> Int {
  proved require book.has(hand) and every suit in 0..max_suits { hand.words[suit] == 0 }
  claim if ending is :keep_all { is_floor(book, hand, result) } by { leaves_all_wilds(book, hand) }

  if ending is :discard_one and hand.wild_count() == 0 { return unreachable }
  discarded = costliest_wilds(book, hand, Int(ending is :discard_one))
  proof fields.sum_is_zero(discarded)
  book.word_penalty(wild_word, hand.words[wild_word] - discarded)
}
