// Finds the least penalty of any hand. Most go straight to the fast searches. One that they decline
// is taken apart from its lowest card, by branch and bound, until what's left is small enough.
import ./cards { Cards, wild_word }
import ./combinations { Reach, whole_hand }
import ./cost { Ending }
import ./fast { FastTables }
import ./groups { costliest_wilds, melds }
import ./rules { Rulebook }
import ./stranded

// More than any hand can cost.
const unreachable = 1 << 27

// What's known of a hand that was searched: its penalty, or only that it's at least this much.
type Known { penalty: Int, is_exact: Bool }

// The memo only saves time, so it's emptied at this size, which is some 100 MB.
const max_memo_size = 1 << 20

// The scratch space of one question about a hand.
internal type Search {
  pub readonly book: read Rulebook,
  fast: read FastTables,
  memo: Map<(Cards, Ending), Known>,
}

internal fn Search.new(book: Rulebook, fast: FastTables) -> Search {
  Search { book, fast, memo: Map() }
}

// Returns the least penalty if that's below the limit. Otherwise returns a number that's at least
// the limit, and no more than the least penalty.
internal fn Search.least(edit self, hand: Cards, ending: Ending, limit: Int = unreachable) -> Int {
  proved require @book.has(hand)

  @branch(hand, ending, limit, whole_hand)
}

// This search can prune, so once it has begun it only hands over what's quick.
const rest_of_hand = Reach { max_combinations: 32, max_cards_beyond_table: 0 }

fn Search.branch(
  edit self,
  hand: Cards,
  ending: Ending,
  limit: Int,
  reach: Reach = rest_of_hand,
) -> Int {
  proved require @book.has(hand)

  if limit <= 0 { return 0 }
  (suit, rank) = hand.lowest_natural() else return penalty_of_wilds(@book, hand, ending)
  var floor = stranded.penalty(@book, hand, ending)
  if floor >= limit { return floor }
  if not @memo.is_empty() and @memo.get((hand, ending)) is some(known) {
    if known.is_exact or known.penalty >= limit { return known.penalty }
    floor = max(floor, known.penalty)
  } else if @fast.least(@book, hand, ending, reach) is some(penalty) {
    return penalty
  }

  var best = unreachable
  book = @book

  for (_, rest) in melds(book, hand, suit, rank) {
    // allow(may-not-terminate): Each level has at least one card fewer.
    best = min(best, @branch(rest, ending, min(best, limit)))
    if best <= floor { break }
  }

  others = hand.without(:natural(suit, rank))
  if best > floor and ending is :discard_one {
    best = min(best, @branch(others, :keep_all, min(best, limit)))
  }

  if best > floor {
    cost = book.penalty(:natural(suit, rank))
    best = min(best, cost + @branch(others, ending, min(best, limit) - cost))
  }

  if @memo.size == max_memo_size { @memo.clear() }
  @memo[(hand, ending)] = Known { penalty: best, is_exact: best < limit }
  best
}

// The penalty of a hand that has only wild cards.
fn penalty_of_wilds(book: Rulebook, hand: Cards, ending: Ending) -> Int {
  proved require book.has(hand)

  if ending is :discard_one and hand.wild_count() == 0 { return unreachable }
  discarded = costliest_wilds(book, hand, Int(ending is :discard_one))
  book.word_penalty(wild_word, hand.words[wild_word] - discarded)
}
