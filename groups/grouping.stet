// Recovers the groups behind a hand's least penalty.
import ../cards { Card, Cards, Rank, Suit }
import ../proofs/partitions { floor_cannot_be_beaten }
import ../rules/rulebook { Rulebook }
import ../rules/rules
import ../slow_search/search { Search }
import ../terms { are_fully_joined, cannot_be_beaten, copies_in, cost, have_no_room, is_allowed }
import ./group { Group, lay_out }
import ./joining { are_dealt, join_pieces, stay_apart }
import ./leftovers { add_leftovers, stay_full }
import ./meld { Meld, copies_among }
import ./melds_with_card { melds }

pub data Grouping { groups: List<Group>, leftover: Cards, penalty: Int }

pub fn best(edit search: Search, hand: Cards) -> Grouping {
  proved require search.book.has(hand)
  claim every group in result.groups { is_allowed((old search.book).rules, group) }
  claim are_fully_joined((old search.book).rules, result.groups)
  claim have_no_room((old search.book).rules, result.groups, result.leftover)
  claim every card: Card {
    copies_in(result.groups, card) + result.leftover.count(card) == hand.count(card)
  }

  claim result.penalty == cost((old search.book).rules, result.leftover)
  claim cannot_be_beaten((old search.book).rules, hand, result.penalty)

  book = search.book
  least = search.least(hand, :keep_all)
  proof floor_cannot_be_beaten(book, hand, least)
  var leftover = hand
  pieces = best_pieces(edit search, edit leftover, least)
  groups = whole_groups(book, pieces, edit leftover)
  penalty = book.cost(leftover)
  if penalty != least { panic("some grouping reaches the least penalty") }
  Grouping { groups, leftover, penalty }
}

fn whole_groups(book: Rulebook, pieces: [Meld], edit leftover: Cards) -> List<Group> {
  proved require are_dealt(book, pieces)
  proved require every card: Card {
    copies_among(pieces, card) + leftover.count(card) <= book.deck.count(card)
  }

  claim every group in result { is_allowed(book.rules, group) }
  claim every card: Card {
    copies_in(result, card) + leftover.count(card)
      == copies_among(pieces, card) + (old leftover).count(card)
  }

  claim are_fully_joined(book.rules, result) and have_no_room(book.rules, result, leftover)

  var joined = join_pieces(book, pieces)
  add_leftovers(book, edit joined, edit leftover)
  groups = joined.map(meld => lay_out(book, meld))
  proof stay_apart(book, joined, groups)
  proof stay_full(book, joined, groups, leftover)
  groups
}

// The searches keep no record of their choices. So this puts the lowest card in any group after
// which the penalty can still be reached, and leaves it over if there's none. The pieces' cards are
// taken out of the hand.
fn best_pieces(edit search: Search, edit hand: Cards, penalty: Int) -> List<Meld> {
  proved require search.book.has(hand)
  claim every piece in result { piece.is_allowed(old search.book) }
  claim every card: Card {
    copies_among(result, card) + hand.count(card) == (old hand).count(card)
  }

  book = search.book
  var pieces = List<Meld>(), left = hand, passed = Cards(), target = penalty
  while left.lowest_natural() is some((suit, rank)) {
    invariant book.has(left) and identical(search.book, book)

    // Each group is allowed, and is made of cards that no earlier group took.
    invariant every piece in pieces { piece.is_allowed(book) }
    invariant every card: Card {
      copies_among(pieces, card) + left.count(card) + passed.count(card) == hand.count(card)
    }

    if best_meld(edit search, left, suit, rank, target) is some((meld, rest)) {
      pieces.push(meld)
      left = rest
    } else {
      target -= book.penalty(:natural(suit, rank))
      left = left.without(:natural(suit, rank))
      passed = passed.with_card(:natural(suit, rank))
    }
  }

  hand = passed.plus(left)
  pieces
}

// A group for the hand's lowest card, if there's one that leaves the target within reach.
fn best_meld(
  edit search: Search,
  hand: Cards,
  suit: Suit,
  rank: Rank,
  target: Int,
) -> (Meld, Cards)? {
  proved require search.book.has(hand) and hand.starts_with(suit, rank)
  claim if result is some((meld, rest)) { meld.is_allowed(search.book) and meld.leaves(hand, rest) }

  book = search.book
  for (meld, rest) in melds(book, hand, suit, rank) {
    if search.least(rest, :keep_all, target + 1) == target { return (meld, rest) }
  }

  none
}
