// A lower bound on a hand's penalty that takes account of groups that want the same cards.
//
// An *appraisal* gives each card a value, which may be negative. It's *fair* if no card is worth
// more than its penalty, and no group is worth more than nothing. Then taking a group out of a hand
// never lowers its worth, so any leftovers cost at least what the hand is worth.

part proofs/appraisal

import ../cards { Card, Cards, Rank, Suit, max_suits, wild_word }
import ../fields
import ../groups/meld { Meld }
import ../groups/melds_with_card { melds }
import ../groups/picks { is_short_run }
import ../proofs/partitions {
  Outline, Partition, is_floor, sets_are_in_column, wilds_before, wilds_grow,
}
import ../proofs/piles { Piece, Pile, is_across_suits }
import ../rules/rulebook { Rulebook }
import ../tables/suit_costs { suit_rules }
import ../turn { Ending }

// The value of one point of penalty. Rounding every card's value down loses far less than a point.
internal const point = 1 << 16

// The values of the cards of one hand, which serve for any part of it too.
internal data Appraisal { whole: Cards, naturals: [[Int; fields.per_word]; max_suits], wild: Int }

internal spec fn Appraisal.is_fair(self, book: Rulebook) -> Bool {
  @has_fair_cards(book) and every suit in 0..max_suits {
    every rank in 0..21 {
      every group: Outline {
        if group.fits(book, @whole, suit, rank) { @of_group(group, suit, rank) <= 0 }
      }
    }
  }
}

spec fn Appraisal.has_fair_cards(self, book: Rulebook) -> Bool {
  every field in 0..21 {
    (every suit in 0..max_suits {
      @naturals[suit][field] <= point * book.penalties[suit][field]
    })
      and (fields.get(@whole.words[wild_word], field) == 0
        or @wild <= point * book.penalties[wild_word][field])
  }
}

// Whether it's fair. This is all that an exact answer needs of whatever chose the values.
internal fn Appraisal.check(self, book: Rulebook) -> Bool {
  proved require book.has(@whole)
  claim if result { @is_fair(book) }

  if not @check_cards(book) { return false }
  var left = @whole
  while left.lowest_natural() is some((suit, rank)) {
    invariant book.has(left) and @is_fair_outside(book, left)

    if not @check_groups(book, left, suit, rank) { return false }
    spec before = left
    left = left.without_any(:natural(suit, rank))
    proof settles_card(self, book, before, left, suit, rank)
  }

  true
}

fn Appraisal.check_cards(self, book: Rulebook) -> Bool {
  claim if result { @has_fair_cards(book) }

  for field in 0..fields.per_word {
    for suit in 0..max_suits {
      if @naturals[suit][field] > point * book.penalty(:natural(suit, field)) { return false }
    }

    if @whole.count(:wild(field)) > 0 and @wild > point * book.penalty(:wild(field)) {
      return false
    }
  }

  true
}

// Whether no group of the hand that has this card is worth more than nothing.
fn Appraisal.check_groups(self, book: Rulebook, hand: Cards, suit: Suit, rank: Rank) -> Bool {
  proved require book.has(hand) and hand.starts_with(suit, rank)
  claim every group: Outline {
    if result and group.fits(book, hand, suit, rank) { @of_group(group, suit, rank) <= 0 }
  }

  for (meld, _) in melds(book, hand, suit, rank) {
    invariant every group: Outline {
      if group.fits(book, hand, suit, rank) {
        @of_group(group, suit, rank) <= 0 or _rest.will_visit(group)
      }
    }

    if @of_meld(meld) > 0 { return false }
  }

  true
}

// No grouping of the hand leaves less than this. It's none unless the hand is part of the whole.
internal fn Appraisal.floor(self, book: ProofOnly<Rulebook>, hand: Cards, ending: Ending) -> Int? {
  claim if @is_fair(book) and ending is :keep_all and result is some(floor) {
    is_floor(book, hand, floor)
  }

  if not @whole.has_all(hand) { return none }
  var worth = hand.wild_count() * @wild
  for suit in 0..max_suits {
    invariant worth == @of_wilds(fields.sum(hand.words[wild_word])) + @of_suits(hand.words, suit)

    worth += @of_word(true, suit, hand.words[suit])
  }

  if ending is :discard_one { return (worth - @highest_value(hand)).ceil_div(point) }
  proof if @is_fair(book) { worth_is_floor(self, book, hand, worth.ceil_div(point)) }
  worth.ceil_div(point)
}

// No discard takes more than this from the hand's worth.
fn Appraisal.highest_value(self, hand: Cards) -> Int {
  var highest = if hand.wild_count() > 0 { @wild } else { 0 }
  for suit in 0..max_suits {
    for rank in fields.indexes(hand.words[suit]) { highest = max(highest, @naturals[suit][rank]) }
  }

  highest
}

fn Appraisal.of_meld(self, meld: Meld) -> Int {
  match meld {
    :run(suit, ranks, wilds) => @of_word(true, suit, ranks) + fields.total(wilds) * @wild
    :set(rank, suits, wilds) => @of_word(false, rank, suits) + fields.total(wilds) * @wild
  }
}

// The worth of a suit's word, or of a rank's column.
inline fn Appraisal.of_word(self, is_suit: Bool, line: fields.Index, word: u64) -> Int {
  claim result == @of_fields(is_suit, line, word, fields.per_word)

  var worth = 0
  spec var done = 0
  for field in fields.indexes(word) {
    invariant _rest.word == word and _rest.done == done
    invariant worth == @of_fields(is_suit, line, word, done)

    proof skips_fields(self, is_suit, line, word, done, field)
    spec done = field + 1
    worth += fields.get(word, field)
      * if is_suit { @naturals[line][field] } else { @naturals[field][line] }
  }

  proof skips_fields(self, is_suit, line, word, done, fields.per_word)
  worth
}
