// Takes a hand apart one step at a time, always from a card that's the first of its suit and its
// rank.
import ../cards { Cards, Rank, Suit, wild_word }
import ../fields
import ../proofs/partitions { Outline }
import ../rules/rulebook { Rulebook }
import ./meld { Meld }
import ./picks { Picks }

// Whether no wild card that's left costs more than one that's taken.
pub spec fn is_costliest(book: Rulebook, taken: u64, held: u64) -> Bool {
  every kind in 0..21 {
    every other in 0..21 {
      if fields.get(taken, kind) > 0 and fields.get(taken, other) < fields.get(held, other) {
        book.penalties[wild_word][kind] >= book.penalties[wild_word][other]
      }
    }
  }
}

// Any wild card does the same job, so a group or a discard always takes the costliest.
pub fn costliest_wilds(book: Rulebook, hand: Cards, count: Int) -> u64 {
  spec held = hand.words[wild_word]
  proved require book.has(hand) and count >= 0
  claim fields.is_part(result, held) and fields.sum(result) == min(count, fields.sum(held))
  claim is_costliest(book, result, held)

  var taken: u64 = 0, missing = count
  for at, kind in book.wilds_costliest_first {
    invariant fields.is_part(taken, held) and missing >= 0 and fields.sum(taken) + missing == count
    invariant is_costliest(book, taken, held)
    invariant every other in 0..21 {
      if book.wilds_costliest_first[..at].has(other) {
        missing == 0 or fields.get(taken, other) == fields.get(held, other)
      } else {
        fields.get(taken, other) == 0
      }
    }

    if missing == 0 { break }
    copies = min(missing, hand.count(:wild(kind)))
    proof fields.is_single(kind, copies)
    proof fields.adds(taken, fields.unit(kind) * u64(copies))
    taken += fields.unit(kind) * u64(copies)
    missing -= copies
  }

  proof if missing > 0 { fields.same_counts(taken, held) }
  taken
}

// Visits each group that this card can be in, with what would be left of the hand.
pub fn melds(book: Rulebook, hand: Cards, suit: Suit, rank: Rank) -> Melds {
  proved require book.has(hand) and hand.starts_with(suit, rank)
  claim identical(result.book, book)
    and result.hand == hand
    and result.suit == suit
    and result.rank == rank
  claim every group: Outline {
    if group.fits(book, hand, suit, rank) { result.will_visit(group) }
  }

  picks = picks.runs(book, hand.words[suit], hand.wild_count())
  Melds { book, hand, suit, rank, picks, naturals: 0, wilds: 0, most_wilds: -1 }
}

// The runs come first, and then the sets. Each pick comes once for each number of wild cards.
pub type Melds {
  internal readonly book: read Rulebook,
  internal readonly hand: Cards,
  internal readonly suit: Suit,
  internal readonly rank: Rank,
  picks: Picks,
  naturals: u64,
  wilds: Size,
  most_wilds: Int,
}
  claim @book.has(@hand) and @hand.starts_with(@suit, @rank)
  claim @picks.are_for(
    @book,
    pile(@hand, @suit, @rank, @picks.is_run),
    fields.sum(@hand.words[wild_word]),
  )
  claim every wilds in @wilds..=@most_wilds { @picks.has(@naturals, wilds) }

// The word that a run or a set is picked from.
spec fn pile(hand: Cards, suit: Suit, rank: Rank, is_run: Bool) -> u64 {
  if is_run { hand.words[suit] } else { hand.column(rank) }
}

pub spec fn Melds.will_visit(self, group: Outline) -> Bool {
  if group.is_run == @picks.is_run {
    @picks.will_visit(group.naturals, group.wilds)
      or (group.naturals == @naturals and @wilds <= group.wilds <= @most_wilds)
  } else {
    @picks.is_run and group.fits(@book, @hand, @suit, @rank)
  }
}

pub Melds is Iterator {
  fn next(edit self) -> (Meld, Cards)? {
    claim if result is some((meld, rest)) { meld.is_allowed(@book) and meld.leaves(@hand, rest) }
    claim if result is some((meld, _)) { is_costliest(@book, meld.wilds(), @hand.words[wild_word]) }

    claim every group: Outline {
      if (old self).will_visit(group) {
        result is some((meld, _)) and (meld.has_outline(group, @suit, @rank) or @will_visit(group))
      }
    }

    while @wilds > @most_wilds {
      invariant every group: Outline {
        if (old self).will_visit(group) { @will_visit(group) }
      }

      if @picks.next() is some(pick) {
        (@naturals, @wilds, @most_wilds) = (pick.naturals, pick.fewest_wilds, pick.most_wilds)
      } else if @picks.is_run {
        @picks = picks.sets(@book, @hand.column(@rank), @hand.wild_count())
      } else {
        return none
      }
    }

    prove @picks.has(@naturals, @wilds)
    wilds = costliest_wilds(@book, @hand, @wilds)
    @wilds += 1
    if @picks.is_run {
      take_run(@hand, @suit, @naturals, wilds)
    } else {
      take_set(@hand, @rank, @naturals, wilds)
    }
  }
}

fn take_run(hand: Cards, suit: Suit, ranks: u64, wilds: u64) -> (Meld, Cards) {
  proved require fields.is_part(ranks, hand.words[suit])
    and fields.is_part(wilds, hand.words[wild_word])
  claim result.0 == :run(suit, ranks, wilds) and result.0.leaves(hand, result.1)

  (:run(suit, ranks, wilds), hand.without_part(suit, ranks).without_part(wild_word, wilds))
}

fn take_set(hand: Cards, rank: Rank, suits: u64, wilds: u64) -> (Meld, Cards) {
  proved require fields.is_part(suits, hand.column(rank))
    and fields.is_part(wilds, hand.words[wild_word])
  claim result.0 == :set(rank, suits, wilds) and result.0.leaves(hand, result.1)

  (:set(rank, suits, wilds), hand.without_column(rank, suits).without_part(wild_word, wilds))
}
