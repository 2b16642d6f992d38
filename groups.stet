// Takes a hand apart one step at a time, always starting from its lowest natural card.
import ./cards { Cards, Rank, Suit, wild_word }
import ./fields
import ./picks
import ./rules { Rulebook }

// A group, in the packed form that `picks` gives it.
pub type Meld = run(suit: Suit, ranks: u64, wilds: u64) | set(rank: Rank, suits: u64, wilds: u64)

// Any wild card does the same job, so a group or a discard always takes the costliest.
internal fn costliest_wilds(book: Rulebook, hand: Cards, count: Int) -> u64 {
  var taken: u64 = 0, missing = count
  for kind in book.wilds_costliest_first {
    if missing == 0 { break }
    copies = min(missing, hand.count(:wild(kind)))
    taken += fields.unit(kind) * u64(copies)
    missing -= copies
  }

  taken
}

// Tries each group that the hand's lowest card can be in, until `accept` returns true. That's given
// what would be left of the hand.
internal fn find_meld(
  book: Rulebook,
  hand: Cards,
  suit: Suit,
  rank: Rank,
  accept: fn(Cards) -> Bool,
) -> (Meld, Cards)? {
  held_wilds = hand.wild_count()
  for pick in picks.runs(book, hand.words[suit], held_wilds) {
    for count in pick.fewest_wilds..=pick.most_wilds {
      wilds = costliest_wilds(book, hand, count)
      rest = hand.without_part(suit, pick.naturals).without_part(wild_word, wilds)
      if accept(rest) { return (:run(suit, pick.naturals, wilds), rest) }
    }
  }

  for pick in picks.sets(book, hand.column(rank), held_wilds) {
    for count in pick.fewest_wilds..=pick.most_wilds {
      wilds = costliest_wilds(book, hand, count)
      naturals = Cards.of_column(rank, pick.naturals)
      rest = hand.without_naturals(naturals).without_part(wild_word, wilds)
      if accept(rest) { return (:set(rank, pick.naturals, wilds), rest) }
    }
  }

  none
}
