// What to do on a turn.
import ./cards { Card, Cards }
import ./rules { Rulebook }
import ./search { Search }

// Every card whose discard leaves the least penalty, and that penalty.
pub data Discards { cards: List<Card>, penalty: Int }

internal fn best_discards(edit search: Search, book: Rulebook, hand: Cards) -> Discards? {
  if hand == Cards() { return none }
  penalty = search.least(hand, :discard_one)

  // A discard can't save more than the card costs, which rules most of them out without a search.
  saving = search.least(hand, :keep_all) - penalty
  cards = hand.distinct().filter(card => {
    book.penalty(card) >= saving
      and search.least(hand.without(card), :keep_all, penalty + 1) == penalty
  })

  Discards { cards, penalty }
}
