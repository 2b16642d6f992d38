// What to do on a turn.
import ./cards { Card, Cards }
import ./discards { Discards }
import ./outlook { Outlook }
import ./search { Search }
import ./suit_table { Ending }

internal fn best_discards(edit search: Search, hand: Cards) -> Discards? {
  if hand == Cards() { return none }
  penalty = search.least(hand, :discard_one)

  // A discard can't save more than the card costs, which rules most of them out without a search.
  saving = search.least(hand, :keep_all) - penalty
  cards = hand.distinct().filter(card => {
    search.book.penalty(card) >= saving
      and search.least(hand.without(card), :keep_all, penalty + 1) == penalty
  })

  Discards { cards, penalty }
}

// A card that would help, how many of its copies aren't visible, and the penalty that it leads to.
pub data Draw { card: Card, unseen: Int, penalty: Int }

internal fn useful_draws(
  edit search: Search,
  hand: Cards,
  unseen: Cards,
  ending: Ending,
) -> List<Draw> {
  claim every draw in result { draw.unseen == unseen.count(draw.card) and draw.unseen > 0 }

  current = search.least(hand, :keep_all)
  if current == 0 { return [] }
  outlook = Outlook(search.book, search.tables, hand, unseen, ending)
  var draws = List<Draw>()
  for card in unseen.distinct() {
    invariant every other: Card { _rest.left.count(other) <= unseen.count(other) }

    penalty = outlook.after_draw(card) else search.least(hand.with_card(card), ending, current)
    if penalty < current {
      draws.push(Draw { card, unseen: unseen.count(card), penalty })
    }
  }

  draws.sort_by(draw => draw.penalty)
  draws
}
