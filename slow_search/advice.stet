// What to do on a turn, for a hand that the fast searches decline. It tries each card by itself.
import ../cards { Card, Cards }
import ../rules/rulebook { has_each_card }
import ../turn { Discards, Draw, Ending }
import ./search { Search }

pub fn best_discards(edit search: Search, hand: Cards) -> Discards? {
  proved require search.book.has(hand)

  if hand == Cards() { return none }
  penalty = search.least(hand, :discard_one)

  // A discard can't save more than the card costs, which rules most of them out without a search.
  saving = search.least(hand, :keep_all) - penalty
  cards = hand.distinct().filter(card => {
    search.book.penalty(card) >= saving
      and search.least(hand.without(card), :keep_all, penalty + 1) == penalty
  })

  Discards { cards, penalty }
}

pub fn useful_draws(edit search: Search, hand: Cards, unseen: Cards, ending: Ending) -> List<Draw> {
  proved require every card: Card {
    hand.count(card) + unseen.count(card) <= search.book.deck.count(card)
  }

  claim every draw in result { draw.unseen == unseen.count(draw.card) and draw.unseen > 0 }

  current = search.least(hand, :keep_all)
  if current == 0 { return [] }
  var found = List<Draw>()
  for card in unseen.distinct() {
    invariant every other: Card { _rest.left.count(other) <= unseen.count(other) }

    drawn = hand.with_card(card)
    proof has_each_card(search.book, drawn)
    penalty = search.least(drawn, ending, current)
    if penalty < current {
      found.push(Draw { card, unseen: unseen.count(card), penalty })
    }
  }

  found.sort_by(draw => draw.penalty)
  found
}
