// What to do on a turn, to get closer to a goal.
import ./card_set { CardSet }
import ./cards { Card, Cards }
import ./goals { Goal }
import ./keeping { Keeper }
import ./rules { Rulebook }
import ./shapes { Shapes }

// A card that would bring the hand closer, and how many of its copies aren't visible.
pub data GoalDraw { card: Card, unseen: Int }

internal fn draws(book: Rulebook, goal: Goal, hand: Cards, unseen: Cards) -> List<GoalDraw> {
  shapes = Shapes(book, goal)
  var keeper = Keeper(book, shapes, unseen)
  kept = keeper.most_kept(hand) else return []
  listed(keeper.draws(hand, kept) else panic("some way keeps that many cards"), unseen)
}

fn listed(useful: CardSet, unseen: Cards) -> List<GoalDraw> {
  var found = List<GoalDraw>()
  for card in unseen.distinct() {
    if useful.has(card) { found.push(GoalDraw { card, unseen: unseen.count(card) }) }
  }

  found
}
