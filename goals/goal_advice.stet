// What to do on a turn, to get closer to a goal.
import ../cards { Card, Cards }
import ../rules/rulebook { Rulebook }
import ./card_set { CardSet }
import ./goal { Goal }
import ./keeper { Keeper }
import ./shapes { Shapes }

// A card that would bring the hand closer, and how many of its copies aren't visible.
pub data GoalDraw { card: Card, unseen: Int }

// A card to throw away, and how many unseen cards would then bring the hand closer.
pub data GoalDiscard { card: Card, outs: Int }

// The discards that leave the hand closest, with the most outs first, and how far that is.
pub data GoalDiscards { cards: List<GoalDiscard>, cards_away: Int }

pub fn draws(book: Rulebook, goal: Goal, hand: Cards, unseen: Cards) -> List<GoalDraw> {
  claim every draw in result { draw.unseen == unseen.count(draw.card) and draw.unseen > 0 }

  shapes = Shapes(book, goal)
  var keeper = Keeper(book, shapes, unseen)
  kept = keeper.most_kept(hand) else return []
  listed(keeper.draws(hand, kept) else panic("some way keeps that many cards"), unseen)
}

// A discard goes from the hand to the seen cards. So the same cards stay unseen, and one keeper
// serves for all of them.
pub fn discards(book: Rulebook, goal: Goal, hand: Cards, unseen: Cards) -> GoalDiscards? {
  claim if result is some(best) {
    best.cards.size > 0 and every discard in best.cards { hand.count(discard.card) > 0 }
  }

  shapes = Shapes(book, goal)
  var keeper = Keeper(book, shapes, unseen)
  most = try keeper.most_kept(hand)
  var options = hand.list()
  options.dedup()
  options.retain(card => keeper.can_reach(hand.without(card)))
  for kept in reverse 0..most + 1 {
    var cards = List<GoalDiscard>()
    for card in options {
      useful = keeper.draws(hand.without(card), kept) else continue
      cards.push(GoalDiscard { card, outs: listed(useful, unseen).sum(draw => draw.unseen) })
    }

    cards.sort_by(discard => -discard.outs)
    if not cards.is_empty() {
      return GoalDiscards { cards, cards_away: goal.size() - kept }
    }
  }

  none
}

fn listed(useful: CardSet, unseen: Cards) -> List<GoalDraw> {
  var found = List<GoalDraw>()
  for card in unseen.distinct() {
    invariant every other: Card { _rest.left.count(other) <= unseen.count(other) }

    if useful.has(card) { found.push(GoalDraw { card, unseen: unseen.count(card) }) }
  }

  found
}
