// Ways to ask the package a question that several files of tests share.
import melds { Card, Cards, Game, Goal, GoalDiscard, GoalDraw, Grouping, Rules }
import ./dealing { without }
import ./notation { cards }

pub fn grouped(rules: Rules, hand: Str) -> Grouping { Game(rules, 2000).best_grouping(cards(hand)) }

pub fn away(game: Game, goal: Goal, hand: [Card], seen: [Card]) -> Int? {
  game.plan_toward(goal, Cards.of(hand), Cards.of(seen))?.cards_away
}

// Whether the draws and discards are what trying each card through the plan gives.
pub fn agrees_with_plans(game: Game, goal: Goal, hand: [Card], seen: [Card]) -> Bool {
  now = away(game, goal, hand, seen)
  var draws = List<GoalDraw>()
  for copies in without(game.deck().list(), hand + seen).chunks_by(card => card) {
    if away(game, goal, hand + copies[..1], seen) != now {
      draws.push(GoalDraw { card: copies[0], unseen: copies.size })
    }
  }

  var options = Cards.of(hand).list(), discards = List<GoalDiscard>()
  options.dedup()
  after = options.map(card => away(game, goal, without(hand, [card]), seen + [card]))
  least = after.filter_map(it => it).min()
  for at, card in options {
    if least is none or after[at] != least { continue }
    outs = game.draws_toward(goal, Cards.of(without(hand, [card])), Cards.of(seen + [card]))
    discards.push(GoalDiscard { card, outs: outs.sum(draw => draw.unseen) })
  }

  best = game.discards_toward(goal, Cards.of(hand), Cards.of(seen))
  game.draws_toward(goal, Cards.of(hand), Cards.of(seen)) == draws
    and best?.cards_away == least
    and (best?.cards else []) == discards.sorted_by(discard => -discard.outs)
}
