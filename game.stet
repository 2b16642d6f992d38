// The questions that a caller can ask, and the claims about their answers.
import ./cards { Card, Cards, TooMany }
import ./fast_search/fast_tables { FastTables }
import ./goals/goal { Goal }
import ./goals/goal_advice { GoalDiscards, GoalDraw }
import ./goals/goal_plan { GoalPlan }
import ./groups/grouping { Grouping }
import ./proofs/partitions { floor_cannot_be_beaten }
import ./rules/rulebook { Rulebook }
import ./rules/rules { BadRules, Rules }
import ./slow_search/advice
import ./slow_search/search { Search }
import ./terms { are_playable, can_deal, can_show, cannot_be_beaten, rule_for }
import ./turn { Discards, Draw, Ending }

// A game's rules, made ready for questions about hands. Make it once. It never changes, so threads
// can share it.
pub type Game { book: Rulebook, fast: FastTables }
  claim @fast.are_for(@book)

// The rules that the game was made from.
pub spec fn Game.rules(self) -> Rules { @book.rules }

// table_size is the most entries in one suit's table. It only trades memory and the time spent here
// for speed later, and never changes an answer. The other tables get a share of it.
pub fn Game.new(game_rules: Rules, table_size: Size = 65_536) -> Game fails BadRules {
  claim succeeds == are_playable(game_rules)
  claim if succeeds { identical(result.rules(), game_rules) }

  book = Rulebook(game_rules)
  Game { fast: FastTables(book, table_size), book }
}

// Every card in the game.
pub fn Game.deck(self) -> Cards {
  claim every card: Card { result.count(card) == rule_for(@rules(), card).copies }

  @book.deck
}

// The least that the hand's leftover cards can cost, however it's grouped.
pub fn Game.penalty(self, hand: Cards) -> Int fails TooMany {
  claim succeeds == can_deal(@rules(), hand)
  claim if succeeds { cannot_be_beaten(@rules(), hand, result) } by {
    floor_cannot_be_beaten(@book, hand, result)
  }

  @book.check(hand)
  if @fast.penalty(@book, hand) is some(penalty) { return penalty }
  var search = Search(@book, @fast)
  search.least(hand, :keep_all)
}

// A grouping that leaves the least penalty. Two groups come back as one if their cards make a group
// that the game allows, and no card is left over that one of the groups could take.
pub fn Game.best_grouping(self, hand: Cards) -> Grouping fails TooMany {
  claim succeeds == can_deal(@rules(), hand)

  claim if succeeds {
    every group in result.groups { terms.is_allowed(@rules(), group) }
  }

  claim if succeeds { terms.are_fully_joined(@rules(), result.groups) }
  claim if succeeds { terms.have_no_room(@rules(), result.groups, result.leftover) }

  // No card is in two groups, and none is lost or made up.
  claim if succeeds {
    every card: Card {
      terms.copies_in(result.groups, card) + result.leftover.count(card) == hand.count(card)
    }
  }

  claim if succeeds { result.penalty == terms.cost(@rules(), result.leftover) }
  claim if succeeds { cannot_be_beaten(@rules(), hand, result.penalty) }

  @book.check(hand)
  var search = Search(@book, @fast)
  grouping.best(edit search, hand)
}

// The cards that are best to throw away, or none if the hand is empty.
pub fn Game.best_discards(self, hand: Cards) -> Discards? fails TooMany {
  claim succeeds == can_deal(@rules(), hand)

  @book.check(hand)
  if @fast.best_discards(@book, hand) is some(best) { return best }
  var search = Search(@book, @fast)
  advice.best_discards(edit search, hand)
}

// The draws that would lower the hand's penalty, best first. `seen` is the cards that are known to
// be somewhere else, so it doesn't include the hand. `then` says whether a discard follows the
// draw.
pub fn Game.useful_draws(
  self,
  hand: Cards,
  seen: Cards = Cards(),
  then: Ending = :discard_one,
) -> List<Draw> fails TooMany {
  claim succeeds == every card: Card {
    hand.count(card) + seen.count(card) <= rule_for(@rules(), card).copies
  }

  // A card is never recommended when all its copies are visible.
  claim if succeeds {
    every draw in result {
      hand.count(draw.card) + seen.count(draw.card) < rule_for(@rules(), draw.card).copies
    }
  }

  claim if succeeds {
    every draw in result {
      hand.count(draw.card) + seen.count(draw.card) + draw.unseen
        == rule_for(@rules(), draw.card).copies
    }
  }

  unseen = @book.deck.minus(hand).minus(seen)
  if @fast.useful_draws(@book, hand, unseen, then) is some(found) { return found }
  var search = Search(@book, @fast)
  advice.useful_draws(edit search, hand, unseen, then)
}

// How far the hand is from the goal, and a best way to get there. It's none if the goal is out of
// reach. `seen` is as for `useful_draws`.
pub fn Game.plan_toward(self, goal: Goal, hand: Cards, seen: Cards = Cards()) -> GoalPlan?
    fails TooMany {
  claim succeeds == can_show(@rules(), hand, seen)

  // There's a group for each need, in the goal's order.
  claim if succeeds and result is some(plan) {
    plan.groups.size == goal.needs.size and every at, planned in plan.groups {
      terms.meets(@rules(), goal.needs[at], planned.group) and terms.misses_own_cards(planned)
    }
  }

  // The held and spare cards are exactly the hand, so adding the missing ones meets the goal.
  claim if succeeds and result is some(plan) {
    every card: Card {
      terms.planned_in(plan.groups, card) + plan.spare.count(card)
        == hand.count(card) + terms.missing_in(plan.groups, card)
    }
  }

  claim if succeeds and result is some(plan) {
    plan.cards_away == plan.groups.sum(planned => planned.missing.size)
  }

  // It never counts on a copy that's visible, or waits for a card that it calls spare.
  claim if succeeds and result is some(plan) {
    every card: Card {
      missing = terms.missing_in(plan.groups, card)
      hand.count(card) + seen.count(card) + missing <= rule_for(@rules(), card).copies
        and (missing == 0 or plan.spare.count(card) == 0)
    }
  }

  goal_plan.best(@book, goal, hand, @book.deck.minus(hand).minus(seen))
}

// Every unseen card that would bring the hand one card closer to the goal, in the order of
// `Cards.list`. There are none if the goal is met or out of reach.
pub fn Game.draws_toward(self, goal: Goal, hand: Cards, seen: Cards = Cards()) -> List<GoalDraw>
    fails TooMany {
  claim succeeds == can_show(@rules(), hand, seen)

  // A card is never recommended when all its copies are visible.
  claim if succeeds {
    every draw in result {
      visible = hand.count(draw.card) + seen.count(draw.card)
      draw.unseen > 0 and visible + draw.unseen == rule_for(@rules(), draw.card).copies
    }
  }

  goal_advice.draws(@book, goal, hand, @book.deck.minus(hand).minus(seen))
}

// The cards whose discard leaves the hand closest to the goal. It's none if the hand is empty, or
// if every discard leaves the goal out of reach.
pub fn Game.discards_toward(self, goal: Goal, hand: Cards, seen: Cards = Cards()) -> GoalDiscards?
    fails TooMany {
  claim succeeds == can_show(@rules(), hand, seen)
  claim if succeeds and result is some(best) {
    best.cards.size > 0 and every discard in best.cards { hand.count(discard.card) > 0 }
  }

  goal_advice.discards(@book, goal, hand, @book.deck.minus(hand).minus(seen))
}
