// Turns the groups that the search found for a goal into a plan.
import ./cards { Card, Cards, wild_word }
import ./drafts { Draft }
import ./goals { Goal }
import ./grouping { Group, lay_out_run, lay_out_set }
import ./groups { costliest_wilds }
import ./keeping { Keeper }
import ./rules { Rulebook }
import ./shapes { Shapes }
import ./fields

// `group` has all of its cards, and `missing` lists those of them that have yet to be drawn.
pub data PlannedGroup { group: Group, missing: List<Card> }

// It has a group for each need, in the goal's order. `spare` is the rest of the hand.
pub data GoalPlan { cards_away: Int, groups: List<PlannedGroup>, spare: Cards }

internal fn best(book: Rulebook, goal: Goal, hand: Cards, unseen: Cards) -> GoalPlan? {
  shapes = Shapes(book, goal)
  drafts = in_goal_order(shapes, try Keeper(book, shapes, unseen).best_groups(hand))

  var plan = GoalPlan { cards_away: 0, groups: [], spare: hand }, undrawn = unseen
  for draft in drafts {
    held_wilds = costliest_wilds(book, plan.spare, draft.holes)
    wilds = held_wilds + costliest_wilds(book, undrawn, draft.holes - fields.total(held_wilds))
    group = if draft.shape.is_run {
      lay_out_run(book, draft.line, draft.naturals, wilds)
    } else {
      lay_out_set(draft.line, draft.naturals, wilds)
    }

    var missing = List<Card>()
    for card in group.cards {
      if plan.spare.remove(card) { continue }
      if not undrawn.remove(card) { panic("a card that's missing has an unseen copy") }
      missing.push(card)
    }

    plan.cards_away += missing.size
    plan.groups.push(PlannedGroup { group, missing })
  }

  plan
}

fn in_goal_order(shapes: Shapes, drafts: [Draft]) -> List<Draft> {
  var needs = shapes.all_needs, by_bit = Map<u8, Draft>()
  for draft in drafts {
    by_bit[needs.first_for(draft.shape)] = draft
    needs = needs.after(draft.shape) else panic("each group is for a need")
  }

  shapes.need_bits.map(bit => by_bit.get(bit) else panic("each need has a group"))
}
