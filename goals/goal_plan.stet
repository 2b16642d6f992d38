// Turns the groups that the search found for a goal into a plan.
import ../cards { Card, Cards, Rank }
import ../fields
import ../groups/group { Group, lay_out_run, lay_out_set, shows }
import ../groups/melds_with_card { costliest_wilds }
import ../rules/rulebook { Rulebook, has_each_card }
import ../rules/rules { GroupRule }
import ../terms { meets, misses_own_cards, missing_in, planned_in }
import ./drafts { Draft }
import ./goal { Goal, Need }
import ./keeper { Keeper }
import ./shapes { Shapes }

// `group` has all of its cards, and `missing` lists those of them that have yet to be drawn.
pub data PlannedGroup { group: Group, missing: List<Card> }

// It has a group for each need, in the goal's order. `spare` is the rest of the hand.
pub data GoalPlan { cards_away: Int, groups: List<PlannedGroup>, spare: Cards }

pub fn best(book: Rulebook, goal: Goal, hand: Cards, unseen: Cards) -> GoalPlan? {
  proved require every card: Card {
    hand.count(card) + unseen.count(card) <= book.deck.count(card)
  }

  claim if result is some(plan) {
    plan.groups.size == goal.needs.size
      and plan.is_sound(book, goal)
      and plan.accounts_for(hand, unseen)
  }

  shapes = Shapes(book, goal)
  drafts = in_goal_order(shapes, try Keeper(book, shapes, unseen).best_groups(hand))

  var plan = GoalPlan { cards_away: 0, groups: [], spare: hand }, undrawn = unseen
  for at, need in goal.needs {
    invariant plan.groups.size == at
      and plan.is_sound(book, goal)
      and plan.accounts_for(hand, unseen)
    invariant every card: Card {
      plan.spare.count(card) <= hand.count(card)
        and undrawn.count(card) + missing_in(plan.groups, card) == unseen.count(card)
    }

    proof has_each_card(book, plan.spare)
    proof has_each_card(book, undrawn)
    wilds = choose_wilds(book, plan.spare, undrawn, drafts[at].holes)
    group = lay_out(book, need, drafts[at], wilds)
    missing = take_cards(group.cards, edit plan.spare, edit undrawn)
    plan.cards_away += missing.size
    plan.groups.push(PlannedGroup { group, missing })
  }

  plan
}

// Whether each group so far meets its need.
internal spec fn GoalPlan.is_sound(self, book: Rulebook, goal: Goal) -> Bool {
  @groups.size <= goal.needs.size
    and @cards_away == @groups.sum(planned => planned.missing.size)
    and every at, planned in @groups {
      meets(book.rules, goal.needs[at], planned.group) and misses_own_cards(planned)
    }
}

internal spec fn GoalPlan.accounts_for(self, hand: Cards, unseen: Cards) -> Bool {
  every card: Card {
    missing = missing_in(@groups, card)
    planned_in(@groups, card) + @spare.count(card) == hand.count(card) + missing
      and missing <= unseen.count(card)
      and (missing == 0 or @spare.count(card) == 0)
  }
}

// The held ones come first, since they don't have to be drawn.
fn choose_wilds(book: Rulebook, held: Cards, unseen: Cards, count: Size) -> u64 {
  proved require book.has(held) and book.has(unseen)
  claim result < 1 << 63

  wilds = costliest_wilds(book, held, count)
  fields.capped_sum(wilds, costliest_wilds(book, unseen, count - fields.total(wilds)))
}

// The search isn't proved, so this checks each group that it finds against the need and the rules.
fn lay_out(book: Rulebook, need: Need, draft: Draft, wilds: u64) -> Group {
  proved require wilds < 1 << 63
  claim meets(book.rules, need, result)

  (naturals, size) = (draft.naturals, need.size())
  if draft.shape.is_run {
    if need is :set(_)
        or draft.line >= book.suit_count
        or not has_counts(book.rules.runs, size, naturals, wilds)
        or not is_run(book, size, naturals) {
      panic("the run meets its need")
    }

    lay_out_run(book, draft.line, naturals, wilds)
  } else {
    if need is :run(_)
        or not has_counts(book.rules.sets, size, naturals, wilds)
        or not is_set(book, size, naturals) {
      panic("the set meets its need")
    }

    set = lay_out_set(draft.line, naturals, wilds)
    proof shows_suits(set.cards, draft.line, naturals, wilds)
    set
  }
}

proof fn shows_suits(cards: [Card], rank: Rank, suits: u64, wilds: u64) {
  require shows(cards, :set(rank, suits, wilds))
  claim every card in cards {
    if card is :natural(suit, its_rank) {
      its_rank == rank and 0 < cards.count(other => other == card) == fields.get(suits, suit)
    }
  }
}

fn has_counts(optional_rule: GroupRule?, size: Int, naturals: u64, wilds: u64) -> Bool {
  rule = optional_rule else return false
  0 < naturals < 1 << 63
    and fields.total(naturals) + fields.total(wilds) == size
    and fields.total(naturals) >= rule.min_naturals
    and fields.total(wilds) <= (rule.max_wilds else size)
}

fn is_run(book: Rulebook, size: Int, ranks: u64) -> Bool {
  fields.present(ranks) == ranks
    and fields.highest(ranks) < book.rank_count
    and fields.highest(ranks) - fields.lowest(ranks) < size <= book.rank_count
}

fn is_set(book: Rulebook, size: Int, suits: u64) -> Bool {
  fields.highest(suits) < book.suit_count and match book.set_suits {
    :mixed => true
    :different => fields.present(suits) == suits and size <= book.suit_count
    :same => fields.lowest(suits) == fields.highest(suits)
  }
}

// Takes each card from the hand if it's there, and returns those that have to be drawn.
fn take_cards(cards: [Card], edit held: Cards, edit unseen: Cards) -> List<Card> {
  claim every card: Card {
    wanted = cards.count(member => member == card)
    missing = result.count(member => member == card)
    missing == max(wanted - (old held).count(card), 0)
      and held.count(card) == (old held).count(card) - wanted + missing
      and unseen.count(card) == (old unseen).count(card) - missing
  }

  var missing = List<Card>()
  for card in cards {
    if held.remove(card) { continue }
    if not unseen.remove(card) { panic("a card that's missing has an unseen copy") }
    missing.push(card)
  }

  missing
}

fn in_goal_order(shapes: Shapes, drafts: [Draft]) -> List<Draft> {
  var needs = shapes.all_needs, by_bit = Map<u8, Draft>()
  for draft in drafts {
    by_bit[needs.first_for(draft.shape)] = draft
    needs = needs.after(draft.shape) else panic("each group is for a need")
  }

  shapes.need_bits.map(bit => by_bit.get(bit) else panic("each need has a group"))
}
