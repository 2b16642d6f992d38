// The terms that the claims are stated in. They read only the rules as the caller wrote them, and
// nothing that the package works out from those.
import ./cards { Card, Cards, card_at, wild_word }
import ./fields
import ./goals/goal { Need }
import ./goals/goal_plan { PlannedGroup }
import ./groups/group { Group, GroupKind }
import ./groups/grouping { Grouping }
import ./rules/rules { CardRule, GroupRule, Rules }

// A card that the rules don't list has no copies.
internal spec fn rule_for(rules: Rules, card: Card) -> CardRule {
  listed = match card {
    :natural(suit, rank) => if suit < rules.suits.size { rules.suits[suit].get(rank) } else { none }
    :wild(kind) => rules.wilds.get(kind)
  }

  listed else CardRule { copies: 0, penalty: 0 }
}

// Whether the rules are within the limits that the README gives.
internal spec fn are_playable(rules: Rules) -> Bool {
  1 <= rules.suits.size <= 8
    and 1 <= rules.suits[0].size <= 21
    and (every suit in rules.suits { suit.size == rules.suits[0].size and fit_in_deck(suit) })
    and rules.wilds.size <= 21
    and fit_in_deck(rules.wilds)
    and makes_sense(rules.runs)
    and makes_sense(rules.sets)
}

internal spec fn fit_in_deck(row: [CardRule]) -> Bool {
  every card in row { 0 <= card.copies <= 7 and 0 <= card.penalty <= 65_535 }
}

internal spec fn makes_sense(optional_rule: GroupRule?) -> Bool {
  rule = optional_rule else return true
  rule.min_naturals >= 1
    and if rule.max_size is some(most) {
      most >= max(rule.min_size, rule.min_naturals)
    } else {
      true
    }
}

// Whether the deck has all of these cards.
internal spec fn can_deal(rules: Rules, hand: Cards) -> Bool {
  every card: Card { hand.count(card) <= rule_for(rules, card).copies }
}

// What the cards cost if they're all left over. A row is a suit, or the wild cards.
internal spec fn cost(rules: Rules, cards: Cards) -> Int {
  range_list(0, wild_word + 1).sum(row => cost_of_row(rules, cards, row, fields.per_word))
}

internal spec fn cost_of_row(rules: Rules, cards: Cards, row: Int, end: Int) -> Int {
  if not (0 <= row <= wild_word and 0 < end <= fields.per_word) { return 0 }
  card = card_at(row, end - 1)
  cost_of_row(rules, cards, row, end - 1) + cards.count(card) * rule_for(rules, card).penalty
}

internal spec fn has_allowed_size(optional_rule: GroupRule?, naturals: Int, wilds: Int) -> Bool {
  rule = optional_rule else return false
  rule.min_size <= naturals + wilds
    and (if rule.max_size is some(most) { naturals + wilds <= most } else { true })
    and rule.min_naturals <= naturals
    and (if rule.max_wilds is some(most) { wilds <= most } else { true })
}

internal spec fn wilds_in(cards: [Card]) -> Int { cards.count(card => card is :wild(_)) }

// Whether the rules allow the group, and it's what its kind says that it is.
internal spec fn is_allowed(rules: Rules, group: Group) -> Bool {
  is_group(rules, group.kind, group.cards)
}

internal spec fn is_group(rules: Rules, kind: GroupKind, cards: [Card]) -> Bool {
  match kind {
    :run(suit, first_rank) => is_run(rules, suit, first_rank, cards)
    :set(rank) => is_set(rules, rank, cards)
  }
}

internal spec fn is_run(rules: Rules, suit: Int, first_rank: Int, cards: [Card]) -> Bool {
  has_allowed_size(rules.runs, cards.size - wilds_in(cards), wilds_in(cards))
    and 0 <= suit < rules.suits.size
    and 0 <= first_rank <= rules.suits[suit].size - cards.size
    and every at, card in cards {
      if card is :natural(its_suit, rank) { its_suit == suit and rank == first_rank + at }
    }
}

internal spec fn is_set(rules: Rules, rank: Int, cards: [Card]) -> Bool {
  has_allowed_size(rules.sets, cards.size - wilds_in(cards), wilds_in(cards))
    and (every card in cards {
      if card is :natural(_, its_rank) { its_rank == rank }
    })
    and match rules.set_suits {
      :mixed => true
      :same => every a in cards {
        every b in cards { a is :wild(_) or b is :wild(_) or a == b }
      }
      :different => cards.size <= rules.suits.size
        and every card in cards { card is :wild(_) or cards.count(other => other == card) == 1 }
    }
}

// How many copies of a card the groups have between them.
internal spec fn copies_in(groups: [Group], card: Card) -> Int {
  groups.sum(group => group.cards.count(member => member == card))
}

// Whether it's an allowed group with just the cards of two others, whatever their kinds.
internal spec fn is_join_of(rules: Rules, a: Group, b: Group, joined: Group) -> Bool {
  is_allowed(rules, joined) and every card: Card {
    joined.cards.count(member => member == card)
      == a.cards.count(member => member == card) + b.cards.count(member => member == card)
  }
}

// Whether no two of the groups could be one, however their cards were laid out.
internal spec fn are_fully_joined(rules: Rules, groups: [Group]) -> Bool {
  every later in 0..groups.size {
    every at in 0..later {
      every joined: Group { not is_join_of(rules, groups[at], groups[later], joined) }
    }
  }
}

// Whether it's an allowed group, of either kind, with just the other's cards and one more.
internal spec fn is_extension_of(rules: Rules, group: Group, added: Card, larger: Group) -> Bool {
  is_allowed(rules, larger) and every card: Card {
    larger.cards.count(member => member == card)
      == group.cards.count(member => member == card) + Int(card == added)
  }
}

// Whether none of the groups could take a leftover card, however its cards were then laid out.
internal spec fn have_no_room(rules: Rules, groups: [Group], leftover: Cards) -> Bool {
  every group in groups {
    every card: Card {
      every larger: Group {
        leftover.count(card) == 0 or not is_extension_of(rules, group, card, larger)
      }
    }
  }
}

// Whether every group is allowed, and the groups and the leftovers are exactly the hand.
internal spec fn is_grouping_of(rules: Rules, hand: Cards, grouping: Grouping) -> Bool {
  (every group in grouping.groups { is_allowed(rules, group) }) and every card: Card {
    copies_in(grouping.groups, card) + grouping.leftover.count(card) == hand.count(card)
  }
}

// Whether no allowed grouping of the hand leaves less than this.
internal spec fn cannot_be_beaten(rules: Rules, hand: Cards, penalty: Int) -> Bool {
  every other: Grouping {
    if is_grouping_of(rules, hand, other) { penalty <= cost(rules, other.leftover) }
  }
}

// Whether the deck has all of the hand and all of the seen cards, together.
internal spec fn can_show(rules: Rules, hand: Cards, seen: Cards) -> Bool {
  every card: Card {
    hand.count(card) + seen.count(card) <= rule_for(rules, card).copies
  }
}

// Whether the group is of the need's kind and size, and follows the game's other rules for groups.
internal spec fn meets(rules: Rules, need: Need, group: Group) -> Bool {
  any_size = Rules { ..rules, runs: of_any_size(rules.runs), sets: of_any_size(rules.sets) }
  is_allowed(any_size, group) and match need {
    :run(size) => group.cards.size == size and group.kind is :run(_, _)
    :set(size) => group.cards.size == size and group.kind is :set(_)
    :either(size) => group.cards.size == size
  }
}

internal spec fn of_any_size(optional_rule: GroupRule?) -> GroupRule? {
  rule = optional_rule else return none
  GroupRule { ..rule, min_size: 0, max_size: none }
}

// How many copies of a card a plan's groups have between them, held or not.
internal spec fn planned_in(groups: [PlannedGroup], card: Card) -> Int {
  groups.sum(planned => planned.group.cards.count(member => member == card))
}

internal spec fn missing_in(groups: [PlannedGroup], card: Card) -> Int {
  groups.sum(planned => planned.missing.count(member => member == card))
}

// Whether each card that's missing from the group is one of its own.
internal spec fn misses_own_cards(planned: PlannedGroup) -> Bool {
  every card: Card {
    planned.missing.count(member => member == card)
      <= planned.group.cards.count(member => member == card)
  }
}
