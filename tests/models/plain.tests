// The rules in their slow and obvious form, on lists of cards. It calls none of the package's code.
import melds { Card, CardRule, Draw, Ending, Group, GroupRule, Grouping, Rules }
import ../helpers/dealing { deck_of }

pub fn rule_for(rules: Rules, card: Card) -> CardRule {
  match card {
    :natural(suit, rank) => rules.suits[suit][rank]
    :wild(kind) => rules.wilds[kind]
  }
}

pub fn cost(rules: Rules, cards: [Card]) -> Int { cards.sum(card => rule_for(rules, card).penalty) }

data Natural { suit: Int, rank: Int }

fn naturals_in(cards: [Card]) -> List<Natural> {
  cards.filter_map(card => if card is :natural(suit, rank) { Natural { suit, rank } } else { none })
}

fn has_allowed_size(optional_rule: GroupRule?, cards: [Card]) -> Bool {
  rule = optional_rule else return false
  wilds = cards.count(card => card is :wild(_))
  cards.size >= rule.min_size
    and cards.size <= (rule.max_size else cards.size)
    and cards.size - wilds >= rule.min_naturals
    and wilds <= (rule.max_wilds else wilds)
}

// Whether the cards can be laid on neighboring ranks of one suit, each natural card on its own
// rank.
pub fn is_run(rules: Rules, cards: [Card]) -> Bool {
  if not has_allowed_size(rules.runs, cards) { return false }
  naturals = naturals_in(cards)
  if naturals.any(card => card.suit != naturals[0].suit) { return false }
  if naturals.any(card => naturals.count(other => other == card) > 1) { return false }
  for start in 0..=rules.suits[0].size - cards.size {
    if naturals.all(card => start <= card.rank < start + cards.size) { return true }
  }

  false
}

pub fn is_set(rules: Rules, cards: [Card]) -> Bool {
  if not has_allowed_size(rules.sets, cards) { return false }
  naturals = naturals_in(cards)
  if naturals.any(card => card.rank != naturals[0].rank) { return false }
  match rules.set_suits {
    :mixed => true
    :same => naturals.all(card => card.suit == naturals[0].suit)
    :different => {
      cards.size <= rules.suits.size
        and naturals.all(card => naturals.count(other => other == card) == 1)
    }
  }
}

// The least penalty of every part of the hand. Bit i of an index says whether the part has hand[i].
pub fn penalties_of_parts(rules: Rules, hand: [Card]) -> List<Int> {
  var least = List<Int>(), groups = List<Int>()
  for part in 0..1 << hand.size {
    var cards = List<Card>()
    for at, card in hand {
      if ((part >> at) & 1) == 1 { cards.push(card) }
    }

    if is_run(rules, cards) or is_set(rules, cards) { groups.push(part) }
    var best = cost(rules, cards)
    for group in groups {
      if (group & part) == group { best = min(best, least[part - group]) }
    }

    least.push(best)
  }

  least
}

pub fn penalty(rules: Rules, hand: [Card]) -> Int {
  penalties_of_parts(rules, hand)[(1 << hand.size) - 1]
}

// Whether a group is allowed, is what it says that it is, and has a run's cards in their places.
pub fn is_laid_out(rules: Rules, group: Group) -> Bool {
  match group.kind {
    :set(rank) => is_set(rules, group.cards) and naturals_in(group.cards)[0].rank == rank
    :run(suit, first_rank) => {
      if first_rank + group.cards.size > rules.suits[suit].size { return false }
      for at, card in group.cards {
        if card is not :wild(_) and card != :natural(suit, first_rank + at) { return false }
      }

      is_run(rules, group.cards)
    }
  }
}

// Whether a grouping has exactly the hand's cards, in allowed groups, and adds up its penalty
// right.
pub fn is_sound(rules: Rules, hand: [Card], grouping: Grouping) -> Bool {
  leftover = grouping.leftover.list()
  shown = grouping.groups.flat_map(group => group.cards) + leftover
  shown.size == hand.size
    and hand.all(card => shown.count(other => other == card) == hand.count(other => other == card))
    and grouping.groups.all(group => is_laid_out(rules, group))
    and grouping.penalty == cost(rules, leftover)
}

// The penalty that's left by discarding each card of the hand in turn.
pub fn penalties_after_discard(rules: Rules, hand: [Card]) -> List<Int> {
  least = penalties_of_parts(rules, hand)
  List.filled_by(hand.size, at => least[least.size - 1 - (1 << at)])
}

// Tries every card of the deck that isn't all visible, and lists those that help, best first.
pub fn useful_draws(rules: Rules, hand: [Card], seen: [Card], ending: Ending) -> List<Draw> {
  var deck = List<Card>(), draws = List<Draw>()
  for suit, ranks in rules.suits {
    for rank in 0..ranks.size { deck.push(:natural(suit, rank)) }
  }

  for kind in 0..rules.wilds.size { deck.push(:wild(kind)) }

  current = penalty(rules, hand)
  for card in deck {
    unseen = rule_for(rules, card).copies - (hand + seen).count(visible => visible == card)
    if unseen == 0 { continue }
    after = match ending {
      :keep_all => penalty(rules, hand + [card])
      :discard_one =>
        penalties_after_discard(rules, hand + [card]).min() else panic("it has a card")
    }

    if after < current { draws.push(Draw { card, unseen, penalty: after }) }
  }

  draws.sorted_by(draw => draw.penalty)
}

// A group can always take the natural card that a wild one stands for, if the deck has it. So this
// only tries whole stretches of a suit or of a rank, with each number of wild cards.
pub fn deck_has_group(rules: Rules, is_group: fn([Card]) -> Bool) -> Bool {
  deck = deck_of(rules)
  wilds = deck.filter(card => card is :wild(_))
  var distinct = copy deck, lines = List<List<Card>>()
  distinct.dedup()
  for line in 0..max(rules.suits.size, rules.suits[0].size) {
    lines.push(distinct.filter(card => card is :natural(suit, _) and suit == line))
    lines.push(distinct.filter(card => card is :natural(_, rank) and rank == line))
    lines.push(deck.filter(card => card is :natural(_, rank) and rank == line))
  }

  for line in lines {
    for start in 0..line.size {
      for end in start + 1..=line.size {
        for count in 0..=wilds.size {
          if is_group(line[start..end] + wilds[..count]) { return true }
        }
      }
    }
  }

  false
}
