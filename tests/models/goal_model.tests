// Goals in their slow and obvious form. It tries every group for each need in turn, on lists of
// cards, and calls none of the package's code.
import melds { Card, GoalDiscard, GoalDiscards, GoalDraw, GoalPlan, GroupRule, Need, Rules }
import ../helpers/dealing { deck_of, without }
import ../helpers/games { gin, sevens }
import ../helpers/notation { listed }
import ./plain

// The game's rules, with the need's size in place of the game's, and only its kinds of group.
fn rules_for(rules: Rules, need: Need) -> Rules {
  match need {
    :run(size) => Rules { ..rules, runs: sized(rules.runs, size), sets: none }
    :set(size) => Rules { ..rules, runs: none, sets: sized(rules.sets, size) }
    :either(size) => Rules { ..rules, runs: sized(rules.runs, size), sets: sized(rules.sets, size) }
  }
}

fn sized(rule: GroupRule?, size: Int) -> GroupRule? {
  GroupRule { ..try rule, min_size: size, max_size: size }
}

// Every group for the need that can be made from these cards, which are in the deck's order.
fn groups_for(rules: Rules, need: Need, cards: [Card]) -> List<List<Card>> {
  allowed = rules_for(rules, need)
  var groups = Set<List<Card>>()
  for line in 0..max(rules.suits.size, rules.suits[0].size) {
    in_suit = cards.filter(card => card is :wild(_) or (card is :natural(its, _) and its == line))
    in_rank = cards.filter(card => card is :wild(_) or (card is :natural(_, its) and its == line))
    for group in selections(in_suit, need.size()) + selections(in_rank, need.size()) {
      if plain.is_run(allowed, group) or plain.is_set(allowed, group) { groups.add(group) }
    }
  }

  groups.keys()
}

// Every way to choose this many of the cards. Copies of a card have to be next to each other.
fn selections(cards: [Card], size: Int) -> List<List<Card>> {
  if size == 0 { return [[]] }
  var found = List<List<Card>>()
  for at in 0..=cards.size - size {
    if at > 0 and cards[at] == cards[at - 1] { continue }
    for rest in selections(cards[at + 1..], size - 1) { found.push([cards[at]] + rest) }
  }

  found
}

// What a plan is judged by, with what matters most first.
pub data Shortfall { missing: Int, missing_wilds: Int, spare_cost: Int }

Shortfall is Ordered

pub fn shortfall_of(rules: Rules, plan: GoalPlan) -> Shortfall {
  Shortfall {
    missing: plan.cards_away,
    missing_wilds: plan.groups.sum(planned => planned.missing.count(card => card is :wild(_))),
    spare_cost: plain.cost(rules, plan.spare.list()),
  }
}

// Whether a plan has a group for each need, that's made of the hand and unseen cards as it says.
pub fn is_sound(rules: Rules, needs: [Need], hand: [Card], seen: [Card], plan: GoalPlan) -> Bool {
  if plan.groups.size != needs.size { return false }
  for at, planned in plan.groups {
    if not plain.is_laid_out(rules_for(rules, needs[at]), planned.group) { return false }
  }

  held = plan.groups.flat_map(planned => without(planned.group.cards, planned.missing))
  missing = plan.groups.flat_map(planned => planned.missing)
  without(hand, held + plan.spare.list()).is_empty()
    and lacking(deck_of(rules), hand + seen + missing).is_empty()
    and plan.cards_away == missing.size
}

// The groups are listed once, for a hand and the questions that follow from it.
pub type GoalModel { rules: Rules, groups: List<List<List<Card>>> }

pub fn GoalModel.new(take rules: Rules, needs: [Need], seen: [Card]) -> GoalModel {
  cards = without(deck_of(rules), seen)
  GoalModel { groups: needs.map(need => groups_for(rules, need, cards)), rules }
}

// The best way to make a group for each need from this one on, with at most this many unseen cards.
fn GoalModel.best(self, need: Size, hand: [Card], unseen: [Card], most: Int) -> Shortfall? {
  if need == @groups.size {
    return Shortfall { missing: 0, missing_wilds: 0, spare_cost: plain.cost(@rules, hand) }
  }

  var best: Shortfall? = none
  for group in @groups[need] {
    if group.count(card => not hand.has(card)) > most { continue }
    missing = lacking(hand, group)
    if missing.size > most or not lacking(unseen, missing).is_empty() { continue }
    rest = @best(need + 1, lacking(group, hand), without(unseen, missing), most - missing.size)
      else continue

    whole = Shortfall {
      missing: missing.size + rest.missing,
      missing_wilds: missing.count(card => card is :wild(_)) + rest.missing_wilds,
      spare_cost: rest.spare_cost,
    }

    best = min(whole, best else whole)
  }

  best
}

// The wanted cards that aren't among those that are held.
fn lacking(held: [Card], wanted: [Card]) -> List<Card> {
  var rest = copy wanted
  for card in held {
    if rest.find(card) is some(at) { _ = rest.remove(at) }
  }

  rest
}

// The shortfall of a best plan, or none if the goal is out of reach.
pub fn GoalModel.shortfall(self, hand: [Card], seen: [Card]) -> Shortfall? {
  unseen = without(deck_of(@rules), hand + seen)
  for most in 0..=@groups.sum(groups => groups.first()?.size else 0) {
    if @best(0, hand, unseen, most) is some(best) { return best }
  }

  none
}

pub fn GoalModel.draws(self, hand: [Card], seen: [Card]) -> List<GoalDraw> {
  away = @shortfall(hand, seen)?.missing else return []
  unseen = without(deck_of(@rules), hand + seen)
  var draws = List<GoalDraw>()
  for copies in unseen.chunks_by(card => card) {
    if @best(0, hand + copies[..1], without(unseen, copies[..1]), away - 1) is not none {
      draws.push(GoalDraw { card: copies[0], unseen: copies.size })
    }
  }

  draws
}

pub fn GoalModel.discards(self, hand: [Card], seen: [Card]) -> GoalDiscards? {
  var options = deck_of(@rules).filter(card => hand.has(card))
  options.dedup()
  after = options.map(card => @shortfall(without(hand, [card]), seen + [card])?.missing)
  cards_away = try after.filter_map(away => away).min()
  var cards = List<GoalDiscard>()
  for at, card in options {
    if after[at] != cards_away { continue }
    outs = @draws(without(hand, [card]), seen + [card]).sum(draw => draw.unseen)
    cards.push(GoalDiscard { card, outs })
  }

  GoalDiscards { cards: cards.sorted_by(discard => -discard.outs), cards_away }
}

test "the model lets no card serve twice, waits for no seen copy, and finds a goal out of reach" {
  model = GoalModel(gin(), [:set(3), :run(4)], [])
  hand = listed(sevens)
  expect model.shortfall(hand, []) == Shortfall { missing: 1, missing_wilds: 0, spare_cost: 10 }
  expect model.shortfall(hand, listed("7s"))
    == Shortfall { missing: 2, missing_wilds: 0, spare_cost: 14 }
  expect GoalModel(gin(), [:set(5)], []).shortfall(hand, []) is none
}
