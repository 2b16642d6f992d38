// Finds some way to finish a goal's groups from a supply of cards, or shows that there's none.
import ../cards { Card, Cards }
import ../fields
import ../rules/rulebook { Rulebook }
import ./card_set { CardSet }
import ./drafts { Draft }
import ./shapes { Needs, Shape, Shapes }

// Any wild card does the same job, so only their number matters. At least `min_wilds` of them have
// to be used.
internal data Supply { naturals: Cards, wilds: Int, min_wilds: Int = 0 }

internal fn Supply.new(cards: Cards) -> Supply {
  Supply { naturals: cards.naturals(), wilds: cards.wild_count() }
}

fn Supply.without(self, card: Card) -> Supply {
  Supply { ..self, naturals: @naturals.without(card) }
}

fn Supply.without_wilds(self, count: Int) -> Supply {
  Supply { ..self, wilds: @wilds - count, min_wilds: max(@min_wilds - count, 0) }
}

// The dead ends only save time, so they're forgotten at this many, which is some 30 MB.
const max_dead_ends = 1 << 18

internal type Finisher { book: read Rulebook, shapes: read Shapes, dead_ends: Set<(Needs, Supply)> }

internal fn Finisher.new(book: Rulebook, shapes: Shapes) -> Finisher {
  Finisher { book, shapes, dead_ends: Set() }
}

// Whether the goal could be met by someone who held all of these cards.
internal fn Finisher.can_reach(edit self, cards: Cards) -> Bool {
  @finish([], @shapes.all_needs, Supply(cards)) is not none
}

// Finishes each draft, and then makes a group for each of the needs, and returns them in that
// order. The holes that are left in them are for wild cards.
internal fn Finisher.finish(
  edit self,
  drafts: [Draft],
  needs: Needs,
  supply: Supply,
) -> List<Draft>? {
  // allow(may-not-terminate): Each level uses or drops a card, or finishes a draft.
  first = drafts.first() else return @start(needs, supply)
  @fill(first, first.partners(@book, supply.naturals), drafts[1..], needs, supply)
}

// Takes each card out of `wanted` that some way to finish could use. The wild cards go if a way
// could use more of them than it has to.
internal fn Finisher.cross_off(
  edit self,
  edit wanted: CardSet,
  drafts: [Draft],
  needs: Needs,
  supply: Supply,
) {
  one_more = Supply { ..supply, min_wilds: supply.min_wilds + 1 }
  if wanted.overlaps(CardSet.wilds()) and @finish(drafts, needs, one_more) is not none {
    wanted = wanted.except(CardSet.wilds())
  }

  for at, draft in drafts {
    for field in fields.indexes(draft.partners(@book, supply.naturals)) {
      card = draft.card(field)
      if not wanted.has(card) { continue }
      with_card = [draft.with_card(field)] + drafts[..at] + drafts[at + 1..]
      if @finish(with_card, needs, supply.without(card)) is not none { wanted.remove(card) }
    }
  }

  for shape in @shapes.list {
    rest = needs.after(shape) else continue
    for card in supply.naturals.distinct() {
      if not wanted.has(card) { continue }
      with_card = [Draft(shape, card.word(), card.field())] + drafts
      if @finish(with_card, rest, supply.without(card)) is not none { wanted.remove(card) }
    }
  }
}

// Tries each way to finish one draft, until one of them lets the rest be finished.
fn Finisher.fill(
  edit self,
  draft: Draft,
  partners: u64,
  later: [Draft],
  needs: Needs,
  supply: Supply,
) -> List<Draft>? {
  wilds = min(draft.wild_room(), supply.wilds)
  if draft.holes_after(partners) > wilds { return none }
  if supply.min_wilds > 0
      and supply.min_wilds > wilds + later.sum(it => it.wild_room()) + @shapes.wild_room(needs) {
    return none
  }

  for field in fields.indexes(partners) {
    (grown, rest) = draft.grown(@book, partners, field)
    if @fill(grown, rest, later, needs, supply.without(draft.card(field))) is some(groups) {
      return groups
    }
  }

  if draft.holes > wilds { return none }
  var groups = try @finish(later, needs, supply.without_wilds(draft.holes))
  groups.insert(0, draft)
  groups
}

// The supply's first card either starts a group, or none of its copies is used.
fn Finisher.start(edit self, needs: Needs, supply: Supply) -> List<Draft>? {
  if supply.min_wilds > @shapes.wild_room(needs) { return none }
  if needs.bits == 0 { return [] }
  if @dead_ends.has((needs, supply)) or not @has_enough(needs, supply) { return none }
  (suit, rank) = try @book.plan_order.first(supply.naturals)
  card = Card.natural(suit, rank)
  for shape in @shapes.list {
    rest = needs.after(shape) else continue
    if @finish([Draft(shape, suit, rank)], rest, supply.without(card)) is some(groups) {
      return groups
    }
  }

  groups = @start(needs, Supply { ..supply, naturals: supply.naturals.without_any(card) })
  if groups is none {
    if @dead_ends.size == max_dead_ends { @dead_ends.clear() }
    @dead_ends.add((needs, supply))
  }

  groups
}

// Whether there are enough cards, and each need could be met if it were the only one.
fn Finisher.has_enough(self, needs: Needs, supply: Supply) -> Bool {
  if supply.naturals.size() + supply.wilds < needs.size { return false }
  var unmet = needs.bits
  for shape in @shapes.list {
    if (unmet & shape.serves) != 0 and @can_make(shape, supply) { unmet &= ~shape.serves }
  }

  unmet == 0
}

fn Finisher.can_make(self, shape: Shape, supply: Supply) -> Bool {
  supply.naturals.distinct().any(card => {
    draft = Draft(shape, card.word(), card.field())
    draft.holes_after(draft.partners(@book, supply.naturals.without(card)))
      <= min(shape.max_wilds, supply.wilds)
  })
}
