// Finds how much of a hand a goal's groups can keep, by branch and bound. The rest of their cards
// are the ones that are missing.
//
// The search only shares out the held cards, into drafts that could each be finished alone. What
// the rest of a hand can add then doesn't depend on the drafts before it, so it can be remembered.
// But two drafts may be waiting for the same copy. So that's only a ceiling, and a way counts once
// the Finisher has finished all of its drafts together.
import ./cards { Card, Cards, Rank, Suit }
import ./drafts { Draft }
import ./fields
import ./finishing { Finisher, Supply }
import ./prices { Prices }
import ./rules { Rulebook }
import ./search { next_card }
import ./shapes { Needs, Shape, Shapes }

// A way scores this for each card that it keeps. It's more than the penalties of 21 cards, so those
// only break ties.
const card_score = 1 << 21

// The ceiling when there's no way at all. No cards can make up for it.
const hopeless = -(1 << 40)

// No way scores this much.
const perfect = 1 << 40

// The memo only saves time, so it's emptied at this size, which is some 100 MB.
const max_memo_size = 1 << 19

// What's left to share out.
data Position {
  naturals: Cards,
  needs: Needs,
  // The held wild cards that no draft has had room for.
  held_wilds: u8,
  // The wild cards, held or unseen, that no draft depends on.
  free_wilds: u8,
}

// The scratch space of one question about a goal. It may be about several hands, if the same cards
// are unseen.
internal type Keeper {
  book: read Rulebook,
  shapes: read Shapes,
  unseen: Cards,
  finisher: Finisher,
  // It's there if the kept cards' penalties count toward the score.
  prices: Prices? = none,
  // The most that each position can add to a score.
  memo: Map<Position, Int> = Map(),
  // Where the search of this hand began, and the drafts on the way from there.
  root: Position? = none,
  drafts: List<Draft> = [],
  // The least score that's of interest.
  target: Int = 0,
  // The groups of the best way so far.
  found: List<Draft>? = none,
}

internal fn Keeper.new(book: Rulebook, shapes: Shapes, unseen: Cards) -> Keeper {
  Keeper { book, shapes, unseen, finisher: Finisher(book, shapes) }
}

// The most cards of the hand that can be in the goal's groups, or none if it's out of reach.
internal fn Keeper.most_kept(edit self, hand: Cards) -> Int? {
  if not @finisher.can_reach(hand.plus(@unseen)) { return none }
  var kept = min(hand.size(), @shapes.all_needs.size)
  while @search(hand, kept, @unseen.wild_count()) is none { kept -= 1 }
  kept
}

// The groups of a best plan, or none if the goal is out of reach. It changes what a score is, and
// so it's the keeper's last call.
internal fn Keeper.best_groups(take self, hand: Cards) -> List<Draft>? {
  kept = try @most_kept(hand)
  @memo.clear()
  @prices = Prices(@book, hand)
  for missing_wilds in 0..=@unseen.wild_count() {
    if @search(hand, kept, missing_wilds) is some(groups) { return groups }
  }

  panic("some way keeps that many cards")
}

// Groups that keep this many cards, and miss no more than this many wild cards.
fn Keeper.search(edit self, hand: Cards, kept: Size, missing_wilds: Int) -> List<Draft>? {
  root = Position {
    naturals: hand.naturals(),
    needs: @shapes.all_needs,
    held_wilds: u8(hand.wild_count()),
    free_wilds: u8(hand.wild_count() + missing_wilds),
  }

  (@root, @target) = (root, kept * card_score)
  _ = @visit(root, 0)
  @found.take()
}

// Tries each way on from here that may bring the score up to the target. Returns a ceiling on what
// any way on from here adds to it.
fn Keeper.visit(edit self, position: Position, score: Int) -> Int {
  if position.needs.bits == 0 { return @arrive(position, score) }
  (suit, rank) = @next_card(position.naturals) else return @arrive(position, score)
  rough = @ceiling(position, position.needs.size)
  if score + rough < @target { return rough }
  known = @memo.get(position) else @ceiling(position, @room_need_by_need(position))
  if score + known < @target { return known }

  // allow(may-not-terminate): Each level has at least one card fewer.
  ceiling = min(known, @branch(position, suit, rank, score))
  if @memo.size == max_memo_size { @memo.clear() }
  @memo[position] = ceiling
  ceiling
}

// This card either starts a draft, or all of its copies are spare.
fn Keeper.branch(edit self, position: Position, suit: Suit, rank: Rank, score: Int) -> Int {
  card = Card.natural(suit, rank)
  gain = @score_of(card)
  var best = hopeless
  for shape in @shapes.list {
    needs = position.needs.after(shape) else continue
    rest = Position { ..position, naturals: position.naturals.without(card), needs }
    draft = Draft(shape, suit, rank)
    partners = draft.partners(@book, rest.naturals)
    best = max(best, gain + @grow(draft, partners, rest, score + gain))
  }

  max(best, @visit(Position { ..position, naturals: position.naturals.without_any(card) }, score))
}

// Tries the draft with each choice of its held partners.
fn Keeper.grow(edit self, draft: Draft, partners: u64, position: Position, score: Int) -> Int {
  unfilled = max(draft.holes_after(partners) - min(draft.wild_room(), position.held_wilds), 0)
  rough = @ceiling(position, draft.holes - unfilled + position.needs.size)
  if score + rough < @target { return rough }

  var best = hopeless
  for field in fields.indexes(partners) {
    (grown, later) = draft.grown(@book, partners, field)
    rest = Position { ..position, naturals: position.naturals.without(draft.card(field)) }
    gain = @score_of(draft.card(field))
    best = max(best, gain + @grow(grown, later, rest, score + gain))
  }

  max(best, @close(draft, position, score))
}

// Goes on to the next draft, with no more held natural cards in this one. It takes all the held
// wild cards that it has room for, since each keeps a card wherever it goes.
fn Keeper.close(edit self, draft: Draft, position: Position, score: Int) -> Int {
  needed = draft.holes_after(draft.partners(@book, @unseen))
  if needed > min(draft.wild_room(), position.free_wilds) { return hopeless }
  placed = min(draft.wild_room(), position.held_wilds)
  rest = Position {
    ..position,
    held_wilds: position.held_wilds - u8(placed),
    free_wilds: position.free_wilds - u8(needed),
  }

  gain = @score_of_wilds(position, placed)
  @drafts.push(draft)
  ceiling = gain + @visit(rest, score + gain)
  _ = @drafts.pop()
  ceiling
}

// The groups of any needs that are left have no held natural card, but may take held wild ones.
fn Keeper.arrive(edit self, position: Position, score: Int) -> Int {
  root = @root else panic("a search has begun")
  most = min(position.held_wilds, @shapes.wild_room(position.needs))
  for placed in reverse 0..most + 1 {
    total = score + @score_of_wilds(position, placed)
    if total < @target { break }
    supply = Supply {
      naturals: @unseen.naturals(),
      wilds: root.free_wilds,
      min_wilds: root.held_wilds - position.held_wilds + placed,
    }

    if @finisher.finish(@drafts, position.needs, supply) is some(groups) {
      (@found, @target) = (groups, if @prices is none { perfect } else { total + 1 })
    }
  }

  @score_of_wilds(position, most)
}

fn Keeper.next_card(self, naturals: Cards) -> (Suit, Rank)? {
  if @prices is some(prices) { prices.costliest(naturals) } else { next_card(@book, naturals) }
}

fn Keeper.score_of(self, card: Card) -> Int {
  card_score + if @prices is none { 0 } else { @book.penalty(card) }
}

// The score for keeping this many more of the held wild cards.
fn Keeper.score_of_wilds(self, position: Position, count: Int) -> Int {
  count * card_score + (@prices?.of_wilds(position.held_wilds, count) else 0)
}

// A ceiling on the score of what's left, if at most this many of its cards can be kept.
fn Keeper.ceiling(self, position: Position, room: Int) -> Int {
  count = min(room, position.naturals.size() + position.held_wilds)
  count * card_score + (@prices?.of_costliest(position.naturals, position.held_wilds, count) else 0)
}

// A ceiling on the cards that can be kept, from what each need could keep if it were the only one.
fn Keeper.room_need_by_need(self, position: Position) -> Int {
  naturals =
    @shapes.best_for_each(position.needs, shape => @most_naturals(shape, position.naturals))
  min(naturals + position.held_wilds, position.needs.size)
}

// The most of these cards that one group of this shape could have.
fn Keeper.most_naturals(self, shape: Shape, naturals: Cards) -> Int {
  var most = 0
  for card in naturals.distinct() {
    draft = Draft(shape, card.word(), card.field())
    most = max(most, shape.size - draft.holes_after(draft.partners(@book, naturals.without(card))))
    if most == shape.size { break }
  }

  most
}
