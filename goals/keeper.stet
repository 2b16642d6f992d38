// Finds how much of a hand a goal's groups can keep, by branch and bound. The rest of their cards
// are the ones that are missing.
//
// The search only shares out the held cards, into drafts that could each be finished alone. What
// the rest of a hand can add then doesn't depend on the drafts before it, so it can be remembered.
// But two drafts may be waiting for the same copy. So that's only a ceiling, and a way counts once
// the Finisher has finished all of its drafts together.
import ../card_order { CardOrder }
import ../cards { Card, Cards, Rank, Suit }
import ../fields
import ../rules/rulebook { Rulebook }
import ./card_set { CardSet }
import ./drafts { Draft }
import ./finisher { Finisher, Supply }
import ./prices { Prices }
import ./shapes { Needs, Shape, Shapes }

// A way scores this for each card that it keeps. It's more than the penalties of 21 cards, so those
// only break ties.
const card_score = 1 << 21

// The outlook when there's no way at all. No cards can make up for it.
const hopeless = Outlook { score: -(1 << 40), draws: CardSet() }

// The memo only saves time, so it's emptied at this size, which is some 35 MB.
const max_memo_size = 1 << 18

// What's left to share out.
data Position {
  naturals: Cards,
  natural_count: u16,
  needs: Needs,
  // The held wild cards that no draft has had room for.
  held_wilds: u8,
  // The wild cards, held or unseen, that no draft depends on.
  free_wilds: u8,
}

fn Position.without(self, card: Card) -> Position {
  Position { ..self, naturals: @naturals.without(card), natural_count: @natural_count - 1 }
}

fn Position.without_any(self, card: Card) -> Position {
  natural_count = @natural_count - u16(@naturals.count(card))
  Position { ..self, naturals: @naturals.without_any(card), natural_count }
}

// A ceiling on what the rest of a way adds to its score. `draws` has each card that the rest of a
// way which reaches that ceiling could be missing, and maybe others. It has the wild cards if there
// could be room for one more, even if none is unseen. A card that's here and can never help is
// never crossed off, and then every way that ties is searched for it.
data Outlook { score: Int, draws: CardSet }

fn Outlook.plus(self, gain: Int) -> Outlook { Outlook { ..self, score: @score + gain } }

fn Outlook.merge(edit self, other: Outlook) {
  if other.score > @score { self = other }
  if other.score == @score { @draws = @draws.union(other.draws) }
}

// What a search is for. Each looks for the ways that keep some number of cards.
type Job =
  // Stops at the first way.
  | count_kept
  // Goes on through the ways that tie, and crosses off each wanted card that one of them misses.
  | find_draws(wanted: CardSet)
  // Adds the kept cards' penalties to the score, and goes on to the way that scores most.
  | choose_plan(prices: Frozen<Prices>)

// One search of one hand.
type Attempt {
  job: Job,
  root: Position,
  // The least score that's of interest.
  target: Int,
  // The groups of the best way so far.
  found: List<Draft>? = none,
  is_done: Bool = false,
}

// It's for the ways that keep this many cards, and miss no more than this many wild cards.
fn Attempt.new(
  take job: Job,
  needs: Needs,
  hand: Cards,
  kept: Size,
  missing_wilds: Int,
) -> Attempt {
  root = Position {
    naturals: hand.naturals(),
    natural_count: u16(hand.naturals().size()),
    needs,
    held_wilds: u8(hand.wild_count()),
    free_wilds: u8(hand.wild_count() + missing_wilds),
  }

  Attempt { job, root, target: kept * card_score }
}

fn Attempt.rules_out(self, score: Int) -> Bool { score < @target or @is_done }

// The scratch space of one question about a goal. It may be about several hands, if the same cards
// are unseen.
internal type Keeper {
  book: read Rulebook,
  shapes: read Shapes,
  unseen: Cards,
  any_draw: CardSet,
  finisher: Finisher,
  // No plan is chosen by counting, so a goal that has no sets is free to go suit by suit.
  counting_order: CardOrder,
  memo: Map<Position, Outlook> = Map(),
  // The drafts on the way from an attempt's root to the position that's being visited.
  drafts: List<Draft> = [],
}

internal fn Keeper.new(book: Rulebook, shapes: Shapes, unseen: Cards) -> Keeper {
  has_sets = shapes.list.any(shape => not shape.is_run)
  Keeper {
    book,
    shapes,
    unseen,
    any_draw: CardSet.of(unseen).union(CardSet.wilds()),
    finisher: Finisher(book, shapes),
    counting_order: if has_sets { book.plan_order } else { :by_suit },
  }
}

// This is far quicker than a search that finds no way at any score.
internal fn Keeper.can_reach(edit self, hand: Cards) -> Bool {
  @finisher.can_reach(hand.plus(@unseen))
}

// The most cards of the hand that can be in the goal's groups, or none if it's out of reach.
internal fn Keeper.most_kept(edit self, hand: Cards) -> Int? {
  if not @can_reach(hand) { return none }
  var kept = min(hand.size(), @shapes.all_needs.size)
  loop {
    var attempt = Attempt(:count_kept, @shapes.all_needs, hand, kept, @unseen.wild_count())
    if @search(edit attempt) { return kept }
    kept -= 1
  }
}

// The unseen cards that would let one more be kept, or none if no way keeps this many. It's only
// right if no way keeps more.
internal fn Keeper.draws(edit self, hand: Cards, kept: Size) -> CardSet? {
  asked = if kept < @shapes.all_needs.size { CardSet.of(@unseen) } else { CardSet() }
  var attempt = Attempt(:find_draws(asked), @shapes.all_needs, hand, kept, @unseen.wild_count())
  if @search(edit attempt) and attempt.job is :find_draws(useless) {
    asked.except(useless)
  } else {
    none
  }
}

// The groups of a best plan, or none if the goal is out of reach. It changes what a score is, and
// so it's the keeper's last call.
internal fn Keeper.best_groups(take self, hand: Cards) -> List<Draft>? {
  kept = try @most_kept(hand)
  @memo.clear()
  prices = Frozen.of(Prices(@book, hand))
  for missing_wilds in 0..=@unseen.wild_count() {
    var attempt = Attempt(:choose_plan(prices), @shapes.all_needs, hand, kept, missing_wilds)
    if @search(edit attempt) { return attempt.found }
  }

  panic("some way keeps that many cards")
}

// Returns whether it found a way.
fn Keeper.search(edit self, edit attempt: Attempt) -> Bool {
  _ = @visit(edit attempt, attempt.root, 0)
  attempt.found is not none
}

// Tries each way on from here that could change the answer.
fn Keeper.visit(edit self, edit attempt: Attempt, position: Position, score: Int) -> Outlook {
  if position.needs.bits == 0 or position.natural_count == 0 {
    return @arrive(edit attempt, position, score)
  }

  rough = @outlook(attempt.job, position, position.needs.size)
  if attempt.rules_out(score + rough.score) { return rough }
  known = @memo.get(position) else @outlook(attempt.job, position, @room_need_by_need(position))
  if not @could_matter(attempt, known.plus(score)) { return known }

  // allow(may-not-terminate): Each level has at least one card fewer.
  outlook = @branch(edit attempt, position, score)
  lowest = if outlook.score <= known.score { outlook } else { known }
  if @memo.size == max_memo_size { @memo.clear() }
  @memo[position] = lowest
  lowest
}

// Whether a way with this outlook could change the attempt's answer.
fn Keeper.could_matter(self, attempt: Attempt, whole: Outlook) -> Bool {
  if attempt.rules_out(whole.score) { return false }
  match attempt.job {
    :count_kept | :choose_plan(_) => true
    // Once one way has reached the target, another that ties has to show a new draw.
    :find_draws(wanted) => whole.score > attempt.target
      or attempt.found is none
      or @could_miss_wanted(wanted, attempt.root.held_wilds, whole.draws)
  }
}

// Whether the drafts so far, or the rest of a way that has these draws, could miss a wanted card.
fn Keeper.could_miss_wanted(self, wanted: CardSet, held_wilds: Int, later: CardSet) -> Bool {
  var draws = later, earlier_room = @drafts.sum(draft => draft.wild_room())
  for draft in reverse @drafts {
    if wanted.overlaps(draws) { break }
    earlier_room -= draft.wild_room()
    draws = draft.draws(@book, @unseen, max(held_wilds - earlier_room, 0), draws)
  }

  wanted.overlaps(draws)
}

// The next card either starts a draft, or all of its copies are spare.
fn Keeper.branch(edit self, edit attempt: Attempt, position: Position, score: Int) -> Outlook {
  (suit, rank) = @next_card(attempt.job, position.naturals) else panic("a natural card is left")
  card = Card.natural(suit, rank)
  gain = @score_of(attempt.job, card)
  var best = hopeless
  for shape in @shapes.list {
    needs = position.needs.after(shape) else continue
    rest = Position { ..position.without(card), needs }
    draft = Draft(shape, suit, rank)
    best.merge(
      @grow(edit attempt, draft, draft.partners(@book, rest.naturals), rest, score + gain)
        .plus(gain)
    )
  }

  best.merge(@visit(edit attempt, position.without_any(card), score))
  best
}

// Tries the draft with each choice of its held partners.
fn Keeper.grow(
  edit self,
  edit attempt: Attempt,
  draft: Draft,
  partners: u64,
  position: Position,
  score: Int,
) -> Outlook {
  unfilled = max(draft.holes_after(partners) - min(draft.wild_room(), position.held_wilds), 0)
  rough =
    @outlook(attempt.job, position, draft.holes - unfilled + position.needs.size, draft.wild_room())
  if attempt.rules_out(score + rough.score) { return rough }

  var best = hopeless
  for field in fields.indexes(partners) {
    (grown, later) = draft.grown(@book, partners, field)
    card = draft.card(field)
    gain = @score_of(attempt.job, card)
    best.merge(@grow(edit attempt, grown, later, position.without(card), score + gain).plus(gain))
  }

  best.merge(@close(edit attempt, draft, position, score))
  best
}

// Goes on to the next draft, with no more held natural cards in this one. It takes all the held
// wild cards that it has room for, since each keeps a card wherever it goes.
fn Keeper.close(
  edit self,
  edit attempt: Attempt,
  draft: Draft,
  position: Position,
  score: Int,
) -> Outlook {
  needed = draft.holes_after(draft.partners(@book, @unseen))
  if needed > min(draft.wild_room(), position.free_wilds) { return hopeless }
  placed = min(draft.wild_room(), position.held_wilds)
  rest = Position {
    ..position,
    held_wilds: position.held_wilds - u8(placed),
    free_wilds: position.free_wilds - u8(needed),
  }

  gain = score_of_wilds(attempt.job, position, placed)
  @drafts.push(draft)
  after = @visit(edit attempt, rest, score + gain)
  _ = @drafts.pop()
  Outlook {
    score: gain + after.score,
    draws: draft.draws(@book, @unseen, position.held_wilds, after.draws),
  }
}

// The groups of any needs that are left have no held natural card, but may take held wild ones.
fn Keeper.arrive(edit self, edit attempt: Attempt, position: Position, score: Int) -> Outlook {
  most = min(position.held_wilds, @shapes.wild_room(position.needs))
  draws = if position.needs.bits == 0 { CardSet() } else { @any_draw }
  for placed in reverse 0..most + 1 {
    total = score + score_of_wilds(attempt.job, position, placed)
    if not @could_matter(attempt, Outlook { score: total, draws }) { break }
    supply = Supply {
      naturals: @unseen.naturals(),
      wilds: attempt.root.free_wilds,
      min_wilds: attempt.root.held_wilds - position.held_wilds + placed,
    }

    attempt.found = @finisher.finish(@drafts, position.needs, supply) else continue
    match edit attempt.job {
      :count_kept => attempt.is_done = true
      :find_draws(wanted) => {
        @finisher.cross_off(edit wanted, @drafts, position.needs, supply)
        attempt.is_done = wanted.is_empty()
      }
      :choose_plan(_) => attempt.target = total + 1
    }
  }

  Outlook { score: score_of_wilds(attempt.job, position, most), draws }
}

fn Keeper.next_card(self, job: Job, naturals: Cards) -> (Suit, Rank)? {
  match job {
    :count_kept | :find_draws(_) => @counting_order.first(naturals)
    :choose_plan(prices) => prices.costliest(naturals)
  }
}

fn Keeper.score_of(self, job: Job, card: Card) -> Int {
  card_score + if job is :choose_plan(_) { @book.penalty(card) } else { 0 }
}

// The score for keeping this many more of the held wild cards.
fn score_of_wilds(job: Job, position: Position, count: Int) -> Int {
  count * card_score
    + if job is :choose_plan(prices) { prices.of_wilds(position.held_wilds, count) } else { 0 }
}

// The outlook without a search, if at most this many of the cards that are left can be kept.
// `open_room` is how many wild cards an open draft could take.
inline fn Keeper.outlook(
  self,
  job: Job,
  position: Position,
  room: Int,
  open_room: Int = 0,
) -> Outlook {
  var wilds = Int(position.held_wilds)
  if wilds > open_room {
    wilds = min(wilds, open_room + @shapes.wild_room(position.needs))
  }

  count = min(room, position.natural_count + wilds)
  price = if job is :choose_plan(prices) {
    prices.of_costliest(position.naturals, position.held_wilds, wilds, count)
  } else {
    0
  }

  Outlook { score: count * card_score + price, draws: @any_draw }
}

// A ceiling on the cards that can be kept, from what each need could keep if it were the only one.
fn Keeper.room_need_by_need(self, position: Position) -> Int {
  // With no cards to spare, it seldom rules out enough to pay for itself.
  if position.natural_count <= position.needs.size { return position.needs.size }
  naturals =
    @shapes.best_for_each(position.needs, shape => @most_naturals(shape, position.naturals))
  min(naturals + position.held_wilds, position.needs.size)
}

// The most of these cards that one group of this shape could have.
fn Keeper.most_naturals(self, shape: Shape, naturals: Cards) -> Int {
  var most = 0
  for card in naturals.distinct() {
    draft = Draft(shape, card.word(), card.field())
    most = max(most, shape.size - draft.holes_after(draft.partners(@book, naturals.without(card))))
    if most == shape.size { break }
  }

  most
}
