// Follows a search, and appraises the hands that it's stuck in.
//
// The best appraisal of a hand is worth what its leftovers would cost if groups could be made in
// fractions. That's a linear program, which takes as long as some thousands of the search's steps.
// So a quick search never gets one, and a slow one gets them for smaller and smaller hands.
import ../cards { Card, Cards, max_suits, wild_word }
import ../fields
import ../groups/picks { Picks }
import ../proofs/partitions { is_floor }
import ../rules/rulebook { Rulebook }
import ../turn { Ending }
import ./appraisal { Appraisal, point }
import ./simplex { Bundle, Item }

// The steps that a search takes before its first appraisal.
const first_patience = 2000

// A step of the search takes about as long as a linear program does for this many pairs of an item
// and a bundle.
const pairs_per_step = 20

// A hand with more groups than this isn't appraised, which only costs time. They take some 10 MB.
const max_bundles = 1 << 15

// The values of the largest hand can be added up without overflow if none is beyond this.
const max_value = 1 << 50

internal type Appraiser {
  internal readonly book: read Rulebook,
  // The hands that are being searched, each of which is part of the one before it.
  path: List<(Cards, Ending)>,
  // For each of the first hands of the path, its own appraisal, or else the nearest one before it.
  appraisals: List<Appraisal?>,
  // The steps until the next appraisal.
  patience: Int,
}
  claim every step in @path { @book.has(step.0) }
  claim every slot in @appraisals {
    if slot is some(values) { values.is_fair(@book) }
  }

internal fn Appraiser.new(book: Rulebook, patience: Int = first_patience) -> Appraiser {
  Appraiser { book, path: [], appraisals: [], patience }
}

// The search begins to take a hand apart.
internal fn Appraiser.enter(edit self, hand: Cards, ending: Ending) {
  proved require @book.has(hand)

  @path.push((hand, ending))
}

// It has finished with the last hand that it entered.
internal fn Appraiser.leave(edit self) {
  _ = @path.pop()
  @appraisals.truncate(@path.size)
}

// Counts a step, and returns a floor for part of the last hand that was entered, if it has one.
internal fn Appraiser.step(edit self, hand: Cards, ending: Ending) -> Int? {
  claim if ending is :keep_all and result is some(floor) { is_floor(@book, hand, floor) }

  @patience -= 1
  if @patience < 0 and @appraisals.size < @path.size { @appraise_next() }
  values = try try @appraisals.last()
  values.floor(proof_only(@book), hand, ending)
}

// The largest hand goes first, since its appraisal serves for the longest.
fn Appraiser.appraise_next(edit self) {
  (hand, ending) = @path[@appraisals.size]
  program = Program(@book, hand, ending)
  @patience = program.items.size * program.bundles.size / pairs_per_step
  if program.solve() is some(values) and values.check(@book) {
    @appraisals.push(values)
  } else {
    @appraisals.push(@appraisals.last() else none)
  }
}

// The items are the wild cards, then each natural card, and then the right to discard. The bundles
// are the groups and the discards.
type Program {
  hand: Cards,
  item_of: [[Size; fields.per_word]; max_suits] = [[0; fields.per_word]; max_suits],
  items: List<Item>,
  bundles: List<Bundle> = [],
}

const wild_item = 0

fn Program.new(book: Rulebook, hand: Cards, ending: Ending) -> Program {
  claim result.hand == hand

  // The wild cards share one value, which can't be more than the cheapest of them costs.
  cheapest = fields.indexes(hand.words[wild_word]).map(kind => book.penalty(:wild(kind))).min()
  var program = Program { hand, items: [Item { amount: hand.wild_count(), cost: cheapest else 0 }] }
  for card in hand.naturals().distinct() {
    program.item_of[card.word()][card.field()] = program.items.size
    program.items.push(Item { amount: hand.count(card), cost: book.penalty(card) })
  }

  if ending is :discard_one {
    discard = program.items.size
    program.bundles = List.filled_by(discard, item => [(item, 1.0), (discard, 1.0)])
    program.items.push(Item { amount: 1, cost: 0 })
  }

  var left = hand
  while left.lowest_natural() is some((suit, rank)) {
    program.add_groups(
      picks.runs(book, left.words[suit], hand.wild_count()),
      other => :natural(suit, other),
    )
    program.add_groups(
      picks.sets(book, left.column(rank), hand.wild_count()),
      other => :natural(other, rank),
    )
    left = left.without_any(:natural(suit, rank))
  }

  program
}

// A group is worth most with either its fewest wild cards or its most, so those two are enough.
fn Program.add_groups(edit self, groups: Picks, card_in: fn(fields.Index) -> Card) {
  for pick in copy groups {
    if @bundles.size > max_bundles { return }
    naturals = fields.indexes(pick.naturals).map(field => {
      card = card_in(field)
      (@item_of[card.word()][card.field()], F64(fields.get(pick.naturals, field)))
    })

    @bundles.push(naturals + [(wild_item, F64(pick.fewest_wilds))])
    if pick.most_wilds > pick.fewest_wilds {
      @bundles.push(naturals + [(wild_item, F64(pick.most_wilds))])
    }
  }
}

// Rounding the values down keeps every group's worth from going up.
fn Program.solve(self) -> Appraisal? {
  claim if result is some(values) { values.whole == @hand }

  if @bundles.size > max_bundles { return none }
  found = simplex.values(@items, @bundles)
    .map(value => (value * F64(point)).floor().to_int(-max_value, max_value))
  var naturals = [[0; fields.per_word]; max_suits]
  for card in @hand.naturals().distinct() {
    naturals[card.word()][card.field()] = try found[@item_of[card.word()][card.field()]]
  }

  Appraisal { whole: @hand, naturals, wild: try found[wild_item] }
}
