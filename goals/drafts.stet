// A group for a goal, while its natural cards are being chosen one at a time.
//
// A run's cards are in a word with a field for each rank, and a set's in one with a field for each
// suit, as in picks.stet.
import ../cards { Card, Cards, Rank, Suit }
import ../fields
import ../rules/rulebook { Rulebook }
import ./card_set { CardSet }
import ./shapes { Shape }

// It always has a natural card. `line` is a run's suit or a set's rank, and `holes` is how many
// more cards it takes.
internal data Draft { shape: Shape, line: u8, holes: u8, naturals: u64 }

internal fn Draft.new(shape: Shape, suit: Suit, rank: Rank) -> Draft {
  (line, field) = if shape.is_run { (Int(suit), Int(rank)) } else { (Int(rank), Int(suit)) }
  Draft { shape, line: u8(line), holes: shape.size - 1, naturals: fields.unit(field) }
}

internal fn Draft.card(self, field: fields.Index) -> Card {
  if @shape.is_run { :natural(@line, field) } else { :natural(field, @line) }
}

internal fn Draft.with_card(self, field: fields.Index) -> Draft {
  Draft { ..self, holes: @holes - 1, naturals: @naturals + fields.unit(field) }
}

// How many of its holes wild cards could fill.
internal fn Draft.wild_room(self) -> Int { min(@holes, @shape.max_wilds) }

// The counts of those cards that could each join it.
internal fn Draft.partners(self, book: Rulebook, cards: Cards) -> u64 {
  word = if @shape.is_run { cards.words[@line] } else { cards.column(@line, book.suit_count) }
  @partners_among(book, word)
}

// The draws that could help this draft or those after it, which `later` could help. It has the
// first pick of the held wild cards.
internal fn Draft.draws(
  self,
  book: Rulebook,
  unseen: Cards,
  held_wilds: Int,
  later: CardSet,
) -> CardSet {
  var draws = if @wild_room() > held_wilds { later.union(CardSet.wilds()) } else { later }

  // If held wild cards fill its holes, a partner only frees one, which needs somewhere else to go.
  if @holes > min(@wild_room(), held_wilds) or draws.overlaps(CardSet.wilds()) {
    for field in fields.indexes(@partners(book, unseen)) { draws.add(@card(field)) }
  }

  draws
}

fn Draft.partners_among(self, book: Rulebook, word: u64) -> u64 {
  if @holes == 0 { return 0 }
  if @shape.is_run {
    last = min(fields.lowest(@naturals) + @shape.size, fields.per_word) - 1
    near = fields.from(word, @lowest_start()) - fields.after(word, last)
    return fields.present(near) & ~@naturals
  }

  match book.set_suits {
    :mixed => word
    :different => fields.present(word) & ~@naturals
    :same => word & (fields.present(@naturals) * fields.max_count)
  }
}

// The lowest rank that a run could start at.
fn Draft.lowest_start(self) -> Rank { max(fields.highest(@naturals) + 1 - @shape.size, 0) }

// The draft with one of its partners, and the partners that may follow that one. Taking them in
// order reaches each group once.
internal fn Draft.grown(self, book: Rulebook, partners: u64, field: fields.Index) -> (Draft, u64) {
  grown = @with_card(field)
  (grown, grown.partners_among(book, fields.from(partners - fields.unit(field), field)))
}

// The fewest holes that these partners can leave.
internal fn Draft.holes_after(self, partners: u64) -> Int {
  if not @shape.is_run { return max(@holes - fields.total(partners), 0) }

  // A window may stick out past the suit's top, since a lower one then has the same cards.
  window = (u64(1) << (3 * @shape.size)) - 1
  var most = 0
  for first in @lowest_start()..=fields.lowest(@naturals) {
    most = max(most, ((partners >> (3 * first)) & window).count_ones())
  }

  @holes - most
}
