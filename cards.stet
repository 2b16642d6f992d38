// A card, and a collection of cards that keeps only how many there are of each.
import ./fields

// A collection has a word for each suit, so that it has a fixed size and needs no allocation.
pub const max_suits = 8

// The word after the suits counts the wild cards.
internal const wild_word = max_suits

// Which of the words.
internal type Row = Int where 0 <= it <= wild_word

pub type Suit = Int where 0 <= it < max_suits
internal type SuitCount = Int where 1 <= it <= max_suits
pub type Rank = Int where 0 <= it < fields.per_word
pub type WildKind = Int where 0 <= it < fields.per_word
pub type Copies = Int where 0 <= it <= fields.max_count

// Suits, ranks and kinds of wild card are numbered from 0, in the order that the rules list them.
pub type Card = natural(Suit, Rank) | wild(WildKind)

Card is Shown {
  fn text(self) -> Text {
    match self {
      :natural(suit, rank) => "rank {rank} of suit {suit}"
      :wild(kind) => "wild card {kind}"
    }
  }
}

// There are more copies of this card than the deck has, or than the 7 that any deck can have.
pub data TooMany { card: Card }

TooMany is Shown {
  fn text(self) -> Text { "there are too many copies of {@card}" }
}

// A hand, a pile or a deck. It has no order, and is cheap to copy.
pub type Cards { internal readonly words: [u64; max_suits + 1] }
  // The one bit of each word that's in no field is 0, so that equal counts make equal Cards.
  claim every word in @words { word < 1 << 63 }

pub Cards is Equal

pub fn Cards.new() -> Cards {
  claim every card: Card { result.count(card) == 0 }

  Cards { words: [0; max_suits + 1] }
}

internal fn Cards.of_words(words: [u64; max_suits + 1]) -> Cards {
  proved require every word in words { word < 1 << 63 }

  Cards { words }
}

pub fn Cards.of(list: [Card]) -> Cards fails TooMany {
  claim if succeeds {
    every card: Card { result.count(card) == list.count(listed => listed == card) }
  }

  claim if fails {
    any card in list { list.count(listed => listed == card) > 7 }
  }

  var cards = Cards.new()
  for card in list { cards.add(card) }
  cards
}

pub fn Cards.count(self, card: Card) -> Copies { fields.get(@words[card.word()], card.field()) }

pub fn Cards.size(self) -> Int {
  claim result == @words.sum(word => fields.sum(word))

  @words.sum(word => fields.total(word))
}

pub fn Cards.add(edit self, card: Card) fails TooMany {
  claim fails == ((old self).count(card) == 7)
  claim every other: Card {
    @count(other) == (old self).count(other) + Int(succeeds and other == card)
  }

  if @count(card) == fields.max_count { fail TooMany { card } }
  @words[card.word()] = fields.increment(@words[card.word()], card.field())
}

// Removes one copy of a card. Returns false if there was none.
pub fn Cards.remove(edit self, card: Card) -> Bool {
  claim result == ((old self).count(card) > 0)
  claim every other: Card {
    @count(other) == (old self).count(other) - Int(result and other == card)
  }

  if @count(card) == 0 { return false }
  @words[card.word()] = fields.decrement(@words[card.word()], card.field())
  true
}

// What's left when some of these cards are taken away. Fails if one of them isn't here.
pub fn Cards.minus(self, taken: Cards) -> Cards fails TooMany {
  claim if succeeds {
    every card: Card { result.count(card) == @count(card) - taken.count(card) }
  }

  claim if fails {
    any card: Card { taken.count(card) > @count(card) }
  }

  var rest = self
  for index in 0..max_suits + 1 {
    excess = fields.greater(taken.words[index], @words[index])
    if excess != 0 {
      card = card_at(index, fields.lowest(excess))
      fail TooMany { card }
    }

    rest.words[index] = fields.difference(@words[index], taken.words[index])
  }

  rest
}

// Lists every copy, by suit and then by rank, with the wild cards last.
pub fn Cards.list(self) -> List<Card> {
  claim every card: Card { result.count(listed => listed == card) == @count(card) }

  var list = List<Card>()
  for card in @distinct() {
    invariant every other: Card {
      done = list.count(listed => listed == other)
      done + _rest.left.count(other) == @count(other)
        and (done == 0 or _rest.left.count(other) == 0)
    }

    list.grow_by(@count(card), card)
  }

  list
}

// Visits each card that there's a copy of, once, in the order of `list`.
internal fn Cards.distinct(self) -> Distinct { Distinct { left: self } }

internal type Distinct { internal readonly left: Cards, index: Size = 0 }
  claim every row in 0..min(@index, wild_word + 1) { @left.words[row] == 0 }

pub Distinct is Iterator {
  fn next(edit self) -> Card? {
    claim if result is some(card) { (old @left).count(card) > 0 }
    claim if result is none {
      every card: Card { (old @left).count(card) == 0 }
    }

    claim every card: Card {
      @left.count(card) == if result == card { 0 } else { (old @left).count(card) }
    }

    while @index <= wild_word {
      word = @left.words[@index]
      if word != 0 {
        field = fields.lowest(word)
        @left.words[@index] = fields.after(word, field)
        return card_at(@index, field)
      }

      @index += 1
    }

    none
  }
}

// Whether this card is here, and is the first of both its suit and its rank.
internal spec fn Cards.starts_with(self, suit: Suit, rank: Rank) -> Bool {
  fields.get(@words[suit], rank) > 0
    and (every other in 0..rank { fields.get(@words[suit], other) == 0 })
    and (every other in 0..suit { fields.get(@words[other], rank) == 0 })
}

// The natural card with the lowest rank, and of those the one with the lowest suit.
internal fn Cards.lowest_natural(self) -> (Suit, Rank)? {
  claim if result is some((suit, rank)) {
    @starts_with(suit, rank)
  } else {
    every suit in 0..max_suits { @words[suit] == 0 }
  }

  var ranks: u64 = 0
  for suit in 0..max_suits {
    invariant every rank in 0..21 {
      (fields.get(ranks, rank) == 0)
        == every other in 0..suit { fields.get(@words[other], rank) == 0 }
    }

    // A field of the union is 0 only if it's 0 in both words.
    proof fields.unites(ranks, @words[suit])
    ranks |= @words[suit]
  }

  if ranks == 0 { return none }
  rank = fields.lowest(ranks)
  (fields.lowest(@column(rank)), rank)
}

// The natural card with the lowest suit, and of those the one with the lowest rank.
internal fn Cards.first_natural(self) -> (Suit, Rank)? {
  claim if result is some((suit, rank)) {
    @starts_with(suit, rank)
  } else {
    every suit in 0..max_suits { @words[suit] == 0 }
  }

  for suit in 0..max_suits {
    if @words[suit] != 0 { return (suit, fields.lowest(@words[suit])) }
  }

  none
}

// The counts of one rank, with a field for each suit.
internal inline fn Cards.column(self, rank: Rank, suit_count: SuitCount = max_suits) -> u64 {
  claim result < 1 << 63
  claim every suit in 0..21 {
    fields.get(result, suit) == if suit < suit_count { fields.get(@words[suit], rank) } else { 0 }
  }

  var column: u64 = 0
  for suit in 0..suit_count {
    invariant every other in 0..21 {
      fields.get(column, other) == if other < suit { fields.get(@words[other], rank) } else { 0 }
    }

    column = fields.put(column, suit, fields.get(@words[suit], rank))
  }

  column
}

internal inline fn Cards.has_all(self, wanted: Cards) -> Bool {
  claim if result {
    every card: Card { wanted.count(card) <= @count(card) }
  }

  var borrows: u64 = 0
  for index in 0..=max_suits {
    borrows |= fields.borrows(@words[index], wanted.words[index])
  }

  borrows == 0
}

// Takes some counts out of one rank.
internal fn Cards.without_column(self, rank: Rank, column: u64) -> Cards {
  proved require every suit in 0..max_suits {
    fields.get(column, suit) <= fields.get(@words[suit], rank)
  }

  claim result.words[wild_word] == @words[wild_word]
  claim every suit in 0..max_suits {
    every other in 0..21 {
      fields.get(result.words[suit], other)
        == fields.get(@words[suit], other)
          - if other == rank { fields.get(column, suit) } else { 0 }
    }
  }

  var rest = self
  for suit in 0..max_suits {
    invariant every row in suit..=wild_word { rest.words[row] == @words[row] }
    invariant every row in 0..suit {
      every other in 0..21 {
        fields.get(rest.words[row], other)
          == fields.get(@words[row], other)
            - if other == rank { fields.get(column, row) } else { 0 }
      }
    }

    proof fields.is_single(rank, fields.get(column, suit))
    rest = rest.without_part(suit, fields.unit(rank) * u64(fields.get(column, suit)))
  }

  rest
}

// Takes some counts out of one word.
internal fn Cards.without_part(self, index: Row, part: u64) -> Cards {
  proved require fields.is_part(part, @words[index])
  claim every row in 0..=wild_word {
    result.words[row] == @words[row] - if row == index { part } else { 0 }
  }

  claim every field in 0..21 {
    fields.get(result.words[index], field)
      == fields.get(@words[index], field) - fields.get(part, field)
  }

  var rest = self
  rest.words[index] -= part
  rest
}

internal fn Cards.with_card(self, card: Card) -> Cards {
  var more = self
  more.add(card) catch _ { panic("the deck has a copy that isn't in the hand") }
  more
}

internal fn Cards.without(self, card: Card) -> Cards {
  claim every row in 0..=wild_word {
    every field in 0..21 {
      fields.get(result.words[row], field)
        == fields.get(@words[row], field) - Int(row == card.word() and field == card.field())
    }
  }

  var rest = self
  if not rest.remove(card) { panic("the card is in the hand") }
  rest
}

// Both have to come from one deck, with no copy in common.
internal fn Cards.plus(self, other: Cards) -> Cards {
  var both = self
  for row in 0..=wild_word {
    both.words[row] = fields.capped_sum(@words[row], other.words[row])
  }

  both
}

internal fn Cards.without_any(self, card: Card) -> Cards {
  claim every row in 0..=wild_word {
    every field in 0..21 {
      fields.get(result.words[row], field)
        == if row == card.word() and field == card.field() {
          0
        } else {
          fields.get(@words[row], field)
        }
    }
  }

  var rest = self
  rest.words[card.word()] = fields.clear(@words[card.word()], card.field())
  rest
}

internal fn Cards.naturals(self) -> Cards {
  var rest = self
  rest.words[wild_word] = 0
  rest
}

internal fn Cards.wild_count(self) -> Int { fields.total(@words[wild_word]) }

internal fn Card.word(self) -> Int {
  match self {
    :natural(suit, _) => suit
    :wild(_) => wild_word
  }
}

internal fn Card.field(self) -> fields.Index {
  match self {
    :natural(_, rank) => rank
    :wild(kind) => kind
  }
}

internal fn card_at(word: Row, field: fields.Index) -> Card {
  if word == wild_word { :wild(field) } else { :natural(word, field) }
}
