// A group in the packed form that the searches work on. A caller gets it as a Group.
import ../cards { Card, Cards, Rank, Row, Suit, max_suits, wild_word }
import ../fields
import ../proofs/partitions { Outline }
import ../rules/rulebook { Rulebook }
import ./picks { length_of }

// Each word has a count for each rank, suit or kind of wild card.
pub type Meld = run(suit: Suit, ranks: u64, wilds: u64) | set(rank: Rank, suits: u64, wilds: u64)

// How many copies it has of the card in this word and field of a hand.
pub spec fn Meld.count(self, row: Row, field: fields.Index) -> Int {
  match self {
    :run(_, _, wilds) | :set(_, _, wilds) if row == wild_word => fields.get(wilds, field)
    :run(suit, ranks, _) => if row == suit { fields.get(ranks, field) } else { 0 }
    :set(rank, suits, _) => if field == rank { fields.get(suits, row) } else { 0 }
  }
}

internal spec fn Meld.copies(self, card: Card) -> Int { @count(card.word(), card.field()) }

// How many copies of a card the melds have between them.
internal spec fn copies_among(list: [Meld], card: Card) -> Int {
  list.sum(meld => meld.copies(card))
}

internal fn Meld.naturals(self) -> u64 {
  match self {
    :run(_, naturals, _) | :set(_, naturals, _) => naturals
  }
}

pub fn Meld.wilds(self) -> u64 {
  match self {
    :run(_, _, wilds) | :set(_, _, wilds) => wilds
  }
}

// Whether its words only count cards. It may be too few of them to be allowed.
internal spec fn Meld.is_packed(self) -> Bool {
  @naturals() < 1 << 63
    and @wilds() < 1 << 63
    and (self is :run(_, _, _)
      or every suit in max_suits..21 { fields.get(@naturals(), suit) == 0 })
}

internal spec fn Meld.is_run_of(self, suit: Suit) -> Bool {
  self is :run(its_suit, _, _) and its_suit == suit
}

internal spec fn Meld.is_set_of(self, rank: Rank) -> Bool {
  self is :set(its_rank, _, _) and its_rank == rank
}

// The card has to be wild, or of a run's suit or a set's rank.
internal fn Meld.with_card(self, added: Card) -> Meld {
  proved require @is_packed() and @copies(added) < fields.max_count
  proved require if added is :natural(suit, rank) { @is_run_of(suit) or @is_set_of(rank) }
  claim result.is_packed()
    and every card: Card { result.copies(card) == @copies(card) + Int(card == added) }

  match (self, added) {
    (:run(suit, ranks, wilds), :natural(_, rank)) =>
      :run(suit, fields.increment(ranks, rank), wilds)
    (:set(rank, suits, wilds), :natural(suit, _)) =>
      :set(rank, fields.increment(suits, suit), wilds)
    (:run(suit, ranks, wilds), :wild(kind)) => :run(suit, ranks, fields.increment(wilds, kind))
    (:set(rank, suits, wilds), :wild(kind)) => :set(rank, suits, fields.increment(wilds, kind))
  }
}

internal inline fn Meld.first_natural(self) -> (Suit, Rank)? {
  claim if @is_packed() and @naturals() != 0 {
    result is some((suit, rank)) and @copies(:natural(suit, rank)) > 0
  }

  if (@naturals() & (fields.ones * fields.max_count)) == 0 { return none }
  match self {
    :run(suit, ranks, _) => (suit, fields.lowest(ranks))
    :set(rank, suits, _) => (try Suit.of(fields.lowest(suits)), rank)
  }
}

// The same cards packed as a run, or none if one of them is of another suit.
internal fn Meld.as_run(self, suit: Suit) -> Meld? {
  proved require @is_packed() and @naturals() != 0
  claim if result is some(run) {
    run.is_run_of(suit)
      and run.is_packed()
      and every card: Card { run.copies(card) == @copies(card) }
  } else {
    any card: Card {
      @copies(card) > 0 and card is :natural(other, _) and other != suit
    }
  }

  match self {
    :run(its_suit, ranks, _) => {
      if its_suit == suit { return self }
      prove @copies(:natural(its_suit, fields.lowest(ranks))) > 0
    }
    :set(rank, suits, wilds) => {
      others = fields.clear(suits, suit)
      if others == 0 {
        return :run(suit, fields.put(0, rank, fields.get(suits, suit)), wilds)
      }

      prove @copies(:natural(fields.lowest(others), rank)) > 0
    }
  }

  none
}

// The same cards packed as a set, or none if one of them is of another rank.
internal fn Meld.as_set(self, rank: Rank) -> Meld? {
  proved require @is_packed() and @naturals() != 0
  claim if result is some(set) {
    set.is_set_of(rank)
      and set.is_packed()
      and every card: Card { set.copies(card) == @copies(card) }
  } else {
    any card: Card {
      @copies(card) > 0 and card is :natural(_, other) and other != rank
    }
  }

  match self {
    :set(its_rank, suits, _) => {
      if its_rank == rank { return self }
      prove @copies(:natural(fields.lowest(suits), its_rank)) > 0
    }
    :run(suit, ranks, wilds) => {
      others = fields.clear(ranks, rank)
      if others == 0 {
        return :set(rank, fields.put(0, suit, fields.get(ranks, rank)), wilds)
      }

      prove @copies(:natural(suit, fields.lowest(others))) > 0
    }
  }

  none
}

pub spec fn Meld.has_outline(self, outline: Outline, suit: Suit, rank: Rank) -> Bool {
  fields.sum(@wilds()) == outline.wilds and match self {
    :run(its_suit, ranks, _) => outline.is_run and its_suit == suit and ranks == outline.naturals
    :set(its_rank, suits, _) =>
      not outline.is_run and its_rank == rank and suits == outline.naturals
  }
}

// Whether the hand is just this group and the rest.
pub spec fn Meld.leaves(self, hand: Cards, rest: Cards) -> Bool {
  every row in 0..=wild_word {
    every field in 0..21 {
      @count(row, field) + fields.get(rest.words[row], field) == fields.get(hand.words[row], field)
    }
  }
}

pub spec fn Meld.is_allowed(self, book: Rulebook) -> Bool {
  match self {
    :run(suit, ranks, wilds) => wilds < 1 << 63 and is_run(book, suit, ranks, fields.sum(wilds))
    :set(_, suits, wilds) => wilds < 1 << 63 and is_set(book, suits, fields.sum(wilds))
  }
}

pub spec fn is_run(book: Rulebook, suit: Suit, ranks: u64, wilds: Int) -> Bool {
  fields.is_mask(ranks)
    and fields.is_part(ranks, book.deck.words[suit])
    and book.runs.allows(fields.sum(ranks), wilds)
    and length_of(true, ranks) <= fields.sum(ranks) + wilds
}

pub spec fn is_set(book: Rulebook, suits: u64, wilds: Int) -> Bool {
  suits < 1 << 63
    and (every suit in max_suits..21 { fields.get(suits, suit) == 0 })
    and book.sets.allows(fields.sum(suits), wilds)
    and match book.set_suits {
      :mixed => true
      :different => fields.is_mask(suits)
      :same => every a in 0..21 {
        every b in 0..a { fields.get(suits, a) == 0 or fields.get(suits, b) == 0 }
      }
    }
}
