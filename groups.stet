// Takes a hand apart one step at a time, always from a card that's the first of its suit and its
// rank.
import ./cards { Card, Cards, Rank, Row, Suit, max_suits, wild_word }
import ./fields
import ./partitions { Outline }
import ./picks { Picks, length_of }
import ./rules { Rulebook }

// A group, in the packed form that `picks` gives it.
pub type Meld = run(suit: Suit, ranks: u64, wilds: u64) | set(rank: Rank, suits: u64, wilds: u64)

// How many copies it has of the card in this word and field of a hand.
internal spec fn Meld.count(self, row: Row, field: fields.Index) -> Int {
  match self {
    :run(_, _, wilds) | :set(_, _, wilds) if row == wild_word => fields.get(wilds, field)
    :run(suit, ranks, _) => if row == suit { fields.get(ranks, field) } else { 0 }
    :set(rank, suits, _) => if field == rank { fields.get(suits, row) } else { 0 }
  }
}

internal spec fn Meld.copies(self, card: Card) -> Int { @count(card.word(), card.field()) }

// How many copies of a card the melds have between them.
internal spec fn copies_among(list: [Meld], card: Card) -> Int {
  list.sum(meld => meld.copies(card))
}

internal fn Meld.naturals(self) -> u64 {
  match self {
    :run(_, naturals, _) | :set(_, naturals, _) => naturals
  }
}

internal fn Meld.wilds(self) -> u64 {
  match self {
    :run(_, _, wilds) | :set(_, _, wilds) => wilds
  }
}

// Whether its words only count cards. It may be too few of them to be allowed.
internal spec fn Meld.is_packed(self) -> Bool {
  @naturals() < 1 << 63
    and @wilds() < 1 << 63
    and (self is :run(_, _, _)
      or every suit in max_suits..21 { fields.get(@naturals(), suit) == 0 })
}

internal spec fn Meld.is_run_of(self, suit: Suit) -> Bool {
  self is :run(its_suit, _, _) and its_suit == suit
}

internal spec fn Meld.is_set_of(self, rank: Rank) -> Bool {
  self is :set(its_rank, _, _) and its_rank == rank
}

// The card has to be wild, or of a run's suit or a set's rank.
internal fn Meld.with_card(self, added: Card) -> Meld {
  proved require @is_packed() and @copies(added) < fields.max_count
  proved require if added is :natural(suit, rank) { @is_run_of(suit) or @is_set_of(rank) }
  claim result.is_packed()
    and every card: Card { result.copies(card) == @copies(card) + Int(card == added) }

  match (self, added) {
    (:run(suit, ranks, wilds), :natural(_, rank)) =>
      :run(suit, fields.increment(ranks, rank), wilds)
    (:set(rank, suits, wilds), :natural(suit, _)) =>
      :set(rank, fields.increment(suits, suit), wilds)
    (:run(suit, ranks, wilds), :wild(kind)) => :run(suit, ranks, fields.increment(wilds, kind))
    (:set(rank, suits, wilds), :wild(kind)) => :set(rank, suits, fields.increment(wilds, kind))
  }
}

internal fn Meld.first_natural(self) -> (Suit, Rank) {
  match self {
    :run(suit, ranks, _) => (suit, fields.lowest(ranks))
    :set(rank, suits, _) => (fields.lowest(suits), rank)
  }
}

// The same cards packed as a run, or none if one of them is of another suit.
internal fn Meld.as_run(self, suit: Suit) -> Meld? {
  proved require @is_packed() and @naturals() != 0
  claim if result is some(run) {
    run.is_run_of(suit)
      and run.is_packed()
      and every card: Card { run.copies(card) == @copies(card) }
  } else {
    any card: Card {
      @copies(card) > 0 and card is :natural(other, _) and other != suit
    }
  }

  match self {
    :run(its_suit, ranks, _) => {
      if its_suit == suit { return self }
      prove @copies(:natural(its_suit, fields.lowest(ranks))) > 0
    }
    :set(rank, suits, wilds) => {
      others = fields.clear(suits, suit)
      if others == 0 {
        return :run(suit, fields.put(0, rank, fields.get(suits, suit)), wilds)
      }

      prove @copies(:natural(fields.lowest(others), rank)) > 0
    }
  }

  none
}

// The same cards packed as a set, or none if one of them is of another rank.
internal fn Meld.as_set(self, rank: Rank) -> Meld? {
  proved require @is_packed() and @naturals() != 0
  claim if result is some(set) {
    set.is_set_of(rank)
      and set.is_packed()
      and every card: Card { set.copies(card) == @copies(card) }
  } else {
    any card: Card {
      @copies(card) > 0 and card is :natural(_, other) and other != rank
    }
  }

  match self {
    :set(its_rank, suits, _) => {
      if its_rank == rank { return self }
      prove @copies(:natural(fields.lowest(suits), its_rank)) > 0
    }
    :run(suit, ranks, wilds) => {
      others = fields.clear(ranks, rank)
      if others == 0 {
        return :set(rank, fields.put(0, suit, fields.get(ranks, rank)), wilds)
      }

      prove @copies(:natural(suit, fields.lowest(others))) > 0
    }
  }

  none
}

internal spec fn Meld.has_outline(self, outline: Outline, suit: Suit, rank: Rank) -> Bool {
  fields.sum(@wilds()) == outline.wilds and match self {
    :run(its_suit, ranks, _) => outline.is_run and its_suit == suit and ranks == outline.naturals
    :set(its_rank, suits, _) =>
      not outline.is_run and its_rank == rank and suits == outline.naturals
  }
}

// Whether the hand is just this group and the rest.
internal spec fn Meld.leaves(self, hand: Cards, rest: Cards) -> Bool {
  every row in 0..=wild_word {
    every field in 0..21 {
      @count(row, field) + fields.get(rest.words[row], field) == fields.get(hand.words[row], field)
    }
  }
}

internal spec fn Meld.is_allowed(self, book: Rulebook) -> Bool {
  match self {
    :run(suit, ranks, wilds) => wilds < 1 << 63 and is_run(book, suit, ranks, fields.sum(wilds))
    :set(_, suits, wilds) => wilds < 1 << 63 and is_set(book, suits, fields.sum(wilds))
  }
}

internal spec fn is_run(book: Rulebook, suit: Suit, ranks: u64, wilds: Int) -> Bool {
  fields.is_mask(ranks)
    and fields.is_part(ranks, book.deck.words[suit])
    and book.runs.allows(fields.sum(ranks), wilds)
    and length_of(true, ranks) <= fields.sum(ranks) + wilds
}

internal spec fn is_set(book: Rulebook, suits: u64, wilds: Int) -> Bool {
  suits < 1 << 63
    and (every suit in max_suits..21 { fields.get(suits, suit) == 0 })
    and book.sets.allows(fields.sum(suits), wilds)
    and match book.set_suits {
      :mixed => true
      :different => fields.is_mask(suits)
      :same => every a in 0..21 {
        every b in 0..a { fields.get(suits, a) == 0 or fields.get(suits, b) == 0 }
      }
    }
}

// Whether no wild card that's left costs more than one that's taken.
internal spec fn is_costliest(book: Rulebook, taken: u64, held: u64) -> Bool {
  every kind in 0..21 {
    every other in 0..21 {
      if fields.get(taken, kind) > 0 and fields.get(taken, other) < fields.get(held, other) {
        book.penalties[wild_word][kind] >= book.penalties[wild_word][other]
      }
    }
  }
}

// Any wild card does the same job, so a group or a discard always takes the costliest.
internal fn costliest_wilds(book: Rulebook, hand: Cards, count: Int) -> u64 {
  spec held = hand.words[wild_word]
  proved require book.has(hand) and count >= 0
  claim fields.is_part(result, held) and fields.sum(result) == min(count, fields.sum(held))
  claim is_costliest(book, result, held)

  var taken: u64 = 0, missing = count
  for at, kind in book.wilds_costliest_first {
    invariant fields.is_part(taken, held) and missing >= 0 and fields.sum(taken) + missing == count
    invariant is_costliest(book, taken, held)
    invariant every other in 0..21 {
      if book.wilds_costliest_first[..at].has(other) {
        missing == 0 or fields.get(taken, other) == fields.get(held, other)
      } else {
        fields.get(taken, other) == 0
      }
    }

    if missing == 0 { break }
    copies = min(missing, hand.count(:wild(kind)))
    proof fields.is_single(kind, copies)
    proof fields.adds(taken, fields.unit(kind) * u64(copies))
    taken += fields.unit(kind) * u64(copies)
    missing -= copies
  }

  proof if missing > 0 { fields.same_counts(taken, held) }
  taken
}

// Visits each group that this card can be in, with what would be left of the hand.
internal fn melds(book: Rulebook, hand: Cards, suit: Suit, rank: Rank) -> Melds {
  proved require book.has(hand) and hand.starts_with(suit, rank)
  claim identical(result.book, book)
    and result.hand == hand
    and result.suit == suit
    and result.rank == rank
  claim every group: Outline {
    if group.fits(book, hand, suit, rank) { result.will_visit(group) }
  }

  picks = picks.runs(book, hand.words[suit], hand.wild_count())
  Melds { book, hand, suit, rank, picks, naturals: 0, wilds: 0, most_wilds: -1 }
}

// The runs come first, and then the sets. Each pick comes once for each number of wild cards.
internal type Melds {
  internal readonly book: read Rulebook,
  internal readonly hand: Cards,
  internal readonly suit: Suit,
  internal readonly rank: Rank,
  picks: Picks,
  naturals: u64,
  wilds: Size,
  most_wilds: Int,
}
  claim @book.has(@hand) and @hand.starts_with(@suit, @rank)
  claim @picks.are_for(
    @book,
    pile(@hand, @suit, @rank, @picks.is_run),
    fields.sum(@hand.words[wild_word]),
  )
  claim every wilds in @wilds..=@most_wilds { @picks.has(@naturals, wilds) }

// The word that a run or a set is picked from.
spec fn pile(hand: Cards, suit: Suit, rank: Rank, is_run: Bool) -> u64 {
  if is_run { hand.words[suit] } else { hand.column(rank) }
}

internal spec fn Melds.will_visit(self, group: Outline) -> Bool {
  if group.is_run == @picks.is_run {
    @picks.will_visit(group.naturals, group.wilds)
      or (group.naturals == @naturals and @wilds <= group.wilds <= @most_wilds)
  } else {
    @picks.is_run and group.fits(@book, @hand, @suit, @rank)
  }
}

pub Melds is Iterator {
  fn next(edit self) -> (Meld, Cards)? {
    claim if result is some((meld, rest)) { meld.is_allowed(@book) and meld.leaves(@hand, rest) }
    claim if result is some((meld, _)) { is_costliest(@book, meld.wilds(), @hand.words[wild_word]) }
    claim every group: Outline {
      if (old self).will_visit(group) {
        result is some((meld, _)) and (meld.has_outline(group, @suit, @rank) or @will_visit(group))
      }
    }

    while @wilds > @most_wilds {
      invariant every group: Outline {
        if (old self).will_visit(group) { @will_visit(group) }
      }

      if @picks.next() is some(pick) {
        (@naturals, @wilds, @most_wilds) = (pick.naturals, pick.fewest_wilds, pick.most_wilds)
      } else if @picks.is_run {
        @picks = picks.sets(@book, @hand.column(@rank), @hand.wild_count())
      } else {
        return none
      }
    }

    prove @picks.has(@naturals, @wilds)
    wilds = costliest_wilds(@book, @hand, @wilds)
    @wilds += 1
    if @picks.is_run {
      take_run(@hand, @suit, @naturals, wilds)
    } else {
      take_set(@hand, @rank, @naturals, wilds)
    }
  }
}

fn take_run(hand: Cards, suit: Suit, ranks: u64, wilds: u64) -> (Meld, Cards) {
  proved require fields.is_part(ranks, hand.words[suit])
    and fields.is_part(wilds, hand.words[wild_word])
  claim result.0 == :run(suit, ranks, wilds) and result.0.leaves(hand, result.1)

  (:run(suit, ranks, wilds), hand.without_part(suit, ranks).without_part(wild_word, wilds))
}

fn take_set(hand: Cards, rank: Rank, suits: u64, wilds: u64) -> (Meld, Cards) {
  proved require fields.is_part(suits, hand.column(rank))
    and fields.is_part(wilds, hand.words[wild_word])
  claim result.0 == :set(rank, suits, wilds) and result.0.leaves(hand, result.1)

  (:set(rank, suits, wilds), hand.without_column(rank, suits).without_part(wild_word, wilds))
}
