// Why a hand's worth by a fair appraisal is a floor for its penalty.
part of appraisal

spec fn Appraisal.of_card(self, suit: Int, rank: Int) -> Int {
  if 0 <= suit < max_suits and 0 <= rank < fields.per_word { @naturals[suit][rank] } else { 0 }
}

spec fn Appraisal.of_wilds(self, count: Int) -> Int { count * @wild }

// The worth of the fields before this one.
spec fn Appraisal.of_fields(self, is_suit: Bool, line: Int, word: u64, end: Int) -> Int {
  if end <= 0 or end > fields.per_word { return 0 }
  value = if is_suit { @of_card(line, end - 1) } else { @of_card(end - 1, line) }
  @of_fields(is_suit, line, word, end - 1) + fields.get(word, end - 1) * value
}

spec fn Appraisal.of_line(self, is_suit: Bool, line: Int, word: u64, wilds: Int) -> Int {
  @of_fields(is_suit, line, word, fields.per_word) + @of_wilds(wilds)
}

spec fn Appraisal.of_group(self, group: Outline, suit: Suit, rank: Rank) -> Int {
  if group.is_run {
    @of_line(true, suit, group.naturals, group.wilds)
  } else {
    @of_line(false, rank, group.naturals, group.wilds)
  }
}

// The worth of the suits before this one.
spec fn Appraisal.of_suits(self, words: [u64], end: Int) -> Int {
  word = words.get(end - 1) else return 0
  @of_suits(words, end - 1) + @of_fields(true, end - 1, word, fields.per_word)
}

// The worth of the cards that the first ranks' sets take from the first suits.
spec fn Appraisal.of_columns(self, piles: [Pile], ranks: Int, suits: Int) -> Int {
  pile = piles.get(ranks - 1) else return 0
  @of_columns(piles, ranks - 1, suits) + @of_fields(false, ranks - 1, pile.word, suits)
}

// Whether each group that's still unchecked is made of the cards that are left.
spec fn Appraisal.is_fair_outside(self, book: Rulebook, left: Cards) -> Bool {
  every suit in 0..max_suits {
    every rank in 0..21 {
      every group: Outline {
        if group.fits(book, @whole, suit, rank) {
          @of_group(group, suit, rank) <= 0 or group.fits(book, left, suit, rank)
        }
      }
    }
  }
}

proof fn settles_card(
  values: Appraisal,
  book: Rulebook,
  before: Cards,
  after: Cards,
  suit: Suit,
  rank: Rank,
) {
  require values.is_fair_outside(book, before)
  require every group: Outline {
    if group.fits(book, before, suit, rank) { values.of_group(group, suit, rank) <= 0 }
  }

  require every row in 0..=wild_word {
    every field in 0..21 {
      fields.get(after.words[row], field)
        == if row == suit and field == rank { 0 } else { fields.get(before.words[row], field) }
    }
  }

  claim values.is_fair_outside(book, after)

  fields.same_counts(before.words[wild_word], after.words[wild_word])
  prove every row in 0..max_suits {
    every field in 0..21 {
      every group: Outline {
        if group.fits(book, before, row, field) {
          values.of_group(group, row, field) <= 0 or group.fits(book, after, row, field)
        }
      }
    }
  } by {
    // A group that has the card has just been checked, and any other is still there without it.
    has_card = if group.is_run {
      row == suit and fields.get(group.naturals, rank) > 0
    } else {
      field == rank and fields.get(group.naturals, suit) > 0
    }

    if has_card {
      // It's one of the groups around the card that was just settled.
      prove group.fits(book, before, suit, rank)
    } else {
      prove group.fits(book, after, row, field)
    }
  }
}

proof fn skips_fields(
  values: Appraisal,
  is_suit: Bool,
  line: Int,
  word: u64,
  start: Int,
  end: Int,
) {
  require 0 <= start <= end <= fields.per_word,
    every field in start..end { fields.get(word, field) == 0 }
  claim values.of_fields(is_suit, line, word, end) == values.of_fields(is_suit, line, word, start)

  if start < end { skips_fields(values, is_suit, line, word, start, end - 1) }
}

proof fn fields_add(
  values: Appraisal,
  is_suit: Bool,
  line: Int,
  a: u64,
  b: u64,
  both: u64,
  end: Int,
) {
  require 0 <= end <= fields.per_word,
    every field in 0..21 {
      fields.get(both, field) == fields.get(a, field) + fields.get(b, field)
    }

  claim values.of_fields(is_suit, line, both, end)
    == values.of_fields(is_suit, line, a, end) + values.of_fields(is_suit, line, b, end)

  if end > 0 { fields_add(values, is_suit, line, a, b, both, end - 1) }
}

proof fn pile_is_worthless(values: Appraisal, is_suit: Bool, line: Int, pile: Pile) {
  require every piece in pile.pieces {
    values.of_line(is_suit, line, piece.naturals, piece.wilds) <= 0
  }

  decreases pile.word
  claim values.of_line(is_suit, line, pile.word, pile.wilds()) <= 0

  if pile.word != 0 {
    at = pile.find(fields.lowest(pile.word))
    (piece, rest) = (pile.pieces[at], pile.without(at))
    pile_is_worthless(values, is_suit, line, rest)
    fields_add(values, is_suit, line, piece.naturals, rest.word, pile.word, fields.per_word)
  }
}

// Whether it's fair, and the partition is for part of the whole.
spec fn Appraisal.covers(self, book: Rulebook, hand: Cards, partition: Partition) -> Bool {
  @is_fair(book)
    and partition.is_for(book, hand)
    and every row in 0..=wild_word { fields.is_part(hand.words[row], @whole.words[row]) }
}

proof fn suit_piece_is_worthless(values: Appraisal, book: Rulebook, suit: Suit, piece: Piece) {
  require values.is_fair(book), suit_rules(book, suit).tries(piece)
  require fields.is_part(piece.naturals, values.whole.words[suit]),
    piece.wilds <= fields.sum(values.whole.words[wild_word])
  claim values.of_line(true, suit, piece.naturals, piece.wilds) <= 0

  rank = fields.lowest(piece.naturals)
  if is_short_run(book.runs, piece.naturals, piece.wilds) {
    prove Outline { is_run: true, naturals: piece.naturals, wilds: piece.wilds }.fits(
      book, values.whole, suit, rank,
    )
  } else {
    // The copies of one card are worth the same in a column as in a suit's word.
    column = fields.put(0, suit, fields.get(piece.naturals, rank))
    fields.is_one_field(piece.naturals, rank)
    fields.sum_of_one(column, suit, fields.per_word)
    prove Outline { is_run: false, naturals: column, wilds: piece.wilds }.fits(
      book, values.whole, suit, rank,
    )
    has_one_field(values, true, suit, piece.naturals, rank)
    has_one_field(values, false, rank, column, suit)
  }
}

proof fn has_one_field(values: Appraisal, is_suit: Bool, line: Int, word: u64, only: fields.Index) {
  require every field in 0..21 { field == only or fields.get(word, field) == 0 }
  claim values.of_fields(is_suit, line, word, fields.per_word)
    == fields.get(word, only)
      * if is_suit { values.of_card(line, only) } else { values.of_card(only, line) }

  skips_fields(values, is_suit, line, word, 0, only)
}

proof fn suit_is_worthless(
  values: Appraisal,
  book: Rulebook,
  hand: Cards,
  partition: Partition,
  suit: Suit,
) {
  require values.covers(book, hand, partition)
  claim values.of_line(true, suit, partition.suits[suit].word, partition.suits[suit].wilds()) <= 0

  pile = partition.suits[suit]
  wilds_grow(partition.suits, 0, max_suits)
  fields.subtracts(values.whole.words[wild_word], hand.words[wild_word])
  prove fields.is_part(pile.word, values.whole.words[suit])
    and pile.wilds() <= fields.sum(values.whole.words[wild_word])
  prove every at, piece in pile.pieces {
    values.of_line(true, suit, piece.naturals, piece.wilds) <= 0
  } by {
    prove pile.without(at).wilds() >= 0
    suit_piece_is_worthless(values, book, suit, piece)
  }

  pile_is_worthless(values, true, suit, pile)
}

proof fn rank_is_worthless(
  values: Appraisal,
  book: Rulebook,
  hand: Cards,
  partition: Partition,
  rank: Rank,
) {
  require values.covers(book, hand, partition)
  claim values.of_fields(false, rank, partition.ranks[rank].word, max_suits)
      + values.of_wilds(partition.ranks[rank].wilds())
    <= 0

  pile = partition.ranks[rank]
  sets_are_in_column(partition, book, hand, rank)
  fields.subtracts(values.whole.words[wild_word], hand.words[wild_word])
  prove every at, piece in pile.pieces {
    values.of_line(false, rank, piece.naturals, piece.wilds) <= 0
  } by {
    prove pile.without(at).wilds() >= 0 and is_across_suits(book, piece)
    prove Outline { is_run: false, naturals: piece.naturals, wilds: piece.wilds }.fits(
      book,
      values.whole,
      fields.lowest(piece.naturals),
      rank,
    )
  }

  pile_is_worthless(values, false, rank, pile)
}

proof fn ranks_are_worthless(
  values: Appraisal,
  book: Rulebook,
  hand: Cards,
  partition: Partition,
  end: Int,
) {
  require values.covers(book, hand, partition), 0 <= end <= fields.per_word
  claim values.of_columns(partition.ranks, end, max_suits)
      + values.of_wilds(wilds_before(partition.ranks, end))
    <= 0

  if end > 0 {
    ranks_are_worthless(values, book, hand, partition, end - 1)
    rank_is_worthless(values, book, hand, partition, end - 1)
  }
}

// Each card of a suit is in that suit's groups, or in a set across suits, or left over.
proof fn shares_out_suit(
  values: Appraisal,
  book: Rulebook,
  hand: Cards,
  partition: Partition,
  suit: Suit,
  end: Int,
) {
  require values.has_fair_cards(book), 0 <= end <= fields.per_word
  require every rank in 0..21 {
    partition.grouped(suit, rank) + fields.get(partition.leftover[suit], rank)
      == fields.get(hand.words[suit], rank)
  }

  claim values.of_fields(true, suit, hand.words[suit], end)
    <= values.of_fields(true, suit, partition.suits[suit].word, end)
      + values.of_columns(partition.ranks, end, suit + 1)
      - values.of_columns(partition.ranks, end, suit)
      + point * fields.weight_before(partition.leftover[suit], book.penalties[suit], end)

  if end > 0 {
    rank = end - 1
    shares_out_suit(values, book, hand, partition, suit, rank)
    shares_out_card(
      fields.get(hand.words[suit], rank),
      fields.get(partition.suits[suit].word, rank),
      fields.get(partition.ranks[rank].word, suit),
      fields.get(partition.leftover[suit], rank),
      values.of_card(suit, rank),
      book.penalties[suit][rank],
    )
  }
}

proof fn shares_out_card(
  held: Int,
  in_suit: Int,
  in_sets: Int,
  left: Int,
  value: Int,
  penalty: Int,
) {
  require held == in_suit + in_sets + left, left >= 0, value <= point * penalty
  claim held * value <= in_suit * value + in_sets * value + point * (left * penalty)
}

proof fn shares_out_suits(
  values: Appraisal,
  book: Rulebook,
  hand: Cards,
  partition: Partition,
  end: Int,
) {
  require values.covers(book, hand, partition), 0 <= end <= max_suits
  claim values.of_suits(hand.words, end) + values.of_wilds(wilds_before(partition.suits, end))
    <= values.of_columns(partition.ranks, fields.per_word, end)
      + point * book.weight_before(partition.leftover, end)

  if end > 0 {
    shares_out_suits(values, book, hand, partition, end - 1)
    shares_out_suit(values, book, hand, partition, end - 1, fields.per_word)
    suit_is_worthless(values, book, hand, partition, end - 1)
  } else {
    has_no_columns(values, partition.ranks, fields.per_word)
  }
}

proof fn has_no_columns(values: Appraisal, piles: [Pile], ranks: Int) {
  claim values.of_columns(piles, ranks, 0) == 0
}

proof fn wilds_cost_their_worth(values: Appraisal, book: Rulebook, left: u64, end: Int) {
  require values.has_fair_cards(book),
    fields.is_part(left, values.whole.words[wild_word]),
    0 <= end <= fields.per_word
  claim values.of_wilds(fields.sum_before(left, end))
    <= point * fields.weight_before(left, book.penalties[wild_word], end)

  if end > 0 { wilds_cost_their_worth(values, book, left, end - 1) }
}

proof fn worth_is_floor(values: Appraisal, book: Rulebook, hand: Cards, floor: Int) {
  require values.is_fair(book), every card: Card { hand.count(card) <= values.whole.count(card) }
  require point * (floor - 1)
    < values.of_wilds(fields.sum(hand.words[wild_word])) + values.of_suits(hand.words, max_suits)
  claim is_floor(book, hand, floor)

  prove every row in 0..=wild_word {
    every field in 0..21 {
      fields.get(hand.words[row], field) <= fields.get(values.whole.words[row], field)
    }
  } by {
    prove hand.count(cards.card_at(row, field)) <= values.whole.count(cards.card_at(row, field))
  }

  prove every partition: Partition {
    if partition.is_for(book, hand) { floor <= partition.cost(book) }
  } by {
    shares_out_suits(values, book, hand, partition, max_suits)
    ranks_are_worthless(values, book, hand, partition, fields.per_word)
    wilds_cost_their_worth(values, book, partition.leftover[wild_word], fields.per_word)
  }
}
