// Lemmas that take one card or one group out of a partition.
part of partitions

pub proof fn group_fits(partition: Partition, book: Rulebook, hand: Cards, suit: Suit, rank: Rank) {
  require partition.is_for(book, hand), partition.grouped(suit, rank) > 0
  claim partition.group_with(book, suit, rank).fits(book, hand, suit, rank)

  unfold partition.group_with(book, suit, rank)
  if fields.get(partition.suits[suit].word, rank) == 0 {
    sets_are_in_column(partition, book, hand, rank)
    at = partition.ranks[rank].find(suit)
    prove partition.ranks[rank].without(at).wilds() >= 0
      and is_across_suits(book, partition.ranks[rank].pieces[at])
  } else {
    wilds_grow(partition.suits, 0, max_suits)
    at = partition.suits[suit].find(rank)
    piece = partition.suits[suit].pieces[at]
    prove partition.suits[suit].without(at).wilds() >= 0 and suit_rules(book, suit).tries(piece)
    if not is_short_run(book.runs, piece.naturals, piece.wilds) {
      fields.is_one_field(piece.naturals, rank)
      fields.sum_of_one(
        fields.put(0, suit, fields.get(piece.naturals, rank)),
        suit,
        fields.per_word,
      )
    }
  }
}

internal proof fn replaces_pile(piles: [Pile], at: Int, pile: Pile, end: Int) {
  require 0 <= at < piles.size, 0 <= end <= piles.size
  claim wilds_before(piles.with_item_at(at, pile), end)
    == wilds_before(piles, end) + if at < end { pile.wilds() - piles[at].wilds() } else { 0 }

  if end > 0 { replaces_pile(piles, at, pile, end - 1) }
}

proof fn replaces_word(book: Rulebook, words: [u64], row: Int, word: u64, end: Int) {
  require words.size == wild_word + 1, 0 <= row <= wild_word, 0 <= end <= wild_word + 1

  spec added =
    fields.weight(word, book.penalties[row]) - fields.weight(words[row], book.penalties[row])
  claim book.weight_before(words.with_item_at(row, word), end)
    == book.weight_before(words, end) + if row < end { added } else { 0 }

  if end > 0 { replaces_word(book, words, row, word, end - 1) }
}

// A partition that leaves a card over costs that much more than a partition for the other cards.
pub proof fn leaves_card(
  partition: Partition,
  book: Rulebook,
  hand: Cards,
  others: Cards,
  suit: Suit,
  rank: Rank,
  floor: Int,
) {
  require partition.is_for(book, hand),
    fields.get(partition.leftover[suit], rank) > 0,
    is_floor(book, others, floor)
  require every row in 0..=wild_word {
    every field in 0..21 {
      fields.get(others.words[row], field)
        == fields.get(hand.words[row], field) - Int(row == suit and field == rank)
    }
  }

  claim floor + book.penalties[suit][rank] <= partition.cost(book)

  fields.takes_one(partition.leftover[suit], rank)
  fields.weighs_less(partition.leftover[suit], rank, book.penalties[suit])
  fields.same_counts(others.words[wild_word], hand.words[wild_word])
  less = partition.leftover[suit] - fields.unit(rank)
  replaces_word(book, partition.leftover, suit, less, wild_word + 1)
  prove Partition { ..partition, leftover: partition.leftover.with_item_at(suit, less) }.is_for(
    book, others,
  )
}

// The partition without the group that `group_with` finds.
spec fn Partition.without_group(self, suit: Suit, rank: Rank) -> Partition {
  require @grouped(suit, rank) > 0

  if fields.get(@suits[suit].word, rank) == 0 {
    Partition {
      ..self,
      ranks: @ranks.with_item_at(rank, @ranks[rank].without(@ranks[rank].find(suit))),
    }
  } else {
    Partition {
      ..self,
      suits: @suits.with_item_at(suit, @suits[suit].without(@suits[suit].find(rank))),
    }
  }
}

proof fn takes_out_group(partition: Partition, book: Rulebook, suit: Suit, rank: Rank, meld: Meld) {
  require partition.is_allowed(book),
    partition.grouped(suit, rank) > 0,
    meld.has_outline(partition.group_with(book, suit, rank), suit, rank)

  spec rest = partition.without_group(suit, rank)
  claim rest.is_allowed(book) and rest.leftover == partition.leftover
  claim rest.wilds_in_groups() == partition.wilds_in_groups() - fields.sum(meld.wilds())
  claim every row in 0..max_suits {
    every field in 0..21 {
      rest.grouped(row, field) == partition.grouped(row, field) - meld.count(row, field)
    }
  }

  unfold partition.group_with(book, suit, rank)
  if fields.get(partition.suits[suit].word, rank) == 0 {
    replaces_pile(partition.ranks, rank, rest.ranks[rank], fields.per_word)
  } else {
    replaces_pile(partition.suits, suit, rest.suits[suit], max_suits)
    piece = partition.suits[suit].pieces[partition.suits[suit].find(rank)]
    prove suit_rules(book, suit).tries(piece)
    prove every row in 0..max_suits {
      every field in 0..21 {
        meld.count(row, field) == if row == suit { fields.get(piece.naturals, field) } else { 0 }
      }
    } by {
      cases is_short_run(book.runs, piece.naturals, piece.wilds)
    }
  }
}

// A partition that has a group costs no less than some partition for what the group leaves, even if
// the group takes other wild cards, as long as those are the costliest.
pub proof fn makes_group(
  partition: Partition,
  book: Rulebook,
  hand: Cards,
  suit: Suit,
  rank: Rank,
  meld: Meld,
  rest: Cards,
  floor: Int,
) {
  require partition.is_for(book, hand),
    partition.grouped(suit, rank) > 0,
    meld.has_outline(partition.group_with(book, suit, rank), suit, rank)
  require meld.leaves(hand, rest),
    is_costliest(book, meld.wilds(), hand.words[wild_word]),
    is_floor(book, rest, floor)
  claim floor <= partition.cost(book)

  takes_out_group(partition, book, suit, rank, meld)
  (held, kept, left) = (hand.words[wild_word], rest.words[wild_word], partition.leftover[wild_word])
  prove every kind in 0..21 {
    fields.get(meld.wilds(), kind) + fields.get(kept, kind) == fields.get(held, kind)
  } by {
    prove meld.count(wild_word, kind) == fields.get(meld.wilds(), kind)
  }

  fields.sums_add(meld.wilds(), kept, held, fields.per_word)
  smaller = partition.without_group(suit, rank)
  cheaper = swapped(left, kept, book.penalties[wild_word])
  replaces_word(book, partition.leftover, wild_word, cheaper, wild_word + 1)
  prove Partition {
    ..smaller,
    leftover: partition.leftover.with_item_at(wild_word, cheaper),
  }.is_for(book, rest)
}

// As many of the kept cards as are left. Each is the same card, or takes the place of one that
// costs at least as much.
spec fn swapped(left: u64, kept: u64, weights: fields.Weights) -> u64 {
  opaque

  require left < 1 << 63, kept < 1 << 63, fields.sum(left) <= fields.sum(kept)
  require every lost in 0..21 {
    every other in 0..21 {
      if fields.get(left, lost) > fields.get(kept, lost) and fields.get(kept, other) > 0 {
        weights[lost] >= weights[other]
      }
    }
  }

  decreases left
  claim fields.is_part(result, kept) and fields.sum(result) == fields.sum(left)
  claim fields.weight(result, weights) <= fields.weight(left, weights)

  proof fields.sum_is_zero(left)
  proof fields.sum_is_zero(kept)

  if left == 0 { return 0 }
  shared = fields.present(left) & fields.present(kept)
  proof fields.combines_masks(fields.present(left), fields.present(kept))
  (ours, theirs) = if shared != 0 {
    (fields.lowest(shared), fields.lowest(shared))
  } else {
    (fields.lowest(left), fields.lowest(kept))
  }

  proof fields.takes_one(left, ours)
  proof fields.takes_one(kept, theirs)
  others = swapped(left - fields.unit(ours), kept - fields.unit(theirs), weights)
  proof {
    fields.adds_one(others, theirs)
    fields.weighs_less(left, ours, weights)
    fields.weighs_less(others + fields.unit(theirs), theirs, weights)
  }

  others + fields.unit(theirs)
}

// With no natural cards, there are no groups.
pub proof fn leaves_all_wilds(book: Rulebook, hand: Cards) {
  require every suit in 0..max_suits { hand.words[suit] == 0 }
  claim is_floor(book, hand, fields.weight(hand.words[wild_word], book.penalties[wild_word]))

  prove every partition: Partition {
    if partition.is_for(book, hand) { partition.leftover[wild_word] == hand.words[wild_word] }
  } by {
    prove every suit in 0..max_suits { partition.suits[suit].word == 0 } by {
      fields.same_counts(partition.suits[suit].word, 0)
    }

    prove every rank in 0..21 { partition.ranks[rank].word == 0 } by {
      fields.same_counts(partition.ranks[rank].word, 0)
    }

    has_no_wilds(partition.suits, max_suits)
    fields.subtracts(hand.words[wild_word], partition.leftover[wild_word])
    fields.sum_is_zero(hand.words[wild_word] - partition.leftover[wild_word])
  }
}

internal proof fn has_no_wilds(piles: [Pile], end: Int) {
  require every pile in piles { pile.word == 0 }
  claim wilds_before(piles, end) == 0
}
