// Lemmas that take one card or one group out of a plan.
part of plans

internal proof fn group_fits(plan: Plan, book: Rulebook, hand: Cards, suit: Suit, rank: Rank) {
  require plan.is_for(book, hand), plan.grouped(suit, rank) > 0
  claim plan.group_with(book, suit, rank).fits(book, hand, suit, rank)

  unfold plan.group_with(book, suit, rank)
  if fields.get(plan.suits[suit].word, rank) == 0 {
    sets_are_in_column(plan, book, hand, rank)
    at = plan.ranks[rank].find(suit)
    prove plan.ranks[rank].without(at).wilds() >= 0
      and is_across_suits(book, plan.ranks[rank].pieces[at])
  } else {
    wilds_grow(plan.suits, 0, max_suits)
    at = plan.suits[suit].find(rank)
    piece = plan.suits[suit].pieces[at]
    prove plan.suits[suit].without(at).wilds() >= 0 and suit_rules(book, suit).tries(piece)
    if not is_short_run(book.runs, piece.naturals, piece.wilds) {
      fields.is_one_field(piece.naturals, rank)
      fields.sum_of_one(
        fields.put(0, suit, fields.get(piece.naturals, rank)),
        suit,
        fields.per_word,
      )
    }
  }
}

internal proof fn replaces_pile(piles: [Pile], at: Int, pile: Pile, end: Int) {
  require 0 <= at < piles.size, 0 <= end <= piles.size
  claim wilds_before(piles.with_item_at(at, pile), end)
    == wilds_before(piles, end) + if at < end { pile.wilds() - piles[at].wilds() } else { 0 }

  if end > 0 { replaces_pile(piles, at, pile, end - 1) }
}

proof fn replaces_word(book: Rulebook, words: [u64], row: Int, word: u64, end: Int) {
  require words.size == wild_word + 1, 0 <= row <= wild_word, 0 <= end <= wild_word + 1

  spec added =
    fields.weight(word, book.penalties[row]) - fields.weight(words[row], book.penalties[row])
  claim book.weight_before(words.with_item_at(row, word), end)
    == book.weight_before(words, end) + if row < end { added } else { 0 }

  if end > 0 { replaces_word(book, words, row, word, end - 1) }
}

// A plan that leaves a card over costs that much more than a plan for the other cards.
internal proof fn leaves_card(
  plan: Plan,
  book: Rulebook,
  hand: Cards,
  others: Cards,
  suit: Suit,
  rank: Rank,
  floor: Int,
) {
  require plan.is_for(book, hand),
    fields.get(plan.leftover[suit], rank) > 0,
    is_floor(book, others, floor)
  require every row in 0..=wild_word {
    every field in 0..21 {
      fields.get(others.words[row], field)
        == fields.get(hand.words[row], field) - Int(row == suit and field == rank)
    }
  }

  claim floor + book.penalties[suit][rank] <= plan.cost(book)

  fields.takes_one(plan.leftover[suit], rank)
  fields.weighs_less(plan.leftover[suit], rank, book.penalties[suit])
  fields.same_counts(others.words[wild_word], hand.words[wild_word])
  less = plan.leftover[suit] - fields.unit(rank)
  replaces_word(book, plan.leftover, suit, less, wild_word + 1)
  prove Plan { ..plan, leftover: plan.leftover.with_item_at(suit, less) }.is_for(book, others)
}

// The plan without the group that `group_with` finds.
spec fn Plan.without_group(self, suit: Suit, rank: Rank) -> Plan {
  require @grouped(suit, rank) > 0

  if fields.get(@suits[suit].word, rank) == 0 {
    Plan { ..self, ranks: @ranks.with_item_at(rank, @ranks[rank].without(@ranks[rank].find(suit))) }
  } else {
    Plan { ..self, suits: @suits.with_item_at(suit, @suits[suit].without(@suits[suit].find(rank))) }
  }
}

proof fn takes_out_group(plan: Plan, book: Rulebook, suit: Suit, rank: Rank, meld: Meld) {
  require plan.is_allowed(book),
    plan.grouped(suit, rank) > 0,
    meld.has_outline(plan.group_with(book, suit, rank), suit, rank)

  spec rest = plan.without_group(suit, rank)
  claim rest.is_allowed(book) and rest.leftover == plan.leftover
  claim rest.wilds_in_groups() == plan.wilds_in_groups() - fields.sum(meld.wilds())
  claim every row in 0..max_suits {
    every field in 0..21 {
      rest.grouped(row, field) == plan.grouped(row, field) - meld.count(row, field)
    }
  }

  unfold plan.group_with(book, suit, rank)
  if fields.get(plan.suits[suit].word, rank) == 0 {
    replaces_pile(plan.ranks, rank, rest.ranks[rank], fields.per_word)
  } else {
    replaces_pile(plan.suits, suit, rest.suits[suit], max_suits)
    piece = plan.suits[suit].pieces[plan.suits[suit].find(rank)]
    prove suit_rules(book, suit).tries(piece)
    prove every row in 0..max_suits {
      every field in 0..21 {
        meld.count(row, field) == if row == suit { fields.get(piece.naturals, field) } else { 0 }
      }
    } by {
      cases is_short_run(book.runs, piece.naturals, piece.wilds)
    }
  }
}

// A plan that has a group costs no less than some plan for what the group leaves, even if the group
// takes other wild cards, as long as those are the costliest.
internal proof fn makes_group(
  plan: Plan,
  book: Rulebook,
  hand: Cards,
  suit: Suit,
  rank: Rank,
  meld: Meld,
  rest: Cards,
  floor: Int,
) {
  require plan.is_for(book, hand),
    plan.grouped(suit, rank) > 0,
    meld.has_outline(plan.group_with(book, suit, rank), suit, rank)
  require meld.leaves(hand, rest),
    is_costliest(book, meld.wilds(), hand.words[wild_word]),
    is_floor(book, rest, floor)
  claim floor <= plan.cost(book)

  takes_out_group(plan, book, suit, rank, meld)
  (held, kept, left) = (hand.words[wild_word], rest.words[wild_word], plan.leftover[wild_word])
  prove every kind in 0..21 {
    fields.get(meld.wilds(), kind) + fields.get(kept, kind) == fields.get(held, kind)
  } by {
    prove meld.count(wild_word, kind) == fields.get(meld.wilds(), kind)
  }

  fields.sums_add(meld.wilds(), kept, held, fields.per_word)
  smaller = plan.without_group(suit, rank)
  cheaper = swapped(left, kept, book.penalties[wild_word])
  replaces_word(book, plan.leftover, wild_word, cheaper, wild_word + 1)
  prove Plan { ..smaller, leftover: plan.leftover.with_item_at(wild_word, cheaper) }.is_for(
    book, rest,
  )
}

// As many of the kept cards as are left. Each is the same card, or takes the place of one that
// costs at least as much.
spec fn swapped(left: u64, kept: u64, weights: fields.Weights) -> u64 {
  opaque

  require left < 1 << 63, kept < 1 << 63, fields.sum(left) <= fields.sum(kept)
  require every lost in 0..21 {
    every other in 0..21 {
      if fields.get(left, lost) > fields.get(kept, lost) and fields.get(kept, other) > 0 {
        weights[lost] >= weights[other]
      }
    }
  }

  decreases left
  claim fields.is_part(result, kept) and fields.sum(result) == fields.sum(left)
  claim fields.weight(result, weights) <= fields.weight(left, weights)

  proof fields.sum_is_zero(left)
  proof fields.sum_is_zero(kept)

  if left == 0 { return 0 }
  shared = fields.present(left) & fields.present(kept)
  proof fields.combines_masks(fields.present(left), fields.present(kept))
  (ours, theirs) = if shared != 0 {
    (fields.lowest(shared), fields.lowest(shared))
  } else {
    (fields.lowest(left), fields.lowest(kept))
  }

  proof fields.takes_one(left, ours)
  proof fields.takes_one(kept, theirs)
  others = swapped(left - fields.unit(ours), kept - fields.unit(theirs), weights)
  proof {
    fields.adds_one(others, theirs)
    fields.weighs_less(left, ours, weights)
    fields.weighs_less(others + fields.unit(theirs), theirs, weights)
  }

  others + fields.unit(theirs)
}

// With no natural cards, there are no groups.
internal proof fn leaves_all_wilds(book: Rulebook, hand: Cards) {
  require every suit in 0..max_suits { hand.words[suit] == 0 }
  claim is_floor(book, hand, fields.weight(hand.words[wild_word], book.penalties[wild_word]))

  prove every plan: Plan {
    if plan.is_for(book, hand) { plan.leftover[wild_word] == hand.words[wild_word] }
  } by {
    prove every suit in 0..max_suits { plan.suits[suit].word == 0 } by {
      fields.same_counts(plan.suits[suit].word, 0)
    }

    prove every rank in 0..21 { plan.ranks[rank].word == 0 } by {
      fields.same_counts(plan.ranks[rank].word, 0)
    }

    has_no_wilds(plan.suits, max_suits)
    fields.subtracts(hand.words[wild_word], plan.leftover[wild_word])
    fields.sum_is_zero(hand.words[wild_word] - plan.leftover[wild_word])
  }
}

internal proof fn has_no_wilds(piles: [Pile], end: Int) {
  require every pile in piles { pile.word == 0 }
  claim wilds_before(piles, end) == 0
}
