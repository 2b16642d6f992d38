// Why each partition's sets are one of a hand's combinations.
part of combinations

spec fn has_no_sets(book: Rulebook, column: u64, lacked: Int) -> Bool {
  every sets: Pile {
    if fields.is_part(sets.word, column) and sets.is_sets(book, min(lacked, wilds_reached(book))) {
      sets.word == 0
    }
  }
}

proof fn is_whole_column(book: Rulebook, hand: Cards, rank: Rank, suits: SuitCount) {
  require book.has(hand), suits >= book.suit_count
  claim hand.column(rank, suits) == hand.column(rank) and is_column(book, hand.column(rank))

  prove every suit in suits..max_suits { fields.get(hand.words[suit], rank) == 0 } by {
    stays_in_deck(book, suit)
  }

  fields.same_counts(hand.column(rank, suits), hand.column(rank))
  prove fields.is_part(hand.column(rank), book.deck.column(rank))
}

proof fn needs_suits(book: Rulebook, hand: Cards, rank: Rank, lacked: Int, suits: SuitCount) {
  require book.has(hand), suits >= book.suit_count

  spec count = suits_with(hand, rank, suits)
  claim has_no_sets(book, hand.column(rank), lacked)
    or (book.has_sets_across_suits()
      and count >= 2
      and (book.set_suits is not :different or count >= book.sets.min_size - lacked))

  is_whole_column(book, hand, rank, suits)
  held = fields.present(hand.column(rank))
  fields.sum_grows(held, suits, fields.per_word)
  prove every sets: Pile {
    if fields.is_part(sets.word, hand.column(rank))
        and sets.is_sets(book, lacked)
        and sets.word != 0 {
      book.has_sets_across_suits()
        and count >= 2
        and (book.set_suits is not :different or count >= book.sets.min_size - lacked)
    }
  } by {
    at = sets.find(fields.lowest(sets.word))
    set = sets.pieces[at].naturals
    prove sets.without(at).wilds() >= 0 and fields.is_part(set, hand.column(rank))
    fields.has_two(set, fields.lowest(set), fields.highest(set))
    fields.has_two(held, fields.lowest(set), fields.highest(set))
    if book.set_suits is :different { fields.subtracts(held, set) }
  }
}

// To take nothing is always a choice.
proof fn has_only_one_choice(
  book: Rulebook,
  chunks: [Chunk],
  listing: Listing,
  column: u64,
  lacked: Int,
) {
  require is_listed(book, chunks, listing, column),
    0 <= lacked <= max_wilds,
    listing.counts[lacked] <= 1
  require every suit in max_suits..21 { fields.get(column, suit) == 0 }
  claim has_no_sets(book, column, lacked)

  prove Pile.new().is_sets(book, min(lacked, wilds_reached(book)))
  prove every sets: Pile {
    if fields.is_part(sets.word, column) and sets.is_sets(book, min(lacked, wilds_reached(book))) {
      sets.word == 0
    }
  } by {
    fields.same_counts(sets.word, 0)
  }
}

spec fn SetRank.is_for(self, book: Rulebook, sets: SetChoices, column: u64, lacked: Int) -> Bool {
  listing = sets.listing_of(column)
  0 <= lacked <= max_wilds
    and is_listed(book, sets.chunks, listing, column)
    and @choice_count == listing.counts[lacked]
    and @chunk == listing.first_chunk + @earlier_choices / chunk_size
}

// Whether, of the ranks before `end`, these are all that can have sets.
spec fn are_listed(
  book: Rulebook,
  sets: SetChoices,
  hand: Cards,
  lacked: Int,
  ranks: [SetRank],
  in_sets: u64,
  end: Int,
) -> Bool {
  fields.is_filter(in_sets)
    and (every at, set_rank in ranks {
      set_rank.rank < end
        and fields.get(in_sets, set_rank.rank) != 0
        and set_rank.is_for(book, sets, hand.column(set_rank.rank), lacked)
        and every earlier in 0..at { ranks[earlier].rank < set_rank.rank }
    })
    and every rank in 0..21 {
      if fields.get(in_sets, rank) == 0 {
        rank >= end or has_no_sets(book, hand.column(rank), lacked)
      } else {
        any set_rank in ranks { set_rank.rank == rank }
      }
    }
}

internal spec fn Combinations.are_for(
  self,
  book: Rulebook,
  sets: SetChoices,
  hand: Cards,
  lacked: Int,
) -> Bool {
  are_listed(book, sets, hand, lacked, @ranks(), @in_sets, fields.per_word)
}

internal proof fn stays_for(
  before: Combinations,
  after: Combinations,
  book: Rulebook,
  sets: SetChoices,
  hand: Cards,
  lacked: Int,
) {
  require before.are_for(book, sets, hand, lacked),
    are_moved(before.ranks(), after.ranks()),
    after.in_sets == before.in_sets
  claim after.are_for(book, sets, hand, lacked)
}

spec fn choice_of(sets: SetChoices, column: u64, lacked: Int, made: Pile) -> Int {
  listing = sets.listing_of(column)
  count = listing.counts.get(lacked) else 0
  range_list(0, count).find_where(index => offers(sets.chunks, listing, index, column, made)) else 0
}

internal spec fn combination_of(
  partition: Partition,
  sets: SetChoices,
  hand: Cards,
) -> Combination {
  opaque
  spec wilds = fields.sum(hand.words[wild_word])
  claim every rank in 0..21 {
    result.at(rank) == choice_of(sets, hand.column(rank), wilds, partition.ranks[rank])
  }

  Combination {
    choices: range_list(0, 21).map(
      rank => choice_of(
        sets,
        hand.column(rank),
        fields.sum(hand.words[wild_word]),
        partition.ranks[rank],
      )
    ),
  }
}

// Whether a search for the hand's penalty has been started.
internal spec fn Combinations.are_for_penalty(
  self,
  book: Rulebook,
  sets: SetChoices,
  hand: Cards,
) -> Bool {
  wilds = fields.sum(hand.words[wild_word])
  wilds <= wilds_reached(book) and @are_for(book, sets, hand, wilds)
}

proof fn is_offered(
  block: Combinations,
  book: Rulebook,
  sets: SetChoices,
  hand: Cards,
  partition: Partition,
  at: Int,
) {
  require block.are_for_penalty(book, sets, hand),
    partition.is_for(book, hand),
    0 <= at < block.set_rank_count

  spec rank = block.ranks()[at].rank
  spec choice = combination_of(partition, sets, hand).at(rank)
  claim 0 <= choice < block.ranks()[at].choice_count
  claim offers(
    sets.chunks,
    sets.listing_of(hand.column(rank)),
    choice,
    hand.column(rank),
    partition.ranks[rank],
  )

  sets_are_in_column(partition, book, hand, rank)
  wilds = fields.sum(hand.words[wild_word])
  listing = sets.listing_of(hand.column(rank))
  prove block.ranks()[at].is_for(book, sets, hand.column(rank), wilds)
  prove any index in 0..listing.counts[wilds] {
    offers(sets.chunks, listing, index, hand.column(rank), partition.ranks[rank])
  }
}

internal proof fn has_each_partition(
  block: Combinations,
  book: Rulebook,
  sets: SetChoices,
  hand: Cards,
) {
  require block.are_for_penalty(book, sets, hand)
  claim every partition: Partition {
    if partition.is_for(book, hand) {
      is_possible(block.ranks(), combination_of(partition, sets, hand))
    }
  } by {
    prove every at in 0..block.set_rank_count {
      0
        <= combination_of(partition, sets, hand).at(block.ranks()[at].rank)
        < block.ranks()[at].choice_count
    } by {
      is_offered(block, book, sets, hand, partition, at)
    }
  }
}

// Whether a lane has room for the wild cards of the partition's sets, and leaves the partition's
// holdings.
internal spec fn Combinations.shows(
  self,
  lane: Int,
  partition: Partition,
  hand: Cards,
  suit_count: Int,
) -> Bool {
  0 <= lane < lane_count
    and fields.is_filter(@in_sets)
    and @fewest_wilds[lane]
      <= partition.wilds_in_sets()
      <= @most_wilds[lane]
      <= max_wilds * max_set_ranks
    and every suit in 0..min(suit_count, max_suits) {
      (whole, part) = (hand.words[suit] & @in_sets, partition.holding(suit) & @in_sets)
      fields.is_part(part, whole)
        and (hand.words[suit] & ~@in_sets) | part == partition.holding(suit)
        and @holdings[suit][lane] == fields.position(whole, part, 0) % 256
    }
}

internal proof fn shows_partition(
  block: Combinations,
  book: Rulebook,
  sets: SetChoices,
  hand: Cards,
  partition: Partition,
) {
  require block.are_for_penalty(book, sets, hand),
    block.is_ready(),
    block.is_filled(sets, book.suit_count)
  require partition.is_for(book, hand), block.has(combination_of(partition, sets, hand))
  claim any lane in 0..lane_count { block.shows(lane, partition, hand, book.suit_count) }

  prove every rank in 0..21 {
    fields.get(block.in_sets, rank) != 0 or partition.ranks[rank].word == 0
  } by {
    sets_are_in_column(partition, book, hand, rank)
  }

  prove every lane in 0..lane_count {
    if is_chosen(block.ranks(), block.fraction(lane), combination_of(partition, sets, hand)) {
      block.shows(lane, partition, hand, book.suit_count)
    }
  } by {
    prove every at in 0..block.set_rank_count {
      makes_sets(block, sets, hand, partition, block.fraction(lane), at)
    } by {
      is_offered(block, book, sets, hand, partition, at)
    }

    adds_up(block, book, sets, hand, partition, block.fraction(lane), 0, 0, 0)
    prove every suit in 0..book.suit_count {
      (whole, part) = (hand.words[suit] & block.in_sets, partition.holding(suit) & block.in_sets)
      fields.is_part(part, whole)
        and (hand.words[suit] & ~block.in_sets) | part == partition.holding(suit)
        and block.holdings[suit][lane] == fields.position(whole, part, 0) % 256
    } by {
      adds_up(block, book, sets, hand, partition, block.fraction(lane), suit, 0, 0)
      fields.filters(hand.words[suit], block.in_sets)
      fields.filters(partition.holding(suit), block.in_sets)
      fields.joins_filtered(hand.words[suit], partition.holding(suit), block.in_sets)
    }
  }
}

// Whether a fraction's choice for one set rank is the partition's.
spec fn makes_sets(
  block: Combinations,
  sets: SetChoices,
  hand: Cards,
  partition: Partition,
  fraction: u16,
  at: Int,
) -> Bool {
  set_rank = block.ranks().get(at) else return false
  (made, choice) = (partition.ranks[set_rank.rank], choice_at(block.ranks(), fraction, at))
  sets.chunks.get(set_rank.chunk) is some(chunk)
    and chunk.is_of(hand.column(set_rank.rank))
    and chunk.takes(choice, made.word)
    and chunk.fewest_wilds[choice] <= made.wilds() <= chunk.most_wilds[choice]
}

// The set ranks from `at` on are those from this rank on.
proof fn adds_up(
  block: Combinations,
  book: Rulebook,
  sets: SetChoices,
  hand: Cards,
  partition: Partition,
  fraction: u16,
  suit: Suit,
  rank: Int,
  at: Int,
) {
  require block.are_for_penalty(book, sets, hand), partition.is_for(book, hand)
  require every other in 0..21 {
    fields.get(block.in_sets, other) != 0 or partition.ranks[other].word == 0
  }

  require every other in 0..block.set_rank_count {
    makes_sets(block, sets, hand, partition, fraction, other)
  }

  require 0 <= rank <= 21, 0 <= at <= block.set_rank_count
  require every other, set_rank in block.ranks() { (other < at) == (set_rank.rank < rank) }
  decreases 21 - rank

  spec ranks = block.ranks()
  claim fewest_from(ranks, sets.chunks, fraction, at)
    <= partition.wilds_in_sets() - wilds_before(partition.ranks, rank)
    <= most_from(ranks, sets.chunks, fraction, at)
  claim holding_from(ranks, sets.chunks, fraction, suit, at) == fields.position(
    hand.words[suit] & block.in_sets,
    partition.holding(suit) & block.in_sets,
    rank,
  )

  if rank == 21 { return }

  fields.filters(hand.words[suit], block.in_sets)
  fields.filters(partition.holding(suit), block.in_sets)
  if fields.get(block.in_sets, rank) == 0 {
    adds_up(block, book, sets, hand, partition, fraction, suit, rank + 1, at)
  } else {
    prove at < block.set_rank_count and ranks[at].rank == rank
    prove makes_sets(block, sets, hand, partition, fraction, at)
    prove fields.get(partition.holding(suit), rank)
      == fields.get(hand.words[suit], rank) - fields.get(partition.ranks[rank].word, suit)
    adds_up(block, book, sets, hand, partition, fraction, suit, rank + 1, at + 1)
  }
}
