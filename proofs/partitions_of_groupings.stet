// Why every grouping that the rules allow has a partition with the same leftovers. So a floor for
// the partitions is one for all groupings.
part of partitions

pub proof fn floor_cannot_be_beaten(book: Rulebook, hand: Cards, penalty: Int) {
  require book.has(hand), is_floor(book, hand, penalty)
  claim cannot_be_beaten(book.rules, hand, penalty)

  prove every other: Grouping {
    if is_grouping_of(book.rules, hand, other) { penalty <= terms.cost(book.rules, other.leftover) }
  } by {
    has_partition(book, hand, other, penalty)
  }
}

proof fn has_partition(book: Rulebook, hand: Cards, grouping: Grouping, penalty: Int) {
  require book.has(hand), is_floor(book, hand, penalty), is_grouping_of(book.rules, hand, grouping)
  claim penalty <= terms.cost(book.rules, grouping.leftover)

  (cards, leftover) = (cards_in(grouping.groups), grouping.leftover)
  has_each_card(book, hand)
  prove every card: Card {
    copies(cards, card) + leftover.count(card) == hand.count(card)
  }

  partition = partition_of(book, grouping.groups, leftover)
  wilds = packed(cards, :wilds)
  counts_wilds(book, cards)
  prove every row in 0..=wild_word {
    every field in 0..21 {
      copies(cards, card_at(row, field)) + fields.get(leftover.words[row], field)
        == fields.get(hand.words[row], field)
    }
  } by {
    prove copies(cards, card_at(row, field)) + leftover.count(card_at(row, field))
      == hand.count(card_at(row, field))
  }

  prove every kind in 0..21 {
    fields.get(wilds, kind) == copies(cards, card_at(wild_word, kind))
  }

  fields.sums_add(wilds, leftover.words[wild_word], hand.words[wild_word], fields.per_word)
  prove partition.is_for(book, hand)
  cost_is_weight(book, leftover)
}

// Lists of cards.

spec fn copies(cards: [Card], card: Card) -> Int { cards.count(member => member == card) }

spec fn is_from_deck(book: Rulebook, cards: [Card]) -> Bool {
  every card: Card { copies(cards, card) <= book.deck.count(card) }
}

spec fn cards_in(groups: [Group]) -> [Card] {
  claim every card: Card { copies(result, card) == copies_in(groups, card) }

  last = groups.last() else return []
  cards_in(groups[..groups.size - 1]) + last.cards
}

// The cards that one word can count.
spec type Line = suit(Suit) | rank(Rank) | wilds

spec fn Line.card(self, field: fields.Index) -> Card? {
  match self {
    :suit(suit) => :natural(suit, field)
    :rank(rank) => if field < max_suits { :natural(field, rank) } else { none }
    :wilds => :wild(field)
  }
}

spec fn Line.field(self, card: Card) -> fields.Index? {
  match (self, card) {
    (:suit(suit), :natural(its_suit, rank)) if its_suit == suit => rank
    (:rank(rank), :natural(suit, its_rank)) if its_rank == rank => suit
    (:wilds, :wild(kind)) => kind
    else => none
  }
}

spec fn packed(cards: [Card], line: Line) -> u64 {
  claim result < 1 << 63
  claim every field in 0..21 {
    fields.get(result, field)
      == if line.card(field) is some(card) { min(copies(cards, card), fields.max_count) } else { 0 }
  }

  last = cards.last() else return 0
  earlier = packed(cards[..cards.size - 1], line)
  field = line.field(last) else return earlier
  fields.capped_sum(earlier, fields.put(0, field, 1))
}

proof fn packs_all(book: Rulebook, cards: [Card], line: Line) {
  require is_from_deck(book, cards)
  claim fields.sum(packed(cards, line)) == cards.count(card => line.field(card) is not none)

  if cards.last() is some(last) {
    earlier = cards[..cards.size - 1]

    packs_all(book, earlier, line)
    if line.field(last) is some(field) {
      fields.sum_of_one(fields.put(0, field, 1), field, fields.per_word)
      fields.sums_add(
        packed(earlier, line),
        fields.put(0, field, 1),
        packed(cards, line),
        fields.per_word,
      )
    }
  }
}

proof fn counts_wilds(book: Rulebook, cards: [Card]) {
  require is_from_deck(book, cards)
  claim wilds_in(cards) == fields.sum(packed(cards, :wilds))
    and wilds_in(cards) <= fields.sum(book.deck.words[wild_word])

  packs_all(book, cards, :wilds)
  prove every kind in 0..21 {
    fields.get(packed(cards, :wilds), kind) <= book.deck.count(:wild(kind))
  }
}

// One group.

spec fn line_of(kind: GroupKind) -> Line {
  match kind {
    :run(suit, _) => :suit(suit)
    :set(rank) => :rank(rank)
  }
}

spec fn limits_of(book: Rulebook, kind: GroupKind) -> Limits {
  if kind is :set(_) { book.sets } else { book.runs }
}

spec fn is_dealt_group(book: Rulebook, kind: GroupKind, cards: [Card]) -> Bool {
  is_group(book.rules, kind, cards) and is_from_deck(book, cards)
}

proof fn is_within_limits(book: Rulebook, kind: GroupKind, cards: [Card]) {
  require is_dealt_group(book, kind, cards)

  spec word = packed(cards, line_of(kind))
  claim fields.sum(word) == cards.size - wilds_in(cards) and word != 0
  claim limits_of(book, kind).allows(fields.sum(word), wilds_in(cards))

  packs_all(book, cards, line_of(kind))
  counts_naturals(cards, line_of(kind))
  counts_wilds(book, cards)
  match kind {
    :run(suit, first_rank) => {
      is_in_order(book, suit, first_rank, cards)
      prove every rank in 0..21 {
        fields.get(word, rank) <= book.deck.count(:natural(suit, rank))
      }

      prove every allowed: Limits {
        if allowed.follow(book.rules.runs, book.rank_count) {
          stock.is_run_in(book.deck.words[suit], allowed, word, wilds_in(cards))
        }
      }
    }
    :set(rank) => {
      fits_in_deck(book.deck, word, rank)
      is_in_stock(book, rank, cards)
    }
  }
}

proof fn is_in_stock(book: Rulebook, rank: Rank, cards: [Card]) {
  require is_dealt_group(book, :set(rank), cards), packed(cards, :rank(rank)) != 0

  spec word = packed(cards, :rank(rank))
  spec column = book.deck.column(rank)
  claim fields.sum(word) <= stock.most_in_set(column, book.set_suits)

  prove every suit in 0..max_suits {
    fields.get(word, suit) <= book.deck.count(:natural(suit, rank))
      and (fields.get(word, suit) == 0 or cards.has(:natural(suit, rank)))
  }

  match book.set_suits {
    :mixed => fields.subtracts(column, word)
    :different => fields.subtracts(fields.present(column), word)
    :same => fields.is_one_field(word, fields.lowest(word))
  }
}

proof fn counts_naturals(cards: [Card], line: Line) {
  require every card in cards { (line.field(card) is none) == (card is :wild(_)) }
  claim cards.count(card => line.field(card) is not none) == cards.size - wilds_in(cards)
}

proof fn fits_in_deck(deck: Cards, column: u64, rank: Rank) {
  require every suit in 0..21 {
    fields.get(column, suit)
      <= if suit < max_suits { fields.get(deck.words[suit], rank) } else { 0 }
  }

  claim fields.sum(column) + fields.sum(deck.words[wild_word]) <= deck.size()

  fields.sum_grows(column, max_suits, fields.per_word)
  prove every suit in 0..max_suits {
    fields.get(deck.words[suit], rank) <= fields.sum(deck.words[suit])
  } by {
    fields.sum_is_zero(deck.words[suit])
  }

  prove every end in 0..=max_suits {
    fields.sum_before(column, end) <= deck.words[..end].sum(word => fields.sum(word))
  }
}

// Where a run's natural cards are.
proof fn is_in_order(book: Rulebook, suit: Suit, first_rank: Rank, cards: [Card]) {
  require is_dealt_group(book, :run(suit, first_rank), cards)
  claim every rank in 0..21 {
    fields.get(packed(cards, :suit(suit)), rank)
      == Int(cards.get(rank - first_rank) == :natural(suit, rank))
  } by {
    is_in_place(cards, :natural(suit, rank), rank - first_rank)
  }
}

proof fn is_in_place(cards: [Card], card: Card, place: Int) {
  require every at, member in cards { member != card or at == place }
  claim copies(cards, card) == Int(cards.get(place) == card)
}

// The packed form of an allowed group.
pub spec fn meld_of(book: Rulebook, group: Group) -> Meld {
  opaque

  require is_dealt_group(book, group.kind, group.cards)
  claim result.is_allowed(book) and shows(group.cards, result)
  claim (result is :set(_, _, _)) == (group.kind is :set(_))

  (naturals, wilds) = (packed(group.cards, line_of(group.kind)), packed(group.cards, :wilds))
  proof is_within_limits(book, group.kind, group.cards)
  proof counts_wilds(book, group.cards)
  match group.kind {
    :run(suit, first_rank) => {
      proof is_in_order(book, suit, first_rank, group.cards)
      :run(suit, naturals, wilds)
    }
    :set(rank) => {
      proof is_packed_set(book, rank, group.cards)
      :set(rank, naturals, wilds)
    }
  }
}

spec fn is_small(book: Rulebook, kind: GroupKind, cards: [Card]) -> Bool {
  word = packed(cards, line_of(kind))
  fields.sum(word) <= limits_of(book, kind).max_naturals
    and (kind is :set(_) or length_of(true, word) <= book.runs.max_span)
}

// A large group is two groups.

// How many cards there are up to this many natural ones.
spec fn after_naturals(cards: [Card], naturals: Int) -> Int {
  require 0 <= naturals <= cards.size - wilds_in(cards)
  claim 0 <= result <= cards.size and result - wilds_in(cards[..result]) == naturals

  if naturals == cards.size - wilds_in(cards) {
    cards.size
  } else {
    after_naturals(cards[..cards.size - 1], naturals)
  }
}

spec fn can_split(book: Rulebook, kind: GroupKind, cards: [Card], at: Int) -> Bool {
  limits = limits_of(book, kind)
  0 < at < cards.size
    and limits.allows(at - wilds_in(cards[..at]), wilds_in(cards[..at]))
    and limits.allows(cards.size - at - wilds_in(cards[at..]), wilds_in(cards[at..]))
}

spec fn split_point(book: Rulebook, kind: GroupKind, cards: [Card]) -> Int {
  opaque

  require is_dealt_group(book, kind, cards), not is_small(book, kind, cards)
  claim can_split(book, kind, cards, result)

  proof is_within_limits(book, kind, cards)

  (word, limits) = (packed(cards, line_of(kind)), limits_of(book, kind))
  if fields.sum(word) <= limits.max_naturals and kind is :run(suit, first_rank) {
    proof is_in_order(book, suit, first_rank, cards)
    (low, high) = (fields.lowest(word) - first_rank, fields.highest(word) - first_rank)
    prove 0 <= low <= high < cards.size
      and cards[low] is not :wild(_)
      and cards[high] is not :wild(_)
    at = low + limits.min_size
    proof has_natural(cards[..at], low)
    proof has_natural(cards[at..], high - at)
    prove wilds_in(cards[..at]) + wilds_in(cards[at..]) == wilds_in(cards)
    return at
  }

  at = after_naturals(cards, limits.min_size)
  prove wilds_in(cards[..at]) + wilds_in(cards[at..]) == wilds_in(cards)
  at
}

proof fn has_natural(cards: [Card], at: Int) {
  require 0 <= at < cards.size, cards[at] is not :wild(_)
  claim wilds_in(cards) < cards.size
}

// The kind of a group's cards from this one on.
spec fn kind_from(kind: GroupKind, at: Int) -> GroupKind {
  if kind is :run(suit, first_rank) and 0 <= first_rank + at < fields.per_word {
    :run(suit, first_rank + at)
  } else {
    kind
  }
}

proof fn splits(book: Rulebook, kind: GroupKind, cards: [Card], at: Int) {
  require is_group(book.rules, kind, cards), can_split(book, kind, cards, at)
  claim is_group(book.rules, kind, cards[..at])
    and is_group(book.rules, kind_from(kind, at), cards[at..])
  claim every card: Card {
    copies(cards[..at], card) + copies(cards[at..], card) == copies(cards, card)
  }

  claim wilds_in(cards[..at]) + wilds_in(cards[at..]) == wilds_in(cards)
}

// Building the partition.

// Whether its groups are made of these cards.
spec fn Partition.holds(self, book: Rulebook, cards: [Card]) -> Bool {
  @is_allowed(book) and @wilds_in_groups() == wilds_in(cards) and every suit in 0..max_suits {
    every rank in 0..21 { @grouped(suit, rank) == copies(cards, :natural(suit, rank)) }
  }
}

// Whether it has the other partition's groups, and more that are made of these cards.
spec fn Partition.adds(self, book: Rulebook, other: Partition, cards: [Card]) -> Bool {
  @is_allowed(book)
    and @leftover == other.leftover
    and @wilds_in_groups() == other.wilds_in_groups() + wilds_in(cards)
    and every suit in 0..max_suits {
      every rank in 0..21 {
        @grouped(suit, rank) == other.grouped(suit, rank) + copies(cards, :natural(suit, rank))
      }
    }
}

spec fn Partition.has_room(self, book: Rulebook, cards: [Card]) -> Bool {
  @is_allowed(book) and every suit in 0..max_suits {
    every rank in 0..21 {
      @grouped(suit, rank) + copies(cards, :natural(suit, rank)) <= fields.max_count
    }
  }
}

spec fn Partition.with_suit_piece(
  self,
  book: Rulebook,
  suit: Suit,
  piece: Piece,
  cards: [Card],
) -> Partition {
  opaque

  require @has_room(book, cards),
    suit_rules(book, suit).tries(piece),
    piece.wilds == wilds_in(cards)
  require every row in 0..max_suits {
    every rank in 0..21 {
      copies(cards, :natural(row, rank))
        == if row == suit { fields.get(piece.naturals, rank) } else { 0 }
    }
  }

  claim result.adds(book, self, cards)

  pile = @suits[suit].with_piece(piece)
  proof replaces_pile(@suits, suit, pile, max_suits)
  Partition { ..self, suits: @suits.with_item_at(suit, pile) }
}

spec fn Partition.with_run(
  self,
  book: Rulebook,
  suit: Suit,
  first_rank: Rank,
  cards: [Card],
) -> Partition {
  opaque

  require @has_room(book, cards),
    is_dealt_group(book, :run(suit, first_rank), cards),
    is_small(book, :run(suit, first_rank), cards)
  claim result.adds(book, self, cards)

  proof is_within_limits(book, :run(suit, first_rank), cards)
  proof is_in_order(book, suit, first_rank, cards)

  naturals = packed(cards, :suit(suit))
  prove first_rank <= fields.lowest(naturals) and fields.highest(naturals) < first_rank + cards.size
  prove is_short_run(book.runs, naturals, wilds_in(cards))
  @with_suit_piece(book, suit, Piece { naturals, wilds: wilds_in(cards) }, cards)
}

proof fn is_packed_set(book: Rulebook, rank: Rank, cards: [Card]) {
  require is_dealt_group(book, :set(rank), cards)

  spec column = packed(cards, :rank(rank))
  claim is_set(book, column, wilds_in(cards)) and column != 0
  claim every suit in 0..max_suits {
    every other in 0..21 {
      copies(cards, :natural(suit, other))
        == if other == rank { fields.get(column, suit) } else { 0 }
    }
  }

  is_within_limits(book, :set(rank), cards)
  prove every suit in 0..max_suits {
    fields.get(column, suit) == 0 or cards.has(:natural(suit, rank))
  }
}

spec fn Partition.with_set(self, book: Rulebook, rank: Rank, cards: [Card]) -> Partition {
  opaque

  require @has_room(book, cards),
    is_dealt_group(book, :set(rank), cards),
    is_small(book, :set(rank), cards)
  claim result.adds(book, self, cards)

  proof is_packed_set(book, rank, cards)

  (column, wilds) = (packed(cards, :rank(rank)), wilds_in(cards))
  suit = fields.lowest(column)
  if suit == fields.highest(column) {
    naturals = fields.put(0, rank, fields.get(column, suit))
    proof fields.is_one_field(column, suit)
    proof fields.sum_of_one(naturals, rank, fields.per_word)
    prove naturals != 0 and fields.lowest(naturals) == rank and fields.highest(naturals) == rank
    return @with_suit_piece(book, suit, Piece { naturals, wilds }, cards)
  }

  pile = @ranks[rank].with_piece(Piece { naturals: column, wilds })
  proof replaces_pile(@ranks, rank, pile, fields.per_word)
  Partition { ..self, ranks: @ranks.with_item_at(rank, pile) }
}

spec fn Partition.with_group(self, book: Rulebook, kind: GroupKind, cards: [Card]) -> Partition {
  opaque

  require @has_room(book, cards), is_dealt_group(book, kind, cards)
  decreases cards.size
  claim result.adds(book, self, cards)

  if is_small(book, kind, cards) {
    return match kind {
      :run(suit, first_rank) => @with_run(book, suit, first_rank, cards)
      :set(rank) => @with_set(book, rank, cards)
    }
  }

  at = split_point(book, kind, cards)
  proof splits(book, kind, cards, at)
  @with_group(book, kind, cards[..at]).with_group(book, kind_from(kind, at), cards[at..])
}

spec fn partition_of(book: Rulebook, groups: [Group], leftover: Cards) -> Partition {
  opaque

  require is_from_deck(book, cards_in(groups)),
    every group in groups { terms.is_allowed(book.rules, group) }
  claim result.holds(book, cards_in(groups)) and result.leftover == leftover.words[..]

  if groups.last() is some(last) {
    earlier = groups[..groups.size - 1]
    prove every card: Card {
      copies(cards_in(groups), card) == copies(cards_in(earlier), card) + copies(last.cards, card)
    }

    return partition_of(book, earlier, leftover).with_group(book, last.kind, last.cards)
  }

  (suits, ranks) = (
    range_list(0, max_suits).map(_ => Pile.new()),
    range_list(0, fields.per_word).map(_ => Pile.new()),
  )
  proof has_no_wilds(suits, max_suits)
  proof has_no_wilds(ranks, fields.per_word)
  Partition { suits, ranks, leftover: leftover.words[..] }
}
