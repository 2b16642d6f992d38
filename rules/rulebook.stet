// A game's rules, checked and put in the form that the searches read.

part proofs/rulebook

import ../card_order { CardOrder }
import ../cards { Card, Cards, Row, Suit, SuitCount, WildKind, card_at, max_suits, wild_word }
import ../fields
import ../terms { are_playable, can_deal, cost, cost_of_row, fit_in_deck, makes_sense, rule_for }
import ./limits { Limits, no_groups }
import ./rules { BadRules, CardRule, GroupRule, Rules, SetSuits, max_penalty }
import ./stock { lacks_runs, lacks_sets }

// Fails unless the rule asks for a natural card, and leaves room for what it asks.
fn check_sense(optional_rule: GroupRule?) {
  claim succeeds == makes_sense(optional_rule)

  rule = optional_rule else return
  if rule.min_naturals == 0 { fail BadRules.no_naturals }
  if rule.max_size is some(size) and size < max(rule.min_size, rule.min_naturals) {
    fail BadRules.max_size_too_small
  }
}

pub type Rulebook {
  // As the caller wrote them. Answers are checked against these, and searches read the rest.
  pub readonly rules: Rules,
  pub readonly suit_count: SuitCount,
  pub readonly rank_count: Int where 1 <= it <= fields.per_word,
  pub readonly deck: Cards,
  // Each suit's ranks in turn, and then each kind of wild card, even if the deck has no copies.
  pub readonly cards: List<Card>,
  // Indexed like the words and fields of Cards.
  pub readonly penalties: [[u16; fields.per_word]; max_suits + 1],
  pub readonly wilds_costliest_first: List<WildKind>,
  // The groups to search for. They're the allowed ones, or none if the deck can't make any.
  pub readonly runs: Limits,
  pub readonly sets: Limits,
  pub readonly set_suits: SetSuits,
  // The order that chooses among a goal's plans that tie. It goes by the sets that the rules allow,
  // and not by `sets`, since a deck that can't make those may still have sets of a goal's own size.
  pub readonly plan_order: CardOrder,
}
  claim every card: Card { @deck.count(card) == rule_for(@rules, card).copies }
  claim every card: Card {
    @penalties[card.word()][card.field()] == rule_for(@rules, card).penalty
  }
  claim @suit_count == @rules.suits.size and every suit in @rules.suits { suit.size == @rank_count }
  claim covers_runs(@runs, @rules.runs, @rank_count, @deck)
  claim covers_sets(@sets, @rules.sets, set_room(@set_suits, @suit_count, @deck), @deck, @set_suits)
  claim @runs.only_skip_large_groups() and @sets.only_skip_large_groups()
  claim @set_suits == @rules.set_suits
  claim is_costliest_first(@wilds_costliest_first, @penalties[wild_word])
  claim every kind in 0..21 {
    @deck.count(:wild(kind)) == 0 or @wilds_costliest_first.has(kind)
  }

// Whether the limits allow just the runs that the rule does, or allow none and the deck has none.
spec fn covers_runs(runs: Limits, rule: GroupRule?, room: Size, deck: Cards) -> Bool {
  runs.follow(rule, room)
    or (runs == no_groups
      and any allowed: Limits { allowed.follow(rule, room) and lacks_runs(deck, allowed) })
}

spec fn covers_sets(
  sets: Limits,
  rule: GroupRule?,
  room: Size,
  deck: Cards,
  suits: SetSuits,
) -> Bool {
  sets.follow(rule, room)
    or (sets == no_groups and any allowed: Limits {
      allowed.follow(rule, room) and lacks_sets(deck, allowed, suits)
    })
}

// No kind is listed twice, or after a cheaper one.
internal spec fn is_costliest_first(kinds: [WildKind], penalties: fields.Weights) -> Bool {
  every later in 0..kinds.size {
    every at in 0..later {
      kinds[at] != kinds[later] and penalties[kinds[at]] >= penalties[kinds[later]]
    }
  }
}

pub fn Rulebook.new(rules: Rules) -> Rulebook {
  claim succeeds == are_playable(rules)
  claim if succeeds { identical(result.rules, rules) }

  suit_count = rules.suits.size
  if not (1 <= suit_count <= max_suits) { fail BadRules.suit_count }
  rank_count = rules.suits[0].size
  if rules.suits.any(suit => suit.size != rank_count) { fail BadRules.uneven_suits }
  if not (1 <= rank_count <= fields.per_word) { fail BadRules.rank_count }
  if rules.wilds.size > fields.per_word { fail BadRules.wild_kind_count }

  var words = [u64(0); max_suits + 1], penalties = [[u16(0); fields.per_word]; max_suits + 1]
  for suit, ranks in rules.suits { (words[suit], penalties[suit]) = pack(ranks) }

  (words[wild_word], penalties[wild_word]) = pack(rules.wilds)
  deck = Cards.of_words(words)

  check_sense(rules.runs)
  check_sense(rules.sets)
  runs = Limits.of(rules.runs, rank_count)
  sets = Limits.of(rules.sets, set_room(rules.set_suits, suit_count, deck))
  Rulebook {
    rules,
    suit_count,
    rank_count,
    deck,
    cards: all_cards(suit_count, rank_count, rules.wilds.size),
    penalties,
    wilds_costliest_first: costliest_first(rules.wilds.size, penalties[wild_word]),
    runs: if stock.has_run(deck, runs) { runs } else { no_groups },
    sets: if stock.has_set(deck, sets, rules.set_suits) { sets } else { no_groups },
    set_suits: rules.set_suits,
    plan_order: CardOrder(sets.can_span_suits(rules.set_suits)),
  }
}

// The most cards that a set could have, whatever its rule says.
fn set_room(suits: SetSuits, suit_count: SuitCount, deck: Cards) -> Size {
  if suits is :different { suit_count } else { deck.size() }
}

fn costliest_first(kind_count: Size, penalties: fields.Weights) -> List<WildKind> {
  claim is_costliest_first(result, penalties)
  claim every kind in 0..min(kind_count, 21) { result.has(kind) }

  var kinds = List.filled_by(kind_count, kind => WildKind(kind))
  kinds.sort_by(kind => -Int(penalties[kind]))
  kinds
}

fn all_cards(suit_count: Int, rank_count: Int, kind_count: Int) -> List<Card> {
  var all = List<Card>()
  for suit in 0..suit_count {
    for rank in 0..rank_count { all.push(:natural(suit, rank)) }
  }

  for kind in 0..kind_count { all.push(:wild(kind)) }
  all
}

spec fn is_packed(row: [CardRule], word: u64, penalties: [u16; fields.per_word]) -> Bool {
  word < 1 << 63 and every field in 0..21 {
    fields.get(word, field) == (if field < row.size { row[field].copies } else { 0 })
      and penalties[field] == (if field < row.size { row[field].penalty } else { 0 })
  }
}

// Returns the cards' copies as a word, and their penalties.
fn pack(row: [CardRule]) -> (u64, [u16; fields.per_word]) {
  claim succeeds == fit_in_deck(row)
  claim if succeeds { is_packed(row, result.0, result.1) }

  var word: u64 = 0, penalties = [u16(0); fields.per_word]
  for field, card in row {
    invariant is_packed(row[..field], word, penalties)

    if not (0 <= card.copies <= fields.max_count) { fail BadRules.copies_out_of_range }
    if not (0 <= card.penalty <= max_penalty) { fail BadRules.penalty_out_of_range }
    word = fields.put(word, field, card.copies)
    penalties[field] = u16(card.penalty)
  }

  (word, penalties)
}

// The limits on a goal's run of this size, or none if the rules or the deck have no such run.
pub fn Rulebook.runs_of_size(self, size: Size) -> Limits? {
  runs = Limits.of_size(@rules.runs, @rank_count, size)
  if runs != no_groups and stock.has_run(@deck, runs) { runs } else { none }
}

pub fn Rulebook.sets_of_size(self, size: Size) -> Limits? {
  sets = Limits.of_size(@rules.sets, set_room(@set_suits, @suit_count, @deck), size)
  if sets != no_groups and stock.has_set(@deck, sets, @set_suits) { sets } else { none }
}

pub fn Rulebook.has_sets_across_suits(self) -> Bool { @sets.can_span_suits(@set_suits) }

// A mask that has every rank in which the hand has a set across suits that lacks at most this many
// cards.
pub inline fn Rulebook.may_span_suits(
  self,
  hand: Cards,
  lacked: Int,
  suit_count: SuitCount,
) -> u64 {
  spec needed = if @set_suits is :different and @sets.min_size - lacked >= 3 { 3 } else { 2 }
  claim every rank in 0..21 {
    (fields.get(result, rank) > 0)
      == (@has_sets_across_suits() and suits_with(hand, rank, suit_count) >= needed)
  }

  if not @has_sets_across_suits() { return 0 }
  var in_one: u64 = 0, in_two: u64 = 0, in_three: u64 = 0
  for suit in 0..suit_count {
    invariant every rank in 0..21 {
      count = suits_with(hand, rank, suit)
      fields.get(in_one, rank) == Int(count >= 1)
        and fields.get(in_two, rank) == Int(count >= 2)
        and fields.get(in_three, rank) == Int(count >= 3)
    }

    held = fields.present(hand.words[suit])
    proof {
      fields.combines_masks(in_two, held)
      fields.combines_masks(in_three, in_two & held)
      fields.combines_masks(in_one, held)
      fields.combines_masks(in_two, in_one & held)
    }

    in_three |= in_two & held
    in_two |= in_one & held
    in_one |= held
  }

  if @set_suits is :different and @sets.min_size - lacked >= 3 { in_three } else { in_two }
}

// How many of the suits before this one have a card of the rank.
pub spec fn suits_with(hand: Cards, rank: fields.Index, end: Int) -> Int {
  fields.sum_before(fields.present(hand.column(rank)), end)
}

pub fn Rulebook.first_suit_like(self, suit: Suit) -> Suit {
  for other in 0..suit {
    has_same_cards = @deck.words[other] == @deck.words[suit]
    if has_same_cards and @penalties[other] == @penalties[suit] { return other }
  }

  suit
}

// The limits on a set whose natural cards are all copies of one card.
pub fn Rulebook.sets_in_one_suit(self) -> Limits {
  if @set_suits is not :different { return @sets }
  Limits { ..@sets, max_naturals: min(@sets.max_naturals, 1) }
}

// The limits on the copies of one card that make a set with a card of another suit.
pub fn Rulebook.partial_sets_in_one_suit(self) -> Limits {
  if not @has_sets_across_suits() { return no_groups }
  rest = @sets.less_one_natural()
  if @set_suits is :different { Limits { ..rest, max_naturals: 1 } } else { rest }
}

pub fn Rulebook.penalty(self, card: Card) -> Int { @penalties[card.word()][card.field()] }

// What the counts in one word of a hand cost, if they're all left over.
pub fn Rulebook.word_penalty(self, index: Row, word: u64) -> Int {
  claim result == fields.weight(word, @penalties[index])

  var total = 0
  spec var done = 0
  for field in fields.indexes(word) {
    invariant _rest.word == word and _rest.done == done
    invariant total == fields.weight_before(word, @penalties[index], done)

    proof fields.weight_skips(word, @penalties[index], done, field)
    spec done = field + 1
    total += fields.get(word, field) * @penalties[index][field]
  }

  proof fields.weight_skips(word, @penalties[index], done, fields.per_word)
  total
}

// What the cards cost, if they're all left over.
pub fn Rulebook.cost(self, cards: Cards) -> Int {
  claim result == cost(@rules, cards) by { cost_is_weight(self, cards) }

  var total = 0
  for row in 0..wild_word + 1 { total += @word_penalty(row, cards.words[row]) }

  total
}

// The same for the words before this one.
pub spec fn Rulebook.weight_before(self, words: [u64], row: Int) -> Int {
  claim result >= 0

  if row <= 0 or row > min(words.size, wild_word + 1) { return 0 }
  @weight_before(words, row - 1) + fields.weight(words[row - 1], @penalties[row - 1])
}

// The mean penalty of the deck's natural cards, rounded up.
pub fn Rulebook.mean_penalty(self) -> Int {
  var total = 0
  for suit in 0..@suit_count { total += @word_penalty(suit, @deck.words[suit]) }
  total.ceil_div(max(@deck.size() - @deck.wild_count(), 1))
}

pub spec fn Rulebook.has(self, held: Cards) -> Bool {
  every row in 0..=wild_word { fields.is_part(held.words[row], @deck.words[row]) }
}

// Fails unless the deck has all of these cards.
pub inline fn Rulebook.check(self, held: Cards) {
  claim succeeds == can_deal(@rules, held)
  claim if succeeds { @has(held) } by { has_each_card(self, held) }

  if not @deck.has_all(held) { _ = @deck.minus(held) }
}
