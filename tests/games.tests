// Games and hands for the tests.
import melds { Card, CardRule, Cards, Goal, GroupRule, Need, Rules, SetSuits }
import random { Rng }

pub fn gin() -> Rules { Rules(4, [1, 2, 3, 4, 5, 6, 7, 8, 9, 10, 10, 10, 10]) }

pub fn double_gin() -> Rules {
  Rules(4, [1, 2, 3, 4, 5, 6, 7, 8, 9, 10, 10, 10, 10], copies: 2)
}

// Two decks, with two jokers that cost 50 ("*") and two lesser wild cards that cost 20 ("+").
pub fn joker_rummy() -> Rules {
  Rules {
    ..Rules(4, [1, 2, 3, 4, 5, 6, 7, 8, 9, 10, 10, 10, 10], copies: 2),
    wilds: [CardRule { copies: 2, penalty: 50 }, CardRule { copies: 2, penalty: 20 }],
  }
}

// Two decks of five suits, with six jokers. The elevens are wild too, and a set may repeat a suit.
pub fn five_suits() -> Rules {
  var rules = Rules(5, [3, 4, 5, 6, 7, 8, 9, 10, 11, 12, 13], copies: 2)
  rules.set_suits = :mixed
  rules.wilds = [CardRule { copies: 6, penalty: 50 }]
  for edit suit in rules.suits {
    suit[8].copies = 0
    rules.wilds.push(CardRule { copies: 2, penalty: 20 })
  }

  rules
}

// Four of each tile. A run is exactly three tiles, and a set is copies of one.
pub fn tiles() -> Rules {
  Rules {
    ..Rules(3, [1, 2, 3, 4, 5, 6, 7, 8, 9], copies: 4),
    runs: GroupRule { max_size: 3 },
    set_suits: :same,
  }
}

// Two decks and four jokers, with sets of mixed suits.
pub fn contract_rummy() -> Rules {
  Rules {
    ..Rules(4, [1, 2, 3, 4, 5, 6, 7, 8, 9, 10, 10, 10, 10], copies: 2),
    wilds: [CardRule { copies: 4, penalty: 25 }],
    set_suits: :mixed,
  }
}

pub fn gin_with_jokers() -> Rules {
  Rules { ..gin(), wilds: [CardRule { copies: 2, penalty: 25 }] }
}

pub fn no_fives() -> Rules {
  var rules = gin_with_jokers()
  for edit suit in rules.suits { suit[4].copies = 0 }
  rules
}

// One wild card that costs 20 ("*"), and one that costs 50 ("+").
pub fn two_kinds_of_wild() -> Rules {
  Rules {
    ..gin(),
    wilds: [CardRule { copies: 1, penalty: 20 }, CardRule { copies: 1, penalty: 50 }],
  }
}

pub fn mahjong() -> Rules {
  Rules {
    ..Rules(3, [1; 9], copies: 4),
    runs: GroupRule { max_size: 3 },
    sets: GroupRule { max_size: 4 },
    set_suits: :same,
  }
}

pub fn set_and_run() -> Goal { Goal([:set(3), :run(4)]) }

pub fn four_groups_and_a_pair() -> Goal { Goal(List.filled(4, Need.either(3)) + [Need.set(2)]) }

// Reads cards such as "Ac Td *".
pub fn listed(text: Str) -> List<Card> {
  text.words().map(word => {
    if "*+".find(word[0]) is some(kind) { return Card.wild(kind) }
    rank = "A23456789TJQK".find(word[0]) else panic("not a rank")
    Card.natural("cdhs".find(word[1]) else panic("not a suit"), rank)
  })
}

pub fn cards(text: Str) -> Cards {
  Cards.of(listed(text)) catch _ { panic("too many copies") }
}

// Reads the ranks that are held of each suit in turn, such as ["A23", "", "TTK"].
pub fn by_suit(suits: [Str]) -> List<Card> {
  var hand = List<Card>()
  for suit, ranks in suits {
    for rank in ranks.chars { hand += listed("{rank}{"cdhs"[suit..suit + 1]}") }
  }

  hand
}

// A game with few cards, so that a small hand has many groups that overlap.
pub fn invent(edit rng: Rng) -> Rules {
  ranks = 1 + rng.below(8)
  max_copies = [1, 1, 2, 2, 3, 7][rng.below(6)]
  var suits = List<List<CardRule>>()
  for suit in 0..1 + rng.below(5) {
    is_like_first = suit > 0 and rng.below(2) == 0
    suits.push(if is_like_first { suits[0] } else { invent_cards(edit rng, ranks, max_copies) })
  }

  kinds = rng.below(3)
  wilds = invent_cards(edit rng, kinds, 3)
  is_padded = rng.below(4) == 0
  Rules {
    suits: if is_padded {
      List.filled(8 - suits.size, padded([])) + suits.map(padded)
    } else {
      suits
    },
    wilds: if is_padded { padded(wilds) } else { wilds },
    runs: invent_group_rule(edit rng),
    sets: invent_group_rule(edit rng),
    set_suits: SetSuits.all[rng.below(3)],
  }
}

// Moves cards to the last fields of their word, by putting ones that the deck lacks before them.
fn padded(row: List<CardRule>) -> List<CardRule> {
  List.filled(21 - row.size, CardRule { copies: 0, penalty: 1 }) + row
}

fn invent_cards(edit rng: Rng, count: Size, max_copies: Int) -> List<CardRule> {
  List.filled_by(count, _ => CardRule {
    copies: if rng.below(4) == 0 { rng.below(max_copies + 1) } else { max_copies },
    penalty: if rng.below(30) == 0 { 65_535 } else { rng.below(12) },
  })
}

fn invent_group_rule(edit rng: Rng) -> GroupRule? {
  if rng.below(8) == 0 { return none }
  min_size = [0, 1, 2, 2, 3, 3, 3, 3, 3, 3, 4, 4, 5, 8][rng.below(14)]
  min_naturals = [1, 1, 1, 2, 2, 3][rng.below(6)]
  GroupRule {
    min_size,
    max_size: if rng.below(3) == 0 { max(min_size, min_naturals) + rng.below(3) } else { none },
    min_naturals,
    max_wilds: if rng.below(3) == 0 { rng.below(3) } else { none },
  }
}

// A few small needs, which are often alike and so compete for cards.
pub fn invent_needs(edit rng: Rng) -> List<Need> {
  List.filled_by(1 + rng.below(3), _ => {
    size = [2, 2, 2, 3, 3, 3, 4, 5][rng.below(8)]
    [Need.run(size), Need.set(size), Need.either(size)][rng.below(3)]
  })
}

// A question about a goal in an invented game, with few enough cards in play for the model.
pub data Question { rules: Rules, needs: List<Need>, hand: List<Card>, seen: List<Card> }

pub fn invent_question(edit rng: Rng) -> Question {
  rules = invent(edit rng)
  var deck = deck_of(rules)
  rng.shuffle(edit deck)
  hand = deck.first_items(rng.below(9))
  seen = deck[min(hand.size + rng.below(9), deck.size)..]
  Question { rules, needs: invent_needs(edit rng), hand, seen }
}

// Sizes that send a hand through the general search, the tables, or some of each.
pub fn any_table_size(edit rng: Rng) -> Size { [0, 40, 2000, 2000, 8000][rng.below(5)] }

pub fn shuffled(edit rng: Rng, deck: Cards) -> List<Card> {
  var list = deck.list()
  rng.shuffle(edit list)
  list
}

// Every copy of every card that the rules list, in their order. It doesn't ask the package.
pub fn deck_of(rules: Rules) -> List<Card> {
  var deck = List<Card>()
  for suit, ranks in rules.suits {
    for rank, card in ranks { deck.grow_by(card.copies, :natural(suit, rank)) }
  }

  for kind, card in rules.wilds { deck.grow_by(card.copies, :wild(kind)) }
  deck
}
