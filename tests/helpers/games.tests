// The games and goals that the tests ask about by name.
import melds { CardRule, Goal, GroupRule, Need, Rules }

pub fn gin() -> Rules { Rules(4, [1, 2, 3, 4, 5, 6, 7, 8, 9, 10, 10, 10, 10]) }

pub fn double_gin() -> Rules {
  Rules(4, [1, 2, 3, 4, 5, 6, 7, 8, 9, 10, 10, 10, 10], copies: 2)
}

// Two decks, with two jokers that cost 50 ("*") and two lesser wild cards that cost 20 ("+").
pub fn joker_rummy() -> Rules {
  Rules {
    ..Rules(4, [1, 2, 3, 4, 5, 6, 7, 8, 9, 10, 10, 10, 10], copies: 2),
    wilds: [CardRule { copies: 2, penalty: 50 }, CardRule { copies: 2, penalty: 20 }],
  }
}

// Two decks of five suits, with six jokers. The elevens are wild too, and a set may repeat a suit.
pub fn five_suits() -> Rules {
  var rules = Rules(5, [3, 4, 5, 6, 7, 8, 9, 10, 11, 12, 13], copies: 2)
  rules.set_suits = :mixed
  rules.wilds = [CardRule { copies: 6, penalty: 50 }]
  for edit suit in rules.suits {
    suit[8].copies = 0
    rules.wilds.push(CardRule { copies: 2, penalty: 20 })
  }

  rules
}

// Four of each tile. A run is exactly three tiles, and a set is copies of one.
pub fn tiles() -> Rules {
  Rules {
    ..Rules(3, [1, 2, 3, 4, 5, 6, 7, 8, 9], copies: 4),
    runs: GroupRule { max_size: 3 },
    set_suits: :same,
  }
}

// Two decks and four jokers, with sets of mixed suits.
pub fn contract_rummy() -> Rules {
  Rules {
    ..Rules(4, [1, 2, 3, 4, 5, 6, 7, 8, 9, 10, 10, 10, 10], copies: 2),
    wilds: [CardRule { copies: 4, penalty: 25 }],
    set_suits: :mixed,
  }
}

pub fn gin_with_jokers() -> Rules {
  Rules { ..gin(), wilds: [CardRule { copies: 2, penalty: 25 }] }
}

pub fn no_fives() -> Rules {
  var rules = gin_with_jokers()
  for edit suit in rules.suits { suit[4].copies = 0 }
  rules
}

// One wild card that costs 20 ("*"), and one that costs 50 ("+").
pub fn two_kinds_of_wild() -> Rules {
  Rules {
    ..gin(),
    wilds: [CardRule { copies: 1, penalty: 20 }, CardRule { copies: 1, penalty: 50 }],
  }
}

pub fn mahjong() -> Rules {
  Rules {
    ..Rules(3, [1; 9], copies: 4),
    runs: GroupRule { max_size: 3 },
    sets: GroupRule { max_size: 4 },
    set_suits: :same,
  }
}

// It's at every limit on a deck, and has 1,323 cards.
pub fn largest_deck() -> Rules {
  Rules {
    ..Rules(8, [65_535; 21], copies: 7),
    wilds: List.filled(21, CardRule { copies: 7, penalty: 65_535 }),
  }
}

pub fn set_and_run() -> Goal { Goal([:set(3), :run(4)]) }

// A hand for that goal, in which the set and the run both want the 7 of hearts.
pub const sevens = "7c 7d 5h 6h 7h 8h Ks"

pub fn four_groups_and_a_pair() -> Goal { Goal(List.filled(4, Need.either(3)) + [Need.set(2)]) }
