// Games, goals and questions that are made up at random.
import melds { Card, CardRule, Ending, GroupRule, Need, Rules, SetSuits }
import random { Rng }
import ./dealing { shuffled_deck }

// A game with few cards, so that a small hand has many groups that overlap.
pub fn invent(edit rng: Rng) -> Rules {
  ranks = 1 + rng.below(8)
  max_copies = [1, 1, 2, 2, 3, 7][rng.below(6)]
  var suits = List<List<CardRule>>()
  for suit in 0..1 + rng.below(5) {
    is_like_first = suit > 0 and rng.below(2) == 0
    suits.push(if is_like_first { suits[0] } else { invent_cards(edit rng, ranks, max_copies) })
  }

  kinds = rng.below(3)
  wilds = invent_cards(edit rng, kinds, 3)
  is_padded = rng.below(4) == 0
  Rules {
    suits: if is_padded {
      List.filled(8 - suits.size, padded([])) + suits.map(padded)
    } else {
      suits
    },
    wilds: if is_padded { padded(wilds) } else { wilds },
    runs: invent_group_rule(edit rng),
    sets: invent_group_rule(edit rng),
    set_suits: SetSuits.all[rng.below(3)],
  }
}

// Moves cards to the last fields of their word, by putting ones that the deck lacks before them.
fn padded(row: List<CardRule>) -> List<CardRule> {
  List.filled(21 - row.size, CardRule { copies: 0, penalty: 1 }) + row
}

fn invent_cards(edit rng: Rng, count: Size, max_copies: Int) -> List<CardRule> {
  List.filled_by(count, _ => CardRule {
    copies: if rng.below(4) == 0 { rng.below(max_copies + 1) } else { max_copies },
    penalty: if rng.below(30) == 0 { 65_535 } else { rng.below(12) },
  })
}

fn invent_group_rule(edit rng: Rng) -> GroupRule? {
  if rng.below(8) == 0 { return none }
  min_size = [0, 1, 2, 2, 3, 3, 3, 3, 3, 3, 4, 4, 5, 8][rng.below(14)]
  min_naturals = [1, 1, 1, 2, 2, 3][rng.below(6)]
  GroupRule {
    min_size,
    max_size: if rng.below(3) == 0 { max(min_size, min_naturals) + rng.below(3) } else { none },
    min_naturals,
    max_wilds: if rng.below(3) == 0 { rng.below(3) } else { none },
  }
}

// A few small needs, which are often alike and so compete for cards.
pub fn invent_needs(edit rng: Rng) -> List<Need> {
  List.filled_by(1 + rng.below(3), _ => {
    size = [2, 2, 2, 3, 3, 3, 4, 5][rng.below(8)]
    [Need.run(size), Need.set(size), Need.either(size)][rng.below(3)]
  })
}

// A question about a goal in an invented game, with few enough cards in play for the model.
pub data Question { rules: Rules, needs: List<Need>, hand: List<Card>, seen: List<Card> }

pub fn invent_question(edit rng: Rng) -> Question {
  rules = invent(edit rng)
  deck = shuffled_deck(edit rng, rules)
  hand = deck.first_items(rng.below(9))
  seen = deck[min(hand.size + rng.below(9), deck.size)..]
  Question { rules, needs: invent_needs(edit rng), hand, seen }
}

// Sizes that send a hand through the general search, the tables, or some of each.
pub fn any_table_size(edit rng: Rng) -> Size { [0, 40, 2000, 2000, 8000][rng.below(5)] }

pub fn any_ending(edit rng: Rng) -> Ending { Ending.all[rng.below(2)] }
