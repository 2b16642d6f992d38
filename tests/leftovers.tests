// A card that costs nothing still goes in a group that has room for it.
import melds { CardRule, Cards, Game, GroupRule, Rules }
import random
import ./helpers/asking { grouped }
import ./helpers/dealing { shuffled }
import ./helpers/games { gin }
import ./helpers/invented { any_table_size, invent }
import ./helpers/notation { leaving, run, set }
import ./models/join_model
import ./models/plain

fn free_jokers() -> Rules {
  Rules { ..gin(), wilds: [CardRule { copies: 2, penalty: 0 }] }
}

test "a joker that costs nothing goes at the top of a run, or else at its bottom" {
  expect grouped(free_jokers(), "Ac 2c 3c *") == leaving([run(0, 0, "Ac 2c 3c *")])
  expect grouped(free_jokers(), "Jc Qc Kc 5d *") == leaving([run(0, 9, "* Jc Qc Kc")], "5d", 5)
}

test "a run that takes a joker may then be joined to another" {
  expect grouped(free_jokers(), "Ac 2c 3c 5c 6c 7c *")
    == leaving([run(0, 0, "Ac 2c 3c * 5c 6c 7c")])
}

test "a joker is left over if no group has room for it" {
  expect grouped(free_jokers(), "9c 9d 9h 9s *") == leaving([set(8, "9c 9d 9h 9s")], "*")
}

test "a joker is left over if the rule for runs limits their size or their wild cards" {
  runs = each(GroupRule { max_size: 3 }, GroupRule { max_wilds: 0 })
  expect grouped(Rules { ..free_jokers(), runs }, "Ac 2c 3c *")
    == leaving([run(0, 0, "Ac 2c 3c")], "*")
}

test "natural cards that cost nothing are taken too, each making room for the next" {
  expect grouped(Rules(4, [0; 13]), "Ac 2c 3c 4c 5c 7c")
    == leaving([run(0, 0, "Ac 2c 3c 4c 5c")], "7c")
}

test "a run of one natural card becomes a set to take a card of its rank" {
  rules = Rules { ..Rules(4, [0; 13]), wilds: [CardRule { copies: 2, penalty: 25 }] }
  expect grouped(rules, "9c 9d * *") == leaving([set(8, "9c 9d * *")])
}

test "no group has room for a leftover card, in a game where half the cards cost nothing" (
  seed: u32,
) {
  var rng = random.new(seed), rules = invent(edit rng)
  for edit suit in rules.suits {
    for edit card in suit { card.penalty *= rng.below(2) }
  }

  for edit card in rules.wilds { card.penalty *= rng.below(2) }
  game = Game(rules, any_table_size(edit rng))
  for size in 2..=16 {
    hand = copy shuffled(edit rng, game.deck()).first_items(size)
    grouping = game.best_grouping(Cards.of(hand))
    expect plain.is_sound(rules, hand, grouping)
    expect join_model.has_no_room(rules, grouping.groups, grouping.leftover.list())
    expect join_model.is_fully_joined(rules, grouping.groups)
  }
}
