import melds { Cards, Draw, Ending, Game, TooMany }
import random
import ./helpers/dealing { shuffled }
import ./helpers/games { gin, joker_rummy, no_fives }
import ./helpers/invented { any_ending, any_table_size, invent }
import ./helpers/notation { cards, listed }
import ./models/plain

fn draw(name: Str, unseen: Int, penalty: Int) -> Draw {
  Draw { card: listed(name)[0], unseen, penalty }
}

test "a draw helps by making a group, or by replacing a costlier card" {
  game = Game(gin(), 2000)
  hand = cards("2h 3h 3s")
  seen = cards("Ac Ad 2c 2d 3d")
  expect game.useful_draws(hand, seen, :keep_all)
    == [draw("3c", 1, 2), draw("Ah", 1, 3), draw("4h", 1, 3)]
  expect game.useful_draws(hand, seen)
    == [draw("3c", 1, 0), draw("Ah", 1, 0), draw("4h", 1, 0), draw("As", 1, 6), draw("2s", 1, 7)]
}

test "a card isn't recommended once its last copy is visible" {
  game = Game(joker_rummy(), 2000)
  hand = cards("5h 7h")
  expect game.useful_draws(hand, cards("6h * * +"), :keep_all)
    == [draw("6h", 1, 0), draw("+", 1, 0)]
  expect game.useful_draws(hand, cards("6h 6h * * + +"), :keep_all) == []

  // The copies in the hand are visible too.
  doubled = cards("5h 5h 6h 7h 7h")
  expect game.useful_draws(doubled, cards("* * + +"), :keep_all) == [draw("6h", 1, 0)]
  expect game.useful_draws(doubled, cards("6h * * + +"), :keep_all) == []
}

test "a card that the deck lacks isn't a draw, but a wild card can stand for it" {
  expect Game(no_fives(), each(0, 2000)).useful_draws(cards("4c 6c"), then: :keep_all)
    == [draw("*", 2, 0)]
}

test "nothing helps a hand that's empty or finished" {
  expect Game(gin(), 2000).useful_draws(cards(each("", "4c 5c 6c")), then: each(Ending.all)) == []
}

test "more visible copies than the deck has are refused" {
  expect Game(gin(), 0).useful_draws(cards("Ac 2c"), seen: cards("2c")) fails TooMany {
    card: :natural(0, 1),
  }
}

test "the draws are exactly the unseen cards that help" (seed: u32) {
  var rng = random.new(seed)
  rules = invent(edit rng)
  game = Game(rules, any_table_size(edit rng))
  for size in 0..=7 {
    deck = shuffled(edit rng, game.deck())
    hand = deck.first_items(size)
    seen = deck.last_items(rng.below(deck.size - hand.size + 1))
    ending = any_ending(edit rng)
    expect game.useful_draws(Cards.of(hand), Cards.of(seen), ending)
      == plain.useful_draws(rules, hand, seen, ending)
  }
}
