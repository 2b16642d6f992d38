// Times the questions about penalties on large dealt hands, under ordinary rules.
//
//   dealt SIZE COUNT   deals that many hands of that size in each game
import melds { CardRule, Cards, Game, Rules }
import random

fn setups() -> List<(Text, Rules)> {
  three_decks = Rules {
    ..Rules(4, [1, 2, 3, 4, 5, 6, 7, 8, 9, 10, 10, 10, 10], copies: 3),
    wilds: [CardRule { copies: 6, penalty: 25 }],
  }

  var wild_fives = Rules {
    ..three_decks,
    wilds: List.filled(5, CardRule { copies: 3, penalty: 0 }),
  }

  for edit suit in wild_fives.suits { suit[4].copies = 0 }
  [("six jokers", three_decks), ("15 wild cards", wild_fives)]
}

fn report<E>(name: Str, hands: [Cards], call: fn(Cards) -> Int fails E) fails E {
  var times = List<Duration>(), checksum = 0
  for hand in hands {
    start = Clock.monotonic()
    checksum += call(hand)
    times.push(Clock.monotonic() - start)
  }

  times.sort()
  Console.print(
    "{name}: median {times[times.size / 2]}, 19 in 20 within {times[times.size * 19 / 20]}, "
      + "worst {times[times.size - 1]} (checksum {checksum})"
  )
  _ = Stdout.flush()
}

fn time_game(name: Str, game: Game, size: Size, count: Size) {
  var rng = random.new(1), deck = game.deck().list(), hands = List<Cards>()
  for _ in 0..count {
    rng.shuffle(edit deck)
    hands.push(Cards.of(deck.first_items(size)))
  }

  report("{name}, penalty", hands, hand => game.penalty(hand))
  report("{name}, grouping", hands, hand => game.best_grouping(hand).penalty)
  report("{name}, discards", hands, hand => game.best_discards(hand)?.penalty else 0)
  report("{name}, draws", hands, hand => game.useful_draws(hand).size)
}

fn main() -> u8 {
  if Env.args().map(arg => arg.to_int() else 0) is [size, count]
      and 0 < size < 1 << 40
      and 0 < count < 1 << 40 {
    for (name, rules) in setups() { time_game(name, Game(rules), size, count) }
    return 0
  }

  Log.line("usage: dealt SIZE COUNT")
  2
}
