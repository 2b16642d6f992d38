// Times the questions about goals on freshly dealt hands.
//
//   goals COUNT   deals that many hands of each game
import melds { CardRule, Cards, Game, Goal, GroupRule, Need, Rules }
import random

data Setup { name: Text, rules: Rules, needs: List<Need>, hand_size: Size }

fn setups() -> List<Setup> {
  contract = Setup {
    name: "contract rummy",
    rules: Rules {
      ..Rules(4, [1, 2, 3, 4, 5, 6, 7, 8, 9, 10, 10, 10, 10], copies: 2),
      wilds: [CardRule { copies: 4, penalty: 25 }],
      set_suits: :mixed,
    },
    needs: [:set(3), :run(4), :run(4)],
    hand_size: 12,
  }

  mahjong = Setup {
    name: "mahjong",
    rules: Rules {
      ..Rules(3, [1; 9], copies: 4),
      runs: GroupRule { max_size: 3 },
      sets: GroupRule { max_size: 4 },
      set_suits: :same,
    },
    needs: List.filled(4, Need.either(3)) + [Need.set(2)],
    hand_size: 13,
  }

  // A hand has one more card when it's time to discard.
  [contract, Setup { ..contract, hand_size: 13 }, mahjong, Setup { ..mahjong, hand_size: 14 }]
}

fn time_setup(setup: Setup, count: Size) {
  game = Game(setup.rules)
  goal = Goal(setup.needs)
  var rng = random.new(1), deck = game.deck().list(), checksum = 0
  var planning = 0s, drawing = 0s, discarding = 0s, slowest = 0s
  for _ in 0..count {
    rng.shuffle(edit deck)
    hand = Cards.of(deck[..setup.hand_size])
    start = Clock.monotonic()
    checksum += game.plan_toward(goal, hand)?.cards_away else 0
    planned = Clock.monotonic()
    checksum += game.draws_toward(goal, hand).size
    drawn = Clock.monotonic()
    if game.discards_toward(goal, hand) is some(best) { checksum += best.cards.sum(it => it.outs) }
    end = Clock.monotonic()

    planning += planned - start
    drawing += drawn - planned
    discarding += end - drawn
    slowest = max(slowest, end - planned)
  }

  Console.print(
    "{setup.name}, {setup.hand_size} cards: plan {planning.micros() / count} us, "
      + "draws {drawing.micros() / count} us, discards {discarding.micros() / count} us, "
      + "slowest of both {slowest.micros()} us (checksum {checksum})"
  )
}

fn main() -> u8 {
  if Env.args() is [number] and number.to_int() is some(count) and 0 < count < 1 << 40 {
    for setup in setups() { time_setup(setup, count) }
    return 0
  }

  Log.line("usage: goals COUNT")
  2
}
