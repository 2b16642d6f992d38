// Times the package on simulated turns, and on hands far larger than a game would deal.
//
//   bench turns COUNT   plays that many turns of each game
//   bench large SIZE    groups 20 random hands of that size in each game
import melds { Card, CardRule, Cards, Game, GroupRule, Rules }
import random { Rng }

data Setup { name: Text, rules: Rules, hand_size: Size }

fn setups() -> List<Setup> {
  faces_ten = [1, 2, 3, 4, 5, 6, 7, 8, 9, 10, 10, 10, 10]
  by_rank = [1, 2, 3, 4, 5, 6, 7, 8, 9, 10, 11, 12, 13]
  joker = CardRule { copies: 2, penalty: 30 }
  [
    Setup { name: "gin", rules: Rules(4, faces_ten), hand_size: 10 },
    Setup {
      name: "rummikub",
      rules: Rules { ..Rules(4, by_rank, 2), wilds: [joker] },
      hand_size: 14,
    },
    Setup {
      name: "three to king",
      rules: Rules { ..Rules(5, by_rank[2..], 2), wilds: [joker, joker, joker], set_suits: :mixed },
      hand_size: 13,
    },
    Setup {
      name: "sets only",
      rules: Rules {
        ..Rules(4, faces_ten[1..], 2),
        wilds: List.filled(6, joker),
        runs: none,
        sets: GroupRule { min_naturals: 2, max_wilds: 3 },
        set_suits: :mixed,
      },
      hand_size: 15,
    },
    Setup {
      name: "largest deck",
      rules: Rules {
        ..Rules(8, List.filled_by(21, rank => rank + 1), 7),
        wilds: List.filled(21, joker),
      },
      hand_size: 14,
    },
  ]
}

fn shuffled_deck(game: Game, edit rng: Rng) -> List<Card> {
  var deck = game.deck().list()
  rng.shuffle(edit deck)
  deck
}

// Plays one hand until it's finished or out of turns, and returns the turns that it took. Each turn
// asks for the useful draws, draws a card and makes a best discard.
fn play_hand(
  game: Game,
  deck: [Card],
  hand_size: Size,
  max_turns: Size,
  edit checksum: Int,
) -> Int {
  var hand = Cards.of(deck[..hand_size]), seen = Cards(), turns = 0
  for card in deck[hand_size..].first_items(max_turns) {
    checksum += game.useful_draws(hand, seen).size
    hand.add(card)
    discards = game.best_discards(hand) else panic("the hand has a card")
    _ = hand.remove(discards.cards[0])
    seen.add(discards.cards[0])
    checksum += discards.penalty
    turns += 1
    if discards.penalty == 0 { break }
  }

  turns
}

const turns_per_hand = 15

fn time_turns(setup: Setup, count: Int) {
  start = Clock.monotonic()
  game = Game(setup.rules)
  setup_time = Clock.monotonic() - start

  var rng = random.new(1), turns = 0, checksum = 0, spent = 0s
  while turns < count {
    deck = shuffled_deck(game, edit rng)
    dealt = Clock.monotonic()
    turns += play_hand(
      game,
      deck,
      setup.hand_size,
      min(count - turns, turns_per_hand),
      edit checksum,
    )
    spent += Clock.monotonic() - dealt
  }

  hands = List.filled_by(1000, _ => Cards.of(shuffled_deck(game, edit rng)[..setup.hand_size]))
  penalty_ns = time_calls(hands, edit checksum, hand => game.penalty(hand))
  grouping_ns = time_calls(hands, edit checksum, hand => game.best_grouping(hand).groups.size)
  Console.print(
    "{setup.name.pad_end(13)} tables {setup_time.ms()} ms, turn {spent.micros() * 1000 / count} ns, "
      + "penalty {penalty_ns} ns, grouping {grouping_ns} ns (checksum {checksum})"
  )
}

// Returns the nanoseconds for one call.
fn time_calls<E>(hands: [Cards], edit checksum: Int, call: fn(Cards) -> Int fails E) -> Int
    fails E {
  rounds = 20
  start = Clock.monotonic()
  for _ in 0..rounds {
    for hand in hands { checksum += call(hand) }
  }

  (Clock.monotonic() - start).micros() * 1000 / (rounds * hands.size)
}

fn time_large_hands(setup: Setup, size: Size) {
  game = Game(setup.rules)
  var rng = random.new(1), checksum = 0, grouping = 0s, discards = 0s, draws = 0s
  for _ in 0..20 {
    hand = Cards.of(shuffled_deck(game, edit rng).first_items(size))
    start = Clock.monotonic()
    checksum += game.best_grouping(hand).penalty
    grouped = Clock.monotonic()
    checksum += game.best_discards(hand)?.penalty else 0
    discarded = Clock.monotonic()
    checksum += game.useful_draws(hand).size
    grouping = max(grouping, grouped - start)
    discards = max(discards, discarded - grouped)
    draws = max(draws, Clock.monotonic() - discarded)
  }

  Console.print(
    "{setup.name.pad_end(13)} slowest grouping {grouping.micros()} us, discards {discards.micros()} us, "
      + "draws {draws.micros()} us (checksum {checksum})"
  )
  _ = Stdout.flush()
}

fn main() -> u8 {
  if Env.args() is [mode, number] and number.to_int() is some(count) and 0 < count < 1 << 40 {
    if mode == "turns" or mode == "large" {
      for setup in setups() {
        if mode == "turns" { time_turns(setup, count) } else { time_large_hands(setup, count) }
      }

      return 0
    }
  }

  Log.line("usage: bench turns COUNT, or bench large SIZE")
  2
}
