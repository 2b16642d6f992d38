// A simulation that plays four games as an ordinary caller would. It's the load that the package is
// tuned on.
//
//   load            plays 200,000 turns of each game
//   load TURNS      plays that many turns of each
//   load TURNS N    plays only game N, counted from 0
//
// It prints a checksum of every answer, and logs the times.
import melds { Card, CardRule, Cards, Game, GroupRule, Rules }
import random

const max_turns_in_hand = 20

data Setup { name: Text, rules: Rules, hand_size: Size }

fn setups() -> List<Setup> {
  faces_ten = [1, 2, 3, 4, 5, 6, 7, 8, 9, 10, 10, 10, 10]
  two_decks = Rules { ..Rules(4, faces_ten, 2), wilds: [CardRule { copies: 4, penalty: 25 }] }
  tiles = Rules {
    ..Rules(3, [1, 2, 3, 4, 5, 6, 7, 8, 9], 4),
    runs: GroupRule { max_size: 3 },
    set_suits: :same,
  }

  [
    Setup { name: "gin", rules: Rules(4, faces_ten), hand_size: 10 },
    Setup { name: "two decks", rules: two_decks, hand_size: 13 },
    Setup { name: "five suits", rules: five_suits(), hand_size: 11 },
    Setup { name: "tiles", rules: tiles, hand_size: 12 },
  ]
}

// The ranks go from 3 to 13, and the elevens are wild. Each suit's are a kind of wild card.
fn five_suits() -> Rules {
  var rules = Rules(5, [3, 4, 5, 6, 7, 8, 9, 10, 11, 12, 13], 2)
  rules.set_suits = :mixed
  rules.wilds = [CardRule { copies: 6, penalty: 50 }]
  for edit suit in rules.suits {
    suit[8].copies = 0
    rules.wilds.push(CardRule { copies: 2, penalty: 20 })
  }

  rules
}

fn mix(edit checksum: u64, number: Int) { checksum = checksum.rotate_left(7) +% u64.wrap(number) }

fn number_of(card: Card) -> Int {
  match card {
    :natural(suit, rank) => 32 * suit + rank
    :wild(kind) => 256 + kind
  }
}

// Plays a hand until it's finished or out of turns, and returns the turns that it took.
fn play_hand(
  game: Game,
  deck: [Card],
  hand_size: Size,
  max_turns: Size,
  edit checksum: u64,
) -> Int {
  var hand = Cards.of(deck[..hand_size]), seen = Cards(), turns = 0
  for card in deck[hand_size..].first_items(max_turns) {
    for draw in game.useful_draws(hand, seen) {
      mix(edit checksum, number_of(draw.card) + 512 * draw.unseen + 4096 * draw.penalty)
    }

    hand.add(card)
    discards = game.best_discards(hand) else panic("the hand has a card")
    for discard in discards.cards { mix(edit checksum, number_of(discard)) }
    _ = hand.remove(discards.cards[0])
    seen.add(discards.cards[0])
    turns += 1

    penalty = game.penalty(hand)
    mix(edit checksum, penalty + 4096 * discards.penalty)
    if penalty == 0 { break }
  }

  for group in game.best_grouping(hand).groups {
    mix(edit checksum, group.cards.size)
    for card in group.cards { mix(edit checksum, number_of(card)) }
  }

  turns
}

fn play(setup: Setup, count: Size) {
  start = Clock.monotonic()
  game = Game(setup.rules)
  made = Clock.monotonic()

  var deck = game.deck().list(), rng = random.new(1), turns = 0, hands = 0, checksum: u64 = 0
  while turns < count {
    rng.shuffle(edit deck)
    max_turns = min(count - turns, max_turns_in_hand)
    turns += play_hand(game, deck, setup.hand_size, max_turns, edit checksum)
    hands += 1
  }

  played = Clock.monotonic() - made
  Console.print("{setup.name}: {hands} hands, checksum {checksum.hex(16)}")
  Log.line("{setup.name}: made in {(made - start).micros()} us, played in {played.ms()} ms")
}

fn main() -> u8 {
  all = setups()
  match Env.args().map(arg => arg.to_int() else -1) {
    [] => for setup in all { play(setup, 200_000) }
    [turns] if 0 < turns < 1 << 40 => for setup in all { play(setup, turns) }
    [turns, game] if 0 < turns < 1 << 40 and 0 <= game < all.size => play(all[game], turns)
    else => {
      Log.line("usage: load [TURNS [GAME]]")
      return 2
    }
  }

  0
}
