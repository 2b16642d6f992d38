// Invents a small card game, and has the package play one hand of it.
//
// Tide has three suits of nine ranks, with two copies of each card and two jokers. A card costs its
// number, except that the 5 of moons costs 25. A run may have only one joker.
import melds { Card, CardRule, Cards, Game, GroupRule, Rules }
import random

const suit_names: List<Text> = ["sun", "moon", "star"]
const hand_size = 10

fn tide() -> Rules {
  var rules = Rules(3, [1, 2, 3, 4, 5, 6, 7, 8, 9], copies: 2)
  rules.suits[1][4].penalty = 25
  rules.wilds = [CardRule { copies: 2, penalty: 15 }]
  rules.runs = GroupRule { max_wilds: 1 }
  rules
}

fn name(card: Card) -> Text {
  match card {
    :natural(suit, rank) => "{suit_names[suit]}{rank + 1}"
    :wild(_) => "joker"
  }
}

fn names(cards: [Card]) -> Text { cards.map(name).join(" ") }

fn show_hand(game: Game, hand: Cards) {
  grouping = game.best_grouping(hand)
  var line = ""
  for group in grouping.groups { line.add("[{names(group.cards)}] ") }
  for card in grouping.leftover.list() { line.add("{name(card)} ") }
  Console.print("{line}costs {grouping.penalty}")
}

fn main() {
  game = Game(tide())
  var deck = game.deck().list(), rng = random.new(7)
  rng.shuffle(edit deck)

  var hand = Cards.of(deck[..hand_size]), discarded = Cards()
  show_hand(game, hand)
  for card in deck[hand_size..] {
    draws = game.useful_draws(hand, seen: discarded)
    if draws.is_empty() { break }
    hopes = draws.first_items(3).map(draw => "{name(draw.card)} ({draw.unseen} unseen)")
    Console.print("  hopes for {hopes.join(", ")}")

    hand.add(card)
    discards = game.best_discards(hand) else panic("the hand has a card")
    discard = discards.cards[0]
    _ = hand.remove(discard)
    discarded.add(discard)
    Console.print("  draws {name(card)}, discards {name(discard)}")
    show_hand(game, hand)
  }
}
