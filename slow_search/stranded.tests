import ../cards { Card }
import ../rules/rules { CardRule, Rules }

fn bound(cards: [Card], ending: Ending) -> Int {
  rules = Rules {
    ..Rules(4, [1, 2, 3, 4, 5, 6, 7, 8, 9]),
    wilds: [CardRule { copies: 2, penalty: 0 }],
  }

  penalty(Rulebook(rules), Cards.of(cards), ending)
}

test "a card is stranded if it has too few neighbors, even with the wild cards" {
  hand: List<Card> = [
    :natural(0, 0),
    :natural(0, 2),
    :natural(1, 4),
    :natural(2, 4),
    :natural(3, 8),
  ]
  expect bound(hand, :keep_all) == 23
  expect bound(hand, :discard_one) == 14
  expect bound(hand + [:natural(0, 1), :natural(3, 4)], :keep_all) == 9
  expect bound(hand + [:wild(0)], :keep_all) == 9
  expect bound(hand + [:wild(0), :wild(0)], :keep_all) == 0
}
