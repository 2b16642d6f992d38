import ./tests/helpers/notation { cards, listed }

test "an order's first card is the one that it sorts first" {
  (order, sorted) = each((CardOrder.by_suit, "5c 9c 2d 2s"), (CardOrder.by_rank, "2d 2s 5c 9c"))
  expect listed("2s 9c 2d 5c").sorted_by(card => order.sort_key(card)) == listed(sorted)

  (suit, rank) = order.first(cards("* {sorted}")) else panic("it has a natural card")
  expect Card.natural(suit, rank) == listed(sorted)[0]
  expect order.first(cards("*")) is none
}
