// A hand's cards in order of their penalties, for a search that should keep the costliest.
import ../cards { Card, Cards, Rank, Suit }
import ../rules/rulebook { Rulebook }

data Priced { card: Card, penalty: Int }

internal type Prices {
  // Each natural card once, costliest first. Ties go in `plan_order`, which keeps the memo small.
  naturals: List<Priced>,
  // The penalty of each wild copy, costliest first. Those that a search has left are the last ones.
  wilds: List<Int>,
}

internal fn Prices.new(book: Rulebook, hand: Cards) -> Prices {
  var naturals =
    hand.naturals().distinct().map(card => Priced { card, penalty: book.penalty(card) })

  naturals.sort_by(it => (-it.penalty, book.plan_order.sort_key(it.card)))
  wilds = hand.list().filter(card => card is :wild(_)).map(card => book.penalty(card))
  Prices { naturals, wilds: wilds.sorted_by(penalty => -penalty) }
}

internal fn Prices.costliest(self, naturals: Cards) -> (Suit, Rank)? {
  found = try @naturals.first_where(it => naturals.count(it.card) > 0)
  (Suit(found.card.word()), found.card.field())
}

// What this many wild cards cost, if they're the costliest of those that are left.
internal fn Prices.of_wilds(self, left: Size, count: Size) -> Int {
  @wilds.last_items(left)[..count].sum()
}

// What the costliest cards cost, of these natural ones and some of the wild ones that are left.
internal fn Prices.of_costliest(
  self,
  naturals: Cards,
  wilds_left: Size,
  max_wilds: Size,
  count: Size,
) -> Int {
  var total = 0, wanted = count, wilds = @wilds.last_items(wilds_left)[..max_wilds]
  for it in @naturals {
    while wanted > 0 and wilds is [penalty, ..] and penalty >= it.penalty {
      (total, wanted, wilds) = (total + penalty, wanted - 1, wilds[1..])
    }

    copies = min(naturals.count(it.card), wanted)
    (total, wanted) = (total + copies * it.penalty, wanted - copies)
    if wanted == 0 { break }
  }

  total + wilds[..wanted].sum()
}
