import random

fn worth(items: [Item], found: [F64]) -> F64 {
  total(List.filled_by(items.size, at => (Size(at), F64(items[at].amount))), found)
}

test "with no bundles, each item is worth its cost" {
  expect values([Item { amount: 2, cost: 7 }, Item { amount: 0, cost: 0 }], []) == [7.0, 0.0]
}

test "two bundles that want the same item leave the cheaper of their others" {
  items = [3, 5, 9].map(cost => Item { amount: 1, cost })
  expect worth(items, values(items, [[(0, 1.0), (1, 1.0)], [(1, 1.0), (2, 1.0)]])) == 3.0
}

test "half of each pair uses up three items" {
  items = [3, 5, 9].map(cost => Item { amount: 1, cost })
  expect worth(items, values(items, [
    [(0, 1.0), (1, 1.0)],
    [(1, 1.0), (2, 1.0)],
    [(0, 1.0), (2, 1.0)],
  ])) == 0.0
}

test "no item is worth more than its cost, and no bundle more than nothing" (seed: u32) {
  var rng = random.new(seed)
  items = List.filled_by(1 + rng.below(20), _ => Item { amount: rng.below(4), cost: rng.below(30) })
  bundles = List.filled_by(rng.below(80), _ => {
    List.filled_by(1 + rng.below(4), _ => (Size(rng.below(items.size)), F64(1 + rng.below(2))))
  })

  found = values(items, bundles)
  for at, item in items { expect found[at] <= F64(item.cost) + tolerance }
  for bundle in bundles { expect total(bundle, found) <= tolerance }
}
