// Solves a small linear program by the revised simplex method.
//
// There's an amount of each *item*, and a cost for each unit that's left over. A *bundle* uses up
// some items at no cost, and can be made any number of times, even a fractional one.

// A number that's smaller than this is taken for a rounding error.
const tolerance = 1e-7

// Rounding could keep it going in circles. It usually takes two or three steps for each item.
const max_steps_per_item = 20

internal data Item { amount: Int, cost: Int }

// How much of each item a bundle takes, by the item's index.
internal type Bundle = List<(Size, F64)>

// Returns a value for each item. No item is worth more than its cost, no bundle is worth more than
// nothing, and the total is the most that it can be, which is the least cost of the leftovers. But
// it works in floating point and may give up, so the caller has to check.
internal fn values(items: [Item], bundles: [Bundle]) -> List<F64> {
  var basis = Basis(items)
  for _ in 0..max_steps_per_item * items.size {
    var excess = tolerance, entering = Bundle()
    for at, item in items {
      over = basis.values[at] - F64(item.cost)
      if over > excess { (excess, entering) = (over, [(at, 1.0)]) }
    }

    for bundle in bundles {
      over = total(bundle, basis.values)
      if over > excess { (excess, entering) = (over, bundle) }
    }

    if entering.is_empty() or not basis.enter(entering, excess) { break }
  }

  basis.values
}

fn total(bundle: Bundle, by_item: [F64]) -> F64 {
  var sum = 0.0
  for (item, amount) in bundle { sum += amount * by_item[item] }
  sum
}

// One way to use the items, as a bundle or a leftover item in each row.
type Basis {
  // How many there are of each row's bundle, and how that changes with the amount of each item.
  counts: List<F64>,
  inverse: List<List<F64>>,
  values: List<F64>,
}

// At first, everything is left over. Each amount is nudged by its own small share, since ties make
// for many steps that gain nothing.
fn Basis.new(items: [Item]) -> Basis {
  size = items.size
  Basis {
    counts: List.filled_by(size, at => F64(items[at].amount) + 1e-5 * F64(at + 1).sqrt()),
    inverse: List.filled_by(size, row => List.filled_by(size, at => F64(Int(at == row)))),
    values: items.map(item => F64(item.cost)),
  }
}

// Makes more of a bundle that's worth too much, until some row runs out and gives up its place.
// Returns false if none does.
fn Basis.enter(edit self, bundle: Bundle, excess: F64) -> Bool {
  rates = @inverse.map(row => total(bundle, row))
  var leaving: Int? = none, count = F64.infinity()
  for row, rate in rates {
    if rate > tolerance and @counts[row] < count * rate {
      (leaving, count) = (row, @counts[row] / rate)
    }
  }

  place = leaving else return false
  pivot = @inverse[place].map(entry => entry / rates[place])
  for row, rate in rates {
    if rate.abs() < tolerance * tolerance { continue }
    @counts[row] -= rate * count
    subtract(edit @inverse[row], pivot, rate)
  }

  subtract(edit @values, pivot, excess)
  (@counts[place], @inverse[place]) = (count, pivot)
  true
}

fn subtract(edit row: [F64], other: [F64], times: F64) {
  for at, entry in other { row[at] -= times * entry }
}
