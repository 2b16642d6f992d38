// What a goal's needs come to under one game's rules.
import ./goals { Goal, Need, max_needs }
import ./rules { Limits, Rulebook }
import ./stock

// Some of a goal's needs, with a bit for each, and how many cards they ask for.
internal data Needs { bits: u8, size: u8 }

// A run or a set of one size that the game allows, and a bit for each need that it would meet.
internal data Shape { is_run: Bool, size: u8, max_wilds: u8, serves: u8 }

internal type Shapes {
  // The largest come first.
  internal readonly list: List<Shape>,
  internal readonly all_needs: Needs,
  // The bit of each need, in the order that the goal lists them.
  internal readonly need_bits: List<u8>,
}

// The bits are given out in an order of their own, so that no answer depends on the goal's.
internal fn Shapes.new(book: Rulebook, goal: Goal) -> Shapes {
  var list = List<Shape>(), need_bits = List.filled(goal.needs.size, u8(0))
  positions = List.filled_by(goal.needs.size, at => at)
  for index, at in positions.sorted_by(at => sort_key(goal.needs[at])) {
    need_bits[at] = u8(1) << index
    need = goal.needs[at]
    for is_run in [true, false] {
      if need is :run(_) and not is_run or need is :set(_) and is_run { continue }
      if edit list.first_where(shape => shape.is_run == is_run and shape.size == need.size())
          is some(shape) {
        shape.serves |= need_bits[at]
      } else if wild_limit(book, is_run, need.size()) is some(most) {
        list.push(Shape {
          is_run,
          size: u8(need.size()),
          max_wilds: u8(most),
          serves: need_bits[at],
        })
      }
    }
  }

  Shapes { list, all_needs: Needs { bits: u8(need_bits.sum()), size: u8(goal.size()) }, need_bits }
}

fn sort_key(need: Need) -> (Int, Int) {
  match need {
    :run(size) => (-size, 0)
    :set(size) => (-size, 1)
    :either(size) => (-size, 2)
  }
}

// The most wild cards in a group of this kind and size, or none if the game allows no such group
// or the deck can't make one.
fn wild_limit(book: Rulebook, is_run: Bool, size: Int) -> Int? {
  rule = try if is_run { book.run_rule } else { book.set_rule }
  if is_run and size > book.rank_count { return none }
  if not is_run and book.set_suits is :different and size > book.suit_count { return none }
  if size < rule.min_naturals { return none }
  limits = Limits {
    min_size: size,
    max_size: size,
    min_naturals: rule.min_naturals,
    max_naturals: size,
    max_span: size,
    max_wilds: min(size - rule.min_naturals, rule.max_wilds else size),
  }

  is_in_deck = if is_run {
    stock.has_run(book.deck, limits)
  } else {
    stock.has_set(book.deck, limits, book.set_suits)
  }

  if is_in_deck { limits.max_wilds } else { none }
}

// The most wild cards that groups for these needs could have.
internal fn Shapes.wild_room(self, needs: Needs) -> Int {
  @best_for_each(needs, shape => shape.max_wilds)
}

// Adds up, for each of the needs, the highest measure of a shape that would meet it.
internal fn Shapes.best_for_each(self, needs: Needs, measure: fn(Shape) -> Int) -> Int {
  var best = [0; max_needs]
  for shape in @list {
    var served = needs.bits & shape.serves
    if served == 0 { continue }
    amount = measure(shape)
    while served != 0 {
      need = served.trailing_zeros()
      best[need] = max(best[need], amount)
      served &= served - 1
    }
  }

  best.sum()
}

// The bit of the need that a group of this shape goes to, or 0 if none can use it. There's no
// choice to search: a need for one kind has a lower bit than a need for either, which is the one to
// save.
internal fn Needs.first_for(self, shape: Shape) -> u8 {
  served = @bits & shape.serves
  served & ~(served -% 1)
}

// The needs that are left once there's a group of this shape, or none if none can use it.
internal fn Needs.after(self, shape: Shape) -> Needs? {
  bit = @first_for(shape)
  if bit == 0 { none } else { Needs { bits: @bits - bit, size: @size - shape.size } }
}
