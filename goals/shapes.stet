// What a goal's needs come to under one game's rules.
import ../rules/rulebook { Rulebook }
import ./goal { Goal, Need, max_needs }

// Some of a goal's needs, with a bit for each, and how many cards they ask for.
internal data Needs { bits: u8, size: u8 }

// A run or a set of one size that the game allows, and a bit for each need that it would meet.
internal data Shape { is_run: Bool, size: u8, max_wilds: u8, serves: u8 }

// It's none if the game allows no such group, or the deck can't make one.
fn Shape.of(book: Rulebook, is_run: Bool, size: Size, serves: u8) -> Shape? {
  limits = try if is_run { book.runs_of_size(size) } else { book.sets_of_size(size) }
  max_wilds = size - limits.naturals_needed(wilds: size)
  Shape { is_run, size: u8(size), max_wilds: u8(max_wilds), serves }
}

pub type Shapes {
  // The largest come first.
  pub readonly list: List<Shape>,
  internal readonly all_needs: Needs,
  // The bit of each need, in the order that the goal lists them.
  internal readonly need_bits: List<u8>,
}

// The bits are given out in an order of their own, so that no answer depends on the goal's.
internal fn Shapes.new(book: Rulebook, goal: Goal) -> Shapes {
  var list = List<Shape>(), need_bits = List.filled(goal.needs.size, u8(0))
  positions = List.filled_by(goal.needs.size, at => at)
  for index, at in positions.sorted_by(at => sort_key(goal.needs[at])) {
    need_bits[at] = u8(1) << index
    need = goal.needs[at]
    for is_run in [true, false] {
      if need is :run(_) and not is_run or need is :set(_) and is_run { continue }
      if edit list.first_where(shape => shape.is_run == is_run and shape.size == need.size())
          is some(shape) {
        shape.serves |= need_bits[at]
      } else if Shape.of(book, is_run, need.size(), need_bits[at]) is some(shape) {
        list.push(shape)
      }
    }
  }

  Shapes { list, all_needs: Needs { bits: u8(need_bits.sum()), size: u8(goal.size()) }, need_bits }
}

fn sort_key(need: Need) -> (Int, Int) {
  match need {
    :run(size) => (-size, 0)
    :set(size) => (-size, 1)
    :either(size) => (-size, 2)
  }
}

// The most wild cards that groups for these needs could have.
internal fn Shapes.wild_room(self, needs: Needs) -> Int {
  @best_for_each(needs, shape => shape.max_wilds)
}

// Adds up, for each of the needs, the highest measure of a shape that would meet it.
internal fn Shapes.best_for_each(self, needs: Needs, measure: fn(Shape) -> Int) -> Int {
  var best = [0; max_needs]
  for shape in @list {
    var served = needs.bits & shape.serves
    if served == 0 { continue }
    amount = measure(shape)
    while served != 0 {
      need = served.trailing_zeros()
      best[need] = max(best[need], amount)
      served &= served - 1
    }
  }

  best.sum()
}

// The bit of the need that a group of this shape goes to, or 0 if none can use it. There's no
// choice to search: a need for one kind has a lower bit than a need for either, which is the one to
// save.
internal fn Needs.first_for(self, shape: Shape) -> u8 {
  served = @bits & shape.serves
  served & ~(served -% 1)
}

// The needs that are left once there's a group of this shape, or none if none can use it.
internal fn Needs.after(self, shape: Shape) -> Needs? {
  bit = @first_for(shape)
  if bit == 0 { none } else { Needs { bits: @bits - bit, size: @size - shape.size } }
}
