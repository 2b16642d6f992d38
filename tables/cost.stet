// The numbers that the tables store and the searches add up.
//
// A sum stops at the type's top, which stands for "this much or more, or no way at all". So an
// answer that's below the top is exact, and one that isn't has to be found some other way.

pub trait Cost: Plain + Ordered {
  // A narrow type's searches are compiled for more numbers of wild cards.
  const is_narrow: Bool

  top() -> Self
    // Costs compare as their penalties do.
    claim every a: Self {
      a <= result and every b: Self { (a <= b) == (a.penalty() <= b.penalty()) }
    }

  of_penalty(penalty: Int) -> Self
    claim result.penalty() == min(penalty, Self.top().penalty())

  plus(self, other: Self) -> Self
    claim result.penalty() == min(@penalty() + other.penalty(), Self.top().penalty())

  penalty(self) -> Int
    claim result >= 0
}

// A vector holds 32 of these, and they're enough for the hands of most games.
u8 is Cost {
  is_narrow = true
  fn top() -> u8 { 255 }
  fn of_penalty(penalty: Int) -> u8 { u8(min(penalty, 255)) }
  fn plus(self, other: u8) -> u8 { @saturating_add(other) }
  fn penalty(self) -> Int { self }
}

// No hand costs as much as this type's top.
u32 is Cost {
  is_narrow = false
  fn top() -> u32 { 0xffff_ffff }
  fn of_penalty(penalty: Int) -> u32 { u32(penalty) }
  fn plus(self, other: u32) -> u32 { @saturating_add(other) }
  fn penalty(self) -> Int { self }
}

pub inline fn Cost.exact(self) -> Int? {
  claim if result is some(penalty) { penalty == @penalty() and penalty < Self.top().penalty() }

  if self == Self.top() { none } else { @penalty() }
}
