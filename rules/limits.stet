// How many natural and wild cards a run or a set may have.
import ../terms { has_allowed_size, makes_sense }
import ./rules { GroupRule, SetSuits }

// A GroupRule, with the limits that the deck sets filled in.
pub data Limits {
  min_size: Size,
  max_size: Size,
  min_naturals: Size,
  // A group with more natural cards than this could be split in two, so no search tries one.
  max_naturals: Size,
  // Likewise for a run whose first and last natural cards span more ranks than this.
  max_span: Size,
  max_wilds: Size,
}

internal const no_groups = Limits {
  min_size: 1,
  max_size: 0,
  min_naturals: 1,
  max_naturals: 0,
  max_span: 0,
  max_wilds: 0,
}

// Whether a group of this many natural and wild cards is allowed, even if it could be split.
pub spec fn Limits.allows(self, naturals: Int, wilds: Int) -> Bool {
  @min_size <= naturals + wilds <= @max_size
    and @min_naturals <= naturals
    and 0 <= wilds <= @max_wilds
}

// Whether the limits allow just the groups that the rule does, and that have room.
pub spec fn Limits.follow(self, rule: GroupRule?, room: Int) -> Bool {
  1 <= @min_naturals <= @min_size and every naturals: Int {
    every wilds: Size {
      @allows(naturals, wilds)
        == (has_allowed_size(rule, naturals, wilds) and naturals + wilds <= room)
    }
  }
}

// Whether any group that's beyond max_naturals or max_span is large enough to split in two.
internal spec fn Limits.only_skip_large_groups(self) -> Bool {
  @max_naturals >= min(2 * @min_size - 1, @max_size)
    and (@max_span >= @max_size or (@min_naturals == 1 and @max_span >= 2 * @min_size - 1))
}

// `room` is the most cards that any group of this kind could have.
internal fn Limits.of(optional_rule: GroupRule?, room: Size) -> Limits {
  claim if makes_sense(optional_rule) {
    result.follow(optional_rule, room) and result.only_skip_large_groups()
  }

  rule = optional_rule else return no_groups
  min_size = max(rule.min_size, rule.min_naturals)
  max_size = min(rule.max_size else room, room)
  if max_size < min_size { return no_groups }
  max_naturals = min(2 * min_size - 1, max_size)
  Limits {
    min_size,
    max_size,
    min_naturals: rule.min_naturals,
    max_naturals,
    max_span: if rule.min_naturals == 1 { max_naturals } else { max_size },
    max_wilds: min(rule.max_wilds else max_size, max_size),
  }
}

// The same for a goal's need, whose size replaces the rule's own.
internal fn Limits.of_size(optional_rule: GroupRule?, room: Size, size: Size) -> Limits {
  Limits.of(optional_rule.map(rule => GroupRule { ..rule, min_size: size, max_size: size }), room)
}

// Whether a set within these limits can have cards of two suits.
internal fn Limits.can_span_suits(self, suits: SetSuits) -> Bool {
  @max_naturals >= 2 and suits is not :same
}

// The fewest natural cards that make a group, given this many wild cards.
pub fn Limits.naturals_needed(self, wilds: Int) -> Int {
  max(@min_naturals, @min_size - min(wilds, @max_wilds))
}

// The limits on what's left of a group of two or more natural cards, when one is taken out.
internal fn Limits.less_one_natural(self) -> Limits {
  if @max_naturals < 2 { return no_groups }
  Limits {
    min_size: @min_size - 1,
    max_size: @max_size - 1,
    min_naturals: max(@min_naturals - 1, 1),
    max_naturals: @max_naturals - 1,
    max_span: @max_span,
    max_wilds: @max_wilds,
  }
}
