import melds { Goal, Need }

test "a goal keeps its needs in the order that they were listed" {
  needs: List<Need> = [:set(2), :run(4), :either(3)]
  expect Goal(needs).needs == needs
}

test "a goal may be at each limit" {
  expect Goal([:set(2)]) succeeds
  expect Goal([:run(21)]) succeeds
  expect Goal(List.filled(7, Need.set(2)) + [Need.either(7)]) succeeds
}

test "a goal outside the limits is refused, with the reason" {
  expect Goal([]) fails :no_needs
  expect Goal(List.filled(9, Need.set(2))) fails :too_many_needs
  expect Goal([:run(3), :set(each(1, 0, -1, Int.min_value()))]) fails :need_too_small
  expect Goal([:run(11), :run(11)]) fails :too_many_cards
  expect Goal([:either(Int.max_value()), :set(Int.max_value())]) fails :too_many_cards
}

fn refusal_of(needs: [Need]) -> Text? {
  _ = Goal(needs) catch failure { return "{failure}" }
  none
}

test "a refusal's text gives the limit that the goal broke" {
  expect refusal_of([:run(11), :run(11)]) == "a goal is for at most 21 cards in all"
}
