// A shape that wins a game, such as a set and a run, or four groups and a pair.

internal const max_needs = 8
const min_need_size = 2
const max_goal_size = 21

// A group of exactly this many cards.
pub type Need = run(size: Int) | set(size: Int) | either(size: Int)

pub fn Need.size(self) -> Int {
  match self {
    :run(size) | :set(size) | :either(size) => size
  }
}

pub type BadGoal = no_needs | too_many_needs | need_too_small | too_many_cards

BadGoal is Shown {
  fn text(self) -> Text {
    match self {
      :no_needs => "a goal has at least one need"
      :too_many_needs => "a goal has at most {max_needs} needs"
      :need_too_small => "a need is for at least {min_need_size} cards"
      :too_many_cards => "a goal is for at most {max_goal_size} cards in all"
    }
  }
}

// A hand meets a goal when it holds a separate group for each need. A goal belongs to no game.
pub type Goal { pub readonly needs: List<Need> }

pub fn Goal.new(needs: [Need]) -> Goal fails BadGoal {
  claim succeeds
    == (1 <= needs.size <= 8
      and (every need in needs { need.size() >= 2 })
      and needs.sum(need => need.size()) <= 21)
  claim if succeeds { result.needs == needs }

  if needs.is_empty() { fail :no_needs }
  if needs.size > max_needs { fail :too_many_needs }
  if needs.any(need => need.size() < min_need_size) { fail :need_too_small }

  // The sum is wide, since a size can be any Int.
  if needs.sum(need => i128(need.size())) > max_goal_size { fail :too_many_cards }
  Goal { needs }
}

// How many cards its groups have between them.
internal fn Goal.size(self) -> Int { @needs.sum(need => need.size()) }
