// Joining groups and adding leftovers to them, in their slow and obvious form, on lists of cards.
// It calls none of the package's code.
import melds { Card, Group, GroupRule, Rules }
import ../helpers/dealing { without }
import ../helpers/games { contract_rummy, gin_with_jokers, joker_rummy }
import ../helpers/notation { run, set }
import ./plain

fn wilds_in(cards: [Card]) -> List<Card> {
  cards
    .filter(card => card is :wild(_))
    .sorted_by(card => if card is :wild(kind) { kind } else { 0 })
}

// Tries each place for the run from the top down, so that its spare wild cards are as high as they
// can be.
fn as_run(rules: Rules, suit: Int, cards: [Card]) -> Group? {
  if not plain.is_run(rules, cards) { return none }
  for first_rank in reverse 0..=rules.suits[suit].size - cards.size {
    var wilds = wilds_in(cards).reversed(), line = List<Card>()
    for rank in first_rank..first_rank + cards.size {
      if cards.has(:natural(suit, rank)) {
        line.push(:natural(suit, rank))
      } else if wilds.pop() is some(wild) {
        line.push(wild)
      }
    }

    if line.size == cards.size { return Group { kind: :run(suit, first_rank), cards: line } }
  }

  panic("a run has a place")
}

fn as_set(rules: Rules, rank: Int, cards: [Card]) -> Group? {
  if not plain.is_set(rules, cards) { return none }
  var naturals = List<Card>()
  for suit in 0..rules.suits.size {
    naturals += cards.filter(card => card == :natural(suit, rank))
  }

  Group { kind: :set(rank), cards: naturals + wilds_in(cards) }
}

// The run and the set that have just these cards, if the rules allow them.
fn groups_of(rules: Rules, cards: [Card]) -> List<Group> {
  some(:natural(suit, rank)) = cards.first_where(card => card is not :wild(_)) else return []
  [as_run(rules, suit, cards), as_set(rules, rank, cards)].filter_map(group => group)
}

// The group that two make, if the rules allow it. With two natural cards, it can't be both kinds.
pub fn join_two(rules: Rules, a: Group, b: Group) -> Group? {
  groups_of(rules, a.cards + b.cards).first()
}

// Each list that joining two of the groups can leave.
fn after_one_join(rules: Rules, groups: [Group]) -> List<List<Group>> {
  var lists = List<List<Group>>()
  for later in 0..groups.size {
    for first in 0..later {
      joined = join_two(rules, groups[first], groups[later]) else continue
      lists.push(groups[..first] + [joined] + groups[first + 1..later] + groups[later + 1..])
    }
  }

  lists
}

pub fn is_fully_joined(rules: Rules, groups: [Group]) -> Bool {
  after_one_join(rules, groups).is_empty()
}

// Each list that adding one of the leftover cards to one of the groups can leave.
fn after_one_card(rules: Rules, groups: [Group], leftover: [Card]) -> List<List<Group>> {
  var lists = List<List<Group>>()
  for at, group in groups {
    for larger in leftover.flat_map(card => groups_of(rules, group.cards + [card])) {
      lists.push(groups[..at] + [larger] + groups[at + 1..])
    }
  }

  lists
}

pub fn has_no_room(rules: Rules, groups: [Group], leftover: [Card]) -> Bool {
  after_one_card(rules, groups, leftover).is_empty()
}

// Every way that joining and adding can end, whichever pieces and cards are chosen.
pub fn outcomes(rules: Rules, pieces: [Group], leftover: [Card] = []) -> List<List<Group>> {
  hand = pieces.flat_map(piece => piece.cards) + leftover
  var reached: List<List<Group>> = [copy pieces], ends = List<List<Group>>()
  while not reached.is_empty() {
    var next = List<List<Group>>()
    for groups in reached {
      var lists = after_one_join(rules, groups)
      if lists.is_empty() {
        lists = after_one_card(rules, groups, without(hand, groups.flat_map(group => group.cards)))
      }

      if lists.is_empty() { ends.push(groups) }
      for list in lists { next.push_unique(list) }
    }

    reached = next
  }

  ends
}

test "the model moves wild cards to fill a gap, and puts the spare ones where they fit" {
  expect join_two(gin_with_jokers(), run(2, 7, "8h 9h Th *"), run(2, 10, "* Qh Kh"))
    == run(2, 6, "* 8h 9h Th * Qh Kh")
  expect join_two(joker_rummy(), run(0, 1, "2c + 4c"), run(0, 2, "3c * 5c"))
    == run(0, 1, "2c 3c 4c 5c * +")
}

test "the model only makes groups that the rules allow" {
  (first, second) = (set(8, "9c 9d *"), set(8, "9c 9h 9s"))
  expect join_two(contract_rummy(), first, second) == set(8, "9c 9c 9d 9h 9s *")
  expect join_two(joker_rummy(), first, second) is none

  short_runs = Rules { ..joker_rummy(), runs: GroupRule { max_size: 5 } }
  expect join_two(short_runs, run(0, 0, "Ac 2c 3c"), run(0, 3, "4c 5c 6c")) is none
}

test "the model tries each choice of pieces" {
  (low, short, long) = (run(0, 0, "Ac 2c 3c"), run(0, 3, "4c 5c 6c"), run(0, 3, "4c 5c 6c 7c"))
  expect outcomes(joker_rummy(), [low, short, long])
    == [[run(0, 0, "Ac 2c 3c 4c 5c 6c"), long], [run(0, 0, "Ac 2c 3c 4c 5c 6c 7c"), short]]
}

test "the model goes by the cards, and not by how they were shown" {
  expect join_two(contract_rummy(), run(0, 8, "9c * *"), run(1, 8, "9d * *"))
    == set(8, "9c 9d * * * *")
  expect join_two(contract_rummy(), set(1, "2c * *"), set(6, "7c * *"))
    == run(0, 1, "2c * * * * 7c")
}
