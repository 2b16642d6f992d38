// With few cards to choose from, steps often name the same one.
const corners: [Card; 4] = [:natural(0, 0), :natural(0, 1), :natural(7, 20), :wild(20)]

type Corner = Int where 0 <= it < 4
type Step = add(Corner) | remove(Corner)

test "Cards agrees with a plain list" (steps: List<Step>) {
  var cards = Cards.new(), model = List<Corner>()
  for step in steps {
    match step {
      :add(corner) => if model.count(held => held == corner) < 7 {
        cards.add(corners[corner])
        model.push(corner)
      }
      :remove(corner) => {
        expect cards.remove(corners[corner]) == model.has(corner)
        if model.find(corner) is some(at) { _ = model.remove(at) }
      }
    }

    expect cards.size() == model.size
    expect cards.list() == model.sorted().map(corner => corners[corner])
    expect cards == Cards.of(model.map(corner => corners[corner]))
  }
}

test "an eighth copy is refused, and changes nothing" {
  card = each(corners)
  var cards = Cards.of(List.filled(7, card))
  expect cards.add(card) fails TooMany { .. }
  expect cards.list() == List.filled(7, card)
}

expect "{TooMany { card: :natural(1, 9) }}" == "there are too many copies of rank 9 of suit 1"
expect "{TooMany { card: :wild(0) }}" == "there are too many copies of wild card 0"

test "has_all agrees with minus" (have: [Copies; 4], want: [Copies; 4]) {
  var ours = List<Card>(), theirs = List<Card>()
  for at, card in corners {
    ours.grow_by(have[at], card)
    theirs.grow_by(want[at], card)
  }

  is_enough = List.filled_by(4, at => want[at] <= have[at]).all(fits => fits)
  expect Cards.of(ours).has_all(Cards.of(theirs)) == is_enough
}
