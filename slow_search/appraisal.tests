import ../tests/helpers/games { gin_with_jokers }
import ../tests/helpers/notation { cards }

// The run and the set both want the 7 of hearts, so it pays for the other cards of either.
fn shared_seven() -> Appraisal {
  var naturals = [[0; fields.per_word]; max_suits]
  (naturals[2][4], naturals[2][5], naturals[2][6]) = (5 * point, 6 * point, -11 * point)
  (naturals[0][6], naturals[1][6]) = (7 * point, 4 * point)
  Appraisal { whole: cards("5h 6h 7h 7c 7d"), naturals, wild: 0 }
}

test "an appraisal gives a floor for its hand, and for any part of it" {
  book = Rulebook(gin_with_jokers())
  expect shared_seven().check(book)
  expect shared_seven().floor(proof_only(book), cards("5h 6h 7h 7c 7d"), :keep_all) == 11
  expect shared_seven().floor(proof_only(book), cards("5h 6h 7h 7c 7d"), :discard_one) == 4
  expect shared_seven().floor(proof_only(book), cards("6h 7c"), :keep_all) == 13
  expect shared_seven().floor(proof_only(book), cards("5h 6h 4h"), :keep_all) is none
}

test "a card that's worth more than its penalty is refused" {
  var values = shared_seven()
  (values.naturals[0][6], values.naturals[1][6]) = (7 * point + 1, 0)
  expect not values.check(Rulebook(gin_with_jokers()))
}

test "so is a group that's worth anything, with or without a wild card" {
  book = Rulebook(gin_with_jokers())
  var values = shared_seven()
  values.naturals[1][6] += 1
  expect not values.check(book)

  whole = cards("5h 6h 7h 7c 7d *")
  expect Appraisal { ..shared_seven(), whole, wild: -11 * point }.check(book)
  expect not Appraisal { ..shared_seven(), whole, wild: -11 * point + 1 }.check(book)
}
