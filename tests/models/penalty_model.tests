// A second plain version, which reaches the hands that real games deal. Like the first, it works on
// lists of cards and calls none of the package's code. It knows nothing of tables, of which groups
// could be split, or of which wild card is best to use.
import melds { Card, Discards, Draw, Ending, Rules }
import random
import ../helpers/dealing { deck_of, shuffled_deck, without }
import ../helpers/invented { invent }
import ./plain

pub type Model { rules: Rules, known: Map<List<Card>, Int> = Map() }

pub fn Model.new(take rules: Rules) -> Model { Model { rules } }

// By suit and then by rank, with the wild cards last.
fn in_order(cards: [Card]) -> List<Card> {
  cards.sorted_by(card => match card {
    :natural(suit, rank) => (0, Int(suit), Int(rank))
    :wild(kind) => (1, Int(kind), 0)
  })
}

pub fn Model.penalty(edit self, hand: [Card]) -> Int { @least(in_order(hand)) }

// The first card is either left over, or in a group with some of the cards after it.
fn Model.least(edit self, hand: [Card]) -> Int {
  [:natural(suit, rank), ..] = hand else return plain.cost(@rules, hand)
  if @known.get(hand) is some(penalty) { return penalty }

  others = hand[1..]
  var best = plain.cost(@rules, hand[..1]) + @least(others)
  in_suit = others.filter(card => card is :wild(_) or (card is :natural(its, _) and its == suit))
  in_rank = others.filter(card => card is :wild(_) or (card is :natural(_, its) and its == rank))
  for partners in selections(in_suit) + selections(in_rank) {
    group = hand[..1] + partners
    if plain.is_run(@rules, group) or plain.is_set(@rules, group) {
      best = min(best, @least(without(others, partners)))
    }
  }

  @known[copy hand] = best
  best
}

// Every way to choose some of the cards. Copies of a card have to be next to each other.
fn selections(cards: [Card]) -> List<List<Card>> {
  var found: List<List<Card>> = [[]]
  for copies in cards.chunks_by(card => card) {
    for at in 0..found.size {
      for count in 1..=copies.size { found.push(found[at] + copies[..count]) }
    }
  }

  found
}

pub fn Model.best_discards(edit self, hand: [Card]) -> Discards? {
  var cards = in_order(hand)
  cards.dedup()
  after = cards.map(card => @penalty(without(hand, [card])))
  penalty = try after.min()
  var best = List<Card>()
  for at, card in cards {
    if after[at] == penalty { best.push(card) }
  }

  Discards { cards: best, penalty }
}

pub fn Model.useful_draws(edit self, hand: [Card], seen: [Card], ending: Ending) -> List<Draw> {
  current = @penalty(hand)
  var draws = List<Draw>()
  for copies in without(deck_of(@rules), hand + seen).chunks_by(card => card) {
    drawn = hand + copies[..1]
    penalty = match ending {
      :keep_all => @penalty(drawn)
      :discard_one => @best_discards(drawn)?.penalty else panic("it has a card")
    }

    if penalty < current {
      draws.push(Draw { card: copies[0], unseen: copies.size, penalty })
    }
  }

  draws.sorted_by(draw => draw.penalty)
}

test "the model agrees with trying every subset of a small hand" (seed: u32) {
  var rng = random.new(seed)
  rules = invent(edit rng)
  var model = Model(rules)
  deck = shuffled_deck(edit rng, rules)
  hand = deck.first_items(9)
  expect model.penalty(hand) == plain.penalty(rules, hand)
  expect model.best_discards(hand)?.penalty == plain.penalties_after_discard(rules, hand).min()

  (smaller, seen) = (hand[..hand.size * 2 / 3], hand[hand.size * 2 / 3..])
  for ending in Ending.all {
    expect model.useful_draws(smaller, seen, ending)
      == plain.useful_draws(rules, smaller, seen, ending)
  }
}
