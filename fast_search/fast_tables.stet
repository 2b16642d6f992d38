// Sends a question to the searches over a game's tables, whichever type of cost those have. Each
// returns none if it declines the hand.
import ../cards { Cards }
import ../proofs/partitions { is_floor }
import ../rules/rulebook { Rulebook }
import ../tables/tables { Tables }
import ../turn { Discards, Draw, Ending }
import ./combinations { Reach, whole_hand }
import ./discards
import ./draws
import ./penalties

// With this mean penalty, it takes some 20 leftover cards to cost more than a byte holds.
const max_narrow_penalty = 12

pub type FastTables = narrow(Tables<u8>) | wide(Tables<u32>)

pub spec fn FastTables.are_for(self, book: Rulebook) -> Bool {
  match self {
    :narrow(tables) => tables.are_for(book)
    :wide(tables) => tables.are_for(book)
  }
}

pub fn FastTables.new(book: Rulebook, max_size: Size) -> FastTables {
  claim result.are_for(book)

  if book.mean_penalty() <= max_narrow_penalty {
    :narrow(Tables<u8>.new(book, max_size))
  } else {
    :wide(Tables<u32>.new(book, max_size))
  }
}

pub fn FastTables.penalty(self, book: Rulebook, hand: Cards, reach: Reach = whole_hand) -> Int? {
  claim if result is some(penalty) and @are_for(book) and book.has(hand) {
    is_floor(book, hand, penalty)
  }

  match self {
    :narrow(tables) => penalties.least(book, tables, hand, reach)
    :wide(tables) => penalties.least(book, tables, hand, reach)
  }
}

pub fn FastTables.best_discards(
  self,
  book: Rulebook,
  hand: Cards,
  reach: Reach = whole_hand,
) -> Discards? {
  match self {
    :narrow(tables) => discards.best(book, tables, hand, reach)
    :wide(tables) => discards.best(book, tables, hand, reach)
  }
}

pub fn FastTables.least(self, book: Rulebook, hand: Cards, ending: Ending, reach: Reach) -> Int? {
  match ending {
    :keep_all => @penalty(book, hand, reach)
    :discard_one => @best_discards(book, hand, reach)?.penalty
  }
}

pub fn FastTables.useful_draws(
  self,
  book: Rulebook,
  hand: Cards,
  unseen: Cards,
  ending: Ending,
) -> List<Draw>? {
  claim if result is some(found) {
    every draw in found { draw.unseen == unseen.count(draw.card) and draw.unseen > 0 }
  }

  match self {
    :narrow(tables) => draws.useful(book, tables, hand, unseen, ending)
    :wide(tables) => draws.useful(book, tables, hand, unseen, ending)
  }
}
