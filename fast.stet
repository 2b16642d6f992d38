// Sends a question to the searches over a game's tables, whichever type of cost those have. Each
// returns none if it declines the hand.
import ./cards { Cards }
import ./combinations { Tables }
import ./discards { Discards }
import ./penalties
import ./rules { Rulebook }

// With this mean penalty, it takes some 20 leftover cards to cost more than a byte holds.
const max_narrow_penalty = 12

pub type FastTables = narrow(Tables<u8>) | wide(Tables<u32>)

internal fn FastTables.new(book: Rulebook, max_size: Size) -> FastTables {
  if book.mean_penalty() <= max_narrow_penalty {
    :narrow(Tables<u8>.new(book, max_size))
  } else {
    :wide(Tables<u32>.new(book, max_size))
  }
}

internal fn FastTables.penalty(self, book: Rulebook, hand: Cards) -> Int? {
  match self {
    :narrow(tables) => penalties.least(book, tables, hand)
    :wide(tables) => penalties.least(book, tables, hand)
  }
}

internal fn FastTables.best_discards(self, book: Rulebook, hand: Cards) -> Discards? {
  match self {
    :narrow(tables) => discards.best(book, tables, hand)
    :wide(tables) => discards.best(book, tables, hand)
  }
}
