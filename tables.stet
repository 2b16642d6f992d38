// Everything that's worked out in advance for a game, with one type of cost.
import ./cards { wild_word }
import ./cost { Cost }
import ./draw_rows { DrawRows }
import ./lanes { Lanes, lane_count }
import ./rules { Rulebook }
import ./set_choices { SetChoices }

pub type Tables<T: Cost> {
  // Suits that are alike share a table.
  pub readonly suits: List<Frozen<DrawRows<T>>>,
  pub readonly sets: SetChoices,
  // The penalty of each kind of wild card.
  pub readonly wild_penalties: Lanes<T>,
}

internal fn Tables.new(book: Rulebook, max_size: Size) -> Tables<T> {
  var suits = List<Frozen<DrawRows<T>>>()
  for suit in 0..book.suit_count {
    twin = book.first_suit_like(suit)
    suits.push(
      if twin < suit { suits[twin] } else { Frozen.of(DrawRows<T>.new(book, suit, max_size)) }
    )
  }

  var wild_penalties = [T.top(); lane_count]
  for kind, penalty in book.penalties[wild_word] { wild_penalties[kind] = T.of_penalty(penalty) }

  // A column's list of choices takes the room of some 32 entries.
  Tables { suits, sets: SetChoices(book, max_size / 32), wild_penalties }
}
