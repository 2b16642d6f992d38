// Everything that's worked out in advance for a game, with one type of cost.
import ./cards { wild_word }
import ./cost { Cost }
import ./draw_rows { DrawRows }
import ./fields
import ./lanes { Lanes, lane_count, lookup_size }
import ./rules { Rulebook }
import ./set_choices { SetChoices }

// All the kinds of wild card that have one penalty, as a word with a 7 for each, and what it costs
// to be left with each number of them.
pub data WildPrice<T> { kinds: u64, multiples: [T; lookup_size] }

pub type Tables<T: Cost> {
  // Suits that are alike share a table.
  pub readonly suits: List<Frozen<DrawRows<T>>>,
  pub readonly sets: SetChoices,
  // The penalty of each kind of wild card.
  pub readonly wild_penalties: Lanes<T>,
  // Cheapest first.
  pub readonly wild_prices: List<WildPrice<T>>,
}

internal fn Tables.new(book: Rulebook, max_size: Size) -> Tables<T> {
  var suits = List<Frozen<DrawRows<T>>>()
  for suit in 0..book.suit_count {
    twin = book.first_suit_like(suit)
    suits.push(
      if twin < suit { suits[twin] } else { Frozen.of(DrawRows<T>.new(book, suit, max_size)) }
    )
  }

  var wild_penalties = [T.top(); lane_count]
  for kind, penalty in book.penalties[wild_word] { wild_penalties[kind] = T.of_penalty(penalty) }

  // A column's list of choices takes the room of some 32 entries.
  Tables {
    suits,
    sets: SetChoices(book, max_size / 32),
    wild_penalties,
    wild_prices: wild_prices<T>(book),
  }
}

fn wild_prices<T: Cost>(book: Rulebook) -> List<WildPrice<T>> {
  var prices = List<WildPrice<T>>(), last = -1
  for kind in reverse book.wilds_costliest_first {
    penalty = book.penalty(:wild(kind))
    if penalty != last {
      var multiples = [T.top(); lookup_size]
      for count in 0..lookup_size { multiples[count] = T.of_penalty(count * penalty) }
      prices.push(WildPrice { kinds: 0, multiples })
    }

    prices[prices.size - 1].kinds |= fields.unit(kind) * fields.max_count
    last = penalty
  }

  prices
}
