// Everything that's worked out in advance for a game, with one type of cost.
import ../cards { WildKind, wild_word }
import ../fast_search/lanes { Lanes, lane_count, lookup_size }
import ../fields
import ../rules/rulebook { Rulebook }
import ./cost { Cost }
import ./draw_rows { DrawRows }
import ./set_choices { SetChoices }

// All the kinds of wild card that have one penalty, as a word with a 7 for each, and what it costs
// to be left with each number of them.
pub data WildPrice<T> { kinds: u64, penalty: u16, multiples: [T; lookup_size] }

// Whether the prices go up, and each kind of wild card in the deck has its own.
pub spec fn are_prices<T: Cost>(book: Rulebook, prices: [WildPrice<T>]) -> Bool {
  (every price in prices { is_right(book, price) })
    and (every at, price in prices {
      every earlier in 0..at { prices[earlier].penalty < price.penalty }
    })
    and every kind in 0..21 {
      fields.get(book.deck.words[wild_word], kind) == 0 or has_price(prices, kind)
    }
}

spec fn has_price<T: Cost>(prices: [WildPrice<T>], kind: WildKind) -> Bool {
  any price in prices { fields.get(price.kinds, kind) != 0 }
}

spec fn is_right<T: Cost>(book: Rulebook, price: WildPrice<T>) -> Bool {
  fields.is_filter(price.kinds)
    and (every kind in 0..21 {
      fields.get(price.kinds, kind) == 0 or book.penalties[wild_word][kind] == price.penalty
    })
    and every count in 0..lookup_size {
      price.multiples[count].penalty() == min(count * price.penalty, T.top().penalty())
    }
}

pub type Tables<T: Cost> {
  // Suits that are alike share a table.
  pub readonly suits: List<Frozen<DrawRows<T>>>,
  pub readonly sets: SetChoices,
  // The penalty of each kind of wild card.
  pub readonly wild_penalties: Lanes<T>,
  // Cheapest first.
  pub readonly wild_prices: List<WildPrice<T>>,
}

pub spec fn Tables.are_for(self, book: Rulebook) -> Bool {
  @suits.size == book.suit_count
    and (every suit in 0..book.suit_count { @suits[suit].costs.is_for(book, suit) })
    and @sets.are_for(book)
    and are_prices(book, @wild_prices)
}

pub fn Tables.new(book: Rulebook, max_size: Size) -> Tables<T> {
  claim result.are_for(book)

  var suits = List<Frozen<DrawRows<T>>>()
  for suit in 0..book.suit_count {
    invariant suits.size == suit
      and every earlier in 0..suit { suits[earlier].costs.is_for(book, earlier) }

    twin = book.first_suit_like(suit)
    suits.push(
      if twin < suit { suits[twin] } else { Frozen.of(DrawRows<T>.new(book, suit, max_size)) }
    )
  }

  var wild_penalties = [T.top(); lane_count]
  for kind, penalty in book.penalties[wild_word] { wild_penalties[kind] = T.of_penalty(penalty) }

  // A column's list of choices takes the room of some 32 entries.
  Tables {
    suits,
    sets: SetChoices(book, max_size / 32),
    wild_penalties,
    wild_prices: wild_prices<T>(book),
  }
}

fn wild_prices<T: Cost>(book: Rulebook) -> List<WildPrice<T>> {
  claim are_prices(book, result)

  spec kinds = book.wilds_costliest_first
  var prices = List<WildPrice<T>>()
  for at, kind in reverse book.wilds_costliest_first {
    invariant every done in at..kinds.size { has_price(prices, kinds[done]) }
    invariant every price in prices {
      at < kinds.size and price.penalty <= book.penalties[wild_word][kinds[at]]
    }

    penalty = book.penalties[wild_word][kind]
    if prices.last()?.penalty != penalty { prices.push(new_price<T>(penalty)) }
    last = prices.size - 1
    proof fields.widens_filter(prices[last].kinds, kind)
    prices[last].kinds |= fields.unit(kind) * fields.max_count
  }

  prices
}

fn new_price<T: Cost>(penalty: u16) -> WildPrice<T> {
  claim result.kinds == 0 and result.penalty == penalty
  claim every count in 0..lookup_size {
    result.multiples[count].penalty() == min(count * penalty, T.top().penalty())
  }

  var multiples = [T.top(); lookup_size]
  for count in 0..lookup_size { multiples[count] = T.of_penalty(count * penalty) }
  WildPrice { kinds: 0, penalty, multiples }
}
