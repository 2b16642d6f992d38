// Why the cheapest wild cards cost no more than any others.
part of spare_wilds

spec fn is_asked<T: Cost>(book: Rulebook, prices: [WildPrice<T>], held: u64) -> Bool {
  are_prices(book, prices) and fields.is_part(held, book.deck.words[wild_word])
}

spec fn adds_copies<T: Cost>(
  before: [T; lookup_size],
  after: [T; lookup_size],
  price: WildPrice<T>,
  count: Int,
  copies: Int,
) -> Bool {
  every left in 0..lookup_size {
    after[left].penalty()
      <= before[left].penalty() + price.multiples[max(min(left - count, copies), 0)].penalty()
  }
}

// The kinds that have one of the first prices.
spec fn kinds_before<T: Cost>(prices: [WildPrice<T>], end: Int) -> u64 {
  price = prices.get(end - 1) else return 0
  kinds_before(prices, end - 1) | price.kinds
}

proof fn has_kinds<T: Cost>(book: Rulebook, prices: [WildPrice<T>], end: Int) {
  require are_prices(book, prices), 0 <= end <= prices.size
  claim fields.is_filter(kinds_before(prices, end))
  claim every kind in 0..21 {
    (fields.get(kinds_before(prices, end), kind) != 0)
      == any at in 0..end { fields.get(prices[at].kinds, kind) != 0 }
  }

  if end > 0 {
    has_kinds(book, prices, end - 1)
    fields.filters(kinds_before(prices, end - 1), prices[end - 1].kinds)
    fields.unites(kinds_before(prices, end - 1), prices[end - 1].kinds)
  }
}

// What the cards that are left cost at the first prices. If they have too few of those, each one
// that's short stands for a card that costs at least the last of them.
spec fn bound<T: Cost>(
  book: Rulebook,
  prices: [WildPrice<T>],
  end: Int,
  left: u64,
  count: Int,
) -> Int {
  cheap = left & kinds_before(prices, end)
  last = prices.get(end - 1)?.penalty else 0
  fields.weight(cheap, book.penalties[wild_word]) + last * max(count - fields.sum(cheap), 0)
}

spec fn has_priced<T: Cost>(
  book: Rulebook,
  prices: [WildPrice<T>],
  end: Int,
  held: u64,
  penalties: [T; lookup_size],
  count: Int,
) -> Bool {
  count == fields.sum(held & kinds_before(prices, end)) and every left: u64 {
    every wanted in 0..lookup_size {
      if fields.is_part(left, held) {
        penalties[wanted].penalty() <= bound(book, prices, end, left, min(wanted, count))
      }
    }
  }
}

// A word's cards at one more price.
proof fn splits_by_price<T: Cost>(book: Rulebook, prices: [WildPrice<T>], at: Int, word: u64) {
  require are_prices(book, prices), 0 <= at < prices.size

  spec cheaper = word & kinds_before(prices, at)
  spec both = word & kinds_before(prices, at + 1)
  spec added = fields.sum(word & prices[at].kinds)
  claim fields.sum(both) == fields.sum(cheaper) + added
  claim fields.weight(both, book.penalties[wild_word])
    == fields.weight(cheaper, book.penalties[wild_word]) + prices[at].penalty * added

  has_kinds(book, prices, at)
  has_kinds(book, prices, at + 1)
  fields.filters(word, kinds_before(prices, at))
  fields.filters(word, kinds_before(prices, at + 1))
  fields.filters(word, prices[at].kinds)
  fields.weights_add(
    cheaper,
    word & prices[at].kinds,
    both,
    book.penalties[wild_word],
    fields.per_word,
  )
  fields.weighs_alike(
    word & prices[at].kinds,
    book.penalties[wild_word],
    prices[at].penalty,
    fields.per_word,
  )
}

proof fn prices_one_more<T: Cost>(
  book: Rulebook,
  prices: [WildPrice<T>],
  at: Int,
  held: u64,
  before: [T; lookup_size],
  after: [T; lookup_size],
  count: Int,
) {
  require are_prices(book, prices),
    0 <= at < prices.size,
    has_priced(book, prices, at, held, before, count)

  spec copies = fields.sum(held & prices[at].kinds)

  require adds_copies(before, after, prices[at], count, copies)

  claim has_priced(book, prices, at + 1, held, after, count + copies)

  splits_by_price(book, prices, at, held)
  has_kinds(book, prices, at)
  prove every left: u64 {
    every wanted in 0..lookup_size {
      if fields.is_part(left, held) {
        after[wanted].penalty() <= bound(book, prices, at + 1, left, min(wanted, count + copies))
      }
    }
  } by {
    splits_by_price(book, prices, at, left)
    cheap = left & kinds_before(prices, at)
    fields.filters(left, kinds_before(prices, at))
    fields.filters(held, kinds_before(prices, at))
    fields.subtracts(held & kinds_before(prices, at), cheap)
    taken = max(min(wanted - count, copies), 0)
    prove before[wanted].penalty() <= bound(book, prices, at, left, min(wanted, count))
    prove after[wanted].penalty() <= before[wanted].penalty() + taken * prices[at].penalty
    raises_price(
      prices.get(at - 1)?.penalty else 0,
      prices[at].penalty,
      min(wanted, count) - fields.sum(cheap),
      taken,
      fields.sum(left & prices[at].kinds),
    )
  }
}

proof fn raises_price(last: Int, price: Int, short: Int, taken: Int, added: Int) {
  require 0 <= last <= price, taken >= 0, added >= 0, short >= 0 or taken == 0
  claim last * max(short, 0) + taken * price
    <= price * added + price * max(short + taken - added, 0)
}

proof fn prices_all<T: Cost>(
  book: Rulebook,
  prices: [WildPrice<T>],
  held: u64,
  penalties: [T; lookup_size],
  count: Int,
) {
  require is_asked(book, prices, held),
    has_priced(book, prices, prices.size, held, penalties, count)
  claim count == fields.sum(held)
    and SpareWilds { penalties, missing: 0 }.are_for(book, held, count)

  has_kinds(book, prices, prices.size)
  prove every left: u64 {
    if fields.is_part(left, held) { left & kinds_before(prices, prices.size) == left }
  } by {
    fields.filters(left, kinds_before(prices, prices.size))
    fields.same_counts(left & kinds_before(prices, prices.size), left)
  }
}
