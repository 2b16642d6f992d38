// The best that can be done inside one suit, worked out in advance for every small holding.
//
// A *holding* is a suit's word in a hand. A table covers every group whose natural cards are all of
// that suit: the runs, and the sets of one card's copies.
import ./cards { Suit, wild_word }
import ./fields
import ./picks { Pick }
import ./rules { Rulebook }

// More than any hand can cost, and small enough that sums of it fit in an i32.
pub const unreachable = 1 << 27

// The most wild cards that a table accounts for.
pub const max_wilds = 3

// The least penalty of a holding whose groups use exactly 0, 1, 2 or 3 wild cards, when all
// of it is kept and when exactly one of its cards is discarded. A number of wild cards that the
// deck doesn't have is never read, and isn't worked out in full.
pub data Costs { keeping: [Cost; max_wilds + 1], discarding: [Cost; max_wilds + 1] }

pub type Cost = i32 where 0 <= it <= unreachable

const no_way = Costs {
  keeping: [unreachable; max_wilds + 1],
  discarding: [unreachable; max_wilds + 1],
}

pub fn Costs.of_nothing() -> Costs {
  var costs = no_way
  costs.keeping[0] = 0
  costs
}

// Whether a hand is scored as it is, or after its best discard.
pub type Ending = keep_all | discard_one

type Slot { holding: u64, costs: Costs }

// No holding has the top bit set.
const vacant: u64 = 1 << 63

// A hash table with linear probing, which is at most half full.
pub type SuitTable { slots: List<Slot>, shift: Int where 0 < it < 64, pub readonly max_cards: Int }

// Makes a table of all the holdings of up to n cards, for the largest n that keeps it within
// max_size entries. The empty holding is always there.
internal fn SuitTable.new(book: Rulebook, suit: Suit, max_size: Size) -> SuitTable {
  holdings = smallest_holdings(book.deck.words[suit], max_size)
  bits = (2 * holdings.size - 1).bit_width()
  var table = SuitTable {
    slots: List.filled(1 << bits, Slot { holding: vacant, costs: no_way }),
    shift: 64 - bits,
    max_cards: fields.total(holdings[holdings.size - 1]),
  }

  // Each entry is worked out from smaller ones. Those are also the commonest in play, and going in
  // first gives them the shortest probes.
  for holding in holdings {
    costs = table.work_out(book, suit, holding)
    table.slots[table.position(holding)] = Slot { holding, costs }
  }

  table
}

// The holding has to be from the deck, and have at most max_cards.
pub fn SuitTable.costs(self, holding: u64) -> read Costs {
  slot = @slots[@position(holding)]
  if slot.holding != holding { panic("the holding is in the table") }
  slot.costs
}

// Where the holding is, or else the vacant slot where it would go.
fn SuitTable.position(self, holding: u64) -> Int {
  var at = Int((holding *% 0x9e37_79b9_7f4a_7c15) >> @shift)
  while @slots[at].holding != holding and @slots[at].holding != vacant {
    at = (at + 1) & (@slots.size - 1)
  }

  at
}

// Lists the holdings in order of how many cards they have.
fn smallest_holdings(deck: u64, max_size: Size) -> List<u64> {
  var holdings: List<u64> = [0], start = 0
  while start < holdings.size {
    end = holdings.size
    for at in start..end {
      // Only adding at or above the highest card makes each holding once.
      holding = holdings[at]
      spare = if holding == 0 { deck } else { fields.from(deck - holding, fields.highest(holding)) }
      for rank in fields.indexes(spare) { holdings.push(holding + fields.unit(rank)) }
      if holdings.size > max_size {
        holdings.truncate(end)
        return holdings
      }
    }

    start = end
  }

  holdings
}

// The holding's lowest card is discarded, or is left over, or starts a run, or is in a set with its
// own copies.
fn SuitTable.work_out(self, book: Rulebook, suit: Suit, holding: u64) -> Costs {
  if holding == 0 { return Costs.of_nothing() }

  rank = fields.lowest(holding)
  rest = @costs(holding - fields.unit(rank))
  var best = Costs { ..no_way, discarding: rest.keeping }
  best.lower_to(rest, 0, book.penalty(:natural(suit, rank)))

  wilds = min(fields.total(book.deck.words[wild_word]), max_wilds)
  for pick in picks.runs(book, holding, wilds) {
    best.allow_group(pick, @costs(holding - pick.naturals))
  }

  for pick in picks.sets(book, u64(fields.get(holding, rank)), wilds) {
    best.allow_group(pick, @costs(holding - pick.naturals * fields.unit(rank)))
  }

  best
}

fn Costs.allow_group(edit self, pick: Pick, rest: Costs) {
  for wilds in pick.fewest_wilds..=pick.most_wilds { @lower_to(rest, wilds, 0) }
}

// Takes account of a step that uses some wild cards, adds a penalty and leaves the rest.
fn Costs.lower_to(edit self, rest: Costs, wilds: Int, penalty: Int) {
  for used in wilds..=max_wilds {
    @keeping[used] = min(@keeping[used], rest.keeping[used - wilds] + i32(penalty))
    @discarding[used] = min(@discarding[used], rest.discarding[used - wilds] + i32(penalty))
  }
}

// The costs of two holdings together, for each number of wild cards up to this one.
pub inline fn Costs.joined(self, other: Costs, wilds: Int) -> Costs {
  var both = no_way
  for used in 0..=wilds {
    both.keeping[used] = @total_with(other, used, :keep_all)
    both.discarding[used] = @total_with(other, used, :discard_one)
  }

  both
}

// The least penalty of two holdings that use exactly this many wild cards between them.
pub inline fn Costs.total_with(self, other: Costs, wilds: Int, ending: Ending) -> Cost {
  var best: i32 = unreachable
  for ours in 0..=wilds {
    theirs = wilds - ours
    best = min(best, match ending {
      :keep_all => @keeping[ours] + other.keeping[theirs]
      :discard_one =>
        min(@discarding[ours] + other.keeping[theirs], @keeping[ours] + other.discarding[theirs])
    })
  }

  best
}
