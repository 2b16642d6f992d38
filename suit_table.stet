// The best that can be done inside one suit, worked out in advance for every small holding.
//
// A *holding* is a suit's word in a hand. A table covers every group whose natural cards are all of
// that suit: the runs, and the sets of one card's copies.
import ./cards { Suit, wild_word }
import ./fields
import ./perfect_hash { PerfectHash, smallest_parts }
import ./picks { Pick }
import ./rules { Rulebook }

// More than any hand can cost, and small enough that sums of it fit in an i32.
pub const unreachable = 1 << 27

// The most wild cards that a table accounts for.
pub const max_wilds = 3

// The least penalty of a holding whose groups use exactly 0, 1, 2 or 3 wild cards, when all
// of it is kept and when exactly one of its cards is discarded. A number of wild cards that the
// deck doesn't have is never read, and isn't worked out in full.
pub data Costs { keeping: [Cost; max_wilds + 1], discarding: [Cost; max_wilds + 1] }

pub type Cost = i32 where 0 <= it <= unreachable

const no_way = Costs {
  keeping: [unreachable; max_wilds + 1],
  discarding: [unreachable; max_wilds + 1],
}

pub fn Costs.of_nothing() -> Costs {
  var costs = no_way
  costs.keeping[0] = 0
  costs
}

// Whether a hand is scored as it is, or after its best discard.
pub type Ending = keep_all | discard_one

pub type SuitTable { hash: PerfectHash, slots: List<Costs>, pub readonly max_cards: Int }

// Makes a table of all the holdings of up to n cards, for the largest n that keeps it within
// max_size entries. The empty holding is always there.
internal fn SuitTable.new(book: Rulebook, suit: Suit, max_size: Size) -> SuitTable {
  deck = book.deck.words[suit]
  holdings = smallest_parts(deck, max_size, fields.total(deck))
  hash = PerfectHash(holdings)
  var table = SuitTable {
    slots: List.filled(hash.slot_count, no_way),
    hash,
    max_cards: fields.total(holdings[holdings.size - 1]),
  }

  // Each entry is worked out from smaller ones.
  for holding in holdings {
    costs = table.work_out(book, suit, holding)
    table.slots[table.hash.slot(holding)] = costs
  }

  table
}

// The holding has to be from the deck, and have at most max_cards.
pub fn SuitTable.costs(self, holding: u64) -> read Costs { @slots[@hash.slot(holding)] }

// The holding's lowest card is discarded, or is left over, or starts a run, or is in a set with its
// own copies.
fn SuitTable.work_out(self, book: Rulebook, suit: Suit, holding: u64) -> Costs {
  if holding == 0 { return Costs.of_nothing() }

  rank = fields.lowest(holding)
  rest = @costs(holding - fields.unit(rank))
  var best = Costs { ..no_way, discarding: rest.keeping }
  best.lower_to(rest, 0, book.penalty(:natural(suit, rank)))

  wilds = min(fields.total(book.deck.words[wild_word]), max_wilds)
  for pick in picks.runs(book, holding, wilds) {
    best.allow_group(pick, @costs(holding - pick.naturals))
  }

  for pick in picks.sets(book, u64(fields.get(holding, rank)), wilds) {
    best.allow_group(pick, @costs(holding - pick.naturals * fields.unit(rank)))
  }

  best
}

fn Costs.allow_group(edit self, pick: Pick, rest: Costs) {
  for wilds in pick.fewest_wilds..=pick.most_wilds { @lower_to(rest, wilds, 0) }
}

// Takes account of a step that uses some wild cards, adds a penalty and leaves the rest.
fn Costs.lower_to(edit self, rest: Costs, wilds: Int, penalty: Int) {
  for used in wilds..=max_wilds {
    @keeping[used] = min(@keeping[used], rest.keeping[used - wilds] + i32(penalty))
    @discarding[used] = min(@discarding[used], rest.discarding[used - wilds] + i32(penalty))
  }
}

// The costs of two holdings together, for each number of wild cards up to this one.
pub inline fn Costs.joined(self, other: Costs, wilds: Int) -> Costs {
  var both = no_way
  for used in 0..=wilds {
    both.keeping[used] = @total_with(other, used, :keep_all)
    both.discarding[used] = @total_with(other, used, :discard_one)
  }

  both
}

// The least penalty of two holdings that use exactly this many wild cards between them.
pub inline fn Costs.total_with(self, other: Costs, wilds: Int, ending: Ending) -> Cost {
  var best: i32 = unreachable
  for ours in 0..=wilds {
    theirs = wilds - ours
    best = min(best, match ending {
      :keep_all => @keeping[ours] + other.keeping[theirs]
      :discard_one =>
        min(@discarding[ours] + other.keeping[theirs], @keeping[ours] + other.discarding[theirs])
    })
  }

  best
}
