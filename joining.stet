// Joins the pieces of long runs and large sets, since the searches only try small groups.
import ./fields
import ./groups { Meld }
import ./rules { Limits, Rulebook }

// Joins the pieces until no two can be joined. Each group is listed where its first piece was.
internal fn join_pieces(book: Rulebook, pieces: [Meld]) -> List<Meld> {
  var melds = List<Meld>()
  for piece in pieces { add_piece(book, edit melds, piece) }
  melds
}

// No two of the melds can be joined, so only the one that's new or has just grown needs trying. It
// may now reach one that none of its pieces did.
fn add_piece(book: Rulebook, edit melds: List<Meld>, piece: Meld) {
  var at = melds.size
  melds.push(piece)
  while find_partner(book, melds, at) is some((other, joined)) {
    melds[min(at, other)] = joined
    _ = melds.remove(max(at, other))
    at = min(at, other)
  }
}

// The first meld that this one can be joined to, and what they make.
fn find_partner(book: Rulebook, melds: [Meld], at: Int) -> (Int, Meld)? {
  for other, meld in melds {
    if other != at and join_two(book, melds[at], meld) is some(joined) { return (other, joined) }
  }

  none
}

// The run that two runs make, or the set that two sets do, if the game allows it.
fn join_two(book: Rulebook, a: Meld, b: Meld) -> Meld? {
  match (a, b) {
    (:run(suit, a_ranks, a_wilds), :run(b_suit, b_ranks, b_wilds)) if suit == b_suit => {
      (ranks, wilds) = (a_ranks + b_ranks, a_wilds + b_wilds)
      if makes_run(book, ranks, fields.total(wilds)) { :run(suit, ranks, wilds) } else { none }
    }
    (:set(rank, a_suits, a_wilds), :set(b_rank, b_suits, b_wilds)) if rank == b_rank => {
      (suits, wilds) = (a_suits + b_suits, a_wilds + b_wilds)
      if makes_set(book, suits, fields.total(wilds)) { :set(rank, suits, wilds) } else { none }
    }
    else => none
  }
}

fn makes_run(book: Rulebook, ranks: u64, wilds: Int) -> Bool {
  naturals = fields.total(ranks)
  fields.present(ranks) == ranks
    and fields.highest(ranks) - fields.lowest(ranks) < naturals + wilds
    and has_room(book.runs, naturals, wilds)
}

fn makes_set(book: Rulebook, suits: u64, wilds: Int) -> Bool {
  has_room(book.sets, fields.total(suits), wilds) and match book.set_suits {
    :mixed => true
    :different => fields.present(suits) == suits
    :same => fields.lowest(suits) == fields.highest(suits)
  }
}

// Each piece already has as many cards as a group needs, so only the upper limits can be broken.
fn has_room(limits: Limits, naturals: Int, wilds: Int) -> Bool {
  naturals + wilds <= limits.max_size and wilds <= limits.max_wilds
}
