// How the proofs describe the groups of one suit, or of one rank.
import ../fields
import ../groups/meld { is_set }
import ../groups/picks { is_short_run, is_tried }
import ../rules/limits { Limits }
import ../rules/rulebook { Rulebook }
import ../rules/rules

// A group's natural cards, as a suit's word or as a column, and how many wild cards it has.
pub spec data Piece { naturals: u64, wilds: Size } where 0 < naturals < 1 << 63

// Some groups, and all of their natural cards.
pub spec type Pile { pub readonly pieces: List<Piece>, pub readonly word: u64 }
  claim @word < 1 << 63 and every field in 0..21 {
    fields.get(@word, field) == @pieces.sum(piece => fields.get(piece.naturals, field))
  }

pub spec fn Pile.new() -> Pile { Pile { pieces: [], word: 0 } }

pub spec fn Pile.wilds(self) -> Int {
  claim result >= 0
  claim if @word == 0 { result == 0 } by {
    if @pieces.size > 0 { has_piece(@pieces, 0, fields.lowest(@pieces[0].naturals)) }
  }

  @pieces.sum(piece => piece.wilds)
}

proof fn has_piece(pieces: [Piece], at: Int, field: fields.Index) {
  require 0 <= at < pieces.size
  claim fields.get(pieces[at].naturals, field)
    <= pieces.sum(piece => fields.get(piece.naturals, field))
}

// Which piece has one of the cards in this field.
pub spec fn Pile.find(self, field: fields.Index) -> Int {
  require fields.get(@word, field) > 0
  claim 0 <= result < @pieces.size and fields.get(@pieces[result].naturals, field) > 0

  @pieces.find_where(piece => fields.get(piece.naturals, field) > 0) else 0
}

pub spec fn Pile.without(self, at: Int) -> Pile {
  opaque

  require 0 <= at < @pieces.size

  spec taken = @pieces[at]
  claim result.wilds() == @wilds() - taken.wilds
    and every piece in result.pieces { @pieces.has(piece) }
  claim fields.is_part(taken.naturals, @word) and result.word == @word - taken.naturals
  claim every field in 0..21 {
    fields.get(result.word, field) == fields.get(@word, field) - fields.get(taken.naturals, field)
  }

  prove every field in 0..21 {
    fields.get(@pieces[at].naturals, field) <= fields.get(@word, field)
  } by {
    has_piece(@pieces, at, field)
  }

  proof fields.subtracts(@word, @pieces[at].naturals)
  Pile { pieces: @pieces.without(at), word: @word - @pieces[at].naturals }
}

pub spec fn Pile.with_piece(self, piece: Piece) -> Pile {
  opaque

  require every field in 0..21 {
    fields.get(@word, field) + fields.get(piece.naturals, field) <= fields.max_count
  }

  claim result.pieces == @pieces + [piece] and result.wilds() == @wilds() + piece.wilds
  claim every field in 0..21 {
    fields.get(result.word, field) == fields.get(@word, field) + fields.get(piece.naturals, field)
  }

  Pile { pieces: @pieces + [piece], word: fields.capped_sum(@word, piece.naturals) }
}

// What a suit's table knows of the game.
pub spec data SuitRules { runs: Limits, sets: Limits, penalties: fields.Weights }

// Whether it's a run, or a set of one card's copies, that the table tries.
pub spec fn SuitRules.tries(self, piece: Piece) -> Bool {
  is_short_run(@runs, piece.naturals, piece.wilds) or is_copies(@sets, piece)
}

pub spec fn is_copies(sets: Limits, piece: Piece) -> Bool {
  size = fields.sum(piece.naturals)
  fields.lowest(piece.naturals) == fields.highest(piece.naturals)
    and is_tried(sets, size, size, piece.wilds)
}

// Whether no groups of the holding that use exactly this many wild cards leave less than this.
pub spec fn SuitRules.is_floor(self, holding: u64, wilds: Int, cost: Int) -> Bool {
  opaque

  every pile: Pile {
    if fields.is_part(pile.word, holding)
        and pile.wilds() == wilds
        and (every piece in pile.pieces { @tries(piece) }) {
      cost <= fields.weight(holding, @penalties) - fields.weight(pile.word, @penalties)
    }
  }
}

// Any one card is either left over, or in a group.
pub proof fn is_floor_by_card(
  rules: SuitRules,
  holding: u64,
  rank: fields.Index,
  wilds: Int,
  cost: Int,
) {
  require holding < 1 << 63, fields.get(holding, rank) > 0, fields.unit(rank) <= holding
  require rules.is_floor(holding - fields.unit(rank), wilds, cost - rules.penalties[rank])
  require every piece: Piece {
    if rules.tries(piece)
        and fields.is_part(piece.naturals, holding)
        and piece.naturals <= holding
        and fields.get(piece.naturals, rank) > 0
        and piece.wilds <= wilds {
      rules.is_floor(holding - piece.naturals, wilds - piece.wilds, cost)
    }
  }

  claim rules.is_floor(holding, wilds, cost)

  prove every pile: Pile {
    if fields.is_part(pile.word, holding)
        and pile.wilds() == wilds
        and (every piece in pile.pieces { rules.tries(piece) }) {
      cost <= fields.weight(holding, rules.penalties) - fields.weight(pile.word, rules.penalties)
    }
  } by {
    if fields.get(pile.word, rank) == 0 {
      fields.takes_one(holding, rank)
      fields.weighs_less(holding, rank, rules.penalties)
      prove fields.is_part(pile.word, holding - fields.unit(rank))
    } else {
      (piece, rest) = (pile.pieces[pile.find(rank)], pile.without(pile.find(rank)))
      fields.subtracts(holding, piece.naturals)
      fields.weights_add(
        piece.naturals,
        holding - piece.naturals,
        holding,
        rules.penalties,
        fields.per_word,
      )
      fields.weights_add(piece.naturals, rest.word, pile.word, rules.penalties, fields.per_word)
      prove rules.is_floor(holding - piece.naturals, rest.wilds(), cost)
      prove fields.is_part(rest.word, holding - piece.naturals)
    }
  }
}

pub proof fn is_floor_of_nothing(rules: SuitRules, wilds: Int, cost: Int) {
  require wilds > 0 or cost == 0
  claim rules.is_floor(0, wilds, cost)

  prove every pile: Pile {
    if fields.is_part(pile.word, 0) { pile.word == 0 }
  }
}

// Whether it's a set that spans suits, and that the searches try.
pub spec fn is_across_suits(book: Rulebook, piece: Piece) -> Bool {
  is_set(book, piece.naturals, piece.wilds)
    and fields.sum(piece.naturals) <= book.sets.max_naturals
    and fields.lowest(piece.naturals) != fields.highest(piece.naturals)
}

// Whether it's sets of one rank that span suits, and have no more wild cards than this.
pub spec fn Pile.is_sets(self, book: Rulebook, wilds: Int) -> Bool {
  @wilds() <= wilds and every piece in @pieces { is_across_suits(book, piece) }
}
