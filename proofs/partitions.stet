// How the proofs describe a grouping of a whole hand.
//
// A *partition* has only groups that can't be split in two, since those are all that the searches
// try. A *floor* is a number that no partition's leftovers cost less than.

part smaller_partitions, partitions_of_groupings

import ../cards { Card, Cards, Rank, Suit, card_at, max_suits, wild_word }
import ../fields
import ../groups/group { Group, GroupKind, shows }
import ../groups/grouping { Grouping }
import ../groups/meld { Meld, is_set }
import ../groups/melds_with_card { is_costliest }
import ../groups/picks { is_short_run, length_of }
import ../rules/limits { Limits }
import ../rules/rulebook { Rulebook, cost_is_weight, has_each_card }
import ../rules/stock
import ../tables/suit_costs { suit_rules }
import ../terms { cannot_be_beaten, copies_in, is_group, is_grouping_of, wilds_in }
import ./piles { Piece, Pile, is_across_suits }

// The groups inside each suit, each rank's sets that span suits, and the words that are left over.
pub spec data Partition { suits: List<Pile>, ranks: List<Pile>, leftover: List<u64> }
  where suits.size == max_suits and ranks.size == fields.per_word and leftover.size == wild_word + 1

pub spec fn wilds_before(piles: [Pile], end: Int) -> Int {
  claim result >= 0

  pile = piles.get(end - 1) else return 0
  wilds_before(piles, end - 1) + pile.wilds()
}

pub proof fn wilds_grow(piles: [Pile], start: Int, end: Int) {
  require 0 <= start <= end <= piles.size
  claim wilds_before(piles, start) <= wilds_before(piles, end)
  claim every at in start..end {
    wilds_before(piles, start) + piles[at].wilds() <= wilds_before(piles, end)
  }

  if start < end { wilds_grow(piles, start, end - 1) }
}

pub spec fn Partition.wilds_in_sets(self) -> Int { wilds_before(@ranks, fields.per_word) }

internal spec fn Partition.wilds_in_groups(self) -> Int {
  wilds_before(@suits, max_suits) + @wilds_in_sets()
}

pub spec fn Partition.is_allowed(self, book: Rulebook) -> Bool {
  (every suit in 0..max_suits {
    every piece in @suits[suit].pieces { suit_rules(book, suit).tries(piece) }
  })
    and every rank in 0..21 {
      every piece in @ranks[rank].pieces { is_across_suits(book, piece) }
    }
}

// How many copies of a natural card its groups have.
pub spec fn Partition.grouped(self, suit: Suit, rank: fields.Index) -> Int {
  fields.get(@suits[suit].word, rank) + fields.get(@ranks[rank].word, suit)
}

// Whether it has just the hand's cards.
pub spec fn Partition.is_for(self, book: Rulebook, hand: Cards) -> Bool {
  @is_allowed(book)
    and (every row in 0..=wild_word { fields.is_part(@leftover[row], hand.words[row]) })
    and (every suit in 0..max_suits {
      every rank in 0..21 {
        @grouped(suit, rank) + fields.get(@leftover[suit], rank)
          == fields.get(hand.words[suit], rank)
      }
    })
    and @wilds_in_groups() + fields.sum(@leftover[wild_word]) == fields.sum(hand.words[wild_word])
}

pub spec fn Partition.cost(self, book: Rulebook) -> Int {
  book.weight_before(@leftover, wild_word + 1)
}

pub spec fn is_floor(book: Rulebook, hand: Cards, penalty: Int) -> Bool {
  every partition: Partition {
    if partition.is_for(book, hand) { penalty <= partition.cost(book) }
  }
}

// What the sets across suits leave of a suit.
pub spec fn Partition.holding(self, suit: Suit) -> u64 {
  fields.capped_sum(@suits[suit].word, @leftover[suit])
}

pub proof fn sets_are_in_column(
  partition: Partition,
  book: Rulebook,
  hand: Cards,
  rank: fields.Index,
) {
  require partition.is_for(book, hand)
  claim fields.is_part(partition.ranks[rank].word, hand.column(rank))
  claim partition.ranks[rank].is_sets(book, fields.sum(hand.words[wild_word]))

  wilds_grow(partition.ranks, 0, fields.per_word)
  prove every suit in max_suits..21 { fields.get(partition.ranks[rank].word, suit) == 0 }
}

// One group. A run's natural cards are a suit's word, and a set's are a column.
pub spec data Outline { is_run: Bool, naturals: u64, wilds: Size }

// Whether the hand can make this group around one of its cards, and the searches try it.
pub spec fn Outline.fits(self, book: Rulebook, hand: Cards, suit: Suit, rank: Rank) -> Bool {
  @wilds <= fields.sum(hand.words[wild_word])
    and if @is_run {
      is_short_run(book.runs, @naturals, @wilds)
        and fields.is_part(@naturals, hand.words[suit])
        and fields.get(@naturals, rank) > 0
    } else {
      is_set(book, @naturals, @wilds)
        and fields.sum(@naturals) <= book.sets.max_naturals
        and fields.is_part(@naturals, hand.column(rank))
        and fields.get(@naturals, suit) > 0
    }
}

// One of the partition's groups that has a copy of this card.
pub spec fn Partition.group_with(self, book: Rulebook, suit: Suit, rank: Rank) -> Outline {
  opaque

  require @grouped(suit, rank) > 0

  if fields.get(@suits[suit].word, rank) == 0 {
    set = @ranks[rank].pieces[@ranks[rank].find(suit)]
    return Outline { is_run: false, naturals: set.naturals, wilds: set.wilds }
  }

  piece = @suits[suit].pieces[@suits[suit].find(rank)]
  is_run = is_short_run(book.runs, piece.naturals, piece.wilds)
  copies = fields.put(0, suit, fields.get(piece.naturals, rank))
  Outline { is_run, naturals: if is_run { piece.naturals } else { copies }, wilds: piece.wilds }
}
