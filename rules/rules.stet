// The rules of a game as its inventor writes them.
import ../cards { max_suits }
import ../fields

internal const max_penalty = 65_535  // It's stored in 16 bits.

// One card of the deck: how many copies of it there are, and what each costs if it's left over.
pub data CardRule { copies: Int, penalty: Int }

// What a run or a set has to be. A size counts the wild cards too, and none means no limit.
pub data GroupRule {
  min_size: Size = 3,
  max_size: Size? = none,
  min_naturals: Size = 1,
  max_wilds: Size? = none,
}

// Which suits the cards of one set may have.
pub type SetSuits = different | mixed | same

pub data Rules {
  // Each suit lists its ranks in the order that runs follow. A card that the deck lacks has 0
  // copies.
  suits: List<List<CardRule>>,
  wilds: List<CardRule> = [],
  // Neighboring ranks in one suit, or none if the game has no runs.
  runs: GroupRule? = GroupRule {},
  // Cards of one rank, or none if the game has no sets.
  sets: GroupRule? = GroupRule {},
  set_suits: SetSuits = :different,
}

// Rules for a deck whose suits are all alike, with a rank for each of the penalties.
pub fn Rules.new(suits: Size, penalties: [Int], copies: Int = 1) -> Rules {
  Rules { suits: List.filled(suits, penalties.map(penalty => CardRule { copies, penalty })) }
}

pub type BadRules =
  | suit_count
  | rank_count
  | uneven_suits
  | wild_kind_count
  | copies_out_of_range
  | penalty_out_of_range
  | no_naturals
  | max_size_too_small

BadRules is Shown {
  fn text(self) -> Text {
    match self {
      :suit_count => "a deck has 1 to {max_suits} suits"
      :rank_count => "a suit has 1 to {fields.per_word} ranks"
      :uneven_suits => "every suit has to list the same number of ranks"
      :wild_kind_count => "a deck has at most {fields.per_word} kinds of wild card"
      :copies_out_of_range => "a card has 0 to {fields.max_count} copies"
      :penalty_out_of_range => "a penalty is from 0 to {max_penalty}"
      :no_naturals => "a group's min_naturals has to be at least 1"
      :max_size_too_small => "a group's max_size is less than its min_size or its min_naturals"
    }
  }
}
