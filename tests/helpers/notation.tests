// Writes cards, groups and groupings as text, with the suits in the order c, d, h, s.
import melds { Card, Cards, Group, Grouping }

// Reads cards such as "Ac Td *".
pub fn listed(text: Str) -> List<Card> {
  text.words().map(word => {
    if "*+".find(word[0]) is some(kind) { return Card.wild(kind) }
    rank = "A23456789TJQK".find(word[0]) else panic("not a rank")
    Card.natural("cdhs".find(word[1]) else panic("not a suit"), rank)
  })
}

pub fn cards(text: Str) -> Cards {
  Cards.of(listed(text)) catch _ { panic("too many copies") }
}

// Reads the ranks that are held of each suit in turn, such as ["A23", "", "TTK"].
pub fn by_suit(suits: [Str]) -> List<Card> {
  var hand = List<Card>()
  for suit, ranks in suits {
    for rank in ranks.chars { hand += listed("{rank}{"cdhs"[suit..suit + 1]}") }
  }

  hand
}

pub fn run(suit: Int, first_rank: Int, text: Str) -> Group {
  Group { kind: :run(suit, first_rank), cards: listed(text) }
}

pub fn set(rank: Int, text: Str) -> Group { Group { kind: :set(rank), cards: listed(text) } }

pub fn leaving(groups: List<Group>, leftover: Str = "", penalty: Int = 0) -> Grouping {
  Grouping { groups, leftover: cards(leftover), penalty }
}
