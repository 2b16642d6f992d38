// Splits a hand into runs and sets, for card games that the caller defines.

pub module

import ./cards
import ./rules { Rulebook }
import ./search { Search }

pub type Suit = cards.Suit
pub type Rank = cards.Rank
pub type WildKind = cards.WildKind
pub type Copies = cards.Copies
pub type Card = cards.Card
pub type Cards = cards.Cards
pub type TooMany = cards.TooMany

pub type Rules = rules.Rules
pub type CardRule = rules.CardRule
pub type GroupRule = rules.GroupRule
pub type SetSuits = rules.SetSuits
pub type Penalty = rules.Penalty
pub type BadRules = rules.BadRules

// A game's rules, made ready for questions about hands. Make it once. It never changes, so threads
// can share it.
pub type Game { book: Rulebook }

pub fn Game.new(game_rules: Rules) -> Game fails BadRules { Game { book: Rulebook(game_rules) } }

// Every card in the game.
pub fn Game.deck(self) -> Cards { @book.deck }

// The least that the hand's leftover cards can cost, however it's grouped.
pub fn Game.penalty(self, hand: Cards) -> Int fails TooMany {
  @book.check(hand)
  var search = Search(@book)
  search.least(hand)
}
