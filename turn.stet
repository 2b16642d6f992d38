// The advice about a turn, which the fast and the slow searches both give.
import ./cards { Card }

// Whether a hand is scored as it is, or after its best discard.
pub type Ending = keep_all | discard_one

// Every card whose discard leaves the least penalty, and that penalty.
pub data Discards { cards: List<Card>, penalty: Int }

// A card that would help, how many of its copies aren't visible, and the penalty that it leads to.
pub data Draw { card: Card, unseen: Int, penalty: Int }
