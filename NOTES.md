# Notes

## Open questions
SPEC.md is a short brief, so these were decided without the owner.
- **What makes a draw useful?** Here it's one that lowers the hand's penalty this turn. A card that only starts a pair, and would pay off two draws later, isn't reported.
- **Can a run turn the corner, or an ace be both low and high?** Not here. Ranks lie on one line.
- **Can wild cards make a group by themselves?** Not here. Every group has a natural card.
- **How large can a hand be?** Any size is accepted and answered exactly, with no time limit, so `useful_draws` can take seconds at 60 cards and longer beyond. A program that takes rules or hands from strangers has to set its own limit. The alternative is a limit on work, past which a call fails.

## Rules that must always hold
1. No card is used in two groups, and none is lost: the groups and the leftovers are exactly my hand.
2. Every group that I'm shown is one that my game allows.
3. No allowed grouping leaves a smaller penalty than the one that I'm given.
4. The order of my hand never matters.
5. I'm never told to draw a card when all its copies are already visible.
6. No discard beats the ones that I'm given, and no draw that would help is left out.

## Other rules
- A wild card can stand for any card, even one that the deck lacks or whose copies are all in use.
- A wild card costs its penalty only if it's left over. When some have to be left over, they're the cheapest.
- Wild cards count toward a group's size, so a run is never longer than a suit, and a set of different suits is never larger than the number of suits.
- A run's spare wild cards go at its top, or at its bottom if the suit ends too soon.
- A group that could be split in two, such as a run of six, may come back as two groups.
- When groupings tie, the same hand and rules always give the same one.
- A discard is never skipped, even if it breaks a group. It may be a wild card, or the card that was just drawn.
- Discards and draws that tie are listed by suit and then by rank, with wild cards last.
- Rules that ask for a group larger than the deck allows are accepted, and no such group is ever made.
