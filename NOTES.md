# Notes

## Open questions
SPEC.md is a short brief, so these were decided without the owner.
- **What makes a draw useful?** Here it's one that lowers the hand's penalty this turn. A card that only starts a pair, and would pay off two draws later, isn't reported.
- **Can a run turn the corner, or an ace be both low and high?** Not here. Ranks lie on one line.
- **Can wild cards make a group by themselves?** Not here. Every group has a natural card.

## Rules that must always hold
1. No card is used in two groups, and none is lost: the groups and the leftovers are exactly my hand.
2. Every group that I'm shown is one that my game allows.
3. No allowed grouping leaves a smaller penalty than the one that I'm given.
4. The order of my hand never matters.
5. I'm never told to draw a card when all its copies are already visible.
6. No discard beats the ones that I'm given, and no draw that would help is left out.
