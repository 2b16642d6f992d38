# Notes

## Rules that must always hold
1. No card is used in two groups, and none is lost: the groups and the leftovers are exactly my hand, and joining groups changes neither my leftovers nor my penalty.
2. Every group that I'm shown is one that my game allows.
3. No allowed grouping leaves a smaller penalty than the one that I'm given.
4. No group of my best grouping could take a leftover card, or all the cards of another group, and still be allowed.
5. The order of my hand never matters.
6. No draw or plan counts on a copy that's visible, so I'm never told to draw a card when all its copies are.
7. No discard beats the ones that I'm given, and no draw that would help is left out, whether for my penalty or toward my goal.
8. Cards away is exact: adding the plan's missing cards meets the goal, and no fewer unseen cards would.
9. A plan's held and spare cards are exactly my hand.

## Other rules
- Ranks lie on one line, so a run never turns the corner.
- A wild card can stand for any card, even one that the deck lacks or whose copies are all in use.
- When some wild cards have to be left over, they're the cheapest.
- Wild cards count toward a group's size, so a run is never longer than a suit, and a set of different suits is never larger than the number of suits.
- A run's spare wild cards go at its top, or at its bottom if the suit ends too soon.
- Only whole groups are joined, and two at a time, so three pieces stay apart if no two of them make a group. A wild card from either may move to fill a gap, and a joined group is listed where its first piece was.
- A group with one natural card changes its kind to be joined or to take a leftover card, so the run 9♣ joker joker takes a 9♦ as a set. But first runs are joined to runs, and sets to sets.
- A best grouping doesn't always have the fewest leftovers of those that tie. Cards that cost nothing can be left over if they'd only fit two at a time, or in other groups than those I'm shown.
- A discard is never skipped, even if it breaks a group. It may be a wild card, or the card that was just drawn.
- Rules that ask for a group larger than the deck allows are accepted, and no such group is ever made.
- A goal is out of reach, and not refused, if the game forbids its kind of group.
- When groupings or plans tie, the same question always gets the same one. Listing a goal's needs in another order changes neither the missing cards nor the spare ones.
- When several groups of a plan have the same card and I hold too few, it's missing from the later ones.
- A plan that misses a wild card names the costliest kind that has an unseen copy, though any kind would do.
