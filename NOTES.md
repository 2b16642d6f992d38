# Notes

## Rules that must always hold
1. No card is used in two groups, and none is lost: the groups and the leftovers are exactly my hand.
2. Every group that I'm shown is one that my game allows.
3. No allowed grouping leaves a smaller penalty than the one that I'm given.
4. The order of my hand never matters.
5. I'm never told to draw a card when all its copies are already visible.
6. No discard beats the ones that I'm given, and no draw that would help is left out.
7. Cards away is exact: adding the plan's missing cards meets the goal, and no fewer unseen cards would.
8. A plan's held and spare cards are exactly my hand, and neither a plan nor a draw counts on a copy that's visible.
9. No discard leaves me closer to my goal than those given, and no draw that brings me closer is left out.
10. Joining never changes my penalty or my leftover cards.
11. After joining, the groups have exactly the same cards between them as before.
12. No two groups of my best grouping have cards that would make one allowed group.
13. No card is left over that one of the groups I'm shown could take.

## Other rules
- A draw that's useful for the penalty lowers it this turn. A card that only starts a pair isn't reported.
- Ranks lie on one line, so a run never turns the corner.
- Every group has a natural card.
- A hand of any size is answered exactly, with no limit on work.
- A wild card can stand for any card, even one that the deck lacks or whose copies are all in use.
- A wild card costs its penalty only if it's left over. When some have to be left over, they're the cheapest.
- Wild cards count toward a group's size, so a run is never longer than a suit, and a set of different suits is never larger than the number of suits.
- A run's spare wild cards go at its top, or at its bottom if the suit ends too soon.
- Only whole groups are joined, and two at a time, so three pieces stay apart if no two of them make a group.
- Runs are joined to runs, and sets to sets, before any group changes its kind to be joined.
- A group with one natural card changes its kind if that lets it take a leftover card, so the run 9♣ joker joker takes a 9♦ as a set.
- When groupings tie, the same hand and rules always give the same one.
- A discard is never skipped, even if it breaks a group. It may be a wild card, or the card that was just drawn.
- Discards and draws that tie are listed by suit and then by rank, with wild cards last.
- Rules that ask for a group larger than the deck allows are accepted, and no such group is ever made.
- A goal is out of reach, and not refused, if the game forbids its kind of group.
- When plans tie, the same question always gets the same one. Listing a goal's needs in another order changes neither the missing cards nor the spare ones.
- When several groups of a plan have the same card and I hold too few, it's missing from the later ones.
- A plan that misses a wild card names the costliest kind that has an unseen copy, though any kind would do.
