# Reviews

## 2027-01-07, of commit 38ad7c3
I found no wrong answer and no panic. I found two kinds of question that take minutes where a second would do.

### What I tried
It was all through a separate caller, in an optimized build with AVX-512, against models that share nothing with the package or its tests.
- **Penalties, groupings, joining, discards and draws:** 88,000 hands of up to 22 cards in invented games, near each limit on the rules and with many ties. Draws were compared for 82,000 of them.
- **Goals:** all three questions on 22,000 hands of up to 18 cards, with up to eight needs, and the plan again with the needs reversed. The model gave up on another 2,100.
- **Larger hands:** 4,260 of 20 to 36 cards, against trying each discard and draw with another `table_size`.
- **Edges:** an empty hand, only wild cards, cards that the deck lacks, too many copies, the whole largest deck, a `table_size` from 0 to 2^56, and the README's two examples.
- **Times:** 22 games like real ones, with up to 40 cards, 26 goals and up to 90% of the other cards seen. No call took over 2.3 s. Then invented games, and a search for slow hands.

### Bugs
Suits are in the order ♣ ♦ ♥ ♠, and ranks from the ace up.

**1. `discards_toward` takes minutes for a goal of many pairs, when the hand has a joker that a pair can't use.**
- **Input:** two decks and four jokers, with no runs, and sets of identical cards that need two natural ones. Nothing is seen.
  ```stet
  var rules = Rules(4, [1, 2, 3, 4, 5, 6, 7, 8, 9, 10, 10, 10, 10], copies: 2)
  rules.wilds = [CardRule { copies: 4, penalty: 25 }]
  rules.runs = none
  rules.sets = GroupRule { min_naturals: 2 }
  rules.set_suits = :same
  ```
  The goal is seven of `:set(2)` and a `:set(3)`. The hand has 27 cards: A♣ to K♣, A♦ to K♦ and a joker.
- **Right answer:** each of the 26 natural cards, with 25 outs, leaving 8 away, in about a second at most. Asking `plan_toward` about every discard and every draw after it gives just that in 0.18 s. The README also said that "when no group can span suits, or none can span ranks, the work for each of those adds up and doesn't multiply", and here no group spans either.
- **What it did:** it gave that answer after **203 s**. `draws_toward` took 17 s, and `plan_toward` 0.1 ms. The README warns that there's no limit on work, but its worst time for a hand near this size is 4 s.
- **Dealt hands meet it too.** With `runs` the same as `sets`, and a goal of seven pairs and a `:run(3)`, 117 random hands of 22 cards took 1.1 s on average. The slowest took 17 s: 3♣ 5♣ 6♣ 7♣, 3♦ to 8♦, K♦, 2♥ 3♥ 6♥ 7♥ 9♥ J♥ K♥, 2♠ J♠ K♠ and a joker. With A♣ 10♣ 5♠ 8♠ as well it took 112 s, against 1.2 s by plans.

**2. A rule for sets that the deck can never meet turns milliseconds into minutes.** It takes an odd rule and a very large hand, so it matters less.
- **Input:** there are only eight cards of a rank, so this game has no sets.
  ```stet
  var rules = Rules(8, [1, 2, 3, 4, 5, 6, 7, 8, 9, 10, 11, 12, 13])
  rules.wilds = [CardRule { copies: 6, penalty: 25 }]
  rules.runs = GroupRule { min_size: 4 }
  rules.sets = GroupRule { min_size: 9, max_wilds: 0 }
  rules.set_suits = :mixed
  ```
  The hand has 84 cards: the six jokers, and each `:natural(suit, rank)` for which `(suit + rank) % 4 != 3`.
- **Right answer:** a penalty of 214, about as fast as with `rules.sets = none`, where `penalty` takes 5 ms and `useful_draws` 0.8 s. NOTES.md accepts such a rule, and no group can span suits, so the README's sentence above applied.
- **What it did:** `penalty` gave 214 after **61 s** and 120 MB. I stopped `useful_draws` after four minutes. For the jokers and every card but ranks 4 and 9, I stopped `penalty` after four minutes too, where without sets it takes 3 ms.

### For the owner to decide
These are gaps that NOTES.md or README.md names. I tried each, and don't count them as bugs.
- **A large set with two jokers can still come back in pieces.** With two decks and mixed suits, 9♣ 9♦ 9♥ 9♠ and two jokers is the *run* 9♣ joker joker and the set 9♦ 9♥ 9♠. Six nines and two jokers is that run and a set of five. With one joker, four nines are one set of five. So a second joker would cost a player your bonus for a long group. Should such a run be joined to the set?
- **Pieces stay apart if the game forbids the joined group,** so 1 to 6 of a suit is two runs in mahjong. That looks right to me, but it's still an open question in NOTES.md.
- **A call has no limit on its work,** as you chose. Bug 1 shows that a hand of 22 cards can already hold its caller for 17 s.
