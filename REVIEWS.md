# Reviews

## 2027-01-07, of commit 38ad7c3
I found no wrong answer and no panic. I found two kinds of question that take minutes where a second would do.

### What I tried
It was all through a separate caller, in an optimized build with AVX-512, against models that share nothing with the package or its tests.
- **Penalties, groupings, joining, discards and draws:** 88,000 hands of up to 22 cards in invented games, near each limit on the rules and with many ties. Draws were compared for 82,000 of them.
- **Goals:** all three questions on 22,000 hands of up to 18 cards, with up to eight needs, and the plan again with the needs reversed. The model gave up on another 2,100.
- **Larger hands:** 4,260 of 20 to 36 cards, against trying each discard and draw with another `table_size`.
- **Edges:** an empty hand, only wild cards, cards that the deck lacks, too many copies, the whole largest deck, a `table_size` from 0 to 2^56, and the README's two examples.
- **Times:** 22 games like real ones, with up to 40 cards, 26 goals and up to 90% of the other cards seen. No call took over 2.3 s. Then invented games, and a search for slow hands.

### Bugs
Suits are in the order ♣ ♦ ♥ ♠, and ranks from the ace up.

**1. `discards_toward` takes minutes for a goal of many pairs, when the hand has a joker that a pair can't use.**
- **Input:** two decks and four jokers, with no runs, and sets of identical cards that need two natural ones. Nothing is seen.
  ```stet
  var rules = Rules(4, [1, 2, 3, 4, 5, 6, 7, 8, 9, 10, 10, 10, 10], copies: 2)
  rules.wilds = [CardRule { copies: 4, penalty: 25 }]
  rules.runs = none
  rules.sets = GroupRule { min_naturals: 2 }
  rules.set_suits = :same
  ```
  The goal is seven of `:set(2)` and a `:set(3)`. The hand has 27 cards: A♣ to K♣, A♦ to K♦ and a joker.
- **Right answer:** each of the 26 natural cards, with 25 outs, leaving 8 away, in about a second at most. Asking `plan_toward` about every discard and every draw after it gives just that in 0.18 s. The README also said that "when no group can span suits, or none can span ranks, the work for each of those adds up and doesn't multiply", and here no group spans either.
- **What it did:** it gave that answer after **203 s**. `draws_toward` took 17 s, and `plan_toward` 0.1 ms. The README warns that there's no limit on work, but its worst time for a hand near this size is 4 s.
- **Dealt hands meet it too.** With `runs` the same as `sets`, and a goal of seven pairs and a `:run(3)`, 117 random hands of 22 cards took 1.1 s on average. The slowest took 17 s: 3♣ 5♣ 6♣ 7♣, 3♦ to 8♦, K♦, 2♥ 3♥ 6♥ 7♥ 9♥ J♥ K♥, 2♠ J♠ K♠ and a joker. With A♣ 10♣ 5♠ 8♠ as well it took 112 s, against 1.2 s by plans.

**2. A rule for sets that the deck can never meet turns milliseconds into minutes.** It takes an odd rule and a very large hand, so it matters less.
- **Input:** there are only eight cards of a rank, so this game has no sets.
  ```stet
  var rules = Rules(8, [1, 2, 3, 4, 5, 6, 7, 8, 9, 10, 11, 12, 13])
  rules.wilds = [CardRule { copies: 6, penalty: 25 }]
  rules.runs = GroupRule { min_size: 4 }
  rules.sets = GroupRule { min_size: 9, max_wilds: 0 }
  rules.set_suits = :mixed
  ```
  The hand has 84 cards: the six jokers, and each `:natural(suit, rank)` for which `(suit + rank) % 4 != 3`.
- **Right answer:** a penalty of 214, about as fast as with `rules.sets = none`, where `penalty` takes 5 ms and `useful_draws` 0.8 s. NOTES.md accepts such a rule, and no group can span suits, so the README's sentence above applied.
- **What it did:** `penalty` gave 214 after **61 s** and 120 MB. I stopped `useful_draws` after four minutes. For the jokers and every card but ranks 4 and 9, I stopped `penalty` after four minutes too, where without sets it takes 3 ms.

### For the owner to decide
These are gaps that NOTES.md or README.md names. I tried each, and don't count them as bugs.
- **A large set with two jokers can still come back in pieces.** With two decks and mixed suits, 9♣ 9♦ 9♥ 9♠ and two jokers is the *run* 9♣ joker joker and the set 9♦ 9♥ 9♠. Six nines and two jokers is that run and a set of five. With one joker, four nines are one set of five. So a second joker would cost a player your bonus for a long group. Should such a run be joined to the set?
- **Pieces stay apart if the game forbids the joined group,** so 1 to 6 of a suit is two runs in mahjong. That looks right to me, but it's still an open question in NOTES.md.
- **A call has no limit on its work,** as you chose. Bug 1 shows that a hand of 22 cards can already hold its caller for 17 s.

## 2027-01-07, a second review, of commit 77add83
I found no wrong answer and no panic. I found one more kind of question that takes minutes where seconds would do. The code hasn't changed since the review above, so its two bugs are still open.

### What I tried
I looked where that review didn't, through a program that added the package with `stet add`. My model was an integer program over every allowed group, which shares nothing with the package.
- **Large hands against the model:** penalties for 1,600 hands of 23 to 100 cards, in real and invented games. For over 650 of them I also compared the discards, and the draws with `:keep_all`.
- **Large goals against the model:** 12,400 plans, for goals of up to 21 cards and hands of up to 36, often with few or no cards unseen. I compared the cards away, the wild cards missed and the cost of the spare cards, and for about 1,400 the draws and discards too. The model gave up on some 900 questions of the two kinds.
- **Times for goals:** 126,000 dealt hands, for 21 goals in 15 games like real ones, down to the last unseen card. Then I searched for slow hands of about the goal's size. No call took over 0.2 s.
- **Times for penalties:** the same games with 40 to 140 cards, dealt or built from groups, and a search for slow hands. With up to 30 cards, no call took over 1.4 s.
- **Setting up:** 1,200 games, many with long suits that all differ. The worst took 0.35 s and 94 MB.
- **Other builds:** 24,000 questions got the same answers from a release, a plain build, a development build, JavaScript, Wasm, and the release under valgrind, which hides AVX-512. So did 20,000 hands on threads that shared one game.

### Bugs
**3. With ordinary rules, `useful_draws` and `best_discards` take minutes on some dealt hands of 60 or 65 cards.** Few players hold that many, but a caller who asks about a hand and the table together could. Unlike bugs 1 and 2, it needs no odd rule or goal.
- **Input:** three decks and six jokers, with the default rules. Nothing is seen.
  ```stet
  var rules = Rules(4, [1, 2, 3, 4, 5, 6, 7, 8, 9, 10, 10, 10, 10], copies: 3)
  rules.wilds = [CardRule { copies: 6, penalty: 25 }]
  ```
  The hand has 60 cards, with two jokers:
  - ♣ A 2 3 4 4 5 6 7 9 9 K K K
  - ♦ A A 2 3 3 3 4 5 5 6 7 7 8 8 9 10 10 J J
  - ♥ A A 2 2 3 3 4 5 5 6 7 K K
  - ♠ A 2 2 3 3 4 5 6 6 8 10 Q K
- **Right answer:** 42 draws, led by 9♦ Q♦ K♦ J♠ K♠ and the joker, which each lower the penalty from 63 to 33. It should take seconds. The README's time for "60 cards from three decks" is about 5 s, and the model, solving each draw from scratch, took 1 s for them all.
- **What it did:** `useful_draws` gave that answer after **104 s**, and 127 s on a second run, where `penalty` took under a second. Of 418 dealt hands of 50 to 60 cards, half took under 0.3 s, but ten took over 20 s.
- **More wild cards make it worse.** Take three jokers in place of six, make the fives wild as four more kinds with three copies each, and let every wild card cost 0. On the 65 cards below, `useful_draws` took **696 s** and `best_discards` **99 s**. The model found the same draws in 11 s, and the same discards, 6♣ 4♦ 8♦ 9♠ for a penalty of 6, in 4 s. With wild cards that cost 25, `best_discards` took 77 s. The hand has eight of the wild fives (1, 2, 2 and 3 of the four kinds), and:
  - ♣ A 2 3 4 4 4 6 6 6 7 10 Q Q K
  - ♦ A 2 2 3 4 4 6 7 8 8 9 J J
  - ♥ A A 2 2 3 6 7 7 8 9 J J J Q K K K
  - ♠ 2 3 3 3 4 7 8 9 9 10 J Q K
- **Two decks come close.** With Rummikub's tiles, `useful_draws` took 43 s on a dealt hand of 61.

### For the owner to decide
- **The README's times for large hands are far below the worst ones.** It warns that a call has no limit, but a reader who plans by its 5 s for 60 cards could wait twenty times as long. I left it as it is, for whoever takes bug 3 to measure again.
- **A joker that costs 0 can be left over when a group has room for it.** A♣ 2♣ 3♣ and such a joker come back as a run of three and a leftover joker. The penalty is 0 either way, so no rule is broken. But in a game where jokers score nothing, a caller who tests for no leftovers would miss that the player can go out. Should a tie go to the grouping with fewer leftovers?
