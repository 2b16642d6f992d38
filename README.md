# melds
A package that splits a hand into runs and sets, for card games that you invent. You define the suits, ranks, duplicate cards, wild cards and penalties. It finds the best grouping, the best discards and the draws that would help. It also says how many cards a hand is from a goal, such as a set and a run.

Add it with `stet add DIR games/melds`, where DIR is this folder.

```stet
import games/melds { CardRule, Cards, Game, Rules }

fn main() {
  // Four suits of 13 ranks, with a penalty for each rank, and two jokers.
  var rules = Rules(4, [1, 2, 3, 4, 5, 6, 7, 8, 9, 10, 10, 10, 10])
  rules.wilds = [CardRule { copies: 2, penalty: 25 }]
  game = Game(rules)  // This builds the tables, so do it once.

  // A card is :natural(suit, rank) or :wild(kind), all counted from 0.
  hand = Cards.of([:natural(0, 3), :natural(0, 5), :wild(0), :natural(1, 8), :natural(2, 8)])

  grouping = game.best_grouping(hand)
  Console.print("{grouping.groups[0].kind} leaves {grouping.penalty}")  // set(8) leaves 10

  if game.best_discards(hand) is some(best) {
    Console.print("discard {best.cards[0]}")  // discard rank 5 of suit 0
  }

  draws = game.useful_draws(hand, seen: Cards.of([:natural(0, 4)]))
  Console.print("hope for {draws[0].card}")  // hope for rank 8 of suit 0
}
```

demo/main.stet invents a game and plays a hand of it. Build it with `stet build demo/main.stet -o tmp/demo`.

## Calls
| Call | What it returns |
|-|-|
| `Game(rules)` | A game, which never changes and which threads can share. It fails with `BadRules`. |
| `game.penalty(hand)` | The least that the hand's leftover cards can cost. |
| `game.best_grouping(hand)` | The groups that reach that penalty, joined where they can be, and the leftover cards. |
| `game.best_discards(hand)` | Every card whose discard leaves the least penalty, and that penalty. It's none for an empty hand. |
| `game.useful_draws(hand, seen, then)` | Each card that would lower the penalty, best first, with its unseen copies and the new penalty. |
| `Goal(needs)` | A goal, for any game. It fails with `BadGoal`. |
| `game.plan_toward(goal, hand, seen)` | The cards away, a group for each need with its missing cards, and the spare cards. It's none if the goal is out of reach. |
| `game.draws_toward(goal, hand, seen)` | Each card that would bring the hand one card closer, with its unseen copies. |
| `game.discards_toward(goal, hand, seen)` | Every card whose discard leaves the fewest cards away, with its outs, and that number. It's none if the hand is empty, or every discard leaves the goal out of reach. |
| `game.deck()` | All of the game's cards. |

`seen` is the cards that you know are elsewhere, so don't put the hand in it. A useful draw is scored after the best discard, or with `then: :keep_all` as it stands. A call fails with `TooMany` if the hand and `seen` have more copies of a card than the deck does.

The best grouping's groups are joined, so A♣ to 9♣ is one run, and six nines are one set if your game allows mixed suits. Any two groups are joined when their cards make one run or set that your game allows, and a wild card from either may move to fill a gap. Their own kinds don't matter, so 9♣ with two jokers can join a run of clubs or a set of nines. That goes on until no two can be joined, and a joined group is listed where its first piece was. Pieces stay apart if your `max_size`, `max_wilds` or `set_suits` forbids the group that they'd make. Joining never changes the penalty or the leftovers, and a plan toward a goal still has one group for each need.

No card is left over that one of the groups could take, even if it costs nothing. So A♣ 2♣ 3♣ and a joker that costs 0 are a run of four. But that isn't always the fewest leftovers of all the groupings that tie. Cards that cost nothing can still be left over if they'd only fit two at a time, or in other groups than those you're shown.

`Cards` is a hand or a pile with no order. It has `of`, `add`, `remove`, `minus`, `count`, `size` and `list`.

## Rules
`Rules(suits, penalties, copies)` makes a deck whose suits are alike. Then change what you like.

| Field | What it says |
|-|-|
| `suits[suit][rank]` | That card's `copies` and `penalty`. A card that the deck lacks has 0 copies. |
| `wilds` | The `copies` and `penalty` of each kind of wild card. To make deuces wild, list them here and give the natural ones 0 copies. |
| `runs`, `sets` | A `GroupRule`, or `none` to forbid them. It has `min_size` (3), `max_size`, `min_naturals` (1) and `max_wilds`. |
| `set_suits` | Whether a set's suits are all `:different` (the default), `:mixed` freely, or all the `:same`. |

A hand is packed into nine words of three-bit counts. So a deck has at most 8 suits, 21 ranks, 21 kinds of wild card and 7 copies of a card. A penalty is from 0 to 65,535. There's at least one suit and one rank, and every suit lists the same number of ranks. `min_naturals` is at least 1, and `max_size` isn't below it or `min_size`. Rules outside those limits fail, and making a `Card` outside them panics.

## Goals
A goal is a list of needs. Each is `:run(size)`, `:set(size)` or `:either(size)`, and a hand meets the goal when it holds a separate group for each. The size replaces the game's `min_size` and `max_size`, so a pair is `:set(2)`, and the game's other rules still apply. A goal has 1 to 8 needs, each of at least 2 cards, and at most 21 cards in all.

```stet
import games/melds { Cards, Game, Goal, Rules }

fn main() {
  game = Game(Rules(4, [1, 2, 3, 4, 5, 6, 7, 8, 9, 10, 10, 10, 10]))
  goal = Goal([:set(3), :run(4)])

  // 7♣ 7♦, 5♥ 6♥ 7♥ 8♥ and K♠. The 7♥ can't serve twice.
  hand = Cards.of(
    [:natural(0, 6), :natural(1, 6), :natural(3, 12)]
      + [:natural(2, 4), :natural(2, 5), :natural(2, 6), :natural(2, 7)]
  )

  if game.plan_toward(goal, hand) is some(plan) {
    Console.print("{plan.cards_away} away")  // 1 away
    Console.print("missing {plan.groups[0].missing[0]}")  // missing rank 6 of suit 3
  }

  draws = game.draws_toward(goal, hand, seen: Cards.of([:natural(3, 6)]))
  Console.print("{draws.size} draws without the 7♠")  // 5 draws without the 7♠

  if game.discards_toward(goal, hand) is some(best) {
    Console.print("discard {best.cards[0].card}")  // discard rank 12 of suit 3
  }
}
```

*Cards away* is the fewest unseen cards, natural or wild, that the hand needs to meet the goal. If no number is enough, the goal is out of reach. Of the plans that miss that few, you get one that misses the fewest wild cards, and then one whose spare cards cost least. Its groups are in the order of your needs.

Draws are by suit and then by rank, with wild cards last, and there are none if the goal is met or out of reach. A discard counts as seen, and its *outs* are the unseen copies of the draws after it. The most outs come first.

## Speed
Each suit has a table of the best runs in every small holding, for up to seven wild cards, with and without a discard. The smallest holdings also have their best discards and the result of every draw. A question tries the hand's combinations of sets, 32 at a time in vectors, and looks up the rest. A hand with more wild cards than that, a very long suit or thousands of combinations is first taken apart by a slower search. If that runs long, it solves small linear programs to rule out groupings that can't be best.

`Game(rules, table_size)` sets the most entries in a suit's table, which by default is 65,536. Two decks with jokers then take under 2 MB and about 10 ms to set up. Suits that are alike share a table. If the deck's mean penalty is over 12, the tables hold 32-bit costs in place of bytes, so they're up to four times as large, and a turn takes two to three times as long.

load/main.stet is the simulation that the package is tuned on. It plays 200,000 turns of each of four games in 1.4 s and 2.4 MB. The times here are from one core of a shared Xeon, whose speed varies by up to two times.

These are means from a million turns of each game in bench/main.stet. A turn is `useful_draws`, a draw and `best_discards`. The first two columns are for freshly dealt hands.

| Game | `penalty` | `best_grouping` | A turn |
|-|-:|-:|-:|
| Gin, 10 cards | 0.1 µs | 1 µs | 1 µs |
| Two decks with 2 jokers, 14 cards | 0.15 µs | 2 µs | 3 µs |
| Five suits with 6 jokers, 13 cards | 0.4 µs | 4 µs | 3 µs |
| Sets only with 12 wild cards, 15 cards | 0.3 µs | 3 µs | 6 µs |
| 8 suits, 21 ranks, 7 copies and 42 wild cards, 14 cards | 0.5 µs | 3 µs | 15 µs |

Answers are always exact, so the time can grow exponentially with the hand. These are from bench/dealt.stet, which dealt 300 hands for each row from three decks, with the default rules. Each is the median, and then the worst that was seen.

| Hand | `penalty` | `best_grouping` | `best_discards` | `useful_draws` |
|-|-:|-:|-:|-:|
| 60 cards, with 6 jokers in the deck | 2 ms, 0.1 s | 4 ms, 0.1 s | 18 ms, 1 s | 0.09 s, 3.4 s |
| 65 cards of the same | 4 ms, 0.1 s | 8 ms, 0.6 s | 30 ms, 1.6 s | 0.16 s, 8 s |
| 60 cards, with no fives and 15 wild cards that cost 0 | 8 ms, 0.3 s | 15 ms, 0.6 s | 90 ms, 3.7 s | 0.27 s, 10 s |
| 65 cards of the same | 15 ms, 0.8 s | 33 ms, 0.9 s | 180 ms, 8.4 s | 0.39 s, 17 s |

In each row, 19 calls in 20 took under 5 s. Of 20 random hands in each of the five games above, the slowest call took 0.1 s at 40 cards and 2 s at 80. Rare hands, larger ones and other rules can be slower than any of these. For example, `useful_draws` takes about 4 s on 30 cards of one rank that have to make mixed sets of seven. A call has no time limit, and its memory stops growing at about 130 MB.

Goals use no tables. These are means for 10,000 dealt hands of each game in bench/goals.stet. Contract rummy has two decks and four jokers, and its goal is a set of 3 and two runs of 4. Mahjong's is four groups and a pair.

| Game | `plan_toward` | `draws_toward` | `discards_toward` | Draws and discards |
|-|-:|-:|-:|-:|
| Contract rummy, 12 cards | 45 µs | 45 µs | 190 µs | 0.23 ms |
| Contract rummy, 13 cards | 45 µs | 45 µs | 210 µs | 0.26 ms |
| Mahjong, 13 tiles | 70 µs | 75 µs | 290 µs | 0.36 ms |
| Mahjong, 14 tiles | 80 µs | 80 µs | 330 µs | 0.41 ms |

These answers are exact too, with no limit on work. For 85,000 dealt hands of up to 31 cards with a joker, and goals of five to seven pairs and one or two more groups, `discards_toward` took 0.2 ms at the median and 0.9 s at worst. With other goals and hands of up to 120 cards, most calls took a few milliseconds and nearly all under a second. But `plan_toward` has taken over two minutes for eight needs of seven sorts with 339 cards.

The searches for the penalty are compiled several times over, for different numbers of wild cards. That adds up to a minute to a program's first optimized build.

## What's proved and what's tested
The claims are in game.stet, cards.stet, goals/goal.stet and proved.stet. terms.stet says what an allowed group, a joined group, a group with one more card, a group that meets a need and a grouping's cost are, from the `Rules` that you wrote. Those are all that you need to read, since the proofs/ folders only give the reasons, and `Cards.count` is taken as the definition of what a hand holds. Each claim is about the calls that return.

Proved, for any rules, any `table_size` and a hand of any size:
- No allowed grouping leaves a smaller penalty than the one that `penalty` or `best_grouping` returns.
- Every group from `best_grouping` is allowed, and a run's natural cards are in their places.
- No card is used in two groups, and the groups and leftovers are exactly the hand.
- No two groups from `best_grouping` have cards that would make one allowed group, whether each is a run or a set.
- No group from `best_grouping` could take one of its leftover cards and still be allowed, as either a run or a set.
- Joining leaves the groups with exactly the same cards between them, so it changes neither the leftovers nor the penalty. That claim is on `join_pieces`, in groups/joining.stet.
- A grouping's penalty is what its leftovers cost.
- A draw, for the penalty or toward a goal, is never recommended when all the copies in your rules are in the hand or in `seen`, and its count of unseen copies is right.
- The order of a hand never matters. The same cards make equal `Cards`, however `of`, `add`, `remove` and `minus` got there, and that's all that a question is given.
- `Cards.of`, `add`, `remove` and `minus` keep exact counts, and one card's count never spills into another's. `list` has exactly those copies.
- `Game` fails exactly when the rules are outside the limits above.
- `game.deck()` is the deck in your rules, and a question fails exactly when that deck can't deal its cards.
- `Goal` fails exactly when the needs are outside the limits above.
- A plan's held and spare cards are exactly the hand, and its cards away is the number of cards that it's missing. No card is both missing and spare.
- A discard toward a goal is a card of the hand.

The linear programs are solved in floating point, which isn't proved. But each result is checked in whole numbers before it's used, and is ignored if it fails. That check is proved to be enough for the least penalty, so rounding can only cost time.

Checked at run time, by a panic that no test has reached:
- `Game` checks that no two entries of a table share a slot. The proof of the least penalty rests on that check.
- `best_grouping` checks on every call that its groups reach the penalty that the search found. No grouping can beat that penalty, so one that's returned is a best one.
- `plan_toward` checks on every call that each group meets its need under your rules, and that each missing card has an unseen copy. Those checks are proved to be enough, so adding a plan's missing cards meets the goal, and it never counts on a copy that's visible.

Only tested:
- Some grouping really reaches the number that `penalty` returns. Unlike `best_grouping`, it doesn't check that.
- A joined group is made of whole pieces and leftover cards, is listed where its first piece was, and has its spare wild cards where any other group would.
- `best_discards` and `useful_draws` give exactly the best discards and the useful draws, with the right penalties and in the right order.
- No fewer cards would meet a goal than a plan misses, a goal that's called out of reach really is, and a plan is the best of those that tie. The search for a goal isn't proved.
- The draws and discards toward a goal are exactly the right ones, with the right outs and cards away, and in the right order.
- The order of `Cards.list`, and which card, rule or limit a failure names.
- The calls end, and don't panic.
- When no group can span suits, the work of finding a penalty adds up suit by suit, and doesn't multiply. Likewise rank by rank, when none can span ranks. That doesn't hold for goals.
- A kind of group that the deck can never make takes the same search for a penalty as one that's forbidden, and a goal's search doesn't try it either.

The tests compare every answer about penalties with a model that tries each group (tests/models/penalty_model.tests), for hands of up to 14 cards, or 15 with a draw. They play four real games, and invent others that are near each limit of the tables. The model is itself compared with trying every subset of a small hand (tests/models/plain.tests). Some larger hands are checked for getting the same answer by different routes.

Joining has a model that tries every order of joins, and of adding leftover cards (tests/models/join_model.tests). For hands of up to 18 cards, the groups have to be one of the lists that it makes from the search's pieces.

Goals have a model of their own, which tries every group for each need (tests/models/goal_model.tests). It's compared with all three answers in invented games, for up to three needs and ten cards, and on hands of mahjong and contract rummy that are at most two cards away. For dealt hands, the draws and discards are compared with trying each card through the plan. Goals of up to eight needs are tried where the answer is known in advance.

Two slow scripts try the optimized build, which is the one that has vector instructions. slow/optimized.sh runs the comparisons with the model, and slow/load.sh compares the whole simulation with checksums from before the package was tuned, whose groups were joined by the model of joining.
