# melds
This package is for card games in which players collect runs and sets, such as rummy, mahjong or a game that you invent. You describe the deck and the rules. It then finds the best way to group a hand, the best cards to discard and the draws that would help. It can also say how far a hand is from a goal, such as a set and a run. The answers are exact, and an ordinary turn takes a few microseconds, so you can simulate millions of them.

## Grouping a hand
Add the package to your project with `stet add DIR games/melds`, where DIR is this folder. Then save this program as src/main.stet, and run it with `stet run`.

```stet
import games/melds { CardRule, Cards, Game, Rules }

fn main() {
  // The deck has four suits, with a penalty for each rank from ace to king, and two jokers.
  var rules = Rules(4, [1, 2, 3, 4, 5, 6, 7, 8, 9, 10, 10, 10, 10])
  rules.wilds = [CardRule { copies: 2, penalty: 25 }]
  game = Game(rules)

  // A card is :natural(suit, rank) or :wild(kind), counted from 0. These are 4♣ 6♣ 9♦ 9♥ joker.
  hand = Cards.of([:natural(0, 3), :natural(0, 5), :natural(1, 8), :natural(2, 8), :wild(0)])

  grouping = game.best_grouping(hand)
  Console.print("{grouping.groups[0].kind} leaves {grouping.penalty}")

  if game.best_discards(hand) is some(best) { Console.print("discard {best.cards[0]}") }

  // The 5♣ is on the table, so it can't be drawn.
  draws = game.useful_draws(hand, seen: Cards.of([:natural(0, 4)]))
  Console.print("hope for {draws[0].card}")
}
```

It makes a set of the nines and the joker, discards the 6♣ and hopes for the 9♣:

```text
set(8) leaves 10
discard rank 5 of suit 0
hope for rank 8 of suit 0
```

A hand's *penalty* is what the cards outside its groups cost. Making a `Game` builds its tables, so do that once. It never changes, and threads can share it. `Cards` is a hand or a pile with no order, and has `of`, `add`, `remove`, `minus`, `count`, `size` and `list`.

| Call | What it returns |
|-|-|
| `game.penalty(hand)` | The least penalty that any grouping leaves. |
| `game.best_grouping(hand)` | The groups that reach that penalty, and the leftover cards. |
| `game.best_discards(hand)` | Every card whose discard leaves the least penalty, and that penalty. It's none for an empty hand. |
| `game.useful_draws(hand, seen, then)` | Each card that would lower the penalty this turn, best first, with its unseen copies and the new penalty. |
| `game.deck()` | All of the game's cards. |

`seen` is the cards that you know are elsewhere, so don't put the hand in it. A draw is scored after the best discard, unless you pass `then: :keep_all`. A card that only starts a pair for a later turn isn't reported. Discards and draws that tie are listed by suit and then by rank, with wild cards last.

Groups come back whole. Two groups are joined whenever their cards make one that your game allows, so A♣ to 9♣ is one run. No card is left over that one of the groups could take, even if it costs nothing.

For a longer example, `stet run demo/main.stet` invents a game and plays a hand of it.

## Describing your game
`Rules(suits, penalties, copies)` makes a deck whose suits are alike. You can then change any of these fields.

| Field | What it says |
|-|-|
| `suits[suit][rank]` | That card's `copies` and `penalty`. A card that the deck lacks has 0 copies. |
| `wilds` | The `copies` and `penalty` of each kind of wild card. To make deuces wild, list them here and give the natural ones 0 copies. |
| `runs`, `sets` | A `GroupRule`, or `none` to forbid them. It has `min_size` (3 by default), `max_size`, `min_naturals` (1 by default) and `max_wilds`. |
| `set_suits` | Whether a set's suits are all `:different` (the default), `:mixed` freely, or all the `:same`. |

## Playing toward a goal
A goal is a list of needs, each of which is `:run(size)`, `:set(size)` or `:either(size)`. A hand meets the goal when it holds a separate group for each need. The size replaces the game's `min_size` and `max_size`, so a pair is `:set(2)`, and the game's other rules still apply.

```stet
import games/melds { Cards, Game, Goal, Rules }

fn main() {
  game = Game(Rules(4, [1, 2, 3, 4, 5, 6, 7, 8, 9, 10, 10, 10, 10]))
  goal = Goal([:set(3), :run(4)])

  // The hand is 7♣ 7♦ K♠ and 5♥ 6♥ 7♥ 8♥. The 7♥ can't serve twice, so it needs the 7♠.
  hand = Cards.of(
    [:natural(0, 6), :natural(1, 6), :natural(3, 12)]
      + [:natural(2, 4), :natural(2, 5), :natural(2, 6), :natural(2, 7)]
  )

  if game.plan_toward(goal, hand) is some(plan) {
    Console.print("{plan.cards_away} away, missing {plan.groups[0].missing[0]}")
  }
}
```

```text
1 away, missing rank 6 of suit 3
```

*Cards away* is the fewest unseen cards that the hand needs to meet the goal. If no number is enough, the goal is *out of reach*. Of the plans that miss that few, you get one that misses the fewest wild cards, and then one whose spare cards cost least.

| Call | What it returns |
|-|-|
| `game.plan_toward(goal, hand, seen)` | The cards away, a group for each need in your order, the cards that each is missing, and the spare cards. It's none if the goal is out of reach. |
| `game.draws_toward(goal, hand, seen)` | Each card that would bring the hand one card closer, with its unseen copies. There are none if the goal is met or out of reach. |
| `game.discards_toward(goal, hand, seen)` | Every card whose discard leaves the fewest cards away, and that number. It's none if the hand is empty, or if every discard leaves the goal out of reach. |

A discarded card counts as seen. Its *outs* are the unseen copies of the draws that would help after it, and the discard with the most outs comes first.

## Limits
- **The deck** has 1 to 8 suits, which all list the same 1 to 21 ranks, and at most 21 kinds of wild card. A card has 0 to 7 copies, and a penalty from 0 to 65,535. `Game` fails with `BadRules` outside those limits, and making a `Card` outside them panics.
- **A group** always has a natural card. `Game` also fails if `min_naturals` is 0, or if `max_size` is below it or `min_size`.
- **A goal** has 1 to 8 needs, each of at least 2 cards, and at most 21 cards in all. Otherwise `Goal` fails with `BadGoal`.
- **The hand and `seen`** can't have more copies of a card than the deck does, and no `Cards` can have more than 7. Otherwise the call fails with `TooMany`.
- **A call has no time limit.** A hand of any size is answered exactly, so the time can grow exponentially with the hand, to seconds or even minutes. A call's memory stops growing at about 130 MB.
- **`table_size` has no cap.** `Game(rules, table_size)` sets the most entries in a suit's table, which is 65,536 by default and never changes an answer. For one suit of 21 ranks in seven copies, with seven jokers, `Game` took 0.9 s at 2^22, over 45 s at 2^24, and ran out of 8 GB at 10^9.
- **Your first optimized build** takes up to a minute longer, because the searches are compiled for several numbers of wild cards.

## What's proved and what's tested
These are proved for any rules, any `table_size` and a hand of any size, for every call that returns:
- No allowed grouping leaves a smaller penalty than the one that `penalty` or `best_grouping` returns.
- A best grouping's groups and leftovers are exactly the hand, so no card is used twice. Its penalty is what its leftovers cost, and joining two groups doesn't change those.
- Each of its groups is allowed, and a run's natural cards are in their places.
- None of its groups could take a leftover card, or all the cards of another group, and still be an allowed run or set.
- A draw, for the penalty or toward a goal, is never recommended when all its copies are in the hand or in `seen`, and its count of unseen copies is right.
- A plan's held and spare cards are exactly the hand, and its cards away is the number of cards that it's missing. No card is both missing and spare.
- A discard toward a goal is a card of the hand.
- The order of a hand never matters, because the same cards always make equal `Cards`. `of`, `add`, `remove`, `minus` and `list` all agree with `count`.
- `Game` and `Goal` fail exactly when the rules or the needs are outside the limits above. `game.deck()` is the deck in your rules, and a question fails exactly when that deck can't deal its cards.

These are checked on every call, by a panic that no test has reached:
- `Game` checks that no two entries of a table share a slot. The proof of the least penalty rests on that check.
- `best_grouping` checks that its groups reach the least penalty that the search found.
- `plan_toward` checks that each group meets its need, and that each missing card has an unseen copy. So adding a plan's missing cards meets the goal, and it never counts on a copy that's visible.

These are only tested:
- Some grouping really reaches the number that `penalty` returns.
- The discards and draws, for the penalty or toward a goal, are exactly the right ones and in the right order, with the right penalties, outs and cards away.
- No fewer cards would meet a goal than a plan misses, a goal that's called out of reach really is, and a plan is the best of those that tie.
- Groups, their spare wild cards and `Cards.list` come in the right order, only whole groups are joined, and a failure names the right card or limit.
- The calls end, and don't panic.
- When no group can span suits, the work of finding a penalty adds up suit by suit and doesn't multiply, and likewise for ranks. No search spends time on a kind of group that the deck can't make.

The tests compare the answers with slow, plain models, in real and invented games. They do that for hands of up to 14 cards for penalties, 18 for joining, and 10 for goals of up to three needs, and for hands of mahjong and contract rummy that are nearly finished. Larger hands and goals are checked against answers that are known in advance, or that come by another route. The two scripts in slow/ test the optimized build.

## Speed
These times are from one core of a shared Xeon, whose speed varies by up to two times. Making a game of two decks with jokers takes about 10 ms and under 2 MB. load/main.stet plays 200,000 turns of each of four games in 1.4 s.

The usual times below are means from bench/main.stet. A turn is `useful_draws`, a draw and `best_discards`. If a deck's mean penalty is over 12, its tables are up to four times as large, and a turn takes two to three times as long.

| Game | `penalty` | `best_grouping` | A turn |
|-|-:|-:|-:|
| Gin, 10 cards | 0.1 µs | 1 µs | 1 µs |
| Rummikub (two decks and 2 jokers), 14 cards | 0.15 µs | 2 µs | 3 µs |
| Three to king (five suits and 6 jokers), 13 cards | 0.4 µs | 4 µs | 3 µs |
| Sets only (12 wild cards), 15 cards | 0.3 µs | 3 µs | 6 µs |
| Largest deck (8 suits, 21 ranks, 7 copies and 42 wild cards), 14 cards | 0.5 µs | 3 µs | 15 µs |

Very large hands take far longer. For each row below, bench/dealt.stet dealt 300 hands from three decks, with the default rules. Each cell has the median and then the worst time.

| Hand | `penalty` | `best_grouping` | `best_discards` | `useful_draws` |
|-|-:|-:|-:|-:|
| 60 cards, with 6 jokers in the deck | 2 ms, 0.1 s | 4 ms, 0.1 s | 18 ms, 1 s | 0.09 s, 3.4 s |
| 65 cards of the same | 4 ms, 0.1 s | 8 ms, 0.6 s | 30 ms, 1.6 s | 0.16 s, 8 s |
| 60 cards, with no fives and 15 wild cards that cost 0 | 8 ms, 0.3 s | 15 ms, 0.6 s | 90 ms, 3.7 s | 0.27 s, 10 s |
| 65 cards of the same | 15 ms, 0.8 s | 33 ms, 0.9 s | 180 ms, 8.4 s | 0.39 s, 17 s |

In the five games of the first table, the slowest call on 20 random hands took 0.1 s at 40 cards and 2 s at 80. Rare hands and other rules can be slower. For example, `useful_draws` takes about 4 s on 30 cards of one rank that have to make mixed sets of seven.

The usual times for goals are means from bench/goals.stet. Contract rummy's goal is a set of 3 and two runs of 4, and mahjong's is four groups and a pair.

| Game | `plan_toward` | `draws_toward` | `discards_toward` |
|-|-:|-:|-:|
| Contract rummy, 12 cards | 45 µs | 45 µs | 190 µs |
| Contract rummy, 13 cards | 45 µs | 45 µs | 210 µs |
| Mahjong, 13 tiles | 70 µs | 75 µs | 290 µs |
| Mahjong, 14 tiles | 80 µs | 80 µs | 330 µs |

For goals with five to seven pairs and hands of up to 31 cards, `discards_toward` took 0.2 ms at the median and 0.9 s at worst. With other goals and hands of up to 120 cards, nearly all calls took under a second. But `plan_toward` has taken over two minutes for eight needs of seven sorts with 339 cards.

## How it works
A hand is packed into nine words of three-bit counts. Each suit has a table of the best runs in every small holding, so a question only has to try the hand's combinations of sets, 32 at a time, and look up the rest. A hand that's too much for the tables is first taken apart by a slower search. That search may get bounds from small linear programs, whose results are checked in whole numbers, so rounding can only cost time. Goals have a search of their own, which uses no tables.

The claims behind the proved list are in game.stet, cards.stet, goals/goal.stet and proved.stet, and on `join_pieces` in groups/joining.stet. terms.stet defines their words. AGENTS.md has a map of the code, and NOTES.md has the finer rules, such as where a spare wild card goes.
