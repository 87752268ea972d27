# equilibria
A Stet package that finds the stable mixed strategies (Nash equilibria) of two players who choose at the same time, in exact fractions. It removes the choices that are always worse, searches the sets of choices that could be in use, and says whether the list it found is complete. A game that's too large for that can be solved as far as a limit allows. The package also measures how much a mixture of your own could be exploited, and rounds a mixture to a whole number of turns.

Add it to your project with `stet add PATH/TO/THIS/FOLDER games/equilibria`, and then:

```stet
import games/equilibria { Fraction, Game, Mixture, assess, solve }

fn main() {
  // Each cell is what the row player and the column player receive. More is better.
  game = Game.of_ints(
    ["Opera", "Football"],
    ["Opera", "Football"],
    [[(3, 2), (0, 0)], [(0, 0), (2, 3)]],
  )

  equilibria = solve(game).equilibria
  for found in equilibria.listed() {
    Console.print("{found.row} {found.column} pays {found.row_payoff} and {found.column_payoff}")
  }

  if equilibria is :incomplete(_) { Console.print("Ties allow infinitely many more.") }

  proposal = Mixture([Fraction(1, 4), Fraction(3, 4)])
  row = assess(game, Mixture.even(2), proposal).row
  Console.print("Switching to {game.rows[row.best_reply]} gains {row.gain}")
}
```
```text
[1, 0] [1, 0] pays 3 and 2
[0, 1] [0, 1] pays 2 and 3
[3/5, 2/5] [2/5, 3/5] pays 6/5 and 6/5
Switching to Football gains 3/8
```
demo/main.stet is a longer example, with a removed choice and a tie. Run it with `stet run demo/main.stet`.

| Call | What it does |
|-|-|
| `Game(rows, columns, cells)` | Makes a game whose payoffs are Fractions. `Game.of_ints` takes whole numbers. |
| `solve(game)` | Returns the `equilibria` with their payoffs, and the choices that were `removed`, each with the one that outclassed it. |
| `solve_within(game, limit)` | Finds at least one equilibrium, and searches for the rest for at most `limit` steps. It returns an `Attempt`, which has `outcome()`, `steps()`, `is_finished()` and `resume(limit)`. |
| `assess(game, row, column)` | Takes a mixture for each player, and returns each one's `payoff`, `best_reply` and `gain` from switching to it. Its `exploitability()` is the sum of the gains, which is 0 just at an equilibrium. |
| `exposure_of(game, player, mixture)` | Takes one player's mixture, and returns the opponent's most harmful reply, what the mixture earns against it, and the most that any mixture guarantees. Its `exploitability()` is the gap between those two. |
| `round_to_turns(mixture, turns)` | Shares out a whole number of turns, such as 30 or 100. It returns each choice's turns as `counts`, and the `mixture` that they make. |
| `Mixture(probabilities)` | Makes a mixture, or fails unless the probabilities are nonnegative and add up to 1. There are also `Mixture.even(size)` and `Mixture.only(choice, size)`. Read one with `probability(choice)`, `probabilities()` or `choices_in_use()`. |
| `game.describe(player, mixture)` | Gives a mixture by name, as in "Opera 3/5, Football 2/5". |
| `Fraction(2, 3)`, `Fraction.parse("0.25")` | Makes a fraction of any size, which has `add`, `sub`, `mul`, `div`, `compare` and `to_float`. |

A player is `:row` or `:column`. A choice is its position in that player's list, from 0, and removing choices doesn't renumber the others.

## Rounding
Exact fractions are hard to act on. `round_to_turns` makes a rota or a table of percentages, and the rounded mixture can be measured like any other.

```stet
import games/equilibria { Game, exposure_of, round_to_turns, solve }

fn main() {
  // A penalty kick. The kicker gets the chance of a goal, in percent, and the keeper loses it.
  game = Game.of_ints(
    ["Kick left", "Kick right"],
    ["Dive left", "Dive right"],
    [[(58, -58), (95, -95)], [(93, -93), (70, -70)]],
  )

  exact = solve(game).equilibria.listed()[0].row
  Console.print(game.describe(:row, exact))

  rounded = round_to_turns(exact, 100)
  for choice, count in rounded.counts { Console.print("{game.rows[choice]} {count}%") }

  exposure = exposure_of(game, :row, rounded.mixture)
  Console.print("That earns {exposure.worst_payoff} at worst")
  Console.print("It's {exposure.exploitability()} less than the safe {exposure.safe_payoff}")
}
```
```text
Kick left 23/60, Kick right 37/60
Kick left 38%
Kick right 62%
That earns 159/2 at worst
It's 1/12 less than the safe 955/12
```
A choice's exact share is its probability times the turns, and its count is that share rounded to the nearest whole number, with a half going up. The counts are in the choices' order, zeros included. Fewer than 1 turn fails with `TooFewTurns`, and the largest Int is about as quick as 100.

**The counts always add up to the turns.** If the nearest whole numbers wouldn't, the shares that were closest to rounding the other way do so (the largest remainder method). Among equally close shares, the earlier choice gets the turn. So three thirds of 100 are 34, 33 and 33, and two halves of 1 are 1 and 0. With this method, a choice can have fewer turns out of 31 than out of 30.

## Ties
The equilibria come as `:complete(list)` if the game has no others. Ties in the table can give a game infinitely many, and then they come as `:incomplete(list)`. That list has all the extreme ones, and each of the rest is a blend of some of them. If two listed equilibria have the same mixture for one player, any blend of the two is an equilibrium.

## Large games
`solve_within` gives one equilibrium now, and more as you can afford them.

```stet
import games/equilibria { Attempt, Game, solve_within }

fn main() {
  // Colonel Blotto: each side splits 6 troops over three fields, which makes a 28 by 28 table.
  var splits = List<[Int; 3]>()
  for a in 0..=6 {
    for b in 0..=6 - a { splits.push([a, b, 6 - a - b]) }
  }

  names = splits.map(split => "{split}")
  cells = splits.map(ours => splits.map(theirs => {
    lead = [0, 1, 2].sum(field => (ours[field] - theirs[field]).sign())
    (lead, -lead)
  }))

  var attempt = solve_within(Game.of_ints(names, names, cells), 0)
  report(attempt)
  for more in [10_000, 90_000] {
    attempt.resume(more)
    report(attempt)
  }
}

fn report(attempt: Attempt) {
  Console.print(match attempt.outcome() {
    :finished(solution) => "Finished with {solution.equilibria.listed().size}"
    :stopped(findings) => {
      more = if findings.is_known_infinite { ", of infinitely many" } else { "" }
      "Stopped after {attempt.steps()} steps with {findings.so_far.size}{more}"
    }
  })
}
```
```text
Stopped after 0 steps with 1
Stopped after 10000 steps with 17, of infinitely many
Stopped after 100000 steps with 35, of infinitely many
```
The `outcome()` is one of two cases, and its `listed()` gives the equilibria of either.
- `:finished(solution)` holds just what `solve` returns. A game in which removal leaves one choice each is finished with no steps.
- `:stopped(findings)` means that the whole limit was used, and says nothing about whether the list is complete. It has the equilibria found `so_far`, in the usual order, and the choices that were `removed`. `is_known_infinite` is true just if two of the list share one player's mixture.

`resume` goes on from where the search stopped, so 300 steps and then 700 give just what 1,000 give. It changes nothing once the search has finished. A negative limit fails with `NegativeLimit`. `outcome()` copies and sorts the list each time, so in a loop of short resumes, ask `is_finished()`.

**A step** is one small move of the search, which walks between the *corners* where a mixture leaves the opponent tied among best replies. It looks at one corner, tries one edge to a neighbor, or goes back. That's at most a few passes over the table, and usually far less, and it finds at most one equilibrium. Steps are counted and not timed, so a game and a limit always give the same answer.

At 50 by 50 with whole payoffs below 100, a step averaged 1 to 5 µs in random games, and 300 µs in the slowest that we tried. So a million steps usually take a second or two. Steps get somewhat dearer as the mixtures use more choices, and with longer numbers: with win rates they took 100 µs. Expect to need many. A random 12 by 12 game finished in 76,000 steps and an 18 by 18 in 16 million, and a 25 by 25 went from 3 equilibria to 41 in 10 million.

**The limit doesn't cover the start,** which removes choices and lists every pure equilibrium, or one mixed equilibrium if there's none. At 50 by 50 with whole payoffs below 100, that usually took under half a second.

If the two payoffs add up to the same total in every cell, the mixed one is the players' safest mixtures. Finding it takes about as long as removing choices and measuring both players' exposure. Rock, paper, scissors with 101 gestures took 0.02 s, a silent duel with 101 times to fire 0.3 s, and a random 100 by 100 game half a second.

These can still make the start slow:
- No pure equilibrium, and totals that differ. The mixed one is found by following a path (Lemke and Howson), which can be exponentially long. A long path is raced against one through the choices shuffled, so 101 gestures that pay 3, 1 and 0 took a second. But both can be long. Random games whose interests are partly opposed took up to 0.6 s at 50 by 50, and 8 to 26 s at 100 by 100, and may take far longer. An all-pay auction with 101 bids took 9 s. A silent duel with 71 times took a minute when one player's payoffs were doubled, so give both players' payoffs in the same unit if that makes the totals equal.
- A large mixture or long numbers, from huge payoffs or many different denominators, even if the totals are the same. A random zero-sum game of 200 by 200 took 14 s, win rates at 50 by 50 took 5 s, and a zero-sum game that pays 1/(1 + (i - j)²) took 24 s at 70 by 70.
- Very many pure equilibria, whatever the totals. If every payoff is the same, 50 by 50 took 0.1 s, but 300 by 300 took half a minute and 7 GB.
- A very wide table, or a long chain of removals in a very large one, as below.

## Size
`solve` has no limit, but its time grows exponentially with the choices that are left after removal, mostly those of the player who has fewer. With random payoffs below 100, a 12 by 12 game took 0.04 s, 15 by 15 took half a second, and 18 by 18 or 19 by 19 took 20 to 40 s. Payoffs up to a million took five times as long at 15 by 15. An 8 by 300 game took 2 s. The list itself can be long too: an n by n game may have 2^n - 1 equilibria, or more. Ties make it longer, and an 8 by 50 game with payoffs of 0 and 1 had 49,000. A choice that is worse except for a tie, or that only a mixture beats, isn't removed, so auctions and price wars are usually searched in full.

**A choice to walk away can fill the memory.** Giving each player one, which pays both 0 whatever the other does, took a random 7 by 39 game from 25 equilibria to 2.4 million, and `solve` from 0.02 s to over a minute and 19 GB. Use `solve_within` for such a game: a million steps listed about 22,000, in under 200 MB.

**A very wide table takes little memory, but its time grows with the square of its width,** or faster. When one player has few choices, memory grows about in proportion to the other's, apart from what a long list, many ties or many denominators need. In a forecasting game, one player picks 0 or n, and the other guesses a whole number from 0 to n and pays the square of the error.

| n | The start | The start, with the guesses shuffled | `solve` | `solve`'s memory |
|-|-|-|-|-|
| 10,000 | 0.6 s | 2 s | 15 s | 19 MB |
| 20,000 | 3 s | 8 s | 68 s | 38 MB |

With totals that differ a little, the start took 6 s and 24 s.

The rest isn't exponential in practice:
- Removing choices takes about cubic time. A 1,000 by 1,000 game that loses one choice at a time took 5 s.
- **`exposure_of` has no limit, and can take minutes.** With payoffs below 100, it took a second at 100 by 100, and half a minute at 200 by 200. Where the row player gets 1/(1 + (i - j)²), it took 20 s at 70 by 70, and 220 s at 101 by 101.
- Payoffs with many different denominators make the numbers longer. With win rates out of up to 5,000 matches, solving took about a second at 14 by 14, and `exposure_of` took 2 s at 40 by 40. A `Game` stores each player's payoffs over one denominator, so tens of thousands of different ones are costly: a 300 by 300 table of i²/(1 + i² + j²) took 1.8 GB, and a 2 by 10,000 table with a row of 1/j took 200 MB.

## What's proved
These hold for every call that returns, given the claims of Stet's `big` package. It's only tested that a call does return, and doesn't panic or run forever. Nothing is proved about how long it takes.
- Every mixture's probabilities are nonnegative, and add up to exactly one.
- Adding, subtracting, multiplying, dividing and comparing fractions is exact. Two fractions are `==` just if they have the same value, and two mixtures just if they have the same probabilities.
- `Game(…)` and `Game.of_ints` keep the names and payoffs that they're given exactly. They refuse a game just if a player has no choices or repeats a name, or the table has the wrong shape.
- `Mixture(…)` keeps its probabilities exactly, and refuses them just if one is negative or they don't add up to one. `Mixture.only` always makes its one choice, and `Mixture.even` makes each equally often.
- The payoffs that come with an equilibrium are exact.
- A removed choice paid strictly less than the one in `outclassed_by`, against every choice that the opponent had left at the time. No choice that's left is outclassed by another.
- No equilibrium of the game, listed or not, uses a choice that was removed.
- `assess` gives exact payoffs and gains, and the first of the best replies. Its `is_equilibrium()` is true just if neither player gains by switching to any single choice.
- `exposure_of` gives the first of the most harmful replies, and the exact payoff against it.
- A finished list is called incomplete, and a stopped one is known to have infinitely many, just if two of its equilibria have the same probabilities for one player.
- An attempt's outcome is `:finished` just if its search has ended, and then it's the same as `solve`'s answer, in the same order.
- Whatever the limit, an attempt lists at least one equilibrium, and every pure one. Resuming never loses one that was listed. Once it has finished, both rules rest on the last check below. `solve` doesn't make that check, so it's only tested that `solve` lists every pure one.
- `solve_within` and `resume` refuse a limit just if it's negative. They never count more steps than the limit, and count fewer only if the search has finished. A refusal changes nothing, and nor does resuming a finished attempt.
- `round_to_turns` refuses just if there's less than 1 turn. Its counts add up to the turns, and each rounded probability is its count over the turns. Each count is less than one turn from its exact share, so a choice that's never made gets none.
- The counts are the nearest whole numbers, with a half going up, whenever those add up to the turns. Even when they don't, moving a turn from one choice to another wouldn't bring the two closer to their shares. If two choices deserve a turn equally, the earlier one gets it.
- Rounding a rounded mixture to the same number of turns changes nothing.

### Checked on every call
The search and the simplex method aren't proved, so their answers are checked, and a call would panic rather than return one that fails. That goes for a stopped search too. The first three checks are proved to mean what they say here.
- Neither player gains by switching from a returned equilibrium to any single choice, even a removed one.
- The list isn't empty, and no equilibrium is in it twice.
- Some mixture guarantees the `safe_payoff`, and none guarantees more. So it's never below the `worst_payoff`.
- A complete list has an odd number of equilibria, unless one of them leaves a best reply unused. A known theorem says that it must, so this can catch a list that lacks one, but not a list that lacks two. The check itself is only tested.
- A finished attempt still has each equilibrium that it listed at the start. This check is only for `solve_within`, and not for `solve`.

### Only tested
**That a complete list lacks nothing is only tested,** and so is that an incomplete one has all the extreme equilibria. Both rest on the search finding every extreme one. Calling a list complete also rests on the theorem that a game has others just if two of those share a mixture. The tests compare the list with:
- a plain solver's, on every small game of a few shapes, and on random games of up to 6 by 6 that are full of ties, some with unlike denominators
- the plain solver's answers for four small games, joined into one with 12 or 13 choices a side and thousands of equilibria
- the known answers of larger games, where an equilibrium uses up to 21 choices or a player has 300

These are only tested too:
- A stopped list is part of the finished one, in the same order, and is the same however its limit was split up. Small random games are checked after every step.
- A limit of 0 lists no more than the start, and finishes only if removal leaves one choice each.
- The start and a step are quick, and resuming repeats no work, in four 50 by 50 games (test/costs.sh).
- With equal totals, the start takes at most twice the work of removing choices and measuring both exposures, in seven kinds of table. With drawn payoffs, gestures in their usual orders take at most ten times the work of shuffled ones (test/costs.sh).
- Memory grows in proportion to the longer side, in forecasting games with two or three outcomes (test/costs.sh), and stays under 50 MB at 2 by 3,001 (test/wide_tables.stet).
- `exposure_of` finds a safe payoff that passes its check, in games of up to 40 by 40.
- The order of the equilibria and of the removals, and which reason a refusal gives.
- `describe`, `to_float`, `Fraction.parse` and printing.
- How the work grows with a chain of removals, with unlike denominators, and with the turns and choices in a rounding (test/costs.sh).
