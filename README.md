# equilibria
When two players choose at the same time, the best policy may be to choose at random. This Stet package takes a table of what each player receives for every pairing of their choices, and finds the *equilibria* (Nash equilibria). Each is a pair of *mixtures*, which give a probability to every choice, such that neither player gains by switching. All the answers are exact fractions.

It can also measure how much a mixture of your own could be exploited, and round a mixture to a whole number of turns.

## Solving a game
Add the package to your project with `stet add PATH/TO/THIS/FOLDER games/equilibria`. In this game, two people want to go out together, but prefer different places.

```stet
import games/equilibria { Game, solve }

fn main() {
  // Each cell is what the row player and the column player receive. More is better.
  game = Game.of_ints(
    ["Opera", "Football"],
    ["Opera", "Football"],
    [[(3, 2), (0, 0)], [(0, 0), (2, 3)]],
  )

  equilibria = solve(game).equilibria
  for found in equilibria.listed() {
    mixtures = "{game.describe(:row, found.row)} against {game.describe(:column, found.column)}"
    Console.print("{mixtures} pays {found.row_payoff} and {found.column_payoff}.")
  }

  Console.print(match equilibria {
    :complete(_) => "There are no others."
    :incomplete(_) => "Ties allow infinitely many more."
  })
}
```
```text
Opera 1 against Opera 1 pays 3 and 2.
Football 1 against Football 1 pays 2 and 3.
Opera 3/5, Football 2/5 against Opera 2/5, Football 3/5 pays 6/5 and 6/5.
There are no others.
```
The first two equilibria are *pure*, since each player makes a single choice, and the third is *mixed*. For a longer example, run `stet run demo/main.stet`.

`solve` first removes each choice that's *outclassed*, which means that another pays strictly more against everything that the opponent has left. A choice that is worse except for a tie, or that only a mixture beats, is kept. The solution's `removed` lists the ones that went. A player is `:row` or `:column`, and a choice is its position in that player's list, from 0. Removing choices doesn't renumber the others.

The list is `:complete` if the game has no other equilibria, even if its table has ties. But ties can give a game infinitely many, and then the list is `:incomplete`. It has all the *extreme* ones, and each of the rest is a blend of some of those. If two listed equilibria share one player's mixture, any blend of the two is an equilibrium.

## The other calls
| Call | What it does |
|-|-|
| `Game(rows, columns, cells)` | Makes a game whose payoffs are Fractions. |
| `Fraction(2, 3)`, `Fraction.parse("0.25")` | Makes a fraction of any size, which has `add`, `sub`, `mul`, `div`, `compare` and `to_float`. |
| `Mixture(probabilities)`, `Mixture.even(size)`, `Mixture.only(choice, size)` | Makes a mixture, which has `probability(choice)`, `probabilities()` and `choices_in_use()`. |
| `assess(game, row, column)` | Takes a mixture for each player, and returns each one's `payoff`, `best_reply` and `gain` from switching to it. Its `exploitability()` is the sum of the gains, which is 0 just at an equilibrium. |
| `exposure_of(game, player, mixture)` | Returns the opponent's most harmful reply, the `worst_payoff` that the mixture earns against it, and the `safe_payoff`, which is the most that any mixture guarantees. Its `exploitability()` is the gap between those two. |
| `round_to_turns(mixture, turns)` | Returns each choice's `counts` out of the turns, and the `mixture` that they make. |
| `solve_within(game, limit)` | Finds at least one equilibrium, and searches for the rest for at most `limit` steps. |

### Rounding
Exact fractions are hard to act on, so `round_to_turns` makes a rota or a table of percentages. Out of 100 turns, 23/60 and 37/60 become 38 and 62. The counts are in the choices' order, zeros included, and fewer than 1 turn fails with `TooFewTurns`.

Each count is its exact share rounded to the nearest, with a half going up, if those add up to the turns. If they don't, each share is rounded down and the spare turns go to the largest remainders, with a tie favoring the earlier choice. So three thirds of 100 are 34, 33 and 33. With this method, a choice can have fewer turns out of 31 than out of 30.

### Solving within a limit
Use `solve_within` for a game that may be too large for `solve`. It begins with *the start*, which removes choices and lists every pure equilibrium, or one mixed equilibrium if there's none. Then it searches in *steps*, each of which makes at most a few passes over the table and finds at most one equilibrium. Steps are counted and not timed, so a game and a limit always give the same answer.

It returns an `Attempt`, whose `outcome()` is one of two cases. The outcome's `listed()` gives the equilibria of either.
- `:finished(solution)` holds just what `solve` returns. A game in which removal leaves one choice each is finished with no steps.
- `:stopped(findings)` means that the whole limit was used, and says nothing about whether the list is complete. It has the equilibria found `so_far`, the choices that were `removed`, and `is_known_infinite`.

`resume(limit)` goes on from where the search stopped, so 300 steps and then 700 give just what 1,000 give, and `steps()` counts them all. A negative limit fails with `NegativeLimit`, even if the search has finished. In a loop of short resumes, ask `is_finished()`, because `outcome()` copies and sorts the list.

## Costs
These figures are rough, and a random game here has whole payoffs below 100.

**`solve` has no limit, and its time grows exponentially** with the choices that are left after removal, mostly those of the player who has fewer. A random 12 by 12 game took 0.04 s, and an 18 by 18 took half a minute. The list can be exponentially long too, and ties make it longer.

**A million steps usually take a second or two** at 50 by 50, and a random 18 by 18 game needed 16 million. Steps can be a hundred times slower when mixtures use many choices or the numbers are long.

**The limit doesn't cover the start.** That usually takes under half a second at 50 by 50. If the two payoffs add up to the same total in every cell, it takes about as long as removing choices and measuring both players' exposure, apart from what its list of pure equilibria needs. These starts can be slow:
- With no pure equilibrium and totals that differ, the start follows a path (Lemke and Howson) that can be exponentially long. Random games of 100 by 100 with partly opposed interests took up to 26 s, and others may take far longer. Give both players' payoffs in the same unit if that makes the totals equal.
- A large mixture or long numbers are slow even if the totals are equal. A random zero-sum game of 200 by 200 took 14 s.
- Very many pure equilibria take long to list. A 300 by 300 table of equal payoffs took half a minute and 7 GB.
- Removing choices takes up to cubic time. A 1,000 by 1,000 game that loses one choice at a time took 5 s.

**A very wide table takes time that grows with the square of its width,** or faster, and so does its start. Solving a 2 by 10,000 game took 15 s and 19 MB. When one player has few choices, memory grows about in proportion to the other's, apart from what a long list, many ties or many denominators need.

**A choice to walk away can fill the memory.** Giving each player a choice that always pays both 0 took a random 7 by 39 game from 25 equilibria to 2.4 million, which needed 19 GB. Use `solve_within` for such a game.

**Many different denominators cost time and memory,** as huge payoffs do, since they make the numbers longer. A `Game` stores each player's payoffs over one denominator, so a 2 by 10,000 table with a row of 1/j took 200 MB.

**`exposure_of` has no limit, and can take minutes.** It took over half a minute on a random 200 by 200 game, and nearly four minutes on a 101 by 101 game with many denominators.

**Rounding is quick,** and the largest Int of turns costs about as much as 100.

## What's proved
These hold for every call that returns, given the claims of Stet's `big` package. Nothing is proved about whether a call returns, or how long it takes.
- Every mixture's probabilities are nonnegative, and add up to exactly one. `Mixture(…)` keeps them exactly, and refuses just those that break that rule. `Mixture.only` always makes its one choice, and `Mixture.even` makes each equally often.
- Adding, subtracting, multiplying, dividing and comparing fractions is exact. Two fractions, or two mixtures, are `==` just if their values are the same.
- A game keeps its names and payoffs exactly. It's refused just if a player has no choices or repeats a name, or the table has the wrong shape.
- A removed choice was outclassed at the time by the one in `outclassed_by`, and no choice that's left is outclassed. No equilibrium, listed or not, uses a removed choice.
- The payoffs that come with an equilibrium are exact.
- `assess` gives exact payoffs and gains, and the first of the best replies. Its `is_equilibrium()` is true just if neither player gains by switching. `exposure_of` gives the first of the most harmful replies, and the exact payoff against it.
- A finished list is called incomplete, and a stopped one `is_known_infinite`, just if two of its equilibria share one player's mixture.
- An attempt is `:finished` just if its search has ended, and then it has `solve`'s answer, in the same order.
- An attempt lists at least one equilibrium, and every pure one, and resuming never loses one. Once it has finished, this rests on the last check below.
- A limit is refused just if it's negative. The steps never exceed it, and fall short only if the search has finished. A refusal changes nothing, and nor does resuming a finished attempt.
- Rounding is refused just if there's less than 1 turn. The counts add up to the turns, and each rounded probability is its count over the turns. Each count is less than one turn from its exact share, so a choice that's never made gets none.
- The counts are the nearest whole numbers whenever those add up. Moving a turn between two choices never brings them closer to their shares, and a tie favors the earlier. Rounding again to the same number of turns changes nothing.

### Checked on every call
The search and the simplex method aren't proved, so their answers are checked, and a call would panic rather than return one that fails. The first three checks are proved to mean what they say here, and cover a stopped search too.
- Neither player gains by switching from a returned equilibrium to any single choice, even a removed one.
- The list isn't empty, and no equilibrium is in it twice.
- Some mixture guarantees the `safe_payoff`, and none guarantees more. So it's never below the `worst_payoff`.
- A complete list has an odd number of equilibria, as a known theorem says it must, unless one of them leaves a best reply unused. This can catch a list that lacks one, but not a list that lacks two, and the check itself is only tested.
- A finished attempt still has each equilibrium that it listed at the start. `solve` doesn't make this check.

### Only tested
**That a complete list lacks nothing is only tested,** and so is that an incomplete one has all the extreme equilibria. The tests compare the lists with a plain solver's in games of up to 6 by 6, most of them full of ties, and with the known answers of larger games. Calling a list complete also rests on the theorem that a game has others just if two extreme equilibria share a mixture.

These are only tested too:
- Calls return, and don't panic or run forever.
- `solve` lists every pure equilibrium.
- A stopped list is part of the finished one, in the same order, and is the same however its limit was split up.
- A limit of 0 lists no more than the start, and finishes only if removal leaves one choice each.
- Equilibria and removals come in the order that NOTES.md gives, and so do the reasons for a refusal.
- `describe`, `to_float`, `Fraction.parse` and printing give the right results.
- The work and memory of removal, the start, the steps, resuming, rounding, unlike denominators and wide tables stay within the bounds in test/costs.sh and test/wide_tables.stet.
