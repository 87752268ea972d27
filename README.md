# equilibria
A Stet package that finds the stable mixed strategies (Nash equilibria) of two players who choose at the same time, in exact fractions. It removes the choices that are always worse, searches the sets of choices that could be in use, and says whether the list it found is complete. It also measures how much a mixture of your own could be exploited.

Add it to your project with `stet add PATH/TO/THIS/FOLDER games/equilibria`, and then:

```stet
import games/equilibria { Fraction, Game, Mixture, assess, solve }

fn main() {
  // Each cell is what the row player and the column player receive. More is better.
  game = Game.of_ints(
    ["Opera", "Football"],
    ["Opera", "Football"],
    [[(3, 2), (0, 0)], [(0, 0), (2, 3)]],
  )

  equilibria = solve(game).equilibria
  for found in equilibria.listed() {
    Console.print("{found.row} {found.column} pays {found.row_payoff} and {found.column_payoff}")
  }

  if equilibria is :incomplete(_) { Console.print("Ties allow infinitely many more.") }

  proposal = Mixture([Fraction(1, 4), Fraction(3, 4)])
  row = assess(game, Mixture.even(2), proposal).row
  Console.print("Switching to {game.rows[row.best_reply]} gains {row.gain}")
}
```
```text
[1, 0] [1, 0] pays 3 and 2
[0, 1] [0, 1] pays 2 and 3
[3/5, 2/5] [2/5, 3/5] pays 6/5 and 6/5
Switching to Football gains 3/8
```
demo/main.stet is a longer example, with a removed choice and a tie. Run it with `stet run demo/main.stet`.

| Call | What it does |
|-|-|
| `Game(rows, columns, cells)` | Makes a game whose payoffs are Fractions. `Game.of_ints` takes whole numbers. |
| `solve(game)` | Returns the `equilibria` with their payoffs, and the choices that were `removed`, each with the one that outclassed it. |
| `assess(game, row, column)` | Takes a mixture for each player, and returns each one's `payoff`, `best_reply` and `gain` from switching to it. Its `exploitability()` is the sum of the gains, which is 0 just at an equilibrium. |
| `exposure_of(game, player, mixture)` | Takes one player's mixture, and returns the opponent's most harmful reply, what the mixture earns against it, and the most that any mixture guarantees. Its `exploitability()` is the gap between those two. |
| `Mixture(probabilities)` | Makes a mixture, or fails unless the probabilities are nonnegative and add up to 1. There are also `Mixture.even(size)` and `Mixture.only(choice, size)`. Read one with `probability(choice)`, `probabilities()` or `choices_in_use()`. |
| `game.describe(player, mixture)` | Gives a mixture by name, as in "Opera 3/5, Football 2/5". |
| `Fraction(2, 3)`, `Fraction.parse("0.25")` | Makes a fraction of any size, which has `add`, `sub`, `mul`, `div`, `compare` and `to_float`. |

A player is `:row` or `:column`. A choice is its position in that player's list, from 0, and removing choices doesn't renumber the others.

## Ties
The equilibria come as `:complete(list)` if the game has no others. Ties in the table can give a game infinitely many, and then they come as `:incomplete(list)`. That list has all the extreme ones, and each of the rest is a blend of some of them. If two listed equilibria have the same mixture for one player, any blend of the two is an equilibrium.

## Size
There's no limit, but the time grows exponentially with the choices that are left after removal, mostly those of the player who has fewer. With random payoffs below 100, a 12 by 12 game took 0.04 s, 15 by 15 took half a second, and 18 by 18 or 19 by 19 took 20 to 40 s. Payoffs up to a million took five times as long at 15 by 15. An 8 by 300 game took 2 s. The list itself can be long too: an n by n game may have 2^n - 1 equilibria, or more.

## What's proved
These hold for every call that returns.
- Every mixture's probabilities are nonnegative, and add up to exactly one.
- `Game(…)` keeps the payoffs that it's given exactly, and so does `Mixture(…)` with probabilities.
- The payoffs that come with an equilibrium are exact.
- No equilibrium of the game, listed or not, uses a choice that was removed.
- `assess` gives exact payoffs, best replies and gains, and its `is_equilibrium()` is true just if neither player gains by switching to any single choice.
- `exposure_of` gives the most harmful reply, and the exact payoff against it.
- A list is called incomplete just if two of its equilibria have the same mixture for one player.

**Checked on every call:** neither player gains by switching from a returned equilibrium to any single choice, even a removed one. `solve` checks each against the whole table, by code that's proved, and would panic rather than return a wrong one.

**Only tested:** that the search finds every extreme equilibrium, once. So it's only tested that a list is never empty, and that a complete one lacks nothing. The tests compare it with a plain solver on every small game of a few shapes and on random games full of ties, and with larger games whose answers are known. Also only tested are that every outclassed choice is removed, the choice that's named as outclassing it, the most that a mixture can guarantee, which games and probabilities are refused, `Game.of_ints`, and reading, printing and reducing fractions.
