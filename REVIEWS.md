# Reviews

## 2027-01-07, at 5fa71e6
One bug, of speed. I saw no wrong answer and no panic. Times are from an optimized build on a busy four-core machine.

### Bug: the start takes minutes on rock, paper, scissors with more gestures
**Input.** Each of n gestures, in a circle, beats the next (n - 1) / 2 and loses to the rest. It's zero-sum, with payoffs of -1, 0 and 1.
```stet
n = 45
names = List.filled_by(n, i => "{i}")
cells = List.filled_by(n, i => List.filled_by(n, j => {
  win = if i == j { 0 } else if (j - i).floor_mod(n) <= n / 2 { 1 } else { -1 }
  (win, -win)
}))

attempt = solve_within(Game.of_ints(names, names, cells), 0)
```
**The right answer** is both making each gesture with probability 1/n, within about a second. The ticket for limits (91b361a) asks for a start that usually takes under a second at 50 by 50 with whole payoffs below 100, with or without ties. README.md warns that the path can be long, but its worst time at that size is 2.5 s, and it gives a second for a zero-sum game of 100 by 100. The game isn't hard: with its gestures shuffled, n = 49 started in 9 to 31 ms, and in this order `exposure_of` finds the value of n = 101 in 20 ms.

**What it did.** The time more than doubles with every two gestures, and the caller can't limit it.

| n | 25 | 31 | 35 | 41 | 45 | 49 and 101 |
|-|-|-|-|-|-|-|
| Start | 0.13 s | 1.6 s | 8 s | 85 s | 408 s | stopped after 150 s |

The other usual order, in which i beats j if (i - j) mod n is odd, is as slow: 75 s at n = 41.

Another zero-sum game may be the same bug. In a silent duel, each fires at a time i/n, for i from 0 to n - 1, and the row player gets (i - j)/n + sign(j - i) · ij/n². The start took 2.5 s at n = 51, and hadn't ended after 150 s at n = 101, where `exposure_of` took 0.13 s.

### Gaps for the owner to decide
README.md or NOTES.md names each of these, apart from where I say so.
- **No limit covers the start,** so a program can't bound its work on a table that a stranger supplies. Besides the bug, a 101 by 101 all-pay auction took 8 s, and a 300 by 300 table of equal payoffs took 16 s. README.md doesn't mention very wide tables: with two rows, a zero-sum game that pays (n - j)² and j² in column j has nothing to remove, and took 4 s at n = 10,000 and 56 s at 40,000.
- **That a complete list lacks nothing is only tested,** and `solve` checks less than `solve_within` does. In a scratch copy, I made the search skip single choices. Every claim still proved, and `solve` called Opera and Football complete with just its mixed equilibrium, while `outcome()` panicked. The committed search missed nothing that I tried.
- **Rounding departs from its ticket** where the nearest counts don't add up, so three thirds of 100 are 34, 33 and 33. That's the open question in NOTES.md, and the ticket's counts would break rule 1. As a result, the last choice of [4/9, 11/27, 4/27] gets 5 turns out of 30, and 4 out of 31.

### What I tried
- 11,325 random games against a separate exact solver in Python, up to 6 by 6 and 3 by 14 either way round. They had many ties, repeated and averaged choices, unlike denominators, and payoffs around 2^63 and 10^30. The lists, their order and verdicts, `assess` and `exposure_of` all agreed.
- Up to seven limits on each of those games, whole and split, including 0 and one step short of the end. Each list was part of the finished one, in its order, and lost nothing.
- 30,000 roundings, with ties, 60-digit fractions and up to the largest Int of turns, and 40,000 fractions that were parsed, reduced and made floats, including subnormal ones and those at the edge of overflow. All agreed with Python. Also 38 odd texts for `Fraction.parse`.
- The times of about 100 larger games, among them Blotto, auctions, contests, wars of attrition, tournaments and very wide tables.
- README.md's three examples, in a new project that added the package. Each printed what's shown.

## 2027-01-07, second review, at a6e049b
One new bug, of memory. I saw no wrong answer and no panic. The code hasn't changed since the review above, so its bug is still open. Times are from an optimized build on four cores, with up to four runs at once.

### Bug: solving a table with two rows takes gigabytes
**Input.** The row player picks No or Yes. The column player forecasts the chance of Yes, in hundredths of a percent, and pays the squared error. It's the 2 by 300 game in tests/larger_games.tests, with finer guesses.
```stet
n = 10_000
guesses = List.filled_by(n + 1, j => "{j}")
cells = [0, n].map(truth => List.filled_by(n + 1, j => ((truth - j).pow(2), -(truth - j).pow(2))))
solution = solve(Game.of_ints(["No", "Yes"], guesses, cells))
```
**The right answer** is an incomplete list of two, in which the guess is 5,000 and Yes has a probability of 9999/20000 or 10001/20000. It should take megabytes. The table has 20,002 cells, the list is short, and `exposure_of` finds the value for both players in 16 MB. README.md says that the cost comes mostly from the player who has fewer choices. It warns of memory only for very many equilibria or denominators, and this game has neither.

**What it did.** It gave that list, but took 6 GB. Twice the guesses take four times the memory, in order or shuffled, so a modest table can end the caller's whole program. I stopped the largest run before the machine ran out.

| n | 2,000 | 5,000 | 10,000 | 20,000 |
|-|-|-|-|-|
| Peak memory | 0.25 GB | 1.5 GB | 6.1 GB | stopped at 15 GB, after 15 s |
| `solve` | 0.5 s | 3 s | 12 s | |

A small limit doesn't protect a caller. At n = 10,000, `solve_within` took 1.9 GB for 10,000 steps and 5.6 GB for 30,000, with one equilibrium listed. A million steps in a random 100 by 100 game took under 25 MB.

### Gaps for the owner to decide
- **A choice to walk away can make a small game's list fill the memory.** README.md says that ties make the list longer, but its example has 49,000. A random 7 by 39 game with payoffs from -50 to 49 had 20 equilibria, found in 17 ms. With one more choice for each player, which pays both 0 whatever the other does, it had 1,735,591, and `solve` took 46 s and 13 GB. Here `solve_within` does protect the caller.
- **`exposure_of` can take minutes at 101 by 101, and has no limit.** README.md names unlike denominators, but gives just 2 s at 40 by 40. If the row player gets 1/(1 + (i - j)²), one call took 1.7 s at 50 by 50 and 203 s at 101 by 101. With 1/(1 + |i - j|), it took 24 s at 101 by 101. Each call finds the safe payoff again, so comparing several roundings of one mixture pays that each time.

### What I tried
- 3,500 games from 7 by 7 to 10 by 10, which is above the last review's sizes, against a separate exact solver in Python (the double description method). They included symmetric games, games of low rank, games made from a tree of moves, and floats such as 0.1 + 0.2 beside 0.3 and -10^18. All 159,873 equilibria and every verdict agreed.
- Each of those games resumed by 0, 7, 300, 3,000 and the largest Int. Each list was part of `solve`'s, in its order, and lost nothing, and the last was all of it.
- Peak memory as well as time: a million steps in eight games of up to 300 by 300, and `solve` on about 60 narrow tables, from 1 by 2,000 to 100,000 by 3. I stopped 18 of those, which were full of ties, at 20 s or 5 GB.
- 29 families of games, such as duels, searches and contests, by `solve` at 13 by 13 and by `exposure_of` at 101 by 101. This was for times and panics, and I stopped one whose payoffs were floats as small as 10^-300, and the column player's call in the 203 s game above.
- Copies of one stopped `Attempt`, resumed by eight tasks at different paces. Each gave `solve`'s list, and the original was unchanged.
- A mixture with 10,000 unlike denominators, a decimal of 100,000 places, the least and largest Int as payoffs, empty and odd names, and the wording of the refusals.
- `stet release`, in a scratch clone, which passed.
