# Reviews

## 2027-01-07, at 5fa71e6
One bug, of speed. I saw no wrong answer and no panic. Times are from an optimized build on a busy four-core machine.

### Bug: the start takes minutes on rock, paper, scissors with more gestures
**Input.** Each of n gestures, in a circle, beats the next (n - 1) / 2 and loses to the rest. It's zero-sum, with payoffs of -1, 0 and 1.
```stet
n = 45
names = List.filled_by(n, i => "{i}")
cells = List.filled_by(n, i => List.filled_by(n, j => {
  win = if i == j { 0 } else if (j - i).floor_mod(n) <= n / 2 { 1 } else { -1 }
  (win, -win)
}))

attempt = solve_within(Game.of_ints(names, names, cells), 0)
```
**The right answer** is both making each gesture with probability 1/n, within about a second. The ticket for limits (91b361a) asks for a start that usually takes under a second at 50 by 50 with whole payoffs below 100, with or without ties. README.md warns that the path can be long, but its worst time at that size is 2.5 s, and it gives a second for a zero-sum game of 100 by 100. The game isn't hard: with its gestures shuffled, n = 49 started in 9 to 31 ms, and in this order `exposure_of` finds the value of n = 101 in 20 ms.

**What it did.** The time more than doubles with every two gestures, and the caller can't limit it.

| n | 25 | 31 | 35 | 41 | 45 | 49 and 101 |
|-|-|-|-|-|-|-|
| Start | 0.13 s | 1.6 s | 8 s | 85 s | 408 s | stopped after 150 s |

The other usual order, in which i beats j if (i - j) mod n is odd, is as slow: 75 s at n = 41.

Another zero-sum game may be the same bug. In a silent duel, each fires at a time i/n, for i from 0 to n - 1, and the row player gets (i - j)/n + sign(j - i) · ij/n². The start took 2.5 s at n = 51, and hadn't ended after 150 s at n = 101, where `exposure_of` took 0.13 s.

### Gaps for the owner to decide
README.md or NOTES.md names each of these, apart from where I say so.
- **No limit covers the start,** so a program can't bound its work on a table that a stranger supplies. Besides the bug, a 101 by 101 all-pay auction took 8 s, and a 300 by 300 table of equal payoffs took 16 s. README.md doesn't mention very wide tables: with two rows, a zero-sum game that pays (n - j)² and j² in column j has nothing to remove, and took 4 s at n = 10,000 and 56 s at 40,000.
- **That a complete list lacks nothing is only tested,** and `solve` checks less than `solve_within` does. In a scratch copy, I made the search skip single choices. Every claim still proved, and `solve` called Opera and Football complete with just its mixed equilibrium, while `outcome()` panicked. The committed search missed nothing that I tried.
- **Rounding departs from its ticket** where the nearest counts don't add up, so three thirds of 100 are 34, 33 and 33. That's the open question in NOTES.md, and the ticket's counts would break rule 1. As a result, the last choice of [4/9, 11/27, 4/27] gets 5 turns out of 30, and 4 out of 31.

### What I tried
- 11,325 random games against a separate exact solver in Python, up to 6 by 6 and 3 by 14 either way round. They had many ties, repeated and averaged choices, unlike denominators, and payoffs around 2^63 and 10^30. The lists, their order and verdicts, `assess` and `exposure_of` all agreed.
- Up to seven limits on each of those games, whole and split, including 0 and one step short of the end. Each list was part of the finished one, in its order, and lost nothing.
- 30,000 roundings, with ties, 60-digit fractions and up to the largest Int of turns, and 40,000 fractions that were parsed, reduced and made floats, including subnormal ones and those at the edge of overflow. All agreed with Python. Also 38 odd texts for `Fraction.parse`.
- The times of about 100 larger games, among them Blotto, auctions, contests, wars of attrition, tournaments and very wide tables.
- README.md's three examples, in a new project that added the package. Each printed what's shown.
