# Notes

## Rules that must always hold
1. A mixture's probabilities are never negative, and add up to exactly one.
2. In a listed equilibrium, neither player gains by switching to any single choice, even one that was removed.
3. A list is called complete only if its search finished and the game has no other equilibrium.
4. A choice is removed only if it's always worse than another, so removing it never loses an equilibrium.
5. Every payoff, and every measure of how much a mixture could be exploited, is exact. None of them is rounded, and nothing overflows.
6. Every game gets at least one equilibrium, whatever the limit. More steps never lose one, and none is listed twice.
7. The same game and the same limit always give the same answer, however the limit is split up. A search that finished gives the same answer as solving with no limit.
8. When a mixture is rounded to a number of turns, each count is less than one turn from its exact share, so a choice that's never made gets no turns. Rounding it again to the same number changes nothing.

## Other rules that a user would notice
- Equilibria that use fewer choices come first, and then those whose choices come earlier, the row player's before the column player's. Those that use just the same choices come in the order in which the search reaches them.
- If a game has no pure equilibrium, the mixed one that a limit of 0 lists may be any of the finished list's, and needn't be its first.
- The players take turns to remove choices, starting with the row player. The choice that's named as better may itself be removed later.
- A refusal names the first thing that's wrong. A game's rows are checked first, then its columns, the number of rows of cells, and each row's size. A mixture's probabilities are checked for a negative one before their total is.
- A mixture with the wrong number of probabilities makes `assess` or `exposure_of` fail with `WrongSize`.
- `Fraction.parse` takes no spaces or exponents, and a sign only at the start.
- A zero denominator in `Fraction(…)`, a choice that doesn't exist, or a mixture of the wrong size in `describe` is the caller's bug, and panics.
