# Notes

## Open questions about the spec
- **May a constant-sum game with very many pure equilibria start slowly?** The start should take about as long as removing choices and measuring both exposures, but it also has to list every pure equilibrium, each with two whole mixtures. If every payoff is the same, 150 by 150 takes 2 s to list 22,500, and 0.01 s to measure. We keep the whole list, and read the rule as apart from what that list needs.
- **May many different denominators take more memory in a narrow table?** The rule on memory excepts only a long list and many ties. But a `Game` keeps each player's payoffs over one denominator, so with a row of 1/j its size grows with the square of the columns, to 200 MB at 10,000. We read the rule as being about solving, in proportion to the game as it's stored. Changing that would change the type that most of the proofs rest on.

## Rules that must always hold
1. A mixture's probabilities are never negative, and add up to exactly one.
2. In an equilibrium that I'm given, neither player gains by switching to any single choice, even one that was removed.
3. If the list is called complete, the game has no other equilibrium.
4. A choice is removed only if it's always worse than another, so removing it never loses an equilibrium.
5. Every payoff, and every measure of how much a mixture could be exploited, is exact. None of them is rounded, and nothing overflows.
6. Every game gets at least one equilibrium, whatever the limit, and none is listed twice.
7. A search that stopped early is never called complete, and one that finished gives the same answer as solving with no limit.
8. More steps never lose an equilibrium that fewer steps listed.
9. The same game and the same limit always give the same answer, however the limit is split up.
10. When a mixture is rounded to a number of turns, each count is less than one turn from its exact share, so a choice that's never made gets no turns.
11. Rounding a rounded mixture to the same number of turns changes nothing.

## Other rules that a user would notice
- Ties that hide nothing still give a complete list.
- Only a single choice can outclass another, by paying strictly more against everything that the opponent has left. A choice that only a mixture beats is kept.
- Each player needs at least one choice, and no two of one player's choices may have the same name.
- Equilibria that use fewer choices come first, and then those whose choices come earlier, the row player's before the column player's. Those that use just the same choices come in the order in which the search reaches them. A stopped list is the finished one with some left out, in the same order.
- If a game has no pure equilibrium, the mixed one that a limit of 0 lists may be any of the finished list's, and needn't be its first.
- If the two payoffs add up to the same total in every cell, the start takes about as long as removing choices and measuring both players' exposure, apart from listing very many pure equilibria.
- When one player has few choices, memory grows about in proportion to the other's, apart from what a long list, many ties or many different denominators need.
- A negative limit is refused when continuing too, even if the search has finished, and the refusal changes nothing.
- Any mixture can be rounded to 1 turn or more, and fewer are refused. The counts add up to the turns, and each rounded probability is its count over the turns. Each count is its exact share rounded to the nearest, with a half going up, whenever those add up. Where they don't, each share is rounded down and the spare turns go to the largest remainders, and a tie favors the earlier choice.
- The players take turns to remove choices, starting with the row player. The choice that's named as better may itself be removed later.
- If several replies are equally good, or equally harmful, the first is named.
- A mixture with the wrong number of probabilities makes `assess` or `exposure_of` fail with `WrongSize`.
- `Fraction.parse` takes no spaces or exponents, and a sign only at the start.
- A zero denominator in `Fraction(…)`, a choice that doesn't exist, or a mixture of the wrong size in `describe` is the caller's bug, and panics.
