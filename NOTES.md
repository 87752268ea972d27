# Notes

## Open questions about the spec
- **Does any tie stop a list from being called complete?** We read "may hide further equilibria" as "unless they have been ruled out". The search settles it, so a table whose ties hide nothing still gets a complete list.
- **Is a choice "outclassed" if only a mixture of others beats it?** We say no: one other choice has to pay strictly more against everything the opponent has left. That never changes the equilibria, but it can decide whether a game is solved in practice. The traveler's dilemma keeps all its choices, so it takes half a minute with 20 of them, and is out of reach with its usual 99. Counting mixtures would leave one choice each, but `outclassed_by` would have to be a mixture.
- **Is a "proposed mixture" one player's, or one for each player?** Both can be measured. For a pair, the measure is what each player would gain by switching. For one mixture, it's how far its worst case falls below the best worst case that any mixture has.

## Rules that must always hold
1. A mixture's probabilities are never negative, and add up to exactly one.
2. In an equilibrium that I'm given, neither player gains by switching to any single choice, even one that was removed.
3. If the list is called complete, the game has no other equilibrium.
4. A choice is removed only if it's always worse than another, so removing it never loses an equilibrium.
5. Every payoff, and every measure of how much a mixture could be exploited, is exact. Nothing is rounded, and nothing overflows.
6. Every game gets at least one equilibrium, and none is listed twice.

## Other rules that a user would notice
- Each player needs at least one choice, and no two of one player's choices may have the same name.
- Equilibria that use fewer choices come first, and then those whose choices come earlier, the row player's before the column player's.
- The players take turns to remove choices, starting with the row player. The choice that's named as better may itself be removed later.
- If several replies are equally good, or equally harmful, the first is named.
- A mixture with the wrong number of probabilities makes `assess` or `exposure_of` fail with `WrongSize`.
- `Fraction.parse` takes no spaces or exponents, and a sign only at the start.
- A zero denominator in `Fraction(…)`, a choice that doesn't exist, or a mixture of the wrong size in `describe` is the caller's bug, and panics.
