// The answer for a game, and the check that each equilibrium passes on its way into it.
import ./assessment { is_stable, outlook }
import ./dominance { Removal }
import ./fraction { Fraction }
import ./game { Game, payoffs_of }
import ./mixture { Mixture }

// A pair of mixtures that neither player wants to leave, and what each receives on average.
pub data Equilibrium {
  row: Mixture,
  column: Mixture,
  row_payoff: Fraction,
  column_payoff: Fraction,
}

// A game's equilibria. The list is never empty.
pub type Equilibria =
  // The game has no others.
  | complete(List<Equilibrium>)
  // Ties give the game infinitely many. These are the extreme ones, and each of the others is a
  // blend of some of them.
  | incomplete(List<Equilibrium>)

pub data Solution {
  equilibria: Equilibria,
  removed: List<Removal>,  // These are in the order in which they were removed.
}

// Returns the equilibria that are listed, whether or not the game has others.
pub fn Equilibria.listed(self) -> [Equilibrium] {
  match self {
    :complete(list) | :incomplete(list) => list
  }
}

// Checks a pair that the search proposed against the whole table, and adds its payoffs.
pub fn confirm(game: Game, row: Mixture, column: Mixture) -> Equilibrium {
  require row.size() == game.rows.size, column.size() == game.columns.size
  claim is_right(result, game)

  row_outlook = outlook(payoffs_of(game, :row), row, column)
  column_outlook = outlook(payoffs_of(game, :column), column, row)
  if not (row_outlook.gain.is_zero() and column_outlook.gain.is_zero()) {
    panic("the search proposes only equilibria")
  }

  Equilibrium { row, column, row_payoff: row_outlook.payoff, column_payoff: column_outlook.payoff }
}

// Says whether a game's extreme equilibria are all that it has. If two of them have the same
// mixture for one player, every blend of the other's two mixtures makes an equilibrium too. And
// every equilibrium that isn't extreme is a blend of extreme ones that are linked in that way.
pub fn classify(take extremes: List<Equilibrium>) -> Equilibria {
  claim identical(result.listed(), old extremes)
  claim (result is :incomplete(_)) == share_a_mixture(old extremes)

  if has_repeat(extremes.map(extreme => extreme.row))
      or has_repeat(extremes.map(extreme => extreme.column)) {
    :incomplete(extremes)
  } else {
    :complete(extremes)
  }
}

fn has_repeat(mixtures: [Mixture]) -> Bool {
  claim result == any i in 0..mixtures.size {
    any j in 0..i { mixtures[i] == mixtures[j] }
  }

  var seen = Set<Mixture>()
  for at, mixture in mixtures {
    invariant every other: Mixture { seen.has(other) == mixtures[..at].has(other) }
    invariant every i in 0..at {
      every j in 0..i { mixtures[i] != mixtures[j] }
    }

    if seen.has(mixture) { return true }
    seen.add(mixture)
  }

  false
}

// Whether neither player gains by switching to any single choice, and the payoffs are exact.
pub spec fn is_right(found: Equilibrium, game: Game) -> Bool {
  is_stable(game, found.row, found.column)
    and payoffs_of(game, :row).averages(found.row, found.column, found.row_payoff)
    and payoffs_of(game, :column).averages(found.column, found.row, found.column_payoff)
}

pub spec fn share_a_mixture(list: [Equilibrium]) -> Bool {
  any i in 0..list.size {
    any j in 0..i {
      list[i].row == list[j].row or list[i].column == list[j].column
    }
  }
}
