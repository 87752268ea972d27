// Finds the stable mixed strategies (Nash equilibria) of two players who choose at the same time,
// in exact fractions.

pub module

import ./src/assessment { check_size, is_exact, is_stable, outlook }
import ./src/exposure { is_worst_case, measure }
import ./src/fraction
import ./src/game { payoffs_of }
import ./src/mixture

pub type Fraction = fraction.Fraction
pub type Mixture = mixture.Mixture
pub type MixtureError = mixture.MixtureError
pub type Player = game.Player
pub type Game = game.Game
pub type GameError = game.GameError
pub type Assessment = assessment.Assessment
pub type Outlook = assessment.Outlook
pub type Exposure = exposure.Exposure
pub type WrongSize = assessment.WrongSize

// Measures how much each player could exploit the other's mixture.
pub fn assess(game: Game, row: Mixture, column: Mixture) -> Assessment fails WrongSize {
  claim succeeds == (row.size() == game.rows.size and column.size() == game.columns.size)
  claim if succeeds {
    is_exact(result.row, payoffs_of(game, :row), row, column)
      and is_exact(result.column, payoffs_of(game, :column), column, row)
  }

  claim if succeeds { result.is_equilibrium() == is_stable(game, row, column) }

  check_size(game, :row, row)
  check_size(game, :column, column)
  Assessment {
    row: outlook(payoffs_of(game, :row), row, column),
    column: outlook(payoffs_of(game, :column), column, row),
  }
}

// Measures how much one player's mixture could be exploited by an opponent who knows it.
pub fn exposure_of(game: Game, player: Player, mixture: Mixture) -> Exposure fails WrongSize {
  claim succeeds == (mixture.size() == game.choices(player).size)
  claim if succeeds { is_worst_case(result, payoffs_of(game, player), mixture) }

  check_size(game, player, mixture)
  measure(payoffs_of(game, player), mixture)
}
