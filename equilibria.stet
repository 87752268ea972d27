// Finds the stable mixed strategies (Nash equilibria) of two players who choose at the same time,
// in exact fractions.

pub module

import ./src/fraction
import ./src/game
import ./src/mixture

pub type Fraction = fraction.Fraction
pub type Mixture = mixture.Mixture
pub type MixtureError = mixture.MixtureError
pub type Player = game.Player
pub type Game = game.Game
pub type GameError = game.GameError
