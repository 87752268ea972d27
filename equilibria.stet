// Finds the stable mixed strategies (Nash equilibria) of two players who choose at the same time,
// in exact fractions.

pub module

import ./src/fraction

pub type Fraction = fraction.Fraction
