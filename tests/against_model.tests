// Compares the package with the plain solver. Most of these games have few payoff values, and so
// many ties.
import equilibria { Equilibrium, Fraction, Game, Mixture, Player, exposure_of, solve }
import random
import ./helpers { game_of_fractions, odds_of }
import ./model {
  Lines, Odds, dot, equilibria_in_twelfths, extreme_equilibria, lowest_terms, would_stay,
}

data Sample { row_lines: Lines, column_lines: Lines }

fn Sample.game(self) -> Game { @game_in(payoff => Fraction(payoff)) }

fn Sample.game_in(self, convert: fn(Int) -> Fraction) -> Game {
  game_of_fractions(List.filled_by(@row_lines.size, i => List.filled_by(@column_lines.size, j => {
    (convert(@row_lines[i][j]), convert(@column_lines[j][i]))
  })))
}

fn random_sample(seed: Int, most_choices: Int) -> Sample {
  var rng = random.new(seed)
  (rows, columns) = (rng.between(1, most_choices), rng.between(1, most_choices))
  values = [2, 3, 5, 20][rng.below(4)]
  Sample {
    row_lines: List.filled_by(rows, _ => List.filled_by(columns, _ => rng.below(values) - 1)),
    column_lines: List.filled_by(columns, _ => List.filled_by(rows, _ => rng.below(values) - 1)),
  }
}

// Returns payoffs from -1 to 1 in twelfths. One choice may pay in halves, and another in thirds.
fn twelfths_sample(seed: Int) -> Sample {
  var rng = random.new(seed)
  (rows, columns) = (rng.between(1, 5), rng.between(1, 5))
  Sample {
    row_lines: List.filled_by(rows, _ => twelfths(columns, edit rng)),
    column_lines: List.filled_by(columns, _ => twelfths(rows, edit rng)),
  }
}

fn twelfths(count: Size, edit rng: random.Rng) -> List<Int> {
  parts = [1, 2, 3, 4, 6, 12][rng.below(6)]
  List.filled_by(count, _ => rng.between(-parts, parts) * 12 / parts)
}

// Returns the game whose payoffs are the digits of a number.
fn numbered_sample(number: Int, base: Int, rows: Int, columns: Int) -> Sample {
  digits = List.filled_by(2 * rows * columns, at => number / base.pow(at) % base)
  Sample {
    row_lines: List.filled_by(rows, i => copy digits[i * columns..][..columns]),
    column_lines: List.filled_by(columns, j => copy digits[rows * columns + j * rows..][..rows]),
  }
}

fn pairs_of(list: [Equilibrium]) -> List<(Odds, Odds)> {
  list.map(found => (odds_of(found.row), odds_of(found.column)))
}

fn halfway(a: Odds, b: Odds) -> Odds {
  lowest_terms(List.filled_by(a.size, at => a[at] * b.sum() + b[at] * a.sum()))
}

fn expect_agreement(sample: Sample, denominator: Int = 1) {
  equilibria = solve(sample.game_in(payoff => Fraction(payoff, denominator))).equilibria
  pairs = pairs_of(equilibria.listed())
  expect not pairs.is_empty()
  expect pairs.sorted() == extreme_equilibria(sample.row_lines, sample.column_lines).sorted()

  // The list is incomplete just if it lacks an equilibrium that's halfway between two of its own.
  has_more = pairs.any(a => pairs.any(b => {
    (row, column) = (halfway(a.0, b.0), halfway(a.1, b.1))
    not pairs.has((row, column))
      and would_stay(sample.row_lines, row, column)
      and would_stay(sample.column_lines, column, row)
  }))

  expect (equilibria is :incomplete(_)) == has_more
}

test "every 2 by 2 game with payoffs from 0 to 2 agrees" {
  for number in 0..3.pow(8) { expect_agreement(numbered_sample(number, 3, 2, 2)) }
}

test "every 2 by 3 and 3 by 2 game with payoffs of 0 and 1 agrees" {
  (rows, columns) = each((2, 3), (3, 2))
  for number in 0..2.pow(12) { expect_agreement(numbered_sample(number, 2, rows, columns)) }
}

test "random games of up to 6 by 6 agree" (seed: Int) { expect_agreement(random_sample(seed, 6)) }

test "games whose choices have unlike denominators agree" (seed: Int) {
  expect_agreement(twelfths_sample(seed), 12)
}

// This relies on no theory of extreme equilibria, which the plain solver shares with the package.
test "trying mixtures one by one finds nothing that a complete list lacks" (seed: Int) {
  sample = random_sample(seed, 3)
  :complete(list) = solve(sample.game()).equilibria else return
  pairs = pairs_of(list)
  for pair in equilibria_in_twelfths(sample.row_lines, sample.column_lines) {
    expect pairs.has(pair)
  }
}

type Positive = Int where it > 0

test "the payoffs' unit and zero point don't change the equilibria" (
  seed: Int,
  top: Positive,
  bottom: Positive,
  shift: Int,
) {
  sample = random_sample(seed, 4)
  unit = Fraction(top, bottom)
  plain = solve(sample.game()).equilibria.listed().map(found => Equilibrium {
    ..found,
    row_payoff: found.row_payoff.mul(unit).add(Fraction(shift, 7)),
    column_payoff: found.column_payoff.mul(unit).add(Fraction(shift, 7)),
  })

  scaled = solve(sample.game_in(payoff => Fraction(payoff).mul(unit).add(Fraction(shift, 7))))
  expect Set.of(scaled.equilibria.listed()) == Set.of(plain)
}

test "the safe payoff is what a player gets from an opponent with opposite interests" (
  seed: Int,
  player: Player,
) {
  sample = random_sample(seed, 4)
  lines = if player is :row { sample.row_lines } else { sample.column_lines }
  opposite = List.filled_by(lines[0].size, j => lines.map(line => -line[j]))
  (own, opposing) = extreme_equilibria(lines, opposite)[0]
  value = Fraction(dot(own, lines.map(line => dot(line, opposing))), 3 * own.sum() * opposing.sum())

  game = sample.game_in(payoff => Fraction(payoff, 3))
  expect exposure_of(game, player, Mixture.even(lines.size)).safe_payoff == value
  safest = Mixture(own.map(share => Fraction(share, own.sum())))
  expect exposure_of(game, player, safest).exploitability() == Fraction(0)
}

test "a choice is removed when another beats it everywhere, and only then" (seed: Int) {
  sample = random_sample(seed, 5)
  var rows = List.filled_by(sample.row_lines.size, i => i)
  var columns = List.filled_by(sample.column_lines.size, j => j)
  for removal in solve(sample.game()).removed {
    if removal.player is :row {
      expect outclassed_pairs(sample.row_lines, rows, columns)
        .has((removal.choice, removal.outclassed_by))
      rows.retain(row => row != removal.choice)
    } else {
      expect outclassed_pairs(sample.column_lines, columns, rows)
        .has((removal.choice, removal.outclassed_by))
      columns.retain(column => column != removal.choice)
    }
  }

  expect outclassed_pairs(sample.row_lines, rows, columns).is_empty()
  expect outclassed_pairs(sample.column_lines, columns, rows).is_empty()
}

// Returns each choice that's always worse than another, with that other.
fn outclassed_pairs(lines: Lines, own: [Int], opposing: [Int]) -> List<(Int, Int)> {
  pairs = own.flat_map(worse => own.map(better => (worse, better)))
  pairs.filter(((worse, better)) => opposing.all(j => lines[worse][j] < lines[better][j]))
}

test "equilibria that use fewer choices come first, and then those with earlier choices" (
  seed: Int,
) {
  keys = pairs_of(solve(random_sample(seed, 6).game()).equilibria.listed()).map(((row, column)) => {
    (rows, columns) = (in_use(row), in_use(column))
    (rows.size + columns.size, rows, columns)
  })

  expect keys == keys.sorted()
}

fn in_use(odds: Odds) -> List<Int> {
  List.filled_by(odds.size, at => at).filter(at => odds[at] > 0)
}
