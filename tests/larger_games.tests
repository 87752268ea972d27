// Games that are too large for the plain solver, but whose answers are known.
import equilibria { Fraction, Mixture, exposure_of, solve }
import random
import ./helpers { complete_list, game_by, game_of_fractions }

test "players who want to meet have an equilibrium for each set of places" {
  expect complete_list(game_by(10, 10, (i, j) => (Int(i == j), Int(i == j)))).size == 1_023
}

// From "New maximal numbers of equilibria in bimatrix games" (von Stengel, 1999).
test "von Stengel's 6 by 6 game has 75 equilibria" {
  row = [
    [9504, -660, 19976, -20526, 1776, -8976],
    [-111771, 31680, -130944, 168124, -8514, 52764],
    [397584, -113850, 451176, -586476, 29216, -178761],
    [171204, -45936, 208626, -263076, 14124, -84436],
    [1303104, -453420, 1227336, -1718376, 72336, -461736],
    [737154, -227040, 774576, -1039236, 48081, -300036],
  ]
  column = [
    [72336, 48081, 29216, 14124, 1776, -8514],
    [-461736, -300036, -178761, -84436, -8976, 52764],
    [1227336, 774576, 451176, 208626, 19976, -130944],
    [-1718376, -1039236, -586476, -263076, -20526, 168124],
    [1303104, 737154, 397584, 171204, 9504, -111771],
    [-453420, -227040, -113850, -45936, -660, 31680],
  ]

  expect complete_list(game_by(6, 6, (i, j) => (row[i][j], column[i][j]))).size == 75
}

test "trying to bid just under the other player unravels, one choice at a time" {
  game = game_by(100, 100, (i, j) => (-(i - j + 1).abs(), -(j - i + 1).abs()))
  expect solve(game).removed.size == 198
  expect complete_list(game).map(found => (found.row, found.column))
    == [(Mixture.only(0, 100), Mixture.only(0, 100))]
}

test "hundreds of choices can unravel without running out of time" {
  game = game_by(600, 600, (i, j) => (-(i - j + 1).abs(), -(j - i + 1).abs()))
  expect solve(game).removed.size == 2 * 599
}

test "a player may have hundreds of choices, none of them outclassed" {
  // The column player guesses how often the second row is chosen, and loses the squared error.
  game = game_by(2, 300, (i, j) => {
    loss = (299 * i - j).pow(2)
    (loss, -loss)
  })

  expect solve(game).removed.is_empty()
  [found] = complete_list(game) else panic("there should be one equilibrium")
  expect game.describe(:row, found.row) == "0 1/2, 1 1/2"
  expect game.describe(:column, found.column) == "149 1/2, 150 1/2"
}

test "if every payoff is the same, every pairing is listed, and the list is incomplete" {
  equilibria = solve(game_by(12, 15, (_, _) => (7, 7))).equilibria
  expect equilibria is :incomplete(_) and equilibria.listed().size == 12 * 15
}

test "payoffs that differ by far less than a float can tell are still exact" {
  tiny = Fraction.parse("0.{"0".repeat(39)}1") else panic("it's a decimal")
  (one, more) = (Fraction(1), Fraction(1).add(tiny))
  game = game_of_fractions([[(one, one)], [(more, one)]])
  expect complete_list(game).map(found => found.row_payoff) == [more]
}

// In a square game the search starts from the row player's mixtures, so this takes another route.
test "the players can trade places" (seed: u8) {
  var rng = random.new(seed)
  values = [2, 3, 10, Int.max_value()][rng.below(4)]
  cells = List.filled_by(7, _ => List.filled_by(7, _ => (rng.below(values), rng.below(values))))
  first = solve(game_by(7, 7, (i, j) => cells[i][j])).equilibria
  second = solve(game_by(7, 7, (i, j) => (cells[j][i].1, cells[j][i].0))).equilibria
  expect Set.of(first.listed().map(found => (found.row, found.column)))
    == Set.of(second.listed().map(found => (found.column, found.row)))
  expect (first is :complete(_)) == (second is :complete(_))
}

test "a seeker can be sure of 1 / (the sum of 1 / prize), with 40 places and huge prizes" {
  prizes = List.filled_by(40, place => Int.max_value() - place)
  game = game_by(40, 40, (i, j) => if i == j { (prizes[i], -prizes[i]) } else { (0, 0) })
  var sum = Fraction(0)
  for prize in prizes { sum = sum.add(Fraction(1, prize)) }
  expect exposure_of(game, :row, Mixture.even(40)).safe_payoff.mul(sum) == Fraction(1)
  expect exposure_of(game, :column, Mixture.even(40)).safe_payoff.mul(sum) == Fraction(-1)
}

// `exposure_of` panics unless it can confirm its answer, so this also shows that it finds one.
test "opposite interests give opposite safe payoffs, in games of up to 25 by 25" (seed: u8) {
  var rng = random.new(seed)
  (rows, columns) = (rng.between(1, 25), rng.between(1, 25))
  values = [2, 3, 100, Int.max_value()][rng.below(4)]
  cells = List.filled_by(rows, _ => List.filled_by(columns, _ => rng.below(values) - values / 2))
  game = game_by(rows, columns, (i, j) => (cells[i][j], -cells[i][j]))
  expect exposure_of(game, :row, Mixture.even(rows)).safe_payoff
    == exposure_of(game, :column, Mixture.even(columns)).safe_payoff.neg()
}

test "win rates out of unlike numbers of matches are measured without running out of time" {
  var rng = random.new(1)
  cells = List.filled_by(30, _ => List.filled_by(30, _ => {
    matches = rng.between(500, 5_000)
    wins = rng.between(matches * 3 / 10, matches * 7 / 10)
    (Fraction(wins, matches), Fraction(matches - wins, matches))
  }))

  game = game_of_fractions(cells)
  row = exposure_of(game, :row, Mixture.even(30))
  column = exposure_of(game, :column, Mixture.even(30))
  expect row.safe_payoff.add(column.safe_payoff) == Fraction(1)
}
