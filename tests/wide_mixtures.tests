// Games with equilibria that use many choices at once, where every equilibrium is known.
import equilibria { Mixture, solve }
import random
import ./helpers { complete_list, game_by, odds_of }
import ./model { Lines, Odds, extreme_equilibria, lowest_terms }

test "hiding in any of 13 places has one equilibrium, which uses them all" {
  // The seeker wins more in a later place, so both go there less often.
  game = game_by(13, 13, (i, j) => if i == j { (i + 1, -i - 1) } else { (0, 0) })
  odds = List.filled_by(13, place => 360_360 / (place + 1))
  expect complete_list(game).map(found => (odds_of(found.row), odds_of(found.column)))
    == [(odds, odds)]
}

// Most games of this size have far too many corners to visit. Here each column only cuts off the
// one corner where the earlier columns tie, so there are a few hundred. The row player wants to
// match the column, and only at the last of those corners are the best replies the rows in use.
test "an equilibrium may use as many as 21 choices" {
  size = each(2, 5, 21)
  losses = List.filled_by(size, j => List.filled_by(size, i => {
    if i == 0 or j == 0 { return 0 }
    refund = if i < j { 8.pow(size - 1 - i) } else { 0 }
    8.pow(size - 1) / 4.pow(i) - refund
  }))

  // The first row makes up for the other rows' losses, so all columns tie against an even mixture.
  game = game_by(size, size, (i, j) => {
    (Int(i == j), if i == 0 { losses[j].sum() } else { -losses[j][i] })
  })

  expect complete_list(game).map(found => (found.row, found.column))
    == [(Mixture.even(size), Mixture.even(size))]
}

// Each player picks a room and a choice in it, and both get nothing unless they pick the same room.
// So an extreme equilibrium is one of each room's own, in any set of rooms that isn't empty.
test "a game of four small rooms has what the plain solver finds in them, in every combination" {
  // A fourth row or column repeats the first, which is a tie. It also decides who leads the search.
  (seed, rows, columns) = each((1, 3, 3), (2, 3, 4), (3, 4, 3))
  var rng = random.new(seed)
  rooms = List.filled_by(4, _ => (random_lines(edit rng), random_lines(edit rng)))
  game = game_by(9 + rows, 9 + columns, (i, j) => {
    (room, other_room) = (min(i / 3, 3), min(j / 3, 3))
    if room != other_room { return (0, 0) }
    (rooms[room].0[i % 3][j % 3], rooms[room].1[j % 3][i % 3])
  })

  var expected: List<(List<Odds>, List<Odds>)> = [([], [])]
  for room, (row_lines, column_lines) in rooms {
    (height, width) = if room == 3 { (rows, columns) } else { (3, 3) }
    var options =
      extreme_equilibria(widened(row_lines, height, width), widened(column_lines, width, height))
    options.push(([], []))
    expected = expected.flat_map(so_far => {
      options.map(option => (so_far.0 + [copy option.0], so_far.1 + [copy option.1]))
    })
  }

  expected.retain(pair => pair.0.any(odds => not odds.is_empty()))
  equilibria = solve(game).equilibria
  expect equilibria.listed().any(found => found.row.choices_in_use().size == 12)
  expect equilibria.listed().map(found => (by_room(found.row), by_room(found.column))).sorted()
    == expected.sorted()
  expect (equilibria is :complete(_)) == (rows == columns)
}

// Matching pays by far the most, so a room has an equilibrium for each set of its three choices.
fn random_lines(edit rng: random.Rng) -> Lines {
  List.filled_by(3, i => List.filled_by(3, j => 1 + rng.below(3) + 9 * Int(i == j)))
}

fn widened(lines: Lines, height: Size, width: Size) -> Lines {
  List.filled_by(height, i => List.filled_by(width, j => lines[i % 3][j % 3]))
}

// Returns a mixture's odds within each room, which are empty for a room that it never enters.
fn by_room(mixture: Mixture) -> List<Odds> {
  odds = odds_of(mixture)
  List.filled_by(4, room => {
    inside = copy odds[3 * room..if room == 3 { odds.size } else { 3 * room + 3 }]
    if inside.sum() == 0 { [] } else { lowest_terms(inside) }
  })
}
