import /tests/helpers { battle_of_the_sexes, game_of, mix }

// Treats these pairs of mixtures as if they were all that the search had found.
fn accepts(game: Game, pairs: [(Str, Str)]) -> Bool {
  is_plausible(game, classify(pairs.map(((row, column)) => confirm(game, mix(row), mix(column)))))
}

test "an empty list is refused" { expect not accepts(battle_of_the_sexes(), []) }

test "a list that repeats an equilibrium is refused, but two may share one player's mixture" {
  game = game_of([[(1, 0)], [(1, 5)]])
  expect accepts(game, [("1 0", "1"), ("0 1", "1")])
  expect not accepts(game, [("1 0", "1"), ("0 1", "1"), ("1 0", "1")])
}

test "a list that has lost one equilibrium of a game without ties is refused" {
  var pairs: List<(Str, Str)> = [("1 0", "1 0"), ("0 1", "0 1"), ("3/5 2/5", "2/5 3/5")]
  expect accepts(battle_of_the_sexes(), pairs)
  pairs.remove(each(0..3))
  expect not accepts(battle_of_the_sexes(), pairs)
}

test "a tie can leave a game with an even number of equilibria" {
  expect accepts(game_of([[(1, 1), (0, 0)], [(0, 0), (0, 0)]]), [("1 0", "1 0"), ("0 1", "0 1")])
}
