import random
import ./fraction { Fraction }
import ./search { Search }
import /tests/helpers { game_of, game_of_fractions, mix, rock_paper_scissors }

test "the start finds a game's only equilibrium" {
  game = rock_paper_scissors()
  expect propose_equilibrium(game, ReducedGame(game)) == (Mixture.even(3), Mixture.even(3))
}

test "the start leaves out a removed choice, and either player may lead" {
  game = game_of([[(-9, 0), (-9, 0)], [(3, 0), (0, 1)], [(1, 0), (1, 0)], [(0, 2), (3, 0)]])
  expect propose_equilibrium(game, ReducedGame(game)) == (mix("0 2/3 0 1/3"), mix("1/2 1/2"))
}

test "the path ends at an equilibrium that the steps reach, whatever the ties" (seed: Int) {
  var rng = random.new(seed)
  for values in [1, 2, 3, 5, 100] {
    (rows, columns) = (rng.between(1, 6), rng.between(1, 6))
    game = game_of(List.filled_by(rows, _ => List.filled_by(columns, _ => {
      // Interests are mostly opposed, so that paths are long.
      payoff = rng.below(values)
      (payoff, if rng.below(4) == 0 { rng.below(values) } else { values - 1 - payoff })
    })))

    expect_steps_reach_the_start(game)
  }
}

test "the steps reach the safest mixtures of a constant-sum game, whatever the ties" (seed: Int) {
  var rng = random.new(seed)
  for values in [1, 2, 3, 5, 100] {
    (rows, columns) = (rng.between(1, 6), rng.between(1, 6))
    total = Fraction(rng.between(-9, 9), rng.between(1, 5))
    cells = List.filled_by(rows, _ => {
      denominator = rng.between(1, 3)
      List.filled_by(columns, _ => {
        payoff = Fraction(rng.below(values), denominator)
        (payoff, total.sub(payoff))
      })
    })

    game = game_of_fractions(cells)
    expect has_constant_sum(game, ReducedGame(game))
    expect_steps_reach_the_start(game)
  }
}

fn expect_steps_reach_the_start(game: Game) {
  reduced = ReducedGame(game)
  var search = Search(reduced), reached = List<(Mixture, Mixture)>()
  while not search.is_finished() {
    if search.step(reduced) is some(pair) { reached.push(pair) }
  }

  expect reached.has(propose_equilibrium(game, reduced))
}

test "one cell with another total spoils a constant sum, unless its choice was removed" {
  spoiled = game_of([[(1, 0), (0, 1)], [(0, 1), (1, -1)]])
  expect not has_constant_sum(spoiled, ReducedGame(spoiled))

  unspoiled = game_of([[(-5, 0), (-5, 0)], [(1, 0), (0, 1)], [(0, 1), (1, 0)]])
  expect has_constant_sum(unspoiled, ReducedGame(unspoiled))
}
