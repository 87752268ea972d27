import random
import ./dominance { reduce }
import ./examples { game_of, mix, rock_paper_scissors }

test "the path ends at a game's only equilibrium" {
  game = rock_paper_scissors()
  expect Search(game, reduce(game)).any_equilibrium() == (Mixture.even(3), Mixture.even(3))
}

test "the path leaves out a removed choice, and either player may lead" {
  game = game_of([[(-9, 0), (-9, 0)], [(3, 0), (0, 1)], [(1, 0), (1, 0)], [(0, 2), (3, 0)]])
  expect Search(game, reduce(game)).any_equilibrium() == (mix("0 2/3 0 1/3"), mix("1/2 1/2"))
}

test "the path ends at an equilibrium that the steps reach, whatever the ties" (seed: Int) {
  var rng = random.new(seed)
  for values in [1, 2, 3, 5, 100] {
    (rows, columns) = (rng.between(1, 6), rng.between(1, 6))
    game = game_of(List.filled_by(rows, _ => List.filled_by(columns, _ => {
      // Interests are mostly opposed, so that paths are long.
      payoff = rng.below(values)
      (payoff, if rng.below(4) == 0 { rng.below(values) } else { values - 1 - payoff })
    })))

    var search = Search(game, reduce(game)), reached = List<(Mixture, Mixture)>()
    end = search.any_equilibrium()
    while not search.is_finished() {
      if search.step() is some(pair) { reached.push(pair) }
    }

    expect reached.has(end)
  }
}
