// Follows small random games through every limit, and compares what's listed with `solve`'s list.
import equilibria { Equilibrium, Game, Solution, solve, solve_within }
import random
import ./helpers { game_by, game_of }

// Most have ties. In half of them the interests are opposed, so there's often no pure equilibrium.
fn random_game(edit rng: random.Rng, most_choices: Int) -> Game {
  (rows, columns) = (rng.between(1, most_choices), rng.between(1, most_choices))
  values = [2, 3, 5, Int.max_value()][rng.below(4)]
  is_opposed = rng.below(2) == 0
  game_by(rows, columns, (_, _) => {
    payoff = rng.below(values)
    (payoff, if is_opposed { -payoff } else { rng.below(values) })
  })
}

fn is_pure(found: Equilibrium) -> Bool {
  found.row.choices_in_use().size == 1 and found.column.choices_in_use().size == 1
}

// Takes one step at a time, and checks each answer against the one before and the finished one.
fn expect_steady_progress(game: Game) {
  solution = solve(game)
  all = solution.equilibria.listed()
  var attempt = solve_within(game, 0), limit = 0
  var before = copy attempt.outcome().listed()
  pure = all.filter(found => is_pure(found))
  if pure.is_empty() { expect before.size == 1 } else { expect before == pure }
  expect attempt.is_finished() == leaves_one_choice_each(game, solution)

  while attempt.outcome() is :stopped(findings) {
    list = findings.so_far
    expect attempt.steps() == limit and not attempt.is_finished()
    expect findings.removed == solution.removed
    expect list == all.filter(found => list.has(found))
    expect before.all(found => list.has(found)) and list.size <= before.size + 1
    expect findings.is_known_infinite
      == list.any(a => list.any(b => a != b and (a.row == b.row or a.column == b.column)))

    before = list
    attempt.resume(1)
    limit += 1
  }

  expect attempt.steps() == limit and attempt.is_finished()
  expect attempt.outcome() == :finished(solution)
}

fn leaves_one_choice_each(game: Game, solution: Solution) -> Bool {
  solution.removed.count(removal => removal.player is :row) == game.rows.size - 1
    and solution.removed.count(removal => removal.player is :column) == game.columns.size - 1
}

test "each limit lists part of the finished list, in its order, and loses nothing" (seed: Int) {
  var rng = random.new(seed)
  for _ in 0..5 { expect_steady_progress(random_game(edit rng, 5)) }
}

test "so does each limit, in every 2 by 2 game with payoffs of 0 and 1" {
  for number in 0..256 {
    expect_steady_progress(game_by(2, 2, (i, j) => {
      cell = number >> (4 * i + 2 * j)
      (cell % 2, cell / 2 % 2)
    }))
  }
}

// Random games hardly ever have this.
test "the start's mixed equilibrium may come after another that uses just the same choices" {
  game = game_of([[(0, 2), (2, 0)], [(2, 3), (1, 3)], [(3, 0), (0, 2)]])
  all = copy solve(game).equilibria.listed()
  expect all.map(found => "{found.row} {found.column}")
    == ["[0, 1, 0] [1/2, 1/2]", "[0, 1, 0] [1/3, 2/3]"]
  expect solve_within(game, 0).outcome().listed() == all[1..]
  expect_steady_progress(game)
}

test "a limit gives the same answer however it's split up" (seed: Int, limits: List<u8>) {
  var rng = random.new(seed)
  game = random_game(edit rng, 7)
  var attempt = solve_within(game, 0), total = 0
  for limit in limits {
    attempt.resume(limit)
    total += limit
    at_once = solve_within(game, total)
    expect (attempt.steps(), attempt.outcome()) == (at_once.steps(), at_once.outcome())
  }
}

test "continuing a copy leaves the original where it was" {
  game = game_by(4, 4, (i, j) => (Int(i == j), 0))
  var original = solve_within(game, 20)
  var other = copy original
  other.resume(1_000_000)
  expect original.steps() == 20 and original.outcome() == solve_within(game, 20).outcome()
  original.resume(1_000_000)
  expect original.steps() == other.steps() and original.outcome() == other.outcome()
}

test "a 50 by 50 game gets an equilibrium at once, with or without ties" {
  var rng = random.new(1)
  values = each(2, 5, 100)
  game = game_by(50, 50, (_, _) => {
    payoff = rng.below(values)
    (payoff, -payoff)
  })

  attempt = solve_within(game, 1_000)
  expect attempt.steps() == 1_000
    and attempt.outcome() is :stopped(findings)
    and not findings.so_far.is_empty()
    and not is_pure(findings.so_far[0])
}
