// Solves the forecasting game at its full size, and checks the answers and the memory that they
// took.
import equilibria { Fraction, Game, Player, solve, solve_within }
import random
import unix { Process }

fn main() {
  guesses = List.filled_by(3_001, guess => guess)
  var shuffled = copy guesses, rng = random.new(1)
  rng.shuffle(edit shuffled)
  check_answer(:column, guesses)
  check_answer(:row, guesses)
  check_answer(:column, shuffled)

  game = forecasting(:column, guesses)
  var in_parts = solve_within(game, 3_000)
  in_parts.resume(7_000)
  at_once = solve_within(game, 10_000)
  if (in_parts.steps(), in_parts.outcome()) != (at_once.steps(), at_once.outcome()) {
    panic("3,000 steps and then 7,000 should give what 10,000 do")
  }

  check_memory(50)
}

// One player picks 0 or the largest guess, and the guesser pays them the square of the error.
fn forecasting(guesser: Player, guesses: [Int]) -> Game {
  truths = [0, guesses.size - 1]
  (truth_names, guess_names) = (truths.map(truth => "{truth}"), guesses.map(guess => "{guess}"))
  if guesser is :column {
    cells =
      truths.map(truth => guesses.map(guess => ((truth - guess).pow(2), -(truth - guess).pow(2))))
    return Game.of_ints(truth_names, guess_names, cells)
  }

  cells =
    guesses.map(guess => truths.map(truth => (-(truth - guess).pow(2), (truth - guess).pow(2))))
  Game.of_ints(guess_names, truth_names, cells)
}

fn check_answer(guesser: Player, guesses: [Int]) {
  game = forecasting(guesser, guesses)
  solution = solve(game)
  :incomplete(list) = solution.equilibria else panic("the list should be incomplete")
  if not solution.removed.is_empty() { panic("nothing should be removed") }

  shown = list.map(found => if guesser is :column {
    "{found.row} {game.describe(:column, found.column)} {found.row_payoff} {found.column_payoff}"
  } else {
    "{found.column} {game.describe(:row, found.row)} {found.column_payoff} {found.row_payoff}"
  })

  expected: List<Text> = [
    "[2999/6000, 3001/6000] 1500 1 2250000 -2250000",
    "[3001/6000, 2999/6000] 1500 1 2250000 -2250000",
  ]
  if shown != expected { panic("the list shouldn't be {shown}") }
}

fn check_memory(megabytes: Int) {
  :ok(_, _, peak) = Process.resource_usage() else panic("the memory should be known")
  if peak > megabytes * 1_000_000 {
    panic("it took {peak / 1_000_000} MB, and not under {megabytes}")
  }
}
