// Simple games with no pure equilibrium, which a limit of 0 should answer at once.
import equilibria { Equilibrium, Fraction, Game, Mixture, solve_within }
import /src/examples { game_of }
import ./larger_games { game_by, names }
import ./within_a_limit { findings_of, shown }

// The two usual ways to list the gestures of rock, paper, scissors.
pub type Listing =
  // Each beats the next half of the circle.
  | circle
  // The later of two wins if their positions differ by an odd number, and else the earlier does.
  | alternating

// Returns 1 if gesture i beats gesture j, 0 for a draw, and -1 if it loses.
pub fn Listing.lead(self, count: Size, i: Int, j: Int) -> Int {
  if i == j { return 0 }
  wins = match self {
    :circle => (j - i).floor_mod(count) <= count / 2
    :alternating => (i > j) == ((i - j).abs() % 2 == 1)
  }

  if wins { 1 } else { -1 }
}

// The payoffs are for a win, a draw and a loss.
fn gestures(count: Size, listing: Listing, payoffs: [Int; 3]) -> Game {
  game_by(count, count, (i, j) => {
    lead = listing.lead(count, i, j)
    (payoffs[1 - lead], payoffs[1 + lead])
  })
}

fn all_even(count: Size, payoff: Fraction) -> Equilibrium {
  even = Mixture.even(count)
  Equilibrium { row: even, column: even, row_payoff: payoff, column_payoff: payoff }
}

test "with many gestures in a circle, both start by making each equally often" {
  count = each(49, 101)
  attempt = solve_within(gestures(count, :circle, [1, 0, -1]), 0)
  expect attempt.steps() == 0 and findings_of(attempt).removed.is_empty()
  expect findings_of(attempt).so_far == [all_even(count, Fraction(0))]
}

test "so they do in the other usual order, when a win pays 2 and a draw 1" {
  expect findings_of(solve_within(gestures(49, :alternating, [2, 1, 0]), 0)).so_far
    == [all_even(49, Fraction(1))]
}

test "49 gestures start when a win pays 3 and a draw 1, though the totals differ" {
  expect findings_of(solve_within(gestures(49, :circle, [3, 1, 0]), 0)).so_far.size == 1
}

test "with 7 such gestures, making each equally often is the only equilibrium" {
  var attempt = solve_within(gestures(7, :circle, [3, 1, 0]), 0)
  attempt.resume(1_000_000)
  expect attempt.outcome() is :finished(solution)
    and solution.equilibria == :complete([all_even(7, Fraction(10, 7))])
}

// What the row player gets from firing at time i / n against j / n, times n².
pub fn duel_payoff(n: Size, i: Int, j: Int) -> Int { (i - j) * n + (j - i).sign() * i * j }

test "a silent duel with 101 times to fire starts with a mixture that pays 0" {
  n = 101
  cells = List.filled_by(n, i => List.filled_by(n, j => {
    (Fraction(duel_payoff(n, i, j), n * n), Fraction(-duel_payoff(n, i, j), n * n))
  }))

  findings = findings_of(solve_within(Game(names(n), names(n), cells), 0))
  [found] = findings.so_far else panic("there should be one")
  expect findings.removed.size == 36
  expect found.row.choices_in_use().size > 1 and found.column.choices_in_use().size > 1
  expect (found.row_payoff, found.column_payoff) == (Fraction(0), Fraction(0))
}

test "matching pennies starts with just one copy of a repeated column, and never a blend" {
  game = game_of([[(1, -1), (1, -1), (-1, 1)], [(-1, 1), (-1, 1), (1, -1)]])
  both: List<Text> = ["[1/2, 1/2] [1/2, 0, 1/2] 0 0", "[1/2, 1/2] [0, 1/2, 1/2] 0 0"]
  var attempt = solve_within(game, 0)
  expect shown(findings_of(attempt).so_far) is [first] and both.has(first)

  attempt.resume(1_000_000)
  :finished(solution) = attempt.outcome() else panic("the search should have finished")
  expect solution.equilibria is :incomplete(list) and shown(list) == both
}
