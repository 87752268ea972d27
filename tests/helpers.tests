// Every helper that more than one file of tests uses. The plain solver is apart, in model.tests.
import equilibria { Attempt, Equilibrium, Findings, Fraction, Game, Mixture, Solution, solve }
import ./model { Odds }

// Making games and mixtures. Each choice is named by its position: "0", "1" and so on.

pub fn game_of(cells: [List<(Int, Int)>]) -> Game {
  Game.of_ints(names(cells.size), names(cells[0].size), cells) catch error { panic("{error}") }
}

pub fn game_of_fractions(cells: [List<(Fraction, Fraction)>]) -> Game {
  Game(names(cells.size), names(cells[0].size), cells) catch error { panic("{error}") }
}

pub fn game_by(rows: Size, columns: Size, cell: fn(Int, Int) -> (Int, Int)) -> Game {
  game_of(List.filled_by(rows, i => List.filled_by(columns, j => cell(i, j))))
}

fn names(count: Size) -> List<Text> { List.filled_by(count, at => "{at}") }

// Reads a mixture such as "1/3 0 2/3".
pub fn mix(text: Str) -> Mixture {
  probabilities = text.words().map(word => Fraction.parse(word) else panic("not a fraction"))
  Mixture(probabilities) catch error { panic("{error}") }
}

// Well-known games.

pub fn battle_of_the_sexes() -> Game { game_of([[(3, 2), (0, 0)], [(0, 0), (2, 3)]]) }

pub fn rock_paper_scissors() -> Game {
  game_of([[(0, 0), (-1, 1), (1, -1)], [(1, -1), (0, 0), (-1, 1)], [(-1, 1), (1, -1), (0, 0)]])
}

// The two usual ways to list the gestures of rock, paper, scissors.
pub type Listing =
  // Each beats the next half of the circle.
  | circle
  // The later of two wins if their positions differ by an odd number, and else the earlier does.
  | alternating

// Returns 1 if gesture i beats gesture j, 0 for a draw, and -1 if it loses.
pub fn Listing.lead(self, count: Size, i: Int, j: Int) -> Int {
  if i == j { return 0 }
  wins = match self {
    :circle => (j - i).floor_mod(count) <= count / 2
    :alternating => (i > j) == ((i - j).abs() % 2 == 1)
  }

  if wins { 1 } else { -1 }
}

// What the row player gets in a silent duel, from firing at time i / n against j / n, times n².
pub fn duel_payoff(n: Size, i: Int, j: Int) -> Int { (i - j) * n + (j - i).sign() * i * j }

// Reading what the package returns.

// Shows each equilibrium as its two mixtures and its two payoffs.
pub fn shown(list: [Equilibrium]) -> List<Text> {
  list.map(found => "{found.row} {found.column} {found.row_payoff} {found.column_payoff}")
}

pub fn complete_list(game: Game) -> List<Equilibrium> {
  :complete(list) = solve(game).equilibria else panic("the list should be complete")
  list
}

pub fn findings_of(attempt: Attempt) -> Findings {
  :stopped(findings) = attempt.outcome() else panic("the search should have stopped")
  findings
}

pub fn solution_of(attempt: Attempt) -> Solution {
  :finished(solution) = attempt.outcome() else panic("the search should have finished")
  solution
}

pub fn odds_of(mixture: Mixture) -> Odds {
  mixture.weights.map(weight => weight.to_int() else panic("these games are small"))
}
