// Solves a game within a limit on the search's steps.
import ./dominance { Removal, reduce }
import ./game { Game }
import ./mixture { Mixture }
import ./pure { pure_equilibria }
import ./search { Search }
import ./solution { Equilibrium, Findings, Solution, conclude, confirm, sum_up }

// A game that has been solved as far as a limit allowed.
pub type Attempt {
  pub readonly steps: Int,  // This is how many have been used in all.
  game: Game,
  removed: List<Removal>,
  search: Search,
  start: List<Equilibrium>,    // These were found before any step.
  reached: List<Equilibrium>,  // The steps found these, in this order.
}

pub type Outcome =
  // This is just what `solve` returns.
  | finished(Solution)
  // The limit ran out first, so the game may have other equilibria, or it may not.
  | stopped(Findings)

pub data NegativeLimit { limit: Int }

pub NegativeLimit is Shown {
  fn text(self) -> Text { "a limit can't be negative, and this one is {@limit}" }
}

// Returns the equilibria that are listed, whether or not the search finished.
pub fn Outcome.listed(self) -> [Equilibrium] {
  match self {
    :finished(solution) => solution.equilibria.listed()
    :stopped(findings) => findings.so_far
  }
}

pub fn check_limit(limit: Int) fails NegativeLimit {
  if limit < 0 { fail NegativeLimit { limit } }
}

// Does the work that no limit covers.
pub fn begin(game: Game) -> Attempt {
  reduction = reduce(game)
  var search = Search(game, reduction)
  var start = pure_equilibria(game).map(((row, column)) => {
    confirm(game, Mixture.only(row, game.rows.size), Mixture.only(column, game.columns.size))
  })

  if start.is_empty() {
    (row, column) = search.any_equilibrium()
    start.push(confirm(game, row, column))
  }

  // With one choice each there's nothing to search for, so those few steps aren't counted.
  var reached = List<Equilibrium>()
  if reduction.removed.size == game.rows.size + game.columns.size - 2 {
    while not search.is_finished() { take_step(game, edit search, edit reached) }
  }

  Attempt { steps: 0, game, removed: reduction.removed, search, start, reached }
}

// Takes up to `limit` more steps, from where the search stopped.
pub fn Attempt.resume(edit self, limit: Int) fails NegativeLimit {
  check_limit(limit)
  for _ in 0..limit {
    if @search.is_finished() { break }
    take_step(@game, edit @search, edit @reached)
    @steps += 1
  }
}

fn take_step(game: Game, edit search: Search, edit reached: List<Equilibrium>) {
  if search.step() is some((row, column)) { reached.push(confirm(game, row, column)) }
}

pub fn Attempt.is_finished(self) -> Bool { @search.is_finished() }

// Returns what's known now. This copies and sorts the list, which `resume` doesn't.
pub fn Attempt.outcome(self) -> Outcome {
  // The rest of the start goes last, since the steps have yet to reach it. So equilibria that use
  // the same choices are already in the order that they'll have in the end.
  reached = Set.of(@reached)
  ahead = @start.filter(found => not reached.has(found))
  if not @is_finished() { return :stopped(sum_up(@reached + ahead, @removed)) }

  if not ahead.is_empty() {
    panic("the search reaches each equilibrium that the start found")
  }

  :finished(conclude(@game, @reached, @removed))
}
