// Solves a game within a limit on the search's steps.
import ./dominance { are_the_removals }
import ./game { Game }
import ./progress { Progress, is_answer }
import ./reduced { ReducedGame }
import ./solution {
  Equilibrium, Findings, Solution, gather_findings, is_right, lists_one_twice, share_a_mixture,
}
import ./start { find_start, lists_every_pure_one }

// A game that has been solved as far as a limit allowed.
pub type Attempt {
  game: Game,
  start: List<Equilibrium>,  // These were found before any step.
  progress: Progress,
}
  claim @start.size > 0
  claim every found in @start { is_right(found, @game) }
  claim every found in @progress.reached { is_right(found, @game) }
  claim lists_every_pure_one(@start, @game)
  claim are_the_removals(@game, @progress.removed())
  claim @progress.is_on_course(@game)

pub spec fn Attempt.is_for(self, game: Game) -> Bool { identical(@game, game) }

// Whether an equilibrium is in the list that `outcome` would give.
pub spec fn Attempt.lists(self, found: Equilibrium) -> Bool {
  @start.has(found) or @progress.reached.has(found)
}

pub type Outcome =
  // This is just what `solve` returns.
  | finished(Solution)
  // The limit ran out first, so the game may have other equilibria, or it may not.
  | stopped(Findings)

pub data NegativeLimit { limit: Int }

pub NegativeLimit is Shown {
  fn text(self) -> Text { "a limit can't be negative, and this one is {@limit}" }
}

// Returns the equilibria that are listed, whether or not the search finished.
pub fn Outcome.listed(self) -> [Equilibrium] {
  match self {
    :finished(solution) => solution.equilibria.listed()
    :stopped(findings) => findings.so_far
  }
}

pub fn check_limit(limit: Int) fails NegativeLimit {
  if limit < 0 { fail NegativeLimit { limit } }
}

// Does the work that no limit covers.
pub fn begin(game: Game) -> Attempt {
  claim result.is_for(game) and result.steps() == 0

  reduced = ReducedGame(game)
  start = find_start(game, reduced)
  Attempt { game, start, progress: Progress(game, reduced) }
}

// Takes up to `limit` more steps, from where the search stopped.
pub fn Attempt.resume(edit self, limit: Int) fails NegativeLimit {
  claim succeeds == (limit >= 0)
  claim if fails or (old self).is_finished() { identical(self, old self) }
  claim identical(@game, old @game)

  // It keeps to the limit, and stops short of it only if the search has finished.
  claim if succeeds { (old self).steps() <= @steps() <= (old self).steps() + limit }
  claim if succeeds { @is_finished() or @steps() == (old self).steps() + limit }

  // More steps never lose an equilibrium.
  claim every found: Equilibrium {
    if (old self).lists(found) { @lists(found) }
  }

  check_limit(limit)
  for _ in 0..limit {
    invariant @progress.is_on_course(@game)

    if @progress.is_finished() { break }
    @progress.step(@game)
  }
}

// Returns how many steps have been used in all.
pub fn Attempt.steps(self) -> Int { @progress.steps }

pub fn Attempt.is_finished(self) -> Bool { @progress.is_finished() }

// Returns what's known now. This copies and sorts the list, which `resume` doesn't.
pub fn Attempt.outcome(self) -> Outcome {
  claim (result is :finished(_)) == @is_finished()
  claim every found: Equilibrium { result.listed().has(found) == @lists(found) }
  claim result.listed().size > 0 and not lists_one_twice(result.listed())
  claim every found in result.listed() { is_right(found, @game) }
  claim lists_every_pure_one(result.listed(), @game)
  claim if result is :finished(solution) { is_answer(solution, @game) }
  claim match result {
    :finished(solution) => are_the_removals(@game, solution.removed)
      and (solution.equilibria is :incomplete(_)) == share_a_mixture(result.listed())
    :stopped(findings) => are_the_removals(@game, findings.removed)
      and findings.is_known_infinite == share_a_mixture(result.listed())
  }

  // The rest of the start goes last, since the steps have yet to reach it. So equilibria that use
  // the same choices are already in the order that they'll have in the end.
  reached = Set.of(@progress.reached)
  ahead = @start.filter(found => not reached.has(found))
  if not @is_finished() {
    return :stopped(gather_findings(@progress.reached + ahead, @progress.removed()))
  }

  if not ahead.is_empty() {
    panic("the search reaches each equilibrium that the start found")
  }

  :finished(@progress.solution(@game))
}
