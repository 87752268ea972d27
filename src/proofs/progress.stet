// Replays a game's search from the beginning, to show that it can end in only one answer. Nothing
// here is ever run.
part of progress

// Whether this is where a game's search stands after this many steps.
pub spec fn Progress.is_on_course(self, game: Game) -> Bool {
  @steps >= 0 and after(@steps, game) is some(progress) and identical(progress, self)
}

// Whether a game's search finishes with this answer.
pub spec fn is_answer(solution: Solution, game: Game) -> Bool {
  any steps: Int { ends_with(solution, steps, game) }
}

spec fn ends_with(solution: Solution, steps: Int, game: Game) -> Bool {
  steps >= 0
    and after(steps, game) is some(last)
    and last.is_finished()
    and answer_at(last, game) is some(answer)
    and identical(answer, solution)
}

// This is none if the search finishes in fewer steps.
spec fn after(steps: Int, game: Game) -> Progress? {
  if steps <= 0 { first(game) } else { next(try after(steps - 1, game), game) }
}

// These three call the real code. To a proof, each is none if that code doesn't return.
fn first(game: Game) -> Progress? { Progress(game, ReducedGame(game)) }

fn next(progress: Progress, game: Game) -> Progress? {
  if progress.is_finished() { return none }
  var stepped = copy progress
  stepped.step(game)
  stepped
}

fn answer_at(last: Progress, game: Game) -> Solution? {
  conclude(game, last.reached, last.removed())
}

pub proof fn has_one_answer(game: Game, solution: Solution, other: Solution) {
  require is_answer(solution, game), is_answer(other, game)
  claim identical(solution, other)

  prove every end: Int {
    every later: Int {
      if ends_with(solution, end, game) and ends_with(other, later, game) { end == later }
    }
  } by {
    nothing_follows_the_end(game, end, later)
    nothing_follows_the_end(game, later, end)
  }
}

proof fn nothing_follows_the_end(game: Game, end: Int, later: Int) {
  claim if 0 <= end < later and after(end, game) is some(last) and last.is_finished() {
    after(later, game) is none
  }

  if 0 <= end < later { nothing_follows_the_end(game, end, later - 1) }
}
