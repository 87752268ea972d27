// The steps that both ways of solving take. Where they lead depends only on the game and on how
// many were taken, and that's why the two ways agree.
import ./dominance { Removal }
import ./game { Game }
import ./reduced { ReducedGame }
import ./search { Search }
import ./solution { Equilibrium, Solution, conclude, confirm, is_right }

part proofs/progress

pub type Progress {
  reduced: ReducedGame,
  search: Search,
  pub readonly steps: Int,
  pub readonly reached: List<Equilibrium>,  // These are in the order in which they were found.
}

// Sets out to search what's left of a game.
pub fn Progress.new(game: Game, take reduced: ReducedGame) -> Progress {
  claim identical(result.removed(), (old reduced).removed[..]) and result.steps == 0
  claim every found in result.reached { is_right(found, game) }

  search = Search(reduced)
  var progress = Progress { reduced, search, steps: 0, reached: [] }

  // With one choice each there's nothing to search for, so those few steps aren't counted.
  if progress.removed().size == game.rows.size + game.columns.size - 2 {
    while not progress.is_finished() { progress.step(game) }
    progress.steps = 0
  }

  progress
}

pub fn Progress.removed(self) -> [Removal] { @reduced.removed }

pub fn Progress.is_finished(self) -> Bool { @search.is_finished() }

pub fn Progress.step(edit self, game: Game) {
  require not @is_finished()
  claim identical(@reduced, old @reduced) and @steps == old @steps + 1
  claim every found in old @reached { @reached.has(found) }
  claim every found in @reached { (old @reached).has(found) or is_right(found, game) }

  @steps += 1
  if @search.step(@reduced) is some((row, column)) { @reached.push(confirm(game, row, column)) }
}

// Returns the answer of a search that has finished.
pub fn Progress.solution(self, game: Game) -> Solution {
  require @is_finished()
  proved require @is_on_course(game)
  claim is_answer(result, game)
  claim is_permutation(result.equilibria.listed(), @reached)
    and identical(result.removed, @reduced.removed)

  conclude(game, @reached, @removed())
}
