// The steps that both ways of solving take. Where they lead depends only on the game and on how
// many were taken, and that's why the two ways agree.
import ./dominance { Removal, are_the_removals, reduce }
import ./game { Game }
import ./search { Search }
import ./solution { Equilibrium, Solution, conclude, confirm, is_right }

part proofs/progress

pub type Progress {
  pub readonly removed: List<Removal>,
  pub readonly steps: Int,
  pub readonly search: Search,
  pub readonly reached: List<Equilibrium>,  // These are in the order in which they were found.
}

// Removes the outclassed choices, and sets out to search the rest.
pub fn Progress.new(game: Game) -> Progress {
  claim are_the_removals(game, result.removed) and result.steps == 0
  claim every found in result.reached { is_right(found, game) }

  reduction = reduce(game)
  search = Search(game, reduction)
  var progress = Progress { removed: reduction.removed, steps: 0, search, reached: [] }

  // With one choice each there's nothing to search for, so those few steps aren't counted.
  if progress.removed.size == game.rows.size + game.columns.size - 2 {
    while not progress.is_finished() { progress.step(game) }
    progress.steps = 0
  }

  progress
}

pub fn Progress.is_finished(self) -> Bool { @search.is_finished() }

pub fn Progress.step(edit self, game: Game) {
  require not @is_finished()
  claim identical(@removed, old @removed) and @steps == old @steps + 1
  claim every found in old @reached { @reached.has(found) }
  claim every found in @reached { (old @reached).has(found) or is_right(found, game) }

  @steps += 1
  if @search.step() is some((row, column)) { @reached.push(confirm(game, row, column)) }
}

// Returns the answer of a search that has finished.
pub fn Progress.solution(self, game: Game) -> Solution {
  require @is_finished()
  proved require @is_on_course(game)
  claim is_answer(result, game)
  claim is_permutation(result.equilibria.listed(), @reached) and identical(result.removed, @removed)

  conclude(game, @reached, @removed)
}
