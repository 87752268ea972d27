// Finds the stable mixed strategies (Nash equilibria) of two players who choose at the same time,
// in exact fractions.

pub module

import ./src/assessment { check_size, is_exact, is_stable, outlook }
import ./src/attempt { begin, check_limit }
import ./src/dominance { are_outclassed, are_the_removals, is_unused, leaves_none_outclassed }
import ./src/exposure { is_safe_payoff, is_worst_case, measure }
import ./src/fraction
import ./src/game { payoffs_of }
import ./src/mixture
import ./src/progress { Progress, has_one_answer, is_answer }
import ./src/reduced { ReducedGame }
import ./src/rounding {
  closest_is_nearest, is_closest, is_near_shares, nearest_counts, round_mixture,
}
import ./src/solution { is_right, lists_one_twice, share_a_mixture }

pub type Fraction = fraction.Fraction
pub type Mixture = mixture.Mixture
pub type MixtureError = mixture.MixtureError
pub type Player = game.Player
pub type Game = game.Game
pub type GameError = game.GameError
pub type Solution = solution.Solution
pub type Equilibria = solution.Equilibria
pub type Equilibrium = solution.Equilibrium
pub type Attempt = attempt.Attempt
pub type Outcome = attempt.Outcome
pub type Findings = solution.Findings
pub type NegativeLimit = attempt.NegativeLimit
pub type Removal = dominance.Removal
pub type Assessment = assessment.Assessment
pub type Outlook = assessment.Outlook
pub type Exposure = exposure.Exposure
pub type WrongSize = assessment.WrongSize
pub type Rounding = rounding.Rounding
pub type TooFewTurns = rounding.TooFewTurns

// Removes the outclassed choices, and finds the equilibria. Those that use the fewest choices come
// first. The time grows exponentially with the number of choices that are left.
pub fn solve(game: Game) -> Solution {
  claim every found in result.equilibria.listed() { is_right(found, game) }
  claim result.equilibria.listed().size > 0 and not lists_one_twice(result.equilibria.listed())
  claim (result.equilibria is :incomplete(_)) == share_a_mixture(result.equilibria.listed())

  // Each removed choice paid strictly less than the one that's named, and no other choice does.
  claim are_outclassed(game, result.removed) and leaves_none_outclassed(game, result.removed)

  // No equilibrium, listed or not, uses a choice that was removed.
  claim every row: Mixture {
    every column: Mixture {
      if is_stable(game, row, column) {
        every removal in result.removed { is_unused(removal, row, column) }
      }
    }
  }

  // Any search of this game that finishes has this answer.
  claim every other: Solution {
    if is_answer(other, game) { identical(other, result) }
  } by {
    has_one_answer(game, other, result)
  }

  var progress = Progress(game, ReducedGame(game))
  while not progress.is_finished() {
    invariant progress.is_on_course(game) and are_the_removals(game, progress.removed())
    invariant every found in progress.reached { is_right(found, game) }

    progress.step(game)
  }

  progress.solution(game)
}

// Removes the outclassed choices, and finds every pure equilibrium, or a mixed one if there's none.
// Then it searches for the rest, for at most `limit` steps. Read the answer with `outcome`, and go
// on with `resume`.
pub fn solve_within(game: Game, limit: Int) -> Attempt fails NegativeLimit {
  claim succeeds == (limit >= 0)
  claim if succeeds { result.is_for(game) }
  claim if succeeds {
    0 <= result.steps() <= limit and (result.is_finished() or result.steps() == limit)
  }

  check_limit(limit)
  var attempt = begin(game)
  attempt.resume(limit)
  attempt
}

// A search that finished gives the same answer as solving with no limit.
pub proof fn finishing_is_solving(game: Game, limited: Attempt) {
  require limited.is_for(game), limited.is_finished()
  claim if limited.outcome() returns outcome and solve(game) returns unlimited {
    outcome is :finished(answer) and identical(answer, unlimited)
  }
}

// Measures how much each player could exploit the other's mixture.
pub fn assess(game: Game, row: Mixture, column: Mixture) -> Assessment fails WrongSize {
  claim succeeds == (row.size() == game.rows.size and column.size() == game.columns.size)
  claim if succeeds {
    is_exact(result.row, payoffs_of(game, :row), row, column)
      and is_exact(result.column, payoffs_of(game, :column), column, row)
  }

  claim if succeeds { result.row.gain.top() >= 0 and result.column.gain.top() >= 0 }
  claim if succeeds { result.is_equilibrium() == is_stable(game, row, column) }

  check_size(game, :row, row)
  check_size(game, :column, column)
  Assessment {
    row: outlook(payoffs_of(game, :row), row, column),
    column: outlook(payoffs_of(game, :column), column, row),
  }
}

// Measures how much one player's mixture could be exploited by an opponent who knows it.
pub fn exposure_of(game: Game, player: Player, mixture: Mixture) -> Exposure fails WrongSize {
  claim succeeds == (mixture.size() == game.choices(player).size)
  claim if succeeds { is_worst_case(result, payoffs_of(game, player), mixture) }
  claim if succeeds { is_safe_payoff(result.safe_payoff, payoffs_of(game, player)) }
  claim if succeeds { result.worst_payoff.compare(result.safe_payoff) <= 0 }

  check_size(game, player, mixture)
  measure(payoffs_of(game, player), mixture)
}

// Rounds a mixture to a whole number of turns. Each choice's count is its exact share of them,
// rounded to the nearest with a half going up. If those wouldn't add up to the turns, the shares
// that were closest to rounding the other way do so, and a tie favors the earlier choice.
pub fn round_to_turns(mixture: Mixture, turns: Int) -> Rounding fails TooFewTurns {
  claim succeeds == (turns >= 1)
  claim if succeeds {
    is_near_shares(result.counts, mixture, turns) and result.is_out_of(turns)
  }

  claim if succeeds { is_closest(result.counts, mixture, turns) }
  claim if succeeds and nearest_counts(mixture, turns).sum() == turns {
    result.counts == nearest_counts(mixture, turns)
  } by {
    closest_is_nearest(result.counts, mixture, turns)
  }

  // No count is negative, and a choice that's never made gets no turns.
  claim if succeeds {
    every choice, count in result.counts {
      count >= 0 and (count == 0 or mixture.weights[choice].value() > 0)
    }
  }

  if turns < 1 { fail TooFewTurns { turns } }
  round_mixture(mixture, turns)
}

// Rounding a rounded mixture to the same number of turns changes nothing.
pub proof fn rounding_again_changes_nothing(mixture: Mixture, turns: Int) {
  claim if round_to_turns(mixture, turns) returns once
      and round_to_turns(once.mixture, turns) returns twice {
    twice == once
  }
}
