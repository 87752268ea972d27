// Removes the choices that are always worse than another (iterated strict dominance).
import big { Integer }
import ./assessment { is_stable }
import ./game { Game, Player, payoffs_of }
import ./mixture { Mixture, sum_of }
import ./payoffs { Payoffs, value_at }

part proofs/dominance

// A choice paid strictly less than another, against everything that the opponent had left.
pub data Removal { player: Player, choice: Int, outclassed_by: Int }

// Which choices are left, and how the others went, in order.
pub data Reduction { kept_rows: List<Bool>, kept_columns: List<Bool>, removed: List<Removal> }

// Removing one player's choice may leave one of the other's outclassed, so the players take turns,
// until neither has anything to remove.
pub fn reduce(game: Game) -> Reduction {
  claim result.kept_rows.size == game.rows.size and result.kept_columns.size == game.columns.size
  claim loses_no_equilibrium(game, result.kept_rows, result.kept_columns)
  claim are_gone(result.removed, result.kept_rows, result.kept_columns)

  var rows = List.filled(game.rows.size, true), columns = List.filled(game.columns.size, true)
  var removed = List<Removal>()
  loop {
    invariant loses_no_equilibrium(game, rows, columns)
    invariant are_gone(removed, rows, columns)
    decreases rows.count(is_kept => is_kept) + columns.count(is_kept => is_kept)

    row_removals = remove_outclassed(:row, payoffs_of(game, :row), edit rows, columns)
    column_removals = remove_outclassed(:column, payoffs_of(game, :column), edit columns, rows)
    removed.extend(row_removals)
    removed.extend(column_removals)
    if column_removals.is_empty() { break }
  }

  Reduction { kept_rows: rows, kept_columns: columns, removed }
}

fn remove_outclassed(
  player: Player,
  payoffs: Payoffs,
  edit kept: [Bool],
  opposing_kept: [Bool],
) -> List<Removal> {
  require kept.size == payoffs.size(), opposing_kept.size == payoffs.opponent_size
  claim loses_no_reply(payoffs, old kept, kept, opposing_kept)
  claim every choice, is_kept in kept {
    if is_kept { (old kept)[choice] }
  }

  claim every removal in result {
    removal.player == player and kept.get(removal.choice) == false
  }

  claim kept.count(is_kept => is_kept) + result.size == (old kept).count(is_kept => is_kept)

  var removed = List<Removal>()
  for choice in 0..kept.size {
    if not kept[choice] { continue }
    outclassed_by = find_better(payoffs, choice, kept, opposing_kept) else continue
    prove every own: Mixture {
      every opposing: Mixture {
        if is_reply(payoffs, own, opposing, opposing_kept) { value_at(own.weights, choice) == 0 }
      }
    } by {
      outclassed_choice_is_unused(payoffs, own, opposing, opposing_kept, outclassed_by, choice)
    }

    kept[choice] = false
    removed.push(Removal { player, choice, outclassed_by })
  }

  removed
}

// Returns the first of the kept choices that outclasses this one.
fn find_better(payoffs: Payoffs, choice: Int, kept: [Bool], opposing_kept: [Bool]) -> Int? {
  require 0 <= choice < kept.size,
    kept.size == payoffs.size(),
    opposing_kept.size == payoffs.opponent_size
  claim if result is some(better) { outclasses(payoffs, better, choice, opposing_kept) }

  line = payoffs.amounts[choice]
  for other, other_line in payoffs.amounts {
    if kept[other] and is_always_more(other_line, line, opposing_kept) { return other }
  }

  none
}

fn is_always_more(larger: [Integer], smaller: [Integer], kept: [Bool]) -> Bool {
  require larger.size == kept.size, smaller.size == kept.size
  claim result == every j in 0..kept.size {
    if kept[j] { larger[j].value() > smaller[j].value() }
  }

  for j, is_kept in kept {
    if is_kept and larger[j].compare(smaller[j]) <= 0 { return false }
  }

  true
}

// The claims are written in terms of these definitions, which are never compiled.

// Whether every equilibrium of the game uses only the kept choices.
pub spec fn loses_no_equilibrium(game: Game, rows: [Bool], columns: [Bool]) -> Bool {
  every row: Mixture {
    every column: Mixture {
      if is_stable(game, row, column) { keeps_to(row, rows) and keeps_to(column, columns) }
    }
  }
}

pub spec fn keeps_to(mixture: Mixture, kept: [Bool]) -> Bool {
  every choice in 0..kept.size { kept[choice] or value_at(mixture.weights, choice) == 0 }
}

pub spec fn are_gone(removed: [Removal], rows: [Bool], columns: [Bool]) -> Bool {
  every removal in removed {
    match removal.player {
      :row => rows.get(removal.choice) == false
      :column => columns.get(removal.choice) == false
    }
  }
}

pub spec fn is_unused(removal: Removal, row: Mixture, column: Mixture) -> Bool {
  match removal.player {
    :row => value_at(row.weights, removal.choice) == 0
    :column => value_at(column.weights, removal.choice) == 0
  }
}
