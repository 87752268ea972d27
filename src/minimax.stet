// Finds a player's safest mixture, and the opponent's mixture that holds the player's best reply to
// the least.
//
// If that's v, the opponent's mixture divided by v is the point of the player's region whose
// weights have the largest sum, and the player's is in proportion to the lines' prices there, times
// their limits.
part of tableau

// Which edge the simplex method takes at each corner. Both reach the same safe payoff, but where
// several mixtures are safest they may end at different ones. Neither is always the quicker.
pub type EdgeRule =
  // This is quick to choose, but can go the long way round, as it does if the payoff is |i - j|.
  | steepest
  // This takes more choosing, and often far fewer moves. It's slower in a silent duel.
  | most_gain

// Returns the weights of the player's mixture and of the opponent's. Both come from one corner's
// equations, so neither is a blend of others that do as well.
pub fn minimax_weights(lines: [Line], rule: EdgeRule) -> (List<Whole>, List<Whole>) {
  require lines.size > 0

  var tableau = Tableau(lines, List.filled(lines[0].amounts.size, Whole.small(1)))
  match rule {
    :steepest => while tableau.climb() {}
    :most_gain => while tableau.climb_most() {}
  }

  prices = tableau.prices()
  (List.filled_by(lines.size, at => prices[at].mul(lines[at].limit)), tableau.corner().weights)
}

// The same as `climb`, but along the edge that raises the goal most, or the steepest in a tie.
fn Tableau.climb_most(edit self) -> Bool {
  var column = @steepest_column() else return false
  var row = @limiting_row(column)
  for other in 0..@nonbasic.size {
    if @raises_goal_more(other, row, column) { (row, column) = (@limiting_row(other), other) }
  }

  @pivot(row, column)
  true
}

// Whether a column's edge would raise the goal more than the pivot at `best_row` and `best_column`.
// An edge raises it by its slope times its length, and each row that it lowers limits that length.
fn Tableau.raises_goal_more(self, column: Int, best_row: Int, best_column: Int) -> Bool {
  if @goal()[column].sign() >= 0 { return false }

  // The edge has to be longer than the ratio of these two.
  above = @goal()[best_column].neg().mul(@value(best_row))
  below = @goal()[column].neg().mul(@equations[best_row][best_column])
  every row in 0..@basic.size {
    rate = @equations[row][column]
    rate.sign() <= 0 or cross_sign(@value(row), below, above, rate) > 0
  }
}
