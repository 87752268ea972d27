// Finds a player's safest mixture, and the opponent's mixture that holds the player's best reply to
// the least.
//
// If that's v, the opponent's mixture divided by v is the point of the player's region whose
// weights have the largest sum, and the player's is in proportion to the lines' prices there, times
// their limits.
part of tableau

// Starts where every weight is 0, with the sum of the weights as the goal.
pub fn Tableau.for_minimax(lines: [Line]) -> Tableau {
  require lines.size > 0

  Tableau(lines, List.filled(lines[0].amounts.size, Whole.small(1)))
}

// Returns the weights of the player's mixture and of the opponent's, once the goal is largest.
// Both come from one corner's equations, so neither is a blend of others that do as well.
pub fn Tableau.minimax_weights(self, lines: [Line]) -> (List<Whole>, List<Whole>) {
  require @steepest_column() is none

  prices = @prices()
  (List.filled_by(lines.size, at => prices[at].mul(lines[at].limit)), @corner().weights)
}
