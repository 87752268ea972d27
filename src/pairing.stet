// Finds one equilibrium by following a path through both players' regions (Lemke and Howson).
//
// A choice has a weight in its own player's Tableau and a slack in the other's, and each of the two
// is the other's *partner*. Two corners are in equilibrium if one of every two partners is 0, since
// then each choice is unused or a best reply. That holds where all the weights are 0. The path
// raises one weight from there, and then always the partner of the variable that has just fallen
// to 0. The lexicographic rule leaves it just one way on, so it can't come back, and has to end.
part of tableau

// Takes each player's lines, and returns each one's weights in an extreme equilibrium.
pub fn paired_weights(first_lines: [Line], second_lines: [Line]) -> (List<Whole>, List<Whole>) {
  var first = Tableau.without_goal(second_lines), second = Tableau.without_goal(first_lines)

  // Only this weight and its partner may both be above 0, so the path ends when either falls.
  start = 0
  var rising = start
  loop {
    fallen = first.raise(rising)
    if fallen == start { break }
    rising = second.partner(second.raise(first.partner(fallen)))
    if rising == start { break }
  }

  (first.corner().weights, second.corner().weights)
}

// Raises a nonbasic variable until another falls to 0, and returns that one.
fn Tableau.raise(edit self, variable: Int) -> Int {
  column = @nonbasic.find(variable) else panic("the path raises only a variable that's 0")
  @pivot(@limiting_row(column), column)
  @nonbasic[column]
}

// Returns the number that a variable's partner has in the other player's Tableau.
fn Tableau.partner(self, variable: Int) -> Int {
  first_slack = @nonbasic.size
  if variable < first_slack { variable + @basic.size } else { variable - first_slack }
}
