// Visits the corners of a Tableau's region, by reverse search (Avis and Fukuda).
//
// Stepping downhill by a fixed rule leads from every corner to the starting one, so those steps
// form a tree. The search walks that tree outward, and needn't remember most of the corners it has
// seen.
part of tableau

pub data Corner {
  weights: List<Whole>,    // These are in proportion to the corner's coordinates.
  tight_lines: List<Int>,  // These are in order.
}

// A walk that can be put aside after any step.
pub type Corners {
  path: List<Visit>,  // This leads from the starting corner to the one that the walk is at.
  // The other columns' variables stay at 0, since raising one would lower the caller's goal.
  free_columns: List<Int>,
  // Where more lines meet than a corner needs, several tableaus may stand for that one corner.
  seen_ties: Set<List<Int>>,
}

type Visit {
  tableau: Tableau,
  is_reported: Bool = false,
  untried: Size,  // This many of the free columns' edges are left to try, from the last one back.
}

// Starts a walk over the corners where the goal is largest, from one of them. If the goal is all
// zeros, that's every corner.
pub fn Tableau.best_corners(take self) -> Corners {
  require @steepest_column() is none

  // The search's height is the sum of the free variables, which is 0 only at this corner.
  var free_columns = List<Int>()
  edit height = @equations[@basic.size]
  for column in 0..@nonbasic.size {
    if height[column].is_zero() {
      free_columns.push(column)
      height[column] = @divisor.neg()
    }
  }

  start = Visit { tableau: self, untried: free_columns.size }
  Corners { path: [start], free_columns, seen_ties: Set() }
}

pub fn Corners.is_finished(self) -> Bool { @path.is_empty() }

// Reports the corner that the walk has reached, tries one of its edges, or goes back from it. Each
// corner is returned by just one step.
pub fn Corners.step(edit self) -> Corner? {
  require not @is_finished()

  edit visit = @path[@path.size - 1]
  if not visit.is_reported {
    visit.is_reported = true
    if visit.tableau.is_tied() {
      variables = visit.tableau.positive_variables()
      if @seen_ties.has(variables) { return none }
      @seen_ties.add(variables)
    }

    return visit.tableau.corner()
  }

  if visit.untried == 0 {
    _ = @path.pop()
    return none
  }

  visit.untried -= 1
  if visit.tableau.child(@free_columns[visit.untried], @free_columns) is some(child) {
    @path.push(Visit { tableau: child, untried: @free_columns.size })
  }

  none
}

// Returns the neighbor along a column's edge, if its downhill step leads back here. That step
// raises the lowest-numbered variable that would reduce the height.
fn Tableau.child(self, column: Int, free_columns: [Int]) -> Tableau? {
  if @goal()[column].sign() >= 0 { return none }
  row = @limiting_row(column)
  for other in free_columns {
    if other == column or @nonbasic[other] > @basic[row] { continue }

    // This is the sign that the pivot would give the height's entry in the other column.
    if @determinant_sign(@basic.size, row, other, column) > 0 { return none }
  }

  var child = self
  child.pivot(row, column)
  child
}

// Returns a basic variable's value, times the divisor.
fn Tableau.value(self, row: Int) -> read Whole { @equations[row][@nonbasic.size] }

fn Tableau.is_tied(self) -> Bool {
  any row in 0..@basic.size { @value(row).is_zero() }
}

// No two corners have the same ones.
fn Tableau.positive_variables(self) -> List<Int> {
  var variables = List<Int>()
  for row, variable in @basic {
    if not @value(row).is_zero() { variables.push(variable) }
  }

  variables.sorted()
}

pub fn Tableau.corner(self) -> Corner {
  first_slack = @nonbasic.size
  var weights = List.filled(first_slack, Whole.small(0))
  var tight_lines =
    @nonbasic.filter(variable => variable >= first_slack).map(slack => slack - first_slack)
  for row, variable in @basic {
    if variable < first_slack {
      weights[variable] = @value(row)
    } else if @value(row).is_zero() {
      tight_lines.push(variable - first_slack)
    }
  }

  tight_lines.sort()
  Corner { weights, tight_lines }
}
