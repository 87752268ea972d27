// Visits the corners of a Tableau's region, by reverse search (Avis and Fukuda).
//
// Stepping downhill by a fixed rule leads from every corner to the starting one, so those steps
// form a tree. The search walks that tree outward, and needn't remember most of the corners it has
// seen.
part of tableau

pub data Corner {
  weights: List<Whole>,    // These are in proportion to the corner's coordinates.
  tight_lines: List<Int>,  // These are in order.
}

// A walk that can be put aside after any step.
pub type Corners {
  tableau: Tableau,       // This is the corner that the walk is at. Its objective is the height.
  visits: List<Visit>,    // These lead there from the starting corner.
  saved: Deque<Tableau>,  // These are the corners of the visits just before, if any are kept.
  // The other columns' variables stay at 0, since raising one would lower the caller's goal.
  free_columns: List<Int>,
  // Where more lines meet than a corner needs, several tableaus may stand for that one corner.
  seen_ties: Set<List<Int>>,
}

// There can be a visit for each line, so keeping all their Tableaus would take the square of the
// memory. The last few are kept, since most returns are short, and pivoting back is slower.
const most_saved = 8

type Visit {
  way_back: (Int, Int)?,  // This pivot's row and column led here, and the same pivot leads back.
  is_reported: Bool = false,
  untried: Size,  // This many of the free columns' edges are left to try, from the last one back.
}

// Starts a walk over the corners where the goal is largest, from one of them. If the goal is all
// zeros, that's every corner.
pub fn Tableau.best_corners(take self) -> Corners {
  require @steepest_column() is none

  // The free variables are those that leave the goal as it is. From here on the objective is their
  // sum, the walk's *height*, which is 0 only at this corner.
  var free_columns = List<Int>()
  edit objective = @equations[@objective_row()]
  for column in 0..@nonbasic.size {
    if objective[column].is_zero() {
      free_columns.push(column)
      objective[column] = @divisor.neg()
    }
  }

  start = Visit { way_back: none, untried: free_columns.size }
  Corners { tableau: self, visits: [start], saved: Deque(), free_columns, seen_ties: Set() }
}

// Returns the height's equation. Only the free columns' entries mean anything, and one is negative
// if its variable would raise the height.
fn Corners.height(self) -> [Whole] { @tableau.equations[@tableau.objective_row()] }

pub fn Corners.is_finished(self) -> Bool { @visits.is_empty() }

// Reports the corner that the walk has reached, tries one of its edges, or goes back from it. Each
// corner is returned by just one step.
pub fn Corners.step(edit self) -> Corner? {
  require not @is_finished()

  edit visit = @visits[@visits.size - 1]
  if not visit.is_reported {
    visit.is_reported = true
    if @tableau.is_tied() {
      variables = @tableau.telling_variables()
      if @seen_ties.has(variables) { return none }
      @seen_ties.add(variables)
    }

    return @tableau.corner()
  }

  if visit.untried == 0 {
    @go_back()
    return none
  }

  visit.untried -= 1
  column = @free_columns[visit.untried]
  if @row_to_child(column) is some(row) { @go_on(row, column) }
  none
}

fn Corners.go_on(edit self, row: Int, column: Int) {
  if @saved.size == most_saved { @saved.pop_front() }
  @saved.push_back(@tableau)
  @tableau.pivot(row, column)
  @visits.push(Visit { way_back: (row, column), untried: @free_columns.size })
}

fn Corners.go_back(edit self) {
  (row, column) = @visits.pop()?.way_back else return
  if @saved.pop_back() is some(tableau) { @tableau = tableau } else { @tableau.pivot(row, column) }
}

// Returns the row that ends a column's edge, if the downhill step from that neighbor leads back
// here. That step raises the lowest-numbered variable that would reduce the height.
fn Corners.row_to_child(self, column: Int) -> Int? {
  if @height()[column].sign() >= 0 { return none }
  row = @tableau.limiting_row(column)
  for other in @free_columns {
    if other == column or @tableau.nonbasic[other] > @tableau.basic[row] { continue }

    // This is the sign that the pivot would give the height's entry in the other column.
    if @tableau.determinant_sign(@tableau.objective_row(), row, other, column) > 0 { return none }
  }

  row
}

fn Tableau.is_tied(self) -> Bool {
  any row in 0..@basic.size { @value(row).is_zero() }
}

// Returns the weights that aren't 0 and the slacks that are. No two corners have the same ones, and
// but for ties they're few, however long the table's other side is.
fn Tableau.telling_variables(self) -> List<Int> {
  var variables = @nonbasic.filter(variable => @is_slack(variable))
  for row, variable in @basic {
    if @value(row).is_zero() == @is_slack(variable) { variables.push(variable) }
  }

  variables.sorted()
}

pub fn Tableau.corner(self) -> Corner {
  var weights = List.filled(@weight_count(), Whole.small(0))
  var tight_lines = @nonbasic.filter(variable => @is_slack(variable)).map(slack => @line_of(slack))
  for row, variable in @basic {
    if not @is_slack(variable) {
      weights[variable] = @value(row)
    } else if @value(row).is_zero() {
      tight_lines.push(@line_of(variable))
    }
  }

  tight_lines.sort()
  Corner { weights, tight_lines }
}
