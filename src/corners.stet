// Visits the corners of a Tableau's region, by reverse search (Avis and Fukuda).
//
// Stepping downhill by a fixed rule leads from every corner to the starting one, so those steps
// form a tree. The search walks that tree outward, and needn't remember most of the corners it has
// seen.
part of tableau

pub data Corner {
  weights: List<Whole>,    // These are in proportion to the corner's coordinates.
  tight_lines: List<Int>,  // These are in order.
}

pub type Corners {
  pending: List<Tableau>,
  // The other columns' variables stay at 0, since raising one would lower the caller's goal.
  free_columns: List<Int>,
  // Where more lines meet than a corner needs, several tableaus may stand for that one corner.
  seen_ties: Set<List<Int>>,
}

// Returns each corner where the goal is largest, once. If the goal is all zeros, that's every
// corner.
pub fn Tableau.best_corners(take self) -> Corners {
  _ = @maximize()

  // The search's height is the sum of the free variables, which is 0 only at this corner.
  var free_columns = List<Int>()
  edit height = @equations[@basic.size]
  for column in 0..@nonbasic.size {
    if height[column].is_zero() {
      free_columns.push(column)
      height[column] = @divisor.neg()
    }
  }

  Corners { pending: [self], free_columns, seen_ties: Set() }
}

pub Corners is Iterator {
  fn next(edit self) -> Corner? {
    loop {
      tableau = try @pending.pop()
      for column in @free_columns {
        if tableau.child(column, @free_columns) is some(child) { @pending.push(child) }
      }

      if tableau.is_tied() {
        variables = tableau.positive_variables()
        if @seen_ties.has(variables) { continue }
        @seen_ties.add(variables)
      }

      return tableau.corner()
    }
  }
}

// Returns the neighbor along a column's edge, if its downhill step leads back here. That step
// raises the lowest-numbered variable that would reduce the height.
fn Tableau.child(self, column: Int, free_columns: [Int]) -> Tableau? {
  if @goal()[column].sign() >= 0 { return none }
  row = @limiting_row(column)
  for other in free_columns {
    if other == column or @nonbasic[other] > @basic[row] { continue }

    // This is the sign that the pivot would give the height's entry in the other column.
    if @determinant_sign(@basic.size, row, other, column) > 0 { return none }
  }

  var child = self
  child.pivot(row, column)
  child
}

// Returns a basic variable's value, times the divisor.
fn Tableau.value(self, row: Int) -> read Whole { @equations[row][@nonbasic.size] }

fn Tableau.is_tied(self) -> Bool {
  any row in 0..@basic.size { @value(row).is_zero() }
}

// No two corners have the same ones.
fn Tableau.positive_variables(self) -> List<Int> {
  var variables = List<Int>()
  for row, variable in @basic {
    if not @value(row).is_zero() { variables.push(variable) }
  }

  variables.sorted()
}

pub fn Tableau.corner(self) -> Corner {
  first_slack = @nonbasic.size
  var weights = List.filled(first_slack, Whole.small(0))
  var tight_lines =
    @nonbasic.filter(variable => variable >= first_slack).map(slack => slack - first_slack)
  for row, variable in @basic {
    if variable < first_slack {
      weights[variable] = @value(row)
    } else if @value(row).is_zero() {
      tight_lines.push(variable - first_slack)
    }
  }

  tight_lines.sort()
  Corner { weights, tight_lines }
}
