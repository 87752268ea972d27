// The simplex method, in whole numbers, over the region where every weight is at least 0 and
// `amounts · weights` is at most the limit, for each of some lines of positive numbers.
//
// If the lines are one player's payoffs, a point of the region is one of the opponent's mixtures,
// scaled. A line is *tight*, which means that it reaches its limit, only if it's a best reply to
// that mixture.
import random
import ./fraction { Fraction }
import ./lines { Line }
import ./whole { Whole, cross_over, cross_sign }

part corners, minimax, lemke_howson

// One corner of the region. The variables are numbered with the weights first, and then each line's
// slack, which is how far it is below its limit. The `nonbasic` ones are 0 at this corner. Equation
// i says:
//
//     divisor * basic[i] + the sum of equations[i][j] * nonbasic[j] = the last of equations[i]
//
// The last equation has the *objective* in place of a basic variable. That's the caller's goal,
// until a walk over the corners takes the Tableau and puts its height there.
pub type Tableau {
  equations: List<List<Whole>>,
  divisor: Whole,
  basic: List<Int>,
  nonbasic: List<Int>,
}

// Other code reads that layout through these.

fn Tableau.weight_count(self) -> Size { @nonbasic.size }
fn Tableau.line_count(self) -> Size { @basic.size }

fn Tableau.is_slack(self, variable: Int) -> Bool { variable >= @weight_count() }
fn Tableau.slack_of(self, line: Int) -> Int { @weight_count() + line }
fn Tableau.line_of(self, slack: Int) -> Int { slack - @weight_count() }

fn Tableau.objective_row(self) -> Size { @basic.size }
fn Tableau.value_column(self) -> Size { @nonbasic.size }

// Returns the value of a row's basic variable, or of the objective, times the divisor.
fn Tableau.value(self, row: Int) -> read Whole { @equations[row][@value_column()] }

// Returns the goal's equation. A column's entry is negative if its variable would raise the goal.
fn Tableau.goal(self) -> [Whole] { @equations[@objective_row()] }

// Starts where every weight is 0. The goal is `goal · weights`.
pub fn Tableau.new(lines: [Line], goal: [Whole]) -> Tableau {
  require lines.size > 0
  require lines.all(line => line.amounts.size == goal.size and line.limit.sign() > 0)
  require lines.all(line => line.amounts.all(amount => amount.sign() > 0))

  var equations = lines.map(line => line.amounts + [copy line.limit])
  equations.push(goal.map(amount => amount.neg()) + [Whole.small(0)])
  Tableau {
    equations,
    divisor: :small(1),
    basic: List.filled_by(lines.size, line => goal.size + line),
    nonbasic: List.filled_by(goal.size, weight => weight),
  }
}

// Starts where every weight is 0, with a goal that's the same everywhere.
pub fn Tableau.without_goal(lines: [Line]) -> Tableau {
  require lines.size > 0

  Tableau(lines, List.filled(lines[0].amounts.size, Whole.small(0)))
}

// Moves along one edge toward a larger goal. Returns false if the goal is already largest.
pub fn Tableau.climb(edit self) -> Bool {
  column = @steepest_column() else return false
  @pivot(@limiting_row(column), column)
  true
}

pub fn Tableau.goal_value(self) -> Fraction {
  Fraction.of_big(@value(@objective_row()).to_integer(), @divisor.to_integer())
}

// Returns numbers in proportion to how fast the goal would rise with each line's limit. Where the
// goal is largest, none is negative.
fn Tableau.prices(self) -> List<Whole> {
  var prices = List.filled(@line_count(), Whole.small(0))
  for column, variable in @nonbasic {
    if @is_slack(variable) { prices[@line_of(variable)] = @goal()[column] }
  }

  prices
}

// Returns the column whose variable raises the goal fastest, or none if no column's does.
fn Tableau.steepest_column(self) -> Int? {
  goal = @goal()
  var steepest = 0
  for column in 1..@nonbasic.size {
    if goal[column].is_below(goal[steepest]) { steepest = column }
  }

  if goal[steepest].sign() < 0 { steepest } else { none }
}

// Returns the row whose variable reaches 0 first, as the column's variable grows.
fn Tableau.limiting_row(self, column: Int) -> Int {
  var limiting: Int? = none
  for row in 0..@basic.size {
    if @equations[row][column].sign() <= 0 { continue }
    if limiting is some(other) and not @limits_sooner(row, other, column) { continue }
    limiting = row
  }

  limiting else panic("the region is bounded, since the lines are positive")
}

// A tie is broken as if each line's limit were raised by a tiny amount, which is far smaller for
// each line than for the one before (the lexicographic rule). Without that, ties in the payoffs
// could send a search round in circles.
fn Tableau.limits_sooner(self, row: Int, other: Int, column: Int) -> Bool {
  var order = @determinant_sign(row, other, @value_column(), column)
  if order != 0 { return order < 0 }

  // The lowest slack in which the rows differ decides. A basic one appears only in its own row.
  var lowest = Int.max_value()
  for (variable, its_order) in [(@basic[row], 1), (@basic[other], -1)] {
    if @is_slack(variable) and variable < lowest { (lowest, order) = (variable, its_order) }
  }

  for at, variable in @nonbasic {
    if not (@is_slack(variable) and variable < lowest) { continue }
    its_order = @determinant_sign(row, other, at, column)
    if its_order != 0 { (lowest, order) = (variable, its_order) }
  }

  order < 0
}

// Returns the sign of the determinant that two rows and two columns make. If both rows are positive
// in the column `below`, that's how their ratios of `above` to `below` compare.
fn Tableau.determinant_sign(self, row: Int, other: Int, above: Int, below: Int) -> Int {
  first = @equations[row]
  second = @equations[other]
  cross_sign(first[above], second[below], second[above], first[below])
}

// Moves along an edge, by exchanging the row's variable with the column's. Every entry stays a
// determinant of the original numbers, so the division is exact and they stay small (Bareiss).
fn Tableau.pivot(edit self, row: Int, column: Int) {
  pivot_equation = copy @equations[row]
  pivot = pivot_equation[column]
  for other in 0..@equations.size {
    if other == row { continue }
    edit equation = @equations[other]
    factor = copy equation[column]
    for at, entry in pivot_equation {
      equation[at] = if at == column {
        factor.neg()
      } else {
        cross_over(equation[at], pivot, factor, entry, @divisor)
      }
    }
  }

  @equations[row][column] = replace(edit @divisor, pivot)
  swap(edit @basic[row], edit @nonbasic[column])
}
