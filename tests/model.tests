// A slow, plain solver for small games. It calls nothing of the package's, removes no choices, and
// tries every pair of sets of choices by Cramer's rule.

// One player's payoffs, with a line for each of their own choices.
pub type Lines = List<List<Int>>

// A mixture, as whole numbers in proportion to its probabilities, with no common factor.
pub type Odds = List<Int>

pub fn extreme_equilibria(row_lines: Lines, column_lines: Lines) -> List<(Odds, Odds)> {
  equilibria_among(row_lines, column_lines, balancing_odds(column_lines), balancing_odds(row_lines))
}

// Returns the equilibria whose probabilities are all twelfths.
pub fn equilibria_in_twelfths(row_lines: Lines, column_lines: Lines) -> List<(Odds, Odds)> {
  rows = splits(12, row_lines.size).map(odds => lowest_terms(odds))
  columns = splits(12, column_lines.size).map(odds => lowest_terms(odds))
  equilibria_among(row_lines, column_lines, rows, columns)
}

fn equilibria_among(
  row_lines: Lines,
  column_lines: Lines,
  rows: [Odds],
  columns: [Odds],
) -> List<(Odds, Odds)> {
  var found = List<(Odds, Odds)>()
  for row in rows {
    for column in columns {
      if would_stay(row_lines, row, column) and would_stay(column_lines, column, row) {
        found.push((row, column))
      }
    }
  }

  found
}

pub fn would_stay(lines: Lines, own: Odds, opposing: Odds) -> Bool {
  earnings = lines.map(line => dot(line, opposing))
  earnings.all(earning => earning * own.sum() <= dot(earnings, own))
}

pub fn dot(a: [Int], b: [Int]) -> Int {
  var sum = 0
  for at, number in a { sum += number * b[at] }
  sum
}

// Returns each of the opponent's mixtures that is the only one, of some k choices, to make some k
// of the player's choices best replies.
fn balancing_odds(lines: Lines) -> List<Odds> {
  var found = List<Odds>()
  for in_use in subsets(lines[0].size) {
    for best in subsets(lines.size) {
      if in_use.is_empty() or best.size != in_use.size { continue }

      // The mixture has to make each of these differences 0.
      differences = best[1..].map(i => in_use.map(j => lines[i][j] - lines[best[0]][j]))
      var odds = List.filled(lines[0].size, 0)
      for at, choice in in_use { odds[choice] = cofactor(differences, at) }
      if odds.sum() < 0 { odds = odds.map(share => -share) }
      if odds.sum() == 0 or odds.any(share => share < 0) { continue }
      if lines.all(line => dot(line, odds) <= dot(lines[best[0]], odds)) {
        found.push_unique(lowest_terms(odds))
      }
    }
  }

  found
}

// Returns the signed determinant that's left when a column is taken from n rows of n + 1 numbers.
fn cofactor(rows: [List<Int>], column: Int) -> Int {
  square = rows.map(row => row[..column] + row[column + 1..])
  var determinant = Int(square.is_empty())
  for at in 0..square.size { determinant += square[0][at] * cofactor(square[1..], at) }
  if column % 2 == 0 { determinant } else { -determinant }
}

fn subsets(size: Int) -> List<List<Int>> {
  var all: List<List<Int>> = [[]]
  for item in 0..size { all.append(all.map(subset => subset + [item])) }
  all
}

// Returns every way to split a total into parts, which may be 0.
fn splits(total: Int, parts: Int) -> List<List<Int>> {
  if parts == 1 { return [[total]] }
  var all = List<List<Int>>()
  for last in 0..=total {
    all.append(splits(total - last, parts - 1).map(rest => rest + [last]))
  }

  all
}

pub fn lowest_terms(odds: Odds) -> Odds {
  var common = 0
  for share in odds { common = common.gcd(share) }
  odds.map(share => share / common)
}
