fn integers(numbers: [Int]) -> List<Integer> { numbers.map(number => Integer.from_int(number)) }

fn tableau_of(lines: [List<Int>], goal: [Int]) -> Tableau {
  Tableau(lines.map(line => integers(line)), integers(goal))
}

fn maximum(lines: [List<Int>], goal: [Int]) -> Fraction {
  var tableau = tableau_of(lines, goal)
  tableau.maximize()
}

expect maximum([[3, 1], [1, 2]], [1, 1]) == Fraction(3, 5)
expect maximum([[3, 1], [1, 2]], [1, 5]) == Fraction(5, 2)
expect maximum([[3, 1], [1, 2]], [-1, 0]) == Fraction(0)

test "lines that meet at one corner don't stop the climb" {
  expect maximum([[3, 1], [2, 2], [1, 3], [2, 2], [3, 1]], [1, 1]) == Fraction(1, 2)
}
