// Turns a player's payoffs into the positive whole numbers that a Tableau works on.
import big { Integer }
import ./gcd { gcd }
import ./integers { divide_exactly, least_common_multiple }
import ./lists { pick }
import ./whole { Whole }

// One choice's payoffs, as amounts[j] / limit.
pub data Line { amounts: List<Whole>, limit: Whole }

// Returns the line that has only the amounts at these positions.
pub fn Line.pick(self, wanted: [Int]) -> Line {
  Line { amounts: pick(@amounts, wanted), limit: @limit }
}

// Takes payoffs of amounts[i][j] / scale, and gives them all a new unit and zero point, which
// changes nobody's best replies. Each line is over its own denominator, because a Tableau
// multiplies the lines together, and the whole table's denominator may be many times as long.
pub fn lines_of(amounts: [List<Integer>], scale: Integer) -> List<Line> {
  unit = unit_of(amounts, scale)

  // A whole number of units makes every payoff positive, and adds to no line's denominator.
  division = least_of(amounts).neg().div_rem_floor(unit) else panic("a unit is never 0")
  lift = division.quotient.add_int(1).mul(unit)

  amounts.map(line => {
    factor = shared_factor(unit, line)
    Line {
      amounts: line.map(amount => Whole(divide_exactly(amount.add(lift), factor))),
      limit: Whole(divide_exactly(unit, factor)),
    }
  })
}

// Returns the least multiple of each factor that a line shares with the scale. That's the scale,
// without any denominator that all the lines have. A line of zeros fits any unit, so it has no say.
fn unit_of(amounts: [List<Integer>], scale: Integer) -> Integer {
  var unit = Integer.from_int(1)
  for line in amounts {
    if line.all(amount => amount.is_zero()) { continue }
    unit = least_common_multiple(unit, shared_factor(scale, line))
  }

  unit
}

// Returns the greatest divisor of `number` that divides all of a line's amounts.
fn shared_factor(number: Integer, line: [Integer]) -> Integer {
  var factor = number
  for amount in line { factor = gcd(factor, amount) }

  factor
}

fn least_of(amounts: [List<Integer>]) -> Integer {
  var least = copy amounts[0][0]
  for line in amounts {
    for amount in line {
      if amount.compare(least) < 0 { least = amount }
    }
  }

  least
}
