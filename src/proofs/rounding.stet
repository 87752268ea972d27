// Why the largest remainders give the nearest counts, and never a whole turn too many.
part of rounding

// Whether `order` has each of the numbers' positions, with the largest and then the earliest first.
spec fn is_ranking(order: [Int], numbers: [Integer]) -> Bool {
  is_permutation(order, range_list(0, numbers.size))
    and order.size == numbers.size
    and (every at in order { 0 <= at < numbers.size })
    and (every at in 0..numbers.size { order.has(at) })
    and every later in 0..order.size {
      every earlier in 0..later {
        lead = numbers[order[earlier]].value() - numbers[order[later]].value()
        lead > 0 or (lead == 0 and order[earlier] < order[later])
      }
    }
}

// The remainders add up to the spare turns, and each is under one turn, so enough of them aren't 0.
proof fn spare_turns_go_to_remainders(remainders: [Integer], order: [Int], spare: Int, total: Int) {
  require is_ranking(order, remainders), sum_of(remainders) == spare * total, total > 0
  require every remainder in remainders { 0 <= remainder.value() < total }
  claim every rank, choice in order { rank >= spare or remainders[choice].value() > 0 }

  // Ranking them keeps their sum, and after one that's 0, the rest are too.
  ranked = order.map(choice => remainders[choice])
  prove identical(range_list(0, remainders.size).map(choice => remainders[choice]), remainders)
  prove every rank in 0..order.size { rank >= spare or ranked[rank].value() > 0 } by {
    if ranked[rank].value() == 0 { zeros_add_nothing(ranked, rank, total) }
  }
}

proof fn zeros_add_nothing(numbers: [Integer], first_zero: Int, most: Int) {
  require first_zero >= 0, most >= 0
  require every at, number in numbers {
    number.value() <= if at < first_zero { most } else { 0 }
  }

  claim sum_of(numbers) <= min(first_zero, numbers.size) * most

  if numbers.size > 0 {
    zeros_add_nothing(numbers[..numbers.size - 1], first_zero, most)
  }
}

pub proof fn closest_is_nearest(counts: [Int], mixture: Mixture, turns: Int) {
  require is_closest(counts, mixture, turns), counts.sum() == nearest_counts(mixture, turns).sum()
  claim counts == nearest_counts(mixture, turns)

  nearest = nearest_counts(mixture, turns)
  total = mixture.total.value()
  prove every choice, count in counts {
    twice = 2 * excess(count, mixture, choice, turns)
    (count > nearest[choice]) == (twice > total) and (count < nearest[choice]) == (twice <= -total)
  } by {
    nearest_is_within_a_half(count, mixture.weights[choice].value() * turns, total)
  }

  // A count above its nearest could give a turn to one below, so there aren't both kinds.
  if any choice, count in counts { count > nearest[choice] } {
    same_sum_leaves_no_gap(nearest, counts)
  } else {
    same_sum_leaves_no_gap(counts, nearest)
  }
}

proof fn nearest_is_within_a_half(count: Int, top: Int, bottom: Int) {
  require bottom > 0
  claim (count > (2 * top + bottom).floor_div(2 * bottom)) == (2 * (count * bottom - top) > bottom)
  claim (count < (2 * top + bottom).floor_div(2 * bottom))
    == (2 * (count * bottom - top) <= -bottom)
}

proof fn same_sum_leaves_no_gap(low: [Int], high: [Int]) {
  require low.size == high.size, every at in 0..low.size { low[at] <= high[at] }
  claim low.sum() < high.sum() or low == high

  if low.size > 0 {
    same_sum_leaves_no_gap(low[..low.size - 1], high[..high.size - 1])
  }
}
