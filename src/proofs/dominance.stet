// Why no equilibrium uses an outclassed choice.
part of dominance

spec fn outclasses(payoffs: Payoffs, better: Int, worse: Int, opposing_kept: [Bool]) -> Bool {
  0 <= better < payoffs.amounts.size
    and 0 <= worse < payoffs.amounts.size
    and every j in 0..opposing_kept.size {
      if opposing_kept[j] {
        value_at(payoffs.amounts[better], j) > value_at(payoffs.amounts[worse], j)
      }
    }
}

// Whether no kept choice before `end` is outclassed by a kept one.
spec fn none_outclassed_before(
  end: Int,
  payoffs: Payoffs,
  kept: [Bool],
  opposing_kept: [Bool],
) -> Bool {
  every worse in 0..min(end, kept.size) {
    every better in 0..kept.size {
      not (kept[worse] and kept[better] and outclasses(payoffs, better, worse, opposing_kept))
    }
  }
}

// Whether `own` is a best reply to `opposing`, which uses only the opponent's kept choices.
spec fn is_reply(payoffs: Payoffs, own: Mixture, opposing: Mixture, opposing_kept: [Bool]) -> Bool {
  own.size() == payoffs.size()
    and opposing.size() == opposing_kept.size
    and keeps_to(opposing, opposing_kept)
    and payoffs.would_stay(own, opposing)
}

// Whether each best reply that used only the choices in `before` uses only those in `after`.
spec fn loses_no_reply(
  payoffs: Payoffs,
  before: [Bool],
  after: [Bool],
  opposing_kept: [Bool],
) -> Bool {
  every own: Mixture {
    every opposing: Mixture {
      if is_reply(payoffs, own, opposing, opposing_kept) and keeps_to(own, before) {
        keeps_to(own, after)
      }
    }
  }
}

// The better choice earns more than the worse one, and no more than the mixture does. An average
// that gave the worse one any weight would then be below itself.
proof fn outclassed_choice_is_unused(
  payoffs: Payoffs,
  own: Mixture,
  opposing: Mixture,
  opposing_kept: [Bool],
  better: Int,
  worse: Int,
) {
  require outclasses(payoffs, better, worse, opposing_kept)
  claim if is_reply(payoffs, own, opposing, opposing_kept) { value_at(own.weights, worse) == 0 }

  if is_reply(payoffs, own, opposing, opposing_kept) {
    leads_add_up(
      opposing.weights,
      opposing.weights.size,
      payoffs.amounts[better],
      payoffs.amounts[worse],
    )
    prove payoffs.earns(better, opposing) > payoffs.earns(worse, opposing)

    total = own.total.value()
    expected = payoffs.expects(own, opposing)
    prove payoffs.earns(better, opposing) * total <= expected
    prove payoffs.earns(worse, opposing) * total < expected
    shortfall_lowers_average(
      own.weights,
      own.weights.size,
      choice => payoffs.earns(choice, opposing),
      total,
      expected,
      worse,
    )
  }
}

// The amounts are whole numbers, so each lead is at least 1.
proof fn leads_add_up(weights: [Integer], count: Int, larger: [Integer], smaller: [Integer]) {
  require 0 <= count <= weights.size
  require every j in 0..count {
    weights[j].value() == 0
      or (weights[j].value() > 0 and value_at(larger, j) > value_at(smaller, j))
  }

  claim range_list(0, count).sum(j => weights[j].value() * value_at(larger, j))
    >= range_list(0, count).sum(j => weights[j].value() * value_at(smaller, j))
      + sum_of(weights[..count])

  if count > 0 {
    last = count - 1
    leads_add_up(weights, last, larger, smaller)
  }
}

proof fn shortfall_lowers_average(
  weights: [Integer],
  count: Int,
  amount: fn(Int) -> Int,
  factor: Int,
  limit: Int,
  short: Int,
) {
  require 0 <= count <= weights.size, short >= 0, amount(short) * factor < limit
  require every i in 0..count { weights[i].value() >= 0 and amount(i) * factor <= limit }
  claim range_list(0, count).sum(i => weights[i].value() * amount(i)) * factor
    <= limit * sum_of(weights[..count]) - if short < count { weights[short].value() } else { 0 }

  if count > 0 {
    last = count - 1
    weight = weights[last].value()
    shortfall_lowers_average(weights, last, amount, factor, limit, short)
    prove weight * (amount(last) * factor)
      <= weight * limit - if short == last { weight } else { 0 }
  }
}
