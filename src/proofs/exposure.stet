// Why a pair of mixtures can show what the safe payoff is.
part of exposure

proof fn worst_is_guaranteed(payoffs: Payoffs, own: Mixture, reply: Int, payoff: Fraction) {
  require own.size() == payoffs.size(), is_worst_reply(reply, payoff, payoffs, own)
  claim guarantees(payoffs, own, payoff)
}

proof fn worst_is_at_most_safe(
  payoffs: Payoffs,
  own: Mixture,
  reply: Int,
  worst: Fraction,
  safe: Fraction,
) {
  require own.size() == payoffs.size(), is_worst_reply(reply, worst, payoffs, own)
  require not guarantees_more(payoffs, own, safe)
  claim worst.top() * safe.bottom() <= safe.top() * worst.bottom()

  prove margin(payoffs, own, reply, safe) <= 0

  denominator = payoffs.scale.value() * own.total.value()
  prove (worst.top() * safe.bottom() - safe.top() * worst.bottom()) * denominator
    == margin(payoffs, own, reply, safe) * worst.bottom()
}

// Against `holding`, a mixture earns no more than the best choice does. That's also an average of
// what it earns against each reply, so one of those is no more either.
proof fn nothing_beats_best_reply(
  payoffs: Payoffs,
  own: Mixture,
  holding: Mixture,
  most: Int,
  payoff: Fraction,
) {
  require holding.size() == payoffs.opponent_size
  require every choice in 0..payoffs.size() { payoffs.earns(choice, holding) <= most }
  require payoff.equals(most, payoffs.scale.value() * holding.total.value())
  claim not guarantees_more(payoffs, own, payoff)

  if guarantees_more(payoffs, own, payoff) {
    average_is_at_most(own, choice => payoffs.earns(choice, holding), most)
    either_player_can_average_first(payoffs, own, holding)
    expected = payoffs.expects(own, holding)

    level = payoff.top() * payoffs.scale.value() * own.total.value()
    average_is_at_most(
      holding,
      reply => -payoff.bottom() * earns_against(payoffs, own, reply),
      -level - 1,
    )
    sum_scaled(
      range_list(0, holding.weights.size),
      -payoff.bottom(),
      j => holding.weights[j].value() * earns_against(payoffs, own, j),
      j => holding.weights[j].value() * (-payoff.bottom() * earns_against(payoffs, own, j)),
    )
    prove expected * payoff.bottom() > level * holding.total.value()
    prove level * holding.total.value() == most * own.total.value() * payoff.bottom()
  }
}

proof fn either_player_can_average_first(payoffs: Payoffs, own: Mixture, opposing: Mixture) {
  claim payoffs.expects(own, opposing)
    == weigh(opposing.weights, reply => earns_against(payoffs, own, reply))

  choices = range_list(0, own.weights.size)
  replies = range_list(0, opposing.weights.size)
  prove every i in choices {
    own.weights[i].value() * payoffs.earns(i, opposing)
      == replies.sum(j => share(payoffs, own, opposing, i, j))
  } by {
    sum_scaled(
      replies,
      own.weights[i].value(),
      j => opposing.weights[j].value() * value_at(payoffs.amounts.get(i) else [], j),
      j => share(payoffs, own, opposing, i, j),
    )
  }

  prove every j in replies {
    opposing.weights[j].value() * earns_against(payoffs, own, j)
      == choices.sum(i => share(payoffs, own, opposing, i, j))
  } by {
    sum_scaled(
      choices,
      opposing.weights[j].value(),
      i => own.weights[i].value() * value_at(payoffs.amounts.get(i) else [], j),
      i => share(payoffs, own, opposing, i, j),
    )
  }

  sum_by_rows_or_columns(
    choices,
    replies,
    (i, j) => share(payoffs, own, opposing, i, j),
    i => replies.sum(j => share(payoffs, own, opposing, i, j)),
    j => choices.sum(i => share(payoffs, own, opposing, i, j)),
  )
  sum_same(
    choices,
    i => own.weights[i].value() * payoffs.earns(i, opposing),
    i => replies.sum(j => share(payoffs, own, opposing, i, j)),
  )
}

// What one pairing adds to the average payoff.
spec fn share(payoffs: Payoffs, own: Mixture, opposing: Mixture, choice: Int, reply: Int) -> Int {
  value_at(own.weights, choice) * value_at(opposing.weights, reply)
    * value_at(payoffs.amounts.get(choice) else [], reply)
}
