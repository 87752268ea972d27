// Why a mixture's weights have no common factor, and add up as its probabilities do.
part of mixture

proof fn common_factor_scales(a: [Integer], a_factor: Int, b: [Integer], b_factor: Int) {
  require a_factor >= 0, b_factor >= 0, a.size == b.size
  require every i in 0..a.size { a[i].value() * a_factor == b[i].value() * b_factor }
  claim common_factor(a) * a_factor == common_factor(b) * b_factor

  if a.size > 0 {
    last = a.size - 1
    common_factor_scales(a[..last], a_factor, b[..last], b_factor)
    gcd_scales(common_factor(a[..last]), a[last].value(), a_factor)
    gcd_scales(common_factor(b[..last]), b[last].value(), b_factor)
  }
}

proof fn dividing_out_reduces(amounts: [Integer], weights: [Integer]) {
  require weights.size == amounts.size, common_factor(amounts) > 0
  require every i in 0..amounts.size {
    amounts[i].value() >= 0 and weights[i].value() * common_factor(amounts) == amounts[i].value()
  }

  claim common_factor(weights) == 1 and sum_of(weights) > 0
  claim every weight in weights { weight.value() >= 0 }
  claim sum_of(weights) * common_factor(amounts) == sum_of(amounts)

  common_factor_scales(weights, common_factor(amounts), amounts, 1)
  sums_scale(weights, common_factor(amounts), amounts)
  prove every i in 0..weights.size { weights[i].value() >= 0 }
}

proof fn sums_scale(numbers: [Integer], factor: Int, scaled: [Integer]) {
  require numbers.size == scaled.size
  require every i in 0..numbers.size { numbers[i].value() * factor == scaled[i].value() }
  claim sum_of(numbers) * factor == sum_of(scaled)

  if numbers.size > 0 {
    sums_scale(numbers[..numbers.size - 1], factor, scaled[..scaled.size - 1])
  }
}

proof fn numerators_add_up(fractions: [Fraction], numerators: [Integer], denominator: Int) {
  require numerators.size == fractions.size, denominator > 0
  require every i, fraction in fractions { fraction.equals(numerators[i].value(), denominator) }
  claim plain_sum(fractions).0 * denominator == sum_of(numerators) * plain_sum(fractions).1
  claim add_up_to_one(fractions) == (sum_of(numerators) == denominator)
  claim every i, fraction in fractions { (fraction.top() >= 0) == (numerators[i].value() >= 0) }

  if fractions.size > 0 {
    last = fractions.size - 1
    numerators_add_up(fractions[..last], numerators[..last], denominator)
    prove sum_of(numerators) == sum_of(numerators[..last]) + numerators[last].value()
    prove fractions[last].top() * denominator == numerators[last].value() * fractions[last].bottom()
  }
}
