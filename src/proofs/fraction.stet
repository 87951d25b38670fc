// Why arithmetic on fractions is arithmetic on their counts of grains.
part of fraction

// Returns a grain that measures all of these amounts.
pub spec fn common_grain(amounts: [Fraction]) -> Grain {
  opaque

  claim every amount in amounts { result.measures(amount) } by {
    finer_measures(common_grain(amounts[1..]), amounts[0].own_grain(), amount)
    own_grain_measures(amount)
  }

  first = amounts.first() else return Grain { per_unit: 1 }
  common_grain(amounts[1..]).times(first.own_grain())
}

spec fn Fraction.own_grain(self) -> Grain { Grain { per_unit: @denominator() } }

proof fn own_grain_measures(amount: Fraction) { claim amount.own_grain().measures(amount) }

pub proof fn finer_measures(first: Grain, second: Grain, amount: Fraction) {
  claim if first.measures(amount) {
    first.times(second).gives(amount, first.count(amount) * second.per_unit)
  }

  claim if second.measures(amount) {
    first.times(second).gives(amount, first.per_unit * second.count(amount))
  }

  count_from_ratio(first.times(second), amount, first.count(amount) * second.per_unit)
  count_from_ratio(first.times(second), amount, first.per_unit * second.count(amount))
}

pub proof fn count_from_ratio(grain: Grain, amount: Fraction, count: Int) {
  claim grain.gives(amount, count) == amount.is_ratio(count, grain.per_unit)
}

spec fn is_sum(sum: Fraction, x: Fraction, y: Fraction) -> Bool {
  sum.is_ratio(
    x.numerator() * y.denominator() + y.numerator() * x.denominator(),
    x.denominator() * y.denominator(),
  )
}

proof fn sign_in_grains(grain: Grain, x: Fraction) {
  claim if grain.measures(x) {
    (x.numerator() > 0) == (grain.count(x) > 0) and (x.numerator() < 0) == (grain.count(x) < 0)
  }
}

proof fn order_in_grains(grain: Grain, x: Fraction, y: Fraction) {
  claim if grain.measures(x) and grain.measures(y) {
    (x.numerator() * y.denominator() > y.numerator() * x.denominator())
      == (grain.count(x) > grain.count(y))
  }
}

proof fn negation_in_grains(grain: Grain, x: Fraction, negated: Fraction) {
  claim if grain.measures(x) and negated.is_ratio(-x.numerator(), x.denominator()) {
    grain.gives(negated, -grain.count(x))
  }
}

proof fn sum_in_grains(grain: Grain, x: Fraction, y: Fraction, sum: Fraction) {
  claim if grain.measures(x) and grain.measures(y) and is_sum(sum, x, y) {
    grain.gives(sum, grain.count(x) + grain.count(y))
  }

  count_from_ratio(grain, sum, grain.count(x) + grain.count(y))
}

proof fn product_in_grains(
  first: Grain,
  second: Grain,
  x: Fraction,
  y: Fraction,
  product: Fraction,
) {
  claim if first.measures(x)
      and second.measures(y)
      and product.is_ratio(x.numerator() * y.numerator(), x.denominator() * y.denominator()) {
    first.times(second).gives(product, first.count(x) * second.count(y))
  }

  count_from_ratio(first, x, first.count(x))
  ratios_agree(
    product,
    x.numerator() * y.numerator(),
    x.denominator() * y.denominator(),
    first.count(x) * second.count(y),
    first.per_unit * second.per_unit,
  )
}

proof fn ratios_agree(x: Fraction, a: Int, b: Int, c: Int, d: Int) {
  claim if x.is_ratio(a, b) and b > 0 and a * d == c * b { x.is_ratio(c, d) }
}
