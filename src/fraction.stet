// Exact fractions of any size. The best allocation can divide an hour into parts such as thirds,
// and rounding those could break a cap or hide a shortfall.
part proofs/fraction

import big

// Each number has just one form, so `==` compares values: it's in lowest terms, its denominator is
// positive, and it's only large if it doesn't fit in the small form.
pub type Fraction { form: Form }

pub Fraction is Equal

// Nearly every number is small, and arithmetic on those allocates nothing.
type Form = small(Numerator, Denominator) | large(Frozen<Large>)
type Numerator = Int where it > Int.min_value()
type Denominator = Int where it > 0

data Large { numerator: big.Integer, denominator: big.Integer } where denominator.sign() > 0

// Proofs only know whole numbers, so a claim counts its amounts in grains, such as thirds or
// millionths. It's stated for every grain that measures those amounts exactly, and `common_grain`
// shows that there always is one.
pub spec data Grain { per_unit: Int } where per_unit > 0

// Returns true if the amount is a whole number of grains.
pub spec fn Grain.measures(self, amount: Fraction) -> Bool {
  opaque
  @count(amount) * amount.denominator() == amount.numerator() * @per_unit
}

pub spec fn Grain.count(self, amount: Fraction) -> Int {
  opaque
  amount.numerator() * @per_unit / amount.denominator()
}

// Returns true if the amount is exactly this many grains.
pub spec fn Grain.gives(self, amount: Fraction, count: Int) -> Bool {
  @measures(amount) and @count(amount) == count
}

// Returns the grain that a product is counted in, such as sixths for halves times thirds.
pub spec fn Grain.times(self, other: Grain) -> Grain {
  Grain { per_unit: @per_unit * other.per_unit }
}

pub spec fn Fraction.numerator(self) -> Int {
  match @form {
    :small(numerator, _) => numerator
    :large(large) => large.numerator.value()
  }
}

pub spec fn Fraction.denominator(self) -> Int {
  claim result > 0

  match @form {
    :small(_, denominator) => denominator
    :large(large) => large.denominator.value()
  }
}

spec fn Fraction.is_ratio(self, numerator: Int, denominator: Int) -> Bool {
  @numerator() * denominator == numerator * @denominator()
}

pub fn Fraction.new(numerator: Int, denominator: Int = 1) -> Fraction {
  require denominator > 0
  claim result.numerator() * denominator == numerator * result.denominator()

  reduce(numerator, denominator)
}

pub fn zero() -> Fraction {
  claim every grain: Grain { grain.gives(result, 0) }

  Fraction { form: :small(0, 1) }
}

pub fn one() -> Fraction {
  claim every grain: Grain { grain.gives(result, grain.per_unit) }

  Fraction { form: :small(1, 1) }
}

pub fn whole(number: Int) -> Fraction {
  claim every grain: Grain { grain.gives(result, number * grain.per_unit) } by {
    count_from_ratio(grain, result, number * grain.per_unit)
  }

  Fraction(number)
}

pub fn total<T: Any>(items: [T], amount: fn(T) -> Fraction) -> Fraction {
  var so_far = zero()
  for item in items { so_far = so_far.add(amount(item)) }
  so_far
}

// This is `total` for amounts that are already worked out, which lets a proof follow it.
pub fn sum(amounts: [Fraction]) -> Fraction {
  claim every grain: Grain {
    if every amount in amounts { grain.measures(amount) } {
      grain.gives(result, amounts.sum(amount => grain.count(amount)))
    }
  }

  var so_far = zero()
  for amount in amounts { so_far = so_far.add(amount) }

  so_far
}

pub fn Fraction.sign(self) -> Int {
  claim every grain: Grain {
    if grain.measures(self) {
      (result > 0) == (grain.count(self) > 0) and (result < 0) == (grain.count(self) < 0)
    }
  } by {
    sign_in_grains(grain, self)
  }

  match @form {
    :small(numerator, _) => numerator.sign()
    :large(large) => large.numerator.sign()
  }
}

pub fn Fraction.is_zero(self) -> Bool { @sign() == 0 }

pub fn Fraction.is_positive(self) -> Bool { @sign() > 0 }

pub fn Fraction.is_negative(self) -> Bool { @sign() < 0 }

pub fn Fraction.exceeds(self, other: Fraction) -> Bool {
  claim result == (@numerator() * other.denominator() > other.numerator() * @denominator())
  claim every grain: Grain {
    if grain.measures(self) and grain.measures(other) {
      result == (grain.count(self) > grain.count(other))
    }
  } by {
    order_in_grains(grain, self, other)
  }

  if @form is :small(a, b) and other.form is :small(c, d) { return i128(a) * d > i128(c) * b }

  x = @widen()
  y = other.widen()
  x.numerator.mul(y.denominator).compare(y.numerator.mul(x.denominator)) > 0
}

pub fn Fraction.min(self, other: Fraction) -> Fraction {
  if @exceeds(other) { other } else { self }
}

pub fn Fraction.max(self, other: Fraction) -> Fraction {
  if @exceeds(other) { self } else { other }
}

pub fn Fraction.neg(self) -> Fraction {
  claim result.is_ratio(-@numerator(), @denominator())
  claim every grain: Grain {
    if grain.measures(self) { grain.gives(result, -grain.count(self)) }
  } by {
    negation_in_grains(grain, self, result)
  }

  match @form {
    :small(numerator, denominator) => Fraction { form: :small(-numerator, denominator) }
    :large(large) => reduce_large(large.numerator.neg(), large.denominator)
  }
}

pub fn Fraction.add(self, other: Fraction) -> Fraction {
  claim is_sum(result, self, other)
  claim every grain: Grain {
    if grain.measures(self) and grain.measures(other) {
      grain.gives(result, grain.count(self) + grain.count(other))
    }
  } by {
    sum_in_grains(grain, self, other, result)
  }

  if @form is :small(a, b) and other.form is :small(c, d) {
    if a == 0 { return other }
    if c == 0 { return self }
    if b == d { return reduce(i128(a) + c, b) }
    return reduce(i128(a) * d + i128(c) * b, i128(b) * d)
  }

  x = @widen()
  y = other.widen()
  numerator = x.numerator.mul(y.denominator).add(y.numerator.mul(x.denominator))
  reduce_large(numerator, x.denominator.mul(y.denominator))
}

pub fn Fraction.sub(self, other: Fraction) -> Fraction {
  claim every grain: Grain {
    if grain.measures(self) and grain.measures(other) {
      grain.gives(result, grain.count(self) - grain.count(other))
    }
  }

  @add(other.neg())
}

pub fn Fraction.mul(self, other: Fraction) -> Fraction {
  claim result.is_ratio(@numerator() * other.numerator(), @denominator() * other.denominator())
  claim every first: Grain {
    every second: Grain {
      if first.measures(self) and second.measures(other) {
        first.times(second).gives(result, first.count(self) * second.count(other))
      }
    }
  } by {
    product_in_grains(first, second, self, other, result)
  }

  if @form is :small(a, b) and other.form is :small(c, d) {
    if a == 0 or c == 0 { return zero() }
    return reduce(i128(a) * c, i128(b) * d)
  }

  x = @widen()
  y = other.widen()
  reduce_large(x.numerator.mul(y.numerator), x.denominator.mul(y.denominator))
}

pub fn Fraction.times(self, number: Int) -> Fraction {
  claim every grain: Grain {
    if grain.measures(self) { grain.gives(result, grain.count(self) * number) }
  } by {
    prove grain.times(Grain { per_unit: 1 }) == grain
  }

  @mul(whole(number))
}

pub fn Fraction.div(self, divisor: Fraction) -> Fraction {
  require not divisor.is_zero()

  reciprocal = match divisor.form {
    :small(a, b) => reduce(b * a.sign(), a.abs())
    :large(x) => reduce_large(x.denominator.mul_int(x.numerator.sign()), x.numerator.abs())
  }

  @mul(reciprocal)
}

// Rounds down to a whole number.
internal fn Fraction.floor(self) -> Fraction {
  x = @widen()
  reduce_large(divide(x.numerator, x.denominator).quotient, big.Integer.from_int(1))
}

// Returns the nearest float, for a chart or a percentage, or none if the number is too large.
pub fn Fraction.to_float(self) -> F64? {
  x = @widen()
  x.numerator.divide_to_float(x.denominator)
}

// Shows the exact value, as 7.25 if a decimal can, and otherwise as 7 1/3.
pub Fraction is Shown {
  fn text(self) -> Text {
    if @is_negative() { return "-{@neg()}" }

    x = @widen()
    split = divide(x.numerator, x.denominator)
    if split.remainder.is_zero() { return "{split.quotient}" }

    if decimal_places(split.remainder, x.denominator) is some(places) {
      return "{split.quotient}.{places}"
    }

    part = "{split.remainder}/{x.denominator}"
    if split.quotient.is_zero() { part } else { "{split.quotient} {part}" }
  }
}

// Returns the digits after the point, or none if they never end.
fn decimal_places(numerator: big.Integer, denominator: big.Integer) -> Text? {
  var digits = "", rest = numerator

  // If they end, each digit takes a factor of 2 or 5, and so at least a bit, from the denominator.
  for _ in 0..denominator.magnitude.bit_length() {
    step = divide(rest.mul_int(10), denominator)
    digits.add("{step.quotient}")
    if step.remainder.is_zero() { return digits }
    rest = step.remainder
  }

  none
}

fn Fraction.widen(self) -> Large {
  claim result.numerator.value() == @numerator() and result.denominator.value() == @denominator()

  match @form {
    :small(a, b) => Large {
      numerator: big.Integer.from_int(a),
      denominator: big.Integer.from_int(b),
    }
    :large(large) => Large { numerator: copy large.numerator, denominator: copy large.denominator }
  }
}

fn reduce(numerator: i128, denominator: i128) -> Fraction {
  require denominator > 0
  claim result.is_ratio(numerator, denominator)

  if small_parts(Int.of(numerator), Int.of(denominator)) is some((a, b)) {
    if b == 1 { return Fraction { form: :small(a, 1) } }
    common = a.gcd(b)
    return Fraction { form: :small(a / common, b / common) }
  }

  reduce_large(big.Integer.from_i128(numerator), big.Integer.from_i128(denominator))
}

fn reduce_large(numerator: big.Integer, denominator: big.Integer) -> Fraction {
  require denominator.sign() > 0
  claim result.is_ratio(numerator.value(), denominator.value())

  common = numerator.magnitude.gcd(denominator.magnitude).to_integer()
  lowest = Large {
    numerator: divide_exactly(numerator, common),
    denominator: divide_exactly(denominator, common),
  }

  match small_parts(lowest.numerator.to_int(), lowest.denominator.to_int()) {
    some((a, b)) => Fraction { form: :small(a, b) }
    none => Fraction { form: :large(Frozen.of(lowest)) }
  }
}

fn small_parts(numerator: Int?, denominator: Int?) -> (Numerator, Denominator)? {
  (try Numerator.of(try numerator), try Denominator.of(try denominator))
}

fn divide(dividend: big.Integer, divisor: big.Integer) -> big.Division {
  dividend.div_rem_floor(divisor) else panic("a denominator is never zero")
}

// The library's gcd isn't proved, so this checks it.
fn divide_exactly(dividend: big.Integer, factor: big.Integer) -> big.Integer {
  claim result.value() * factor.value() == dividend.value()

  split = divide(dividend, factor)
  if not split.remainder.is_zero() { panic("a common factor leaves no remainder") }
  split.quotient
}
