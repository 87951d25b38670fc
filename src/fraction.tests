expect Fraction(1, 3).add(Fraction(1, 6)) == Fraction(1, 2)
expect Fraction(1, 3).sub(Fraction(1, 2)) == Fraction(-1, 6)
expect Fraction(2, 3).mul(Fraction(9, 4)) == Fraction(3, 2)
expect Fraction(2, 3).div(Fraction(-4, 9)) == Fraction(-3, 2)
expect [7, 6, 2, -1].map(n => "{Fraction(n, 3).floor()}") == ["2", "2", "0", "-1"]
expect Fraction(0, 7) == zero()
expect Fraction(-29, 4).to_float() == -7.25
expect total([1, 2, 3], n => Fraction(1, n)) == Fraction(11, 6)

test "a fraction is shown exactly" {
  expect "{zero()} {Fraction(14, 2)} {Fraction(29, 4)} {Fraction(-1, 20)}" == "0 7 7.25 -0.05"
  expect "{Fraction(1, 1024)}" == "0.0009765625"
  expect "{Fraction(1, 3)}, {Fraction(22, 3)}, {Fraction(-7, 6)}" == "1/3, 7 1/3, -1 1/6"
}

test "numbers outgrow an Int and come back" {
  largest = Fraction(Int.max_value())
  square = largest.mul(largest)
  expect "{square}" == "85070591730234615847396907784232501249"
  expect "{Fraction(Int.min_value()).neg()}" == "9223372036854775808"
  expect square.exceeds(largest) and largest.exceeds(square.neg())
  expect square.div(largest) == largest
}

// A product of two generated fractions is often too large for the small form.
data Sample { a: Int, b: Denominator, c: Int, d: Denominator }

fn Sample.value(self) -> Fraction { Fraction(@a, @b).mul(Fraction(@c, @d)) }

test "arithmetic obeys its laws at any size" (first: Sample, second: Sample, third: Sample) {
  (x, y, z) = (first.value(), second.value(), third.value())
  expect x.add(y).sub(y) == x
  expect x.mul(y.add(z)) == x.mul(y).add(x.mul(z))
  if not y.is_zero() { expect x.div(y).mul(y) == x }
  expect x.exceeds(y) == x.sub(y).is_positive()
  expect x.min(y).add(x.max(y)) == x.add(y) and not x.min(y).exceeds(x.max(y))
}
