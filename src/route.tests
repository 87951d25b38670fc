// The stops are an area, its two subareas, and another area beside it.
fn best(gains: [Int], named: [Int]) -> Fraction {
  ends = [3, 2, 3, 4]
  best_gain(List.filled_by(4, at => Stop {
    at,
    end: ends[at],
    is_named: named.has(at),
    gain: Fraction(gains[at]),
  }))
}

test "an hour takes every branch that gains, and pays for what's above them once" {
  expect best([-3, 2, 2, 5], [1, 2, 3]) == Fraction(6)
  expect best([1, -1, 2, -5], [1, 2, 3]) == Fraction(3)
}

test "an hour only reaches an area through one that's named" {
  expect best([5, -2, -3, 0], [1, 2, 3]) == Fraction(3)
  expect best([5, -2, -3, 0], [0, 1, 2, 3]) == Fraction(5)
}

test "an hour is left unused if every route loses" {
  expect best([1, -2, -3, -1], [1, 2, 3]) == zero() and best_gain([]) == zero()
}
