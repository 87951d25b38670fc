// The textbook simplex method on a full table, for the model. It's slow, and has nothing in common
// with simplex.stet but the fractions.
import ./fraction { Fraction, zero }

// The variables, each times its factor, add up to at most `most`, which can't be negative.
pub data Limit { factors: List<Int>, most: Fraction }

// Returns the most that the variables can be worth, if none of them is negative.
pub fn maximum(worth: [Int], limits: [Limit]) -> Fraction {
  // A row has its factors, a slack for each limit, and then its amount. The last row is the goal.
  var rows = List.filled_by(limits.size, at => table_row(limits[at], at, limits.size))
  rows.push(table_row(Limit { factors: worth.map(n => -n), most: zero() }, none, limits.size))
  var basis = List.filled_by(limits.size, at => worth.size + at)
  amount = worth.size + limits.size

  // Always taking the first variable that will do keeps it from cycling (Bland's rule).
  while rows[limits.size].find_where(it => it.is_negative()) is some(entering) {
    var least: (Int, Fraction)? = none
    for at in 0..limits.size {
      if not rows[at][entering].is_positive() { continue }
      ratio = rows[at][amount].div(rows[at][entering])
      if least is not some((other, best))
          or best.exceeds(ratio)
          or (best == ratio and basis[at] < basis[other]) {
        least = (at, ratio)
      }
    }

    (leaving, _) = least else panic("the worth has a limit")
    pivot = rows[leaving].map(it => it.div(rows[leaving][entering]))
    for edit row in rows {
      factor = copy row[entering]
      if factor.is_zero() { continue }
      for at, it in pivot {
        if not it.is_zero() { row[at] = row[at].sub(factor.mul(it)) }
      }
    }

    rows[leaving] = pivot
    basis[leaving] = entering
  }

  rows[limits.size][amount]
}

fn table_row(limit: Limit, slack: Int?, slack_count: Int) -> List<Fraction> {
  slacks = List.filled_by(slack_count, at => if slack == at { 1 } else { 0 })
  (limit.factors + slacks).map(n => Fraction(n)) + [limit.most]
}

test "three variables, of which any two add up to at most one, are worth one and a half" {
  limits = [[1, 1, 0], [0, 1, 1], [1, 0, 1]].map(row => Limit { factors: row, most: Fraction(1) })
  expect maximum([1, 1, 1], limits) == Fraction(3, 2)
}
