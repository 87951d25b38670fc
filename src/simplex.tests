data Supply { amount: Int, uses: List<List<Size>> }

fn solve_listed(rows: [Row], supplies: [Supply]) -> Solution {
  solve(rows, supplies.map(supply => Fraction(supply.amount)), (supply, prices) => {
    var best = List<Size>()
    for use in supplies[supply].uses {
      if worth(use, prices).exceeds(worth(best, prices)) { best = use }
    }

    best
  })
}

fn Solution.added_to(self, row: Size) -> Fraction {
  total(@portions, list => total(list.filter(it => it.rows.has(row)), it => it.amount))
}

fn demand(amount: Int) -> Row { :demand(Fraction(amount)) }

test "a flexible supply makes way for one that has no choice" {
  supplies = [Supply { amount: 5, uses: [[0], [1]] }, Supply { amount: 5, uses: [[0]] }]
  expect solve_listed([demand(5), demand(5)], supplies).portions
    == [[Portion { rows: [1], amount: Fraction(5) }], [Portion { rows: [0], amount: Fraction(5) }]]
}

test "a unit is divided where that does better" {
  limit = Row.limit(one())
  supplies = [Supply { amount: 9, uses: [[0, 1, 2], [0, 2, 3], [0, 1, 3]] }]
  expect solve_listed([demand(9), limit, limit, limit], supplies).added_to(0) == Fraction(3, 2)
}

type Small = Int where 0 <= it <= 5
data DrawnSupply { amount: Small, uses: [u8; 3] }

// This is the duality of linear programs: no solution can have less shortfall than the bound that
// the prices give, so one that meets the bound is the best.
test "a solution keeps to its limits and meets the bound from its prices" (
  demands: [Small; 5],
  limits: [Small; 3],
  drawn: List<DrawnSupply>,
) {
  rows = demands.map(n => demand(n)) + limits.map(n => Row.limit(Fraction(n)))
  all_rows = List.filled_by(8, row => Size(row))
  supplies = drawn.map(supply => Supply {
    amount: supply.amount,
    uses: supply.uses.map(bits => all_rows.filter(row => ((bits >> row) & 1) == 1)),
  })

  solution = solve_listed(rows, supplies)
  var shortfall = zero(), bound = zero()
  for row, price in solution.prices {
    match rows[row] {
      :demand(amount) => {
        expect not price.is_negative() and not price.exceeds(one())
        shortfall = shortfall.add(amount.sub(solution.added_to(row)).max(zero()))
        bound = bound.add(price.mul(amount))
      }
      :limit(amount) => {
        expect not price.is_positive() and not solution.added_to(row).exceeds(amount)
        bound = bound.add(price.mul(amount))
      }
    }
  }

  for at, supply in supplies {
    portions = solution.portions[at]
    expect portions.all(it => it.amount.is_positive() and supply.uses.has(it.rows))
    expect not total(portions, it => it.amount).exceeds(Fraction(supply.amount))

    var most = zero()
    for use in supply.uses { most = most.max(worth(use, solution.prices)) }
    bound = bound.sub(most.mul(Fraction(supply.amount)))
  }

  expect shortfall == bound
}
