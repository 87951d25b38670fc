data Supply { amount: Int, uses: List<List<Size>> }

fn solve_listed(rows: [Row], supplies: [Supply], purchases: [Purchase] = []) -> Solution {
  solve(rows, supplies.map(supply => Fraction(supply.amount)), purchases, (supply, prices) => {
    var best = List<Size>()
    for use in supplies[supply].uses {
      if worth(use, prices).exceeds(worth(best, prices)) { best = use }
    }

    best
  })
}

fn Solution.added_to(self, row: Size) -> Fraction {
  total(@portions, list => total(list.filter(it => it.rows.has(row)), it => it.amount))
}

fn demand(amount: Int) -> Row { :demand(Fraction(amount)) }

test "a flexible supply makes way for one that has no choice" {
  supplies = [Supply { amount: 5, uses: [[0], [1]] }, Supply { amount: 5, uses: [[0]] }]
  expect solve_listed([demand(5), demand(5)], supplies).portions
    == [[Portion { rows: [1], amount: Fraction(5) }], [Portion { rows: [0], amount: Fraction(5) }]]
}

test "a unit is divided where that does better" {
  limit = Row.limit(one())
  supplies = [Supply { amount: 9, uses: [[0, 1, 2], [0, 2, 3], [0, 1, 3]] }]
  expect solve_listed([demand(9), limit, limit, limit], supplies).added_to(0) == Fraction(3, 2)
}

type Small = Int where 0 <= it <= 5
data DrawnSupply { amount: Small, uses: [u8; 3] }

// This is the duality of linear programs: no solution can have less shortfall than the bound that
// the prices give, so one that meets the bound is the best.
test "a solution keeps to its limits and meets the bound from its prices" (
  demands: [Small; 5],
  limits: [Small; 3],
  drawn: List<DrawnSupply>,
) {
  rows = demands.map(n => demand(n)) + limits.map(n => Row.limit(Fraction(n)))
  all_rows = List.filled_by(8, row => Size(row))
  supplies = drawn.map(supply => Supply {
    amount: supply.amount,
    uses: supply.uses.map(bits => all_rows.filter(row => ((bits >> row) & 1) == 1)),
  })

  solution = solve_listed(rows, supplies)
  var shortfall = zero(), bound = zero()
  for row, price in solution.prices {
    match rows[row] {
      :demand(amount) => {
        expect not price.is_negative() and not price.exceeds(one())
        shortfall = shortfall.add(amount.sub(solution.added_to(row)).max(zero()))
        bound = bound.add(price.mul(amount))
      }
      :limit(amount) => {
        expect not price.is_positive() and not solution.added_to(row).exceeds(amount)
        bound = bound.add(price.mul(amount))
      }
    }
  }

  for at, supply in supplies {
    portions = solution.portions[at]
    expect portions.all(it => it.amount.is_positive() and supply.uses.has(it.rows))
    expect not total(portions, it => it.amount).exceeds(Fraction(supply.amount))

    var most = zero()
    for use in supply.uses { most = most.max(worth(use, solution.prices)) }
    bound = bound.sub(most.mul(Fraction(supply.amount)))
  }

  expect shortfall == bound
}

test "what the supplies can't give is bought, as cheaply as it can be" {
  purchases = [
    Purchase { rows: [0], cost: Fraction(2) },
    Purchase { rows: [0, 1], cost: Fraction(3) },
  ]
  expect solve_listed([demand(9), demand(4)], [], purchases).bought == [Fraction(5), Fraction(4)]

  supplies = [Supply { amount: 3, uses: [[0], [1]] }]
  expect solve_listed([demand(9), demand(4)], supplies, purchases).bought
    == [Fraction(2), Fraction(4)]
}

data DrawnPurchase { also: u8, cost: Small }

test "if every demand can be bought, all are met, and the cost meets the bound from the prices" (
  demands: [Small; 5],
  limit: Small,
  offers: [DrawnPurchase; 5],
  drawn: List<DrawnSupply>,
) {
  rows = demands.map(n => demand(n)) + [Row.limit(Fraction(limit))]
  all_rows = List.filled_by(6, row => Size(row))
  supplies = drawn.map(supply => Supply {
    amount: supply.amount,
    uses: supply.uses.map(bits => all_rows.filter(row => ((bits >> row) & 1) == 1)),
  })

  purchases = List.filled_by(5, at => Purchase {
    rows: all_rows[..5].filter(row => row == at or ((offers[at].also >> row) & 1) == 1),
    cost: Fraction(offers[at].cost),
  })

  solution = solve_listed(rows, supplies, purchases)
  var cost = zero(), added = all_rows.map(row => solution.added_to(row))
  for at, purchase in purchases {
    expect not solution.bought[at].is_negative()
    expect not worth(purchase.rows, solution.prices).exceeds(purchase.cost)
    cost = cost.add(purchase.cost.mul(solution.bought[at]))
    for row in purchase.rows { added[row] = added[row].add(solution.bought[at]) }
  }

  expect not solution.prices[5].is_positive() and not added[5].exceeds(Fraction(limit))
  var bound = solution.prices[5].mul(Fraction(limit))
  for row, amount in demands {
    expect not solution.prices[row].is_negative() and not Fraction(amount).exceeds(added[row])
    bound = bound.add(solution.prices[row].mul(Fraction(amount)))
  }

  for at, supply in supplies {
    expect not total(solution.portions[at], it => it.amount).exceeds(Fraction(supply.amount))

    var most = zero()
    for use in supply.uses { most = most.max(worth(use, solution.prices)) }
    bound = bound.sub(most.mul(Fraction(supply.amount)))
  }

  expect cost == bound
}
