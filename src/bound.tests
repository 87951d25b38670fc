import ./samples { entry, tree }

fn prices(rewards: [Int], charges: [Int], denominator: Int = 1) -> List<Price> {
  List.filled_by(4, at => Price {
    reward: Fraction(rewards[at], denominator),
    charge: Fraction(charges[at], denominator),
  })
}

// Of the 16 hours that are required, the entry can fill 10, or none if it's unsigned.
test "no prices give a bound above the least shortfall" (
  rewards: [i8; 4],
  charges: [i8; 4],
  signed: Bool,
  prior: Bool,
) {
  halves = prices(rewards.map(n => Int(n)), charges.map(n => Int(n)), 2)
  bound = least_shortfall(tree(), [entry(signed, prior)], halves)
  expect not bound.exceeds(Fraction(if signed { 6 } else { 16 }))
}

test "the right prices give the least shortfall itself" {
  log = [entry()]
  expect least_shortfall(tree(), log, prices([0, 1, 1, 0], [0, 0, 0, 0])) == Fraction(6)
}

test "a charge shows what a cap turns away" {
  log = [Entry { ..entry(prior: true), areas: ["wiring"] }]
  expect least_shortfall(tree(), log, prices([0, 1, 1, 0], [0, 1, 0, 0])) == Fraction(13)
}

// The entry leaves 6 hours to work in plumbing, which is cheaper than wiring.
test "no prices give a bound above the least cost" (rewards: [i8; 4], charges: [i8; 4]) {
  proposed = prices(rewards.map(n => Int(n) % 5), charges.map(n => Int(n) % 2))
  bound = least_cost(tree(), [entry()], [1, 3, 2, 1], proposed)
  expect not bound.exceeds(Fraction(12))
}

test "the right prices give the least cost itself, and higher ones give nothing" {
  log = [entry()]
  expect least_cost(tree(), log, [1, 3, 2, 1], prices([0, 2, 2, 0], [0, 0, 0, 0])) == Fraction(12)
  expect least_cost(tree(), log, [1, 3, 2, 1], prices([0, 3, 3, 0], [0, 0, 0, 0])) == zero()
}
