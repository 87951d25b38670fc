import ./auditor { Requirement, Standing }

fn tree() -> Tree {
  wiring = Requirement { name: "wiring", hours: 8, prior_cap: 3 }
  Tree([
    Requirement { name: "electrical", hours: 0, exclusive: true, prior_cap: 5, subareas: [wiring] },
    Requirement { name: "plumbing", hours: 8, exclusive: true },
    Requirement { name: "safety", hours: 0 },
  ])
}

fn entry(signed: Bool = true, prior: Bool = false) -> Entry {
  Entry { id: "1", hours: 10, areas: ["wiring", "plumbing"], signed, prior }
}

fn share(hours: Int, take toward: List<Text>, take caps: List<Text> = []) -> Share {
  Share { hours: Fraction(hours), toward, caps }
}

fn accepts(take entry: Entry, take shares: List<Share>) -> Bool {
  is_lawful(tree(), Audit { standings: [], outcomes: [Outcome { entry, shares }] })
}

test "hours have to be signed, and to be there" {
  expect accepts(entry(), [share(4, ["electrical", "wiring"]), share(6, ["plumbing"])])
  expect not accepts(entry(), [share(5, ["wiring"]), share(6, ["plumbing"])])
  expect not accepts(entry(), [share(-1, ["wiring"]), share(11, ["plumbing"])])
  expect not accepts(entry(signed: false), [share(1, ["plumbing"])])
}

test "an hour has to count where it may, and once" {
  expect not accepts(entry(), [share(1, ["electrical", "plumbing"])])
  expect not accepts(entry(), [share(1, ["wiring", "plumbing"])])
  expect not accepts(entry(), [share(1, ["wiring", "wiring"])])
  expect not accepts(entry(), [share(1, [each("safety", "welding")])])
}

test "prior credit has to use every cap on its way" {
  expect accepts(entry(prior: true), [share(1, ["wiring"], ["electrical", "wiring"])])
  expect not accepts(entry(prior: true), [share(1, ["wiring"], ["wiring"])])
  expect not accepts(entry(prior: true), [share(1, ["electrical"], ["electrical"])])
}

test "a cap can be reached but not passed" {
  used = each(3, 4)
  standing = Standing {
    name: "wiring",
    depth: 1,
    required: Fraction(8),
    counted: Fraction(used),
    prior_cap: Fraction(3),
    cap_used: Fraction(used),
  }

  expect is_lawful(tree(), Audit { standings: [standing], outcomes: [] }) == (used == 3)
}

// Of the 16 hours that are required, the entry can fill 10, or none if it's unsigned.
test "no prices give a bound above the least shortfall" (
  halves: [i8; 6],
  signed: Bool,
  prior: Bool,
) {
  log = work_log.resolve(tree(), [entry(signed, prior)])
  bound = shortfall_bound(tree(), log, halves.map(n => Fraction(n, 2)))
  expect not bound.exceeds(Fraction(if signed { 6 } else { 16 }))
}

test "the right prices give the least shortfall itself" {
  log = work_log.resolve(tree(), [entry()])
  expect shortfall_bound(tree(), log, [0, 1, 1, 0, 0, 0].map(n => Fraction(n))) == Fraction(6)
}
