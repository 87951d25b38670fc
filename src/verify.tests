import ./auditor { Standing }
import ./samples { entry, tree }
import ./tally

fn share(hours: Int, take toward: List<Text>, take caps: List<Text> = []) -> Share {
  Share { hours: Fraction(hours), toward, caps }
}

fn accepts(take entry: Entry, take shares: List<Share>) -> Bool {
  is_lawful(tree(), Audit { standings: [], outcomes: [Outcome { entry, shares }] })
}

test "hours have to be signed, and to be there" {
  expect accepts(entry(), [share(4, ["electrical", "wiring"]), share(6, ["plumbing"])])
  expect not accepts(entry(), [share(5, ["wiring"]), share(6, ["plumbing"])])
  expect not accepts(entry(), [share(-1, ["wiring"]), share(11, ["plumbing"])])
  expect not accepts(entry(signed: false), [share(1, ["plumbing"])])
}

test "an entry can give its minutes, and no more" {
  given = each(620, 621)
  shares: List<Share> = [Share { hours: Fraction(given, 60), toward: ["plumbing"], caps: [] }]
  expect accepts(Entry { ..entry(), minutes: 20 }, shares) == (given == 620)
}

test "an hour has to count where it may, and once" {
  expect not accepts(entry(), [share(1, ["electrical", "plumbing"])])
  expect not accepts(entry(), [share(1, ["wiring", "plumbing"])])
  expect not accepts(entry(), [share(1, ["wiring", "wiring"])])
  expect not accepts(entry(), [share(1, [each("safety", "welding")])])
}

test "prior credit has to use every cap on its way" {
  expect accepts(entry(prior: true), [share(1, ["wiring"], ["electrical", "wiring"])])
  expect not accepts(entry(prior: true), [share(1, ["wiring"], ["wiring"])])
  expect not accepts(entry(prior: true), [share(1, ["electrical"], ["electrical"])])
}

test "a cap can be reached but not passed" {
  used = each(3, 4)
  standing = Standing {
    name: "wiring",
    depth: 1,
    required: Fraction(8),
    counted: Fraction(used),
    prior_cap: Fraction(3),
    cap_used: Fraction(used),
  }

  expect is_lawful(tree(), Audit { standings: [standing], outcomes: [] }) == (used == 3)
}

test "a cap has to be the only way to an area with no hour to spare" {
  worked = each(5, 6)
  outcomes: List<Outcome> = [
    Outcome { entry: entry(), shares: [share(worked, ["wiring"])] },
    Outcome { entry: entry(prior: true), shares: [share(3, ["wiring"], ["electrical", "wiring"])] },
  ]
  expect needs_its_caps(tree(), tally.add_up(tree(), outcomes)) == (worked == 5)
}

test "a cap isn't needed if the hour's areas lie elsewhere" {
  caps: List<Text> = each(["electrical", "wiring"], ["safety"], ["welding"])
  outcome = Outcome { entry: entry(prior: true), shares: [share(3, ["plumbing"], caps)] }
  expect not needs_its_caps(tree(), tally.add_up(tree(), [outcome]))
}

test "new work has to keep the rules, and to make up all that's short" {
  audit = tally.add_up(tree(), [Outcome { entry: entry(), shares: [share(8, ["plumbing"])] }])
  expect is_enough(tree(), audit, [Work { under: 1, share: share(8, ["electrical", "wiring"]) }])
  expect not is_enough(tree(), audit, [Work { under: 1, share: share(7, ["wiring"]) }])
  expect not is_enough(tree(), audit, [Work { under: each(0, 2), share: share(8, ["wiring"]) }])

  too_much = tally.add_up(tree(), [Outcome { entry: entry(), shares: [share(11, ["plumbing"])] }])
  expect not is_enough(tree(), too_much, [Work { under: 1, share: share(8, ["wiring"]) }])
}
