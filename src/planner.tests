import ./auditor { Hours, Requirement }
import ./samples { DrawnArea, DrawnEntry, area, drawn_log, drawn_tree, exclusive, worked }

fn to_work(requirements: [Requirement], log: [Entry]) -> Text {
  auditor.plan(Tree(requirements), log).targets.map(it => "{it.name} {it.to_work}").join(", ")
}

test "hours that could be worked anywhere in an area aren't put in a subarea" {
  requirements = [area("top", 20, [area("mid", 9, [area("a", 2)]), area("b", 3)])]
  expect to_work(requirements, []) == "top 20, mid 9, a 2, b 3"
  expect to_work(requirements, [worked("1", 4, "a b")]) == "top 16, mid 5, a 0, b 0"
}

test "a flexible entry goes where new work would be less free" {
  requirements = [area("top", 0, [exclusive("a", 8)]), exclusive("b", 8)]
  expect to_work(requirements, [worked("1", 8, "a b")]) == "top 0, a 0, b 8"
}

// The entry fills a or b. If it fills a, the new hours are all at the top level, but there are
// twice as many, since both top and b still need some.
test "freedom never adds an hour, however low the base cost starts" {
  tree = Tree([area("top", 16, [area("mid", 0, [exclusive("a", 8)])]), exclusive("b", 8)])
  log = [worked("1", 8, "a b")]
  work = freest_scheme(tree, log, Fraction(8), first_base: each(1, 2, 1000)).work
  expect work.map(it => "{tree.areas[it.under].name} {it.share.hours}") == ["a 8"]
}

test "hours that could go in either of two subareas can't be avoided in their area" {
  tree = Tree([area("top", 0, [exclusive("a", 8), exclusive("b", 8)])])
  expect auditor.plan(tree, [worked("1", 5, "a b")]).targets.map(it => "{it.name} {it.at_least}")
    == ["top 11", "a 3", "b 3"]
}

test "a plan is exact, even where a log couldn't hold its hours" {
  most: Hours = 9_223_372_036_854.775807
  expect to_work([exclusive("top", most, [exclusive("a", most)])], [])
    == "top 18446744073709.551614, a 9223372036854.775807"
}

test "an unsigned entry is reported even if it has no hours" {
  log = [Entry { ..worked("1", 0, "a"), signed: false }]
  expect auditor.plan(Tree([area("a", 8)]), log).total_if_signed == Fraction(8)
}

test "with no requirements, there's nothing to work" {
  expect auditor.plan(Tree([]), [worked("1", 8, "")]).total == zero()
}

// A plan checks itself, so what could go wrong at these sizes is a panic.
test "hours of any size are planned" (areas: [DrawnArea; 4], drawn: List<DrawnEntry>) {
  (tree, log) = (drawn_tree(areas), drawn_log(drawn))
  result = auditor.plan(tree, log)
  audit = auditor.audit(tree, log)
  expect result.total.is_zero() == audit.qualifies() and not result.total.exceeds(audit.shortfall())
  expect result.total_if_signed is not some(if_signed) or not if_signed.exceeds(result.total)
}
