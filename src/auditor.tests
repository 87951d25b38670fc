import ./requirements { exact }
import ./samples {
  DrawnArea, DrawnEntry, area, capped, drawn_log, drawn_tree, exclusive, prior, worked,
}

// Returns the hours that each requirement gets.
fn filled(requirements: [Requirement], log: [Entry]) -> Text {
  audit(Tree(requirements), log).standings.map(it => "{it.name} {it.filled()}").join(", ")
}

test "a flexible entry isn't wasted where another would have served" {
  requirements = [exclusive("a", 8), exclusive("b", 8), exclusive("c", 8)]
  log = [worked("1", 8, "a b"), worked("2", 8, "b c"), worked("3", 8, "a")]
  result = audit(Tree(requirements), log)
  expect result.qualifies()
  expect result.outcomes.map(it => it.shares[0].toward[0]) == ["b", "c", "a"]
}

test "an entry is split between exclusive requirements, and shared with the others" {
  result =
    audit(Tree([exclusive("a", 2.5), exclusive("b", 5), area("c", 9)]), [worked("1", 7.5, "a b c")])
  expect result.outcomes[0].shares.sorted_by(it => it.toward) == [
    Share { hours: Fraction(5, 2), toward: ["a", "c"], caps: [] },
    Share { hours: Fraction(5), toward: ["b", "c"], caps: [] },
  ]
  expect "{result.filled()} of {result.required()}, {result.shortfall()}" == "15 of 16.5, 1.5"
  expect not result.qualifies()
}

test "a trainee who is short by any amount doesn't qualify, even with hours to spare elsewhere" {
  hours: Hours = each(0, 7, 7.5, 7.999999, 8, 8.000001)
  tree = Tree([area("top", 50, [area("a", 8), area("b", 1)])])
  result = audit(tree, [worked("1", hours, "a"), worked("2", 50, "b")])
  expect result.qualifies() == (hours >= 8)
}

test "unsigned hours never count" {
  entry = Entry { ..worked("1", 8, "a"), signed: false, prior: each(false, true) }
  result = audit(Tree([area("a", 8)]), [entry])
  expect result.filled() == fraction.zero() and result.outcomes[0].unused() == Fraction(8)
}

test "hours count toward the areas above, and not those beneath" {
  requirements = [area("top", 20, [area("a", 5), area("b", 5)])]
  expect filled(requirements, [worked("1", 8, "a"), worked("2", 3, "top")]) == "top 11, a 5, b 0"
  expect filled(requirements, [worked("1", 4, "a b top")]) == "top 4, a 4, b 4"
}

test "an exclusive area keeps its subareas' hours from another exclusive area" {
  requirements = [exclusive("top", 0, [area("a", 5)]), exclusive("b", 5)]
  expect audit(Tree(requirements), [worked("1", 6, "a b")]).filled() == Fraction(6)
}

test "an exclusive area and its exclusive subarea need separate hours" {
  requirements = [exclusive("top", 10, [exclusive("a", 4)])]
  expect audit(Tree(requirements), [worked("1", 10, "a")]).filled() == Fraction(10)
  expect filled(requirements, [worked("1", 14, "a")]) == "top 10, a 4"
}

test "a cap covers everything beneath it, combined, and only prior credit" {
  requirements = [capped(6, area("top", 20, [area("a", 9), area("mid", 0, [area("b", 2)])]))]
  log = [prior("1", 4, "a"), prior("2", 4, "b"), prior("3", 4, "top"), worked("4", 5, "a")]
  expect filled(requirements, log) == "top 11, a 9, mid 0, b 2"
}

test "hours that a subarea's cap turns away don't reach the area above" {
  requirements = [area("top", 20, [capped(3, area("a", 9))])]
  expect filled(requirements, [prior("1", 9, "a")]) == "top 3, a 3"
  expect filled(requirements, [prior("1", 9, "a top")]) == "top 9, a 3"
}

test "worked hours go where a cap keeps prior credit out" {
  requirements = [exclusive("a", 8), capped(0, exclusive("b", 8))]
  expect filled(requirements, [worked("1", 8, "a b"), prior("2", 8, "a b")]) == "a 8, b 8"
}

test "prior credit that goes to one exclusive requirement leaves the other's cap alone" {
  tree = Tree([capped(30, exclusive("wiring", 20)), capped(30, exclusive("motors", 20))])
  result = audit(tree, [prior("college", 20, "wiring motors"), worked("week-1", 20, "motors")])
  expect result.outcomes[0].shares[0].toward == ["wiring"]
  expect result.standings.map(it => "{it.name} {it.cap_used}") == ["wiring 20", "motors 0"]
}

test "prior credit that uses a subarea's cap counts toward it, if no other exclusive one gets it" {
  electrical = area("electrical", 20, [capped(20, exclusive("motors", 5))])
  tree = Tree([capped(0, exclusive("safety", 10)), electrical])
  result = audit(tree, [prior("college", 15, "safety motors"), worked("week-1", 5, "motors")])
  expect result.outcomes[0].shares
    == [Share { hours: Fraction(15), toward: ["electrical", "motors"], caps: ["motors"] }]
}

// Each entry can only leave its area by the sliver that the one before has just brought there.
test "entries that take turns to give up their caps don't take a turn for each sliver" {
  size = each(2, 3, 5)
  step = each(1, size - 1)
  ring = List.filled_by(size, at => exclusive("{at}", 1000, [capped(1000, area("in-{at}", 1))]))
  log = List.filled_by(size, at => prior("{at}", 1000, "in-{at} {(at + step) % size}"))
  tree = Tree([area("top", Hours.units(size * 1_000_000_000 + 1), ring)])
  result = audit(tree, log + [worked("sliver", 0.000001, "0")])
  expect result.qualifies()
  for it in result.standings.filter(it => it.prior_cap is not none) {
    expect not it.cap_used.exceeds(Fraction(1_000_001, 1_000_000))
  }
}

// In whole hours, only two of these three can be filled.
test "hours are divided where that fills more" {
  requirements = [
    capped(1, area("top", 0, [exclusive("a", 1), exclusive("b", 1)])),
    exclusive("c", 1),
  ]
  log = [prior("1", 1, "a"), prior("2", 1, "b c"), worked("3", 1, "a c")]
  expect filled(requirements, log) == "top 0, a 1, b 0.5, c 1"
}

test "like entries are used up in the order of their ids, compared as text" {
  log = [worked("9", 4, "a"), worked("10", 4, "a"), worked("2", 4, "a")]
  expect audit(Tree([area("a", 5)]), log).outcomes.map(it => "{it.entry.id}: {it.unused()}")
    == ["10: 0", "2: 3", "9: 4"]
}

// Rounded to six places, a minute would be too long, and twenty would be too short.
test "minutes add up exactly" {
  minutes: Minutes = each(1, 20)
  log = List.filled_by(60 / minutes, id => Entry { ..worked("{id}", 0, "a"), minutes })
  expect audit(Tree([area("a", 1)]), log).qualifies()
  expect "{audit(Tree([area("a", 1.000001)]), log).shortfall()}" == "0.000001"
}

test "empty input and the largest hours" {
  expect audit(Tree([]), []).qualifies()
  expect filled([area("a", 1)], [worked("1", 0, "a"), worked("2", 5, "")]) == "a 0"

  most: Hours = 9_223_372_036_854.775807
  log = [worked("1", most, "a b"), worked("2", 0, "a b"), worked("3", most, "a b")]
  result = audit(Tree([exclusive("a", most), exclusive("b", most)]), log)
  expect "{result.filled()}" == "18446744073709.551614"
}

// An audit checks itself, so what could go wrong at these sizes is a panic.
test "hours of any size are audited" (areas: [DrawnArea; 4], drawn: List<DrawnEntry>) {
  log = drawn_log(drawn).map(entry => Entry { ..entry, signed: true })
  result = audit(drawn_tree(areas), log)
  expect result.filled().add(result.shortfall()) == fraction.total(areas, it => exact(it.hours))
  expect result.qualifies() == result.standings.all(it => not it.required.exceeds(it.counted))
}
