fn area(name: Str, take subareas: List<Requirement> = []) -> Requirement {
  Requirement { name, hours: 1, subareas }
}

fn exclusive(name: Str, take subareas: List<Requirement> = []) -> Requirement {
  Requirement { name, hours: 1, exclusive: true, subareas }
}

fn trades() -> Tree {
  electrical = exclusive("electrical", [area("wiring"), area("power", [exclusive("motors")])])
  Tree([area("trades", [electrical, exclusive("plumbing")]), area("safety")])
}

fn open_areas(chosen: Str) -> Text {
  tree = trades()
  open = tree.areas.filter(each => tree.is_open(tree.positions[each.name], tree.find(chosen)))
  open.map(each => each.name).join(" ")
}

expect exact(7.25) == Fraction(29, 4)
expect Tree([area("a", [area("b")]), area("b")]) fails TreeError.repeated_name("b")
expect Tree([area("a", [area(" ")])]) fails TreeError.blank_name

test "an area contains everything beneath it, and nothing else" {
  tree = trades()
  expect tree.find("motors") == 4 and tree.find("welding") is none
  expect tree.with_ancestors([6, 4, 2]) == [0, 1, 2, 3, 4, 6]

  outer = each(0..7)
  inner = each(0..7)
  expect tree.contains(outer, inner) == tree.with_ancestors([inner]).has(outer)
}

test "the areas that an entry names are found once each, in the tree's order" {
  expect trades().find_all(["motors", "wiring", "motors"]) == [2, 4]
  expect trades().find_all([]).is_empty()
}

test "choosing an exclusive area closes the others, and their parts" {
  expect open_areas("") == "trades safety"
  expect open_areas("plumbing") == "trades plumbing safety"
  expect open_areas("electrical") == "trades electrical wiring power safety"
  expect open_areas("motors") == "trades power motors safety"
}
