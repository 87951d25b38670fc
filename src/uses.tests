import ./requirements { Requirement }

fn capped(name: Str, take subareas: List<Requirement> = []) -> Requirement {
  Requirement { name, hours: 1, prior_cap: 1, subareas }
}

// The rows are the demands of electrical, wiring and motors, and then their caps.
fn best_effect(named: [Size], is_prior: Bool, prices: [Int], exclusive: Bool = false) -> Effect {
  subareas = ["wiring", "motors"].map(name => Requirement { ..capped(name), exclusive })
  tree = Tree([capped("electrical", subareas)])
  layout = Layout(tree)
  reach = Reach(tree, layout, named, is_prior)
  layout.effect(reach.best_use(tree, prices.map(price => Fraction(price))))
}

test "a worked hour counts everywhere that it can, and uses no cap" {
  expect best_effect([1, 2], false, [1, 1, 0, -9, -9, -9]) == Effect { toward: [0, 1, 2], caps: [] }
}

test "an hour goes to the exclusive area that's worth more" {
  expect best_effect([1, 2], false, [0, 1, 2, 0, 0, 0], true) == Effect { toward: [0, 2], caps: [] }
  expect best_effect([1, 2], false, [0, 2, 1, 0, 0, 0], true) == Effect { toward: [0, 1], caps: [] }
}

test "a prior hour that fills two subareas pays for their area's cap once" {
  expect best_effect([1, 2], true, [0, 2, 2, -3, 0, 0])
    == Effect { toward: [0, 1, 2], caps: [0, 1, 2] }
}

test "a prior hour leaves out a subarea whose cap costs too much" {
  expect best_effect([1, 2], true, [1, 1, 1, 0, -2, 0]) == Effect { toward: [0, 2], caps: [0, 2] }
}

test "a prior hour only reaches an area through one that its entry names" {
  expect best_effect([1, 2], true, [5, 0, 0, 0, -2, -3]) == Effect { toward: [0, 1], caps: [0, 1] }
  expect best_effect([1, 2], true, [1, 0, 0, 0, -2, -3]) == Effect { toward: [], caps: [] }
  expect best_effect([0, 1], true, [1, 0, 0, 0, -2, -3]) == Effect { toward: [0], caps: [0] }
}
