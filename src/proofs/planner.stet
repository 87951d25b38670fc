// What the planner's claims rest on.
part of planner

// So no claim about a scheme is empty for want of a grain.
pub proof fn there_is_a_grain(tree: Tree, scheme: Scheme) {
  claim any grain: Grain { rules.measures_scheme(grain, tree, scheme) }

  as_outcome = Outcome { entry: work_log.new_entry(""), shares: scheme.work.map(it => it.share) }
  auditor.there_is_a_grain(tree, scheme.outcomes + [as_outcome])
}

// So of two schemes with as many hours, the cheaper is the higher in the tree.
proof fn cost_splits(work: [Work], costs: [Size], base: Int, depths: [Size], grain: Grain) {
  require costs.size == depths.size, every at, cost in costs { cost == base + depths[at] }
  require every it in work { it.under < costs.size }
  claim rules.weighed(work, costs, grain)
    == base * rules.worked_within(work, 0, costs.size, grain) + rules.weighed(work, depths, grain)

  if not work.is_empty() {
    cost_splits(work[..work.size - 1], costs, base, depths, grain)
  }
}
