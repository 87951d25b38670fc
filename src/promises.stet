// What an audit promises the office and the trainee, in terms of what they wrote. Anything that
// speaks of hours holds for every grain that `rules.measures` allows, and there always is one.
part of auditor

// No hour counts toward two of the requirements that the office marked as exclusive.
pub proof fn exclusive_marks_are_kept(
  written: [Requirement],
  log: [Entry],
  first: Requirement,
  second: Requirement,
) {
  require Tree(written) succeeds, audit(Tree(written), log) succeeds
  require listed(written).has(first), listed(written).has(second), first.name != second.name
  require first.exclusive, second.exclusive
  claim every outcome in audit(Tree(written), log).outcomes {
    every share in outcome.shares {
      not (share.toward.has(first.name) and share.toward.has(second.name))
    }
  }
}

// Two orders of a log are both refused, or get audits that are the same in every detail.
pub proof fn order_changes_nothing(tree: Tree, log: [Entry], reordered: [Entry]) {
  require is_permutation(log, reordered)
  claim if audit(tree, log) fails { audit(tree, reordered) fails }
  claim if audit(tree, log) returns _ { audit(tree, reordered) returns _ }
  claim if audit(tree, log) succeeds { identical(audit(tree, log), audit(tree, reordered)) }

  work_log.sorting_forgets_order(log, reordered)
}

// Two orders of a log are both refused, or get the same plan.
pub proof fn order_changes_no_plan(tree: Tree, log: [Entry], reordered: [Entry]) {
  require is_permutation(log, reordered)
  claim if plan(tree, log) fails { plan(tree, reordered) fails }
  claim if plan(tree, log) returns _ { plan(tree, reordered) returns _ }
  claim if plan(tree, log) succeeds { identical(plan(tree, log), plan(tree, reordered)) }

  work_log.sorting_forgets_order(log, reordered)
}

// Two logs with the same signed entries get the same targets and total, whatever else they hold.
pub proof fn unsigned_hours_change_no_plan(tree: Tree, log: [Entry], other: [Entry]) {
  require plan(tree, log) succeeds, plan(tree, other) succeeds
  require is_permutation(log.filter(it => it.signed), other.filter(it => it.signed))
  claim identical(plan(tree, log).targets, plan(tree, other).targets)
  claim identical(plan(tree, log).total, plan(tree, other).total)

  work_log.sorting_forgets_unsigned(log, other)
}

// The prior credit in a requirement and everything beneath it, combined, is within its cap. This
// goes by where the hours count, and not by which caps the audit says that they used.
pub proof fn caps_are_kept(
  written: [Requirement],
  log: [Entry],
  capped: Requirement,
  cap: Hours,
  grain: Grain,
) {
  require Tree(written) succeeds, audit(Tree(written), log) succeeds
  require rules.measures(grain, Tree(written), audit(Tree(written), log).outcomes)
  require listed(written).has(capped), capped.prior_cap == cap
  claim audit(Tree(written), log).outcomes
      .sum(it => prior_credit(it, [capped] + listed(capped.subareas), grain))
    <= in_grains(cap, grain)

  tree = Tree(written)
  outcomes = audit(tree, log).outcomes
  within = [capped] + listed(capped.subareas)
  if listed(written).find(capped) is some(at) {
    requirements.subareas_follow(written, at)
    if tree.areas[at].prior_cap is some(amount) { requirements.hours_in_grains(amount, cap, grain) }
    prove every i, inner in within {
      tree.covers(at, at + i) and tree.areas[at + i].name == inner.name
    }

    prove every outcome in outcomes {
      prior_credit(outcome, within, grain)
        <= outcome.shares.sum(it => rules.if_named(it.caps, capped.name, grain.count(it.hours)))
    } by {
      prior_credit_uses_cap(tree, outcome, at, within, grain)
    }
  }
}

spec fn prior_credit(outcome: Outcome, within: [Requirement], grain: Grain) -> Int {
  outcome.shares.sum(
    share => if outcome.entry.prior and within.any(it => share.toward.has(it.name)) {
      grain.count(share.hours)
    } else {
      0
    }
  )
}

proof fn prior_credit_uses_cap(
  tree: Tree,
  outcome: Outcome,
  at: Int,
  within: [Requirement],
  grain: Grain,
) {
  require 0 <= at < tree.areas.size, tree.areas[at].prior_cap is not none
  require rules.is_lawful_outcome(tree, outcome, grain)
  require every i, inner in within {
    tree.covers(at, at + i) and tree.areas[at + i].name == inner.name
  }

  claim prior_credit(outcome, within, grain)
    <= outcome.shares.sum(it => rules.if_named(it.caps, tree.areas[at].name, grain.count(it.hours)))

  prove every share in outcome.shares {
    every i, inner in within {
      if outcome.entry.prior and share.toward.has(inner.name) {
        share.caps.has(tree.areas[at].name)
      }
    }
  } by {
    prove tree.covers(at, at + i) and tree.areas[at + i].name == inner.name
  }
}

// An entry never gives more hours than it has, and none of its shares is negative.
pub proof fn no_hours_are_invented(tree: Tree, log: [Entry], grain: Grain) {
  require audit(tree, log) succeeds, rules.measures(grain, tree, audit(tree, log).outcomes)
  claim every outcome in audit(tree, log).outcomes {
    outcome.shares.sum(it => grain.count(it.hours)) <= rules.hours_logged(outcome.entry, grain)
      and every share in outcome.shares { grain.count(share.hours) >= 0 }
  }
}

// A trainee qualifies just when their shares add up to every requirement that the office wrote.
pub proof fn verdict_is_earned(written: [Requirement], log: [Entry], grain: Grain) {
  require Tree(written) succeeds, audit(Tree(written), log) succeeds
  require rules.measures(grain, Tree(written), audit(Tree(written), log).outcomes)
  claim audit(Tree(written), log).qualifies()
    == meets_all(written, audit(Tree(written), log).outcomes, grain)

  tree = Tree(written)
  found = audit(tree, log)
  prove every at, requirement in listed(written) {
    grain.gives(found.standings[at].required, in_grains(requirement.hours, grain))
      and grain.gives(
        found.standings[at].counted,
        rules.counted(found.outcomes, requirement.name, grain),
      )
  } by {
    requirements.hours_in_grains(tree.areas[at].required, requirement.hours, grain)
  }

  prove found.is_measured_by(grain)
}

// If any lawful allocation of their entries would qualify a trainee, the audit does.
pub proof fn nobody_is_held_back(
  written: [Requirement],
  log: [Entry],
  other: List<Outcome>,
  grain: Grain,
) {
  require Tree(written) succeeds, audit(Tree(written), log) succeeds
  require rules.measures(grain, Tree(written), audit(Tree(written), log).outcomes)
  require rules.is_allocation(
    Tree(written),
    audit(Tree(written), log).outcomes.map(it => it.entry),
    other,
    grain,
  )
  claim if meets_all(written, other, grain) { audit(Tree(written), log).qualifies() }

  verdict_is_earned(written, log, grain)
  no_shortfall_meets_all(written, Tree(written), other, grain)
}

proof fn no_shortfall_meets_all(
  written: [Requirement],
  tree: Tree,
  outcomes: [Outcome],
  grain: Grain,
) {
  require requirements.is_as_written(tree.areas, 0, listed(written)), measures_hours(grain)
  claim meets_all(written, outcomes, grain) == (rules.shortfall(tree, outcomes, grain) <= 0)

  prove every at, it in listed(written) {
    tree.areas[at].name == it.name
      and grain.count(tree.areas[at].required) == in_grains(it.hours, grain)
  }
}

spec fn meets_all(written: [Requirement], outcomes: [Outcome], grain: Grain) -> Bool {
  every it in listed(written) {
    rules.counted(outcomes, it.name, grain) >= in_grains(it.hours, grain)
  }
}

// So no promise is empty for want of a grain. To compare two allocations, join their outcomes.
pub proof fn there_is_a_grain(tree: Tree, outcomes: [Outcome]) {
  claim any grain: Grain { rules.measures(grain, tree, outcomes) }

  required = tree.areas.map(area => area.required)
  caps = tree.areas.filter_map(area => area.prior_cap)
  shares = outcomes.flat_map(outcome => outcome.shares.map(share => share.hours))
  amounts = required + caps + shares
  of_entries = Grain { per_unit: 3_000_000 }  // This measures both millionths and minutes.
  grain = of_entries.times(fraction.common_grain(amounts))
  prove every amount in amounts { grain.measures(amount) } by {
    fraction.finer_measures(of_entries, fraction.common_grain(amounts), amount)
  }

  prove every outcome in outcomes {
    every share in outcome.shares { shares.has(share.hours) }
  }
}
