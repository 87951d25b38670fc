// The library: allocates a trainee's signed hours to fill as many required hours as the rules
// permit.
//
//     tree = auditor.Tree(requirements)
//     audit = auditor.audit(tree, log)
//     Console.print("{audit.shortfall()} hours short")
//     Console.print("{auditor.plan(tree, log).total} hours to work")
pub module

part promises

import ./allocation
import ./bound
import ./fraction { sum }
import ./planner
import ./requirements { in_grains, listed, measures_hours }
import ./rules
import ./tally
import ./verify
import ./work_log

pub type Hours = requirements.Hours
pub type Requirement = requirements.Requirement
pub type Tree = requirements.Tree
pub type TreeError = requirements.TreeError
pub type Minutes = work_log.Minutes
pub type Entry = work_log.Entry
pub type LogError = work_log.LogError
pub type Fraction = fraction.Fraction
pub type Grain = fraction.Grain  // Only claims use this.

pub data Audit {
  standings: List<Standing>,  // One for each requirement, in the order that they were written.
  outcomes: List<Outcome>,    // One for each entry, in the order of their ids.
}

// How far one requirement has been met.
pub data Standing {
  name: Text,
  depth: Size,  // This is 0 for an area at the top, 1 for its subareas, and so on.
  required: Fraction,
  counted: Fraction,  // This can be more than is required, if the hours were needed elsewhere too.
  prior_cap: Fraction?,
  cap_used: Fraction,
}

// Where one entry's hours went.
pub data Outcome { entry: Entry, shares: List<Share> }

// Each of these hours counts toward every requirement in `toward`, and uses up the prior credit cap
// of every area in `caps`.
pub data Share { hours: Fraction, toward: List<Text>, caps: List<Text> }

// The fewest hours of new work that would qualify a trainee. Each new hour is signed, isn't prior
// credit, and is logged under just one requirement.
pub data Plan {
  targets: List<Target>,  // One for each requirement, in the order that they were written.
  total: Fraction,
  total_if_signed: Fraction?,  // The total with every entry signed, or none if they all are.
}

// The new hours in one requirement and everything beneath it.
pub data Target {
  name: Text,
  depth: Size,
  to_work: Fraction,  // The part that isn't in its subareas is logged under the requirement itself.
  at_least: Fraction,  // The fewest that would do, however much is worked elsewhere.
}

pub fn audit(tree: Tree, log: [Entry]) -> Audit fails LogError {
  // Only a blank or repeated id, or an unknown area, refuses an audit.
  claim succeeds == work_log.is_acceptable(tree, log)

  // Unsigned hours never count.
  claim if succeeds {
    every outcome in result.outcomes { outcome.entry.signed or outcome.shares.is_empty() }
  }

  // No hour counts toward two exclusive requirements.
  claim if succeeds {
    every outcome in result.outcomes {
      every share in outcome.shares { share.toward.count(name => tree.is_exclusive(name)) <= 1 }
    }
  }

  // The allocation keeps every rule, and the standings are what it adds up to.
  claim if succeeds {
    every grain: Grain {
      if rules.measures(grain, tree, result.outcomes) {
        rules.is_lawful(tree, result.outcomes, grain) and rules.adds_up(tree, result, grain)
      }
    }
  }

  // No lawful allocation of the same entries fills more.
  claim if succeeds { rules.is_best(tree, result.outcomes) }

  // No hour uses a cap that it could simply give up.
  claim if succeeds {
    every grain: Grain {
      if rules.measures(grain, tree, result.outcomes) {
        rules.needs_its_caps(tree, result.outcomes, grain)
      }
    }
  }

  // No entry is lost, repeated or changed.
  claim if succeeds {
    is_permutation(result.outcomes.map(outcome => outcome.entry), log)
  }

  audit_sorted(tree, work_log.check_and_sort(tree, log))
}

fn audit_sorted(tree: Tree, log: [Entry]) -> Audit {
  claim verify.is_lawful(tree, result)
  claim rules.is_best(tree, result.outcomes)
  claim every grain: Grain {
    if rules.measures(grain, tree, result.outcomes) {
      rules.is_lawful(tree, result.outcomes, grain)
        and rules.adds_up(tree, result, grain)
        and rules.needs_its_caps(tree, result.outcomes, grain)
    }
  }

  claim result.outcomes.map(it => it.entry) == log

  allocated = allocation.fill_most(tree, log)
  found = tally.audit_of(tree, log, take allocated.shares)

  if not verify.is_lawful(tree, found) { panic("the allocation breaks a rule") }
  if not verify.needs_its_caps(tree, found) { panic("the allocation uses a cap without need") }
  if found.shortfall() != bound.least_shortfall(tree, log, allocated.prices) {
    panic("the allocation isn't shown to be the best")
  }

  prove every grain: Grain {
    if rules.measures(grain, tree, found.outcomes) {
      found.is_measured_by(grain)
        and grain.gives(found.shortfall(), rules.shortfall(tree, found.outcomes, grain))
    }
  }

  found
}

pub fn plan(tree: Tree, log: [Entry]) -> Plan fails LogError {
  // A plan is refused just when an audit is.
  claim succeeds == work_log.is_acceptable(tree, log)

  // Working the targets is enough, no fewer hours would do, and only signed entries come into it.
  claim if succeeds {
    rules.is_plan(
      tree,
      work_log.sort_by_id(log).filter(entry => entry.signed),
      result.targets,
      result.total,
    )
  }

  // The other total is there just if an entry is unsigned, and is the fewest with all of them
  // signed.
  claim if succeeds {
    match result.total_if_signed {
      some(total) => log.any(entry => not entry.signed)
        and rules.is_fewest(
          tree,
          work_log.sort_by_id(log).map(entry => Entry { ..entry, signed: true }),
          0,
          tree.areas.size,
          total,
        )
      none => log.all(entry => entry.signed)
    }
  }

  entries = work_log.check_and_sort(tree, log)
  signed = entries.filter(entry => entry.signed)
  total_if_signed: Fraction? = if signed.size < entries.size {
    planner.total(tree, entries.map(entry => Entry { ..entry, signed: true }))
  } else {
    none
  }

  total = planner.total(tree, signed)
  Plan { targets: planner.targets(tree, signed, total), total, total_if_signed }
}

pub fn Standing.filled(self) -> Fraction {
  claim every grain: Grain {
    if @is_measured_by(grain) {
      grain.gives(result, min(grain.count(@counted), grain.count(@required)))
    }
  }

  @counted.min(@required)
}

pub fn Standing.shortfall(self) -> Fraction {
  claim every grain: Grain {
    if @is_measured_by(grain) { grain.gives(result, @lacks(grain)) }
  }

  @required.sub(@filled())
}

// Returns the hours that count toward nothing.
pub fn Outcome.unused(self) -> Fraction {
  claim every grain: Grain {
    if measures_hours(grain) and rules.measures_shares(grain, self) {
      grain.gives(result, rules.hours_logged(@entry, grain) - rules.hours_given(self, grain))
    }
  }

  @entry.length().sub(sum(@shares.map(it => it.hours)))
}

// These totals add up every requirement, both areas and subareas.
pub fn Audit.required(self) -> Fraction {
  claim every grain: Grain {
    if @is_measured_by(grain) {
      grain.gives(result, @standings.sum(it => grain.count(it.required)))
    }
  }

  sum(@standings.map(it => it.required))
}

pub fn Audit.filled(self) -> Fraction {
  claim every grain: Grain {
    if @is_measured_by(grain) {
      grain.gives(result, @standings.sum(it => grain.count(it.required) - it.lacks(grain)))
    }
  }

  sum(@standings.map(it => it.filled()))
}

pub fn Audit.shortfall(self) -> Fraction {
  claim every grain: Grain {
    if @is_measured_by(grain) { grain.gives(result, @standings.sum(it => it.lacks(grain))) }
  }

  sum(@standings.map(it => it.shortfall()))
}

pub fn Audit.qualifies(self) -> Bool {
  // A trainee qualifies just when every requirement has all of its hours.
  claim every grain: Grain {
    if @is_measured_by(grain) {
      result == every it in @standings { grain.count(it.counted) >= grain.count(it.required) }
    }
  }

  @shortfall().is_zero()
}

internal spec fn Standing.is_measured_by(self, grain: Grain) -> Bool {
  grain.measures(@required) and grain.measures(@counted)
}

internal spec fn Audit.is_measured_by(self, grain: Grain) -> Bool {
  every standing in @standings { standing.is_measured_by(grain) }
}

internal spec fn Standing.lacks(self, grain: Grain) -> Int {
  max(grain.count(@required) - grain.count(@counted), 0)
}
