// Adds up each requirement's standing.
import ./auditor { Audit, Entry, Outcome, Share, Standing }
import ./fraction { Fraction, Grain, zero }
import ./requirements { Tree }
import ./rules

// Gives each entry of the log its list of shares, and adds those up.
pub fn audit_of(tree: Tree, log: [Entry], take shares: List<List<Share>>) -> Audit {
  claim result.outcomes.map(it => it.entry) == log
  claim every grain: Grain {
    if rules.measures(grain, tree, result.outcomes) { rules.adds_up(tree, result, grain) }
  }

  var outcomes = log.map(entry => Outcome { entry, shares: [] })
  for at, edit outcome in outcomes { swap(edit outcome.shares, edit shares[at]) }
  add_up(tree, outcomes)
}

// The standings come from the shares that the trainee is shown, so the two can't disagree.
pub fn add_up(tree: Tree, take outcomes: List<Outcome>) -> Audit {
  claim identical(result.outcomes, outcomes)
  claim every grain: Grain {
    if rules.measures(grain, tree, outcomes) { rules.adds_up(tree, result, grain) }
  }

  var counted = List.filled(tree.areas.size, zero()), cap_used = copy counted
  for done, outcome in outcomes {
    invariant counted.size == tree.areas.size and cap_used.size == tree.areas.size
    invariant every grain: Grain {
      every at, area in tree.areas {
        if rules.measures(grain, tree, outcomes) {
          grain.gives(counted[at], rules.counted(outcomes[..done], area.name, grain))
            and grain.gives(cap_used[at], rules.cap_used(outcomes[..done], area.name, grain))
        }
      }
    }

    for shared, share in outcome.shares {
      invariant counted.size == tree.areas.size and cap_used.size == tree.areas.size
      invariant every grain: Grain {
        every at, area in tree.areas {
          if rules.measures(grain, tree, outcomes) {
            grain.gives(
              counted[at],
              rules.counted(outcomes[..done], area.name, grain) + outcome.shares[..shared].sum(
                it => rules.if_named(it.toward, area.name, grain.count(it.hours))
              ),
            )
              and grain.gives(
                cap_used[at],
                rules.cap_used(outcomes[..done], area.name, grain) + outcome.shares[..shared].sum(
                  it => rules.if_named(it.caps, area.name, grain.count(it.hours))
                ),
              )
          }
        }
      }

      add_hours(edit counted, tree.find_all(share.toward), share.hours)
      add_hours(edit cap_used, tree.find_all(share.caps), share.hours)
    }
  }

  standings = List.filled_by(tree.areas.size, at => Standing {
    name: tree.areas[at].name,
    depth: tree.areas[at].depth,
    required: tree.areas[at].required,
    counted: counted[at],
    prior_cap: tree.areas[at].prior_cap,
    cap_used: cap_used[at],
  })

  Audit { standings, outcomes }
}

fn add_hours(edit totals: List<Fraction>, areas: [Size], hours: Fraction) {
  proved require every i in 0..areas.size {
    every j in 0..i { areas[j] < areas[i] }
  }

  claim totals.size == (old totals).size
  claim every grain: Grain {
    every at, before in old totals {
      if grain.measures(before) and grain.measures(hours) {
        grain.gives(
          totals[at],
          grain.count(before) + if areas.has(at) { grain.count(hours) } else { 0 },
        )
      }
    }
  }

  for area in areas { totals[area] = totals[area].add(hours) }
}
