// Checks a finished audit or plan without trusting the solver. Every one passes through here.
import ./auditor { Audit, Outcome, Share }
import ./fraction { Fraction, Grain, sum, zero }
import ./planner { Work }
import ./requirements { Tree, measures_hours }
import ./rules
import ./work_log { Entry }

pub fn is_lawful(tree: Tree, audit: Audit) -> Bool {
  claim every grain: Grain {
    if result
        and rules.measures(grain, tree, audit.outcomes)
        and rules.adds_up(tree, audit, grain) {
      rules.is_lawful(tree, audit.outcomes, grain)
    }
  }

  claim if result {
    every outcome in audit.outcomes {
      every share in outcome.shares { share.toward.count(name => tree.is_exclusive(name)) <= 1 }
    }
  }

  audit.outcomes.all(outcome => is_lawful_outcome(tree, outcome))
    and audit.standings.all(it => it.prior_cap is not some(cap) or not it.cap_used.exceeds(cap))
}

// Returns true if each cap that a share uses is its only way to some area that has no hour to
// spare.
pub fn needs_its_caps(tree: Tree, audit: Audit) -> Bool {
  claim every grain: Grain {
    if result
        and rules.measures(grain, tree, audit.outcomes)
        and rules.adds_up(tree, audit, grain) {
      rules.needs_its_caps(tree, audit.outcomes, grain)
    }
  }

  has_surplus = audit.standings.map(it => it.counted.exceeds(it.required))
  audit.outcomes.all(
    outcome => outcome.shares.all(
      share => share_needs_caps(tree, outcome.entry, share, has_surplus)
    )
  )
}

fn share_needs_caps(tree: Tree, entry: Entry, share: Share, has_surplus: [Bool]) -> Bool {
  claim every other: Share {
    if result and rules.is_within_reach(tree, entry, other) and rules.has_fewer_caps(other, share) {
      any at, area in tree.areas {
        share.toward.has(area.name)
          and not other.toward.has(area.name)
          and has_surplus.get(at) == false
      }
    }
  }

  if share.caps.is_empty() { return true }
  if not entry.prior { return false }

  through = tree.find_all(entry.areas).filter(at => uses_every_cap(tree, share, at))
  needed = tree.find_all(share.toward).filter(at => not has_surplus[at])
  share.caps.all(name => is_unavoidable(tree, entry, share, name, through, needed))
}

// Returns true if some needed area can only be reached from `through` by way of this area's cap.
fn is_unavoidable(
  tree: Tree,
  entry: Entry,
  share: Share,
  name: Text,
  through: [Size],
  needed: [Size],
) -> Bool {
  proved require entry.prior
  proved require every named in 0..tree.areas.size {
    if rules.is_way_in(tree, entry, share, named) { through.has(named) }
  }

  proved require every at in needed { at < tree.areas.size }
  claim every other: Share {
    if result
        and rules.is_within_reach(tree, entry, other)
        and rules.has_fewer_caps(other, share)
        and not other.caps.has(name) {
      any at in needed { not other.toward.has(tree.areas[at].name) }
    }
  }

  cap = tree.find(name) else return false
  tree.areas[cap].prior_cap is not none
    and needed.any(
      area => through.all(named => not tree.contains(area, named) or tree.contains(cap, named))
    )
}

// Returns true if the audit and the new work keep the rules, and together meet every requirement.
pub fn is_enough(tree: Tree, audit: Audit, work: [Work]) -> Bool {
  claim every grain: Grain {
    if result
        and rules.measures(grain, tree, audit.outcomes)
        and rules.measures_work(grain, work)
        and rules.adds_up(tree, audit, grain) {
      rules.is_lawful(tree, audit.outcomes, grain)
        and (every it in work { rules.is_lawful_work(tree, it, grain) })
        and every area in tree.areas {
          rules.counted(audit.outcomes, area.name, grain)
              + rules.worked_toward(work, area.name, grain)
            >= grain.count(area.required)
        }
    }
  }

  is_lawful(tree, audit)
    and work.all(it => is_lawful_work(tree, it))
    and audit.standings.all(
      it => not it.required.exceeds(it.counted.add(hours_toward(work, it.name)))
    )
}

fn is_lawful_work(tree: Tree, work: Work) -> Bool {
  claim every grain: Grain {
    if result and grain.measures(work.share.hours) { rules.is_lawful_work(tree, work, grain) }
  }

  work.share.caps.is_empty()
    and is_lawful_share(tree, work_log.new_entry(tree.areas[work.under].name), work.share)
}

fn hours_toward(work: [Work], name: Text) -> Fraction {
  claim every grain: Grain {
    if rules.measures_work(grain, work) {
      grain.gives(result, rules.worked_toward(work, name, grain))
    }
  }

  sum(work.map(it => if it.share.toward.has(name) { it.share.hours } else { zero() }))
}

fn is_lawful_outcome(tree: Tree, outcome: Outcome) -> Bool {
  claim every grain: Grain {
    if result and measures_hours(grain) and rules.measures_shares(grain, outcome) {
      rules.is_lawful_outcome(tree, outcome, grain)
    }
  }

  (outcome.entry.signed or outcome.shares.is_empty())
    and not outcome.unused().is_negative()
    and outcome.shares.all(share => is_lawful_share(tree, outcome.entry, share))
}

fn is_lawful_share(tree: Tree, entry: Entry, share: Share) -> Bool {
  share.hours.is_positive()
    and share.toward.count(name => tree.is_exclusive(name)) <= 1
    and counts_where_it_may(tree, entry, share)
}

// Returns true if the share counts toward distinct areas that can share an hour, each of which is
// at or above an area that the entry names and whose caps the share has used.
fn counts_where_it_may(tree: Tree, entry: Entry, share: Share) -> Bool {
  claim if result { rules.is_within_reach(tree, entry, share) }
  claim if result { rules.keeps_exclusives_apart(tree, share) }

  toward = tree.find_all(share.toward)
  if toward.size != share.toward.size { return false }

  through =
    tree.find_all(entry.areas).filter(at => not entry.prior or uses_every_cap(tree, share, at))
  reached = tree.with_ancestors(through)
  innermost_owner = toward.filter_map(at => tree.areas[at].owner).max()
  prove every a in toward {
    every b in toward {
      if tree.is_open(a, innermost_owner) and tree.is_open(b, innermost_owner) {
        not rules.clash(tree, a, b)
      }
    }
  } by {
    tree.owner_is_nearest(a)
    tree.owner_is_nearest(b)
  }

  toward.all(at => reached.has(at) and tree.is_open(at, innermost_owner))
}

fn uses_every_cap(tree: Tree, share: Share, named: Size) -> Bool {
  claim result == rules.uses_every_cap(tree, share, named)

  tree.with_ancestors([named])
    .all(at => tree.areas[at].prior_cap is none or share.caps.has(tree.areas[at].name))
}
