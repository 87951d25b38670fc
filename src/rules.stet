// The rules of SPEC.md, README.md and NOTES.md, in the words that claims use. None of this runs,
// and it shares no code with the solver or the checks. Hours are counted in grains, as
// fraction.stet explains.
import ./auditor { Audit, Entry, Outcome, Share, Target }
import ./fraction { Fraction, Grain }
import ./planner { Scheme, Work }
import ./requirements { Tree, in_grains, measures_hours }

// Returns true if no lawful allocation of the same entries leaves less of a shortfall.
pub spec fn is_best(tree: Tree, outcomes: [Outcome]) -> Bool {
  every grain: Grain {
    every other: List<Outcome> {
      if measures(grain, tree, outcomes)
          and is_allocation(tree, outcomes.map(it => it.entry), other, grain) {
        shortfall(tree, outcomes, grain) <= shortfall(tree, other, grain)
      }
    }
  }
}

// Returns true if the outcomes are a lawful way to allocate this log.
pub spec fn is_allocation(tree: Tree, log: [Entry], outcomes: [Outcome], grain: Grain) -> Bool {
  outcomes.size == log.size
    and (every at, entry in log { outcomes[at].entry == entry })
    and measures(grain, tree, outcomes)
    and is_lawful(tree, outcomes, grain)
}

pub spec fn is_lawful(tree: Tree, outcomes: [Outcome], grain: Grain) -> Bool {
  (every outcome in outcomes { is_lawful_outcome(tree, outcome, grain) })
    and every area in tree.areas {
      if area.prior_cap is some(cap) { cap_used(outcomes, area.name, grain) <= grain.count(cap) }
    }
}

pub spec fn is_lawful_outcome(tree: Tree, outcome: Outcome, grain: Grain) -> Bool {
  (outcome.entry.signed or outcome.shares.is_empty())
    and hours_given(outcome, grain) <= hours_logged(outcome.entry, grain)
    and every share in outcome.shares {
      grain.count(share.hours) >= 0
        and is_within_reach(tree, outcome.entry, share)
        and keeps_exclusives_apart(tree, share)
    }
}

// An hour only counts toward an area that it's credited through, or one above that.
pub spec fn is_within_reach(tree: Tree, entry: Entry, share: Share) -> Bool {
  every at, area in tree.areas {
    if share.toward.has(area.name) {
      any named in 0..tree.areas.size {
        tree.covers(at, named) and is_way_in(tree, entry, share, named)
      }
    }
  }
}

// It can be credited through an area that its entry names. Prior credit then uses every cap on the
// way up from there.
pub spec fn is_way_in(tree: Tree, entry: Entry, share: Share, at: Int) -> Bool {
  0 <= at < tree.areas.size
    and entry.areas.has(tree.areas[at].name)
    and (not entry.prior or uses_every_cap(tree, share, at))
}

pub spec fn uses_every_cap(tree: Tree, share: Share, from: Int) -> Bool {
  every at, area in tree.areas {
    if tree.covers(at, from) and area.prior_cap is not none { share.caps.has(area.name) }
  }
}

pub spec fn keeps_exclusives_apart(tree: Tree, share: Share) -> Bool {
  every a, first in tree.areas {
    every b, second in tree.areas {
      if share.toward.has(first.name) and share.toward.has(second.name) { not clash(tree, a, b) }
    }
  }
}

// Parts of two exclusive areas can't share an hour, unless one is an ordinary area above the other.
pub spec fn clash(tree: Tree, a: Int, b: Int) -> Bool {
  first = tree.areas.get(a) else return false
  second = tree.areas.get(b) else return false
  first.owner is not none
    and second.owner is not none
    and first.owner != second.owner
    and (first.is_exclusive or not tree.covers(a, b))
    and (second.is_exclusive or not tree.covers(b, a))
}

// Returns true if no part of a share could give up a cap, and take no new one, without leaving some
// requirement shorter. The other share may count toward any areas, or none.
pub spec fn needs_its_caps(tree: Tree, outcomes: [Outcome], grain: Grain) -> Bool {
  every outcome in outcomes {
    every share in outcome.shares {
      every other: Share {
        if is_within_reach(tree, outcome.entry, other) and has_fewer_caps(other, share) {
          any area in tree.areas {
            share.toward.has(area.name)
              and not other.toward.has(area.name)
              and counted(outcomes, area.name, grain) <= grain.count(area.required)
          }
        }
      }
    }
  }
}

pub spec fn has_fewer_caps(share: Share, than: Share) -> Bool {
  (every name in share.caps { than.caps.has(name) })
    and any name in than.caps { not share.caps.has(name) }
}

// Each requirement has a standing, whose hours are the sums of the shares.
pub spec fn adds_up(tree: Tree, audit: Audit, grain: Grain) -> Bool {
  audit.standings.size == tree.areas.size and every at, area in tree.areas {
    standing = audit.standings[at]
    standing.name == area.name
      and identical(standing.required, area.required)
      and identical(standing.prior_cap, area.prior_cap)
      and grain.gives(standing.counted, counted(audit.outcomes, area.name, grain))
      and grain.gives(standing.cap_used, cap_used(audit.outcomes, area.name, grain))
  }
}

// The required hours that the outcomes leave unfilled.
pub spec fn shortfall(tree: Tree, outcomes: [Outcome], grain: Grain) -> Int {
  tree.areas.sum(area => max(grain.count(area.required) - counted(outcomes, area.name, grain), 0))
}

pub spec fn hours_logged(entry: Entry, grain: Grain) -> Int {
  in_grains(entry.hours, grain) + entry.minutes * (grain.per_unit / 60)
}

pub spec fn hours_given(outcome: Outcome, grain: Grain) -> Int {
  outcome.shares.sum(share => grain.count(share.hours))
}

pub spec fn counted(outcomes: [Outcome], name: Text, grain: Grain) -> Int {
  outcomes.sum(
    outcome => outcome.shares.sum(it => if_named(it.toward, name, grain.count(it.hours)))
  )
}

pub spec fn cap_used(outcomes: [Outcome], name: Text, grain: Grain) -> Int {
  outcomes.sum(outcome => outcome.shares.sum(it => if_named(it.caps, name, grain.count(it.hours))))
}

pub spec fn if_named(names: [Text], name: Text, amount: Int) -> Int {
  if names.has(name) { amount } else { 0 }
}

// Returns true if these are the targets and the total of a plan for this log.
pub spec fn is_plan(tree: Tree, log: [Entry], targets: [Target], total: Fraction) -> Bool {
  is_fewest(tree, log, 0, tree.areas.size, total)
    and targets.size == tree.areas.size
    and (every at, area in tree.areas {
      targets[at].name == area.name and is_fewest(tree, log, at, area.end, targets[at].at_least)
    })
    and any scheme: Scheme {
      takes(tree, log, scheme, 0, tree.areas.size, total)
        and is_highest(tree, log, scheme)
        and every at, area in tree.areas {
          takes(tree, log, scheme, at, area.end, targets[at].to_work)
        }
    }
}

// Returns true if the trainee could qualify with this many new hours under the areas from one
// position up to another, and couldn't with fewer, however many are worked under the other areas.
pub spec fn is_fewest(tree: Tree, log: [Entry], from: Int, to: Int, hours: Fraction) -> Bool {
  (any scheme: Scheme { takes(tree, log, scheme, from, to, hours) }) and every grain: Grain {
    every other: Scheme {
      if is_enough(tree, log, other, grain) and grain.measures(hours) {
        grain.count(hours) <= worked_within(other.work, from, to, grain)
      }
    }
  }
}

// Returns true if the scheme is enough, and has just this many new hours under those areas.
pub spec fn takes(
  tree: Tree,
  log: [Entry],
  scheme: Scheme,
  from: Int,
  to: Int,
  hours: Fraction,
) -> Bool {
  every grain: Grain {
    if measures_scheme(grain, tree, scheme) {
      is_enough(tree, log, scheme, grain)
        and grain.gives(hours, worked_within(scheme.work, from, to, grain))
    }
  }
}

// Returns true if no other way to qualify in as many hours has them less deep in the tree, in all.
// Moving some hours from a subarea up to its area would be such a way.
pub spec fn is_highest(tree: Tree, log: [Entry], scheme: Scheme) -> Bool {
  depths = tree.areas.map(area => area.depth)
  every grain: Grain {
    every other: Scheme {
      if measures_scheme(grain, tree, scheme)
          and is_enough(tree, log, other, grain)
          and worked_within(other.work, 0, tree.areas.size, grain)
            == worked_within(scheme.work, 0, tree.areas.size, grain) {
        weighed(scheme.work, depths, grain) <= weighed(other.work, depths, grain)
      }
    }
  }
}

// Returns true if the scheme keeps the rules, and gives every requirement all of its hours.
pub spec fn is_enough(tree: Tree, log: [Entry], scheme: Scheme, grain: Grain) -> Bool {
  is_allocation(tree, log, scheme.outcomes, grain)
    and (every work in scheme.work { is_lawful_work(tree, work, grain) })
    and every area in tree.areas {
      counted(scheme.outcomes, area.name, grain) + worked_toward(scheme.work, area.name, grain)
        >= grain.count(area.required)
    }
}

// A new hour only counts toward the area that it's logged under and those above it, and uses no
// cap.
pub spec fn is_lawful_work(tree: Tree, work: Work, grain: Grain) -> Bool {
  work.under < tree.areas.size
    and grain.measures(work.share.hours)
    and grain.count(work.share.hours) >= 0
    and work.share.caps.is_empty()
    and keeps_exclusives_apart(tree, work.share)
    and every at, area in tree.areas {
      if work.share.toward.has(area.name) { tree.covers(at, work.under) }
    }
}

pub spec fn worked_toward(work: [Work], name: Text, grain: Grain) -> Int {
  work.sum(it => if_named(it.share.toward, name, grain.count(it.share.hours)))
}

// The new hours that are logged under the areas from one position up to another.
pub spec fn worked_within(work: [Work], from: Int, to: Int, grain: Grain) -> Int {
  work.sum(it => if from <= it.under < to { grain.count(it.share.hours) } else { 0 })
}

// The new hours, each multiplied by the weight of the area that it's logged under.
pub spec fn weighed(work: [Work], weights: [Size], grain: Grain) -> Int {
  work.sum(it => grain.count(it.share.hours) * (weights.get(it.under) else 0))
}

pub spec fn measures_scheme(grain: Grain, tree: Tree, scheme: Scheme) -> Bool {
  measures(grain, tree, scheme.outcomes) and measures_work(grain, scheme.work)
}

pub spec fn measures_work(grain: Grain, work: [Work]) -> Bool {
  every it in work { grain.measures(it.share.hours) }
}

// Returns true if every amount in the tree, the log and the shares is a whole number of grains.
pub spec fn measures(grain: Grain, tree: Tree, outcomes: [Outcome]) -> Bool {
  measures_hours(grain)
    and measures_tree(grain, tree)
    and every outcome in outcomes { measures_shares(grain, outcome) }
}

pub spec fn measures_tree(grain: Grain, tree: Tree) -> Bool {
  every area in tree.areas {
    grain.measures(area.required) and (area.prior_cap is not some(cap) or grain.measures(cap))
  }
}

pub spec fn measures_shares(grain: Grain, outcome: Outcome) -> Bool {
  every share in outcome.shares { grain.measures(share.hours) }
}
