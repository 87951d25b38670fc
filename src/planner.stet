// Works out how many hours are still to be worked, and where.
//
// Each figure is the answer to one question: if a new hour under each area has a cost, what's the
// cheapest new work that would qualify the trainee? As with an audit, the solver proposes that
// work, and checks that don't trust it show that it's enough, and that nothing cheaper is.
part proofs/planner

import ./allocation
import ./auditor { Entry, Outcome, Share, Target }
import ./bound
import ./fraction { Fraction, Grain, sum, zero }
import ./requirements { Tree }
import ./rules
import ./tally
import ./verify
import ./work_log

// Some new hours, and the position of the area that they're logged under.
pub data Work { under: Size, share: Share }

// A way to qualify: an allocation of the log, and new work for all that it leaves short.
pub data Scheme { outcomes: List<Outcome>, work: List<Work> }

pub fn total(tree: Tree, log: [Entry]) -> Fraction {
  claim rules.is_fewest(tree, log, 0, tree.areas.size, result)

  fewest_hours(tree, log, 0, tree.areas.size)
}

// `fewest` is the log's `total`.
pub fn targets(tree: Tree, log: [Entry], fewest: Fraction) -> List<Target> {
  claim if rules.is_fewest(tree, log, 0, tree.areas.size, fewest) {
    rules.is_plan(tree, log, result, fewest)
  }

  scheme = freest_scheme(tree, log, fewest)
  List.filled_by(tree.areas.size, at => target(tree, log, scheme, at))
}

fn target(tree: Tree, log: [Entry], scheme: Scheme, at: Size) -> Target {
  proved require at < tree.areas.size
  proved require every grain: Grain {
    if rules.measures_scheme(grain, tree, scheme) { rules.is_enough(tree, log, scheme, grain) }
  }

  claim result.name == tree.areas[at].name
  claim rules.takes(tree, log, scheme, at, tree.areas[at].end, result.to_work)
  claim rules.is_fewest(tree, log, at, tree.areas[at].end, result.at_least)

  area = tree.areas[at]
  to_work = hours_within(scheme.work, at, area.end)
  at_least = if to_work.is_zero() { to_work } else { fewest_hours(tree, log, at, area.end) }
  Target { name: area.name, depth: area.depth, to_work, at_least }
}

// Returns the fewest new hours under these areas that would do, with any number under the others.
fn fewest_hours(tree: Tree, log: [Entry], from: Size, to: Size) -> Fraction {
  claim rules.is_fewest(tree, log, from, to, result)

  costs = List.filled_by(tree.areas.size, at => Size(if from <= at < to { 1 } else { 0 }))
  cheapest(tree, log, costs).cost
}

// Of the ways to qualify in the fewest hours, returns one whose hours are highest in the tree.
//
// An hour costs one more for each level down. If its base cost is too low, extra hours near the top
// are cheaper than fewer further down, so that's raised until the total is the fewest.
fn freest_scheme(tree: Tree, log: [Entry], fewest: Fraction, first_base: Size = 1000) -> Scheme {
  claim rules.takes(tree, log, result, 0, tree.areas.size, fewest)
  claim rules.is_highest(tree, log, result)

  var base = first_base
  loop {
    costs = tree.areas.map(area => Size(base + area.depth))
    scheme = cheapest(tree, log, costs).scheme
    prove every grain: Grain {
      every it: Scheme {
        if rules.is_enough(tree, log, it, grain) {
          rules.weighed(it.work, costs, grain)
            == base * rules.worked_within(it.work, 0, tree.areas.size, grain)
              + rules.weighed(it.work, tree.areas.map(area => area.depth), grain)
        }
      }
    } by {
      cost_splits(it.work, costs, base, tree.areas.map(area => area.depth), grain)
    }

    if hours_within(scheme.work, 0, tree.areas.size) == fewest { return scheme }
    base *= 10
  }
}

type Cheapest { scheme: Scheme, cost: Fraction }

fn cheapest(tree: Tree, log: [Entry], costs: [Size]) -> Cheapest {
  claim every grain: Grain {
    if rules.measures_scheme(grain, tree, result.scheme) {
      rules.is_enough(tree, log, result.scheme, grain)
        and grain.gives(result.cost, rules.weighed(result.scheme.work, costs, grain))
    }
  }

  claim every grain: Grain {
    every other: Scheme {
      if rules.is_enough(tree, log, other, grain) and grain.measures(result.cost) {
        grain.count(result.cost) <= rules.weighed(other.work, costs, grain)
      }
    }
  }

  (allocated, work) = allocation.fill_all(tree, log, costs)
  found = tally.audit_of(tree, log, take allocated.shares)

  if not verify.is_enough(tree, found, work) {
    panic("the plan isn't shown to qualify the trainee")
  }

  cost = bound.least_cost(tree, log, costs, allocated.prices)
  if cost_of(work, costs) != cost { panic("the plan isn't shown to be the best") }

  Cheapest { scheme: Scheme { outcomes: found.outcomes, work }, cost }
}

fn cost_of(work: [Work], costs: [Size]) -> Fraction {
  claim every grain: Grain {
    if rules.measures_work(grain, work) { grain.gives(result, rules.weighed(work, costs, grain)) }
  }

  sum(work.map(it => it.share.hours.times(costs[it.under])))
}

fn hours_within(work: [Work], from: Size, to: Size) -> Fraction {
  claim every grain: Grain {
    if rules.measures_work(grain, work) {
      grain.gives(result, rules.worked_within(work, from, to, grain))
    }
  }

  sum(work.map(it => if from <= it.under < to { it.share.hours } else { zero() }))
}
