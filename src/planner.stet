// Works out how many hours are still to be worked, and where.
//
// Each figure is the answer to one question: if a new hour under each area has a cost, what's the
// cheapest new work that would qualify the trainee? As with an audit, the solver proposes that
// work, and checks that don't trust it show that it's enough, and that nothing cheaper is.
import ./allocation
import ./auditor { Entry, Outcome, Share, Target }
import ./bound
import ./fraction { Fraction, Grain, sum, zero }
import ./requirements { Tree }
import ./rules
import ./tally
import ./verify
import ./work_log { Resolved }

// Some new hours, and the position of the area that they're logged under.
pub data Work { under: Size, share: Share }

// A way to qualify: an allocation of the log, and new work for all that it leaves short.
pub data Scheme { outcomes: List<Outcome>, work: List<Work> }

pub fn total(tree: Tree, log: [Entry]) -> Fraction { fewest_hours(tree, log, 0, tree.areas.size) }

pub fn targets(tree: Tree, log: [Entry], fewest: Fraction) -> List<Target> {
  scheme = freest_scheme(tree, log, fewest)
  List.filled_by(tree.areas.size, at => target(tree, log, scheme, at))
}

fn target(tree: Tree, log: [Entry], scheme: Scheme, at: Size) -> Target {
  area = tree.areas[at]
  to_work = hours_within(scheme.work, at, area.end)
  at_least = if to_work.is_zero() { zero() } else { fewest_hours(tree, log, at, area.end) }
  Target { name: area.name, depth: area.depth, to_work, at_least }
}

// Returns the fewest new hours under these areas that would do, with any number under the others.
fn fewest_hours(tree: Tree, log: [Entry], from: Size, to: Size) -> Fraction {
  costs = List.filled_by(tree.areas.size, at => Size(if from <= at < to { 1 } else { 0 }))
  cheapest(tree, log, costs).cost
}

// Of the ways to qualify in the fewest hours, returns one whose hours are highest in the tree.
//
// An hour costs one more for each level down. If its base cost is too low, extra hours near the top
// are cheaper than fewer further down, so that's raised until the total is the fewest.
fn freest_scheme(tree: Tree, log: [Entry], fewest: Fraction, first_base: Size = 1000) -> Scheme {
  var base = first_base
  loop {
    scheme = cheapest(tree, log, tree.areas.map(area => Size(base + area.depth))).scheme
    if hours_within(scheme.work, 0, tree.areas.size) == fewest { return scheme }
    base *= 10
  }
}

type Cheapest { scheme: Scheme, cost: Fraction }

fn cheapest(tree: Tree, log: [Entry], costs: [Size]) -> Cheapest {
  claim every grain: Grain {
    if rules.measures_scheme(grain, tree, result.scheme) {
      rules.is_enough(tree, log, result.scheme, grain)
        and grain.gives(result.cost, rules.weighed(result.scheme.work, costs, grain))
    }
  }

  claim every grain: Grain {
    every other: Scheme {
      if rules.is_enough(tree, log, other, grain) and grain.measures(result.cost) {
        grain.count(result.cost) <= rules.weighed(other.work, costs, grain)
      }
    }
  }

  // Where new work is free, the log has nothing to save. Leaving those areas out makes many entries
  // alike, and so much quicker to allocate.
  resolved = log.map(entry => Resolved {
    entry,
    named: tree.find_all(entry.areas).filter(at => costs[at] > 0),
  })

  allocated = allocation.allocate(tree, resolved, costs)
  found = tally.add_up(tree, auditor.outcomes(tree, resolved, allocated.parts))
  work = List
    .filled_by(tree.areas.size, under => Work {
      under,
      share: auditor.share(tree, allocated.new_work[under]),
    })
    .filter(it => it.share.hours.is_positive())

  if not verify.is_enough(tree, found, work) {
    panic("the plan isn't shown to qualify the trainee")
  }

  cost = bound.least_cost(tree, resolved, costs, allocated.prices)
  if cost_of(work, costs) != cost { panic("the plan isn't shown to be the best") }

  Cheapest { scheme: Scheme { outcomes: found.outcomes, work }, cost }
}

fn cost_of(work: [Work], costs: [Size]) -> Fraction {
  claim every grain: Grain {
    if rules.measures_work(grain, work) { grain.gives(result, rules.weighed(work, costs, grain)) }
  }

  sum(work.map(it => it.share.hours.times(costs[it.under])))
}

fn hours_within(work: [Work], from: Size, to: Size) -> Fraction {
  sum(work.map(it => if from <= it.under < to { it.share.hours } else { zero() }))
}
