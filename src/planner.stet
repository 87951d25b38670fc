// Works out how many hours are still to be worked, and where.
//
// Each figure is the answer to one question: if a new hour under each area has a cost, what's the
// cheapest new work that would qualify the trainee?
import ./allocation
import ./auditor { Entry, Share, Target }
import ./fraction { Fraction, sum, zero }
import ./requirements { Tree }
import ./work_log { Resolved }

// Some new hours, and the position of the area that they're logged under.
pub data Work { under: Size, share: Share }

pub fn total(tree: Tree, log: [Entry]) -> Fraction { fewest_hours(tree, log, 0, tree.areas.size) }

pub fn targets(tree: Tree, log: [Entry], fewest: Fraction) -> List<Target> {
  work = freest_work(tree, log, fewest)
  List.filled_by(tree.areas.size, at => target(tree, log, work, at))
}

fn target(tree: Tree, log: [Entry], work: [Work], at: Size) -> Target {
  area = tree.areas[at]
  to_work = hours_within(work, at, area.end)
  at_least = if to_work.is_zero() { zero() } else { fewest_hours(tree, log, at, area.end) }
  Target { name: area.name, depth: area.depth, to_work, at_least }
}

// Returns the fewest new hours under these areas that would do, with any number under the others.
fn fewest_hours(tree: Tree, log: [Entry], from: Size, to: Size) -> Fraction {
  costs = List.filled_by(tree.areas.size, at => Size(if from <= at < to { 1 } else { 0 }))
  hours_within(cheapest_work(tree, log, costs), from, to)
}

// Of the ways to qualify in the fewest hours, returns one whose hours are highest in the tree.
//
// An hour costs one more for each level down. If its base cost is too low, extra hours near the top
// are cheaper than fewer further down, so that's raised until the total is the fewest.
fn freest_work(tree: Tree, log: [Entry], fewest: Fraction, first_base: Size = 1000) -> List<Work> {
  var base = first_base
  loop {
    work = cheapest_work(tree, log, tree.areas.map(area => Size(base + area.depth)))
    if hours_within(work, 0, tree.areas.size) == fewest { return work }
    base *= 10
  }
}

fn cheapest_work(tree: Tree, log: [Entry], costs: [Size]) -> List<Work> {
  resolved = log.map(entry => Resolved { entry, named: tree.find_all(entry.areas) })
  allocated = allocation.allocate(tree, resolved, costs)
  List
    .filled_by(tree.areas.size, under => Work {
      under,
      share: auditor.share(tree, allocated.new_work[under]),
    })
    .filter(it => it.share.hours.is_positive())
}

fn hours_within(work: [Work], from: Size, to: Size) -> Fraction {
  sum(work.map(it => if from <= it.under < to { it.share.hours } else { zero() }))
}
