// Decides where each entry's hours go.
import random
import ./bound { Price }
import ./fraction { Fraction }
import ./requirements { Tree, exact }
import ./simplex { Portion, Purchase }
import ./sparing
import ./uses { Layout, Reach }
import ./work_log { Resolved }

// Some of an entry's hours. Each of them counts toward every area in `toward`, and uses up the
// prior credit cap of every area in `caps`. Those are positions in the tree.
pub data Part { hours: Fraction, toward: List<Size>, caps: List<Size> }

pub data Allocation {
  parts: List<List<Part>>,  // Those of each entry.
  new_work: List<Part>,     // What's logged under each area, if new work was allowed.
  prices: List<Price>,      // The solver's evidence that no allocation is better.
}

// Without `costs`, this fills as much as it can. Given the cost of a new hour under each area, it
// fills everything, with the cheapest new work.
pub fn allocate(tree: Tree, log: [Resolved], costs: [Size] = []) -> Allocation {
  is_plan = not costs.is_empty()
  layout = Layout(tree)
  purchases = List.filled_by(costs.size, at => Purchase {
    rows: uses.use_of_new_hour(tree, at),
    cost: Fraction(costs[at]),
  })

  var pools = pool_signed_entries(tree, layout, log)

  // In sorted order, the pools that could help sit together, and the solver passes all the others
  // between one step and the next. An audit keeps that order, since it settles the report's ties.
  if is_plan {
    var rng = random.new(0)
    rng.shuffle(edit pools)
  }

  var solution = simplex.solve(
    layout.rows,
    pools.map(pool => pool.hours),
    purchases,
    (pool, prices) => pools[pool].reach.best_use(tree, prices, skip_unpaid: is_plan),
  )

  // A plan doesn't show the caps that it uses.
  if not is_plan {
    reaches = pools.map(pool => pool.reach)
    solution.portions = sparing.spare_caps(tree, layout, reaches, take solution.portions)
  }

  var parts = List.filled(log.size, List<Part>())
  for at, pool in pools {
    hand_out(solution.portions[at], pool.entries, layout, log, edit parts)
  }

  new_work = List.filled_by(purchases.size, at => Part {
    hours: solution.bought[at],
    toward: purchases[at].rows,
    caps: [],
  })

  Allocation { parts, new_work, prices: layout.area_prices(solution.prices) }
}

// Signed entries that the rules can't tell apart, which the solver takes as one supply.
type Pool { reach: Reach, hours: Fraction, entries: List<Size> }

fn pool_signed_entries(tree: Tree, layout: Layout, log: [Resolved]) -> List<Pool> {
  var alike = Map<(Bool, List<Size>), List<Size>>()
  for at, it in log {
    if it.entry.signed { alike.get_or_insert((it.entry.prior, it.named), []).push(at) }
  }

  // Worked hours come first, so that prior credit tends to be left for the gaps.
  alike.keys().sorted().map(((is_prior, named)) => {
    entries = alike[(is_prior, named)]
    hours = fraction.total(entries, at => log[at].entry.length())
    Pool { reach: Reach(tree, layout, named, is_prior), hours, entries }
  })
}

// Draws a pool's portions from its entries, using up each entry before starting on the next.
fn hand_out(
  portions: [Portion],
  entries: [Size],
  layout: Layout,
  log: [Resolved],
  edit parts: List<List<Part>>,
) {
  var next = 0, left = log[entries[0]].entry.length()
  for portion in portions {
    effect = layout.effect(portion.rows)
    var wanted = portion.amount
    while wanted.is_positive() {
      while left.is_zero() {
        next += 1
        left = log[entries[next]].entry.length()
      }

      hours = wanted.min(left)
      parts[entries[next]].push(Part { hours, toward: effect.toward, caps: effect.caps })
      wanted = wanted.sub(hours)
      left = left.sub(hours)
    }
  }
}
