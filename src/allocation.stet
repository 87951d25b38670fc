// Decides where each entry's hours go. Nothing here is trusted, so its callers check each answer.
import random
import ./auditor { Entry, Share }
import ./bound { Price }
import ./fraction { Fraction }
import ./planner { Work }
import ./requirements { Tree }
import ./simplex { Portion, Purchase }
import ./sparing
import ./uses { Effect, Layout, Reach }

pub data Allocation {
  shares: List<List<Share>>,  // Those of each entry.
  prices: List<Price>,        // The solver's evidence that no allocation is better.
}

// For an audit: fills as many required hours as the log can, with no cap that it could do without.
pub fn fill_most(tree: Tree, log: [Entry]) -> Allocation {
  layout = Layout(tree)
  pools = pool_signed_entries(tree, layout, log, _ => true)
  solution = simplex.solve(
    layout.rows,
    pools.map(pool => pool.hours),
    [],
    (pool, prices) => pools[pool].reach.best_use(tree, prices),
  )

  reaches = pools.map(pool => pool.reach)
  portions = sparing.spare_caps(tree, layout, reaches, take solution.portions)
  Allocation {
    shares: hand_out(tree, layout, log, pools, portions),
    prices: layout.area_prices(solution.prices),
  }
}

// For a plan: fills every requirement with the log and the cheapest new work, given the cost of a
// new hour under each area. A plan doesn't show the log's shares, so they may use caps without
// need, or leave out an area that's full.
pub fn fill_all(tree: Tree, log: [Entry], costs: [Size]) -> (Allocation, List<Work>) {
  layout = Layout(tree)
  purchases = List.filled_by(tree.areas.size, under => Purchase {
    rows: uses.use_of_new_hour(tree, under),
    cost: Fraction(costs[under]),
  })

  // Where new work is free, the log has nothing to save. Leaving those areas out makes many entries
  // alike, and so much quicker to allocate.
  var pools = pool_signed_entries(tree, layout, log, area => costs[area] > 0)

  // In sorted order, the pools that could help sit together, and the solver passes all the others
  // between one step and the next. An audit keeps that order, since it settles the report's ties.
  var rng = random.new(0)
  rng.shuffle(edit pools)

  solution = simplex.solve(
    layout.rows,
    pools.map(pool => pool.hours),
    purchases,
    (pool, prices) => pools[pool].reach.best_use(tree, prices, skip_unpaid: true),
  )

  var work = List<Work>()
  for under, hours in solution.bought {
    if not hours.is_positive() { continue }
    work.push(Work { under, share: share(tree, layout.effect(purchases[under].rows), hours) })
  }

  allocation = Allocation {
    shares: hand_out(tree, layout, log, pools, solution.portions),
    prices: layout.area_prices(solution.prices),
  }

  (allocation, work)
}

// Signed entries that the rules can't tell apart, which the solver takes as one supply.
type Pool { reach: Reach, hours: Fraction, entries: List<Size> }

// An entry is taken to name only those of its areas that matter.
fn pool_signed_entries(
  tree: Tree,
  layout: Layout,
  log: [Entry],
  matters: fn(Size) -> Bool,
) -> List<Pool> {
  var alike = Map<(Bool, List<Size>), List<Size>>()
  for at, entry in log {
    if not entry.signed { continue }
    var named = tree.find_all(entry.areas)
    named.retain(area => matters(area))
    alike.get_or_insert((entry.prior, named), []).push(at)
  }

  // Worked hours come first, so that prior credit tends to be left for the gaps.
  alike.keys().sorted().map(((is_prior, named)) => {
    entries = alike[(is_prior, named)]
    hours = fraction.total(entries, at => log[at].length())
    Pool { reach: Reach(tree, layout, named, is_prior), hours, entries }
  })
}

// Returns each entry's shares. A pool's portions are drawn from its entries, using up each entry
// before starting on the next.
fn hand_out(
  tree: Tree,
  layout: Layout,
  log: [Entry],
  pools: [Pool],
  portions: [List<Portion>],
) -> List<List<Share>> {
  var shares = List.filled(log.size, List<Share>())
  for at, pool in pools {
    var next = 0, left = log[pool.entries[0]].length()
    for portion in portions[at] {
      effect = layout.effect(portion.rows)
      var wanted = portion.amount
      while wanted.is_positive() {
        while left.is_zero() {
          next += 1
          left = log[pool.entries[next]].length()
        }

        hours = wanted.min(left)
        shares[pool.entries[next]].push(share(tree, effect, hours))
        wanted = wanted.sub(hours)
        left = left.sub(hours)
      }
    }
  }

  shares
}

fn share(tree: Tree, effect: Effect, hours: Fraction) -> Share {
  Share {
    hours,
    toward: effect.toward.map(at => tree.areas[at].name),
    caps: effect.caps.map(at => tree.areas[at].name),
  }
}
