// Has prior credit give up each cap that it can do without.
//
// A cap that has room costs the solver nothing, so it may spend one on an area that other hours
// have filled. This moves just such hours, and leaves every other tie as the solver settled it.
import ./fraction { Fraction, one, zero }
import ./requirements { Tree }
import ./simplex { Portion }
import ./uses { Layout, Reach }

// Each supply has a reach, and a list of portions. No area ends up with less than it requires,
// unless it had less before, and then it loses nothing.
pub fn spare_caps(
  tree: Tree,
  layout: Layout,
  reaches: [Reach],
  edit portions: List<List<Portion>>,
) {
  var surplus = tree.areas.map(area => area.required.neg())
  for list in portions {
    for portion in list {
      add_hours(edit surplus, layout.effect(portion.rows).toward, portion.amount)
    }
  }

  // Hours that move to another exclusive area add to its surplus, which may free others' caps.
  loop {
    var has_moved = false
    for supply, edit list in portions {
      if spare_supply(tree, layout, reaches[supply], edit list, edit surplus) { has_moved = true }
    }

    if not has_moved { break }
  }

  for edit list in portions {
    list.retain(it => it.amount.is_positive() and not it.rows.is_empty())
  }
}

// Returns true if any hours moved. They only move to fewer caps, so they can't come back.
fn spare_supply(
  tree: Tree,
  layout: Layout,
  reach: Reach,
  edit portions: List<Portion>,
  edit surplus: List<Fraction>,
) -> Bool {
  var has_moved = false
  for at in 0..portions.size {
    while portions[at].amount.is_positive()
        and lighter_use(tree, layout, reach, portions[at].rows, surplus) is some(rows) {
      before = layout.effect(portions[at].rows).toward
      after = layout.effect(rows).toward
      var hours = portions[at].amount
      for area in before {
        if not after.has(area) { hours = hours.min(surplus[area]) }
      }

      add_hours(edit surplus, before, hours.neg())
      add_hours(edit surplus, after, hours)
      portions[at].amount = portions[at].amount.sub(hours)
      if edit portions.first_where(it => it.rows.sorted() == rows.sorted()) is some(same) {
        same.amount = same.amount.add(hours)
      } else {
        portions.push(Portion { rows, amount: hours })
      }

      has_moved = true
    }
  }

  has_moved
}

// Returns a use that has only some of this one's caps, and still counts toward each of its areas
// that has no surplus. It takes the fewest caps, and then keeps the most areas.
fn lighter_use(
  tree: Tree,
  layout: Layout,
  reach: Reach,
  use: [Size],
  surplus: [Fraction],
) -> List<Size>? {
  effect = layout.effect(use)
  if effect.caps.is_empty() { return none }

  // A cap outweighs all of the areas that could be dropped, and what's vital outweighs both.
  cap_cost = Fraction(effect.toward.size + 1)
  vital = cap_cost.times(effect.caps.size + 1)
  var prices = layout.rows.map(row => if row is :demand(_) { zero() } else { vital.neg() })
  for row in use {
    prices[row] = match layout.rows[row] {
      :demand(_) => if surplus[row].is_positive() { one() } else { vital }
      :limit(_) => cap_cost.neg()
    }
  }

  best = reach.best_use(tree, prices)
  if layout.effect(best).caps.size < effect.caps.size { best } else { none }
}

fn add_hours(edit totals: List<Fraction>, areas: [Size], hours: Fraction) {
  for area in areas { totals[area] = totals[area].add(hours) }
}
