// Has prior credit give up each cap that it can do without.
//
// A cap that has room costs the solver nothing, so it may spend one on an area that other hours
// have filled. This moves just such hours, and leaves every other tie as the solver settled it.
import ./fraction { Fraction, one, zero }
import ./requirements { Tree }
import ./simplex { Portion }
import ./uses { Layout, Reach }

type Spread {
  // Those of each supply. Each keeps its place, even once it's empty.
  portions: List<List<Portion>>,
  surplus: List<Fraction>,  // What each area has beyond what it requires, which may be negative.
}

// Each supply has a reach, and a list of portions. An area only loses hours that are surplus.
pub fn spare_caps(
  tree: Tree,
  layout: Layout,
  reaches: [Reach],
  take portions: List<List<Portion>>,
) -> List<List<Portion>> {
  var surplus = tree.areas.map(area => area.required.neg())
  for list in portions {
    for it in list {
      add_hours(edit surplus, layout.effect(it.rows).toward, it.amount)
    }
  }

  // Two portions can take turns, each moving just the minute of surplus that the other left. Such a
  // cycle may take any number of rounds, so it's looked for over longer and longer spans.
  var spread = Spread { portions, surplus }, earlier: Spread? = none, rounds = 0, span = 1
  while spread.spare_each(tree, layout, reaches) {
    rounds += 1
    if earlier is some(start) and spread.repeat_since(start) { (rounds, span) = (1, 1) }
    if rounds == span { (earlier, span) = (spread, span * 2) }
  }

  for edit list in spread.portions {
    list.retain(it => it.amount.is_positive() and not it.rows.is_empty())
  }

  spread.portions
}

// Moves what it can of each portion to fewer caps. Returns true if that gave an area a surplus, as
// hours that go to another exclusive area can, since more may then be free to move.
fn Spread.spare_each(edit self, tree: Tree, layout: Layout, reaches: [Reach]) -> Bool {
  var has_new_surplus = false
  for supply, reach in reaches {
    edit portions = @portions[supply]
    for at in 0..portions.size {
      while portions[at].amount.is_positive()
          and lighter_use(tree, layout, reach, portions[at].rows, @surplus) is some(rows) {
        before = layout.effect(portions[at].rows).toward
        after = layout.effect(rows).toward
        var hours = portions[at].amount
        for area in before.filter(area => not after.has(area)) { hours = hours.min(@surplus[area]) }
        if after.any(area => not before.has(area) and not @surplus[area].is_positive()) {
          has_new_surplus = true
        }

        add_hours(edit @surplus, before, hours.neg())
        add_hours(edit @surplus, after, hours)
        portions[at].amount = portions[at].amount.sub(hours)
        add_portion(edit portions, Portion { rows, amount: hours })
      }
    }
  }

  has_new_surplus
}

// Makes all of the moves since `earlier` again, as many whole times as there are hours for. Returns
// false if there aren't enough for once.
fn Spread.repeat_since(edit self, earlier: Spread) -> Bool {
  var limits = List<Fraction>()
  for area, now in @surplus {
    if times_left(earlier.surplus[area], now) is some(times) { limits.push(times) }
  }

  for supply, list in @portions {
    for at, it in list {
      if times_left(earlier.amount(supply, at), it.amount) is some(times) { limits.push(times) }
    }
  }

  var times = limits.first() else panic("each round takes hours from some portion")
  for limit in limits { times = times.min(limit) }
  if times.is_zero() { return false }

  for area, edit now in @surplus { now = now.add(now.sub(earlier.surplus[area]).mul(times)) }
  for supply, edit list in @portions {
    for at, edit it in list {
      it.amount = it.amount.add(it.amount.sub(earlier.amount(supply, at)).mul(times))
    }
  }

  true
}

// If an amount has dropped, returns how many more such drops it has room for.
fn times_left(before: Fraction, now: Fraction) -> Fraction? {
  if before.exceeds(now) { now.div(before.sub(now)).floor() } else { none }
}

// A portion that hasn't been added yet has no hours.
fn Spread.amount(self, supply: Size, at: Size) -> Fraction {
  if @portions[supply].get(at) is some(portion) { portion.amount } else { zero() }
}

// Returns a use that has only some of this one's caps, and still counts toward each of its areas
// that has no surplus. It takes the fewest caps, and then keeps the most areas.
fn lighter_use(
  tree: Tree,
  layout: Layout,
  reach: Reach,
  use: [Size],
  surplus: [Fraction],
) -> List<Size>? {
  effect = layout.effect(use)
  if effect.caps.is_empty() { return none }

  // A cap outweighs all of the areas that could be dropped, and what's vital outweighs both.
  cap_cost = Fraction(effect.toward.size + 1)
  vital = cap_cost.times(effect.caps.size + 1)
  var prices = layout.rows.map(row => if row is :demand(_) { zero() } else { vital.neg() })
  for row in use {
    prices[row] = match layout.rows[row] {
      :demand(_) => if surplus[row].is_positive() { one() } else { vital }
      :limit(_) => cap_cost.neg()
    }
  }

  best = reach.best_use(tree, prices)
  if layout.effect(best).caps.size < effect.caps.size { best } else { none }
}

fn add_hours(edit totals: List<Fraction>, areas: [Size], hours: Fraction) {
  for area in areas { totals[area] = totals[area].add(hours) }
}

fn add_portion(edit portions: List<Portion>, take portion: Portion) {
  if edit portions.first_where(it => it.rows.sorted() == portion.rows.sorted()) is some(same) {
    same.amount = same.amount.add(portion.amount)
  } else {
    portions.push(portion)
  }
}
