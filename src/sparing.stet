// Has prior credit give up each cap that it can do without.
//
// A cap that has room costs the solver nothing, so it may spend one on an area that other hours
// have filled. This moves just such hours, and leaves every other tie as the solver settled it.
import ./fraction { Fraction, one, zero }
import ./requirements { Tree }
import ./simplex { Portion }
import ./uses { Layout, Reach }

type Spread {
  // Those of each supply. Each keeps its place, even once it's empty.
  portions: List<List<Portion>>,
  surplus: List<Fraction>,  // What each area has beyond what it requires, which may be negative.
}

// Each supply has a reach, and a list of portions. An area only loses hours that are surplus.
pub fn spare_caps(
  tree: Tree,
  layout: Layout,
  reaches: [Reach],
  take portions: List<List<Portion>>,
) -> List<List<Portion>> {
  var spread = Spread(tree, layout, portions), shortcut = Shortcut {}
  while spread.spare_each(tree, layout, reaches) { shortcut.after_round(edit spread) }

  simplex.drop_empty(edit spread.portions)
  spread.portions
}

fn Spread.new(tree: Tree, layout: Layout, take portions: List<List<Portion>>) -> Spread {
  var surplus = tree.areas.map(area => area.required.neg())
  for list in portions {
    for it in list {
      add_hours(edit surplus, layout.effect(it.rows).toward, it.amount)
    }
  }

  Spread { portions, surplus }
}

// One round, which moves what it can of each portion to fewer caps. Returns true if that may have
// given an area a surplus, as hours that go to another exclusive area can. More hours may then be
// free to move.
fn Spread.spare_each(edit self, tree: Tree, layout: Layout, reaches: [Reach]) -> Bool {
  var has_new_surplus = false
  for supply, reach in reaches {
    edit portions = @portions[supply]
    for at in 0..portions.size {
      while portions[at].amount.is_positive()
          and lighter_use(tree, layout, reach, portions[at].rows, @surplus) is some(rows) {
        before = layout.effect(portions[at].rows).toward
        after = layout.effect(rows).toward
        var hours = portions[at].amount
        for area in before.filter(area => not after.has(area)) { hours = hours.min(@surplus[area]) }
        if after.any(area => not before.has(area) and not @surplus[area].is_positive()) {
          has_new_surplus = true
        }

        add_hours(edit @surplus, before, hours.neg())
        add_hours(edit @surplus, after, hours)
        portions[at].amount = portions[at].amount.sub(hours)
        add_portion(edit portions, Portion { rows, amount: hours })
      }
    }
  }

  has_new_surplus
}

// Returns a use that has only some of this one's caps, and still counts toward each of its areas
// that has no surplus. It takes the fewest caps, and then keeps the most areas.
fn lighter_use(
  tree: Tree,
  layout: Layout,
  reach: Reach,
  use: [Size],
  surplus: [Fraction],
) -> List<Size>? {
  effect = layout.effect(use)
  if effect.caps.is_empty() { return none }

  // The search for the best use does the work, at prices that rank uses in that way:
  // - An area with a surplus is worth 1, and an area that this use doesn't count toward is worth 0.
  // - One of this use's caps costs more than all of those areas are worth.
  // - An area with no surplus is vital, and is worth more than all of those caps cost.
  // - Any other cap costs as much as a vital area is worth.
  // So a use that drops a vital area or takes a new cap is always worth less than this one.
  cap_cost = Fraction(effect.toward.size + 1)
  vital = cap_cost.times(effect.caps.size + 1)
  var prices = layout.rows.map(row => if row is :demand(_) { zero() } else { vital.neg() })
  for area in effect.toward {
    prices[layout.demand_row(area)] = if surplus[area].is_positive() { one() } else { vital }
  }

  for area in effect.caps { prices[layout.cap_row(area)] = cap_cost.neg() }

  best = reach.best_use(tree, prices)
  if layout.effect(best).caps.size < effect.caps.size { best } else { none }
}

fn add_hours(edit totals: List<Fraction>, areas: [Size], hours: Fraction) {
  for area in areas { totals[area] = totals[area].add(hours) }
}

fn add_portion(edit portions: List<Portion>, take portion: Portion) {
  if edit portions.first_where(it => it.rows.sorted() == portion.rows.sorted()) is some(same) {
    same.amount = same.amount.add(portion.amount)
  } else {
    portions.push(portion)
  }
}

// ## Skipping rounds

// Two portions can take turns, each moving just the sliver of surplus that the other left. With a
// millionth of an hour to spare, that could go on for a billion rounds. So after each round, this
// tries to repeat all of the moves since a checkpoint, many times over in one step.
//
// That only gets far if those moves are a whole cycle, which may take any number of rounds. So the
// checkpoint is taken after 1, 2, 4, 8 rounds and so on, and that starts again after each repeat.
type Shortcut { checkpoint: Spread? = none, rounds: Int = 0, next_checkpoint: Int = 1 }

fn Shortcut.after_round(edit self, edit spread: Spread) {
  @rounds += 1
  if @checkpoint is some(earlier) and spread.repeat_since(earlier) {
    (@rounds, @next_checkpoint) = (1, 1)
  }

  if @rounds == @next_checkpoint {
    @checkpoint = spread
    @next_checkpoint *= 2
  }
}

// Makes all of the moves since `earlier` again, as many whole times as there are hours for. Returns
// false if there aren't enough for once.
//
// That's safe even if the moves aren't a cycle. Each one takes hours of a supply to another of its
// uses, with only some of the same caps. So no number of them changes a supply's total or adds to a
// cap, and a surplus changes in step with the portions. The only harm would be to take more than a
// portion has, or more than an area's surplus. Whichever of those has dropped is still at zero or
// above, and drops by as much in each repeat, so the repeats stop before any would go below zero.
fn Spread.repeat_since(edit self, earlier: Spread) -> Bool {
  var limits = List<Fraction>()
  for area, now in @surplus {
    if times_left(earlier.surplus[area], now) is some(times) { limits.push(times) }
  }

  for supply, list in @portions {
    for at, it in list {
      if times_left(earlier.amount(supply, at), it.amount) is some(times) { limits.push(times) }
    }
  }

  var times = limits.first() else panic("each round takes hours from some portion")
  for limit in limits { times = times.min(limit) }
  if times.is_zero() { return false }

  for area, edit now in @surplus { now = now.add(now.sub(earlier.surplus[area]).mul(times)) }
  for supply, edit list in @portions {
    for at, edit it in list {
      it.amount = it.amount.add(it.amount.sub(earlier.amount(supply, at)).mul(times))
    }
  }

  true
}

// If an amount has dropped, returns how many more such drops it has room for.
fn times_left(before: Fraction, now: Fraction) -> Fraction? {
  if before.exceeds(now) { now.div(before.sub(now)).floor() } else { none }
}

// A portion that hasn't been added yet has no hours.
fn Spread.amount(self, supply: Size, at: Size) -> Fraction {
  if @portions[supply].get(at) is some(portion) { portion.amount } else { zero() }
}
