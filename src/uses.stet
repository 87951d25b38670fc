// The ways that the rules allow an hour to be used, in the solver's terms.
//
// An hour is credited through some of the areas that its entry names. It counts toward those and
// the areas above them, as far as exclusivity allows. If it's prior credit, it also uses up the cap
// of each of those areas and each above them, but only once, however many subareas it fills.
import ./bound { Price }
import ./fraction { Fraction, zero }
import ./requirements { Tree }
import ./simplex { Row }

// The solver's rows. Each area's demand is at that area's position, and the caps come after those.
pub type Layout { pub readonly rows: List<Row>, cap_rows: Map<Size, Size> }

// What a use means, as positions in the tree.
pub data Effect { toward: List<Size>, caps: List<Size> }

pub fn Layout.new(tree: Tree) -> Layout {
  var rows = tree.areas.map(area => Row.demand(area.required)), cap_rows = Map<Size, Size>()
  for at, area in tree.areas {
    cap = area.prior_cap else continue
    cap_rows[at] = rows.size
    rows.push(:limit(cap))
  }

  Layout { rows, cap_rows }
}

pub fn Layout.demand_row(self, area: Size) -> Size { area }

// The area has to have a cap.
pub fn Layout.cap_row(self, area: Size) -> Size { @cap_rows[area] }

pub fn Layout.effect(self, use: [Size]) -> Effect {
  first_cap = @rows.size - @cap_rows.size
  Effect {
    toward: use.filter(row => row < first_cap).sorted(),
    caps: use
      .filter(row => row >= first_cap)
      .sorted()
      .map(row => @cap_rows.key_at(row - first_cap)),
  }
}

// Returns each area's price, given those of the rows.
pub fn Layout.area_prices(self, prices: [Fraction]) -> List<Price> {
  List.filled_by(@rows.size - @cap_rows.size, at => Price {
    reward: prices[at],
    charge: if @cap_rows.get(at) is some(row) { prices[row].neg() } else { zero() },
  })
}

// Returns what a new hour that's logged under this area counts toward. It could go to an exclusive
// area further up instead, but then it would do as much if it were logged further up too.
pub fn use_of_new_hour(tree: Tree, under: Size) -> List<Size> {
  tree.with_ancestors([under]).filter(at => tree.is_open(at, tree.areas[under].owner))
}

// The part of the tree that an entry's hours can reach. An hour goes to one of its exclusive areas
// or to none, which is the last choice, so that it loses a tie.
pub type Reach { roots: List<Branch>, choices: List<Size?> }

type Branch { area: Size, is_named: Bool, cap_row: Size?, branches: List<Branch> }

// If it doesn't count toward any area, it's only a way to those above, and its rows are all caps.
type Offer { worth: Fraction = zero(), rows: List<Size> = [], counts: Bool = false }

pub fn Reach.new(tree: Tree, layout: Layout, named: [Size], is_prior: Bool) -> Reach {
  areas = tree.with_ancestors(named)

  // Going backward, an area's branches are those on top of the stack.
  var stack = List<Branch>()
  for area in reverse areas {
    kept = stack.partition_point(branch => not tree.contains(area, branch.area))
    branches = stack.split_off(kept)
    cap_row: Size? = if is_prior { layout.cap_rows.get(area) } else { none }
    stack.push(Branch { area, is_named: named.has(area), cap_row, branches })
  }

  var choices = List<Size?>()
  for area in areas {
    if tree.areas[area].is_exclusive { choices.push(area) }
  }

  choices.push(none)
  Reach { roots: stack, choices }
}

// Returns the use that's worth the most at these prices, of which no demand's may be negative.
//
// An exclusive area that pays nothing can at best tie with a choice above it, or with none.
// Skipping those is quicker, but the use may then leave out a full area, which a report would show.
pub fn Reach.best_use(
  self,
  tree: Tree,
  prices: [Fraction],
  skip_unpaid: Bool = false,
) -> List<Size> {
  var best = Offer {}
  for chosen in @choices {
    if skip_unpaid and chosen is some(area) and not pays(tree, area, prices) { continue }
    offer = combine(@roots, true, tree, chosen, prices)
    if offer.worth.exceeds(best.worth) { best = offer }
  }

  best.rows
}

// Returns true if an exclusive area has a price, or any ordinary part of it does.
fn pays(tree: Tree, owner: Size, prices: [Fraction]) -> Bool {
  for at in owner..tree.areas[owner].end {
    if prices[at].is_positive() and tree.areas[at].owner == owner { return true }
  }

  false
}

// Returns the best offer that passes through this branch's area.
fn Branch.best_offer(self, tree: Tree, chosen: Size?, prices: [Fraction]) -> Offer {
  // An hour can't stop at an area that its entry doesn't name, or it would dodge the caps below.
  var offer = combine(@branches, @is_named, tree, chosen, prices)
  if tree.is_open(@area, chosen) {
    offer.add_row(@area, prices)
    offer.counts = true
  }

  if @cap_row is some(row) { offer.add_row(row, prices) }
  offer
}

// Takes the branch that leads to the chosen area, and every one that counts toward an area and
// loses nothing. If there's none but one is needed, takes the least bad.
fn combine(
  branches: [Branch],
  may_take_none: Bool,
  tree: Tree,
  chosen: Size?,
  prices: [Fraction],
) -> Offer {
  var taken: Offer? = none, least_bad: Offer? = none
  for branch in branches {
    offer = branch.best_offer(tree, chosen, prices)
    leads_to_chosen = chosen is some(area) and tree.contains(branch.area, area)
    if not leads_to_chosen and (offer.worth.is_negative() or not offer.counts) {
      if least_bad is not some(other) or offer.beats(other) { least_bad = offer }
    } else if edit taken is some(sum) {
      sum.worth = sum.worth.add(offer.worth)
      sum.rows.extend(offer.rows)
    } else {
      taken = offer
    }
  }

  if may_take_none { return taken else Offer {} }
  taken else least_bad else panic("an area that isn't named is above one that is")
}

// A cap that has room costs nothing, but still shouldn't be used if there's a way around it.
fn Offer.beats(self, other: Offer) -> Bool {
  if @worth == other.worth { @rows.size < other.rows.size } else { @worth.exceeds(other.worth) }
}

fn Offer.add_row(edit self, row: Size, prices: [Fraction]) {
  @worth = @worth.add(prices[row])
  @rows.push(row)
}
