// Divides supplies among uses so as to leave the least shortfall, by the simplex method in exact
// arithmetic. It knows nothing of trainees.
//
// A problem has rows, which are demands or limits, and supplies. A use is a list of rows: each unit
// that's put to that use adds one to all of them. A supply may have too many uses to list, so the
// solver puts a price on each row and asks the caller for the use that's worth the most.
//
// A problem may also have purchases, which are like uses, but have a cost and never run out. A unit
// of shortfall costs one more than the dearest of them, and the solver finds the least total cost.
//
// A long log has many supplies, so they're kept out of the matrix (Dantzig and Van Slyke's
// "generalized upper bounding"). Each supply has a main use, which takes whatever its other uses
// leave, and those others are measured by how they differ from it.
import random
import ./fraction { Fraction, one, total, zero }

pub type Row = demand(Fraction) | limit(Fraction)

// Each unit that's bought adds one to all of these rows.
pub data Purchase { rows: List<Size>, cost: Fraction }

// The part of a supply that's put to one use.
pub data Portion { rows: List<Size>, amount: Fraction }

pub data Solution {
  portions: List<List<Portion>>,  // Those of each supply, without the part that's left over.
  bought: List<Fraction>,  // How much of each purchase.
  prices: List<Fraction>,  // The cost that would be saved if a use added one more to each row.
}

// `best_use` takes a supply and the prices, and returns a use of that supply with the most `worth`,
// which may be the empty one. No amount or cost may be negative.
pub fn solve(
  rows: [Row],
  supplies: [Fraction],
  purchases: [Purchase],
  best_use: fn(Size, [Fraction]) -> List<Size>,
) -> Solution {
  var basis = Basis(rows, supplies, purchases), supply = 0, settled = 0
  basis.settle_prices(rows)

  // Visit the supplies in turn, until a whole round finds nothing better.
  while settled < supplies.size {
    candidate = Variable.use(supply, best_use(supply, basis.prices))
    if basis.gain(candidate).is_positive() {
      basis.enter(candidate)
      basis.settle_prices(rows)
      settled = 0
    } else {
      settled += 1
    }

    supply = (supply + 1) % supplies.size
  }

  basis.into_solution()
}

pub fn worth(use: [Size], prices: [Fraction]) -> Fraction { total(use, row => prices[row]) }

// Drops each supply's portions that have no amount, or are put to no use.
pub fn drop_empty(edit portions: List<List<Portion>>) {
  for edit list in portions {
    list.retain(it => it.amount.is_positive() and not it.rows.is_empty())
  }
}

type Variable =
  | use(supply: Size, rows: List<Size>)
  | purchase(at: Size)
  | shortfall(row: Size)  // What a demand lacks.
  | surplus(row: Size)    // What a demand gets beyond its amount.
  | room(row: Size)       // What's left of a limit.

// A vector without its zeros.
type Sparse = Map<Size, Fraction>

// The variables that may be above zero: one in a slot for each row, and each supply's main use.
type Basis {
  slots: List<Slot>,
  main_uses: List<MainUse>,
  inverse: List<Sparse>,  // The inverse of the slots' matrix, by row and then by slot.
  prices: List<Fraction>,
  purchases: List<Purchase>,
  shortfall_cost: Fraction,
  rng: random.Rng,  // Its seed is fixed, so the same problem always gets the same solution.
}

type Slot { variable: Variable, level: Level }
type MainUse { rows: List<Size>, level: Level }

// An amount, plus `nudge` times a number that's too small to matter except in a tie.
//
// Equal supplies run out together, and the steps after that gain nothing, so the solver could
// wander among them for a very long time. A random nudge to each supply keeps them apart. Nudges
// only choose among tied steps, so the solution is still a best one for the real problem.
type Level { amount: Fraction, nudge: Fraction = zero() }

fn nudged(amount: Fraction, edit rng: random.Rng) -> Level {
  Level { amount, nudge: Fraction(1_000_000 + rng.below(1_000_000)) }
}

fn Level.lower(edit self, rate: Fraction, step: Level) {
  @amount = @amount.sub(rate.mul(step.amount))
  @nudge = @nudge.sub(rate.mul(step.nudge))
}

fn Level.div(self, rate: Fraction) -> Level {
  Level { amount: @amount.div(rate), nudge: @nudge.div(rate) }
}

fn Level.exceeds(self, other: Level) -> Bool {
  if @amount == other.amount { @nudge.exceeds(other.nudge) } else { @amount.exceeds(other.amount) }
}

// How fast each slot and each main use shrinks as another variable grows.
type Rates { slots: Sparse, main_uses: Sparse }

type Place = slot(Size) | main_use(Size)

// Starts with nothing used, and so with every demand short.
fn Basis.new(rows: [Row], supplies: [Fraction], purchases: [Purchase]) -> Basis {
  var rng = random.new(0), dearest = zero()
  for purchase in purchases { dearest = dearest.max(purchase.cost) }
  shortfall_cost = dearest.add(one())
  Basis {
    slots: List.filled_by(rows.size, row => match rows[row] {
      :demand(amount) => Slot { variable: :shortfall(row), level: Level { amount } }
      :limit(amount) => Slot { variable: :room(row), level: Level { amount } }
    }),
    main_uses: supplies.map(amount => MainUse { rows: [], level: nudged(amount, edit rng) }),
    inverse: List.filled_by(rows.size, row => Map.of_pairs([(Size(row), one())])),
    prices: rows.map(row => if row is :demand(_) { shortfall_cost } else { zero() }),
    purchases,
    shortfall_cost,
    rng,
  }
}

// Returns how much the total cost drops for each unit of this variable.
fn Basis.gain(self, variable: Variable) -> Fraction {
  match variable {
    :use(supply, rows) => worth(rows, @prices).sub(worth(@main_uses[supply].rows, @prices))
    :purchase(at) => worth(@purchases[at].rows, @prices).sub(@purchases[at].cost)
    :shortfall(row) => @prices[row].sub(@shortfall_cost)
    :surplus(row) => @prices[row].neg()
    :room(row) => @prices[row]
  }
}

// Takes steps until only a use could gain anything.
fn Basis.settle_prices(edit self, rows: [Row]) {
  while @gainful_variable(rows) is some(variable) { @enter(variable) }
}

// Returns a variable that has a gain and isn't a use, if there is one.
fn Basis.gainful_variable(self, rows: [Row]) -> Variable? {
  for row, price in @prices {
    match rows[row] {
      :demand(_) if price.is_negative() => return :surplus(row)
      :demand(_) if price.exceeds(@shortfall_cost) => return :shortfall(row)
      :limit(_) if price.is_positive() => return :room(row)
      else => {}
    }
  }

  for at in 0..@purchases.size {
    if @gain(:purchase(at)).is_positive() { return :purchase(at) }
  }

  none
}

// Raises a variable until another one reaches zero, and puts it in that one's place.
fn Basis.enter(edit self, variable: Variable) {
  rates = @rates(variable)
  (leaving, level) = @first_to_run_out(rates)
  for slot, rate in rates.slots { @slots[slot].level.lower(rate, level) }
  for supply, rate in rates.main_uses { @main_uses[supply].level.lower(rate, level) }

  match leaving {
    :slot(slot) => @pivot(slot, Slot { variable, level })
    :main_use(supply) => @replace_main_use(supply, Slot { variable, level })
  }
}

fn Basis.rates(self, variable: Variable) -> Rates {
  slots = @slot_rates(variable)
  var main_uses = Sparse()
  if variable is :use(supply, _) { main_uses[supply] = one() }
  for slot, rate in slots {
    if @slots[slot].variable is :use(supply, _) { add_at(edit main_uses, supply, rate.neg()) }
  }

  Rates { slots, main_uses }
}

fn Basis.slot_rates(self, variable: Variable) -> Sparse {
  var rates = Sparse()
  match variable {
    :use(supply, rows) => {
      for row in rows { add_scaled(edit rates, @inverse[row], one()) }
      for row in @main_uses[supply].rows { add_scaled(edit rates, @inverse[row], one().neg()) }
    }
    :purchase(at) => for row in @purchases[at].rows { add_scaled(edit rates, @inverse[row], one()) }
    :shortfall(row) | :room(row) => add_scaled(edit rates, @inverse[row], one())
    :surplus(row) => add_scaled(edit rates, @inverse[row], one().neg())
  }

  rates
}

// Returns the first variable to reach zero, and how far the entering one has grown by then.
fn Basis.first_to_run_out(edit self, rates: Rates) -> (Place, Level) {
  var shrinking = List<(Place, Level)>()
  for slot, rate in rates.slots {
    if rate.is_positive() { shrinking.push((:slot(slot), @slots[slot].level.div(rate))) }
  }

  for supply, rate in rates.main_uses {
    if rate.is_positive() {
      shrinking.push((:main_use(supply), @main_uses[supply].level.div(rate)))
    }
  }

  var least = (shrinking.first() else panic("a cost can't drop forever")).1
  for (_, level) in shrinking {
    if least.exceeds(level) { least = level }
  }

  // Rows can still tie, and a fixed preference among them could go around in a circle forever.
  shrinking.retain(((_, level)) => level == least)
  shrinking[@rng.below(shrinking.size)]
}

// Replaces a main use that has run out.
fn Basis.replace_main_use(edit self, supply: Size, entering: Slot) {
  others = List
    .filled_by(@slots.size, slot => Size(slot))
    .filter(slot => @slots[slot].variable is :use(owner, _) and owner == supply)
  heir = others.first() else {
    @main_uses[supply] = entering.as_main_use()
    return
  }

  // Another use of the supply becomes the main one. That changes what the supply's slots are
  // measured from, and frees a slot for the entering variable.
  @main_uses[supply] = @slots[heir].as_main_use()
  for edit column in @inverse {
    sum = total(others, slot => column.get(slot) else zero())
    column.swap_remove(heir)
    add_at(edit column, heir, sum.neg())
  }

  @pivot(heir, entering)
}

// Puts a variable in a slot, and brings the inverse and the prices up to date.
fn Basis.pivot(edit self, slot: Size, entering: Slot) {
  gain = @gain(entering.variable)
  rates = @slot_rates(entering.variable)
  for row, edit column in @inverse {
    factor = (column.get(slot) else continue).div(rates[slot])
    add_scaled(edit column, rates, factor.neg())
    column[slot] = factor
    @prices[row] = @prices[row].sub(gain.mul(factor))
  }

  @slots[slot] = entering
}

fn Basis.into_solution(take self) -> Solution {
  var portions = @main_uses.map(main_use => List.filled(1, main_use.portion()))
  var bought = List.filled(@purchases.size, zero())
  for slot in @slots {
    if slot.variable is :purchase(at) { bought[at] = slot.level.amount }
    if slot.variable is :use(supply, _) { portions[supply].push(slot.as_main_use().portion()) }
  }

  drop_empty(edit portions)
  Solution { portions, bought, prices: @prices }
}

fn Slot.as_main_use(self) -> MainUse {
  :use(_, rows) = @variable else panic("only a use can take the place of a use")
  MainUse { rows, level: @level }
}

fn MainUse.portion(self) -> Portion { Portion { rows: @rows, amount: @level.amount } }

fn add_scaled(edit vector: Sparse, other: Sparse, factor: Fraction) {
  for at, value in other { add_at(edit vector, at, value.mul(factor)) }
}

fn add_at(edit vector: Sparse, at: Size, amount: Fraction) {
  sum = (vector.get(at) else zero()).add(amount)
  if sum.is_zero() { vector.swap_remove(at) } else { vector[at] = sum }
}
