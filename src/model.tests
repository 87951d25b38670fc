// Compares the library with a slow model, which lists every way of using an hour. It then tries
// them all on each whole hour, or divides the hours among them as finely as it takes. The model is
// written from SPEC.md, README.md and NOTES.md, and uses none of the library's rules.
import random
import ./auditor { Audit, Entry, Hours, Outcome, Plan, Requirement, Share, Tree, audit, plan }
import ./fraction { Fraction, total, zero }
import ./report
import ./tableau { Limit }
import ./verify

const area_count = 6

// An area's name is its index, and its parent comes before it.
data ModelArea { parent: Int?, required: Int, cap: Int?, is_exclusive: Bool }
data ModelEntry { hours: Int, named: List<Int>, signed: Bool, prior: Bool }

// Its amounts are counted in steps, which are whole hours if `steps_per_hour` is 1.
data World {
  areas: List<ModelArea>,
  log: List<ModelEntry>,
  steps_per_hour: Int,
  has_times: Bool = false,  // Its entries are written as hours and minutes, and not as decimals.
}

// Hours are scarce and the caps are tight, so that the choices matter.
fn World.new(seed: Int, steps_per_hour: Int = 1) -> World {
  var rng = random.new(seed), areas = List<ModelArea>(), log = List<ModelEntry>()
  for at in 0..area_count {
    areas.push(ModelArea {
      parent: if at > 0 and rng.below(3) > 0 { rng.below(at) } else { none },
      required: rng.below(4 * steps_per_hour),
      cap: if rng.below(2) == 0 { rng.below(3 * steps_per_hour) } else { none },
      is_exclusive: rng.below(2) == 0,
    })
  }

  for _ in 0..5 {
    var named = List<Int>()
    for _ in 0..rng.below(4) + 1 { named.push(rng.below(area_count)) }
    log.push(ModelEntry {
      hours: rng.below(3 * steps_per_hour),
      named,
      signed: rng.below(8) > 0,
      prior: rng.below(2) == 0,
    })
  }

  World { areas, log, steps_per_hour }
}

// A step is a minute. Requirements and caps are decimals, so they go up by three minutes.
fn World.with_times(seed: Int) -> World {
  var world = World { ..World(seed, steps_per_hour: 60), has_times: true }
  for edit area in world.areas {
    area.required = area.required.round_up(3)
    area.cap = area.cap.map(cap => cap.round_up(3))
  }

  world
}

fn World.hours(self, steps: Int) -> Hours { Hours.units(steps * 1_000_000 / @steps_per_hour) }

fn World.amount(self, steps: Int) -> Fraction { Fraction(steps, @steps_per_hour) }

fn all_areas() -> List<Int> { List.filled_by(area_count, at => at) }

fn World.requirements(self, parent: Int?) -> List<Requirement> {
  all_areas().filter(at => @areas[at].parent == parent).map(at => Requirement {
    name: "{at}",
    hours: @hours(@areas[at].required),
    exclusive: @areas[at].is_exclusive,
    prior_cap: @areas[at].cap.map(cap => @hours(cap)),
    subareas: @requirements(at),
  })
}

fn World.entries(self) -> List<Entry> {
  List.filled_by(@log.size, at => Entry {
    id: "{at}",
    hours: @hours(if @has_times { @log[at].hours / 60 * 60 } else { @log[at].hours }),
    minutes: if @has_times { @log[at].hours % 60 } else { 0 },
    areas: @log[at].named.map(area => "{area}"),
    signed: @log[at].signed,
    prior: @log[at].prior,
  })
}

// Returns an area and those above it, nearest first.
fn World.chain(self, at: Int) -> List<Int> {
  if @areas[at].parent is some(parent) { [at] + @chain(parent) } else { [at] }
}

fn World.clash(self, a: Int, b: Int) -> Bool {
  owner_of_a = @chain(a).first_where(at => @areas[at].is_exclusive) else return false
  owner_of_b = @chain(b).first_where(at => @areas[at].is_exclusive) else return false
  is_ordinary_above = (not @areas[a].is_exclusive and @chain(b).has(a))
    or (not @areas[b].is_exclusive and @chain(a).has(b))
  owner_of_a != owner_of_b and not is_ordinary_above
}

fn subsets(items: [Int]) -> List<List<Int>> {
  first = items.first() else return [[]]
  rest = subsets(items[1..])
  rest + rest.map(subset => [first] + subset)
}

// Returns each set of areas that an hour may count toward, with the caps that it then uses.
fn World.ways(self, entry: ModelEntry) -> Set<(List<Int>, List<Int>)> {
  var ways = Set<(List<Int>, List<Int>)>()
  for through in subsets(if entry.signed { entry.named } else { [] }) {
    within = all_areas().filter(at => through.any(named => @chain(named).has(at)))
    caps = within.filter(at => entry.prior and @areas[at].cap is not none)
    for toward in subsets(within) {
      if not toward.any(a => toward.any(b => @clash(a, b))) { ways.add((toward, caps)) }
    }
  }

  ways
}

// What each area still needs, and the room that's left under its cap.
data Progress { needed: [Int; area_count], room: [Int; area_count] }

fn World.least_shortfall_in_whole_hours(self) -> Int {
  var start = Progress { needed: [0; area_count], room: [0; area_count] }
  for at, area in @areas {
    start.needed[at] = area.required
    start.room[at] = area.cap else 0
  }

  var reachable = Set.of([start])
  for entry in @log {
    ways = @ways(entry)
    for _ in 0..entry.hours {
      for before in reachable.keys() {
        for (toward, caps) in ways {
          var after = copy before
          for at in toward { after.needed[at] = max(after.needed[at] - 1, 0) }
          for at in caps { after.room[at] -= 1 }
          if after.room.all(room => room >= 0) { reachable.add(after) }
        }
      }
    }
  }

  reachable.map(progress => progress.needed.sum()).min() else panic("the start is reachable")
}

// One entry's hours that are used in one way.
data Use { entry: Int, toward: List<Int>, caps: List<Int> }

fn one_if(is_true: Bool) -> Int {
  if is_true { 1 } else { 0 }
}

// Hours that are there to be used, and what each costs if it is.
data Source { entry: ModelEntry, hours: Fraction, cost: Int = 0 }

fn World.most_filled(self) -> Fraction { @most_worth(1, []) }

// Returns the most that the filled hours can be worth, less the cost of the new work that's used.
// The variables are the hours that each area has filled, and then the hours of each use.
fn World.most_worth(self, worth_of_hour: Int, new_work: [Source]) -> Fraction {
  sources = @log.map(entry => Source { entry, hours: @amount(entry.hours) }) + new_work
  var uses = List<Use>(), limits = List<Limit>()
  for entry, it in sources {
    for (toward, caps) in @ways(it.entry) { uses.push(Use { entry, toward, caps }) }
  }

  no_area = all_areas().map(_ => 0)
  for at, it in sources {
    factors = no_area + uses.map(use => one_if(use.entry == at))
    limits.push(Limit { factors, most: it.hours })
  }

  for at, area in @areas {
    filled = all_areas().map(other => one_if(other == at))
    limits.push(Limit { factors: filled + uses.map(_ => 0), most: @amount(area.required) })
    limits.push(Limit {
      factors: filled + uses.map(use => -one_if(use.toward.has(at))),
      most: zero(),
    })

    if area.cap is some(cap) {
      factors = no_area + uses.map(use => one_if(use.caps.has(at)))
      limits.push(Limit { factors, most: @amount(cap) })
    }
  }

  tableau.maximum(
    all_areas().map(_ => worth_of_hour) + uses.map(use => -sources[use.entry].cost),
    limits,
  )
}

fn indexes(names: [Text]) -> List<Int> { all_areas().filter(at => names.has("{at}")) }

fn World.expect_lawful(self, result: Audit) {
  expect result.outcomes.map(outcome => outcome.entry) == @entries()
  for at, outcome in result.outcomes {
    expect not total(outcome.shares, it => it.hours).exceeds(@amount(@log[at].hours))
    ways = @ways(@log[at])
    for share in outcome.shares {
      expect share.hours.is_positive() and not share.toward.is_empty()
      expect ways.has((indexes(share.toward), indexes(share.caps)))
      expect indexes(share.toward).count(area => @areas[area].is_exclusive) <= 1

      // With the caps that it uses, it couldn't have counted toward any more areas.
      (toward, caps) = (indexes(share.toward), indexes(share.caps))
      expect not ways.any(
        way => way.1 == caps and way.0 != toward and toward.all(it => way.0.has(it))
      )
    }
  }

  shares = result.outcomes.flat_map(outcome => outcome.shares)
  expect result.standings.size == area_count
  for at, area in @areas {
    standing = result.standings.first_where(it => it.name == "{at}") else panic("it has a standing")
    expect standing.required == @amount(area.required)
    expect standing.counted == total(shares.filter(it => it.toward.has("{at}")), it => it.hours)
    expect standing.cap_used == total(shares.filter(it => it.caps.has("{at}")), it => it.hours)
    expect not standing.cap_used.exceeds(@amount(area.cap else 0))
  }

  @expect_caps_are_needed(result)
}

// Moves a sliver of each share to every way that uses only some of its caps, which may be to count
// toward nothing. Some requirement has to come out shorter.
fn World.expect_caps_are_needed(self, result: Audit) {
  shares = result.outcomes.flat_map(outcome => outcome.shares)
  counted = all_areas().map(at => total(shares.filter(it => it.toward.has("{at}")), it => it.hours))
  for entry, outcome in result.outcomes {
    for share in outcome.shares {
      sliver = share.hours.mul(Fraction(1, 1_000_000_000_000))
      for (toward, caps) in @ways(@log[entry]) {
        if caps == indexes(share.caps) or not caps.all(at => share.caps.has("{at}")) { continue }
        expect all_areas().any(at => {
          change = one_if(toward.has(at)) - one_if(share.toward.has("{at}"))
          @short(at, counted[at].add(sliver.times(change))).exceeds(@short(at, counted[at]))
        })
      }
    }
  }
}

fn World.short(self, at: Int, counted: Fraction) -> Fraction {
  @amount(@areas[at].required).sub(counted).max(zero())
}

fn World.audit(self) -> Audit { audit(Tree(@requirements(none)), @entries()) }

// A lawful allocation can only do better than the model by dividing an hour.
fn World.expect_best(self) {
  result = @audit()
  @expect_lawful(result)
  expect not result.shortfall().exceeds(Fraction(@least_shortfall_in_whole_hours()))
}

test "an allocation is lawful, and no way of using whole hours fills more" (seed: Int) {
  World(seed).expect_best()
}

test "an allocation is lawful, and whole hours fill no more, in 1,000 fixed worlds" {
  for seed in 0..1000 { World(seed).expect_best() }
}

test "an allocation fills exactly the most that divided hours can" (seed: Int) {
  world = World(seed, steps_per_hour: each(1, 4, 1_000_000))
  result = world.audit()
  world.expect_lawful(result)
  expect result.filled() == world.most_filled()
}

test "an allocation of times fills exactly the most that divided hours can" (seed: Int) {
  world = World.with_times(seed)
  result = world.audit()
  world.expect_lawful(result)
  expect result.filled() == world.most_filled()
}

// A search of 30,000 worlds found only these, so generated ones would seldom include any.
test "an allocation divides hours where whole ones can't fill the most" {
  for seed in [12871, 15942, 21590] {
    world = World(seed)
    result = world.audit()
    world.expect_lawful(result)
    expect result.filled() == world.most_filled()
    expect Fraction(world.least_shortfall_in_whole_hours()).exceeds(result.shortfall())
  }
}

// Hours are plentiful and the caps are loose, so that many a cap could be used without need.
fn World.with_plenty(seed: Int, steps_per_hour: Int) -> World {
  var world = World(seed, steps_per_hour)
  for edit area in world.areas { area.cap = area.cap.map(cap => cap * 4) }
  for at, edit entry in world.log {
    entry.hours *= 2
    entry.prior = at > 0
  }

  world
}

test "with hours to spare, prior credit uses no cap that it could give up" (seed: Int) {
  world = World.with_plenty(seed, each(1, 1_000_000))
  result = world.audit()
  world.expect_lawful(result)
  expect result.filled() == world.most_filled()
}

test "prior credit uses no cap that it could give up, in 1,000 fixed worlds with hours to spare" {
  for seed in 0..1000 {
    world = World.with_plenty(seed, 4)
    world.expect_lawful(world.audit())
  }
}

// The check is proved to accept only what rules.stet allows. So this also shows that those rules
// leave out none of the model's ways, and that "no lawful allocation fills more" covers them all.
test "the check accepts just the ways of using an hour that the model does" (seed: Int) {
  world = World(seed)
  tree = Tree(world.requirements(none))
  entry = Entry { ..world.entries()[0], hours: 1 }
  ways = world.ways(world.log[0]).keys()
  capped = all_areas().filter(at => entry.prior and world.areas[at].cap is not none)
  for toward in subsets(all_areas()) {
    if toward.is_empty() { continue }
    for caps in subsets(capped) {
      share = Share {
        hours: Fraction(1),
        toward: toward.map(at => "{at}"),
        caps: caps.map(at => "{at}"),
      }

      proposed = Audit { standings: [], outcomes: [Outcome { entry, shares: [share] }] }
      expect verify.is_lawful(tree, proposed)
        == ways.any(way => way.0 == toward and way.1.all(at => caps.has(at)))
    }
  }
}

test "the order of the log changes nothing" (seed: Int) {
  world = World(seed)
  var log = world.entries(), rng = random.new(seed)
  rng.shuffle(edit log)
  expect audit(Tree(world.requirements(none)), log) == world.audit()
}

// Returns the cells of one of the report's tables, without its headings.
fn cells(table: Str) -> List<List<Text>> {
  table.lines()[1..].map(
    line => line.split_text("  ").map(cell => "{cell.trim()}").filter(cell => not cell.is_empty())
  )
}

fn World.entry_rows(self, at: Int, shares: [Share]) -> List<List<Text>> {
  entry = @log[at]
  label = if entry.prior { "{at} (prior)" } else { "{at}" }
  var rows = List<List<Text>>()
  for share in shares { rows.push([label, "{share.hours}", share.toward.join(", ")]) }

  left = Fraction(entry.hours).sub(total(shares, it => it.hours))
  if left != zero() or entry.hours == 0 {
    reason = match (entry.signed, entry.named.size) {
      (false, _) => "(unsigned)"
      (true, 0) => "(no area)"
      else => "(not used)"
    }

    rows.push([label, "{left}", reason])
  }

  rows
}

// Every number is worked out again from the world and the shares, and none from the standings.
test "the report shows where the hours went, and what they add up to" (seed: Int) {
  var world = World(seed)
  if each(false, true) { world.log[seed.floor_mod(world.log.size)].named.clear() }
  result = world.audit()
  [allocation, standings, summary] =
    report.text(result).split_text("\n\n").list() else panic("a report has three parts")
  expect cells(allocation)
    == List
      .filled_by(world.log.size, at => world.entry_rows(at, result.outcomes[at].shares))
      .flat_map(rows => rows)

  shares = result.outcomes.flat_map(outcome => outcome.shares)
  var rows = List<List<Text>>(), all_short = zero()
  for at, area in world.areas {
    counted = total(shares.filter(it => it.toward.has("{at}")), it => it.hours)
    cap_used = total(shares.filter(it => it.caps.has("{at}")), it => it.hours)
    short = Fraction(area.required).sub(counted).max(zero())
    var row: List<Text> = ["{at}", "{area.required}", "{counted}", "{short}"]
    if area.cap is some(cap) { row.push("{cap_used} of {cap}") }
    rows.push(row)
    all_short = all_short.add(short)
  }

  expect cells(standings).sorted() == rows
  required = Fraction(world.areas.sum(area => area.required))
  verdict = if all_short == zero() { "Every requirement is met" } else { "Short by {all_short}" }
  expect summary == "Filled {required.sub(all_short)} of {required} required hours. {verdict}.\n"
}

fn new_work(under: Int, hours: Fraction, cost: Int = 0) -> Source {
  Source { entry: ModelEntry { hours: 0, named: [under], signed: true, prior: false }, hours, cost }
}

fn World.required(self) -> Fraction { @amount(@areas.sum(area => area.required)) }

// Returns true if the trainee would qualify with these new hours logged under each area.
fn World.qualifies_after(self, hours: [Fraction]) -> Bool {
  @most_worth(1, all_areas().map(at => new_work(at, hours[at]))) == @required()
}

// Returns the fewest new hours under these areas, if those under the others are free. A filled hour
// is worth more than a new one costs, so everything gets filled.
fn World.fewest_hours(self, within: [Int]) -> Fraction {
  plenty = all_areas().map(at => new_work(at, @required(), one_if(within.has(at))))
  @required().mul(Fraction(2)).sub(@most_worth(2, plenty))
}

fn World.plan(self) -> Plan { plan(Tree(@requirements(none)), @entries()) }

fn World.expect_best_plan(self) {
  result = @plan()
  expect result.targets.map(it => (it.name, it.depth))
    == @audit().standings.map(it => (it.name, it.depth))
  targets = result.targets.sorted_by(it => it.name)
  logged = all_areas().map(at => targets[at].to_work.sub(@subareas_to_work(at, result)))
  expect logged.all(hours => not hours.is_negative())
  expect @qualifies_after(logged)
  expect result.total == @subareas_to_work(none, result)
  expect result.total == @fewest_hours(all_areas())
  expect result.total.is_zero() == @audit().qualifies()

  for at, target in targets {
    expect target.at_least == @fewest_hours(all_areas().filter(inner => @chain(inner).has(at)))
    expect not target.at_least.exceeds(target.to_work)
  }

  // If any hours could move up to the area above, then so could this sliver of them.
  for at, area in @areas {
    parent = area.parent else continue
    if logged[at].is_zero() { continue }
    sliver = logged[at].mul(Fraction(1, 1_000_000))
    var moved = copy logged
    moved[at] = moved[at].sub(sliver)
    moved[parent] = moved[parent].add(sliver)
    expect not @qualifies_after(moved)
  }
}

fn World.subareas_to_work(self, parent: Int?, result: Plan) -> Fraction {
  names = @requirements(parent).map(it => it.name)
  total(result.targets.filter(it => names.has(it.name)), it => it.to_work)
}

test "a plan qualifies the trainee in the fewest hours, and none could move up" (seed: Int) {
  World(seed, steps_per_hour: each(1, 1_000_000)).expect_best_plan()
}

test "a plan from a log of times qualifies the trainee in the fewest hours" (seed: Int) {
  World.with_times(seed).expect_best_plan()
}

test "a plan has the fewest hours where whole ones can't fill the most" {
  for seed in [12871, 15942, 21590] { World(seed).expect_best_plan() }
}

// About one world in 5,000 is like these.
test "a plan has the fewest hours where that takes fractions, though the log has none" {
  for seed in [961, 5807, 16874, 31523, 35508, 46250, 46860, 49747, 52700, 54208] {
    World(seed).expect_best_plan()
  }
}

test "the order of the log changes nothing in the plan" (seed: Int) {
  world = World(seed)
  var log = world.entries(), rng = random.new(seed)
  rng.shuffle(edit log)
  expect plan(Tree(world.requirements(none)), log) == world.plan()
}

test "unsigned entries only add the total that signing them would give" (seed: Int) {
  world = World(seed)
  all_signed = World { ..world, log: world.log.map(entry => ModelEntry { ..entry, signed: true }) }
  total_if_signed: Fraction? = if world == all_signed {
    none
  } else {
    all_signed.fewest_hours(all_areas())
  }

  without = World { ..world, log: world.log.filter(entry => entry.signed) }
  expect world.plan() == Plan { ..without.plan(), total_if_signed }
}
