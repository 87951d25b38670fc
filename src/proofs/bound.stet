// Why no lawful allocation gets below the bound. Hours are counted in a `grain`, prices in a
// `coin`, and what's earned in their product.
part of bound

spec fn is_valid(price: Price, area: requirements.Area, coin: Grain) -> Bool {
  coin.measures(price.reward)
    and coin.measures(price.charge)
    and 0 <= coin.count(price.reward)
    and 0 <= coin.count(price.charge)
    and (area.prior_cap is not none or coin.count(price.charge) == 0)
}

spec fn are_valid(tree: Tree, prices: [Price], coin: Grain) -> Bool {
  prices.size == tree.areas.size
    and every at, price in prices { is_valid(price, tree.areas[at], coin) }
}

spec fn are_at_most_one(prices: [Price], coin: Grain) -> Bool {
  every price in prices { coin.count(price.reward) <= coin.per_unit }
}

// The price of so much toward one area, less the charge for so much of its cap.
spec fn net(prices: [Price], at: Int, toward: Int, capped: Int, coin: Grain) -> Int {
  price = prices.get(at) else return 0
  toward * coin.count(price.reward) - capped * coin.count(price.charge)
}

spec fn owed_at(tree: Tree, prices: [Price], at: Int, grain: Grain, coin: Grain) -> Int {
  area = tree.areas.get(at) else return 0
  cap = if area.prior_cap is some(amount) { grain.count(amount) } else { 0 }
  net(prices, at, grain.count(area.required), cap, coin)
}

spec fn owed(tree: Tree, prices: [Price], grain: Grain, coin: Grain) -> Int {
  range_list(0, tree.areas.size).sum(at => owed_at(tree, prices, at, grain, coin))
}

spec fn rate_at(tree: Tree, share: Share, prices: [Price], at: Int, coin: Grain) -> Int {
  area = tree.areas.get(at) else return 0
  price = prices.get(at) else return 0
  rules.if_named(share.toward, area.name, coin.count(price.reward))
    - rules.if_named(share.caps, area.name, coin.count(price.charge))
}

// What each hour of a share earns.
spec fn rate(tree: Tree, share: Share, prices: [Price], coin: Grain) -> Int {
  opaque
  range_list(0, tree.areas.size).sum(at => rate_at(tree, share, prices, at, coin))
}

spec fn earned_by(tree: Tree, shares: [Share], prices: [Price], grain: Grain, coin: Grain) -> Int {
  shares.sum(share => grain.count(share.hours) * rate(tree, share, prices, coin))
}

spec fn earned(tree: Tree, outcomes: [Outcome], prices: [Price], grain: Grain, coin: Grain) -> Int {
  outcomes.sum(outcome => earned_by(tree, outcome.shares, prices, grain, coin))
}

spec fn earned_at(
  tree: Tree,
  outcomes: [Outcome],
  prices: [Price],
  at: Int,
  grain: Grain,
  coin: Grain,
) -> Int {
  area = tree.areas.get(at) else return 0
  net(
    prices,
    at,
    rules.counted(outcomes, area.name, grain),
    rules.cap_used(outcomes, area.name, grain),
    coin,
  )
}

spec fn earned_by_at(
  tree: Tree,
  shares: [Share],
  prices: [Price],
  at: Int,
  grain: Grain,
  coin: Grain,
) -> Int {
  shares.sum(share => grain.count(share.hours) * rate_at(tree, share, prices, at, coin))
}

proof fn shortfall_is_at_least(
  tree: Tree,
  outcomes: [Outcome],
  prices: [Price],
  grain: Grain,
  coin: Grain,
) {
  require are_valid(tree, prices, coin),
    are_at_most_one(prices, coin),
    rules.is_lawful(tree, outcomes, grain)
  claim owed(tree, prices, grain, coin) - earned(tree, outcomes, prices, grain, coin)
    <= coin.per_unit * rules.shortfall(tree, outcomes, grain)

  all = range_list(0, tree.areas.size)
  earnings_add_up_by_area(tree, outcomes, prices, grain, coin)
  prove every at in 0..tree.areas.size {
    owed_at(tree, prices, at, grain, coin) - earned_at(tree, outcomes, prices, at, grain, coin)
      <= coin.per_unit * lacks_at(tree, outcomes, at, grain)
  } by {
    area_lacks_at_least(tree, outcomes, prices, at, grain, coin)
  }

  sum_scaled(
    all,
    coin.per_unit,
    at => lacks_at(tree, outcomes, at, grain),
    at => coin.per_unit * lacks_at(tree, outcomes, at, grain),
  )
  prove rules.shortfall(tree, outcomes, grain) == all.sum(at => lacks_at(tree, outcomes, at, grain))
}

spec fn lacks_at(tree: Tree, outcomes: [Outcome], at: Int, grain: Grain) -> Int {
  area = tree.areas.get(at) else return 0
  max(grain.count(area.required) - rules.counted(outcomes, area.name, grain), 0)
}

proof fn area_lacks_at_least(
  tree: Tree,
  outcomes: [Outcome],
  prices: [Price],
  at: Int,
  grain: Grain,
  coin: Grain,
) {
  require are_valid(tree, prices, coin),
    are_at_most_one(prices, coin),
    rules.is_lawful(tree, outcomes, grain),
    0 <= at < tree.areas.size
  claim owed_at(tree, prices, at, grain, coin) - earned_at(tree, outcomes, prices, at, grain, coin)
    <= coin.per_unit * lacks_at(tree, outcomes, at, grain)
}

spec fn are_covered(tree: Tree, costs: [Size], prices: [Price], coin: Grain) -> Bool {
  every under, cost in costs { earns_at_most(tree, under, cost, prices, coin) }
}

spec fn earns_at_most(tree: Tree, under: Int, cost: Int, prices: [Price], coin: Grain) -> Bool {
  every share: Share {
    if rules.keeps_exclusives_apart(tree, share) and every at, area in tree.areas {
      if share.toward.has(area.name) { tree.covers(at, under) }
    } {
      rate(tree, share, prices, coin) <= cost * coin.per_unit
    }
  }
}

// New work has to earn all that the log doesn't, and it costs at least what it earns.
proof fn cost_is_at_least(
  tree: Tree,
  log: [Entry],
  scheme: Scheme,
  costs: [Size],
  prices: [Price],
  grain: Grain,
  coin: Grain,
) {
  require are_valid(tree, prices, coin), are_covered(tree, costs, prices, coin)
  require costs.size == tree.areas.size, rules.is_enough(tree, log, scheme, grain)
  claim owed(tree, prices, grain, coin) - earned(tree, scheme.outcomes, prices, grain, coin)
    <= coin.per_unit * rules.weighed(scheme.work, costs, grain)

  shares = scheme.work.map(it => it.share)
  earnings_add_up_by_area(tree, scheme.outcomes, prices, grain, coin)
  shares_add_up_by_area(tree, shares, prices, grain, coin)
  prove every at in 0..tree.areas.size {
    owed_at(tree, prices, at, grain, coin)
        - earned_at(tree, scheme.outcomes, prices, at, grain, coin)
      <= earned_by_at(tree, shares, prices, at, grain, coin)
  } by {
    work_earns_the_rest(tree, log, scheme, prices, at, grain, coin)
  }

  work_earns_at_most(tree, scheme.work, costs, prices, grain, coin)
}

proof fn work_earns_the_rest(
  tree: Tree,
  log: [Entry],
  scheme: Scheme,
  prices: [Price],
  at: Int,
  grain: Grain,
  coin: Grain,
) {
  require are_valid(tree, prices, coin),
    rules.is_enough(tree, log, scheme, grain),
    0 <= at < tree.areas.size
  claim owed_at(tree, prices, at, grain, coin)
      - earned_at(tree, scheme.outcomes, prices, at, grain, coin)
    <= earned_by_at(tree, scheme.work.map(it => it.share), prices, at, grain, coin)

  shares = scheme.work.map(it => it.share)
  name = tree.areas[at].name
  area_earns_from_shares(tree, shares, prices, at, grain, coin)
  prove shares.sum(it => rules.if_named(it.caps, name, grain.count(it.hours))) == 0
  prove shares.sum(it => rules.if_named(it.toward, name, grain.count(it.hours)))
    == rules.worked_toward(scheme.work, name, grain)
}

proof fn work_earns_at_most(
  tree: Tree,
  work: [Work],
  costs: [Size],
  prices: [Price],
  grain: Grain,
  coin: Grain,
) {
  require costs.size == tree.areas.size, are_covered(tree, costs, prices, coin)
  require every it in work { rules.is_lawful_work(tree, it, grain) }
  claim earned_by(tree, work.map(it => it.share), prices, grain, coin)
    <= coin.per_unit * rules.weighed(work, costs, grain)

  if work.last() is some(last) {
    work_earns_at_most(tree, work[..work.size - 1], costs, prices, grain, coin)
    prove rate(tree, last.share, prices, coin) <= costs[last.under] * coin.per_unit
  }
}

// What's earned comes to the same whether it's added up share by share or area by area.
proof fn earnings_add_up_by_area(
  tree: Tree,
  outcomes: [Outcome],
  prices: [Price],
  grain: Grain,
  coin: Grain,
) {
  require prices.size == tree.areas.size
  claim earned(tree, outcomes, prices, grain, coin)
    == range_list(0, tree.areas.size).sum(at => earned_at(tree, outcomes, prices, at, grain, coin))

  all = range_list(0, tree.areas.size)
  prove every outcome in outcomes {
    earned_by(tree, outcome.shares, prices, grain, coin)
      == all.sum(at => earned_by_at(tree, outcome.shares, prices, at, grain, coin))
  } by {
    shares_add_up_by_area(tree, outcome.shares, prices, grain, coin)
  }

  prove every at in all {
    earned_at(tree, outcomes, prices, at, grain, coin)
      == outcomes.sum(outcome => earned_by_at(tree, outcome.shares, prices, at, grain, coin))
  } by {
    area_earns_from_outcomes(tree, outcomes, prices, at, grain, coin)
  }

  sum_by_rows_or_columns(
    outcomes,
    all,
    (outcome, at) => earned_by_at(tree, outcome.shares, prices, at, grain, coin),
    outcome => earned_by(tree, outcome.shares, prices, grain, coin),
    at => earned_at(tree, outcomes, prices, at, grain, coin),
  )
}

proof fn shares_add_up_by_area(
  tree: Tree,
  shares: [Share],
  prices: [Price],
  grain: Grain,
  coin: Grain,
) {
  claim earned_by(tree, shares, prices, grain, coin)
    == range_list(0, tree.areas.size).sum(at => earned_by_at(tree, shares, prices, at, grain, coin))

  all = range_list(0, tree.areas.size)

  sum_by_rows_or_columns(
    shares,
    all,
    (share, at) => grain.count(share.hours) * rate_at(tree, share, prices, at, coin),
    share => grain.count(share.hours) * rate(tree, share, prices, coin),
    at => earned_by_at(tree, shares, prices, at, grain, coin),
  )
}

proof fn area_earns_from_outcomes(
  tree: Tree,
  outcomes: [Outcome],
  prices: [Price],
  at: Int,
  grain: Grain,
  coin: Grain,
) {
  require 0 <= at < tree.areas.size, prices.size == tree.areas.size
  claim earned_at(tree, outcomes, prices, at, grain, coin)
    == outcomes.sum(outcome => earned_by_at(tree, outcome.shares, prices, at, grain, coin))

  if outcomes.last() is some(last) {
    area_earns_from_outcomes(tree, outcomes[..outcomes.size - 1], prices, at, grain, coin)
    area_earns_from_shares(tree, last.shares, prices, at, grain, coin)
  }
}

proof fn area_earns_from_shares(
  tree: Tree,
  shares: [Share],
  prices: [Price],
  at: Int,
  grain: Grain,
  coin: Grain,
) {
  require 0 <= at < tree.areas.size, prices.size == tree.areas.size
  claim earned_by_at(tree, shares, prices, at, grain, coin) == net(
    prices,
    at,
    shares.sum(it => rules.if_named(it.toward, tree.areas[at].name, grain.count(it.hours))),
    shares.sum(it => rules.if_named(it.caps, tree.areas[at].name, grain.count(it.hours))),
    coin,
  )

  if not shares.is_empty() {
    area_earns_from_shares(tree, shares[..shares.size - 1], prices, at, grain, coin)
  }
}

proof fn hours_earn_at_most(
  tree: Tree,
  outcome: Outcome,
  prices: [Price],
  most: Int,
  grain: Grain,
  coin: Grain,
) {
  require rules.is_lawful_outcome(tree, outcome, grain), most >= 0
  require every share in outcome.shares { rate(tree, share, prices, coin) <= most }
  claim earned_by(tree, outcome.shares, prices, grain, coin)
    <= rules.hours_logged(outcome.entry, grain) * most

  sum_scaled(outcome.shares, most, it => grain.count(it.hours), it => most * grain.count(it.hours))
}

spec fn opens_all(tree: Tree, share: Share, chosen: Size?) -> Bool {
  every at, area in tree.areas {
    if share.toward.has(area.name) { tree.is_open(at, chosen) }
  }
}

spec fn is_reached(tree: Tree, entry: Entry, at: Int) -> Bool {
  any named, area in tree.areas { tree.covers(at, named) and entry.areas.has(area.name) }
}

spec fn is_reach(tree: Tree, entry: Entry, named: [Size], reached: [Size]) -> Bool {
  tree.is_selection(reached) and every at, area in tree.areas {
    named.has(at) == entry.areas.has(area.name) and reached.has(at) == is_reached(tree, entry, at)
  }
}

// The choice is the innermost exclusive area that the hour counts toward a part of.
proof fn one_choice_opens_all(tree: Tree, entry: Entry, share: Share) {
  require rules.is_within_reach(tree, entry, share), rules.keeps_exclusives_apart(tree, share)
  claim opens_all(tree, share, none) or any at, area in tree.areas {
    area.is_exclusive and is_reached(tree, entry, at) and opens_all(tree, share, at)
  }

  if innermost(tree, share, tree.areas.size) is some(part)
      and tree.areas[part].owner is some(chosen) {
    tree.owner_is_nearest(part)
    prove every at, area in tree.areas {
      if share.toward.has(area.name) { tree.is_open(at, chosen) }
    } by {
      tree.owner_is_nearest(at)
    }
  }
}

// Of the areas before `end` that the share counts toward, returns one whose owner comes last.
spec fn innermost(tree: Tree, share: Share, end: Int) -> Int? {
  require 0 <= end <= tree.areas.size
  claim if result is some(at) {
    0 <= at < end and share.toward.has(tree.areas[at].name) and tree.areas[at].owner is not none
  }

  claim every other in 0..end {
    if share.toward.has(tree.areas[other].name) and tree.areas[other].owner is some(owner) {
      result is some(at) and tree.areas[at].owner is some(last) and owner <= last
    }
  }

  if end == 0 { return none }
  earlier = innermost(tree, share, end - 1)
  owner = tree.areas[end - 1].owner else return earlier
  if not share.toward.has(tree.areas[end - 1].name) { return earlier }
  if earlier is some(at) and tree.areas[at].owner is some(last) and owner <= last {
    earlier
  } else {
    end - 1
  }
}

spec fn is_passed(tree: Tree, entry: Entry, share: Share, at: Int) -> Bool {
  any named in 0..tree.areas.size {
    tree.covers(at, named) and rules.is_way_in(tree, entry, share, named)
  }
}

spec fn route_of(tree: Tree, entry: Entry, share: Share) -> Route {
  opaque

  claim every at in 0..tree.areas.size {
    result.passed.has(at) == is_passed(tree, entry, share, at)
  }

  Route { passed: range_list(0, tree.areas.size).filter(at => is_passed(tree, entry, share, at)) }
}

spec fn are_stops(tree: Tree, named: [Size], reached: [Size], stops: [Stop]) -> Bool {
  stops.size == reached.size and every i, stop in stops {
    stop.at == reached[i]
      and stop.at < tree.areas.size
      and stop.end == tree.areas[stop.at].end
      and stop.is_named == named.has(stop.at)
  }
}

proof fn route_is_possible(
  tree: Tree,
  entry: Entry,
  share: Share,
  named: [Size],
  reached: [Size],
  stops: [Stop],
) {
  require is_reach(tree, entry, named, reached), are_stops(tree, named, reached, stops)
  claim route_of(tree, entry, share).is_possible(stops)

  taken = route_of(tree, entry, share)
  prove every at in 0..tree.areas.size {
    if rules.is_way_in(tree, entry, share, at) {
      any stop in stops { stop.at == at and stop.is_named and taken.passes(stop) }
    }
  }
}

proof fn route_gains_rate(
  tree: Tree,
  entry: Entry,
  share: Share,
  named: [Size],
  reached: [Size],
  stops: [Stop],
  prices: [Price],
  coin: Grain,
) {
  require is_reach(tree, entry, named, reached), are_stops(tree, named, reached, stops)
  require are_valid(tree, prices, coin), rules.is_within_reach(tree, entry, share)
  require every stop in stops {
    coin.count(stop.gain)
      >= rules.if_named(share.toward, tree.areas[stop.at].name, coin.count(prices[stop.at].reward))
        - if entry.prior { coin.count(prices[stop.at].charge) } else { 0 }
  }

  claim rate(tree, share, prices, coin) <= route_of(tree, entry, share).gain(stops, coin)

  taken = route_of(tree, entry, share)
  unfold rate(tree, share, prices, coin)

  // The hour earns nothing off its route, and on it no more than each stop gains.
  prove every at in 0..tree.areas.size {
    if not is_passed(tree, entry, share, at) { rate_at(tree, share, prices, at, coin) <= 0 }
  }

  prove every stop in stops {
    rate_at(tree, share, prices, stop.at, coin)
      <= if taken.passes(stop) { coin.count(stop.gain) } else { 0 }
  }

  sum_of_selection(reached, tree.areas.size, at => rate_at(tree, share, prices, at, coin))
}

// Leaving out terms that aren't positive can only raise a sum.
proof fn sum_of_selection(selected: [Size], end: Size, term: fn(Int) -> Int) {
  require end >= 0
  require every i in 0..selected.size {
    selected[i] < end and every j in 0..i { selected[j] < selected[i] }
  }

  require every at in 0..end { selected.has(at) or term(at) <= 0 }
  decreases end
  claim range_list(0, end).sum(term) <= selected.sum(at => term(at))

  if end > 0 {
    if selected.last() == end - 1 {
      sum_of_selection(selected[..selected.size - 1], end - 1, term)
    } else {
      sum_of_selection(selected, end - 1, term)
    }
  }
}
