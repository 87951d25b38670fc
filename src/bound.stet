// Shows that an allocation is the best, without trusting the solver or how it finds an hour's uses.
//
// Pay a price from 0 to 1 for each hour that counts toward an area, and charge for each hour of a
// cap. Then a shortfall is at least the price of all the requirements, less the charge for all of
// every cap, less what the shares earn. And no hour earns more than it would on its best route.
//
// The same goes for a plan. If no new hour earns more than it costs, then new work that leaves no
// shortfall costs at least that much.
part proofs/bound

import ./auditor { Entry, Outcome, Share }
import ./fraction { Fraction, Grain, one, zero }
import ./planner { Scheme, Work }
import ./requirements { Tree }
import ./route { Route, Stop }
import ./rules
import ./work_log

// What an hour earns for counting toward one area, and pays for using its cap.
pub data Price { reward: Fraction, charge: Fraction }

// Returns a shortfall that no lawful allocation can get below, whatever prices it's given for the
// areas. So an allocation that has just this shortfall is the best.
pub fn least_shortfall(tree: Tree, log: [Entry], proposed: [Price]) -> Fraction {
  claim every grain: Grain {
    every outcomes: List<Outcome> {
      if rules.is_allocation(tree, log, outcomes, grain) and grain.measures(result) {
        grain.count(result) <= rules.shortfall(tree, outcomes, grain)
      }
    }
  }

  prices = clamp(tree, proposed)
  spec coin = fraction.common_grain(prices.map(it => it.reward) + prices.map(it => it.charge))
  prove are_valid(tree, prices, coin) and are_at_most_one(prices, coin)

  bound = price_of_tree(tree, prices).sub(most_earned(tree, log, prices))
  prove every grain: Grain {
    every outcomes: List<Outcome> {
      if rules.is_allocation(tree, log, outcomes, grain) and grain.measures(bound) {
        grain.count(bound) <= rules.shortfall(tree, outcomes, grain)
      }
    }
  } by {
    shortfall_is_at_least(tree, outcomes, prices, grain, coin)
    fraction.finer_measures(grain, coin, bound)
    prove grain.times(coin).count(bound)
      <= owed(tree, prices, grain, coin) - earned(tree, outcomes, prices, grain, coin)
  }

  bound
}

// Returns a cost that no new work can get below and still qualify the trainee, given the cost of an
// hour under each area. Prices that are unsound only show that it's at least zero.
pub fn least_cost(tree: Tree, log: [Entry], costs: [Size], prices: [Price]) -> Fraction {
  require costs.size == tree.areas.size, prices.size == tree.areas.size
  claim every grain: Grain {
    every scheme: Scheme {
      if rules.is_enough(tree, log, scheme, grain) and grain.measures(result) {
        grain.count(result) <= rules.weighed(scheme.work, costs, grain)
      }
    }
  }

  if not are_sound(tree, costs, prices) { return zero() }
  spec coin = fraction.common_grain(prices.map(it => it.reward) + prices.map(it => it.charge))

  bound = price_of_tree(tree, prices).sub(most_earned(tree, log, prices))
  prove every grain: Grain {
    every scheme: Scheme {
      if rules.is_enough(tree, log, scheme, grain) and grain.measures(bound) {
        grain.count(bound) <= rules.weighed(scheme.work, costs, grain)
      }
    }
  } by {
    cost_is_at_least(tree, log, scheme, costs, prices, grain, coin)
    fraction.finer_measures(grain, coin, bound)
    prove grain.times(coin).count(bound)
      <= owed(tree, prices, grain, coin) - earned(tree, scheme.outcomes, prices, grain, coin)
  }

  bound
}

fn are_sound(tree: Tree, costs: [Size], prices: [Price]) -> Bool {
  proved require costs.size == tree.areas.size, prices.size == tree.areas.size
  claim every coin: Grain {
    if result
        and every price in prices { coin.measures(price.reward) and coin.measures(price.charge) } {
      are_valid(tree, prices, coin) and are_covered(tree, costs, prices, coin)
    }
  }

  for at, area in tree.areas {
    price = prices[at]
    if price.reward.is_negative() or price.charge.is_negative() { return false }
    if area.prior_cap is none and price.charge.is_positive() { return false }
    if not is_worth_at_most(tree, at, costs[at], prices) { return false }
  }

  true
}

// Returns true if no new hour under this area earns more than its cost.
fn is_worth_at_most(tree: Tree, under: Size, cost: Size, prices: [Price]) -> Bool {
  proved require under < tree.areas.size
  claim every coin: Grain {
    if result and are_valid(tree, prices, coin) { earns_at_most(tree, under, cost, prices, coin) }
  }

  entry = work_log.new_entry(tree.areas[under].name)
  not best_rate(tree, entry, prices).exceeds(fraction.whole(cost))
}

fn clamp(tree: Tree, proposed: [Price]) -> List<Price> {
  claim result.size == tree.areas.size
  claim every coin: Grain {
    every at, price in result {
      if coin.measures(price.reward) and coin.measures(price.charge) {
        is_valid(price, tree.areas[at], coin) and coin.count(price.reward) <= coin.per_unit
      }
    }
  }

  List.filled_by(tree.areas.size, at => clamp_one(proposed[at], tree.areas[at]))
}

fn clamp_one(price: Price, area: requirements.Area) -> Price {
  claim every coin: Grain {
    if coin.measures(result.reward) and coin.measures(result.charge) {
      is_valid(result, area, coin) and coin.count(result.reward) <= coin.per_unit
    }
  }

  Price {
    reward: price.reward.max(zero()).min(one()),
    charge: if area.prior_cap is none { zero() } else { price.charge.max(zero()) },
  }
}

fn price_of_tree(tree: Tree, prices: [Price]) -> Fraction {
  claim every grain: Grain {
    every coin: Grain {
      if rules.measures_tree(grain, tree) and are_valid(tree, prices, coin) {
        grain.times(coin).gives(result, owed(tree, prices, grain, coin))
      }
    }
  }

  var sum = zero()
  for at, area in tree.areas {
    invariant every grain: Grain {
      every coin: Grain {
        if rules.measures_tree(grain, tree) and are_valid(tree, prices, coin) {
          grain.times(coin)
            .gives(sum, range_list(0, at).sum(i => owed_at(tree, prices, i, grain, coin)))
        }
      }
    }

    sum = sum.add(area.required.mul(prices[at].reward))
    if area.prior_cap is some(cap) { sum = sum.sub(cap.mul(prices[at].charge)) }
  }

  sum
}

fn most_earned(tree: Tree, log: [Entry], prices: [Price]) -> Fraction {
  claim every grain: Grain {
    every coin: Grain {
      every outcomes: List<Outcome> {
        if rules.is_allocation(tree, log, outcomes, grain) and are_valid(tree, prices, coin) {
          grain.times(coin).measures(result)
            and earned(tree, outcomes, prices, grain, coin) <= grain.times(coin).count(result)
        }
      }
    }
  }

  var sum = zero()
  for at, entry in log {
    invariant every grain: Grain {
      every coin: Grain {
        every outcomes: List<Outcome> {
          if rules.is_allocation(tree, log, outcomes, grain) and are_valid(tree, prices, coin) {
            grain.times(coin).measures(sum)
              and earned(tree, outcomes[..at], prices, grain, coin) <= grain.times(coin).count(sum)
          }
        }
      }
    }

    sum = sum.add(most_earned_by(tree, entry, prices))
  }

  sum
}

fn most_earned_by(tree: Tree, entry: Entry, prices: [Price]) -> Fraction {
  claim every grain: Grain {
    every coin: Grain {
      every outcome: Outcome {
        if outcome.entry == entry
            and requirements.measures_hours(grain)
            and rules.is_lawful_outcome(tree, outcome, grain)
            and are_valid(tree, prices, coin) {
          grain.times(coin).measures(result)
            and earned_by(tree, outcome.shares, prices, grain, coin)
              <= grain.times(coin).count(result)
        }
      }
    }
  } by {
    if entry.signed {
      hours_earn_at_most(
        tree,
        outcome,
        prices,
        coin.count(best_rate(tree, entry, prices)),
        grain,
        coin,
      )
    }
  }

  if entry.signed { entry.length().mul(best_rate(tree, entry, prices)) } else { zero() }
}

// Returns the most that one hour of this entry can earn.
fn best_rate(tree: Tree, entry: Entry, prices: [Price]) -> Fraction {
  claim every coin: Grain {
    if are_valid(tree, prices, coin) { coin.measures(result) and coin.count(result) >= 0 }
  }

  claim every coin: Grain {
    every share: Share {
      if are_valid(tree, prices, coin)
          and rules.is_within_reach(tree, entry, share)
          and rules.keeps_exclusives_apart(tree, share) {
        rate(tree, share, prices, coin) <= coin.count(result)
      }
    }
  } by {
    one_choice_opens_all(tree, entry, share)
  }

  named = tree.find_all(entry.areas)
  reached = tree.with_ancestors(named)
  var best = best_rate_for(none, tree, entry, named, reached, prices)
  for done, at in reached {
    invariant every coin: Grain {
      if are_valid(tree, prices, coin) { coin.measures(best) and coin.count(best) >= 0 }
    }

    invariant every coin: Grain {
      every share: Share {
        if are_valid(tree, prices, coin)
            and rules.is_within_reach(tree, entry, share)
            and (opens_all(tree, share, none) or any it in reached[..done] {
              tree.areas[it].is_exclusive and opens_all(tree, share, it)
            }) {
          rate(tree, share, prices, coin) <= coin.count(best)
        }
      }
    }

    if tree.areas[at].is_exclusive {
      best = best.max(best_rate_for(at, tree, entry, named, reached, prices))
    }
  }

  best
}

// The same, for an hour that goes to the exclusive area `chosen`, or to none.
fn best_rate_for(
  chosen: Size?,
  tree: Tree,
  entry: Entry,
  named: [Size],
  reached: [Size],
  prices: [Price],
) -> Fraction {
  proved require is_reach(tree, entry, named, reached)
  claim every coin: Grain {
    if are_valid(tree, prices, coin) { coin.measures(result) and coin.count(result) >= 0 }
  }

  claim every coin: Grain {
    every share: Share {
      if are_valid(tree, prices, coin)
          and rules.is_within_reach(tree, entry, share)
          and opens_all(tree, share, chosen) {
        rate(tree, share, prices, coin) <= coin.count(result)
      }
    }
  }

  stops = reached.map(at => Stop {
    at,
    end: tree.areas[at].end,
    is_named: named.has(at),
    gain: gain(prices[at], tree.is_open(at, chosen), entry.prior),
  })

  prove every coin: Grain {
    if are_valid(tree, prices, coin) { route.measures(coin, stops) }
  }

  prove every coin: Grain {
    every share: Share {
      if are_valid(tree, prices, coin)
          and rules.is_within_reach(tree, entry, share)
          and opens_all(tree, share, chosen) {
        route_of(tree, entry, share).is_possible(stops)
          and rate(tree, share, prices, coin) <= route_of(tree, entry, share).gain(stops, coin)
      }
    }
  } by {
    route_is_possible(tree, entry, share, named, reached, stops)
    route_gains_rate(tree, entry, share, named, reached, stops, prices, coin)
  }

  route.best_gain(stops)
}

fn gain(price: Price, is_open: Bool, is_prior: Bool) -> Fraction {
  reward = if is_open { price.reward } else { zero() }
  if is_prior { reward.sub(price.charge) } else { reward }
}
