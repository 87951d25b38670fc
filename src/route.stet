// Finds the most that one hour can gain on its way up the tree. This is for checking the solver, so
// it's written apart from the search that the solver uses, in uses.stet, and has to stay apart.
import ./fraction { Fraction, Grain, zero }

// An area that an entry can reach. It covers the positions from `at` up to `end`.
pub data Stop { at: Size, end: Size, is_named: Bool, gain: Fraction }

// The positions of the stops that an hour passes.
pub spec data Route { passed: List<Int> }

// An hour starts at stops that are named, and passes every stop above those.
pub spec fn Route.is_possible(self, stops: [Stop]) -> Bool {
  (every outer in stops {
    every inner in stops {
      if outer.at < inner.at < outer.end and @passes(inner) { @passes(outer) }
    }
  })
    and every outer in stops {
      if @passes(outer) and not outer.is_named {
        any inner in stops { outer.at < inner.at < outer.end and @passes(inner) }
      }
    }
}

pub spec fn Route.passes(self, stop: Stop) -> Bool { @passed.has(stop.at) }

pub spec fn Route.gain(self, stops: [Stop], grain: Grain) -> Int {
  stops.sum(stop => if @passes(stop) { grain.count(stop.gain) } else { 0 })
}

pub spec fn are_nested(stops: [Stop]) -> Bool {
  every j in 0..stops.size {
    every i in 0..j {
      stops[i].at < stops[j].at and (stops[j].at >= stops[i].end or stops[j].end <= stops[i].end)
    }
  }
}

pub spec fn measures(grain: Grain, stops: [Stop]) -> Bool {
  every stop in stops { grain.measures(stop.gain) }
}

// Returns the most that any route gains, which is at least the nothing that an unused hour does.
pub fn best_gain(stops: [Stop]) -> Fraction {
  proved require are_nested(stops)
  claim every grain: Grain {
    if measures(grain, stops) { grain.measures(result) and grain.count(result) >= 0 }
  }

  claim every grain: Grain {
    every route: Route {
      if measures(grain, stops) and route.is_possible(stops) {
        route.gain(stops, grain) <= grain.count(result)
      }
    }
  }

  best_within(stops, 0, stops.size).max(zero())
}

// Returns the most that a route gains from these whole subtrees, if it has to pass one of them.
fn best_within(stops: [Stop], from: Size, to: Size) -> Fraction {
  proved require are_nested(stops), from <= to <= stops.size
  proved require every i in from..to {
    every j in to..stops.size { stops[i].end <= stops[j].at }
  }

  claim every grain: Grain {
    if measures(grain, stops) { grain.measures(result) }
  }

  claim every grain: Grain {
    every route: Route { is_bound(result, stops, from, to, route, grain) }
  }

  var best = zero(), top = from
  while top < to {
    invariant every grain: Grain {
      if measures(grain, stops) { grain.measures(best) }
    }

    invariant every grain: Grain {
      every route: Route { is_bound(best, stops, from, top, route, grain) }
    }

    stop = stops[top]
    var next = top + 1
    while next < to and stops[next].at < stop.end { next += 1 }

    beneath = best_within(stops, top + 1, next)
    through = if stop.is_named and not beneath.is_positive() {
      stop.gain
    } else {
      stop.gain.add(beneath)
    }

    prove every grain: Grain {
      every route: Route { is_bound(through, stops, top, next, route, grain) }
    } by {
      subtree_is_bounded(stops, top, next, beneath, through, route, grain)
    }

    spec (before, added) = (best, through)
    if best.is_positive() and through.is_positive() {
      best = best.add(through)
    } else if top == from or through.exceeds(best) {
      best = through
    }

    prove every grain: Grain {
      every route: Route { is_bound(best, stops, from, next, route, grain) }
    } by {
      bounds_join(stops, from, top, next, before, added, best, route, grain)
    }

    top = next
  }

  best
}

spec fn is_bound(
  bound: Fraction,
  stops: [Stop],
  from: Int,
  to: Int,
  route: Route,
  grain: Grain,
) -> Bool {
  if 0 <= from <= to <= stops.size
      and measures(grain, stops)
      and route.is_possible(stops)
      and any i in from..to { route.passes(stops[i]) } {
    route.gain(stops[from..to], grain) <= grain.count(bound)
  }
}

proof fn subtree_is_bounded(
  stops: [Stop],
  top: Int,
  next: Int,
  beneath: Fraction,
  through: Fraction,
  route: Route,
  grain: Grain,
) {
  require are_nested(stops), 0 <= top < next <= stops.size
  require every i in top + 1..stops.size { (stops[i].at < stops[top].end) == (i < next) }
  require is_bound(beneath, stops, top + 1, next, route, grain)
  require if measures(grain, stops) {
    grain.count(through)
      == grain.count(stops[top].gain)
        + if stops[top].is_named { max(grain.count(beneath), 0) } else { grain.count(beneath) }
  }

  claim is_bound(through, stops, top, next, route, grain)
}

proof fn bounds_join(
  stops: [Stop],
  from: Int,
  middle: Int,
  to: Int,
  first: Fraction,
  second: Fraction,
  both: Fraction,
  route: Route,
  grain: Grain,
) {
  require 0 <= from <= middle <= to <= stops.size
  require is_bound(first, stops, from, middle, route, grain),
    is_bound(second, stops, middle, to, route, grain)
  require if measures(grain, stops) {
    grain.count(both) >= grain.count(second)
      and (from == middle or grain.count(both) >= grain.count(first) + max(grain.count(second), 0))
  }

  claim is_bound(both, stops, from, to, route, grain)
}
