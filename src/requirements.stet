// The office's tree of requirements, and its rule for which of them can share an hour.
part proofs/requirements

import json { Json }
import ./fraction { Fraction, Grain }

// Hours as the office writes them, which is to at most six decimal places.
pub type Hours = Decimal(6) where it >= 0, "can't be negative"

pub fn exact(hours: Hours) -> Fraction {
  claim is_exactly(result, hours)
  claim every grain: Grain {
    if measures_hours(grain) { grain.gives(result, in_grains(hours, grain)) }
  } by {
    hours_in_grains(result, hours, grain)
  }

  Fraction(hours.units, 1_000_000)
}

pub spec fn is_exactly(amount: Fraction, hours: Hours) -> Bool {
  amount.numerator() * 1_000_000 == hours.units * amount.denominator()
}

// Returns true if the grain measures any Hours, and any number of minutes.
pub spec fn measures_hours(grain: Grain) -> Bool {
  grain.per_unit % 1_000_000 == 0 and grain.per_unit % 60 == 0
}

pub spec fn in_grains(hours: Hours, grain: Grain) -> Int {
  hours.units * (grain.per_unit / 1_000_000)
}

// A skill area or a subarea. Entries refer to it by its name, so no two may have the same one.
pub data Requirement {
  name: Text,
  hours: Hours,
  exclusive: Bool = false,
  prior_cap: Hours? = none,  // This covers the area and everything beneath it, combined.
  subareas: List<Requirement> = [],
}

Requirement is Json

// Every requirement at any depth, in the order that the office wrote them.
pub spec fn listed(requirements: [Requirement]) -> [Requirement] {
  last = requirements.last() else return []
  listed(requirements[..requirements.size - 1]) + [last] + listed(last.subareas)
}

pub type TreeError = blank_name | repeated_name(Text)

pub TreeError is Shown {
  fn text(self) -> Text {
    match self {
      :blank_name => "a requirement has no name"
      :repeated_name(name) => "two requirements are named \"{name}\""
    }
  }
}

// A requirement in its place in a Tree. Other areas are given by their positions there.
pub data Area {
  name: Text,
  required: Fraction,
  prior_cap: Fraction?,
  is_exclusive: Bool,
  parent: Size?,
  depth: Size,
  end: Size,     // Its subareas, at any depth, follow it and stop before this position.
  owner: Size?,  // The nearest exclusive area that it's a part of, which may be itself.
}

// The requirements in the order that they were written, with each one before its subareas.
pub type Tree { internal readonly areas: List<Area>, positions: Map<Text, Size> }
  claim is_indexed(@areas, @positions)
  claim is_nested(@areas, 0, none)
  claim every at in 0..@areas.size { inherits(@areas, at) }

// A Tree that's still being built, so an area's `end` may not be final.
type Draft { areas: List<Area> = [], positions: Map<Text, Size> = Map() }

pub fn Tree.new(requirements: [Requirement]) -> Tree fails TreeError {
  // The tree has what the office wrote, and nothing else.
  claim if succeeds { is_as_written(result.areas, 0, listed(requirements)) }

  // Only a blank or repeated name is refused.
  claim succeeds == has_good_names(listed(requirements))

  var draft = Draft {}
  draft.add(requirements, none, 0)
  Draft { areas, positions } = take draft
  Tree { areas, positions }
}

pub spec fn has_good_names(written: [Requirement]) -> Bool {
  every at in 0..written.size {
    not written[at].name.is_blank()
      and every earlier in 0..at { written[earlier].name != written[at].name }
  }
}

// Returns true if the areas from `start` on are just these requirements.
pub spec fn is_as_written(areas: [Area], start: Int, written: [Requirement]) -> Bool {
  start >= 0
    and areas.size == start + written.size
    and every at in start..areas.size { areas[at].is_as_written(at, written[at - start]) }
}

pub spec fn Area.is_as_written(self, at: Int, written: Requirement) -> Bool {
  @name == written.name
    and @is_exclusive == written.exclusive
    and is_exactly(@required, written.hours)
    and @end == at + 1 + listed(written.subareas).size
    and match written.prior_cap {
      some(hours) => @prior_cap is some(cap) and is_exactly(cap, hours)
      none => @prior_cap is none
    }
}

fn Draft.add(edit self, requirements: [Requirement], parent: Size?, depth: Size) fails TreeError {
  spec start = (old @areas).size
  proved require is_indexed(@areas, @positions)
  proved require if parent is some(above) { above < @areas.size }
  claim if succeeds { @extends(old @areas, requirements, parent) }
  claim if are_new(listed(requirements), old @areas) { succeeds }

  inherited_owner = if parent is some(above) { @areas[above].owner } else { none }
  for done, requirement in requirements {
    invariant @extends(old @areas, requirements[..done], parent)

    proof listed_splits(requirements, done)
    spec earlier = listed(requirements[..done])
    prove identical(listed(requirements)[earlier.size], requirement)
    prove every i in 0..earlier.size { identical(listed(requirements)[i], earlier[i]) }
    prove every i in 0..listed(requirement.subareas).size {
      identical(listed(requirements)[earlier.size + 1 + i], listed(requirement.subareas)[i])
    }

    if requirement.name.is_blank() { fail TreeError.blank_name }
    if @positions.has(requirement.name) { fail TreeError.repeated_name(requirement.name) }

    at = @areas.size
    spec before = @areas
    @positions[requirement.name] = at
    @areas.push(Area {
      name: requirement.name,
      required: exact(requirement.hours),
      prior_cap: requirement.prior_cap.map(cap => exact(cap)),
      is_exclusive: requirement.exclusive,
      parent,
      depth,
      end: at + 1,
      owner: if requirement.exclusive { at } else { inherited_owner },
    })

    prove if are_new(listed(requirements), old @areas) {
      are_new(listed(requirement.subareas), @areas)
    }

    @add(requirement.subareas, at, depth + 1)
    @areas[at].end = @areas.size
    prove every i in 0..at { identical(@areas[i], before[i]) }
    prove is_indexed(@areas, @positions)
    prove is_nested(@areas, start, parent)
    prove every i in start..@areas.size { inherits(@areas, i) }
    prove listed(requirements[..done + 1])
      == listed(requirements[..done]) + [requirement] + listed(requirement.subareas)
    prove is_as_written(@areas, start, listed(requirements[..done + 1]))
  }
}

internal fn Tree.find(self, name: Str) -> Size? { try @positions.get(name) }

// Returns the areas that have these names, once each and in the tree's order.
internal fn Tree.find_all(self, names: [Text]) -> List<Size> {
  claim @is_selection(result)
  claim every at, area in @areas { result.has(at) == names.has(area.name) }

  var found = names.filter_map(name => @find(name))
  found.sort()
  found.dedup()
  found
}

// Returns true if these are positions in the tree, once each and in order.
internal spec fn Tree.is_selection(self, areas: [Size]) -> Bool {
  every i in 0..areas.size {
    areas[i] < @areas.size and every j in 0..i { areas[j] < areas[i] }
  }
}

// This is `contains` for claims, which may ask it of any numbers.
internal spec fn Tree.covers(self, outer: Int, inner: Int) -> Bool {
  0 <= outer <= inner < @areas.size and inner < @areas[outer].end
}

pub fn Tree.is_exclusive(self, name: Str) -> Bool {
  @find(name) is some(at) and @areas[at].is_exclusive
}

// Returns true if `inner` is `outer` or lies anywhere beneath it.
internal fn Tree.contains(self, outer: Size, inner: Size) -> Bool {
  outer <= inner < @areas[outer].end
}

// Returns these areas and all those above them, once each and in the tree's order.
internal fn Tree.with_ancestors(self, areas: [Size]) -> List<Size> {
  claim @is_selection(result)
  claim every at in 0..@areas.size {
    result.has(at) == any area in areas { @covers(at, area) }
  }

  var found = List<Size>()
  for done, area in areas {
    invariant every at in found { at < @areas.size }
    invariant every at in 0..@areas.size {
      found.has(at) == any inner in areas[..done] { @covers(at, inner) }
    }

    spec before = found
    var next: Size? = area
    while next is some(at) {
      invariant if next is some(it) { it == area or @covers(it, area) }
      invariant every it in 0..@areas.size {
        found.has(it)
          == (before.has(it) or (@covers(it, area) and (next is not some(left) or it > left)))
      }

      found.push(at)
      next = @areas[at].parent
    }
  }

  found.sort()
  found.dedup()
  found
}

// Returns true if an hour that goes to the exclusive area `chosen` may count toward `at`. That
// rules out every other exclusive area and its parts, except for ordinary areas above the chosen
// one.
internal fn Tree.is_open(self, at: Size, chosen: Size?) -> Bool {
  area = @areas[at]
  if area.owner is none or area.owner == chosen { return true }
  not area.is_exclusive and chosen is some(inner) and @contains(at, inner)
}
