// The office's tree of requirements, and its rule for which of them can share an hour.
import json { Json }
import ./fraction { Fraction }

// Hours as the office writes them, which is to at most six decimal places.
pub type Hours = Decimal(6) where it >= 0, "can't be negative"

pub fn exact(hours: Hours) -> Fraction { Fraction(hours.units, 1_000_000) }

// A skill area or a subarea. Entries refer to it by its name, so no two may have the same one.
pub data Requirement {
  name: Text,
  hours: Hours,
  exclusive: Bool = false,
  prior_cap: Hours? = none,  // This covers the area and everything beneath it, combined.
  subareas: List<Requirement> = [],
}

Requirement is Json

pub type TreeError = blank_name | repeated_name(Text)

pub TreeError is Shown {
  fn text(self) -> Text {
    match self {
      :blank_name => "a requirement has no name"
      :repeated_name(name) => "two requirements are named \"{name}\""
    }
  }
}

// A requirement in its place in a Tree. Other areas are given by their positions there.
pub data Area {
  name: Text,
  required: Fraction,
  prior_cap: Fraction?,
  is_exclusive: Bool,
  parent: Size?,
  depth: Size,
  end: Size,     // Its subareas, at any depth, follow it and stop before this position.
  owner: Size?,  // The nearest exclusive area that it's a part of, which may be itself.
}

// The requirements in the order that they were written, with each one before its subareas.
pub type Tree { internal readonly areas: List<Area> = [], positions: Map<Text, Size> = Map() }

pub fn Tree.new(requirements: [Requirement]) -> Tree fails TreeError {
  var tree = Tree {}
  for requirement in requirements { tree.add(requirement, none, 0) }
  tree
}

fn Tree.add(edit self, requirement: Requirement, parent: Size?, depth: Size) {
  if requirement.name.is_blank() { fail TreeError.blank_name }
  if @positions.has(requirement.name) { fail TreeError.repeated_name(requirement.name) }

  at = @areas.size
  inherited_owner = if parent is some(above) { @areas[above].owner } else { none }
  @positions[requirement.name] = at
  @areas.push(Area {
    name: requirement.name,
    required: exact(requirement.hours),
    prior_cap: requirement.prior_cap.map(cap => exact(cap)),
    is_exclusive: requirement.exclusive,
    parent,
    depth,
    end: at + 1,
    owner: if requirement.exclusive { at } else { inherited_owner },
  })

  for subarea in requirement.subareas { @add(subarea, at, depth + 1) }
  @areas[at].end = @areas.size
}

internal fn Tree.find(self, name: Str) -> Size? { try @positions.get(name) }

pub fn Tree.is_exclusive(self, name: Str) -> Bool {
  @find(name) is some(at) and @areas[at].is_exclusive
}

// Returns true if `inner` is `outer` or lies anywhere beneath it.
internal fn Tree.contains(self, outer: Size, inner: Size) -> Bool {
  outer <= inner < @areas[outer].end
}

// Returns these areas and all those above them, once each and in the tree's order.
internal fn Tree.with_ancestors(self, areas: [Size]) -> List<Size> {
  var found = List<Size>()
  for area in areas {
    var next: Size? = area
    while next is some(at) {
      found.push(at)
      next = @areas[at].parent
    }
  }

  found.sort()
  found.dedup()
  found
}

// Returns true if an hour that goes to the exclusive area `chosen` may count toward `at`. That
// rules out every other exclusive area and its parts, except for ordinary areas above the chosen
// one.
internal fn Tree.is_open(self, at: Size, chosen: Size?) -> Bool {
  area = @areas[at]
  if area.owner is none or area.owner == chosen { return true }
  not area.is_exclusive and chosen is some(inner) and @contains(at, inner)
}
