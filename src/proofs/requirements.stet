// What a Tree keeps to, and how far a Draft has got.
part of requirements

spec fn is_indexed(areas: [Area], positions: Map<Text, Size>) -> Bool {
  (every at in 0..areas.size { positions.get(areas[at].name) == at })
    and every name, at in positions { at < areas.size and areas[at].name == name }
}

// Returns true if the areas from `start` on are whole subtrees, whose tops have this parent.
spec fn is_nested(areas: [Area], start: Size, top: Size?) -> Bool {
  (every at in start..areas.size { at < areas[at].end <= areas.size })
    and (every outer in start..areas.size {
      every inner in outer + 1..areas.size {
        if inner < areas[outer].end {
          areas[inner].end <= areas[outer].end
            and areas[inner].parent is some(parent)
            and parent >= outer
        }
      }
    })
    and every at in start..areas.size {
      areas[at].parent == top
        or (areas[at].parent is some(parent) and start <= parent < at < areas[parent].end)
    }
}

spec fn inherits(areas: [Area], at: Int) -> Bool {
  if not (0 <= at < areas.size) { return false }
  area = areas[at]
  match area.parent {
    some(parent) => parent < at
      and if area.is_exclusive { area.owner == at } else { area.owner == areas[parent].owner }
    none => if area.is_exclusive { area.owner == at } else { area.owner is none }
  }
}

spec fn Draft.extends(self, before: [Area], added: [Requirement], parent: Size?) -> Bool {
  is_as_written(@areas, before.size, listed(added))
    and (every at in 0..before.size { identical(@areas[at], before[at]) })
    and (every at in before.size..@areas.size { not @areas[at].name.is_blank() })
    and is_indexed(@areas, @positions)
    and is_nested(@areas, before.size, parent)
    and every at in before.size..@areas.size { inherits(@areas, at) }
}

spec fn are_new(written: [Requirement], areas: [Area]) -> Bool {
  has_good_names(written) and every requirement in written {
    every area in areas { area.name != requirement.name }
  }
}

proof fn listed_splits(requirements: [Requirement], at: Int) {
  require 0 <= at < requirements.size
  claim identical(
    listed(requirements),
    listed(requirements[..at])
      + [requirements[at]]
      + listed(requirements[at].subareas)
      + listed(requirements[at + 1..]),
  )
}

pub proof fn hours_in_grains(amount: Fraction, hours: Hours, grain: Grain) {
  claim if is_exactly(amount, hours) and measures_hours(grain) {
    grain.gives(amount, in_grains(hours, grain))
  }

  fraction.count_from_ratio(grain, amount, in_grains(hours, grain))
}

// An area's owner is the innermost exclusive area that covers it.
internal proof fn Tree.owner_is_nearest(self, at: Int) {
  require 0 <= at < @areas.size
  decreases at
  claim if @areas[at].owner is some(owner) { @covers(owner, at) and @areas[owner].is_exclusive }
  claim every outer in 0..@areas.size {
    if @covers(outer, at) and @areas[outer].is_exclusive {
      @areas[at].owner is some(owner) and owner >= outer
    }
  }

  if @areas[at].parent is some(parent) { @owner_is_nearest(parent) }
}

// Everything beneath a requirement is listed straight after it.
pub proof fn subareas_follow(requirements: [Requirement], at: Int) {
  require 0 <= at < listed(requirements).size
  claim at + listed(listed(requirements)[at].subareas).size < listed(requirements).size
  claim every i, inner in listed(listed(requirements)[at].subareas) {
    identical(listed(requirements)[at + 1 + i], inner)
  }

  if requirements.last() is some(last) {
    earlier = requirements[..requirements.size - 1]
    if at < listed(earlier).size { subareas_follow(earlier, at) }
    if at > listed(earlier).size {
      subareas_follow(last.subareas, at - listed(earlier).size - 1)
    }
  }
}
