// Requirements and entries for the library's tests. The model has its own, in model.tests.
import ./auditor { Entry, Hours, Minutes, Requirement, Tree }

// ## Written by hand

pub fn area(name: Str, hours: Hours, take subareas: List<Requirement> = []) -> Requirement {
  Requirement { name, hours, subareas }
}

pub fn exclusive(name: Str, hours: Hours, take subareas: List<Requirement> = []) -> Requirement {
  Requirement { name, hours, subareas, exclusive: true }
}

pub fn capped(cap: Hours, take requirement: Requirement) -> Requirement {
  Requirement { ..requirement, prior_cap: cap }
}

// Spaces separate the areas.
pub fn worked(id: Str, hours: Hours, areas: Str) -> Entry {
  Entry { id, hours, areas: areas.words().map(name => "{name}"), signed: true, prior: false }
}

pub fn prior(id: Str, hours: Hours, areas: Str) -> Entry {
  Entry { ..worked(id, hours, areas), prior: true }
}

// ## One small case, for the checks

// The positions are electrical 0, wiring 1, plumbing 2 and safety 3.
pub fn tree() -> Tree {
  Tree([
    capped(5, exclusive("electrical", 0, [capped(3, area("wiring", 8))])),
    exclusive("plumbing", 8),
    area("safety", 0),
  ])
}

pub fn entry(signed: Bool = true, prior: Bool = false) -> Entry {
  Entry { ..worked("1", 10, "wiring plumbing"), signed, prior }
}

// ## Generated, with hours of any size

pub data DrawnArea { hours: Hours, exclusive: Bool, prior_cap: Hours? }
pub data DrawnEntry { hours: Hours, minutes: Minutes, names: [Bool; 4], signed: Bool, prior: Bool }

// The first area has the next two as its subareas, and the last is beside it.
pub fn drawn_tree(areas: [DrawnArea; 4]) -> Tree {
  written = List.filled_by(4, at => Requirement {
    name: "{at}",
    hours: areas[at].hours,
    exclusive: areas[at].exclusive,
    prior_cap: areas[at].prior_cap,
  })

  Tree([Requirement { ..written[0], subareas: [written[1], written[2]] }, written[3]])
}

pub fn drawn_log(drawn: [DrawnEntry]) -> List<Entry> {
  List.filled_by(drawn.size, id => Entry {
    id: "{id}",
    hours: drawn[id].hours,
    minutes: drawn[id].minutes,
    areas: [0, 1, 2, 3].filter(at => drawn[id].names[at]).map(at => "{at}"),
    signed: drawn[id].signed,
    prior: drawn[id].prior,
  })
}
