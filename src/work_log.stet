// A trainee's work log, and its checks against the requirements.
import ./fraction { Fraction, Grain }
import ./requirements { Hours, Tree, exact, measures_hours }
import ./rules

pub type Minutes = Int where 0 <= it <= 59

pub data Entry {
  id: Text,
  hours: Hours,
  areas: List<Text>,  // The names of the areas that it could count toward.
  signed: Bool,
  prior: Bool,
  minutes: Minutes = 0,  // These add to `hours`, which can't hold a time such as 0:20 exactly.
}

// Returns the entry's hours and minutes together, in hours.
pub fn Entry.length(self) -> Fraction {
  claim every grain: Grain {
    if measures_hours(grain) { grain.gives(result, rules.hours_logged(self, grain)) }
  }

  if @minutes == 0 { exact(@hours) } else { exact(@hours).add(in_hours(@minutes)) }
}

fn in_hours(minutes: Minutes) -> Fraction {
  claim every grain: Grain {
    if measures_hours(grain) { grain.gives(result, minutes * (grain.per_unit / 60)) }
  } by {
    fraction.count_from_ratio(grain, result, minutes * (grain.per_unit / 60))
  }

  Fraction(minutes, 60)
}

// Returns the kind of entry that a plan asks for. Its hours are left to the plan, which may need
// more places than an entry has.
pub fn new_entry(area: Text) -> Entry {
  Entry { id: "new", hours: 0, areas: [area], signed: true, prior: false }
}

pub type LogError = blank_id | repeated_id(Text) | unknown_area(id: Text, area: Text)

pub LogError is Shown {
  fn text(self) -> Text {
    match self {
      :blank_id => "an entry has no id"
      :repeated_id(id) => "two entries have the id \"{id}\""
      :unknown_area(id, area) => "entry \"{id}\" names \"{area}\", which isn't a requirement"
    }
  }
}

// Returns true if the log has none of the mistakes that refuse an audit.
pub spec fn is_acceptable(tree: Tree, log: [Entry]) -> Bool {
  has_good_ids(log) and every entry in log { names_known_areas(tree, entry) }
}

spec fn has_good_ids(log: [Entry]) -> Bool {
  log.all_distinct(entry => entry.id) and every entry in log { not entry.id.is_blank() }
}

spec fn names_known_areas(tree: Tree, entry: Entry) -> Bool {
  every name in entry.areas {
    any area in tree.areas { area.name == name }
  }
}

// Returns the entries in the order of their ids, so that nothing later depends on the log's order.
pub fn check_and_sort(tree: Tree, log: [Entry]) -> List<Entry> {
  claim if succeeds { is_permutation(result, log) }
  claim if succeeds { result == sort_by_id(log) }
  claim succeeds == is_acceptable(tree, log)

  entries = sort_by_id(log)
  for entry in entries { check_areas(tree, entry) }
  entries
}

pub fn sort_by_id(log: [Entry]) -> List<Entry> {
  claim succeeds == has_good_ids(log)
  claim if succeeds { is_permutation(result, log) }
  claim if succeeds { ids_rise(result) }

  entries = log.sorted_by(entry => entry.id[..])
  for at, entry in entries {
    invariant every i in 0..at { not entries[i].id.is_blank() }
    invariant every i in 0..at {
      every j in 0..i { entries[j].id < entries[i].id }
    }

    if entry.id.is_blank() { fail LogError.blank_id }

    // An entry that was copied by mistake would count twice.
    if at > 0 and entries[at - 1].id == entry.id { fail LogError.repeated_id(entry.id) }
  }

  entries
}

pub proof fn sorting_forgets_order(log: [Entry], reordered: [Entry]) {
  require is_permutation(log, reordered)
  claim (sort_by_id(log) succeeds) == (sort_by_id(reordered) succeeds)
  claim if sort_by_id(log) succeeds { identical(sort_by_id(log), sort_by_id(reordered)) }

  if sort_by_id(log) succeeds {
    permutation_sorted(sort_by_id(reordered), sort_by_id(log), (a, b) => a.id < b.id)
  }
}

pub proof fn sorting_forgets_unsigned(log: [Entry], other: [Entry]) {
  require sort_by_id(log) succeeds, sort_by_id(other) succeeds
  require is_permutation(log.filter(it => it.signed), other.filter(it => it.signed))
  claim identical(
    sort_by_id(log).filter(it => it.signed),
    sort_by_id(other).filter(it => it.signed),
  )

  signed_stay_sorted(sort_by_id(log))
  signed_stay_sorted(sort_by_id(other))
  permutation_sorted(
    sort_by_id(log).filter(it => it.signed),
    sort_by_id(other).filter(it => it.signed),
    (a, b) => a.id < b.id,
  )
}

spec fn ids_rise(entries: [Entry]) -> Bool {
  every j in 0..entries.size {
    every i in 0..j { entries[i].id < entries[j].id }
  }
}

proof fn signed_stay_sorted(entries: [Entry]) {
  require ids_rise(entries)
  claim ids_rise(entries.filter(it => it.signed))

  if not entries.is_empty() { signed_stay_sorted(entries[..entries.size - 1]) }
}

fn check_areas(tree: Tree, entry: Entry) {
  claim succeeds == names_known_areas(tree, entry)

  for name in entry.areas {
    if tree.find(name) is none { fail LogError.unknown_area(entry.id, name) }
  }
}
