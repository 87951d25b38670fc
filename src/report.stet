// Lays out an audit or a plan for people to read.
import unicode
import ./auditor { Audit, Entry, Outcome, Plan, Standing }

pub fn text(audit: Audit) -> Text {
  allocation = format_table(
    ["Entry", "Hours", "Counts toward"],
    [:left, :right],
    audit.outcomes.flat_map(outcome_rows),
  )
  standings = format_table(
    ["Requirement", "Required", "Counted", "Short", "Prior cap used"],
    [:left, :right, :right, :right, :right],
    audit.standings.map(standing_row),
  )
  "{allocation}\n{standings}\n{summary(audit)}\n"
}

pub fn plan_text(plan: Plan) -> Text {
  targets = format_table(
    ["Requirement", "To work", "At least"],
    [:left, :right, :right],
    plan.targets.map(it => [indented(it.name, it.depth), "{it.to_work}", "{it.at_least}"]),
  )
  signatures = if plan.total_if_signed is some(total) {
    "If every entry were signed: {total}.\n"
  } else {
    ""
  }

  "{targets}\nHours still to work: {plan.total}.\n{signatures}"
}

fn indented(name: Str, depth: Size) -> Text { "  ".repeat(depth) + name }

fn format_table(
  take headings: List<Text>,
  alignments: [unicode.Align],
  take rows: List<List<Text>>,
) -> Text {
  rows.insert(0, headings)
  unicode.format_table(rows, alignments)
}

// Every hour of the entry is on one of these rows.
fn outcome_rows(outcome: Outcome) -> List<List<Text>> {
  entry = outcome.entry
  label = if entry.prior { "{entry.id} (prior)" } else { entry.id }
  var rows = List<List<Text>>()
  for share in outcome.shares { rows.push([label, "{share.hours}", share.toward.join(", ")]) }

  unused = outcome.unused()
  if unused.is_positive() or rows.is_empty() { rows.push([label, "{unused}", why_unused(entry)]) }

  rows
}

fn why_unused(entry: Entry) -> Str {
  if not entry.signed { return "(unsigned)" }
  if entry.areas.is_empty() { "(no area)" } else { "(not used)" }
}

fn standing_row(standing: Standing) -> List<Text> {
  var row: List<Text> = [
    indented(standing.name, standing.depth),
    "{standing.required}",
    "{standing.counted}",
    "{standing.shortfall()}",
  ]
  if standing.prior_cap is some(cap) { row.push("{standing.cap_used} of {cap}") }
  row
}

fn summary(audit: Audit) -> Text {
  verdict = if audit.qualifies() {
    "Every requirement is met."
  } else {
    "Short by {audit.shortfall()}."
  }

  "Filled {audit.filled()} of {audit.required()} required hours. {verdict}"
}
