// Uses the library without the command's files.
import /src/auditor { Entry, Requirement, Tree }

fn main() {
  tree = Tree([
    Requirement { name: "Wiring", hours: 10, exclusive: true },
    Requirement { name: "Motors", hours: 10, exclusive: true, prior_cap: 2.5 },
  ])

  log = [
    Entry { id: "college", hours: 12, areas: ["Wiring", "Motors"], signed: true, prior: true },
    Entry { id: "day-1", hours: 6, areas: ["Wiring", "Motors"], signed: true, prior: false },
  ]

  audit = auditor.audit(tree, log)
  for standing in audit.standings {
    Console.print("{standing.name}: {standing.shortfall()} short")
  }

  Console.print("{audit.filled()} of {audit.required()} hours filled")
  Console.print("{auditor.plan(tree, log).total} hours still to work")
}
