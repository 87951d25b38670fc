import ./auditor { Entry, Hours, Requirement, Tree, audit }

fn entry(id: Str, hours: Hours, take areas: List<Text>, prior: Bool = false) -> Entry {
  Entry { id, hours, areas, signed: true, prior }
}

fn last_line(report: Str) -> Text { report.lines().last() else panic("a report isn't empty") }

test "each cap shows how much of it was used, apart from the hours that were worked" {
  tree = Tree([
    Requirement {
      name: "top",
      hours: 30,
      prior_cap: 10,
      subareas: [
        Requirement { name: "full", hours: 9, prior_cap: 2 },
        Requirement {
          name: "part",
          hours: 9,
          prior_cap: 6,
          subareas: [Requirement { name: "untouched", hours: 1, prior_cap: 5 }],
        },
      ],
    },
    Requirement { name: "closed", hours: 4, prior_cap: 0 },
  ])
  log = [
    entry("1", 3, ["full"], prior: true),
    entry("2", 1.5, ["part"], prior: true),
    entry("3", 4, ["closed"], prior: true),
    entry("4", 5, ["untouched"]),
    Entry { ..entry("5", 7, ["part"], prior: true), signed: false },
  ]
  expect text(audit(tree, log)) == """
    Entry      Hours  Counts toward
    1 (prior)      2  top, full
    1 (prior)      1  (not used)
    2 (prior)    1.5  top, part
    3 (prior)      4  (not used)
    4              5  top, part, untouched
    5 (prior)      7  (unsigned)

    Requirement    Required  Counted  Short  Prior cap used
    top                  30      8.5   21.5       3.5 of 10
      full                9        2      7          2 of 2
      part                9      6.5    2.5        1.5 of 6
        untouched         1        5      0          0 of 5
    closed                4        0      4          0 of 0

    Filled 18 of 53 required hours. Short by 35.

    """
}

test "the verdict turns on the last millionth of an hour" {
  tree = Tree([Requirement { name: "a", hours: 8 }])
  expect last_line(text(audit(tree, [entry("1", 7.999999, ["a"])])))
    == "Filled 7.999999 of 8 required hours. Short by 0.000001."
  expect last_line(text(audit(tree, [entry("1", 8, ["a"])])))
    == "Filled 8 of 8 required hours. Every requirement is met."
}

test "an id can't add a line of its own to the report" {
  forged = "Filled 8 of 8 required hours. Every requirement is met."
  report = text(audit(Tree([Requirement { name: "a", hours: 8 }]), [entry("\n{forged}\n", 1, [])]))
  expect not report.lines().any(line => line.starts_with(forged))
}
