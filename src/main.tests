// These tests run the real main on a simulated machine.
import server/scenarios { CommandResult, run_command, start_command, write_file }
import ./command {
  example_log, example_requirements, expect_output, expect_refusal, header, refusal, with_tool,
}

const example_report: Str = embed "../example/report.txt"
const example_plan: Str = embed "../example/plan.txt"

test "the example" with scenarios {
  with_tool(() => {
    expect run_command("rules log") == CommandResult { stdout: example_report }
  })
}

test "a trainee who qualifies, with an empty entry and hours to spare" with scenarios {
  with_tool(() => {
    write_file("rules", `[{"name": "a", "hours": 8}]`)
    write_file("log", header + "2,10,a,yes,no\n1,0,a,yes,no\n")
    expect run_command("rules log").stdout == """
      Entry  Hours  Counts toward
      1          0  (not used)
      2          8  a
      2          2  (not used)

      Requirement  Required  Counted  Short  Prior cap used
      a                   8        8      0

      Filled 8 of 8 required hours. Every requirement is met.

      """
  })
}

test "a mistake is reported with its file, and nothing is printed" with scenarios {
  with_tool(() => {
    write_file("bad", `[{"name": "a"}]`)
    expect run_command("bad log") == refusal(1, `bad: "[0].hours": is needed`)

    write_file("bad", header + "1,-8,Wiring,yes,no\n")
    expect run_command("rules bad") == refusal(1, "bad: hours: can't be negative, on line 2")

    write_file("bad", header + "1,8,Welding,yes,no\n")
    expect run_command("rules bad")
      == refusal(1, `bad: entry "1" names "Welding", which isn't a requirement`)

    expect run_command("rules x") == refusal(2, `"x": no such file or folder`)
    expect run_command("rules").exit_code == 2
  })
}

test "a name that a log would take for other requirements is refused" with scenarios {
  (name, taken_for) =
    each(("Safety ", `"Safety"`), ("Health; Safety", `"Health" and "Safety"`), (";", "no area"))
  with_tool(() => {
    written = ["Health", "Safety", name].map(it => "\{\"name\": \"{it}\", \"hours\": 5}")
    write_file("rules", "[{written.join(", ")}]")
    write_file("log", header + "1,5,\"{name}\",yes,no\n")
    expect run_command("rules log")
      == refusal(1, "rules: a log would read the name \"{name}\" as {taken_for}, so rename it")
  })
}

test "lost output is reported" with scenarios {
  with_tool(() => {
    process = start_command(each("rules log", "--plan rules log"))
    process.close_output()
    expect process.wait_for_exit(1m) == 3
  })
}

// Changes one byte of a file, or cuts the file off there.
fn damaged(text: Str, position: u16, new_byte: u8?) -> List<u8> {
  var bytes = copy text.bytes
  at = Int(position) % bytes.size
  if new_byte is some(byte) { bytes[at] = byte } else { bytes.truncate(at) }
  bytes
}

test "damaged input gives a report or a message" (position: u16, new_byte: u8?) with scenarios {
  (name, text) = each(("rules", example_requirements), ("log", example_log))
  with_tool(() => {
    write_file(name, damaged(text, position, new_byte))
    result = run_command("rules log")
    if result.exit_code == 0 {
      expect result.stdout.contains("required hours") and result.stderr.is_empty()
    } else {
      expect result.exit_code <= 2 and result.stdout.is_empty()
      expect result.stderr.starts_with("audit: ")
    }
  })
}

test "the example's plan" with scenarios {
  with_tool(() => {
    expect run_command("--plan rules log") == CommandResult { stdout: example_plan }
  })
}

test "a plan for an empty log leaves the rest of each area free" with scenarios {
  requirements = """
    [
      \{"name": "Program", "hours": 2000, "subareas": [
        \{"name": "Installation", "hours": 900, "subareas": [
          \{"name": "Conduit", "hours": 500, "exclusive": true},
          \{"name": "Wiring", "hours": 300, "exclusive": true}
        ]},
        \{"name": "Controls", "hours": 400, "subareas": [
          \{"name": "Motors", "hours": 350, "exclusive": true},
          \{"name": "Alarms", "hours": 150, "exclusive": true}
        ]}
      ]}
    ]
    """
  expected = """
    Requirement     To work  At least
    Program            2000      2000
      Installation      900       900
        Conduit         500       500
        Wiring          300       300
      Controls          500       500
        Motors          350       350
        Alarms          150       150

    Hours still to work: 2000.

    """
  expect_output("--plan rules log", requirements, [], expected)
}

test "a plan may allocate the log afresh" with scenarios {
  requirements = """
    [
      \{"name": "Electrical", "hours": 100, "subareas": [
        \{"name": "Wiring", "hours": 10, "exclusive": true}
      ]},
      \{"name": "Safety", "hours": 10, "exclusive": true}
    ]
    """
  expected = """
    Requirement  To work  At least
    Electrical        90        90
      Wiring          10         0
    Safety             0         0

    Hours still to work: 90.

    """
  expect_output("--plan rules log", requirements, ["week-1,10,Wiring;Safety,yes,no"], expected)
}

test "signed prior credit would still be under its cap" with scenarios {
  requirements = """
    [
      \{"name": "Electrical", "hours": 100, "prior_cap": 30, "subareas": [
        \{"name": "Wiring", "hours": 60, "exclusive": true},
        \{"name": "Motors", "hours": 40, "exclusive": true}
      ]}
    ]
    """
  expected = """
    Requirement  To work  At least
    Electrical        80        80
      Wiring          40        40
      Motors          40        40

    Hours still to work: 80.
    If every entry were signed: 70.

    """
  expect_output(
    "--plan rules log",
    requirements,
    ["college,20,Wiring,yes,yes", "navy,50,Motors,no,yes"],
    expected,
  )
}

test "a plan gives an exclusive area hours apart from its exclusive subareas'" with scenarios {
  requirements = """
    [
      \{"name": "Electrical", "hours": 10, "exclusive": true, "subareas": [
        \{"name": "Wiring", "hours": 5, "exclusive": true},
        \{"name": "Motors", "hours": 5, "exclusive": true}
      ]}
    ]
    """
  expected = """
    Requirement    To work   At least
    Electrical   10.000001  10.000001
      Wiring             0          0
      Motors      0.000001   0.000001

    Hours still to work: 10.000001.

    """
  expect_output(
    "--plan rules log",
    requirements,
    ["mon,5,Wiring,yes,no", "tue,4.999999,Motors,yes,no"],
    expected,
  )
}

test "a plan spends a cap on the prior credit that fills the most" with scenarios {
  requirements = """
    [
      \{"name": "Program", "hours": 20, "prior_cap": 10, "subareas": [
        \{"name": "Wiring", "hours": 10},
        \{"name": "Motors", "hours": 10},
        \{"name": "Safety", "hours": 10}
      ]}
    ]
    """
  expected = """
    Requirement  To work  At least
    Program           10        10
      Wiring          10         0
      Motors           0         0
      Safety           0         0

    Hours still to work: 10.

    """
  expect_output(
    "--plan rules log",
    requirements,
    ["college,10,Wiring,yes,yes", "navy,10,Motors;Safety,yes,yes"],
    expected,
  )
}

test "a trainee who qualifies has nothing to work" with scenarios {
  requirements = """
    [
      \{"name": "Wiring", "hours": 8, "exclusive": true},
      \{"name": "Motors", "hours": 8, "exclusive": true}
    ]
    """
  expected = """
    Requirement  To work  At least
    Wiring             0         0
    Motors             0         0

    Hours still to work: 0.
    If every entry were signed: 0.

    """
  expect_output(
    "--plan rules log",
    requirements,
    ["mon,8,Wiring;Motors,yes,no", "tue,8,Wiring,yes,no", "wed,8,Motors,no,no"],
    expected,
  )
}

test "an empty list of requirements has 0 hours to work" with scenarios {
  expect_output(
    "--plan rules log",
    "[]",
    [],
    "Requirement  To work  At least\n\nHours still to work: 0.\n",
  )
}

test "a plan refuses an unknown area, even in an unsigned entry" with scenarios {
  with_tool(() => {
    write_file("rules", `[{"name": "Wiring", "hours": 8}]`)
    write_file("log", header + "mon,8,Wiring,yes,no\ntue,8,Welding,no,no\n")
    expect run_command("--plan rules log")
      == refusal(1, `log: entry "tue" names "Welding", which isn't a requirement`)
  })
}

test "a plan refuses just what the report does" (position: u16, new_byte: u8?) with scenarios {
  (name, text) = each(("rules", example_requirements), ("log", example_log))
  with_tool(() => {
    write_file(name, damaged(text, position, new_byte))
    audited = run_command("rules log")
    planned = run_command("--plan rules log")
    expect planned.exit_code == audited.exit_code and planned.stderr == audited.stderr
    expect planned.stdout.is_empty() == audited.stdout.is_empty()
  })
}

test "one log can mix times and decimals" with scenarios {
  requirements = """
    [
      \{"name": "Wiring", "hours": 10, "exclusive": true},
      \{"name": "Motors", "hours": 8, "exclusive": true}
    ]
    """
  entries = [
    "mon,7:30,Wiring,yes,no", "tue,2.5,Wiring,yes,no", "wed,06:15,Wiring;Motors,yes,no",
    "thu,3:45,Motors,no,no",
  ]
  expected = """
    Entry  Hours  Counts toward
    mon      7.5  Wiring
    thu     3.75  (unsigned)
    tue      2.5  Wiring
    wed     6.25  Motors

    Requirement  Required  Counted  Short  Prior cap used
    Wiring             10       10      0
    Motors              8     6.25   1.75

    Filled 16.25 of 18 required hours. Short by 1.75.

    """
  expect_output("rules log", requirements, entries, expected)
}

test "a plan takes times in signed, unsigned and prior entries" with scenarios {
  requirements = """
    [
      \{"name": "Electrical", "hours": 2000, "prior_cap": 1000, "subareas": [
        \{"name": "Wiring", "hours": 1100}
      ]},
      \{"name": "Safety", "hours": 20}
    ]
    """
  entries = [
    "navy,1400:00,Wiring,yes,yes",
    "week-1,37:45,Wiring,yes,no",
    "week-2, 07:30 ,Safety,yes,no",
    "week-3,40:12,Wiring,no,no",
  ]
  expected = """
    Requirement  To work  At least
    Electrical    962.25    962.25
      Wiring       62.25     62.25
    Safety          12.5      12.5

    Hours still to work: 974.75.
    If every entry were signed: 934.55.

    """
  expect_output("--plan rules log", requirements, entries, expected)
}

test "times under an hour" with scenarios {
  requirements = `[{"name": "Safety", "hours": 2}]`
  entries = [
    "a,0:06,Safety,yes,no", "b,0:54,Safety,yes,yes", "c,1:00,Safety,yes,no", "d,0:00,Safety,yes,no",
  ]
  expected = """
    Entry      Hours  Counts toward
    a            0.1  Safety
    b (prior)    0.9  Safety
    c              1  Safety
    d              0  (not used)

    Requirement  Required  Counted  Short  Prior cap used
    Safety              2        2      0

    Filled 2 of 2 required hours. Every requirement is met.

    """
  expect_output("rules log", requirements, entries, expected)
}

test "7:30 isn't 7.30" with scenarios {
  requirements = `[{"name": "Safety", "hours": 15}]`
  entries = ["a,7:30,Safety,yes,no", "b,7.30,Safety,yes,no"]
  expected = """
    Entry  Hours  Counts toward
    a        7.5  Safety
    b        7.3  Safety

    Requirement  Required  Counted  Short  Prior cap used
    Safety             15     14.8    0.2

    Filled 14.8 of 15 required hours. Short by 0.2.

    """
  expect_output("rules log", requirements, entries, expected)
}

test "a bad time is reported with its line and both forms" with scenarios {
  (rows, line) = each(
    ("a,1:30,Safety,yes,no\nb,7:60,Safety,yes,no\n", 3),
    ("a,1:30,Safety,yes,no\nb,0.5,Safety,yes,no\nc,7:5,Safety,no,no\n", 4),
    ("a,0:30,Safety,yes,no\nb,-0:30,Safety,yes,no\n", 3),
    ("a,0:45,Safety,yes,no\nb,7:30:00,Safety,yes,no\n", 3),
  )
  forms = "a number with at most 6 decimal places, or a time such as 7:30"
  with_tool(() => {
    write_file("rules", `[{"name": "Safety", "hours": 2}]`)
    write_file("log", header + rows)
    expect run_command(each("rules log", "--plan rules log"))
      == refusal(1, "log: hours: must be {forms}, on line {line}")
  })
}

test "a time that no decimal can hold isn't rounded" with scenarios {
  requirements = `[{"name": "a", "hours": 1}, {"name": "b", "hours": 1, "prior_cap": 0.5}]`
  entries = [
    "1,0:20,a,yes,no", "2,0:20,a,yes,no", "3,0:20,a;b,yes,no", "4,0:40,b,yes,yes", "5,0:01,b,no,no",
  ]
  expected = """
    Entry      Hours  Counts toward
    1            1/3  a
    2            1/3  a
    3            1/3  a, b
    4 (prior)    0.5  b
    4 (prior)    1/6  (not used)
    5           1/60  (unsigned)

    Requirement  Required  Counted  Short  Prior cap used
    a                   1        1      0
    b                   1      5/6    1/6      0.5 of 0.5

    Filled 1 5/6 of 2 required hours. Short by 1/6.

    """
  expect_output("rules log", requirements, entries, expected)
}

test "nor is it rounded in a plan" with scenarios {
  expected = """
    Requirement  To work  At least
    a                2/3       2/3

    Hours still to work: 2/3.
    If every entry were signed: 0.

    """
  entries = ["1,7:20,a,yes,no", "2,0:20,a,no,no", "3,0:20,a,no,yes"]
  expect_output("--plan rules log", `[{"name": "a", "hours": 8}]`, entries, expected)
}

// Three minutes are 0.05 hours, and only their multiples can be written both ways.
type Twentieths = Int where 0 <= it < 20
data DrawnRow { hours: u8, twentieths: Twentieths, names: [Bool; 3], signed: Bool, prior: Bool }

fn drawn_log(rows: [DrawnRow], cell: fn(DrawnRow) -> Text) -> Text {
  names = ["Wiring", "Motors", "Safety"]
  var log = "{header}"
  for id, row in rows {
    areas = [0, 1, 2].filter(at => row.names[at]).map(at => names[at]).join(";")
    log.add("{id},{cell(row)},{areas},{row.signed},{row.prior}\n")
  }

  log
}

test "times get the same report and plan as their decimals" (rows: List<DrawnRow>) with scenarios {
  command = each("rules", "--plan rules")
  with_tool(() => {
    write_file("times", drawn_log(rows, it => "{it.hours}:{(it.twentieths * 3).zero_pad(2)}"))
    write_file("decimals", drawn_log(rows, it => "{it.hours}.{(it.twentieths * 5).zero_pad(2)}"))
    expected = run_command("{command} decimals")
    expect expected.exit_code == 0
    expect run_command("{command} times") == expected
  })
}

test "prior credit leaves a cap alone if worked hours fill its area" with scenarios {
  requirements =
    `[{"name": "Wiring", "hours": 20}, {"name": "Safety", "hours": 10, "prior_cap": 4}]`
  entries = ["week,10,Wiring;Safety,yes,no", "college,10,Wiring;Safety,yes,yes"]
  expected = """
    Entry            Hours  Counts toward
    college (prior)     10  Wiring
    week                10  Wiring, Safety

    Requirement  Required  Counted  Short  Prior cap used
    Wiring             20       20      0
    Safety             10       10      0          0 of 4

    Filled 30 of 30 required hours. Every requirement is met.

    """
  expect_output("rules log", requirements, entries, expected)
}

test "prior credit gives up one subarea's cap, and keeps those that it needs" with scenarios {
  requirements = """
    [
      \{"name": "Program", "hours": 30, "prior_cap": 20, "subareas": [
        \{"name": "Wiring", "hours": 10, "prior_cap": 10},
        \{"name": "Motors", "hours": 10, "prior_cap": 10}
      ]}
    ]
    """
  expected = """
    Entry         Hours  Counts toward
    navy (prior)     10  Program, Motors
    week             20  Program, Wiring

    Requirement  Required  Counted  Short  Prior cap used
    Program            30       30      0        10 of 20
      Wiring           10       20      0         0 of 10
      Motors           10       10      0        10 of 10

    Filled 50 of 50 required hours. Every requirement is met.

    """
  expect_output(
    "rules log",
    requirements,
    ["week,20,Wiring,yes,no", "navy,10,Wiring;Motors,yes,yes"],
    expected,
  )
}

test "a copied row is refused, even if its id ends in a no-break space" with scenarios {
  expect_refusal(
    header + "mon,8,Wiring,yes,no\nmon\u{a0},8,Wiring,yes,no\n",
    `two entries have the id "mon"`,
  )
}

test "ditto marks that join rows are refused" with scenarios {
  (log, line) = each(
    (
      """
        id,hours,areas,signed,prior,note
        mon,1,Wiring,yes,no,wire
        tue,2,Wiring,yes,no,"
        wed,3,Wiring,yes,no,"

        """,
      3,
    ),
    (
      """
        id,site,hours,areas,signed,prior
        mon,Depot,1,Wiring,yes,no
        tue,Mill,2,Wiring,yes,no
        wed,",3,Wiring,no,no
        thu,Mill,4,Wiring,yes,no
        fri,",5,Wiring,yes,no

        """,
      4,
    ),
  )
  expect_refusal(
    log,
    "a cell has a line break and enough commas for a whole row, on line {line}"
      + " (a stray quote may have joined rows)",
  )
}

test "two other columns may have one name" with scenarios {
  log = "id,hours,areas,signed,prior,note,note\n"
    + "\u{200b}mon \u{a0},8,Wiring,yes,no,\"Pulled wire, bent conduit\nand swept up\",dry\n"
    + "tue\u{202f},7:30,Wiring,yes,no,\"a, b, c, d, e, f, g\",wet\n"
  with_tool(() => {
    write_file("rules", `[{"name": "Wiring", "hours": 16}]`)
    write_file("log", log)
    expect run_command("rules log").stdout == """
      Entry  Hours  Counts toward
      mon        8  Wiring
      tue      7.5  Wiring

      Requirement  Required  Counted  Short  Prior cap used
      Wiring             16     15.5    0.5

      Filled 15.5 of 16 required hours. Short by 0.5.

      """
    expect run_command("--plan rules log").stdout.ends_with("Hours still to work: 0.5.\n")
  })
}

test "a column that's read may not be repeated" with scenarios {
  expect_refusal(
    "id,hours,areas,signed,prior,hours\nmon,8,Wiring,yes,no,16\n",
    "two columns have the same name, on line 1",
  )
}

test "a signed entry that names no area says so" with scenarios {
  entries = ["mon,8,,yes,no", "tue,10,Wiring,yes,no", "wed,4,,no,no", "navy,6, ; ,yes,yes"]
  expected = """
    Entry         Hours  Counts toward
    mon               8  (no area)
    navy (prior)      6  (no area)
    tue               8  Wiring
    tue               2  (not used)
    wed               4  (unsigned)

    Requirement  Required  Counted  Short  Prior cap used
    Wiring              8        8      0

    Filled 8 of 8 required hours. Every requirement is met.

    """
  expect_output("rules log", `[{"name": "Wiring", "hours": 8}]`, entries, expected)
}
