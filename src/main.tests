// These tests run the real main on a simulated machine.
import server/scenarios { CommandResult, run_command, start_command, write_file }

const example_requirements: Str = embed "../example/requirements.json"
const example_log: Str = embed "../example/log.csv"
const example_report: Str = embed "../example/report.txt"
const example_plan: Str = embed "../example/plan.txt"
const header = "id,hours,areas,signed,prior\n"

fn with_tool(scene: fn()) {
  files = [("rules", example_requirements), ("log", example_log)]
  scenarios.run(main, autostart: false, files: files.map(x => (x.0, x.1.bytes)), scene)
}

fn refusal(exit_code: u8, message: Str) -> CommandResult {
  CommandResult { exit_code, stderr: "audit: {message}\n" }
}

test "the example" with scenarios {
  with_tool(() => {
    expect run_command("rules log") == CommandResult { stdout: example_report }
  })
}

test "a trainee who qualifies, with an empty entry and hours to spare" with scenarios {
  with_tool(() => {
    write_file("rules", `[{"name": "a", "hours": 8}]`)
    write_file("log", header + "2,10,a,yes,no\n1,0,a,yes,no\n")
    expect run_command("rules log").stdout == """
      Entry  Hours  Counts toward
      1          0  (not used)
      2          8  a
      2          2  (not used)

      Requirement  Required  Counted  Short  Prior cap used
      a                   8        8      0

      Filled 8 of 8 required hours. Every requirement is met.

      """
  })
}

test "a mistake is reported with its file, and nothing is printed" with scenarios {
  with_tool(() => {
    write_file("bad", `[{"name": "a"}]`)
    expect run_command("bad log") == refusal(1, `bad: "[0].hours": is needed`)

    write_file("bad", header + "1,-8,Wiring,yes,no\n")
    expect run_command("rules bad") == refusal(1, "bad: hours: can't be negative, on line 2")

    write_file("bad", header + "1,8,Welding,yes,no\n")
    expect run_command("rules bad")
      == refusal(1, `bad: entry "1" names "Welding", which isn't a requirement`)

    expect run_command("rules x") == refusal(2, `"x": no such file or folder`)
    expect run_command("rules").exit_code == 2
  })
}

test "a name that a log would take for other requirements is refused" with scenarios {
  (name, taken_for) =
    each(("Safety ", `"Safety"`), ("Health; Safety", `"Health" and "Safety"`), (";", "no area"))
  with_tool(() => {
    written = ["Health", "Safety", name].map(it => "\{\"name\": \"{it}\", \"hours\": 5}")
    write_file("rules", "[{written.join(", ")}]")
    write_file("log", header + "1,5,\"{name}\",yes,no\n")
    expect run_command("rules log")
      == refusal(1, "rules: a log would read the name \"{name}\" as {taken_for}, so rename it")
  })
}

test "lost output is reported" with scenarios {
  with_tool(() => {
    process = start_command(each("rules log", "--plan rules log"))
    process.close_output()
    expect process.wait_for_exit(1m) == 3
  })
}

// Changes one byte of a file, or cuts the file off there.
fn damaged(text: Str, position: u16, new_byte: u8?) -> List<u8> {
  var bytes = copy text.bytes
  at = Int(position) % bytes.size
  if new_byte is some(byte) { bytes[at] = byte } else { bytes.truncate(at) }
  bytes
}

test "damaged input gives a report or a message" (position: u16, new_byte: u8?) with scenarios {
  (name, text) = each(("rules", example_requirements), ("log", example_log))
  with_tool(() => {
    write_file(name, damaged(text, position, new_byte))
    result = run_command("rules log")
    if result.exit_code == 0 {
      expect result.stdout.contains("required hours") and result.stderr.is_empty()
    } else {
      expect result.exit_code <= 2 and result.stdout.is_empty()
      expect result.stderr.starts_with("audit: ")
    }
  })
}

test "the example's plan" with scenarios {
  with_tool(() => {
    expect run_command("--plan rules log") == CommandResult { stdout: example_plan }
  })
}

fn expect_plan(requirements: Str, entries: [Str], expected: Str) {
  with_tool(() => {
    write_file("rules", requirements)
    write_file("log", header + entries.join("\n"))
    expect run_command("--plan rules log") == CommandResult { stdout: expected }
  })
}

test "a plan for an empty log leaves the rest of each area free" with scenarios {
  requirements = """
    [
      \{"name": "Program", "hours": 2000, "subareas": [
        \{"name": "Installation", "hours": 900, "subareas": [
          \{"name": "Conduit", "hours": 500, "exclusive": true},
          \{"name": "Wiring", "hours": 300, "exclusive": true}
        ]},
        \{"name": "Controls", "hours": 400, "subareas": [
          \{"name": "Motors", "hours": 350, "exclusive": true},
          \{"name": "Alarms", "hours": 150, "exclusive": true}
        ]}
      ]}
    ]
    """
  expected = """
    Requirement     To work  At least
    Program            2000      2000
      Installation      900       900
        Conduit         500       500
        Wiring          300       300
      Controls          500       500
        Motors          350       350
        Alarms          150       150

    Hours still to work: 2000.

    """
  expect_plan(requirements, [], expected)
}

test "a plan may allocate the log afresh" with scenarios {
  requirements = """
    [
      \{"name": "Electrical", "hours": 100, "subareas": [
        \{"name": "Wiring", "hours": 10, "exclusive": true}
      ]},
      \{"name": "Safety", "hours": 10, "exclusive": true}
    ]
    """
  expected = """
    Requirement  To work  At least
    Electrical        90        90
      Wiring          10         0
    Safety             0         0

    Hours still to work: 90.

    """
  expect_plan(requirements, ["week-1,10,Wiring;Safety,yes,no"], expected)
}

test "signed prior credit would still be under its cap" with scenarios {
  requirements = """
    [
      \{"name": "Electrical", "hours": 100, "prior_cap": 30, "subareas": [
        \{"name": "Wiring", "hours": 60, "exclusive": true},
        \{"name": "Motors", "hours": 40, "exclusive": true}
      ]}
    ]
    """
  expected = """
    Requirement  To work  At least
    Electrical        80        80
      Wiring          40        40
      Motors          40        40

    Hours still to work: 80.
    If every entry were signed: 70.

    """
  expect_plan(requirements, ["college,20,Wiring,yes,yes", "navy,50,Motors,no,yes"], expected)
}

test "a plan gives an exclusive area hours apart from its exclusive subareas'" with scenarios {
  requirements = """
    [
      \{"name": "Electrical", "hours": 10, "exclusive": true, "subareas": [
        \{"name": "Wiring", "hours": 5, "exclusive": true},
        \{"name": "Motors", "hours": 5, "exclusive": true}
      ]}
    ]
    """
  expected = """
    Requirement    To work   At least
    Electrical   10.000001  10.000001
      Wiring             0          0
      Motors      0.000001   0.000001

    Hours still to work: 10.000001.

    """
  expect_plan(requirements, ["mon,5,Wiring,yes,no", "tue,4.999999,Motors,yes,no"], expected)
}

test "a plan spends a cap on the prior credit that fills the most" with scenarios {
  requirements = """
    [
      \{"name": "Program", "hours": 20, "prior_cap": 10, "subareas": [
        \{"name": "Wiring", "hours": 10},
        \{"name": "Motors", "hours": 10},
        \{"name": "Safety", "hours": 10}
      ]}
    ]
    """
  expected = """
    Requirement  To work  At least
    Program           10        10
      Wiring          10         0
      Motors           0         0
      Safety           0         0

    Hours still to work: 10.

    """
  expect_plan(
    requirements,
    ["college,10,Wiring,yes,yes", "navy,10,Motors;Safety,yes,yes"],
    expected,
  )
}

test "a trainee who qualifies has nothing to work" with scenarios {
  requirements = """
    [
      \{"name": "Wiring", "hours": 8, "exclusive": true},
      \{"name": "Motors", "hours": 8, "exclusive": true}
    ]
    """
  expected = """
    Requirement  To work  At least
    Wiring             0         0
    Motors             0         0

    Hours still to work: 0.
    If every entry were signed: 0.

    """
  expect_plan(
    requirements,
    ["mon,8,Wiring;Motors,yes,no", "tue,8,Wiring,yes,no", "wed,8,Motors,no,no"],
    expected,
  )
}

test "an empty list of requirements has 0 hours to work" with scenarios {
  expect_plan("[]", [], "Requirement  To work  At least\n\nHours still to work: 0.\n")
}

test "a plan refuses an unknown area, even in an unsigned entry" with scenarios {
  with_tool(() => {
    write_file("rules", `[{"name": "Wiring", "hours": 8}]`)
    write_file("log", header + "mon,8,Wiring,yes,no\ntue,8,Welding,no,no\n")
    expect run_command("--plan rules log")
      == refusal(1, `log: entry "tue" names "Welding", which isn't a requirement`)
  })
}

test "a plan refuses just what the report does" (position: u16, new_byte: u8?) with scenarios {
  (name, text) = each(("rules", example_requirements), ("log", example_log))
  with_tool(() => {
    write_file(name, damaged(text, position, new_byte))
    audited = run_command("rules log")
    planned = run_command("--plan rules log")
    expect planned.exit_code == audited.exit_code and planned.stderr == audited.stderr
    expect planned.stdout.is_empty() == audited.stdout.is_empty()
  })
}
