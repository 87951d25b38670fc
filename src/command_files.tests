// Which files the command accepts, how it reads them, and how it refuses the others.
import server/scenarios { CommandResult, run_command, write_file }
import ./command { expect_output, expect_refusal, header, refusal, with_tool }

// Three minutes are 0.05 hours, and only their multiples can be written both ways.
type Twentieths = Int where 0 <= it < 20
data DrawnRow { hours: u8, twentieths: Twentieths, names: [Bool; 3], signed: Bool, prior: Bool }

fn drawn_log(rows: [DrawnRow], cell: fn(DrawnRow) -> Text) -> Text {
  names = ["Wiring", "Motors", "Safety"]
  var log = "{header}"
  for id, row in rows {
    areas = [0, 1, 2].filter(at => row.names[at]).map(at => names[at]).join(";")
    log.add("{id},{cell(row)},{areas},{row.signed},{row.prior}\n")
  }

  log
}

fn joined_rows_message(line: Int) -> Text {
  "a cell has a line break and enough commas for a whole row, on line {line}"
    + " (a stray quote may have joined rows)"
}

// ## Names and ids

test "a name that a log would take for other requirements is refused" with scenarios {
  (name, taken_for) =
    each(("Safety ", `"Safety"`), ("Health; Safety", `"Health" and "Safety"`), (";", "no area"))
  logged = each(name, "Safety")
  with_tool(() => {
    written = ["Health", "Safety", name].map(it => "\{\"name\": \"{it}\", \"hours\": 5}")
    write_file("rules", "[{written.join(", ")}]")
    write_file("log", header + "mon,5,\"{logged}\",yes,no\n")
    expect run_command("rules log")
      == refusal(1, "rules: a log would read the name \"{name}\" as {taken_for}, so rename it")
  })
}

test "a plan refuses an unknown area, even in an unsigned entry" with scenarios {
  with_tool(() => {
    write_file("rules", `[{"name": "Wiring", "hours": 8}]`)
    write_file("log", header + "mon,8,Wiring,yes,no\ntue,8,Welding,no,no\n")
    expect run_command("--plan rules log")
      == refusal(1, `log: entry "tue" names "Welding", which isn't a requirement`)
  })
}

test "a copied row is refused, even if its id ends in a no-break space" with scenarios {
  expect_refusal(
    header + "mon,8,Wiring,yes,no\nmon\u{a0},8,Wiring,yes,no\n",
    `two entries have the id "mon"`,
  )
}

// ## Columns and rows

test "a spreadsheet's log is read, with its blank columns and rows, in any order" with scenarios {
  lines = [
    "prior,,signed, areas ,,hours,id",
    "off,,on,Wiring,,4,9",
    "f,,t,Wiring,,4,10",
    ",,,,,,",
    "0,,Y,Wiring;Wiring,,4,2",
    "1,,false,Wiring,,4,3",
  ]
  expected = """
    Entry      Hours  Counts toward
    10             4  Wiring
    2              1  Wiring
    2              3  (not used)
    3 (prior)      4  (unsigned)
    9              4  (not used)

    Requirement  Required  Counted  Short  Prior cap used
    Wiring              5        5      0

    Filled 5 of 5 required hours. Every requirement is met.

    """
  with_tool(() => {
    write_file("rules", `[{"name": "Wiring", "hours": 5}]`)
    write_file("log", lines.join("\r\n") + "\r\n")
    expect run_command("rules log") == CommandResult { stdout: expected }
  })
}

test "a header with a wrapped heading and no rows is accepted" with scenarios {
  expected = """
    Requirement  To work  At least
    Wiring            16        16

    Hours still to work: 16.

    """
  with_tool(() => {
    write_file("rules", `[{"name": "Wiring", "hours": 16}]`)
    write_file("log", "id,hours,areas,signed,prior,\"Supervisor\nnote\"\n")
    expect run_command("--plan rules log") == CommandResult { stdout: expected }
  })
}

test "two other columns may have one name" with scenarios {
  log = "id,hours,areas,signed,prior,note,note\n"
    + "\u{200b}mon \u{a0},8,Wiring,yes,no,\"Pulled wire, bent conduit\nand swept up\",dry\n"
    + "tue\u{202f},7:30,Wiring,yes,no,\"a, b, c, d, e, f, g\",wet\n"
  with_tool(() => {
    write_file("rules", `[{"name": "Wiring", "hours": 16}]`)
    write_file("log", log)
    expect run_command("rules log").stdout == """
      Entry  Hours  Counts toward
      mon        8  Wiring
      tue      7.5  Wiring

      Requirement  Required  Counted  Short  Prior cap used
      Wiring             16     15.5    0.5

      Filled 15.5 of 16 required hours. Short by 0.5.

      """
    expect run_command("--plan rules log").stdout.ends_with("Hours still to work: 0.5.\n")
  })
}

test "a column that's read may not be repeated" with scenarios {
  expect_refusal(
    "id,hours,areas,signed,prior,hours\nmon,8,Wiring,yes,no,16\n",
    "two columns have the same name, on line 1",
  )
}

test "ditto marks that join rows are refused" with scenarios {
  (log, line) = each(
    (
      """
        id,hours,areas,signed,prior,note
        mon,1,Wiring,yes,no,wire
        tue,2,Wiring,yes,no,"
        wed,3,Wiring,yes,no,"

        """,
      3,
    ),
    (
      """
        id,site,hours,areas,signed,prior
        mon,Depot,1,Wiring,yes,no
        tue,Mill,2,Wiring,yes,no
        wed,",3,Wiring,no,no
        thu,Mill,4,Wiring,yes,no
        fri,",5,Wiring,yes,no

        """,
      4,
    ),
  )
  expect_refusal(log, joined_rows_message(line))
}

test "rows that may be joined are reported ahead of a bad value on an earlier line" with scenarios {
  log = """
    id,hours,areas,signed,prior,note
    mon,eight,Wiring,yes,no,wire
    tue,2,Wiring,yes,no,"
    wed,3,Wiring,yes,no,"

    """
  expect_refusal(log, joined_rows_message(3))
}

test "a quote in an unquoted cell is refused, even in a column that's ignored" with scenarios {
  expect_refusal(
    "id,hours,areas,signed,prior,note\nmon,8,Wiring,yes,no,5\" pipe\n",
    "an unquoted cell contains a quote, on line 2"
      + " (put the whole cell in quotes, and double any quote inside it)",
  )
}

// ## Hours

test "one log can mix times and decimals" with scenarios {
  requirements = """
    [
      \{"name": "Wiring", "hours": 10, "exclusive": true},
      \{"name": "Motors", "hours": 8, "exclusive": true}
    ]
    """
  entries = [
    "mon,7:30,Wiring,yes,no", "tue,2.5,Wiring,yes,no", "wed,06:15,Wiring;Motors,yes,no",
    "thu,3:45,Motors,no,no",
  ]
  expected = """
    Entry  Hours  Counts toward
    mon      7.5  Wiring
    thu     3.75  (unsigned)
    tue      2.5  Wiring
    wed     6.25  Motors

    Requirement  Required  Counted  Short  Prior cap used
    Wiring             10       10      0
    Motors              8     6.25   1.75

    Filled 16.25 of 18 required hours. Short by 1.75.

    """
  expect_output("rules log", requirements, entries, expected)
}

test "a time under an hour is read as a part of one" with scenarios {
  requirements = `[{"name": "Safety", "hours": 2}]`
  entries = [
    "a,0:06,Safety,yes,no", "b,0:54,Safety,yes,yes", "c,1:00,Safety,yes,no", "d,0:00,Safety,yes,no",
  ]
  expected = """
    Entry      Hours  Counts toward
    a            0.1  Safety
    b (prior)    0.9  Safety
    c              1  Safety
    d              0  (not used)

    Requirement  Required  Counted  Short  Prior cap used
    Safety              2        2      0

    Filled 2 of 2 required hours. Every requirement is met.

    """
  expect_output("rules log", requirements, entries, expected)
}

test "7:30 is read as 7.5 hours, and 7.30 as 7.3" with scenarios {
  requirements = `[{"name": "Safety", "hours": 15}]`
  entries = ["a,7:30,Safety,yes,no", "b,7.30,Safety,yes,no"]
  expected = """
    Entry  Hours  Counts toward
    a        7.5  Safety
    b        7.3  Safety

    Requirement  Required  Counted  Short  Prior cap used
    Safety             15     14.8    0.2

    Filled 14.8 of 15 required hours. Short by 0.2.

    """
  expect_output("rules log", requirements, entries, expected)
}

test "times get the same report and plan as their decimals" (rows: List<DrawnRow>) with scenarios {
  command = each("rules", "--plan rules")
  with_tool(() => {
    write_file("times", drawn_log(rows, it => "{it.hours}:{(it.twentieths * 3).zero_pad(2)}"))
    write_file("decimals", drawn_log(rows, it => "{it.hours}.{(it.twentieths * 5).zero_pad(2)}"))
    expected = run_command("{command} decimals")
    expect expected.exit_code == 0
    expect run_command("{command} times") == expected
  })
}

test "a bad time is reported with its line and both forms" with scenarios {
  (rows, line) = each(
    ("a,1:30,Safety,yes,no\nb,7:60,Safety,yes,no\n", 3),
    ("a,1:30,Safety,yes,no\nb,0.5,Safety,yes,no\nc,7:5,Safety,no,no\n", 4),
    ("a,0:30,Safety,yes,no\nb,-0:30,Safety,yes,no\n", 3),
    ("a,0:45,Safety,yes,no\nb,7:30:00,Safety,yes,no\n", 3),
  )
  forms = "a number with at most 6 decimal places, or a time such as 7:30"
  with_tool(() => {
    write_file("rules", `[{"name": "Safety", "hours": 2}]`)
    write_file("log", header + rows)
    expect run_command(each("rules log", "--plan rules log"))
      == refusal(1, "log: hours: must be {forms}, on line {line}")
  })
}
