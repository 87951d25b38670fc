// What the command's report says.
import server/scenarios { run_command, write_file }
import ./command { expect_output, header, with_tool }

// ## Entries and their hours

test "an empty entry and hours to spare show as not used" with scenarios {
  with_tool(() => {
    write_file("rules", `[{"name": "a", "hours": 8}]`)
    write_file("log", header + "2,10,a,yes,no\n1,0,a,yes,no\n")
    expect run_command("rules log").stdout == """
      Entry  Hours  Counts toward
      1          0  (not used)
      2          8  a
      2          2  (not used)

      Requirement  Required  Counted  Short  Prior cap used
      a                   8        8      0

      Filled 8 of 8 required hours. Every requirement is met.

      """
  })
}

test "a signed entry that names no area says so" with scenarios {
  entries = ["mon,8,,yes,no", "tue,10,Wiring,yes,no", "wed,4,,no,no", "navy,6, ; ,yes,yes"]
  expected = """
    Entry         Hours  Counts toward
    mon               8  (no area)
    navy (prior)      6  (no area)
    tue               8  Wiring
    tue               2  (not used)
    wed               4  (unsigned)

    Requirement  Required  Counted  Short  Prior cap used
    Wiring              8        8      0

    Filled 8 of 8 required hours. Every requirement is met.

    """
  expect_output("rules log", `[{"name": "Wiring", "hours": 8}]`, entries, expected)
}

test "a report doesn't round a time that no decimal can hold" with scenarios {
  requirements = `[{"name": "a", "hours": 1}, {"name": "b", "hours": 1, "prior_cap": 0.5}]`
  entries = [
    "1,0:20,a,yes,no", "2,0:20,a,yes,no", "3,0:20,a;b,yes,no", "4,0:40,b,yes,yes", "5,0:01,b,no,no",
  ]
  expected = """
    Entry      Hours  Counts toward
    1            1/3  a
    2            1/3  a
    3            1/3  a, b
    4 (prior)    0.5  b
    4 (prior)    1/6  (not used)
    5           1/60  (unsigned)

    Requirement  Required  Counted  Short  Prior cap used
    a                   1        1      0
    b                   1      5/6    1/6      0.5 of 0.5

    Filled 1 5/6 of 2 required hours. Short by 1/6.

    """
  expect_output("rules log", requirements, entries, expected)
}

// ## Caps on prior credit

test "prior credit leaves a cap alone if worked hours fill its area" with scenarios {
  requirements =
    `[{"name": "Wiring", "hours": 20}, {"name": "Safety", "hours": 10, "prior_cap": 4}]`
  entries = ["week,10,Wiring;Safety,yes,no", "college,10,Wiring;Safety,yes,yes"]
  expected = """
    Entry            Hours  Counts toward
    college (prior)     10  Wiring
    week                10  Wiring, Safety

    Requirement  Required  Counted  Short  Prior cap used
    Wiring             20       20      0
    Safety             10       10      0          0 of 4

    Filled 30 of 30 required hours. Every requirement is met.

    """
  expect_output("rules log", requirements, entries, expected)
}

test "prior credit gives up one subarea's cap, and keeps those that it needs" with scenarios {
  requirements = """
    [
      \{"name": "Program", "hours": 30, "prior_cap": 20, "subareas": [
        \{"name": "Wiring", "hours": 10, "prior_cap": 10},
        \{"name": "Motors", "hours": 10, "prior_cap": 10}
      ]}
    ]
    """
  expected = """
    Entry         Hours  Counts toward
    navy (prior)     10  Program, Motors
    week             20  Program, Wiring

    Requirement  Required  Counted  Short  Prior cap used
    Program            30       30      0        10 of 20
      Wiring           10       20      0         0 of 10
      Motors           10       10      0        10 of 10

    Filled 50 of 50 required hours. Every requirement is met.

    """
  expect_output(
    "rules log",
    requirements,
    ["week,20,Wiring,yes,no", "navy,10,Wiring;Motors,yes,yes"],
    expected,
  )
}

test "a subarea's cap keeps prior credit from the area above, unless it's logged there"
    with scenarios {
  requirements = """
    [
      \{"name": "Electrical", "hours": 20, "subareas": [
        \{"name": "Motors", "hours": 9, "prior_cap": 3}
      ]}
    ]
    """
  entries = ["navy,9,Motors,yes,yes", "college,5,Electrical,yes,yes"]
  expected = """
    Entry            Hours  Counts toward
    college (prior)      5  Electrical
    navy (prior)         3  Electrical, Motors
    navy (prior)         6  (not used)

    Requirement  Required  Counted  Short  Prior cap used
    Electrical         20        8     12
      Motors            9        3      6          3 of 3

    Filled 11 of 29 required hours. Short by 18.

    """
  expect_output("rules log", requirements, entries, expected)
}

test "two entries that take turns give up all of their caps but what's needed" with scenarios {
  requirements = """
    [
      \{"name": "Program", "hours": 2000.000001, "subareas": [
        \{"name": "Power", "hours": 1000, "exclusive": true, "subareas": [
          \{"name": "Panels", "hours": 1, "prior_cap": 1000}
        ]},
        \{"name": "Controls", "hours": 1000, "exclusive": true, "subareas": [
          \{"name": "Motors", "hours": 1, "prior_cap": 1000}
        ]}
      ]}
    ]
    """
  entries = [
    "college,1000,Panels;Controls,yes,yes", "navy,1000,Motors;Power,yes,yes",
    "mon,0.000001,Power,yes,no",
  ]
  expected = """
    Entry               Hours  Counts toward
    college (prior)         1  Program, Power, Panels
    college (prior)       999  Program, Controls
    mon              0.000001  Program, Power
    navy (prior)            1  Program, Controls, Motors
    navy (prior)          999  Program, Power

    Requirement     Required      Counted  Short  Prior cap used
    Program      2000.000001  2000.000001      0
      Power             1000  1000.000001      0
        Panels             1            1      0       1 of 1000
      Controls          1000         1000      0
        Motors             1            1      0       1 of 1000

    Filled 4002.000001 of 4002.000001 required hours. Every requirement is met.

    """
  expect_output("rules log", requirements, entries, expected)
}
