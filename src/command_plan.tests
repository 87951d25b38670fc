// What the command's plan says.
import server/scenarios
import ./command { expect_output }

// ## Where the hours go

test "a plan for an empty log leaves the rest of each area free" with scenarios {
  requirements = """
    [
      \{"name": "Program", "hours": 2000, "subareas": [
        \{"name": "Installation", "hours": 900, "subareas": [
          \{"name": "Conduit", "hours": 500, "exclusive": true},
          \{"name": "Wiring", "hours": 300, "exclusive": true}
        ]},
        \{"name": "Controls", "hours": 400, "subareas": [
          \{"name": "Motors", "hours": 350, "exclusive": true},
          \{"name": "Alarms", "hours": 150, "exclusive": true}
        ]}
      ]}
    ]
    """
  expected = """
    Requirement     To work  At least
    Program            2000      2000
      Installation      900       900
        Conduit         500       500
        Wiring          300       300
      Controls          500       500
        Motors          350       350
        Alarms          150       150

    Hours still to work: 2000.

    """
  expect_output("--plan rules log", requirements, [], expected)
}

test "a plan may allocate the log afresh" with scenarios {
  requirements = """
    [
      \{"name": "Electrical", "hours": 100, "subareas": [
        \{"name": "Wiring", "hours": 10, "exclusive": true}
      ]},
      \{"name": "Safety", "hours": 10, "exclusive": true}
    ]
    """
  expected = """
    Requirement  To work  At least
    Electrical        90        90
      Wiring          10         0
    Safety             0         0

    Hours still to work: 90.

    """
  expect_output("--plan rules log", requirements, ["week-1,10,Wiring;Safety,yes,no"], expected)
}

test "a plan gives an exclusive area hours apart from its exclusive subareas'" with scenarios {
  requirements = """
    [
      \{"name": "Electrical", "hours": 10, "exclusive": true, "subareas": [
        \{"name": "Wiring", "hours": 5, "exclusive": true},
        \{"name": "Motors", "hours": 5, "exclusive": true}
      ]}
    ]
    """
  expected = """
    Requirement    To work   At least
    Electrical   10.000001  10.000001
      Wiring             0          0
      Motors      0.000001   0.000001

    Hours still to work: 10.000001.

    """
  expect_output(
    "--plan rules log",
    requirements,
    ["mon,5,Wiring,yes,no", "tue,4.999999,Motors,yes,no"],
    expected,
  )
}

// ## Nothing to work

test "a trainee who qualifies has nothing to work" with scenarios {
  requirements = """
    [
      \{"name": "Wiring", "hours": 8, "exclusive": true},
      \{"name": "Motors", "hours": 8, "exclusive": true}
    ]
    """
  expected = """
    Requirement  To work  At least
    Wiring             0         0
    Motors             0         0

    Hours still to work: 0.
    If every entry were signed: 0.

    """
  expect_output(
    "--plan rules log",
    requirements,
    ["mon,8,Wiring;Motors,yes,no", "tue,8,Wiring,yes,no", "wed,8,Motors,no,no"],
    expected,
  )
}

test "an empty list of requirements has 0 hours to work" with scenarios {
  expect_output(
    "--plan rules log",
    "[]",
    [],
    "Requirement  To work  At least\n\nHours still to work: 0.\n",
  )
}

// ## Caps on prior credit

test "a plan spends a cap on the prior credit that fills the most" with scenarios {
  requirements = """
    [
      \{"name": "Program", "hours": 20, "prior_cap": 10, "subareas": [
        \{"name": "Wiring", "hours": 10},
        \{"name": "Motors", "hours": 10},
        \{"name": "Safety", "hours": 10}
      ]}
    ]
    """
  expected = """
    Requirement  To work  At least
    Program           10        10
      Wiring          10         0
      Motors           0         0
      Safety           0         0

    Hours still to work: 10.

    """
  expect_output(
    "--plan rules log",
    requirements,
    ["college,10,Wiring,yes,yes", "navy,10,Motors;Safety,yes,yes"],
    expected,
  )
}

test "the total with every entry signed keeps prior credit under its cap" with scenarios {
  requirements = """
    [
      \{"name": "Electrical", "hours": 100, "prior_cap": 30, "subareas": [
        \{"name": "Wiring", "hours": 60, "exclusive": true},
        \{"name": "Motors", "hours": 40, "exclusive": true}
      ]}
    ]
    """
  expected = """
    Requirement  To work  At least
    Electrical        80        80
      Wiring          40        40
      Motors          40        40

    Hours still to work: 80.
    If every entry were signed: 70.

    """
  expect_output(
    "--plan rules log",
    requirements,
    ["college,20,Wiring,yes,yes", "navy,50,Motors,no,yes"],
    expected,
  )
}

// ## Times

test "a plan takes times in signed, unsigned and prior entries" with scenarios {
  requirements = """
    [
      \{"name": "Electrical", "hours": 2000, "prior_cap": 1000, "subareas": [
        \{"name": "Wiring", "hours": 1100}
      ]},
      \{"name": "Safety", "hours": 20}
    ]
    """
  entries = [
    "navy,1400:00,Wiring,yes,yes",
    "week-1,37:45,Wiring,yes,no",
    "week-2, 07:30 ,Safety,yes,no",
    "week-3,40:12,Wiring,no,no",
  ]
  expected = """
    Requirement  To work  At least
    Electrical    962.25    962.25
      Wiring       62.25     62.25
    Safety          12.5      12.5

    Hours still to work: 974.75.
    If every entry were signed: 934.55.

    """
  expect_output("--plan rules log", requirements, entries, expected)
}

test "a plan doesn't round a time that no decimal can hold" with scenarios {
  expected = """
    Requirement  To work  At least
    a                2/3       2/3

    Hours still to work: 2/3.
    If every entry were signed: 0.

    """
  entries = ["1,7:20,a,yes,no", "2,0:20,a,no,no", "3,0:20,a,no,yes"]
  expect_output("--plan rules log", `[{"name": "a", "hours": 8}]`, entries, expected)
}

test "a flexible time goes where new work would be less free, to the minute" with scenarios {
  requirements = """
    [
      \{"name": "Electrical", "hours": 0, "subareas": [
        \{"name": "Wiring", "hours": 8, "exclusive": true}
      ]},
      \{"name": "Safety", "hours": 8, "exclusive": true}
    ]
    """
  entries = ["mon,5:20,Wiring;Safety,yes,no", "tue,0,Safety,no,no"]
  expected = """
    Requirement  To work  At least
    Electrical     2 2/3     2 2/3
      Wiring       2 2/3     2 2/3
    Safety             8     2 2/3

    Hours still to work: 10 2/3.
    If every entry were signed: 10 2/3.

    """
  expect_output("--plan rules log", requirements, entries, expected)
}
