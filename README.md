# Training requirement auditor

This program tells an apprenticeship office how close a trainee is to qualifying. It reads the
office's requirements and the trainee's work log, and it gives one of two answers:

- **An audit** allocates the signed hours to the requirements, and reports what's still short. It
  fills as many required hours as the caps on prior credit and the exclusive requirements allow.
- **A plan** says how many hours are still to be worked, and where.

It's a small command, and also a library for other Stet programs.

## Running an audit

From the project's folder, build the command, and then run it on the example's two files:

    stet release -o out/audit
    out/audit example/requirements.json example/log.csv

It prints this report:

    Entry            Hours  Counts toward
    college (prior)     30  Electrical, Motors
    college (prior)     20  (not used)
    week-1            27.5  Electrical, Wiring
    week-1              10  Electrical, Motors
    week-2              24  Electrical, Wiring
    week-3              12  Electrical, Wiring, Safety
    week-4              40  (unsigned)

    Requirement  Required  Counted  Short  Prior cap used
    Electrical        120    103.5   16.5        30 of 30
      Wiring           60     63.5      0
      Motors           40       40      0
    Safety             20       12      8

    Filled 215.5 of 240 required hours. Short by 24.5.

The first table shows where each entry's hours went. Hours that count toward nothing show as
"(unsigned)", as "(no area)" if their entry is signed but names no area, and otherwise as
"(not used)". The second table shows how far each requirement is met. The trainee qualifies when the
last line says "Every requirement is met."

## Making a plan

"Short by" adds up areas and subareas alike, so one missing hour of a subarea can add two to it. To
see the time that's really left, add `--plan`:

    out/audit --plan example/requirements.json example/log.csv

It prints this plan:

    Requirement  To work  At least
    Electrical      16.5      16.5
      Wiring           0         0
      Motors           0         0
    Safety             8         8

    Hours still to work: 24.5.
    If every entry were signed: 0.

The plan is the fewest hours of new work that would qualify the trainee. **It assumes that each new
hour is signed, isn't prior credit, and is logged under just one requirement,** which may be an area
or a subarea. Work that's logged under several at once could take fewer hours. The hours already in
the log may be allocated afresh, so the plan need not match the report's Short column.

- **To work** is the plan's hours in a requirement and everything beneath it. The part that isn't in
  its subareas may be worked anywhere in it. Hours are only put in a subarea if they wouldn't do in
  the area above.
- **At least** is the fewest new hours that have to be worked there, however much is worked
  elsewhere, so it's never more than "To work" and doesn't depend on ties. Where it's below "To
  work", other placements would qualify the trainee too, though perhaps with more hours in all.
- **Hours still to work** is the sum of the top-level rows. It's 0 just when the trainee qualifies.
- **The last line** is only there if an entry is unsigned, even one with no hours. Prior credit
  stays under its caps in that total too.

## How hours count

- Only signed hours count.
- An hour can count toward the areas that its entry names, and those above them, all at once. An
  hour that's logged under an area doesn't count toward its subareas.
- An hour counts toward at most one requirement that's marked as exclusive, though it's shared
  freely with unmarked ones. So an exclusive area and its exclusive subarea need separate hours.
- An exclusive area covers its subareas, so an hour can't count toward a part of one exclusive area
  and also toward another.
- A `prior_cap` limits the prior hours in an area and everything beneath it, counting each hour
  once. To cap the whole program, put everything under one area.
- The audit makes the sum of every requirement's filled hours as large as possible, areas and
  subareas alike. So if any allocation would qualify the trainee, this one does.
- An hour is divided as finely as it takes, and nothing is rounded. So a figure can have a fraction
  such as 1/3, and the most credit is sometimes more than whole hours could give.
- No part of a prior entry uses a cap that it could give up, by counting toward other areas, fewer
  or none, without taking a new cap, moving any other hour or making any "Short" grow. Where it
  could give up either of two caps, the choice is fixed and has no meaning.
- **That isn't always the least use of caps.** Moving several entries' hours at once, or trading one
  cap for another, might leave more room than "Prior cap used" shows.

NOTES.md has the finer points, such as how ties are settled.

## Writing the two files

**The requirements** are a JSON list. Each has a `name` that no other has, and its `hours`. It may
also have `subareas`, `"exclusive": true` and a `prior_cap`. This is example/requirements.json:

    [
      {
        "name": "Electrical", "hours": 120, "prior_cap": 30,
        "subareas": [
          {"name": "Wiring", "hours": 60, "exclusive": true},
          {"name": "Motors", "hours": 40, "exclusive": true}
        ]
      },
      {"name": "Safety", "hours": 20}
    ]

**The log** is a CSV file with a row for each entry. This is example/log.csv:

    id,hours,areas,signed,prior
    college,50,Wiring;Motors,yes,yes
    week-1,37.5,Wiring;Motors,yes,no
    week-2,24,Wiring,yes,no
    week-3,12,Wiring;Safety,yes,no
    week-4,40,Motors;Safety,no,no

- `id` names the entry, and no two entries may have the same one.
- `hours` is a decimal such as `7.5`, or a time such as `7:30`. One log may mix both forms.
- `areas` lists the requirements that the entry could count toward, with semicolons between them.
- `signed` says whether a supervisor signed it, and `prior` says whether it's credit from earlier
  training. Each takes yes or no, true or false, on or off, y or n, t or f, or 1 or 0.
- Any other columns are ignored, even if they share a name.

A time is one or more digits, a colon, and exactly two digits from `00` to `59`. It's a length of
time, so `37:45` is fine. It's never rounded, so `7:30` shows as 7.5, and `7:20` as 7 1/3. Note that
`7.30` is a decimal, and means 7.3. The requirements take only decimals.

## Mistakes and limits

The command exits with 0 after a report or a plan, whether or not the trainee qualifies. It exits
with 1 for a mistake in a file, with 2 for a wrong argument or a file that can't be read, and with 3
if output was lost.

A mistake refuses the whole audit or plan in the same way, even if it's in an unsigned entry. These
are among the mistakes:

- A name or an id is blank or repeated, or an entry names an area that isn't a requirement.
- Hours are negative, or have a colon but aren't a time, as with `7:5` or `7:30:00`.
- `signed` or `prior` is blank.
- A requirement has an unknown field, or the log repeats one of its five columns.
- A cell has both a line break and enough commas for a whole row, which is one fewer than the number
  of columns. A stray quote, such as a ditto mark, may have joined rows there. The message gives the
  line where the cell's row begins. Any other cell may have several lines.

The program also has these limits:

- **Decimal hours have up to six places,** in both files. An entry has at most 9223372036854.775807
  hours, so the longest time is `9223372036854:46`.
- **A plan's hours are exact,** and a log has only whole minutes or six decimal places. So hours
  that fit neither, such as a seventh, have to be rounded up when they're logged.
- **Two ids that only look alike both count,** as with an invisible character in the middle of one,
  or an accent that's encoded in two ways. All Unicode white space, U+200B and U+FEFF are ignored
  around an id, but ids are otherwise compared exactly.
- **A header with a line break and no rows is accepted,** since a new trainee's sheet with a wrapped
  heading looks just like that. So a stray quote in the header can hide every row, if it pairs with
  one in an earlier column of the last row. The file is then read as one wide header, and the report
  has no entries, unless that cell has enough commas for a row of that width.

## How long it takes

An audit of 2,000 entries takes about 0.1 s. With 200 requirements and 100,000 entries that name up
to three areas each, it takes about 10 s. It's slower if entries name dozens of areas each (up to
two minutes for 2,000), or if there's no hour to spare (over 10 s for the 10,000 entries in
test/large.sh). The slowest logs found are all prior credit, with every area capped and no hour to
spare: 1,000 entries against 200 such requirements take about two minutes.

A plan for 20 requirements and 2,000 entries usually takes under a second. The slowest found take
about 5 s, and are all prior credit, with every area capped and about ten areas named in each entry.
A plan for 200 requirements and 20,000 entries takes about 45 s.

## What's proved, checked and tested

The proofs cover the library's answers, and the reading of a time such as `7:30`. **The rest of the
command is only tested:** that the hours, areas, exclusive marks, caps and signatures in the files
reach the library, and that what's printed is its answer.

The claims to read are on `audit` and `plan` in src/auditor.stet, and in src/promises.stet and
src/hours_cell.stet. They use the rules as src/rules.stet states them.

**These are proved:**
- The tree has the names, hours, caps, exclusive marks and nesting that the library was given.
- The library refuses requirements if a name is blank or repeated. It refuses an audit or a plan if
  an entry's id is blank or repeated, or it names an unknown area. It refuses nothing else.
- The order of the log changes nothing in an audit or a plan.
- An audit lists every entry exactly once, unchanged.
- An entry's length is exactly its hours and its minutes.
- Every time in the form above, up to `9223372036854:46`, is read exactly. Nothing else is read as a
  time.
- Each requirement's "Counted" and "Prior cap used" are exact sums of the allocated hours, and the
  totals are exact sums over all areas and subareas, however large the numbers are.
- A trainee qualifies if their allocated hours meet every requirement in full, and not otherwise.
- Unsigned entries change nothing in a plan's rows or its total. "If every entry were signed" is
  given if some entry is unsigned, and not otherwise.

**These are checked on every call.** If the check fails, the call panics and gives no answer. It's
proved that no audit or plan that breaks one of these gets past the check:
- Unsigned hours never count.
- No hour counts toward two requirements that the office marked as exclusive, or toward parts of
  two. But an ordinary area can share its exclusive subarea's hours, even if it's itself a part of
  another exclusive area.
- The prior credit that counts toward an area or anything beneath it, combined, is within its cap.
- An entry gives no more hours than it has, and only to the areas that it names and those above
  them.
- No allocation that keeps the rules, with caps counted as NOTES.md says, fills more, however finely
  it divides the hours. So if any would qualify the trainee, this one does.
- No prior hour in an audit uses a cap that it could give up, as "How hours count" puts it.
- Working a plan's hours where it says is enough to meet every requirement. No fewer new hours would
  do, however finely they're divided, if each is logged under just one requirement.
- Each "At least" is the fewest new hours there that could qualify the trainee, and the total with
  every entry signed is the fewest for that log.
- Of the ways to qualify in the fewest hours, the plan has its hours highest in the tree, on
  average. Working out how deep each subarea lies is only tested.

**These are only tested:**
- The solver finishes and passes the check. The proofs say nothing of a call that panics or never
  ends. The tests try hours of any size, a log of 10,000 entries with no hour to spare, logs of
  equal entries that compete for many caps, and entries that take turns to give up their caps.
- src/rules.stet says what SPEC.md, NOTES.md and this page mean. A separate model lists every way to
  use an hour in small cases. The check has to accept just those ways, and an audit has to fill
  exactly what the model can with divided hours, and at least what it can with whole ones. Moving a
  sliver of any share to fewer caps has to leave some requirement shorter.
- An allocated hour counts toward every area that it can with the caps that it uses, even a full
  one. The check would let it leave out a full area.
- The rules for a plan say what this page means. The model has to find the same totals and the same
  "At least", to qualify with the plan's hours, and not to if any move up from a subarea. The total
  has to be 0 just when the audit qualifies. test/plan.sh adds a plan's hours to a log of 2,000
  entries, and has the report confirm that they're enough.
- `7:30` gets the same report and plan as `7.5`, and so for other times, in generated logs.
  test/times.sh adds up over 100,000 times to the last millionth of an hour.
- Entries that differ only in id and hours are used up in the order of their ids.
- Each full row of the log is read under its own id, or the log is refused, apart from the stray
  quote in the header that "Mistakes and limits" describes. The tests try unseen characters around
  an id, lone quotes in any cells of its rows, and extra columns.
- A refusal names the right mistake.
- Fractions are divided, kept in lowest terms, and shown as text or floats correctly.

## Using the library

Import src/auditor.stet, and make these calls:

    tree = auditor.Tree(requirements)   // It fails with a TreeError. One tree serves every trainee.
    audit = auditor.audit(tree, log)    // It fails with a LogError.
    plan = auditor.plan(tree, log)      // It fails just when the audit does.

example/demo.stet is a whole program that does so, and this runs it:

    stet run example/demo.stet

`audit.standings` has each requirement's `filled()` and `shortfall()`, `audit.outcomes` has each
entry's `shares`, and `audit.qualifies()` is the verdict. `plan.targets` has each requirement's
`to_work` and `at_least`, and the totals are `plan.total` and `plan.total_if_signed`, which is none
if every entry is signed. These hours are exact fractions, which print as 7.25 or 7 1/3, and have
`to_float()`.

An `Entry` has decimal `hours`, and may also have `minutes`, from 0 to 59, which add to them. So
`7:20` is `hours: 7, minutes: 20`, and `entry.length()` is the two together, as a fraction. A
pattern that takes an `Entry` apart has to name `minutes` too, or end in `..`.

## How it works

Caps that span subareas make this more than a flow through a network, so it's solved as a linear
program, with no rounding. In src/, uses.stet finds the best use of one hour, simplex.stet balances
those uses, sparing.stet gives up the caps that they don't need, and allocation.stet hands the
result out to the entries. None of that is trusted. tally.stet adds up the shares, verify.stet
checks them against the rules, and bound.stet shows from the solver's prices that no allocation
fills more, using a search of its own in route.stet.

For a plan, planner.stet gives a new hour under each area a cost, and has the same solver find the
cheapest work that's enough. It does that once for each total, at least once to place the hours, and
once for each row that has hours to work. Every answer goes through the same kind of checks.

Some code looks copied, and has to stay apart, since one slip would otherwise change both sides.
src/rules.stet, the other spec functions, and the slow model in src/model.tests and
src/tableau.tests must not be merged with the code that they check. Nor may verify, tally, bound or
route share the solver's code.

After a change, run `stet prove --thorough` and then `stet test --thorough --scripts`.
