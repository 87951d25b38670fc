# Reviews

## 2027-01-06, at 9074a87

**No new bug found.** One known departure from TICKET.md is confirmed, and is first below.

### What I tried
- About 17,800 generated cases through the built command, against an exact solver written for this
  review. They had up to 7 requirements and 6 entries, nested caps and exclusive marks, many ties,
  and both forms of hours. The hours filled, both plan totals and every "At least" agreed. Shuffling
  the log or writing a time as a decimal changed no output.
- Odd files: cut short, repeated, empty, piped, deeply nested, with a byte order mark, stray quotes,
  control characters, missing columns, odd numbers and the largest hours. Nothing panicked.
- 1,100 logs of up to 2,000 entries, against up to 201 requirements, for time. The slowest report
  took 20 s, where README.md's usual figure is 0.1 s. It had 111 capped requirements, up to 8 areas
  in an entry, and a tenth of its entries were prior credit. The slowest plan took 34 s.
- The builds from before and after times were allowed, on 200,000 decimal entries. The report and
  the plan were the same, and no slower.

### For the owner to decide
I ran each of these. Entries are signed. The first seven are as NOTES.md says.

1. **One kind of library program no longer compiles,** though TICKET.md says that they keep working
   as they're written. `Entry { id, hours, areas, signed, prior } = entry` runs at 88ef145, and now
   gets "This pattern leaves out `minutes`". Is adding `..` to such programs acceptable?
2. **An empty list of requirements qualifies anyone.** `[]` and a log with no entries print "Every
   requirement is met." Should that file be refused?
3. **An exclusive requirement shares its hours with unmarked ones.** Exclusive A, and ordinary B and
   C, need 10 hours each. One entry of 10 for `A;B;C` qualifies the trainee. Is that what an office
   means by marking only A?
4. **An area gets hours that its exclusive subarea gave up.** Electrical needs 20, its exclusive
   subarea Motors 10, and exclusive Safety 10. Entries of 10 for `Motors;Safety` and 10 for `Motors`
   qualify the trainee, since the first counts toward Safety and Electrical. Should it take 30?
5. **An exclusive area doesn't get its exclusive subarea's hours.** Electrical needs 100 and its
   subarea Wiring 60, and both are exclusive. After 100 hours of Wiring, 60 are still to work.
   Should the 60 be a part of the 100?
6. **A subarea's cap also keeps prior credit from the area above.** Electrical needs 10 and has no
   cap, and its subarea Motors needs 2 and is capped at 2. Of 10 prior hours in Motors, 8 go unused,
   and Electrical is 8 short. Should they count toward Electrical?
7. **An hour in a subarea is worth two in the total.** Exclusive Electrical needs 20, its subarea
   Wiring 10, and exclusive Safety 10. An entry of 10 for `Wiring;Safety` goes to Wiring, and the
   report says "Filled 20 of 40", with only a third of the 30 hours of work done. Is that wanted?
8. **Ditto marks can hide an entry with no warning.** In this hand-written log, the two quotes make
   one note of two lines, so the 3 hours of entry 3 are missing from the report, which exits with 0.
   That's valid CSV. Should a note that holds what looks like a whole row be refused?

       id,hours,areas,signed,prior,note
       1,1,A,yes,no,wire
       2,2,A,yes,no,"
       3,3,A,yes,no,"

9. **Two other columns with one name refuse the log,** though README.md says that other columns are
   ignored. The header `id,hours,areas,signed,prior,note,note` gets "two columns have the same
   name, on line 1". Should it be accepted?

## 2027-01-06, second review, at b22ad8b

**One small bug,** in "Prior cap used". I found no wrong verdict, total of filled hours or plan.

### The bug
**Prior credit uses up a cap that it could do without.**

    [{"name": "Wiring", "hours": 20}, {"name": "Safety", "hours": 10, "prior_cap": 4}]

    id,hours,areas,signed,prior
    week,10,Wiring;Safety,yes,no
    college,10,Wiring;Safety,yes,yes

- The right answer gives all of `college` to Wiring alone, and shows Safety's cap as "0 of 4", since
  `week` already fills Safety. NOTES.md says that prior credit "uses no cap that it could do
  without", and README.md that an hour "uses no cap that it doesn't need to".
- The program counts 4 hours of `college` toward Safety too. It shows Safety with 14 counted of 10
  required, and its cap as "4 of 4". So an office would think that no more prior credit could count
  there. About one in ten of the generated cases below had such an hour.
- If those sentences only mean "no cap beyond what the areas that it counts toward need, even full
  ones", then the program keeps that rule, and it's the sentences that mislead.

### What I tried
- 10,000 generated cases of 8 to 35 requirements and up to 40 entries, checking the printed rows
  against rules written for this review. The sums, exclusivity, caps and the order of like entries
  held. Dropping unsigned entries changed no standing, repeating or reordering an entry's areas
  changed no report, and reordering the requirements changed no total.
- In each of those, adding the plan's hours to the log qualified the trainee. Moving a minute up a
  level, or dropping one at the top, didn't. I tried up to three such moves in each.
- About 100 odd cells, headers and JSON fields, such as `1,400`, non-ASCII digits, repeated keys,
  nulls and other encodings. No number was misread. `signed` and `prior` also take `t`, `f`, `on`
  and `off`, which NOTES.md doesn't list.
- The builds from before and after times, on 4,681 short cells with no colon, and on 125 decimal
  logs. The output, the messages and the exit codes were the same.
- Library callers. 1,000 divisions of fractions, as text and as floats, agreed with Python's.
  Entries saved as JSON before times still load.
- 240 logs shaped like an office's, with up to 221 requirements, 2,000 entries and 30% prior credit.
  The slowest report took 0.7 s, and the slowest plan 1.9 s.

### For the owner to decide
I ran each of these. Entries are signed, and the numbers go on from the list above.

10. **A plan can ask for twice the hours that would do.** Ordinary A and B need 10 each, and the log
    is empty. The plan says "Hours still to work: 20", but one entry of 10 for `A;B` qualifies the
    trainee. README.md gives the assumption. Should the printed plan give it too?
11. **Subareas can show more prior credit, added up, than their area's cap.** Electrical needs 10
    and is capped at 10, and its ordinary subareas Wiring and Motors need 10 each. One prior entry
    of 10 for `Wiring;Motors` qualifies the trainee. Is that what "combined" means in SPEC.md?
12. **A tie can leave a requirement at 0 that could be finished.** Exclusive Wiring needs 100, and
    exclusive Safety 10. An entry of 10 for `Safety;Wiring` all goes to Wiring. Should ties favor
    finishing a requirement?
13. **A forgotten area costs the trainee hours with no warning.** `mon,8,,yes,no` shows as "(not
    used)", just as spare hours do, and the plan asks for those 8 again. Should it be pointed out?
14. **A copied row counts twice if its id ends in a no-break space,** as text pasted from a web page
    can. With 8 hours each, the report has two rows that both look like `mon`, and meets a
    requirement of 16. Should U+00A0 be ignored around an id, as an ordinary space is?
15. **Mixing times and decimals gives figures that are hard to use.** Against 2,000 hours, `7:20`
    and `7.33` print "Short by 1985 101/300". That's exact. Would the office want a rounded one too?
16. **A library program that prints an `Entry`, or writes one as JSON, has new output,** with
    `minutes: 0` or `"minutes":0` at the end. As in point 1, TICKET.md says that such programs keep
    working. Does anything depend on the old form?
17. **A plan can take five minutes.** That was README.md's slowest kind of log, made by
    `try 1 200 1000 10 8 1 1` in test/crowded.sh: 1,000 entries, all prior credit. The report took
    177 s, the plan 205 s, and the plan with every twentieth entry unsigned 313 s, run at once on
    four cores. Could an office have such a log?
