# Reviews

## 2027-01-06, at 9074a87

**No new bug found.** One known departure from TICKET.md is confirmed, and is first below.

### What I tried
- About 17,800 generated cases through the built command, against an exact solver written for this
  review. They had up to 7 requirements and 6 entries, nested caps and exclusive marks, many ties,
  and both forms of hours. The hours filled, both plan totals and every "At least" agreed. Shuffling
  the log or writing a time as a decimal changed no output.
- Odd files: cut short, repeated, empty, piped, deeply nested, with a byte order mark, stray quotes,
  control characters, missing columns, odd numbers and the largest hours. Nothing panicked.
- 1,100 logs of up to 2,000 entries, against up to 201 requirements, for time. The slowest report
  took 20 s, where README.md's usual figure is 0.1 s. It had 111 capped requirements, up to 8 areas
  in an entry, and a tenth of its entries were prior credit. The slowest plan took 34 s.
- The builds from before and after times were allowed, on 200,000 decimal entries. The report and
  the plan were the same, and no slower.

### For the owner to decide
I ran each of these. Entries are signed. The first seven are as NOTES.md says.

1. **One kind of library program no longer compiles,** though TICKET.md says that they keep working
   as they're written. `Entry { id, hours, areas, signed, prior } = entry` runs at 88ef145, and now
   gets "This pattern leaves out `minutes`". Is adding `..` to such programs acceptable?
2. **An empty list of requirements qualifies anyone.** `[]` and a log with no entries print "Every
   requirement is met." Should that file be refused?
3. **An exclusive requirement shares its hours with unmarked ones.** Exclusive A, and ordinary B and
   C, need 10 hours each. One entry of 10 for `A;B;C` qualifies the trainee. Is that what an office
   means by marking only A?
4. **An area gets hours that its exclusive subarea gave up.** Electrical needs 20, its exclusive
   subarea Motors 10, and exclusive Safety 10. Entries of 10 for `Motors;Safety` and 10 for `Motors`
   qualify the trainee, since the first counts toward Safety and Electrical. Should it take 30?
5. **An exclusive area doesn't get its exclusive subarea's hours.** Electrical needs 100 and its
   subarea Wiring 60, and both are exclusive. After 100 hours of Wiring, 60 are still to work.
   Should the 60 be a part of the 100?
6. **A subarea's cap also keeps prior credit from the area above.** Electrical needs 10 and has no
   cap, and its subarea Motors needs 2 and is capped at 2. Of 10 prior hours in Motors, 8 go unused,
   and Electrical is 8 short. Should they count toward Electrical?
7. **An hour in a subarea is worth two in the total.** Exclusive Electrical needs 20, its subarea
   Wiring 10, and exclusive Safety 10. An entry of 10 for `Wiring;Safety` goes to Wiring, and the
   report says "Filled 20 of 40", with only a third of the 30 hours of work done. Is that wanted?
8. **Ditto marks can hide an entry with no warning.** In this hand-written log, the two quotes make
   one note of two lines, so the 3 hours of entry 3 are missing from the report, which exits with 0.
   That's valid CSV. Should a note that holds what looks like a whole row be refused?

       id,hours,areas,signed,prior,note
       1,1,A,yes,no,wire
       2,2,A,yes,no,"
       3,3,A,yes,no,"

9. **Two other columns with one name refuse the log,** though README.md says that other columns are
   ignored. The header `id,hours,areas,signed,prior,note,note` gets "two columns have the same
   name, on line 1". Should it be accepted?
