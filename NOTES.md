# Notes

## Rules that must always hold
1. I get as many required hours as the rules permit. A flexible entry is never wasted.
2. The order of my log changes nothing.
3. No hour counts toward two exclusive requirements.
4. Unsigned hours never count.
5. My prior credit in an area and everything beneath it, combined, is never over that area's cap.
6. An entry never gives more hours than it has, and only to the areas it names and those above them.
7. I qualify just when every requirement has all of its hours. Nothing is rounded in my favor.
8. If I work the plan's hours where it says, I qualify, and no fewer hours of such work would do.
9. The order of my log changes nothing in the plan, and unsigned hours never shorten it.
10. My report and my plan are the same whether an entry says `7:30` or `7.5`.
11. A log with only decimal hours gets the answer that it did before times were allowed, and no
    slower. This gives way to five things, and no others: caps that are spared, what's ignored around
    an id, cells that may have joined rows, other columns that share a name, and "(no area)".
12. No prior hour of mine uses a cap that it could simply give up, and sparing a cap never costs me
    a filled hour.
13. Each full row of my log is in the report under an id of its own, or the log is refused. The one
    exception is rows that a stray quote has made a part of the header, as README.md describes.

## Other rules
- "Exclusive" is a mark on a requirement, and not a list of pairs. An hour counts toward at most one
  marked requirement, and is shared freely with unmarked ones.
- An hour in a subarea counts toward the areas above it, and not the other way around. So an
  exclusive area covers its subareas: an hour can't count toward a part of one exclusive area and
  also toward another.
- An exclusive area and its exclusive subarea need separate hours.
- An hour can be divided as finely as it takes. So the most credit is sometimes more than whole
  hours could give, and can have a fraction such as a third.
- A cap counts each prior hour once, however many subareas it fills. Prior hours that a subarea's
  cap turns away can't count toward the areas above it either, unless the entry also names a way
  there that has room.
- An area and its subareas both add to the report's totals. So one missing hour of a subarea can add
  two to "Short by".
- An area can get an hour that its exclusive subarea doesn't. An entry that names exclusive Motors
  and exclusive Safety can count toward Safety, and still toward Electrical, an ordinary area above
  Motors.
- An empty list of requirements is accepted. It's met, and has 0 hours to work.
- Where allocations tie, the choice is fixed but has no meaning, and one new entry can move others'
  hours. In a tie no requirement has priority, and a shortfall isn't spread evenly.
- Entries that differ only in id and hours are used up in the order of their ids, compared as text.
  The report lists entries in that order too.
- Hours that fill nothing more may be left unused, so "Counted" isn't all that a trainee has logged.
  It can be above "Required", usually because those hours were also needed elsewhere.
- An hour that's used counts toward every area that it can without using another cap, even one
  that's already full.
- An ordinary area above an exclusive subarea gets that subarea's hours, even inside another
  exclusive area.
- Prior credit uses the caps on the way up from the area that it's credited through, even where
  exclusivity keeps it from counting toward a capped area.
- Prior hours that give up a cap keep as many of their areas as they can with the fewest caps. If
  that's none, they're left unused.
- Names are compared exactly, apart from ASCII spaces around them in the CSV file. So a log can't
  name a requirement that has a semicolon in its name, or a space at either end. The command refuses
  such a name if a log would take it for other requirements, as with "Safety " beside "Safety".
- An id in the CSV file is blank if it has only the characters that are ignored around one. The
  library takes ids just as they're given.
- A blank or repeated name or id, an unknown area, negative hours or an unknown JSON field refuses
  the whole audit, even in an unsigned entry. An entry with no areas is accepted and never counts.
- The rule on cells that may have joined rows covers the header and the ignored columns, and takes
  a lone CR for a line break. Such a cell is reported ahead of a bad value on an earlier line.
- `signed` and `prior` take yes or no, true or false, on or off, y or n, t or f, or 1 or 0. A blank
  is refused.
- A time in the log is exact, even where no decimal is. So `0:20` shows as 1/3, and three such
  entries make just one hour.
- An entry in the log has at most 9223372036854.775807 hours, so the longest time is
  `9223372036854:46`.
- Hours that have a colon but aren't such a time refuse the whole log, even in an unsigned entry.
  The message gives the line, and says that both forms are allowed.

### The plan
- The plan is the fewest new hours that would qualify the trainee. Each is signed, isn't prior
  credit, and is logged under just one requirement. The log's own hours may be allocated afresh.
- "To work" is the plan's hours in a requirement and everything beneath it. The total is the sum of
  the top-level rows, and is 0 just when the trainee already qualifies.
- No hours are put in a subarea if the trainee would still qualify with some of them logged under
  the area above it. Any other tie is settled in a fixed way that has no meaning.
- "At least" is the fewest new hours in a requirement and everything beneath it, however much is
  worked elsewhere. It doesn't depend on ties, and is never more than "To work".
- If any entry is unsigned, even one with no hours, the plan also gives the total with every entry
  signed, and prior credit still under its caps. Unsigned entries change nothing else in it.
- A plan's hours are exact, so they can have a fraction such as a seventh. A log has only whole
  minutes or six decimal places, so hours that fit neither have to be rounded up when they're logged.
- A plan refuses just the files that the report does, in the same way.
