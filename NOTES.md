# Notes

## Rules that must always hold
1. I get as many required hours as the rules permit. A flexible entry is never wasted.
2. The order of my log changes nothing, in the report or in the plan.
3. No hour counts toward two exclusive requirements.
4. Unsigned hours never count, and never shorten my plan.
5. My prior credit in an area and everything beneath it, combined, is never over that area's cap.
6. An entry never gives more hours than it has, and only to the areas it names and those above them.
7. I qualify just when every requirement has all of its hours. Nothing is rounded in my favor.
8. If I work the plan's hours where it says, I qualify, and no fewer hours of such work would do.
9. My report and my plan are the same whether an entry says `7:30` or `7.5`.
10. No prior hour of mine uses a cap that it could simply give up, and sparing a cap never costs me
    a filled hour.
11. Each full row of my log is in the report under an id of its own, or the log is refused. The one
    exception is rows that a stray quote has made a part of the header, as README.md describes.

## Other rules

### Exclusivity and caps
- An area can get an hour that its exclusive subarea doesn't. An entry that names exclusive Motors
  and exclusive Safety can count toward Safety, and still toward Electrical, an ordinary area above
  Motors.
- Prior credit uses every cap on the way up from the area that it's credited through, even where
  exclusivity keeps it from counting toward a capped area. So hours that a subarea's cap turns away
  can't count toward the areas above it either, unless the entry names another way there with room.
- Prior hours that give up a cap keep as many of their areas as they can with the fewest caps. If
  that's none, they're left unused.

### Ties and spare hours
- Where allocations or plans tie, the choice is fixed but has no meaning, and one new entry can move
  others' hours. No requirement has priority, and a shortfall isn't spread evenly.
- The report lists entries in the order of their ids, compared as text. That's also the order in
  which like entries are used up.
- Hours that fill nothing more may be left unused, so "Counted" isn't all that a trainee has logged.
  It can be above "Required", usually because those hours were also needed elsewhere.

### The files
- An empty list of requirements is accepted. It's met, and has 0 hours to work.
- Names are compared exactly, apart from ASCII spaces around them in the CSV file. So a log can't
  name a requirement that has a semicolon in its name, or a space at either end. The command refuses
  such a name if a log would take it for other requirements, as with "Safety " beside "Safety".
- An id in the CSV file is blank if it has only the characters that are ignored around one. The
  library takes ids just as they're given.
- The rule on cells that may have joined rows covers the header and the ignored columns, and takes
  a lone CR for a line break. Such a cell is reported ahead of a bad value on an earlier line.
- The message for a bad time gives its line, and says that both forms of hours are allowed.
