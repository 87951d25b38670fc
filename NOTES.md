# Notes

## Open questions about the spec
1. **Is "exclusive" a mark on a requirement, or a list of pairs?** We take it as a mark. An hour
   counts toward at most one marked requirement, and is shared freely with unmarked ones.
2. **Does an hour in a subarea count toward the areas above it?** We say yes, and not the other way
   around. It follows that an exclusive area covers its subareas: an hour can't count toward a part
   of one exclusive area and also toward another.
3. **What if an exclusive area has an exclusive subarea?** We follow the spec to the letter: an hour
   counts toward one or the other, so the two need separate hours.
4. **Can an hour be divided?** We say yes, as finely as it takes. So the most credit is sometimes
   more than whole hours could give, and can have a fraction such as a third.
5. **What does a cap count?** We count each prior hour once, however many subareas it fills. Prior
   hours that a subarea's cap turns away can't count toward the areas above it either, unless the
   entry also names a way there that has room.
6. **Do an area and its subareas both add to the total?** We say yes. So one missing hour of a
   subarea can add two to "Short by". The alternative is to count each missing hour once.
7. **Can an area get an hour that its exclusive subarea doesn't?** We say yes. An entry that names
   exclusive Motors and exclusive Safety can count toward Safety, and still toward Electrical, an
   ordinary area above Motors. The alternative is that Electrical gets it only if Motors does.

## Rules that must always hold
1. I get as many required hours as the rules permit. A flexible entry is never wasted.
2. The order of my log changes nothing.
3. No hour counts toward two exclusive requirements.
4. Unsigned hours never count.
5. My prior credit in an area and everything beneath it, combined, is never over that area's cap.
6. An entry never gives more hours than it has, and only to the areas it names and those above them.
7. I qualify just when every requirement has all of its hours. Nothing is rounded in my favor.

## Other rules
- Where allocations tie, the choice is fixed but has no meaning, and one new entry can move others'
  hours. In a tie no requirement has priority, and a shortfall isn't spread evenly.
- Entries that differ only in id and hours are used up in the order of their ids, compared as text.
  The report lists entries in that order too.
- Hours that fill nothing more may be left unused, so "Counted" isn't all that a trainee has logged.
  It can be above "Required", usually because those hours were also needed elsewhere.
- An hour that's used counts toward every area that it can without using another cap, even one
  that's already full.
- An ordinary area above an exclusive subarea gets that subarea's hours, even inside another
  exclusive area.
- Prior credit uses the caps on the way up from the area that it's credited through, even where
  exclusivity keeps it from counting toward a capped area. It uses no cap that it could do without.
- Names and ids are compared exactly, apart from spaces around them in the CSV file. So a log can't
  name a requirement that has a semicolon in its name, or a space at either end. The command refuses
  such a name if a log would take it for other requirements, as with "Safety " beside "Safety".
- A blank or repeated name or id, an unknown area, negative hours or an unknown JSON field refuses
  the whole audit, even in an unsigned entry. An entry with no areas is accepted and never counts.
- `signed` and `prior` take yes or no, true or false, y or n, or 1 or 0. A blank is refused.
