# Notes

## Open questions about the spec
1. **Is "exclusive" a mark on a requirement, or a list of pairs?** We take it as a mark. An hour
   counts toward at most one marked requirement, and is shared freely with unmarked ones.
2. **Does an hour in a subarea count toward the areas above it?** We say yes, and not the other way
   around. It follows that an exclusive area covers its subareas: an hour can't count toward a part
   of one exclusive area and also toward another.
3. **What if an exclusive area has an exclusive subarea?** We follow the spec to the letter: an hour
   counts toward one or the other, so the two need separate hours.
4. **Can an hour be divided?** We say yes, as finely as it takes. So the most credit is sometimes
   more than whole hours could give, and can have a fraction such as a third.
5. **What does a cap count?** We count each prior hour once, however many subareas it fills. Prior
   hours that a subarea's cap turns away can't count toward the areas above it either, unless the
   entry also names a way there that has room.

## Rules that must always hold
1. I get as many required hours as the rules permit. A flexible entry is never wasted.
2. The order of my log changes nothing.
3. No hour counts toward two exclusive requirements.
4. Unsigned hours never count.
5. My prior credit in an area and everything beneath it, combined, is never over that area's cap.
6. An entry never gives more hours than it has, and only to the areas it names and those above them.
