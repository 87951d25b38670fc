Entry            Hours  Counts toward
college (prior)     30  Electrical, Motors
college (prior)     20  (not used)
week-1            27.5  Electrical, Wiring
week-1              10  Electrical, Motors
week-2              24  Electrical, Wiring
week-3              12  Electrical, Wiring, Safety
week-4              40  (unsigned)

Requirement  Required  Counted  Short  Prior cap used
Electrical        120    103.5   16.5        30 of 30
  Wiring           60     63.5      0
  Motors           40       40      0
Safety             20       12      8

Filled 215.5 of 240 required hours. Short by 24.5.
