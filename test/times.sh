#!/bin/sh
# Runs the built program, $PROGRAM, on 120,000 times, which have each number of minutes equally
# often. They add up to just 479,000 hours, which is a millionth short of the second requirement.
set -eu

awk 'BEGIN {
  print "id,hours,areas,signed,prior"
  for (i = 0; i < 120000; i++) printf "e%d,%d:%02d,a;b,yes,no\n", i, i % 8, i % 60

  # Rounding errors would cancel out among those, but not among these, which make 1,000 hours.
  for (i = 0; i < 3000; i++) printf "third%d,0:20,c,yes,no\n", i
}' > log.csv

echo '[
  {"name": "a", "hours": 479000},
  {"name": "b", "hours": 479000.000001},
  {"name": "c", "hours": 1000}
]' > requirements.json

"$PROGRAM" requirements.json log.csv > report
grep -qF 'Short by 0.000001.' report
"$PROGRAM" --plan requirements.json log.csv > plan
grep -qF 'Hours still to work: 0.000001.' plan
