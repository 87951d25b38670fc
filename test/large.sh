#!/bin/sh
# Runs the built program, $PROGRAM, on 10,000 entries and 110 requirements, in two orders.
#
# Each entry is made for one subarea, and also names two others as decoys. Every requirement and
# cap is exactly what its own entries add up to, so everything is met only if no hour is wasted.
set -eu

awk 'BEGIN {
  srand(1)
  for (i = 0; i < 10000; i++) {
    own = int(rand() * 100); hours = 1 + int(rand() * 8); prior = rand() < 0.2; signed = i % 20 > 0
    if (signed) { required[own] += hours; total[int(own / 10)] += hours }
    if (signed && prior) cap[int(own / 10)] += hours
    printf "e%d,%d,s%d;s%d;s%d,%d,%d\n", i, hours, rand() * 100, own, rand() * 100, signed, prior > "rows"
  }

  for (area = 0; area < 10; area++) {
    printf "%s{\"name\": \"a%d\", \"hours\": %d, \"prior_cap\": %d, \"subareas\": [\n", \
      area ? "," : "[", area, total[area], cap[area]
    for (s = area * 10; s < area * 10 + 10; s++) {
      printf "%s{\"name\": \"s%d\", \"hours\": %d, \"exclusive\": true}\n", s % 10 ? "," : "", s, required[s]
    }
    print "]}"
  }
  print "]"
}' > requirements.json

header=id,hours,areas,signed,prior
{ echo $header; cat rows; } > log.csv
{ echo $header; sort -r rows; } > reordered.csv

"$PROGRAM" requirements.json log.csv > report
grep -q 'Every requirement is met' report
"$PROGRAM" requirements.json reordered.csv | cmp - report
