#!/bin/sh
# Runs the built program, $PROGRAM, on logs of an ordinary size whose entries compete for many areas
# and caps. Each takes a few seconds at most, and a solver that stalls on ties takes minutes.
set -eu
functions=$(cat "$(dirname "$0")/generate.awk")

# try SEED REQUIREMENTS ENTRIES NAMES STEP SIZES PRIOR
#
# An entry names up to NAMES areas, has from 1 to SIZES times STEP hours, and has a chance PRIOR of
# being prior credit. Every requirement and cap is what one way of using the entries adds up to, so
# everything is met only if no hour is wasted.
try() {
  echo "$*"
  awk -v seed="$1" -v areas="$2" -v entries="$3" -v names="$4" -v step="$5" -v sizes="$6" \
    -v earlier="$7" "$functions"'
    BEGIN {
      for (a = 0; a < areas; a++) {
        parent[a] = a < 3 ? -1 : below(a < areas / 3 ? a : areas / 3)
        exclusive[a] = a >= areas / 3
      }

      print "id,hours,areas,signed,prior" > "log.csv"
      for (i = 1; i <= entries; i++) {
        hours = (1 + below(sizes)) * step; prior = chance() < earlier; named = ""
        for (n = below(names); n >= 0; n--) {
          a = below(areas); named = named ";n" a
          if (n > 0 && (exclusive[a] || chance() < 0.3)) continue
          for (; a >= 0 && last[a] != i; a = parent[a]) {
            last[a] = i; required[a] += hours; cap[a] += hours * prior
          }
        }
        printf "e%d,%.6f,%s,yes,%d\n", i, hours, named, prior > "log.csv"
      }

      print list(-1, 6) > "requirements.json"
    }'

  timeout 60 "$PROGRAM" requirements.json log.csv > report
  grep -q 'Every requirement is met' report
}

for seed in 1 2 3; do
  try $seed 60 250 10 8 1 1       # Days of eight hours, which tie at every step.
  try $seed 60 400 10 4 2 1       # Half days and whole ones.
  try $seed 40 400 20 1 1 1       # Single hours, with more to choose from.
  try $seed 100 300 10 7.5 1 0.9  # Some worked hours among the prior ones.
  try $seed 300 400 8 8 1 0       # Only worked hours.
done
