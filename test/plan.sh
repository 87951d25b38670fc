#!/bin/sh
# Runs the built program, $PROGRAM, on plans for 20 requirements and 2,000 entries. Each takes a few
# seconds at most. Then it works each plan's hours where it says, and has the report confirm them.
set -eu
functions=$(cat "$(dirname "$0")/generate.awk")

# try SEED BRANCHES NAMES PRIOR EXTRA
#
# An area has BRANCHES subareas. An entry names up to NAMES areas, and has a chance PRIOR of being
# prior credit. A requirement is EXTRA times what one way of using the entries adds up to.
try() {
  echo "$*"
  awk -v seed="$1" -v areas=20 -v branches="$2" -v names="$3" -v earlier="$4" -v extra="$5" \
    "$functions"'
    BEGIN {
      for (a = 0; a < areas; a++) {
        parent[a] = a ? int((a - 1) / branches) : -1
        exclusive[a] = a % 5 > 0
      }

      print "id,hours,areas,signed,prior" > "log.csv"
      for (i = 1; i <= 2000; i++) {
        hours = (1 + below(32)) / 4; prior = chance() < earlier; own = below(areas); named = "n" own
        for (n = below(names); n > 0; n--) named = named ";n" below(areas)
        for (a = own; a >= 0; a = parent[a]) {
          if (a == own || !exclusive[a]) required[a] += hours
          cap[a] += hours * prior
        }
        printf "e%d,%.2f,%s,%d,%d\n", i, hours, named, (i % 50 > 0), prior > "log.csv"
      }

      for (a = 0; a < areas; a++) required[a] *= extra
      print list(-1, 2) > "requirements.json"
    }'

  # This limit leaves room for a slow machine.
  timeout 20 "$PROGRAM" --plan requirements.json log.csv > plan
  grep -q 'Hours still to work: [1-9]' plan

  # Each requirement is given the part of its hours that isn't in its subareas, rounded up.
  awk -v branches="$2" '
    /^ *n[0-9]/ {
      hours = $2
      if (split($2, part, "/") == 2) hours = part[1] / part[2]
      else if (NF > 3 && split($3, part, "/") == 2) hours += part[1] / part[2]
      a = substr($1, 2) + 0; own[a] += hours
      if (a) own[int((a - 1) / branches)] -= hours
    }
    END { for (a = 0; a < 20; a++) printf "new%d,%.6f,n%d,1,0\n", a, own[a] + 0.000001, a }
  ' plan | cat log.csv - > worked.csv
  "$PROGRAM" requirements.json worked.csv > report
  grep -q 'Every requirement is met' report
}

try 1 4 3 0.2 1.5    # An ordinary log, two thirds of the way through.
try 2 19 16 0.3 1.02 # One level of subareas, with many to choose from and few hours to go.
try 3 3 16 1 1.02    # Only prior credit.
try 4 1 16 0.3 2     # Each requirement inside the one before.
