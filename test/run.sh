#!/bin/sh
# Runs the built program, $PROGRAM, on the README's example.
set -eu
example=$(dirname "$0")/../example

"$PROGRAM" "$example/requirements.json" "$example/log.csv" > report
diff "$example/report.txt" report

"$PROGRAM" --plan "$example/requirements.json" "$example/log.csv" > plan
diff "$example/plan.txt" plan

code=0
"$PROGRAM" "$example/requirements.json" missing 2> message || code=$?
[ "$code" = 2 ]
grep -q 'no such file or folder' message
