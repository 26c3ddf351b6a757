#!/bin/sh
# Runs the built program, $PROGRAM, with the real Python, clock and time zone.
set -eu

example=$(dirname "$0")/../example
"$PROGRAM" "$example/garage.json" "$example/history.csv" "$example/odometer.csv" \
  --start 2027-01-07 --days 14 > plan.txt
diff "$example/plan.txt" plan.txt

# With no --start, the plan begins on the local date. These two zones are never on the same date.
echo 'bus,date,inspection,odometer' > history.csv
printf 'bus,date,odometer\n1,%s,0\n' "$(TZ=EAST-14 date +%F)" > odometer.csv
TZ=EAST-14 "$PROGRAM" "$example/garage.json" history.csv odometer.csv > plan.txt
if TZ=WEST+12 "$PROGRAM" "$example/garage.json" history.csv odometer.csv 2> error.txt; then
  echo "a reading from tomorrow was accepted"
  exit 1
fi
grep -q 'after the plan starts' error.txt
