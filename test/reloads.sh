#!/bin/sh
# Plans days that need second runs from empty routes, and checks the timetables against the input.
set -eu
. "$(dirname "$0")/helpers/plan_day.sh"
examples="$(dirname "$0")/../examples"

# The example in README.md has no plan if each tanker makes only one run.
"$PROGRAM" "$examples/two_tankers.json" "$examples/reloads.milk" > report
grep -qE '^Bluebell: .* km, [0-9,]+ \+ [0-9,]+ .*of 16,000 litres$' report
sed 's/"runs": 3/"runs": 1/' "$examples/two_tankers.json" > one_run.json
status=0
"$PROGRAM" one_run.json "$examples/reloads.milk" > report || status=$?
test "$status" = 1

# Plans $1 farms on $2 tankers that may each make $3 runs. Each farm is open for $4 hours.
plan() {
  plan_day "$examples/reloads.milk" 1000000 \
    -v farms="$1" -v width=50 -v scatter=31 -v litres=2000 -v extra=47 -v sizes=60 -v hours="$4" \
    -v tankers="$2" -v capacity=22000 -v runs="$3" -v unloading=30
}

# These farms have 406,380 litres, which would take 19 tankers of one run each.
plan 120 10 2 8

# These have enough for 308 runs, so some tankers make the most that any may.
plan 2000 16 20 90
