#!/bin/sh
# Runs the built program with flexible starts, on the example and on a very large day.
set -eu
examples="$(dirname "$0")/../examples"

# Prints when each tanker sets off and gets back, from the depot's rows that have only one time.
depot_times() { awk -v depot="$1" '$1 == depot && $3 !~ /:/ { printf "%s ", $2 }' "$2"; }

# The example's drivers wait for 105, 97 and 68 minutes, and can save all of that.
sed 's/"leaves"/"flexible_start": true, &/' "$examples/valley.json" > valley.json
"$PROGRAM" "$examples/valley.json" "$examples/tricks.milk" > fixed
"$PROGRAM" valley.json "$examples/tricks.milk" > flexible
test "$(depot_times Creamery fixed)" = '05:00 09:02 05:00 08:08 05:00 08:53 '
test "$(depot_times Creamery flexible)" = '06:45 09:02 06:37 08:08 06:08 08:53 '

# Nothing but the times has changed.
sed 's/ [0-9][0-9]:[0-9][0-9]//g' fixed > untimed
sed 's/ [0-9][0-9]:[0-9][0-9]//g' flexible | diff untimed -

# Red collects 240,000 farms beside the depot on 20 runs. Forty open in each minute up to 99:59, and
# the first closes at $1. Red should set off then.
expect_start() {
  awk -v closes="$1" 'BEGIN {
    printf "{\"depot\": {\"name\": \"Dairy\", \"x\": 0, \"y\": 0}, \"farms\": ["
    for (n = 0; n < 240000; n++) {
      printf "%s{\"name\": \"F%d\", \"x\": 0, \"y\": 0, \"litres\": 1, ", n ? "," : "", n
      printf "\"opens\": \"%d:%02d\", \"closes\": \"%s\"}\n", n / 2400, n / 40 % 60, n ? "99:59" : closes
    }
    printf "], \"tankers\": [{\"name\": \"Red\", \"capacity\": 12000, \"leaves\": \"0:00\", "
    printf "\"runs\": 20, \"flexible_start\": true, \"route\": [\"F0\""
    for (n = 1; n < 240000; n++) printf "%s, \"F%d\"", n % 12000 ? "" : ", \"Dairy\"", n
    print "]}]}"
  }' > day.json

  "$PROGRAM" day.json "$examples/tricks.milk" --steps 0 > report
  test "$(depot_times Dairy report)" = "$1 99:59 "
}

expect_start 99:59
expect_start 50:00
