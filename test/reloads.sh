#!/bin/sh
# Plans days that need second runs from empty routes, and checks the timetables against the input.
set -eu
examples="$(dirname "$0")/../examples"

# The example in README.md has no plan if each tanker makes only one run.
"$PROGRAM" "$examples/two_tankers.json" "$examples/reloads.milk" > report
grep -qE '^Bluebell: .* km, [0-9,]+ \+ [0-9,]+ .*of 16,000 litres$' report
sed 's/"runs": 3/"runs": 1/' "$examples/two_tankers.json" > one_run.json
status=0
"$PROGRAM" one_run.json "$examples/reloads.milk" > report || status=$?
test "$status" = 1

# Plans $1 farms on $2 tankers that may each make $3 runs. Farm n has 2000 + 47 * (n % 60) litres,
# and is open from 5, 6 or 7 until $4 hours later.
plan() {
  awk -v farms="$1" -v tankers="$2" -v runs="$3" -v hours="$4" 'BEGIN {
    printf "{\"depot\": {\"name\": \"Dairy\", \"x\": 0, \"y\": 0}, \"farms\": ["
    for (n = 0; n < farms; n++) {
      printf "%s{\"name\": \"F%d\", \"x\": %.2f, \"y\": %.2f, \"litres\": %d, \"minutes\": 10, ",
        n ? "," : "", n, n * 7919 % 1009 / 20 - 25, n * n * 31 % 997 / 20 - 25, 2000 + 47 * (n % 60)
      printf "\"opens\": \"%d:00\", \"closes\": \"%d:00\"}\n", 5 + n % 3, 5 + n % 3 + hours
    }
    printf "], \"tankers\": ["
    for (n = 0; n < tankers; n++) {
      printf "%s{\"name\": \"T%d\", \"capacity\": 22000, \"leaves\": \"4:30\", ", n ? "," : "", n
      printf "\"runs\": %d, \"unload_minutes\": 30}\n", runs
    }
    print "]}"
  }' > day.json

  "$PROGRAM" day.json "$examples/reloads.milk" > report

  awk -v farms="$1" -v runs="$3" -v hours="$4" '
    function minutes(time) { return substr(time, 1, 2) * 60 + substr(time, 4, 2) }
    function wrong(why) { print why ": " $0; failed = 1 }
    /^T[0-9]+:/ { load = 0; made = 1; left = 0 }
    /^  Dairy/ && NF == 3 {
      if (++made > runs) wrong("too many runs")
      if (minutes($2) < left || minutes($3) < minutes($2) + 30) wrong("left before unloading")
      load = 0
      left = minutes($3)
    }
    /^  F[0-9]+ +[0-9]/ {
      n = substr($1, 2) + 0
      if (seen[n]++) wrong("collected twice")
      collected++
      load += 2000 + 47 * (n % 60)
      if (load > 22000) wrong("over capacity")
      if (minutes($2) < left) wrong("arrived before leaving")
      left = minutes($4)
      opens = (5 + n % 3) * 60
      if (minutes($3) < opens || left > opens + hours * 60) wrong("outside its window")
    }
    END {
      if (collected != farms) wrong("collected only " collected)
      exit failed
    }' report
}

# These farms have 406,380 litres, which would take 19 tankers of one run each.
plan 120 10 2 8

# These have enough for 308 runs, so some tankers make the most that any may.
plan 2000 16 20 90
