#!/bin/sh
# Plans a large dairy's day from nothing, and checks the printed timetable against the input.
set -eu
examples="$(dirname "$0")/../examples"
farms=${FARMS:-2000}

# Farm n has 1000 + 37 * (n % 100) litres, opens at 5, 6 or 7 and closes six hours later.
awk -v farms="$farms" 'BEGIN {
  printf "{\"depot\": {\"name\": \"Dairy\", \"x\": 0, \"y\": 0}, \"farms\": ["
  for (n = 0; n < farms; n++) {
    printf "%s{\"name\": \"F%d\", \"x\": %.1f, \"y\": %.1f, \"litres\": %d, \"minutes\": 10, ",
      n ? "," : "", n, n * 7919 % 1009 / 10 - 50, n * n % 997 / 10 - 50, 1000 + 37 * (n % 100)
    printf "\"opens\": \"%d:00\", \"closes\": \"%d:00\"}\n", 5 + n % 3, 11 + n % 3
  }
  printf "], \"tankers\": ["
  for (n = 0; n < farms / 8; n++) {
    printf "%s{\"name\": \"T%d\", \"capacity\": 28000, \"leaves\": \"4:30\"}\n", n ? "," : "", n
  }
  print "]}"
}' > day.json

"$PROGRAM" day.json "$examples/tricks.milk" --steps "${STEPS:-3000000}" > report

awk -v farms="$farms" '
  function minutes(time) { return substr(time, 1, 2) * 60 + substr(time, 4, 2) }
  function wrong(why) { print why ": " $0; failed = 1 }
  /^T[0-9]+:/ { load = 0 }
  /^  F[0-9]+ +[0-9]/ {
    n = substr($1, 2) + 0
    if (seen[n]++) wrong("collected twice")
    collected++
    load += 1000 + 37 * (n % 100)
    if (load > 28000) wrong("over capacity")
    if (minutes($3) < (5 + n % 3) * 60 || minutes($4) > (11 + n % 3) * 60) wrong("outside its window")
  }
  END {
    if (collected != farms) wrong("collected only " collected)
    exit failed
  }' report
