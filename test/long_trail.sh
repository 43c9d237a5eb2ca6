#!/bin/sh
# Makes nearly a million moves on a day of 2,000 farms, all on the way to the plan that's printed.
set -eu

# Each tanker has eight farms. They're all in one place, so no score tells two orders of them apart.
# One more is left out, and placing it at the end makes the best plan.
awk 'BEGIN {
  printf "{\"depot\": {\"name\": \"Dairy\", \"x\": 0, \"y\": 0}, \"farms\": ["
  for (n = 0; n <= 2000; n++) {
    printf "%s{\"name\": \"F%d\", \"x\": 1, \"y\": 0, \"litres\": 1}\n", n ? "," : "", n
  }
  printf "], \"tankers\": ["
  for (t = 0; t < 250; t++) {
    printf "%s{\"name\": \"T%d\", \"capacity\": 9, \"leaves\": \"5:00\", \"route\": [", t ? "," : "", t
    for (n = 0; n < 8; n++) printf "%s\"F%d\"", n ? ", " : "", 8 * t + n
    print "]}"
  }
  print "]}"
}' > day.json

cat > walk.milk <<'END'
# The first farm becomes the last, by 1,999 swaps that each make new routes.
tactic shift { first a in farms { each b in farms near a { swap a with b } } }

# One run goes all the way round, by a circle of 8 moves.
tactic spin { first t in tankers { each a in farms on t { move a onto t } } }

tactic main {
  repeat 490 { shift; spin }
  first a in missed, t in tankers { move a onto t }
}
END

"$PROGRAM" day.json walk.milk > report
grep -qE '^shift +490 +490 +980,980 +979,510 +0 +0.000 +0.000$' report
grep -qE '^spin +490 +490 +5,390 +0 +0 +0.000 +0.000$' report
grep -qE '^main +1 +1 +986,375 +979,511 +1 +0.000 +0.000$' report
grep -qxF 'Tried, but added nothing to the plan: spin' report
