#!/bin/sh
# Runs the built program on days that are large in both their size and their numbers.
set -eu

# Red collects $1 farms that close at 09:00, and then $1 that each pump for the longest time allowed.
# That's valid, but the other way around it's late by about $1 * $1 billion minutes. Blue's one farm
# is beside Red's last.
write_day() {
  awk -v half="$1" 'BEGIN {
    printf "{\"depot\": {\"name\": \"Dairy\", \"x\": 0, \"y\": 0}, \"speed_kmh\": 60, \"farms\": ["
    for (n = 1; n <= 2 * half; n++) {
      printf "{\"name\": \"F%d\", \"x\": %d, \"y\": 0, \"litres\": %d, %s},\n", n, n == 2 * half,
        n == 2 * half, n <= half ? "\"closes\": \"9:00\"" : "\"minutes\": 1000000000"
    }
    printf "{\"name\": \"Far\", \"x\": 1, \"y\": 0, \"litres\": 0}], \"tankers\": ["
    printf "{\"name\": \"Red\", \"capacity\": 1, \"leaves\": \"5:00\", \"route\": [\"F1\""
    for (n = 2; n <= 2 * half; n++) printf ", \"F%d\"", n
    print "]}, {\"name\": \"Blue\", \"capacity\": 1, \"leaves\": \"5:00\", \"route\": [\"Far\"]}]}"
  }' > day.json
}

# This turns Red's run around and back 20 times, and then gives it Blue's farm. Two farms that are
# alike trade places after each turn, so that no turn goes round in a circle and loses its credit.
cat > turns.milk <<'END'
tactic spoil(farm a, farm b) { reverse a to b }
tactic mend(farm a, farm b) { reverse a to b }
tactic main {
  first a in farms, b in farms by litres, c in farms after a, d in farms after c {
    each e in farms after d top 20 { spoil(a, b); swap e with c; mend(a, b); swap e with d }
  }
  first t in tankers, a in farms not on t { move a onto t }
}
END

# Each turn makes $1 farms late by $1 billion minutes, less the 238 that they had to spare.
expect_lateness_cut() {
  write_day "$1"
  "$PROGRAM" day.json turns.milk > report
  grep -qxF 'Best plan: 2.000 km, 2.000 km shorter' report
  grep -qE "^spoil +20 +20 +40 +20 +-$2 +0.000 +0.000$" report
  grep -qE "^mend +20 +20 +40 +20 +$2 +0.000 +0.000$" report
}

# Here each plan's lateness fits in 64 bits, but a tactic's total doesn't.
expect_lateness_cut 25000 12,499,999,999,881,000,000

# Here one plan's doesn't either.
expect_lateness_cut 100000 199,999,999,999,524,000,000
