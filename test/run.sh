#!/bin/sh
# Runs the built program, $PROGRAM, on the example in README.md. It runs in an empty folder.
set -eu
examples="$(dirname "$0")/../examples"

"$PROGRAM" "$examples/valley.json" "$examples/tricks.milk" > report
grep -qxF 'Best plan: 144.637 km, 138.786 km shorter' report

# Each line of the report that README.md shows is in the real one.
sed -n '/^```text$/,/^```$/p' "$examples/../README.md" | grep -vE '^(```|\.\.\.|$)' > shown
test -s shown
grep -xFf shown report | diff shown -

# The same input gives the same report.
"$PROGRAM" "$examples/valley.json" "$examples/tricks.milk" | diff report -

# A farm whose litres are mistyped is named, though the search runs and finds no plan.
sed 's/"litres": 5300,/"litres": 53000,/' "$examples/valley.json" > mistyped.json
status=0
"$PROGRAM" mistyped.json "$examples/tricks.milk" > report || status=$?
test "$status" = 1
grep -qxF 'Ashgrove has 53,000 litres, but the largest tanker holds 22,000.' report

# With no --steps, an endless strategy gets a million.
echo 'tactic main { repeat { skip } }' > endless.milk
"$PROGRAM" "$examples/valley.json" endless.milk > report
grep -qxF 'The strategy was stopped at its budget of 1,000,000 steps.' report

# The deepest nesting that's allowed fits on the stack.
awk 'BEGIN {
  printf "tactic main {"
  for (i = 1; i < 500; i++) printf " best a%d in farms top 1 {", i
  printf " skip"
  for (i = 0; i < 500; i++) printf " }"
}' > deep.milk
"$PROGRAM" "$examples/valley.json" deep.milk > report
grep -qxF 'The strategy finished in 501 steps.' report
