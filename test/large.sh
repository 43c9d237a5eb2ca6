#!/bin/sh
# Plans a large dairy's day from nothing, and checks the printed timetable against the input.
set -eu
. "$(dirname "$0")/helpers/plan_day.sh"
examples="$(dirname "$0")/../examples"
farms=${FARMS:-2000}

plan_day "$examples/tricks.milk" "${STEPS:-3000000}" \
  -v farms="$farms" -v width=100 -v scatter=1 -v litres=1000 -v extra=37 -v sizes=100 -v hours=6 \
  -v tankers=$(((farms + 7) / 8)) -v capacity=28000 -v runs=1 -v unloading=0
