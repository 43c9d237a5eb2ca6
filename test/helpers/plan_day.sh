# Plans a day from nothing with the strategy in the file $1, in up to $2 steps, and checks the printed
# timetables against it. The other arguments set write_day.awk's variables, as in `-v farms=120`.
plan_day() {
  helpers="$(dirname "$0")/helpers" strategy=$1 steps=$2
  shift 2
  awk "$@" -f "$helpers/write_day.awk" > day.json
  "$PROGRAM" day.json "$strategy" --steps "$steps" > report
  awk "$@" -f "$helpers/check_timetables.awk" report
}
