# Checks a report's timetables against the day that write_day.awk prints for the same variables.
function minutes(time) { return substr(time, 1, 2) * 60 + substr(time, 4, 2) }
function wrong(why) { print why ": " $0; failed = 1 }

/^T[0-9]+:/ { load = 0; made = 1; left = 0 }

# Between two runs, the depot's row has both an arrival and a departure.
/^  Dairy/ && NF == 3 {
  if (++made > runs) wrong("too many runs")
  if (minutes($2) < left || minutes($3) < minutes($2) + unloading) wrong("left before unloading")
  load = 0
  left = minutes($3)
}

/^  F[0-9]+ +[0-9]/ {
  n = substr($1, 2) + 0
  if (seen[n]++) wrong("collected twice")
  collected++
  load += litres + extra * (n % sizes)
  if (load > capacity) wrong("over capacity")
  if (minutes($2) < left) wrong("arrived before leaving")
  left = minutes($4)
  opens = (5 + n % 3) * 60
  if (minutes($3) < opens || left > opens + hours * 60) wrong("outside its window")
}

END {
  if (collected != farms) wrong("collected only " collected)
  exit failed
}
