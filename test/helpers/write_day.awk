# Prints a day with empty routes, as JSON. These variables describe it:
#   farms, width, scatter     The farms lie in a square that's `width` km across, with the depot in
#                             the middle. Another `scatter` gives them other positions.
#   litres, extra, sizes      Farm n has litres + extra * (n % sizes) litres.
#   hours                     It opens at 5, 6 or 7, and closes this much later.
#   tankers, capacity, runs   The tankers are all alike.
#   unloading                 The minutes between two runs.
BEGIN {
  printf "{\"depot\": {\"name\": \"Dairy\", \"x\": 0, \"y\": 0}, \"farms\": ["
  for (n = 0; n < farms; n++) {
    x = (n * 7919 % 1009 - 500) * width / 1000
    y = (n * n * scatter % 997 - 500) * width / 1000
    printf "%s{\"name\": \"F%d\", \"x\": %.2f, \"y\": %.2f, ", n ? "," : "", n, x, y
    printf "\"litres\": %d, \"minutes\": 10, ", litres + extra * (n % sizes)
    printf "\"opens\": \"%d:00\", \"closes\": \"%d:00\"}\n", 5 + n % 3, 5 + n % 3 + hours
  }
  printf "], \"tankers\": ["
  for (n = 0; n < tankers; n++) {
    printf "%s{\"name\": \"T%d\", \"capacity\": %d, \"leaves\": \"4:30\", ", n ? "," : "", n, capacity
    printf "\"runs\": %d, \"unload_minutes\": %d}\n", runs, unloading
  }
  print "]}"
}
