import ./day { Farm }
import ./sample_days { along_a_road }

// The one valid plan has no slack anywhere.
fn tight_day() -> Day {
  var day = along_a_road([10, 20], 1)
  day.farms[0] = Farm { name: "a", litres: 400, opens: 75, closes: 80, pumping: 5 }
  day.farms[1] = Farm { name: "b", litres: 600, opens: 0, closes: 97, pumping: 7 }
  day.tankers[0] = Tanker { name: "T1", capacity: 1000, leaves: 60, back_by: 117 }
  day
}

test "a plan that just fits gets its timetable, with a wait for the farm to open" {
  visits: List<Visit> = [
    Visit { farm: 0, way: :straight, arrives: 70, begins: 75, ends: 80 },
    Visit { farm: 1, way: :straight, arrives: 90, begins: 90, ends: 97 },
  ]
  trip = Trip { leaves: 60, visits, way_back: :straight, back: 117, litres: 1000, metres: 40_000 }
  shift = Shift { trips: [trip], metres: 40_000 }
  expect check(tight_day(), sample_days.routes_of("ab"))
    == Schedule { shifts: [shift], metres: 40_000 }
}

test "one litre or one minute too many makes it invalid" {
  var day = tight_day()
  match each(0..4) {
    0 => day.tankers[0].capacity = 999
    1 => day.tankers[0].back_by = 116
    2 => day.farms[0].closes = 79
    else => day.farms[1].closes = 96
  }

  expect check(day, sample_days.routes_of("ab")) is none
}

// Collecting a, unloading and then collecting b leaves no slack anywhere.
fn tight_day_of_two_runs() -> Day {
  var day = tight_day()
  day.farms[1].closes = 147
  edit tanker = day.tankers[0]
  (tanker.capacity, tanker.back_by, tanker.max_runs, tanker.unloading) = (600, 167, 2, 30)
  day
}

test "a second run leaves once the first is unloaded, and the last unloading isn't counted" {
  day = tight_day_of_two_runs()
  shift = (check(day, sample_days.routes_of("a+b")) else panic("it just fits")).shifts[0]
  expect shift.trips.map(trip => (trip.leaves, trip.back, trip.litres))
    == [(60, 90, 400), (120, 167, 600)]
  expect shift.metres == 60_000
}

test "with two runs, one litre, minute or run too many makes it invalid" {
  var day = tight_day_of_two_runs()
  match each(0..5) {
    0 => day.tankers[0].capacity = 599
    1 => day.tankers[0].back_by = 166
    2 => day.farms[1].closes = 146
    3 => day.tankers[0].unloading = 31
    else => day.tankers[0].max_runs = 1
  }

  expect check(day, sample_days.routes_of("a+b")) is none
}

// From 0, the tanker finishes at a at 15, and then waits at b until 100, on either run.
fn day_with_a_wait(a_closes: Int) -> Day {
  var day = along_a_road([10, 20], 1)
  day.farms[0] = Farm { name: "a", litres: 100, opens: 0, closes: a_closes, pumping: 5 }
  day.farms[1].opens = 100
  edit tanker = day.tankers[0]
  (tanker.max_runs, tanker.unloading, tanker.has_flexible_start) = (2, 30, true)
  day
}

test "a flexible start saves as much of the waiting as an earlier farm's closing allows" {
  (route, waiting) = each(("ab", 75), ("a+b", 25))
  (closes, leaves) = each(
    (15, 0),
    (16, 1),
    (14 + waiting, waiting - 1),
    (15 + waiting, waiting),
    (16 + waiting, waiting),
  )
  shift =
    (check(day_with_a_wait(closes), sample_days.routes_of(route)) else panic("it fits")).shifts[0]
  expect shift.trips[0].leaves == leaves and shift.trips[0].visits[0].ends == leaves + 15
  expect shift.trips.last()?.back == 120
}

test "a wait at a farm counts in full, even if its pumping ends just as it closes" {
  var day = day_with_a_wait(55)
  day.farms[0].opens = 50
  shift = (check(day, sample_days.routes_of("ab")) else panic("it fits")).shifts[0]
  expect shift.trips[0].leaves == 40
}

test "a flexible start can be the last minute of the longest day" {
  var day = along_a_road([0], 1)
  (day.farms[0].opens, day.farms[0].pumping) = (5999, 1_000_000_000)
  day.tankers[0].has_flexible_start = true
  trip = (check(day, sample_days.routes_of("a")) else panic("it fits")).shifts[0].trips[0]
  expect trip.leaves == 5999 and trip.back == 1_000_005_999
}

test "a run without farms makes it invalid" {
  var day = along_a_road([10], 1)
  day.tankers[0].max_runs = 2
  expect check(day, [[[0], []]]) is none and check(day, [[[], [0]]]) is none
}

test "a farm that's left out, collected twice or unknown makes it invalid" {
  day = along_a_road([10, 20], 2)
  expect check(day, sample_days.routes_of("b/a"))?.metres == 60_000
  expect check(day, sample_days.routes_of("b/")) is none
  expect check(day, sample_days.routes_of("ab/b")) is none
  expect check(day, sample_days.routes_of("ab/c")) is none
  expect check(day, sample_days.routes_of("ab")) is none
}

expect check(along_a_road([], 0), []) == Schedule { shifts: [], metres: 0 }
