import ./day { Farm }
import ./sample_days { along_a_road }

// The one valid plan has no slack anywhere.
fn tight_day() -> Day {
  var day = along_a_road([10, 20], 1)
  day.farms[0] = Farm { name: "a", litres: 400, opens: 75, closes: 80, pumping: 5 }
  day.farms[1] = Farm { name: "b", litres: 600, opens: 0, closes: 97, pumping: 7 }
  day.tankers[0] = Tanker { name: "T1", capacity: 1000, leaves: 60, back_by: 117 }
  day
}

test "a plan that just fits gets its timetable, with a wait for the farm to open" {
  visits: List<Visit> = [
    Visit { farm: 0, arrives: 70, begins: 75, ends: 80 },
    Visit { farm: 1, arrives: 90, begins: 90, ends: 97 },
  ]
  trip = Trip { visits, back: 117, litres: 1000, metres: 40_000 }
  expect check(tight_day(), [[0, 1]]) == Schedule { trips: [trip], metres: 40_000 }
}

test "one litre or one minute too many makes it invalid" {
  var day = tight_day()
  match each(0..4) {
    0 => day.tankers[0].capacity = 999
    1 => day.tankers[0].back_by = 116
    2 => day.farms[0].closes = 79
    else => day.farms[1].closes = 96
  }

  expect check(day, [[0, 1]]) is none
}

test "a farm that's left out, collected twice or unknown makes it invalid" {
  day = along_a_road([10, 20], 2)
  expect check(day, [[1], [0]])?.metres == 60_000
  expect check(day, [[1], []]) is none
  expect check(day, [[0, 1], [1]]) is none
  expect check(day, [[0, 1], [2]]) is none
  expect check(day, [[0, 1]]) is none
}

expect check(along_a_road([], 0), []) == Schedule { trips: [], metres: 0 }
