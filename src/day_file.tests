import random
import ./day_json { DayJson, FarmJson, RoadJson, TankerJson, two_farms }
import ./schedule
import ./units { clock_text }

// Most of these tests change this text, so that they can make mistakes that no DayJson holds.
const sample: Str = day_json.two_farms_text

const road_to_elm = `{"from": "Dairy", "to": "Elm", "km": 0.25, "one_way": true}`

// The sample without its last road, which is the way back from the one before.
fn without_way_back() -> Text { sample.replace(",\n   {road_to_elm}", "") }

fn complaint(written: Str, replacement: Str) -> Text {
  _ = parse(sample.replace(written, replacement)) catch e { return e.message }
  "accepted"
}

test "farms, tankers and routes are read, with their defaults" {
  Input { day, routes } = parse(sample)
  expect day.farms == [
    Farm { name: "Ash", litres: 900, opens: 300, closes: 1530, pumping: 9 },
    Farm { name: "Elm", litres: 700, opens: 0, closes: none, pumping: 0 },
  ]
  expect day.tankers == [
    Tanker { name: "Red", capacity: 2000, leaves: 270, back_by: 720 },
    Tanker { name: "Blue", capacity: 1000, leaves: 360, back_by: none },
  ]
  expect routes == [[[1, 0]], []]
}

test "a tanker makes one run and unloads in no time, unless it says otherwise" {
  given = sample.replace(`"06:00"`, `"06:00", "runs": 20, "unload_minutes": 1000000000`)
  expect parse(given).day.tankers.map(tanker => (tanker.max_runs, tanker.unloading))
    == [(1, 0), (20, 1_000_000_000)]
}

test "a number of runs or a time to unload that's out of range is refused" {
  (field, value) = each(
    ("runs", "0"),
    ("runs", "21"),
    ("runs", "1.5"),
    ("unload_minutes", "-1"),
    ("unload_minutes", "1000000001"),
  )
  expect complaint(`"06:00"`, `"06:00", ` + "\"{field}\": {value}").contains("tankers[1].{field}")
}

test "a tanker's start is fixed, unless it says otherwise" {
  is_flexible = each(true, false)
  given = sample.replace(`"06:00"`, `"06:00", "flexible_start": ` + "{is_flexible}")
  expect parse(given).day.tankers.map(tanker => tanker.has_flexible_start) == [false, is_flexible]
}

test "a flexible start that isn't true or false is refused by name" {
  value = each(`"yes"`, `"true"`, `""`, "1", "0", "null", "[]", "[true]", `{}`)
  expect complaint(`"06:00"`, `"06:00", "flexible_start": ` + value)
    .contains("tankers[1].flexible_start")
}

const misplaced_depot = "Red: in a route, Dairy can only come between two farms"

test "the depot's name ends one run and begins the next, if the tanker may make another" {
  two_runs = `["Elm", "Dairy", "Ash"]`
  allowed = sample.replace(`["Elm", "Ash"]`, two_runs + `, "runs": 2`)
  expect parse(allowed).routes == [[[1], [0]], []]
  expect complaint(`["Elm", "Ash"]`, two_runs)
    == "Red: its route has 2 runs, but it may make only 1"
}

test "the depot can't be first, last or twice in a row" {
  route = each(`["Dairy", "Elm"]`, `["Elm", "Dairy"]`, `["Elm", "Dairy", "Dairy", "Ash"]`)
  expect complaint(`["Elm", "Ash"]`, route + `, "runs": 20`) == misplaced_depot
}

test "a farm can't be on two of a tanker's runs" {
  expect complaint(`["Elm", "Ash"]`, `["Elm", "Dairy", "Elm"], "runs": 2`)
    == "Elm is in the routes twice"
}

test "a leg goes by its road, or else in a straight line" {
  day = parse(sample).day
  expect day.leg(:depot, :farm(0)) == Leg { metres: 5000, minutes: 5 }
  expect day.leg(:farm(0), :farm(1)) == Leg { metres: 7500, minutes: 8 }
  expect day.leg(:farm(1), :farm(0)) == Leg { metres: 7500, minutes: 8 }
  expect day.leg(:farm(1), :depot) == Leg { metres: 2000, minutes: 11 }
  expect day.leg(:depot, :farm(1)) == Leg { metres: 250, minutes: 1 }
}

test "the speed is 50 km/h unless it's given, on roads as well as in straight lines" {
  day = parse(sample.replace(`"speed_kmh": 60,`, "")).day
  expect day.leg(:depot, :farm(0)).minutes == 6 and day.leg(:farm(0), :farm(1)).minutes == 9
}

test "a place needs no position if roads join it to every other, both ways" {
  unplaced = without_way_back().replace(`"x": 0.25, "y": 0, `, "")
  expect parse(unplaced) fails BadDay {
    message: "Elm needs an x and a y, or a road to and from Dairy",
  }

  expect parse(unplaced.replace("true", "false")).day.leg(:depot, :farm(1)).metres == 2000
}

test "one-way roads can differ, and a place with no position needs both" {
  outward = `"roads": [{"from": "Dairy", "to": "Elm", "km": 3, "one_way": true},`
  unplaced = without_way_back().replace(`"x": 0.25, "y": 0, `, "")
  day = parse(unplaced.replace(`"roads": [`, outward)).day
  expect day.leg(:depot, :farm(1)).metres == 3000 and day.leg(:farm(1), :depot).metres == 2000
  expect parse(
    unplaced.replace(`"from": "Elm", "to": "Dairy"`, `"from": "Dairy", "to": "Elm"`)
  ) fails BadDay { message: "Elm needs an x and a y, or a road to and from Dairy" }
}

test "positions are read in metres, with their signs" {
  day = parse(sample.replace(`"x": 0, "y": 0`, `"x": -1.5, "y": 2.001`)).day
  expect day.depot_point == Point { x: -1500, y: 2001 }
  expect day.farm_points == [some(Point { x: 3000, y: -4000 }), some(Point { x: 250, y: 0 })]
}

test "a window may end when it starts, but no earlier" {
  expect complaint("25:30", "05:00") == "accepted" and complaint("12:00", "04:30") == "accepted"
  expect complaint("25:30", "04:59").starts_with("Ash: 04:59 is before its start")
  expect complaint("12:00", "04:29").starts_with("Red: 04:29 is before its start")
}

test "a mistake is refused by name" {
  expect complaint(`"name": "Elm"`, `"name": "Ash"`) == "two places are named Ash"
  expect complaint(`"name": "Elm"`, `"name": "Dairy"`) == "two places are named Dairy"
  expect complaint("Blue", " ").contains("can't be blank")
  expect complaint("Blue", "Red") == "two tankers are named Red"
  expect complaint(`["Elm", "Ash"]`, `["Elm", "Elm"]`) == "Elm is in the routes twice"
  expect complaint(`"06:00"`, `"06:00", "route": ["Ash"]`) == "Ash is in the routes twice"
  expect complaint(`["Elm", "Ash"]`, `["Dairy"]`) == misplaced_depot
  expect complaint(`["Elm", "Ash"]`, `["Oak"]`) == "Red: no farm is named Oak"
  expect complaint("04:30", "4.30") == `Red: "4.30" isn't a time such as 05:30`
  expect complaint("25:30", "01:30").starts_with("Ash: 01:30 is before its start")
  expect complaint(`"x": 3, `, "") == "Ash: give both x and y, or neither"
  expect complaint(`"to": "Elm"`, `"to": "Oak"`) == "roads: no place is named Oak"
  expect complaint(`"to": "Elm"`, `"to": "Ash"`) == "roads: one leads from Ash to itself"
  expect complaint(`"to": "Dairy"`, `"to": "Ash"`)
    == "roads: two join Elm and Ash in the same direction"
}

test "a misspelled field or a number out of range is refused with its line" {
  expect complaint("closes", "close")
    == `"farms[0]": line 3: close isn't allowed here. Did you mean closes?`
  expect complaint("700", "-1").starts_with(`line 4: "farms[1].litres"`)
  expect complaint("7.5", "100001").starts_with(`line 9: "roads[0].km"`)
  expect complaint(": 60", ": 0").starts_with("line 1: ")
}

test "a damaged file is refused, or has a length for every leg" (position: u16, byte: u8?) {
  var bytes = copy sample.bytes
  at = Int(position) % bytes.size
  if byte is some(new_byte) { bytes[at] = new_byte } else { _ = bytes.remove(at) }
  input = parse(bytes.utf8_lossy()) catch _ { return }
  places: List<Place> = [:depot, :farm(0), :farm(1)]
  for from in places {
    for to in places { _ = input.day.leg(from, to) }
  }
}

test "a way back has to be a road between the same two places" {
  expect parse(without_way_back()) fails BadDay {
    message: "roads: the one-way road from Elm to Dairy needs a way back",
  }

  expect complaint(road_to_elm, road_to_elm.replace("Elm", "Ash"))
    == "roads: the one-way road from Elm to Dairy needs a way back"
}

test "a mistake in a route is named before a missing way back" {
  expect parse(without_way_back().replace(`["Elm", "Ash"]`, `["Oak"]`)) fails BadDay {
    message: "Red: no farm is named Oak",
  }
}

const readme: Str = embed "../README.md"

test "the day in README.md is accepted" {
  from_example = readme.cut_text("```json").1 else panic("README.md shows a day")
  expect parse(from_example.cut_text("```").0) succeeds
}

type Joining = unlisted | two_way | only_there | only_back | there_and_back

// This tries every way to join three places. No straight line between them is 10 km long.
test "a day is accepted if each road has a way back, and then both ways are driven by road" {
  places = [("Dairy", Place.depot), ("Ash", Place.farm(0)), ("Elm", Place.farm(1))]
  joinings = [each(Joining.all), each(Joining.all), each(Joining.all)]
  var roads = List<RoadJson>(), lengths = List<(Place, Place, Int)>()
  for at, joining in joinings {
    ((name, place), (next_name, next)) = (places[at], places[(at + 1) % 3])
    if joining is :two_way | :only_there | :there_and_back {
      roads.push(RoadJson {
        from: name,
        to: next_name,
        km: Km(10 + at),
        one_way: joining != :two_way,
      })

      lengths.push((place, next, 10 + at))
    }

    if joining is :two_way { lengths.push((next, place, 10 + at)) }
    if joining is :only_back | :there_and_back {
      roads.push(RoadJson { from: next_name, to: name, km: Km(20 + at), one_way: true })
      lengths.push((next, place, 20 + at))
    }
  }

  text = DayJson { ..two_farms(), roads }.text()
  if joinings.any(joining => joining is :only_there | :only_back) {
    expect parse(text) fails BadDay { .. }
    return
  }

  day = parse(text).day
  for (from, to, km) in lengths { expect day.leg(from, to).metres == km * 1000 }
}

// Ash has only an opening time, and is at the depot. The first tanker, if there is one, collects
// it.
fn night_day(opens: Int, departures: [Int]) -> Text {
  DayJson {
    farms: [FarmJson { name: "Ash", x: 0, y: 0, litres: 1, opens: clock_text(opens) }],
    tankers: List.filled_by(departures.size, at => TankerJson {
      name: "T{at}",
      leaves: clock_text(departures[at]),
      route: if at == 0 { ["Ash"] } else { [] },
    }),
  }.text()
}

type TimeOfDay = Int where 0 <= it < 24 * 60
type Wait = Int where 0 <= it < 12 * 60

test "milk isn't collected before it's ready, if its time is written as a clock shows it" (
  leaves: TimeOfDay,
  wait: Wait,
) {
  ready = leaves + wait
  if ready == 24 * 60 { return }  // A clock shows 00:00, which means any time.
  input = parse(night_day(ready % (24 * 60), [leaves])) catch _ {
    expect ready > 24 * 60
    return
  }

  found = schedule.check(input.day, input.routes) else panic("nothing closes")
  expect found.shifts[0].trips[0].visits[0].begins >= ready
}

test "an opening time may be 12 hours before the earliest tanker, even an idle one, but no more" {
  departures = each([22 * 60, 23 * 60], [23 * 60, 22 * 60])
  expect parse(night_day(each(0, 10 * 60), departures)) succeeds
  expect parse(night_day(each(1, 10 * 60 - 1), departures)) fails BadDay { .. }
}

test "a day without tankers may have any opening time" (opens: ClockTime) {
  expect parse(night_day(opens, [])) succeeds
}

test "a mistake in a route is named before an early opening time" {
  expect parse(night_day(2 * 60, [22 * 60]).replace(`["Ash"]`, `["Oak"]`)) fails BadDay {
    message: "T0: no farm is named Oak",
  }
}

// These are written for JSON. Each word looks like the first, but is another name.
const look_alikes: List<Text> = ["Oak", "oak", "O ak", `O\u00a0ak`, `\u041eak`, `Oak\u200b`]

const paddings: List<Text> = [
  "",
  " ",
  "  ",
  `\t`,
  `\r\n`,
  `\u000b`,
  `\u00a0`,
  `\u2007`,
  `\u202f`,
  `\u3000`,
  ` \u00a0\t`,
]

fn padded(word: Str, edit rng: random.Rng) -> Text {
  paddings[rng.below(paddings.size)] + word + paddings[rng.below(paddings.size)]
}

test "two places, or two tankers, can't be the same word with other white space around it" (
  seed: u32,
) {
  (first, second, kind) =
    each(("Dairy", "Elm", "places"), ("Ash", "Elm", "places"), ("Red", "Blue", "tankers"))
  var rng = random.new(seed)
  word = each(look_alikes)
  (name, other_name) = (padded("Oak", edit rng), padded(word, edit rng))
  text = sample.replace(first, name).replace(second, other_name)
  if word != "Oak" {
    expect parse(text) succeeds
  } else if name == other_name {
    expect parse(text) fails BadDay { .. }
  } else {
    expect parse(text) fails BadDay {
      message: "two {kind} are named Oak, apart from white space at either end",
    }
  }
}

test "a lone name keeps its white space, and routes and roads have to match it" {
  day = parse(sample.replace("Ash", "Ash ").replace("Red", " Red")).day
  expect day.farms[0].name == "Ash " and day.tankers[0].name == " Red"
  expect complaint(`["Elm", "Ash"]`, `["Elm", "Ash "]`) == "Red: no farm is named Ash "
  expect complaint(`"from": "Ash"`, `"from": "Ash "`) == "roads: no place is named Ash "
}

test "a tanker may be named as a place is" {
  expect complaint("Blue", each("Ash", "Ash ")) == "accepted"
}

test "a mistake in a route is named before two names that look the same" {
  expect parse(sample.replace("Blue", "Red ").replace(`["Elm", "Ash"]`, `["Oak"]`)) fails BadDay {
    message: "Red: no farm is named Oak",
  }
}

test "a tanker's name that's repeated is named after earlier tankers' mistakes, and before its own" {
  repeated = sample.replace("Blue", "Red")
  expect parse(repeated.replace("04:30", "4.30")) fails BadDay {
    message: `Red: "4.30" isn't a time such as 05:30`,
  }

  expect parse(repeated.replace("06:00", "6.00")) fails BadDay {
    message: "two tankers are named Red",
  }
}
