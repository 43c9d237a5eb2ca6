// Reads a day and its starting routes from JSON. README.md describes the format.
import json { Json }
import scan
import unicode
import ./day {
  Coordinate, Day, Farm, FarmId, Leg, Place, Point, Route, Run, RunLimit, Speed, Tanker,
  driving_minutes, has_no_farm_twice, times_listed, times_on,
}
import ./units { ClockTime, Km, Litres, Minutes, clock_text, parse_clock }

// `routes` has one for each tanker. No farm is in them twice, but some may be left out.
pub data Input { day: Day, routes: List<Route> }

pub data BadDay { message: Text }

type Name = Text where not it.is_blank(), "can't be blank"
type Offset = Km where -100_000 <= it <= 100_000
type Length = Km where 0 <= it <= 100_000

data DepotEntry { name: Name, x: Offset?, y: Offset? }

data FarmEntry {
  name: Name,
  x: Offset?,
  y: Offset?,
  litres: Litres,
  opens: Text = "00:00",
  closes: Text?,
  minutes: Minutes = 0,
}

data TankerEntry {
  name: Name,
  capacity: Litres,
  leaves: Text,
  back_by: Text?,
  runs: RunLimit = 1,
  unload_minutes: Minutes = 0,
  flexible_start: Bool = false,
  route: List<Text> = [],
}

data RoadEntry { from: Text, to: Text, km: Length, minutes: Minutes?, one_way: Bool = false }

data DayEntry {
  depot: DepotEntry,
  speed_kmh: Speed = 50,
  farms: List<FarmEntry>,
  tankers: List<TankerEntry>,
  roads: List<RoadEntry> = [],
}

DayEntry is Json

type Places = Map<Text, Place>

pub fn parse(text: Str) -> Input {
  claim if succeeds {
    result.day.allows(result.routes) and result.day.has_every_leg()
  }

  claim if succeeds { result.day.keeps_to_roads() }
  claim if succeeds { has_likely_openings(result.day) }

  entry = json.decode_strict<DayEntry>(text) catch e { fail BadDay { message: locate(e, text) } }
  places = name_places(entry)
  day = Day {
    farms: entry.farms.map(farm => read_farm(farm)),
    tankers: read_tankers(entry.tankers),
    depot_name: entry.depot.name,
    depot_point: read_point(entry.depot.name, entry.depot.x, entry.depot.y),
    farm_points: entry.farms.map(farm => read_point(farm.name, farm.x, farm.y)),
    speed_kmh: entry.speed_kmh,
    roads: read_roads(entry.roads, places, entry.speed_kmh),
  }

  check_legs_are_known(day)
  routes = read_routes(entry.tankers, places)

  // A day that fails these could be planned, but its report would mislead. Other mistakes come
  // first.
  check_ways_back(day)
  check_openings(day)
  check_names_differ("places", places.keys())
  check_names_differ("tankers", day.tankers.map(tanker => tanker.name))
  Input { day, routes }
}

// The library gives a line only for a name that it doesn't know, so this adds it for the rest.
fn locate(e: json.Error, text: Str) -> Text {
  if e.offset is some(at) and not "{e.reason}".starts_with("line ") {
    "line {scan.position(text, at).line}: {e}"
  } else {
    "{e}"
  }
}

fn name_places(entry: DayEntry) -> Places {
  var places = Places()
  places[entry.depot.name] = :depot
  for id, farm in entry.farms {
    if places.has(farm.name) { fail BadDay { message: "two places are named {farm.name}" } }
    places[farm.name] = :farm(id)
  }

  places
}

fn read_clock(owner: Str, text: Str) -> ClockTime {
  parse_clock(text) else fail BadDay { message: "{owner}: \"{text}\" isn't a time such as 05:30" }
}

const next_day_hint = "(for 1 a.m. the next day, write 25:00)"

// Reads the end of a window, which may be left open.
fn read_deadline(owner: Str, begins: ClockTime, text: Text?) -> ClockTime? {
  written = try text
  deadline = read_clock(owner, written)
  if deadline < begins {
    fail BadDay { message: "{owner}: {written} is before its start {next_day_hint}" }
  }

  deadline
}

fn read_point(owner: Str, x: Offset?, y: Offset?) -> Point? {
  match (x, y) {
    (some(east), some(north)) => Point { x: east.units, y: north.units }
    (none, none) => none
    else => fail BadDay { message: "{owner}: give both x and y, or neither" }
  }
}

fn read_farm(entry: FarmEntry) -> Farm {
  opens = read_clock(entry.name, entry.opens)
  closes = read_deadline(entry.name, opens, entry.closes)
  Farm { name: entry.name, litres: entry.litres, opens, closes, pumping: entry.minutes }
}

fn read_tankers(entries: [TankerEntry]) -> List<Tanker> {
  claim if succeeds {
    result.size == entries.size
      and every at, tanker in result { tanker.max_runs == entries[at].runs }
  }

  var names = Set<Text>()
  entries.map(entry => {
    if names.has(entry.name) {
      fail BadDay { message: "two tankers are named {entry.name}" }
    }

    names.add(entry.name)
    leaves = read_clock(entry.name, entry.leaves)
    back_by = read_deadline(entry.name, leaves, entry.back_by)
    Tanker {
      name: entry.name,
      capacity: entry.capacity,
      leaves,
      back_by,
      max_runs: entry.runs,
      unloading: entry.unload_minutes,
      has_flexible_start: entry.flexible_start,
    }
  })
}

fn read_roads(entries: [RoadEntry], places: Places, speed_kmh: Speed) -> Map<(Place, Place), Leg> {
  var roads = Map<(Place, Place), Leg>()
  for road in entries {
    (some(from), some(to)) = (places.get(road.from), places.get(road.to)) else {
      unknown = if places.has(road.from) { road.to } else { road.from }
      fail BadDay { message: "roads: no place is named {unknown}" }
    }

    if from == to {
      fail BadDay { message: "roads: one leads from {road.from} to itself" }
    }

    if roads.has((from, to)) or (not road.one_way and roads.has((to, from))) {
      fail BadDay { message: "roads: two join {road.from} and {road.to} in the same direction" }
    }

    metres = road.km.units
    leg = Leg { metres, minutes: road.minutes else driving_minutes(metres, speed_kmh) }
    roads[(from, to)] = leg
    if not road.one_way { roads[(to, from)] = leg }
  }

  roads
}

// A strategy may put any two places next to each other, so every leg needs a length.
fn check_legs_are_known(day: Day) {
  claim if succeeds { day.has_every_leg() }

  places = [Place.depot] + List.filled_by(day.farms.size, id => Place.farm(id))
  prove every place: Place {
    if day.has_place(place) {
      places[if place is :farm(id) { id + 1 } else { 0 }] == place
    }
  }

  for at, place in places {
    invariant every done in places[..at] {
      day.point_of(done) is not none or every other in places { are_joined(day, done, other) }
    }

    if day.point_of(place) is not none { continue }
    for other in places {
      if other == place or (day.roads.has((place, other)) and day.roads.has((other, place))) {
        continue
      }

      (name, other_name) = (day.name_of(place), day.name_of(other))
      fail BadDay { message: "{name} needs an x and a y, or a road to and from {other_name}" }
    }
  }
}

spec fn are_joined(day: Day, a: Place, b: Place) -> Bool {
  a == b or (day.roads.has((a, b)) and day.roads.has((b, a)))
}

// A way back that isn't listed would be a straight line, which may be the wrong way along the road.
fn check_ways_back(day: Day) {
  claim if succeeds { day.keeps_to_roads() }

  for (from, to), _ in day.roads {
    if day.roads.has((to, from)) { continue }
    fail BadDay {
      message: "roads: the one-way road from {day.name_of(from)} to {day.name_of(to)} needs a way back",
    }
  }
}

// An opening time that's long past when the first tanker leaves was probably meant for the next
// day.
fn check_openings(day: Day) {
  claim succeeds == has_likely_openings(day)

  earliest = day.tankers.map(tanker => tanker.leaves).min() else return
  for farm in day.farms {
    if farm.closes is none and 0 < farm.opens < earliest - 12 * 60 {
      problem = "opens at {clock_text(farm.opens)}, more than 12 hours before any tanker leaves"
      fail BadDay { message: "{farm.name}: {problem} {next_day_hint}" }
    }
  }
}

// Says that each farm with only an opening time has a tanker that leaves at most 12 hours after it.
spec fn has_likely_openings(day: Day) -> Bool {
  day.tankers.size == 0 or every farm in day.farms {
    if farm.opens > 0 and farm.closes is none {
      any tanker in day.tankers { tanker.leaves <= farm.opens + 12 * 60 }
    }
  }
}

// White space at either end of a name can't be seen in a report, so it can't tell two apart.
fn check_names_differ(kind: Str, names: [Text]) {
  var seen = Set<Text>()
  for name in names {
    trimmed = unicode.trim(name)
    if seen.has(trimmed) {
      fail BadDay {
        message: "two {kind} are named {trimmed}, apart from white space at either end",
      }
    }

    seen.add(trimmed)
  }
}

fn read_routes(tankers: [TankerEntry], places: Places) -> List<Route> {
  claim if succeeds { has_no_farm_twice(result) and result.size == tankers.size }
  claim if succeeds {
    every at, route in result {
      route.size <= tankers[at].runs and every run in route { run.size > 0 }
    }
  }

  var listed = Set<Int>(), routes = List<Route>()
  for tanker in tankers {
    var route = Route(), run = Run()
    for at, name in tanker.route {
      invariant every farm: FarmId {
        times_listed(routes, farm) + times_on(route, farm) + run.count_of(farm)
          == Int(listed.has(farm))
      }

      place = places.get(name)
        else fail BadDay { message: "{tanker.name}: no farm is named {name}" }
      if place is :farm(farm) {
        if listed.has(farm) { fail BadDay { message: "{name} is in the routes twice" } }
        listed.add(farm)
        run.push(farm)
      } else if run.is_empty() or at == tanker.route.size - 1 {
        fail BadDay { message: "{tanker.name}: in a route, {name} can only come between two farms" }
      } else {
        route.push(run.take())
      }
    }

    if not run.is_empty() { route.push(run) }
    if route.size > tanker.runs {
      fail BadDay {
        message: "{tanker.name}: its route has {route.size} runs, but it may make only {tanker.runs}",
      }
    }

    routes.push(route)
  }

  routes
}
