// Reads a day and its starting routes from JSON. README.md describes the format. An entry is
// checked here as it's read, and day_checks.stet has the rules for the day as a whole.
import json { Json }
import scan
import ./day {
  Coordinate, Day, Farm, FarmId, Leg, Place, Point, Route, Run, RunLimit, Speed, Tanker, TankerId,
  driving_minutes, has_no_farm_twice, times_listed, times_on,
}
import ./day_checks { BadDay, add_name, has_likely_openings, next_day_hint }
import ./units { ClockTime, Km, Litres, Minutes, parse_clock }

// `routes` has one for each tanker. No farm is in them twice, but some may be left out.
pub data Input { day: Day, routes: List<Route> }

type Name = Text where not it.is_blank(), "can't be blank"
type Offset = Km where -100_000 <= it <= 100_000
type Length = Km where 0 <= it <= 100_000

data DepotEntry { name: Name, x: Offset?, y: Offset? }

data FarmEntry {
  name: Name,
  x: Offset?,
  y: Offset?,
  litres: Litres,
  opens: Text = "00:00",
  closes: Text?,
  minutes: Minutes = 0,
}

data TankerEntry {
  name: Name,
  capacity: Litres,
  leaves: Text,
  back_by: Text?,
  runs: RunLimit = 1,
  unload_minutes: Minutes = 0,
  flexible_start: Bool = false,
  route: List<Text> = [],
}

data RoadEntry { from: Text, to: Text, km: Length, minutes: Minutes?, one_way: Bool = false }

data DayEntry {
  depot: DepotEntry,
  speed_kmh: Speed = 50,
  farms: List<FarmEntry>,
  tankers: List<TankerEntry>,
  roads: List<RoadEntry> = [],
}

DayEntry is Json

type Places = Map<Text, Place>

// Fails with the first mistake that it meets, so the order of its steps decides which one is named.
pub fn parse(text: Str) -> Input {
  claim if succeeds {
    result.day.allows(result.routes) and result.day.has_every_leg()
  }

  claim if succeeds { result.day.keeps_to_roads() }
  claim if succeeds { has_likely_openings(result.day) }

  entry = json.decode_strict<DayEntry>(text) catch e { fail BadDay { message: locate(e, text) } }
  places = name_places(entry)
  day = Day {
    farms: entry.farms.map(farm => read_farm(farm)),
    tankers: read_tankers(entry.tankers),
    depot_name: entry.depot.name,
    depot_point: read_point(entry.depot.name, entry.depot.x, entry.depot.y),
    farm_points: entry.farms.map(farm => read_point(farm.name, farm.x, farm.y)),
    speed_kmh: entry.speed_kmh,
    roads: read_roads(entry.roads, places, entry.speed_kmh),
  }

  day_checks.check_legs_are_known(day)
  routes = read_routes(entry.tankers, places)
  day_checks.check_not_misleading(day)
  Input { day, routes }
}

// The library gives a line only for a name that it doesn't know, so this adds it for the rest.
fn locate(e: json.Error, text: Str) -> Text {
  if e.offset is some(at) and not "{e.reason}".starts_with("line ") {
    "line {scan.position(text, at).line}: {e}"
  } else {
    "{e}"
  }
}

fn name_places(entry: DayEntry) -> Places {
  var places = Places()
  places[entry.depot.name] = :depot
  for id, farm in entry.farms { add_name(edit places, :places, farm.name, :farm(id)) }
  places
}

fn read_clock(owner: Str, text: Str) -> ClockTime {
  parse_clock(text) else fail BadDay { message: "{owner}: \"{text}\" isn't a time such as 05:30" }
}

// Reads the end of a window, which may be left open.
fn read_deadline(owner: Str, begins: ClockTime, text: Text?) -> ClockTime? {
  written = try text
  deadline = read_clock(owner, written)
  if deadline < begins {
    fail BadDay { message: "{owner}: {written} is before its start {next_day_hint}" }
  }

  deadline
}

fn read_point(owner: Str, x: Offset?, y: Offset?) -> Point? {
  match (x, y) {
    (some(east), some(north)) => Point { x: east.units, y: north.units }
    (none, none) => none
    else => fail BadDay { message: "{owner}: give both x and y, or neither" }
  }
}

fn read_farm(entry: FarmEntry) -> Farm {
  opens = read_clock(entry.name, entry.opens)
  closes = read_deadline(entry.name, opens, entry.closes)
  Farm { name: entry.name, litres: entry.litres, opens, closes, pumping: entry.minutes }
}

fn read_tankers(entries: [TankerEntry]) -> List<Tanker> {
  claim if succeeds {
    result.size == entries.size
      and every at, tanker in result { tanker.max_runs == entries[at].runs }
  }

  var ids = Map<Text, TankerId>()
  List.filled_by(entries.size, id => {
    add_name(edit ids, :tankers, entries[id].name, id)
    read_tanker(entries[id])
  })
}

fn read_tanker(entry: TankerEntry) -> Tanker {
  leaves = read_clock(entry.name, entry.leaves)
  back_by = read_deadline(entry.name, leaves, entry.back_by)
  Tanker {
    name: entry.name,
    capacity: entry.capacity,
    leaves,
    back_by,
    max_runs: entry.runs,
    unloading: entry.unload_minutes,
    has_flexible_start: entry.flexible_start,
  }
}

fn read_roads(entries: [RoadEntry], places: Places, speed_kmh: Speed) -> Map<(Place, Place), Leg> {
  var roads = Map<(Place, Place), Leg>()
  for road in entries {
    (some(from), some(to)) = (places.get(road.from), places.get(road.to)) else {
      unknown = if places.has(road.from) { road.to } else { road.from }
      fail BadDay { message: "roads: no place is named {unknown}" }
    }

    if from == to {
      fail BadDay { message: "roads: one leads from {road.from} to itself" }
    }

    if roads.has((from, to)) or (not road.one_way and roads.has((to, from))) {
      fail BadDay { message: "roads: two join {road.from} and {road.to} in the same direction" }
    }

    metres = road.km.units
    leg = Leg { metres, minutes: road.minutes else driving_minutes(metres, speed_kmh) }
    roads[(from, to)] = leg
    if not road.one_way { roads[(to, from)] = leg }
  }

  roads
}

fn read_routes(tankers: [TankerEntry], places: Places) -> List<Route> {
  claim if succeeds { has_no_farm_twice(result) and result.size == tankers.size }
  claim if succeeds {
    every at, route in result {
      route.size <= tankers[at].runs and every run in route { run.size > 0 }
    }
  }

  var listed = Set<Int>(), routes = List<Route>()
  for tanker in tankers {
    var route = Route(), run = Run()
    for at, name in tanker.route {
      invariant every farm: FarmId {
        times_listed(routes, farm) + times_on(route, farm) + run.count_of(farm)
          == Int(listed.has(farm))
      }

      place = places.get(name)
        else fail BadDay { message: "{tanker.name}: no farm is named {name}" }
      if place is :farm(farm) {
        if listed.has(farm) { fail BadDay { message: "{name} is in the routes twice" } }
        listed.add(farm)
        run.push(farm)
      } else if run.is_empty() or at == tanker.route.size - 1 {
        fail BadDay { message: "{tanker.name}: in a route, {name} can only come between two farms" }
      } else {
        route.push(run.take())
      }
    }

    if not run.is_empty() { route.push(run) }
    if route.size > tanker.runs {
      fail BadDay {
        message: "{tanker.name}: its route has {route.size} runs, but it may make only {tanker.runs}",
      }
    }

    routes.push(route)
  }

  routes
}
