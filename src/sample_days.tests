// Days for the other modules' tests.
import random
import ./day { Day, Farm, Leg, Point, Route, Run, Tanker }

// The depot is at 0 on a straight road, and farms a, b, c and so on are at these kilometres. Each
// has 100 litres and is always open. Tankers hold 1,000 litres, and drive a kilometre a minute.
pub fn along_a_road(kms: [u8], tankers: u8) -> Day {
  Day {
    farms: List.filled_by(kms.size, id => {
      Farm { name: "{Char(u8(97 + id))}", litres: 100, opens: 0, closes: none, pumping: 0 }
    }),
    tankers: List.filled_by(tankers, id => {
      Tanker { name: "T{id + 1}", capacity: 1000, leaves: 0, back_by: none }
    }),
    depot_name: "Dairy",
    depot_point: Point { x: 0, y: 0 },
    farm_points: kms.map(km => some(Point { x: Int(km) * 1000, y: 0 })),
    speed_kmh: 60,
    roads: Map(),
  }
}

// Few enough that generated moves often name the same ones.
pub const farm_count = 6
pub const tanker_count = 3

// A day on which some plans are valid, and many are overloaded or late. On most days, some tankers
// may make several runs, and some have a flexible start.
pub fn random_day(edit rng: random.Rng) -> Day {
  var day = along_a_road([0; farm_count], tanker_count)
  for id, edit farm in day.farms {
    farm.litres = rng.between(0, 5) * 100
    farm.opens = rng.between(0, 30)
    farm.closes = if rng.chance(0.5) { farm.opens + rng.between(20, 90) } else { none }
    farm.pumping = rng.between(0, 9)
    day.farm_points[id] = Point { x: rng.between(-9, 9) * 1000, y: rng.between(-9, 9) * 1000 }
  }

  most_runs = rng.between(1, 4)
  for edit tanker in day.tankers {
    tanker.capacity = rng.between(5, 12) * 100
    tanker.leaves = rng.between(0, 20)
    tanker.back_by = if rng.chance(0.5) { rng.between(80, 140) } else { none }
    tanker.max_runs = rng.between(1, most_runs)
    tanker.unloading = rng.between(0, 12)
  }

  // Most of these roads have no way back, which a day's file would be refused for. That's wanted:
  // nothing after the reading relies on a way back, and a drive that's looked up the wrong way
  // round then gets the wrong mark, as well as the wrong length and time.
  for from in 0..farm_count {
    to = rng.below(farm_count)
    day.roads[(:farm(from), if to == from { :depot } else { :farm(to) })] = Leg {
      metres: rng.below(30_000),
      minutes: rng.below(30),
    }
  }

  for edit tanker in day.tankers { tanker.has_flexible_start = rng.chance(0.5) }

  day
}

// These may leave farms out.
pub fn random_routes(day: Day, edit rng: random.Rng) -> List<Route> {
  var routes = day.tankers.map(tanker => List.filled(tanker.max_runs, Run()))
  for farm in 0..day.farms.size {
    if rng.chance(0.1) { continue }
    edit route = routes[rng.below(tanker_count)]
    edit run = route[rng.below(route.size)]
    run.insert(rng.below(run.size + 1), farm)
  }

  routes.map(route => route.filter(run => not run.is_empty()))
}

// Reads routes that are written as "ab+c/de/", for three tankers. The first unloads between b and
// c, and the last is empty.
pub fn routes_of(text: Str) -> List<Route> {
  text.split('/').map(route => {
    runs = route.split('+').filter(names => not names.is_empty())
    runs.map(names => names.bytes.map(name => Size(Int(name) - 97)))
  })
}

pub fn spelled(routes: [Route]) -> Text {
  routes.map(route => route.map(run => names_of(run)).join("+")).join("/")
}

pub fn names_of(farms: [Size]) -> Text { farms.map(farm => "{Char(u8(97 + farm))}").join("") }
