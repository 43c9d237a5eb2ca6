// The proofs stop where a timetable is handed to the report, so these tests read the text itself.
import random
import ./credit { Gain }
import ./day { Leg, Place, Route }
import ./model
import ./outcome { Job }
import ./parser
import ./sample_days { random_day, random_routes }
import ./schedule { Trip, Visit }
import ./score { Score }
import ./search { Effort }

const strategy = `tactic place(farm a) { best t in tankers { move a onto t } }`
  + `tactic shift { first a in farms, b in farms { improve { move a before b } } }`
  + `tactic main { each a in missed { place(a) } repeat { shift } }`

// Makes the whole day later, so that some run through the night.
fn delayed(take day: Day, minutes: Int) -> Day {
  for edit farm in day.farms {
    farm.opens += minutes
    if farm.closes is some(time) { farm.closes = time + minutes }
  }

  for edit tanker in day.tankers {
    tanker.leaves += minutes
    if tanker.back_by is some(time) { tanker.back_by = time + minutes }
  }

  day
}

fn searched(day: Day, routes: [Route], budget: Size, seed: u32) -> Outcome {
  outcome.find(day, routes, Job { tactics: parser.parse(strategy), main: 2, budget, seed })
}

fn random_outcome(seed: u32) -> (Day, Outcome) {
  var rng = random.new(seed)
  day = delayed(random_day(edit rng), [0, 9 * 60, 23 * 60, 47 * 60][rng.below(4)])
  routes = random_routes(day, edit rng)
  (day, searched(day, routes, rng.below(300), seed))
}

// A valid plan on a day that has no roads, a few or all of them. Each is just as long as a straight
// line, so that the length doesn't give it away.
fn road_outcome(seed: u32) -> (Day, Outcome) {
  var rng = random.new(seed), day = random_day(edit rng)
  for edit farm in day.farms { farm.closes = none }
  for edit tanker in day.tankers { (tanker.capacity, tanker.back_by) = (3000, none) }
  day.roads = Map()
  share = [0.0, 0.1, 0.5, 1.0][rng.below(4)]
  places = [Place.depot] + List.filled_by(day.farms.size, id => Place.farm(id))
  for from in places {
    for to in places {
      if from != to and rng.chance(share) { day.roads[(from, to)] = day.leg(from, to) }
    }
  }

  (day, searched(day, random_routes(day, edit rng), 100, seed))
}

// A valid plan with long waits, on which many farms close soon after they're collected.
fn waiting_outcome(seed: u32) -> (Day, Outcome) {
  var rng = random.new(seed), day = random_day(edit rng)
  for edit farm in day.farms { (farm.opens, farm.closes) = (rng.between(0, 200), none) }
  for edit tanker in day.tankers {
    (tanker.capacity, tanker.back_by, tanker.has_flexible_start) = (3000, none, false)
  }

  early = searched(day, random_routes(day, edit rng), 100, seed)
  for at, shift in (early.schedule else panic("any plan with every farm is valid")).shifts {
    day.tankers[at].has_flexible_start = true
    for visit in shift.trips.flat_map(trip => trip.visits) {
      if rng.chance(0.7) { day.farms[visit.farm].closes = visit.ends + rng.below(30) }
    }
  }

  (day, searched(day, early.best.routes(), 100, seed))
}

// A day with up to three tankers, whose capacities are close to what single farms have.
fn heavy_outcome(seed: u32) -> (Day, Outcome) {
  var rng = random.new(seed), day = random_day(edit rng)
  amounts = [0, 1, 2, 999, 1000, 1001]
  for edit farm in day.farms { farm.litres = amounts[rng.below(amounts.size)] }
  for edit tanker in day.tankers { tanker.capacity = amounts[rng.below(amounts.size)] }
  var routes = random_routes(day, edit rng)
  day.tankers.truncate(rng.between(0, 3))
  routes.truncate(day.tankers.size)
  (day, searched(day, routes, rng.below(300), seed))
}

// The report's paragraphs, as lines that have one space between their words.
fn paragraphs(day: Day, found: Outcome) -> List<List<Text>> {
  render(day, found)
    .split_text("\n\n")
    .map(paragraph => { paragraph.lines().map(line => line.words().list().join(" ")) })
}

fn clock(minutes: Int) -> Text {
  "{minutes / 600}{minutes / 60 % 10}:{minutes % 60 / 10}{minutes % 10}"
}

fn km(metres: Int) -> Text { (F64(metres) / 1000.0).to_fixed(3) }

fn litres_text(litres: Int) -> Text {
  if litres == 1 { "1 litre" } else { "{litres.with_commas()} litres" }
}

// The minutes that a tanker would spend waiting for farms to open, if it set off at `leaves`.
fn plain_waiting(day: Day, tanker: Tanker, route: Route) -> Int {
  var time = Int(tanker.leaves), waiting = 0
  places = model.places_on(route)
  for next in 1..places.size {
    time += day.leg(places[next - 1], places[next]).minutes
    if places[next] is :farm(id) {
      wait = max(day.farms[id].opens - time, 0)
      waiting += wait
      time += wait + day.farms[id].pumping
    } else {
      time += tanker.unloading
    }
  }

  waiting
}

// A flexible start is later by all the waiting, and then a minute earlier until nothing is late.
fn plain_start(day: Day, at: Size, route: Route) -> Int {
  tanker = day.tankers[at]
  if not tanker.has_flexible_start { return tanker.leaves }
  var later = copy day
  later.tankers[at].leaves += plain_waiting(day, tanker, route)
  while model.lateness(later, at, route).any(minutes => minutes > 0) {
    later.tankers[at].leaves -= 1
  }

  later.tankers[at].leaves
}

// A drive's length came from a road if making every road longer changes it.
fn plain_drive(day: Day, from: Place, to: Place) -> Text {
  if day.roads.is_empty() { return "" }
  var longer = copy day
  for ends, road in day.roads { longer.roads[ends] = Leg { ..road, metres: road.metres + 1 } }
  if longer.leg(from, to) == day.leg(from, to) { " straight" } else { " road" }
}

// Works out what the driver should be told from the day alone.
fn plain_timetable(day: Day, at: Size, route: Route) -> List<Text> {
  tanker = day.tankers[at]
  if route.is_empty() { return ["{tanker.name}: not needed"] }
  var time = plain_start(day, at, route), metres = 0
  heading = "stop arrive pump leave window litres{if day.roads.is_empty() { "" } else { " drive" }}"
  var rows: List<Text> = [heading, "Dairy {clock(time)}"]
  places = model.places_on(route)
  for next in 1..places.size {
    leg = day.leg(places[next - 1], places[next])
    arrives = time + leg.minutes
    metres += leg.metres
    drive = plain_drive(day, places[next - 1], places[next])
    :farm(id) = places[next] else {
      time = arrives + tanker.unloading
      leaves = if next < places.size - 1 { " {clock(time)}" } else { "" }
      rows.push("Dairy {clock(arrives)}{leaves}{drive}")
      continue
    }

    farm = day.farms[id]
    begins = max(arrives, farm.opens)
    time = begins + farm.pumping
    window = match (farm.opens, farm.closes) {
      (_, some(closes)) => "{clock(farm.opens)}-{clock(closes)}"
      (0, none) => "any time"
      (_, none) => "from {clock(farm.opens)}"
    }

    rows.push(
      "{farm.name} {clock(arrives)} {clock(begins)} {clock(time)} {window} {farm.litres}{drive}"
    )
  }

  loads = route.map(run => model.load(day, run).with_commas()).join(" + ")
  rows.insert(
    0,
    "{tanker.name}: {km(metres)} km, {loads} of {tanker.capacity.with_commas()} litres",
  )
  rows
}

test "each tanker is printed with its own timetable, if the plan is valid" (seed: u32) {
  (day, found) = each(random_outcome(seed), waiting_outcome(seed), road_outcome(seed))
  (printed, routes) = (paragraphs(day, found), found.best.routes())
  (missed, excess, late, _) = model.cost(day, routes)
  var timetables = List<List<Text>>()
  if missed + excess + late == 0 {
    for at, route in routes { timetables.push(plain_timetable(day, at, route)) }
  }

  expect printed[1..1 + timetables.size] == timetables
  expect printed[1 + timetables.size][0].starts_with("tactic attempts")
}

// Lists the faults of a plan, as the summary words them.
fn plain_faults(day: Day, routes: [Route]) -> List<Text> {
  var faults = List<Text>()
  for id, farm in day.farms {
    if not routes.any(route => model.farms_on(route).has(id)) {
      faults.push("{farm.name} isn't collected")
    }
  }

  for at, route in routes {
    tanker = day.tankers[at]
    for earlier, run in route {
      excess = model.load(day, run) - tanker.capacity
      which = if route.size == 1 { "" } else { " on run {earlier + 1}" }
      if excess > 0 {
        faults.push("{tanker.name} is {litres_text(excess)} over capacity{which}")
      }
    }

    for stop, minutes in model.lateness(day, at, route) {
      place = day.name_of(model.places_on(route)[stop])
      if minutes > 0 {
        faults.push("{tanker.name} is {minutes.with_noun("minute", "minutes")} late at {place}")
      }
    }
  }

  faults
}

// Names each farm that would overload whichever tanker collected it, even on a run of its own.
fn plain_oversized(day: Day) -> List<Text> {
  largest = day.tankers.sorted_by(tanker => tanker.capacity).last() else return []
  holds = "the largest tanker holds {largest.capacity.with_commas()}"
  day.farms
    .filter(farm => day.tankers.all(tanker => farm.litres > tanker.capacity))
    .map(farm => "{farm.name} has {litres_text(farm.litres)}, but {holds}.")
}

test "the summary has both plans' lengths and faults, and any farm that's too large" (seed: u32) {
  (day, found) = each(random_outcome(seed), heavy_outcome(seed))
  (start, best) = (found.start.routes(), found.best.routes())
  (was, now) = (model.cost(day, start).3, model.cost(day, best).3)
  (old_faults, faults) = (plain_faults(day, start), plain_faults(day, best))
  verdict = if old_faults.is_empty() { "valid" } else { "not valid" }
  var lines: List<Text> = ["Starting plan: {km(was)} km, {verdict}"]
  lines += old_faults.first_items(10)
  if old_faults.size > 10 { lines.push("and {old_faults.size - 10} more") }
  if not faults.is_empty() {
    lines.push("No valid plan was found. In the closest one:")
    lines += faults
  } else if not old_faults.is_empty() {
    lines.push("Best plan: {km(now)} km, valid")
  } else if now == was {
    lines.push("Best plan: {km(now)} km, the same length")
  } else {
    lines.push("Best plan: {km(now)} km, {km(was - now)} km shorter")
  }

  lines += plain_oversized(day)
  summary_lines = paragraphs(day, found)[0]
  expect summary_lines[..summary_lines.size - 1] == lines
}

test "the random reports have several timetables, or none" {
  outcomes = List.filled_by(100, seed => random_outcome(u32(seed)).1)
  expect outcomes.count(found => found.schedule is none) >= 5
  expect outcomes.count(found => {
    found.schedule is not none and found.best.routes().all(route => not route.is_empty())
  }) >= 5

  expect outcomes.count(found => {
    found.schedule is not none and found.best.routes().any(route => route.size > 1)
  }) >= 5
}

test "the random reports have several farms that are too large, none, and no tankers" {
  days = List.filled_by(100, seed => heavy_outcome(u32(seed)).0)
  expect days.count(day => plain_oversized(day).size > 1) >= 5
  expect days.count(day => not day.tankers.is_empty() and plain_oversized(day).is_empty()) >= 5
  expect days.count(day => day.tankers.is_empty()) >= 5
}

test "the random reports have flexible starts that save all of the waiting, and only some" {
  var all_saved = 0, some_saved = 0
  for seed in 0..100 {
    (day, found) = waiting_outcome(u32(seed))
    for at, route in found.best.routes() {
      delay = plain_start(day, at, route) - day.tankers[at].leaves
      if delay == 0 { continue }
      if delay == plain_waiting(day, day.tankers[at], route) {
        all_saved += 1
      } else {
        some_saved += 1
      }
    }
  }

  expect all_saved >= 5 and some_saved >= 5
}

test "several runs have a load each, and a row for each unloading" {
  day = sample_days.along_a_road([10, 20], 1)
  (a, b) = (
    Visit { farm: 0, way: :straight, arrives: 10, begins: 10, ends: 10 },
    Visit { farm: 1, way: :straight, arrives: 70, begins: 70, ends: 70 },
  )
  trips: List<Trip> = [
    Trip { leaves: 0, visits: [a], way_back: :straight, back: 20, litres: 1000, metres: 20_000 },
    Trip { leaves: 50, visits: [b], way_back: :straight, back: 90, litres: 100, metres: 40_000 },
  ]
  expect timetable(day, day.tankers[0], Shift { trips, metres: 60_000 }) == """
    T1: 60.000 km, 1,000 + 100 of 1,000 litres
      stop   arrive  pump   leave  window    litres
      Dairy                 00:00
      a      00:10   00:10  00:10  any time     100
      Dairy  00:20          00:50
      b      01:10   01:10  01:10  any time     100
      Dairy  01:30

    """
}

test "each of a tactic's figures is under its own heading" {
  repair = TacticResult {
    name: "repair",
    effort: Effort { attempts: 9, successes: 8, steps: 3000 },
    gain: Gain {
      moves: 7,
      saved: Score { missed_farms: 6, excess_litres: 5000, late_minutes: -4, metres: -2000 },
    },
  }

  level = TacticResult {
    name: "level",
    effort: Effort { attempts: 1, successes: 0, steps: 2 },
    gain: Gain { moves: 1 },
  }

  expect tactics_table([repair, level]) == """
    tactic  attempts  successes  steps  moves kept  farms placed  overload cut  lateness cut  km saved  km/1000 steps
    repair         9          8  3,000           7             6         5,000            -4    -2.000         -0.667
    level          1          0      2           1             0             0             0     0.000          0.000

    """
}
