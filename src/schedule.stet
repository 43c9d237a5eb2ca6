// What makes a plan valid, and the check that every plan passes before it's printed. It shares
// nothing with the scores that steer a search, so a slip in those can't get a bad plan printed.
part proofs/schedule

import ./day { Day, FarmId, Leg, Place, Route, Run, Tanker, Way, times_listed, times_on }
import ./units { ClockTime }

// `way` is for the drive there. Pumping runs from `begins` to `ends`.
pub data Visit { farm: FarmId, way: Way, arrives: Int, begins: Int, ends: Int }

// One run's timetable.
pub data Trip {
  leaves: Int,
  visits: List<Visit>,
  way_back: Way,
  back: Int,
  litres: Int,
  metres: Int,
}

// One tanker's timetable. A tanker with no trips stays at the depot.
pub data Shift { trips: List<Trip>, metres: Int }

// Has a shift for each tanker.
pub data Schedule { shifts: List<Shift>, metres: Int }

// ---- The rules, for routes

// `check` panics rather than drive a leg that has no length, so it never relies on this default.
spec fn leg_of(day: Day, from: Place, to: Place) -> Leg {
  day.find_leg(from, to) else Leg { metres: 0, minutes: 0 }
}

pub spec fn last_place(run: [FarmId]) -> Place {
  if run.size == 0 { :depot } else { :farm(run[run.size - 1]) }
}

pub spec fn in_time(time: Int, deadline: Int?) -> Bool {
  if deadline is some(latest) { time <= latest } else { true }
}

// The earliest that a tanker can have collected these farms, waiting for each one to open.
pub spec fn finish_time(day: Day, leaves: Int, run: [FarmId]) -> Int {
  id = run.last() else return leaves
  farm = day.farms.get(id) else return 0
  earlier = run[..run.size - 1]
  arrives = finish_time(day, leaves, earlier) + leg_of(day, last_place(earlier), :farm(id)).minutes
  max(arrives, farm.opens) + farm.pumping
}

pub spec fn return_time(day: Day, leaves: Int, run: [FarmId]) -> Int {
  finish_time(day, leaves, run) + leg_of(day, last_place(run), :depot).minutes
}

// When a tanker can leave the depot, once it has made these runs and unloaded after each.
pub spec fn ready_time(day: Day, tanker: Tanker, runs: [Run]) -> Int {
  run = runs.last() else return tanker.leaves
  return_time(day, ready_time(day, tanker, runs[..runs.size - 1]), run) + tanker.unloading
}

// When a tanker's day is over, which is before its last unloading.
pub spec fn end_time(day: Day, tanker: Tanker, runs: [Run]) -> Int {
  run = runs.last() else return tanker.leaves
  return_time(day, ready_time(day, tanker, runs[..runs.size - 1]), run)
}

pub spec fn outward_metres(day: Day, run: [FarmId]) -> Int {
  id = run.last() else return 0
  earlier = run[..run.size - 1]
  outward_metres(day, earlier) + leg_of(day, last_place(earlier), :farm(id)).metres
}

pub spec fn run_metres(day: Day, run: [FarmId]) -> Int {
  outward_metres(day, run) + leg_of(day, last_place(run), :depot).metres
}

pub spec fn route_metres(day: Day, runs: [Run]) -> Int { runs.sum(run => run_metres(day, run)) }

pub spec fn total_metres(day: Day, routes: [Route]) -> Int {
  routes.sum(route => route_metres(day, route))
}

pub spec fn litres_at(day: Day, id: FarmId) -> Int { day.farms.get(id)?.litres else 0 }

pub spec fn keeps_windows(day: Day, leaves: Int, run: [FarmId]) -> Bool {
  every at, id in run {
    id < day.farms.size and in_time(finish_time(day, leaves, run[..at + 1]), day.farms[id].closes)
  }
}

pub spec fn is_valid_run(day: Day, tanker: Tanker, leaves: Int, run: [FarmId]) -> Bool {
  keeps_windows(day, leaves, run) and run.sum(id => litres_at(day, id)) <= tanker.capacity
}

pub spec fn is_valid_route(day: Day, tanker: Tanker, runs: [Run]) -> Bool {
  tanker.allows(runs)
    and every at, run in runs {
      is_valid_run(day, tanker, ready_time(day, tanker, runs[..at]), run)
    }
    and in_time(end_time(day, tanker, runs), tanker.back_by)
}

spec fn has_each_farm_once(day: Day, routes: [Route]) -> Bool {
  every id in 0..day.farms.size { times_listed(routes, id) == 1 }
}

pub spec fn is_valid(day: Day, routes: [Route]) -> Bool {
  routes.size == day.tankers.size
    and has_each_farm_once(day, routes)
    and every at, route in routes { is_valid_route(day, day.tankers[at], route) }
}

// ---- The rules, for when a tanker sets off

// How long a tanker stands at the gate of the last of these farms.
spec fn last_wait(day: Day, leaves: Int, run: [FarmId]) -> Int {
  id = run.last() else return 0
  farm = day.farms.get(id) else return 0
  earlier = run[..run.size - 1]
  arrives = finish_time(day, leaves, earlier) + leg_of(day, last_place(earlier), :farm(id)).minutes
  max(farm.opens - arrives, 0)
}

spec fn run_waiting(day: Day, leaves: Int, run: [FarmId]) -> Int {
  claim result >= 0

  if run.size == 0 { return 0 }
  run_waiting(day, leaves, run[..run.size - 1]) + last_wait(day, leaves, run)
}

// All the minutes that a tanker would wait, if it set off at `leaves`.
spec fn route_waiting(day: Day, tanker: Tanker, runs: [Run]) -> Int {
  claim result >= 0

  run = runs.last() else return 0
  earlier = runs[..runs.size - 1]
  route_waiting(day, tanker, earlier) + run_waiting(day, ready_time(day, tanker, earlier), run)
}

// A flexible start is later by all the waiting, or else as late as leaves the route valid.
spec fn is_right_start(day: Day, tanker: Tanker, runs: [Run], start: Int) -> Bool {
  wanted = tanker.leaves
    + if tanker.has_flexible_start { route_waiting(day, tanker, runs) } else { 0 }
  tanker.leaves <= start <= wanted and ClockTime.of(wanted) is not none and every time: ClockTime {
    if start < time <= wanted { not is_valid_route(day, tanker.leaving_at(time), runs) }
  }
}

// The tanker sets off when it should, and gets back just when it would have from `leaves`.
spec fn starts_and_ends_right(day: Day, tanker: Tanker, shift: Shift) -> Bool {
  if shift.trips.size == 0 { return true }
  is_right_start(day, tanker, route_of(shift), shift.trips[0].leaves)
    and shift.trips[shift.trips.size - 1].back == end_time(day, tanker, route_of(shift))
}

pub spec fn is_punctual(day: Day, schedule: Schedule) -> Bool {
  schedule.shifts.size == day.tankers.size
    and every at, shift in schedule.shifts { starts_and_ends_right(day, day.tankers[at], shift) }
}

// ---- The harm that mustn't happen, for the timetable that a driver is handed

// The driver can get there by then, and the farm is open for as long as the pumping takes. A guess
// at the drive doesn't pass for a known road.
spec fn is_safe_visit(day: Day, from: Place, leaves: Int, visit: Visit) -> Bool {
  farm = day.farms.get(visit.farm) else return false
  visit.arrives >= leaves + leg_of(day, from, :farm(visit.farm)).minutes
    and day.is_way(from, :farm(visit.farm), visit.way)
    and visit.begins >= visit.arrives
    and visit.begins >= farm.opens
    and visit.ends >= visit.begins + farm.pumping
    and in_time(visit.ends, farm.closes)
}

spec fn are_safe_visits(day: Day, leaves: Int, visits: [Visit]) -> Bool {
  every at, visit in visits {
    if at == 0 {
      is_safe_visit(day, :depot, leaves, visit)
    } else {
      is_safe_visit(day, :farm(visits[at - 1].farm), visits[at - 1].ends, visit)
    }
  }
}

spec fn is_safe_trip(day: Day, tanker: Tanker, trip: Trip) -> Bool {
  are_safe_visits(day, trip.leaves, trip.visits)
    and trip.litres == farms_of(trip).sum(id => litres_at(day, id))
    and trip.litres <= tanker.capacity
    and trip.visits.last() is some(last)
    and trip.back >= last.ends + leg_of(day, :farm(last.farm), :depot).minutes
    and day.is_way(:farm(last.farm), :depot, trip.way_back)
}

// The tanker never leaves before its day begins, or before it has come back and unloaded.
spec fn are_in_turn(tanker: Tanker, trips: [Trip]) -> Bool {
  every at, trip in trips {
    trip.leaves >= if at == 0 { Int(tanker.leaves) } else { trips[at - 1].back + tanker.unloading }
  }
}

spec fn is_safe_shift(day: Day, tanker: Tanker, shift: Shift) -> Bool {
  shift.trips.size <= tanker.max_runs
    and every trip in shift.trips { is_safe_trip(day, tanker, trip) }
    and are_in_turn(tanker, shift.trips)
    and shift.metres == route_metres(day, route_of(shift))
    and if shift.trips.last() is some(last) { in_time(last.back, tanker.back_by) }
}

spec fn farms_of(trip: Trip) -> Run { trip.visits.map(visit => visit.farm) }

spec fn route_of(shift: Shift) -> [Run] { shift.trips.map(trip => farms_of(trip)) }

pub spec fn routes_of(schedule: Schedule) -> [Route] {
  schedule.shifts.map(shift => route_of(shift))
}

pub spec fn is_safe(day: Day, schedule: Schedule) -> Bool {
  schedule.shifts.size == day.tankers.size
    and every at, shift in schedule.shifts { is_safe_shift(day, day.tankers[at], shift) }
    and every id in 0..day.farms.size {
      schedule.shifts.sum(shift => times_on(route_of(shift), id)) == 1
    }
    and schedule.metres == schedule.shifts.sum(shift => route_metres(day, route_of(shift)))
}

// ---- The check

// Returns the timetable for these routes, or none if they aren't a valid plan.
pub fn check(day: Day, routes: [Route]) -> Schedule? {
  claim (result is not none) == is_valid(day, routes)
  claim if result is some(schedule) {
    is_safe(day, schedule) and schedule.metres == total_metres(day, routes)
  }

  claim if result is some(schedule) { routes_of(schedule) == routes }
  claim if result is some(schedule) { is_punctual(day, schedule) }

  if routes.size != day.tankers.size { return none }
  var shifts = List<Shift>(), metres = 0
  for at, route in routes {
    invariant shifts.map(shift => route_of(shift)) == routes[..at]

    shift = try shift_for(day, day.tankers[at], route)
    metres += shift.metres
    shifts.push(shift)
  }

  if count_visits(day.farms.size, routes).any(count => count != 1) { return none }
  Schedule { shifts, metres }
}

// A route is judged from `leaves`. If the start is flexible, it's then timed again from a later
// one.
fn shift_for(day: Day, tanker: Tanker, runs: [Run]) -> Shift? {
  claim (result is not none) == is_valid_route(day, tanker, runs)
  claim if result is some(shift) {
    is_safe_shift(day, tanker, shift) and route_of(shift) == runs
  }

  claim if result is some(shift) { starts_and_ends_right(day, tanker, shift) }

  shift = try check_route(day, tanker, runs)
  if not tanker.has_flexible_start { return shift }
  start = tanker.leaves + spare_minutes(day, proof_only(tanker), shift)
  proof spare_gives_right_start(day, tanker, runs, start)
  check_route(day, tanker.leaving_at(start), runs)
}

// How much later a tanker could set off, and still keep every window and be back at the same time.
// That's all of its waiting, unless a farm before a wait closes too soon.
fn spare_minutes(day: Day, tanker: ProofOnly<Tanker>, shift: Shift) -> Int {
  proved require is_timed_shift(day, tanker, route_of(shift), shift.trips)

  claim result == route_spare(day, tanker, route_of(shift), 0)

  spec runs = route_of(shift)
  var spare = 0  // How far behind its timetable it could be at this point.
  for done, trip in reverse shift.trips {
    invariant route_spare(day, tanker, runs[..done], spare) == route_spare(day, tanker, runs, 0)

    spec after = spare
    for at, visit in reverse trip.visits {
      invariant run_spare(day, trip.leaves, runs[done][..at], spare)
        == run_spare(day, trip.leaves, runs[done], after)

      if day.farms[visit.farm].closes is some(closes) { spare = min(spare, closes - visit.ends) }
      spare += visit.begins - visit.arrives
    }
  }

  spare
}

fn check_route(day: Day, tanker: Tanker, runs: [Run]) -> Shift? {
  claim (result is not none) == is_valid_route(day, tanker, runs)
  claim if result is some(shift) {
    is_safe_shift(day, tanker, shift) and route_of(shift) == runs
  }

  claim if result is some(shift) { is_timed_shift(day, tanker, runs, shift.trips) }

  if runs.size > tanker.max_runs { return none }
  var trips = List<Trip>(), ready: Int = tanker.leaves, back: Int = tanker.leaves, metres = 0
  for at, run in runs {
    invariant ready == ready_time(day, tanker, runs[..at])
    invariant are_in_turn(tanker, trips)  // Each new trip leaves an unloading after that return.
    invariant is_timed_shift(day, tanker, runs[..at], trips)  // `spare_minutes` relies on this.

    trip = try check_run(day, tanker, ready, run)
    back = trip.back
    ready = back + tanker.unloading
    metres += trip.metres
    trips.push(trip)
  }

  if tanker.back_by is some(back_by) and back > back_by { return none }
  Shift { trips, metres }
}

fn check_run(day: Day, tanker: Tanker, leaves: Int, run: [FarmId]) -> Trip? {
  claim (result is not none) == (run.size > 0 and is_valid_run(day, tanker, leaves, run))
  claim if result is some(trip) {
    is_safe_trip(day, tanker, trip)
      and farms_of(trip) == run
      and trip.leaves == leaves
      and trip.back == return_time(day, leaves, run)
      and trip.metres == run_metres(day, run)
  }

  claim if result is some(trip) { are_timed_visits(day, leaves, run, trip.visits) }

  if run.is_empty() { return none }
  var visits = List<Visit>(), place = Place.depot, time = leaves, litres = 0, metres = 0
  for at, id in run {
    invariant place == last_place(run[..at])
    invariant time == finish_time(day, leaves, run[..at])
    invariant metres == outward_metres(day, run[..at])
    invariant visits.map(visit => visit.farm) == run[..at]
    invariant if at > 0 { visits[at - 1].ends == time }
    invariant are_safe_visits(day, leaves, visits)  // Each new visit starts from that last end.
    invariant are_timed_visits(day, leaves, run[..at], visits)

    farm = try day.farms.get(id)
    leg = day.leg(place, :farm(id))
    arrives = time + leg.minutes
    begins = max(arrives, farm.opens)
    time = begins + farm.pumping
    if farm.closes is some(closes) and time > closes { return none }
    visits.push(Visit { farm: id, way: day.way(place, :farm(id)), arrives, begins, ends: time })
    litres += farm.litres
    metres += leg.metres
    place = :farm(id)
  }

  home = day.leg(place, :depot)
  if litres > tanker.capacity { return none }
  way_back = day.way(place, :depot)
  Trip { leaves, visits, way_back, back: time + home.minutes, litres, metres: metres + home.metres }
}

fn count_visits(farm_count: Size, routes: [Route]) -> List<Int> {
  claim result.size == farm_count
  claim every id in 0..farm_count { result[id] == times_listed(routes, id) }

  var counts = List.filled(farm_count, 0)
  for route in routes {
    for run in route {
      for id in run { counts[id] += 1 }
    }
  }

  counts
}
