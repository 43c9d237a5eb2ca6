// What makes a plan valid, and the check that every plan passes before it's printed. It shares
// nothing with the scores that steer a search, so a slip in those can't get a bad plan printed.
import ./day { Day, FarmId, Leg, Place, Route, Tanker }

// Pumping runs from `begins` to `ends`.
pub data Visit { farm: FarmId, arrives: Int, begins: Int, ends: Int }

// One tanker's timetable. A tanker with no visits stays at the depot.
pub data Trip { visits: List<Visit>, back: Int, litres: Int, metres: Int }

// Has a trip for each tanker.
pub data Schedule { trips: List<Trip>, metres: Int }

// ---- The rules, for routes

// `check` panics rather than drive a leg that has no length, so it never relies on this default.
spec fn leg_of(day: Day, from: Place, to: Place) -> Leg {
  day.find_leg(from, to) else Leg { metres: 0, minutes: 0 }
}

pub spec fn last_place(route: [FarmId]) -> Place {
  if route.size == 0 { :depot } else { :farm(route[route.size - 1]) }
}

pub spec fn in_time(time: Int, deadline: Int?) -> Bool {
  if deadline is some(latest) { time <= latest } else { true }
}

// The earliest that a tanker can have collected these farms, waiting for each one to open.
pub spec fn finish_time(day: Day, tanker: Tanker, route: [FarmId]) -> Int {
  id = route.last() else return tanker.leaves
  farm = day.farms.get(id) else return 0
  earlier = route[..route.size - 1]
  arrives = finish_time(day, tanker, earlier) + leg_of(day, last_place(earlier), :farm(id)).minutes
  max(arrives, farm.opens) + farm.pumping
}

pub spec fn outward_metres(day: Day, route: [FarmId]) -> Int {
  id = route.last() else return 0
  earlier = route[..route.size - 1]
  outward_metres(day, earlier) + leg_of(day, last_place(earlier), :farm(id)).metres
}

pub spec fn route_metres(day: Day, route: [FarmId]) -> Int {
  outward_metres(day, route) + leg_of(day, last_place(route), :depot).metres
}

pub spec fn total_metres(day: Day, routes: [Route]) -> Int {
  routes.sum(route => route_metres(day, route))
}

pub spec fn litres_at(day: Day, id: FarmId) -> Int { day.farms.get(id)?.litres else 0 }

pub spec fn is_valid_route(day: Day, tanker: Tanker, route: [FarmId]) -> Bool {
  back = finish_time(day, tanker, route) + leg_of(day, last_place(route), :depot).minutes
  every at, id in route {
    id < day.farms.size and in_time(finish_time(day, tanker, route[..at + 1]), day.farms[id].closes)
  }
    and route.sum(id => litres_at(day, id)) <= tanker.capacity
    and in_time(back, tanker.back_by)
}

spec fn has_each_farm_once(day: Day, routes: [Route]) -> Bool {
  every id in 0..day.farms.size { routes.sum(route => route.count_of(id)) == 1 }
}

pub spec fn is_valid(day: Day, routes: [Route]) -> Bool {
  routes.size == day.tankers.size
    and has_each_farm_once(day, routes)
    and every at, route in routes { is_valid_route(day, day.tankers[at], route) }
}

// ---- The harm that mustn't happen, for the timetable that a driver is handed

// The driver can get there by then, and the farm is open for as long as the pumping takes.
spec fn is_safe_visit(day: Day, from: Place, leaves: Int, visit: Visit) -> Bool {
  farm = day.farms.get(visit.farm) else return false
  visit.arrives >= leaves + leg_of(day, from, :farm(visit.farm)).minutes
    and visit.begins >= visit.arrives
    and visit.begins >= farm.opens
    and visit.ends >= visit.begins + farm.pumping
    and in_time(visit.ends, farm.closes)
}

spec fn are_safe_visits(day: Day, tanker: Tanker, visits: [Visit]) -> Bool {
  every at, visit in visits {
    if at == 0 {
      is_safe_visit(day, :depot, tanker.leaves, visit)
    } else {
      is_safe_visit(day, :farm(visits[at - 1].farm), visits[at - 1].ends, visit)
    }
  }
}

spec fn is_safe_trip(day: Day, tanker: Tanker, trip: Trip) -> Bool {
  are_safe_visits(day, tanker, trip.visits)
    and trip.litres == farms_of(trip).sum(id => litres_at(day, id))
    and trip.litres <= tanker.capacity
    and in_time(trip.back, tanker.back_by)
    and if trip.visits.last() is some(last) {
      trip.back >= last.ends + leg_of(day, :farm(last.farm), :depot).minutes
    }
}

spec fn farms_of(trip: Trip) -> [FarmId] { trip.visits.map(visit => visit.farm) }

pub spec fn routes_of(schedule: Schedule) -> [[FarmId]] {
  schedule.trips.map(trip => farms_of(trip))
}

pub spec fn is_safe(day: Day, schedule: Schedule) -> Bool {
  schedule.trips.size == day.tankers.size
    and every at, trip in schedule.trips { is_safe_trip(day, day.tankers[at], trip) }
    and every id in 0..day.farms.size {
      schedule.trips.sum(trip => farms_of(trip).count_of(id)) == 1
    }
    and schedule.metres == schedule.trips.sum(trip => route_metres(day, farms_of(trip)))
}

// ---- The check

// Returns the timetable for these routes, or none if they aren't a valid plan.
pub fn check(day: Day, routes: [Route]) -> Schedule? {
  claim (result is not none) == is_valid(day, routes)
  claim if result is some(schedule) {
    is_safe(day, schedule) and schedule.metres == total_metres(day, routes)
  }

  claim if result is some(schedule) { routes_of(schedule) == routes }

  if routes.size != day.tankers.size { return none }
  var trips = List<Trip>(), metres = 0
  for at, route in routes {
    invariant trips.map(trip => farms_of(trip)) == routes[..at]

    trip = try check_route(day, day.tankers[at], route)
    metres += trip.metres
    trips.push(trip)
  }

  if count_visits(day.farms.size, routes).any(count => count != 1) { return none }
  Schedule { trips, metres }
}

fn check_route(day: Day, tanker: Tanker, route: [FarmId]) -> Trip? {
  claim (result is not none) == is_valid_route(day, tanker, route)
  claim if result is some(trip) {
    is_safe_trip(day, tanker, trip)
      and farms_of(trip) == route
      and trip.metres == route_metres(day, route)
  }

  var visits = List<Visit>(), place = Place.depot, time: Int = tanker.leaves, litres = 0, metres = 0
  for at, id in route {
    invariant place == last_place(route[..at])
    invariant time == finish_time(day, tanker, route[..at])
    invariant metres == outward_metres(day, route[..at])
    invariant visits.map(visit => visit.farm) == route[..at]
    invariant if at > 0 { visits[at - 1].ends == time }
    invariant are_safe_visits(day, tanker, visits)  // Each new visit starts from that last end.

    farm = try day.farms.get(id)
    leg = day.leg(place, :farm(id))
    arrives = time + leg.minutes
    begins = max(arrives, farm.opens)
    time = begins + farm.pumping
    if farm.closes is some(closes) and time > closes { return none }
    visits.push(Visit { farm: id, arrives, begins, ends: time })
    litres += farm.litres
    metres += leg.metres
    place = :farm(id)
  }

  home = day.leg(place, :depot)
  back = time + home.minutes
  if litres > tanker.capacity { return none }
  if tanker.back_by is some(back_by) and back > back_by { return none }
  Trip { visits, back, litres, metres: metres + home.metres }
}

fn count_visits(farm_count: Size, routes: [Route]) -> List<Int> {
  claim result.size == farm_count
  claim every id in 0..farm_count { result[id] == routes.sum(route => route.count_of(id)) }

  var counts = List.filled(farm_count, 0)
  for route in routes {
    for id in route { counts[id] += 1 }
  }

  counts
}
