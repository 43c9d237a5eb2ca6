// A day's work: the farms to collect, the tankers that can do it, and the way between them.
import ./units { ClockTime, Litres, Metres, Minutes }

// Positions in a Day's lists.
pub type FarmId = Size
pub type TankerId = Size

// The farms that are collected between leaving the depot and coming back, in order.
pub type Run = List<FarmId>

// One tanker's runs, in order. It unloads between them.
pub type Route = List<Run>

pub spec fn times_on(route: [Run], farm: FarmId) -> Int { route.sum(run => run.count_of(farm)) }

pub spec fn times_listed(routes: [Route], farm: FarmId) -> Int {
  routes.sum(route => times_on(route, farm))
}

pub spec fn has_no_farm_twice(routes: [Route]) -> Bool {
  every farm: FarmId { times_listed(routes, farm) <= 1 }
}

pub data Farm { name: Text, litres: Litres, opens: ClockTime, closes: ClockTime?, pumping: Minutes }

pub type RunLimit = Int where 1 <= it <= 20

pub data Tanker {
  name: Text,
  capacity: Litres,
  leaves: ClockTime,
  back_by: ClockTime?,
  max_runs: RunLimit = 1,
  unloading: Minutes = 0,
  has_flexible_start: Bool = false,
}

// Says that the tanker may make this many runs, and that none is without farms.
pub spec fn Tanker.allows(self, route: [Run]) -> Bool {
  route.size <= @max_runs and every run in route { run.size > 0 }
}

pub fn Tanker.leaving_at(self, time: ClockTime) -> Tanker { Tanker { ..self, leaves: time } }

pub type Place = depot | farm(FarmId)

// In metres, on a flat map.
pub type Coordinate = Int where -100_000_000 <= it <= 100_000_000
pub data Point { x: Coordinate, y: Coordinate }

pub type Speed = Int where 1 <= it <= 1000

// A drive from one place to another.
pub data Leg { metres: Metres, minutes: Minutes }

// Where a drive's length comes from.
pub type Way = road | straight

pub data Day {
  farms: List<Farm>,
  tankers: List<Tanker>,
  depot_name: Text,
  depot_point: Point?,
  farm_points: List<Point?>,
  speed_kmh: Speed,
  roads: Map<(Place, Place), Leg>,
}

// What every plan has, valid or not: a route for each tanker that it may make, and no farm twice.
pub spec fn Day.allows(self, routes: [Route]) -> Bool {
  routes.size == @tankers.size
    and every at, route in routes { @tankers[at].allows(route) }
    and has_no_farm_twice(routes)
}

pub fn Day.name_of(self, place: Place) -> Str {
  match place {
    :depot => @depot_name
    :farm(farm) => @farms[farm].name
  }
}

pub fn Day.point_of(self, place: Place) -> Point? {
  match place {
    :depot => @depot_point
    :farm(farm) => try @farm_points.get(farm)
  }
}

pub fn Day.leg(self, from: Place, to: Place) -> Leg {
  @find_leg(from, to) else panic("a day is refused unless it has a leg between every two places")
}

pub spec fn Day.has_place(self, place: Place) -> Bool {
  if place is :farm(farm) { farm < @farms.size }
}

// Says that `leg` can't panic, whichever of the day's places it's given.
pub spec fn Day.has_every_leg(self) -> Bool {
  every from: Place, to: Place {
    if @has_place(from) and @has_place(to) { @find_leg(from, to) is not none }
  }
}

// Says that a drive between two places that a road joins is on a listed road, whichever way it
// goes.
pub spec fn Day.keeps_to_roads(self) -> Bool {
  every from: Place, to: Place {
    if from != to and (@roads.has((from, to)) or @roads.has((to, from))) {
      @roads.get((from, to)) is some(road) and @find_leg(from, to) == road
    }
  }
}

// Goes by the road if one is listed, and otherwise in a straight line.
pub fn Day.find_leg(self, from: Place, to: Place) -> Leg? {
  claim if from == to { result == Leg { metres: 0, minutes: 0 } }
  claim if from != to and @roads.get((from, to)) is some(road) { result == road }
  claim if not @roads.has((from, to)) and (@point_of(from), @point_of(to)) is (some(a), some(b)) {
    result is some(leg)
      and is_distance(a, b, leg.metres)
      and leg.minutes == driving_minutes(leg.metres, @speed_kmh)
  }

  if from == to { return Leg { metres: 0, minutes: 0 } }

  // This runs for every drive of every move, and asking first spares a day without roads the
  // hashing.
  if not @roads.is_empty() and @roads.get((from, to)) is some(road) { return road }
  (a, b) = (try @point_of(from), try @point_of(to))
  metres = ((a.x - b.x) * (a.x - b.x) + (a.y - b.y) * (a.y - b.y)).isqrt()
  Leg { metres, minutes: driving_minutes(metres, @speed_kmh) }
}

pub fn Day.way(self, from: Place, to: Place) -> Way {
  claim @is_way(from, to, result)

  if @roads.has((from, to)) { :road } else { :straight }
}

// Says that a drive's length is a listed road's, or that there's none and it's a straight line's.
pub spec fn Day.is_way(self, from: Place, to: Place, way: Way) -> Bool {
  if from == to { return true }
  leg = @find_leg(from, to) else return true
  match way {
    :road => @roads.get((from, to)) == leg
    :straight => not @roads.has((from, to))
      and (@point_of(from), @point_of(to)) is (some(a), some(b))
      and is_distance(a, b, leg.metres)
  }
}

// Says that two points are this far apart, rounded down to a metre.
spec fn is_distance(a: Point, b: Point, metres: Int) -> Bool {
  (east, north) = (a.x - b.x, a.y - b.y)
  metres * metres <= east * east + north * north < (metres + 1) * (metres + 1)
}

// Rounds up, so that a timetable never counts on a drive being quicker than it is.
pub fn driving_minutes(metres: Metres, speed_kmh: Speed) -> Minutes {
  // That's long enough to cover the distance, and a minute less wouldn't be.
  claim (result - 1) * speed_kmh * 1000 < metres * 60 <= result * speed_kmh * 1000

  (metres * 60).ceil_div(speed_kmh * 1000)
}

expect driving_minutes(50_000, 50) == 60 and driving_minutes(50_001, 50) == 61
