// The routes that a strategy works on, and the moves that change them.
import ./day { Day, FarmId, Place, Route, TankerId }
import ./score { Score }

type Run { route: Route, score: Score }

// A plan may be invalid, but no move puts a farm in it twice. Copies share the runs that haven't
// changed, so keeping one to go back to is cheap.
pub type Plan { runs: List<Frozen<Run>>, pub readonly score: Score }

// Where a farm is in a plan.
pub data Stop { tanker: TankerId, at: Size }

// A move names farms and tankers by their ids. README.md says what each one does.
pub type Move =
  | swap(FarmId, FarmId)
  | reverse(FarmId, FarmId)
  | cross(FarmId, FarmId)
  | put_before(FarmId, FarmId)
  | put_after(FarmId, FarmId)
  | put_onto(FarmId, TankerId)
  | drop(FarmId)

pub type Fault =
  | missed(FarmId)
  | overloaded(TankerId, litres: Int)
  | late(TankerId, Place, minutes: Int)

pub fn Plan.new(day: Day, routes: [Route]) -> Plan {
  require routes.size == day.tankers.size

  var plan = Plan {
    runs: List.filled(routes.size, Frozen.of(Run { route: [], score: Score {} })),
    score: Score { missed_farms: day.farms.size },
  }

  for tanker, route in routes { plan.set_route(day, tanker, route) }
  plan
}

pub fn Plan.route(self, tanker: TankerId) -> [FarmId] { @runs[tanker].route }

pub fn Plan.score_of(self, tanker: TankerId) -> Score { @runs[tanker].score }

pub fn Plan.routes(self) -> List<Route> { @runs.map(run => run.route) }

// Returns none for a missed farm.
pub fn Plan.find(self, farm: FarmId) -> Stop? {
  for tanker, run in @runs {
    if run.route.find(farm) is some(at) { return Stop { tanker, at } }
  }

  none
}

// Tanker by tanker, in the order that they're collected.
pub fn Plan.collected_farms(self) -> List<FarmId> {
  var farms = List<FarmId>()
  for run in @runs { farms.extend(run.route) }
  farms
}

pub fn Plan.missed_farms(self, day: Day) -> List<FarmId> {
  var is_collected = List.filled(day.farms.size, false), missed = List<FarmId>()
  for farm in @collected_farms() { is_collected[farm] = true }
  for farm in 0..day.farms.size {
    if not is_collected[farm] { missed.push(farm) }
  }

  missed
}

// Lists all that makes the plan invalid.
pub fn Plan.faults(self, day: Day) -> List<Fault> {
  var faults = @missed_farms(day).map(farm => Fault.missed(farm))
  for tanker, run in @runs {
    if run.score.excess_litres > 0 { faults.push(:overloaded(tanker, run.score.excess_litres)) }
    if run.score.late_minutes > 0 {
      _ = score.of_route(day, tanker, run.route, (place, minutes) => {
        faults.push(:late(tanker, place, minutes))
      })
    }
  }

  faults
}

// Returns none if the move doesn't apply, or would change nothing.
pub fn Plan.after(self, day: Day, move: Move) -> Plan? {
  changes = try match move {
    :swap(a, b) => @swapped(a, b)
    :reverse(a, b) => @reversed(a, b)
    :cross(a, b) => @crossed(a, b)
    :put_before(a, b) => @moved(a, try @find(b))
    :put_after(a, b) => @moved(a, try @find(b).map(stop => Stop { ..stop, at: stop.at + 1 }))
    :put_onto(a, tanker) => @moved(a, Stop { tanker, at: @route(tanker).size })
    :drop(a) => @dropped(a)
  }

  if changes.all(change => change.route == @route(change.tanker)) { return none }
  var next = self
  for change in take changes { next.set_route(day, change.tanker, change.route) }
  next
}

fn Plan.set_route(edit self, day: Day, tanker: TankerId, take route: Route) {
  route_score = score.of_route(day, tanker, route, (_, _) => {})
  @score = @score.minus(@runs[tanker].score).plus(route_score)
  @runs[tanker] = Frozen.of(Run { route, score: route_score })
}

// A tanker's new route.
data Change { tanker: TankerId, route: Route }

fn Plan.swapped(self, a: FarmId, b: FarmId) -> List<Change>? {
  var tankers = List<TankerId>()
  for farm in [a, b] {
    if @find(farm) is some(stop) { tankers.push_unique(stop.tanker) }
  }

  tankers.map(tanker => {
    route = @route(tanker).map(farm => if farm == a { b } else if farm == b { a } else { farm })
    Change { tanker, route }
  })
}

fn Plan.reversed(self, a: FarmId, b: FarmId) -> List<Change>? {
  (one, other) = (try @find(a), try @find(b))
  if one.tanker != other.tanker { return none }
  var route = copy @route(one.tanker)
  route[min(one.at, other.at)..max(one.at, other.at) + 1].reverse()
  [Change { tanker: one.tanker, route }]
}

fn Plan.crossed(self, a: FarmId, b: FarmId) -> List<Change>? {
  (one, other) = (try @find(a), try @find(b))
  if one.tanker == other.tanker { return none }
  (first, second) = (@route(one.tanker), @route(other.tanker))
  [
    Change { tanker: one.tanker, route: first[..one.at] + second[other.at..] },
    Change { tanker: other.tanker, route: second[..other.at] + first[one.at..] },
  ]
}

// `to` counts positions as they are before the farm leaves its old one.
fn Plan.moved(self, farm: FarmId, to: Stop) -> List<Change>? {
  route = @route(to.tanker)
  arrival = Change {
    tanker: to.tanker,
    route: without(route[..to.at], farm) + [farm] + without(route[to.at..], farm),
  }

  if @find(farm) is some(from) and from.tanker != to.tanker {
    return [arrival, Change { tanker: from.tanker, route: without(@route(from.tanker), farm) }]
  }

  [arrival]
}

fn Plan.dropped(self, farm: FarmId) -> List<Change>? {
  tanker = (try @find(farm)).tanker
  [Change { tanker, route: without(@route(tanker), farm) }]
}

fn without(route: [FarmId], farm: FarmId) -> Route { route.filter(other => other != farm) }
