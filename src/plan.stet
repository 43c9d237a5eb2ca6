// The routes that a strategy works on, and the moves that change them.
part proofs/plan

import splitmix
import ./day { Day, FarmId, Place, Route, TankerId, has_no_farm_twice, runs_of, times_listed }
import ./measured_run { MeasuredRun }
import ./schedule
import ./score { Score }

// `farm_bits` lets a search for a farm pass over most short runs without reading them.
type Run { route: Route, score: Score, fingerprint: u64, farm_bits: u64 }
  claim has_bits_for(@farm_bits, @route)

spec fn has_bits_for(bits: u64, route: [FarmId]) -> Bool {
  opaque
  every farm in route { (bits & bit_for(farm)) != 0 }
}

fn bit_for(farm: FarmId) -> u64 { u64(1) << (farm % 64) }

fn measured(day: Day, route: [FarmId]) -> List<Frozen<MeasuredRun>> {
  runs_of(route).map(run => Frozen.of(MeasuredRun.new(day, run)))
}

fn Run.new(day: Day, tanker: TankerId, take route: Route) -> Run {
  claim result.route == old route and tanker < day.tankers.size
  claim score.fits_route(result.score, day, day.tankers[tanker], runs_of(result.route))

  route_score = score.of_route(day, tanker, measured(day, route), (_, _) => {})
  var hash = splitmix.mix(u64(tanker) + 1), farm_bits: u64 = 0
  for at, farm in route {
    invariant has_bits_for(farm_bits, route[..at])

    farm_bits |= bit_for(farm)
    hash = ((hash ^ u64(farm)) *% splitmix.increment).rotate_left(29)
  }

  Run { route, score: route_score, fingerprint: splitmix.mix(hash), farm_bits }
}

// Plans with the same routes have the same fingerprint, and others very seldom do. It's the total
// of the runs' own, so a move only has to hash the runs that it changes.
pub type Fingerprint = u64

// A plan may be invalid, but no move puts a farm in it twice. Copies share the runs that haven't
// changed, so keeping one to go back to is cheap.
pub type Plan {
  runs: List<Frozen<Run>>,
  pub readonly score: Score,
  pub readonly fingerprint: Fingerprint,
}

// Where a farm is in a plan.
pub data Stop { tanker: TankerId, at: Size }

// A move names farms and tankers by their ids. README.md says what each one does.
pub type Move =
  | swap(FarmId, FarmId)
  | reverse(FarmId, FarmId)
  | cross(FarmId, FarmId)
  | put_before(FarmId, FarmId)
  | put_after(FarmId, FarmId)
  | put_onto(FarmId, TankerId)
  | drop(FarmId)

pub type Fault =
  | missed(FarmId)
  | overloaded(TankerId, litres: i128)
  | late(TankerId, Place, minutes: Int)

// The same as `routes`, for claims.
pub spec fn Plan.listed(self) -> [Route] { @runs.map(run => run.route) }

// Says that each run's score is right, and that the plan's is their total.
spec fn Plan.is_scored(self, day: Day) -> Bool {
  @runs.size == day.tankers.size
    and every at, run in @runs {
      score.fits_route(run.score, day, day.tankers[at], runs_of(run.route))
    }
    and @adds_up(day)
}

spec fn Plan.adds_up(self, day: Day) -> Bool {
  @score.missed_farms == day.farms.size + @runs.sum(run => run.score.missed_farms)
    and @score.excess_litres == @runs.sum(run => run.score.excess_litres)
    and @score.late_minutes == @runs.sum(run => run.score.late_minutes)
    and @score.metres == @runs.sum(run => run.score.metres)
}

// Says that the scores are right, and that all else in the plan follows from its routes,
// whichever moves made them.
spec fn Plan.is_determined(self, day: Day) -> Bool {
  opaque
  @is_scored(day)
    and every at, run in @runs { run.value == Run.new(day, at, run.route) }
    and @has_total_fingerprint()
}

spec fn Plan.has_total_fingerprint(self) -> Bool {
  @fingerprint == @runs.sum(run => run.fingerprint) % (1 << 64)
}

// What every plan in a search has, valid or not. proofs/plan.stet says what follows from it.
pub spec fn Plan.is_sound(self, day: Day) -> Bool {
  opaque
  @is_determined(day) and has_no_farm_twice(@listed())
}

pub fn Plan.new(day: Day, routes: [Route]) -> Plan {
  require routes.size == day.tankers.size
  claim result.listed() == routes
  claim if has_no_farm_twice(routes) { result.is_sound(day) }

  var plan = Plan {
    runs: List.filled(routes.size, Frozen.of(Run {
      route: [],
      score: Score {},
      fingerprint: 0,
      farm_bits: 0,
    })),
    score: Score { missed_farms: day.farms.size },
    fingerprint: 0,
  }

  for tanker, route in routes {
    invariant every done in 0..tanker { plan.runs[done].route == routes[done] }
    invariant every done in 0..tanker {
      score.fits_route(plan.runs[done].score, day, day.tankers[done], runs_of(routes[done]))
    }

    invariant every done in 0..tanker { plan.runs[done].value == Run.new(day, done, routes[done]) }
    invariant plan.adds_up(day) and plan.has_total_fingerprint()

    plan.set_route(day, tanker, route)
  }

  plan
}

pub fn Plan.route(self, tanker: TankerId) -> [FarmId] { @runs[tanker].route }

pub fn Plan.score_of(self, tanker: TankerId) -> Score { @runs[tanker].score }

pub fn Plan.routes(self) -> List<Route> { @runs.map(run => run.route) }

// Returns none for a missed farm.
pub fn Plan.find(self, farm: FarmId) -> Stop? {
  claim if result is some(stop) {
    stop.tanker < @runs.size and @runs[stop.tanker].route.get(stop.at) == farm
  } else {
    times_listed(@listed(), farm) == 0
  }

  for tanker, run in @runs {
    if (run.farm_bits & bit_for(farm)) == 0 { continue }
    if run.route.find(farm) is some(at) { return Stop { tanker, at } }
  }

  none
}

// Tanker by tanker, in the order that they're collected.
pub fn Plan.collected_farms(self) -> List<FarmId> {
  var farms = List<FarmId>()
  for run in @runs { farms.extend(run.route) }
  farms
}

pub fn Plan.missed_farms(self, day: Day) -> List<FarmId> {
  var is_collected = List.filled(day.farms.size, false), missed = List<FarmId>()
  for farm in @collected_farms() { is_collected[farm] = true }
  for farm in 0..day.farms.size {
    if not is_collected[farm] { missed.push(farm) }
  }

  missed
}

// Lists all that makes the plan invalid.
pub fn Plan.faults(self, day: Day) -> List<Fault> {
  var faults = @missed_farms(day).map(farm => Fault.missed(farm))
  for tanker, run in @runs {
    if run.score.excess_litres > 0 { faults.push(:overloaded(tanker, run.score.excess_litres)) }
    if run.score.late_minutes > 0 {
      _ = score.of_route(day, tanker, measured(day, run.route), (place, minutes) => {
        faults.push(:late(tanker, place, minutes))
      })
    }
  }

  faults
}

// Returns none if the move doesn't apply, or would change nothing.
pub fn Plan.after(self, day: Day, move: Move) -> Plan? {
  claim if result is some(next) and @is_sound(day) { next.is_sound(day) }

  changes = try @changes_for(move)
  @with_changes(day, changes)
}

// Repeats a move that was made from this plan before, without copying the plan.
pub fn Plan.after_again(take self, day: Day, move: Move) -> Plan {
  claim (old self).after(day, move) == result

  changes = @changes_for(move) else panic("this move was made from this plan before")
  @with_changes(day, changes)
}

fn Plan.changes_for(self, move: Move) -> List<Change>? {
  claim @repeats_no_farm(result)

  changes = try match move {
    :swap(a, b) => @swapped(a, b)
    :reverse(a, b) => @reversed(a, b)
    :cross(a, b) => @crossed(a, b)
    :put_before(a, b) => @moved(a, try @find(b))
    :put_after(a, b) => @moved(a, try @find(b).map(stop => Stop { ..stop, at: stop.at + 1 }))
    :put_onto(a, tanker) => @moved(a, Stop { tanker, at: @route(tanker).size })
    :drop(a) => @dropped(a)
  }

  if changes.all(change => change.route == @route(change.tanker)) { return none }
  changes
}

fn Plan.with_changes(take self, day: Day, take changes: List<Change>) -> Plan {
  claim if (old self).is_determined(day) { result.is_determined(day) }
  claim result.listed() == changed((old self).listed(), old changes)

  for change in take changes {
    invariant if (old self).is_determined(day) { @is_determined(day) }

    @set_route(day, change.tanker, change.route)
  }

  self
}

fn Plan.set_route(edit self, day: Day, tanker: TankerId, take route: Route) {
  claim tanker < old @runs.size and @listed() == (old self).listed().with_item_at(tanker, old route)
  claim if (old self).adds_up(day) { @adds_up(day) }
  claim if (old self).has_total_fingerprint() { @has_total_fingerprint() }

  run = Run.new(day, tanker, route)
  @score = @score.minus(@runs[tanker].score).plus(run.score)
  @fingerprint = @fingerprint -% @runs[tanker].fingerprint +% run.fingerprint
  @runs[tanker] = Frozen.of(run)
}

// A tanker's new route.
data Change { tanker: TankerId, route: Route }

// The routes once these changes are made, in order.
spec fn changed(routes: [Route], changes: [Change]) -> [Route] {
  claim result.size == routes.size

  last = changes.last() else return routes
  earlier = changed(routes, changes[..changes.size - 1])
  if last.tanker < earlier.size { earlier.with_item_at(last.tanker, last.route) } else { earlier }
}

spec fn Plan.repeats_no_farm(self, changes: List<Change>?) -> Bool {
  if changes is some(made) and has_no_farm_twice(@listed()) {
    has_no_farm_twice(changed(@listed(), made))
  }
}

fn Plan.swapped(self, a: FarmId, b: FarmId) -> List<Change>? {
  claim @repeats_no_farm(result)

  var tankers = List<TankerId>()
  for farm in [a, b] {
    if @find(farm) is some(stop) { tankers.push_unique(stop.tanker) }
  }

  changes = tankers.map(tanker => {
    Change { tanker, route: @route(tanker).map(farm => counterpart(farm, a, b)) }
  })

  // Swapping the two farms in every run would give the same routes, as the others have neither.
  spec after = changed(@listed(), changes)
  prove if has_no_farm_twice(@listed()) {
    every tanker, route in @listed() {
      tankers.has(tanker) or (route.count_of(a) == 0 and route.count_of(b) == 0)
    }
  }

  prove if has_no_farm_twice(@listed()) {
    every tanker, route in @listed() { after[tanker] == route.map(farm => counterpart(farm, a, b)) }
  }

  prove every farm: FarmId {
    if has_no_farm_twice(@listed()) { times_listed(after, farm) <= 1 }
  } by {
    swap_trades_counts(@listed(), after, a, b, farm)
  }

  changes
}

fn counterpart(farm: FarmId, a: FarmId, b: FarmId) -> FarmId {
  if farm == a { b } else if farm == b { a } else { farm }
}

fn Plan.reversed(self, a: FarmId, b: FarmId) -> List<Change>? {
  claim @repeats_no_farm(result)

  (one, other) = (try @find(a), try @find(b))
  if one.tanker != other.tanker { return none }
  var route = copy @route(one.tanker)
  route[min(one.at, other.at)..max(one.at, other.at) + 1].reverse()
  [Change { tanker: one.tanker, route }]
}

fn Plan.crossed(self, a: FarmId, b: FarmId) -> List<Change>? {
  claim @repeats_no_farm(result)

  (one, other) = (try @find(a), try @find(b))
  if one.tanker == other.tanker { return none }
  (first, second) = (@route(one.tanker), @route(other.tanker))
  [
    Change { tanker: one.tanker, route: first[..one.at] + second[other.at..] },
    Change { tanker: other.tanker, route: second[..other.at] + first[one.at..] },
  ]
}

// `to` counts positions as they are before the farm leaves its old one.
fn Plan.moved(self, farm: FarmId, to: Stop) -> List<Change>? {
  claim @repeats_no_farm(result)

  route = @route(to.tanker)
  arrival = Change {
    tanker: to.tanker,
    route: without(route[..to.at], farm) + [farm] + without(route[to.at..], farm),
  }

  if @find(farm) is some(from) and from.tanker != to.tanker {
    return [arrival, Change { tanker: from.tanker, route: without(@route(from.tanker), farm) }]
  }

  [arrival]
}

fn Plan.dropped(self, farm: FarmId) -> List<Change>? {
  claim @repeats_no_farm(result)

  tanker = (try @find(farm)).tanker
  [Change { tanker, route: without(@route(tanker), farm) }]
}

fn without(route: [FarmId], farm: FarmId) -> Route { route.filter(other => other != farm) }
