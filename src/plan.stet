// The routes that a strategy works on, and the moves that change them.
part proofs/plan

import splitmix
import ./day { Day, FarmId, Place, Route, Run, TankerId, has_no_farm_twice, times_listed, times_on }
import ./farm_bits { has_bits_for, may_have, more_bits }
import ./list_hash { hash_with }
import ./measured_run { MeasuredRun }
import ./schedule
import ./score { Score, farms_in }

type ScoredRoute { runs: List<Frozen<MeasuredRun>>, score: Score, fingerprint: u64, farm_bits: u64 }
  claim every run in @runs { has_bits_for(@farm_bits, run.farms) }

fn ScoredRoute.new(
  day: Day,
  tanker: TankerId,
  take runs: List<Frozen<MeasuredRun>>,
) -> ScoredRoute {
  claim result.runs == old runs and tanker < day.tankers.size
  claim if score.are_right(day, result.runs) {
    score.fits_route(result.score, day, day.tankers[tanker], farms_in(result.runs))
  }

  route_score = score.of_route(day, tanker, runs, (_, _) => {})
  var hash = splitmix.mix(u64(tanker) + 1), farm_bits: u64 = 0
  for at, run in runs {
    prove every done in runs[..at + 1] { has_bits_for(farm_bits | run.farm_bits, done.farms) } by {
      more_bits(farm_bits, run.farm_bits, done.farms)
    }

    farm_bits |= run.farm_bits
    hash = hash_with(hash, run.fingerprint)
  }

  ScoredRoute { runs, score: route_score, fingerprint: splitmix.mix(hash), farm_bits }
}

// Plans with the same routes have the same fingerprint, and others very seldom do. It's the total
// of the routes' own, so a move only has to hash those that it changes.
pub type Fingerprint = u64

// A plan may be invalid, but no move puts a farm in it twice or gives a tanker too many runs.
// Copies share the routes and runs that haven't changed, so keeping one to go back to is cheap.
pub type Plan {
  scored: List<Frozen<ScoredRoute>>,
  pub readonly score: Score,
  pub readonly fingerprint: Fingerprint,
}

// Where a farm is in a plan. `run` is a position in the tanker's route, and `at` is one in that
// run.
pub data Stop { tanker: TankerId, run: Size, at: Size }

fn Stop.is_on_run_of(self, other: Stop) -> Bool { @tanker == other.tanker and @run == other.run }

// A move names farms and tankers by their ids. README.md says what each one does.
pub type Move =
  | swap(FarmId, FarmId)
  | reverse(FarmId, FarmId)
  | cross(FarmId, FarmId)
  | put_before(FarmId, FarmId)
  | put_after(FarmId, FarmId)
  | put_onto(FarmId, TankerId)
  | put_run_onto(FarmId, TankerId)
  | drop(FarmId)
  | split(FarmId)
  | join(FarmId)

pub type Fault =
  | missed(FarmId)
  | overloaded(TankerId, run: Size?, litres: Int)  // It has no run if the tanker makes just one.
  | late(TankerId, Place, minutes: Int)

// The same as `routes`, for claims.
pub spec fn Plan.listed(self) -> [Route] { @scored.map(route => farms_in(route.runs)) }

// Says that each route's score is right, and that the plan's is their total.
spec fn Plan.is_scored(self, day: Day) -> Bool {
  @scored.size == day.tankers.size
    and every at, route in @scored {
      score.fits_route(route.score, day, day.tankers[at], farms_in(route.runs))
    }
    and @adds_up(day)
}

spec fn Plan.adds_up(self, day: Day) -> Bool {
  @score.missed_farms == day.farms.size + @scored.sum(route => route.score.missed_farms)
    and @score.excess_litres == @scored.sum(route => route.score.excess_litres)
    and @score.late_minutes == @scored.sum(route => route.score.late_minutes)
    and @score.metres == @scored.sum(route => route.score.metres)
}

// Says that the scores are right, and that all else in the plan follows from its routes,
// whichever moves made them.
spec fn Plan.is_determined(self, day: Day) -> Bool {
  opaque
  @is_scored(day)
    and every at, route in @scored {
      are_measured(day, route.runs) and route.value == ScoredRoute.new(day, at, route.runs)
    }
    and @has_total_fingerprint()
}

spec fn are_measured(day: Day, runs: [Frozen<MeasuredRun>]) -> Bool {
  every run in runs {
    run.is_right(day) and run.value == MeasuredRun.new(day, run.farms)
  }
}

spec fn Plan.has_total_fingerprint(self) -> Bool {
  @fingerprint == @scored.sum(route => route.fingerprint) % (1 << 64)
}

// What every plan in a search has, valid or not. proofs/plan.stet says what follows from it.
pub spec fn Plan.is_sound(self, day: Day) -> Bool {
  opaque
  @is_determined(day) and day.allows(@listed())
}

pub fn Plan.new(day: Day, routes: [Route]) -> Plan {
  require routes.size == day.tankers.size
  claim result.listed() == routes
  claim if day.allows(routes) { result.is_sound(day) }

  // Without routes, every farm is missed. Each route's score then takes its own farms off.
  var plan = Plan { scored: [], score: Score { missed_farms: day.farms.size }, fingerprint: 0 }
  for tanker, route in routes {
    invariant plan.scored.size == tanker
    invariant every done in 0..tanker { farms_in(plan.scored[done].runs) == routes[done] }
    invariant every done in 0..tanker {
      score.fits_route(plan.scored[done].score, day, day.tankers[done], routes[done])
    }

    invariant every done in 0..tanker {
      are_measured(day, plan.scored[done].runs)
        and plan.scored[done].value == ScoredRoute.new(day, done, plan.scored[done].runs)
    }

    invariant plan.adds_up(day) and plan.has_total_fingerprint()

    scored = ScoredRoute.new(day, tanker, route.map(run => Frozen.of(MeasuredRun.new(day, run))))
    plan.score = plan.score.plus(scored.score)
    plan.fingerprint +%= scored.fingerprint
    plan.scored.push(Frozen.of(scored))
  }

  plan
}

pub fn Plan.runs(self, tanker: TankerId) -> [Frozen<MeasuredRun>] { @scored[tanker].runs }

pub fn Plan.run_of(self, stop: Stop) -> [FarmId] { @runs(stop.tanker)[stop.run].farms }

pub fn Plan.score_of(self, tanker: TankerId) -> Score { @scored[tanker].score }

pub fn Plan.routes(self) -> List<Route> { @scored.map(route => route.runs.map(run => run.farms)) }

// Returns none for a missed farm.
pub fn Plan.find(self, farm: FarmId) -> Stop? {
  claim if result is some(stop) {
    stop.tanker < @scored.size
      and stop.run < @runs(stop.tanker).size
      and @run_of(stop).get(stop.at) == farm
  } else {
    times_listed(@listed(), farm) == 0
  }

  for tanker, route in @scored {
    invariant every passed in @scored[..tanker] {
      every run in passed.runs { not run.farms.has(farm) }
    }

    if not may_have(route.farm_bits, farm) { continue }
    for run, measured in route.runs {
      invariant every passed in route.runs[..run] { not passed.farms.has(farm) }

      if not may_have(measured.farm_bits, farm) { continue }
      if measured.farms.find(farm) is some(at) { return Stop { tanker, run, at } }
    }
  }

  none
}

// Tanker by tanker, in the order that they're collected.
pub fn Plan.collected_farms(self) -> List<FarmId> {
  var farms = List<FarmId>()
  for route in @scored {
    for run in route.runs { farms.extend(run.farms) }
  }

  farms
}

pub fn Plan.missed_farms(self, day: Day) -> List<FarmId> {
  var is_collected = List.filled(day.farms.size, false), missed = List<FarmId>()
  for farm in @collected_farms() { is_collected[farm] = true }
  for farm in 0..day.farms.size {
    if not is_collected[farm] { missed.push(farm) }
  }

  missed
}

// Lists all that makes the plan invalid.
pub fn Plan.faults(self, day: Day) -> List<Fault> {
  var faults = @missed_farms(day).map(farm => Fault.missed(farm))
  for tanker, route in @scored {
    for at, run in route.runs {
      litres = score.excess_litres(day.tankers[tanker], run)
      if litres > 0 {
        faults.push(:overloaded(tanker, if route.runs.size > 1 { at } else { none }, litres))
      }
    }

    if route.score.late_minutes > 0 {
      _ = score.of_route(day, tanker, route.runs, (place, minutes) => {
        faults.push(:late(tanker, place, minutes))
      })
    }
  }

  faults
}

// Returns none if the move doesn't apply, or would change nothing.
pub fn Plan.after(self, day: Day, move: Move) -> Plan? {
  claim if result is some(next) and @is_sound(day) { next.is_sound(day) }

  changes = try @changes_for(day, move)
  @with_changes(day, changes)
}

// Repeats a move that was made from this plan before, without copying the plan.
pub fn Plan.after_again(take self, day: Day, move: Move) -> Plan {
  claim (old self).after(day, move) == result

  changes = @changes_for(day, move) else panic("this move was made from this plan before")
  @with_changes(day, changes)
}

fn Plan.changes_for(self, day: Day, move: Move) -> List<Change>? {
  claim @stays_allowed(day, result)

  changes = try match move {
    :swap(a, b) => @swapped(day, a, b)
    :reverse(a, b) => @reversed(day, a, b)
    :cross(a, b) => @crossed(day, a, b)
    :put_before(a, b) => @moved(day, a, try @find(b))
    :put_after(a, b) => @moved(day, a, try @find(b).map(stop => Stop { ..stop, at: stop.at + 1 }))
    :put_onto(a, tanker) => @moved_onto(day, a, tanker)
    :put_run_onto(a, tanker) => @moved_run(day, a, tanker)
    :drop(a) => [@taken_from(try @find(a))]
    :split(a) => @split(day, a)
    :join(a) => @joined(day, a)
  }

  if changes.all(change => @has_already(change)) { return none }
  changes
}

fn Plan.has_already(self, change: Change) -> Bool {
  not change.is_new and change.farms == @runs(change.tanker)[change.run].farms
}

fn Plan.with_changes(take self, day: Day, take changes: List<Change>) -> Plan {
  claim if (old self).is_determined(day) { result.is_determined(day) }
  claim result.listed() == changed((old self).listed(), old changes)

  for change in take changes {
    invariant if (old self).is_determined(day) { @is_determined(day) }

    var runs = copy @runs(change.tanker)
    if change.is_new {
      runs.insert(change.run, Frozen.of(MeasuredRun.new(day, change.farms)))
    } else if change.farms.is_empty() {
      runs.remove(change.run)
    } else {
      runs[change.run] = Frozen.of(MeasuredRun.new(day, change.farms))
    }

    @set_route(day, change.tanker, runs)
  }

  self
}

fn Plan.set_route(edit self, day: Day, tanker: TankerId, take runs: List<Frozen<MeasuredRun>>) {
  claim tanker < old @scored.size
    and @listed() == (old self).listed().with_item_at(tanker, farms_in(old runs))
  claim if (old self).adds_up(day) { @adds_up(day) }
  claim if (old self).has_total_fingerprint() { @has_total_fingerprint() }

  route = ScoredRoute.new(day, tanker, runs)
  @score = @score.minus(@scored[tanker].score).plus(route.score)
  @fingerprint = @fingerprint -% @scored[tanker].fingerprint +% route.fingerprint
  @scored[tanker] = Frozen.of(route)
}

// The farms for one of a tanker's runs, or for a new run that goes in at that position. A run
// that's left without farms disappears, and the later ones move up, so a move lists that change
// last.
data Change { tanker: TankerId, run: Size, farms: Run, is_new: Bool = false }

fn Stop.given(self, take farms: Run) -> Change { Change { tanker: @tanker, run: @run, farms } }

// The routes once these changes are made, in order.
spec fn changed(routes: [Route], changes: [Change]) -> [Route] {
  claim result.size == routes.size

  last = changes.last() else return routes
  changed_once(changed(routes, changes[..changes.size - 1]), last)
}

spec fn changed_once(routes: [Route], change: Change) -> [Route] {
  route = routes.get(change.tanker) else return routes
  routes.with_item_at(change.tanker, changed_route(route, change))
}

spec fn changed_route(route: [Run], change: Change) -> [Run] {
  if change.is_new and change.run <= route.size {
    route[..change.run] + [change.farms] + route[change.run..]
  } else if change.run >= route.size {
    route
  } else if change.farms.size == 0 {
    route.without(change.run)
  } else {
    route.with_item_at(change.run, change.farms)
  }
}

// Says that the changes put no farm in twice, and leave no tanker an empty run or one too many.
spec fn Plan.stays_allowed(self, day: Day, changes: List<Change>?) -> Bool {
  if changes is some(made) and day.allows(@listed()) { day.allows(changed(@listed(), made)) }
}

fn Plan.swapped(self, day: Day, a: FarmId, b: FarmId) -> List<Change>? {
  claim @stays_allowed(day, result)

  match (@find(a), @find(b)) {
    (some(one), some(other)) if one.is_on_run_of(other) => {
      var farms = copy @run_of(one)
      farms.swap(one.at, other.at)
      [one.given(farms)]
    }
    (some(one), some(other)) => [@replaced(one, b), @replaced(other, a)]
    (some(one), none) => [@replaced(one, b)]
    (none, some(other)) => [@replaced(other, a)]
    (none, none) => none
  }
}

fn Plan.replaced(self, stop: Stop, farm: FarmId) -> Change {
  var farms = copy @run_of(stop)
  farms[stop.at] = farm
  stop.given(farms)
}

fn Plan.reversed(self, day: Day, a: FarmId, b: FarmId) -> List<Change>? {
  claim @stays_allowed(day, result)

  (one, other) = (try @find(a), try @find(b))
  if not one.is_on_run_of(other) { return none }
  var farms = copy @run_of(one)
  farms[min(one.at, other.at)..max(one.at, other.at) + 1].reverse()
  [one.given(farms)]
}

fn Plan.crossed(self, day: Day, a: FarmId, b: FarmId) -> List<Change>? {
  claim @stays_allowed(day, result)

  (one, other) = (try @find(a), try @find(b))
  if one.is_on_run_of(other) { return none }
  (first, second) = (@run_of(one), @run_of(other))
  [
    one.given(first[..one.at] + second[other.at..]),
    other.given(second[..other.at] + first[one.at..]),
  ]
}

// `to` counts positions as they are before the farm leaves its old one.
fn Plan.moved(self, day: Day, farm: FarmId, to: Stop) -> List<Change>? {
  claim @stays_allowed(day, result)

  (run, found) = (@run_of(to), @find(farm))
  var farms = Run()
  farms.reserve(run.size + 1)
  farms.extend(run)
  farms.insert(to.at, farm)
  from = found else return [to.given(farms)]
  if not from.is_on_run_of(to) { return [to.given(farms), @taken_from(from)] }
  farms.remove(if from.at < to.at { from.at } else { from.at + 1 })
  [to.given(farms)]
}

fn Plan.moved_onto(self, day: Day, farm: FarmId, tanker: TankerId) -> List<Change>? {
  claim @stays_allowed(day, result)

  runs = @runs(tanker)
  if runs.last() is some(last) {
    return @moved(day, farm, Stop { tanker, run: runs.size - 1, at: last.farms.size })
  }

  arrival = Change { tanker, run: 0, farms: [farm], is_new: true }
  if @find(farm) is some(from) { [arrival, @taken_from(from)] } else { [arrival] }
}

fn Plan.moved_run(self, day: Day, farm: FarmId, tanker: TankerId) -> List<Change>? {
  claim @stays_allowed(day, result)

  (stop, count) = (try @find(farm), @runs(tanker).size)
  applies = if stop.tanker == tanker { stop.run < count - 1 } else { @may_add_run(day, tanker) }
  if not applies { return none }
  [Change { tanker, run: count, farms: @run_of(stop), is_new: true }, stop.given([])]
}

fn Plan.split(self, day: Day, farm: FarmId) -> List<Change>? {
  claim @stays_allowed(day, result)

  stop = try @find(farm)
  if stop.at == 0 or not @may_add_run(day, stop.tanker) { return none }
  run = @run_of(stop)
  [
    stop.given(run[..stop.at]),
    Change { tanker: stop.tanker, run: stop.run + 1, farms: run[stop.at..], is_new: true },
  ]
}

fn Plan.joined(self, day: Day, farm: FarmId) -> List<Change>? {
  claim @stays_allowed(day, result)

  stop = try @find(farm)
  if stop.at > 0 or stop.run == 0 { return none }
  earlier = Stop { ..stop, run: stop.run - 1 }
  [earlier.given(@run_of(earlier) + @run_of(stop)), stop.given([])]
}

fn Plan.may_add_run(self, day: Day, tanker: TankerId) -> Bool {
  @runs(tanker).size < day.tankers[tanker].max_runs
}

fn Plan.taken_from(self, stop: Stop) -> Change {
  var farms = copy @run_of(stop)
  farms.remove(stop.at)
  stop.given(farms)
}
