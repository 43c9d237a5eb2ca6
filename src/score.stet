// How good a plan is. A strategy may pass through invalid plans, so this also ranks those.
import ./day { Day, Place, Run, Tanker, TankerId }
import ./measured_run { MeasuredRun }
import ./schedule

// Lower is better, and an earlier field outweighs all the later ones. So any valid plan beats any
// invalid one. The difference between two scores is a Score too, and so is a tactic's total. They
// can outgrow an Int, as lateness grows with the square of a run's length, and a total with every
// move.
pub data Score {
  missed_farms: i128 = 0,
  excess_litres: i128 = 0,
  late_minutes: i128 = 0,
  metres: i128 = 0,
}

pub Score is Ordered

pub fn Score.has_faults(self) -> Bool {
  @missed_farms != 0 or @excess_litres != 0 or @late_minutes != 0
}

pub fn Score.plus(self, other: Score) -> Score {
  Score {
    missed_farms: @missed_farms + other.missed_farms,
    excess_litres: @excess_litres + other.excess_litres,
    late_minutes: @late_minutes + other.late_minutes,
    metres: @metres + other.metres,
  }
}

pub fn Score.minus(self, other: Score) -> Score {
  Score {
    missed_farms: @missed_farms - other.missed_farms,
    excess_litres: @excess_litres - other.excess_litres,
    late_minutes: @late_minutes - other.late_minutes,
    metres: @metres - other.metres,
  }
}

// The same as `a.minus(b) == difference`, for claims, which mustn't overflow.
pub spec fn is_difference(difference: Score, a: Score, b: Score) -> Bool {
  difference.missed_farms == a.missed_farms - b.missed_farms
    and difference.excess_litres == a.excess_litres - b.excess_litres
    and difference.late_minutes == a.late_minutes - b.late_minutes
    and difference.metres == a.metres - b.metres
}

// Says that a route's score agrees with the rules for a valid plan.
pub spec fn fits_route(score: Score, day: Day, tanker: Tanker, runs: [Run]) -> Bool {
  every run in runs {
    every id in run { id < day.farms.size }
  }
    and score.missed_farms == -runs.sum(run => run.size)
    and score.excess_litres >= 0
    and score.late_minutes >= 0
    and (tanker.allows(runs) and score.excess_litres == 0 and score.late_minutes == 0)
      == schedule.is_valid_route(day, tanker, runs)
    and score.metres == schedule.route_metres(day, runs)
}

pub spec fn farms_in(runs: [Frozen<MeasuredRun>]) -> [Run] { runs.map(run => run.farms) }

pub spec fn are_right(day: Day, runs: [Frozen<MeasuredRun>]) -> Bool {
  every run in runs { run.is_right(day) }
}

pub fn excess_litres(tanker: Tanker, run: MeasuredRun) -> Int {
  max(run.litres - tanker.capacity, 0)
}

// What a route adds to the score of a plan that has no routes, and so misses every farm.
// `on_late` hears of each place where the tanker is late, and by how many minutes.
pub fn of_route(
  day: Day,
  tanker_id: TankerId,
  runs: [Frozen<MeasuredRun>],
  on_late: fn(Place, Int),
) -> Score {
  claim tanker_id < day.tankers.size
  claim if are_right(day, runs) {
    fits_route(result, day, day.tankers[tanker_id], farms_in(runs))
  }

  tanker = day.tankers[tanker_id]
  var ready: Int = tanker.leaves, back: Int = tanker.leaves, farms = 0, excess = 0, metres = 0
  var late_minutes: i128 = 0
  spec route = farms_in(runs)
  for at, run in runs {
    invariant ready >= 0 and excess >= 0 and late_minutes >= 0
    invariant farms == route[..at].sum(done => done.size)
    invariant if are_right(day, runs) {
      ready == schedule.ready_time(day, tanker, route[..at])
        and back == schedule.end_time(day, tanker, route[..at])
        and metres == schedule.route_metres(day, route[..at])
    }

    invariant if are_right(day, runs) {
      (excess == 0 and late_minutes == 0) == every done in 0..at {
        schedule.is_valid_run(
          day,
          tanker,
          schedule.ready_time(day, tanker, route[..done]),
          route[done],
        )
      }
    }

    prove if are_right(day, runs) { run.is_timed(day, ready) }
    spec late_before = late_minutes
    deadlines = run.deadlines_at_risk(ready)
    for checked, deadline in deadlines {
      invariant late_minutes >= late_before
      invariant (late_minutes == late_before) == measured_run.are_met(deadlines[..checked], ready)

      minutes = deadline.minutes_late(ready)
      if minutes > 0 {
        late_minutes += minutes
        on_late(:farm(deadline.farm), minutes)
      }
    }

    back = run.back(ready)
    ready = back + tanker.unloading
    farms += run.farms.size
    excess += excess_litres(tanker, run)
    metres += run.metres
  }

  if tanker.back_by is some(back_by) and back > back_by {
    late_minutes += back - back_by
    on_late(:depot, back - back_by)
  }

  Score { missed_farms: -farms, excess_litres: excess, late_minutes, metres }
}

expect Score { metres: 1_000_000 } < Score { late_minutes: 1 }
expect Score { late_minutes: 1_000_000 } < Score { excess_litres: 1 }
expect Score { excess_litres: 1_000_000 } < Score { missed_farms: 1 }
