// How good a plan is. A strategy may pass through invalid plans, so this also ranks those.
import ./day { Day, FarmId, Place, Tanker, TankerId, runs_of }
import ./schedule

// Lower is better, and an earlier field outweighs all the later ones. So any valid plan beats any
// invalid one. The difference between two scores is a Score too, and so is a tactic's total. They
// can outgrow an Int, as lateness grows with the square of a run's length, and a total with every
// move.
pub data Score {
  missed_farms: i128 = 0,
  excess_litres: i128 = 0,
  late_minutes: i128 = 0,
  metres: i128 = 0,
}

pub Score is Ordered

pub fn Score.has_faults(self) -> Bool {
  @missed_farms != 0 or @excess_litres != 0 or @late_minutes != 0
}

pub fn Score.plus(self, other: Score) -> Score {
  Score {
    missed_farms: @missed_farms + other.missed_farms,
    excess_litres: @excess_litres + other.excess_litres,
    late_minutes: @late_minutes + other.late_minutes,
    metres: @metres + other.metres,
  }
}

pub fn Score.minus(self, other: Score) -> Score {
  Score {
    missed_farms: @missed_farms - other.missed_farms,
    excess_litres: @excess_litres - other.excess_litres,
    late_minutes: @late_minutes - other.late_minutes,
    metres: @metres - other.metres,
  }
}

// The same as `a.minus(b) == difference`, for claims, which mustn't overflow.
pub spec fn is_difference(difference: Score, a: Score, b: Score) -> Bool {
  difference.missed_farms == a.missed_farms - b.missed_farms
    and difference.excess_litres == a.excess_litres - b.excess_litres
    and difference.late_minutes == a.late_minutes - b.late_minutes
    and difference.metres == a.metres - b.metres
}

// Says that a route's score agrees with the rules for a valid plan.
pub spec fn fits_route(score: Score, day: Day, tanker: Tanker, route: [FarmId]) -> Bool {
  every id in route { id < day.farms.size }
    and score.missed_farms == -route.size
    and score.excess_litres >= 0
    and score.late_minutes >= 0
    and (score.excess_litres == 0 and score.late_minutes == 0)
      == schedule.is_valid_route(day, tanker, runs_of(route))
    and score.metres == schedule.run_metres(day, route)
}

// What a route adds to the score of a plan that has no routes, and so misses every farm.
// `on_late` hears of each place where the tanker is late, and by how many minutes.
pub fn of_route(day: Day, tanker_id: TankerId, route: [FarmId], on_late: fn(Place, Int)) -> Score {
  claim tanker_id < day.tankers.size and fits_route(result, day, day.tankers[tanker_id], route)

  tanker = day.tankers[tanker_id]
  var place = Place.depot, time: Int = tanker.leaves, litres = 0, metres = 0
  var late_minutes: i128 = 0
  for at, id in route {
    invariant place == schedule.last_place(route[..at])
    invariant time == schedule.finish_time(day, tanker.leaves, route[..at])
    invariant metres == schedule.outward_metres(day, route[..at])
    invariant late_minutes >= 0
    invariant (late_minutes == 0) == every i in 0..at {
      schedule.in_time(
        schedule.finish_time(day, tanker.leaves, route[..i + 1]),
        day.farms[route[i]].closes,
      )
    }

    farm = day.farms[id]
    leg = day.leg(place, :farm(id))
    place = :farm(id)
    time = max(time + leg.minutes, farm.opens) + farm.pumping
    litres += farm.litres
    metres += leg.metres
    if farm.closes is some(closes) and time > closes {
      late_minutes += time - closes
      on_late(place, time - closes)
    }
  }

  home = day.leg(place, :depot)
  time += home.minutes
  if tanker.back_by is some(back_by) and time > back_by {
    late_minutes += time - back_by
    on_late(:depot, time - back_by)
  }

  Score {
    missed_farms: -route.size,
    excess_litres: max(litres - tanker.capacity, 0),
    late_minutes,
    metres: metres + home.metres,
  }
}

expect Score { metres: 1_000_000 } < Score { late_minutes: 1 }
expect Score { late_minutes: 1_000_000 } < Score { excess_litres: 1 }
expect Score { excess_litres: 1_000_000 } < Score { missed_farms: 1 }
