// Lemmas about plans and their scores.
part of plan

// A score has no faults exactly if its plan is valid, and then it ranks above any that has some.
pub proof fn score_agrees_with_rules(day: Day, plan: Plan) {
  about plan.is_sound(day)

  require plan.is_sound(day)

  claim plan.score.has_faults() == not schedule.is_valid(day, plan.listed())
  claim plan.score.missed_farms >= 0
    and plan.score.excess_litres >= 0
    and plan.score.late_minutes >= 0
  claim plan.score.metres == schedule.total_metres(day, plan.listed())

  prove plan.is_scored(day) and day.allows(plan.listed())

  routes = plan.listed()
  stops_by_farm(routes, day.farms.size)
  prove plan.score.missed_farms == day.farms.size - routes.sum(route => route.sum(run => run.size))
  prove plan.score.missed_farms >= 0
  prove (plan.score.missed_farms == 0)
    == every farm in 0..day.farms.size { times_listed(routes, farm) == 1 }
  prove plan.score.excess_litres >= 0 and plan.score.late_minutes >= 0
  prove (plan.score.excess_litres == 0)
    == every route in plan.scored { route.score.excess_litres == 0 }
  prove (plan.score.late_minutes == 0)
    == every route in plan.scored { route.score.late_minutes == 0 }
}

// So comparing whole plans, or their fingerprints, never misses a return to the same routes.
pub proof fn routes_decide_all(day: Day, one: Plan, other: Plan) {
  require one.is_sound(day) and other.is_sound(day)
  require one.listed() == other.listed()
  claim identical(one, other)
}

// The stops can be counted route by route, or farm by farm. So with no farm twice, there are as
// many stops as farms only if every farm has one.
proof fn stops_by_farm(routes: [Route], farm_count: Size) {
  require every route in routes {
    every run in route {
      every farm in run { farm < farm_count }
    }
  }

  claim routes.sum(route => route.sum(run => run.size))
    == range_list(0, farm_count).sum(farm => times_listed(routes, farm))

  if routes.last() is some(last) {
    (earlier, farms) = (routes[..routes.size - 1], range_list(0, farm_count))
    stops_by_farm(earlier, farm_count)
    route_size_by_farm(last, farm_count)
    prove farms.sum(farm => times_listed(routes, farm))
      == farms.sum(farm => times_listed(earlier, farm)) + farms.sum(farm => times_on(last, farm))
  }
}

proof fn route_size_by_farm(route: [Run], farm_count: Size) {
  require every run in route {
    every farm in run { farm < farm_count }
  }

  claim route.sum(run => run.size) == range_list(0, farm_count).sum(farm => times_on(route, farm))

  if route.last() is some(last) {
    (earlier, farms) = (route[..route.size - 1], range_list(0, farm_count))
    route_size_by_farm(earlier, farm_count)
    size_by_farm(last, farm_count)
    prove farms.sum(farm => times_on(route, farm))
      == farms.sum(farm => times_on(earlier, farm)) + farms.sum(farm => last.count_of(farm))
  }
}

proof fn size_by_farm(run: [FarmId], farm_count: Size) {
  require every farm in run { farm < farm_count }
  claim run.size == range_list(0, farm_count).sum(farm => run.count_of(farm))

  if run.last() is some(last) {
    earlier = run[..run.size - 1]
    size_by_farm(earlier, farm_count)
    sum_differs_at(
      range_list(0, farm_count),
      last,
      farm => run.count_of(farm),
      farm => earlier.count_of(farm),
    )
  }
}

// A change adds the farms that it gives a run, and takes away those that the run had.
proof fn change_in_count(routes: [Route], change: Change, farm: FarmId) {
  about times_listed(changed_once(routes, change), farm)

  require change.tanker < routes.size
  require change.run < routes[change.tanker].size + Int(change.is_new)

  claim times_listed(changed_once(routes, change), farm)
    == times_listed(routes, farm)
      + change.farms.count_of(farm)
      - if change.is_new { 0 } else { routes[change.tanker][change.run].count_of(farm) }
}
