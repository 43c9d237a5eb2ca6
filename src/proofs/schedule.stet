// Lemmas about setting off later. Each wait takes up some of a delay, and the rest is passed on.
part of schedule

// These visits have the waits and the finishing times that the rules give.
spec fn are_timed_visits(day: Day, leaves: Int, run: [FarmId], visits: [Visit]) -> Bool {
  visits.size == run.size and every at, visit in visits {
    visit.ends == finish_time(day, leaves, run[..at + 1])
      and visit.begins - visit.arrives == last_wait(day, leaves, run[..at + 1])
  }
}

spec fn is_timed_shift(day: Day, tanker: Tanker, runs: [Run], trips: [Trip]) -> Bool {
  trips.size == runs.size and every at, trip in trips {
    trip.leaves == ready_time(day, tanker, runs[..at])
      and trip.back == return_time(day, trip.leaves, runs[at])
      and are_timed_visits(day, trip.leaves, runs[at], trip.visits)
  }
}

// How much later this run could leave, if it may finish up to `after` minutes later.
spec fn run_spare(day: Day, leaves: Int, run: [FarmId], after: Int) -> Int {
  id = run.last() else return after
  farm = day.farms.get(id) else return 0
  allowed = if farm.closes is some(closes) {
    min(after, closes - finish_time(day, leaves, run))
  } else {
    after
  }

  run_spare(day, leaves, run[..run.size - 1], allowed + last_wait(day, leaves, run))
}

spec fn route_spare(day: Day, tanker: Tanker, runs: [Run], after: Int) -> Int {
  run = runs.last() else return after
  earlier = runs[..runs.size - 1]
  route_spare(day, tanker, earlier, run_spare(day, ready_time(day, tanker, earlier), run, after))
}

spec fn are_valid_runs(day: Day, tanker: Tanker, runs: [Run]) -> Bool {
  every at, run in runs {
    is_valid_run(day, tanker, ready_time(day, tanker, runs[..at]), run)
  }
}

// A run can take a delay exactly if that's within what it has to spare.
proof fn delay_run(day: Day, leaves: Int, run: [FarmId], delay: Int, after: Int) {
  require keeps_windows(day, leaves, run) and delay >= 0 and after >= 0

  claim finish_time(day, leaves + delay, run)
    == finish_time(day, leaves, run) + max(delay - run_waiting(day, leaves, run), 0)
  claim 0 <= run_spare(day, leaves, run, after) <= run_waiting(day, leaves, run) + after
  claim (delay <= run_spare(day, leaves, run, after))
    == (keeps_windows(day, leaves + delay, run) and delay <= run_waiting(day, leaves, run) + after)

  if run.last() is some(id) {
    allowed = if day.farms[id].closes is some(closes) {
      min(after, closes - finish_time(day, leaves, run))
    } else {
      after
    }

    delay_run(day, leaves, run[..run.size - 1], delay, allowed + last_wait(day, leaves, run))
  }
}

// So can a route.
proof fn delay_route(day: Day, tanker: Tanker, runs: [Run], later: Tanker, after: Int) {
  require are_valid_runs(day, tanker, runs) and after >= 0
  require later.leaves >= tanker.leaves
  require later.capacity == tanker.capacity and later.unloading == tanker.unloading

  spec delay = later.leaves - tanker.leaves
  claim ready_time(day, later, runs)
    == ready_time(day, tanker, runs) + max(delay - route_waiting(day, tanker, runs), 0)
  claim 0 <= route_spare(day, tanker, runs, after) <= route_waiting(day, tanker, runs) + after
  claim (delay <= route_spare(day, tanker, runs, after))
    == (are_valid_runs(day, later, runs) and delay <= route_waiting(day, tanker, runs) + after)

  if runs.last() is some(run) {
    earlier = runs[..runs.size - 1]
    ready = ready_time(day, tanker, earlier)
    delay_run(day, ready, run, max(delay - route_waiting(day, tanker, earlier), 0), after)
    delay_route(day, tanker, earlier, later, run_spare(day, ready, run, after))
  }
}

// A wait ends when a farm opens, so a start that's later by all the waiting is still a ClockTime.
proof fn run_waiting_ends_on_the_clock(day: Day, leaves: Int, run: [FarmId]) {
  require keeps_windows(day, leaves, run)

  claim leaves + run_waiting(day, leaves, run) <= finish_time(day, leaves, run)
  claim run_waiting(day, leaves, run) == 0 or leaves + run_waiting(day, leaves, run) < 100 * 60

  if run.size > 0 {
    run_waiting_ends_on_the_clock(day, leaves, run[..run.size - 1])
  }
}

proof fn waiting_ends_on_the_clock(day: Day, tanker: Tanker, runs: [Run]) {
  require are_valid_runs(day, tanker, runs)

  claim tanker.leaves + route_waiting(day, tanker, runs) <= ready_time(day, tanker, runs)
  claim tanker.leaves + route_waiting(day, tanker, runs) < 100 * 60

  if runs.last() is some(run) {
    earlier = runs[..runs.size - 1]
    waiting_ends_on_the_clock(day, tanker, earlier)
    run_waiting_ends_on_the_clock(day, ready_time(day, tanker, earlier), run)
  }
}

proof fn spare_gives_right_start(day: Day, tanker: Tanker, runs: [Run], start: Int) {
  require is_valid_route(day, tanker, runs) and tanker.has_flexible_start
  require start == tanker.leaves + route_spare(day, tanker, runs, 0)

  claim is_right_start(day, tanker, runs, start)
  claim ClockTime.of(start) is some(time)
    and is_valid_route(day, tanker.leaving_at(time), runs)
    and if runs.size > 0 {
      end_time(day, tanker.leaving_at(time), runs) == end_time(day, tanker, runs)
    }

  waiting_ends_on_the_clock(day, tanker, runs)
  delay_route(day, tanker, runs, tanker, 0)
  delay_route(day, tanker, runs, tanker.leaving_at(start), 0)
  prove every time: ClockTime {
    if start < time <= tanker.leaves + route_waiting(day, tanker, runs) {
      not is_valid_route(day, tanker.leaving_at(time), runs)
    }
  } by {
    delay_route(day, tanker, runs, tanker.leaving_at(time), 0)
  }
}
