// A run's figures, in a form that doesn't depend on its tanker or on when it leaves. A move delays
// all of a tanker's later runs, and this lets it time them without working out their drives again.
import splitmix
import ./day { Day, FarmId, Place, Run }
import ./farm_bits { bits_for, has_bits_for }
import ./list_hash { hash_with }
import ./schedule

// A farm that closes. If the run leaves after `leave_by`, it's that much late there. It's never
// less than `least_late`, which comes of waiting for a farm to open.
pub data Deadline { farm: FarmId, leave_by: Int, least_late: Int }

pub fn Deadline.minutes_late(self, leaves: Int) -> Int { max(leaves - @leave_by, @least_late) }

pub type MeasuredRun {
  pub readonly farms: Run,
  pub readonly litres: Int,
  pub readonly metres: Int,
  deadlines: List<Deadline>,  // In the order of the farms.
  busy_minutes: Int,          // All the driving and pumping, but no waiting.
  earliest_back: Int,
  on_time_until: Int,  // The latest that it can leave and miss no deadline, or -1 if it can't.
  pub readonly fingerprint: u64,
  pub readonly farm_bits: u64,
}
  claim has_bits_for(@farm_bits, @farms)
  claim @on_time_until < 0 or are_met(@deadlines, @on_time_until)
  claim @earliest_back >= 0

// Returns the deadlines that it may miss by leaving then.
pub fn MeasuredRun.deadlines_at_risk(self, leaves: Int) -> [Deadline] {
  claim if leaves >= 0 { are_met(result, leaves) == @is_on_time(leaves) }

  if leaves <= @on_time_until { @deadlines[..0] } else { @deadlines }
}

pub fn MeasuredRun.back(self, leaves: Int) -> Int { max(leaves + @busy_minutes, @earliest_back) }

// Says that the figures agree with the rules for a valid plan, whenever the run leaves.
pub spec fn MeasuredRun.is_right(self, day: Day) -> Bool {
  opaque
  every id in @farms { id < day.farms.size }
    and @litres == @farms.sum(id => schedule.litres_at(day, id))
    and @metres == schedule.run_metres(day, @farms)
    and every leaves: Int {
      if leaves >= 0 { @is_timed(day, leaves) }
    }
}

pub spec fn MeasuredRun.is_timed(self, day: Day, leaves: Int) -> Bool {
  schedule.return_time(day, leaves, @farms) == max(leaves + @busy_minutes, @earliest_back)
    and schedule.keeps_windows(day, leaves, @farms) == @is_on_time(leaves)
}

pub spec fn MeasuredRun.is_on_time(self, leaves: Int) -> Bool { are_met(@deadlines, leaves) }

pub spec fn are_met(deadlines: [Deadline], leaves: Int) -> Bool {
  every deadline in deadlines { leaves <= deadline.leave_by and deadline.least_late <= 0 }
}

pub fn MeasuredRun.new(day: Day, take farms: Run) -> MeasuredRun {
  claim result.farms == old farms and result.is_right(day)

  // `earliest` is the time for a run that leaves at midnight, before which none can.
  var place = Place.depot, busy_minutes = 0, earliest = 0, litres = 0, metres = 0
  var deadlines = List<Deadline>(), on_time_until = Int.max_value()
  var hash = splitmix.increment, farm_bits: u64 = 0
  for at, id in farms {
    invariant has_bits_for(farm_bits, farms[..at])
    invariant place == schedule.last_place(farms[..at])
    invariant metres == schedule.outward_metres(day, farms[..at])
    invariant every leaves: Int {
      if leaves >= 0 {
        schedule.finish_time(day, leaves, farms[..at]) == max(leaves + busy_minutes, earliest)
      }
    }

    invariant every leaves: Int {
      if leaves >= 0 {
        schedule.keeps_windows(day, leaves, farms[..at]) == are_met(deadlines, leaves)
      }
    }

    farm_bits |= bits_for(id)
    hash = hash_with(hash, u64(id))
    farm = day.farms[id]
    leg = day.leg(place, :farm(id))
    place = :farm(id)
    busy_minutes += leg.minutes + farm.pumping
    earliest = max(earliest + leg.minutes, farm.opens) + farm.pumping
    litres += farm.litres
    metres += leg.metres
    if farm.closes is some(closes) {
      (leave_by, least_late) = (closes - busy_minutes, max(earliest - closes, 0))
      deadlines.reserve(farms.size - at)
      deadlines.push(Deadline { farm: id, leave_by, least_late })
      on_time_until = min(on_time_until, if least_late > 0 { -1 } else { leave_by })
    }
  }

  home = day.leg(place, :depot)
  MeasuredRun {
    farms,
    litres,
    metres: metres + home.metres,
    deadlines,
    busy_minutes: busy_minutes + home.minutes,
    earliest_back: earliest + home.minutes,
    on_time_until,
    fingerprint: splitmix.mix(hash),
    farm_bits,
  }
}
