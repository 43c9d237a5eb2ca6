// Selections, which list the farms or the tankers that a strategy tries its moves on.
import random
import ./day { Day, FarmId, Place, TankerId }
import ./plan { Plan }
import ./score

// Stands for a name such as `a`. It's a position in the list of ids that a tactic has bound so far.
pub type Slot = Size

// The refinements apply from left to right.
pub type Selection =
  | collected_farms(List<Refinement<FarmGroup, FarmOrder>>)
  | missed_farms(List<Refinement<FarmGroup, FarmOrder>>)
  | tankers(List<Refinement<TankerGroup, TankerOrder>>)

pub type Refinement<Group, Order> = only(Group) | omit(Group) | sort(Order) | shuffled | top(Size)

// `on` names a tanker, and the other slots name farms.
pub type FarmGroup =
  | ahead_of(Slot)
  | behind(Slot)
  | sharing(Slot)
  | on(Slot)
  | leading
  | late
  | overloaded

pub type FarmOrder = near(Slot) | litres | closing | detour

pub type TankerGroup = carrying(Slot) | late | overloaded | empty
pub type TankerOrder = | litres

// What a selection looks at.
pub data View { day: read Day, plan: read Plan, bound: [Size] }

pub fn select(selection: Selection, view: View, edit rng: random.Rng) -> List<Size> {
  match selection {
    :collected_farms(refinements) => {
      view.refine_farms(view.plan.collected_farms(), refinements, edit rng)
    }
    :missed_farms(refinements) => {
      view.refine_farms(view.plan.missed_farms(view.day), refinements, edit rng)
    }
    :tankers(refinements) => view.refine_tankers(refinements, edit rng)
  }
}

fn View.refine_farms(
  self,
  take farms: List<FarmId>,
  refinements: [Refinement<FarmGroup, FarmOrder>],
  edit rng: random.Rng,
) -> List<FarmId> {
  for refinement in refinements {
    // Nobody means to pair a farm with itself, so `near a` and `not with a` both leave out a.
    if named_farm(refinement) is some(slot) { farms.retain(farm => farm != @bound[slot]) }
    match refinement {
      :only(group) | :omit(group) => {
        var is_member = List.filled(@day.farms.size, false)
        for farm in @members(group) { is_member[farm] = true }
        farms.retain(farm => is_member[farm] == (refinement is :only(_)))
      }
      :sort(order) => {
        ranks = @ranks(order)
        farms.sort_by_int(farm => ranks[farm])
      }
      :shuffled => rng.shuffle(edit farms)
      :top(count) => farms.truncate(count)
    }
  }

  farms
}

fn named_farm(refinement: Refinement<FarmGroup, FarmOrder>) -> Slot? {
  match refinement {
    :only(group) | :omit(group) => match group {
      :ahead_of(slot) | :behind(slot) | :sharing(slot) => slot
      :on(_) | :leading | :late | :overloaded => none
    }
    :sort(:near(slot)) => slot
    :sort(_) | :shuffled | :top(_) => none
  }
}

fn View.members(self, group: FarmGroup) -> List<FarmId> {
  match group {
    :ahead_of(slot) => @run_around(slot).0
    :behind(slot) => @run_around(slot).1
    :sharing(slot) => {
      (ahead, behind) = @run_around(slot)
      ahead + behind
    }
    :on(slot) => @plan.runs(@bound[slot]).flat_map(run => copy run.farms)
    :leading => {
      var farms = List<FarmId>()
      for tanker in 0..@day.tankers.size {
        for run in @plan.runs(tanker) { farms.push(run.farms[0]) }
      }

      farms
    }
    :late => @plan.faults(@day).filter_map(fault => {
      if fault is :late(_, :farm(farm), _) { some(farm) } else { none }
    })
    :overloaded => {
      var farms = List<FarmId>()
      for tanker in 0..@day.tankers.size {
        for run in @plan.runs(tanker) {
          if score.excess_litres(@day.tankers[tanker], run) > 0 { farms.extend(run.farms) }
        }
      }

      farms
    }
  }
}

// The farms that are collected before and after this one, on its run. A missed farm has none.
fn View.run_around(self, slot: Slot) -> (List<FarmId>, List<FarmId>) {
  stop = @plan.find(@bound[slot]) else return ([], [])
  run = @plan.run_of(stop)
  (run[..stop.at], run[stop.at + 1..])
}

// Gives each farm a number, and lower ones come first.
fn View.ranks(self, order: FarmOrder) -> List<Int> {
  match order {
    :near(slot) => List.filled_by(@day.farms.size, farm => {
      Int(@day.leg(:farm(@bound[slot]), :farm(farm)).metres)
    })
    :litres => @day.farms.map(farm => -farm.litres)
    :closing =>
      @day.farms.map(farm => if farm.closes is some(time) { Int(time) } else { Int.max_value() })
    :detour => @detours().map(metres => -metres)
  }
}

// How much shorter each farm's run would be without it.
fn View.detours(self) -> List<Int> {
  var detours = List.filled(@day.farms.size, 0)
  for tanker in 0..@day.tankers.size {
    for run in @plan.runs(tanker) {
      for at, farm in run.farms {
        from: Place = if at > 0 { :farm(run.farms[at - 1]) } else { :depot }
        to: Place = if at + 1 < run.farms.size { :farm(run.farms[at + 1]) } else { :depot }
        detours[farm] = @day.leg(from, :farm(farm)).metres
          + @day.leg(:farm(farm), to).metres
          - @day.leg(from, to).metres
      }
    }
  }

  detours
}

fn View.refine_tankers(
  self,
  refinements: [Refinement<TankerGroup, TankerOrder>],
  edit rng: random.Rng,
) -> List<TankerId> {
  var tankers = List.filled_by(@day.tankers.size, tanker => TankerId(tanker))
  for refinement in refinements {
    match refinement {
      :only(group) => tankers.retain(tanker => @is_in(tanker, group))
      :omit(group) => tankers.retain(tanker => not @is_in(tanker, group))
      :sort(:litres) => tankers.sort_by(tanker => -@plan.runs(tanker).sum(run => run.litres))
      :shuffled => rng.shuffle(edit tankers)
      :top(count) => tankers.truncate(count)
    }
  }

  tankers
}

fn View.is_in(self, tanker: TankerId, group: TankerGroup) -> Bool {
  match group {
    :carrying(slot) => @plan.runs(tanker).any(run => run.farms.has(@bound[slot]))
    :late => @plan.score_of(tanker).late_minutes > 0
    :overloaded => @plan.score_of(tanker).excess_litres > 0
    :empty => @plan.runs(tanker).is_empty()
  }
}
