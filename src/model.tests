// A slow and plain version of the language, for comparing with the real one. It never undoes
// anything: an instruction takes routes and returns new ones, or none if it fails.
import ./day { Day, Place, Route }
import ./plan { Move }
import ./selection { Selection }
import ./strategy { Instruction, Tactic }

// Farms missed, litres too many, minutes late and metres.
pub type Cost = (Int, Int, Int, Int)

pub fn cost(day: Day, routes: [Route]) -> Cost {
  var excess = 0, late = 0, metres = 0
  for at, route in routes {
    tanker = day.tankers[at]
    excess += max(route.sum(farm => Int(day.farms[farm].litres)) - tanker.capacity, 0)
    places = [Place.depot] + route.map(farm => Place.farm(farm)) + [Place.depot]
    var time = Int(tanker.leaves)
    for next in 1..places.size {
      leg = day.leg(places[next - 1], places[next])
      metres += leg.metres
      time += leg.minutes
      var deadline = tanker.back_by
      if places[next] is :farm(farm) {
        time = max(time, day.farms[farm].opens) + day.farms[farm].pumping
        deadline = day.farms[farm].closes
      }

      if deadline is some(latest) { late += max(time - latest, 0) }
    }
  }

  (day.farms.size - routes.sum(route => route.size), excess, late, metres)
}

fn moved(routes: [Route], move: Move, ids: [Size]) -> List<Route>? {
  var next = copy routes
  match move {
    :drop(a) | :put_before(a, _) | :put_after(a, _) | :put_onto(a, _) => {
      for edit route in next { route.retain(farm => farm != ids[a]) }
    }
    else => {}
  }

  match move {
    :drop(_) => {}
    :put_onto(a, tanker) => next[ids[tanker]].push(ids[a])
    :put_before(a, b) | :put_after(a, b) => {
      (tanker, at) = try locate(next, ids[b])
      next[tanker].insert(if move is :put_after(_, _) { at + 1 } else { at }, ids[a])
    }
    :swap(a, b) => {
      if locate(routes, ids[a]) is some((tanker, at)) { next[tanker][at] = ids[b] }
      if locate(routes, ids[b]) is some((tanker, at)) { next[tanker][at] = ids[a] }
    }
    :reverse(a, b) => {
      ((tanker, i), (other, j)) = (try locate(routes, ids[a]), try locate(routes, ids[b]))
      if tanker != other { return none }
      for at in min(i, j)..=max(i, j) { next[tanker][at] = routes[tanker][i + j - at] }
    }
    :cross(a, b) => {
      ((tanker, i), (other, j)) = (try locate(routes, ids[a]), try locate(routes, ids[b]))
      if tanker == other { return none }
      (tail, other_tail) = (next[tanker].split_off(i), next[other].split_off(j))
      next[tanker].append(other_tail)
      next[other].append(tail)
    }
  }

  if next == routes { none } else { next }
}

fn locate(routes: [Route], farm: Size) -> (Size, Size)? {
  tanker = try routes.find_where(route => route.has(farm))
  (tanker, try routes[tanker].find(farm))
}

// A move that was made, the tactics that were running at the time, and what it changed.
pub data Made { by: List<Size>, before: Cost, after: Cost }

// Routes, with the moves that led to them.
pub data Version { routes: List<Route>, history: List<Made> = [] }

pub data Model {
  day: Day,
  tactics: List<Tactic>,
  steps_left: Int,
  seen: List<Version>,
  calls: List<(Size, Bool)> = [],
  running: List<Size> = [],
  charges: List<Size> = [],  // A tactic is listed once for each step that it pays for.
  was_cut_off: Bool = false,
}

fn Model.cost(self, version: Version) -> Cost { cost(@day, version.routes) }

// Refinements aren't modelled.
fn Model.select(self, selection: Selection, from: Version) -> List<Size> {
  collected = from.routes.flat_map(route => copy route)
  match selection {
    :collected_farms(_) => collected
    :missed_farms(_) =>
      List.filled_by(@day.farms.size, id => Size(id)).filter(id => not collected.has(id))
    :tankers(_) => List.filled_by(@day.tankers.size, id => Size(id))
  }
}

fn Model.run_all(edit self, block: [Instruction], ids: [Size], from: Version) -> Version? {
  var now = from
  for instruction in block { now = try @run(instruction, ids, now) }
  now
}

pub fn Model.run(edit self, instruction: Instruction, ids: [Size], from: Version) -> Version? {
  if @steps_left == 0 {
    @was_cut_off = true
    return none
  }

  @steps_left -= 1
  @charges += @running
  (missed, excess, late, metres) = @cost(from)
  var now = from, results = List<Version>()
  match instruction {
    :move(move) => {
      now.routes = try moved(from.routes, move, ids)
      now.history.push(Made { by: @running, before: @cost(from), after: @cost(now) })
      @seen.push(now)
    }
    :call(tactic, slots) => {
      @charges.push(tactic)
      @running.push(tactic)
      after = @run_all(copy @tactics[tactic].body, slots.map(slot => ids[slot]), from)
      _ = @running.pop()
      @calls.push((tactic, after is not none))
      return after
    }
    :attempt(block) => now = @run_all(block, ids, from) else from
    :repeat(rounds, block) => for _ in 0..(rounds else 1_000_000) {
      now = @run_all(block, ids, now) else break
    }
    :choose(choice, branches) => {
      for branch in branches {
        results.push(@run_all(branch, ids, from) else continue)
        if choice is :first { break }
      }

      return results.sorted_by(version => @cost(version)).first()
    }
    :choose_in(choice, selection, block) => {
      for id in @select(selection, from) {
        results.push(@run_all(block, ids + [id], from) else continue)
        if choice is :first { break }
      }

      return results.sorted_by(version => @cost(version)).first()
    }
    :each_in(selection, block) => for id in @select(selection, from) {
      now = try @run_all(block, ids + [id], now)
    }
    :improve(block) => {
      now = try @run_all(block, ids, from)
      if @cost(now) >= @cost(from) { return none }
    }
    :tolerate(setback, block) => {
      now = try @run_all(block, ids, from)
      if @cost(now) > (missed, excess, late, metres + setback) { return none }
    }
    :valid => if missed + excess + late > 0 { return none }
    :skip => {}
    :give_up => return none
  }

  now
}
