// A slow and plain version of the language, for comparing with the real one. It never undoes
// anything: an instruction takes routes and returns new ones, or none if it fails.
import random
import ./day { Day, Place, Route, Run }
import ./selection { FarmGroup, FarmOrder, Refinement, Selection, TankerGroup, TankerOrder }
import ./strategy { Instruction, Tactic, WrittenMove }

// Farms missed, litres too many, minutes late and metres.
pub type Cost = (Int, Int, i128, Int)

pub fn cost(day: Day, routes: [Route]) -> Cost {
  var excess = 0, late: i128 = 0, metres = 0
  for at, route in routes {
    for run in route { excess += max(load(day, run) - day.tankers[at].capacity, 0) }
    late += lateness(day, at, route).sum(minutes => i128(minutes))
    places = places_on(route)
    for next in 1..places.size { metres += day.leg(places[next - 1], places[next]).metres }
  }

  (day.farms.size - routes.sum(route => farms_on(route).size), excess, late, metres)
}

pub fn farms_on(route: [Run]) -> List<Size> { route.flat_map(run => copy run) }

// The depot is first, and after each run.
pub fn places_on(route: [Run]) -> List<Place> {
  [Place.depot] + route.flat_map(run => run.map(farm => Place.farm(farm)) + [Place.depot])
}

pub fn load(day: Day, run: [Size]) -> Int { run.sum(farm => Int(day.farms[farm].litres)) }

// The minutes by which a tanker is late at each place that it goes to.
pub fn lateness(day: Day, tanker: Size, route: [Run]) -> List<Int> {
  places = places_on(route)
  var time = Int(day.tankers[tanker].leaves), minutes: List<Int> = [0]
  for next in 1..places.size {
    time += day.leg(places[next - 1], places[next]).minutes
    var deadline = day.tankers[tanker].back_by
    if places[next] is :farm(farm) {
      time = max(time, day.farms[farm].opens) + day.farms[farm].pumping
      deadline = day.farms[farm].closes
    } else if next < places.size - 1 {
      time += day.tankers[tanker].unloading
      deadline = none
    }

    minutes.push(if deadline is some(latest) { max(time - latest, 0) } else { 0 })
  }

  minutes
}

pub fn moved(day: Day, routes: [Route], move: WrittenMove, ids: [Size]) -> List<Route>? {
  var next = copy routes
  match move {
    :drop(a) | :put_before(a, _) | :put_after(a, _) | :put_onto(a, _) =>
      next = without(next, ids[a])
    else => {}
  }

  match move {
    :drop(_) => {}
    :put_onto(a, tanker) => {
      last = next[ids[tanker]].pop() else Run()
      next[ids[tanker]].push(last + [ids[a]])
    }
    :put_before(a, b) | :put_after(a, b) => {
      (t, r, at) = try locate(next, ids[b])
      next[t][r].insert(if move is :put_after(_, _) { at + 1 } else { at }, ids[a])
    }
    :swap(a, b) => {
      if locate(routes, ids[a]) is some((t, r, at)) { next[t][r][at] = ids[b] }
      if locate(routes, ids[b]) is some((t, r, at)) { next[t][r][at] = ids[a] }
    }
    :reverse(a, b) => {
      ((t, r, i), (u, s, j)) = (try locate(routes, ids[a]), try locate(routes, ids[b]))
      if (t, r) != (u, s) { return none }
      for at in min(i, j)..=max(i, j) { next[t][r][at] = routes[t][r][i + j - at] }
    }
    :cross(a, b) => {
      ((t, r, i), (u, s, j)) = (try locate(routes, ids[a]), try locate(routes, ids[b]))
      if (t, r) == (u, s) { return none }
      (tail, other_tail) = (next[t][r].split_off(i), next[u][s].split_off(j))
      next[t][r].append(other_tail)
      next[u][s].append(tail)
    }
    :put_run_onto(a, tanker) => {
      (t, r, _) = try locate(routes, ids[a])
      run = next[t].remove(r)
      next[ids[tanker]].push(run)
    }
    :split(a) => {
      (t, r, at) = try locate(routes, ids[a])
      if at == 0 { return none }
      tail = next[t][r].split_off(at)
      next[t].insert(r + 1, tail)
    }
    :join(a) => {
      (t, r, _) = try locate(routes, ids[a])
      if not routes[t][1..].any(run => run[0] == ids[a]) { return none }
      later = next[t].remove(r)
      next[t][r - 1].append(later)
    }
  }

  for tanker, edit route in next {
    route.retain(run => not run.is_empty())
    if route.size > day.tankers[tanker].max_runs { return none }
  }

  if next == routes { none } else { next }
}

// This may leave a run without farms.
fn without(routes: [Route], farm: Size) -> List<Route> {
  routes.map(route => route.map(run => run.filter(other => other != farm)))
}

// Returns a farm's tanker, its run and its position there.
fn locate(routes: [Route], farm: Size) -> (Size, Size, Size)? {
  tanker = try routes.find_where(route => farms_on(route).has(farm))
  run = try routes[tanker].find_where(farms => farms.has(farm))
  (tanker, run, try routes[tanker][run].find(farm))
}

// What a selection looks at.
pub data Scene { day: Day, routes: List<Route>, ids: List<Size> }

pub fn Scene.select(self, selection: Selection, edit rng: random.Rng) -> List<Size> {
  collected = @routes.flat_map(route => farms_on(route))
  missed = List.filled_by(@day.farms.size, id => Size(id)).filter(id => not collected.has(id))
  match selection {
    :collected_farms(words) => @farms(collected, words, edit rng)
    :missed_farms(words) => @farms(missed, words, edit rng)
    :tankers(words) => @tankers(words, edit rng)
  }
}

fn Scene.farms(
  self,
  take farms: List<Size>,
  words: [Refinement<FarmGroup, FarmOrder>],
  edit rng: random.Rng,
) -> List<Size> {
  for word in words {
    match word {
      :only(group) => farms.retain(farm => @has_farm(group, farm) == true)
      :omit(group) => farms.retain(farm => @has_farm(group, farm) == false)
      :sort(order) => {
        if order is :near(a) { farms.retain(farm => farm != @ids[a]) }
        farms.sort_by(farm => @rank(order, farm))
      }
      :shuffled => rng.shuffle(edit farms)
      :top(count) => farms.truncate(count)
    }
  }

  farms
}

// Returns none for the farm that the group names, which is in neither it nor its opposite.
fn Scene.has_farm(self, group: FarmGroup, farm: Size) -> Bool? {
  if group is :ahead_of(a) | :behind(a) | :sharing(a) and @ids[a] == farm { return none }
  (tanker, run_at, at) = locate(@routes, farm) else return false
  (route, run) = (@routes[tanker], @routes[tanker][run_at])
  (ahead, behind) = (run[..at], run[at + 1..])
  match group {
    :ahead_of(a) => behind.has(@ids[a])
    :behind(a) => ahead.has(@ids[a])
    :sharing(a) => run.has(@ids[a])
    :on(t) => tanker == @ids[t]
    :leading => ahead.is_empty()
    :late => lateness(@day, tanker, route)[try places_on(route).find(:farm(farm))] > 0
    :overloaded => load(@day, run) > @day.tankers[tanker].capacity
  }
}

fn Scene.rank(self, order: FarmOrder, farm: Size) -> Int {
  match order {
    :near(a) => @day.leg(:farm(@ids[a]), :farm(farm)).metres
    :litres => -@day.farms[farm].litres
    :closing => if @day.farms[farm].closes is some(time) { Int(time) } else { 1_000_000 }
    :detour => cost(@day, without(@routes, farm)).3 - cost(@day, @routes).3
  }
}

fn Scene.tankers(
  self,
  words: [Refinement<TankerGroup, TankerOrder>],
  edit rng: random.Rng,
) -> List<Size> {
  var tankers = List.filled_by(@day.tankers.size, id => Size(id))
  for word in words {
    match word {
      :only(group) => tankers.retain(tanker => @has_tanker(group, tanker))
      :omit(group) => tankers.retain(tanker => not @has_tanker(group, tanker))
      :sort(:litres) => tankers.sort_by(tanker => -load(@day, farms_on(@routes[tanker])))
      :shuffled => rng.shuffle(edit tankers)
      :top(count) => tankers.truncate(count)
    }
  }

  tankers
}

fn Scene.has_tanker(self, group: TankerGroup, tanker: Size) -> Bool {
  route = @routes[tanker]
  match group {
    :carrying(a) => farms_on(route).has(@ids[a])
    :late => lateness(@day, tanker, route).sum() > 0
    :overloaded => route.any(run => load(@day, run) > @day.tankers[tanker].capacity)
    :empty => route.is_empty()
  }
}

// A move that was made, the tactics that were running at the time, and what it changed.
pub data Made { by: List<Size>, before: Cost, after: Cost, routes: List<Route> }

// Lists the moves one at a time, and strikes out each circle as it closes.
pub fn credited(start: [Route], history: [Made]) -> List<Made> {
  var listed = List<Made>()
  for move in history {
    if move.routes == start {
      listed.clear()
    } else if listed.find_where(earlier => earlier.routes == move.routes) is some(at) {
      listed.truncate(at + 1)
    } else {
      listed.push(move)
    }
  }

  listed
}

// Routes, with the moves that led to them.
pub data Version { routes: List<Route>, history: List<Made> = [] }

pub data Model {
  day: Day,
  tactics: List<Tactic>,
  steps_left: Int,
  rng: random.Rng,
  seen: List<Version>,
  calls: List<(Size, Bool)> = [],
  running: List<Size> = [],
  charges: List<Size> = [],  // A tactic is listed once for each step that it pays for.
  was_cut_off: Bool = false,
}

fn Model.cost(self, version: Version) -> Cost { cost(@day, version.routes) }

fn Model.select(edit self, selection: Selection, ids: [Size], from: Version) -> List<Size> {
  Scene { day: @day, routes: from.routes, ids }.select(selection, edit @rng)
}

fn Model.run_all(edit self, block: [Instruction], ids: [Size], from: Version) -> Version? {
  var now = from
  for instruction in block { now = try @run(instruction, ids, now) }
  now
}

pub fn Model.run(edit self, instruction: Instruction, ids: [Size], from: Version) -> Version? {
  if @steps_left == 0 {
    @was_cut_off = true
    return none
  }

  @steps_left -= 1
  @charges += @running
  (missed, excess, late, metres) = @cost(from)
  var now = from, results = List<Version>()
  match instruction {
    :move(move) => {
      now.routes = try moved(@day, from.routes, move, ids)
      now.history.push(Made {
        by: @running,
        before: @cost(from),
        after: @cost(now),
        routes: now.routes,
      })

      @seen.push(now)
    }
    :call(tactic, slots) => {
      @charges.push(tactic)
      @running.push(tactic)
      after = @run_all(copy @tactics[tactic].body, slots.map(slot => ids[slot]), from)
      _ = @running.pop()
      @calls.push((tactic, after is not none))
      return after
    }
    :attempt(block) => now = @run_all(block, ids, from) else from
    :repeat(rounds, block) => for _ in 0..(rounds else 1_000_000) {
      now = @run_all(block, ids, now) else break
    }
    :choose(choice, branches) => {
      for branch in branches {
        results.push(@run_all(branch, ids, from) else continue)
        if choice is :first { break }
      }

      return results.sorted_by(version => @cost(version)).first()
    }
    :choose_in(choice, selection, block) => {
      for id in @select(selection, ids, from) {
        results.push(@run_all(block, ids + [id], from) else continue)
        if choice is :first { break }
      }

      return results.sorted_by(version => @cost(version)).first()
    }
    :each_in(selection, block) => for id in @select(selection, ids, from) {
      now = try @run_all(block, ids + [id], now)
    }
    :improve(block) => {
      now = try @run_all(block, ids, from)
      if @cost(now) >= @cost(from) { return none }
    }
    :tolerate(setback, block) => {
      now = try @run_all(block, ids, from)
      if @cost(now) > (missed, excess, late, metres + setback) { return none }
    }
    :valid => if missed + excess + late > 0 { return none }
    :skip => {}
    :give_up => return none
  }

  now
}
