import random
import ./day { Point, RunLimit }
import ./model
import ./sample_days {
  along_a_road, farm_count, random_day, random_routes, routes_of, spelled, tanker_count,
}
import ./schedule
import ./strategy { WrittenMove }

const a = 0
const b = 1
const c = 2
const d = 3
const e = 4
const f = 5
const missed = 6

// Spells the routes that a move leaves. Unless `max_runs` says otherwise, the first tanker may make
// three runs, and the others two.
fn after(routes: Str, move: Move, max_runs: [RunLimit; 3] = [3, 2, 2]) -> Text {
  var day = along_a_road([1, 2, 3, 4, 5, 6, 7], 3)
  for at, edit tanker in day.tankers { tanker.max_runs = max_runs[at] }
  next = Plan.new(day, routes_of(routes)).after(day, move) else return "refused"
  spelled(next.routes())
}

// The same, for tankers that make one run each.
fn one_run_each(move: Move) -> Text { after("abcd/ef/", move, [1, 1, 1]) }

test "swap trades two farms' places" {
  expect one_run_each(:swap(a, c)) == "cbad/ef/"
  expect one_run_each(:swap(b, f)) == "afcd/eb/"
  expect one_run_each(:swap(missed, b)) == "agcd/ef/"
  expect one_run_each(:swap(a, a)) == "refused" and one_run_each(:swap(missed, missed)) == "refused"
}

test "reverse turns part of one run around, whichever end is named first" {
  expect one_run_each(:reverse(b, d)) == "adcb/ef/" and one_run_each(:reverse(d, b)) == "adcb/ef/"
  expect one_run_each(:reverse(a, each(a, e, missed))) == "refused"
}

test "cross trades the ends of two runs" {
  expect one_run_each(:cross(c, f)) == "abf/ecd/"
  expect one_run_each(:cross(a, e)) == "ef/abcd/"
  expect one_run_each(:cross(a, each(a, c, missed))) == "refused"
}

test "a farm is put beside another, or at the end of a run" {
  expect one_run_each(:put_before(a, d)) == "bcad/ef/"
    and one_run_each(:put_after(a, d)) == "bcda/ef/"
  expect one_run_each(:put_before(d, a)) == "dabc/ef/"
    and one_run_each(:put_after(d, a)) == "adbc/ef/"
  expect one_run_each(:put_after(b, e)) == "acd/ebf/"
    and one_run_each(:put_before(missed, e)) == "abcd/gef/"
  expect one_run_each(:put_onto(b, 2)) == "acd/ef/b" and one_run_each(:put_onto(b, 0)) == "acdb/ef/"
  expect one_run_each(:put_before(a, each(a, b, missed))) == "refused"
  expect one_run_each(:put_after(b, each(a, b, missed))) == "refused"
  expect one_run_each(:put_onto(d, 0)) == "refused"
}

test "drop takes a farm off its run" {
  expect one_run_each(:drop(e)) == "abcd/f/" and one_run_each(:drop(missed)) == "refused"
}

test "swap, reverse and cross go by runs" {
  expect after("ab+cd+e/f/", :swap(a, d)) == "db+ca+e/f/"
  expect after("ab+cd+e/f/", :reverse(c, d)) == "ab+dc+e/f/"
  expect after("ab+cd+e/f/", :reverse(b, c)) == "refused"
  expect after("ab+cd+e/f/", :cross(b, c)) == "acd+b+e/f/"
  expect after("ab+cd+e/f/", :cross(b, f)) == "af+cd+e/b/"
  expect after("ab+cd+e/f/", :cross(c, d)) == "refused"
}

test "a farm joins its neighbour's run, or a tanker's last, and an empty run disappears" {
  expect after("ab+c+de/f/", :put_after(d, b)) == "abd+c+e/f/"
  expect after("ab+c+de/f/", :put_before(c, d)) == "ab+cde/f/"
  expect after("ab+c+de/f/", :put_onto(c, 0)) == "ab+dec/f/"
  expect after("ab+c+de/f/", :put_onto(f, 2)) == "ab+c+de//f"
  expect after("ab+c+de/f/", :drop(c)) == "ab+de/f/"
  expect after("ab+c/f/", :put_onto(c, 0)) == "refused"
}

test "a whole run becomes a tanker's last, if the tanker is left with no more than it may make" {
  expect after("ab+cd/ef/", :put_run_onto(b, 1)) == "cd/ef+ab/"
  expect after("ab+cd/ef/", :put_run_onto(e, 2)) == "ab+cd//ef"
  expect after("ab+c+d/e+f/", :put_run_onto(a, 0)) == "c+d+ab/e+f/"
  expect after("ab+cd/e+f/", :put_run_onto(a, 1)) == "refused"
  expect after("ab+cd/ef/", :put_run_onto(each(c, missed), 0)) == "refused"
}

test "split makes a new run straight after the old one, if the tanker may make another" {
  expect after("abc+d/ef/", :split(b)) == "a+bc+d/ef/"
  expect after("abc+d/ef/", :split(f)) == "abc+d/e+f/"
  expect after("abc+d/ef/", :split(each(a, d, missed))) == "refused"
  expect after("a+bc+d/ef/", :split(c)) == "refused"
}

test "join needs a farm that begins a later run" {
  expect after("a+bc+d/ef/", :join(b)) == "abc+d/ef/"
  expect after("a+bc+d/ef/", :join(d)) == "a+bcd/ef/"
  expect after("a+bc+d/ef/", :join(each(a, c, e, missed))) == "refused"
}

test "each run's overload is listed, in order and before the lateness" {
  var day = along_a_road([10, 20, 30, 40, 50], 1)
  edit tanker = day.tankers[0]
  (tanker.capacity, tanker.back_by, tanker.max_runs, tanker.unloading) = (150, 209, 3, 5)
  day.farms[e].litres = 101
  day.farms[c].closes = 73
  plan = Plan.new(day, routes_of("ab+c+de"))
  expect plan.score == Score { excess_litres: 101, late_minutes: 3, metres: 200_000 }
  expect plan.faults(day)
    == [:overloaded(0, 0, 50), :overloaded(0, 2, 51), :late(0, :farm(c), 2), :late(0, :depot, 1)]
}

test "every fault is listed and scored" {
  var day = along_a_road([10, 20, 30], 1)
  day.tankers[0].capacity = 150
  day.tankers[0].back_by = 39
  day.farms[b].closes = 15
  plan = Plan.new(day, routes_of("ab"))
  expect plan.score == Score { missed_farms: 1, excess_litres: 50, late_minutes: 6, metres: 40_000 }
  expect plan.faults(day)
    == [:missed(c), :overloaded(0, none, 50), :late(0, :farm(b), 5), :late(0, :depot, 1)]
}

test "a full tanker isn't a fault, but one litre more is" {
  var day = along_a_road([10], 1)
  day.tankers[0].capacity = 100
  expect Plan.new(day, routes_of("a")).faults(day) == []
  day.tankers[0].capacity = 99
  expect Plan.new(day, routes_of("a")).faults(day) == [:overloaded(0, none, 1)]
}

// The model takes moves as they're written. Here, each slot holds the id of its own number.
const ids: List<Size> = [a, b, c, d, e, f]

fn random_move(edit rng: random.Rng) -> WrittenMove {
  (one, other) = (rng.below(farm_count), rng.below(farm_count))
  match rng.below(19) / 2 {
    0 => :swap(one, other)
    1 => :reverse(one, other)
    2 => :cross(one, other)
    3 => :put_before(one, other)
    4 => :put_after(one, other)
    5 => :put_onto(one, rng.below(tanker_count))
    6 => :split(one)
    7 => :join(one)
    8 => :put_run_onto(one, rng.below(tanker_count))
    else => :drop(one)
  }
}

test "after any moves, no farm is there twice, and the score agrees with the check" (seed: u32) {
  var rng = random.new(seed)
  day = random_day(edit rng)
  var plan = Plan.new(day, random_routes(day, edit rng))
  for _ in 0..50 {
    plan = plan.after(day, random_move(edit rng).resolve(ids)) else continue
    expect (plan.collected_farms() + plan.missed_farms(day)).sorted() == [a, b, c, d, e, f]
    expect plan.score == Plan.new(day, plan.routes()).score
    expect plan.score.has_faults() == not plan.faults(day).is_empty()
    expect schedule.check(day, plan.routes())?.metres
      == if plan.score.has_faults() { none } else { some(Int(plan.score.metres)) }
  }
}

test "every move gives the routes and the score that the model does" (seed: u32) {
  var rng = random.new(seed)
  day = random_day(edit rng)
  var plan = Plan.new(day, random_routes(day, edit rng))
  for _ in 0..100 {
    move = random_move(edit rng)
    next = plan.after(day, move.resolve(ids))
    expect next?.routes() == model.moved(day, plan.routes(), move, ids)
    plan = next else continue
    (left_out, excess, late, metres) = model.cost(day, plan.routes())
    expect plan.score
      == Score { missed_farms: left_out, excess_litres: excess, late_minutes: late, metres }
  }
}

test "plans are equal, and share a fingerprint, just if their routes are the same" (seed: u32) {
  var rng = random.new(seed)
  day = random_day(edit rng)
  var plan = Plan.new(day, random_routes(day, edit rng)), seen = Map<Fingerprint, List<Route>>()
  for _ in 0..200 {
    plan = plan.after(day, random_move(edit rng).resolve(ids)) else continue
    expect plan == Plan.new(day, plan.routes())
    expect seen.get_or_insert(plan.fingerprint, plan.routes()) == plan.routes()
  }
}

// The farms are all alike, so that their totals pile up, and are at opposite corners in turn.
test "a long run's score is exact, whichever of the day's numbers are the largest allowed" {
  (farms, most, edge) = (150_000, 1_000_000_000, 100_000_000)
  var day = along_a_road([0], 1), farm = copy day.farms[0]
  (farm.litres, farm.pumping, farm.closes) = (each(0, most), each(0, most), each(none, some(0)))
  (day.speed_kmh, day.tankers[0].back_by) = (each(1, 1000), 0)
  day.farms = List.filled(farms, farm)
  day.farm_points = List.filled_by(farms, id => {
    corner = if id % 2 == 0 { edge } else { -edge }
    some(Point { x: corner, y: corner })
  })

  routes: List<Route> = [[List.filled_by(farms, id => FarmId(id))]]
  found = Plan.new(day, routes).score
  (left_out, excess, late, metres) = model.cost(day, routes)
  expect found.missed_farms == left_out and found.excess_litres == excess
  expect found.late_minutes == late and found.metres == metres
}
