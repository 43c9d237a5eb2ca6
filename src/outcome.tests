import random
import ./model { Model, Version }
import ./parser
import ./sample_days { random_day, random_routes }

// Writes strategies at random. Tactic t0 takes a farm, and main may call it.
type Author { rng: random.Rng, may_call: Bool = false }

fn Author.pick(edit self, options: [Str]) -> Text { options[@rng.below(options.size)] }

// Farms f0 up to `farms` are in scope.
fn Author.block(edit self, farms: Int, depth: Int) -> Text {
  var text = ""
  for _ in 0..@rng.between(1, 2) { text += "{@instruction(farms, depth)}; " }
  text
}

fn Author.instruction(edit self, farms: Int, depth: Int) -> Text {
  (a, b) = ("f{@rng.below(farms)}", "f{@rng.below(farms)}")
  if depth == 0 or @rng.chance(0.2) {
    if @may_call and @rng.chance(0.3) { return "t0({a})" }
    if @rng.chance(0.15) { return @pick(["skip", "fail", "valid", "drop {a}"]) }
    return @pick([
      "swap {a} with {b}",
      "reverse {a} to {b}",
      "cross {a} with {b}",
      "move {a} before {b}",
      "move {a} after {b}",
      "split before {a}",
      "join before {a}",
      "{@pick(["best", "first"])} t in tankers {@tanker_words(b)} \{ move {a} onto t }",
      "{@pick(["best", "first"])} t in tankers {@tanker_words(b)} \{ move run with {a} onto t }",
      "first t in tankers {@tanker_words(b)}, g in farms on t \{ swap {a} with g }",
    ])
  }

  match @rng.below(5) {
    0 | 1 => {
      wrapper = @pick(["try", "try", "repeat", "repeat 2", "improve", "tolerate 6 km"])
      "{wrapper} \{ {@block(farms, depth - 1)} }"
    }
    2 => "{@pick(["first", "best"])} \{ {@block(farms, depth - 1)} | {@block(farms, depth - 1)} }"
    else => {
      selection = "{@pick(["farms", "farms", "farms", "missed"])} {@farm_words(a)}"
      "{@pick(["first", "best", "each"])} f{farms} in {selection} \{ {@block(farms + 1, depth - 1)} }"
    }
  }
}

fn Author.farm_words(edit self, a: Str) -> Text {
  groups = ["before {a}", "after {a}", "with {a}", "leading", "late", "overloaded"]
  @words(groups, ["near {a}", "by litres", "by closing", "by detour"])
}

fn Author.tanker_words(edit self, a: Str) -> Text {
  @words(["with {a}", "late", "overloaded", "empty"], ["by litres"])
}

// Writes up to two words that refine a selection.
fn Author.words(edit self, groups: [Text], orders: [Text]) -> Text {
  words = groups + groups.map(group => "not {group}") + orders + ["shuffled", "shuffled", "top 2"]
  List.filled_by(@rng.below(3), _ => words[@rng.below(words.size)]).join(" ")
}

fn random_case(seed: u32) -> (Day, List<Route>, Job) {
  var author = Author { rng: random.new(seed) }
  day = random_day(edit author.rng)
  routes = random_routes(day, edit author.rng)
  helper = "tactic t0(farm f0) \{ {author.block(1, 2)} }"
  author.may_call = true
  other = author.pick(["farms", "farms", "farms", "missed"])
  repair = author.pick(["", `each f0 in missed { try { t0(f0) } }`])
  main = "tactic main \{ {repair} best f0 in {other}, f1 in farms \{ {author.block(2, 3)} } }"
  (
    day,
    routes,
    Job { tactics: parser.parse(helper + main), main: 1, budget: author.rng.below(400), seed },
  )
}

// Wanders among the plans for a few farms, and so goes round many circles. It collects one more
// farm at the end, so that the best plan usually comes after them.
fn wandering_case(seed: u32) -> (Day, List<Route>, Job) {
  var author = Author { rng: random.new(seed) }, day = random_day(edit author.rng)
  last = author.rng.between(2, 5)
  day.farms.truncate(last + 1)
  routes = random_routes(Day { ..day, farms: day.farms[..last] }, edit author.rng)
  helper = "tactic t0(farm f0) \{ first f1 in farms shuffled \{ {author.block(2, 1)} } }"
  author.may_call = true
  tries = List.filled_by(3, _ => "try \{ {author.block(2, 1)} }").join(" ")
  round = "first f0 in farms shuffled, f1 in farms shuffled \{ {tries} try \{ t0(f1) } }"
  finish = `each f0 in missed { first t in tankers { move f0 onto t } }`
  main = "tactic main \{ repeat {author.rng.between(1, 25)} \{ {round} } {finish} }"
  (day, routes, Job { tactics: parser.parse(helper + main), main: 1, budget: 1000, seed })
}

test "a run agrees with the model, in its plan, its steps and each tactic's figures" (seed: u32) {
  (day, routes, job) = random_case(seed)
  expect_as_modelled(day, routes, job)
}

test "so does a run that goes round in circles" (seed: u32) {
  (day, routes, job) = wandering_case(seed)
  expect_as_modelled(day, routes, job)
}

test "and one that strikes out circles as it goes" (seed: u32) {
  (day, routes, job) = each(random_case(seed), wandering_case(seed))
  expect_as_modelled(day, routes, job, trail_slack: seed % 4)
}

fn expect_as_modelled(
  day: Day,
  routes: [Route],
  job: Job,
  trail_slack: Size = search.default_trail_slack,
) {
  found = find(day, routes, job, trail_slack)
  start = Version { routes }
  var plain = Model {
    day,
    tactics: job.tactics,
    steps_left: job.budget,
    rng: random.new(job.seed),
    seen: [start],
  }

  end = plain.run(:call(job.main, []), [], start)
  best = plain.seen.sorted_by(version => model.cost(day, version.routes))[0]
  (missed, excess, late, metres) = model.cost(day, best.routes)

  expect found.best.routes() == best.routes
  expect found.schedule?.metres == if missed + excess + late == 0 { some(metres) } else { none }
  expect found.steps == job.budget - plain.steps_left
  expect (found.ending is :out_of_steps) == plain.was_cut_off
  expect found.ending is :out_of_steps or (found.ending is :succeeded) == (end is not none)
  expect found.tactics.map(tactic => tactic.name) == job.tactics.map(tactic => tactic.name)
  for id, tactic in found.tactics {
    expect tactic.effort == Effort {
      attempts: plain.calls.count(call => call.0 == id),
      successes: plain.calls.count(call => call == (id, true)),
      steps: plain.charges.count(payer => payer == id),
    }

    moves = model.credited(routes, best.history).filter(move => move.by.has(id))
    expect tactic.gain.moves == moves.size
    saved = tactic.gain.saved
    expect saved.missed_farms == moves.sum(move => move.before.0 - move.after.0)
    expect saved.excess_litres == moves.sum(move => move.before.1 - move.after.1)
    expect saved.late_minutes == moves.sum(move => move.before.2 - move.after.2)
    expect saved.metres == moves.sum(move => move.before.3 - move.after.3)
  }
}

// There are 24 ways to put three farms on two tankers, and 23 moves are enough to visit them all.
test "a strategy is never credited with more moves than there are plans" (seed: u32) {
  tactics = parser.parse("""
    tactic main \{
      repeat 100 \{ first a in farms shuffled, t in tankers shuffled \{ move a onto t } }
      first a in missed, t in tankers \{ move a onto t }
    }
    """)
  day = sample_days.along_a_road([1, 2, 3, 4], 2)
  found = find(day, sample_days.routes_of("abc/"), Job { tactics, main: 0, budget: 1000, seed })
  expect found.schedule is not none and 1 <= found.tactics[0].gain.moves <= 23 + 1
}

test "the main tactic's figures are the whole run's" (seed: u32) {
  (day, routes, job) = random_case(seed)
  found = find(day, routes, job)
  expect found.tactics[job.main].gain.saved == found.start.score.minus(found.best.score)
  expect found.tactics[job.main].effort.steps == found.steps
}

test "a flexible start changes no route, length or figure, and no tanker's return" (seed: u32) {
  (day, routes, job) = each(random_case(seed), wandering_case(seed))
  (fixed, flexible) =
    (find(with_starts(day, false), routes, job), find(with_starts(day, true), routes, job))
  expect flexible.best.routes() == fixed.best.routes()
  expect flexible.start.score == fixed.start.score and flexible.best.score == fixed.best.score
  expect flexible.tactics == fixed.tactics
  expect flexible.steps == fixed.steps and flexible.ending == fixed.ending
  expect flexible.schedule?.metres == fixed.schedule?.metres
  (some(early), some(late)) = (fixed.schedule, flexible.schedule) else return
  for at, shift in late.shifts {
    expect shift.trips.all(trip => trip.leaves >= day.tankers[at].leaves)
    expect shift.trips.last()?.back == early.shifts[at].trips.last()?.back
  }
}

fn with_starts(take day: Day, are_flexible: Bool) -> Day {
  for edit tanker in day.tankers { tanker.has_flexible_start = are_flexible }
  day
}

test "a larger budget never gives a worse plan" (seed: u32, extra: u8) {
  (day, routes, job) = random_case(seed)
  longer = find(day, routes, Job { ..job, budget: job.budget + extra })
  expect longer.best.score <= find(day, routes, job).best.score
}

test "the random cases reach every ending, and improve and repair plans" {
  outcomes = List.filled_by(200, seed => {
    (day, routes, job) = random_case(u32(seed))
    find(day, routes, job)
  })

  for ending in Ending.all { expect outcomes.count(found => found.ending == ending) >= 5 }
  expect outcomes.count(found => found.start.score.has_faults() and found.schedule is not none) >= 5
  expect outcomes.count(
    found => not found.start.score.has_faults() and found.best.score < found.start.score
  ) >= 5
  expect outcomes.count(found => found.schedule is none) >= 5

  // The helper earns a figure in every column, so the model's aren't compared with zeros alone.
  savings = outcomes.map(found => found.tactics[0].gain.saved)
  expect savings.count(saved => saved.missed_farms != 0) >= 3
  expect savings.count(saved => saved.excess_litres != 0) >= 3
  expect savings.count(saved => saved.late_minutes != 0) >= 3
}

test "a day with no farms or no tankers can be run" {
  tactics = parser.parse(`tactic main { each a in missed, t in tankers { try { move a onto t } } }`)
  job = Job { tactics, main: 0, budget: 100, seed: 1 }
  expect find(sample_days.along_a_road([], 1), [[]], job).schedule?.metres == 0
  expect find(sample_days.along_a_road([5], 0), [], job).schedule is none
}
