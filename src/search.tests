import ./credit { Gain }
import ./parser
import ./sample_days { along_a_road, routes_of, spelled }

// What a search holds once some instructions have run.
data Trial {
  succeeded: Bool,
  routes: Text,
  best: Text,
  steps: Int,
  efforts: List<Effort>,
  gains: List<Gain>,
}

// Farms a to d are 10, 20, 30 and 40 km down the road, and a to d name them in the instructions.
// So the starting routes, "badc/", are 100 km long, and the best are 80.
fn trial(instructions: Str, budget: Size = 1000, helpers: Str = "") -> Trial {
  var day = along_a_road([10, 20, 30, 40], 2)
  day.tankers[0].max_runs = 3
  tactics =
    parser.parse("{helpers} tactic main(farm a, farm b, farm c, farm d) \{ {instructions} }")
  start = Plan.new(day, routes_of("badc/"))
  var search = Search.new(day, tactics, start, budget, 1)
  succeeded = search.run(:call(tactics.size - 1, [0, 1, 2, 3]), [0, 1, 2, 3])
  Trial {
    succeeded,
    routes: spelled(search.current.plan.routes()),
    best: spelled(search.best.plan.routes()),
    steps: budget - search.steps_left,
    efforts: search.efforts,
    gains: search.best.trail.without_circles(day, start).gains(tactics.size),
  }
}

fn left_by(instructions: Str) -> Text {
  tried = trial(instructions)
  if tried.succeeded { tried.routes } else { "failed, leaving {tried.routes}" }
}

const failed = "failed, leaving badc/"

test "a sequence that fails is undone from its start, and try carries on from there" {
  expect left_by("swap a with b; reverse b to c") == "acdb/"
  expect left_by("swap a with b; drop c; drop c") == failed
  expect left_by(`drop d; try { swap a with b; fail } drop a`) == "bc/"
}

test "a failure puts every unloading back" {
  expect left_by("split before a; split before c; split before d") == failed
  expect left_by(`split before d; try { join before d; split before a; fail }`) == "ba+dc/"
  expect left_by(`split before c; try { drop c; fail }`) == "bad+c/"
}

test "first takes the first branch that succeeds, from the untouched routes" {
  expect left_by(`first { drop a; fail | drop b | drop c }`) == "adc/"
  expect left_by(`first { drop a; fail | fail }`) == failed
  expect left_by(`first x in farms { drop x; drop b }`) == "dc/"
  expect left_by(`first x in missed { skip }`) == failed
}

test "best takes the best branch, and the earliest of a tie" {
  expect left_by(`best { swap a with d | swap a with b | move a after c }`) == "abdc/"
  expect left_by(`best { move a after c | swap a with b }`) == "bdca/"
  expect left_by(`best { swap a with b; fail | drop a }`) == "bdc/"
  expect left_by(`best { drop a | skip }`) == "badc/"
  expect left_by(`best x in farms { move a before x }`) == "abdc/"
  expect left_by(`best { fail | drop a; fail }`) == failed
}

test "each needs every one to succeed" {
  expect left_by(`each x in farms after b { drop x }`) == "b/"
  expect left_by(`each x in farms { drop x; drop a }`) == failed
  expect left_by(`each x in missed { fail }`) == "badc/"
}

test "repeat keeps the rounds that succeeded" {
  expect left_by(`repeat 3 { first x in farms { drop x } }`) == "c/"
  expect left_by(`repeat { first x in farms { drop x } first y in farms { skip } }`) == "c/"
  expect left_by(`repeat { fail }`) == "badc/"
}

test "improve allows a setback inside it, but needs a gain at its end" {
  expect left_by(`improve { drop a; move a before b }`) == "abdc/"
  expect left_by(`improve { swap c with d }`) == failed
  expect left_by(`improve { drop d }`) == failed
}

test "tolerate allows so many more kilometres, and no more faults" {
  setback = `first t in tankers empty { move b onto t }`
  expect left_by("tolerate 20 km \{ {setback} }") == "adc/b"
  expect left_by("tolerate 19.999 km \{ {setback} }") == failed
  expect left_by(`tolerate 1000 km { drop d }`) == failed
  expect left_by("valid") == "badc/" and left_by("drop a; valid") == failed
}

test "valid fails for each kind of fault, however small" {
  var day = along_a_road([10], 1), routes = routes_of("a")
  day.tankers[0].capacity = 100
  day.tankers[0].back_by = 20
  fault = each("none", "missed", "litre", "minute")
  match fault {
    "missed" => routes[0].clear()
    "litre" => day.tankers[0].capacity = 99
    "minute" => day.tankers[0].back_by = 19
    else => {}
  }

  var search = Search.new(day, [], Plan.new(day, routes), 1, 1)
  expect search.run(:valid, []) == (fault == "none")
}

test "a tactic gets its arguments in the order that they're written" {
  put = `tactic put(farm x, farm y) { move x before y }`
  expect trial("put(c, b)", helpers: put).routes == "cbad/"
  expect trial("put(b, c)", helpers: put).routes == "adbc/"
}

test "the best plan is remembered, even from an experiment that failed" {
  expect trial("swap a with b; fail") is Trial { routes: "badc/", best: "abdc/", .. }
  expect trial("drop d").best == "badc/"
}

test "each instruction costs a step, and an endless loop stops at the budget" {
  expect trial(`skip; try { skip; fail; skip }`).steps == 5
  expect trial(`repeat { skip }`, 77).steps == 77
  expect trial(`repeat { try { repeat { fail } } }`, 78).steps == 78
  expect trial("swap a with b", 1).best == "badc/" and trial("swap a with b", 2).best == "abdc/"
}

test "a tactic pays for every attempt, but gains only by moves that lead to the best plan" {
  tried = trial(
    `try { lift(d); fail } lift(a); try { lift(a) } put(a, b); lift(c)`,
    helpers: `tactic lift(farm x) { drop x } tactic put(farm x, farm y) { move x before y }`,
  )
  expect tried.efforts == [
    Effort { attempts: 4, successes: 3, steps: 8 },
    Effort { attempts: 1, successes: 1, steps: 2 },
    Effort { attempts: 1, successes: 1, steps: 14 },
  ]
  expect tried.gains == [
    Gain { moves: 1, saved: Score { missed_farms: -1, metres: 20_000 } },
    Gain { moves: 1, saved: Score { missed_farms: 1 } },
    Gain { moves: 2, saved: Score { metres: 20_000 } },
  ]
}

test "moves that cancel out aren't credited, even if they lead on to a better plan" {
  tried = trial(
    `repeat 3 { spoil(a, d); mend(a, d) } swap a with b`,
    helpers: `tactic spoil(farm x, farm y) { swap x with y }`
      + `tactic mend(farm x, farm y) { swap x with y }`,
  )
  expect tried.gains == [Gain {}, Gain {}, Gain { moves: 1, saved: Score { metres: 20_000 } }]
}

test "routes that unload at different points aren't a circle" {
  tried = trial("split before a; split before c; join before a; join before c; swap a with b")
  expect tried.best == "abdc/" and tried.gains[0].moves == 1
  detour = trial("split before d; swap a with b; join before d")
  expect detour.best == "abdc/" and detour.gains[0].moves == 3
}

test "a loop that goes round in circles doesn't keep them all" {
  day = along_a_road([10, 20, 30, 40, 50, 60, 70, 80], 1)
  rounds = each("repeat 512", "each x in farms, y in farms, z in farms")
  tactics = parser.parse("tactic main(farm a, farm b) \{ {rounds} \{ swap a with b } }")
  var search =
    Search.new(day, tactics, Plan.new(day, routes_of("abcdefgh")), 1000, 1, trail_slack: 10)
  expect search.run(:call(0, [0, 1]), [0, 1])
  expect search.current.trail.size <= 4 * 1 + 10
}
