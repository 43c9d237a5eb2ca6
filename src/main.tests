// These tests run the real main on a simulated machine, to try its options and its output. The
// files in command/ do that for one topic each, with the helpers here and the days of
// day_json.tests.
import random
import server/scenarios { CommandResult, run_command, start_command, write_file }
import ./day_json { DayJson, two_farms }

pub const do_nothing = `tactic main { skip }`

// Its `main` tries to turn a run around, and then to give a farm to an empty tanker.
pub const turn_and_split: Str = embed "../test/data/two_farms.milk"

pub fn with_tool(scene: fn()) { scenarios.run(main, autostart: false, scene) }

pub fn run_day(day: DayJson, strategy: Str = do_nothing, options: Str = "") -> CommandResult {
  run_day_text(day.text(), strategy, options)
}

pub fn run_day_text(day: Str, strategy: Str = do_nothing, options: Str = "") -> CommandResult {
  write_file("day", day)
  write_file("tricks", strategy)
  run_command("day tricks {options}")
}

pub fn refusal(message: Str) -> CommandResult {
  CommandResult { exit_code: 2, stderr: "milkrun: {message}\n" }
}

fn run_on(day: Str, strategy: Str = turn_and_split) -> CommandResult { run_day_text(day, strategy) }

test "the seed decides a shuffle, and is 1 unless it's given" with scenarios {
  with_tool(() => {
    // This takes one step more if the shuffle puts Blue first.
    strategy = `tactic main { first t in tankers shuffled { first a in farms on t { skip } } }`
    reports = List.filled_by(12, seed => run_day(two_farms(), strategy, "--seed {seed}").stdout)
    for seed, text in reports {
      var tankers = [0, 1], rng = random.new(seed)
      rng.shuffle(edit tankers)
      expect text.contains("The strategy finished in {4 + tankers[0]} steps.")
    }

    expect reports.any(text => text != reports[0])

    // Each round's shuffle shows in the count of steps, so few seeds give the same report.
    rounds = strategy.replace("main", "one") + `tactic main { repeat 500 { one } }`
    expect run_day(two_farms(), rounds) == run_day(two_farms(), rounds, "--seed 1")
    expect run_day(two_farms(), rounds) != run_day(two_farms(), rounds, "--seed 2")
  })
}

test "a run stops at the budget that it's given" with scenarios {
  with_tool(() => {
    expect run_day(two_farms(), `tactic main { repeat { skip } }`, "--steps 1234").stdout
      .contains("The strategy was stopped at its budget of 1,234 steps.\n")
  })
}

test "a day can have roads alone, with no positions" with scenarios {
  with_tool(() => {
    day = `{"depot": {"name": "Dairy"}, "farms": [{"name": "Ash", "litres": 1}], "tankers": [`
      + `{"name": "Red", "capacity": 1, "leaves": "5:00", "route": ["Ash"]},`
      + `{"name": "Blue", "capacity": 1, "leaves": "5:00"}],`
      + `"roads": [{"from": "Dairy", "to": "Ash", "km": 3}]}`
    result = run_on(day, strategy: `tactic main { each a in farms, b in farms near a { skip } }`)
    expect result.exit_code == 0 and result.stdout.starts_with("Starting plan: 6.000 km, valid\n")
    expect result.stdout.contains("Blue: not needed")
    expect run_on(day.replace(`"km": 3`, `"km": 3, "one_way": true`))
      == refusal("day: Dairy needs an x and a y, or a road to and from Ash")
  })
}

test "a report that can't be written is an error" with scenarios {
  with_tool(() => {
    _ = run_day(two_farms(), turn_and_split)
    process = start_command("day tricks")
    process.close_output()
    expect process.wait_for_exit(1m) == 3
  })
}

// A day with the first of these farms. `amounts` has each one's litres, and then any window.
fn five_farms(amounts: [Str], tankers: [Text]) -> Text {
  places = [("Ash", 3, 0), ("Birch", 3, 4), ("Cedar", -3, 0), ("Damson", -3, -4), ("Elm", 0, 6)]
  farms = List.filled_by(amounts.size, at => {
    (name, x, y) = places[at]
    farm(name, x, y, amounts[at])
  })

  day_of(farms, tankers)
}

// A day with these farms and tankers, each of which is a JSON object.
fn day_of(farms: [Text], tankers: [Text]) -> Text {
  `{"depot": {"name": "Dairy", "x": 0, "y": 0}, "speed_kmh": 60, `
    + "\"farms\": [{farms.join(", ")}], \"tankers\": [{tankers.join(", ")}]}"
}

// `amount` has its litres, and then any window.
fn farm(name: Str, x: Int, y: Int, amount: Str, minutes: Int = 10) -> Text {
  "\{\"name\": \"{name}\", \"x\": {x}, \"y\": {y}, \"minutes\": {minutes}, \"litres\": {amount}}"
}

// `route` has spaces between its places.
fn tanker(name: Str, fields: Str, route: Str, leaves: Str = "05:00") -> Text {
  places = route.words().map(place => "\"{place}\"").join(", ")
  "\{\"name\": \"{name}\", \"leaves\": \"{leaves}\", {fields}, \"route\": [{places}]}"
}

fn with_roads(day: Str, roads: [Text]) -> Text {
  "{day.trim_suffix("}")}, \"roads\": [{roads.join(", ")}]}"
}

// `length` has its kilometres, and then any other fields.
fn road(from: Str, to: Str, length: Str) -> Text {
  "\{\"from\": \"{from}\", \"to\": \"{to}\", \"km\": {length}}"
}

// Clover collects these farms in order. They're a kilometre apart, and 5 km east of the dairy.
fn neighbours(route: Str) -> Text {
  names = route.words().list()
  farms = List.filled_by(names.size, at => farm(names[at], 5, [0, 1, -1][at], `3000`, minutes: 0))
  day_of(farms, [tanker("Clover", `"capacity": 10000`, route)])
}

const swap_once = `tactic main { try { first a in farms { first b in farms after a {`
  + ` improve { swap a with b } } } } }`

test "a one-way road with no way back is refused" with scenarios {
  with_tool(() => {
    day = with_roads(neighbours("Ash Birch"), [road("Ash", "Birch", `8, "one_way": true`)])
    expect run_on(day, strategy: swap_once)
      == refusal("day: roads: the one-way road from Ash to Birch needs a way back")
  })
}

test "each way of a pair of one-way roads has its own length" with scenarios {
  with_tool(() => {
    day = with_roads(neighbours("Ash Birch"), [
      road("Ash", "Birch", `8, "one_way": true`),
      road("Birch", "Ash", `11, "one_way": true`),
    ])
    expect run_on(day, strategy: swap_once) == CommandResult {
      stdout: """
        Starting plan: 18.099 km, valid
        Best plan: 18.099 km, the same length
        The strategy finished in 7 steps.

        Clover: 18.099 km, 6,000 of 10,000 litres
          stop   arrive  pump   leave  window    litres  drive
          Dairy                 05:00
          Ash    05:05   05:05  05:05  any time   3,000  straight
          Birch  05:13   05:13  05:13  any time   3,000  road
          Dairy  05:19                                   straight

        tactic  attempts  successes  steps  moves kept  km saved  km/1000 steps
        main           1          1      7           0     0.000          0.000

        Tried, but added nothing to the plan: main

        """,
    }
  })
}

test "a plan that dodges a long road shows its straight lines" with scenarios {
  with_tool(() => {
    day = with_roads(neighbours("Ash Birch Cedar"), [road("Dairy", "Ash", `24`)])
    expect run_on(day, strategy: swap_once) == CommandResult {
      stdout: """
        Starting plan: 32.099 km, valid
        Best plan: 12.198 km, 19.901 km shorter
        The strategy finished in 6 steps.

        Clover: 12.198 km, 9,000 of 10,000 litres
          stop   arrive  pump   leave  window    litres  drive
          Dairy                 05:00
          Birch  05:06   05:06  05:06  any time   3,000  straight
          Ash    05:07   05:07  05:07  any time   3,000  straight
          Cedar  05:08   05:08  05:08  any time   3,000  straight
          Dairy  05:14                                   straight

        tactic  attempts  successes  steps  moves kept  km saved  km/1000 steps
        main           1          1      6           1    19.901      3,316.833

        """,
    }
  })
}

test "every arrival is marked, at the depot too, and for a tanker that takes no road"
    with scenarios {
  with_tool(() => {
    farms = [
      farm("Ash", 3, 0, `5000, "closes": "05:30"`),
      farm("Birch", 3, 4, `4000, "opens": "06:00"`),
      farm("Cedar", -3, 0, `7000`),
      farm("Damson", 0, -4, `2000`, minutes: 0),
    ]
    tankers = [
      tanker(
        "Clover",
        `"capacity": 10000, "runs": 2, "unload_minutes": 30, "flexible_start": true`,
        "Ash Birch Dairy Cedar",
      ),
      tanker("Daisy", `"capacity": 10000`, "Damson"),
      tanker("Rose", `"capacity": 10000`, ""),
    ]
    roads = [road("Dairy", "Birch", `7`), road("Cedar", "Dairy", `4, "minutes": 9`)]
    expect run_on(with_roads(day_of(farms, tankers), roads), strategy: `tactic main { skip }`)
      == CommandResult {
        stdout: """
          Starting plan: 30.000 km, valid
          Best plan: 30.000 km, the same length
          The strategy finished in 2 steps.

          Clover: 22.000 km, 9,000 + 7,000 of 10,000 litres
            stop   arrive  pump   leave  window       litres  drive
            Dairy                 05:17
            Ash    05:20   05:20  05:30  00:00-05:30   5,000  straight
            Birch  05:34   06:00  06:10  from 06:00    4,000  straight
            Dairy  06:17          06:47                       road
            Cedar  06:56   06:56  07:06  any time      7,000  road
            Dairy  07:15                                      road

          Daisy: 8.000 km, 2,000 of 10,000 litres
            stop    arrive  pump   leave  window    litres  drive
            Dairy                  05:00
            Damson  05:04   05:04  05:04  any time   2,000  straight
            Dairy   05:08                                   straight

          Rose: not needed

          tactic  attempts  successes  steps  moves kept  km saved  km/1000 steps
          main           1          1      2           0     0.000          0.000

          Tried, but added nothing to the plan: main

          """,
      }
  })
}
