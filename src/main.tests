// These tests run the real main on a simulated machine, to try its options and its output. The
// files in command/ do that for one topic each, with the helpers here and the days of
// day_json.tests.
import random
import server/scenarios { CommandResult, run_command, start_command, write_file }
import ./day_json { DayJson, two_farms }

pub const do_nothing = `tactic main { skip }`

// Its `main` tries to turn a run around, and then to give a farm to an empty tanker.
pub const turn_and_split: Str = embed "../test/data/two_farms.milk"

pub fn with_tool(scene: fn()) { scenarios.run(main, autostart: false, scene) }

pub fn run_day(day: DayJson, strategy: Str = do_nothing, options: Str = "") -> CommandResult {
  run_day_text(day.text(), strategy, options)
}

pub fn run_day_text(day: Str, strategy: Str = do_nothing, options: Str = "") -> CommandResult {
  write_file("day", day)
  write_file("tricks", strategy)
  run_command("day tricks {options}")
}

pub fn refusal(message: Str) -> CommandResult {
  CommandResult { exit_code: 2, stderr: "milkrun: {message}\n" }
}

test "the seed decides a shuffle, and is 1 unless it's given" with scenarios {
  with_tool(() => {
    // This takes one step more if the shuffle puts Blue first.
    strategy = `tactic main { first t in tankers shuffled { first a in farms on t { skip } } }`
    reports = List.filled_by(12, seed => run_day(two_farms(), strategy, "--seed {seed}").stdout)
    for seed, text in reports {
      var tankers = [0, 1], rng = random.new(seed)
      rng.shuffle(edit tankers)
      expect text.contains("The strategy finished in {4 + tankers[0]} steps.")
    }

    expect reports.any(text => text != reports[0])

    // Each round's shuffle shows in the count of steps, so few seeds give the same report.
    rounds = strategy.replace("main", "one") + `tactic main { repeat 500 { one } }`
    expect run_day(two_farms(), rounds) == run_day(two_farms(), rounds, "--seed 1")
    expect run_day(two_farms(), rounds) != run_day(two_farms(), rounds, "--seed 2")
  })
}

test "a run stops at the budget that it's given" with scenarios {
  with_tool(() => {
    expect run_day(two_farms(), `tactic main { repeat { skip } }`, "--steps 1234").stdout
      .contains("The strategy was stopped at its budget of 1,234 steps.\n")
  })
}

test "a report that can't be written is an error" with scenarios {
  with_tool(() => {
    _ = run_day(two_farms(), turn_and_split)
    process = start_command("day tricks")
    process.close_output()
    expect process.wait_for_exit(1m) == 3
  })
}
