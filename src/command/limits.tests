// Days with the largest numbers allowed. The proofs are about runs that don't panic, and don't rule
// out an overflow.
import server/scenarios
import ../day_json { DayJson, DepotJson, FarmJson, TankerJson }
import ../main { run_day, turn_and_split, with_tool }

const most = 1_000_000_000

test "a day with the largest numbers allowed still gets its plan" with scenarios {
  with_tool(() => {
    ash = FarmJson {
      name: "Ash",
      x: 100_000,
      y: 100_000,
      litres: most,
      minutes: most,
      opens: "99:59",
    }

    day = DayJson {
      depot: DepotJson { x: -100_000, y: -100_000 },
      speed_kmh: 1,
      farms: [ash, FarmJson { ..ash, name: "Elm", y: -100_000 }],
      tankers: [
        TankerJson { name: "Red", capacity: most, leaves: "99:59", route: ["Ash", "Elm"] },
        TankerJson { name: "Blue", capacity: most, leaves: "99:59" },
      ],
    }

    result = run_day(day, turn_and_split, "--steps 1000000000000000 --seed 9223372036854775807")
    expect result.exit_code == 0 and result.stdout.contains("Best plan: 965,685.424 km, valid\n")
  })
}

test "twenty runs with the longest unloading allowed still get their plan" with scenarios {
  with_tool(() => {
    day = DayJson {
      farms: List.filled_by(20, n => FarmJson { name: "F{n}", x: 1, y: 0, litres: most }),
      tankers: [
        TankerJson { name: "Red", capacity: most, leaves: "0:00", runs: 20, unload_minutes: most },
      ],
    }

    strategy =
      `tactic main { each a in missed, t in tankers { move a onto t; try { split before a } } }`
    result = run_day(day, strategy)
    expect result.exit_code == 0 and result.stdout.contains("Best plan: 40.000 km, valid\n")
    expect result.stdout.contains("  Dairy  316666667:20\n")
  })
}
