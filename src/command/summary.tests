// The report as a whole, and its opening lines on the two plans and their faults.
import server/scenarios { CommandResult }
import ../day_json { DayJson, FarmJson, TankerJson, two_farms }
import ../main { run_day, turn_and_split, with_tool }
import ../units { Km }

test "the report has the best plan, and each tactic's attempts and gains" with scenarios {
  with_tool(() => {
    var day = two_farms()
    day.tankers[0].route = ["Ash", "Elm"]
    day.tankers[1].capacity = 500
    expect run_day(day, turn_and_split) == CommandResult {
      stdout: """
        Starting plan: 14.500 km, valid
        Best plan: 12.750 km, 1.750 km shorter
        The strategy finished in 13 steps.

        Red: 12.750 km, 1,600 of 2,000 litres
          stop   arrive  pump   leave  window       litres  drive
          Dairy                 04:30
          Elm    04:31   04:31  04:31  any time        700  road
          Ash    04:39   05:00  05:09  05:00-25:30     900  road
          Dairy  05:14                                      straight

        Blue: not needed

        tactic  attempts  successes  steps  moves kept  km saved  km/1000 steps
        turn           1          1      5           1     1.750        350.000
        split          1          1      4           0     0.000          0.000
        lift           0          0      0           0     0.000              -
        main           1          1     13           1     1.750        134.615

        Tried, but added nothing to the plan: split

        """,
    }
  })
}

test "a strategy that fails, or has no budget, still gives back a valid start" with scenarios {
  with_tool(() => {
    unchanged = "Starting plan: 12.750 km, valid\nBest plan: 12.750 km, the same length\n"
    failed = run_day(two_farms(), turn_and_split, "--tactic turn")
    expect failed.exit_code == 0
    expect failed.stdout.starts_with("{unchanged}The strategy failed after 6 steps.\n")
    expect failed.stdout.ends_with("Tried, but added nothing to the plan: turn\n")
    expect run_day(two_farms(), turn_and_split, "--steps 0").stdout
      .starts_with("{unchanged}The strategy was stopped at its budget of 0 steps.\n")
  })
}

test "an invalid start is explained, and its repair is credited" with scenarios {
  with_tool(() => {
    var day = two_farms()
    day.tankers[0].capacity = 1000
    repaired = run_day(day, turn_and_split)
    expect repaired.exit_code == 0
    expect repaired.stdout.starts_with("""
      Starting plan: 12.750 km, not valid
        Red is 600 litres over capacity
      Best plan: 12.250 km, valid
      """)
    expect repaired.stdout.contains("overload cut") and not repaired.stdout.contains("lateness")
  })
}

test "only the first ten faults of a start are listed, but all that remain" with scenarios {
  with_tool(() => {
    var day = two_farms()
    day.farms =
      List.filled_by(12, n => FarmJson { name: "F{n}", x: 1, y: 1, litres: 1 }) + day.farms
    text = run_day(day, options: "--steps 0").stdout
    expect text.contains("  F9 isn't collected\n  and 2 more\nNo valid plan")
    expect text.contains("  F11 isn't collected\nThe strategy")

    // These leave eleven faults, and then just ten.
    day.tankers[0].route.push("F11")
    expect run_day(day, options: "--steps 0").stdout
      .contains("  F9 isn't collected\n  and 1 more\n")
    day.tankers[0].route.push("F10")
    expect run_day(day, options: "--steps 0").stdout.contains("  F9 isn't collected\nNo valid plan")
  })
}

test "with no valid plan, none is printed" with scenarios {
  with_tool(() => {
    var day = two_farms()
    day.tankers[0].route = ["Ash"]
    day.farms[0].closes = "05:08"
    result = run_day(day, turn_and_split, "--tactic turn")
    expect result.exit_code == 1 and not result.stdout.contains("arrive")
    expect result.stdout.contains("""
      No valid plan was found. In the closest one:
        Elm isn't collected
        Red is 1 minute late at Ash
      """)
  })
}

test "each farm that no tanker can hold is named, even if a tanker has runs to spare"
    with scenarios {
  with_tool(() => {
    day = DayJson {
      farms: [
        FarmJson { name: "Elm", x: 3, y: 0, litres: 53_000 },
        FarmJson { name: "Birch", x: 3, y: 4, litres: 22_000 },
        FarmJson { name: "Ash", x: -3, y: 0, litres: 22_001 },
      ],
      tankers: [
        TankerJson { name: "Clover", route: ["Elm"] },
        TankerJson { name: "Daisy", capacity: 22_000, runs: 3, route: ["Birch"] },
      ],
    }

    expect run_day(day) == CommandResult {
      exit_code: 1,
      stdout: """
        Starting plan: 16.000 km, not valid
          Ash isn't collected
          Clover is 43,000 litres over capacity
        No valid plan was found. In the closest one:
          Ash isn't collected
          Clover is 43,000 litres over capacity
        Elm has 53,000 litres, but the largest tanker holds 22,000.
        Ash has 22,001 litres, but the largest tanker holds 22,000.
        The strategy finished in 2 steps.

        tactic  attempts  successes  steps  moves kept  km saved  km/1000 steps
        main           1          1      2           0     0.000          0.000

        Tried, but added nothing to the plan: main

        """,
    }
  })
}

test "a farm that's too large can have 1 litre, and its name can't start a line" with scenarios {
  with_tool(() => {
    day = DayJson {
      farms: [FarmJson { name: "A\nsh", x: 3, y: 0, litres: 1, minutes: 10 }],
      tankers: [TankerJson { name: "Clover", capacity: 0 }],
    }

    expect run_day(day, turn_and_split).stdout
      .contains("\nA\u{fffd}sh has 1 litre, but the largest tanker holds 0.\nThe strategy")
  })
}

test "a name can't put control characters in the report" with scenarios {
  with_tool(() => {
    var day = two_farms()
    day.rename_farm("Elm", "E\u{1b}\nm")
    (day.tankers[0].name, day.tankers[0].capacity) = ("R\u{1b}\nd", 1000)
    text = run_day(day, turn_and_split).stdout
    expect text.contains("R\u{fffd}\u{fffd}d: ") and not text.contains("\u{1b}")

    day = two_farms()
    day.tankers[1].name = "B\u{1b}\ne"
    idle = run_day(day, options: "--steps 0").stdout
    expect idle.contains("B\u{fffd}\u{fffd}e: not needed")
  })
}

test "a day that's planned from nothing starts with a fault for each farm" with scenarios {
  with_tool(() => {
    names = "Ash Birch Cedar Damson Elm Fir Gorse Hazel Ivy Juniper Kale Larch".words().list()
    day = DayJson {
      farms: List.filled_by(names.size, at => {
        closes = if at < 6 { "7:00" } else { "6:00" }
        FarmJson { name: names[at], x: Km(at + 1), y: 0, litres: 500, closes }
      }),
      tankers: [
        TankerJson { name: "Clover", capacity: 3000 },
        TankerJson { name: "Daisy", capacity: 3000 },
      ],
    }

    strategy = """
      tactic place(farm a) \{ best t in tankers \{ move a onto t } }
      tactic main \{ each a in missed by closing \{ place(a) } }
      """
    expect run_day(day, strategy) == CommandResult {
      stdout: """
        Starting plan: 0.000 km, not valid
          Ash isn't collected
          Birch isn't collected
          Cedar isn't collected
          Damson isn't collected
          Elm isn't collected
          Fir isn't collected
          Gorse isn't collected
          Hazel isn't collected
          Ivy isn't collected
          Juniper isn't collected
          and 2 more
        Best plan: 36.000 km, valid
        The strategy finished in 50 steps.

        Clover: 24.000 km, 3,000 of 3,000 litres
          stop     arrive  pump   leave  window       litres
          Dairy                   05:00
          Gorse    05:07   05:07  05:07  00:00-06:00     500
          Hazel    05:08   05:08  05:08  00:00-06:00     500
          Ivy      05:09   05:09  05:09  00:00-06:00     500
          Juniper  05:10   05:10  05:10  00:00-06:00     500
          Kale     05:11   05:11  05:11  00:00-06:00     500
          Larch    05:12   05:12  05:12  00:00-06:00     500
          Dairy    05:24

        Daisy: 12.000 km, 3,000 of 3,000 litres
          stop    arrive  pump   leave  window       litres
          Dairy                  05:00
          Ash     05:01   05:01  05:01  00:00-07:00     500
          Birch   05:02   05:02  05:02  00:00-07:00     500
          Cedar   05:03   05:03  05:03  00:00-07:00     500
          Damson  05:04   05:04  05:04  00:00-07:00     500
          Elm     05:05   05:05  05:05  00:00-07:00     500
          Fir     05:06   05:06  05:06  00:00-07:00     500
          Dairy   05:12

        tactic  attempts  successes  steps  moves kept  farms placed  km saved  km/1000 steps
        place         12         12     48          12            12   -36.000       -750.000
        main           1          1     50          12            12   -36.000       -720.000

        """,
    }
  })
}
