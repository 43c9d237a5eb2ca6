// Tankers that set off later, in place of waiting for farms to open.
import server/scenarios { CommandResult }
import ../day_json { DayJson, FarmJson, TankerJson, ash, birch, cedar, damson, elm }
import ../main { run_day, run_day_text, with_tool }

test "a flexible start is later by the wait at the first farm" with scenarios {
  with_tool(() => {
    day = DayJson {
      farms: [FarmJson { ..ash, opens: "06:00", closes: "09:00" }, birch],
      tankers: [TankerJson { name: "Clover", flexible_start: true, route: ["Ash", "Birch"] }],
    }

    expect run_day(day) == CommandResult {
      stdout: """
        Starting plan: 12.000 km, valid
        Best plan: 12.000 km, the same length
        The strategy finished in 2 steps.

        Clover: 12.000 km, 9,000 of 10,000 litres
          stop   arrive  pump   leave  window       litres
          Dairy                 05:57
          Ash    06:00   06:00  06:10  06:00-09:00   5,000
          Birch  06:14   06:14  06:24  any time      4,000
          Dairy  06:29

        tactic  attempts  successes  steps  moves kept  km saved  km/1000 steps
        main           1          1      2           0     0.000          0.000

        Tried, but added nothing to the plan: main

        """,
    }
  })
}

test "a flexible start adds up its waits, and other tankers keep their times" with scenarios {
  with_tool(() => {
    day = DayJson {
      farms: [
        FarmJson { ..ash, opens: "05:30" },
        FarmJson { ..birch, opens: "06:30", closes: "09:00" },
        cedar,
        FarmJson { ..damson, opens: "06:00" },
        FarmJson { ..elm, opens: "06:00" },
      ],
      tankers: [
        TankerJson { name: "Clover", flexible_start: true, route: ["Ash", "Birch"] },
        TankerJson { name: "Daisy", flexible_start: false, route: ["Cedar", "Damson"] },
        TankerJson { name: "Rose", route: ["Elm"] },
      ],
    }

    expect run_day(day) == CommandResult {
      stdout: """
        Starting plan: 36.000 km, valid
        Best plan: 36.000 km, the same length
        The strategy finished in 2 steps.

        Clover: 12.000 km, 9,000 of 10,000 litres
          stop   arrive  pump   leave  window       litres
          Dairy                 06:13
          Ash    06:16   06:16  06:26  from 05:30    5,000
          Birch  06:30   06:30  06:40  06:30-09:00   4,000
          Dairy  06:45

        Daisy: 12.000 km, 7,000 of 10,000 litres
          stop    arrive  pump   leave  window      litres
          Dairy                  05:00
          Cedar   05:03   05:03  05:13  any time     3,000
          Damson  05:17   06:00  06:10  from 06:00   4,000
          Dairy   06:15

        Rose: 12.000 km, 2,000 of 10,000 litres
          stop   arrive  pump   leave  window      litres
          Dairy                 05:00
          Elm    05:06   06:00  06:10  from 06:00   2,000
          Dairy  06:16

        tactic  attempts  successes  steps  moves kept  km saved  km/1000 steps
        main           1          1      2           0     0.000          0.000

        Tried, but added nothing to the plan: main

        """,
    }
  })
}

test "a flexible start counts a wait on a later run, and still leaves once it has unloaded"
    with scenarios {
  with_tool(() => {
    day = DayJson {
      farms: [ash, birch, cedar, FarmJson { ..damson, opens: "06:30", closes: "08:00" }],
      tankers: [
        TankerJson {
          name: "Clover",
          back_by: "06:45",
          runs: 2,
          unload_minutes: 30,
          flexible_start: true,
          route: ["Ash", "Birch", "Dairy", "Cedar", "Damson"],
        },
      ],
    }

    expect run_day(day) == CommandResult {
      stdout: """
        Starting plan: 24.000 km, valid
        Best plan: 24.000 km, the same length
        The strategy finished in 2 steps.

        Clover: 24.000 km, 9,000 + 7,000 of 10,000 litres
          stop    arrive  pump   leave  window       litres
          Dairy                  05:11
          Ash     05:14   05:14  05:24  any time      5,000
          Birch   05:28   05:28  05:38  any time      4,000
          Dairy   05:43          06:13
          Cedar   06:16   06:16  06:26  any time      3,000
          Damson  06:30   06:30  06:40  06:30-08:00   4,000
          Dairy   06:45

        tactic  attempts  successes  steps  moves kept  km saved  km/1000 steps
        main           1          1      2           0     0.000          0.000

        Tried, but added nothing to the plan: main

        """,
    }
  })
}

test "a flexible start stops short of missing a farm that closes before the wait" with scenarios {
  with_tool(() => {
    day = DayJson {
      farms: [FarmJson { ..ash, closes: "05:30" }, FarmJson { ..birch, opens: "06:00" }],
      tankers: [TankerJson { name: "Clover", flexible_start: true, route: ["Ash", "Birch"] }],
    }

    expect run_day(day).stdout.contains("""
      Clover: 12.000 km, 9,000 of 10,000 litres
        stop   arrive  pump   leave  window       litres
        Dairy                 05:17
        Ash    05:20   05:20  05:30  00:00-05:30   5,000
        Birch  05:34   06:00  06:10  from 06:00    4,000
        Dairy  06:15
      """)
  })
}

test "a flexible start needs a wait and a farm, and may be after midnight" with scenarios {
  with_tool(() => {
    day = DayJson {
      farms: [
        FarmJson { ..ash, opens: "04:00" },
        FarmJson { ..birch, opens: "05:17" },
        FarmJson { ..elm, opens: "25:00" },
      ],
      tankers: [
        TankerJson { name: "Clover", flexible_start: true, route: ["Ash", "Birch"] },
        TankerJson { name: "Daisy", flexible_start: true },
        TankerJson { name: "Rose", leaves: "23:00", flexible_start: true, route: ["Elm"] },
      ],
    }

    expect run_day(day) == CommandResult {
      stdout: """
        Starting plan: 24.000 km, valid
        Best plan: 24.000 km, the same length
        The strategy finished in 2 steps.

        Clover: 12.000 km, 9,000 of 10,000 litres
          stop   arrive  pump   leave  window      litres
          Dairy                 05:00
          Ash    05:03   05:03  05:13  from 04:00   5,000
          Birch  05:17   05:17  05:27  from 05:17   4,000
          Dairy  05:32

        Daisy: not needed

        Rose: 12.000 km, 2,000 of 10,000 litres
          stop   arrive  pump   leave  window      litres
          Dairy                 24:54
          Elm    25:00   25:00  25:10  from 25:00   2,000
          Dairy  25:16

        tactic  attempts  successes  steps  moves kept  km saved  km/1000 steps
        main           1          1      2           0     0.000          0.000

        Tried, but added nothing to the plan: main

        """,
    }
  })
}

test "a flexible start goes by the waiting in the plan that's printed" with scenarios {
  with_tool(() => {
    day = DayJson {
      farms: [ash, FarmJson { ..birch, opens: "06:00" }, FarmJson { ..elm, y: 4, litres: 1000 }],
      tankers: [
        TankerJson { name: "Clover", flexible_start: true, route: ["Birch", "Ash", "Elm"] },
      ],
    }

    strategy = `tactic turn(farm a, farm b) { improve { reverse a to b } }`
      + `tactic main { first a in farms { first b in farms after a { turn(a, b) } } }`
    expect run_day(day, strategy) == CommandResult {
      stdout: """
        Starting plan: 18.000 km, valid
        Best plan: 14.000 km, 4.000 km shorter
        The strategy finished in 6 steps.

        Clover: 14.000 km, 10,000 of 10,000 litres
          stop   arrive  pump   leave  window      litres
          Dairy                 05:43
          Ash    05:46   05:46  05:56  any time     5,000
          Birch  06:00   06:00  06:10  from 06:00   4,000
          Elm    06:13   06:13  06:23  any time     1,000
          Dairy  06:27

        tactic  attempts  successes  steps  moves kept  km saved  km/1000 steps
        turn           1          1      3           1     4.000      1,333.333
        main           1          1      6           1     4.000        666.667

        """,
    }
  })
}

test "faults are counted from `leaves`, even with a flexible start" with scenarios {
  with_tool(() => {
    day = DayJson {
      farms: [ash, FarmJson { ..birch, opens: "06:00" }],
      tankers: [
        TankerJson {
          name: "Clover",
          back_by: "06:10",
          flexible_start: true,
          route: ["Ash", "Birch"],
        },
      ],
    }

    expect run_day(day) == CommandResult {
      exit_code: 1,
      stdout: """
        Starting plan: 12.000 km, not valid
          Clover is 5 minutes late at Dairy
        No valid plan was found. In the closest one:
          Clover is 5 minutes late at Dairy
        The strategy finished in 2 steps.

        tactic  attempts  successes  steps  moves kept  km saved  km/1000 steps
        main           1          1      2           0     0.000          0.000

        Tried, but added nothing to the plan: main

        """,
    }
  })
}

test "a flexible start that isn't true or false is refused" with scenarios {
  with_tool(() => {
    day = DayJson {
      farms: [FarmJson { ..ash, opens: "06:00" }],
      tankers: [TankerJson { name: "Clover", flexible_start: true, route: ["Ash"] }],
    }

    refused = run_day_text(day.text().replace("true", `"yes"`))
    expect refused.exit_code == 2 and refused.stdout == ""
    expect refused.stderr.contains("flexible_start")
  })
}
