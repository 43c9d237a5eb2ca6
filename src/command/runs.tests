// Tankers that make several runs, and unload between them.
import server/scenarios { CommandResult }
import ../day_json { DayJson, FarmJson, TankerJson, ash, birch, cedar, damson, elm, rectangle }
import ../main { refusal, run_day, with_tool }

test "a route with too many runs is refused" with scenarios {
  with_tool(() => {
    day = DayJson {
      farms: [ash, birch, cedar, damson],
      tankers: [
        TankerJson {
          name: "Clover",
          runs: 2,
          unload_minutes: 30,
          route: ["Ash", "Birch", "Dairy", "Cedar", "Dairy", "Damson"],
        },
      ],
    }

    expect run_day(day) == refusal("day: Clover: its route has 3 runs, but it may make only 2")
  })
}

test "two runs of one tanker can be crossed, but not reversed" with scenarios {
  with_tool(() => {
    day = DayJson {
      farms: [
        FarmJson { ..ash, litres: 4000 },
        birch,
        FarmJson { ..cedar, litres: 4000 },
        damson,
        FarmJson { ..elm, litres: 9000 },
      ],
      tankers: [
        TankerJson {
          name: "Clover",
          runs: 3,
          unload_minutes: 20,
          route: ["Ash", "Damson", "Dairy", "Cedar", "Birch", "Dairy", "Elm"],
        },
      ],
    }

    strategy = `tactic turn(farm a, farm b) { reverse a to b }`
      + `tactic trade_ends(farm a, farm b) { cross a with b }`
      + `tactic main { first a in farms not leading { first b in farms not with a { first {`
      + ` turn(a, b) | improve { trade_ends(a, b) } } } } }`
    expect run_day(day, strategy) == CommandResult {
      stdout: """
        Starting plan: 42.422 km, valid
        Best plan: 36.000 km, 6.422 km shorter
        The strategy finished in 15 steps.

        Clover: 36.000 km, 8,000 + 8,000 + 9,000 of 10,000 litres
          stop    arrive  pump   leave  window    litres
          Dairy                  05:00
          Ash     05:03   05:03  05:13  any time   4,000
          Birch   05:17   05:17  05:27  any time   4,000
          Dairy   05:32          05:52
          Cedar   05:55   05:55  06:05  any time   4,000
          Damson  06:09   06:09  06:19  any time   4,000
          Dairy   06:24          06:44
          Elm     06:50   06:50  07:00  any time   9,000
          Dairy   07:06

        tactic      attempts  successes  steps  moves kept  km saved  km/1000 steps
        turn               2          0      4           0     0.000          0.000
        trade_ends         2          2      4           1     6.422      1,605.500
        main               1          1     15           1     6.422        428.133

        Tried, but added nothing to the plan: turn

        """,
    }
  })
}

test "a run that loses its last farm disappears, with its unloading" with scenarios {
  with_tool(() => {
    day = DayJson {
      farms: [ash, birch, cedar, damson],
      tankers: [
        TankerJson {
          name: "Clover",
          runs: 4,
          unload_minutes: 15,
          route: ["Birch", "Dairy", "Ash", "Dairy", "Cedar", "Dairy", "Damson"],
        },
      ],
    }

    strategy = `tactic to_end(farm a, tanker t) { move a onto t }`
      + `tactic follow(farm a, farm b) { move a after b }`
      + `tactic main { first t in tankers { first a in farms on t by detour {`
      + ` first b in farms near a top 1 {`
      + ` follow(a, b) } }; each a in farms leading by detour { try { improve {`
      + ` to_end(a, t) } } } } }`
    expect run_day(day, strategy) == CommandResult {
      stdout: """
        Starting plan: 32.000 km, valid
        Best plan: 24.000 km, 8.000 km shorter
        The strategy finished in 19 steps.

        Clover: 24.000 km, 9,000 + 7,000 of 10,000 litres
          stop    arrive  pump   leave  window    litres
          Dairy                  05:00
          Ash     05:03   05:03  05:13  any time   5,000
          Birch   05:17   05:17  05:27  any time   4,000
          Dairy   05:32          05:47
          Damson  05:52   05:52  06:02  any time   4,000
          Cedar   06:06   06:06  06:16  any time   3,000
          Dairy   06:19

        tactic  attempts  successes  steps  moves kept  km saved  km/1000 steps
        to_end         3          2      6           1     4.000        666.667
        follow         1          1      2           1     4.000      2,000.000
        main           1          1     19           2     8.000        421.053

        """,
    }
  })
}

test "a second run has its own load, and waits for the first to be unloaded" with scenarios {
  with_tool(() => {
    day = DayJson {
      farms: [ash, birch, cedar, FarmJson { ..damson, opens: "06:30", closes: "06:40" }, elm],
      tankers: [
        TankerJson {
          name: "Clover",
          back_by: "06:45",
          runs: 2,
          unload_minutes: 30,
          route: ["Ash", "Birch", "Dairy", "Cedar", "Damson"],
        },
        TankerJson { name: "Daisy", runs: 3, unload_minutes: 30, route: ["Elm"] },
      ],
    }

    strategy = `tactic merge(farm a) { join before a; valid }`
      + `tactic main { first a in farms { merge(a) } }`
    expect run_day(day, strategy) == CommandResult {
      stdout: """
        Starting plan: 36.000 km, valid
        Best plan: 36.000 km, the same length
        The strategy failed after 13 steps.

        Clover: 24.000 km, 9,000 + 7,000 of 10,000 litres
          stop    arrive  pump   leave  window       litres
          Dairy                  05:00
          Ash     05:03   05:03  05:13  any time      5,000
          Birch   05:17   05:17  05:27  any time      4,000
          Dairy   05:32          06:02
          Cedar   06:05   06:05  06:15  any time      3,000
          Damson  06:19   06:30  06:40  06:30-06:40   4,000
          Dairy   06:45

        Daisy: 12.000 km, 2,000 of 10,000 litres
          stop   arrive  pump   leave  window    litres
          Dairy                 05:00
          Elm    05:06   05:06  05:16  any time   2,000
          Dairy  05:22

        tactic  attempts  successes  steps  moves kept  km saved  km/1000 steps
        merge          5          0     11           0     0.000          0.000
        main           1          0     13           0     0.000          0.000

        Tried, but added nothing to the plan: merge, main

        """,
    }
  })
}

test "an overloaded run is mended by a split" with scenarios {
  with_tool(() => {
    day = DayJson {
      farms: [ash, birch, cedar, damson],
      tankers: [
        TankerJson {
          name: "Clover",
          runs: 2,
          unload_minutes: 30,
          route: ["Ash", "Birch", "Cedar", "Damson"],
        },
      ],
    }

    strategy =
      `tactic split(farm run) { split before run }` + `tactic main { best a in farms { split(a) } }`
    expect run_day(day, strategy) == CommandResult {
      stdout: """
        Starting plan: 23.211 km, not valid
          Clover is 6,000 litres over capacity
        Best plan: 24.000 km, valid
        The strategy finished in 10 steps.

        Clover: 24.000 km, 9,000 + 7,000 of 10,000 litres
          stop    arrive  pump   leave  window    litres
          Dairy                  05:00
          Ash     05:03   05:03  05:13  any time   5,000
          Birch   05:17   05:17  05:27  any time   4,000
          Dairy   05:32          06:02
          Cedar   06:05   06:05  06:15  any time   3,000
          Damson  06:19   06:19  06:29  any time   4,000
          Dairy   06:34

        tactic  attempts  successes  steps  moves kept  overload cut  km saved  km/1000 steps
        split          4          3      8           1         6,000    -0.789        -98.625
        main           1          1     10           1         6,000    -0.789        -78.900

        """,
    }
  })
}

test "overloads are listed by run, and a tanker at its limit can't split another" with scenarios {
  with_tool(() => {
    day = DayJson {
      farms: [
        FarmJson { ..ash, litres: 6000 },
        FarmJson { ..birch, litres: 5000 },
        FarmJson { ..cedar, litres: 4500, closes: "06:00" },
        FarmJson { ..damson, litres: 6000 },
      ],
      tankers: [
        TankerJson {
          name: "Clover",
          back_by: "06:30",
          runs: 2,
          unload_minutes: 30,
          route: ["Ash", "Birch", "Dairy", "Cedar", "Damson"],
        },
      ],
    }

    strategy = `tactic extra_run(farm a) { split before a }`
      + `tactic main { each a in farms overloaded not leading { try { extra_run(a) } } }`
    expect run_day(day, strategy) == CommandResult {
      exit_code: 1,
      stdout: """
        Starting plan: 24.000 km, not valid
          Clover is 1,000 litres over capacity on run 1
          Clover is 500 litres over capacity on run 2
          Clover is 15 minutes late at Cedar
          Clover is 4 minutes late at Dairy
        No valid plan was found. In the closest one:
          Clover is 1,000 litres over capacity on run 1
          Clover is 500 litres over capacity on run 2
          Clover is 15 minutes late at Cedar
          Clover is 4 minutes late at Dairy
        The strategy finished in 8 steps.

        tactic     attempts  successes  steps  moves kept  km saved  km/1000 steps
        extra_run         2          0      4           0     0.000          0.000
        main              1          1      8           0     0.000          0.000

        Tried, but added nothing to the plan: extra_run, main

        """,
    }
  })
}

test "a split that's joined again is a circle, and a join that's kept is credited" with scenarios {
  with_tool(() => {
    day = DayJson {
      farms: [ash, birch, cedar, damson],
      tankers: [
        TankerJson {
          name: "Clover",
          runs: 4,
          route: ["Ash", "Dairy", "Birch", "Dairy", "Cedar", "Damson"],
        },
      ],
    }

    strategy = `tactic part(farm a) { split before a }`
      + `tactic mend(farm a) { join before a }`
      + `tactic merge(farm a) { improve { join before a } }`
      + `tactic main { first a in farms not leading { repeat 3 {`
      + ` part(a); mend(a) } }; each a in farms leading { try { merge(a) } } }`
    expect run_day(day, strategy) == CommandResult {
      stdout: """
        Starting plan: 28.000 km, valid
        Best plan: 24.000 km, 4.000 km shorter
        The strategy finished in 28 steps.

        Clover: 24.000 km, 9,000 + 7,000 of 10,000 litres
          stop    arrive  pump   leave  window    litres
          Dairy                  05:00
          Ash     05:03   05:03  05:13  any time   5,000
          Birch   05:17   05:17  05:27  any time   4,000
          Dairy   05:32          05:32
          Cedar   05:35   05:35  05:45  any time   3,000
          Damson  05:49   05:49  05:59  any time   4,000
          Dairy   06:04

        tactic  attempts  successes  steps  moves kept  km saved  km/1000 steps
        part           3          3      6           0     0.000          0.000
        mend           3          3      6           0     0.000          0.000
        merge          3          1      9           1     4.000        444.444
        main           1          1     28           1     4.000        142.857

        Tried, but added nothing to the plan: part, mend

        """,
    }
  })
}

test "a run is handed to another tanker, or to the end of its own" with scenarios {
  with_tool(() => {
    day = DayJson {
      farms: [
        ash,
        birch,
        FarmJson { ..cedar, closes: "05:15" },
        damson,
        FarmJson { ..elm, litres: 12_000 },
      ],
      tankers: [
        TankerJson {
          name: "Clover",
          runs: 2,
          unload_minutes: 30,
          route: ["Ash", "Birch", "Dairy", "Cedar", "Damson"],
        },
        TankerJson { name: "Daisy", route: ["Elm"] },
        TankerJson { name: "Rose", capacity: 12_000 },
      ],
    }

    strategy = `tactic hand_over(farm a, tanker t) { move run with a onto t }`
      + `tactic main { each a in farms leading { try { first t in tankers { improve {`
      + ` hand_over(a, t) } } } } }`
    expect run_day(day, strategy) == CommandResult {
      stdout: """
        Starting plan: 36.000 km, not valid
          Clover is 60 minutes late at Cedar
          Daisy is 2,000 litres over capacity
        Best plan: 36.000 km, valid
        The strategy finished in 29 steps.

        Clover: 24.000 km, 7,000 + 9,000 of 10,000 litres
          stop    arrive  pump   leave  window       litres
          Dairy                  05:00
          Cedar   05:03   05:03  05:13  00:00-05:15   3,000
          Damson  05:17   05:17  05:27  any time      4,000
          Dairy   05:32          06:02
          Ash     06:05   06:05  06:15  any time      5,000
          Birch   06:19   06:19  06:29  any time      4,000
          Dairy   06:34

        Daisy: not needed

        Rose: 12.000 km, 12,000 of 12,000 litres
          stop   arrive  pump   leave  window    litres
          Dairy                 05:00
          Elm    05:06   05:06  05:16  any time  12,000
          Dairy  05:22

        tactic     attempts  successes  steps  moves kept  overload cut  lateness cut  km saved  km/1000 steps
        hand_over         7          4     14           2         2,000            60     0.000          0.000
        main              1          1     29           2         2,000            60     0.000          0.000

        """,
    }
  })
}

test "`split before` can be two calls and a move in one strategy" with scenarios {
  with_tool(() => {
    var day = rectangle(["Ash", "Birch", "Cedar"])
    day.tankers[0] = TankerJson { ..day.tankers[0], capacity: 4000, runs: 2, unload_minutes: 20 }
    strategy = """
      tactic split \{ skip }
      tactic before \{ skip }
      tactic main \{
        split before skip
        first a in farms by litres not leading \{ split before a }
      }
      """
    expect run_day(day, strategy) == CommandResult {
      stdout: """
        Starting plan: 14.000 km, not valid
          Clover is 2,000 litres over capacity
        Best plan: 18.000 km, valid
        The strategy finished in 8 steps.

        Clover: 18.000 km, 3,000 + 3,000 of 4,000 litres
          stop   arrive  pump   leave  window    litres
          Dairy                 05:00
          Ash    05:03   05:03  05:03  any time   3,000
          Dairy  05:06          05:26
          Birch  05:31   05:31  05:31  any time   2,000
          Cedar  05:34   05:34  05:34  any time   1,000
          Dairy  05:38

        tactic  attempts  successes  steps  moves kept  overload cut  km saved  km/1000 steps
        split          1          1      2           0             0     0.000          0.000
        before         1          1      2           0             0     0.000          0.000
        main           1          1      8           1         2,000    -4.000       -500.000

        Tried, but added nothing to the plan: split, before

        """,
    }
  })
}
