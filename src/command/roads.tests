// Listed roads, and the mark that says whether a drive took one.
import server/scenarios { CommandResult }
import ../day_json { DayJson, DepotJson, FarmJson, RoadJson, TankerJson, ash, birch, cedar }
import ../main { refusal, run_day, with_tool }

// They're a kilometre apart, and 5 km east of the dairy.
const neighbours: List<FarmJson> = [
  FarmJson { name: "Ash", x: 5, y: 0, litres: 3000 },
  FarmJson { name: "Birch", x: 5, y: 1, litres: 3000 },
  FarmJson { name: "Cedar", x: 5, y: -1, litres: 3000 },
]

const swap_once = `tactic main { try { first a in farms { first b in farms after a {`
  + ` improve { swap a with b } } } } }`

test "a day can have roads alone, with no positions" with scenarios {
  with_tool(() => {
    road = RoadJson { from: "Dairy", to: "Ash", km: 3 }
    day = DayJson {
      depot: DepotJson { x: none, y: none },
      farms: [FarmJson { name: "Ash", litres: 1 }],
      tankers: [
        TankerJson { name: "Red", capacity: 1, route: ["Ash"] },
        TankerJson { name: "Blue", capacity: 1 },
      ],
      roads: [road],
    }

    result = run_day(day, `tactic main { each a in farms, b in farms near a { skip } }`)
    expect result.exit_code == 0 and result.stdout.starts_with("Starting plan: 6.000 km, valid\n")
    expect result.stdout.contains("Blue: not needed")
    expect run_day(DayJson { ..day, roads: [RoadJson { ..road, one_way: true }] })
      == refusal("day: Dairy needs an x and a y, or a road to and from Ash")
  })
}

test "a one-way road with no way back is refused" with scenarios {
  with_tool(() => {
    day = DayJson {
      farms: neighbours[..2],
      tankers: [TankerJson { name: "Clover", route: ["Ash", "Birch"] }],
      roads: [RoadJson { from: "Ash", to: "Birch", km: 8, one_way: true }],
    }

    expect run_day(day, swap_once)
      == refusal("day: roads: the one-way road from Ash to Birch needs a way back")
  })
}

test "each way of a pair of one-way roads has its own length" with scenarios {
  with_tool(() => {
    day = DayJson {
      farms: neighbours[..2],
      tankers: [TankerJson { name: "Clover", route: ["Ash", "Birch"] }],
      roads: [
        RoadJson { from: "Ash", to: "Birch", km: 8, one_way: true },
        RoadJson { from: "Birch", to: "Ash", km: 11, one_way: true },
      ],
    }

    expect run_day(day, swap_once) == CommandResult {
      stdout: """
        Starting plan: 18.099 km, valid
        Best plan: 18.099 km, the same length
        The strategy finished in 7 steps.

        Clover: 18.099 km, 6,000 of 10,000 litres
          stop   arrive  pump   leave  window    litres  drive
          Dairy                 05:00
          Ash    05:05   05:05  05:05  any time   3,000  straight
          Birch  05:13   05:13  05:13  any time   3,000  road
          Dairy  05:19                                   straight

        tactic  attempts  successes  steps  moves kept  km saved  km/1000 steps
        main           1          1      7           0     0.000          0.000

        Tried, but added nothing to the plan: main

        """,
    }
  })
}

test "a plan that dodges a long road shows its straight lines" with scenarios {
  with_tool(() => {
    day = DayJson {
      farms: neighbours,
      tankers: [TankerJson { name: "Clover", route: ["Ash", "Birch", "Cedar"] }],
      roads: [RoadJson { from: "Dairy", to: "Ash", km: 24 }],
    }

    expect run_day(day, swap_once) == CommandResult {
      stdout: """
        Starting plan: 32.099 km, valid
        Best plan: 12.198 km, 19.901 km shorter
        The strategy finished in 6 steps.

        Clover: 12.198 km, 9,000 of 10,000 litres
          stop   arrive  pump   leave  window    litres  drive
          Dairy                 05:00
          Birch  05:06   05:06  05:06  any time   3,000  straight
          Ash    05:07   05:07  05:07  any time   3,000  straight
          Cedar  05:08   05:08  05:08  any time   3,000  straight
          Dairy  05:14                                   straight

        tactic  attempts  successes  steps  moves kept  km saved  km/1000 steps
        main           1          1      6           1    19.901      3,316.833

        """,
    }
  })
}

test "every arrival is marked, at the depot too, and for a tanker that takes no road"
    with scenarios {
  with_tool(() => {
    day = DayJson {
      farms: [
        FarmJson { ..ash, closes: "05:30" },
        FarmJson { ..birch, opens: "06:00" },
        FarmJson { ..cedar, litres: 7000 },
        FarmJson { name: "Damson", x: 0, y: -4, litres: 2000 },
      ],
      tankers: [
        TankerJson {
          name: "Clover",
          runs: 2,
          unload_minutes: 30,
          flexible_start: true,
          route: ["Ash", "Birch", "Dairy", "Cedar"],
        },
        TankerJson { name: "Daisy", route: ["Damson"] },
        TankerJson { name: "Rose" },
      ],
      roads: [
        RoadJson { from: "Dairy", to: "Birch", km: 7 },
        RoadJson { from: "Cedar", to: "Dairy", km: 4, minutes: 9 },
      ],
    }

    expect run_day(day) == CommandResult {
      stdout: """
        Starting plan: 30.000 km, valid
        Best plan: 30.000 km, the same length
        The strategy finished in 2 steps.

        Clover: 22.000 km, 9,000 + 7,000 of 10,000 litres
          stop   arrive  pump   leave  window       litres  drive
          Dairy                 05:17
          Ash    05:20   05:20  05:30  00:00-05:30   5,000  straight
          Birch  05:34   06:00  06:10  from 06:00    4,000  straight
          Dairy  06:17          06:47                       road
          Cedar  06:56   06:56  07:06  any time      7,000  road
          Dairy  07:15                                      road

        Daisy: 8.000 km, 2,000 of 10,000 litres
          stop    arrive  pump   leave  window    litres  drive
          Dairy                  05:00
          Damson  05:04   05:04  05:04  any time   2,000  straight
          Dairy   05:08                                   straight

        Rose: not needed

        tactic  attempts  successes  steps  moves kept  km saved  km/1000 steps
        main           1          1      2           0     0.000          0.000

        Tried, but added nothing to the plan: main

        """,
    }
  })
}

test "lateness is mended by a longer way round, on a day of roads alone" with scenarios {
  with_tool(() => {
    day = DayJson {
      depot: DepotJson { x: none, y: none },
      farms: [
        FarmJson { name: "Ash", litres: 3000, minutes: 10 },
        FarmJson { name: "Birch", litres: 2000, closes: "05:15", minutes: 5 },
      ],
      tankers: [TankerJson { name: "Clover", route: ["Ash", "Birch"] }],
      roads: [
        RoadJson { from: "Dairy", to: "Ash", km: 4 },
        RoadJson { from: "Ash", to: "Birch", km: 3 },
        RoadJson { from: "Dairy", to: "Birch", km: 6, minutes: 10, one_way: true },
        RoadJson { from: "Birch", to: "Dairy", km: 5, one_way: true },
      ],
    }

    strategy =
      `tactic main { first a in farms late { first b in farms before a { move a before b } } }`
    expect run_day(day, strategy) == CommandResult {
      stdout: """
        Starting plan: 12.000 km, not valid
          Clover is 7 minutes late at Birch
        Best plan: 13.000 km, valid
        The strategy finished in 4 steps.

        Clover: 13.000 km, 5,000 of 10,000 litres
          stop   arrive  pump   leave  window       litres  drive
          Dairy                 05:00
          Birch  05:10   05:10  05:15  00:00-05:15   2,000  road
          Ash    05:18   05:18  05:28  any time      3,000  road
          Dairy  05:32                                      road

        tactic  attempts  successes  steps  moves kept  lateness cut  km saved  km/1000 steps
        main           1          1      4           1             7    -1.000       -250.000

        """,
    }
  })
}
