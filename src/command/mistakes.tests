// Input that's refused, and which of its mistakes is named.
import server/scenarios { CommandResult, run_command }
import ../day_json { DayJson, FarmJson, TankerJson, rectangle, two_farms }
import ../main { refusal, run_day, turn_and_split, with_tool }

test "bad input is refused, and says where" with scenarios {
  with_tool(() => {
    expect run_command("nowhere tricks") == refusal("nowhere: no such file or folder")
    var day = two_farms()
    day.tankers[1].name = "Red"
    expect run_day(day) == refusal("day: two tankers are named Red")
    expect run_day(two_farms(), "\n tactics") == refusal("tricks:2:2: expected `tactic`")
    expect run_day(two_farms(), turn_and_split, "--tactic x")
      == refusal("tricks: no tactic is named `x`")
    expect run_day(two_farms(), turn_and_split, "--tactic lift")
      == refusal("tricks: `lift` has parameters, so it can't run by itself")
    expect run_day(two_farms(), turn_and_split, "--steps -1").exit_code == 2
  })
}

test "a farm that's entered again with a space after its name is refused" with scenarios {
  with_tool(() => {
    day = DayJson {
      farms: [
        FarmJson { name: "Ash", x: 5, y: 0, litres: 3000 },
        FarmJson { name: "Birch", x: 5, y: 1, litres: 3000 },
        FarmJson { name: "Ash ", x: 5, y: 0, litres: 3000 },
      ],
      tankers: [TankerJson { name: "Clover", route: ["Ash", "Birch", "Ash "] }],
    }

    expect run_day(day)
      == refusal("day: two places are named Ash, apart from white space at either end")
  })
}

test "an opening time that must be meant for after midnight is refused" with scenarios {
  with_tool(() => {
    day = DayJson {
      farms: [FarmJson { name: "Ash", x: 5, y: 0, litres: 3000, opens: "02:00" }],
      tankers: [TankerJson { name: "Clover", leaves: "22:00", route: ["Ash"] }],
    }

    expect run_day(day) == refusal(
      "day: Ash: opens at 02:00, more than 12 hours before any tanker leaves"
        + " (for 1 a.m. the next day, write 25:00)"
    )
  })
}

test "a farm may open 12 hours early, at 00:00, or earlier if it has a closing time"
    with scenarios {
  with_tool(() => {
    day = DayJson {
      farms: [
        FarmJson { name: "Ash", x: 3, y: 0, litres: 3000, opens: "10:00" },
        FarmJson { name: "Birch", x: 3, y: 4, litres: 3000, opens: "00:00" },
        FarmJson { name: "Cedar", x: -3, y: 0, litres: 3000, opens: "02:00", closes: "23:30" },
        FarmJson { name: "Damson", x: -3, y: -4, litres: 3000, opens: "26:00" },
      ],
      tankers: [
        TankerJson { name: "Daisy", leaves: "23:00", route: ["Cedar", "Damson"] },
        TankerJson { name: "Clover", leaves: "22:00", route: ["Ash", "Birch"] },
      ],
    }

    expect run_day(day) == CommandResult {
      stdout: """
        Starting plan: 24.000 km, valid
        Best plan: 24.000 km, the same length
        The strategy finished in 2 steps.

        Daisy: 12.000 km, 6,000 of 10,000 litres
          stop    arrive  pump   leave  window       litres
          Dairy                  23:00
          Cedar   23:03   23:03  23:03  02:00-23:30   3,000
          Damson  23:07   26:00  26:00  from 26:00    3,000
          Dairy   26:05

        Clover: 12.000 km, 6,000 of 10,000 litres
          stop   arrive  pump   leave  window      litres
          Dairy                 22:00
          Ash    22:03   22:03  22:03  from 10:00   3,000
          Birch  22:07   22:07  22:07  any time     3,000
          Dairy  22:12

        tactic  attempts  successes  steps  moves kept  km saved  km/1000 steps
        main           1          1      2           0     0.000          0.000

        Tried, but added nothing to the plan: main

        """,
    }
  })
}

test "a tanker's name in a farm's place is refused, with its line and column" with scenarios {
  with_tool(() => {
    strategy = "tactic main \{\n  first t in tankers \{ drop t }\n}\n"
    expect run_day(rectangle(["Ash", "Birch", "Cedar"]), strategy)
      == refusal("tricks:2:29: `t` is a tanker, and this needs a farm")
  })
}

test "a tanker's name that's repeated comes before a route's mistake, but a look-alike comes after"
    with scenarios {
  with_tool(() => {
    var day = rectangle(["Ash", "Oak"])
    day.tankers.push(TankerJson { name: "Clover", route: ["Birch"] })
    expect run_day(day) == refusal("day: two tankers are named Clover")
    day.tankers[1].name = "Clover "
    expect run_day(day) == refusal("day: Clover: no farm is named Oak")
  })
}
