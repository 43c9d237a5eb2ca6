// Which moves a tactic is credited with, and which are struck out as circles.
import server/scenarios { CommandResult }
import ../day_json { DayJson, TankerJson, rectangle }
import ../main { run_day, with_tool }

// In the instructions, a, b and c are the three farms in their starting order.
fn run_on_three(day: DayJson, helpers: [Str], instructions: Str) -> CommandResult {
  choose = `first a in farms { first b in farms after a { first c in farms after b {`
  run_day(day, "{helpers.join("\n")} tactic main \{ {choose} {instructions} } } } }")
}

test "moves that cancel out get no credit" with scenarios {
  with_tool(() => {
    day = rectangle(["Ash", "Cedar", "Birch"])
    helpers = [
      `tactic spoil(farm x, farm y) { swap x with y }`,
      `tactic mend(farm x, farm y) { swap x with y }`,
      `tactic shorten(farm x, farm y) { swap x with y }`,
    ]

    instructions = `repeat 1000 { spoil(a, b); mend(a, b) }; shorten(b, c)`
    expect run_on_three(day, helpers, instructions) == CommandResult {
      stdout: """
        Starting plan: 16.000 km, valid
        Best plan: 14.000 km, 2.000 km shorter
        The strategy finished in 4,007 steps.

        Clover: 14.000 km, 6,000 of 10,000 litres
          stop   arrive  pump   leave  window    litres
          Dairy                 05:00
          Ash    05:03   05:03  05:03  any time   3,000
          Birch  05:07   05:07  05:07  any time   2,000
          Cedar  05:10   05:10  05:10  any time   1,000
          Dairy  05:14

        tactic   attempts  successes  steps  moves kept  km saved  km/1000 steps
        spoil       1,000      1,000  2,000           0     0.000          0.000
        mend        1,000      1,000  2,000           0     0.000          0.000
        shorten         1          1      2           1     2.000      1,000.000
        main            1          1  4,007           1     2.000          0.499

        Tried, but added nothing to the plan: spoil, mend

        """,
    }
  })
}

test "a circle may span several tactics, and return to a move that's kept" with scenarios {
  with_tool(() => {
    day = rectangle(["Cedar", "Ash", "Birch"])
    helpers = [
      `tactic gain(farm x, farm y) { swap x with y }`,
      `tactic turn(farm x, farm y) { reverse x to y }`,
      `tactic shift(farm x, farm y) { move x after y }`,
      `tactic finish(farm x, farm y) { swap x with y }`,
    ]

    instructions = `gain(a, b); turn(b, c); shift(a, b); shift(c, a); finish(a, c)`
    expect run_on_three(day, helpers, instructions) == CommandResult {
      stdout: """
        Starting plan: 18.000 km, valid
        Best plan: 14.000 km, 4.000 km shorter
        The strategy finished in 14 steps.

        Clover: 14.000 km, 6,000 of 10,000 litres
          stop   arrive  pump   leave  window    litres
          Dairy                 05:00
          Ash    05:03   05:03  05:03  any time   3,000
          Birch  05:07   05:07  05:07  any time   2,000
          Cedar  05:10   05:10  05:10  any time   1,000
          Dairy  05:14

        tactic  attempts  successes  steps  moves kept  km saved  km/1000 steps
        gain           1          1      2           1     2.000      1,000.000
        turn           1          1      2           0     0.000          0.000
        shift          2          2      4           0     0.000          0.000
        finish         1          1      2           1     2.000      1,000.000
        main           1          1     14           2     4.000        285.714

        Tried, but added nothing to the plan: turn, shift

        """,
    }
  })
}

test "a setback that's mended by way of other routes is credited" with scenarios {
  with_tool(() => {
    day = rectangle(["Ash", "Cedar", "Birch"])
    helpers = [
      `tactic spoil(farm x, farm y) { swap x with y }`,
      `tactic shift(farm x, farm y) { move x after y }`,
    ]

    instructions = `improve { spoil(a, b); shift(b, c) }`
    expect run_on_three(day, helpers, instructions) == CommandResult {
      stdout: """
        Starting plan: 16.000 km, valid
        Best plan: 14.000 km, 2.000 km shorter
        The strategy finished in 9 steps.

        Clover: 14.000 km, 6,000 of 10,000 litres
          stop   arrive  pump   leave  window    litres
          Dairy                 05:00
          Ash    05:03   05:03  05:03  any time   3,000
          Birch  05:07   05:07  05:07  any time   2,000
          Cedar  05:10   05:10  05:10  any time   1,000
          Dairy  05:14

        tactic  attempts  successes  steps  moves kept  km saved  km/1000 steps
        spoil          1          1      2           1    -2.000     -1,000.000
        shift          1          1      2           1     4.000      2,000.000
        main           1          1      9           2     2.000        222.222

        """,
    }
  })
}

test "a discarded experiment strikes nothing out" with scenarios {
  with_tool(() => {
    day = rectangle(["Cedar", "Ash", "Birch"])
    helpers = [
      `tactic gain(farm x, farm y) { swap x with y }`,
      `tactic undo(farm x, farm y) { swap x with y }`,
      `tactic finish(farm x, farm y) { swap x with y }`,
    ]

    instructions = `gain(a, b); try { undo(a, b); fail }; best { undo(a, b) | skip }; finish(a, c)`
    expect run_on_three(day, helpers, instructions) == CommandResult {
      stdout: """
        Starting plan: 18.000 km, valid
        Best plan: 14.000 km, 4.000 km shorter
        The strategy finished in 16 steps.

        Clover: 14.000 km, 6,000 of 10,000 litres
          stop   arrive  pump   leave  window    litres
          Dairy                 05:00
          Ash    05:03   05:03  05:03  any time   3,000
          Birch  05:07   05:07  05:07  any time   2,000
          Cedar  05:10   05:10  05:10  any time   1,000
          Dairy  05:14

        tactic  attempts  successes  steps  moves kept  km saved  km/1000 steps
        gain           1          1      2           1     2.000      1,000.000
        undo           2          2      4           0     0.000          0.000
        finish         1          1      2           1     2.000      1,000.000
        main           1          1     16           2     4.000        250.000

        Tried, but added nothing to the plan: undo

        """,
    }
  })
}

test "routes that were only seen in a circle are new when they come again" with scenarios {
  with_tool(() => {
    day = rectangle(["Ash", "Cedar", "Birch"])
    helpers = [
      `tactic one(farm x, farm y) { swap x with y }`,
      `tactic two(farm x, farm y) { swap x with y }`,
      `tactic three(farm x, farm y) { move x after y }`,
      `tactic four(farm x, farm y) { move x before y }`,
      `tactic five(farm x, farm y) { swap x with y }`,
    ]

    instructions = `one(a, b); two(b, c); three(c, b); four(c, a); five(a, c)`
    expect run_on_three(day, helpers, instructions) == CommandResult {
      stdout: """
        Starting plan: 16.000 km, valid
        Best plan: 14.000 km, 2.000 km shorter
        The strategy finished in 14 steps.

        Clover: 14.000 km, 6,000 of 10,000 litres
          stop   arrive  pump   leave  window    litres
          Dairy                 05:00
          Ash    05:03   05:03  05:03  any time   3,000
          Birch  05:07   05:07  05:07  any time   2,000
          Cedar  05:10   05:10  05:10  any time   1,000
          Dairy  05:14

        tactic  attempts  successes  steps  moves kept  km saved  km/1000 steps
        one            1          1      2           0     0.000          0.000
        two            1          1      2           0     0.000          0.000
        three          1          1      2           0     0.000          0.000
        four           1          1      2           1    -2.000     -1,000.000
        five           1          1      2           1     4.000      2,000.000
        main           1          1     14           2     2.000        142.857

        Tried, but added nothing to the plan: one, two, three

        """,
    }
  })
}

test "a run that's driven backwards, or by another tanker, isn't a circle" with scenarios {
  with_tool(() => {
    var day = rectangle(["Ash", "Cedar", "Birch"])
    day.tankers.push(TankerJson { name: "Daisy" })
    helpers = [
      `tactic hand_over(tanker t) { each x in farms { move x onto t } }`,
      `tactic turn(farm x, farm y) { reverse x to y }`,
      `tactic shorten(farm x, farm y) { swap x with y }`,
    ]

    instructions = `first t in tankers empty { hand_over(t) }; turn(a, c); shorten(b, c)`
    expect run_on_three(day, helpers, instructions) == CommandResult {
      stdout: """
        Starting plan: 16.000 km, valid
        Best plan: 14.000 km, 2.000 km shorter
        The strategy finished in 14 steps.

        Clover: not needed

        Daisy: 14.000 km, 6,000 of 10,000 litres
          stop   arrive  pump   leave  window    litres
          Dairy                 05:00
          Cedar  05:04   05:04  05:04  any time   1,000
          Birch  05:07   05:07  05:07  any time   2,000
          Ash    05:11   05:11  05:11  any time   3,000
          Dairy  05:14

        tactic     attempts  successes  steps  moves kept  km saved  km/1000 steps
        hand_over         1          1      5           3     0.000          0.000
        turn              1          1      2           1     0.000          0.000
        shorten           1          1      2           1     2.000      1,000.000
        main              1          1     14           5     2.000        142.857

        """,
    }
  })
}

test "a circle through invalid plans shows no repairs, even with no valid plan" with scenarios {
  with_tool(() => {
    var day = rectangle(["Ash", "Cedar", "Birch"])
    day.tankers[0].capacity = 5000
    helpers = [
      `tactic lift(farm x) { drop x }`,
      `tactic put_back(farm x, farm y) { move x before y }`,
      `tactic shorten(farm x, farm y) { swap x with y }`,
    ]

    instructions = `lift(b); put_back(b, c); shorten(b, c)`
    expect run_on_three(day, helpers, instructions) == CommandResult {
      exit_code: 1,
      stdout: """
        Starting plan: 16.000 km, not valid
          Clover is 1,000 litres over capacity
        No valid plan was found. In the closest one:
          Clover is 1,000 litres over capacity
        The strategy finished in 10 steps.

        tactic    attempts  successes  steps  moves kept  km saved  km/1000 steps
        lift             1          1      2           0     0.000          0.000
        put_back         1          1      2           0     0.000          0.000
        shorten          1          1      2           1     2.000      1,000.000
        main             1          1     10           1     2.000        200.000

        Tried, but added nothing to the plan: lift, put_back

        """,
    }
  })
}

test "half a million turns of one run are credited as one" with scenarios {
  with_tool(() => {
    day = rectangle(["Ash", "Cedar", "Birch"])
    helpers = [
      `tactic flip(farm x, farm y) { reverse x to y }`,
      `tactic shorten(farm x, farm y) { swap x with y }`,
    ]

    instructions = `repeat 490001 { flip(a, c) }; shorten(b, c)`
    expect run_on_three(day, helpers, instructions) == CommandResult {
      stdout: """
        Starting plan: 16.000 km, valid
        Best plan: 14.000 km, 2.000 km shorter
        The strategy finished in 980,009 steps.

        Clover: 14.000 km, 6,000 of 10,000 litres
          stop   arrive  pump   leave  window    litres
          Dairy                 05:00
          Cedar  05:04   05:04  05:04  any time   1,000
          Birch  05:07   05:07  05:07  any time   2,000
          Ash    05:11   05:11  05:11  any time   3,000
          Dairy  05:14

        tactic   attempts  successes    steps  moves kept  km saved  km/1000 steps
        flip      490,001    490,001  980,002           1     0.000          0.000
        shorten         1          1        2           1     2.000      1,000.000
        main            1          1  980,009           2     2.000          0.002

        """,
    }
  })
}

test "a plan that was found in a failed experiment is credited, though the budget runs out"
    with scenarios {
  with_tool(() => {
    day = rectangle(["Ash", "Cedar", "Birch"])
    strategy = """
      tactic probe(farm a, farm b) \{ swap a with b; fail }
      tactic hunt \{ repeat \{ try \{ first a in farms \{ first b in farms after a \{ probe(a, b) } } } } }
      tactic main \{ skip }
      """
    expect run_day(day, strategy, "--tactic hunt --steps 20") == CommandResult {
      stdout: """
        Starting plan: 16.000 km, valid
        Best plan: 14.000 km, 2.000 km shorter
        The strategy was stopped at its budget of 20 steps.

        Clover: 14.000 km, 6,000 of 10,000 litres
          stop   arrive  pump   leave  window    litres
          Dairy                 05:00
          Ash    05:03   05:03  05:03  any time   3,000
          Birch  05:07   05:07  05:07  any time   2,000
          Cedar  05:10   05:10  05:10  any time   1,000
          Dairy  05:14

        tactic  attempts  successes  steps  moves kept  km saved  km/1000 steps
        probe          4          0     10           1     2.000        200.000
        hunt           1          1     20           1     2.000        100.000
        main           0          0      0           0     0.000              -

        """,
    }
  })
}

test "a setback that's just within a tolerance is kept, and counts as a loss" with scenarios {
  with_tool(() => {
    day = rectangle(["Ash", "Cedar", "Birch"])
    strategy = """
      # A setback of just 2 km is allowed by one tactic, and not by the other.
      tactic tight(farm a, farm b) \{ tolerate 1.999 km \{ swap a with b } }
      tactic loose(farm a, farm b) \{ tolerate 2 km \{ swap a with b } }
      tactic main \{
        first a in farms, b in farms after a, c in farms after b \{
          first \{ tight(a, b) | loose(a, b) }
          move b after c
        }
      }
      """
    expect run_day(day, strategy) == CommandResult {
      stdout: """
        Starting plan: 16.000 km, valid
        Best plan: 14.000 km, 2.000 km shorter
        The strategy finished in 12 steps.

        Clover: 14.000 km, 6,000 of 10,000 litres
          stop   arrive  pump   leave  window    litres
          Dairy                 05:00
          Ash    05:03   05:03  05:03  any time   3,000
          Birch  05:07   05:07  05:07  any time   2,000
          Cedar  05:10   05:10  05:10  any time   1,000
          Dairy  05:14

        tactic  attempts  successes  steps  moves kept  km saved  km/1000 steps
        tight          1          0      3           0     0.000          0.000
        loose          1          1      3           1    -2.000       -666.667
        main           1          1     12           2     2.000        166.667

        Tried, but added nothing to the plan: tight

        """,
    }
  })
}
